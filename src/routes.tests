import ./helpers { documented, path }

test "an identifier may not absorb a word or an ending that's fixed at its place" {
  routes = documented("/a/me\n/a/:id.json\n/b/:id")
  plain = Identifier { label: "id" }
  expect not routes.allow(plain, path(each("/a/me", "/a/me/keys", "/a/7.json")), 1)
  expect routes.allow(plain, path(each("/a/7", "/b/me", "/b/7.json")), 1)
  expect routes.allow(Identifier { label: "id", ending: ".json".bytes }, path("/a/7.json"), 1)
}

test "a fitting route is found whatever words it shares with others, and if it has none" {
  routes = documented("GET /a/b\nPUT /a/b\nPOST /a/b\nGET /b/:x/a\n/:x.json\nGET /")
  expect routes.fit(each("GET", "HEAD", "PUT", "POST"), path("/a/b"))
  expect routes.fit("GET", path(each("/b/b/a", "/a.json", "/")))
  expect not routes.fit("DELETE", path(each("/a/b", "/b/b/a", "/")))
  expect not routes.fit("GET", path(each("/a", "/b/a", "/a/b/", "/b//a", "/.json")))
}
