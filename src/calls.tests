import ./helpers { documented }

fn called(file: Str, requests: [Text]) -> List<Text> {
  routes = documented(file)
  calls = Map.of(documented(requests.join("\n")).all, line => {
    (Call { method: line.method, template: line.path }, Tally { requests: 1 })
  })

  routes.all
    .filter(route => tally_for(route, calls, routes).requests > 0)
    .map(route => route.text())
}

test "a request calls the narrowest route that it fits" {
  expect called("/users/:id\n/users/me", ["/users/me"]) == ["/users/me"]
  expect called("/users/:id\n/users/me", ["/users/7"]) == [`/users/{id}`]
}

test "a narrower beginning doesn't hide the only route that fits" {
  expect called("/users/me\n/users/:id/posts", ["/users/me/posts"]) == [`/users/{id}/posts`]
}

test "if neither route is narrower, both are called" {
  expect called("/a/:x\n/:y/b\n/:y/:x", ["/a/b"]) == [`/a/{x}`, `/{y}/b`]
  expect called("/a/:x\n/a/:y", ["/a/b"]) == [`/a/{x}`, `/a/{y}`]
}

test "a parameter takes exactly one segment, which isn't empty" {
  expect called("/users/:id", ["/users", "/users/", "/users/7/", "/users/7/8"]).is_empty()
}

test "a parameter with an ending is narrower than one without" {
  expect called("/a/:id\n/a/:id.json", ["/a/7.json"]) == [`/a/{id}.json`]
  expect called("/a/:id\n/a/:id.json", ["/a/.json", "/a/7.xml"]) == [`/a/{id}`]
}

test "a request calls only routes that have its method, or none" {
  expect called("GET /a\nPUT /a\n/a", ["PUT /a"]) == ["PUT /a", "/a"]
}

test "HEAD calls a GET route too, but GET doesn't call a HEAD route" {
  expect called("GET /a\nHEAD /a\nPUT /a", ["HEAD /a"]) == ["GET /a", "HEAD /a"]
  expect called("GET /a\nHEAD /a", ["GET /a"]) == ["GET /a"]
  expect called("GET /a/b\nHEAD /a/:x", ["HEAD /a/b"]) == ["GET /a/b"]
}

test "an address alone calls every route that it would call with some method" {
  expect called("GET /a/b\nGET /a/:x\nHEAD /a/:x\nPUT /a/:x\n/a/:x", ["/a/b"])
    == ["GET /a/b", `PUT /a/{x}`, `/a/{x}`]
  expect called("HEAD /a/b\nGET /a/:x", ["/a/b"]) == ["HEAD /a/b", `GET /a/{x}`]
  expect called("/a/b\nGET /a/:x\n/a/:x", ["/a/b"]) == ["/a/b"]
}
