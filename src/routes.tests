import ./helpers { documented, traffic_by_path }

fn called(file: Str, paths: [Text]) -> List<Text> {
  routes = documented(file)
  routes.all
    .filter(route => routes.is_called(route, traffic_by_path(paths)))
    .map(route => route.text())
}

test "a request calls the narrowest route that it fits" {
  expect called("/users/:id\n/users/me", ["/users/me"]) == ["/users/me"]
  expect called("/users/:id\n/users/me", ["/users/7"]) == [`/users/{id}`]
}

test "a narrower beginning doesn't hide the only route that fits" {
  expect called("/users/me\n/users/:id/posts", ["/users/me/posts"]) == [`/users/{id}/posts`]
}

test "if neither route is narrower, both are called" {
  expect called("/a/:x\n/:y/b\n/:y/:x", ["/a/b"]) == [`/a/{x}`, `/{y}/b`]
  expect called("/a/:x\n/a/:y", ["/a/b"]) == [`/a/{x}`, `/a/{y}`]
}

test "a parameter takes exactly one segment, which isn't empty" {
  expect called("/users/:id", ["/users", "/users/", "/users/7/", "/users/7/8"]).is_empty()
}

test "a parameter with an ending is narrower than one without" {
  expect called("/a/:id\n/a/:id.json", ["/a/7.json"]) == [`/a/{id}.json`]
  expect called("/a/:id\n/a/:id.json", ["/a/.json", "/a/7.xml"]) == [`/a/{id}`]
}
