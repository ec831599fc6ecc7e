import ./helpers { documented, names, path }
import ./traffic { Kind }

// Returns the different templates of these paths, in order.
fn templates(texts: [Text], route_file: Str = "") -> List<Text> {
  routes = documented(route_file)
  (kind, paths) = (Kind { method: none, failure: none }, texts.map(text => path(text)))
  different = Set.of(paths).keys()
  groups =
    different.map(each => Group { kind, path: each, requests: paths.count(other => other == each) })
  tree = PathTree(groups, routes)
  Set.of(texts.map(text => tree.template_of(path(text), routes).text())).keys()
}

test "what follows different identifiers is judged together" {
  expect templates(["/users/1/posts/5", "/users/2/posts/6", "/users/3/posts/7", "/users/4"])
    == ["/users/\{number}/posts/\{number}", "/users/\{number}"]
}

test "what follows different words is judged apart" {
  expect templates(["/a/1", "/b/2", "/c/3"]) == ["/a/1", "/b/2", "/c/3"]
}

test "names may follow names" {
  expect templates(names(30).map(name => "/repos/{name}/{name}-site/issues"))
    == ["/repos/\{name}/\{name}/issues"]
}

test "a trailing slash makes another route" {
  expect templates(["/a/1", "/a/2", "/a/3/", "/a/", "/"])
    == ["/a/\{number}", "/a/\{number}/", "/a/", "/"]
}

test "a very deep path doesn't overflow the stack" {
  expect templates(["/a".repeat(100_000)]) == ["/a".repeat(100_000)]
}

test "a documented word stays out of the identifier beside it, whatever its shape" {
  users = names(30).map(name => "/users/{name}") + ["/users/me", "/users/me/keys"]
  expect templates(users) == [`/users/{name}`, `/users/{name}/keys`]
  expect templates(users, "/users/me") == [`/users/{name}`, "/users/me", "/users/me/keys"]
  expect templates(["/e/1", "/e/2", "/e/3", "/e/404"], "/e/404") == [`/e/{number}`, "/e/404"]
}

test "a documented word is fixed whatever its route's method" {
  expect templates(["/e/1", "/e/2", "/e/3", "/e/404"], "GET /e/:id\nDELETE /e/404")
    == [`/e/{number}`, "/e/404"]
}

test "a word is fixed after a parameter too, but not in other routes" {
  paths: List<Text> = ["/a/1/1", "/a/2/2", "/a/3/3", "/a/4/0", "/b/1", "/b/2", "/b/0"]
  expect templates(paths, "/a/:id/0") == [`/a/{number}/{number}`, `/a/{number}/0`, `/b/{number}`]
}

test "a forgotten word isn't taken for a name because it has many documented neighbors" {
  paths = names(30).map(name => "/api/{name}")
  expect templates(paths, paths[1..].join("\n")) == paths
}

test "an identifier's extension is kept" {
  paths = ["1", "2", "3"].flat_map(n => ["/bills/{n}.pdf", "/bills/{n}"])
  expect templates(paths) == [`/bills/{number}.pdf`, `/bills/{number}`]
}

test "a documented ending isn't absorbed into its identifier" {
  paths = names(30).flat_map(name => ["/jobs/{name}", "/jobs/{name}:cancel"])
  expect templates(paths, "/jobs/\{id}:cancel") == [`/jobs/{name}`, `/jobs/{name}:cancel`]
  expect templates(["/a/1.tar.gz"], "/a/:id.gz\n/a/:id.tar.gz") == [`/a/{number}.tar.gz`]
}

test "words are weighed by their requests, and not by their different paths" {
  paths = names(20).map(name => "/api/{name}")
  expect templates(paths) == [`/api/{name}`]
  expect templates(paths + ["/api/all", "/api/all", "/api/all"]) == [`/api/{name}`, "/api/all"]
}

test "one file is one of three, however many methods and statuses it has" {
  (app, cart, routes) = (path("/app.js"), path("/cart.js"), documented(""))
  kinds = [
    Kind { method: "GET", failure: none },
    Kind { method: "GET", failure: 500 },
    Kind { method: "HEAD", failure: none },
  ]
  groups = kinds.flat_map(kind => [
    Group { kind, path: app, requests: 9 },
    Group { kind, path: cart, requests: 9 },
  ])
  expect PathTree(groups, routes).template_of(app, routes).text() == "/app.js"
}

test "the same file under different identifiers is one of three" {
  expect templates(["/u/1/a.png", "/u/2/a.png", "/u/3/b.png"])
    == [`/u/{number}/a.png`, `/u/{number}/b.png`]
}

test "a word that has more after it isn't one of three files" {
  paths: List<Text> = ["/lib/a.js", "/lib/b.js", "/lib/c.js/docs", "/lib/d.js/"]
  expect templates(paths) == paths
}

test "files that are taken for names stay so, and the busy ones beside them are joined" {
  quiet = names(20).map(name => "/s/{name}.js")
  busy = ["a", "b", "c"].flat_map(name => List.filled(4, "/s/{name}.js"))
  expect templates(quiet + busy) == [`/s/{name}`, `/s/{file}.js`]
}

test "a documented file keeps its row, and isn't one of the three" {
  route = each("/s/app.js", "DELETE /s/app.js", "/s/app.js/docs")
  paths: List<Text> = ["/s/app.js", "/s/a.js", "/s/b.js"]
  expect templates(paths, route) == paths
  expect templates(paths + ["/s/c.js"], route) == ["/s/app.js", `/s/{file}.js`]
  expect templates(paths, "/other/app.js") == [`/s/{file}.js`]
}

test "a file isn't joined if that would absorb part of a documented ending" {
  numbered = List.filled_by(3, n => "/s/{n}.min.js")
  paths: List<Text> = ["/s/vendor.min.js", "/s/a.js", "/s/b.js"]
  expect templates(numbered + paths, `/s/{id}.min.js`) == [`/s/{number}.min.js`] + paths
  expect templates(numbered + paths + ["/s/c.js"], `/s/{id}.min.js`)
    == [`/s/{number}.min.js`, "/s/vendor.min.js", `/s/{file}.js`]
}

table Piece | text: Str {
  letters   | "ann"
  at        | "@"
  dot       | "."
  scale     | "@2x"
  host      | "@example.org"
}

test "static files keep their ending, whatever @s and dots their names have" (pieces: List<Piece>) {
  (name, ending) = (pieces.map(piece => copy piece.text).join(""), each(".png", ".js", ".css"))
  rows = templates(["a", "b", "c"].map(first => "/s/{first}{name}{ending}"))
  expect rows.size == 1 and rows[0].ends_with("}{ending}")
}

test "an e-mail address is recognized whatever comes before it" (pieces: List<Piece>) {
  start = pieces.map(piece => copy piece.text).join("")
  paths = ["ann", "bob", "cy"].map(user => "/{start}{user}@example.org")
  expect templates(paths) == [`/{email}`]
  expect templates(paths.map(each => "{each}.png")) == [`/{email}.png`]
}
