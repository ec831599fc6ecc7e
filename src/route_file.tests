import ./helpers { path }

fn texts(file: Str) -> List<Text> { parse(file).map(route => route.text()) }

test "comments, blank lines and repeats are skipped, and another method makes another route" {
  file = "\u{feff}# Users\r\n\r\nGET /users/:id  # one user\r\n DELETE\t/users/\{id}\n/\n/users/"
  expect texts(file + "\nGET /users/\{id}\n/")
    == [`GET /users/{id}`, `DELETE /users/{id}`, "/", "/users/"]
}

test "ANY and ALL mean no method" {
  expect texts("ANY /a\nALL /a\n/a\nALL /b\nANYONE /b") == ["/a", "/b", "ANYONE /b"]
  expect parse(each("any /a", "ANY", "ALL GET /a")) fails BadLine { problem: :not_a_route, .. }
}

test "a byte order mark is skipped, even if a tool added one to a file that had one" {
  expect texts("\u{feff}".repeat(each(1, 2)) + "GET /a\nPOST /a") == ["GET /a", "POST /a"]
}

test "a word is decoded after the route is split" {
  expect parse("/a%2Fb/%7Bid%7D")[0].path.parts == [Part.word("a/b".bytes), Part.word(`{id}`.bytes)]
}

test "a line that can't be understood is refused, and not taken for words" {
  expect parse(each("users", "get /a", "GET", "/a /b", "GET /a b")) fails BadLine {
    problem: :not_a_route,
    ..,
  }

  expect parse(each("/a/*", "/a?b=1", "/a/<id>", `/{path*}`)) fails BadLine {
    problem: :reserved,
    ..,
  }

  expect parse(
    each(
      `/{}`,
      `/{id`,
      `/id}`,
      `/v{n}`,
      "/:",
      `/{id:int}`,
      `/{a}.{b}`,
      "/:a.:b",
      "/:a-:b",
      "/:a(x)",
    )
  ) fails BadLine { problem: :bad_parameter, .. }

  expect parse("/a\n\n/100%") fails BadLine { line_number: 3, problem: :broken_escape }
}

test "a session id is refused, unless its marker is encoded or in a comment" {
  expect parse(each("/a;jsessionid=1", "/:id;JSESSIONID=/b")) fails BadLine {
    problem: :session,
    ..,
  }

  expect texts("/a%3Bjsessionid=1\n/b;jsessionid  # not /b;jsessionid=1")
    == ["/a;jsessionid=1", "/b;jsessionid"]
}

test "a parameter may have an ending" {
  expect texts("/a/:id.json\n/a/\{id}:cancel") == [`/a/{id}.json`, `/a/{id}:cancel`]
}

test "a pattern is refused, since as a word it would be listed as never called" {
  route = each(
    `/users/(\d+)`,
    "/users/[0-9]+",
    "/users/[id]",
    "/users/(me|you)",
    "/users/(.+)",
    "/users(.:format)",
    "/users(/:id)",
    "/report.:format",
    `/users/{id}.:format`,
    `/users/{id}\.json`,
  )
  expect parse(route) fails BadLine { problem: :pattern, .. }
}

test "punctuation that's usual in words, or encoded, isn't a pattern" {
  route = each("/jobs/all:cancel", "/Products(1)/Top()", "/$metadata", "/c++", "/%5Bid%5D%7C")
  expect texts(route) == [route]
}

test "a parameter's name may have digits, hyphens and underscores" {
  expect texts(each(`/{user_id-2}`, "/:user_id-2")) == [`/{user_id-2}`]
}

test "a parameter or a pattern that isn't understood is refused, wherever it is in its segment" {
  route = each(
    "/(:locale)/users",
    "/@:user",
    "/user-:id",
    "/v:version/users/:id",
    "/files/:path+",
    "/files/.+",
    "/users/:année",
  )
  expect parse(route) fails BadLine { .. }
}

// Ways in which routers spell "anything", each of which would take the value 7.
const named: List<Text> = [":id", ":_id", ":année", ":id+", ":id?", ":id*", `:id(\d+)`, "(:id)"]

const others: List<Text> = [
  `{id}`,
  `{id+}`,
  `{id:\d+}`,
  "<id>",
  "[id]",
  "*",
  "**",
  ".+",
  ".*",
  `\d+`,
]

fn is_refused_or_called(file: Str, request: Str) -> Bool {
  routes = parse(file) catch _ { return true }
  routes[0].path.matches(path(request))
}

test "a route is either refused, or fits a request that its own router would send to it" {
  (before, after) = (each("", "@", "~", "a-", "a_", "a.", "a="), each("", ".json", "/a"))
  expect is_refused_or_called("/{before}{each(named + others)}{after}", "/{before}7{after}")
}

test "a route whose pattern stands alone is refused, or fits its router's request" {
  (route, request) = each(("/a/...", "/a/7"), ("/a/(7)", "/a/7"), ("/a$", "/a"), ("/a/$", "/a/"))
  expect is_refused_or_called(route, request)
}

test "a route with a session id is refused, or fits its router's request" {
  (route, request) = each(("/a", "/a"), ("/", "/"), ("/a;v=1", "/a;v=1"), (`/{id}`, "/7"))
  (marker, after) = (each(";jsessionid=", ";JSessionID="), each("", "/b"))
  expect is_refused_or_called(route + marker + each("", "AB") + after, request + after)
}

test "a route with two parameters in a segment is refused, or fits its router's request" {
  (first, second) = (each(":a", `{a}`), each(named + others))
  between = each("-", ".", ",", "@")
  expect is_refused_or_called("/{first}{between}{second}", "/7{between}7")
}

test "a parameter straight after a letter is refused or fits, if the file has :name elsewhere" {
  (rest, more_lines) = each(("/:x", ""), ("", "\nGET /b/:x"))
  request = if rest == "" { "/v7" } else { "/v7/7" }
  expect is_refused_or_called("/v{each(named + others)}{rest}{more_lines}", request)
}

test "a colon in a word has to be encoded only if the file has :name parameters" {
  expect parse("/jobs/all:cancel\n/jobs/:id") fails BadLine {
    line_number: 1,
    problem: :inner_colon,
  }

  expect texts("/jobs/all%3Acancel\n/jobs/:id") == ["/jobs/all:cancel", `/jobs/{id}`]
  expect texts("/v1:batch  # not /:id\n/jobs/\{id}") == ["/v1:batch", `/jobs/{id}`]
  expect texts("/at/12:30/a:\n/jobs/:id") == ["/at/12:30/a:", `/jobs/{id}`]
}

test "a printed word is read back as that word, or else refused" {
  (before, after) = each(("", "id"), ("a", "id"), ("a", ""))
  word = concat([before, [u8(each(0..256))], after])
  printed = Route { method: none, path: Template { parts: [:word(word)] } }
  expect (parse(printed.text()) catch _ { [printed] }) == [printed]
}
