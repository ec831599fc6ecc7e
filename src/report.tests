// Checks the rules in NOTES.md on generated logs, from their text to the printed report. Each rule
// is checked by itself, and then the whole text is compared with a model's.
import ./helpers { documented, names }
import ./layout
import ./model { beginning, fits, path_of, takes }

// With so few choices, paths and routes often meet. Each is spelled as the report would spell it.
table Value | text: Str {
  me        | "me"
  users     | "users"
  one       | "1"
  two       | "2"
  three     | "3"
  json      | "1.json"
  slash     | "a%2Fb"
  one_slash | "1%2Fb"
  hash      | model.hash
  empty     | ""
}

// What comes before the path, in a request or a route.
table Verb | prefix: Str {
  get      | "GET "
  head     | "HEAD "
  delete   | "DELETE "
  omitted  | ""
}

type Piece = value(Value) | parameter | json_parameter | slash_parameter
type Values = List<Value> where 1 <= it.size <= 3
type Pieces = List<Piece> where 1 <= it.size <= 3

// `crowd` is twenty requests, with a different name in place of the last value. `numbered` is
// the request and six more, with numbers in place of its last value, which may then be stray.
type Line =
  | request(Verb, Values)
  | crowd(Verb, Values)
  | numbered(Verb, Values)
  | blank
  | broken
  | junk

fn request_text(verb: Verb, values: [Value]) -> Text {
  verb.prefix + values.map(value => "/{value.text}").join("")
}

fn route_text(pieces: [Piece]) -> Text {
  pieces
    .map(piece => match piece {
      :value(value) => "/{value.text}"
      :parameter => "/\{id}"
      :json_parameter => "/\{id}.json"
      :slash_parameter => "/\{id}%2Fb"
    })
    .join("")
}

// Whether the template has each word that a route fixes for this path.
fn keeps_words(template: Str, path: Str, routes: [Text]) -> Bool {
  for route in routes {
    for at, word in route.split('/').list() {
      is_fixed = not word.has('}') and fits(beginning(route, at), beginning(path, at))
      if is_fixed and template.split('/').get(at) != word { return false }
    }
  }

  true
}

// Returns the words of each line under the title.
fn section(output: Str, title: Str) -> List<List<Text>> {
  (_, some(rest)) = output.cut_text("\n{title}\n") else return []
  lines = rest.cut_text("\n\n").0.lines().filter(line => line != "  (none)")
  lines.map(line => line.words().map(word => copy word))
}

fn total(lines: [List<Text>]) -> Int { lines.sum(words => words[0].to_int() else panic("a count")) }

fn check_never_called(never_called: [Text], requests: [Text], routes: [Text]) {
  // Deleting the routes that nobody called would break no request, whatever its method.
  possible = model.with_every_method(requests)
  for listed in never_called { expect routes.has(listed) }
  for request in possible {
    fitting = routes.filter(route => takes(route, request))
    expect fitting.is_empty() or fitting.any(route => not never_called.has(route))
  }

  for route in routes {
    if not possible.any(request => takes(route, request)) { expect never_called.has(route) }
  }
}

fn check_report(lines: [Line], routes: [Text]) {
  var log = List<Text>(), requests = List<Text>(), bad_lines = 0
  for line in lines {
    called: List<Text> = match line {
      :request(verb, values) => [request_text(verb, values)]
      :crowd(verb, values) =>
        names(20).map(name => "{request_text(verb, values[..values.size - 1])}/{name}")
      :numbered(verb, values) => [request_text(verb, values)]
        + List.filled_by(6, n => "{request_text(verb, values[..values.size - 1])}/{n}")
      else => []
    }

    requests += called
    log += called.map(
      request => "{request}?next=/a" + if request.has(' ') { " HTTP/1.1" } else { "" }
    )
    if line is :blank { log.push(" ") }
    if line is :broken { log.push("/users/%2") }
    if line is :junk { log.push("server started") }
    if line is :broken | :junk { bad_lines += 1 }
  }

  var traffic = Traffic.new()
  traffic.start_log("log")
  traffic.add_lines(1, log.map(line => copy line.bytes))
  output = layout.text(traffic, Report(traffic, documented(routes.join("\n"))), has_routes: true)

  (paths, route_paths) = (requests.map(path_of), routes.map(path_of))
  templates = section(output, "Route templates")
  undocumented = section(output, "Undocumented routes").filter(words => words.size == 2)
  never_called =
    section(output, "Documented routes that nobody called").map(words => words.join(" "))

  expect output.starts_with(
    "Requests: {paths.size + bad_lines} ({paths.size} in templates, {bad_lines} rejected)"
  )
  expect total(templates) == paths.size and total(section(output, "Rejected lines")) == bad_lines
  for words in templates {
    expect total([words]) <= paths.count(path => fits(words[1], path))
  }

  // The undocumented templates have exactly the requests that fit no route.
  unknown = paths.filter(path => not route_paths.any(route => fits(route, path)))
  expect total(undocumented) == unknown.size
  for path in unknown { expect undocumented.any(words => fits(words[1], path)) }

  // And every other request that fits no route is among the undocumented methods.
  methods = section(output, "Undocumented methods")
  misfits = requests.filter(request => {
    request.has(' ')
      and not unknown.has(path_of(request))
      and not routes.any(route => takes(route, request))
  })

  expect total(methods) == misfits.size
  for request in misfits {
    expect methods.any(
      words => request.starts_with("{words[1]} ") and fits(words[2], path_of(request))
    )
  }

  for path in Set.of(paths) {
    expect templates.any(words => fits(words[1], path) and keeps_words(words[1], path, route_paths))
  }

  if bad_lines > requests.size {
    expect never_called == ["(unknown: most of log was rejected)"]
  } else {
    check_never_called(never_called, requests, routes)
  }

  expected = model.sections(requests, routes, rejected: bad_lines)
  expect "\n" + (output.cut_text("\n\n").1 else "").cut_text("\nRejected lines").0 == expected
}

test "the printed report keeps every rule" (lines: List<Line>, routes: List<(Verb, Pieces)>) {
  check_report(lines, routes.map(((verb, pieces)) => verb.prefix + route_text(pieces)))
}

// Generated routes seldom come close enough to each other, and to a stray word, to interfere.
const close_routes: List<Text> = [
  `/users/{id}`,
  `/users/{id}.json`,
  `/users/{id}%2Fb`,
  `/users/{id}/me`,
  `/users/me`,
  `/users/1/{id}`,
  `/{id}/me`,
  `/{id}/{id}`,
  `/me/me`,
  `/me/{id}`,
  `/me/users/{id}`,
]

test "so does the report for any three routes that are close together" {
  lines: List<Line> = [
    :numbered(:get, [:users, :me]),
    :numbered(:get, [:users, :one, :me]),
    :numbered(:get, [:me, :users]),
    :request(:get, [:users, :json]),
    :request(:get, [:users, :one_slash]),
    :request(:get, [:users, :me, :me]),
    :request(:get, [:users, :two, :me]),
    :request(:get, [:users, :empty]),
    :request(:get, [:me, :hash]),
  ]
  for third in 0..close_routes.size {
    for second in 0..=third {
      for first in 0..=second {
        check_report(lines, [close_routes[third], close_routes[first], close_routes[second]])
      }
    }
  }
}

test "so does the report for any methods on a request and on three routes that it fits" {
  paths = each(
    [`/users/{id}`, "/users/me", "/users/me"],
    [`/users/{id}`, `/users/{id}`, "/users/me"],
    [`/{id}/{id}`, `/users/{id}`, "/users/me"],
    [`/{id}/me`, `/users/{id}`, "/users/me"],
  )
  routes = paths.map(path => each(Verb.all).prefix + path)
  for verb in Verb.all { check_report([:request(verb, [:users, :me])], routes) }
}
