// Checks the rules in NOTES.md on generated logs, from their text to the printed report. Each rule
// is checked by itself, and then the whole text is compared with a model's.
import ./drawn_logs {
  Answer, Burst, Line, Parameter, Pieces, Session, Verb, log_of, log_text, route_texts,
  with_sessions,
}
import ./model { Logged, beginning, fits, path_of, takes }
import ./printed { printed_report, section, stray_templates }

// Whether the template has each word that a route fixes for this path.
fn keeps_words(template: Str, path: Str, routes: [Text]) -> Bool {
  for route in routes {
    for at, word in route.split('/').list() {
      is_fixed = not word.has('}') and fits(beginning(route, at), beginning(path, at))
      if is_fixed and template.split('/').get(at) != word { return false }
    }
  }

  true
}

fn total(lines: [List<Text>]) -> Int { lines.sum(words => words[0].to_int() else panic("a count")) }

fn check_never_called(never_called: [Text], requests: [Text], routes: [Text]) {
  // Deleting the routes that nobody called would break no request, whatever its method.
  possible = model.with_every_method(requests)
  for listed in never_called { expect routes.has(listed) }
  for request in possible {
    fitting = routes.filter(route => takes(route, request))
    expect fitting.is_empty() or fitting.any(route => not never_called.has(route))
  }

  for route in routes {
    if not possible.any(request => takes(route, request)) { expect never_called.has(route) }
  }
}

// Whether a row such as `2  GET /users/{number}` could be the request's.
fn is_row_for(words: [Text], request: Str, route_paths: [Text]) -> Bool {
  request.starts_with("{words[1]} ")
    and fits(words[2], path_of(request))
    and keeps_words(words[2], path_of(request), route_paths)
}

fn check_report(lines: [Line], routes: [Text]) {
  output = printed_report(log_of(lines), routes)
  accepted = lines.flat_map(line => line.requests())
  bad_lines = lines.count(line => line is :broken | :junk)
  misses = accepted.filter(each => model.is_miss(each, routes)).map(each => copy each.request)
  requests = accepted.filter(each => not model.is_miss(each, routes)).map(each => copy each.request)

  (paths, route_paths) = (requests.map(path_of), routes.map(path_of))
  templates = section(output, "Route templates")
  undocumented = section(output, "Undocumented routes").filter(words => not words.has("(or"))
  never_called =
    section(output, "Documented routes that nobody called").map(words => words.join(" "))

  expect output.starts_with(
    "Requests: {accepted.size + bad_lines} ({accepted.size} in templates, {bad_lines} rejected)"
  )
  expect total(templates) == paths.size and total(section(output, "Rejected lines")) == bad_lines
  for words in templates {
    expect total([words]) <= paths.count(path => fits(words[1], path))
  }

  // The undocumented templates have exactly the requests that fit no route, apart from misses.
  unknown = paths.filter(path => not route_paths.any(route => fits(route, path)))
  expect total(undocumented) == unknown.size
  for path in unknown { expect undocumented.any(words => fits(words[1], path)) }

  // And every other request that fits no route is among the undocumented methods.
  methods = section(output, "Undocumented methods")
  misfits = requests.filter(request => {
    request.has(' ')
      and not unknown.has(path_of(request))
      and not routes.any(route => takes(route, request))
  })

  expect total(methods) == misfits.size
  for request in misfits {
    expect methods.any(words => is_row_for(words, request, route_paths))
  }

  miss_rows = section(output, "Misses (404, 405 or 410)")
  expect total(miss_rows) == misses.size
  for request in misses {
    expect miss_rows.any(words => is_row_for(words, request, route_paths))
  }

  for path in Set.of(paths) {
    expect templates.any(words => fits(words[1], path) and keeps_words(words[1], path, route_paths))
  }

  if bad_lines > accepted.size {
    expect never_called == ["(unknown: most of log was rejected)"]
  } else {
    check_never_called(never_called, requests + misses, routes)
  }

  check_with_model(output, accepted, routes, rejected: bad_lines)
}

fn check_with_model(output: Str, accepted: [Logged], routes: [Text], rejected: Int) {
  sections = output.split_text("\n\n").list()[1..].filter(text => not text.starts_with("Rejected"))
  expect sections.map(text => "\n{text.trim_suffix("\n")}\n").join("")
    == model.sections(accepted, routes, rejected)
}

test "the printed report keeps every rule" (lines: List<Line>, routes: List<(Verb, Pieces)>) {
  set_time_limit(480s)
  check_report(lines, route_texts(routes))
}

// Generated routes seldom come close enough to each other, and to a stray word, to interfere.
const close_routes: List<Text> = [
  `/users/{id}`,
  `/users/{id}.json`,
  `/users/{id}%2Fb`,
  `/users/{id}/me`,
  `/users/me`,
  `/users/1/{id}`,
  `/{id}/me`,
  `/{id}/{id}`,
  `/me/me`,
  `/me/{id}`,
  `/me/users/{id}`,
]

test "the report keeps every rule for any three routes that are close together" {
  lines: List<Line> = [
    :numbered(:get, [:users, :me], :unlogged),
    :numbered(:get, [:users, :one, :me], :unlogged),
    :numbered(:get, [:me, :users], :unlogged),
    :request(:get, [:users, :json], :unlogged),
    :request(:get, [:users, :one_slash], :unlogged),
    :request(:get, [:users, :me, :me], :unlogged),
    :request(:get, [:users, :two, :me], :unlogged),
    :request(:get, [:users, :empty], :unlogged),
    :request(:get, [:me, :hash], :unlogged),
  ]
  for third in 0..close_routes.size {
    for second in 0..=third {
      for first in 0..=second {
        check_report(lines, [close_routes[third], close_routes[first], close_routes[second]])
      }
    }
  }
}

test "the report keeps every rule for any methods on a request and on three routes that it fits" {
  paths = each(
    [`/users/{id}`, "/users/me", "/users/me"],
    [`/users/{id}`, `/users/{id}`, "/users/me"],
    [`/{id}/{id}`, `/users/{id}`, "/users/me"],
    [`/{id}/me`, `/users/{id}`, "/users/me"],
  )
  routes = paths.map(path => each(Verb.all).prefix + path)
  for verb in Verb.all {
    for answer in [Answer.unlogged, Answer.not_found] {
      check_report([:request(verb, [:users, :me], answer)], routes)
    }
  }
}

test "the report keeps every rule for any answers to two requests that share a row or a route" {
  routes: List<Text> = each([], ["GET /users/me"], [`GET /users/{id}`, `/{id}/me`, `/{id}/{id}`])
  (verb, first) = (each(Verb.all), each(Answer.all))
  for second in Answer.all {
    check_report(
      [:request(:head, [:users, :me], first), :request(verb, [:users, :me], second)],
      routes,
    )
    check_report(
      [:request(verb, [:users, :me], first), :numbered(verb, [:users, :me], second)],
      routes,
    )
  }
}

// Each of these fixes a file or an ending, or has a parameter where the files are.
const routes_near_files: List<Text> = [
  "/users/app.js",
  "/users/app.js/me",
  "/me/app.js",
  `/{id}/7.js`,
  `GET /users/{id}`,
  `/users/{id}.js`,
  `/users/{id}.min.js`,
  `/users/{id}/{id}`,
]

test "the report keeps every rule for any two routes near files, whichever files are misses" {
  (first, second) = (each(Answer.ok, Answer.not_found), each(Answer.broken, Answer.gone))
  lines: List<Line> = [
    each(Line.files(:get, [:users, :me], first), Line.stray_files(:get, [:users, :me], first)),
    :request(:delete, [:users, :script], second),
    :request(:get, [:users, :script, :me], second),
    :files(:get, [:users, :one, :script], second),
    :files(:head, [:script], first),
  ]
  for at, route in routes_near_files {
    for other in routes_near_files[at..] { check_report(lines, [route, other]) }
  }
}

test "adding misses changes no other row" (lines: List<Line>, routes: List<(Verb, Pieces)>) {
  texts = route_texts(routes)
  fewer = lines.filter(line => line.requests().any(each => not model.is_miss(each, texts)))
  (before, after) = (printed_report(log_of(fewer), texts), printed_report(log_of(lines), texts))
  for title in ["Route templates", "Undocumented routes", "Undocumented methods"] {
    expect section(after, title) == section(before, title)
  }
}

test "adding session ids never changes the report" (
  lines: List<Line>,
  routes: List<(Verb, Pieces)>,
  first: Session,
  rest: List<Session?>,
) {
  (requests, texts) = (lines.flat_map(line => line.requests()), route_texts(routes))
  expect printed_report(with_sessions(requests, [some(first)] + rest).map(log_text), texts)
    == printed_report(requests.map(log_text), texts)
}

fn check_scanner(parameter: Parameter, visitors: Burst, answer: Answer, scanner: Burst) {
  routes: List<Text> = [parameter.route]
  requests = visitors.requests(parameter, answer.status)
  recognized = requests.filter(logged => logged.status is not some(404 | 405 | 410))
  strays = stray_templates(printed_report(recognized.map(log_text), routes))
  for status in [404, 405, 410] {
    all = scanner.requests(parameter, status) + requests
    output = printed_report(all.map(log_text), routes)
    expect Set.of(stray_templates(output)).has_all(Set.of(strays))
    check_with_model(output, all, routes, rejected: 0)
  }
}

test "no 404, 405 or 410 makes a name of a stray word" (
  parameter: Parameter,
  visitors: Burst,
  answer: Answer,
  scanner: Burst,
) {
  check_scanner(parameter, visitors, answer, scanner)
}

test "no 404, 405 or 410 makes a name of a busy word, by making it seem quiet" {
  visitors = Burst { numbers: 99, words: 20, repeats: 2 }
  check_scanner(:last, visitors, :ok, scanner: Burst { numbers: 0, words: 30, repeats: 0 })
}
