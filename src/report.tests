// Checks the rules in NOTES.md on generated logs, from their text to the printed report. Each rule
// is checked by itself, and then the whole text is compared with a model's.
import sim
import tasks
import ./helpers { documented, names }
import ./layout
import ./model { Logged, beginning, fits, path_of, takes }

// With so few choices, paths and routes often meet. Each is spelled as the report would spell it.
table Value | text: Str {
  me        | "me"
  users     | "users"
  one       | "1"
  two       | "2"
  three     | "3"
  json      | "1.json"
  slash     | "a%2Fb"
  one_slash | "1%2Fb"
  hash      | model.hash
  empty     | ""
  script    | "app.js"
}

// What comes before the path, in a request or a route.
table Verb | prefix: Str {
  get      | "GET "
  head     | "HEAD "
  delete   | "DELETE "
  omitted  | ""
}

table Answer      | status: Int? {
  unlogged        | none
  ok              | 200
  highest_success | 399
  bad_request     | 400
  not_found       | 404
  wrong_method    | 405
  gone            | 410
  broken          | 500
}

type Piece = value(Value) | parameter | json_parameter | slash_parameter
type Values = List<Value> where 1 <= it.size <= 3
type Pieces = List<Piece> where 1 <= it.size <= 3

// `crowd` is twenty requests, with a different name in place of the last value. `numbered` is
// the request and six more, with numbers in place of its last value, which may then be stray.
// `exported` is the same, but most of the numbers have one extension or another.
// `files` is the request and five more, with three scripts and two style sheets there.
// `stray_files` is those five and twenty numbers, among which the files may be stray.
type Line =
  | request(Verb, Values, Answer)
  | crowd(Verb, Values, Answer)
  | numbered(Verb, Values, Answer)
  | exported(Verb, Values, Answer)
  | files(Verb, Values, Answer)
  | stray_files(Verb, Values, Answer)
  | blank
  | broken
  | junk

const exports: List<Text> = ["4.json", "5.json", "6.json", "4.js", "5.css", "6"]
const file_names: List<Text> = ["b.min.js", "c.js", "7.js", "a.css", "b.css"]

fn request_text(verb: Verb, values: [Value]) -> Text {
  verb.prefix + values.map(value => "/{value.text}").join("")
}

fn route_text(pieces: [Piece]) -> Text {
  pieces
    .map(piece => match piece {
      :value(value) => "/{value.text}"
      :parameter => "/\{id}"
      :json_parameter => "/\{id}.json"
      :slash_parameter => "/\{id}%2Fb"
    })
    .join("")
}

// Whether the template has each word that a route fixes for this path.
fn keeps_words(template: Str, path: Str, routes: [Text]) -> Bool {
  for route in routes {
    for at, word in route.split('/').list() {
      is_fixed = not word.has('}') and fits(beginning(route, at), beginning(path, at))
      if is_fixed and template.split('/').get(at) != word { return false }
    }
  }

  true
}

// Returns the words of each line under the title.
fn section(output: Str, title: Str) -> List<List<Text>> {
  (_, some(rest)) = output.cut_text("\n{title}\n") else return []
  lines = rest.cut_text("\n\n").0.lines().filter(line => line != "  (none)")
  lines.map(line => line.words().map(word => copy word))
}

fn total(lines: [List<Text>]) -> Int { lines.sum(words => words[0].to_int() else panic("a count")) }

fn check_never_called(never_called: [Text], requests: [Text], routes: [Text]) {
  // Deleting the routes that nobody called would break no request, whatever its method.
  possible = model.with_every_method(requests)
  for listed in never_called { expect routes.has(listed) }
  for request in possible {
    fitting = routes.filter(route => takes(route, request))
    expect fitting.is_empty() or fitting.any(route => not never_called.has(route))
  }

  for route in routes {
    if not possible.any(request => takes(route, request)) { expect never_called.has(route) }
  }
}

// An address alone can't have a status.
fn requests_in(line: Line) -> List<Logged> {
  (texts, given) = match line {
    :request(verb, values, answer) => (List.filled(1, request_text(verb, values)), answer)
    :crowd(verb, values, answer) => (siblings(verb, values, names(20)), answer)
    :numbered(verb, values, answer) =>
      ([request_text(verb, values)] + siblings(verb, values, List.filled_by(6, n => "{n}")), answer)
    :exported(verb, values, answer) =>
      ([request_text(verb, values)] + siblings(verb, values, exports), answer)
    :files(verb, values, answer) =>
      ([request_text(verb, values)] + siblings(verb, values, file_names), answer)
    :stray_files(verb, values, answer) =>
      (siblings(verb, values, file_names + List.filled_by(20, n => "{n}")), answer)
    :blank | :broken | :junk => return []
  }

  texts.map(request => Logged {
    request,
    status: if request.has(' ') { given.status } else { none },
  })
}

fn siblings(verb: Verb, values: [Value], last_values: [Text]) -> List<Text> {
  last_values.map(last => "{request_text(verb, values[..values.size - 1])}/{last}")
}

fn log_text(logged: Logged) -> Text {
  text = "{logged.request}?next=/a" + if logged.request.has(' ') { " HTTP/1.1" } else { "" }
  if logged.status is some(status) { "- [now] \"{text}\" {status} 5" } else { text }
}

fn log_of(lines: [Line]) -> List<Text> {
  var log = List<Text>()
  for line in lines {
    log += requests_in(line).map(log_text)
    if line is :blank { log.push(" ") }
    if line is :broken { log.push("/users/%2") }
    if line is :junk { log.push("server started") }
  }

  log
}

fn traffic_of(log: [Text]) -> Traffic {
  var traffic = Traffic.new()
  traffic.start_log("log")
  traffic.add_lines(1, log.map(line => copy line.bytes))
  traffic
}

fn printed_report(log: [Text], routes: [Text]) -> Text {
  traffic = traffic_of(log)
  layout.text(traffic, Report(traffic, documented(routes.join("\n"))), has_routes: true)
}

// Whether a row such as `2  GET /users/{number}` could be the request's.
fn is_row_for(words: [Text], request: Str, route_paths: [Text]) -> Bool {
  request.starts_with("{words[1]} ")
    and fits(words[2], path_of(request))
    and keeps_words(words[2], path_of(request), route_paths)
}

fn check_report(lines: [Line], routes: [Text]) {
  output = printed_report(log_of(lines), routes)
  accepted = lines.flat_map(requests_in)
  bad_lines = lines.count(line => line is :broken | :junk)
  misses = accepted.filter(each => model.is_miss(each, routes)).map(each => copy each.request)
  requests = accepted.filter(each => not model.is_miss(each, routes)).map(each => copy each.request)

  (paths, route_paths) = (requests.map(path_of), routes.map(path_of))
  templates = section(output, "Route templates")
  undocumented = section(output, "Undocumented routes").filter(words => not words.has("(or"))
  never_called =
    section(output, "Documented routes that nobody called").map(words => words.join(" "))

  expect output.starts_with(
    "Requests: {accepted.size + bad_lines} ({accepted.size} in templates, {bad_lines} rejected)"
  )
  expect total(templates) == paths.size and total(section(output, "Rejected lines")) == bad_lines
  for words in templates {
    expect total([words]) <= paths.count(path => fits(words[1], path))
  }

  // The undocumented templates have exactly the requests that fit no route, apart from misses.
  unknown = paths.filter(path => not route_paths.any(route => fits(route, path)))
  expect total(undocumented) == unknown.size
  for path in unknown { expect undocumented.any(words => fits(words[1], path)) }

  // And every other request that fits no route is among the undocumented methods.
  methods = section(output, "Undocumented methods")
  misfits = requests.filter(request => {
    request.has(' ')
      and not unknown.has(path_of(request))
      and not routes.any(route => takes(route, request))
  })

  expect total(methods) == misfits.size
  for request in misfits {
    expect methods.any(words => is_row_for(words, request, route_paths))
  }

  miss_rows = section(output, "Misses (404, 405 or 410)")
  expect total(miss_rows) == misses.size
  for request in misses {
    expect miss_rows.any(words => is_row_for(words, request, route_paths))
  }

  for path in Set.of(paths) {
    expect templates.any(words => fits(words[1], path) and keeps_words(words[1], path, route_paths))
  }

  if bad_lines > accepted.size {
    expect never_called == ["(unknown: most of log was rejected)"]
  } else {
    check_never_called(never_called, requests + misses, routes)
  }

  check_with_model(output, accepted, routes, rejected: bad_lines)
}

fn check_with_model(output: Str, accepted: [Logged], routes: [Text], rejected: Int) {
  sections = output.split_text("\n\n").list()[1..].filter(text => not text.starts_with("Rejected"))
  expect sections.map(text => "\n{text.trim_suffix("\n")}\n").join("")
    == model.sections(accepted, routes, rejected)
}

fn route_texts(routes: [(Verb, Pieces)]) -> List<Text> {
  routes.map(((verb, pieces)) => verb.prefix + route_text(pieces))
}

test "the printed report keeps every rule" (lines: List<Line>, routes: List<(Verb, Pieces)>) {
  set_time_limit(120s)
  check_report(lines, route_texts(routes))
}

test "adding misses changes no other row" (lines: List<Line>, routes: List<(Verb, Pieces)>) {
  texts = route_texts(routes)
  fewer = lines.filter(line => requests_in(line).any(each => not model.is_miss(each, texts)))
  (before, after) = (printed_report(log_of(fewer), texts), printed_report(log_of(lines), texts))
  for title in ["Route templates", "Undocumented routes", "Undocumented methods"] {
    expect section(after, title) == section(before, title)
  }
}

// Each bit of `capitals` puts one of the marker's characters in upper case.
data Session { capitals: u16, id: List<u8> }

fn Session.text(self) -> Text {
  var text = ""
  for at, character in ";jsessionid=".char_list() {
    text.push_char(if ((@capitals >> at) & 1) == 1 { character.upper_ascii() } else { character })
  }

  for byte in @id {
    text += if byte.is_letter() { "{Char(byte)}" } else { Int(byte).hex(2) }
  }

  text
}

// Adds the sessions, in turn, to the ends of the paths' segments.
fn with_sessions(take requests: List<Logged>, sessions: [Session?]) -> List<Logged> {
  var turn = 0
  for edit logged in requests {
    var pieces = logged.request.split('/').map(piece => copy piece)
    for edit segment in pieces[1..] {
      if sessions[turn % sessions.size] is some(session) { segment += session.text() }
      turn += 1
    }

    logged.request = pieces.join("/")
  }

  requests
}

test "adding session ids never changes the report" (
  lines: List<Line>,
  routes: List<(Verb, Pieces)>,
  first: Session,
  rest: List<Session?>,
) {
  (requests, texts) = (lines.flat_map(requests_in), route_texts(routes))
  expect printed_report(with_sessions(requests, [some(first)] + rest).map(log_text), texts)
    == printed_report(requests.map(log_text), texts)
}

table Parameter | route: Str {
  first         | `GET /{id}`
  last          | `GET /users/{id}`
  inner         | `GET /users/{id}/me`
  with_ending   | `GET /users/{id}.json`
}

// One request for each of the first so many numbers and words, and `repeats` more for the first
// word. The ranges reach past the limits for stray words, names and busy words.
data Burst { numbers: NumberCount, words: WordCount, repeats: WordCount }
type NumberCount = Int where 0 <= it <= 99
type WordCount = Int where 0 <= it <= 30

fn Burst.requests(self, parameter: Parameter, status: Int?) -> List<Logged> {
  values = List.filled_by(@numbers, n => "{n}") + names(@words) + List.filled(@repeats, names(1)[0])
  values.map(value => Logged { request: parameter.route.replace(`{id}`, value), status })
}

fn stray_templates(output: Str) -> List<Text> {
  warned = section(output, "Undocumented routes").filter(words => words.has("(or"))
  warned.map(words => copy words[1])
}

fn check_scanner(parameter: Parameter, visitors: Burst, answer: Answer, scanner: Burst) {
  routes: List<Text> = [parameter.route]
  requests = visitors.requests(parameter, answer.status)
  recognized = requests.filter(logged => logged.status is not some(404 | 405 | 410))
  strays = stray_templates(printed_report(recognized.map(log_text), routes))
  for status in [404, 405, 410] {
    all = scanner.requests(parameter, status) + requests
    output = printed_report(all.map(log_text), routes)
    expect Set.of(stray_templates(output)).has_all(Set.of(strays))
    check_with_model(output, all, routes, rejected: 0)
  }
}

test "no 404, 405 or 410 makes a name of a stray word" (
  parameter: Parameter,
  visitors: Burst,
  answer: Answer,
  scanner: Burst,
) {
  check_scanner(parameter, visitors, answer, scanner)
}

test "nor of a busy word among names, by making it seem quiet" {
  visitors = Burst { numbers: 99, words: 20, repeats: 2 }
  check_scanner(:last, visitors, :ok, scanner: Burst { numbers: 0, words: 30, repeats: 0 })
}

// Generated routes seldom come close enough to each other, and to a stray word, to interfere.
const close_routes: List<Text> = [
  `/users/{id}`,
  `/users/{id}.json`,
  `/users/{id}%2Fb`,
  `/users/{id}/me`,
  `/users/me`,
  `/users/1/{id}`,
  `/{id}/me`,
  `/{id}/{id}`,
  `/me/me`,
  `/me/{id}`,
  `/me/users/{id}`,
]

test "so does the report for any three routes that are close together" {
  lines: List<Line> = [
    :numbered(:get, [:users, :me], :unlogged),
    :numbered(:get, [:users, :one, :me], :unlogged),
    :numbered(:get, [:me, :users], :unlogged),
    :request(:get, [:users, :json], :unlogged),
    :request(:get, [:users, :one_slash], :unlogged),
    :request(:get, [:users, :me, :me], :unlogged),
    :request(:get, [:users, :two, :me], :unlogged),
    :request(:get, [:users, :empty], :unlogged),
    :request(:get, [:me, :hash], :unlogged),
  ]
  for third in 0..close_routes.size {
    for second in 0..=third {
      for first in 0..=second {
        check_report(lines, [close_routes[third], close_routes[first], close_routes[second]])
      }
    }
  }
}

test "so does the report for any methods on a request and on three routes that it fits" {
  paths = each(
    [`/users/{id}`, "/users/me", "/users/me"],
    [`/users/{id}`, `/users/{id}`, "/users/me"],
    [`/{id}/{id}`, `/users/{id}`, "/users/me"],
    [`/{id}/me`, `/users/{id}`, "/users/me"],
  )
  routes = paths.map(path => each(Verb.all).prefix + path)
  for verb in Verb.all {
    for answer in [Answer.unlogged, Answer.not_found] {
      check_report([:request(verb, [:users, :me], answer)], routes)
    }
  }
}

test "so does the report for any answers to two requests that share a row or a route" {
  routes: List<Text> = each([], ["GET /users/me"], [`GET /users/{id}`, `/{id}/me`, `/{id}/{id}`])
  (verb, first) = (each(Verb.all), each(Answer.all))
  for second in Answer.all {
    check_report(
      [:request(:head, [:users, :me], first), :request(verb, [:users, :me], second)],
      routes,
    )
    check_report(
      [:request(verb, [:users, :me], first), :numbered(verb, [:users, :me], second)],
      routes,
    )
  }
}

// Each of these fixes a file or an ending, or has a parameter where the files are.
const routes_near_files: List<Text> = [
  "/users/app.js",
  "/users/app.js/me",
  "/me/app.js",
  `/{id}/7.js`,
  `GET /users/{id}`,
  `/users/{id}.js`,
  `/users/{id}.min.js`,
  `/users/{id}/{id}`,
]

test "so does the report for any two routes near files, whichever of the files are misses" {
  (first, second) = (each(Answer.ok, Answer.not_found), each(Answer.broken, Answer.gone))
  lines: List<Line> = [
    each(Line.files(:get, [:users, :me], first), Line.stray_files(:get, [:users, :me], first)),
    :request(:delete, [:users, :script], second),
    :request(:get, [:users, :script, :me], second),
    :files(:get, [:users, :one, :script], second),
    :files(:head, [:script], first),
  ]
  for at, route in routes_near_files {
    for other in routes_near_files[at..] { check_report(lines, [route, other]) }
  }
}

// Like `printed_report`, but fails if making the report takes more memory than this.
fn printed_within(max_bytes: Int, log: [Text], routes: [Text]) -> Text {
  (traffic, parsed) = (traffic_of(log), documented(routes.join("\n")))
  tasks.isolated(limits: tasks.Limits { memory: max_bytes }, () => {
    layout.text(traffic, Report(traffic, parsed), has_routes: true)
  })
}

test "a thousand routes that begin with a parameter take about the memory of one" {
  accounts = List.filled_by(1800, n => "{n}") + names(600)
  log = accounts.map(account => "GET /{account}/api/r1/7")
  routes = List.filled_by(each(1, 1000), n => "GET /\{account}/api/r{n + 1}/\{id}")
  output = printed_within(4 << 20, log, routes)
  expect section(output, "Route templates")[0] == ["1800", `/{number}/api/r1/{number}`]
  expect stray_templates(output).size == 600
  expect section(output, "Documented routes that nobody called").size == routes.size - 1
}

// What many paths have at one place. All but numbers and names can give each path its own branch.
type Variety = numbers | names | stray_words | documented_words | extensions

fn Variety.values(self, count: Size) -> List<Text> {
  match self {
    :numbers => List.filled_by(count, n => "{n}")
    :names | :documented_words => names(count)
    :stray_words => List.filled_by(3 * count, n => "{n}") + names(count)
    :extensions => List.filled_by(count, n => "7.x{n}")
  }
}

// How the routes differ from each other, once they're past that place.
type Difference = word | ending | method

fn Difference.route(self, start: Str, name: Str) -> Text {
  match self {
    :word => "GET {start}/{name}"
    :ending => "GET {start}/\{id}.{name}"
    :method => "{name.replace("-", "").upper_ascii()} {start}/\{id}"
  }
}

// Segments that the routes and the paths share, as a word or a parameter.
type Shared = List<Value?> where it.size <= 2

fn shared_text(shared: Shared, parameter: Str) -> Text {
  shared.map(value => "/{value?.text else parameter}").join("")
}

fn fits_within(max_bytes: Int, log: [Text], routes: [Text]) -> Bool {
  _ = printed_within(max_bytes, log, routes) catch tasks.StopReport { reason: :memory, .. } {
    return false
  }

  true
}

// Returns what making the report takes, or up to half as much again.
fn memory_for(log: [Text], routes: [Text]) -> Int {
  var max_bytes = 64 << 10
  while not fits_within(max_bytes, log, routes) { max_bytes += max_bytes / 2 }
  max_bytes
}

test "memory grows with the routes plus the paths, and not with their product" (
  before: Shared,
  variety: Variety,
  after: Shared,
  difference: Difference,
  verb: Verb,
  answer: Answer,
) {
  values = variety.values(200)
  (start, rest) = (shared_text(before, "7"), shared_text(after, "7"))
  log = values.map(value => log_text(Logged {
    request: "{verb.prefix}{start}/{value}{rest}/{names(1)[0]}",
    status: if verb is :omitted { none } else { answer.status },
  }))

  (route_start, route_rest) = (shared_text(before, `{id}`), shared_text(after, `{id}`))
  var routes = names(600).map(name => difference.route("{route_start}/\{id}{route_rest}", name))
  if variety is :documented_words { routes += values.map(word => "{route_start}/{word}") }

  sim.allow_panics(1000)  // Each try that runs out of memory counts as one.
  apart = memory_for(log, routes[..1]) + memory_for(log[..1], routes)
  expect fits_within(2 * apart, log, routes)
}
