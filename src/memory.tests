// Measures the memory that making the report takes, by running it under a cap.
import sim
import tasks
import ./drawn_logs { Answer, Value, Verb, log_text }
import ./helpers { documented, names }
import ./layout
import ./model { Logged }
import ./printed { section, stray_templates, traffic_of }
import ./report { Report }

// Like `printed_report`, but fails if making the report takes more memory than this.
fn printed_within(max_bytes: Int, log: [Text], routes: [Text]) -> Text {
  (traffic, parsed) = (traffic_of(log), documented(routes.join("\n")))
  tasks.isolated(limits: tasks.Limits { memory: max_bytes }, () => {
    layout.text(traffic, Report(traffic, parsed), has_routes: true)
  })
}

test "a thousand routes that begin with a parameter take about the memory of one" {
  accounts = List.filled_by(1800, n => "{n}") + names(600)
  log = accounts.map(account => "GET /{account}/api/r1/7")
  routes = List.filled_by(each(1, 1000), n => "GET /\{account}/api/r{n + 1}/\{id}")
  output = printed_within(4 << 20, log, routes)
  expect section(output, "Route templates")[0] == ["1800", `/{number}/api/r1/{number}`]
  expect stray_templates(output).size == 600
  expect section(output, "Documented routes that nobody called").size == routes.size - 1
}

// What many paths have at one place. All but numbers and names can give each path its own branch.
type Variety = numbers | names | stray_words | documented_words | extensions

fn Variety.values(self, count: Size) -> List<Text> {
  match self {
    :numbers => List.filled_by(count, n => "{n}")
    :names | :documented_words => names(count)
    :stray_words => List.filled_by(3 * count, n => "{n}") + names(count)
    :extensions => List.filled_by(count, n => "7.x{n}")
  }
}

// How the routes differ from each other, once they're past that place.
type Difference = word | ending | method

fn Difference.route(self, start: Str, name: Str) -> Text {
  match self {
    :word => "GET {start}/{name}"
    :ending => "GET {start}/\{id}.{name}"
    :method => "{name.replace("-", "").upper_ascii()} {start}/\{id}"
  }
}

// Segments that the routes and the paths share, as a word or a parameter.
type Shared = List<Value?> where it.size <= 2

fn shared_text(shared: Shared, parameter: Str) -> Text {
  shared.map(value => "/{value?.text else parameter}").join("")
}

fn fits_within(max_bytes: Int, log: [Text], routes: [Text]) -> Bool {
  _ = printed_within(max_bytes, log, routes) catch tasks.StopReport { reason: :memory, .. } {
    return false
  }

  true
}

// Returns what making the report takes, or up to half as much again.
fn memory_for(log: [Text], routes: [Text]) -> Int {
  var max_bytes = 64 << 10
  while not fits_within(max_bytes, log, routes) { max_bytes += max_bytes / 2 }
  max_bytes
}

test "memory grows with the routes plus the paths, and not with their product" (
  before: Shared,
  variety: Variety,
  after: Shared,
  difference: Difference,
  verb: Verb,
  answer: Answer,
) {
  values = variety.values(200)
  (start, rest) = (shared_text(before, "7"), shared_text(after, "7"))
  log = values.map(value => log_text(Logged {
    request: "{verb.prefix}{start}/{value}{rest}/{names(1)[0]}",
    status: if verb is :omitted { none } else { answer.status },
  }))

  (route_start, route_rest) = (shared_text(before, `{id}`), shared_text(after, `{id}`))
  var routes = names(600).map(name => difference.route("{route_start}/\{id}{route_rest}", name))
  if variety is :documented_words { routes += values.map(word => "{route_start}/{word}") }

  sim.allow_panics(1000)  // Each try that runs out of memory counts as one.
  apart = memory_for(log, routes[..1]) + memory_for(log[..1], routes)
  expect fits_within(2 * apart, log, routes)
}
