// A slow model of the report, from the rules in README.md and NOTES.md. It works on text alone, and
// calls none of the code that it checks. Paths and routes are spelled as the report spells them.
// A request or a route is a path, after a method and a space if it has one.
//
// It knows only the values in drawn_logs.tests: short numbers, one hash, plain words, `.json`,
// `.js` and `.css`.

pub const hash = "0123456789abcdef"

// A request, and the status that it was answered with.
pub data Logged { request: Text, status: Int? }

fn segment_fits(pattern: Str, segment: Str) -> Bool {
  (_, some(ending)) = pattern.cut('}') else return pattern == segment
  segment.strip_suffix(ending) is some(stem) and stem != ""
}

pub fn fits(pattern: Str, path: Str) -> Bool {
  (wanted, given) = (pattern.split('/').list(), path.split('/').list())
  wanted.size == given.size and every i in 0..wanted.size { segment_fits(wanted[i], given[i]) }
}

pub fn path_of(line: Str) -> Text { line.cut(' ').1 else line }
fn method_of(line: Str) -> Text { line.trim_suffix(path_of(line)).trim() }

// Whether a request that has a method fits the route.
pub fn takes(route: Str, request: Str) -> Bool {
  (documented, sent) = (method_of(route), method_of(request))
  (documented == "" or documented == sent or (documented, sent) == ("GET", "HEAD"))
    and fits(path_of(route), path_of(request))
}

fn is_not_found(status: Int?) -> Bool { [404, 405, 410].any(each => status == each) }

pub fn is_miss(logged: Logged, routes: [Text]) -> Bool {
  is_not_found(logged.status) and not routes.any(route => takes(route, logged.request))
}

// Puts a request with each method in place of an address alone. No route in the tests has TRACE.
pub fn with_every_method(requests: [Text]) -> List<Text> {
  Set.of(requests).keys().flat_map(request => if method_of(request) == "" {
    ["GET", "HEAD", "DELETE", "TRACE"].map(method => "{method} {request}")
  } else {
    [request]
  })
}

pub fn beginning(path: Str, segments: Size) -> Text {
  path.split('/').list().first_items(segments + 1).join("/")
}

// Returns what the routes have at this place, if the path has followed them up to it. The first
// segment is at place 1.
fn documented_at(routes: [Text], path: Str, place: Size) -> List<Text> {
  routes
    .filter(route => fits(beginning(route, place - 1), beginning(path, place - 1)))
    .filter_map(route => route.split('/').get(place).map(segment => copy segment))
}

fn shape_of(stem: Str) -> Text {
  if stem == hash { "hash" } else if stem.to_u64() is not none { "number" } else { "name" }
}

// One request's value at a place. Its `ending` is an extension, or else the documented ending.
data Sighting { value: Text, status: Int?, documented_ending: Text, ending: Text, shape: Text }

fn sighting_of(value: Str, status: Int?, endings: [Text]) -> Sighting {
  fitting = endings.filter(ending => segment_fits("\{id}{ending}", value))
  documented_ending = fitting.max_by(ending => ending.size) else ""
  var ending = copy documented_ending
  for extension in [".json", ".js", ".css"] {
    if value.strip_suffix(extension) is some(stem) and shape_of(stem) != "name" {
      ending = extension
    }
  }

  Sighting { value, status, documented_ending, ending, shape: shape_of(value.trim_suffix(ending)) }
}

fn different(sightings: [Sighting]) -> List<Text> {
  Set.of(sightings.map(each => copy each.value)).keys()
}

// Returns the plain words that are names, among values that stand beside each other.
fn names_in(sightings: [Sighting], is_parameter: Bool, is_first: Bool) -> List<Text> {
  plain = sightings.filter(each => each.shape == "name")
  (words, shaped) = (different(plain), different(sightings.filter(each => each.shape != "name")))
  if is_parameter and shaped.size < 3 * words.size { return words }
  if is_first or words.size < 20 or plain.size > words.size * words.size { return [] }
  words.filter(word => 10 * plain.count(each => each.value == word) < plain.size)
}

fn label_of(sightings: [Sighting]) -> Text {
  shapes = Set.of(sightings.map(each => copy each.shape)).keys()
  if shapes.has("name") { "name" } else if shapes is [shape] { shape } else { "id" }
}

// Takes each request's value at one place, and its status. Returns what replaces the values that
// aren't words.
fn judge(values: [(Text, Int?)], documented: [Text], is_first: Bool) -> Map<Text, Text> {
  endings = documented.filter_map(segment => segment.cut('}').1.map(ending => copy ending))
  open = values.filter(((value, _)) => value != "" and not documented.has(value))
  sightings = open.map(((value, status)) => sighting_of(value, status, endings))
  var replacements = Map<Text, Text>()
  for documented_ending, together in sightings.group_by(each => copy each.documented_ending) {
    is_parameter = endings.has(documented_ending)
    var names = names_in(together, is_parameter, is_first)
    if is_parameter {
      recognized = together.filter(each => not is_not_found(each.status))
      (still_there, still_names) =
        (different(recognized), names_in(recognized, is_parameter, is_first))
      names.retain(word => still_names.has(word) or not still_there.has(word))
    }

    for ending, alike in together.group_by(each => copy each.ending) {
      shaped = different(alike.filter(each => each.shape != "name"))
      chosen = alike.filter(each => match each.shape {
        "name" => names.has(each.value)
        "hash" => true
        else => is_parameter or not names.is_empty() or shaped.size >= 3
      })

      label = label_of(chosen)
      for each in chosen { replacements[each.value] = "\{{label}}{ending}" }
    }
  }

  replacements
}

data Request { method: Text, path: Text, status: Int?, template: Text = "", stray_words: Int = 0 }

// Adds a segment to the templates of requests that have had the same template so far.
fn advance(take group: List<Request>, routes: [Text], place: Size) -> List<Request> {
  documented = documented_at(routes, group[0].path, place)
  values = group.filter_map(
    request => request.path.split('/').get(place).map(value => (copy value, request.status))
  )
  replacements = judge(values, documented, is_first: place == 1)
  for edit request in group {
    value = copy request.path.split('/').get(place) else continue
    request.template += "/{replacements.get(value) else value}"
    if not replacements.has(value) and not documented.has(value) { request.stray_words += 1 }
  }

  group
}

// Returns the template that the request would have if its last segment were joined with others, or
// none if that isn't a static file, or a route fixes more of it than its ending.
fn as_file(request: Request, routes: [Text]) -> Text? {
  (folder, some(name)) = request.template.cut_last('/') else return none
  if name.has('}') { return none }

  ending = try [".js", ".css"].first_where(each => name != each and name.ends_with(each))
  file = "\{file}{ending}"
  documented = documented_at(routes, request.path, request.path.count("/"))
  if documented.any(segment => segment_fits(segment, name) and not segment_fits(segment, file)) {
    return none
  }

  "{folder}/{file}"
}

fn join_files(take requests: List<Request>, routes: [Text]) -> List<Request> {
  var separate = Map<Text, Set<Text>>()
  for request in requests {
    joined = as_file(request, routes) else continue
    separate.get_or_insert(joined, Set()).add(request.template)
  }

  for edit request in requests {
    joined = as_file(request, routes) else continue
    if separate[joined].size >= 3 {
      request.template = joined
      request.stray_words -= 1
    }
  }

  requests
}

fn templated(lines: [Logged], routes: [Text]) -> List<Request> {
  var requests = lines.map(line => Request {
    method: method_of(line.request),
    path: path_of(line.request),
    status: line.status,
  })

  for place in 1..=(lines.map(line => line.request.count("/")).max() else 0) {
    groups = requests.group_by(request => copy request.template).values()
    requests = groups.flat_map(group => advance(group, routes, place))
  }

  join_files(requests, routes)
}

// A route is narrower if the other takes whatever it does, and more. A parameter's own text serves
// as a value that only parameters take.
fn is_narrower(route: Str, than: Str) -> Bool {
  fits(path_of(than), path_of(route)) and not fits(path_of(route), path_of(than))
}

fn is_called(route: Str, requests: [Text], routes: [Text]) -> Bool {
  narrower = routes.filter(other => is_narrower(other, than: route))
  requests.any(
    request => takes(route, request) and not narrower.any(other => takes(other, request))
  )
}

fn section(title: Str, lines: [Text]) -> Text {
  "\n{title}\n  " + (if lines.is_empty() { "(none)" } else { lines.join("\n  ") }) + "\n"
}

fn note(requests: [Request]) -> Text {
  failures = requests.filter_map(request => request.status).filter(status => status >= 400)
  if failures.size < requests.size { return "" }
  "  (only " + Set.of(failures).map(status => "{status}").sorted().join(", ") + ")"
}

fn methods_section(title: Str, requests: [Request], width: Size, has_notes: Bool) -> Text {
  if requests.is_empty() { return "" }

  var rows = requests.group_by(request => "{request.method} {request.template}").into_list()
  rows.sort_by(((text, group)) => (-group.size, text[..]))
  section(title, rows.map(((text, group)) => {
    "{group.size}".pad_start(width) + "  {text}" + if has_notes { note(group) } else { "" }
  }))
}

fn only_failed_section(requests: [Request], routes: [Text], width: Size) -> Text {
  lines = Set.of(routes).filter_map(route => {
    callers = requests.filter(request => {
      is_called(route, with_every_method(["{request.method} {request.path}".trim()]), routes)
    })

    if callers.is_empty() or note(callers) == "" { return none }
    "{callers.size}".pad_start(width) + "  {route}{note(callers)}"
  })

  if lines.is_empty() { "" } else { section("Documented routes that only failed", lines) }
}

// Returns the report from its first title on, without the rejected lines. The one log is named log.
pub fn sections(requests: [Logged], routes: [Text], rejected: Int) -> Text {
  width = "{requests.size + rejected}".size
  route_paths = routes.map(path_of)
  misses = templated(requests.filter(logged => is_miss(logged, routes)), route_paths)
  others = templated(requests.filter(logged => not is_miss(logged, routes)), route_paths)
  var groups = others.group_by(request => copy request.template).values()
  groups.sort_by(group => (-group.size, group[0].template[..]))

  var templates = List<Text>(), undocumented = List<Text>()
  for group in groups {
    line = "{group.size}".pad_start(width) + "  {group[0].template}"
    templates.push(line)
    if not route_paths.any(route => fits(route, group[0].path)) {
      undocumented.push(line + note(group))
    } else if group[0].stray_words > 0 {
      undocumented.push("{line}  (or an odd value of a documented parameter){note(group)}")
    }
  }

  wrong_methods = others
    .filter(request => request.method != "")
    .filter(request => routes.any(route => fits(path_of(route), request.path)))
    .filter(request => not routes.any(route => takes(route, "{request.method} {request.path}")))

  possible = with_every_method(requests.map(logged => copy logged.request))
  never_called: List<Text> = if rejected > requests.size {
    ["(unknown: most of log was rejected)"]
  } else {
    Set.of(routes).keys().filter(route => not is_called(route, possible, routes))
  }

  section("Route templates", templates)
    + section("Undocumented routes", undocumented)
    + methods_section("Undocumented methods", wrong_methods, width, has_notes: true)
    + section("Documented routes that nobody called", never_called)
    + (if rejected > requests.size {
      ""
    } else {
      only_failed_section(others + misses, routes, width)
    })
    + methods_section("Misses (404, 405 or 410)", misses, width, has_notes: false)
}
