// Works out what the report says.
import ./address { RequestPath }
import ./log_line { Method }
import ./path_tree { PathTree }
import ./routes {
  Call, Route, Routes, call_goes_with_request, covers_just_what_matches, fitting_request_is_sent,
}
import ./template { Template }
import ./traffic { Log, Traffic }

pub type Standing =
  | documented
  // A documented parameter accepts one of its words, which doesn't look like the others.
  | doubtful
  | undocumented

pub data Row { template: Template, requests: Int, standing: Standing }

pub data MethodRow { method: Method, template: Template, requests: Int }

pub fn MethodRow.text(self) -> Text { "{@method} {@template.text()}" }

pub type NeverCalled =
  | routes(List<Route>)
  // Most of this log was rejected, so it may have called any route.
  | unknown(log: Text)

pub data Report {
  rows: List<Row>,  // one for each template, with the busiest first
  undocumented_methods: List<MethodRow>,
  never_called: NeverCalled,
}

fn standing_of(template: Template, routes: Routes) -> Standing {
  if not routes.cover(template) { return :undocumented }
  if routes.know_words_of(template) { :documented } else { :doubtful }
}

// Says which standing a path's template should have, from the routes that the path itself fits.
spec fn standing_for(path: RequestPath, template: Template, routes: Routes) -> Standing {
  if not any route in routes.paths { route.matches(path) } { return :undocumented }
  has_stray_word = any depth in 0..path.size { routes.is_stray_word(template, path, depth) }
  if has_stray_word { :doubtful } else { :documented }
}

proof fn standing_follows_path(routes: Routes, template: Template, path: RequestPath) {
  require routes.are_kept_by(template, path)
  claim standing_of(template, routes) == standing_for(path, template, routes)
}

spec fn requests_under(
  template: Template,
  entries: [MapEntry<RequestPath, Int>],
  tree: PathTree,
  routes: Routes,
) -> Int {
  entries.sum(entry => if tree.template_of(entry.key, routes) == template {
    entry.value
  } else {
    0
  })
}

fn count_by_template(traffic: Traffic, tree: PathTree, routes: Routes) -> Map<Template, Int> {
  claim result.values().sum() == traffic.by_path.values().sum()
  claim every path, _ in traffic.by_path {
    any template, _ in result { routes.are_kept_by(template, path) }
  }

  claim every template, _ in result {
    any path, _ in traffic.by_path { routes.are_kept_by(template, path) }
  }

  // **A request is only counted under its own template,** which `template_of` claims that it fits.
  claim every template: Template {
    (result.get(template) else 0)
      == requests_under(template, traffic.by_path.entry_list(), tree, routes)
  }

  var counts = Map<Template, Int>()
  for path, requests in traffic.by_path {
    invariant every done, _ in traffic.by_path {
      _rest.has(done) or any template, _ in counts { routes.are_kept_by(template, done) }
    }

    invariant every template, _ in counts {
      any seen, _ in traffic.by_path { routes.are_kept_by(template, seen) }
    }

    invariant every template: Template {
      (counts.get(template) else 0) + requests_under(template, _rest.entry_list(), tree, routes)
        == requests_under(template, traffic.by_path.entry_list(), tree, routes)
    }

    counts.get_or_insert(tree.template_of(path, routes), 0) += requests
  }

  counts
}

// Some accepted request has the call's method and its template.
spec fn was_made(call: Call, traffic: Traffic, routes: Routes) -> Bool {
  any path, _ in traffic.by_path {
    traffic.has(call.method, path) and routes.are_kept_by(call.template, path)
  }
}

spec fn has_call(
  calls: Map<Call, Int>,
  method: Method?,
  path: RequestPath,
  routes: Routes,
) -> Bool {
  any call, _ in calls {
    call.method == method and routes.are_kept_by(call.template, path)
  }
}

// Takes some of a method's entries in `by_method`.
spec fn requests_at(
  template: Template,
  entries: [MapEntry<Int, Int>],
  traffic: Traffic,
  tree: PathTree,
  routes: Routes,
) -> Int {
  entries.sum(entry => {
    is_under = 0 <= entry.key < traffic.by_path.size
      and tree.template_of(traffic.by_path.key_at(entry.key), routes) == template
    if is_under { entry.value } else { 0 }
  })
}

spec fn requests_of(call: Call, traffic: Traffic, tree: PathTree, routes: Routes) -> Int {
  by_position = traffic.by_method.get(call.method) else return 0
  requests_at(call.template, by_position.entry_list(), traffic, tree, routes)
}

fn count_calls(
  edit counts: Map<Call, Int>,
  method: Method?,
  traffic: Traffic,
  tree: PathTree,
  routes: Routes,
) {
  require traffic.by_method.has(method)
  claim every call, _ in old counts { counts.has(call) }
  claim every call, _ in counts { (old counts).has(call) or was_made(call, traffic, routes) }
  claim every path, _ in traffic.by_path {
    if traffic.has(method, path) { has_call(counts, method, path, routes) }
  }

  claim every call: Call {
    (counts.get(call) else 0) - ((old counts).get(call) else 0)
      == if call.method == method { requests_of(call, traffic, tree, routes) } else { 0 }
  }

  by_position = traffic.by_method[method]
  for position, requests in by_position {
    invariant every call: Call {
      (counts.get(call) else 0) - ((old counts).get(call) else 0)
        == if call.method == method {
          requests_of(call, traffic, tree, routes)
            - requests_at(call.template, _rest.entry_list(), traffic, tree, routes)
        } else {
          0
        }
    }

    invariant every call, _ in old counts { counts.has(call) }
    invariant every call, _ in counts { (old counts).has(call) or was_made(call, traffic, routes) }
    invariant every done, _ in by_position {
      _rest.has(done) or has_call(counts, method, traffic.by_path.key_at(done), routes)
    }

    path = traffic.by_path.key_at(position)
    prove traffic.by_path.has(path) and traffic.has(method, path)
    counts.get_or_insert(Call { method, template: tree.template_of(path, routes) }, 0) += requests
  }
}

// The calls stand for just the accepted requests whose paths fit some route.
spec fn stand_for(calls: Map<Call, Int>, traffic: Traffic, routes: Routes) -> Bool {
  (every call, _ in calls {
    routes.cover(call.template) and was_made(call, traffic, routes)
  })
    and every method, _ in traffic.by_method {
      every path, _ in traffic.by_path {
        if traffic.has(method, path) and any route in routes.paths { route.matches(path) } {
          has_call(calls, method, path, routes)
        }
      }
    }
}

fn count_by_call(traffic: Traffic, tree: PathTree, routes: Routes) -> Map<Call, Int> {
  claim stand_for(result, traffic, routes)
  claim every call, requests in result { requests == requests_of(call, traffic, tree, routes) }

  var counts = Map<Call, Int>()
  for method, _ in traffic.by_method {
    invariant every call: Call {
      (counts.get(call) else 0)
        == if _rest.has(call.method) { 0 } else { requests_of(call, traffic, tree, routes) }
    }

    invariant every call, _ in counts { was_made(call, traffic, routes) }
    invariant every done, _ in traffic.by_method {
      _rest.has(done) or every path, _ in traffic.by_path {
        if traffic.has(done, path) { has_call(counts, done, path, routes) }
      }
    }

    count_calls(edit counts, method, traffic, tree, routes)
  }

  prove every call, _ in counts {
    every path, _ in traffic.by_path {
      if routes.are_kept_by(call.template, path) {
        routes.cover(call.template) == any route in routes.paths { route.matches(path) }
      }
    }
  } by {
    covers_just_what_matches(routes, call.template, path)
  }

  counts.retain((call, _) => routes.cover(call.template))
  counts
}

fn sorted_rows(counts: Map<Template, Int>, routes: Routes) -> List<Row> {
  claim result.sum(row => row.requests) == counts.values().sum()
  claim every template, _ in counts {
    any row in result { row.template == template }
  }

  claim every row in result {
    counts.get(row.template) == row.requests and row.standing == standing_of(row.template, routes)
  }

  var rows = counts.map((template, requests) => Row {
    template,
    requests,
    standing: standing_of(template, routes),
  })

  rows.sort_by(row => (-row.requests, row.template.text()))
  rows
}

// The request's path fits some route, but its method fits none of those.
spec fn has_undocumented_method(method: Str, path: RequestPath, routes: Routes) -> Bool {
  (any route in routes.all { route.path.matches(path) })
    and not any route in routes.all { route.fits(method, path) }
}

proof fn method_follows_path(routes: Routes, method: Str, template: Template, path: RequestPath) {
  require routes.are_kept_by(template, path)
  claim has_undocumented_method(method, path, routes)
    == (routes.cover(template) and not routes.cover_with(method, template))
}

// Takes the counts of the requests whose paths fit some route.
fn undocumented_methods(counts: Map<Call, Int>, routes: Routes) -> List<MethodRow> {
  claim every call, _ in counts {
    if call.method is some(method) and not routes.cover_with(method, call.template) {
      any row in result { row.method == method and row.template == call.template }
    }
  }

  claim every row in result {
    counts.get(Call { method: row.method, template: row.template }) == row.requests
      and not routes.cover_with(row.method, row.template)
  }

  var rows = counts.filter_map((call, requests) => {
    method = try call.method
    if routes.cover_with(method, call.template) { return none }
    MethodRow { method, template: call.template, requests }
  })

  rows.sort_by(row => (-row.requests, row.text()))
  rows
}

// Some accepted request went to the route, or is an address alone that could have.
spec fn was_called(route: Route, traffic: Traffic, routes: Routes) -> Bool {
  any path, _ in traffic.by_path {
    any method: Text {
      traffic.may_have(method, path) and routes.send_to(route, method, path)
    }
  }
}

proof fn calls_follow_requests(
  route: Route,
  calls: Map<Call, Int>,
  traffic: Traffic,
  routes: Routes,
) {
  require routes.all.has(route) and stand_for(calls, traffic, routes)
  claim was_called(route, traffic, routes)
    == any call, _ in calls { routes.send_call_to(route, call) }

  prove every call, _ in calls {
    every path, _ in traffic.by_path {
      if routes.are_kept_by(call.template, path) {
        routes.send_call_to(route, call) == any method: Text {
          (call.method is none or call.method == method) and routes.send_to(route, method, path)
        }
      }
    }
  } by {
    call_goes_with_request(routes, route, call, path)
  }
}

fn never_called(logs: [Log], calls: [Call], routes: Routes) -> NeverCalled {
  if logs.first_where(log => 2 * log.rejected > log.requests) is some(log) {
    return :unknown(log.name)
  }

  :routes(routes.all.filter(route => not routes.is_called(route, calls)))
}

pub fn Report.new(traffic: Traffic, routes: Routes) -> Report {
  // **Template counts plus rejected lines add up to the number of requests.**
  claim result.rows.sum(row => row.requests) + traffic.rejected.values().sum(each => each.lines)
    == traffic.requests

  // **A row counts exactly the requests that have its template,** and no row is made up.
  claim every row in result.rows {
    tree = PathTree(traffic.by_path, routes)
    row.requests == requests_under(row.template, traffic.by_path.entry_list(), tree, routes)
  }

  claim every row in result.rows {
    any path, _ in traffic.by_path { routes.are_kept_by(row.template, path) }
  }

  // **A fixed word is never absorbed,** and each path has a template that it fits.
  claim every path, _ in traffic.by_path {
    any row in result.rows { routes.are_kept_by(row.template, path) }
  }

  // **A path that fits no route is listed as undocumented,** and no other path is.
  claim every path, _ in traffic.by_path {
    any row in result.rows {
      row.template.matches(path)
        and (row.standing is :undocumented) == not any route in routes.paths { route.matches(path) }
    }
  }

  // **A path that fits a route is listed too, with the warning, just when it has a stray word.**
  claim every row in result.rows {
    every path, _ in traffic.by_path {
      if routes.are_kept_by(row.template, path) {
        row.standing == standing_for(path, row.template, routes)
      }
    }
  } by {
    standing_follows_path(routes, row.template, path)
  }

  // **Every request that fits no route is under the undocumented routes or methods.**
  claim every path, _ in traffic.by_path {
    every method: Method {
      if traffic.has(method, path) and not any route in routes.all { route.fits(method, path) } {
        (any row in result.rows { row.standing is :undocumented and row.template.matches(path) })
          or any row in result.undocumented_methods {
            row.method == method and row.template.matches(path)
          }
      }
    }
  }

  // **A method is listed only for a request whose path fits a route, and whose method doesn't.**
  claim every row in result.undocumented_methods {
    any path, _ in traffic.by_path {
      traffic.has(row.method, path)
        and routes.are_kept_by(row.template, path)
        and has_undocumented_method(row.method, path, routes)
    }
  }

  // **Its row counts exactly the requests that have that method and that template.**
  claim every row in result.undocumented_methods {
    tree = PathTree(traffic.by_path, routes)
    row.requests
      == requests_of(Call { method: row.method, template: row.template }, traffic, tree, routes)
  }

  // **No route is listed as never called if most of a log was rejected,** and the first is named.
  claim match result.never_called {
    :routes(_) => every log in traffic.logs { 2 * log.rejected <= log.requests }
    :unknown(name) => any at, log in traffic.logs {
      log.name == name
        and 2 * log.rejected > log.requests
        and every earlier in traffic.logs[..at] { 2 * earlier.rejected <= earlier.requests }
    }
  }

  // **Otherwise a route is listed just when no request can have gone to it.**
  claim if result.never_called is :routes(listed) {
    every route in routes.all { listed.has(route) == not was_called(route, traffic, routes) }
  }

  claim if result.never_called is :routes(listed) {
    every route in listed { routes.all.has(route) }
  }

  // **Deleting every route that's listed as never called breaks no logged request.**
  claim every path, _ in traffic.by_path {
    every method: Text {
      if result.never_called is :routes(listed)
          and traffic.may_have(method, path)
          and any route in routes.all { route.fits(method, path) } {
        any route in routes.all { route.fits(method, path) and not listed.has(route) }
      }
    }
  } by {
    fitting_request_is_sent(routes, method, path)
  }

  // Calls come first, so that a scanner's many templates aren't in both maps at once.
  tree = PathTree(traffic.by_path, routes)
  call_counts = count_by_call(traffic, tree, routes)
  counts = count_by_template(traffic, tree, routes)

  // A template keeps all that's fixed, so a route covers it just when the route matches its paths.
  // There are usually far fewer templates than paths.
  prove every template, _ in counts {
    every path, _ in traffic.by_path {
      if routes.are_kept_by(template, path) {
        every route in routes.paths { route.covers(template) == route.matches(path) }
      }
    }
  } by {
    covers_just_what_matches(routes, template, path)
  }

  prove every call, _ in call_counts {
    every path, _ in traffic.by_path {
      if call.method is some(method) and routes.are_kept_by(call.template, path) {
        has_undocumented_method(method, path, routes)
          == not routes.cover_with(method, call.template)
      }
    }
  } by {
    if call.method is some(sent) { method_follows_path(routes, sent, call.template, path) }
  }

  prove every route in routes.all {
    was_called(route, traffic, routes)
      == any call, _ in call_counts { routes.send_call_to(route, call) }
  } by {
    calls_follow_requests(route, call_counts, traffic, routes)
  }

  method_rows = undocumented_methods(call_counts, routes)
  prove every row in method_rows {
    call = Call { method: row.method, template: row.template }
    call_counts.has(call)
      and was_made(call, traffic, routes)
      and row.requests == requests_of(call, traffic, tree, routes)
  }

  prove every path, _ in traffic.by_path {
    every method: Method {
      if traffic.has(method, path) and has_undocumented_method(method, path, routes) {
        any row in method_rows { row.method == method and row.template.matches(path) }
      }
    }
  } by {
    prove traffic.by_method.has(method)
    prove has_call(call_counts, method, path, routes)
  }

  Report {
    rows: sorted_rows(counts, routes),
    undocumented_methods: method_rows,
    never_called: never_called(traffic.logs, call_counts.keys(), routes),
  }
}
