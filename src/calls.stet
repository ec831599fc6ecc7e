// The two lists that go by methods as well as paths: undocumented methods, and never-called routes.
import ./address { RequestPath }
import ./log_line { Method }
import ./path_tree { PathTree }
import ./routes { Call, Route, Routes, call_goes_with_request, covers_just_what_matches }
import ./template { Template }
import ./traffic { Log, Traffic }

pub data MethodRow { method: Method, template: Template, requests: Int }

pub fn MethodRow.text(self) -> Text { "{@method} {@template.text()}" }

pub type NeverCalled =
  | routes(List<Route>)
  // Most of this log was rejected, so it may have called any route.
  | unknown(log: Text)

// Some accepted request has the call's method and its template.
pub spec fn was_made(call: Call, traffic: Traffic, routes: Routes) -> Bool {
  any path, _ in traffic.by_path {
    traffic.has(call.method, path) and routes.are_kept_by(call.template, path)
  }
}

pub spec fn has_call(
  calls: Map<Call, Int>,
  method: Method?,
  path: RequestPath,
  routes: Routes,
) -> Bool {
  any call, _ in calls {
    call.method == method and routes.are_kept_by(call.template, path)
  }
}

// Takes some of a method's entries in `by_method`.
spec fn requests_at(
  template: Template,
  entries: [MapEntry<Int, Int>],
  traffic: Traffic,
  tree: PathTree,
  routes: Routes,
) -> Int {
  entries.sum(entry => {
    is_under = 0 <= entry.key < traffic.by_path.size
      and tree.template_of(traffic.by_path.key_at(entry.key), routes) == template
    if is_under { entry.value } else { 0 }
  })
}

pub spec fn requests_of(call: Call, traffic: Traffic, tree: PathTree, routes: Routes) -> Int {
  by_position = traffic.by_method.get(call.method) else return 0
  requests_at(call.template, by_position.entry_list(), traffic, tree, routes)
}

fn count_calls(
  edit counts: Map<Call, Int>,
  method: Method?,
  traffic: Traffic,
  tree: PathTree,
  routes: Routes,
) {
  require traffic.by_method.has(method)
  claim every call, _ in old counts { counts.has(call) }
  claim every call, _ in counts { (old counts).has(call) or was_made(call, traffic, routes) }
  claim every path, _ in traffic.by_path {
    if traffic.has(method, path) { has_call(counts, method, path, routes) }
  }

  claim every call: Call {
    (counts.get(call) else 0) - ((old counts).get(call) else 0)
      == if call.method == method { requests_of(call, traffic, tree, routes) } else { 0 }
  }

  by_position = traffic.by_method[method]
  for position, requests in by_position {
    invariant every call: Call {
      (counts.get(call) else 0) - ((old counts).get(call) else 0)
        == if call.method == method {
          requests_of(call, traffic, tree, routes)
            - requests_at(call.template, _rest.entry_list(), traffic, tree, routes)
        } else {
          0
        }
    }

    invariant every call, _ in old counts { counts.has(call) }
    invariant every call, _ in counts { (old counts).has(call) or was_made(call, traffic, routes) }
    invariant every done, _ in by_position {
      _rest.has(done) or has_call(counts, method, traffic.by_path.key_at(done), routes)
    }

    path = traffic.by_path.key_at(position)
    prove traffic.by_path.has(path) and traffic.has(method, path)
    counts.get_or_insert(Call { method, template: tree.template_of(path, routes) }, 0) += requests
  }
}

// The calls stand for just the accepted requests whose paths fit some route.
spec fn stand_for(calls: Map<Call, Int>, traffic: Traffic, routes: Routes) -> Bool {
  (every call, _ in calls {
    routes.cover(call.template) and was_made(call, traffic, routes)
  })
    and every method, _ in traffic.by_method {
      every path, _ in traffic.by_path {
        if traffic.has(method, path) and any route in routes.paths { route.matches(path) } {
          has_call(calls, method, path, routes)
        }
      }
    }
}

pub fn count_by_call(traffic: Traffic, tree: PathTree, routes: Routes) -> Map<Call, Int> {
  claim stand_for(result, traffic, routes)
  claim every call, requests in result { requests == requests_of(call, traffic, tree, routes) }

  var counts = Map<Call, Int>()
  for method, _ in traffic.by_method {
    invariant every call: Call {
      (counts.get(call) else 0)
        == if _rest.has(call.method) { 0 } else { requests_of(call, traffic, tree, routes) }
    }

    invariant every call, _ in counts { was_made(call, traffic, routes) }
    invariant every done, _ in traffic.by_method {
      _rest.has(done) or every path, _ in traffic.by_path {
        if traffic.has(done, path) { has_call(counts, done, path, routes) }
      }
    }

    count_calls(edit counts, method, traffic, tree, routes)
  }

  prove every call, _ in counts {
    every path, _ in traffic.by_path {
      if routes.are_kept_by(call.template, path) {
        routes.cover(call.template) == any route in routes.paths { route.matches(path) }
      }
    }
  } by {
    covers_just_what_matches(routes, call.template, path)
  }

  counts.retain((call, _) => routes.cover(call.template))
  counts
}

// The request's path fits some route, but its method fits none of those.
pub spec fn has_undocumented_method(method: Str, path: RequestPath, routes: Routes) -> Bool {
  (any route in routes.all { route.path.matches(path) })
    and not any route in routes.all { route.fits(method, path) }
}

pub proof fn method_follows_path(
  routes: Routes,
  method: Str,
  template: Template,
  path: RequestPath,
) {
  require routes.are_kept_by(template, path)
  claim has_undocumented_method(method, path, routes)
    == (routes.cover(template) and not routes.cover_with(method, template))
}

// Takes the counts of the requests whose paths fit some route.
pub fn undocumented_methods(counts: Map<Call, Int>, routes: Routes) -> List<MethodRow> {
  claim every call, _ in counts {
    if call.method is some(method) and not routes.cover_with(method, call.template) {
      any row in result { row.method == method and row.template == call.template }
    }
  }

  claim every row in result {
    counts.get(Call { method: row.method, template: row.template }) == row.requests
      and not routes.cover_with(row.method, row.template)
  }

  var rows = counts.filter_map((call, requests) => {
    method = try call.method
    if routes.cover_with(method, call.template) { return none }
    MethodRow { method, template: call.template, requests }
  })

  rows.sort_by(row => (-row.requests, row.text()))
  rows
}

// Some accepted request went to the route, or is an address alone that could have.
pub spec fn was_called(route: Route, traffic: Traffic, routes: Routes) -> Bool {
  any path, _ in traffic.by_path {
    any method: Text {
      traffic.may_have(method, path) and routes.send_to(route, method, path)
    }
  }
}

pub proof fn calls_follow_requests(
  route: Route,
  calls: Map<Call, Int>,
  traffic: Traffic,
  routes: Routes,
) {
  require routes.all.has(route) and stand_for(calls, traffic, routes)
  claim was_called(route, traffic, routes)
    == any call, _ in calls { routes.send_call_to(route, call) }

  prove every call, _ in calls {
    every path, _ in traffic.by_path {
      if routes.are_kept_by(call.template, path) {
        routes.send_call_to(route, call) == any method: Text {
          (call.method is none or call.method == method) and routes.send_to(route, method, path)
        }
      }
    }
  } by {
    call_goes_with_request(routes, route, call, path)
  }
}

pub fn never_called(logs: [Log], calls: [Call], routes: Routes) -> NeverCalled {
  if logs.first_where(log => 2 * log.rejected > log.requests) is some(log) {
    return :unknown(log.name)
  }

  :routes(routes.all.filter(route => not routes.is_called(route, calls)))
}
