// Counts requests by method and template, and makes the lists that go by both.
import ./address { RequestPath }
import ./log_line { Method, Status }
import ./path_tree { PathTree }
import ./routes { Call, Route, Routes, call_goes_with_request, covers_just_what_matches }
import ./tally { Tally }
import ./template { Template }
import ./traffic { Group, Log }

pub data MethodRow { method: Method, template: Template, tally: Tally }

pub fn MethodRow.text(self) -> Text { "{@method} {@template.text()}" }

pub data RouteRow { route: Route, tally: Tally }

pub type NeverCalled =
  | routes(List<Route>)
  // Most of this log was rejected, so it may have called any route.
  | unknown(log: Text)

pub spec fn stands_for(call: Call, group: Group, routes: Routes) -> Bool {
  call.method == group.kind.method and routes.are_kept_by(call.template, group.path)
}

// Each call stands for some group, and each group has a call.
pub spec fn stand_for(calls: Map<Call, Tally>, groups: [Group], routes: Routes) -> Bool {
  (every call, _ in calls {
    any group in groups { stands_for(call, group, routes) }
  })
    and every group in groups {
      any call, _ in calls { stands_for(call, group, routes) }
    }
}

// The tally has exactly these groups' requests and statuses.
pub spec fn is_tally_of(tally: Tally, groups: [Group]) -> Bool {
  tally.requests == groups.sum(group => group.requests) and every status: Status? {
    tally.statuses.has(status) == any group in groups { group.kind.failure == status }
  }
}

pub spec fn groups_under(
  template: Template,
  groups: [Group],
  tree: PathTree,
  routes: Routes,
) -> [Group] {
  groups.filter(group => tree.template_of(group.path, routes) == template)
}

pub spec fn groups_of(call: Call, groups: [Group], tree: PathTree, routes: Routes) -> [Group] {
  groups.filter(
    group => group.kind.method == call.method
      and tree.template_of(group.path, routes) == call.template
  )
}

// Finds the templates of these requests, as if there were no others.
pub fn count_by_call(groups: [Group], routes: Routes) -> Map<Call, Tally> {
  claim stand_for(result, groups, routes)
  claim result.values().sum(tally => tally.requests) == groups.sum(group => group.requests)

  // **A request is only counted under its own template,** which `template_of` claims that it fits.
  claim every call, tally in result {
    is_tally_of(tally, groups_of(call, groups, PathTree(groups, routes), routes))
  }

  tree = PathTree(groups, routes)
  var counts = Map<Call, Tally>()
  for group in groups {
    call = Call { method: group.kind.method, template: tree.template_of(group.path, routes) }
    counts.get_or_insert(call, Tally {}).add(group.requests, [group.kind.failure])
  }

  counts
}

// The request's path fits some route, but its method fits none of those.
pub spec fn has_undocumented_method(method: Str, path: RequestPath, routes: Routes) -> Bool {
  (any route in routes.all { route.path.matches(path) })
    and not any route in routes.all { route.fits(method, path) }
}

pub proof fn method_follows_path(
  routes: Routes,
  method: Str,
  template: Template,
  path: RequestPath,
) {
  require routes.are_kept_by(template, path)
  claim has_undocumented_method(method, path, routes) == is_undocumented(method, template, routes)
}

fn is_undocumented(method: Str, template: Template, routes: Routes) -> Bool {
  routes.cover(template) and not routes.cover_with(method, template)
}

pub fn undocumented_methods(counts: Map<Call, Tally>, routes: Routes) -> List<MethodRow> {
  claim every call, _ in counts {
    if call.method is some(method) and is_undocumented(method, call.template, routes) {
      any row in result { row.method == method and row.template == call.template }
    }
  }

  claim every row in result {
    counts.get(Call { method: row.method, template: row.template }) == row.tally
      and is_undocumented(row.method, row.template, routes)
  }

  method_rows(counts.filter((call, _) => {
    call.method is some(method) and is_undocumented(method, call.template, routes)
  }))
}

// Returns a row for each call that has a method, with the busiest first.
pub fn method_rows(take counts: Map<Call, Tally>) -> List<MethodRow> {
  var rows = List<MethodRow>()
  for (call, tally) in take counts.into_list() {
    Call { method, template } = take call
    if take method is some(sent) { rows.push(MethodRow { method: sent, template, tally }) }
  }

  rows.sort_by(row => (-row.tally.requests, row.text()))
  rows
}

// The requests went to the route, or are addresses alone that could have.
pub spec fn went_to(route: Route, group: Group, routes: Routes) -> Bool {
  any method: Text {
    (group.kind.method is none or group.kind.method == method)
      and routes.send_to(route, method, group.path)
  }
}

pub proof fn call_follows_group(routes: Routes, route: Route, call: Call, group: Group) {
  require routes.all.has(route) and stands_for(call, group, routes)
  claim routes.send_call_to(route, call) == went_to(route, group, routes)

  call_goes_with_request(routes, route, call, group.path)
}

// Returns a row for each route, in the file's order.
pub fn count_by_route(counts: Map<Call, Tally>, routes: Routes) -> List<RouteRow> {
  calls = counts.filter((call, _) => routes.cover(call.template))
  routes.all.map(route => RouteRow { route, tally: routes.tally_for(route, calls) })
}

pub fn never_called(logs: [Log], rows: [RouteRow]) -> NeverCalled {
  if logs.first_where(log => 2 * log.rejected > log.requests) is some(log) {
    return :unknown(log.name)
  }

  :routes(rows.filter(row => row.tally.requests == 0).map(row => copy row.route))
}
