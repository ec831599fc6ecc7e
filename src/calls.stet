// Does all the counting that the report's lists are made from. Requests are first counted by call,
// which is a method and a template. The calls are then added up by template, and by route.
import ./address { RequestPath }
import ./log_line { Method, Status }
import ./path_tree { PathTree }
import ./routes { Route, Routes, covers_just_what_matches }
import ./tally { Tally }
import ./template { Template }
import ./traffic { Group }

// Stands for the logged requests that have this method and this template.
pub data Call { method: Method?, template: Template }

// The call has the group's method, and a template that's right for the group's path.
pub spec fn stands_for(call: Call, group: Group, routes: Routes) -> Bool {
  call.method == group.kind.method and routes.are_kept_by(call.template, group.path)
}

// Each call and each of its statuses is some group's, and each group's are there.
pub spec fn calls_mirror_groups(calls: Map<Call, Tally>, groups: [Group], routes: Routes) -> Bool {
  opaque
  (every call, tally in calls {
    (any group in groups { stands_for(call, group, routes) }) and every status in tally.statuses {
      any group in groups {
        stands_for(call, group, routes) and group.kind.failure == status
      }
    }
  })
    and every group in groups {
      any call, tally in calls {
        stands_for(call, group, routes) and tally.statuses.has(group.kind.failure)
      }
    }
}

// The tally has exactly the requests and the statuses of the chosen groups.
pub spec fn is_tally_of_groups(
  tally: Tally,
  groups: [Group],
  is_chosen: fn(Group) -> Bool,
) -> Bool {
  tally.requests == requests_in_groups(groups, is_chosen) and every status: Status? {
    tally.statuses.has(status)
      == any group in groups { is_chosen(group) and group.kind.failure == status }
  }
}

pub spec fn requests_in_groups(groups: [Group], is_chosen: fn(Group) -> Bool) -> Int {
  groups.sum(group => if is_chosen(group) { group.requests } else { 0 })
}

// The tally has exactly the requests and the statuses of the chosen calls.
pub spec fn is_tally_of_calls(
  total: Tally,
  calls: Map<Call, Tally>,
  is_chosen: fn(Call) -> Bool,
) -> Bool {
  total.requests == requests_in_calls(calls.entry_list(), is_chosen) and every status: Status? {
    total.statuses.has(status)
      == any call, tally in calls { is_chosen(call) and tally.statuses.has(status) }
  }
}

pub spec fn requests_in_calls(
  entries: [MapEntry<Call, Tally>],
  is_chosen: fn(Call) -> Bool,
) -> Int {
  entries.sum(entry => if is_chosen(entry.key) { entry.value.requests } else { 0 })
}

pub spec fn has_template(group: Group, template: Template, tree: PathTree, routes: Routes) -> Bool {
  tree.template_of(group.path, routes) == template
}

pub spec fn has_call(group: Group, call: Call, tree: PathTree, routes: Routes) -> Bool {
  group.kind.method == call.method and has_template(group, call.template, tree, routes)
}

// **A request is only counted under its own template,** which `template_of` claims that it fits.
pub spec fn are_counts_of(
  calls: Map<Call, Tally>,
  groups: [Group],
  tree: PathTree,
  routes: Routes,
) -> Bool {
  opaque
  every call: Call {
    is_tally_of_groups(
      calls.get(call) else Tally {},
      groups,
      group => has_call(group, call, tree, routes),
    )
  }
}

// So a template's calls have just its requests.
spec fn add_up_by_template(
  calls: Map<Call, Tally>,
  groups: [Group],
  tree: PathTree,
  routes: Routes,
) -> Bool {
  opaque
  every template: Template {
    requests_in_calls(calls.entry_list(), call => call.template == template)
      == requests_in_groups(groups, group => has_template(group, template, tree, routes))
  }
}

// And so have a route's.
spec fn add_up_by_route(calls: Map<Call, Tally>, groups: [Group], routes: Routes) -> Bool {
  opaque
  every route in routes.all {
    requests_in_calls(calls.entry_list(), call => call.goes_to(route, routes))
      == requests_in_groups(groups, group => went_to(route, group, routes))
  }
}

// The tally of each call. The other fields cost nothing, and let a list's claims speak of the
// requests that were counted, and of the tree that gave them their templates.
pub data Counts {
  calls: Map<Call, Tally>,
  groups: ProofOnly<List<Group>>,
  tree: ProofOnly<PathTree>,
}

// All that the lists rely on.
pub spec fn Counts.are_right(self, routes: Routes) -> Bool {
  calls_mirror_groups(@calls, @groups, routes)
    and @calls.values().sum(tally => tally.requests) == @groups.sum(group => group.requests)
    and are_counts_of(@calls, @groups, @tree, routes)
    and add_up_by_template(@calls, @groups, @tree, routes)
    and add_up_by_route(@calls, @groups, routes)
}

// Finds the templates of these requests, as if there were no others.
pub fn count_by_call(groups: [Group], routes: Routes) -> Counts {
  // Callers' claims name the tree, and can only use it if they know that it gets built.
  claim PathTree(groups, routes) returns _

  claim identical(result.groups, groups) and identical(result.tree, PathTree(groups, routes))
  claim result.are_right(routes)

  tree = PathTree(groups, routes)
  var calls = Map<Call, Tally>()
  for at, group in groups {
    invariant calls_mirror_groups(calls, groups[..at], routes)
    invariant calls.values().sum(tally => tally.requests) == groups[..at].sum(done => done.requests)
    invariant are_counts_of(calls, groups[..at], tree, routes)
    invariant add_up_by_template(calls, groups[..at], tree, routes)
    invariant add_up_by_route(calls, groups[..at], routes)

    call = Call { method: group.kind.method, template: tree.template_of(group.path, routes) }
    prove every route in routes.all {
      call.goes_to(route, routes) == went_to(route, group, routes)
    } by {
      call_follows_group(routes, route, call, group)
    }

    calls.get_or_insert(call, Tally {}).add(group.requests, [group.kind.failure])
  }

  Counts { calls, groups: proof_only(groups), tree: proof_only(tree) }
}

pub proof fn group_has_a_call(
  group: Group,
  calls: Map<Call, Tally>,
  groups: [Group],
  routes: Routes,
) {
  require calls_mirror_groups(calls, groups, routes) and groups.has(group)
  claim any call, _ in calls { stands_for(call, group, routes) }
}

// Adds up each template's calls.
pub fn count_by_template(take calls: Map<Call, Tally>) -> Map<Template, Tally> {
  claim result.values().sum(tally => tally.requests)
    == (old calls).values().sum(tally => tally.requests)

  claim every template: Template {
    is_tally_of_calls(
      result.get(template) else Tally {},
      old calls,
      call => call.template == template,
    )
  }

  claim every call, _ in old calls { result.has(call.template) }
  claim every template, _ in result {
    any call, _ in old calls { call.template == template }
  }

  // Each call is dropped once it's counted, so that a scanner's many templates aren't held twice.
  var totals = Map<Template, Tally>()
  spec entries = calls.entry_list()
  for at, (call, tally) in take calls.into_list() {
    invariant totals.values().sum(each => each.requests)
      == entries[..at].sum(done => done.value.requests)
    invariant every template: Template {
      (totals.get(template) else Tally {}).requests
        == requests_in_calls(entries[..at], done => done.template == template)
    }

    invariant every template: Template {
      every status: Status? {
        (totals.get(template) else Tally {}).statuses.has(status) == any done in entries[..at] {
          done.key.template == template and done.value.statuses.has(status)
        }
      }
    }

    invariant every template: Template {
      totals.has(template) == any done in entries[..at] { done.key.template == template }
    }

    totals.get_or_insert(call.template, Tally {}).add(tally.requests, tally.statuses)
  }

  totals
}

// Adding up a template's calls gives the tally of its requests.
pub proof fn template_total_is_right(
  template: Template,
  total: Tally,
  calls: Map<Call, Tally>,
  groups: [Group],
  tree: PathTree,
  routes: Routes,
) {
  require are_counts_of(calls, groups, tree, routes)
  require add_up_by_template(calls, groups, tree, routes)
  require is_tally_of_calls(total, calls, call => call.template == template)
  require calls_mirror_groups(calls, groups, routes)
    and any call, _ in calls { call.template == template }
  claim any group in groups { routes.are_kept_by(template, group.path) }
  claim is_tally_of_groups(total, groups, group => has_template(group, template, tree, routes))

  prove every group in groups {
    if has_template(group, template, tree, routes) {
      call = Call { method: group.kind.method, template }
      calls.get(call) is some(tally) and tally.statuses.has(group.kind.failure)
    }
  }
}

// The requests went to the route, or are addresses alone that could have.
pub spec fn went_to(route: Route, group: Group, routes: Routes) -> Bool {
  opaque
  any method: Text {
    (group.kind.method is none or group.kind.method == method)
      and routes.send_to(route, method, group.path)
  }
}

// No route has this method, so only those that have none take it.
const unnamed_method = ""

// An address alone could have had any method, so it's tried with one that the route takes, and that
// as few others do as can be.
fn Call.method_for(self, route: Route) -> Str { @method else route.method else unnamed_method }

// The same as `went_to`, but judged from a call, as the code does it.
spec fn Call.goes_to(self, route: Route, routes: Routes) -> Bool {
  opaque
  route.covers(@method_for(route), @template) and every other in routes.all {
    not (other.covers(@method_for(route), @template) and other.is_narrower_than(route))
  }
}

// So a call can stand in for its requests, and one method for all that an address could have had.
proof fn call_goes_with_request(routes: Routes, route: Route, call: Call, path: RequestPath) {
  require routes.all.has(route) and routes.are_kept_by(call.template, path)
  claim call.goes_to(route, routes) == any method: Text {
    (call.method is none or call.method == method) and routes.send_to(route, method, path)
  }

  // Each route covers the template just when it matches the path.
  covers_just_what_matches(routes, call.template, path)

  // The method that's tried is the one that the claim says exists.
  prove call.goes_to(route, routes) == routes.send_to(route, call.method_for(route), path)

  // No other method would get an address alone past more of the other routes.
  prove every method: Text {
    if call.method is none and route.takes(method) {
      every other in routes.all {
        if other.takes(call.method_for(route)) { other.takes(method) }
      }
    }
  }
}

proof fn call_follows_group(routes: Routes, route: Route, call: Call, group: Group) {
  require routes.all.has(route) and stands_for(call, group, routes)
  claim call.goes_to(route, routes) == went_to(route, group, routes)

  call_goes_with_request(routes, route, call, group.path)
}

// Adding up the calls that went to a route gives the tally of the requests that did.
pub proof fn route_total_is_right(
  row: RouteRow,
  calls: Map<Call, Tally>,
  groups: [Group],
  routes: Routes,
) {
  require routes.all.has(row.route)
  require calls_mirror_groups(calls, groups, routes) and add_up_by_route(calls, groups, routes)
  require is_tally_of_calls(row.tally, calls, call => call.goes_to(row.route, routes))
  claim is_tally_of_groups(row.tally, groups, group => went_to(row.route, group, routes))

  prove every call, _ in calls {
    every group in groups {
      if stands_for(call, group, routes) {
        call.goes_to(row.route, routes) == went_to(row.route, group, routes)
      }
    }
  } by {
    call_follows_group(routes, row.route, call, group)
  }
}

// Adds up the calls that went to the route.
fn tally_for(route: Route, calls: Map<Call, Tally>, routes: Routes) -> Tally {
  claim is_tally_of_calls(result, calls, call => call.goes_to(route, routes))

  narrower = routes.all.filter(other => other.is_narrower_than(route))
  var total = Tally {}
  for call, tally in calls {
    invariant total.requests
        + requests_in_calls(_rest.entry_list(), each => each.goes_to(route, routes))
      == requests_in_calls(calls.entry_list(), each => each.goes_to(route, routes))

    invariant every status: Status? {
      total.statuses.has(status) == any done, its in calls {
        not _rest.has(done) and done.goes_to(route, routes) and its.statuses.has(status)
      }
    }

    method = call.method_for(route)
    is_sent = route.covers(method, call.template)
      and not narrower.any(other => other.covers(method, call.template))
    prove is_sent == call.goes_to(route, routes)
    if is_sent { total.add(tally.requests, tally.statuses) }
  }

  total
}

pub data RouteRow { route: Route, tally: Tally }

// Returns a row for each route, in the file's order.
pub fn count_by_route(calls: Map<Call, Tally>, routes: Routes) -> List<RouteRow> {
  claim result.size == routes.all.size and every at, row in result { row.route == routes.all[at] }
  claim every row in result {
    is_tally_of_calls(row.tally, calls, call => call.goes_to(row.route, routes))
  }

  covered = calls.filter((call, _) => routes.cover(call.template))
  routes.all.map(route => RouteRow { route, tally: tally_for(route, covered, routes) })
}
