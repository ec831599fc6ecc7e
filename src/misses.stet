// Tells a scanner's guesses from other requests by how the server answered them, and lists them.
import ./calls {
  RouteRow, count_by_call, group_has_a_call, has_call, is_tally_of_groups, requests_in_calls,
  stands_for, went_to,
}
import ./method_list { MethodRow, method_rows, method_rows_are_right }
import ./path_tree { PathTree }
import ./routes { Routes }
import ./traffic { Group, Traffic }

// A request that has a status was in quotes, so it has a method too.
pub fn is_miss(group: Group, routes: Routes) -> Bool {
  claim result
    == ((group.kind.failure == 404 or group.kind.failure == 405 or group.kind.failure == 410)
      and group.kind.method is some(method)
      and not any route in routes.all { route.fits(method, group.path) })

  not group.kind.is_recognized()
    and group.kind.method is some(method)
    and not routes.fit(method, group.path)
}

pub fn misses_in(traffic: Traffic, routes: Routes) -> List<Group> {
  claim every group in traffic.groups() { result.has(group) == is_miss(group, routes) }

  traffic.groups().filter(group => is_miss(group, routes))
}

pub fn all_but_misses(traffic: Traffic, routes: Routes) -> List<Group> {
  claim every group in traffic.groups() { result.has(group) != is_miss(group, routes) }

  traffic.groups().filter(group => not is_miss(group, routes))
}

pub fn miss_rows(misses: [Group], routes: Routes) -> List<MethodRow> {
  proved require every group in misses { group.kind.method is not none }
  claim result.sum(row => row.tally.requests) == misses.sum(group => group.requests)

  // **Each miss is listed,** under its method and a template that it fits.
  claim every group in misses {
    any row in result {
      group.kind.method == row.method and routes.are_kept_by(row.template, group.path)
    }
  }

  // **A row counts exactly the misses that have its method and template,** and none is made up.
  claim if PathTree(misses, routes) returns tree {
    every row in result {
      is_tally_of_groups(row.tally, misses, group => has_call(group, row.call(), tree, routes))
    }
  }

  claim every row in result {
    any group in misses { stands_for(row.call(), group, routes) }
  }

  counts = count_by_call(misses, routes)
  spec calls = counts.calls
  spec own_tree = counts.tree
  prove every call, _ in calls { call.method is not none }
  prove requests_in_calls(calls.entry_list(), call => call.method is not none)
    == misses.sum(group => group.requests)

  rows = method_rows(take counts.calls)
  proof method_rows_are_right(rows, calls, misses, own_tree, routes)
  prove every group in misses {
    any call, _ in calls { stands_for(call, group, routes) }
  } by {
    group_has_a_call(group, calls, misses, routes)
  }

  rows
}

// A miss went to no route, so leaving the misses out changes no route's tally.
pub proof fn routes_lose_nothing(row: RouteRow, groups: [Group], routes: Routes) {
  spec others = groups.filter(group => not is_miss(group, routes))

  require routes.all.has(row.route)
  require is_tally_of_groups(row.tally, others, group => went_to(row.route, group, routes))

  claim is_tally_of_groups(row.tally, groups, group => went_to(row.route, group, routes))

  prove every group in groups {
    not (is_miss(group, routes) and went_to(row.route, group, routes))
  }
}
