// Makes the two lists of documented routes: those that nobody called, and those that only failed.
import ./calls {
  Counts, RouteRow, count_by_route, is_tally_of_groups, route_total_is_right, went_to,
}
import ./misses { all_but_misses, routes_lose_nothing }
import ./routes { Route, Routes, fitting_request_is_sent }
import ./traffic { Group, Traffic }

pub type NeverCalled =
  | routes(List<Route>)
  // Most of this log was rejected, so it may have called any route.
  | unknown(log: Text)

// Each route has a row, and each row has exactly the requests that went to its route.
pub spec fn are_route_rows(rows: [RouteRow], groups: [Group], routes: Routes) -> Bool {
  (every route in routes.all {
    any row in rows { row.route == route }
  })
    and every row in rows {
      routes.all.has(row.route)
        and is_tally_of_groups(row.tally, groups, group => went_to(row.route, group, routes))
    }
}

// Returns the rows that both lists are picked from.
pub fn route_rows(counts: Counts, traffic: ProofOnly<Traffic>, routes: Routes) -> List<RouteRow> {
  proved require counts.are_right(routes)
    and identical(counts.groups, all_but_misses(traffic, routes))
  claim are_route_rows(result, traffic.groups(), routes)

  rows = count_by_route(counts.calls, routes)
  prove every row in rows {
    routes.all.has(row.route)
      and is_tally_of_groups(
        row.tally,
        traffic.groups(),
        group => went_to(row.route, group, routes),
      )
  } by {
    route_total_is_right(row, counts.calls, counts.groups, routes)
    routes_lose_nothing(row, traffic.groups(), routes)
  }

  rows
}

pub fn never_called(rows: [RouteRow], traffic: Traffic, routes: ProofOnly<Routes>) -> NeverCalled {
  proved require are_route_rows(rows, traffic.groups(), routes)

  // **No route is listed as never called if most of a log was rejected,** and the first is named.
  claim match result {
    :routes(_) => every log in traffic.logs { 2 * log.rejected <= log.requests }
    :unknown(name) => any at, log in traffic.logs {
      log.name == name
        and 2 * log.rejected > log.requests
        and every earlier in traffic.logs[..at] { 2 * earlier.rejected <= earlier.requests }
    }
  }

  // **Otherwise a route is listed just when no request can have gone to it.**
  claim if result is :routes(listed) {
    every route in routes.all {
      listed.has(route) == not any group in traffic.groups() { went_to(route, group, routes) }
    }
  }

  claim if result is :routes(listed) {
    every route in listed { routes.all.has(route) }
  }

  // **Deleting every route that's listed as never called breaks no logged request.**
  claim every group in traffic.groups() {
    every method: Text {
      if result is :routes(listed)
          and (group.kind.method is none or group.kind.method == method)
          and any route in routes.all { route.fits(method, group.path) } {
        any route in routes.all { route.fits(method, group.path) and not listed.has(route) }
      }
    }
  } by {
    fitting_request_is_sent(routes, method, group.path)
  }

  if traffic.logs.first_where(log => 2 * log.rejected > log.requests) is some(log) {
    return :unknown(log.name)
  }

  :routes(rows.filter(row => row.tally.requests == 0).map(row => copy row.route))
}

// The route was called, and every request that called it failed.
spec fn got_only_failures(route: Route, groups: [Group], routes: Routes) -> Bool {
  (any group in groups { went_to(route, group, routes) }) and every group in groups {
    if went_to(route, group, routes) { group.kind.failure is not none }
  }
}

// `unused` is the never-called list, since this one is empty when that's unknown.
pub fn only_failed(
  rows: [RouteRow],
  unused: NeverCalled,
  traffic: ProofOnly<Traffic>,
  routes: ProofOnly<Routes>,
) -> List<RouteRow> {
  proved require are_route_rows(rows, traffic.groups(), routes)

  // **A route is said to have only failed just when it was called, and all its requests failed,**
  // unless most of a log was rejected.
  claim every route in routes.all {
    (any row in result { row.route == route })
      == (unused is :routes(_) and got_only_failures(route, traffic.groups(), routes))
  }

  // **Its row has exactly those requests, and their statuses.**
  claim every row in result {
    routes.all.has(row.route)
      and is_tally_of_groups(
        row.tally,
        traffic.groups(),
        group => went_to(row.route, group, routes),
      )
  }

  prove every row in rows {
    row.tally.has_only_failed() == got_only_failures(row.route, traffic.groups(), routes)
  }

  match unused {
    :routes(_) => rows.filter(row => row.tally.has_only_failed())
    :unknown(_) => []
  }
}
