// Puts the report's lists together. Each is made in a module that claims what it holds.
import ./calls { RouteRow, count_by_call }
import ./method_list { MethodRow, undocumented_methods }
import ./misses { all_but_misses, miss_rows, misses_in }
import ./route_lists { NeverCalled, never_called, only_failed, route_rows }
import ./routes { Routes }
import ./template_list { Row, template_rows }
import ./traffic { Traffic }

pub data Report {
  rows: List<Row>,  // one for each template, with the busiest first
  undocumented_methods: List<MethodRow>,
  never_called: NeverCalled,
  only_failed: List<RouteRow>,
  misses: List<MethodRow>,
}

pub fn Report.new(traffic: Traffic, routes: Routes) -> Report {
  spec misses = misses_in(traffic, routes)
  spec others = all_but_misses(traffic, routes)
  spec counted = count_by_call(others, routes)
  spec routed = route_rows(counted, traffic, routes)

  // These carry each list's own claims over to the report. The misses' rows come from the misses
  // alone, and the other rows from the other requests alone.
  claim result.rows == template_rows(counted, routes)
  claim result.undocumented_methods == undocumented_methods(counted, routes)
  claim result.never_called == never_called(routed, traffic, routes)
  claim result.only_failed == only_failed(routed, result.never_called, traffic, routes)
  claim result.misses == miss_rows(misses, routes)

  // **Template counts, misses and rejected lines add up to the number of requests.**
  claim result.rows.sum(row => row.tally.requests)
      + result.misses.sum(row => row.tally.requests)
      + traffic.rejected.values().sum(each => each.lines)
    == traffic.requests

  // **Every request that fits no route is a miss, or under the undocumented routes or methods.**
  claim every group in others {
    if group.kind.method is some(method)
        and not any route in routes.all { route.fits(method, group.path) } {
      (any row in result.rows {
        row.standing is :undocumented and row.template.matches(group.path)
      })
        or any row in result.undocumented_methods {
          row.method == method and row.template.matches(group.path)
        }
    }
  }

  prove misses.sum(group => group.requests) + others.sum(group => group.requests)
    == traffic.groups().sum(group => group.requests)

  counts = count_by_call(all_but_misses(traffic, routes), routes)
  by_route = route_rows(counts, proof_only(traffic), routes)
  unused = never_called(by_route, traffic, proof_only(routes))
  Report {
    undocumented_methods: undocumented_methods(counts, routes),
    rows: template_rows(counts, routes),  // This uses the counts up, so that they aren't copied.
    never_called: unused,
    only_failed: only_failed(by_route, unused, proof_only(traffic), proof_only(routes)),
    misses: miss_rows(misses_in(traffic, routes), routes),
  }
}
