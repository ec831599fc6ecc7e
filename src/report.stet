// Works out what the report says.
import ./address { RequestPath }
import ./calls {
  MethodRow, NeverCalled, RouteRow, count_by_call, count_by_route, has_undocumented_method,
  never_called, groups_of, is_tally_of, groups_under, method_rows, stands_for, undocumented_methods,
  went_to,
}
import ./misses { all_but_misses, misses_in }
import ./path_tree { PathTree }
import ./routes { Call, Routes, fitting_request_is_sent }
import ./tally { Tally }
import ./template { Template }
import ./traffic { Traffic }

pub type Standing =
  | documented
  // A documented parameter accepts one of its words, which doesn't look like the others.
  | doubtful
  | undocumented

pub data Row { template: Template, tally: Tally, standing: Standing }

pub data Report {
  rows: List<Row>,  // one for each template, with the busiest first
  undocumented_methods: List<MethodRow>,
  never_called: NeverCalled,
  only_failed: List<RouteRow>,
  misses: List<MethodRow>,
}

fn standing_of(template: Template, routes: Routes) -> Standing {
  if not routes.cover(template) { return :undocumented }
  if routes.know_words_of(template) { :documented } else { :doubtful }
}

// Says which standing a path's template should have, from the routes that the path itself fits.
spec fn standing_for(path: RequestPath, template: Template, routes: Routes) -> Standing {
  if not any route in routes.paths { route.matches(path) } { return :undocumented }
  has_stray_word = any depth in 0..path.size { routes.is_stray_word(template, path, depth) }
  if has_stray_word { :doubtful } else { :documented }
}

proof fn standing_follows_path(routes: Routes, template: Template, path: RequestPath) {
  require routes.are_kept_by(template, path)
  claim standing_of(template, routes) == standing_for(path, template, routes)
}

fn count_by_template(take calls: Map<Call, Tally>) -> Map<Template, Tally> {
  claim result.values().sum(tally => tally.requests)
    == (old calls).values().sum(tally => tally.requests)

  // Each call is dropped once it's counted, so that a scanner's many templates aren't held twice.
  var counts = Map<Template, Tally>()
  for (call, tally) in take calls.into_list() {
    counts.get_or_insert(call.template, Tally {}).add(tally.requests, tally.statuses)
  }

  counts
}

fn sorted_rows(counts: Map<Template, Tally>, routes: Routes) -> List<Row> {
  claim result.sum(row => row.tally.requests) == counts.values().sum(tally => tally.requests)
  claim every template, _ in counts {
    any row in result { row.template == template }
  }

  claim every row in result {
    counts.get(row.template) == row.tally and row.standing == standing_of(row.template, routes)
  }

  var rows = counts.map((template, tally) => Row {
    template,
    tally,
    standing: standing_of(template, routes),
  })

  rows.sort_by(row => (-row.tally.requests, row.template.text()))
  rows
}

pub fn Report.new(traffic: Traffic, routes: Routes) -> Report {
  spec misses = misses_in(traffic, routes)
  spec others = all_but_misses(traffic, routes)

  // **Template counts, misses and rejected lines add up to the number of requests.**
  claim result.rows.sum(row => row.tally.requests)
      + result.misses.sum(row => row.tally.requests)
      + traffic.rejected.values().sum(each => each.lines)
    == traffic.requests

  // **A row counts exactly the requests that have its template,** and no row is made up.
  claim every row in result.rows {
    tree = PathTree(others, routes)
    is_tally_of(row.tally, groups_under(row.template, others, tree, routes))
  }

  claim every row in result.rows {
    any group in others { routes.are_kept_by(row.template, group.path) }
  }

  // **A fixed word is never absorbed,** and each path has a template that it fits.
  claim every group in others {
    any row in result.rows { routes.are_kept_by(row.template, group.path) }
  }

  // **A path that fits no route is listed as undocumented,** and no other path is.
  claim every group in others {
    any row in result.rows {
      row.template.matches(group.path)
        and (row.standing is :undocumented)
          == not any route in routes.paths { route.matches(group.path) }
    }
  }

  // **A path that fits a route is listed too, with the warning, just when it has a stray word.**
  claim every row in result.rows {
    every group in others {
      if routes.are_kept_by(row.template, group.path) {
        row.standing == standing_for(group.path, row.template, routes)
      }
    }
  } by {
    standing_follows_path(routes, row.template, group.path)
  }

  // **Every request that fits no route is a miss, or under the undocumented routes or methods.**
  claim every group in others {
    if group.kind.method is some(method)
        and not any route in routes.all { route.fits(method, group.path) } {
      (any row in result.rows {
        row.standing is :undocumented and row.template.matches(group.path)
      })
        or any row in result.undocumented_methods {
          row.method == method and row.template.matches(group.path)
        }
    }
  }

  // **A method is listed only for a request whose path fits a route, and whose method doesn't.**
  claim every row in result.undocumented_methods {
    any group in others {
      group.kind.method == row.method
        and routes.are_kept_by(row.template, group.path)
        and has_undocumented_method(row.method, group.path, routes)
    }
  }

  // **Its row counts exactly the requests that have that method and that template.**
  claim every row in result.undocumented_methods {
    call = Call { method: row.method, template: row.template }
    is_tally_of(row.tally, groups_of(call, others, PathTree(others, routes), routes))
  }

  // **Each miss is listed,** under its method and a template that it fits, and nothing else is.
  claim every group in misses {
    any row in result.misses {
      group.kind.method == row.method and routes.are_kept_by(row.template, group.path)
    }
  }

  claim every row in result.misses {
    call = Call { method: row.method, template: row.template }
    is_tally_of(row.tally, groups_of(call, misses, PathTree(misses, routes), routes))
      and any group in misses { stands_for(call, group, routes) }
  }

  // **No route is listed as never called if most of a log was rejected,** and the first is named.
  claim match result.never_called {
    :routes(_) => every log in traffic.logs { 2 * log.rejected <= log.requests }
    :unknown(name) => any at, log in traffic.logs {
      log.name == name
        and 2 * log.rejected > log.requests
        and every earlier in traffic.logs[..at] { 2 * earlier.rejected <= earlier.requests }
    }
  }

  // **Otherwise a route is listed just when no request can have gone to it.**
  claim if result.never_called is :routes(listed) {
    every route in routes.all {
      listed.has(route) == not any group in traffic.groups() { went_to(route, group, routes) }
    }
  }

  claim if result.never_called is :routes(listed) {
    every route in listed { routes.all.has(route) }
  }

  // **Deleting every route that's listed as never called breaks no logged request.**
  claim every group in traffic.groups() {
    every method: Text {
      if result.never_called is :routes(listed)
          and (group.kind.method is none or group.kind.method == method)
          and any route in routes.all { route.fits(method, group.path) } {
        any route in routes.all { route.fits(method, group.path) and not listed.has(route) }
      }
    }
  } by {
    fitting_request_is_sent(routes, method, group.path)
  }

  counts = count_by_call(all_but_misses(traffic, routes), routes)
  route_rows = count_by_route(counts, routes)
  unused = never_called(traffic.logs, route_rows)
  Report {
    undocumented_methods: undocumented_methods(counts, routes),
    never_called: unused,
    only_failed: match unused {
      :routes(_) => route_rows.filter(row => row.tally.only_failures() is not none)
      :unknown(_) => []
    },
    rows: sorted_rows(count_by_template(counts), routes),
    misses: method_rows(count_by_call(misses_in(traffic, routes), routes)),
  }
}
