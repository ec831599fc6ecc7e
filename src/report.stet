// Works out what the report says.
import ./address { RequestPath }
import ./calls {
  Call, count_by_template, RouteRow, count_by_call, group_has_a_call, has_template,
  is_tally_of_groups, template_total_is_right,
}
import ./method_list { MethodRow, undocumented_methods }
import ./misses { all_but_misses, miss_rows, misses_in }
import ./path_tree { PathTree }
import ./route_lists { NeverCalled, never_called, only_failed, route_rows }
import ./routes { Routes }
import ./tally { Tally }
import ./template { Template }
import ./traffic { Traffic }

pub type Standing =
  | documented
  // A documented parameter accepts one of its words, which doesn't look like the others.
  | doubtful
  | undocumented

pub data Row { template: Template, tally: Tally, standing: Standing }

pub data Report {
  rows: List<Row>,  // one for each template, with the busiest first
  undocumented_methods: List<MethodRow>,
  never_called: NeverCalled,
  only_failed: List<RouteRow>,
  misses: List<MethodRow>,
}

fn standing_of(template: Template, routes: Routes) -> Standing {
  if not routes.cover(template) { return :undocumented }
  if routes.know_words_of(template) { :documented } else { :doubtful }
}

// Says which standing a path's template should have, from the routes that the path itself fits.
spec fn standing_for(path: RequestPath, template: Template, routes: Routes) -> Standing {
  if not any route in routes.paths { route.matches(path) } { return :undocumented }
  has_stray_word = any depth in 0..path.size { routes.is_stray_word(template, path, depth) }
  if has_stray_word { :doubtful } else { :documented }
}

proof fn standing_follows_path(routes: Routes, template: Template, path: RequestPath) {
  require routes.are_kept_by(template, path)
  claim standing_of(template, routes) == standing_for(path, template, routes)
}

proof fn path_has_its_standing(rows: [Row], path: RequestPath, routes: Routes) {
  require any row in rows {
    routes.are_kept_by(row.template, path)
      and row.standing == standing_for(path, row.template, routes)
  }

  claim any row in rows {
    row.template.matches(path)
      and (row.standing is :undocumented) == not any route in routes.paths { route.matches(path) }
  }
}

fn sorted_rows(counts: Map<Template, Tally>, routes: Routes) -> List<Row> {
  claim result.sum(row => row.tally.requests) == counts.values().sum(tally => tally.requests)
  claim every template, _ in counts {
    any row in result { row.template == template }
  }

  claim every row in result {
    counts.get(row.template) == row.tally and row.standing == standing_of(row.template, routes)
  }

  var rows = counts.map((template, tally) => Row {
    template,
    tally,
    standing: standing_of(template, routes),
  })

  rows.sort_by(row => (-row.tally.requests, row.template.text()))
  rows
}

pub fn Report.new(traffic: Traffic, routes: Routes) -> Report {
  spec misses = misses_in(traffic, routes)
  spec others = all_but_misses(traffic, routes)
  spec tree = PathTree(others, routes)
  spec by_route = route_rows(count_by_call(others, routes), traffic, routes)

  // **Template counts, misses and rejected lines add up to the number of requests.**
  claim result.rows.sum(row => row.tally.requests)
      + result.misses.sum(row => row.tally.requests)
      + traffic.rejected.values().sum(each => each.lines)
    == traffic.requests

  // **A row has exactly the requests and statuses of its template,** and no row is made up.
  claim every row in result.rows {
    is_tally_of_groups(row.tally, others, group => has_template(group, row.template, tree, routes))
  }

  claim every row in result.rows {
    any group in others { routes.are_kept_by(row.template, group.path) }
  }

  // **A fixed word is never absorbed,** and each path has a template that it fits.
  claim every group in others {
    any row in result.rows { routes.are_kept_by(row.template, group.path) }
  }

  // **A path that fits no route is listed as undocumented,** and no other path is.
  claim every group in others {
    any row in result.rows {
      row.template.matches(group.path)
        and (row.standing is :undocumented)
          == not any route in routes.paths { route.matches(group.path) }
    }
  } by {
    path_has_its_standing(result.rows, group.path, routes)
  }

  // **A path that fits a route is listed too, with the warning, just when it has a stray word.**
  claim every row in result.rows {
    every group in others {
      if routes.are_kept_by(row.template, group.path) {
        row.standing == standing_for(group.path, row.template, routes)
      }
    }
  } by {
    standing_follows_path(routes, row.template, group.path)
  }

  // **Every request that fits no route is a miss, or under the undocumented routes or methods.**
  claim every group in others {
    if group.kind.method is some(method)
        and not any route in routes.all { route.fits(method, group.path) } {
      (any row in result.rows {
        row.standing is :undocumented and row.template.matches(group.path)
      })
        or any row in result.undocumented_methods {
          row.method == method and row.template.matches(group.path)
        }
    }
  }

  // **A row is never said to have only failed when one of its requests didn't.**
  claim every row in result.rows {
    every group in others {
      if group.kind.failure is none and has_template(group, row.template, tree, routes) {
        not row.tally.has_only_failed()
      }
    }
  }

  // The misses' rows come from the misses alone, and `miss_rows` claims what they are.
  claim result.misses == miss_rows(misses, routes)

  claim result.undocumented_methods == undocumented_methods(count_by_call(others, routes), routes)
  claim result.never_called == never_called(by_route, traffic, routes)
  claim result.only_failed == only_failed(by_route, result.never_called, traffic, routes)

  counts = count_by_call(all_but_misses(traffic, routes), routes)
  spec calls = counts.calls

  rows_by_route = route_rows(counts, proof_only(traffic), routes)
  unused = never_called(rows_by_route, traffic, proof_only(routes))

  wrong_methods = undocumented_methods(counts, routes)
  rows = sorted_rows(count_by_template(take counts.calls), routes)
  prove every row in rows {
    is_tally_of_groups(row.tally, others, group => has_template(group, row.template, tree, routes))
      and any group in others { routes.are_kept_by(row.template, group.path) }
  } by {
    template_total_is_right(row.template, row.tally, calls, others, tree, routes)
  }

  prove every group in others {
    any row in rows { routes.are_kept_by(row.template, group.path) }
  } by {
    group_has_a_call(group, calls, others, routes)
  }

  prove every row in rows {
    every group in others {
      if routes.are_kept_by(row.template, group.path) {
        row.standing == standing_for(group.path, row.template, routes)
      }
    }
  } by {
    standing_follows_path(routes, row.template, group.path)
  }

  prove misses.sum(group => group.requests) + others.sum(group => group.requests)
    == traffic.groups().sum(group => group.requests)

  Report {
    rows,
    undocumented_methods: wrong_methods,
    never_called: unused,
    only_failed: only_failed(rows_by_route, unused, proof_only(traffic), proof_only(routes)),
    misses: miss_rows(misses_in(traffic, routes), routes),
  }
}
