// Makes the list of undocumented methods. Its rows go by method and template, as the misses' do.
import ./address { RequestPath }
import ./calls {
  Call, Counts, are_counts_of, calls_mirror_groups, group_has_a_call, has_call, is_tally_of_groups,
  requests_in_calls, stands_for,
}
import ./log_line { Method }
import ./path_tree { PathTree }
import ./routes { Routes }
import ./tally { Tally }
import ./template { Template }
import ./traffic { Group }

pub data MethodRow { method: Method, template: Template, tally: Tally }

pub fn MethodRow.text(self) -> Text { "{@method} {@template.text()}" }

pub spec fn MethodRow.call(self) -> Call { Call { method: @method, template: @template } }

// Returns a row for each call that has a method, with the busiest first.
pub fn method_rows(take calls: Map<Call, Tally>) -> List<MethodRow> {
  claim result.sum(row => row.tally.requests)
    == requests_in_calls((old calls).entry_list(), call => call.method is not none)

  claim every call, _ in old calls {
    call.method is none
      or any row in result { call.method == row.method and call.template == row.template }
  }

  claim every row in result { (old calls).get(row.call()) == row.tally }

  var rows = List<MethodRow>()
  for (call, tally) in take calls.into_list() {
    Call { method, template } = take call
    if take method is some(sent) { rows.push(MethodRow { method: sent, template, tally }) }
  }

  rows.sort_by(row => (-row.tally.requests, row.text()))
  rows
}

// A row that has its call's tally has that of the call's requests, and there are some.
pub proof fn method_rows_are_right(
  rows: [MethodRow],
  calls: Map<Call, Tally>,
  groups: [Group],
  tree: PathTree,
  routes: Routes,
) {
  require calls_mirror_groups(calls, groups, routes) and are_counts_of(calls, groups, tree, routes)
  require every row in rows { calls.get(row.call()) == row.tally }
  claim every row in rows {
    is_tally_of_groups(row.tally, groups, group => has_call(group, row.call(), tree, routes))
      and any group in groups { stands_for(row.call(), group, routes) }
  }
}

// The request's path fits some route, but its method fits none of those.
pub spec fn has_undocumented_method(method: Str, path: RequestPath, routes: Routes) -> Bool {
  (any route in routes.all { route.path.matches(path) })
    and not any route in routes.all { route.fits(method, path) }
}

proof fn method_follows_path(routes: Routes, method: Str, template: Template, path: RequestPath) {
  require routes.are_kept_by(template, path)
  claim has_undocumented_method(method, path, routes) == routes.lack_method(method, template)
}

// The counts leave out the misses.
pub fn undocumented_methods(counts: Counts, routes: Routes) -> List<MethodRow> {
  spec calls = counts.calls
  spec groups = counts.groups
  spec tree = counts.tree

  proved require counts.are_right(routes)

  // **A request whose path fits a route, and whose method doesn't, is listed.**
  claim every group in groups {
    if group.kind.method is some(method) and has_undocumented_method(method, group.path, routes) {
      any row in result { row.method == method and row.template.matches(group.path) }
    }
  } by {
    group_has_a_call(group, calls, groups, routes)
  }

  // **A method is listed only for such a request.**
  claim every row in result {
    any group in groups {
      group.kind.method == row.method
        and routes.are_kept_by(row.template, group.path)
        and has_undocumented_method(row.method, group.path, routes)
    }
  }

  // **Its row has exactly the requests and statuses of that method and that template.**
  claim every row in result {
    is_tally_of_groups(row.tally, groups, group => has_call(group, row.call(), tree, routes))
  }

  // **A row is never said to have only failed when one of its requests didn't.**
  claim every row in result {
    every group in groups {
      if group.kind.failure is none and has_call(group, row.call(), tree, routes) {
        not row.tally.has_only_failed()
      }
    }
  }

  rows = rows_without_a_route(counts.calls, routes)
  proof method_rows_are_right(rows, calls, groups, tree, routes)
  prove every call, _ in calls {
    every group in groups {
      if call.method is some(method) and routes.are_kept_by(call.template, group.path) {
        has_undocumented_method(method, group.path, routes)
          == routes.lack_method(method, call.template)
      }
    }
  } by {
    if call.method is some(sent) { method_follows_path(routes, sent, call.template, group.path) }
  }

  rows
}

fn rows_without_a_route(calls: Map<Call, Tally>, routes: Routes) -> List<MethodRow> {
  claim every call, _ in calls {
    if call.method is some(method) and routes.lack_method(method, call.template) {
      any row in result { row.method == method and row.template == call.template }
    }
  }

  claim every row in result {
    calls.get(row.call()) == row.tally and routes.lack_method(row.method, row.template)
  }

  method_rows(calls.filter((call, _) => {
    call.method is some(method) and routes.lack_method(method, call.template)
  }))
}
