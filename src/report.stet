// Works out what the report says.
import ./address { RequestPath }
import ./calls {
  MethodRow, NeverCalled, calls_follow_requests, count_by_call, has_call, has_undocumented_method,
  method_follows_path, never_called, requests_of, undocumented_methods, was_called, was_made,
}
import ./log_line { Method }
import ./path_tree { PathTree }
import ./routes { Call, Routes, covers_just_what_matches, fitting_request_is_sent }
import ./template { Template }
import ./traffic { Traffic }

pub type Standing =
  | documented
  // A documented parameter accepts one of its words, which doesn't look like the others.
  | doubtful
  | undocumented

pub data Row { template: Template, requests: Int, standing: Standing }

pub data Report {
  rows: List<Row>,  // one for each template, with the busiest first
  undocumented_methods: List<MethodRow>,
  never_called: NeverCalled,
}

fn standing_of(template: Template, routes: Routes) -> Standing {
  if not routes.cover(template) { return :undocumented }
  if routes.know_words_of(template) { :documented } else { :doubtful }
}

// Says which standing a path's template should have, from the routes that the path itself fits.
spec fn standing_for(path: RequestPath, template: Template, routes: Routes) -> Standing {
  if not any route in routes.paths { route.matches(path) } { return :undocumented }
  has_stray_word = any depth in 0..path.size { routes.is_stray_word(template, path, depth) }
  if has_stray_word { :doubtful } else { :documented }
}

proof fn standing_follows_path(routes: Routes, template: Template, path: RequestPath) {
  require routes.are_kept_by(template, path)
  claim standing_of(template, routes) == standing_for(path, template, routes)
}

spec fn requests_under(
  template: Template,
  entries: [MapEntry<RequestPath, Int>],
  tree: PathTree,
  routes: Routes,
) -> Int {
  entries.sum(entry => if tree.template_of(entry.key, routes) == template {
    entry.value
  } else {
    0
  })
}

fn count_by_template(traffic: Traffic, tree: PathTree, routes: Routes) -> Map<Template, Int> {
  claim result.values().sum() == traffic.by_path.values().sum()
  claim every path, _ in traffic.by_path {
    any template, _ in result { routes.are_kept_by(template, path) }
  }

  claim every template, _ in result {
    any path, _ in traffic.by_path { routes.are_kept_by(template, path) }
  }

  // **A request is only counted under its own template,** which `template_of` claims that it fits.
  claim every template: Template {
    (result.get(template) else 0)
      == requests_under(template, traffic.by_path.entry_list(), tree, routes)
  }

  var counts = Map<Template, Int>()
  for path, requests in traffic.by_path {
    invariant every done, _ in traffic.by_path {
      _rest.has(done) or any template, _ in counts { routes.are_kept_by(template, done) }
    }

    invariant every template, _ in counts {
      any seen, _ in traffic.by_path { routes.are_kept_by(template, seen) }
    }

    invariant every template: Template {
      (counts.get(template) else 0) + requests_under(template, _rest.entry_list(), tree, routes)
        == requests_under(template, traffic.by_path.entry_list(), tree, routes)
    }

    counts.get_or_insert(tree.template_of(path, routes), 0) += requests
  }

  counts
}

fn sorted_rows(counts: Map<Template, Int>, routes: Routes) -> List<Row> {
  claim result.sum(row => row.requests) == counts.values().sum()
  claim every template, _ in counts {
    any row in result { row.template == template }
  }

  claim every row in result {
    counts.get(row.template) == row.requests and row.standing == standing_of(row.template, routes)
  }

  var rows = counts.map((template, requests) => Row {
    template,
    requests,
    standing: standing_of(template, routes),
  })

  rows.sort_by(row => (-row.requests, row.template.text()))
  rows
}

pub fn Report.new(traffic: Traffic, routes: Routes) -> Report {
  // **Template counts plus rejected lines add up to the number of requests.**
  claim result.rows.sum(row => row.requests) + traffic.rejected.values().sum(each => each.lines)
    == traffic.requests

  // **A row counts exactly the requests that have its template,** and no row is made up.
  claim every row in result.rows {
    tree = PathTree(traffic.by_path, routes)
    row.requests == requests_under(row.template, traffic.by_path.entry_list(), tree, routes)
  }

  claim every row in result.rows {
    any path, _ in traffic.by_path { routes.are_kept_by(row.template, path) }
  }

  // **A fixed word is never absorbed,** and each path has a template that it fits.
  claim every path, _ in traffic.by_path {
    any row in result.rows { routes.are_kept_by(row.template, path) }
  }

  // **A path that fits no route is listed as undocumented,** and no other path is.
  claim every path, _ in traffic.by_path {
    any row in result.rows {
      row.template.matches(path)
        and (row.standing is :undocumented) == not any route in routes.paths { route.matches(path) }
    }
  }

  // **A path that fits a route is listed too, with the warning, just when it has a stray word.**
  claim every row in result.rows {
    every path, _ in traffic.by_path {
      if routes.are_kept_by(row.template, path) {
        row.standing == standing_for(path, row.template, routes)
      }
    }
  } by {
    standing_follows_path(routes, row.template, path)
  }

  // **Every request that fits no route is under the undocumented routes or methods.**
  claim every path, _ in traffic.by_path {
    every method: Method {
      if traffic.has(method, path) and not any route in routes.all { route.fits(method, path) } {
        (any row in result.rows { row.standing is :undocumented and row.template.matches(path) })
          or any row in result.undocumented_methods {
            row.method == method and row.template.matches(path)
          }
      }
    }
  }

  // **A method is listed only for a request whose path fits a route, and whose method doesn't.**
  claim every row in result.undocumented_methods {
    any path, _ in traffic.by_path {
      traffic.has(row.method, path)
        and routes.are_kept_by(row.template, path)
        and has_undocumented_method(row.method, path, routes)
    }
  }

  // **Its row counts exactly the requests that have that method and that template.**
  claim every row in result.undocumented_methods {
    tree = PathTree(traffic.by_path, routes)
    row.requests
      == requests_of(Call { method: row.method, template: row.template }, traffic, tree, routes)
  }

  // **No route is listed as never called if most of a log was rejected,** and the first is named.
  claim match result.never_called {
    :routes(_) => every log in traffic.logs { 2 * log.rejected <= log.requests }
    :unknown(name) => any at, log in traffic.logs {
      log.name == name
        and 2 * log.rejected > log.requests
        and every earlier in traffic.logs[..at] { 2 * earlier.rejected <= earlier.requests }
    }
  }

  // **Otherwise a route is listed just when no request can have gone to it.**
  claim if result.never_called is :routes(listed) {
    every route in routes.all { listed.has(route) == not was_called(route, traffic, routes) }
  }

  claim if result.never_called is :routes(listed) {
    every route in listed { routes.all.has(route) }
  }

  // **Deleting every route that's listed as never called breaks no logged request.**
  claim every path, _ in traffic.by_path {
    every method: Text {
      if result.never_called is :routes(listed)
          and traffic.may_have(method, path)
          and any route in routes.all { route.fits(method, path) } {
        any route in routes.all { route.fits(method, path) and not listed.has(route) }
      }
    }
  } by {
    fitting_request_is_sent(routes, method, path)
  }

  // Calls come first, so that a scanner's many templates aren't in both maps at once.
  tree = PathTree(traffic.by_path, routes)
  call_counts = count_by_call(traffic, tree, routes)
  counts = count_by_template(traffic, tree, routes)

  // A template keeps all that's fixed, so a route covers it just when the route matches its paths.
  // There are usually far fewer templates than paths.
  prove every template, _ in counts {
    every path, _ in traffic.by_path {
      if routes.are_kept_by(template, path) {
        every route in routes.paths { route.covers(template) == route.matches(path) }
      }
    }
  } by {
    covers_just_what_matches(routes, template, path)
  }

  prove every call, _ in call_counts {
    every path, _ in traffic.by_path {
      if call.method is some(method) and routes.are_kept_by(call.template, path) {
        has_undocumented_method(method, path, routes)
          == not routes.cover_with(method, call.template)
      }
    }
  } by {
    if call.method is some(sent) { method_follows_path(routes, sent, call.template, path) }
  }

  prove every route in routes.all {
    was_called(route, traffic, routes)
      == any call, _ in call_counts { routes.send_call_to(route, call) }
  } by {
    calls_follow_requests(route, call_counts, traffic, routes)
  }

  method_rows = undocumented_methods(call_counts, routes)
  prove every row in method_rows {
    call = Call { method: row.method, template: row.template }
    call_counts.has(call)
      and was_made(call, traffic, routes)
      and row.requests == requests_of(call, traffic, tree, routes)
  }

  prove every path, _ in traffic.by_path {
    every method: Method {
      if traffic.has(method, path) and has_undocumented_method(method, path, routes) {
        any row in method_rows { row.method == method and row.template.matches(path) }
      }
    }
  } by {
    prove traffic.by_method.has(method)
    prove has_call(call_counts, method, path, routes)
  }

  Report {
    rows: sorted_rows(counts, routes),
    undocumented_methods: method_rows,
    never_called: never_called(traffic.logs, call_counts.keys(), routes),
  }
}
