// Makes the list of route templates, and marks the rows that are undocumented routes too.
import ./address { RequestPath }
import ./calls {
  Counts, count_by_template, group_has_a_call, has_template, is_tally_of_groups,
  template_total_is_right,
}
import ./routes { Routes }
import ./tally { Tally }
import ./template { Template }

pub type Standing =
  | documented
  // A documented parameter accepts one of its words, which doesn't look like the others.
  | doubtful
  | undocumented

pub data Row { template: Template, tally: Tally, standing: Standing }

fn standing_of(template: Template, routes: Routes) -> Standing {
  if not routes.cover(template) { return :undocumented }
  if routes.know_words_of(template) { :documented } else { :doubtful }
}

// Says which standing a path's template should have, from the routes that the path itself fits.
spec fn standing_for(path: RequestPath, template: Template, routes: Routes) -> Standing {
  if not any route in routes.paths { route.matches(path) } { return :undocumented }
  has_stray_word = any depth in 0..path.size { routes.is_stray_word(template, path, depth) }
  if has_stray_word { :doubtful } else { :documented }
}

proof fn standing_follows_path(routes: Routes, template: Template, path: RequestPath) {
  require routes.are_kept_by(template, path)
  claim standing_of(template, routes) == standing_for(path, template, routes)
}

proof fn path_has_its_standing(rows: [Row], path: RequestPath, routes: Routes) {
  require any row in rows {
    routes.are_kept_by(row.template, path)
      and row.standing == standing_for(path, row.template, routes)
  }

  claim any row in rows {
    row.template.matches(path)
      and (row.standing is :undocumented) == not any route in routes.paths { route.matches(path) }
  }
}

fn sorted_rows(counts: Map<Template, Tally>, routes: Routes) -> List<Row> {
  claim result.sum(row => row.tally.requests) == counts.values().sum(tally => tally.requests)
  claim every template, _ in counts {
    any row in result { row.template == template }
  }

  claim every row in result {
    counts.get(row.template) == row.tally and row.standing == standing_of(row.template, routes)
  }

  var rows = counts.map((template, tally) => Row {
    template,
    tally,
    standing: standing_of(template, routes),
  })

  rows.sort_by(row => (-row.tally.requests, row.template.text()))
  rows
}

// Returns a row for each template, with the busiest first. The counts leave out the misses.
pub fn template_rows(take counts: Counts, routes: Routes) -> List<Row> {
  spec calls = (old counts).calls
  spec groups = (old counts).groups
  spec tree = (old counts).tree

  proved require counts.are_right(routes)
  claim result.sum(row => row.tally.requests) == groups.sum(group => group.requests)

  // **A row has exactly the requests and statuses of its template,** and no row is made up.
  claim every row in result {
    is_tally_of_groups(row.tally, groups, group => has_template(group, row.template, tree, routes))
  }

  claim every row in result {
    any group in groups { routes.are_kept_by(row.template, group.path) }
  }

  // **A fixed word is never absorbed,** and each path has a template that it fits.
  claim every group in groups {
    any row in result { routes.are_kept_by(row.template, group.path) }
  }

  // **A path that fits no route is listed as undocumented,** and no other path is.
  claim every group in groups {
    any row in result {
      row.template.matches(group.path)
        and (row.standing is :undocumented)
          == not any route in routes.paths { route.matches(group.path) }
    }
  } by {
    path_has_its_standing(result, group.path, routes)
  }

  // **A path that fits a route is listed too, with the warning, just when it has a stray word.**
  claim every row in result {
    every group in groups {
      if routes.are_kept_by(row.template, group.path) {
        row.standing == standing_for(group.path, row.template, routes)
      }
    }
  } by {
    standing_follows_path(routes, row.template, group.path)
  }

  // **A row is never said to have only failed when one of its requests didn't.**
  claim every row in result {
    every group in groups {
      if group.kind.failure is none and has_template(group, row.template, tree, routes) {
        not row.tally.has_only_failed()
      }
    }
  }

  rows = sorted_rows(count_by_template(take counts.calls), routes)
  prove every row in rows {
    is_tally_of_groups(row.tally, groups, group => has_template(group, row.template, tree, routes))
      and any group in groups { routes.are_kept_by(row.template, group.path) }
  } by {
    template_total_is_right(row.template, row.tally, calls, groups, tree, routes)
  }

  prove every group in groups {
    any row in rows { routes.are_kept_by(row.template, group.path) }
  } by {
    group_has_a_call(group, calls, groups, routes)
  }

  rows
}
