// Works out what the report says.
import ./path_tree { PathTree }
import ./routes { Routes }
import ./template { Template }
import ./traffic { Traffic }

pub type Standing =
  | documented
  // A documented parameter accepts one of its words, which doesn't look like the others.
  | doubtful
  | undocumented

pub data Row { template: Template, requests: Int, standing: Standing }

pub data Report {
  rows: List<Row>,  // one for each template, with the busiest first
  never_called: List<Template>,
}

fn standing_of(template: Template, routes: Routes) -> Standing {
  if not routes.cover(template) { return :undocumented }
  if routes.know_words_of(template) { :documented } else { :doubtful }
}

fn count_by_template(traffic: Traffic, routes: Routes) -> Map<Template, Int> {
  claim result.values().sum() == traffic.by_path.values().sum()

  tree = PathTree(traffic.by_path, routes)
  var counts = Map<Template, Int>()
  for path, requests in traffic.by_path {
    counts.get_or_insert(tree.template_of(path, routes), 0) += requests
  }

  counts
}

pub fn Report.new(traffic: Traffic, routes: Routes) -> Report {
  // **Template counts plus rejected lines add up to the number of requests.**
  claim result.rows.sum(row => row.requests) + traffic.rejected.values().sum(each => each.lines)
    == traffic.requests

  counts = count_by_template(traffic, routes)
  var rows = counts.map((template, requests) => Row {
    template,
    requests,
    standing: standing_of(template, routes),
  })

  rows.sort_by(row => (-row.requests, row.template.text()))

  // A template keeps all that's fixed, so a route covers it just when the route matches its paths.
  // There are usually far fewer templates than paths.
  called = counts.keys()
  never_called = routes.all.filter(route => not routes.is_called(route, called))
  Report { rows, never_called }
}
