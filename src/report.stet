// Works out what the report says.
import ./path_tree { PathTree }
import ./template { Template }
import ./traffic { Traffic }

pub data Row { template: Template, requests: Int }

// Returns a row for each template, with the busiest first.
pub fn rows(traffic: Traffic) -> List<Row> {
  tree = PathTree(traffic.by_path)
  var counts = Map<Template, Int>()
  for path, requests in traffic.by_path {
    counts.get_or_insert(tree.template_of(path), 0) += requests
  }

  var rows = counts.map((template, requests) => Row { template, requests })
  rows.sort_by(row => (-row.requests, row.template.text()))
  rows
}
