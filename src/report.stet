// Works out what the report says.
import ./template { Template }
import ./traffic { Traffic }

pub data Row { template: Template, requests: Int }

// Returns a row for each template, with the busiest first.
pub fn rows(traffic: Traffic) -> List<Row> {
  var rows =
    traffic.by_path.map((path, requests) => Row { template: Template.of_words(path), requests })
  rows.sort_by(row => -row.requests)
  rows
}
