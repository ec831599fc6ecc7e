// Lays the report out as text.
import printf
import ./report { Row }
import ./traffic { Reason, Traffic }

fn section(title: Str, lines: [Text]) -> Text {
  body = if lines.is_empty() { "  (none)\n" } else { lines.map(line => "  {line}\n").join("") }
  "\n{title}\n{body}"
}

pub fn text(traffic: Traffic, rows: [Row]) -> Text {
  width = "{traffic.requests}".size
  counted = rows.sum(row => row.requests)
  rejected = traffic.rejected.values().sum(each => each.lines)

  var out = "Requests: {traffic.requests} ({counted} in templates, {rejected} rejected)\n"
  out += section(
    "Route templates",
    rows.map(row => counted_line(row.requests, width, row.template.text())),
  )
  if rejected > 0 {
    out += section("Rejected lines", rejected_lines(traffic, width))
  }

  out
}

fn counted_line(count: Int, width: Size, text: Str) -> Text {
  "{count}".pad_start(width) + "  {text}"
}

fn rejected_lines(traffic: Traffic, width: Size) -> List<Text> {
  Reason.all.filter_map(reason => {
    rejected = try traffic.rejected.get(reason)
    place = "{printf.replace_control_chars(rejected.first_log)}:{rejected.first_line_number}"
    counted_line(rejected.lines, width, "{reason.description}, first at {place}")
  })
}
