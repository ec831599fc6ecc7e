// Lays the report out as text.
import printf
import ./calls { RouteRow }
import ./method_list { MethodRow }
import ./report { Report }
import ./route_lists { NeverCalled }
import ./tally { Tally }
import ./template_list { Row }
import ./traffic { Reason, Traffic }

fn section(title: Str, lines: [Text]) -> Text {
  body = if lines.is_empty() { "  (none)\n" } else { lines.map(line => "  {line}\n").join("") }
  "\n{title}\n{body}"
}

pub fn text(traffic: Traffic, report: Report, has_routes: Bool) -> Text {
  width = "{traffic.requests}".size
  counted =
    report.rows.sum(row => row.tally.requests) + report.misses.sum(row => row.tally.requests)
  rejected = traffic.rejected.values().sum(each => each.lines)

  var out = "Requests: {traffic.requests} ({counted} in templates, {rejected} rejected)\n"
  out += section("Route templates", report.rows.map(row => row_line(row, width)))
  if has_routes {
    undocumented = report.rows.filter(row => row.standing is not :documented)
    out += section("Undocumented routes", undocumented.map(row => undocumented_line(row, width)))
    if not report.undocumented_methods.is_empty() {
      lines = report.undocumented_methods.map(row => method_line(row, width) + note(row.tally))
      out += section("Undocumented methods", lines)
    }

    out += section("Documented routes that nobody called", never_called_lines(report.never_called))
    if not report.only_failed.is_empty() {
      lines = report.only_failed.map(row => only_failed_line(row, width))
      out += section("Documented routes that only failed", lines)
    }
  }

  if rejected > 0 {
    out += section("Rejected lines", rejected_lines(traffic, width))
  }

  if not report.misses.is_empty() {
    lines = report.misses.map(row => method_line(row, width))
    out += section("Misses (404, 405 or 410)", lines)
  }

  out
}

fn counted_line(count: Int, width: Size, text: Str) -> Text {
  "{count}".pad_start(width) + "  {text}"
}

fn row_line(row: Row, width: Size) -> Text {
  counted_line(row.tally.requests, width, row.template.text())
}

fn method_line(row: MethodRow, width: Size) -> Text {
  counted_line(row.tally.requests, width, row.text())
}

fn undocumented_line(row: Row, width: Size) -> Text {
  var line = row_line(row, width)
  if row.standing is :doubtful { line += "  (or an odd value of a documented parameter)" }
  line + note(row.tally)
}

fn only_failed_line(row: RouteRow, width: Size) -> Text {
  counted_line(row.tally.requests, width, row.route.text()) + note(row.tally)
}

// Empty unless every request failed.
fn note(tally: Tally) -> Text {
  if not tally.has_only_failed() { return "" }
  statuses = tally.statuses.filter_map(status => status).sorted()
  "  (only {statuses.map(status => "{status}").join(", ")})"
}

fn never_called_lines(never_called: NeverCalled) -> List<Text> {
  match never_called {
    :routes(routes) => routes.map(route => route.text())
    :unknown(log) => ["(unknown: most of {printf.replace_control_chars(log)} was rejected)"]
  }
}

fn rejected_lines(traffic: Traffic, width: Size) -> List<Text> {
  Reason.all.filter_map(reason => {
    rejected = try traffic.rejected.get(reason)
    place = "{printf.replace_control_chars(rejected.first_log)}:{rejected.first_line_number}"
    counted_line(rejected.lines, width, "{reason.description}, first at {place}")
  })
}
