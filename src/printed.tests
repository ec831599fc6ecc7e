// Prints the report for a log's text without running the command, and reads its lists back.
import ./helpers { documented }
import ./layout
import ./report { Report }
import ./traffic { Traffic }

pub fn traffic_of(log: [Text]) -> Traffic {
  var traffic = Traffic.new()
  traffic.start_log("log")
  traffic.add_lines(1, log.map(line => copy line.bytes))
  traffic
}

pub fn printed_report(log: [Text], routes: [Text]) -> Text {
  traffic = traffic_of(log)
  layout.text(traffic, Report(traffic, documented(routes.join("\n"))), has_routes: true)
}

// Returns the words of each line under the title.
pub fn section(output: Str, title: Str) -> List<List<Text>> {
  (_, some(rest)) = output.cut_text("\n{title}\n") else return []
  lines = rest.cut_text("\n\n").0.lines().filter(line => line != "  (none)")
  lines.map(line => line.words().map(word => copy word))
}

pub fn stray_templates(output: Str) -> List<Text> {
  warned = section(output, "Undocumented routes").filter(words => words.has("(or"))
  warned.map(words => copy words[1])
}
