// endpoints [--routes FILE] [LOG...]
//
// Reads access logs, and prints the routes that were called, compared with the documented ones.
import cli
import io
import ./address
import ./layout
import ./report { Report }
import ./route_file
import ./routes { Routes }
import ./traffic { Traffic }

// Infers a web service's route templates from its access logs.
data Options {
  routes: cli.File?,           // the documented routes, one on each line, such as /users/{id}
  logs: List<cli.FileOrDash>,  // the logs to read, or standard input if there are none
}

Options is cli.Cli { routes as "--routes FILE", logs as "LOG" }

// Lines go to Python in batches, so that the calls are few and a log is never held in memory.
const batch_lines = 4096

data Failure { exit_code: u8, message: LogLine }

fn read_log(path: Path?, name: Str, edit traffic: Traffic) {
  traffic.start_log(name)
  var batch = List<List<u8>>(), first_line_number = 1
  io.reader_or_stdin(path).each_line(f: line => {
    batch.push(line)
    if batch.size == batch_lines {
      traffic.add_lines(first_line_number, batch)
      first_line_number += batch.size
      batch.clear()
    }
  })

  traffic.add_lines(first_line_number, batch)
}

fn read_logs(logs: [cli.FileOrDash]) -> Traffic {
  var traffic = Traffic.new()
  if logs.is_empty() { read_log(none, "-", edit traffic) }
  for log in logs { read_log(log.path(), log.text(), edit traffic) }
  traffic
}

fn read_routes(file: cli.File) -> Routes {
  text = io.read_text(file.path()) catch e { fail Failure { exit_code: 2, message: "{e}" } }
  all = route_file.parse(text) catch e {
    fail Failure { exit_code: 2, message: "{file}: line {e.line_number}: {e.problem.message}" }
  }

  Routes(all)
}

fn run(options: Options) {
  documented = if options.routes is some(file) { read_routes(file) } else { Routes([]) }
  seen = read_logs(options.logs) catch e {
    fail match e {
      io.Error(reason) => Failure { exit_code: 2, message: "{reason}" }
      address.WrongSplit(_) => Failure { exit_code: 1, message: "Python split an address wrongly" }
    }
  }

  output = layout.text(seen, Report(seen, documented), has_routes: options.routes is not none)
  io.with_stdout(add => add(output)) catch e {
    fail Failure { exit_code: 3, message: "the output is incomplete: {e}" }
  }
}

fn main() -> u8 {
  options = cli.read<Options>("endpoints", reject_repeats: true) catch e { return cli.report(e) }
  run(options) catch failure {
    return io.report(failure.exit_code, "endpoints: {failure.message}")
  }

  0
}
