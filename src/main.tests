// Runs the real main, and the real Python, on a simulated machine. The tests here are of options
// and exit codes. Those in end_to_end/, which has a file for each rule, use these helpers too.
import server/scenarios { CommandResult, run_command, start_command, write_file }
import ./urllib_split { UrllibSplit }

pub const lines_per_batch = batch_lines

pub fn with_tool(scene: fn()) { scenarios.run(main, autostart: false, scene) }

// Runs the command with `input` as standard input, and with `--routes routes.txt` if there are
// routes. `files` are put on the disk first, and `logs` is the rest of the command line.
pub fn outcome(
  input: Str,
  routes: Str? = none,
  files: [(Text, Text)] = [],
  logs: Str = "",
) -> CommandResult {
  var result = CommandResult {}
  with_tool(() => {
    for (name, text) in files { write_file(name, text) }
    if routes is some(text) { write_file("routes.txt", text) }
    result = run_command(if routes is none { logs } else { "--routes routes.txt {logs}" }, input)
  })

  result
}

// Returns what the command prints, and expects it to succeed with nothing on standard error.
pub fn report(input: Str, routes: Str? = none, files: [(Text, Text)] = [], logs: Str = "") -> Text {
  result = outcome(input, routes, files, logs)
  expect result == CommandResult { stdout: result.stdout }
  result.stdout
}

// Takes each request with what follows it in its line.
pub fn answered_log(requests: [(Str, Str)]) -> Text {
  start = "192.0.2.1 - - [06/Jan/2027:10:00:00 +0000]"
  requests.map(((request, answer)) => "{start} \"{request} HTTP/1.1\" {answer}\n").join("")
}

pub fn access_log(requests: [Str]) -> Text {
  answered_log(requests.map(request => (request, `200 5 "-" "curl"`)))
}

test "a log that can't be read gives no report" with scenarios {
  with_tool(() => {
    write_file("log", "/a")
    expect run_command("log x")
      == CommandResult { exit_code: 2, stderr: "endpoints: \"x\": no such file or folder\n" }
  })
}

test "a missing log is named, though the one before it was read" with scenarios {
  expect outcome("", files: [("a.log", "GET /a\n")], logs: "a.log missing.log") == CommandResult {
    exit_code: 2,
    stderr: "endpoints: \"missing.log\": no such file or folder\n",
  }
}

test "a reader that goes away ends the tool with 141" with scenarios {
  with_tool(() => {
    write_file("log", "/a")
    process = start_command("log")
    process.close_output()
    expect process.wait_for_exit(1m) == 141
  })
}

test "a wrong answer from Python gives no report, and exit code 1" with scenarios {
  UrllibSplit.split_all.answer_next([:segments(["b".bytes])])
  with_tool(() => {
    expect run_command("", input: "/a")
      == CommandResult { exit_code: 1, stderr: "endpoints: Python split an address wrongly\n" }
  })
}

test "a bad option gives no report" with scenarios {
  with_tool(() => {
    stderr = "endpoints: unknown option --route. Did you mean --routes? (see --help)\n"
    expect run_command("--route x", input: "/a") == CommandResult { exit_code: 2, stderr }
  })
}

test "a second routes file is refused, and doesn't silently replace the first" with scenarios {
  with_tool(() => {
    write_file("a", "/a")
    write_file("b", "/b")
    expect run_command("--routes a --routes b", input: "/a") == CommandResult {
      exit_code: 2,
      stderr: "endpoints: --routes was given twice (see --help)\n",
    }
  })
}
