// When too much of a log was rejected to say that nobody called a route.
import server/scenarios { run_command, write_file }
import ../main { access_log, lines_per_batch, report, with_tool }

test "no route is listed as never called if most of a log was rejected" with scenarios {
  json_line = `{"time": "x", "request": "GET /b HTTP/1.1"}` + "\n"
  routes = "GET /a\nGET /b\n"
  files: List<(Text, Text)> = [
    ("new.log", access_log(["GET /a"]).repeat(6)),
    ("old.json", json_line.repeat(2) + "\n\n/a\n"),
    ("older.json", json_line),
  ]
  expect report("", routes, files, logs: "new.log old.json older.json") == """
    Requests: 10 (7 in templates, 3 rejected)

    Route templates
       7  /a

    Undocumented routes
      (none)

    Documented routes that nobody called
      (unknown: most of old.json was rejected)

    Rejected lines
       3  no request in the line, first at old.json:1

    """
}

test "the never-called list is known if a log is just half rejected, or has no requests"
    with scenarios {
  routes = "GET /a\nGET /b\n"
  log = "GET /a\nGET /a%zz\n"
  expect report(log, routes, files: [("empty.log", "")], logs: "empty.log -") == """
    Requests: 2 (1 in templates, 1 rejected)

    Route templates
      1  /a

    Undocumented routes
      (none)

    Documented routes that nobody called
      GET /b

    Rejected lines
      1  broken percent escape, first at -:2

    """
}

table Line       | text: Str       | is_rejected: Bool {
  request        | "GET /a"        | false
  address        | "/a"            | false
  blank          | " "             | false
  junk           | "\x1f\x08 \x00" | true
  not_an_address | "OPTIONS *"     | true
  broken_escape  | "GET /a%"       | true
}

type Logs = List<List<Line>> where 1 <= it.size <= 4

fn check_never_called(logs: [List<Line>]) {
  is_called = logs.any(lines => lines.any(line => line is :request | :address))
  unread = logs.find_where(lines => {
    lines.count(line => line.is_rejected) > lines.count(line => line is :request | :address)
  })

  expected: Text = if unread is some(at) {
    "(unknown: most of log{at} was rejected)"
  } else if is_called {
    "(none)"
  } else {
    "GET /a"
  }

  with_tool(() => {
    write_file("routes", "GET /a")
    var command = "--routes routes"
    for at, lines in logs {
      write_file("log{at}", lines.map(line => "{line.text}\n").join(""))
      command += " log{at}"
    }

    outcome = run_command(command)
    list = outcome.stdout.cut_text("nobody called\n").1 else ""
    expect outcome.exit_code == 0 and list.cut_text("\nRejected").0 == "  {expected}\n"
  })
}

test "the never-called list is unknown just when most of one log was rejected" (logs: Logs)
    with scenarios {
  check_never_called(logs)
}

test "whether a log was mostly rejected is judged from all of it, and not batch by batch"
    with scenarios {
  (first, rest) = each((Line.junk, Line.request), (Line.request, Line.broken_escape))
  more = lines_per_batch + each(-1, 0, 1)
  check_never_called([[:request], List.filled(lines_per_batch, first) + List.filled(more, rest)])
}
