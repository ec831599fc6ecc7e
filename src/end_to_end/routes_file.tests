// How the file of documented routes is read, or refused.
import server/scenarios { CommandResult, run_command, write_file }
import ../main { outcome, report, with_tool }

test "a routes file may begin with a byte order mark" with scenarios {
  routes = "\u{feff}GET /a\nPOST /a\n"
  expect report("GET /a\n", routes) == """
    Requests: 1 (1 in templates, 0 rejected)

    Route templates
      1  /a

    Undocumented routes
      (none)

    Documented routes that nobody called
      POST /a

    """
}

test "a routes file that has no routes leaves everything undocumented" with scenarios {
  routes = "# to do\n"
  expect report("/a", routes)
    .ends_with("Undocumented routes\n  1  /a\n\nDocumented routes that nobody called\n  (none)\n")
}

test "routes that can't be read or understood give no report" with scenarios {
  with_tool(() => {
    write_file("routes", "/a\n/b%\n")
    expect run_command("--routes routes", input: "/a") == CommandResult {
      exit_code: 2,
      stderr: "endpoints: routes: line 2: broken percent escape\n",
    }

    expect run_command("--routes x", input: "/a")
      == CommandResult { exit_code: 2, stderr: "endpoints: \"x\": no such file or folder\n" }
  })
}

test "a routes file may have comments, repeats and punctuation in its words" with scenarios {
  routes = "\u{feff}\u{feff}# Users\r\n\r\nGET /users/:id  # one user\r\n GET\t/users/\{id}\r\n"
    + "/reports/:year-summary\r\n/jobs/all%3Acancel\r\n/Products(1)\r\n/$metadata\r\n/users/\r\n"
  log = "GET /users/7\nGET /reports/secret\nPOST /jobs/all:cancel\nGET /Products(1)\nGET /users\n"
  expect report(log, routes) == """
    Requests: 5 (5 in templates, 0 rejected)

    Route templates
      1  /Products(1)
      1  /jobs/all:cancel
      1  /reports/\{name}
      1  /users
      1  /users/\{number}

    Undocumented routes
      1  /users

    Documented routes that nobody called
      /$metadata
      /users/

    """
}

test "a route with a pattern gives no report" with scenarios {
  result = outcome("GET /a\n", routes: "GET /a\nGET /users/[0-9]+\n")
  expect result.exit_code == 2 and result.stdout == ""
  expect result.stderr.starts_with("endpoints: routes.txt: line 2: patterns aren't supported")
}
