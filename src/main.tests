// These tests run the real main, and the real Python, on a simulated machine.
import server/scenarios { CommandResult, run_command, start_command, write_file }
import ./urllib_split { UrllibSplit }

pub const lines_per_batch = batch_lines

pub fn with_tool(scene: fn()) { scenarios.run(main, autostart: false, scene) }

// Runs the command with `input` as standard input, and with `--routes routes.txt` if there are
// routes. `files` are put on the disk first, and `logs` is the rest of the command line.
pub fn outcome(
  input: Str,
  routes: Str? = none,
  files: [(Text, Text)] = [],
  logs: Str = "",
) -> CommandResult {
  var result = CommandResult {}
  with_tool(() => {
    for (name, text) in files { write_file(name, text) }
    if routes is some(text) { write_file("routes.txt", text) }
    result = run_command(if routes is none { logs } else { "--routes routes.txt {logs}" }, input)
  })

  result
}

// Returns what the command prints, and expects it to succeed with nothing on standard error.
pub fn report(input: Str, routes: Str? = none, files: [(Text, Text)] = [], logs: Str = "") -> Text {
  result = outcome(input, routes, files, logs)
  expect result == CommandResult { stdout: result.stdout }
  result.stdout
}

// Takes each request with what follows it in its line.
pub fn answered_log(requests: [(Str, Str)]) -> Text {
  start = "192.0.2.1 - - [06/Jan/2027:10:00:00 +0000]"
  requests.map(((request, answer)) => "{start} \"{request} HTTP/1.1\" {answer}\n").join("")
}

pub fn access_log(requests: [Str]) -> Text {
  answered_log(requests.map(request => (request, `200 5 "-" "curl"`)))
}

test "a log that can't be read gives no report" with scenarios {
  with_tool(() => {
    write_file("log", "/a")
    expect run_command("log x")
      == CommandResult { exit_code: 2, stderr: "endpoints: \"x\": no such file or folder\n" }
  })
}

test "a missing log is named, though the one before it was read" with scenarios {
  expect outcome("", files: [("a.log", "GET /a\n")], logs: "a.log missing.log") == CommandResult {
    exit_code: 2,
    stderr: "endpoints: \"missing.log\": no such file or folder\n",
  }
}

test "a reader that goes away ends the tool with 141" with scenarios {
  with_tool(() => {
    write_file("log", "/a")
    process = start_command("log")
    process.close_output()
    expect process.wait_for_exit(1m) == 141
  })
}

test "requests for different identifiers add up under one template" with scenarios {
  with_tool(() => {
    output =
      run_command("", input: "/files/1\n/files/2\n/files/1\n/files/2027%2F01\n/files/new").stdout
    expect output.ends_with("Route templates\n  4  /files/\{id}\n  1  /files/new\n")
  })
}

test "a stray word under a parameter is listed with a warning, and a documented one isn't"
    with scenarios {
  with_tool(() => {
    write_file("routes", "/users/me\n/users/:id/posts\n")
    log = ["1", "2", "3", "me", "all"].map(user => "/users/{user}/posts\n").join("")
    listed = "  1  /users/all/posts  (or an odd value of a documented parameter)\n"
    expect run_command("--routes routes", input: log).stdout
      .contains("Undocumented routes\n{listed}\n")
  })
}

test "a wrong answer from Python gives no report, and exit code 1" with scenarios {
  UrllibSplit.split_all.answer_next([:segments(["b".bytes])])
  with_tool(() => {
    expect run_command("", input: "/a")
      == CommandResult { exit_code: 1, stderr: "endpoints: Python split an address wrongly\n" }
  })
}

test "a bad option gives no report" with scenarios {
  with_tool(() => {
    stderr = "endpoints: unknown option --route. Did you mean --routes? (see --help)\n"
    expect run_command("--route x", input: "/a") == CommandResult { exit_code: 2, stderr }
  })
}

test "a stray word is still listed when a route that leads elsewhere has that word" with scenarios {
  elsewhere = each("/orders/export", "/export", "/users/:id/export", "/:id.json/export")
  with_tool(() => {
    write_file("routes", "/users/:id\n{elsewhere}")
    log = "/users/1\n/users/2\n/users/3\n/users/export"
    listed = "  1  /users/export  (or an odd value of a documented parameter)\n"
    expect run_command("--routes routes", input: log).stdout
      .contains("Undocumented routes\n{listed}\n")
  })
}

test "a second routes file is refused, and doesn't silently replace the first" with scenarios {
  with_tool(() => {
    write_file("a", "/a")
    write_file("b", "/b")
    expect run_command("--routes a --routes b", input: "/a") == CommandResult {
      exit_code: 2,
      stderr: "endpoints: --routes was given twice (see --help)\n",
    }
  })
}

test "a logged :id isn't printed as if it were the documented parameter" with scenarios {
  with_tool(() => {
    write_file("routes", "/users/:id")
    expect run_command("--routes routes", input: "/users/1\n/users/2\n/users/3\n/users/:id").stdout
      .contains("Undocumented routes\n  1  /users/%3Aid  (or")
  })
}

test "a word is stray among shaped values, whatever their extensions" with scenarios {
  with_tool(() => {
    routes = [`/users/{id}`, `/orders/{id}`, `/teams/{id}`, `/docs/{id}`, `/docs/{id}.json`]
    write_file("routes.txt", routes.map(route => "GET {route}\n").join(""))
    users = List.filled_by(50, n => "GET /users/{n + 1}.json\n").join("")
    rest = """
      GET /users/export.json
      GET /orders/1
      GET /orders/2.json
      GET /orders/3.xml
      GET /orders/export.csv
      GET /teams/1.json
      GET /teams/2.json
      GET /teams/red.json
      GET /docs/1.json
      GET /docs/2.json
      GET /docs/3.json
      GET /docs/intro

      """
    expected = """
      Requests: 62 (62 in templates, 0 rejected)

      Route templates
        50  /users/\{number}.json
         3  /docs/\{number}.json
         2  /teams/\{number}.json
         1  /docs/\{name}
         1  /orders/export.csv
         1  /orders/\{number}
         1  /orders/\{number}.json
         1  /orders/\{number}.xml
         1  /teams/\{name}
         1  /users/export.json

      Undocumented routes
         1  /orders/export.csv  (or an odd value of a documented parameter)
         1  /users/export.json  (or an odd value of a documented parameter)

      Documented routes that nobody called
        (none)

      """
    expect run_command("--routes routes.txt", input: users + rest)
      == CommandResult { stdout: expected }
  })
}

test "a number with an extension is an identifier beside names, but not alone" with scenarios {
  with_tool(() => {
    names = "abcdefghijklmnopqrst".char_list().map(name => "/u/{name}.json\n").join("")
    expected = """
      Requests: 24 (24 in templates, 0 rejected)

      Route templates
        20  /u/\{name}
         1  /u/\{number}.json
         1  /v/1.json
         1  /v/2.xml
         1  /v/3

      """
    expect run_command("", input: names + "/u/123.json\n/v/1.json\n/v/2.xml\n/v/3\n")
      == CommandResult { stdout: expected }
  })
}

test "a scanner's 404s under a parameter don't hide a stray word" with scenarios {
  with_tool(() => {
    write_file("routes.txt", "GET /users/\{id}\n")
    users = List.filled_by(9, n => access_log(["GET /users/{n + 1}"])).join("")
    rest = answered_log([
      ("GET /users/export", "200 1"),
      ("GET /users/.env", "404 1"),
      ("GET /users/login", "404 1"),
      ("GET /users/wp-admin", "404 1"),
    ])
    expected = """
      Requests: 13 (13 in templates, 0 rejected)

      Route templates
        12  /users/\{name}
         1  /users/export

      Undocumented routes
         1  /users/export  (or an odd value of a documented parameter)

      Documented routes that nobody called
        (none)

      """
    expect run_command("--routes routes.txt", input: users + rest)
      == CommandResult { stdout: expected }
  })
}

test "nor do twenty words that got 404, 405 or 410, but a 403 counts" with scenarios {
  with_tool(() => {
    write_file("routes.txt", "GET /users/\{id}\nGET /teams/\{id}\n")
    var log = List.filled_by(63, n => "GET /users/{n + 1}\n").join("")
    log += answered_log([("GET /users/export", "403 1")])
    for at, guess in "abcdefghijklmnopqrst".char_list() {
      log += answered_log([("GET /users/{guess}", ["404 1", "405 1", "410 1"][at % 3])])
    }

    log += "GET /teams/1\nGET /teams/2\nGET /teams/3\n"
    log += answered_log([("GET /teams/red", "200 1"), ("GET /teams/blue", "403 1")])
    expected = """
      Requests: 89 (89 in templates, 0 rejected)

      Route templates
        83  /users/\{name}
         5  /teams/\{name}
         1  /users/export

      Undocumented routes
         1  /users/export  (or an odd value of a documented parameter)  (only 403)

      Documented routes that nobody called
        (none)

      """
    expect run_command("--routes routes.txt", input: log) == CommandResult { stdout: expected }
  })
}

test "each stray word under a first parameter still meets all of its routes" with scenarios {
  with_tool(() => {
    routes = List.filled_by(3, n => "GET /\{account}/api/r{n + 1}/\{id}\n")
    write_file("routes.txt", routes.join(""))
    numbers = List.filled_by(6, n => "GET /{n + 1}/api/r1/7\n").join("")
    log = numbers + "GET /acme/api/r2/7\nGET /zeta/api/old/7\n"
    expected = """
      Requests: 8 (8 in templates, 0 rejected)

      Route templates
        6  /\{number}/api/r1/\{number}
        1  /acme/api/r2/\{number}
        1  /zeta/api/old/7

      Undocumented routes
        1  /acme/api/r2/\{number}  (or an odd value of a documented parameter)
        1  /zeta/api/old/7

      Documented routes that nobody called
        GET /\{account}/api/r3/\{id}

      """
    expect run_command("--routes routes.txt", input: log) == CommandResult { stdout: expected }
  })
}

test "a handle is an e-mail address, and a picture for a sharp screen isn't" with scenarios {
  with_tool(() => {
    log = """
      /@ann@example.org
      /@bob@example.org
      /@cy@example.org
      /@example.org
      /img/a@2x.png
      /img/b@2x.png
      /img/c@2x.png
      /faces/ann@example.org.png
      /faces/bob@example.org.png
      /faces/cy@example.org.png

      """
    expected = """
      Requests: 10 (10 in templates, 0 rejected)

      Route templates
         3  /faces/\{email}.png
         3  /img/\{file}.png
         3  /\{email}
         1  /@example.org

      """
    expect run_command("", input: log) == CommandResult { stdout: expected }
  })
}
