// Words under a documented parameter that may be forgotten routes, and get a warning.
import server/scenarios
import ../main { answered_log, report }

test "a scanner's guesses don't hide a stray word in the first segment" with scenarios {
  routes = "GET /\{account}\n"
  log = answered_log([
    ("GET /1", "200 1"),
    ("GET /2", "200 1"),
    ("GET /3", "200 1"),
    ("GET /admin", "200 1"),
    ("GET /.env", "404 1"),
    ("GET /login", "410 1"),
  ])
  expect report(log, routes) == """
    Requests: 6 (6 in templates, 0 rejected)

    Route templates
      5  /\{name}
      1  /admin

    Undocumented routes
      1  /admin  (or an odd value of a documented parameter)

    Documented routes that nobody called
      (none)

    """
}
