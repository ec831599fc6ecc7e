// Requests that got 404, 405 or 410 and fit no route.
import server/scenarios
import ../main { answered_log, report }

test "misses have no say in other requests' templates, and get their own" with scenarios {
  log = answered_log([
    ("POST /admin/reindex", "200 5"),
    ("GET /admin/about", "404 5"),
    ("GET /admin/backup", "404 5"),
    ("GET /admin/config", "404 5"),
    ("GET /admin/console", "404 5"),
    ("GET /admin/cron", "404 5"),
    ("GET /admin/db", "404 5"),
    ("GET /admin/debug", "404 5"),
    ("GET /admin/dump", "404 5"),
    ("GET /admin/edit", "404 5"),
    ("GET /admin/files", "404 5"),
    ("GET /admin/help", "404 5"),
    ("GET /admin/info", "404 5"),
    ("GET /admin/install", "404 5"),
    ("GET /admin/login", "404 5"),
    ("GET /admin/mail", "404 5"),
    ("GET /admin/panel", "404 5"),
    ("GET /admin/setup", "404 5"),
    ("GET /admin/shell", "404 5"),
    ("GET /admin/sql", "404 5"),
    ("GET /admin/test", "404 5"),
    ("GET /v/1", "200 5"),
    ("GET /v/2", "500 5"),
    ("GET /v/3", "404 5"),
  ])
  expect report(log) == """
    Requests: 24 (24 in templates, 0 rejected)

    Route templates
       1  /admin/reindex
       1  /v/1
       1  /v/2

    Misses (404, 405 or 410)
      20  GET /admin/\{name}
       1  GET /v/3

    """
}

test "a log may have nothing but misses, and their encoded slashes stay encoded" with scenarios {
  log = answered_log([
    ("GET /a%2Fb/1", "404 5"),
    ("HEAD /a%2Fb/2", "410 5"),
    ("GET /a%2fb/3", "404 5"),
  ])
  expect report(log) == """
    Requests: 3 (3 in templates, 0 rejected)

    Route templates
      (none)

    Misses (404, 405 or 410)
      2  GET /a%2Fb/\{number}
      1  HEAD /a%2Fb/\{number}

    """
}

test "a row's statuses follow its warning, and a request with a wrong method can be a miss"
    with scenarios {
  routes = "GET /users/\{id}\nGET /users/me\n"
  log = answered_log([
    ("GET /users/1", "200 5"),
    ("GET /users/2", "200 5"),
    ("GET /users/3", "304 5"),
    ("GET /users/login", "404 5"),
    ("POST /users/me", "405 5"),
    ("POST /users/ann", "405 5"),
    ("POST /users/bob", "404 5"),
  ])
  expect report(log, routes) == """
    Requests: 7 (7 in templates, 0 rejected)

    Route templates
      3  /users/\{number}
      1  /users/login

    Undocumented routes
      1  /users/login  (or an odd value of a documented parameter)  (only 404)

    Documented routes that nobody called
      GET /users/me

    Misses (404, 405 or 410)
      2  POST /users/\{name}
      1  POST /users/me

    """
}

test "a 405 from a route that takes any method is a failure, and not a miss" with scenarios {
  routes = "ANY /a\nALL /b\n/b\nANY /b\nGET /c\nALL /a\n"
  log = answered_log([("POST /a", "405 5"), ("ANY /c", "200 5")])
  expect report(log, routes) == """
    Requests: 2 (2 in templates, 0 rejected)

    Route templates
      1  /a
      1  /c

    Undocumented routes
      (none)

    Undocumented methods
      1  ANY /c

    Documented routes that nobody called
      /b
      GET /c

    Documented routes that only failed
      1  /a  (only 405)

    """
}
