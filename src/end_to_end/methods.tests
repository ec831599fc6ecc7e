// How a request's method decides which routes it calls, and when it's undocumented.
import server/scenarios
import ../main { access_log, report }

test "a method that no route of its path has is listed, busiest first" with scenarios {
  routes = "GET /orders/\{id}\nPUT /orders/\{id}\nGET /orders/\{id}\nPOST /orders\n/ping\n/old\n"
  log = access_log([
    "GET /orders/1",
    "DELETE /orders/2",
    "DELETE /orders/3",
    "OPTIONS /orders/1",
    "GET /orders",
    "PATCH /ping",
    "POST /admin",
    "GET /admin",
  ])
  expect report("", routes, files: [("a.log", log)], logs: "a.log") == """
    Requests: 8 (8 in templates, 0 rejected)

    Route templates
      4  /orders/\{number}
      2  /admin
      1  /orders
      1  /ping

    Undocumented routes
      2  /admin

    Undocumented methods
      2  DELETE /orders/\{number}
      1  GET /orders
      1  OPTIONS /orders/\{number}

    Documented routes that nobody called
      PUT /orders/\{id}
      POST /orders
      /old

    """
}

test "HEAD is documented by a GET route, but GET isn't by a HEAD route" with scenarios {
  routes = "GET /health\nHEAD /health\nGET /status\nHEAD /files/\{name}\n"
  log = "HEAD /health\nHEAD /status\nGET /files/a\n"
  expect report(log, routes) == """
    Requests: 3 (3 in templates, 0 rejected)

    Route templates
      1  /files/\{name}
      1  /health
      1  /status

    Undocumented routes
      (none)

    Undocumented methods
      1  GET /files/\{name}

    Documented routes that nobody called
      HEAD /files/\{name}

    """
}

test "a request isn't credited to a narrower route that has another method" with scenarios {
  routes = "GET /users/me\nDELETE /users/\{id}\n"
  expect report("DELETE /users/me HTTP/1.1\n", routes) == """
    Requests: 1 (1 in templates, 0 rejected)

    Route templates
      1  /users/me

    Undocumented routes
      (none)

    Documented routes that nobody called
      GET /users/me

    """
}

test "an address alone calls every route that it would call with some method" with scenarios {
  routes = "GET /users/me\nGET /users/\{id}\nDELETE /users/\{id}\n/users/\{name}\nPOST /users\n"
  expect report("/users/me\n", routes) == """
    Requests: 1 (1 in templates, 0 rejected)

    Route templates
      1  /users/me

    Undocumented routes
      (none)

    Documented routes that nobody called
      GET /users/\{id}
      POST /users

    """
}

test "ANY is an ordinary method in a log" with scenarios {
  routes = "ANY /a\nGET /c\n"
  log = access_log(["POST /a", "ANY /c"])
  expect report(log, routes)
    .ends_with("methods\n  1  ANY /c\n\nDocumented routes that nobody called\n  GET /c\n")
}
