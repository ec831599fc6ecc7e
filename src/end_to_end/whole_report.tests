// The report's lists, side by side.
import server/scenarios
import ../main { answered_log, report }

test "templates are compared with the documented routes" with scenarios {
  routes = "/users/:id\n/users/:id/avatar\n/health\n"
  log = "/users/1\n/users/2\n/users/3\n/users/3/export\n/health"
  expect report(log, routes) == """
    Requests: 5 (5 in templates, 0 rejected)

    Route templates
      3  /users/\{number}
      1  /health
      1  /users/\{number}/export

    Undocumented routes
      1  /users/\{number}/export

    Documented routes that nobody called
      /users/\{id}/avatar

    """
}

test "every list is in its place, and one path may have misses and other requests" with scenarios {
  routes = "GET /orders/\{id}\nGET /coupons/\{id}\nGET /old\n"
  log = answered_log([
    ("GET /orders/1", "200 5"),
    ("GET /orders/2", "404 5"),
    ("DELETE /orders/3", "405 5"),
    ("PUT /orders/3", "403 5"),
    ("GET /coupons/1", "500 5"),
    ("GET /coupons/2", "404 5"),
    ("GET /wp-login.php", "404 5"),
    ("GET /wp-login.php", "404 5"),
    ("POST /wp-login.php", "410 5"),
    ("GET /.env", "403 5"),
    ("GET /.env", "401 5"),
    ("GET /.env", "404 5"),
    ("POST /admin/reindex", "200 5"),
    ("GET /a%zz", "404 5"),
  ])
  expect report(log, routes) == """
    Requests: 14 (13 in templates, 1 rejected)

    Route templates
       3  /orders/\{number}
       2  /.env
       2  /coupons/\{number}
       1  /admin/reindex

    Undocumented routes
       2  /.env  (only 401, 403)
       1  /admin/reindex

    Undocumented methods
       1  PUT /orders/\{number}  (only 403)

    Documented routes that nobody called
      GET /old

    Documented routes that only failed
       2  GET /coupons/\{id}  (only 404, 500)

    Rejected lines
       1  broken percent escape, first at -:14

    Misses (404, 405 or 410)
       2  GET /wp-login.php
       1  DELETE /orders/\{number}
       1  GET /.env
       1  POST /wp-login.php

    """
}

test "an encoded slash in a parameter's ending stays encoded in every list" with scenarios {
  routes = "/a/\{id}%2Fx\n/b/\{id}%2fx\n"
  expect report("/a/7%2Fx\n/a/7/x\n/a/8%2fx/y", routes) == """
    Requests: 3 (3 in templates, 0 rejected)

    Route templates
      1  /a/7/x
      1  /a/\{number}%2Fx
      1  /a/\{number}%2Fx/y

    Undocumented routes
      1  /a/7/x
      1  /a/\{number}%2Fx/y

    Documented routes that nobody called
      /b/\{id}%2Fx

    """
}
