// The rows and the routes whose requests all failed.
import server/scenarios
import ../main { answered_log, report }

test "a row only failed if every request has a status of 400 or more" with scenarios {
  routes = "GET /z\n"
  log = answered_log([
    ("GET /a", "- 404"),
    ("GET /b", "4040 5"),
    ("GET /c", "600 5"),
    ("GET /d", "399 5"),
    ("GET /e", "400 5"),
    ("GET /f", "599 5"),
    ("GET /g", "403 5"),
  ])
    + "GET /g HTTP/1.1\n"
    + answered_log([("GET /h", "404")])
  expect report(log, routes) == """
    Requests: 9 (9 in templates, 0 rejected)

    Route templates
      2  /g
      1  /a
      1  /b
      1  /c
      1  /d
      1  /e
      1  /f

    Undocumented routes
      2  /g
      1  /a
      1  /b
      1  /c
      1  /d
      1  /e  (only 400)
      1  /f  (only 599)

    Documented routes that nobody called
      GET /z

    Misses (404, 405 or 410)
      1  GET /h

    """
}

test "a failure counts for each route that it calls, and an address alone didn't fail"
    with scenarios {
  routes = "GET /users/me\nGET /users/\{id}\nHEAD /health\nGET /health\nPOST /pay\n"
  log = answered_log([
    ("GET /users/me", "200 5"),
    ("GET /users/7", "404 5"),
    ("HEAD /health", "503 5"),
    ("GET /health", "500 5"),
    ("GET /health", "503 5"),
    ("POST /pay", "402 5"),
  ]) + "/pay\n"
  expect report(log, routes) == """
    Requests: 7 (7 in templates, 0 rejected)

    Route templates
      3  /health
      2  /pay
      1  /users/me
      1  /users/\{number}

    Undocumented routes
      (none)

    Documented routes that nobody called
      (none)

    Documented routes that only failed
      1  GET /users/\{id}  (only 404)
      1  HEAD /health  (only 503)
      3  GET /health  (only 500, 503)

    """
}

test "no route only failed if most of a log was rejected, and misses count as accepted"
    with scenarios {
  routes = "GET /a\n"
  log = answered_log([("GET /a", "500 5"), ("GET /x", "404 5"), ("GET /x", "404 5")])
    + "server started\nserver stopped\n"
  old_json = "\{\"time\": \"x\", \"request\": \"GET /a HTTP/1.1\"}\n"
  expect report(log, routes, files: [("old.json", old_json)], logs: "- old.json") == """
    Requests: 6 (3 in templates, 3 rejected)

    Route templates
      1  /a

    Undocumented routes
      (none)

    Documented routes that nobody called
      (unknown: most of old.json was rejected)

    Rejected lines
      3  no request in the line, first at -:4

    Misses (404, 405 or 410)
      2  GET /x

    """
}
