// Words under a documented parameter that may be forgotten routes, and get a warning.
import server/scenarios
import ../main { access_log, answered_log, report }

test "a stray word under a parameter is listed with a warning, and a documented one isn't"
    with scenarios {
  routes = "/users/me\n/users/:id/posts\n"
  log = ["1", "2", "3", "me", "all"].map(user => "/users/{user}/posts\n").join("")
  listed = "  1  /users/all/posts  (or an odd value of a documented parameter)\n"
  expect report(log, routes).contains("Undocumented routes\n{listed}\n")
}

test "a stray word is still listed when a route that leads elsewhere has that word" with scenarios {
  elsewhere = each("/orders/export", "/export", "/users/:id/export", "/:id.json/export")
  routes = "/users/:id\n{elsewhere}"
  log = "/users/1\n/users/2\n/users/3\n/users/export"
  listed = "  1  /users/export  (or an odd value of a documented parameter)\n"
  expect report(log, routes).contains("Undocumented routes\n{listed}\n")
}

test "a logged :id isn't printed as if it were the documented parameter" with scenarios {
  routes = "/users/:id"
  log = "/users/1\n/users/2\n/users/3\n/users/:id"
  expect report(log, routes).contains("Undocumented routes\n  1  /users/%3Aid  (or")
}

test "a word is stray among shaped values, whatever their extensions" with scenarios {
  paths = [`/users/{id}`, `/orders/{id}`, `/teams/{id}`, `/docs/{id}`, `/docs/{id}.json`]
  routes = paths.map(route => "GET {route}\n").join("")
  users = List.filled_by(50, n => "GET /users/{n + 1}.json\n").join("")
  rest = """
    GET /users/export.json
    GET /orders/1
    GET /orders/2.json
    GET /orders/3.xml
    GET /orders/export.csv
    GET /teams/1.json
    GET /teams/2.json
    GET /teams/red.json
    GET /docs/1.json
    GET /docs/2.json
    GET /docs/3.json
    GET /docs/intro

    """
  expect report(users + rest, routes) == """
    Requests: 62 (62 in templates, 0 rejected)

    Route templates
      50  /users/\{number}.json
       3  /docs/\{number}.json
       2  /teams/\{number}.json
       1  /docs/\{name}
       1  /orders/export.csv
       1  /orders/\{number}
       1  /orders/\{number}.json
       1  /orders/\{number}.xml
       1  /teams/\{name}
       1  /users/export.json

    Undocumented routes
       1  /orders/export.csv  (or an odd value of a documented parameter)
       1  /users/export.json  (or an odd value of a documented parameter)

    Documented routes that nobody called
      (none)

    """
}

test "each stray word under a first parameter still meets all of its routes" with scenarios {
  routes = List.filled_by(3, n => "GET /\{account}/api/r{n + 1}/\{id}\n").join("")
  numbers = List.filled_by(6, n => "GET /{n + 1}/api/r1/7\n").join("")
  log = numbers + "GET /acme/api/r2/7\nGET /zeta/api/old/7\n"
  expect report(log, routes) == """
    Requests: 8 (8 in templates, 0 rejected)

    Route templates
      6  /\{number}/api/r1/\{number}
      1  /acme/api/r2/\{number}
      1  /zeta/api/old/7

    Undocumented routes
      1  /acme/api/r2/\{number}  (or an odd value of a documented parameter)
      1  /zeta/api/old/7

    Documented routes that nobody called
      GET /\{account}/api/r3/\{id}

    """
}

test "a scanner's 404s under a parameter don't hide a stray word" with scenarios {
  routes = "GET /users/\{id}\n"
  users = List.filled_by(9, n => access_log(["GET /users/{n + 1}"])).join("")
  rest = answered_log([
    ("GET /users/export", "200 1"),
    ("GET /users/.env", "404 1"),
    ("GET /users/login", "404 1"),
    ("GET /users/wp-admin", "404 1"),
  ])
  expect report(users + rest, routes) == """
    Requests: 13 (13 in templates, 0 rejected)

    Route templates
      12  /users/\{name}
       1  /users/export

    Undocumented routes
       1  /users/export  (or an odd value of a documented parameter)

    Documented routes that nobody called
      (none)

    """
}

test "twenty words that got 404, 405 or 410 don't hide a stray word, but a 403 counts"
    with scenarios {
  routes = "GET /users/\{id}\nGET /teams/\{id}\n"
  var log = List.filled_by(63, n => "GET /users/{n + 1}\n").join("")
  log += answered_log([("GET /users/export", "403 1")])
  for at, guess in "abcdefghijklmnopqrst".char_list() {
    log += answered_log([("GET /users/{guess}", ["404 1", "405 1", "410 1"][at % 3])])
  }

  log += "GET /teams/1\nGET /teams/2\nGET /teams/3\n"
  log += answered_log([("GET /teams/red", "200 1"), ("GET /teams/blue", "403 1")])
  expect report(log, routes) == """
    Requests: 89 (89 in templates, 0 rejected)

    Route templates
      83  /users/\{name}
       5  /teams/\{name}
       1  /users/export

    Undocumented routes
       1  /users/export  (or an odd value of a documented parameter)  (only 403)

    Documented routes that nobody called
      (none)

    """
}

test "a scanner's guesses don't hide a stray word in the first segment" with scenarios {
  routes = "GET /\{account}\n"
  log = answered_log([
    ("GET /1", "200 1"),
    ("GET /2", "200 1"),
    ("GET /3", "200 1"),
    ("GET /admin", "200 1"),
    ("GET /.env", "404 1"),
    ("GET /login", "410 1"),
  ])
  expect report(log, routes) == """
    Requests: 6 (6 in templates, 0 rejected)

    Route templates
      5  /\{name}
      1  /admin

    Undocumented routes
      1  /admin  (or an odd value of a documented parameter)

    Documented routes that nobody called
      (none)

    """
}
