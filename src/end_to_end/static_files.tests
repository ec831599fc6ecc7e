// Which static files are joined into one row.
import server/scenarios
import ../main { answered_log, report }

test "three files with one ending share a row, and two don't" with scenarios {
  routes = "GET /orders/\{id}\nGET /old\n"
  log = """
    GET /orders/1
    GET /static/app.js
    GET /static/app.js?v=2
    HEAD /static/cart.js
    GET /static/vendor.min.js
    GET /static/site.css
    GET /static/site.css
    GET /static/site.css
    GET /static/print.css
    POST /admin/reindex

    """
  expect report(log, routes) == """
    Requests: 10 (10 in templates, 0 rejected)

    Route templates
       4  /static/\{file}.js
       3  /static/site.css
       1  /admin/reindex
       1  /orders/\{number}
       1  /static/print.css

    Undocumented routes
       4  /static/\{file}.js
       3  /static/site.css
       1  /admin/reindex
       1  /static/print.css

    Documented routes that nobody called
      GET /old

    """
}

test "a file is known by its decoded last segment, and its exact ending" with scenarios {
  log = """
    /s/a.css
    /s/b%2Ecss
    /s/c%2Fd.css
    /s/.css
    /s/e.CSS
    /s/f.css/
    /s/a.json
    /s/b.json
    /s/c.json
    /s/a.woff
    /s/b.woff
    /s/c.woff2

    """
  expect report(log) == """
    Requests: 12 (12 in templates, 0 rejected)

    Route templates
       3  /s/\{file}.css
       1  /s/.css
       1  /s/a.json
       1  /s/a.woff
       1  /s/b.json
       1  /s/b.woff
       1  /s/c.json
       1  /s/c.woff2
       1  /s/e.CSS
       1  /s/f.css/

    """
}

test "files are joined in any folder, but only as the last segment" with scenarios {
  log = """
    /a.ico
    /b.ico
    /c.ico
    /lib/chart.js
    /lib/vue.js
    /lib/three.js
    /lib/chart.js/docs
    /lib/vue.js/docs
    /lib/three.js/docs
    /users/1/small.jpg
    /users/2/large.jpg
    /users/3/cover.jpg
    /x/a.gif
    /x/b.gif
    /y/c.gif

    """
  expect report(log) == """
    Requests: 15 (15 in templates, 0 rejected)

    Route templates
       3  /lib/\{file}.js
       3  /users/\{number}/\{file}.jpg
       3  /\{file}.ico
       1  /lib/chart.js/docs
       1  /lib/three.js/docs
       1  /lib/vue.js/docs
       1  /x/a.gif
       1  /x/b.gif
       1  /y/c.gif

    """
}

test "a file that's already an identifier stays one, and isn't among the three that are joined"
    with scenarios {
  log = """
    /img/1.png
    /img/2.png
    /img/3.png
    /img/logo.png
    /img/cart.png
    /img/star.png
    /img/star.png
    /icons/16.svg
    /icons/32.svg
    /icons/menu.svg
    /thumbs/1.webp
    /thumbs/2.webp
    /thumbs/3.webp
    /thumbs/none.webp
    /thumbs/wait.webp

    """
  expect report(log) == """
    Requests: 15 (15 in templates, 0 rejected)

    Route templates
       4  /img/\{file}.png
       3  /icons/\{file}.svg
       3  /img/\{number}.png
       3  /thumbs/\{number}.webp
       1  /thumbs/none.webp
       1  /thumbs/wait.webp

    """
}

test "a joined row has all its files' statuses, and misses are joined among themselves"
    with scenarios {
  routes = "GET /health\n"
  log = answered_log([
    ("GET /private/a.map", "403 5"),
    ("GET /private/b.map", "401 5"),
    ("GET /private/c.map", "403 5"),
    ("GET /fonts/a.ttf", "500 5"),
    ("GET /fonts/b.ttf", "500 5"),
    ("GET /fonts/c.ttf", "304 5"),
    ("GET /js/app.js", "200 5"),
    ("GET /js/cart.js", "200 5"),
    ("GET /js/shell.js", "404 5"),
    ("GET /old/a.js", "404 5"),
    ("GET /old/b.js", "410 5"),
    ("POST /old/c.js", "405 5"),
  ])
  expect report(log, routes) == """
    Requests: 12 (12 in templates, 0 rejected)

    Route templates
       3  /fonts/\{file}.ttf
       3  /private/\{file}.map
       1  /js/app.js
       1  /js/cart.js

    Undocumented routes
       3  /fonts/\{file}.ttf
       3  /private/\{file}.map  (only 401, 403)
       1  /js/app.js
       1  /js/cart.js

    Documented routes that nobody called
      GET /health

    Misses (404, 405 or 410)
       2  GET /old/\{file}.js
       1  GET /js/shell.js
       1  POST /old/\{file}.js

    """
}

test "joined files aren't an odd value of a documented parameter" with scenarios {
  routes = "GET /users/\{id}\nGET /docs/\{page}\n"
  log = """
    GET /users/1
    GET /users/2
    GET /users/3
    GET /users/4
    GET /users/5
    GET /users/6
    GET /users/7
    GET /users/8
    GET /users/9
    GET /users/10
    GET /users/11
    GET /users/12
    GET /users/blank.png
    GET /users/guest.png
    DELETE /users/robot.png
    GET /users/export
    GET /docs/a.css
    GET /docs/b.css
    GET /docs/c.css

    """
  expect report(log, routes) == """
    Requests: 19 (19 in templates, 0 rejected)

    Route templates
      12  /users/\{number}
       3  /docs/\{name}
       3  /users/\{file}.png
       1  /users/export

    Undocumented routes
       1  /users/export  (or an odd value of a documented parameter)

    Undocumented methods
       1  DELETE /users/\{file}.png

    Documented routes that nobody called
      (none)

    """
}
