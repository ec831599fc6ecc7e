// Which segments become identifiers, and how they're labeled.
import server/scenarios
import ../main { report }

test "requests for different identifiers add up under one template" with scenarios {
  log = "/files/1\n/files/2\n/files/1\n/files/2027%2F01\n/files/new"
  output = report(log)
  expect output.ends_with("Route templates\n  4  /files/\{id}\n  1  /files/new\n")
}

test "a number with an extension is an identifier beside names, but not alone" with scenarios {
  names = "abcdefghijklmnopqrst".char_list().map(name => "/u/{name}.json\n").join("")
  log = names + "/u/123.json\n/v/1.json\n/v/2.xml\n/v/3\n"
  expect report(log) == """
    Requests: 24 (24 in templates, 0 rejected)

    Route templates
      20  /u/\{name}
       1  /u/\{number}.json
       1  /v/1.json
       1  /v/2.xml
       1  /v/3

    """
}

test "a handle is an e-mail address, and a picture for a sharp screen isn't" with scenarios {
  log = """
    /@ann@example.org
    /@bob@example.org
    /@cy@example.org
    /@example.org
    /img/a@2x.png
    /img/b@2x.png
    /img/c@2x.png
    /faces/ann@example.org.png
    /faces/bob@example.org.png
    /faces/cy@example.org.png

    """
  expect report(log) == """
    Requests: 10 (10 in templates, 0 rejected)

    Route templates
       3  /faces/\{email}.png
       3  /img/\{file}.png
       3  /\{email}
       1  /@example.org

    """
}

test "each shape has its label, and a value just short of one stays a word" with scenarios {
  log = """
    /u/123e4567-e89b-12d3-a456-426614174000
    /h/0123456789abcdef
    /g/0123456789abcde
    /t/cus_N3fA9xQ2mZ7kLp
    /d/2027-01-05
    /d/2027-01-06
    /d/2027-01-07
    /c/ORD-123
    /c/ORD-124
    /c/ORD-125
    /c/ORD-12
    /mix/7
    /mix/2027-01-07
    /mix/ORD-123
    /api/1
    /api/2
    /m/1.geojson
    /m/2.geojson
    /m/3.geojson

    """
  expect report(log) == """
    Requests: 19 (19 in templates, 0 rejected)

    Route templates
       3  /c/\{code}
       3  /d/\{date}
       3  /mix/\{id}
       1  /api/1
       1  /api/2
       1  /c/ORD-12
       1  /g/0123456789abcde
       1  /h/\{hash}
       1  /m/1.geojson
       1  /m/2.geojson
       1  /m/3.geojson
       1  /t/\{token}
       1  /u/\{uuid}

    """
}

test "twenty rarely called words or files are names, but a busy word stays" with scenarios {
  letters = "abcdefghijklmnopqrst".char_list()
  log = letters.map(letter => "/p/{letter}\n").join("")
    + "/p/all\n/p/all\n/p/all\n/p/7\n"
    + letters[..10].map(letter => "/s/{letter}.js\n/s/{letter}.css\n").join("")
    + "/s/admin\n"
  expect report(log) == """
    Requests: 45 (45 in templates, 0 rejected)

    Route templates
      21  /p/\{name}
      21  /s/\{name}
       3  /p/all

    """
}

test "a documented word, file or ending is never absorbed" with scenarios {
  routes = "GET /e/404\nGET /s/app.js\nGET /t/app.js\nPOST /jobs/\{id}:cancel\n"
  log = """
    GET /e/1
    GET /e/2
    GET /e/3
    GET /e/404
    GET /s/app.js
    GET /s/a.js
    GET /s/b.js
    GET /s/c.js
    GET /t/app.js
    GET /t/a.js
    GET /t/b.js
    POST /jobs/ann:cancel
    GET /jobs/ann

    """
  expect report(log, routes) == """
    Requests: 13 (13 in templates, 0 rejected)

    Route templates
       3  /e/\{number}
       3  /s/\{file}.js
       1  /e/404
       1  /jobs/ann
       1  /jobs/\{name}:cancel
       1  /s/app.js
       1  /t/a.js
       1  /t/app.js
       1  /t/b.js

    Undocumented routes
       3  /e/\{number}
       3  /s/\{file}.js
       1  /jobs/ann
       1  /t/a.js
       1  /t/b.js

    Documented routes that nobody called
      (none)

    """
}
