// How the lines of logs are read, counted and rejected.
import server/scenarios
import ../main { report }

test "a path is decoded once, compared exactly and printed encoded, or else rejected"
    with scenarios {
  log = """
    HTTPS://ann@shop.example:443/a?next=/b%#c
    http://shop.example
    /%61
    /a/
    //a
    /A
    /a%252Fb
    /a+b%20c
    /:id
    /\{id}
    /%e9
    h - - [t] "GET /caf\\xC3\\xA9 HTTP/1.1" 200 1
    h - - [t] "GET /a\\tb HTTP/1.1" 200 1
    OPTIONS * HTTP/1.1
    ftp://shop.example/a
    h - - [t] "-" 400 0
    /a%2

    """
  expect report(log) == """
    Requests: 17 (12 in templates, 5 rejected)

    Route templates
       2  /a
       1  /
       1  /%3Aid
       1  /%7Bid%7D
       1  /%E9
       1  //a
       1  /A
       1  /a%252Fb
       1  /a+b%20c
       1  /a/
       1  /caf%C3%A9

    Rejected lines
       1  no request in the line, first at -:16
       3  not an HTTP address, first at -:13
       1  broken percent escape, first at -:17

    """
}
