// How the lines of logs are read, counted and rejected.
import server/scenarios { run_command, write_file }
import ../main { lines_per_batch, report, with_tool }

test "an empty log has no templates" with scenarios {
  expect report("") == "Requests: 0 (0 in templates, 0 rejected)\n\nRoute templates\n  (none)\n"
}

test "requests are counted across logs, and each kind of rejected line is located" with scenarios {
  files: List<(Text, Text)> = [
    ("old.log", "/b\r\n\r\nGET /a?x=1\n/a%zz\nserver started\n"),
    ("new.log", "GET /%61 HTTP/1.1\n/%\n/a%2Fb"),
  ]
  expect report("OPTIONS *", files: files, logs: "old.log - new.log") == """
    Requests: 8 (4 in templates, 4 rejected)

    Route templates
      2  /a
      1  /a%2Fb
      1  /b

    Rejected lines
      1  no request in the line, first at old.log:5
      1  not an HTTP address, first at -:1
      2  broken percent escape, first at old.log:4

    """
}

test "no line is lost or misnumbered at the edge of a batch" with scenarios {
  good = each(lines_per_batch - 1, lines_per_batch, lines_per_batch + 1, 2 * lines_per_batch)
  output = report("/a\n".repeat(good) + "/%\n")
  expect output.starts_with("Requests: {good + 1} ({good} in templates, 1 rejected)\n")
  expect output.ends_with("first at -:{good + 1}\n")
}

test "a log's name can't put control characters in the report" with scenarios {
  with_tool(() => {
    write_file("a\x1bb", "/%")
    output = run_command("a\x1bb").stdout
    expect output.contains("broken percent escape, first at a") and not output.has('\x1b')

    write_file("routes", "/a")
    name = (output.cut_text("first at ").1 else "").trim_suffix(":1\n")
    expect run_command("--routes routes a\x1bb").stdout
      .contains("(unknown: most of {name} was rejected)")
  })
}

test "a path is decoded once, compared exactly and printed encoded, or else rejected"
    with scenarios {
  log = """
    HTTPS://ann@shop.example:443/a?next=/b%#c
    http://shop.example
    /%61
    /a/
    //a
    /A
    /a%252Fb
    /a+b%20c
    /:id
    /\{id}
    /%e9
    h - - [t] "GET /caf\\xC3\\xA9 HTTP/1.1" 200 1
    h - - [t] "GET /a\\tb HTTP/1.1" 200 1
    OPTIONS * HTTP/1.1
    ftp://shop.example/a
    h - - [t] "-" 400 0
    /a%2

    """
  expect report(log) == """
    Requests: 17 (12 in templates, 5 rejected)

    Route templates
       2  /a
       1  /
       1  /%3Aid
       1  /%7Bid%7D
       1  /%E9
       1  //a
       1  /A
       1  /a%252Fb
       1  /a+b%20c
       1  /a/
       1  /caf%C3%A9

    Rejected lines
       1  no request in the line, first at -:16
       3  not an HTTP address, first at -:13
       1  broken percent escape, first at -:17

    """
}
