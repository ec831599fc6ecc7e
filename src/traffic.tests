import ./helpers { path }

test "a path is stored once, and its requests are counted by method and failure" {
  var traffic = Traffic.new()
  lines = [
    "GET /a",
    "PUT /b",
    "GET /%",
    "/b",
    "junk here",
    "GET /b",
    "GET /%61",
    `"GET /b" 404`,
    `"GET /b" 200`,
    `"GET /b" 304`,
  ]
  traffic.start_log("log")
  traffic.add_lines(1, lines.map(line => copy line.bytes))

  expect traffic.paths.map(stored => copy stored.path) == [path("/a"), path("/b")]
  expect traffic.groups().map(group => {
    segment = group.path[0].utf8_lossy()
    "{group.requests} {group.kind.method else "-"} {segment} {group.kind.failure else 0}"
  }) == ["2 GET a 0", "1 PUT b 0", "1 - b 0", "3 GET b 0", "1 GET b 404"]
}
