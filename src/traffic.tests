import ./helpers { path }

test "a path is stored once, and its requests are counted by method" {
  var traffic = Traffic.new()
  lines = ["GET /a", "PUT /b", "GET /%", "/b", "junk here", "GET /b", "GET /%61"]
  traffic.start_log("log")
  traffic.add_lines(1, lines.map(line => copy line.bytes))

  expect traffic.by_path.into_list() == [(path("/a"), 2), (path("/b"), 3)]
  expect traffic.by_method.map((method, paths) => (method else "none", paths.into_list()))
    == [("GET", [(0, 2), (1, 1)]), ("PUT", [(1, 1)]), ("none", [(1, 1)])]
}
