import ./helpers { names, path, traffic_by_path }

// Returns the different templates of these paths, in order.
fn templates(texts: [Text]) -> List<Text> {
  tree = PathTree(traffic_by_path(texts))
  Set.of(texts.map(text => tree.template_of(path(text)).text())).keys()
}

test "what follows different identifiers is judged together" {
  expect templates(["/users/1/posts/5", "/users/2/posts/6", "/users/3/posts/7", "/users/4"])
    == ["/users/\{number}/posts/\{number}", "/users/\{number}"]
}

test "what follows different words is judged apart" {
  expect templates(["/a/1", "/b/2", "/c/3"]) == ["/a/1", "/b/2", "/c/3"]
}

test "names may follow names" {
  expect templates(names(30).map(name => "/repos/{name}/{name}-site/issues"))
    == ["/repos/\{name}/\{name}/issues"]
}

test "a trailing slash makes another route" {
  expect templates(["/a/1", "/a/2", "/a/3/", "/a/", "/"])
    == ["/a/\{number}", "/a/\{number}/", "/a/", "/"]
}

test "a very deep path doesn't overflow the stack" {
  expect templates(["/a".repeat(100_000)]) == ["/a".repeat(100_000)]
}
