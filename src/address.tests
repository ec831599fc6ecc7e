// These tests call the real Python, unless they set its answer.

fn split(address: [u8]) -> Split { split_all([copy address])[0] }
fn segments(texts: [Str]) -> Split { :segments(texts.map(text => copy text.bytes)) }

test "a path is split at its slashes" {
  expect split("/users/7") == segments(["users", "7"])
  expect split("/") == segments([""])
  expect split("/users/") == segments(["users", ""])
  expect split("//users/../7") == segments(["", "users", "..", "7"])
}

test "the host, the query and the fragment aren't part of the path" {
  expect split("/a?next=/b/c#/d") == segments(["a"])
  expect split("/a#/b?/c") == segments(["a"])
  expect split("HTTPS://ann@[::1]:8080/a/b?c") == segments(["a", "b"])
  expect split("http://shop.example?next=/a/b") == segments([""])
  expect split("/search?q=100%") == segments(["search"])
}

test "segments are decoded once, after they're split" {
  expect split("/files/a%2Fb%2fc/raw") == segments(["files", "a/b/c", "raw"])
  expect split("/a%252Fb/c%3Fd/e+f%20g") == segments(["a%2Fb", "c?d", "e+f g"])
  expect split("/caf%C3%A9/café") == segments(["café", "café"])
}

test "a segment needn't be UTF-8" {
  expect split("/%E9") == :segments([[0xe9]])
  expect split(['/', 0xe9]) == :segments([[0xe9]])
}

test "a broken escape is caught" {
  expect split(each("/%", "/a%2", "/a%2/b", "/%zz", "/%%32F", "/%u00e9", "/%2?0")) == :broken_escape
}

test "other things aren't addresses" {
  address =
    each("", "*", "a/b", "shop.example:443", "ftp://h/a", "http:/a", "http://[/a", "/a\tb", "/a b")
  expect split(address) == :not_an_address
}

test "any segments survive being encoded and split" (first: Segment, rest: List<Segment>) {
  var path = [first] + rest
  expect split(path.map(segment => "/{segment.percent_encode()}").join("")) == :segments(path)
}

// Random bytes seldom look like an address, so one is built from these.
table Fragment  | text: Str {
  scheme        | "http:"
  slash         | "/"
  slashes       | "//"
  encoded_slash | "%2F"
  percent       | "%"
  query         | "?"
  fragment      | "#"
  bracket       | "["
  backslash     | "\\"
  wide_slash    | "\u{ff0f}"
  letter        | "a"
}

test "Python's answer always passes the check" (start: Fragment, rest: List<Fragment>) {
  _ = split(each("", "/", "http://") + start.text + rest.map(fragment => fragment.text).join(""))
}

test "an answer that splits at an encoded slash is refused" {
  UrllibSplit.split_all.answer_next([segments(["a", "b"])])
  expect split(each("/a%2Fb", "http://host/a%2Fb", "/a%2Fb?/")) fails WrongSplit {}
}

test "an answer that leaves out an address is refused" {
  UrllibSplit.split_all.answer_next([])
  expect split("/a") fails WrongSplit {}
}
