// These tests call the real Python, unless they set its answer.

fn split(address: [u8]) -> Split { split_all([copy address])[0] }
fn segments(texts: [Str]) -> Split { :segments(texts.map(text => copy text.bytes)) }

test "a path is split at its slashes" {
  expect split("/users/7") == segments(["users", "7"])
  expect split("/") == segments([""])
  expect split("/users/") == segments(["users", ""])
  expect split("//users/../7") == segments(["", "users", "..", "7"])
}

test "the host, the query and the fragment aren't part of the path" {
  expect split("/a?next=/b/c#/d") == segments(["a"])
  expect split("/a#/b?/c") == segments(["a"])
  expect split("HTTPS://ann@[::1]:8080/a/b?c") == segments(["a", "b"])
  expect split("http://shop.example?next=/a/b") == segments([""])
  expect split("/search?q=100%") == segments(["search"])
}

test "segments are decoded once, after they're split" {
  expect split("/files/a%2Fb%2fc/raw") == segments(["files", "a/b/c", "raw"])
  expect split("/a%252Fb/c%3Fd/e+f%20g") == segments(["a%2Fb", "c?d", "e+f g"])
  expect split("/caf%C3%A9/café") == segments(["café", "café"])
}

test "a session id is dropped with the rest of its segment" {
  expect split("/a;jsessionid=1;v=2/b;v=3;JSessionID=%2F;jsessionid=4/;jsessionid=")
    == segments(["a", "b;v=3", ""])
  expect split("http://h/%61;jsessionid;jsessionid=1?b/c") == segments(["a;jsessionid"])
  expect split(each("/a;jsessionid=%", "/a%4;jsessionid=1")) == :broken_escape
}

test "only the whole marker, as written in the path, begins a session id" {
  expect split(each("/a%3Bjsessionid=1", "/a;%6Asessionid=1", "/a;jsessionid%3D1"))
    == segments(["a;jsessionid=1"])
  word = each("a;jsessionid", "jsessionid=1", "a;sid=1", "a;j\u{17f}essionid=1")
  expect split("/{word}") == segments([word])
}

test "a segment needn't be UTF-8" {
  expect split("/%E9") == :segments([[0xe9]])
  expect split(['/', 0xe9]) == :segments([[0xe9]])
}

test "a broken escape is caught" {
  expect split(each("/%", "/a%2", "/a%2/b", "/%zz", "/%%32F", "/%u00e9", "/%2?0")) == :broken_escape
}

test "only a path, or an HTTP URL with a host, is an address" {
  address =
    each("", "*", "a/b", "shop.example:443", "ftp://h/a", "http:/a", "http://[/a", "/a\tb", "/a b")
  expect split(address) == :not_an_address
}

test "any segments survive being encoded and split" (first: Segment, rest: List<Segment>) {
  var path = [first] + rest
  expect split(path.map(segment => "/{segment.percent_encode()}").join("")) == :segments(path)
}

// Random bytes seldom look like an address, so one is built from these.
table Fragment  | text: Str {
  scheme        | "http:"
  slash         | "/"
  slashes       | "//"
  encoded_slash | "%2F"
  percent       | "%"
  query         | "?"
  fragment      | "#"
  bracket       | "["
  at_sign       | "@"
  colon         | ":"
  ipv6          | "[::1]"
  backslash     | "\\"
  wide_slash    | "\u{ff0f}"
  letter        | "a"
  semicolon     | ";"
  session       | ";jSessionId="
}

test "Python's answer always passes the check" (start: Fragment, rest: List<Fragment>) {
  _ = split(each("", "/", "http://") + start.text + rest.map(fragment => fragment.text).join(""))
}

test "Python's answer passes the check with any byte anywhere in the address" {
  var addresses = List<List<u8>>()
  samples = [
    "/a%2Fb/c?d#e", "https://u@h:1/a%41?b", "http://[::1]/a", "http://h", "/a;jsessionid=%41/b",
  ]
  for sample in samples {
    for at in 0..=sample.size {
      for byte in 0..256 {
        addresses.push(concat([sample.bytes[..at], [u8(byte)], sample.bytes[at..]]))
      }
    }
  }

  expect split_all(addresses) succeeds
}

test "an answer that splits at an encoded slash is refused" {
  UrllibSplit.split_all.answer_next([segments(["a", "b"])])
  expect split(each("/a%2Fb", "http://host/a%2Fb", "/a%2Fb?/")) fails WrongSplit {}
}

test "an answer that leaves out an address is refused" {
  UrllibSplit.split_all.answer_next([])
  expect split("/a") fails WrongSplit {}
}

test "an answer with the right number of wrong segments is refused" {
  wrong = each(
    segments(["a", "b/c+%41"]),    // split at the encoded slash, and joined at the real one
    segments(["c+%41", "a/b"]),    // out of order
    segments(["a%2Fb", "c+%41"]),  // not decoded
    segments(["a/b", "c+A"]),      // decoded twice
    segments(["a/b", "c %41"]),    // decoded as a form is
    segments(["a/b", "c+%41?d"]),  // with the query
  )
  UrllibSplit.split_all.answer_next([wrong])
  expect split(each("", "http://host") + "/a%2Fb/c+%2541?d") fails WrongSplit {}
}

test "an answer that keeps a session id, or drops more than that, is refused" {
  (address, segment) = each(
    ("/a;jsessionid=1", "a;jsessionid=1"),
    ("/a%3Bjsessionid=1", "a"),
    ("/a;v;jsessionid=1", "a"),
  )
  UrllibSplit.split_all.answer_next([segments([segment])])
  expect split(address) fails WrongSplit {}
}

test "answers that are swapped between addresses are refused" {
  UrllibSplit.split_all.answer_next([segments(["a"]), segments(["c"]), segments(["b"])])
  expect split_all(["/a".bytes, "/b".bytes, "/c".bytes]) fails WrongSplit {}
}

test "an answer that rejects a good address is refused" {
  UrllibSplit.split_all.answer_next([each(Split.broken_escape, Split.not_an_address)])
  expect split(each("/a", "/a%25?%", "HTTPS://shop-1.example:443/a")) fails WrongSplit {}
}

test "an answer that accepts a bad address is refused" {
  (address, segment) = each(
    ("/%zz", "%zz"),
    ("/a;jsessionid=%zz", "a"),
    ("/a\tb", "a\tb"),
    ("/a\x7f", "a\x7f"),
    ("ftp://h/a", "a"),
    ("http:///a", "a"),
  )
  UrllibSplit.split_all.answer_next([segments([segment])])
  expect split(address) fails WrongSplit {}
}

test "a port or a user isn't a host" {
  expect split(each("http://:80/a", "http://@/a")) == :not_an_address
}

// Stet's check lets Python reject the unusual hosts here, so only this test says that it mustn't.
test "a well-formed URL is accepted just when it has a host" {
  user = each("", "@", "ann@", "ann:p%40ss@", "a@b@")
  host = each("", "h", "192.0.2.1", "é.example", "a%41~!", "[::1]", "[::ffff:192.0.2.1]")
  url = each("http", "HTTPS") + "://{user}{host}" + each("", ":", ":80") + "/a"
  expect split(url) == if host == "" { Split.not_an_address } else { segments(["a"]) }
}
