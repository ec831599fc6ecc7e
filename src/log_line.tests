fn logged(request: Str) -> Text {
  `192.0.2.1 - - [06/Jan/2027:10:00:00 +0000] "` + request + `" 200 5 "http://a.example/b" "GET /c"`
}

fn address_in(line: [u8]) -> List<u8>? { (try request_in(line)).address }

test "an address is found alone, in a request or in an access log's line" {
  line = each(
    " /a?b ",
    "GET /a?b",
    "POST /a?b HTTP/1.1",
    logged("GET /a?b HTTP/2.0"),
    logged("VERSION-CONTROL /a?b"),
    `2027-01-06T10:00:00Z balancer 200 "GET /a?b HTTP/1.1" "curl"`,
    `192.0.2.1 - "" [06/Jan/2027:10:00:00 +0000] "GET /a?b HTTP/1.1" 401 0`,
  )
  expect address_in(line) == "/a?b".bytes
}

test "a request's method is found with it, and an address alone has none" {
  request = each("DELETE /a", "DELETE /a HTTP/1.1")
  expected = Request { method: "DELETE", address: "/a".bytes }
  expect request_in(request) == expected
  expect request_in(logged(request)) == Request { ..expected, status: 200 }
  expect request_in("/a") == Request { method: none, address: "/a".bytes }
}

test "a server's escapes are undone, but only inside quotes" {
  expect address_in(logged(`GET /a\"b\\c\x22\xC3\xa9\xZZ\q HTTP/1.1`)) == `/a"b\c"é\xZZ\q`.bytes
  expect address_in(`GET /a"b\x22 HTTP/1.1`) == `/a"b\x22`.bytes
}

test "the referrer and the user agent never stand in for a bad request" {
  request = each("-", "", "/a", `\x16\x03\x01`, "get /a", "GET /a b HTTP/1.1", "GET /a FTP")
  expect address_in(logged(request)) is none
}

test "a message, or a line that's cut short in its request, has no address" {
  expect address_in(each("server started", `a b "GET /cut/sho`, `a b "GET /a\`)) is none
}

type Server = nginx | apache

// Writes a byte as the server does in a quoted field. A space is escaped too, to keep it in its
// word.
fn escaped(byte: u8, server: Server) -> Text {
  if server is :apache and "\"\\\x08\n\r\t\x0b".find(byte) is some(at) {
    return `\` + `"\bnrtv`[at..at + 1]
  }

  is_plain = byte is '!'..='~' and byte is not '"' | '\\'
  if is_plain { "{Char(byte)}" } else { `\x` + Int(byte).hex(2) }
}

fn check_read_back(address: [u8]) {
  (server, version) = (each(Server.all), each(" HTTP/1.1", ""))
  written = address.map(byte => escaped(byte, server)).join("")
  expect address_in(logged("GET {written}{version}")) == address
}

test "any bytes that a server escapes are read back" (bytes: List<u8>) {
  address = concat(["/", bytes])
  check_read_back(address)

  all_in_hex = address.map(byte => `\x` + Int(byte).hex(2)).join("")
  expect address_in(logged("GET {all_in_hex} HTTP/1.1")) == address
}

test "each escaped byte is read back, at an address's start, in its middle and at its end" {
  (before, after) = each(("", "/a"), (`/a\`, "n"), ("/a", ""))
  byte = u8(each(0..256))
  check_read_back(concat([before, [byte], after]))
}

test "a method is capitals, with hyphens or underscores after the first" {
  expect is_method(each("GET", "AZ", "ZA", "M-SEARCH", "RPC_IN_DATA"))
  expect not is_method(each("", "-", "_GET", "Get", "GET:"))
}

test "an escaped control character stays in the address" {
  (request, address) = each(
    (`GET /admin\x09 HTTP/1.1`, "/admin\t"),
    (`GET /a\x0AHTTP/1.1`, "/a\nHTTP/1.1"),
    (`GET /\n`, "/\n"),
    (`GET /a\tb HTTP/1.1`, "/a\tb"),
  )
  expect address_in(logged(request)) == address.bytes
}

fn status_in(line: Str) -> Int? {
  request = request_in(line) else panic("the line was rejected")
  Int(try request.status)
}

test "a status is three digits from 100 to 599" {
  for number in 0..=1100 {
    expected: Int? = if 100 <= number <= 599 { number } else { none }
    expect status_in(`[now] "GET /a HTTP/1.1" ` + number.zero_pad(3) + " 404") == expected
  }
}

test "the status is the first word after the request's closing quote" {
  line = each(
    `"GET /a" 404`,
    `"GET /a"404 200`,
    "\"GET /a\" \t404\t200",
    `balancer 200 "GET /a HTTP/1.1" 404 "b" 200`,
    `- "" 200 [now] "GET /a\"200 HTTP/1.1" 404`,
  )
  expect status_in(line) == 404
}

test "a request that no status follows has none, and is still accepted" {
  after = each("", " ", " - 404", " 0404", " +404", " +40", " 404,", " 4o4", ` "404"`)
  expect status_in(`404 [now] "GET /a HTTP/1.1"` + after) is none
  expect status_in(each("GET /404 HTTP/1.1", `GET /"a"404`, `/"a"404`)) is none
}
