// Finds the request's address in one line of a log.

// Reads an address alone, a request such as `GET /a HTTP/1.1`, or an access log's line that has
// such a request in quotes. Returns none for anything else.
pub fn address_in(line: [u8]) -> List<u8>? {
  if line.words_n(2) is [address] { return address }
  if address_in_request(line) is some(address) { return address }
  address_in_request(try quoted_request(line))
}

pub fn is_method(word: [u8]) -> Bool {
  word.first() is some('A'..='Z') and word.all(byte => byte is 'A'..='Z' | '-' | '_')
}

fn address_in_request(request: [u8]) -> [u8]? {
  match request.words_n(4) {
    [method, address] if is_method(method) => address
    [method, address, version] if is_method(method) and version.starts_with("HTTP/") => address
    else => none
  }
}

// Returns the quoted field that follows the time in brackets, or else the first quoted field, with
// the server's backslash escapes undone. The time matters because a user's name comes before it,
// and may have quotes in it.
fn quoted_request(line: [u8]) -> List<u8>? {
  var rest = try (line.cut_bytes(`] "`).1 else line.cut('"').1)
  var request = List<u8>()
  loop {
    end = try rest.find_in(quote_or_backslash)
    request.extend(rest[..end])
    if rest[end] == '"' { return request }

    (byte, size) = unescape(rest[end..])
    request.push(byte)
    rest = rest[end + size..]
  }
}

const quote_or_backslash = ascii_set("\"\\")

// Returns the byte that the escape at the start of `text` stands for, and the escape's size.
fn unescape(text: [u8]) -> (u8, Size) {
  match text {
    [_, '"', ..] => ('"', 2)
    [_, '\\', ..] => ('\\', 2)
    [_, 'x', _, _, ..] if text[2..4].parse_digits(16) is some(code) => (u8(code), 4)
    else => ('\\', 1)
  }
}
