// Finds the request in one line of a log.

pub type Method = Text where is_method(it)

pub type Status = u16 where 100 <= it <= 599

// An address alone has no method, and only a request in quotes can have a status.
pub data Request { method: Method?, address: List<u8>, status: Status? = none }

// Reads an address alone, a request such as `GET /a HTTP/1.1`, or an access log's line that has
// such a request in quotes. Returns none for anything else.
pub fn request_in(line: [u8]) -> Request? {
  if line.words_n(2) is [address] { return Request { method: none, address } }
  if parse_request(line) is some(request) { return request }

  (quoted, after) = try quoted_request(line)

  // The words are found first, since an escaped tab or line break is part of its word.
  request = try parse_request(quoted)
  Request { ..request, address: unescaped(request.address), status: leading_status(after) }
}

fn leading_status(text: [u8]) -> Status? {
  word = try text.words().first()
  if word.size == 3 { Status.of(try word.parse_digits(10)) } else { none }
}

fn is_method(word: [u8]) -> Bool {
  word.first() is some('A'..='Z') and word.all(byte => byte is 'A'..='Z' | '-' | '_')
}

fn parse_request(text: [u8]) -> Request? {
  (word, address) = match text.words_n(4) {
    [word, address] => (word, address)
    [word, address, version] if version.starts_with("HTTP/") => (word, address)
    else => return none
  }

  method = try Method.of(try word.utf8())
  Request { method, address }
}

// Returns the quoted field that follows the time in brackets, or else the first quoted field, and
// the rest of the line. The time matters because a user's name comes before it, and may have quotes
// in it.
fn quoted_request(line: [u8]) -> ([u8], [u8])? {
  rest = try (line.cut_bytes(`] "`).1 else line.cut('"').1)
  var end = 0
  loop {
    end += try rest[end..].find_in(quote_or_backslash)
    if rest[end] == '"' { return (rest[..end], rest[end + 1..]) }
    end += unescape(rest[end..]).1
  }
}

const quote_or_backslash = ascii_set("\"\\")

// Undoes the server's backslash escapes.
fn unescaped(text: [u8]) -> List<u8> {
  var bytes = List<u8>(), rest = text
  while rest.find('\\') is some(at) {
    (byte, size) = unescape(rest[at..])
    bytes.extend(rest[..at])
    bytes.push(byte)
    rest = rest[at + size..]
  }

  bytes.extend(rest)
  bytes
}

// Returns the byte that the escape at the start of `text` stands for, and the escape's size.
fn unescape(text: [u8]) -> (u8, Size) {
  match text {
    [_, '"', ..] => ('"', 2)
    [_, '\\', ..] => ('\\', 2)
    [_, 'b', ..] => ('\x08', 2)
    [_, 't', ..] => ('\t', 2)
    [_, 'n', ..] => ('\n', 2)
    [_, 'v', ..] => ('\x0b', 2)
    [_, 'r', ..] => ('\r', 2)
    [_, 'x', _, _, ..] if text[2..4].parse_digits(16) is some(code) => (u8(code), 4)
    else => ('\\', 1)
  }
}
