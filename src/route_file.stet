// Reads the documented routes: one on each line, such as `/users/{id}` or `GET /users/:id`.
import ./address { find_session }
import ./log_line { Method }
import ./routes { Route }
import ./template { Identifier, Part, Template }

pub table Problem | message: LogLine {
  not_a_route     | "expected a route that begins with /, after an optional method"
  broken_escape   | "broken percent escape"
  bad_parameter   | "a segment may have one parameter, \{name} or :name, at its start"
  inner_colon     | "a parameter must begin its segment, so write a literal : as %3A"
  pattern         | "patterns aren't supported, so write \{name}, or encode a literal \\ [ ] ^ | ( : + $ or ."
  reserved        | "wildcards, queries and <name> aren't supported, so encode a literal * ? # < or >"
  session         | ";jsessionid= is ignored in logs, so leave it out, or write a literal ; as %3B"
}

pub data BadLine { line_number: Int, problem: Problem }

// Returns each different route once, in the file's order.
pub fn parse(text: Str) -> List<Route> {
  // `lines` drops one byte order mark. This drops the second that some tools put in front of it.
  lines = text.trim_prefix("\u{feff}").lines().map(line => words_before_comment(line))
  uses_colons = lines.any(words => words.any(word => word.contains("/:")))

  var routes = Set<Route>()
  for at, words in lines {
    if words.is_empty() { continue }
    route = parse_line(words, uses_colons) catch problem {
      fail BadLine { line_number: at + 1, problem }
    }

    routes.add(route)
  }

  routes.keys()
}

fn words_before_comment(line: Str) -> List<Str> {
  var words = line.words().list()
  if words.find_where(word => word.starts_with("#")) is some(at) { words.truncate(at) }
  words
}

// `uses_colons` says whether the file spells any parameter as :name.
fn parse_line(words: [Str], uses_colons: Bool) -> Route {
  match words {
    [path] | ["ANY" | "ALL", path] => Route { method: none, path: parse_path(path, uses_colons) }
    [word, path] if Method.of(word) is some(method) => Route {
      method,
      path: parse_path(path, uses_colons),
    }
    else => fail Problem.not_a_route
  }
}

fn parse_path(text: Str, uses_colons: Bool) -> Template {
  segments = text.strip_prefix("/") else fail Problem.not_a_route
  Template { parts: segments.split('/').map(segment => parse_part(segment, uses_colons)) }
}

// Taking another tool's pattern for a word would report a busy route as never called.
const reserved = ascii_set("*?#<>")

const name_characters =
  ascii_set_where(byte => byte.is_letter() or byte.is_digit() or byte is '_' | '-')

const braces = ascii_set("\{}")

fn parse_part(text: Str, uses_colons: Bool) -> Part {
  if text.find_in(reserved) is not none { fail Problem.reserved }
  if find_session(text) is not none { fail Problem.session }
  if text.strip_prefix(":") is some(rest) {
    // These begin a second parameter or a pattern, as in :name.:format or :id(\d+).
    if rest.has(':') or rest.has('(') { fail Problem.bad_parameter }
    name_size = rest.skip(0, name_characters)
    ending = rest[name_size..]

    // These repeat the parameter or go on with its name, as in :path+ or :année.
    if ending.get(0) is some('+' | 0x80..=0xff) { fail Problem.bad_parameter }
    return parse_parameter(rest[..name_size], ending, uses_colons)
  }

  if text.strip_prefix("\{") is some(rest) {
    (name, some(ending)) = rest.cut('}') else fail Problem.bad_parameter
    return parse_parameter(name, ending, uses_colons)
  }

  :word(parse_word(text, uses_colons))
}

fn parse_parameter(name: Str, ending: Str, uses_colons: Bool) -> Part {
  if name.is_empty() or name.skip(0, name_characters) < name.size { fail Problem.bad_parameter }
  :identifier(Identifier { label: name, ending: parse_word(ending, uses_colons) })
}

const pattern_characters = ascii_set(`\[]^|`)

// Other punctuation is usual in words, as in Products(1), $metadata and c++. So it counts only as
// it's used in (en), (.+), report.:format, users(/:id), users$ and static/...
fn is_pattern(text: Str) -> Bool {
  text.find_in(pattern_characters) is not none
    or text.starts_with("(")
    or ["(.", ".:", ".+"].any(sign => text.contains(sign))
    or ["(", "$", "..."].any(sign => text.ends_with(sign))
}

// A colon after punctuation begins a parameter, as in @:user. One after a letter or a digit is part
// of a word such as all:cancel, unless the file's router would read it as it does v:version.
fn has_inner_parameter(text: [u8], uses_colons: Bool) -> Bool {
  any at in 1..text.size - 1 {
    text[at] == ':'
      and (is_letter_or_not_ascii(text[at + 1]) or text[at + 1] == '_')
      and (uses_colons or not (is_letter_or_not_ascii(text[at - 1]) or text[at - 1].is_digit()))
  }
}

// A byte that isn't ASCII may be part of a letter, as in :année.
fn is_letter_or_not_ascii(byte: u8) -> Bool { byte.is_letter() or byte >= 0x80 }

fn parse_word(text: Str, uses_colons: Bool) -> List<u8> {
  if text.find_in(braces) is not none { fail Problem.bad_parameter }
  if is_pattern(text) { fail Problem.pattern }
  if has_inner_parameter(text, uses_colons) { fail Problem.inner_colon }
  text.bytes.percent_decode() else fail Problem.broken_escape
}
