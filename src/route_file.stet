// Reads the documented routes: one on each line, such as `/users/{id}` or `GET /users/:id`.
import ./log_line
import ./template { Identifier, Part, Template }

pub table Problem | message: LogLine {
  not_a_route     | "expected a route that begins with /, after an optional method"
  broken_escape   | "broken percent escape"
  bad_parameter   | "a segment may have one parameter, \{name} or :name, at its start"
  pattern         | "patterns aren't supported, so write \{name}, or encode a literal \\ [ ] ^ | ( or :"
  reserved        | "wildcards, queries and <name> aren't supported, so encode a literal * ? # < or >"
}

pub data BadLine { line_number: Int, problem: Problem }

// Returns each different route once, in the file's order.
pub fn parse(text: Str) -> List<Template> {
  var routes = Set<Template>()
  for at, line in text.trim_prefix("\u{feff}").lines() {
    words = line.words().list()
    before_comment = words[..words.find_where(word => word.starts_with("#")) else words.size]
    if before_comment.is_empty() { continue }
    route = parse_line(before_comment) catch problem {
      fail BadLine { line_number: at + 1, problem }
    }

    routes.add(route)
  }

  routes.keys()
}

fn parse_line(words: [Str]) -> Template {
  route = match words {
    [route] => route
    [method, route] if log_line.is_method(method) => route
    else => fail Problem.not_a_route
  }

  segments = route.strip_prefix("/") else fail Problem.not_a_route
  Template { parts: segments.split('/').map(segment => parse_part(segment)) }
}

// Taking another tool's pattern for a word would report a busy route as never called.
const reserved = ascii_set("*?#<>")

const name_characters =
  ascii_set_where(byte => byte.is_letter() or byte.is_digit() or byte is '_' | '-')

const braces = ascii_set("\{}")

fn parse_part(text: Str) -> Part {
  if text.find_in(reserved) is not none { fail Problem.reserved }
  if text.strip_prefix(":") is some(rest) {
    // These begin a second parameter or a pattern, as in :name.:format or :id(\d+).
    if rest.has(':') or rest.has('(') { fail Problem.bad_parameter }
    name_size = rest.skip(0, name_characters)
    return parse_parameter(rest[..name_size], rest[name_size..])
  }

  if text.strip_prefix("\{") is some(rest) {
    (name, some(ending)) = rest.cut('}') else fail Problem.bad_parameter
    return parse_parameter(name, ending)
  }

  :word(parse_word(text))
}

fn parse_parameter(name: Str, ending: Str) -> Part {
  if name.is_empty() or name.skip(0, name_characters) < name.size { fail Problem.bad_parameter }
  :identifier(Identifier { label: name, ending: parse_word(ending) })
}

const pattern_characters = ascii_set(`\[]^|`)

// Parentheses and colons are usual in words, as in Products(1) and all:cancel. So they count only
// as they're used in (.+), report.:format and users(/:id).
fn is_pattern(text: Str) -> Bool {
  text.find_in(pattern_characters) is not none
    or text.contains("(.")
    or text.contains(".:")
    or text.ends_with("(")
}

fn parse_word(text: Str) -> List<u8> {
  if text.find_in(braces) is not none { fail Problem.bad_parameter }
  if is_pattern(text) { fail Problem.pattern }
  text.bytes.percent_decode() else fail Problem.broken_escape
}
