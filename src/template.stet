// Route templates, such as /users/{number}/posts.
import ./address { RequestPath, Segment }

// Stands for any segment that isn't empty. Its label is only for the reader.
pub data Identifier { label: Text }

pub type Part = word(Segment) | identifier(Identifier)
pub data Template { parts: List<Part> }

pub fn Part.matches(self, segment: [u8]) -> Bool {
  match self {
    :word(word) => word == segment
    :identifier(_) => not segment.is_empty()
  }
}

// Whether this matches every segment that the other part does.
pub fn Part.covers(self, other: Part) -> Bool {
  match other {
    :word(word) => @matches(word)
    :identifier(_) => self is :identifier(_)
  }
}

pub fn Template.matches(self, path: RequestPath) -> Bool {
  @parts.size == path.size and every i in 0..path.size { @parts[i].matches(path[i]) }
}

// Whether the path follows this route up to `depth`, where the route has the path's segment as a
// word.
pub fn Template.fixes(self, path: RequestPath, depth: Size) -> Bool {
  require depth < path.size

  depth < @parts.size
    and @parts[depth] is :word(_)
    and every i in 0..=depth { @parts[i].matches(path[i]) }
}

pub fn Template.covers(self, other: Template) -> Bool {
  @parts.size == other.parts.size and every i in 0..@parts.size { @parts[i].covers(other.parts[i]) }
}

// RFC 3986 allows these in a segment. Encoding all the rest keeps a slash inside its segment, stops
// a logged "{id}" from passing for an identifier, and keeps control characters off the terminal.
const unescaped = ascii_set_where(byte => {
  byte.is_letter() or byte.is_digit() or "-._~!$&'()*+,;=:@".has(byte)
})

fn Part.text(self) -> Text {
  match self {
    :word(word) => word.percent_encode(unescaped)
    :identifier(identifier) => "\{{identifier.label}}"
  }
}

pub fn Template.text(self) -> Text { @parts.map(part => "/{part.text()}").join("") }
