// Route templates, such as /users/{number}/posts.
import ./address { RequestPath, Segment }

// Stands for any segment that has something before its ending, as {id}.json does for 7.json. The
// label is only for the reader.
pub data Identifier { label: Text, ending: List<u8> = [] }

pub type Part = word(Segment) | identifier(Identifier)
pub data Template { parts: List<Part> }

pub fn has_ending(segment: [u8], ending: [u8]) -> Bool {
  segment.size > ending.size and segment.ends_with(ending)
}

pub fn Part.matches(self, segment: [u8]) -> Bool {
  match self {
    :word(word) => word == segment
    :identifier(identifier) => has_ending(segment, identifier.ending)
  }
}

// Whether this matches every segment that the other part does.
pub fn Part.covers(self, other: Part) -> Bool {
  match other {
    :word(word) => @matches(word)
    :identifier(theirs) => self is :identifier(ours) and theirs.ending.ends_with(ours.ending)
  }
}

pub fn Template.matches(self, path: RequestPath) -> Bool {
  @parts.size == path.size and every i in 0..path.size { @parts[i].matches(path[i]) }
}

// Whether the path matches this template as far as `depth`, including the segment there.
pub fn Template.matches_through(self, path: RequestPath, depth: Size) -> Bool {
  depth < @parts.size and depth < path.size and every i in 0..=depth { @parts[i].matches(path[i]) }
}

pub fn Template.covers(self, other: Template) -> Bool {
  @parts.size == other.parts.size and every i in 0..@parts.size { @parts[i].covers(other.parts[i]) }
}

// Whatever a covered template matches, so does the one that covers it.
pub proof fn covering_matches(wide: Template, narrow: Template, path: RequestPath) {
  claim if wide.covers(narrow) and narrow.matches(path) { wide.matches(path) }
}

// RFC 3986 allows these in a segment. Encoding all the rest keeps a slash inside its segment, stops
// a logged "{id}" from passing for an identifier, and keeps control characters off the terminal.
const unescaped = ascii_set_where(byte => {
  byte.is_letter() or byte.is_digit() or "-._~!$&'()*+,;=:@".has(byte)
})

fn Part.text(self) -> Text {
  // **A slash inside a segment is never printed as one.**
  claim if self is :word(_) { not result.has('/') }

  match self {
    :word(word) => word.percent_encode(unescaped)
    :identifier(identifier) => "\{{identifier.label}}{identifier.ending.percent_encode(unescaped)}"
  }
}

pub fn Template.text(self) -> Text { @parts.map(part => "/{part.text()}").join("") }
