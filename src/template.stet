// Route templates, such as /users/{number}/posts.
import ./address { RequestPath, Segment }

// Stands for any segment that has something before its ending, as {id}.json does for 7.json. The
// label is only for the reader.
pub data Identifier { label: Label, ending: List<u8> = [] }

// A label is printed as it is, so it mustn't end its segment or its braces.
pub type Label = Text where not it.has('/') and not it.has('}')

pub type Part = word(Segment) | identifier(Identifier)
pub data Template { parts: List<Part> }

pub fn has_ending(segment: [u8], ending: [u8]) -> Bool {
  segment.size > ending.size and segment.ends_with(ending)
}

pub fn Part.matches(self, segment: [u8]) -> Bool {
  claim if self is :word(word) { result == (segment == word) }
  claim if self is :identifier(identifier) {
    result == any stem_size in 1..=segment.size { segment[stem_size..] == identifier.ending }
  }

  match self {
    :word(word) => word == segment
    :identifier(identifier) => has_ending(segment, identifier.ending)
  }
}

// Whether this matches every segment that the other part does.
pub fn Part.covers(self, other: Part) -> Bool {
  match other {
    :word(word) => @matches(word)
    :identifier(theirs) => self is :identifier(ours) and theirs.ending.ends_with(ours.ending)
  }
}

pub fn Template.matches(self, path: RequestPath) -> Bool {
  @parts.size == path.size and every i in 0..path.size { @parts[i].matches(path[i]) }
}

// Whether the path matches this template as far as `depth`, including the segment there.
pub fn Template.matches_through(self, path: RequestPath, depth: Size) -> Bool {
  depth < @parts.size and depth < path.size and every i in 0..=depth { @parts[i].matches(path[i]) }
}

pub fn Template.covers(self, other: Template) -> Bool {
  @parts.size == other.parts.size and every i in 0..@parts.size { @parts[i].covers(other.parts[i]) }
}

// This lemma and the next back the promise that **a request calls each route that it fits, unless
// it also fits a narrower one.** The claims say "narrower" by `covers`, and these two, which
// nothing needs to call, show that `covers` means what it should.
//
// Whatever a covered template matches, so does the one that covers it.
pub proof fn covering_matches(wide: Template, narrow: Template, path: RequestPath) {
  claim if wide.covers(narrow) and narrow.matches(path) { wide.matches(path) }
}

// A part that doesn't cover another misses a segment that the other matches, so no narrower segment
// is overlooked. Two stems are tried, since a word or a longer ending may happen to match one.
pub proof fn uncovered_part_is_missed(wide: Part, narrow: Part) {
  claim if not wide.covers(narrow) {
    match narrow {
      :word(word) => narrow.matches(word) and not wide.matches(word)
      :identifier(identifier) => if identifier.ending.size < Size.max_items() {
        not wide.matches(['a'] + identifier.ending) or not wide.matches(['b'] + identifier.ending)
      } else {
        true  // No segment is long enough to have this ending.
      }
    }
  }
}

// RFC 3986 allows these in a segment. Encoding all the rest keeps a slash inside its segment, stops
// a logged "{id}" from passing for an identifier, and keeps control characters off the terminal.
const unescaped = ascii_set_where(byte => {
  byte.is_letter() or byte.is_digit() or "-._~!$&'()*+,;=:@".has(byte)
})

const unescaped_but_colon = ascii_set_where(byte => unescaped.has(byte) and byte != ':')

// Whether a reader gets the part back from the text: a word by decoding it, and an identifier from
// the label in braces and the decoded rest. A word has no brace and doesn't begin with a colon, so
// it can't pass for {id} or :id.
spec fn Part.is_spelled(self, text: [u8]) -> Bool {
  match self {
    :word(word) =>
      not text.has('{') and text.first() != some(':') and text.percent_decoded(false) == some(word)
    :identifier(identifier) => {
      head = ['{'] + identifier.label.bytes + ['}']
      head.is_prefix_of(text)
        and text[head.size..].percent_decoded(false) == some(identifier.ending)
    }
  }
}

fn Part.text(self) -> Text {
  claim not result.has('/')
  claim @is_spelled(result)

  match self {
    :word(word) if word.starts_with(":") => word.percent_encode(unescaped_but_colon)
    :word(word) => word.percent_encode(unescaped)
    :identifier(identifier) => "\{{identifier.label}}{identifier.ending.percent_encode(unescaped)}"
  }
}

pub fn Template.text(self) -> Text {
  // **An encoded slash never splits a printed segment.** Cutting at the slashes gives the parts.
  claim result.parts('/').size == @parts.size + 1 and result.parts('/')[0].is_empty()
  claim every i, part in @parts { part.is_spelled(result.parts('/')[i + 1]) }

  var text = ""
  for part in @parts { text += "/{part.text()}" }

  text
}
