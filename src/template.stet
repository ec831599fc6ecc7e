// Route templates, such as /users/{number}/posts.
import ./address { Segment }

// Stands for any segment that isn't empty. Its label is only for the reader.
pub data Identifier { label: Text }

pub type Part = word(Segment) | identifier(Identifier)
pub data Template { parts: List<Part> }

// RFC 3986 allows these in a segment. Encoding all the rest keeps a slash inside its segment, stops
// a logged "{id}" from passing for an identifier, and keeps control characters off the terminal.
const unescaped = ascii_set_where(byte => {
  byte.is_letter() or byte.is_digit() or "-._~!$&'()*+,;=:@".has(byte)
})

fn Part.text(self) -> Text {
  match self {
    :word(word) => word.percent_encode(unescaped)
    :identifier(identifier) => "\{{identifier.label}}"
  }
}

pub fn Template.text(self) -> Text { @parts.map(part => "/{part.text()}").join("") }
