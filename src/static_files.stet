// Recognizes style sheets, scripts, images and fonts by their names.
import ./template { Identifier, has_ending }

const endings: List<Text> = [
  ".css", ".js", ".map", ".png", ".jpg", ".jpeg", ".gif", ".svg", ".ico", ".webp", ".woff",
  ".woff2", ".ttf",
]

// Returns what would stand for the file among its neighbors, as {file}.js does for app.js.
pub fn identifier_for(segment: [u8]) -> Identifier? {
  // **A file keeps the ending that it really has,** from its last dot on.
  claim if result is some(file) {
    segment.cut_last('.') is (stem, some(extension))
      and not stem.is_empty()
      and file.ending == ['.'] + extension
  }

  ending = try endings.first_where(each => has_ending(segment, each))
  Identifier { label: "file", ending: ending.bytes }
}
