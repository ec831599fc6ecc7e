// Decides which of the values seen at one place in the tree of paths are identifiers.
import ./address { Segment }
import ./shape { Shape }
import ./template { Identifier }

// This many values with a shape are identifiers. Two could be the versions of an API.
const min_shaped_values = 3

// It takes this many plain words to suggest names, such as those of users.
const min_names = 20

// Among names, a word with at least one in this many of their requests is a route of its own.
const busy_share = 10

// Under a documented parameter, words stand out if there are this many shaped values for each.
const shaped_per_stray_word = 3

// What's known about a place, apart from its values.
pub data Place { is_first_segment: Bool = false, is_documented_parameter: Bool = false }

data Value { segment: read Segment, requests: Int, shape: Shape? }

// Takes the requests for each value, and returns the values that are identifiers.
pub fn among(requests_by_value: Map<Segment, Int>, place: Place) -> Map<Segment, Identifier> {
  var shaped = List<Value>(), words = List<Value>()
  for segment, requests in requests_by_value {
    if segment.is_empty() { continue }
    value = Value { segment, requests, shape: shape.of(segment) }
    if value.shape is none { words.push(value) } else { shaped.push(value) }
  }

  // The export in /users/export fits /users/{id}, but among numbers it's likelier a forgotten
  // route.
  are_words_stray = shaped.size >= shaped_per_stray_word * words.size
  names = if place.is_documented_parameter and not are_words_stray {
    words
  } else {
    names_among(words, place)
  }

  chosen = if place.is_documented_parameter
      or shaped.size >= min_shaped_values
      or not names.is_empty() {
    shaped + names
  } else {
    shaped.filter(value => value.shape is some(found) and found.is_conclusive)
  }

  identifier = Identifier { label: label_for(chosen) }
  Map.of(chosen, value => (copy value.segment, identifier))
}

fn names_among(words: [Value], place: Place) -> List<Value> {
  // Scanners try hundreds of first segments, and a forgotten /admin mustn't vanish among them.
  if place.is_first_segment { return [] }

  // A fixed set of routes is called over and over, but more requests keep bringing more names.
  requests = words.sum(word => word.requests)
  if words.size < min_names or words.size * words.size < requests { return [] }

  words.filter(word => word.requests * busy_share < requests)
}

fn label_for(values: [Value]) -> Text {
  if values.any(value => value.shape is none) { return "name" }
  if values.first()?.shape is some(first) and values.all(value => value.shape == first) {
    first.name
  } else {
    "id"
  }
}
