// Decides which of the values seen at one place in the tree of paths are identifiers.
import ./address { Segment }
import ./shape { Shape }
import ./template { Identifier, has_ending }

// This many values with a shape are identifiers. Two could be the versions of an API.
const min_shaped_values = 3

// It takes this many plain words to suggest names, such as those of users.
const min_names = 20

// Among names, a word with at least one in this many of their requests is a route of its own.
const busy_share = 10

// Under a documented parameter, words stand out if there are this many shaped values for each.
const shaped_per_stray_word = 3

// What's known about a place, apart from its values.
pub data Place {
  is_first_segment: Bool = false,
  parameter_endings: List<List<u8>> = [],  // one for each documented parameter, and usually empty
}

// The shape is that of the segment without its ending.
data Value { segment: read Segment, requests: Int, shape: Shape? }

// Takes the requests for each value, and returns the values that are identifiers.
pub fn among(requests_by_value: Map<Segment, Int>, place: Place) -> Map<Segment, Identifier> {
  var by_ending = Map<List<u8>, List<Value>>()
  for segment, requests in requests_by_value {
    if segment.is_empty() { continue }
    stem_size = segment.size - ending_size(segment, place)
    value = Value { segment, requests, shape: shape.of(segment[..stem_size]) }
    by_ending.get_or_insert(segment[stem_size..], []).push(value)
  }

  var found = Map<Segment, Identifier>()
  for ending, values in by_ending {
    is_parameter = place.parameter_endings.any(documented => ending.ends_with(documented))
    chosen = choose(values, place, is_parameter)
    identifier = Identifier { label: label_for(chosen), ending }
    for value in chosen { found[value.segment] = identifier }
  }

  found
}

// An ending is what a documented parameter has after it, or a file's extension. The longest wins.
fn ending_size(segment: [u8], place: Place) -> Size {
  var size = shape.extension_size(segment)
  for ending in place.parameter_endings {
    if has_ending(segment, ending) { size = max(size, ending.size) }
  }

  size
}

// Returns the identifiers among values that have the same ending.
fn choose(values: [Value], place: Place, is_parameter: Bool) -> List<Value> {
  shaped = values.filter(value => value.shape is not none)
  words = values.filter(value => value.shape is none)

  // /users/export fits /users/{id}, but among numbers it's likelier to be a forgotten route.
  are_words_stray = shaped.size >= shaped_per_stray_word * words.size
  if is_parameter and not are_words_stray { return shaped + words }

  names = names_among(words, place)
  if is_parameter or shaped.size >= min_shaped_values or not names.is_empty() {
    return shaped + names
  }

  shaped.filter(value => value.shape is some(found) and found.is_conclusive)
}

fn names_among(take words: List<Value>, place: Place) -> List<Value> {
  // Scanners try hundreds of first segments, and a forgotten /admin mustn't vanish among them.
  if place.is_first_segment { return [] }

  // A fixed set of routes is called over and over, but more requests keep bringing more names.
  requests = words.sum(word => word.requests)
  if words.size < min_names or words.size * words.size < requests { return [] }

  words.retain(word => word.requests * busy_share < requests)
  words
}

fn label_for(values: [Value]) -> Text {
  if values.any(value => value.shape is none) { return "name" }
  if values.first()?.shape is some(first) and values.all(value => value.shape == first) {
    first.name
  } else {
    "id"
  }
}
