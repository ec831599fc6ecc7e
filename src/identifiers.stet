// Decides which of the values seen at one place in the tree of paths are identifiers.
import ./address { Segment }
import ./shape { Shape }
import ./template { Identifier, has_ending }

// This many values with a shape are identifiers. Two could be the versions of an API.
const min_shaped_values = 3

// It takes this many plain words to suggest names, such as those of users.
const min_names = 20

// Among names, a word with at least one in this many of their requests is a route of its own.
const busy_share = 10

// Under a documented parameter, words stand out if there are this many shaped values for each.
const shaped_per_stray_word = 3

// What's known about a place, apart from its values.
pub data Place {
  is_first_segment: Bool = false,
  parameter_endings: List<List<u8>> = [],  // one for each documented parameter, and usually empty
}

// Returns the longest of the parameters' endings that the segment has, which may be empty.
fn Place.documented_ending(self, segment: Segment) -> [u8] {
  var size = 0
  for ending in @parameter_endings {
    if has_ending(segment, ending) { size = max(size, ending.size) }
  }

  segment.last_items(size)
}

// The requests for a value. The server recognized those that it didn't answer with 404, 405 or 410.
pub data Requests { all: Int = 0, recognized: Int = 0 }

pub fn Requests.add(edit self, count: Int, is_recognized: Bool) {
  @all += count
  if is_recognized { @recognized += count }
}

// The shape is that of the stem, which is the segment without its ending.
data Value { segment: read Segment, requests: Requests, stem_size: Size, shape: Shape? }

// An ending is what a documented parameter has after it, or a file's extension. The longer wins.
fn Value.new(segment: Segment, requests: Requests, documented_ending_size: Size) -> Value {
  stem_size = segment.size - max(documented_ending_size, shape.extension_size(segment))
  Value { segment, requests, stem_size, shape: shape.of(segment[..stem_size]) }
}

fn Value.ending(self) -> [u8] { @segment[@stem_size..] }

// Takes the requests for each value, and returns the values that are identifiers.
pub fn among(requests_by_value: Map<Segment, Requests>, place: Place) -> Map<Segment, Identifier> {
  // Only a documented ending sets values apart, so export.csv stands beside 1 and 2.json.
  var by_documented_ending = Map<List<u8>, List<Value>>()
  for segment, requests in requests_by_value {
    if segment.is_empty() { continue }
    documented = place.documented_ending(segment)
    value = Value(segment, requests, documented.size)
    by_documented_ending.get_or_insert(documented, []).push(value)
  }

  var identifiers = Map<Segment, Identifier>()
  for documented, values in by_documented_ending {
    peers = Peers {
      values,
      is_first_segment: place.is_first_segment,
      is_parameter: place.parameter_endings.has(documented),
    }

    for ending, alike in peers.identifiers().group_by(value => copy value.ending()) {
      identifier = Identifier { label: label_for(alike), ending }
      for value in alike { identifiers[value.segment] = identifier }
    }
  }

  identifiers
}

// Values that are judged together, since no documented ending sets them apart from each other.
data Peers {
  values: [Value],
  is_first_segment: Bool,
  is_parameter: Bool,  // whether they fit a documented parameter
}

fn Peers.identifiers(self) -> List<Value> {
  shaped = @values.filter(value => value.shape is not none)
  names = @names()
  if @is_parameter or not names.is_empty() { return shaped + names }

  // With nothing else to go by, only values that share an extension are evidence for each other.
  var count_by_ending = Map<List<u8>, Int>()
  for value in shaped { count_by_ending.increment(value.ending()) }
  shaped.filter(value => {
    count_by_ending[value.ending()] >= min_shaped_values or value.shape?.is_conclusive == true
  })
}

fn Peers.names(self) -> List<Value> {
  spec recognized_words =
    @values.count(value => value.requests.recognized > 0 and value.shape is none)
  spec recognized_shaped =
    @values.count(value => value.requests.recognized > 0 and value.shape is not none)

  // **No 404, 405 or 410 makes a name of a word that's stray among the other requests.** Twenty
  // stray words may be names by themselves.
  claim if @is_parameter and recognized_shaped >= 3 * recognized_words and recognized_words < 20 {
    every name in result { name.requests.recognized <= 0 }
  }

  by_all = @judge_words(requests => requests.all)
  var names = @values.filter(value => value.shape is none and by_all.is_name(value.requests.all))
  if not @is_parameter { return names }

  // A scanner's guesses fit the route here, so they aren't misses, but they mustn't hide a word.
  by_recognized = @judge_words(requests => requests.recognized)
  names.retain(
    name => name.requests.recognized == 0 or by_recognized.is_name(name.requests.recognized)
  )
  names
}

// Which of the plain words are names.
type Verdict = all_words | no_words | quiet_words(total_requests: Int)

fn Verdict.is_name(self, word_requests: Int) -> Bool {
  match self {
    :all_words => true
    :no_words => false
    :quiet_words(total_requests) => word_requests * busy_share < total_requests
  }
}

// Judges the plain words as if the requests that `counted` picks were the only ones.
fn Peers.judge_words(self, counted: fn(Requests) -> Int) -> Verdict {
  words = @values.count(value => counted(value.requests) > 0 and value.shape is none)
  shaped = @values.count(value => counted(value.requests) > 0 and value.shape is not none)

  // /users/export fits /users/{id}, but among numbers it's likelier to be a forgotten route.
  are_words_stray = shaped >= shaped_per_stray_word * words
  if @is_parameter and not are_words_stray { return :all_words }

  // Scanners try hundreds of first segments, and a forgotten /admin mustn't vanish among them.
  if @is_first_segment { return :no_words }

  // A fixed set of routes is called over and over, but more requests keep bringing more names.
  requests = @values.sum(value => if value.shape is none { counted(value.requests) } else { 0 })
  if words < min_names or words * words < requests { :no_words } else { :quiet_words(requests) }
}

fn label_for(values: [Value]) -> Text {
  if values.any(value => value.shape is none) { return "name" }
  if values.first()?.shape is some(first) and values.all(value => value.shape == first) {
    first.name
  } else {
    "id"
  }
}
