import ./helpers { names }

// Returns the values that stay words, and the label of the rest. Each mention is one request.
fn judged(values: [Text], place: Place = Place {}) -> (List<Text>, Text?) {
  var requests = Map<Segment, Requests>()
  for value in values {
    requests.get_or_insert(value.bytes, Requests {}).add(1, is_recognized: true)
  }

  identifiers = among(requests, place)
  words =
    requests.keys().filter(value => not identifiers.has(value)).map(value => value.utf8_lossy())
  (words, identifiers.values().first().map(identifier => identifier.label))
}

const a_uuid = "123e4567-e89b-12d3-a456-426614174000"

test "three numbers are identifiers, and two may be versions" {
  expect judged(["1", "2", "search", "3"]) == (["search"], "number")
  expect judged(["1", "2", "2", "1"]) == (["1", "2"], none)
}

test "one value of a conclusive shape is enough" {
  expect judged([a_uuid, "2", "new"]) == (["2", "new"], "uuid")
}

// Returns a different value of the shape for each digit, and how many README.md says that it takes.
fn sample(kind: Shape, digit: Int) -> (Text, Int) {
  match kind {
    :uuid => ("123e4567-e89b-12d3-a456-42661417400{digit}", 1)
    :hash => ("0123456789abcde{digit}", 1)
    :token => ("cus_N3fA9xQ2mZ7kL{digit}", 1)
    :number => ("{digit}", 3)
    :date => ("2027-01-1{digit}", 3)
    :email => ("ann{digit}@shop.example", 3)
    :code => ("ORD-12{digit}", 3)
  }
}

test "each shape takes just as many values as README.md says" {
  (kind, count) = (each(Shape.all), each(1..=3))
  values = List.filled_by(count, digit => sample(kind, digit).0)
  place = Place { is_first_segment: each(false, true) }
  if count >= sample(kind, 0).1 {
    expect judged(values, place) == ([], kind.name)
  } else {
    expect judged(values, place) == (values, none)
  }
}

test "three shaped values are identifiers on their own only if they share an extension" {
  expect judged(["1.pdf", "2.pdf", "3.csv", "4"]) == (["1.pdf", "2.pdf", "3.csv", "4"], none)
}

test "identifiers of different shapes share one label" {
  expect judged([a_uuid, "2", "ORD-123"]) == ([], "id")
}

test "twenty words are names, and take a stray number with them" {
  expect judged(names(19)) == (names(19), none)
  expect judged(names(20) + ["7"]) == ([], "name")
}

test "words that are called over and over are routes" {
  called = List.filled(20, names(20)).join([])
  expect judged(called) == ([], "name")
  expect judged(called + names(1)) == (names(20), none)
}

test "a busy word stands out from names" {
  expect judged(names(27) + ["all", "all", "all"]) == (["all"], "name")
  expect judged(names(28) + ["all", "all", "all"]) == ([], "name")
}

test "first segments aren't names, however many there are" {
  expect judged(names(500), Place { is_first_segment: true }) == (names(500), none)
}

test "an empty segment is never an identifier" { expect judged(names(30) + [""]) == ([""], "name") }

test "a documented parameter needs no variety" {
  place = Place { is_first_segment: each(false, true), parameter_endings: [[]] }
  expect judged(["7"], place) == ([], "number")
  expect judged(["ann"], place) == ([], "name")
  expect judged(["1", "2", "ann", ""], place) == ([""], "name")
}

test "a word stands out from a documented parameter's numbers" {
  expect judged(["1", "2", "3", "export"], Place { parameter_endings: [[]] })
    == (["export"], "number")
}

test "it takes three shaped values for each stray word" {
  (numbers, words) = (List.filled_by(6, n => "{n}"), names(2))
  place = Place { parameter_endings: [[]] }
  expect judged(numbers + words, place) == (words, "number")
  expect judged(numbers[1..] + words, place) == ([], "name")
}

test "twenty stray words are names after all, except in the first segment" {
  values = List.filled_by(60, n => "{n}") + names(20)
  expect judged(values, Place { parameter_endings: [[]] }) == ([], "name")
  expect judged(values, Place { is_first_segment: true, parameter_endings: [[]] })
    == (names(20), "number")
}

test "a documented parameter is no evidence for values that lack its ending" {
  place = Place { parameter_endings: [".json".bytes] }
  expect judged(["7", "8.xml", "ann", ".json", "bo.json"], place)
    == (["7", "8.xml", "ann", ".json"], "name")
}

table Extension | text: Str {
  bare          | ""
  json          | ".json"
  xml           | ".xml"
  png           | ".png"
}

type Extensions = List<Extension> where not it.is_empty()
type NumberCount = Int where 0 <= it <= 75
type WordCount = Int where 0 <= it <= 25

// Gives the values these extensions, in turn.
fn extended(values: [Text], extensions: Extensions) -> List<Text> {
  List.filled_by(values.size, at => values[at] + extensions[at % extensions.size].text)
}

test "extensions never change which words are names, and numbers beside names are identifiers" (
  number_count: NumberCount,
  word_count: WordCount,
  number_extensions: Extensions,
  word_extensions: Extensions,
  is_first_segment: Bool,
) {
  (bare_numbers, bare_words) = (List.filled_by(number_count, n => "{n}"), names(word_count))
  numbers = extended(bare_numbers, number_extensions)
  words = extended(bare_words, word_extensions)
  for place in [Place { is_first_segment }, Place { is_first_segment, parameter_endings: [[]] }] {
    (bare_kept, _) = judged(bare_numbers + bare_words, place)
    (kept, _) = judged(numbers + words, place)
    expect words.map(word => kept.has(word)) == bare_words.map(word => bare_kept.has(word))
    if words.any(word => not kept.has(word)) { expect numbers.all(number => not kept.has(number)) }
  }
}

test "a label comes from the values that are left, once the recognized words are spared" {
  var requests = Map<Segment, Requests>()
  for value in List.filled_by(60, n => "{n}") + names(19) {
    requests[value.bytes] = Requests { all: 1, recognized: 1 }
  }

  // This twentieth word would make names of the others, and is too busy to be one itself.
  requests["wp-admin".bytes] = Requests { all: 9, recognized: 0 }
  expect among(requests, Place { parameter_endings: [[]] }).values()
    == List.filled(60, Identifier { label: "number" })
}
