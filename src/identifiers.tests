import ./helpers { names }

// Returns the values that stay words, and the label of the rest. Each mention is one request.
fn judged(values: [Text], place: Place = Place {}) -> (List<Text>, Text?) {
  var requests = Map<Segment, Int>()
  for value in values { requests.increment(value.bytes) }
  found = among(requests, place)
  words = requests.keys().filter(value => not found.has(value)).map(value => value.utf8_lossy())
  (words, found.values().first().map(identifier => identifier.label))
}

const a_uuid = "123e4567-e89b-12d3-a456-426614174000"

test "three numbers are identifiers, and two may be versions" {
  expect judged(["1", "2", "search", "3"]) == (["search"], "number")
  expect judged(["1", "2", "2", "1"]) == (["1", "2"], none)
}

test "one value of a conclusive shape is enough" {
  expect judged([a_uuid, "2", "new"]) == (["2", "new"], "uuid")
}

test "identifiers of different shapes share one label" {
  expect judged([a_uuid, "2", "ORD-123"]) == ([], "id")
}

test "twenty words are names, and take a stray number with them" {
  expect judged(names(19)) == (names(19), none)
  expect judged(names(20) + ["7"]) == ([], "name")
}

test "words that are called over and over are routes" {
  called = List.filled(20, names(20)).join([])
  expect judged(called) == ([], "name")
  expect judged(called + names(1)) == (names(20), none)
}

test "a busy word stands out from names" {
  expect judged(names(27) + ["all", "all", "all"]) == (["all"], "name")
  expect judged(names(28) + ["all", "all", "all"]) == ([], "name")
}

test "first segments aren't names, however many there are" {
  expect judged(names(500), Place { is_first_segment: true }) == (names(500), none)
}

test "an empty segment is never an identifier" { expect judged(names(30) + [""]) == ([""], "name") }

test "a documented parameter needs no variety" {
  place = Place { is_first_segment: each(false, true), parameter_endings: [[]] }
  expect judged(["7"], place) == ([], "number")
  expect judged(["ann"], place) == ([], "name")
  expect judged(["1", "2", "ann", ""], place) == ([""], "name")
}

test "a word stands out from a documented parameter's numbers" {
  expect judged(["1", "2", "3", "export"], Place { parameter_endings: [[]] })
    == (["export"], "number")
}
