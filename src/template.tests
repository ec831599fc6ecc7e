test "a word is printed so that it can't be mistaken for anything else" {
  words = ["a/b", "\{id}\x1b é%", "a@b:c", ""]
  template = Template { parts: words.map(word => Part.word(word.bytes)) }
  expect template.text() == "/a%2Fb/%7Bid%7D%1B%20%C3%A9%25/a@b:c/"
}

test "an identifier's ending is encoded as a word is" {
  part = Part.identifier(Identifier { label: "id", ending: "/x\x1b}%:y".bytes })
  expect Template { parts: [part] }.text() == `/{id}%2Fx%1B%7D%25:y`
}

test "only visible ASCII is printed, whatever was logged" (word: Segment, ending: List<u8>) {
  template = Template { parts: [:word(word), :identifier(Identifier { label: "id", ending })] }
  expect template.text().bytes.all(byte => byte is '!'..='~')
}

// Every text of up to this many bytes, each of which is a or b.
fn short_texts(max_size: Size) -> List<Segment> {
  var texts: List<Segment> = [[]]
  for _ in 0..max_size {
    texts = [Segment()] + texts.flat_map(text => [concat([text, "a"]), concat([text, "b"])])
  }

  texts
}

test "a part covers another just when it matches all that the other does" {
  parts = short_texts(2)
    .flat_map(text => [Part.word(text), Part.identifier(Identifier { label: "id", ending: text })])
  segments = short_texts(3)
  for wide in parts {
    for narrow in parts {
      matched = segments.filter(segment => narrow.matches(segment))
      expect wide.covers(narrow) == matched.all(segment => wide.matches(segment))
    }
  }
}
