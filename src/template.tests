test "a word is printed so that it can't be mistaken for anything else" {
  words = ["a/b", "\{id}\x1b é%", "a@b:c", ""]
  template = Template { parts: words.map(word => Part.word(word.bytes)) }
  expect template.text() == "/a%2Fb/%7Bid%7D%1B%20%C3%A9%25/a@b:c/"
}

test "an identifier's ending is encoded as a word is" {
  part = Part.identifier(Identifier { label: "id", ending: "/x\x1b}%:y".bytes })
  expect Template { parts: [part] }.text() == `/{id}%2Fx%1B%7D%25:y`
}

test "only visible ASCII is printed, whatever was logged" (word: Segment, ending: List<u8>) {
  template = Template { parts: [:word(word), :identifier(Identifier { label: "id", ending })] }
  expect template.text().bytes.all(byte => byte is '!'..='~')
}
