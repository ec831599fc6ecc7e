test "a word is printed so that it can't be mistaken for anything else" {
  words = ["a/b", "\{id}\x1b é%", "a@b:c", ""]
  template = Template { parts: words.map(word => Part.word(word.bytes)) }
  expect template.text() == "/a%2Fb/%7Bid%7D%1B%20%C3%A9%25/a@b:c/"
}
