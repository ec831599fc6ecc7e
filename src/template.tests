import ./helpers { path }

test "a word is printed so that it can't be mistaken for anything else" {
  template = Template.of_words([copy "a/b".bytes, copy "\{id}\x1b é%".bytes, copy "a@b:c".bytes])
  expect template.text() == "/a%2Fb/%7Bid%7D%1B%20%C3%A9%25/a@b:c"
  expect Template.of_words(path("/")).text() == "/"
}
