test "each of the thirteen endings makes a file of whatever is before it" {
  for extension in "css js map png jpg jpeg gif svg ico webp woff woff2 ttf".words() {
    ending = ".{extension}"
    for stem in ["a", "vendor.min", "site.css", ".", "a/b"] {
      expect identifier_for(stem + ending) == Identifier { label: "file", ending: ending.bytes }
    }

    expect identifier_for(ending) is none
    expect identifier_for("a{extension}") is none
    expect identifier_for("a{ending}x") is none
    expect identifier_for("a{ending.upper_ascii()}") is none
  }
}

test "only the thirteen endings make a static file" {
  expect identifier_for(each("", ".", "a", "a.", "a.json", "a.html", "a.js.gz", "a.woff3")) is none
}
