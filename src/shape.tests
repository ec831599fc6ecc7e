test "each shape is recognized" {
  expect of(each("7", "007", "123456789012345678901234567890")) == :number
  expect of("2027-01-06") == :date
  expect of("123e4567-E89B-12d3-a456-426614174000") == :uuid
  expect of(each("507f1f77bcf86cd799439011", "0123456789abcdef")) == :hash
  expect of(each("cus_N3fA9xQ2mZ7kLp", "01ARZ3NDEK5TSV4RRFFQ69G5FAV")) == :token
  expect of(each("ann@shop.example", "@ann@shop.example", "@@.", "ann@2x.PNG")) == :email
  expect of(each("ORD-123", "a1b2c3", "2027-1-006", "0123456789abcde")) == :code
}

test "words that name routes have no shape" {
  word =
    each("", "users", "v2", "v1.2", "oauth2", "base64", "facade", "@me", "getUserProfileV2Extended")
  expect of(word) is none
}

test "only a value with a shape has an extension" {
  expect extension_size(each("1234.pdf", "main.3f2a1b.mp4", "ann@shop.example.png")) == 4
  expect extension_size(each("ann.lee", "ann123@shop.com", "1.5", "7.", ".pdf", "7.backup")) == 0
}

test "a token has at least 16 bytes, and five switches between letters and digits" {
  expect of(each("x1x1x1----------", "1x1x1xzzzzzzzzzz", "zzzzzzzzzzx1x1x1")) == :token
  expect of("x1x1xzzzzzzzzzzz") is none   // four switches
  expect of("x1x1x1-zzzzzzzz") == :code   // 15 bytes
  expect of("x-1-x-1-x-1-x-1-") == :code  // no letter is beside a digit
}

test "a near miss doesn't have the shape" {
  expect of(each("2027-01-0a", "2027/01/06", "202-701-06", "-123", "12.5")) == :code
  expect of("aaaaaaaa-aaaa-aaaa-aaaa-aaaaaaaaaaaa") == :uuid
  word = each(
    "aaaaaaaa-aaaa-aaaa-aaaa-aaaaaaaaaaag",
    "aaaaaaa-aaaaa-aaaa-aaaa-aaaaaaaaaaaa",
    "aaaaaaaaaaaaaaag",
    "aaaaaaaaaaaaaaa",
    "ann@shop",
    "@shop.example",
    "ann.lee@shop",
    "logo@2x.png",
  )
  expect of(word) is none
}

test "an extension is a letter and up to four more letters or digits" {
  expect extension_size("7.c") == 2
  expect extension_size("7.xhtml") == 6
  expect extension_size(each("7.7z", "7.a-b")) == 0
}
