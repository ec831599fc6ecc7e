test "each shape is recognized" {
  expect of(each("7", "007", "123456789012345678901234567890")) == :number
  expect of("2027-01-06") == :date
  expect of("123e4567-E89B-12d3-a456-426614174000") == :uuid
  expect of(each("507f1f77bcf86cd799439011", "0123456789abcdef")) == :hash
  expect of(each("cus_N3fA9xQ2mZ7kLp", "01ARZ3NDEK5TSV4RRFFQ69G5FAV")) == :token
  expect of("ann@shop.example") == :email
  expect of(each("ORD-123", "a1b2c3", "2027-1-006", "0123456789abcde")) == :code
}

test "words that name routes have no shape" {
  word =
    each("", "users", "v2", "v1.2", "oauth2", "base64", "facade", "@me", "getUserProfileV2Extended")
  expect of(word) is none
}

test "only a value with a shape has an extension" {
  expect extension_size(each("1234.pdf", "main.3f2a1b.mp4")) == 4
  expect extension_size(each("ann.lee", "ann123@shop.com", "1.5", "7.", ".pdf", "7.backup")) == 0
}
