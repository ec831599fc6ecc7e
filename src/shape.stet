// Recognizes the shapes that identifiers tend to have.
import ./static_files

// One value of a conclusive shape is enough, since nobody names a route like that. The other shapes
// are also those of fixed words, such as the 2 in /api/2, or sha256.
pub table Shape | is_conclusive: Bool {
  number        | false
  date          | false
  uuid          | true
  hash          | true
  token         | true
  email         | false
  code          | false
}

const min_random_size = 16    // for a hash or a token
const min_token_switches = 5  // between a letter and a digit
const min_code_digits = 3
const max_extension_size = 5

// Returns none for a plain word.
pub fn of(value: [u8]) -> Shape? {
  // **Any @ with something before it and a dot after it makes an address,** but not of a static
  // file.
  claim (result == :email)
    == (static_files.identifier_for(value) is none and any at in 1..value.size {
      value[at] == '@' and any dot in at + 1..value.size { value[dot] == '.' }
    })

  if value.is_empty() { return none }
  if is_email(value) { return :email }
  if value.all(byte => byte.is_digit()) { return :number }
  if has_groups(value, [4, 2, 2], radix: 10) { return :date }
  if has_groups(value, [8, 4, 4, 4, 12], radix: 16) { return :uuid }
  if value.size >= min_random_size {
    if is_digits(value, radix: 16) { return :hash }
    if letter_digit_switches(value) >= min_token_switches { return :token }
  }

  if value.count(byte => byte.is_digit()) >= min_code_digits { :code } else { none }
}

// Returns the size of the .pdf in 1234.pdf, or 0 unless it follows something that has a shape.
pub fn extension_size(value: [u8]) -> Size {
  (stem, some(extension)) = value.cut_last('.') else return 0
  is_extension = extension.size <= max_extension_size
    and extension.first() is some(first)
    and first.is_letter()
    and extension.all(byte => byte.is_letter() or byte.is_digit())
  if is_extension and of(stem) is not none and of(value) != :email { extension.size + 1 } else { 0 }
}

// An @ at the start is part of a handle, as in @ann@example.org, and logo@2x.png is a picture.
fn is_email(value: [u8]) -> Bool {
  require not value.is_empty()

  (_, some(host)) = value[1..].cut('@') else return false
  host.has('.') and static_files.identifier_for(value) is none
}

type Radix = Int where 10 <= it <= 16

fn is_digits(value: [u8], radix: Radix) -> Bool {
  value.all(byte => byte.to_digit(radix) is not none)
}

// Whether the value is groups of digits of these sizes, with hyphens between them.
fn has_groups(value: [u8], sizes: [Int], radix: Radix) -> Bool {
  if value.size != sizes.sum() + sizes.size - 1 { return false }
  groups = value.split('-').list()
  groups.map(group => Int(group.size)) == sizes and groups.all(group => is_digits(group, radix))
}

fn letter_digit_switches(value: [u8]) -> Int {
  var switches = 0
  for at in 1..value.size {
    (a, b) = (value[at - 1], value[at])
    if (a.is_letter() and b.is_digit()) or (a.is_digit() and b.is_letter()) { switches += 1 }
  }

  switches
}
