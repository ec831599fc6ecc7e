// Turns request addresses into paths. Python does the splitting, and since nothing can be proved
// about it, its answers are checked here.
import ./urllib_split { Split, UrllibSplit }

// A decoded segment. It's bytes, because an old service may well not use UTF-8.
pub type Segment = List<u8>

// "/" has one empty segment, and "/a/" has "a" and an empty one.
pub type RequestPath = List<Segment>

pub data WrongSplit {}

// An address before anything is decoded. The path lacks its first slash, and the host may be empty.
pub data Written { host: [u8], path: [u8] }

const space_or_control = ascii_set_where(byte => byte <= ' ' or byte == 0x7f)
const path_end = ascii_set("?#")
const plain_host = ascii_set_where(byte => byte.is_letter() or byte.is_digit() or "-._:".has(byte))

// Returns none unless the address begins with /, or is an http or https URL with a host.
pub fn as_written(address: [u8]) -> Written? {
  if address.find_in(space_or_control) is not none { return none }
  before_query = address[..address.find_in_or_end(path_end)]
  if before_query.strip_prefix("/") is some(path) { return Written { host: [], path } }

  (scheme, some(rest)) = before_query.cut_bytes("://") else return none
  is_http = scheme.equals_no_case_ascii("http") or scheme.equals_no_case_ascii("https")
  (host, path) = rest.cut('/')
  if is_http and names_host(host) { Written { host, path: path else [] } } else { none }
}

// Whether user@host:port has its middle part. The other two are optional.
fn names_host(authority: [u8]) -> Bool {
  host_and_port = authority.cut_last('@').1 else authority
  not host_and_port.is_empty() and not host_and_port.starts_with(":")
}

// Python alone judges any other host, such as [::1], since its versions differ on them.
pub fn Written.has_plain_host(self) -> Bool { @host.skip(0, plain_host) == @host.size }

// Java's servers write this into a link, and then the id of the visitor's session.
const session_marker = ";jsessionid="

// Returns where the session begins in a piece of a path that's still encoded.
pub fn find_session(piece: [u8]) -> Size? {
  claim if result is some(at) {
    at < piece.size and piece[at..].starts_with_no_case_ascii(session_marker)
  }

  claim every at in 0..(result else piece.size) {
    not piece[at..].starts_with_no_case_ascii(session_marker)
  }

  for at, byte in piece {
    if byte == ';' and piece[at..].starts_with_no_case_ascii(session_marker) { return at }
  }

  none
}

// The segment is the decoding of the piece up to its session, which has no broken escape either.
spec fn is_segment_of(piece: [u8], segment: Segment) -> Bool {
  piece.percent_decoded(false) is not none
    and piece[..(find_session(piece) else piece.size)].percent_decoded(false) == some(segment)
}

// The path is cut at its slashes first, and each segment comes from the piece at its place.
pub spec fn Written.decodes_to(self, path: RequestPath) -> Bool {
  pieces = @path.parts('/')
  pieces.size == path.size and every i in 0..path.size { is_segment_of(pieces[i], path[i]) }
}

pub spec fn Written.has_broken_escape(self) -> Bool {
  any piece in @path.parts('/') { piece.percent_decoded(false) is none }
}

fn Written.is_decoded_as(self, path: RequestPath) -> Bool {
  claim result == @decodes_to(path)

  pieces = @path.split('/').list()
  pieces.size == path.size and every i in 0..path.size { is_decoding(pieces[i], path[i]) }
}

// Most pieces have no escape, and need no copy.
fn is_decoding(piece: [u8], segment: Segment) -> Bool {
  claim result == is_segment_of(piece, segment)

  if find_session(piece) is some(at) {
    return piece.percent_decode() is not none and piece[..at].percent_decode() == segment
  }

  if piece.has('%') { piece.percent_decode() == segment } else { piece == segment }
}

fn is_right(address: [u8], split: Split) -> Bool {
  claim result == is_answer(address, split)

  written = as_written(address) else return split is :not_an_address
  match split {
    :segments(path) => written.is_decoded_as(path)
    :broken_escape => written.path.split('/').list().any(piece => piece.percent_decode() is none)
    :not_an_address => not written.has_plain_host()
  }
}

pub spec fn is_answer(address: [u8], split: Split) -> Bool {
  match split {
    :segments(path) => as_written(address) is some(written) and written.decodes_to(path)
    :broken_escape => as_written(address) is some(written) and written.has_broken_escape()
    :not_an_address => not (as_written(address) is some(written) and written.has_plain_host())
  }
}

// Returns an answer for each address, in order.
pub fn split_all(addresses: [List<u8>]) -> List<Split> {
  claim if succeeds { result.size == addresses.size }

  // **An encoded slash never splits a segment,** and no address is rejected without a reason.
  claim if succeeds {
    every i in 0..addresses.size { is_answer(addresses[i], result[i]) }
  }

  splits = UrllibSplit.split_all(addresses)
  if splits.size != addresses.size { fail WrongSplit {} }
  for i, address in addresses {
    if not is_right(address, splits[i]) { fail WrongSplit {} }
  }

  splits
}
