// Turns request addresses into paths. Python does the splitting, and since nothing can be proved
// about it, its answers are checked here.
import ./urllib_split { Split, UrllibSplit }

// A decoded segment. It's bytes, because an old service may well not use UTF-8.
pub type Segment = List<u8>

// "/" has one empty segment, and "/a/" has "a" and an empty one.
pub type RequestPath = List<Segment>

pub data WrongSplit {}

// Returns how many segments the address has as it's written, before anything is decoded.
fn written_segment_count(address: [u8]) -> Int {
  slashes = address[..address.find_in_or_end(path_end)].count(byte => byte == '/')

  // The two slashes in "http://" begin no segment, and "http://host" means "http://host/".
  if address.starts_with("/") { slashes } else { max(slashes - 2, 1) }
}

const path_end = ascii_set("?#")

fn is_split_as_written(address: [u8], split: Split) -> Bool {
  if split is :segments(path) { path.size == written_segment_count(address) } else { true }
}

// Returns an answer for each address, in order.
pub fn split_all(addresses: [List<u8>]) -> List<Split> {
  claim if succeeds { result.size == addresses.size }

  // **An encoded slash never splits a segment.**
  claim if succeeds {
    every i in 0..addresses.size { is_split_as_written(addresses[i], result[i]) }
  }

  splits = UrllibSplit.split_all(addresses)
  if splits.size != addresses.size { fail WrongSplit {} }
  for i, address in addresses {
    if not is_split_as_written(address, splits[i]) { fail WrongSplit {} }
  }

  splits
}
