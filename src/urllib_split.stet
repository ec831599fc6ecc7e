// Asks Python's urllib.parse for the path segments of request addresses. urllib_split.py answers
// the port. Call it through address.split_all, which checks the answers.

pub type Split = segments(List<List<u8>>) | broken_escape | not_an_address

pub port UrllibSplit {
  // Takes many addresses, since each call has to cross to another process.
  split_all(addresses: [List<u8>]) readonly -> List<Split>
}
