// Counts the requests in logs, by path and method, or else by the reason that a line was rejected.
import ./address { RequestPath, as_written }
import ./log_line { Method, Request, request_in }

pub table Reason | description: Str {
  no_request     | "no request in the line"
  not_an_address | "not an HTTP address"
  broken_escape  | "broken percent escape"
}

// The lines that were rejected for one reason, and where to find the first of them.
pub data Rejected { lines: Int, first_log: Text, first_line_number: Int }

pub data Log { name: Text, requests: Int = 0, rejected: Int = 0 }

pub type Traffic {
  pub readonly logs: List<Log> = [],
  pub readonly requests: Int = 0,
  pub readonly by_path: Map<RequestPath, Int> = Map(),
  pub readonly rejected: Map<Reason, Rejected> = Map(),

  // The accepted requests again, by method and then by their path's position in `by_path`. Paths
  // take most of a run's memory, so each is stored once, however many methods it has.
  pub readonly by_method: Map<Method?, Map<Int, Int>> = Map(),
}
  // **No request is lost.** Each is under one path, or rejected for one reason.
  claim @requests == @by_path.values().sum() + @rejected.values().sum(each => each.lines)

  // And each is counted for one log.
  claim @logs.sum(log => log.requests) == @requests
  claim @logs.sum(log => log.rejected) == @rejected.values().sum(each => each.lines)

  claim every _, by_position in @by_method {
    every position, requests in by_position { 0 <= position < @by_path.size and requests > 0 }
  }

  // So what's claimed of each method's requests leaves out no path.
  claim every path, _ in @by_path {
    any method, _ in @by_method { @has(method, path) }
  }

pub fn Traffic.new() -> Traffic { Traffic {} }

// The lines that are added from now on are this log's.
pub fn Traffic.start_log(edit self, name: Str) { @logs.push(Log { name }) }

// The accepted requests for this path that had this method, or none if they were addresses alone.
pub spec fn Traffic.requests_for(self, method: Method?, path: RequestPath) -> Int {
  opaque
  by_position = @by_method.get(method) else return 0
  position = @by_path.position(path) else return 0
  by_position.get(position) else 0
}

pub spec fn Traffic.has(self, method: Method?, path: RequestPath) -> Bool {
  @requests_for(method, path) > 0
}

// An address alone could have had any method.
pub spec fn Traffic.may_have(self, method: Str, path: RequestPath) -> Bool {
  any logged, _ in @by_method { @has(logged, path) and (logged is none or logged == method) }
}

fn Traffic.accept(edit self, method: Method?, take path: RequestPath) {
  require not @logs.is_empty()
  claim every other: RequestPath {
    (@by_path.get(other) else 0) - ((old @by_path).get(other) else 0)
      == if other == old path { 1 } else { 0 }
  }

  claim every other_method: Method? {
    every other_path: RequestPath {
      @requests_for(other_method, other_path) - (old self).requests_for(other_method, other_path)
        == if other_method == method and other_path == old path { 1 } else { 0 }
    }
  }

  position = @by_path.position_or_insert(path, 0)
  @by_path.value_at(position) += 1
  @by_method.get_or_insert(method, Map()).get_or_insert(position, 0) += 1
  @logs[@logs.size - 1].requests += 1
  @requests += 1

  prove every other_method: Method? {
    every other_path: RequestPath {
      @requests_for(other_method, other_path) - (old self).requests_for(other_method, other_path)
        == if other_method == method and other_path == old path { 1 } else { 0 }
    }
  }

  prove (old self).requests_for(method, old path) >= 0
  prove @has(method, old path) and @by_method.has(method)
  prove every other, _ in old @by_method { @by_method.has(other) }
}

fn Traffic.reject(edit self, reason: Reason, line_number: Int) {
  require not @logs.is_empty()
  claim every method: Method? {
    every path: RequestPath {
      @requests_for(method, path) == (old self).requests_for(method, path)
    }
  }

  edit log = @logs[@logs.size - 1]
  log.requests += 1
  log.rejected += 1

  first = Rejected { lines: 0, first_log: log.name, first_line_number: line_number }
  @rejected.get_or_insert(reason, first).lines += 1
  @requests += 1
}

spec fn leads_to(found: Request, path: RequestPath) -> Bool {
  as_written(found.address) is some(written) and written.decodes_to(path)
}

// If the address is a good one, its decoded path is among those that were counted.
spec fn Traffic.has_seen(self, found: Request) -> Bool {
  if as_written(found.address) is some(written)
      and written.has_plain_host()
      and not written.has_broken_escape() {
    any path, _ in @by_path { written.decodes_to(path) }
  } else {
    true
  }
}

// Whether the line is a request for this path.
spec fn asks_for(line: [u8], path: RequestPath) -> Bool {
  not line.trim().is_empty() and request_in(line) is some(found) and leads_to(found, path)
}

// Python can't reject such an address for its host.
spec fn is_plain(found: Request) -> Bool {
  as_written(found.address) is some(written) and written.has_plain_host()
}

spec fn plainly_asks_for(line: [u8], path: RequestPath) -> Bool {
  asks_for(line, path) and request_in(line) is some(found) and is_plain(found)
}

spec fn has_method(line: [u8], method: Method?) -> Bool {
  request_in(line) is some(found) and found.method == method
}

// Nothing has changed in `logs` but the last one's counts.
spec fn Traffic.is_in_same_log_as(self, earlier: Traffic) -> Bool {
  @logs.size == earlier.logs.size and every at, log in @logs {
    if at == @logs.size - 1 { log.name == earlier.logs[at].name } else { log == earlier.logs[at] }
  }
}

// Counts a run of consecutive lines from the log that was started last.
pub fn Traffic.add_lines(edit self, first_line_number: Int, lines: [List<u8>]) {
  require not @logs.is_empty()

  // Every line that isn't blank is one request.
  claim if succeeds {
    @requests == old @requests + lines.count(line => not line.trim().is_empty())
  }

  // **The path of every good request is seen,** and no path is forgotten or made up.
  claim if succeeds {
    every line in lines {
      if not line.trim().is_empty() and request_in(line) is some(found) { @has_seen(found) }
    }
  }

  claim every path, _ in old @by_path { @by_path.has(path) }
  claim every path, _ in @by_path {
    (old @by_path).has(path)
      or any line in lines { request_in(line) is some(found) and leads_to(found, path) }
  }

  // **A path is counted once for each request for it,** but for any whose odd host Python rejects.
  claim if succeeds {
    every path: RequestPath {
      lines.count(line => plainly_asks_for(line, path))
        <= (@by_path.get(path) else 0) - ((old @by_path).get(path) else 0)
        <= lines.count(line => asks_for(line, path))
    }
  }

  // **And each of those requests is counted under its own method.**
  claim if succeeds {
    every method: Method? {
      every path: RequestPath {
        lines.count(line => has_method(line, method) and plainly_asks_for(line, path))
          <= @requests_for(method, path) - (old self).requests_for(method, path)
          <= lines.count(line => has_method(line, method) and asks_for(line, path))
      }
    }
  }

  // The earlier logs are left alone, so the last one gets all these requests and rejected lines.
  claim @is_in_same_log_as(old self)

  var requests = List<Request>(), line_numbers = List<Int>()
  for at, line in lines {
    invariant @requests + requests.size
      == old @requests + lines[..at].count(each => not each.trim().is_empty())

    invariant every done in lines[..at] {
      if not done.trim().is_empty() and request_in(done) is some(found) { requests.has(found) }
    }

    invariant every found in requests {
      any done in lines { request_in(done) == found }
    }

    invariant every path: RequestPath {
      requests.count(found => leads_to(found, path))
        == lines[..at].count(done => asks_for(done, path))
    }

    invariant every path: RequestPath {
      requests.count(found => leads_to(found, path) and is_plain(found))
        == lines[..at].count(done => plainly_asks_for(done, path))
    }

    invariant every method: Method? {
      every path: RequestPath {
        requests.count(found => found.method == method and leads_to(found, path))
          == lines[..at].count(done => has_method(done, method) and asks_for(done, path))
      }
    }

    invariant every method: Method? {
      every path: RequestPath {
        requests.count(
          found => found.method == method and leads_to(found, path) and is_plain(found)
        ) == lines[..at].count(done => has_method(done, method) and plainly_asks_for(done, path))
      }
    }

    invariant @is_in_same_log_as(old self)

    // This loop only rejects lines. None is accepted until Python has split its address.
    invariant identical(@by_path, old @by_path)

    if line.trim().is_empty() { continue }
    if request_in(line) is some(found) {
      requests.push(found)
      line_numbers.push(first_line_number + at)
    } else {
      @reject(:no_request, first_line_number + at)
    }
  }

  @add_requests(requests, line_numbers)
}

// Has the addresses split, and accepts or rejects each request. Its claims are those of
// `add_lines`.
fn Traffic.add_requests(edit self, requests: [Request], line_numbers: [Int]) {
  require not @logs.is_empty()
  claim if succeeds { @requests == old @requests + requests.size }
  claim if succeeds {
    every found in requests { @has_seen(found) }
  }

  claim every path, _ in old @by_path { @by_path.has(path) }
  claim every path, _ in @by_path {
    (old @by_path).has(path) or any found in requests { leads_to(found, path) }
  }

  claim if succeeds {
    every path: RequestPath {
      requests.count(found => leads_to(found, path) and is_plain(found))
        <= (@by_path.get(path) else 0) - ((old @by_path).get(path) else 0)
        <= requests.count(found => leads_to(found, path))
    }
  }

  claim if succeeds {
    every method: Method? {
      every path: RequestPath {
        requests.count(
          found => found.method == method and leads_to(found, path) and is_plain(found)
        )
          <= @requests_for(method, path) - (old self).requests_for(method, path)
          <= requests.count(found => found.method == method and leads_to(found, path))
      }
    }
  }

  claim @is_in_same_log_as(old self)

  splits = address.split_all(requests.map(request => copy request.address))
  prove every i in 0..requests.size { address.is_answer(requests[i].address, splits[i]) }
  for at, split in take splits {
    invariant @requests == old @requests + at
    invariant every i in 0..at { @has_seen(requests[i]) }
    invariant every path: RequestPath {
      requests[..at].count(found => leads_to(found, path) and is_plain(found))
        <= (@by_path.get(path) else 0) - ((old @by_path).get(path) else 0)
        <= requests[..at].count(found => leads_to(found, path))
    }

    invariant every method: Method? {
      every path: RequestPath {
        requests[..at].count(
          found => found.method == method and leads_to(found, path) and is_plain(found)
        )
          <= @requests_for(method, path) - (old self).requests_for(method, path)
          <= requests[..at].count(found => found.method == method and leads_to(found, path))
      }
    }

    match take split {
      :segments(path) => @accept(requests[at].method, path)
      :not_an_address => @reject(:not_an_address, line_numbers[at])
      :broken_escape => @reject(:broken_escape, line_numbers[at])
    }
  }
}
