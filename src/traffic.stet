// Counts the requests in logs, by path, method and failure, or else by why a line was rejected.
import ./address { RequestPath, as_written }
import ./log_line { Method, Request, Status, request_in }

pub table Reason | description: Str {
  no_request     | "no request in the line"
  not_an_address | "not an HTTP address"
  broken_escape  | "broken percent escape"
}

// The lines that were rejected for one reason, and where to find the first of them.
pub data Rejected { lines: Int, first_log: Text, first_line_number: Int }

pub data Log { name: Text, requests: Int = 0, rejected: Int = 0 }

// What tells requests for the same path apart. `failure` is the status of a request that failed.
// The report needs no other status, and leaving them out makes fewer groups.
pub data Kind { method: Method?, failure: Status? }

fn Kind.of(request: Request) -> Kind {
  claim result.is_that_of(request)

  has_failed = request.status is some(400..=599)
  Kind { method: request.method, failure: if has_failed { request.status } else { none } }
}

// False if the server answered that it has no such path, or no such method for it.
pub fn Kind.is_recognized(self) -> Bool { @failure is not some(404 | 405 | 410) }

// The accepted requests that have one kind and one path.
pub data Group { kind: read Kind, path: read RequestPath, requests: Int }

// A Set lends a list only as a slice, but a list in a record as itself.
data Stored { path: RequestPath }

// Positions in `kinds` and `paths`.
data GroupKey { kind: Int, path: Int }

pub type Traffic {
  pub readonly logs: List<Log> = [],
  pub readonly requests: Int = 0,
  pub readonly rejected: Map<Reason, Rejected> = Map(),

  // Paths take most of a run's memory, so each is stored once, however many kinds it has.
  kinds: Set<Kind> = Set(),
  paths: Set<Stored> = Set(),
  accepted: Map<GroupKey, Int> = Map(),
}
  // **No request is lost.** Each is in one group, or rejected for one reason.
  claim @requests == @accepted.values().sum() + @rejected.values().sum(each => each.lines)

  // And each is counted for one log.
  claim @logs.sum(log => log.requests) == @requests
  claim @logs.sum(log => log.rejected) == @rejected.values().sum(each => each.lines)

  claim every key, requests in @accepted {
    0 <= key.kind < @kinds.size and 0 <= key.path < @paths.size and requests > 0
  }

pub fn Traffic.new() -> Traffic { Traffic {} }

// The lines that are added from now on are this log's.
pub fn Traffic.start_log(edit self, name: Str) { @logs.push(Log { name }) }

pub spec fn Traffic.times_asked(self, kind: Kind, path: RequestPath) -> Int {
  opaque
  kind_at = @kinds.position(kind) else return 0
  path_at = @paths.position(Stored { path }) else return 0
  @accepted.get(GroupKey { kind: kind_at, path: path_at }) else 0
}

pub fn Traffic.groups(self) -> List<Group> {
  // **Each accepted request is in the group for its kind and its path,** and in no other.
  claim result.sum(group => group.requests) + @rejected.values().sum(each => each.lines)
    == @requests

  claim every group in result {
    group.requests > 0 and group.requests == @times_asked(group.kind, group.path)
  }

  claim every kind: Kind {
    every path: RequestPath {
      if @times_asked(kind, path) > 0 {
        any group in result { group.kind == kind and group.path == path }
      }
    }
  }

  @accepted.map((key, requests) => Group {
    kind: @kinds.key_at(key.kind),
    path: @paths.key_at(key.path).path,
    requests,
  })
}

fn position_or_add<K: Key + Copy>(edit set: Set<K>, key: K) -> Int {
  from key

  if set.position(key) is some(position) { return position }
  set.add(key)
  set.size - 1
}

fn Traffic.accept(edit self, kind: Kind, take path: RequestPath) {
  require not @logs.is_empty()
  claim every other_kind: Kind {
    every other_path: RequestPath {
      @times_asked(other_kind, other_path) - (old self).times_asked(other_kind, other_path)
        == if other_kind == kind and other_path == old path { 1 } else { 0 }
    }
  }

  key = GroupKey {
    kind: position_or_add(edit @kinds, kind),
    path: position_or_add(edit @paths, Stored { path }),
  }

  @accepted.get_or_insert(key, 0) += 1
  @logs[@logs.size - 1].requests += 1
  @requests += 1
}

fn Traffic.reject(edit self, reason: Reason, line_number: Int) {
  require not @logs.is_empty()
  claim every kind: Kind {
    every path: RequestPath {
      @times_asked(kind, path) == (old self).times_asked(kind, path)
    }
  }

  edit log = @logs[@logs.size - 1]
  log.requests += 1
  log.rejected += 1

  first = Rejected { lines: 0, first_log: log.name, first_line_number: line_number }
  @rejected.get_or_insert(reason, first).lines += 1
  @requests += 1
}

spec fn leads_to(request: Request, path: RequestPath) -> Bool {
  as_written(request.address) is some(written) and written.decodes_to(path)
}

// Whether the line is a request for this path.
spec fn asks_for(line: [u8], path: RequestPath) -> Bool {
  not line.trim().is_empty() and request_in(line) is some(request) and leads_to(request, path)
}

// Python can't reject such an address for its host.
spec fn is_plain(request: Request) -> Bool {
  as_written(request.address) is some(written) and written.has_plain_host()
}

spec fn plainly_asks_for(line: [u8], path: RequestPath) -> Bool {
  asks_for(line, path) and request_in(line) is some(request) and is_plain(request)
}

spec fn Kind.is_that_of(self, request: Request) -> Bool {
  @method == request.method
    and if request.status is some(status) and status >= 400 {
      @failure == status
    } else {
      @failure is none
    }
}

spec fn has_kind(line: [u8], kind: Kind) -> Bool {
  request_in(line) is some(request) and kind.is_that_of(request)
}

// Nothing has changed in `logs` but the last one's counts.
spec fn Traffic.is_in_same_log_as(self, earlier: Traffic) -> Bool {
  @logs.size == earlier.logs.size and every at, log in @logs {
    if at == @logs.size - 1 { log.name == earlier.logs[at].name } else { log == earlier.logs[at] }
  }
}

// Counts a run of consecutive lines from the log that was started last.
pub fn Traffic.add_lines(edit self, first_line_number: Int, lines: [List<u8>]) {
  require not @logs.is_empty()

  // Every line that isn't blank is one request.
  claim if succeeds {
    @requests == old @requests + lines.count(line => not line.trim().is_empty())
  }

  // **Each request is counted once, under its own path, method and failure,** but for any whose odd
  // host Python rejects. So no path is forgotten or made up.
  claim if succeeds {
    every kind: Kind {
      every path: RequestPath {
        lines.count(line => has_kind(line, kind) and plainly_asks_for(line, path))
          <= @times_asked(kind, path) - (old self).times_asked(kind, path)
          <= lines.count(line => has_kind(line, kind) and asks_for(line, path))
      }
    }
  }

  claim if fails {
    every kind: Kind {
      every path: RequestPath {
        @times_asked(kind, path) == (old self).times_asked(kind, path)
      }
    }
  }

  // The earlier logs are left alone, so the last one gets all these requests and rejected lines.
  claim @is_in_same_log_as(old self)

  var requests = List<Request>(), line_numbers = List<Int>()
  for at, line in lines {
    invariant @requests + requests.size
      == old @requests + lines[..at].count(each => not each.trim().is_empty())

    invariant every kind: Kind {
      every path: RequestPath {
        requests.count(request => kind.is_that_of(request) and leads_to(request, path))
          == lines[..at].count(done => has_kind(done, kind) and asks_for(done, path))
      }
    }

    invariant every kind: Kind {
      every path: RequestPath {
        requests.count(
          request => kind.is_that_of(request) and leads_to(request, path) and is_plain(request)
        ) == lines[..at].count(done => has_kind(done, kind) and plainly_asks_for(done, path))
      }
    }

    invariant @is_in_same_log_as(old self)

    // This loop only rejects lines. None is accepted until Python has split its address.
    invariant identical(@accepted, old @accepted)

    if line.trim().is_empty() { continue }
    if request_in(line) is some(request) {
      requests.push(request)
      line_numbers.push(first_line_number + at)
    } else {
      @reject(:no_request, first_line_number + at)
    }
  }

  @add_requests(requests, line_numbers)
}

// Has the addresses split, and accepts or rejects each request. Its claims are those of
// `add_lines`.
fn Traffic.add_requests(edit self, requests: [Request], line_numbers: [Int]) {
  require not @logs.is_empty()
  claim if succeeds { @requests == old @requests + requests.size }
  claim if succeeds {
    every kind: Kind {
      every path: RequestPath {
        requests.count(
          request => kind.is_that_of(request) and leads_to(request, path) and is_plain(request)
        )
          <= @times_asked(kind, path) - (old self).times_asked(kind, path)
          <= requests.count(request => kind.is_that_of(request) and leads_to(request, path))
      }
    }
  }

  claim @is_in_same_log_as(old self)

  splits = address.split_all(requests.map(request => copy request.address))
  prove every i in 0..requests.size { address.is_answer(requests[i].address, splits[i]) }
  for at, split in take splits {
    invariant @requests == old @requests + at
    invariant every kind: Kind {
      every path: RequestPath {
        requests[..at].count(
          request => kind.is_that_of(request) and leads_to(request, path) and is_plain(request)
        )
          <= @times_asked(kind, path) - (old self).times_asked(kind, path)
          <= requests[..at].count(request => kind.is_that_of(request) and leads_to(request, path))
      }
    }

    match take split {
      :segments(path) => @accept(Kind.of(requests[at]), path)
      :not_an_address => @reject(:not_an_address, line_numbers[at])
      :broken_escape => @reject(:broken_escape, line_numbers[at])
    }
  }
}
