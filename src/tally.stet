// The number of some requests, and how they were answered.
import ./log_line { Status }

// `statuses` has each different one, and none if some request had no status.
pub data Tally { requests: Int = 0, statuses: List<Status?> = [] }

pub fn Tally.add(edit self, requests: Int, statuses: [Status?]) {
  @requests += requests
  for status in statuses { @statuses.push_unique(status) }
}

// Returns the statuses, lowest first, if there were requests and all of them failed.
pub fn Tally.only_failures(self) -> List<Status>? {
  if @statuses.is_empty() or not @statuses.all(is_failure) { return none }
  @statuses.filter_map(status => status).sorted()
}

fn is_failure(status: Status?) -> Bool { status is some(code) and code >= 400 }
