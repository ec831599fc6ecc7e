// The number of some requests, and how they were answered.
import ./log_line { Status }

// `statuses` has each different status of those that failed, and none if some request didn't fail.
pub data Tally { requests: Int = 0, statuses: List<Status?> = [] }

pub fn Tally.add(edit self, requests: Int, statuses: [Status?]) {
  @requests += requests
  for status in statuses { @statuses.push_unique(status) }
}

// Returns the statuses, lowest first, if there were requests and all of them failed.
pub fn Tally.only_failures(self) -> List<Status>? {
  if @statuses.is_empty() or @statuses.has(none) { return none }
  @statuses.filter_map(status => status).sorted()
}
