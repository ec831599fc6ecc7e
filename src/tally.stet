// The number of some requests, and how they were answered.
import ./log_line { Status }

// `statuses` has each different status of those that failed, and none if some request didn't fail.
pub data Tally { requests: Int = 0, statuses: List<Status?> = [] }

pub fn Tally.add(edit self, requests: Int, statuses: [Status?]) {
  claim @requests == old @requests + requests
  claim every status: Status? {
    @statuses.has(status) == ((old @statuses).has(status) or statuses.has(status))
  }

  @requests += requests
  for status in statuses { @statuses.push_unique(status) }
}

// Whether there were requests, and all of them failed.
pub fn Tally.has_only_failed(self) -> Bool { not @statuses.is_empty() and not @statuses.has(none) }
