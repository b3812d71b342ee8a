// Holds the peaks of some episodes in both of their forms.
//
// A tail is fitted to the peaks as restated at today's load. But restating spreads out values that
// were equal when they were read, so a rule about equal peaks has to look at them as read too.

import ./episodes { Episode }

pub type Peaks {
  pub readonly restated: List<F64>,
  pub readonly as_read: List<F64>,

  // Whether restating changed any. If it didn't, a rule needn't be tried twice.
  pub readonly forms_differ: Bool,
}
  claim @as_read.size == @restated.size
  claim @forms_differ or identical(@as_read, @restated)

pub fn Peaks.new(found: [Episode]) -> Peaks {
  claim identical(result.restated, found.map(episode => episode.peak.value))
  claim identical(result.as_read, found.map(episode => episode.peak_as_read))

  Peaks {
    restated: found.map(episode => episode.peak.value),
    as_read: found.map(episode => episode.peak_as_read),
    forms_differ: found.any(episode => episode.peak_as_read.bits() != episode.peak.value.bits()),
  }
}
