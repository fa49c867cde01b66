// Which part of the contest the panels are looking at.
import ./rules/blend { Blend }
import ./rules/models { Lead, Range, range_of }

// The models' differences are plainest on distant days, so the page starts there.
pub var lead: Lead = Range.distant.middle_lead
pub live range = range_of(@lead)

pub table Topic | label: Str {
  worth         | "Who earns a share"
  mistakes      | "Shared mistakes"
  seasons       | "Seasons"
  days          | "Day by day"
  leaderboard   | "Leaderboard"
  fair_test     | "Fair test"
}

pub var topic = Topic.worth

pub fn show_topic(wanted: Topic) { @topic = wanted }

// A blend that was just saved, until the leaderboard has turned to its row.
pub var newcomer: Blend? = none

pub fn show_saved(blend: Blend) {
  @topic = :leaderboard
  @newcomer = blend
}

pub fn forget_newcomer() { @newcomer = none }

pub fn show_lead(wanted: Lead) { @lead = wanted }

pub fn show_range(wanted: Range) {
  if wanted != @range { @lead = wanted.middle_lead }
}
