// The year at one lead, a day at a time, including the days that aren't scored.
import ./bias { window_days }
import ./blend { Blend }
import ./briefing { Briefing, Entrant, briefing_for, is_briefing_for }
import ./contest { Contest }
import ./models { Lead, Model, longest_lead }
import ./rulebook { arrived, can_be_forecast }
import ./year { Temperature, Tenths, Year }

pub data Entry { day: Size, high: Temperature?, briefing: Briefing?, is_scored: Bool }

pub fn diary(year: Year, contest: Contest, lead: Lead) -> List<Entry> {
  claim result.size == year.days.size
  claim every day, entry in result {
    entry.day == day
      and entry.high == year.days[day].reading?.high
      and (entry.briefing is not none) == can_be_forecast(year, day, lead)
      and if entry.briefing is some(briefing) { is_briefing_for(briefing, year, day, lead) }
  }

  claim every day, entry in result { entry.is_scored == rulebook.is_scored(contest.year, day) }

  scored = Set.of(contest.trials.map(trial => trial.day))
  List.filled_by(year.days.size, day => Entry {
    day,
    high: year.reading(day)?.high,
    briefing: briefing_for(year, day, lead),
    is_scored: scored.has(day),
  })
}

pub fn Entry.forecast(self, blend: Blend) -> Tenths? {
  Entrant.blend(blend).forecast(try @briefing)
}

pub fn Entry.value(self, model: Model, blend: Blend) -> Tenths? {
  (try @briefing).panel.value(model, blend)
}

// This is none on a day that isn't scored.
pub fn Entry.miss(self, blend: Blend) -> Tenths? {
  if @is_scored { (try @forecast(blend)) - (try @high) } else { none }
}

pub type Exclusion = no_reading | too_early | no_model

// Why this day isn't scored, or none if it is.
pub fn Entry.exclusion(self, year: Year) -> Exclusion? {
  if @is_scored { return none }
  if @high is none { return :no_reading }
  for lead in 1..=longest_lead {
    if Model.all.all(model => year.forecast(@day, lead, model) is none) { return :no_model }
  }

  :too_early
}

// Where a day's reading stood on the evening that a forecast was issued.
pub table Evidence | label: Str {
  arrived          | "had arrived"
  late             | "still on the way"
  lost             | "lost"
  future           | "yet to happen"
}

// Covers the days from the start of the bias's window to the day that's forecast.
pub fn evidence_for(year: Year, day: Size, lead: Lead) -> List<(Int, Evidence)> {
  spec start = max(0, day - lead - 27)
  claim result.size == day - start + 1
  claim every n, (at, kind) in result {
    at == start + n and (kind == :arrived) == (arrived(year, at, day - lead) is not none)
  }

  issued = Int(day) - lead
  first = max(0, issued - window_days + 1)
  List.filled_by(day - first + 1, n => (first + n, evidence_of(year, first + n, issued)))
}

fn evidence_of(year: Year, day: Int, issued: Int) -> Evidence {
  claim (result == :arrived) == (arrived(year, day, issued) is not none)

  if day > issued { return :future }
  if year.known_high(day, issued) is not none { return :arrived }
  if year.reading(day) is none { :lost } else { :late }
}

// The first day after `day` that's wanted, going on from the start of the year after its end.
pub fn next_day(entries: [Entry], day: Size, is_wanted: fn(Entry) -> Bool) -> Size? {
  (entries[day + 1..].first_where(is_wanted) else try entries.first_where(is_wanted)).day
}

pub fn Entry.lacks_a_model(self) -> Bool {
  @briefing is some(briefing) and Model.all.any(model => not briefing.panel.has(model))
}
