// The year at one lead, a day at a time, including the days that aren't scored.
import ./blend { Blend }
import ./briefing { Briefing, Entrant, briefing_for }
import ./contest { Contest }
import ./models { Lead, Model }
import ./year { Temperature, Tenths, Year }

pub data Entry { day: Size, high: Temperature?, briefing: Briefing?, is_scored: Bool }

pub fn diary(year: Year, contest: Contest, lead: Lead) -> List<Entry> {
  scored = Set.of(contest.trials.map(trial => trial.day))
  List.filled_by(year.days.size, day => Entry {
    day,
    high: year.reading(day)?.high,
    briefing: briefing_for(year, day, lead),
    is_scored: scored.has(day),
  })
}

pub fn Entry.forecast(self, blend: Blend) -> Tenths? {
  Entrant.blend(blend).forecast(try @briefing)
}

pub fn Entry.value(self, model: Model, blend: Blend) -> Tenths? {
  (try @briefing).panel.value(model, blend)
}

// This is none on a day that isn't scored.
pub fn Entry.miss(self, blend: Blend) -> Tenths? {
  if @is_scored { (try @forecast(blend)) - (try @high) } else { none }
}
