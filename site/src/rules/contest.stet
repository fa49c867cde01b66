// The days that everyone is scored on, and the scores. The days are chosen from the year alone,
// before any blend is looked at, so no blend can gain or lose one.
import ./briefing { Briefing, Entrant, briefing_for }
import ./calendar { Season, season_of }
import ./models { Range, longest_lead, range_of }
import ./year { Temperature, Tenths, Year }

// One forecast that every entrant has to make, and the answer.
pub data Trial { day: Size, season: Season, briefing: Briefing, high: Temperature }

// A forecast that was too warm has a positive miss.
pub fn Trial.miss(self, entrant: Entrant) -> Tenths { entrant.forecast(@briefing) - @high }

// A day has a trial at every lead or at none, so that near and distant scores cover the same days.
pub fn trials_on(year: Year, day: Size) -> List<Trial> {
  spec is_complete = year.reading(day) is not none
    and every lead in 1..=longest_lead { briefing_for(year, day, lead) is not none }
  claim result.size == if is_complete { longest_lead } else { 0 }
  claim every i, trial in result {
    trial.day == day
      and trial.high == year.reading(day)?.high
      and trial.briefing == briefing_for(year, day, i + 1)
  }

  reading = year.reading(day) else return []
  var trials = List<Trial>()
  for lead in 1..=longest_lead {
    briefing = briefing_for(year, day, lead) else return []
    trials.push(Trial { day, season: season_of(day), briefing, high: reading.high })
  }

  trials
}

pub type Contest { pub readonly trials: List<Trial> }

pub fn Contest.new(year: Year) -> Contest {
  claim result.trials == range_list(0, year.days.size).flat_map(day => trials_on(year, day))

  var trials = List<Trial>()
  for day in 0..year.days.size { trials.append(trials_on(year, day)) }
  Contest { trials }
}

// A part of the contest. A field that's none leaves nothing out.
pub data Scope { season: Season? = none, range: Range? = none }

pub fn Scope.covers(self, trial: Trial) -> Bool {
  if @season is some(season) and season != trial.season { return false }
  if @range is some(range) and range != range_of(trial.briefing.lead) { return false }
  true
}

pub fn Contest.day_count(self, season: Season? = none) -> Size {
  @trials.count(trial => trial.briefing.lead == 1 and Scope { season }.covers(trial))
}

// `squares` is the sum of the squared misses. It's exact, so rounding never decides a place.
pub data Score { count: Int, squares: Int }

// The root-mean-square error in degrees, which the page calls the error.
pub fn Score.error(self) -> F64 { (F64(@squares) / F64(@count)).sqrt() / 10.0 }

// How much smaller this error is than the other, in percent. It's negative if this one is larger.
pub fn Score.gain_over(self, other: Score) -> F64 { 100.0 * (1.0 - @error() / other.error()) }

fn squared_miss(trial: Trial, entrant: Entrant) -> Int {
  miss = trial.miss(entrant)
  miss * miss
}

pub fn Contest.score(self, entrant: Entrant, scope: Scope = Scope {}) -> Score {
  claim result.count == @trials.count(trial => scope.covers(trial))
  claim result.squares
    == @trials.sum(trial => if scope.covers(trial) { squared_miss(trial, entrant) } else { 0 })

  var count = 0, squares = 0
  for trial in @trials {
    if not scope.covers(trial) { continue }
    count += 1
    squares += squared_miss(trial, entrant)
  }

  Score { count, squares }
}

pub data Standing { place: Int, score: Score }

// Returns a standing for each entrant, in the entrants' order. Equal scores share a place.
pub fn Contest.rank(self, entrants: [Entrant], scope: Scope) -> List<Standing> {
  claim result.size == entrants.size

  // An entrant's score doesn't depend on who else has entered.
  claim every i, standing in result { standing.score == @score(entrants[i], scope: scope) }
  claim every standing in result {
    standing.place == 1 + result.count(other => other.score.squares < standing.score.squares)
  }

  // Nobody is scored on fewer forecasts than anyone else.
  claim every a in result {
    every b in result { a.score.count == b.score.count }
  }

  scores = entrants.map(entrant => @score(entrant, scope: scope))
  scores.map(score => Standing {
    place: 1 + scores.count(other => other.squares < score.squares),
    score,
  })
}
