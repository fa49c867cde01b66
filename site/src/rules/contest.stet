// The days that everyone is scored on, and the scores. The days are chosen from the year alone,
// before any blend is looked at, so no blend can gain or lose one.
import ./briefing { Briefing, Entrant, briefing_for, forecast_is_by_the_book, is_briefing_for }
import ./calendar { Season, season_of }
import ./models { Lead, Range, longest_lead, range_of }
import ./rulebook { counts_in, days_scored, is_score_of, is_scored, leads_in, season_on, squared }
import ./year { Temperature, Tenths, Year }

part proofs/contest

// One forecast that every entrant has to make, and the answer.
pub data Trial { day: Size, season: Season, briefing: Briefing, high: Temperature, days_late: Size }

// A forecast that was too warm has a positive miss.
pub fn Trial.miss(self, entrant: Entrant) -> Tenths { entrant.forecast(@briefing) - @high }

// Whether a trial's season, briefing and answer are those of its day.
spec fn is_trial_in(year: Year, trial: Trial) -> Bool {
  is_scored(year, trial.day)
    and trial.season == season_on(trial.day)
    and trial.high == year.days[trial.day].reading?.high
    and trial.days_late == year.days[trial.day].reading?.days_late
    and is_briefing_for(trial.briefing, year, trial.day, trial.briefing.lead)
}

spec fn are_trials_on(year: Year, day: Int, trials: [Trial]) -> Bool {
  trials.size == if is_scored(year, day) { 6 } else { 0 } and every i, trial in trials {
    trial.day == day and trial.briefing.lead == i + 1 and is_trial_in(year, trial)
  }
}

// A day has a trial at every lead or at none, so that near and distant scores cover the same days.
pub fn trials_on(year: Year, day: Size) -> List<Trial> {
  claim are_trials_on(year, day, result)

  reading = year.reading(day) else return []
  var trials = List<Trial>()
  for lead in 1..=longest_lead {
    briefing = briefing_for(year, day, lead) else return []
    trials.push(Trial {
      day,
      season: season_of(day),
      briefing,
      high: reading.high,
      days_late: reading.days_late,
    })
  }

  trials
}

// Whether the trials of the days before `end` leave out no scored day, and give every entrant the
// rulebook's totals in every scope.
spec fn add_up(end: Int, trials: [Trial], year: Year) -> Bool {
  has_each_day_up_to(end, trials, year) and every scope: Scope {
    is_counted_up_to(end, trials, year, scope)
      and every entrant: Entrant { is_summed_up_to(end, trials, year, scope, entrant) }
  }
}

// Only proofs can read `year`. It lets a score be stated in terms of the raw numbers.
pub type Contest {
  pub readonly trials: List<Trial>,
  year_length: Size,
  pub readonly year: ProofOnly<Year>,
}
  claim @year_length == @year.days.size
  claim every trial in @trials { is_trial_in(@year, trial) }
  claim add_up(@year.days.size, @trials, @year)

pub fn Contest.new(year: Year) -> Contest {
  // The type's claims say what the trials add up to. Only this says that they're in order.
  claim result.trials == range_list(0, year.days.size).flat_map(day => trials_on(year, day))
  claim identical(result.year, year)

  var trials = List<Trial>()
  for day in 0..year.days.size {
    // The totals are right for the days so far, and each day's trials keep them right.
    invariant add_up(day, trials, year)

    more = trials_on(year, day)
    proof one_more_day(day, trials, more, year)
    trials.append(more)
  }

  Contest { trials, year_length: year.days.size, year: proof_only(year) }
}

// A fair test splits the year on the evening of day `cutoff`. Days near that are on neither side.
pub type Period = whole_year | tuning(cutoff: Int) | test(cutoff: Int)

pub fn Period.covers(self, trial: Trial) -> Bool {
  match self {
    :whole_year => true
    :tuning(cutoff) => trial.day + trial.days_late <= cutoff
    :test(cutoff) => trial.day - longest_lead >= cutoff
  }
}

// A part of the contest. A field that's none leaves nothing out.
pub data Scope { season: Season? = none, range: Range? = none, period: Period = :whole_year }

pub fn Scope.covers(self, trial: Trial) -> Bool {
  claim result
    == ((@season is none or @season == trial.season)
      and leads_in(@range).has(trial.briefing.lead)
      and @period.covers(trial))

  if @season is some(season) and season != trial.season { return false }
  if @range is some(range) and range != range_of(trial.briefing.lead) { return false }
  @period.covers(trial)
}

pub fn Contest.day_count(self, season: Season? = none) -> Size {
  claim result == days_scored(@year, Scope { season }).size

  @trials.count(trial => trial.briefing.lead == 1 and Scope { season }.covers(trial))
}

// `squares` is the sum of the squared misses. It's exact, so rounding never decides a place.
pub data Score { count: Int, squares: Int }

// The root-mean-square error in degrees, which the page calls the error.
pub fn Score.error(self) -> F64 { (F64(@squares) / F64(@count)).sqrt() / 10.0 }

// How much smaller this error is than the other, in percent. It's negative if this one is larger.
pub fn Score.gain_over(self, other: Score) -> F64 { 100.0 * (1.0 - @error() / other.error()) }

pub fn squared_miss(trial: Trial, entrant: Entrant) -> Int {
  spec too_warm = entrant.forecast(trial.briefing) - trial.high
  claim never panics
  claim result == too_warm * too_warm

  miss = trial.miss(entrant)
  miss * miss
}

pub fn Contest.score(self, entrant: Entrant, scope: Scope = Scope {}) -> Score {
  claim is_score_of(@year, entrant, scope, result)

  var count = 0, squares = 0
  for trial in @trials {
    if not scope.covers(trial) { continue }
    count += 1
    squares += squared_miss(trial, entrant)
  }

  proof totals_are_the_score(self, entrant, scope, Score { count, squares })
  Score { count, squares }
}

// The sum of the squared misses on each day of the year, which is zero outside the scope.
pub fn Contest.squares_by_day(self, entrant: Entrant, scope: Scope) -> List<Int> {
  claim result.size == @year.days.size
  claim every day, squares in result { squares == squares_on(day, @year, scope, entrant) }

  var sums = List.filled(@year_length, 0)
  for at, trial in @trials {
    invariant every day, sum in sums { sum == total_on(day, @trials[..at], scope, entrant) }

    if scope.covers(trial) { sums[trial.day] += squared_miss(trial, entrant) }
  }

  sums
}
