// The fair test, in which everyone is ranked on days that the fitted blend wasn't tuned on.
import ./blend { Blend }
import ./briefing { Entrant }
import ./calendar { Month }
import ./contest { Contest, Period, Scope, Score, Trial }
import ./lineup { Rival, leaderboard_rivals }
import ./ranking { Placing, ranked }
import ./rulebook { entered_as, falls_in, is_ranking, is_score_of, is_scored, wins_on }
import ./shelf { Shelf }

// December would leave nothing to test on.
pub const tuning_months: List<Month> = Month.all.filter(month => month != :december)

pub fn cutoff_after(month: Month) -> Size { month.first + month.length - 1 }

pub table Side | label: Str {
  tuning       | "tuning days"
  neither      | "days for neither"
  test         | "test days"
}

fn side_of(trial: Trial, cutoff: Size) -> Side {
  if Period.tuning(cutoff).covers(trial) { return :tuning }
  if Period.test(cutoff).covers(trial) { :test } else { :neither }
}

pub fn days_on(side: Side, contest: Contest, cutoff: Size) -> List<Size> {
  claim every day: Size {
    is_tuning = falls_in(contest.year, :tuning(cutoff), day)
    is_test = falls_in(contest.year, :test(cutoff), day)
    result.has(day)
      == (is_scored(contest.year, day)
        and (side == :tuning) == is_tuning
        and (side == :test) == is_test)
  }

  Set.of(contest.trials.filter(trial => side_of(trial, cutoff) == side).map(trial => trial.day))
    .keys()
}

pub fn fair_rivals(fitted: Blend, shelf: Shelf, draft: Blend) -> List<Rival> {
  spec listed = leaderboard_rivals(shelf, draft)
  claim result.size == listed.size + 1 and result.has(:fitted(fitted))
  claim every rival in listed { result.has(rival) }

  [Rival.fitted(fitted)] + leaderboard_rivals(shelf, draft)
}

// How one rival did on each side of the cutoff.
pub data Outcome { rival: Rival, tuning: Score, test: Score, days_won: Size }

pub fn Outcome.new(contest: Contest, rival: Rival, cutoff: Size) -> Outcome {
  spec year = contest.year
  claim result.rival == rival

  // The year and the cutoff alone decide the days, so they're the same for every rival.
  claim is_score_of(year, entered_as(rival), Scope { period: :tuning(cutoff) }, result.tuning)
  claim is_score_of(year, entered_as(rival), Scope { period: :test(cutoff) }, result.test)
  claim result.days_won
    == range_list(0, year.days.size).count(day => wins_on(year, entered_as(rival), cutoff, day))

  entrant = rival.entrant()
  Outcome {
    rival,
    tuning: contest.score(entrant, scope: Scope { period: :tuning(cutoff) }),
    test: contest.score(entrant, scope: Scope { period: :test(cutoff) }),
    days_won: days_won(contest, entrant, cutoff),
  }
}

fn days_won(contest: Contest, entrant: Entrant, cutoff: Size) -> Size {
  claim result == range_list(0, contest.year.days.size)
    .count(day => wins_on(contest.year, entrant, cutoff, day))

  scope = Scope { period: :test(cutoff) }
  own = contest.squares_by_day(entrant, scope)
  average = contest.squares_by_day(Rival.average.entrant(), scope)
  prove every day in 0..own.size {
    (own[day] < average[day]) == wins_on(contest.year, entrant, cutoff, day)
  }

  var won = 0
  for day in 0..own.size {
    if own[day] < average[day] { won += 1 }
  }

  won
}

pub fn test_day_placings(outcomes: [Outcome]) -> List<Placing<Outcome>> {
  claim is_permutation(result.map(placing => placing.entry), outcomes) and is_ranking(result)
  claim every placing in result { placing.score == placing.entry.test }

  ranked(outcomes, outcome => outcome.test)
}
