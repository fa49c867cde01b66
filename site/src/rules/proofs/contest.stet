// Shows that the trials add up as the rulebook says, a day at a time.
part of contest

proof fn one_more_day(day: Int, done: [Trial], more: [Trial], year: Year) {
  require day >= 0 and add_up(day, done, year) and are_trials_on(year, day, more)
  claim add_up(day + 1, done + more, year)

  prove every scope: Scope { is_counted_up_to(day + 1, done + more, year, scope) } by {
    counts_go_on(day, done, more, year, scope)
  }

  prove every scope: Scope {
    every entrant: Entrant { is_summed_up_to(day + 1, done + more, year, scope, entrant) }
  } by {
    sums_go_on(day, done, more, year, scope, entrant)
  }
}

spec fn has_each_day_up_to(end: Int, trials: [Trial], year: Year) -> Bool {
  every day in 0..end {
    if is_scored(year, day) {
      any trial in trials { trial.day == day }
    }
  }
}

// Whether `trials` has the right number of forecasts and of days, for the days before `end`.
spec fn is_counted_up_to(end: Int, trials: [Trial], year: Year, scope: Scope) -> Bool {
  days = range_list(0, end).count(day => counts_in(year, scope, day))
  trials.count(trial => scope.covers(trial)) == days * leads_in(scope.range).size
    and trials.count(
      trial => trial.briefing.lead == 1 and Scope { ..scope, range: none }.covers(trial)
    ) == days
}

proof fn counts_go_on(day: Int, done: [Trial], more: [Trial], year: Year, scope: Scope) {
  require day >= 0 and is_counted_up_to(day, done, year, scope) and are_trials_on(year, day, more)
  claim is_counted_up_to(day + 1, done + more, year, scope)

  counts_of_day(day, more, year, scope)
  count_join(done, more, trial => scope.covers(trial))
}

proof fn counts_of_day(day: Int, trials: [Trial], year: Year, scope: Scope) {
  require are_trials_on(year, day, trials)
  claim trials.count(trial => scope.covers(trial))
    == if counts_in(year, scope, day) { leads_in(scope.range).size } else { 0 }
  claim trials.count(
    trial => trial.briefing.lead == 1 and Scope { ..scope, range: none }.covers(trial)
  ) == if counts_in(year, scope, day) { 1 } else { 0 }

  if is_scored(year, day) {
    prove trials == [trials[0], trials[1], trials[2], trials[3], trials[4], trials[5]]
  }
}

// Whether `trials` has the right sum of squared misses for the days before `end`, and for each one.
spec fn is_summed_up_to(
  end: Int,
  trials: [Trial],
  year: Year,
  scope: Scope,
  entrant: Entrant,
) -> Bool {
  trials.sum(trial => if scope.covers(trial) { squared_miss(trial, entrant) } else { 0 })
      == range_list(0, end).sum(day => squares_on(day, year, scope, entrant))
    and every day: Size {
      total_on(day, trials, scope, entrant)
        == if day < end { squares_on(day, year, scope, entrant) } else { 0 }
    }
}

spec fn total_on(day: Int, trials: [Trial], scope: Scope, entrant: Entrant) -> Int {
  trials.sum(trial => if trial.day == day and scope.covers(trial) {
    squared_miss(trial, entrant)
  } else {
    0
  })
}

pub spec fn squares_on(day: Int, year: Year, scope: Scope, entrant: Entrant) -> Int {
  if not counts_in(year, scope, day) { return 0 }
  leads_in(scope.range).sum(lead => squared(year, entrant, day, lead))
}

proof fn sums_go_on(
  day: Int,
  done: [Trial],
  more: [Trial],
  year: Year,
  scope: Scope,
  entrant: Entrant,
) {
  require day >= 0
    and is_summed_up_to(day, done, year, scope, entrant)
    and are_trials_on(year, day, more)
  claim is_summed_up_to(day + 1, done + more, year, scope, entrant)

  sum_of_day(day, more, year, scope, entrant)
  prove every other: Size {
    total_on(other, more, scope, entrant)
      == if other == day { squares_on(day, year, scope, entrant) } else { 0 }
  }
}

proof fn sum_of_day(day: Int, trials: [Trial], year: Year, scope: Scope, entrant: Entrant) {
  require are_trials_on(year, day, trials)
  claim trials.sum(trial => if scope.covers(trial) { squared_miss(trial, entrant) } else { 0 })
    == squares_on(day, year, scope, entrant)

  if counts_in(year, scope, day) {
    prove every i, trial in trials {
      squared_miss(trial, entrant) == squared(year, entrant, day, i + 1)
    } by {
      forecast_is_by_the_book(entrant, trial.briefing, year, day, i + 1)
    }

    sum_of_six(
      trials,
      scope.range,
      trial => if scope.covers(trial) { squared_miss(trial, entrant) } else { 0 },
      lead => squared(year, entrant, day, lead),
    )
  }
}

proof fn sum_of_six(
  trials: [Trial],
  range: Range?,
  of_trial: fn(Trial) -> Int,
  of_lead: fn(Lead) -> Int,
) {
  require trials.size == 6
  require every i, trial in trials {
    of_trial(trial) == if leads_in(range).has(i + 1) { of_lead(i + 1) } else { 0 }
  }

  claim trials.sum(of_trial) == leads_in(range).sum(of_lead)

  prove trials == [trials[0], trials[1], trials[2], trials[3], trials[4], trials[5]]

  near = of_trial(trials[0]) + of_trial(trials[1]) + of_trial(trials[2])
  distant = of_trial(trials[3]) + of_trial(trials[4]) + of_trial(trials[5])
  prove trials.sum(of_trial) == near + distant
  prove near == if range == Range.distant { 0 } else { of_lead(1) + of_lead(2) + of_lead(3) }
  prove distant == if range == Range.near { 0 } else { of_lead(4) + of_lead(5) + of_lead(6) }
  prove leads_in(range).sum(of_lead) == near + distant by { cases range }
}

proof fn totals_are_the_score(contest: Contest, entrant: Entrant, scope: Scope, score: Score) {
  require score.count == contest.trials.count(trial => scope.covers(trial))
  require score.squares == contest.trials.sum(trial => if scope.covers(trial) {
    squared_miss(trial, entrant)
  } else {
    0
  })

  claim is_score_of(contest.year, entrant, scope, score)

  squares_add_up(contest, entrant, scope)
}

pub proof fn squares_add_up(contest: Contest, entrant: Entrant, scope: Scope) {
  spec year = contest.year
  claim contest.trials.sum(trial => if scope.covers(trial) {
    squared_miss(trial, entrant)
  } else {
    0
  })
    == days_scored(year, scope)
      .sum(day => leads_in(scope.range).sum(lead => squared(year, entrant, day, lead)))

  prove is_summed_up_to(year.days.size, contest.trials, year, scope, entrant)
}
