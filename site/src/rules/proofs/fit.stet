// Shows that the running totals are the rulebook's, so that the winner is the best in tens.
part of fit

// Whether the candidates are all of the shares in tens, each with its sum on the tuning days.
spec fn are_scored_to(
  cutoff: Int,
  candidates: [Candidate],
  year: Year,
  range: Range,
  switches: [Bool; 5],
) -> Bool {
  (every candidate in candidates {
    is_in_tens(candidate.shares)
      and candidate.squares == tuning_squares(year, cutoff, range, switches, candidate.shares)
  })
    and every shares: Shares {
      if is_in_tens(shares) {
        any candidate in candidates { candidate.shares == shares }
      }
    }
}

proof fn nothing_is_known_at_first(year: Year, range: Range, switches: [Bool; 5], shares: Shares) {
  claim tuning_squares(year, -1, range, switches, shares) == 0
}

proof fn fresh_trials_add_on(
  contest: Contest,
  range: Range,
  switches: [Bool; 5],
  shares: Shares,
  earlier: Int,
  cutoff: Int,
) {
  spec entrant = entrant_with(shares, switches)

  require earlier <= cutoff

  claim tuning_squares(contest.year, cutoff, range, switches, shares)
    == tuning_squares(contest.year, earlier, range, switches, shares)
      + contest.trials
        .filter(trial => is_fresh(trial, range, earlier, cutoff))
        .sum(trial => squared_miss(trial, entrant))

  squares_add_up(contest, entrant, tuning(range, cutoff))
  squares_add_up(contest, entrant, tuning(range, earlier))
  sums_split(contest.trials, entrant, range, earlier, cutoff)
}

proof fn sums_split(trials: [Trial], entrant: Entrant, range: Range, earlier: Int, cutoff: Int) {
  require earlier <= cutoff
  claim trials.sum(trial => if tuning(range, cutoff).covers(trial) {
    squared_miss(trial, entrant)
  } else {
    0
  })
    == trials.sum(trial => if tuning(range, earlier).covers(trial) {
      squared_miss(trial, entrant)
    } else {
      0
    })
      + trials
        .filter(trial => is_fresh(trial, range, earlier, cutoff))
        .sum(trial => squared_miss(trial, entrant))

  if trials.size > 0 {
    sums_split(trials[..trials.size - 1], entrant, range, earlier, cutoff)
  }
}

// Whether `all` has just the shares in tens that come before these numbers of tens.
spec fn has_those_before(all: [Shares], a: Int, b: Int, c: Int, d: Int) -> Bool {
  every shares: Shares {
    first_four = (shares.percents[0], shares.percents[1], shares.percents[2], shares.percents[3])
    all.has(shares) == (is_in_tens(shares) and first_four < (10 * a, 10 * b, 10 * c, 10 * d))
  }
}
