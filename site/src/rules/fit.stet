// Fits a blend to the tuning days, by trying every way to share in tens.
import ./blend { Blend }
import ./briefing { Entrant }
import ./contest { Contest, Scope, Trial, squared_miss, squares_add_up }
import ./models { Range, model_count }
import ./rulebook { is_best_in_tens, is_fit, is_in_tens, tuning_squares }
import ./shares { Shares }
import ./year { Year }

part proofs/fit

// Returns the fitted blend for each cutoff. They're done together, since each one's tuning days
// include the last one's, and so no day has to be scored twice.
pub fn fitted_blends(
  contest: Contest,
  switches: [Bool; model_count],
  cutoffs: [Size],
) -> List<Blend> {
  require every i in 1..cutoffs.size { cutoffs[i - 1] <= cutoffs[i] }
  claim result.size == cutoffs.size
  claim every i, blend in result { is_fit(contest.year, cutoffs[i], switches, blend) }

  near = best_shares(contest, :near, switches, cutoffs)
  distant = best_shares(contest, :distant, switches, cutoffs)
  List.filled_by(cutoffs.size, i => Blend {
    near: near[i],
    distant: distant[i],
    removes_bias: switches,
  })
}

// `squares` is the sum of the squared misses on the tuning days so far.
data Candidate { shares: Shares, squares: Int }

fn best_shares(
  contest: Contest,
  range: Range,
  switches: [Bool; model_count],
  cutoffs: [Size],
) -> List<Shares> {
  require every i in 1..cutoffs.size { cutoffs[i - 1] <= cutoffs[i] }
  claim result.size == cutoffs.size
  claim every i, shares in result {
    is_best_in_tens(contest.year, cutoffs[i], range, switches, shares)
  }

  var candidates = shares_in_tens().map(shares => Candidate { shares, squares: 0 })
  var winners = List<Shares>(), earlier = -1
  prove every shares: Shares {
    tuning_squares(contest.year, -1, range, switches, shares) == 0
  } by {
    nothing_is_known_at_first(contest.year, range, switches, shares)
  }

  for at, cutoff in cutoffs {
    invariant earlier == if at == 0 { -1 } else { cutoffs[at - 1] }
    invariant are_scored_to(earlier, candidates, contest.year, range, switches)
    invariant every i, shares in winners {
      is_best_in_tens(contest.year, cutoffs[i], range, switches, shares)
    }

    fresh = contest.trials.filter(trial => is_fresh(trial, range, earlier, cutoff))
    prove every candidate in candidates {
      entrant = entrant_with(candidate.shares, switches)
      candidate.squares + fresh.sum(trial => squared_miss(trial, entrant))
        == tuning_squares(contest.year, cutoff, range, switches, candidate.shares)
    } by {
      fresh_trials_add_on(contest, range, switches, candidate.shares, earlier, cutoff)
    }

    candidates = candidates.map(candidate => candidate.after(fresh, switches))
    prove are_scored_to(cutoff, candidates, contest.year, range, switches)
    winners.push(winner(candidates).shares)
    earlier = cutoff
  }

  winners
}

fn tuning(range: Range, cutoff: Int) -> Scope { Scope { range, period: :tuning(cutoff) } }

// Whether moving the cutoff on from `earlier` adds this trial to those for tuning.
fn is_fresh(trial: Trial, range: Range, earlier: Int, cutoff: Int) -> Bool {
  tuning(range, cutoff).covers(trial) and not tuning(range, earlier).covers(trial)
}

// Only one range is scored at a time, so both can have the shares.
fn entrant_with(shares: Shares, switches: [Bool; model_count]) -> Entrant {
  :blend(Blend { near: shares, distant: shares, removes_bias: switches })
}

fn Candidate.after(self, trials: [Trial], switches: [Bool; model_count]) -> Candidate {
  entrant = entrant_with(@shares, switches)
  Candidate {
    shares: @shares,
    squares: @squares + trials.sum(trial => squared_miss(trial, entrant)),
  }
}

fn winner(candidates: [Candidate]) -> Candidate {
  candidates.min_by(candidate => {
    percents = candidate.shares.percents
    (candidate.squares, -percents[0], -percents[1], -percents[2], -percents[3])
  }) else panic("there are no candidates")
}

fn shares_in_tens() -> List<Shares> {
  claim every shares: Shares { result.has(shares) == is_in_tens(shares) }

  var all = List<Shares>()
  for a in 0..=10 {
    invariant has_those_before(all, a, 0, 0, 0)

    for b in 0..=10 - a {
      invariant has_those_before(all, a, b, 0, 0)

      for c in 0..=10 - a - b {
        invariant has_those_before(all, a, b, c, 0)

        for d in 0..=10 - a - b - c {
          invariant has_those_before(all, a, b, c, d)

          all.push(Shares {
            percents: [10 * a, 10 * b, 10 * c, 10 * d, 100 - 10 * (a + b + c + d)],
          })
        }
      }
    }
  }

  all
}
