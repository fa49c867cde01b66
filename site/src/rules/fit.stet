// Fits a blend to the tuning days, by trying every way to share in tens.
import ./blend { Blend }
import ./briefing { Entrant }
import ./contest { Contest, Scope, Trial, squared_miss }
import ./models { Range, model_count }
import ./rulebook { is_best_in_tens, is_fit, is_in_tens }
import ./shares { Shares }

// Returns the fitted blend for each cutoff. They're done together, since each one's tuning days
// include the last one's, and so no day has to be scored twice.
pub fn fitted_blends(
  contest: Contest,
  switches: [Bool; model_count],
  cutoffs: [Size],
) -> List<Blend> {
  require every i in 1..cutoffs.size { cutoffs[i - 1] <= cutoffs[i] }
  claim result.size == cutoffs.size
  claim every i, blend in result { is_fit(contest.year, cutoffs[i], switches, blend) }

  near = best_shares(contest, :near, switches, cutoffs)
  distant = best_shares(contest, :distant, switches, cutoffs)
  List.filled_by(cutoffs.size, i => Blend {
    near: near[i],
    distant: distant[i],
    removes_bias: switches,
  })
}

// `squares` is the sum of the squared misses on the tuning days so far.
data Candidate { shares: Shares, squares: Int }

fn best_shares(
  contest: Contest,
  range: Range,
  switches: [Bool; model_count],
  cutoffs: [Size],
) -> List<Shares> {
  require every i in 1..cutoffs.size { cutoffs[i - 1] <= cutoffs[i] }
  claim result.size == cutoffs.size
  claim every i, shares in result {
    is_best_in_tens(contest.year, cutoffs[i], range, switches, shares)
  }

  var candidates = shares_in_tens().map(shares => Candidate { shares, squares: 0 })
  var winners = List<Shares>(), earlier = -1
  for cutoff in cutoffs {
    fresh = contest.trials.filter(
      trial => tuning(range, cutoff).covers(trial) and not tuning(range, earlier).covers(trial)
    )
    candidates = candidates.map(candidate => candidate.after(fresh, switches))
    winners.push(winner(candidates).shares)
    earlier = cutoff
  }

  winners
}

fn tuning(range: Range, cutoff: Int) -> Scope { Scope { range, period: :tuning(cutoff) } }

// The trials are all of one range, so both ranges can have the candidate's shares.
fn Candidate.after(self, trials: [Trial], switches: [Bool; model_count]) -> Candidate {
  entrant = Entrant.blend(Blend { near: @shares, distant: @shares, removes_bias: switches })
  Candidate {
    shares: @shares,
    squares: @squares + trials.sum(trial => squared_miss(trial, entrant)),
  }
}

fn winner(candidates: [Candidate]) -> Candidate {
  candidates.min_by(candidate => {
    percents = candidate.shares.percents
    (candidate.squares, -percents[0], -percents[1], -percents[2], -percents[3])
  }) else panic("there are no candidates")
}

fn shares_in_tens() -> List<Shares> {
  claim every shares: Shares { result.has(shares) == is_in_tens(shares) }

  var all = List<Shares>()
  for a in 0..=10 {
    for b in 0..=10 - a {
      for c in 0..=10 - a - b {
        for d in 0..=10 - a - b - c {
          all.push(Shares {
            percents: [10 * a, 10 * b, 10 * c, 10 * d, 100 - 10 * (a + b + c + d)],
          })
        }
      }
    }
  }

  all
}
