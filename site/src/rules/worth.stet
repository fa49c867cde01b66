// What one model is worth to a blend, which is found by trying its slider from end to end.
import ./blend { Blend }
import ./contest { Contest, Scope, Score }
import ./models { Model, Range }
import ./rulebook { is_score_of }
import ./shares { Locks, Percent, no_locks }

const step = 5

pub data Stop { share: Percent, score: Score }

// `stops` goes as far each way as the locks let the slider go, and has `now` among them. `alone` is
// the score with all of the share, whether or not the slider can get there.
pub data Worth { model: Model, stops: List<Stop>, now: Stop, alone: Score }

// The other models keep the proportions that they have in `start`. `share` is the model's own.
pub fn Worth.new(
  contest: Contest,
  start: Blend,
  range: Range,
  model: Model,
  share: Percent,
  locks: Locks,
) -> Worth {
  spec lowest = start.shares(range).reached(model, 0, locks)
  spec highest = start.shares(range).reached(model, 100, locks)
  claim result.model == model and result.stops.has(result.now)
  claim result.now.share == start.shares(range).reached(model, share, locks)
  claim result.stops.first()?.share == lowest and result.stops.last()?.share == highest
  claim is_score_of(
    contest.year,
    :blend(start.moved(range, model, 100)),
    Scope { range },
    result.alone,
  )

  // Each stop has the score that the student would get by moving the slider there.
  claim every stop in result.stops {
    lowest <= stop.share <= highest
      and is_score_of(
        contest.year,
        :blend(start.moved(range, model, stop.share, locks: locks)),
        Scope { range },
        stop.score,
      )
  }

  shares = start.shares(range)
  now = stop_at(contest, start, range, model, shares.reached(model, share, locks), locks)
  var stops: List<Stop> = [now]
  for tried in 0..=100 by step {
    invariant tried == 0 or any stop in stops { stop.share == lowest }

    reached = shares.reached(model, tried, locks)
    if stops.all(stop => stop.share != reached) {
      stops.push(stop_at(contest, start, range, model, reached, locks))
    }
  }

  prove any stop in stops { stop.share == highest }
  stops.sort_by(stop => stop.share)
  prove any stop in stops { stop.share == lowest }
  prove every stop in stops { lowest <= stop.share <= highest }
  alone = stop_at(contest, start, range, model, 100, no_locks)
  Worth { model, stops, now, alone: alone.score }
}

fn stop_at(
  contest: Contest,
  start: Blend,
  range: Range,
  model: Model,
  share: Percent,
  locks: Locks,
) -> Stop {
  claim result.share == share
  claim is_score_of(
    contest.year,
    :blend(start.moved(range, model, share, locks: locks)),
    Scope { range },
    result.score,
  )

  blend = start.moved(range, model, share, locks: locks)
  Stop { share, score: contest.score(:blend(blend), scope: Scope { range }) }
}

// Whether the locks leave the slider nowhere to go.
pub fn Worth.is_held(self) -> Bool { @stops.size == 1 }

// The score with a share of 0, unless the slider is held.
pub fn Worth.without(self) -> Score { @stops[0].score }

// The score at the largest share that the slider can reach.
pub fn Worth.far_end(self) -> Score { @stops[@stops.size - 1].score }

// The stop with the lowest error. It's `now` unless another is really better.
pub fn Worth.best(self) -> Stop {
  claim result == @now or @stops.has(result)
  claim result.score.squares <= @now.score.squares
  claim every stop in @stops { result.score.squares <= stop.score.squares }

  var best = @now
  for stop in @stops {
    if stop.score.squares < best.score.squares { best = stop }
  }

  best
}
