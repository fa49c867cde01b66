// What one model is worth to a blend, which is found by trying its slider from end to end.
import ./blend { Blend }
import ./contest { Contest, Scope, Score }
import ./models { Model, Range }
import ./rulebook { is_score_of }
import ./shares { Percent }

const step = 5

pub data Stop { share: Percent, score: Score }

// `stops` goes from a share of 0 to a share of 100, and has `now` among them.
pub data Worth { model: Model, stops: List<Stop>, now: Stop }

// The other models keep the proportions that they have in `start`. `share` is the model's own.
pub fn Worth.new(
  contest: Contest,
  start: Blend,
  range: Range,
  model: Model,
  share: Percent,
) -> Worth {
  claim result.model == model and result.now.share == share and result.stops.has(result.now)
  claim result.stops.first()?.share == 0 and result.stops.last()?.share == 100

  // Each stop has the score that the student would get by moving the slider there.
  claim every stop in result.stops {
    is_score_of(
      contest.year,
      :blend(start.moved(range, model, stop.share)),
      Scope { range },
      stop.score,
    )
  }

  now = stop_at(contest, start, range, model, share)
  var stops: List<Stop> = [now]
  for tried in 0..=100 by step {
    invariant tried == 0 or any stop in stops { stop.share == 0 }

    if tried != share { stops.push(stop_at(contest, start, range, model, tried)) }
  }

  prove any stop in stops { stop.share == 100 }
  stops.sort_by(stop => stop.share)
  prove any stop in stops { stop.share == 0 }
  Worth { model, stops, now }
}

fn stop_at(contest: Contest, start: Blend, range: Range, model: Model, share: Percent) -> Stop {
  claim result.share == share
  claim is_score_of(
    contest.year,
    :blend(start.moved(range, model, share)),
    Scope { range },
    result.score,
  )

  blend = start.moved(range, model, share)
  Stop { share, score: contest.score(:blend(blend), scope: Scope { range }) }
}

pub fn Worth.without(self) -> Score { @stops[0].score }

pub fn Worth.alone(self) -> Score { @stops[@stops.size - 1].score }

// The stop with the lowest error. It's `now` unless another is really better.
pub fn Worth.best(self) -> Stop {
  claim result == @now or @stops.has(result)
  claim result.score.squares <= @now.score.squares
  claim every stop in @stops { result.score.squares <= stop.score.squares }

  var best = @now
  for stop in @stops {
    if stop.score.squares < best.score.squares { best = stop }
  }

  best
}
