// What the page should say about a blend, by the plain version of the scoring. From the page's own
// code it takes only the year's raw numbers, the models' names, and what a slider does to the
// shares.
import ./rules/blend { Blend }
import ./rules/calendar { Season }
import ./rules/models { Model, Range }
import ./rules/plain_model {
  Row, blend_squares, days_won_by, persistence_squares, scored_rows, within,
}
import ./rules/shares { Locks, Shares, no_locks }
import ./rules/weather { made_up_year }

pub fn real_rows() -> List<Row> { scored_rows(made_up_year()) }

pub fn blend_of(near: List<Int>, distant: List<Int>, corrected: [Model] = []) -> Blend {
  var removes_bias = [false; 5]
  for model in corrected { removes_bias[Int(model)] = true }
  Blend { near: Shares { percents: near }, distant: Shares { percents: distant }, removes_bias }
}

pub fn alone(model: Model, corrected: [Model] = []) -> Blend {
  percents = Model.all.map(other => if other == model { 100 } else { 0 })
  blend_of(percents, percents, corrected: corrected)
}

pub const average = blend_of([20; 5], [20; 5])

// About the best blend there is. It owes most of its lead to its correction.
pub const tuned = blend_of([20, 0, 42, 28, 10], [40, 0, 3, 37, 20], corrected: [:dynamo])

fn root_mean(squares: Int, count: Int) -> F64 { (F64(squares) / F64(count)).sqrt() / 10.0 }

pub fn error(rows: [Row], blend: Blend) -> F64 { root_mean(blend_squares(rows, blend), rows.size) }

pub fn persistence_error(rows: [Row]) -> F64 { root_mean(persistence_squares(rows), rows.size) }

pub fn gain(rows: [Row], own_error: F64) -> F64 { 100.0 * (1.0 - own_error / error(rows, average)) }

pub fn degrees(number: F64) -> Text { "{number.to_fixed(2)}°" }

pub fn with_sign(number: F64, places: Int) -> Text {
  digits = number.abs().to_fixed(places)
  if digits.to_float() == 0.0 { return digits }
  "{if number < 0.0 { "−" } else { "+" }}{digits}"
}

pub fn by_range(rows: [Row], blend: Blend) -> List<Text> {
  Range.all.map(range => degrees(error(within(rows, range: range), blend)))
}

pub fn by_season(rows: [Row], blend: Blend) -> List<Text> {
  Season.all.map(season => degrees(error(within(rows, season: season), blend)))
}

// The leaderboard's rows, each as its place, name, error and gain.
pub fn leaderboard(rows: [Row], blends: [(Text, Blend)]) -> List<Text> {
  benchmarks: List<(Text, Int)> = [
    ("Plain average", blend_squares(rows, average)),
    ("Tomorrow = today", persistence_squares(rows)),
  ]
  entered = benchmarks + blends.map(((name, blend)) => (name, blend_squares(rows, blend)))
  entered.sorted_by(it => it.1).map(((name, squares)) => {
    own = root_mean(squares, rows.size)
    place = 1 + entered.count(other => other.1 < squares)
    "{place} {name} {own.to_fixed(3)}° {with_sign(gain(rows, own), 1)}%"
  })
}

// The fair test's rows, each as its place, name, two errors with their gains, and days won.
pub fn fair_ranking(tuning: [Row], test: [Row], blends: [(Text, Blend)]) -> List<Text> {
  var entered =
    blends.map(((name, blend)) => { fair_row(tuning, test, name, row => row.blended(blend)) })

  entered.push(fair_row(tuning, test, "Plain average", row => row.blended(average)))
  entered.push(fair_row(tuning, test, "Tomorrow = today", row => row.latest))
  entered.sorted_by(it => it.0).map(it => "{1 + entered.count(other => other.0 < it.0)} {it.1}")
}

// Returns the test days' sum of squares, and the row without its place.
fn fair_row(tuning: [Row], test: [Row], name: Str, forecast: fn(Row) -> Int?) -> (Int, Text) {
  var text: Text = name, squares = 0
  for rows in [tuning, test] {
    squares = rows.sum(row => row.miss(forecast(row)).pow(2))
    own = root_mean(squares, rows.size)
    text.add(" {own.to_fixed(3)}° {with_sign(gain(rows, own), 1)}%")
  }

  (squares, "{text} {days_won_by(test, forecast)}")
}

// Two models' misses in degrees, wherever both ran.
pub fn misses(rows: [Row], blend: Blend, a: Model, b: Model) -> List<(F64, F64)> {
  rows.filter_map(row => {
    some(both_misses(row, try row.value(blend, Int(a)), try row.value(blend, Int(b))))
  })
}

fn both_misses(row: Row, a: Int, b: Int) -> (F64, F64) {
  (F64(row.miss(a)) / 10.0, F64(row.miss(b)) / 10.0)
}

pub fn mean(pairs: [(F64, F64)], term: fn(F64, F64) -> F64) -> F64 {
  var total = 0.0
  for (a, b) in pairs { total += term(a, b) }
  total / F64(pairs.size)
}

fn correlation(pairs: [(F64, F64)]) -> Text {
  (mean_a, mean_b) = (mean(pairs, (a, _) => a), mean(pairs, (_, b) => b))
  centered = pairs.map(((a, b)) => (a - mean_a, b - mean_b))
  spreads = mean(centered, (a, _) => a * a) * mean(centered, (_, b) => b * b)
  with_sign(mean(centered, (a, b) => a * b) / spreads.sqrt(), 2)
}

// The matrix, a row at a time.
pub fn correlations(rows: [Row], blend: Blend) -> Text {
  Model.all
    .flat_map(b => Model.all[..Int(b)].map(a => correlation(misses(rows, blend, a, b))))
    .join(" ")
}

// "Errs like the rest", which goes by the blend's shares and switches and by nothing else.
pub fn likeness(rows: [Row], blend: Blend, range: Range, model: Model) -> Text {
  shares = if range == :near { blend.near } else { blend.distant }
  rest = slid(blend, shares, model, 0, no_locks)
  pairs = within(rows, range: range).filter_map(row => {
    some(both_misses(row, try row.value(blend, Int(model)), row.blended(rest)))
  })

  correlation(pairs)
}

// A row of "Who earns a share" for each model.
pub fn advice(all_rows: [Row], blend: Blend, range: Range, locks: Locks = no_locks) -> List<Text> {
  rows = within(all_rows, range: range)
  shares = if range == :near { blend.near } else { blend.distant }
  unlocked = Model.all.filter(model => not locks.are_on[Int(model)])
  room = unlocked.sum(model => shares.percents[Int(model)])
  Model.all.map(model => {
    var tried: List<Int> = [shares.percents[Int(model)]]
    if unlocked.has(model) and unlocked.size > 1 {
      tried += List.filled_by(21, step => 5 * step).filter(share => share < room) + [room]
    }

    best =
      tried.min_by(share => blend_squares(rows, slid(blend, shares, model, share, locks))) else 0
    errors = [
      slid(blend, shares, model, 100, no_locks),
      slid(blend, shares, model, best, locks),
    ].map(it => degrees(error(rows, it)))
    button: Text = if unlocked.has(model) { "Use {best}%" } else { "Locked" }
    figure = likeness(rows, blend, range, model)
    "{model.label} | {errors[0]} | {figure} | {best}% | {errors[1]} | {button}"
  })
}

// Only one range is scored with this, so both can have the new shares.
fn slid(blend: Blend, shares: Shares, model: Model, share: Int, locks: Locks) -> Blend {
  moved = shares.moved(model, share, locks: locks)
  Blend { near: moved, distant: moved, removes_bias: blend.removes_bias }
}

fn temperature(tenths: Int?) -> Text {
  tenths.map(it => "{with_sign(F64(it) / 10.0, 1).replace("+", "")}°") else "–"
}

fn difference(tenths: Int) -> Text { "{with_sign(F64(tenths) / 10.0, 1)}°" }

// A scored day's reading, the blend's forecast and miss, and "tomorrow = today".
pub fn day_figures(row: Row, blend: Blend) -> Text {
  said = row.blended(blend)
  "{temperature(row.high)} {temperature(said)} {difference(row.miss(said))} {temperature(row.latest)}"
}

// A row of the day's workings for each model.
pub fn workings(row: Row, blend: Blend) -> List<Text> {
  percents = row.percents(blend)
  ran = [0, 1, 2, 3, 4].filter(at => row.forecasts[at] is not none)
  kept = ran.sum(at => percents[at])
  Model.all.map(model => {
    (at, share) = (Int(model), percents[Int(model)])
    if not ran.has(at) { return "{model.label} | Missing | – | – | {share}% | 0.0%" }
    weight = if kept == 0 { 100.0 / F64(ran.size) } else { 100.0 * F64(share) / F64(kept) }
    "{model.label} | {temperature(row.forecasts[at])} | {difference(row.biases[at])} | "
      + "{temperature(row.value(blend, at))} | {share}% | {weight.to_fixed(1)}%"
  })
}
