// How the page writes its numbers.
import ../rules/contest { Score }
import ../rules/year { Tenths }

pub fn error_text(score: Score) -> Text { degrees_text(score.error()) }

pub fn degrees_text(error: F64) -> Text { "{error.to_fixed(2)}°" }

// A ranking shows one more digit, since its errors can be very close.
pub fn fine_degrees_text(error: F64) -> Text { "{error.to_fixed(3)}°" }

pub fn temperature_text(given: Tenths?) -> Text {
  tenths = given else return "–"
  "{(F64(tenths) / 10.0).to_fixed(1).replace("-", "−")}°"
}

pub fn difference_text(given: Tenths?) -> Text {
  tenths = given else return "–"
  "{signed(F64(tenths) / 10.0, 1)}°"
}

pub fn gain_text(score: Score, average: Score) -> Text {
  if score.squares == average.squares { return "Level with the average" }
  side = if score.squares < average.squares { "better" } else { "worse" }
  "{score.gain_over(average).abs().to_fixed(1)}% {side} than the average"
}

pub fn percent_text(gain: F64) -> Text { "{signed(gain, 1)}%" }

pub fn correlation_text(correlation: F64) -> Text { signed(correlation, 2) }

// Writes a plus or a true minus, unless the number shows as zero.
fn signed(number: F64, places: Int) -> Text {
  digits = number.abs().to_fixed(places)
  if digits == (0.0).to_fixed(places) {
    digits
  } else if number > 0.0 {
    "+{digits}"
  } else {
    "−{digits}"
  }
}

expect [0.256, -0.256, -0.004].map(correlation_text) == ["+0.26", "−0.26", "0.00"]
