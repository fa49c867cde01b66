// The figures that are checked twice. figures.tests works out each one by the plain version, from
// the year's raw numbers, and the page tests read it off the page. A figure that a page test writes
// out for itself is checked only there.

pub const scored_days = 347

// How someone does over the whole year. A ranking shows `fine_error`, and the rest show `error`.
pub data Result { error: Text, fine_error: Text, gain: Text }

// Its row of the leaderboard, as `driving.standings` reads that.
pub fn Result.row(self, place: Int, name: Str) -> Text { "{place} {name} {@fine_error} {@gain}" }

// A gain such as "+1.4%", as a badge or a hint puts it.
pub fn in_words(gain: Str) -> Text {
  side = if gain.starts_with("+") { "better" } else { "worse" }
  "{gain.replace("+", "").replace("−", "")} {side} than the average"
}

pub const average = Result { error: "1.47°", fine_error: "1.472°", gain: "0.0%" }
pub const persistence = Result { error: "3.93°", fine_error: "3.932°", gain: "−167.1%" }
pub const atlas = Result { error: "1.71°", fine_error: "1.705°", gain: "−15.8%" }
pub const cirrus = Result { error: "2.17°", fine_error: "2.172°", gain: "−47.5%" }

pub const dynamo_error = "2.52°"
pub const corrected_dynamo_error = "1.70°"
pub const model_errors: List<Text> = [atlas.error, "2.23°", cirrus.error, dynamo_error, "3.27°"]

// This is the blend that `driving.add_elder` puts on the sliders.
pub const odd_couple = Result { error: "1.45°", fine_error: "1.451°", gain: "+1.4%" }
pub const odd_couple_near = "1.15°"
pub const odd_couple_distant = "1.70°"

// These are `plain_page.tuned`, with its correction and without.
pub const tuned = Result { error: "1.28°", fine_error: "1.281°", gain: "+13.0%" }
pub const uncorrected = Result { error: "1.43°", fine_error: "1.430°", gain: "+2.9%" }

pub const last_goal_gain = "+12.8%"

// The leaderboard, with the odd couple saved.

pub const with_one_saved: List<Text> = [
  odd_couple.row(1, "Odd couple"),
  average.row(2, "Plain average"),
  persistence.row(3, "Tomorrow = today"),
]

pub const near_winter_standings: List<Text> = [
  "1 Plain average 1.242° 0.0%",
  "2 Odd couple 1.416° −14.0%",
  "3 Tomorrow = today 3.877° −212.2%",
]

// Seasons, from winter to autumn, with the odd couple on the sliders.

pub const season_days: List<Int> = [84, 90, 91, 82]
pub const season_errors: List<Text> = ["1.80°", "1.43°", "1.21°", "1.31°"]
pub const near_season_errors: List<Text> = ["1.42°", "1.06°", "0.99°", "1.10°"]
pub const distant_season_errors: List<Text> = ["2.11°", "1.72°", "1.40°", "1.50°"]
pub const winter_gain = "−10.3%"
pub const autumn_gain = "+9.7%"
pub const summer_errors = "{season_errors[2]} 1.40° 1.40° 1.42° 2.31° 2.68° 3.24° 3.32°"

// The first digits of the length of the blend's bar in winter, in percent.
pub const winter_bar = "41.7"

// Who earns a share, with Atlas alone on the sliders.

pub data Advice { model: Text, alone: Text, likeness: Text, share: Int, error: Text }

fn advice(model: Str, alone: Str, likeness: Str, share: Int, error: Str) -> Advice {
  Advice { model, alone, likeness, share, error }
}

pub fn Advice.row(self) -> Text {
  "{@model} | {@alone} | {@likeness} | {@share}% | {@error} | Use {@share}%"
}

pub const atlas_distant = "2.03°"
pub const distant_elder = advice("Elder", "3.64°", "−0.10", 25, odd_couple_distant)
pub const distant_dynamo = advice("Dynamo", "2.74°", "+0.41", 25, "1.90°")

pub const distant_advice: List<Advice> = [
  advice("Atlas", atlas_distant, "+0.64", 40, "1.71°"),
  advice("Boreal", "2.58°", "+0.90", 0, atlas_distant),
  advice("Cirrus", "2.86°", "+0.57", 10, "2.01°"),
  distant_dynamo,
  distant_elder,
]

pub const near_cirrus = advice("Cirrus", "1.13°", "+0.59", 65, "1.09°")
pub const near_elder = advice("Elder", "2.85°", "−0.08", 20, odd_couple_near)

// How far down the chart Elder's distant curve is at 0%, 25% and 100%, when it has 25%.
pub const elder_curve: List<Text> = ["-43.88", "66.16", "-581.02"]

// "Errs like the rest" on near days, once Elder or Boreal has all of the share.
pub const lone_elder_likeness = "−0.06"
pub const lone_boreal_likenesses: List<Text> = ["+0.89", "+0.46", "+0.57", "+0.30", "−0.10"]

// Shared mistakes. The matrix is read a row at a time, and the rest is for distant days.

pub const distant_correlations = "+0.90 +0.57 +0.53 +0.41 +0.39 +0.27 −0.10 −0.16 −0.05 0.00"
pub const near_correlations = "+0.90 +0.59 +0.58 +0.32 +0.31 +0.24 −0.08 −0.12 +0.01 +0.02"

pub const near_correlations_with_dynamo_corrected =
  "+0.90 +0.59 +0.58 +0.45 +0.41 +0.38 −0.08 −0.12 +0.01 +0.03"

pub data Pair { forecasts: Int, percent_opposed: Text }
pub const atlas_and_boreal = Pair { forecasts: 1020, percent_opposed: "16" }
pub const atlas_and_elder = Pair { forecasts: 1032, percent_opposed: "54" }

// The errors are Atlas's, Elder's and their best mix's, and so are the tips of the arrows.
pub const elder_in_best_mix = 26
pub const mix_errors: List<Text> = ["2.04°", "3.66°", "1.70°"]
pub const arrow_origin = "31.28 90.32"
pub const arrow_tips: List<Text> = ["76.40 90.32", "23.60 9.68", "62.86 69.64"]
pub const first_dot = "52.33 59.67"

// Day by day, five days ahead, with the odd couple on the sliders.

pub const days_too_warm = 194
pub const days_too_cold = 143
pub const worst_date = "21 January"
pub const worst_miss = "−6.2°"

// How far down February's chart its first reading and the blend's first forecast are.
pub const first_heights: List<Text> = ["56.40", "70.00"]

// The readings that had arrived for the forecasts of 15 and 26 February.
pub const readings_arrived: List<Int> = [28, 27]

// These are for 15 February, with 40% Elder, the rest equal, and Dynamo's bias removed.
pub const workings: List<Text> = [
  "Atlas | 6.2° | −0.6° | 6.2° | 15% | 17.6%",
  "Boreal | 6.0° | +0.4° | 6.0° | 15% | 17.6%",
  "Cirrus | Missing | – | – | 15% | 0.0%",
  "Dynamo | 3.5° | −1.1° | 4.6° | 15% | 17.6%",
  "Elder | 2.1° | +1.7° | 2.1° | 40% | 47.1%",
]

pub const day_figures = "1.7° 4.0° +2.3° 2.5°"

// This is the same day from two days ahead, with Cirrus alone.
pub const lone_cirrus_day_figures = "1.7° 1.3° −0.4° 0.7°"
