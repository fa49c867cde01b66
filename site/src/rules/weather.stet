// Makes up the year. The seed is fixed, so that every student gets the same one.
//
// A forecast is the truth plus an error, and the errors are built from ingredients that some models
// share. That sharing is what the students are there to discover.
import random { Rng }
import ./calendar { Season, days_in_year, season_of }
import ./models { Lead, Model, longest_lead, model_count }
import ./year { Day, Reading, Temperature, Year }

const seed = 11

// How much of each ingredient is in a model's errors, in degrees at a middling lead.
// - `surprise` is the weather that no model saw coming.
// - `core` is the error of the code that Atlas and Boreal have in common.
// - `own` is an error that no other model makes.
// - `overreach` is the fraction by which it exaggerates a warm or a cold spell. Elder's is
//   negative, since statistics pull every forecast back toward normal.
data Recipe { surprise: F64, core: F64, own: F64, overreach: F64 }

table recipe(model: Model) -> Recipe {
  :atlas  => Recipe { surprise: 0.9, core: 1.15, own: 0.4, overreach: 0.17 }
  :boreal => Recipe { surprise: 0.9, core: 1.4, own: 0.6, overreach: 0.21 }
  :cirrus => Recipe { surprise: 1.0, core: 0.7, own: 1.4, overreach: 0.12 }
  :dynamo => Recipe { surprise: 0.9, core: 0.1, own: 1.1, overreach: 0.08 }
  :elder  => Recipe { surprise: 0.8, core: 0.0, own: 2.1, overreach: -0.62 }
}

// Errors grow with the lead, though not at the same rate for every model.
fn growth(model: Model, lead: Lead) -> F64 {
  days = F64(lead)
  match model {
    :cirrus => 0.38 + 0.05 * days * days
    :elder => 0.8 + 0.08 * days
    :atlas | :boreal | :dynamo => 0.48 + 0.17 * days
  }
}

table difficulty(model: Model, season: Season) -> F64 {
  :boreal | :winter => 0.95
  :boreal | :summer => 1.0
  :cirrus | :summer => 0.6
  _       | :winter => 1.2
  _       | :summer => 0.8
  _       | _       => 1.0
}

// The part of a model's error that changes slowly enough to be learned and removed.
fn drift(model: Model, day: Int) -> F64 {
  match model {
    :boreal => 1.1
    :dynamo => 1.3 + 2.0 * warmth(day - 20)
    :atlas | :cirrus | :elder => 0.0
  }
}

// This goes from -1 in the middle of January to 1 in the middle of July.
fn warmth(day: Int) -> F64 {
  -(F64(day - 18) * 360.0 / F64(days_in_year)).to_radians().cos()
}

// The evenings on which each model didn't run. A power cut stopped them all on day 247.
table is_down(model: Model, issued: Int) -> Bool {
  _       | 247                    => true
  :boreal | 96..=99 or 288..=290   => true
  :cirrus | 40..=47 or 131..=135 or 200..=208 or 318..=323 => true
  :dynamo | 134..=138 or 341..=342 => true
  :elder  | 172..=174              => true
  _       | _                      => false
}

// When the station's link is down, its readings arrive together on the day that it's mended.
table reported_on(day: Int) -> Int? {
  51..=55                       => 56
  110..=111 or 226 or 301..=303 => none
  158..=161                     => 162
  272..=279                     => 280
  else                          => day
}

pub fn made_up_year() -> Year {
  var rng = random.new(seed), days = List<Day>(), spell = 0.0
  for day in 0..days_in_year {
    // Warm and cold spells last for a few days, and are stronger in winter.
    spell = 0.68 * spell + (2.7 - 0.5 * warmth(day)) * rng.normal()
    high = 14.5 + 11.0 * warmth(day) + spell
    reading = reported_on(day).map(on => Reading { high: in_tenths(high), days_late: on - day })
    days.push(Day { reading, forecasts: forecasts_of(day, high, spell, edit rng) })
  }

  Year { days }
}

fn forecasts_of(
  day: Int,
  high: F64,
  spell: F64,
  edit rng: Rng,
) -> [[Temperature?; model_count]; longest_lead] {
  var forecasts: [[Temperature?; model_count]; longest_lead] = [[none; model_count]; longest_lead]
  (surprise, core) = (noise_by_lead(edit rng), noise_by_lead(edit rng))
  for model in Model.all {
    (parts, own) = (recipe(model), noise_by_lead(edit rng))
    for at in 0..longest_lead {
      lead = at + 1
      if is_down(model, day - lead) { continue }
      noise = parts.surprise * surprise[at] + parts.core * core[at] + parts.own * own[at]
      error =
        growth(model, lead) * (difficulty(model, season_of(day)) * noise + parts.overreach * spell)
      forecasts[at][Int(model)] = in_tenths(high + error + drift(model, day))
    }
  }

  forecasts
}

// Successive forecasts of one day tend to be wrong in the same way.
fn noise_by_lead(edit rng: Rng) -> List<F64> {
  lasting = rng.normal()
  List.filled_by(longest_lead, _ => 0.8 * lasting + 0.6 * rng.normal())
}

fn in_tenths(degrees: F64) -> Temperature {
  (degrees * 10.0).round().to_int() else panic("a made-up temperature isn't a number")
}
