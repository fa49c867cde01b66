// A model's recent bias, as a forecaster could have measured it at the time.
import ./models { Lead, Model }
import ./rounding { nearest }
import ./rulebook { arrived, known_miss, said }
import ./year { Difference, Year }

// The bias is measured over this many days, which end with the day of issue.
pub const window_days = 28

// With fewer errors than this to go on, a correction would be mostly noise.
pub const fewest_errors = 5

// The model's errors at this lead that were known on the evening of `issued`. A forecast that was
// too warm has a positive error.
pub fn known_errors(year: Year, model: Model, lead: Lead, issued: Int) -> List<Difference> {
  spec window = range_list(issued - 27, issued + 1)
  claim result.size == window.count(day => known_miss(year, day, lead, model, issued) is not none)
  claim result.sum() == window.sum(day => known_miss(year, day, lead, model, issued) else 0)

  var errors = List<Difference>()
  for day in issued - window_days + 1..=issued {
    forecast = year.forecast(day, lead, model) else continue
    high = year.known_high(day, issued) else continue
    errors.push(forecast - high)
  }

  errors
}

pub fn recent_bias(year: Year, model: Model, lead: Lead, issued: Int) -> Difference {
  claim result == rulebook.bias(year, model, lead, issued)

  errors = known_errors(year, model, lead, issued)
  if errors.size < fewest_errors { 0 } else { nearest(errors.sum(), errors.size) }
}

// Whether two years would look alike to a forecaster on the evening of `today`. They may differ in
// any way in the readings that haven't arrived, and in the forecasts that haven't been issued.
pub spec fn look_alike(a: Year, b: Year, today: Int) -> Bool {
  every day: Int {
    arrived(a, day, today) == arrived(b, day, today) and every lead: Lead {
      every model: Model {
        if day - lead <= today { said(a, day, lead, model) == said(b, day, lead, model) }
      }
    }
  }
}

// Nothing that became known after a forecast was issued can change its correction.
pub proof fn bias_never_peeks(a: Year, b: Year, model: Model, lead: Lead, issued: Int) {
  require look_alike(a, b, issued)
  claim recent_bias(a, model, lead, issued) == recent_bias(b, model, lead, issued)
}
