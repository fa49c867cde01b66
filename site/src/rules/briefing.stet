// What's on a forecaster's desk on the evening of issue, and the forecast that each entrant makes
// from it. An entrant is given nothing else, so it can't see what happened later.
import ./bias { bias_never_peeks, look_alike, recent_bias }
import ./blend { Blend, Call, Panel }
import ./models { Lead, Model, model_count, range_of }
import ./rulebook { arrived, brought, can_be_forecast, forecast_by, latest, rounded, said, weight }
import ./shares { Shares }
import ./year { Temperature, Tenths, Year }

pub data Briefing { lead: Lead, panel: Panel, latest_high: Temperature }

// This is none if no model ran, or if no reading had arrived yet.
pub fn briefing_for(year: Year, day: Size, lead: Lead) -> Briefing? {
  claim (result is not none) == can_be_forecast(year, day, lead)
  claim if result is some(briefing) { is_briefing_for(briefing, year, day, lead) }

  issued = day - lead
  calls = calls_for(year, day, lead)
  if calls.all(call => call is none) { return none }

  Briefing { lead, panel: Panel { calls }, latest_high: try latest_high(year, issued) }
}

// Whether a briefing has each model's forecast, and the biases and the reading of the day of issue.
// A model only counts as missing if it really gave no forecast.
pub spec fn is_briefing_for(briefing: Briefing, year: Year, day: Int, lead: Lead) -> Bool {
  briefing.lead == lead
    and latest(year, day - lead) == briefing.latest_high
    and every model: Model {
      match briefing.panel.calls[Int(model)] {
        none => said(year, day, lead, model) is none
        some(call) => said(year, day, lead, model) == call.forecast
          and call.bias == rulebook.bias(year, model, lead, day - lead)
      }
    }
}

fn calls_for(year: Year, day: Size, lead: Lead) -> [Call?; model_count] {
  claim every model: Model { result[Int(model)] == call_for(year, day, lead, model) }

  var calls: [Call?; model_count] = [none; model_count]
  for model in Model.all { calls[Int(model)] = call_for(year, day, lead, model) }
  calls
}

fn call_for(year: Year, day: Size, lead: Lead, model: Model) -> Call? {
  forecast = try year.forecast(day, lead, model)
  Call { forecast, bias: recent_bias(year, model, lead, day - lead) }
}

// Today's high, or if that hasn't arrived, the most recent one that has.
fn latest_high(year: Year, today: Int) -> Temperature? {
  claim result == latest(year, today)

  for day in reverse 0..=today {
    if year.known_high(day, today) is some(high) { return high }
  }

  none
}

// Nothing that became known after the evening of issue can change a briefing.
pub proof fn briefing_never_peeks(a: Year, b: Year, day: Size, lead: Lead) {
  require look_alike(a, b, day - lead)
  claim briefing_for(a, day, lead) == briefing_for(b, day, lead)

  prove every model: Model {
    call_for(a, day, lead, model) == call_for(b, day, lead, model)
  } by {
    bias_never_peeks(a, b, model, lead, day - lead)
  }
}

// Persistence is the guess that tomorrow, and each day after it, will be like today.
pub type Entrant = blend(Blend) | persistence

pub const plain_average = Blend.uncorrected(Shares.equal())

pub fn Entrant.forecast(self, briefing: Briefing) -> Tenths {
  // `forecast_is_by_the_book` says what the result is.
  claim never panics
  claim -3000 <= result <= 3000

  match self {
    :blend(blend) => briefing.panel.mix(blend, range_of(briefing.lead))
    :persistence => briefing.latest_high
  }
}

// A blend's forecast is the weighted mean that its own shares and switches call for.
pub proof fn forecast_is_by_the_book(
  entrant: Entrant,
  briefing: Briefing,
  year: Year,
  day: Int,
  lead: Lead,
) {
  require is_briefing_for(briefing, year, day, lead)
  claim forecast_by(year, entrant, day, lead) == entrant.forecast(briefing)

  if entrant is :blend(blend) {
    panel = briefing.panel
    weights = panel.weights(blend.shares(range_of(lead)))
    prove every model: Model {
      panel.value(model, blend) == brought(year, blend, day, lead, model)
    }

    prove every model: Model { weights[Int(model)] == weight(year, blend, day, lead, model) }
    total = Model.all.sum(model => weights[Int(model)] * (panel.value(model, blend) else 0))
    prove weights.sum() == Model.all.sum(model => weight(year, blend, day, lead, model))
    prove total == Model.all.sum(model => {
      weight(year, blend, day, lead, model) * (brought(year, blend, day, lead, model) else 0)
    })

    prove panel.mix(blend, range_of(lead)) == rounded(total, weights.sum())
  }
}
