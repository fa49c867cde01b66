// What makes the fitted blend fair. These hold of whatever `fitted_blends` returns.
import ./bias { look_alike }
import ./blend { Blend }
import ./briefing { Entrant }
import ./contest { Scope, Score }
import ./models { Lead, Model, Range }
import ./rulebook {
  arrived, brought, can_be_forecast, counts_in, days_scored, forecast_by, is_fit, is_in_tens,
  is_score_of, kept_share, known_miss, latest, leads_in, said, squared, tuning_squares, weight,
}
import ./shares { Shares }
import ./year { Year }

part proofs/fairness

// Nothing that was reported or issued after the cutoff can change the fitted shares. The two years
// looked alike on each evening up to it, and may differ in any other way, even in length.
pub proof fn fit_never_peeks(
  a: Year,
  b: Year,
  cutoff: Int,
  switches: [Bool; 5],
  fit_a: Blend,
  fit_b: Blend,
) {
  require look_alike_until(a, b, cutoff)
  require is_fit(a, cutoff, switches, fit_a) and is_fit(b, cutoff, switches, fit_b)
  claim fit_a == fit_b

  tuned_alike(a, b, cutoff, :near, switches, fit_a.near)
  tuned_alike(a, b, cutoff, :near, switches, fit_b.near)
  tuned_alike(a, b, cutoff, :distant, switches, fit_a.distant)
  tuned_alike(a, b, cutoff, :distant, switches, fit_b.distant)
  four_decide_the_fifth(fit_a.near, fit_b.near)
  four_decide_the_fifth(fit_a.distant, fit_b.distant)
}

pub spec fn look_alike_until(a: Year, b: Year, cutoff: Int) -> Bool {
  every today: Int {
    if today <= cutoff { look_alike(a, b, today) }
  }
}

// No other blend in tens, with the same switches, has a better score on the tuning days.
pub proof fn fit_is_unbeaten(
  year: Year,
  cutoff: Int,
  fitted: Blend,
  other: Blend,
  own: Score,
  theirs: Score,
) {
  require is_fit(year, cutoff, other.removes_bias, fitted)
  require is_in_tens(other.near) and is_in_tens(other.distant)
  require is_score_of(year, :blend(fitted), Scope { period: :tuning(cutoff) }, own)
  require is_score_of(year, :blend(other), Scope { period: :tuning(cutoff) }, theirs)
  claim own.count == theirs.count and own.squares <= theirs.squares

  ranges_add_up(year, cutoff, fitted, own)
  ranges_add_up(year, cutoff, other, theirs)
}
