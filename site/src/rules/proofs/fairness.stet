// Shows that a sum over the tuning days is settled by the cutoff, and is its two ranges' sums.
part of fairness

proof fn forecast_alike(a: Year, b: Year, entrant: Entrant, day: Int, lead: Lead) {
  require look_alike(a, b, day - lead)
  claim can_be_forecast(a, day, lead) == can_be_forecast(b, day, lead)
  claim forecast_by(a, entrant, day, lead) == forecast_by(b, entrant, day, lead)

  issued = day - lead
  prove every model: Model { said(a, day, lead, model) == said(b, day, lead, model) }
  prove latest(a, issued) == latest(b, issued)
  prove every model: Model {
    rulebook.bias(a, model, lead, issued) == rulebook.bias(b, model, lead, issued)
  } by {
    prove every at: Int {
      known_miss(a, at, lead, model, issued) == known_miss(b, at, lead, model, issued)
    }
  }

  if entrant is :blend(blend) {
    prove every model: Model {
      weight(a, blend, day, lead, model) == weight(b, blend, day, lead, model)
    }

    prove every model: Model {
      brought(a, blend, day, lead, model) == brought(b, blend, day, lead, model)
    }
  }
}

proof fn day_alike(a: Year, b: Year, cutoff: Int, range: Range, entrant: Entrant, day: Int) {
  spec scope = Scope { range, period: :tuning(cutoff) }

  require look_alike_until(a, b, cutoff)

  claim counts_in(a, scope, day) == counts_in(b, scope, day)
  claim if counts_in(a, scope, day) {
    leads_in(range).sum(lead => squared(a, entrant, day, lead))
      == leads_in(range).sum(lead => squared(b, entrant, day, lead))
  }

  prove arrived(a, day, cutoff) == arrived(b, day, cutoff)
  if arrived(a, day, cutoff) is not none {
    prove every lead: Lead {
      can_be_forecast(a, day, lead) == can_be_forecast(b, day, lead)
        and squared(a, entrant, day, lead) == squared(b, entrant, day, lead)
    } by {
      forecast_alike(a, b, entrant, day, lead)
    }
  }
}

proof fn tuned_alike(
  a: Year,
  b: Year,
  cutoff: Int,
  range: Range,
  switches: [Bool; 5],
  shares: Shares,
) {
  require look_alike_until(a, b, cutoff)
  claim tuning_squares(a, cutoff, range, switches, shares)
    == tuning_squares(b, cutoff, range, switches, shares)

  scope = Scope { range, period: :tuning(cutoff) }
  entrant = Entrant.blend(Blend { near: shares, distant: shares, removes_bias: switches })
  prove every day: Int { counts_in(a, scope, day) == counts_in(b, scope, day) } by {
    day_alike(a, b, cutoff, range, entrant, day)
  }

  same_days(
    a.days.size,
    b.days.size,
    day => counts_in(a, scope, day),
    day => counts_in(b, scope, day),
  )
  prove every day in days_scored(a, scope) {
    leads_in(range).sum(lead => squared(a, entrant, day, lead))
      == leads_in(range).sum(lead => squared(b, entrant, day, lead))
  } by {
    day_alike(a, b, cutoff, range, entrant, day)
  }
}

proof fn same_days(end_a: Size, end_b: Size, in_a: fn(Int) -> Bool, in_b: fn(Int) -> Bool) {
  require every day in 0..max(end_a, end_b) {
    (day < end_a and in_a(day)) == (day < end_b and in_b(day))
  }

  claim range_list(0, end_a).filter(in_a) == range_list(0, end_b).filter(in_b)
  decreases end_a + end_b

  last = max(end_a, end_b) - 1
  if last >= 0 { same_days(min(end_a, last), min(end_b, last), in_a, in_b) }
}

proof fn four_decide_the_fifth(a: Shares, b: Shares) {
  require every i in 0..4 { a.percents[i] == b.percents[i] }
  claim a == b
}

proof fn ranges_add_up(year: Year, cutoff: Int, blend: Blend, score: Score) {
  require is_score_of(year, :blend(blend), Scope { period: :tuning(cutoff) }, score)
  claim score.squares
    == tuning_squares(year, cutoff, :near, blend.removes_bias, blend.near)
      + tuning_squares(year, cutoff, :distant, blend.removes_bias, blend.distant)

  days = days_scored(year, Scope { period: :tuning(cutoff) })
  prove days == days_scored(year, Scope { range: :near, period: :tuning(cutoff) })
  prove days == days_scored(year, Scope { range: :distant, period: :tuning(cutoff) })
  ranges_add_up_on(days, year, blend)
  (near, distant) = (Blend { ..blend, distant: blend.near }, Blend { ..blend, near: blend.distant })
  prove score.squares
    == days.sum(day => leads_in(none).sum(lead => squared(year, :blend(blend), day, lead)))
  prove tuning_squares(year, cutoff, :near, blend.removes_bias, blend.near)
    == days.sum(day => leads_in(Range.near).sum(lead => squared(year, :blend(near), day, lead)))
  prove tuning_squares(year, cutoff, :distant, blend.removes_bias, blend.distant) == days.sum(
    day => leads_in(Range.distant).sum(lead => squared(year, :blend(distant), day, lead))
  )
}

proof fn ranges_add_up_on(days: [Int], year: Year, blend: Blend) {
  spec near = Blend { ..blend, distant: blend.near }
  spec distant = Blend { ..blend, near: blend.distant }
  claim days.sum(day => leads_in(none).sum(lead => squared(year, :blend(blend), day, lead)))
    == days.sum(day => leads_in(Range.near).sum(lead => squared(year, :blend(near), day, lead)))
      + days.sum(
        day => leads_in(Range.distant).sum(lead => squared(year, :blend(distant), day, lead))
      )

  if days.size > 0 {
    day = days[days.size - 1]
    ranges_add_up_on(days[..days.size - 1], year, blend)
    prove every lead: Lead {
      squared(year, :blend(blend), day, lead)
        == squared(year, :blend(if lead <= 3 { near } else { distant }), day, lead)
    } by {
      only_its_range_counts(year, blend, if lead <= 3 { near } else { distant }, day, lead)
    }
  }
}

proof fn only_its_range_counts(year: Year, a: Blend, b: Blend, day: Int, lead: Lead) {
  require a.removes_bias == b.removes_bias
  require if lead <= 3 { a.near == b.near } else { a.distant == b.distant }
  claim squared(year, :blend(a), day, lead) == squared(year, :blend(b), day, lead)

  prove every model: Model {
    kept_share(year, a, day, lead, model) == kept_share(year, b, day, lead, model)
  }

  prove every model: Model {
    weight(year, a, day, lead, model) == weight(year, b, day, lead, model)
  }

  prove forecast_by(year, :blend(a), day, lead) == forecast_by(year, :blend(b), day, lead)
}
