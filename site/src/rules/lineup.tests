// Checks rankings by hand, and the whole scoring against the plain version on generated years.
import ./calendar { Season }
import ./contest { Score }
import ./fixtures { Choices, ragged_year, steady_year }
import ./models { Range }
import ./plain_model { blend_squares, days_in, persistence_squares, scored_rows, within }
import ./shares { Shares }

test "a blend can't sit out a hard day by backing a model that's missing" {
  var year = steady_year(8, [10; 5])
  year.days[7].forecasts = [[190, 190, none, 190, 190]; 6]
  rivals: List<Rival> = [:model(:cirrus), :model(:atlas)]
  expect placings(Contest(year), rivals, Scope {})
    == rivals.map(entry => Placing { entry, place: 1, score: Score { count: 12, squares: 49_200 } })
}

test "equal scores share a place, and the next place is skipped" {
  contest = Contest(steady_year(8, [10, -10, 30, 20, 25]))
  rivals: List<Rival> = [:model(:cirrus), :model(:atlas), :average, :model(:boreal), :persistence]
  expect placings(contest, rivals, Scope {}).map(it => "{it.place} {it.entry.label()}")
    == ["1 Tomorrow = today", "2 Atlas", "2 Boreal", "4 Plain average", "5 Cirrus"]
}

test "scores match a plain version" (seed: u32, choices: Choices) {
  (year, blend) = (ragged_year(45, seed), choices.blend())
  (contest, rows) = (Contest(year), scored_rows(year))
  (scored, persistence) = (contest.score(:blend(blend)), contest.score(:persistence))
  expect rows.size > 0 and scored.count == rows.size and persistence.count == rows.size
  expect scored.squares == blend_squares(rows, blend)
  expect persistence.squares == persistence_squares(rows)
}

fn uncorrected(percents: List<Int>) -> Blend {
  Blend { near: Shares { percents }, distant: Shares { percents }, removes_bias: [false; 5] }
}

test "every season and range of a whole year is ranked as the plain version ranks it" (
  seed: u32,
  draft: Choices,
  saved: Choices,
) {
  year = ragged_year(365, seed)
  (contest, all_rows) = (Contest(year), scored_rows(year))
  rivals: List<Rival> = [
    :draft(draft.blend()),
    :saved(Saved { name: "Saved", blend: saved.blend() }),
    :average,
    :model(:dynamo),
    :persistence,
  ]
  blends = [draft.blend(), saved.blend(), uncorrected([20; 5]), uncorrected([0, 0, 0, 100, 0])]

  for season in [none] + Season.all.map(it => some(it)) {
    for range in [none] + Range.all.map(it => some(it)) {
      rows = within(all_rows, season: season, range: range)
      squares = blends.map(blend => blend_squares(rows, blend)) + [persistence_squares(rows)]
      expected = List.filled_by(rivals.size, i => Placing {
        entry: rivals[i],
        place: 1 + squares.count(other => other < squares[i]),
        score: Score { count: rows.size, squares: squares[i] },
      })

      expect rows.size > 0 and contest.day_count(season: season) == days_in(rows)
      expect placings(contest, rivals, Scope { season, range })
        == expected.sorted_by(it => it.place)
    }
  }
}
