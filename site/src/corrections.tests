// Follows blends that have bias switches on, through every tab and every way that a blend travels.
import test_tabs { BrowserTab, css, open_tab, role }
import ./answers
import ./driving {
  copied_link, link_to, link_with, on_the_sliders, path_of, rows_of, save_as, save_sent_blend,
  shown_error, standings, strokes_in, switched_on,
}
import ./plain_page {
  advice, alone, blend_of, by_range, by_season, correlations, day_figures, degrees, error,
  leaderboard, mean, misses, real_rows, tuned, workings,
}
import ./rules/blend { Blend }
import ./rules/calendar { Season }
import ./rules/models { Model, Range }
import ./rules/plain_model { days_in, row_for, within }
import ./rules/weather { made_up_year }

with test_tabs

fn open_with(blend: Blend) -> BrowserTab {
  tab = open_tab(link_to(blend))
  tab.click("Put it on the sliders")
  tab
}

test "a saved blend is ranked with its own corrections, whatever the switches say now" {
  tab = open_with(tuned)
  save_as(tab, "Tuned")
  tab.click("Remove bias from Dynamo")
  tab.reload()
  tab.click("Leaderboard")
  expect standings(tab)[..2]
    == [answers.tuned.row(1, "Tuned"), answers.uncorrected.row(2, "Your blend")]
  expect tab.texts(css(".recipe small")) == ["Bias removed: Dynamo"]
}

test "Load brings back a blend's switches, and Undo those from before" {
  tab = open_with(tuned)
  save_as(tab, "Tuned")
  tab.click("Remove bias from Dynamo")
  tab.click("Remove bias from Elder")
  tab.click("Load Tuned")
  expect on_the_sliders(tab) == tuned and shown_error(tab) == answers.tuned.error
  tab.click("Undo")
  expect switched_on(tab) == [:elder]
}

test "a deleted blend is restored with its corrections" {
  tab = open_with(tuned)
  save_as(tab, "Tuned")
  tab.click("Remove bias from Dynamo")
  tab.click("Delete Tuned")
  tab.click("Restore")
  expect standings(tab)[0] == answers.tuned.row(1, "Tuned")
}

test "a copied link carries the saved blend's corrections, and not the sender's switches" {
  sender = open_with(tuned)
  save_as(sender, "Tuned")
  sender.click("Remove bias from Dynamo")
  sender.click("Remove bias from Boreal")

  classmate = open_tab(copied_link(sender, "Tuned"), browser: "classmate")
  expect classmate.has_text(
    css("#offer"),
    "Its error is {answers.tuned.error}. {answers.in_words(answers.tuned.gain)}",
  )
  expect classmate.texts(css("dialog .recipe small")) == ["Bias removed: Dynamo"]
  save_sent_blend(classmate)
  expect standings(classmate)[0] == answers.tuned.row(1, "Tuned")
}

// This is written out, since a renamed field would change both ends of a round trip alike.
test "a link that was sent from the first version of the page still opens" {
  text = `{"name":"Tuned","blend":{"near":{"percents":[20,0,42,28,10]},`
    + `"distant":{"percents":[40,0,3,37,20]},"removes_bias":[false,false,false,true,false]}}`
  tab = open_tab(link_with(text))
  tab.click("Put it on the sliders")
  expect on_the_sliders(tab) == tuned
}

test "Equal shares, a slider, the advice and a reload all leave the switches alone" {
  corrected: List<Model> = [:boreal, :dynamo]
  tab = open_with(alone(:atlas, corrected: corrected))
  tab.click("Give Elder 25%")
  expect on_the_sliders(tab) == blend_of([100, 0, 0, 0, 0], [75, 0, 0, 0, 25], corrected: corrected)
  tab.type("Cirrus, near", "40")
  expect on_the_sliders(tab) == blend_of([60, 0, 40, 0, 0], [75, 0, 0, 0, 25], corrected: corrected)
  tab.click("Equal shares")
  tab.reload()
  equal = blend_of([20; 5], [20; 5], corrected: corrected)
  expect on_the_sliders(tab) == equal and shown_error(tab) == degrees(error(real_rows(), equal))
}

test "a switch changes its own model's correction and nothing else" {
  model = each(Model.all)
  tab = open_with(tuned)
  tab.click("Remove bias from {model.label}")
  var expected = copy tuned
  expected.removes_bias[Int(model)] = model != :dynamo
  expect on_the_sliders(tab) == expected
  expect shown_error(tab) == degrees(error(real_rows(), expected))
}

test "beside each switch is what it does to that model alone" {
  rows = real_rows()
  tab = open_with(alone(:atlas, corrected: Model.all))
  expect tab.texts(css(".alone")) == Model.all.map(model => {
    (before, after) = (alone(model), alone(model, corrected: [model]))
    "{degrees(error(rows, before))} → {degrees(error(rows, after))} alone"
  })
}

test "the charts and the worst miss follow the corrections" {
  blend = alone(:dynamo, corrected: [:dynamo])
  rows = real_rows().filter(row => row.lead == 5)
  tab = open_with(blend)
  tab.click("Day by day")
  expect strokes_in(tab, "svg.too-warm") == rows.count(row => row.miss(row.blended(blend)) > 0)

  // Dynamo ran all through February, so its line is the blend's.
  lines = ["tone-blend", "model-dynamo"].map(it => path_of(tab, ".forecasts .{it}"))
  expect lines[0] != "" and lines[0] == lines[1]

  tab.click("My worst miss")
  worst = rows.max_by(row => row.miss(row.blended(blend)).abs()) else panic("no day is scored")
  expect tab.texts(css(".sheet dd")).join(" ") == day_figures(worst, blend)
}

fn expect_plain_figures(blend: Blend, season: Season, range: Range) {
  rows = real_rows()
  in_range = within(rows, range: range)
  tab = open_with(blend)
  expect on_the_sliders(tab) == blend and shown_error(tab) == degrees(error(rows, blend))
  expect tab.texts(css(".headline dd")) == by_range(rows, blend)

  tab.click(range.label)
  expect rows_of(tab, ".advice") == advice(rows, blend, range)

  tab.click(role(:tab, "Shared mistakes"))
  expect tab.texts(css(".cell")).join(" ") == correlations(in_range, blend)

  pairs = misses(in_range, blend, :atlas, :elder)
  errors =
    [mean(pairs, (a, _) => a * a), mean(pairs, (_, b) => b * b)].map(it => degrees(it.sqrt()))
  expect tab.has_text(css("#verdict"), "Atlas's error was {errors[0]} and Elder's was {errors[1]}")

  tab.click(role(:tab, "Seasons"))
  expect tab.texts(css(".season .own strong")) == by_season(rows, blend)
  tab.click(range.label)
  expect tab.texts(css(".season .own strong")) == by_season(in_range, blend)

  tab.click(role(:tab, "Day by day"))
  row = row_for(made_up_year(), 45, if range == :near { 2 } else { 5 })
  expect rows_of(tab, ".workings") == workings(row, blend)
  expect tab.texts(css(".sheet dd")).join(" ") == day_figures(row, blend)

  tab.click(role(:tab, "Leaderboard"))
  expect standings(tab) == leaderboard(rows, [("Your blend", blend)])
  save_as(tab, "Saved")
  tab.type("Season", season.label)
  tab.click(range.label)
  scored = within(in_range, season: season)
  expect standings(tab) == leaderboard(scored, [("Saved", blend)])
  expect tab.is_visible("Everyone is ranked on the same {days_in(scored)} days.")
}

test "every tab shows a corrected blend as the plain version scores it" {
  (blend, season) = each(
    (tuned, Season.summer),
    // Cirrus is often missing, and then corrected models that have no share stand in for it.
    (alone(:cirrus, corrected: Model.all), Season.winter),
    (blend_of([7, 31, 13, 26, 23], [1, 2, 90, 3, 4], corrected: [:atlas, :cirrus]), Season.spring),
    (blend_of([0, 50, 50, 0, 0], [33, 33, 0, 0, 34], corrected: [:boreal, :elder]), Season.autumn),
  )
  expect_plain_figures(blend, season, each(Range.all))
}
