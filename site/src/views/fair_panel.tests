// The figures that are written out here are checked only against the page. It's a whole class's
// ranking, near the end, that's compared with the plain version.
import test_tabs { BrowserTab, css, open_tab }
import ../answers
import ../driving {
  change_draft_outside, on_the_sliders, path_of, rows_of, save_as, shown_error, standings,
  store_class,
}
import ../plain_page { alone, blend_of, fair_ranking, real_rows, tuned }
import ../rules/models { Model }
import ../rules/plain_model { plain_fit, test_rows, tuning_rows }
import ../rules/weather { made_up_year }

with test_tabs

fn open_fair_test() -> BrowserTab {
  tab = open_tab("/")
  tab.click("Fair test")
  tab
}

fn pick(tab: BrowserTab, month: Str) { tab.type("Last tuning month", month) }

fn fitted_shares(tab: BrowserTab) -> Text {
  rows_of(tab, ".fitted").join(", ").replace("% | ", "/").replace(" |", "").replace("%", "")
}

// Each row has its place, its name, the tuning error and gain, the test's, and the days won.
fn ranking(tab: BrowserTab) -> List<Text> {
  tab.texts(css(".fair-ranking :is(.place, .name, .error, .gain, .won)"))
    .chunks(7)
    .map(row => row.join(" "))
}

test "the year is split after June at first, with a gap that's explained" {
  tab = open_fair_test()
  months = tab.texts(css(".topic option"))
  expect months.size == 11 and months[0] == "January" and months[10] == "November"
  expect tab.texts(css(".sides li")) == [
    "173 tuning days 7 January to 30 June",
    "5 days for neither 1 July to 5 July",
    "169 test days 6 July to 31 December",
  ]
  expect tab.attribute(css(".timeline .tone-neither"), "d")
    == [181, 182, 183, 184, 185].map(day => "M{day} 0h1v1h-1z").join("")
  expect tab.has_text(css("#gap"), "evening of 30 June. There's a gap because")
  expect not tab.has_text(css("#gap"), "only arrived")
}

test "a reading that's late for the cutoff counts for neither side" {
  tab = open_fair_test()
  pick(tab, "September")
  expect tab.texts(css(".sides li")) == [
    "257 tuning days 7 January to 29 September",
    "6 days for neither 30 September to 5 October",
    "84 test days 6 October to 31 December",
  ]
  expect tab.has_text(css("#gap"), "The reading for 30 September only arrived on 8 October.")
  expect fitted_shares(tab) == "Near 30/0/50/10/10, Distant 50/0/10/20/20"
  expect ranking(tab)[0].starts_with("1 Fitted blend 1.363°")
    and ranking(tab)[0].contains("% 1.275°")
}

test "June's fit beats the plain average on the test days" {
  tab = open_fair_test()
  expect fitted_shares(tab) == "Near 30/0/50/10/10, Distant 40/0/10/30/20"
  expect ranking(tab) == [
    "1 Fitted blend 1.388° +5.1% 1.352° +9.3% 130",
    "2 Plain average 1.463° 0.0% 1.491° 0.0% 0",
    "3 Your blend 1.774° −21.3% 1.650° −10.7% 69",
    "4 Tomorrow = today 3.880° −165.2% 4.002° −168.4% 17",
  ]
  expect tab.has_text(css(".topic"), "A blend tuned by hand has already seen the test days")
}

test "February's fit loses to the plain average" {
  tab = open_fair_test()
  pick(tab, "February")
  sides = tab.texts(css(".sides li"))
  expect sides[0].starts_with("53 tuning days") and sides[2].starts_with("289 test days 6 March")
  expect fitted_shares(tab) == "Near 0/30/30/30/10, Distant 0/50/0/40/10"
  rows = ranking(tab)
  expect rows[0].starts_with("1 Plain average") and rows[0].contains("% 1.429°")
  expect rows[1].starts_with("2 Your blend") and rows[1].contains("% 1.615°")
  expect rows[2] == "3 Fitted blend 1.573° +8.3% 1.788° −25.1% 86"
  expect on_the_sliders(tab) == alone(:atlas) and tab.is_disabled("Undo")
}

test "the fit follows the switches, and not the sliders" {
  tab = open_fair_test()
  pick(tab, "February")
  tab.click("Remove bias from Dynamo")
  (shares, first) = (fitted_shares(tab), ranking(tab)[0])
  expect shares == "Near 10/10/30/40/10, Distant 0/50/0/40/10"
  expect tab.has_text(css("#fitted-switches"), "bias removed from Dynamo.")
  expect first.starts_with("1 Fitted blend") and first.ends_with("+6.1% 1.425° +0.3% 145")
  tab.type("Elder, near", "50")
  expect fitted_shares(tab) == shares and ranking(tab)[0] == first
}

test "putting the fit on the sliders is one step for Undo" {
  tab = open_fair_test()
  for _ in 0..2 { tab.click("Put it on the sliders") }
  expect shown_error(tab) == "1.36°" and tab.is_visible("It's on the sliders now.")
  expect ranking(tab)[..3] == [
    "1 Fitted blend 1.388° +5.1% 1.352° +9.3% 130",
    "1 Your blend 1.388° +5.1% 1.352° +9.3% 130",
    "3 Plain average 1.463° 0.0% 1.491° 0.0% 0",
  ]
  tab.click("Undo")
  expect on_the_sliders(tab) == alone(:atlas) and shown_error(tab) == answers.atlas.error
  expect tab.is_disabled("Undo") and not tab.is_visible("It's on the sliders now.")
}

test "a fit is saved with its switches, even as “Fitted blend”, and stays when the month changes" {
  tab = open_fair_test()
  tab.click("Remove bias from Dynamo")
  pick(tab, "February")
  tab.click("Put it on the sliders")
  save_as(tab, "Fitted blend")
  tab.click("Fair test")
  expect ranking(tab)[0] == ranking(tab)[1] and ranking(tab).size == 4
  pick(tab, "June")
  expect ranking(tab)[0] != ranking(tab)[1]
  expect on_the_sliders(tab)
    == blend_of([10, 10, 30, 40, 10], [0, 50, 0, 40, 10], corrected: [:dynamo])
}

test "a blend tuned by hand can beat the fit, and the leaderboard is as it was" {
  tab = open_tab("/")
  change_draft_outside(tab, tuned)
  save_as(tab, "Hand")
  tab.click("Fair test")
  pick(tab, "November")
  counts = tab.texts(css(".sides strong"))
  expect counts[0] == "316 tuning days" and counts[2] == "26 test days"
  expect fitted_shares(tab) == "Near 20/0/40/30/10, Distant 40/0/0/40/20"
  rows = ranking(tab)
  expect rows[0].starts_with("1 Hand") and rows[0].ends_with("1.327° +4.6% 15")
  expect rows[1].starts_with("2 Fitted blend") and rows[1].ends_with("1.356° +2.5% 16")
  expect tab.texts(css(".name")) == ["Hand", "Fitted blend", "Plain average", "Tomorrow = today"]
  tab.click("Leaderboard")
  expect tab.texts(css(".name")) == ["Hand", "Plain average", "Tomorrow = today"]
  expect standings(tab)[0] == answers.tuned.row(1, "Hand")
  expect tab.is_visible("Everyone is ranked on the same {answers.scored_days} days.")
}

test "the chart has every month's gains, whichever is picked, and marks that one" {
  tab = open_fair_test()
  figures = rows_of(tab, ".by-month")
  expect figures.size == 11
  expect [figures[0], figures[4], figures[6]]
    == ["January | +9.7% | −20.5%", "May | +4.6% | +3.0%", "July | +6.1% | +11.9%"]
  pick(tab, "February")
  expect rows_of(tab, ".by-month") == figures
  expect tab.texts(css(".by-month [aria-current=true]")) == ["February"]
  expect tab.texts(css("#lesson")) == [
    "Tuned to the end of February, the fit promised a gain of +8.3% on the plain average, and delivered −25.1%.",
  ]

  // February is the second of eleven columns, and the axis runs down from 20% to −30%.
  expect tab.texts(css(".gains .y-tick")) == ["−30%", "−20%", "−10%", "0%", "10%", "20%"]
  for (side, gain) in [("tuning", 8.3), ("test", -25.1)] {
    dot = path_of(tab, ".gains .tone-{side} .now")
    height = dot.strip_prefix("M13.64 ")?.strip_suffix("h0")?.to_float()
      else panic("{dot} isn't in February")
    expect (20.0 - height / 2.0).is_near(gain, 0.05)
  }
}

test "a whole class is ranked as the plain version ranks it, across the table's pages" {
  set_time_limit(2m)
  tab = open_fair_test()
  var entered = store_class(tab, 30, student => {
    percents: List<Int> = [60 - student, 0, student, 25, 15]
    blend_of(percents, percents, corrected: [:dynamo, Model.all[student % 5]])
  })

  pick(tab, "January")
  tab.click("Remove bias from Boreal")
  tab.type("Boreal, distant", "35")
  first_page = ranking(tab)
  tab.click("Next page")

  rows = real_rows()
  tuning = tuning_rows(made_up_year(), rows, 30)
  entered.push(("Fitted blend", plain_fit(tuning, [false, true, false, false, false])))
  entered.push(("Your blend", on_the_sliders(tab)))
  expected = fair_ranking(tuning, test_rows(rows, 30), entered)
  expect first_page + ranking(tab) == expected
  fitted = expected.first_where(row => row.contains("Fitted")) else panic("it was entered")
  expect tab.is_visible("The fitted blend has place {fitted.cut(' ').0} of 34.")
}

test "the keyboard can open the tab, pick a month and take the fit" {
  set_time_limit(2m)
  tab = open_tab("/")
  tab.press_in("Who earns a share", "end")
  tab.press_in("Last tuning month", "up")
  expect tab.has_text(css("#lesson"), "end of May")

  // The table of shares is a stop too, so that the keys can scroll it.
  for _ in 0..2 { tab.press("tab") }
  expect tab.is_focused("Put it on the sliders")
  tab.press("enter")
  expect tab.is_visible("It's on the sliders now.") and tab.is_focused("Put it on the sliders")
}
