import test_tabs { BrowserTab, css, open_tab }
import ../answers
import ../driving { add_elder, path_of, rows_of, strokes_in }

with test_tabs

fn open_days() -> BrowserTab {
  tab = open_tab("/")
  add_elder(tab)
  tab.click("Day by day")
  tab
}

fn shown_date(tab: BrowserTab) -> Text { tab.texts(css("#date")).join("") }

test "the days can be stepped through, as far as each end of the year" {
  tab = open_days()
  tab.type("Month", "March")
  tab.click("Previous day")
  expect shown_date(tab) == "28 February" and tab.value("Month") == "february"
  tab.type("Month", "January")
  expect tab.is_disabled("Previous day") and tab.count(css(".unscored")) == 6
  tab.type("Month", "December")
  for _ in 0..30 { tab.click("Next day") }
  expect shown_date(tab) == "31 December" and tab.is_disabled("Next day")
}

test "dragging along the year picks a day, and hovering doesn't" {
  tab = open_days()
  picker = css(".year .picker")
  width = tab.bounding_box(picker).width
  tab.point_at(picker, width * 0.5, 10.0)
  expect shown_date(tab) == "15 February"
  tab.pointer_down()
  expect shown_date(tab) == "2 July"
  tab.point_at(picker, width + 9.0, 10.0)
  tab.pointer_up()
  tab.point_at(picker, 5.0, 10.0)
  expect shown_date(tab) == "31 December"
}

test "the charts are drawn from the blend, the readings and the models that ran" {
  tab = open_days()
  expect strokes_in(tab, "svg.too-warm") == answers.days_too_warm
  expect strokes_in(tab, "svg.too-cold") == answers.days_too_cold

  // The 1st is in the middle of the first of 28 columns.
  expect path_of(tab, ".forecasts .tone-blend").starts_with("M1.79 {answers.first_heights[1]}")
  expect path_of(tab, ".forecasts .tone-observed").starts_with("M1.79 {answers.first_heights[0]}")

  // Cirrus's line is in two pieces, since it was down for a week.
  expect strokes_in(tab, ".forecasts .model-cirrus") == 2
  expect strokes_in(tab, ".forecasts .model-atlas") == 1
}

fn figures(tab: BrowserTab) -> Text { tab.texts(css(".sheet dd")).join(" ") }

test "a day's workings show a missing model's share passing to the others" {
  tab = open_days()
  tab.click("Equal shares")
  tab.type("Elder, distant", "40")
  tab.click("Remove bias from Dynamo")
  expect tab.is_visible("Issued on the evening of 10 February")
  expect rows_of(tab, ".workings") == answers.workings
  expect figures(tab) == answers.day_figures
  expect tab.has_text(css("#handover"), "Cirrus didn't run, so 15% passes to the others")
}

test "a blend of only a missing model still makes a forecast" {
  tab = open_days()
  tab.click("2 days ahead")
  expect tab.has_text(css("#handover"), "had no share to pass on")
  tab.type("Cirrus, near", "100")
  expect tab.has_text(css("#handover"), "the others count equally")
  expect figures(tab) == answers.lone_cirrus_day_figures
}

test "a reading that was late isn't among those that a correction could know" {
  tab = open_days()
  expect tab.texts(css(".tally li"))
    == ["{answers.readings_arrived[0]} had arrived", "5 yet to happen"]
  tab.click("A late reading")
  expect shown_date(tab) == "26 February"
  expect tab.texts(css(".tally li"))
    == ["{answers.readings_arrived[1]} had arrived", "1 still on the way", "5 yet to happen"]
}

test "the worst miss and the next missing model can be found" {
  tab = open_days()
  tab.click("My worst miss")
  expect shown_date(tab) == answers.worst_date and figures(tab).contains(answers.worst_miss)
  tab.click("A missing model")
  expect shown_date(tab) == "15 February"
}

test "a day that isn't scored says why" {
  tab = open_days()
  expect tab.count(css("#exclusion")) == 0
  tab.type("Month", "January")
  expect tab.has_text(css("#exclusion"), "before there were any readings")
  tab.type("Month", "September")
  for _ in 0..9 { tab.click("Next day") }
  expect tab.has_text(css("#exclusion"), "a power cut") and figures(tab).ends_with("– – –")
}

fn turn_to(tab: BrowserTab, date: Int, month: Str) {
  tab.type("Month", month)
  for _ in 1..date { tab.click("Next day") }
  expect shown_date(tab) == "{date} {month}"
}

test "a lost reading leaves its day unscored, and is counted as lost afterward" {
  tab = open_days()
  tab.click("Equal shares")
  turn_to(tab, 21, "April")
  expect tab.texts(css("#exclusion"))
    == ["This day isn't scored for anyone, because the station's reading was lost."]
  expect figures(tab) == "– 15.8° – 16.2°"
  for _ in 21..27 { tab.click("Next day") }
  expect shown_date(tab) == "27 April"
  expect tab.texts(css(".tally li")) == ["26 had arrived", "2 lost", "5 yet to happen"]
}

test "two missing models' shares both pass to the others" {
  tab = open_days()
  tab.click("Equal shares")
  turn_to(tab, 20, "May")
  expect tab.texts(css("#handover"))
    == ["Cirrus and Dynamo didn't run, so 40% passes to the others, in proportion to their shares."]
  expect tab.texts(css(".workings tbody tr > :nth-child(4)"))
    == ["20.5°", "19.6°", "–", "–", "19.9°"]
  expect tab.texts(css(".workings tbody tr > :last-child"))
    == ["33.3%", "33.3%", "0.0%", "0.0%", "33.3%"]
  expect tab.texts(css(".sheet dd"))[1..3] == ["20.0°", "0.0°"]
}
