import test_tabs { BrowserTab, css, open_tab }
import ../driving { add_elder }

with test_tabs

fn open_days() -> BrowserTab {
  tab = open_tab("/")
  add_elder(tab)
  tab.click("Day by day")
  tab
}

fn shown_date(tab: BrowserTab) -> Text { tab.texts(css("#date")).join("") }

fn path_of(tab: BrowserTab, mark: Str) -> Text { tab.attribute(css("{mark} path"), "d") else "" }

fn strokes_in(path: Str) -> Int { path.bytes.count(byte => byte == 'M') }

test "the days can be stepped through, as far as each end of the year" {
  tab = open_days()
  tab.type("Month", "March")
  tab.click("Previous day")
  expect shown_date(tab) == "28 February" and tab.value("Month") == "february"
  tab.type("Month", "January")
  expect tab.is_disabled("Previous day") and tab.count(css(".unscored")) == 6
  tab.type("Month", "December")
  for _ in 0..30 { tab.click("Next day") }
  expect shown_date(tab) == "31 December" and tab.is_disabled("Next day")
}

test "dragging along the year picks a day, and hovering doesn't" {
  tab = open_days()
  picker = css(".year .picker")
  width = tab.bounding_box(picker).width
  tab.point_at(picker, width * 0.5, 10.0)
  expect shown_date(tab) == "15 February"
  tab.pointer_down()
  expect shown_date(tab) == "2 July"
  tab.point_at(picker, width + 9.0, 10.0)
  tab.pointer_up()
  tab.point_at(picker, 5.0, 10.0)
  expect shown_date(tab) == "31 December"
}

test "the charts are drawn from the blend, the readings and the models that ran" {
  tab = open_days()
  expect strokes_in(path_of(tab, "svg.too-warm")) == 194
  expect strokes_in(path_of(tab, "svg.too-cold")) == 143

  // February's axis runs from −5° to 20°. On the 1st the blend said 2.5°, and it was 5.9°.
  expect path_of(tab, ".forecasts .tone-blend").starts_with("M1.79 70.00")
  expect path_of(tab, ".forecasts .tone-observed").starts_with("M1.79 56.40")

  // Cirrus's line is in two pieces, since it was down for a week.
  expect strokes_in(path_of(tab, ".forecasts .model-cirrus")) == 2
  expect strokes_in(path_of(tab, ".forecasts .model-atlas")) == 1
}
