// The figures here are the owner's, from the ticket that asked for this tab.
import test_tabs { BrowserTab, css, open_tab }

with test_tabs

fn open_fair_test() -> BrowserTab {
  tab = open_tab("/")
  tab.click("Fair test")
  tab
}

fn pick(tab: BrowserTab, month: Str) { tab.type("Last tuning month", month) }

test "the year is split after June at first, with a gap that's explained" {
  tab = open_fair_test()
  months = tab.texts(css(".topic option"))
  expect months.size == 11 and months[0] == "January" and months[10] == "November"
  expect tab.texts(css(".sides li")) == [
    "173 tuning days 7 January to 30 June",
    "5 days for neither 1 July to 5 July",
    "169 test days 6 July to 31 December",
  ]
  expect tab.attribute(css(".timeline .tone-neither"), "d")
    == [181, 182, 183, 184, 185].map(day => "M{day} 0h1v1h-1z").join("")
  expect tab.has_text(css("#gap"), "evening of 30 June. There's a gap because")
  expect not tab.has_text(css("#gap"), "only arrived")
}

test "a reading that's late for the cutoff counts for neither side" {
  tab = open_fair_test()
  pick(tab, "September")
  expect tab.texts(css(".sides li")) == [
    "257 tuning days 7 January to 29 September",
    "6 days for neither 30 September to 5 October",
    "84 test days 6 October to 31 December",
  ]
  expect tab.has_text(css("#gap"), "The reading for 30 September only arrived on 8 October.")
}
