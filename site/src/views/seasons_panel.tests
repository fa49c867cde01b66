import test_tabs { css, open_tab }
import ../driving { add_elder }

with test_tabs

test "each season ranks the blend among its rivals" {
  tab = open_tab("/")
  add_elder(tab)
  tab.click("Seasons")
  expect tab.texts(css(".season .own strong")) == ["1.80°", "1.43°", "1.21°", "1.31°"]
  expect tab.texts(css(".summer .label")).join(", ")
    == "Your blend, Cirrus, Plain average, Atlas, Boreal, Elder, Dynamo, Tomorrow = today"
  expect tab.texts(css(".summer strong")).join(" ")
    == "1.21° 1.40° 1.40° 1.42° 2.31° 2.68° 3.24° 3.32°"
  expect tab.texts(css(".winter .badge")) == ["10.3% worse than the average"]
  expect tab.texts(css(".autumn .badge")) == ["9.7% better than the average"]
  expect tab.texts(css(".season .note")) == [
    "Jan, Feb, Dec · 84 days",
    "Mar to May · 90 days",
    "Jun to Aug · 91 days",
    "Sep to Nov · 82 days",
  ]

  // The longest bar is persistence's 4.3043° in autumn, and the blend has 1.7980° in winter.
  expect (tab.attribute(css(".winter .own .track span"), "style") else "").contains("width: 41.7")
}

test "the seasons can be scored on near or distant days alone" {
  tab = open_tab("/")
  add_elder(tab)
  tab.click("Seasons")
  tab.click("Near")
  expect tab.texts(css(".season .own strong")) == ["1.42°", "1.06°", "0.99°", "1.10°"]
  tab.click("Distant")
  expect tab.texts(css(".season .own strong")) == ["2.11°", "1.72°", "1.40°", "1.50°"]
  tab.click("Equal shares")
  expect tab.texts(css(".season .badge")) == List.filled(4, "Level with the average")
}
