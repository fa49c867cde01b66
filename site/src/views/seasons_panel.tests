import test_tabs { css, open_tab }
import ../answers
import ../driving { add_elder }

with test_tabs

test "each season ranks the blend among its rivals" {
  tab = open_tab("/")
  add_elder(tab)
  tab.click("Seasons")
  expect tab.texts(css(".season .own strong")) == answers.season_errors
  expect tab.texts(css(".summer .label")).join(", ")
    == "Your blend, Cirrus, Plain average, Atlas, Boreal, Elder, Dynamo, Tomorrow = today"
  expect tab.texts(css(".summer strong")).join(" ") == answers.summer_errors
  expect tab.texts(css(".winter .badge")) == [answers.in_words(answers.winter_gain)]
  expect tab.texts(css(".autumn .badge")) == [answers.in_words(answers.autumn_gain)]
  months = ["Jan, Feb, Dec", "Mar to May", "Jun to Aug", "Sep to Nov"]
  expect tab.texts(css(".season .note"))
    == List.filled_by(4, i => "{months[i]} · {answers.season_days[i]} days")
  bar = tab.attribute(css(".winter .own .track span"), "style") else ""
  expect bar.contains("width: {answers.winter_bar}")
}

test "the seasons can be scored on near or distant days alone" {
  tab = open_tab("/")
  add_elder(tab)
  tab.click("Seasons")
  tab.click("Near")
  expect tab.texts(css(".season .own strong")) == answers.near_season_errors
  tab.click("Distant")
  expect tab.texts(css(".season .own strong")) == answers.distant_season_errors
  tab.click("Equal shares")
  expect tab.texts(css(".season .badge")) == List.filled(4, "Level with the average")
}
