import test_tabs { css, open_tab }
import ../answers
import ../driving { add_elder }

with test_tabs

test "following the first hint meets the first goal" {
  tab = open_tab("/")
  expect tab.count(css(".met")) == 0 and tab.has_text(css("#hint"), "Try giving Elder")
  tab.type("Elder, near", "10")
  expect tab.count(css(".met")) == 1 and tab.has_text(css("#hint"), "tune each column")
  add_elder(tab)
  expect tab.count(css(".met")) == 2 and tab.has_text(css("#hint"), "bias")
}

test "the last goal can be met" {
  tab = open_tab("/")
  tab.click("Remove bias from Dynamo")
  for (slider, share) in [("Cirrus, near", "68"), ("Dynamo, near", "31"), ("Elder, near", "10")] {
    tab.type(slider, share)
  }

  for (slider, share) in [("Dynamo, distant", "45"), ("Elder, distant", "20")] {
    tab.type(slider, share)
  }

  expect tab.count(css(".met")) == 3
  expect tab.has_text(css("#hint"), "That's {answers.in_words(answers.last_goal_gain)}")
}
