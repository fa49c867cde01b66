import test_tabs { BrowserTab, css, open_tab }
import ../answers
import ../driving { path_of, strokes_in }

with test_tabs

fn open_mistakes() -> BrowserTab {
  tab = open_tab("/")
  tab.click("Shared mistakes")
  tab
}

fn correlations(tab: BrowserTab) -> Text { tab.texts(css(".cell")).join(" ") }

fn opposed_text(pair: answers.Pair) -> Text {
  "{pair.percent_opposed}% of the {pair.forecasts.with_commas()} forecasts"
}

test "the correlations follow the range and the corrections" {
  tab = open_mistakes()
  expect correlations(tab) == answers.distant_correlations
  tab.click("Near")
  expect correlations(tab) == answers.near_correlations
  tab.click("Remove bias from Dynamo")
  expect correlations(tab) == answers.near_correlations_with_dynamo_corrected
}

test "a pair that differs has a mix that beats both" {
  tab = open_mistakes()
  (errors, share) = (answers.mix_errors, answers.elder_in_best_mix)
  expect tab.has_text(css("#verdict"), "Atlas's error was {errors[0]} and Elder's was {errors[1]}")
  expect tab.has_text(css("#verdict"), "{100 - share}% Atlas and {share}% Elder, has {errors[2]}")
  expect tab.has_text(css("#opposed"), opposed_text(answers.atlas_and_elder))
  expect tab.count(css(".triangle .tone-blend")) == 1
  expect path_of(tab, ".cloud").starts_with("M{answers.first_dot}h0")
  expect strokes_in(tab, ".cloud") == answers.atlas_and_elder.forecasts
}

test "a pair that's alike has none" {
  tab = open_mistakes()
  tab.click("Atlas and Boreal: {answers.distant_correlations.cut(' ').0}")
  expect tab.has_text(css("#verdict"), "No mix beats Atlas alone")
  expect tab.has_text(css("#opposed"), opposed_text(answers.atlas_and_boreal))
  expect tab.count(css(".triangle .tone-blend")) == 0
}

test "the arrows start at one point, and the best mix's ends between the others' tips" {
  tab = open_mistakes()
  for i, tone in ["model-atlas", "model-elder", "tone-blend"] {
    expect path_of(tab, ".triangle svg.{tone}")
      .starts_with("M{answers.arrow_origin}h0L{answers.arrow_tips[i]}M")
  }
}
