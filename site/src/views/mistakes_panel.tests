import test_tabs { BrowserTab, css, open_tab }
import ../driving { path_of, strokes_in }

with test_tabs

fn open_mistakes() -> BrowserTab {
  tab = open_tab("/")
  tab.click("Shared mistakes")
  tab
}

fn correlations(tab: BrowserTab) -> Text { tab.texts(css(".cell")).join(" ") }

test "the correlations follow the range and the corrections" {
  tab = open_mistakes()
  expect correlations(tab) == "+0.90 +0.57 +0.53 +0.41 +0.39 +0.27 −0.10 −0.16 −0.05 0.00"
  tab.click("Near")
  expect correlations(tab) == "+0.90 +0.59 +0.58 +0.32 +0.31 +0.24 −0.08 −0.12 +0.01 +0.02"
  tab.click("Remove bias from Dynamo")
  expect correlations(tab) == "+0.90 +0.59 +0.58 +0.45 +0.41 +0.38 −0.08 −0.12 +0.01 +0.03"
}

test "a pair that differs has a mix that beats both" {
  tab = open_mistakes()
  expect tab.has_text(css("#verdict"), "Atlas's error was 2.04° and Elder's was 3.66°")
  expect tab.has_text(css("#verdict"), "74% Atlas and 26% Elder, has 1.70°")
  expect tab.has_text(css("#opposed"), "54% of the 1,032 forecasts")
  expect tab.count(css(".triangle .tone-blend")) == 1

  // In the first trial Atlas missed by +0.7° and Elder by −2.9°, and the axes reach to 15°.
  expect path_of(tab, ".cloud").starts_with("M52.33 59.67h0") and strokes_in(tab, ".cloud") == 1032
}

test "a pair that's alike has none" {
  tab = open_mistakes()
  tab.click("Atlas and Boreal: +0.90")
  expect tab.has_text(css("#verdict"), "No mix beats Atlas alone")
  expect tab.has_text(css("#opposed"), "16% of the 1,020 forecasts")
  expect tab.count(css(".triangle .tone-blend")) == 0
}

test "the arrows start at one point, and the best mix's ends between the others' tips" {
  tab = open_mistakes()

  // In degrees, Atlas's tip is at (2.04, 0) and Elder's at (-0.35, 3.64).
  for (tone, tip) in [
    ("model-atlas", "76.40 90.32"), ("model-elder", "23.60 9.68"), ("tone-blend", "62.86 69.64"),
  ] {
    expect path_of(tab, ".triangle svg.{tone}").starts_with("M31.28 90.32h0L{tip}M")
  }
}
