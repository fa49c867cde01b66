import test_tabs { css, open_tab, role }
import ./answers
import ./driving { add_elder, distant_shares, near_shares, shown_error }
import ./focus { Topic }

with test_tabs

test "the page opens with the best model alone, beside its rivals" {
  tab = open_tab("/")
  expect near_shares(tab) == "100% 0% 0% 0% 0%"
  expect tab.texts(css(".alone")) == answers.model_errors.map(it => "{it} alone")
  expect tab.texts(css(".rivals strong"))
    == [answers.atlas, answers.average, answers.atlas, answers.persistence].map(it => it.error)
  expect tab.is_visible("Best model, Atlas")
    and tab.has_text(css(".scoreboard"), "same {answers.scored_days} days")
}

test "the sliders say what stands in for a model that's alone and missing" {
  expect open_tab("/")
    .has_text(css(".mixer"), "“Alone” has the other models standing in on a model's missing days.")
}

test "giving the worst model a share lowers the error" {
  tab = open_tab("/")
  add_elder(tab)
  expect near_shares(tab) == "80% 0% 0% 0% 20%" and distant_shares(tab) == "75% 0% 0% 0% 25%"
  expect tab.attribute(css(".ranges > :last-child .share-bar"), "aria-label")
    == "Atlas 75%, Elder 25%"
  expect shown_error(tab) == answers.odd_couple.error
  expect tab.texts(css(".headline dd")) == [answers.odd_couple_near, answers.odd_couple_distant]
}

test "removing a drifting model's bias helps it" {
  tab = open_tab("/")
  tab.type("Dynamo, near", "100")
  tab.type("Dynamo, distant", "100")
  expect shown_error(tab) == answers.dynamo_error
  tab.click("Remove bias from Dynamo")
  expect shown_error(tab) == answers.corrected_dynamo_error
  expect tab.is_visible("{answers.dynamo_error} → {answers.corrected_dynamo_error} alone")
  tab.click("Remove bias from Dynamo")
  expect shown_error(tab) == answers.dynamo_error
}

test "equal shares score as the plain average does" {
  tab = open_tab("/")
  tab.click("Equal shares")
  expect distant_shares(tab) == "20% 20% 20% 20% 20%" and shown_error(tab) == answers.average.error
}

test "sliding to 100 and back loses nothing" {
  tab = open_tab("/")
  add_elder(tab)
  for share in ["60", "99", "100", "50"] { tab.type("Cirrus, near", share) }
  expect near_shares(tab) == "40% 0% 50% 0% 10%"
}

test "the sliders outlast a reload, and another tab has its own" {
  tab = open_tab("/")
  add_elder(tab)
  tab.reload()
  expect shown_error(tab) == answers.odd_couple.error
    and shown_error(open_tab("/")) == answers.atlas.error
}

test "the year can be downloaded" {
  tab = open_tab("/")
  tab.click("Download the data")
  [file] = tab.downloads() else panic("there should be one download")
  lines = file.text().trim().lines()
  expect lines.size == 1 + 365 * 6 and lines[1] == "1,1,2.6,0,1.3,3.1,2.2,1.1,3.9"
}

test "the sliders work when the storage is full" {
  tab = open_tab("/")
  tab.set_storage_full(true)
  add_elder(tab)
  expect shown_error(tab) == answers.odd_couple.error
}

test "random use never breaks the page, and the shares always add up" {
  set_time_limit(3m)
  tab = open_tab("/")
  tab.click(role(:tab, each(Topic.all).label))
  tab.run_random_steps(30)
  for column in [".share-near", ".share-distant"] {
    expect tab.texts(css(column)).sum(text => text.replace("%", "").to_int() else 0) == 100
  }
}
