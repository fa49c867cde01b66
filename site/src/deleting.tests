import test_tabs { css, open_tab, wait }
import ./answers
import ./driving { open_with_one_saved, save_as, standings }

with test_tabs

test "a deleted blend can be restored" {
  tab = open_with_one_saved()
  tab.click("Delete Odd couple")
  expect standings(tab)[0] == answers.odd_couple.row(1, "Your blend")
  tab.click("Restore")
  expect standings(tab) == answers.with_one_saved
}

test "Restore is on offer for ten seconds" {
  tab = open_tab("/")
  save_as(tab, "Mine")
  tab.click("Delete Mine")
  wait(9s)
  expect tab.is_visible("Restore")
  wait(2s)
  expect not tab.is_visible("Restore")
  expect tab.texts(css(".name")) == ["Plain average", "Your blend", "Tomorrow = today"]
}

test "restoring keeps both blends when another has taken the name since" {
  tab = open_with_one_saved()
  tab.click("Delete Odd couple")
  tab.click("Equal shares")
  save_as(tab, "Odd couple")
  tab.click("Restore")
  expect standings(tab)[0] == answers.odd_couple.row(1, "Odd couple (2)")
  expect standings(tab)[2] == answers.average.row(2, "Odd couple")
  expect tab.is_visible("Another blend has that name, so it's back as “Odd couple (2)”.")
}

test "a blend that's been saved again isn't restored" {
  tab = open_tab("/")
  save_as(tab, "Mine")
  tab.click("Delete Mine")
  save_as(tab, "Again")
  tab.click("Restore")
  expect tab.is_visible("This blend is already saved, as “Again”.")
  expect not tab.is_visible("Restore")
  expect standings(tab)[1] == answers.atlas.row(2, "Again")
  expect tab.texts(css(".name")) == ["Plain average", "Again", "Tomorrow = today"]
}

test "a delete that the storage refuses says so, and keeps the blend" {
  tab = open_tab("/")
  save_as(tab, "Mine")
  tab.set_storage_full(true)
  tab.click("Delete Mine")
  expect tab.is_visible("This browser wouldn't delete “Mine”.") and not tab.is_visible("Restore")
  expect standings(tab)[1] == answers.atlas.row(2, "Mine")
}

test "a blend that there's no room to restore stays on offer" {
  tab = open_with_one_saved()
  tab.click("Delete Odd couple")
  tab.set_storage_full(true)
  tab.click("Restore")
  expect standings(tab)[0] == answers.odd_couple.row(1, "Your blend")
  wait(1h)
  tab.set_storage_full(false)
  tab.click("Restore")
  tab.reload()
  tab.click("Leaderboard")
  expect standings(tab) == answers.with_one_saved
}

test "Restore stops saying that there's no room once another tab has found some" {
  (first, second) = (open_with_one_saved(), open_tab("/"))
  first.click("Delete Odd couple")
  first.store(:local, "blends", none)
  first.set_storage_full(true)
  first.click("Restore")
  expect first.is_visible("This browser has no room for “Odd couple”.")
  first.set_storage_full(false)
  save_as(second, "Three")
  wait(1h)
  expect not first.screen().contains("no room")
  first.click("Restore")
  for tab in [first, second] {
    expect tab.texts(css(".name")) == ["Odd couple", "Plain average", "Three", "Tomorrow = today"]
  }
}
