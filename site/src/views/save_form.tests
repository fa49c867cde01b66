import test_tabs { css, open_tab }
import ../answers
import ../driving { open_with_one_saved, save_as, standings }

with test_tabs

test "a save that's refused says why, until the name or the blend changes" {
  tab = open_with_one_saved()
  tab.click("Save")
  expect tab.texts(css("form p")) == ["Give the blend a name first."]
  save_as(tab, "Again")
  expect tab.texts(css("form p")) == ["This blend is already saved, as “Odd couple”."]
  tab.click("Equal shares")
  expect tab.count(css("form p")) == 0 and tab.value("Name") == "Again"
  save_as(tab, "odd COUPLE")
  expect tab.texts(css("form p")) == ["Another blend has that name."]
}

test "a name can have 40 characters, not counting the spaces around it" {
  tab = open_tab("/")
  save_as(tab, "W".repeat(41))
  expect tab.texts(css("form p")) == ["Keep the name to 40 characters."]
  expect tab.stored(:local, "blends") is none
  save_as(tab, "  {"W".repeat(40)}  ")
  expect standings(tab)[1] == answers.atlas.row(2, "W".repeat(40))
}

test "a blend isn't said to be saved once it's been deleted" {
  tab = open_with_one_saved()
  save_as(tab, "A better name")
  expect tab.texts(css("form p")) == ["This blend is already saved, as “Odd couple”."]
  tab.click("Delete Odd couple")
  expect tab.count(css("form p")) == 0 and tab.value("Name") == "A better name"
}

test "the page doesn't say that a blend was saved when the storage is full" {
  tab = open_tab("/")
  tab.set_storage_full(true)
  save_as(tab, "No room")
  expect tab.texts(css("form p")) == ["This browser has no room to save it."]
  tab.set_storage_full(false)
  tab.click("Save")
  tab.reload()
  tab.click("Leaderboard")
  expect standings(tab)[1] == answers.atlas.row(2, "No room")
}

test "Save stops saying that there's no room once another tab removes something" {
  tab = open_tab("/")
  tab.store(:local, "other", "A large text")
  tab.set_storage_full(true)
  save_as(tab, "One")
  expect tab.texts(css("form p")) == ["This browser has no room to save it."]
  tab.set_storage_full(false)
  tab.store(:local, "other", none)
  expect tab.count(css("form p")) == 0 and tab.value("Name") == "One"
}
