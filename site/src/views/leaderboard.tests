import test_tabs { BrowserTab, css, open_tab, role, wait }
import ../answers
import ../driving {
  add_elder, link_to, near_shares, save_as, save_sent_blend, shown_error, standings, store_class,
}
import ../plain_page { alone, blend_of, leaderboard, real_rows }
import ../rules/blend { Blend }

with test_tabs

fn open_with_one_saved() -> BrowserTab {
  tab = open_tab("/")
  add_elder(tab)
  save_as(tab, "Odd couple")
  tab
}

test "before anything is saved, the draft stands between the benchmarks" {
  tab = open_tab("/")
  tab.click("Leaderboard")
  expect standings(tab) == [
    answers.average.row(1, "Plain average"),
    answers.atlas.row(2, "Your blend"),
    answers.persistence.row(3, "Tomorrow = today"),
  ]
  expect tab.count(css(".empty")) == 1
}

test "a saved blend is ranked, outlasts a reload, and can be loaded" {
  tab = open_with_one_saved()
  expect standings(tab) == answers.with_one_saved and tab.value("Name") == ""
  tab.click("Equal shares")
  tab.reload()
  tab.click("Leaderboard")
  expect standings(tab)[1..3]
    == [answers.average.row(2, "Plain average"), answers.average.row(2, "Your blend")]
  tab.click("Load Odd couple")
  expect near_shares(tab) == "80% 0% 0% 0% 20%" and shown_error(tab) == answers.odd_couple.error
  expect standings(tab) == answers.with_one_saved
}

test "a blend of a model that's often missing changes neither the days nor the others' scores" {
  tab = open_with_one_saved()
  tab.type("Cirrus, near", "100")
  tab.type("Cirrus, distant", "100")
  save_as(tab, "All Cirrus")
  expect standings(tab)[..3] == answers.with_one_saved[..2] + [answers.cirrus.row(3, "All Cirrus")]
  expect tab.is_visible("Everyone is ranked on the same {answers.scored_days} days.")
}

test "a season and a range apply to everyone" {
  tab = open_with_one_saved()
  tab.type("Season", "Winter")
  tab.click("Near")
  expect tab.is_visible("Everyone is ranked on the same {answers.season_days[0]} days.")
  expect standings(tab) == answers.near_winter_standings
}

test "a save that's refused says why, until the name or the blend changes" {
  tab = open_with_one_saved()
  tab.click("Save")
  expect tab.texts(css("form p")) == ["Give the blend a name first."]
  save_as(tab, "Again")
  expect tab.texts(css("form p")) == ["This blend is already saved, as “Odd couple”."]
  tab.click("Equal shares")
  expect tab.count(css("form p")) == 0 and tab.value("Name") == "Again"
  save_as(tab, "odd COUPLE")
  expect tab.texts(css("form p")) == ["Another blend has that name."]
}

test "a name can have 40 characters, not counting the spaces around it" {
  tab = open_tab("/")
  save_as(tab, "W".repeat(41))
  expect tab.texts(css("form p")) == ["Keep the name to 40 characters."]
  expect tab.stored(:local, "blends") is none
  save_as(tab, "  {"W".repeat(40)}  ")
  expect standings(tab)[1] == answers.atlas.row(2, "W".repeat(40))
}

test "a blend isn't said to be saved once it's been deleted" {
  tab = open_with_one_saved()
  save_as(tab, "A better name")
  expect tab.texts(css("form p")) == ["This blend is already saved, as “Odd couple”."]
  tab.click("Delete Odd couple")
  expect tab.count(css("form p")) == 0 and tab.value("Name") == "A better name"
}

test "a blend may have a benchmark's name" {
  tab = open_tab("/")
  save_as(tab, "Plain average")
  expect standings(tab)[..2]
    == [answers.average.row(1, "Plain average"), answers.atlas.row(2, "Plain average")]
}

test "a deleted blend can be restored" {
  tab = open_with_one_saved()
  tab.click("Delete Odd couple")
  expect standings(tab)[0] == answers.odd_couple.row(1, "Your blend")
  tab.click("Restore")
  expect standings(tab) == answers.with_one_saved
}

test "Restore is on offer for ten seconds" {
  tab = open_tab("/")
  save_as(tab, "Mine")
  tab.click("Delete Mine")
  wait(9s)
  expect tab.is_visible("Restore")
  wait(2s)
  expect not tab.is_visible("Restore")
  expect tab.texts(css(".name")) == ["Plain average", "Your blend", "Tomorrow = today"]
}

test "a blend that's been saved again isn't restored" {
  tab = open_tab("/")
  save_as(tab, "Mine")
  tab.click("Delete Mine")
  save_as(tab, "Again")
  tab.click("Restore")
  expect tab.is_visible("This blend is already saved, as “Again”.")
  expect not tab.is_visible("Restore")
  expect standings(tab)[1] == answers.atlas.row(2, "Again")
  expect tab.texts(css(".name")) == ["Plain average", "Again", "Tomorrow = today"]
}

test "a delete that the storage refuses says so, and keeps the blend" {
  tab = open_tab("/")
  save_as(tab, "Mine")
  tab.set_storage_full(true)
  tab.click("Delete Mine")
  expect tab.is_visible("This browser wouldn't delete “Mine”.") and not tab.is_visible("Restore")
  expect standings(tab)[1] == answers.atlas.row(2, "Mine")
}

test "restoring keeps both blends when another has taken the name since" {
  tab = open_with_one_saved()
  tab.click("Delete Odd couple")
  tab.click("Equal shares")
  save_as(tab, "Odd couple")
  tab.click("Restore")
  expect standings(tab)[0] == answers.odd_couple.row(1, "Odd couple (2)")
  expect standings(tab)[2] == answers.average.row(2, "Odd couple")
  expect tab.is_visible("Another blend has that name, so it's back as “Odd couple (2)”.")
}

test "a blend that there's no room to restore stays on offer" {
  tab = open_with_one_saved()
  tab.click("Delete Odd couple")
  tab.set_storage_full(true)
  tab.click("Restore")
  expect standings(tab)[0] == answers.odd_couple.row(1, "Your blend")
  wait(1h)
  tab.set_storage_full(false)
  tab.click("Restore")
  tab.reload()
  tab.click("Leaderboard")
  expect standings(tab) == answers.with_one_saved
}

test "two tabs save to one leaderboard" {
  (first, second) = (open_tab("/"), open_tab("/"))
  add_elder(first)
  first.type("Name", "Mine")
  second.type("Name", "Mine")
  first.click("Save")
  second.click("Save")
  expect second.is_visible("Another blend has that name.")
  save_as(second, "Yours")
  wait(1s)
  expect first.texts(css(".name")) == ["Mine", "Plain average", "Yours", "Tomorrow = today"]
}

test "the page doesn't say that a blend was saved when the storage is full" {
  tab = open_tab("/")
  tab.set_storage_full(true)
  save_as(tab, "No room")
  expect tab.texts(css("form p")) == ["This browser has no room to save it."]
  tab.set_storage_full(false)
  tab.click("Save")
  tab.reload()
  tab.click("Leaderboard")
  expect standings(tab)[1] == answers.atlas.row(2, "No room")
}

test "a tab whose first save found no room lists another tab's blend, and can save again" {
  first = open_tab("/")
  first.click("Leaderboard")
  first.set_storage_full(true)
  save_as(first, "One")
  expect first.texts(css("form p")) == ["This browser has no room to save it."]
  first.set_storage_full(false)
  second = open_tab("/")
  second.click("Equal shares")
  save_as(second, "Three")
  expect standings(first).has(answers.average.row(1, "Three"))
  save_as(first, "One")
  both: List<Text> = [answers.average.row(1, "Three"), answers.atlas.row(3, "One")]
  for tab in [first, second] {
    expect standings(tab)[1..3] == both and tab.count(role(:alert)) == 0
    tab.reload()
    tab.click("Leaderboard")
    expect standings(tab)[1..3] == both
  }
}

test "Restore stops saying that there's no room once another tab has found some" {
  (first, second) = (open_with_one_saved(), open_tab("/"))
  first.click("Delete Odd couple")
  first.store(:local, "blends", none)
  first.set_storage_full(true)
  first.click("Restore")
  expect first.is_visible("This browser has no room for “Odd couple”.")
  first.set_storage_full(false)
  save_as(second, "Three")
  wait(1h)
  expect not first.screen().contains("no room")
  first.click("Restore")
  for tab in [first, second] {
    expect tab.texts(css(".name")) == ["Odd couple", "Plain average", "Three", "Tomorrow = today"]
  }
}

test "Save stops saying that there's no room once another tab removes something" {
  tab = open_tab("/")
  tab.store(:local, "other", "A large text")
  tab.set_storage_full(true)
  save_as(tab, "One")
  expect tab.texts(css("form p")) == ["This browser has no room to save it."]
  tab.set_storage_full(false)
  tab.store(:local, "other", none)
  expect tab.count(css("form p")) == 0 and tab.value("Name") == "One"
}

test "a damaged list is set aside by the first save that finds room" {
  tab = open_tab("/")
  tab.store(:local, "blends", "not a list")
  tab.set_storage_full(true)
  save_as(tab, "One")
  expect tab.stored(:local, "blends") == "not a list"
  tab.set_storage_full(false)
  tab.click("Save")
  expect standings(tab)[1] == answers.atlas.row(2, "One")
  expect tab.stored(:local, "blends.unread") == "not a list"
}

test "a save keeps a blend that its tab hadn't heard of" {
  (first, second) = (open_with_one_saved(), open_tab("/", browser: "other"))
  second.store(:local, "blends", first.stored(:local, "blends"), is_heard: false)
  save_as(second, "Mine")
  expect second.texts(css(".name")) == ["Odd couple", "Plain average", "Mine", "Tomorrow = today"]
}

fn bars_in(tab: BrowserTab, row: Str) -> List<Text> {
  [1, 2].map(n => tab.attribute(css("{row} .share-bar:nth-child({n})"), "aria-label") else "")
}

test "a row shows its blend's shares and corrections" {
  tab = open_with_one_saved()
  tab.click("Remove bias from Boreal")
  expect bars_in(tab, ".leaderboard tr:has(.current)")
    == ["Atlas 80%, Elder 20%", "Atlas 75%, Elder 25%"]
  expect tab.texts(css(".recipe small")) == ["Bias removed: Boreal"]
}

test "a saved blend's row keeps its own shares when the sliders move" {
  tab = open_with_one_saved()
  tab.type("Cirrus, near", "100")
  tab.type("Cirrus, distant", "100")
  expect bars_in(tab, ".leaderboard tbody tr:first-child")
    == ["Atlas 80%, Elder 20%", "Atlas 75%, Elder 25%"]
}

fn atlas_with_elder(share: Int) -> Blend {
  percents: List<Int> = [100 - share, 0, 0, 0, share]
  blend_of(percents, percents)
}

test "a whole class's blends are ranked together, across the table's pages" {
  tab = open_tab("/")
  entered = store_class(tab, 40, atlas_with_elder)
  tab.click("Leaderboard")
  first_page = standings(tab)
  tab.click("Next page")
  expect first_page + standings(tab) == leaderboard(real_rows(), entered)
}

// Each of the thirty beats Atlas alone.
fn open_with_thirty_saved() -> BrowserTab {
  tab = open_tab("/")
  _ = store_class(tab, 30, student => atlas_with_elder(student + 1))
  tab
}

test "saving turns the leaderboard to the new row, and then lets its pages be turned" {
  tab = open_with_thirty_saved()
  save_as(tab, "Last")
  expect standings(tab).has(answers.atlas.row(32, "Last"))
  tab.click("Previous page")
  tab.type("Elder, near", "100")
  expect standings(tab).size == 25
  save_as(tab, "Worse still")
  expect tab.texts(css(".name")).has("Worse still")
  add_elder(tab)
  save_as(tab, "Odd couple")
  expect standings(tab)[0] == answers.odd_couple.row(1, "Odd couple")
}

test "a blend that's saved from a link is shown too" {
  tab = open_with_thirty_saved()
  tab.visit(link_to(alone(:cirrus)))
  save_sent_blend(tab)
  expect standings(tab).has(answers.cirrus.row(33, "Sent"))
}

test "the new row is scrolled into the window, on a laptop and on a phone" {
  set_time_limit(2m)
  tab = open_with_thirty_saved()
  tab.resize(each(1280, 375), 700)
  save_as(tab, "Last")
  wait(1s)
  row = tab.bounding_box(css(".leaderboard tr:has(.current)"))
  expect row.y >= 0.0 and row.y + row.height <= 700.0
}
