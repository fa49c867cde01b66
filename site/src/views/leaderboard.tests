import test_tabs { BrowserTab, css, open_tab, wait }
import ../answers
import ../driving {
  add_elder, link_to, near_shares, open_with_one_saved, save_as, save_sent_blend, shown_error,
  standings, store_class,
}
import ../plain_page { alone, blend_of, leaderboard, real_rows }
import ../rules/blend { Blend }

with test_tabs

test "before anything is saved, the draft stands between the benchmarks" {
  tab = open_tab("/")
  tab.click("Leaderboard")
  expect standings(tab) == [
    answers.average.row(1, "Plain average"),
    answers.atlas.row(2, "Your blend"),
    answers.persistence.row(3, "Tomorrow = today"),
  ]
  expect tab.count(css(".empty")) == 1
}

test "a saved blend is ranked, outlasts a reload, and can be loaded" {
  tab = open_with_one_saved()
  expect standings(tab) == answers.with_one_saved and tab.value("Name") == ""
  tab.click("Equal shares")
  tab.reload()
  tab.click("Leaderboard")
  expect standings(tab)[1..3]
    == [answers.average.row(2, "Plain average"), answers.average.row(2, "Your blend")]
  tab.click("Load Odd couple")
  expect near_shares(tab) == "80% 0% 0% 0% 20%" and shown_error(tab) == answers.odd_couple.error
  expect standings(tab) == answers.with_one_saved
}

test "a blend of a model that's often missing changes neither the days nor the others' scores" {
  tab = open_with_one_saved()
  tab.type("Cirrus, near", "100")
  tab.type("Cirrus, distant", "100")
  save_as(tab, "All Cirrus")
  expect standings(tab)[..3] == answers.with_one_saved[..2] + [answers.cirrus.row(3, "All Cirrus")]
  expect tab.is_visible("Everyone is ranked on the same {answers.scored_days} days.")
}

test "a season and a range apply to everyone" {
  tab = open_with_one_saved()
  tab.type("Season", "Winter")
  tab.click("Near")
  expect tab.is_visible("Everyone is ranked on the same {answers.season_days[0]} days.")
  expect standings(tab) == answers.near_winter_standings
}

test "a blend may have a benchmark's name" {
  tab = open_tab("/")
  save_as(tab, "Plain average")
  expect standings(tab)[..2]
    == [answers.average.row(1, "Plain average"), answers.atlas.row(2, "Plain average")]
}

fn bars_in(tab: BrowserTab, row: Str) -> List<Text> {
  [1, 2].map(n => tab.attribute(css("{row} .share-bar:nth-child({n})"), "aria-label") else "")
}

test "a row shows its blend's shares and corrections" {
  tab = open_with_one_saved()
  tab.click("Remove bias from Boreal")
  expect bars_in(tab, ".leaderboard tr:has(.current)")
    == ["Atlas 80%, Elder 20%", "Atlas 75%, Elder 25%"]
  expect tab.texts(css(".recipe small")) == ["Bias removed: Boreal"]
}

test "a saved blend's row keeps its own shares when the sliders move" {
  tab = open_with_one_saved()
  tab.type("Cirrus, near", "100")
  tab.type("Cirrus, distant", "100")
  expect bars_in(tab, ".leaderboard tbody tr:first-child")
    == ["Atlas 80%, Elder 20%", "Atlas 75%, Elder 25%"]
}

fn atlas_with_elder(share: Int) -> Blend {
  percents: List<Int> = [100 - share, 0, 0, 0, share]
  blend_of(percents, percents)
}

test "a whole class's blends are ranked together, across the table's pages" {
  tab = open_tab("/")
  entered = store_class(tab, 40, atlas_with_elder)
  tab.click("Leaderboard")
  first_page = standings(tab)
  tab.click("Next page")
  expect first_page + standings(tab) == leaderboard(real_rows(), entered)
}

// Each of the thirty beats Atlas alone.
fn open_with_thirty_saved() -> BrowserTab {
  tab = open_tab("/")
  _ = store_class(tab, 30, student => atlas_with_elder(student + 1))
  tab
}

test "saving turns the leaderboard to the new row, and then lets its pages be turned" {
  tab = open_with_thirty_saved()
  save_as(tab, "Last")
  expect standings(tab).has(answers.atlas.row(32, "Last"))
  tab.click("Previous page")
  tab.type("Elder, near", "100")
  expect standings(tab).size == 25
  save_as(tab, "Worse still")
  expect tab.texts(css(".name")).has("Worse still")
  add_elder(tab)
  save_as(tab, "Odd couple")
  expect standings(tab)[0] == answers.odd_couple.row(1, "Odd couple")
}

test "a blend that's saved from a link is shown too" {
  tab = open_with_thirty_saved()
  tab.visit(link_to(alone(:cirrus)))
  save_sent_blend(tab)
  expect standings(tab).has(answers.cirrus.row(33, "Sent"))
}

test "the new row is scrolled into the window, on a laptop and on a phone" {
  set_time_limit(2m)
  tab = open_with_thirty_saved()
  tab.resize(each(1280, 375), 700)
  save_as(tab, "Last")
  wait(1s)
  row = tab.bounding_box(css(".leaderboard tr:has(.current)"))
  expect row.y >= 0.0 and row.y + row.height <= 700.0
}
