// Keeping the saved blends, in two tabs, with the storage sometimes full or damaged.
import json
import test_tabs { BrowserTab, css, open_tab, role, wait }
import ./answers
import ./driving { add_elder, on_the_sliders, open_with_one_saved, save_as, standings }

with test_tabs

test "two tabs save to one leaderboard" {
  (first, second) = (open_tab("/"), open_tab("/"))
  add_elder(first)
  first.type("Name", "Mine")
  second.type("Name", "Mine")
  first.click("Save")
  second.click("Save")
  expect second.is_visible("Another blend has that name.")
  save_as(second, "Yours")
  wait(1s)
  expect first.texts(css(".name")) == ["Mine", "Plain average", "Yours", "Tomorrow = today"]
}

test "a tab whose first save found no room lists another tab's blend, and can save again" {
  first = open_tab("/")
  first.click("Leaderboard")
  first.set_storage_full(true)
  save_as(first, "One")
  expect first.texts(css("form p")) == ["This browser has no room to save it."]
  first.set_storage_full(false)
  second = open_tab("/")
  second.click("Equal shares")
  save_as(second, "Three")
  expect standings(first).has(answers.average.row(1, "Three"))
  save_as(first, "One")
  both: List<Text> = [answers.average.row(1, "Three"), answers.atlas.row(3, "One")]
  for tab in [first, second] {
    expect standings(tab)[1..3] == both and tab.count(role(:alert)) == 0
    tab.reload()
    tab.click("Leaderboard")
    expect standings(tab)[1..3] == both
  }
}

test "a damaged list is set aside by the first save that finds room" {
  tab = open_tab("/")
  tab.store(:local, "blends", "not a list")
  tab.set_storage_full(true)
  save_as(tab, "One")
  expect tab.stored(:local, "blends") == "not a list"
  tab.set_storage_full(false)
  tab.click("Save")
  expect standings(tab)[1] == answers.atlas.row(2, "One")
  expect tab.stored(:local, "blends.unread") == "not a list"
}

test "a save keeps a blend that its tab hadn't heard of" {
  (first, second) = (open_with_one_saved(), open_tab("/", browser: "other"))
  second.store(:local, "blends", first.stored(:local, "blends"), is_heard: false)
  save_as(second, "Mine")
  expect second.texts(css(".name")) == ["Odd couple", "Plain average", "Mine", "Tomorrow = today"]
}

// The rest of this file saves, deletes and restores in any order.

// With so few names and blends, the steps often clash.
type Name = mine | yours
type Pick = Int where 0 <= it <= 2
type Action = save(Name, Pick) | save_elsewhere(Name, Pick) | delete(Pick) | restore | wipe
data Step { action: Action, is_full: Bool = false }
type Steps = List<Step> where it.size <= 8

fn with_room(actions: List<Action>) -> List<Step> { actions.map(action => Step { action }) }

type Start = one_deleted | empty | damaged
const damaged = "not a list"

fn stored_blends(tab: BrowserTab) -> List<Saved> {
  text = tab.stored(:local, "blends") else return []
  if text == damaged { return [] }
  (json.try_decode<Shelf>(text) else panic("the saved blends can't be read")).blends
}

// A new blend with a new name is saved if there's room, and is otherwise refused for lack of it.
fn save_pick(tab: BrowserTab, name: Name, pick: Pick, is_full: Bool) {
  tab.type("Elder, near", "{10 * (pick + 1)}")
  (kept, wanted) = (stored_blends(tab), Saved { name: name.name, blend: on_the_sliders(tab) })
  is_new = kept.all(saved => saved.name != wanted.name and saved.blend != wanted.blend)
  save_as(tab, name.name)
  expect stored_blends(tab) == if is_new and not is_full { kept + [wanted] } else { kept }
  expect tab.texts(css("form p")).any(says_no_room) == (is_new and is_full)
}

fn says_no_room(text: Str) -> Bool { text.contains("no room") }

fn expect_every_blend_listed(tab: BrowserTab) {
  others: List<Text> = ["Plain average", "Tomorrow = today", "Your blend"]
  listed = tab.texts(css(".leaderboard .name")).filter(name => not others.has(name))
  expect listed.sorted() == stored_blends(tab).map(saved => saved.name).sorted()
}

const restore_button = "[data-kind] button:not([aria-label=Dismiss])"

fn is_on_offer(tab: BrowserTab) -> Bool { tab.count(css(restore_button)) > 0 }

// Whatever the form says about the saved blends has to be true of them now.
fn expect_true_complaints(tab: BrowserTab) {
  blends = stored_blends(tab)
  for complaint in tab.texts(css("form p")) {
    if complaint.contains("already saved") {
      shown = on_the_sliders(tab)
      expect blends.any(saved => saved.blend == shown and complaint.contains("“{saved.name}”"))
    } else if complaint.contains("has that name") {
      expect blends.any(saved => saved.name == tab.value("Name"))
    }
  }
}

test "no blend is lost unless it's given up, and none is wrongly said to be saved" (
  start: Start,
  steps: Steps,
) {
  set_time_limit(3m)
  (tab, other) = (open_tab("/"), open_tab("/"))
  if start == :damaged { tab.store(:local, "blends", damaged) }
  for either in [tab, other] { either.click("Leaderboard") }
  opening = with_room(if start == :one_deleted { [:save(:mine, 0), :delete(0)] } else { [] })
  var deleted: Saved? = none
  for step in opening + steps + with_room([:save_elsewhere(:yours, 2), :restore, :delete(0)]) {
    var kept = stored_blends(tab)
    text_before = tab.stored(:local, "blends")
    tab.set_storage_full(step.is_full)
    match step.action {
      :save(name, pick) => save_pick(tab, name, pick, step.is_full)
      :save_elsewhere(name, pick) => save_pick(other, name, pick, step.is_full)
      :delete(pick) => if deleted is none and pick < kept.size {
        tab.click("Delete {kept[pick].name}")

        // The simulated browser refuses every write when it's full, even a shorter one.
        if not step.is_full { deleted = kept.remove(pick) }
      }
      :restore => if deleted is some(wanted) {
        tab.click("Restore")
        if stored_blends(tab).any(saved => saved.blend == wanted.blend) {
          deleted = none
        } else {
          expect step.is_full and tab.texts(css("[data-kind]")).any(says_no_room)
        }
      }
      :wipe => {
        tab.store(:local, "blends", none)
        kept.clear()
      }
    }

    wait(100ms)
    expect stored_blends(tab).starts_with(kept)
    expect is_on_offer(tab) == (deleted is not none)
    expect_true_complaints(tab)
    for either in [tab, other] {
      expect_every_blend_listed(either)
      if tab.stored(:local, "blends") != text_before {
        expect not either.texts(css("form p, [data-kind]")).any(says_no_room)
      }
    }
  }
}
