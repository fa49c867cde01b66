// The locks on the sliders.
import test_tabs { BrowserTab, css, open_blank_tab, open_tab, role }
import ../answers
import ../driving {
  change_draft_outside, copied_link, distant_shares, drag_through, lock_label, locked, near_shares,
  point_at_share, save_as, shown_error, standings, toggle_lock,
}
import ../plain_page { blend_of }

with test_tabs

fn open_with_atlas_locked_at_20() -> BrowserTab {
  tab = open_tab("/")
  tab.click("Equal shares")
  toggle_lock(tab, :atlas, :near)
  tab
}

fn near_error(tab: BrowserTab) -> Text { tab.texts(css(".headline dd"))[0] }

test "a blend from a handout can be entered by locking each share once it's set" {
  tab = open_tab("/")
  for (model, share) in [(Model.atlas, 20), (:boreal, 0), (:cirrus, 42)] {
    tab.type("{model.label}, near", "{share}")
    toggle_lock(tab, model, :near)
  }

  tab.type("Dynamo, near", "28")
  expect near_shares(tab) == "20% 0% 42% 28% 10%" and near_error(tab) == "1.10°"
  expect distant_shares(tab) == "100% 0% 0% 0% 0%"
  for (model, share) in [(Model.atlas, 40), (:boreal, 0), (:cirrus, 3)] {
    tab.type("{model.label}, distant", "{share}")
    toggle_lock(tab, model, :distant)
  }

  tab.type("Dynamo, distant", "37")
  tab.click("Remove bias from Dynamo")
  expect distant_shares(tab) == "40% 0% 3% 37% 20%" and shown_error(tab) == answers.tuned.error
  expect locked(tab) == [
    "Atlas near", "Boreal near", "Cirrus near", "Atlas distant", "Boreal distant", "Cirrus distant",
  ]
}

test "a lock changes no score, and holds its share in one range only" {
  tab = open_with_atlas_locked_at_20()
  expect shown_error(tab) == answers.average.error
  tab.type("Elder, near", "50")
  expect near_shares(tab) == "20% 10% 10% 10% 50%"
  tab.type("Elder, distant", "60")
  expect distant_shares(tab) == "10% 10% 10% 10% 60%" and shown_error(tab) == "1.97°"
}

test "a share that's locked at nothing gets nothing" {
  tab = open_tab("/")
  toggle_lock(tab, :boreal, :near)
  tab.type("Atlas, near", "40")
  expect near_shares(tab) == "40% 0% 20% 20% 20%" and near_error(tab) == "1.07°"
}

test "sliding out and back around a lock loses nothing" {
  tab = open_with_atlas_locked_at_20()
  tab.type("Cirrus, near", "50")
  expect near_shares(tab) == "20% 10% 50% 10% 10%"
  drag_through(tab, "Elder, near", [10, 80])
  expect near_shares(tab) == "20% 0% 0% 0% 80%"
  point_at_share(tab, "Elder, near", 10)
  tab.pointer_up()
  expect near_shares(tab) == "20% 10% 50% 10% 10%" and near_error(tab) == "1.02°"
}

test "a locked slider doesn't move, and can be unlocked by keyboard" {
  tab = open_with_atlas_locked_at_20()

  // A test can't aim at a disabled control, so this aims at its thumb through the box around it.
  around = css(".slider:has(input:disabled)")
  tab.point_at(around, 29.0, 12.0)
  tab.pointer_down()
  tab.point_at(around, 90.0, 12.0)
  tab.pointer_up()
  tab.press(each("right", "down"))
  expect tab.is_disabled("Atlas, near") and near_shares(tab) == "20% 20% 20% 20% 20%"
  tab.focus("Remove bias from Atlas")
  tab.press("tab")
  expect tab.is_focused(lock_label(:atlas, :near))
  tab.press(each("space", "enter"))
  tab.type("Atlas, near", "60")
  expect near_shares(tab) == "60% 10% 10% 10% 10%" and locked(tab).is_empty()
}

test "a lock isn't a step for Undo, which releases it only by changing its share" {
  tab = open_with_atlas_locked_at_20()
  tab.type("Elder, near", "50")
  tab.click("Undo")
  expect near_shares(tab) == "20% 20% 20% 20% 20%" and locked(tab) == ["Atlas near"]
  tab.click("Undo")
  expect near_shares(tab) == "100% 0% 0% 0% 0%" and locked(tab).is_empty()
  expect tab.is_disabled("Undo")
}

test "the fitted blend releases the locks whose shares it changes" {
  tab = open_tab("/")
  tab.click("Equal shares")
  for range in Range.all { toggle_lock(tab, :elder, range) }
  tab.click(role(:tab, "Fair test"))
  tab.click("Put it on the sliders")
  expect near_shares(tab) == "30% 0% 50% 10% 10%" and distant_shares(tab) == "40% 0% 10% 30% 20%"
  expect locked(tab) == ["Elder distant"]
}

test "a lock isn't saved or sent, and a reload releases it" {
  tab = open_with_atlas_locked_at_20()
  tab.type("Elder, near", "50")
  other = open_tab("/", browser: "classmate")
  change_draft_outside(other, blend_of([20, 10, 10, 10, 50], [20; 5]))
  for student in [tab, other] { save_as(student, "Held") }
  expect standings(tab)[1].starts_with("2 Held 1.643° ")
  expect copied_link(tab, "Held") == copied_link(other, "Held")
  expect tab.stored(:local, "blends") is not none
  expect tab.stored(:local, "blends") == other.stored(:local, "blends")
  expect locked(tab) == ["Atlas near"]
  tab.reload()
  expect near_shares(tab) == "20% 10% 10% 10% 50%" and locked(tab).is_empty()
}

test "Equal shares and Load release the locks whose shares they change" {
  tab = open_with_atlas_locked_at_20()
  tab.type("Elder, near", "50")
  save_as(tab, "Held")
  toggle_lock(tab, :elder, :near)
  tab.click("Equal shares")
  expect near_shares(tab) == "20% 20% 20% 20% 20%" and locked(tab) == ["Atlas near"]
  toggle_lock(tab, :boreal, :near)
  tab.click("Load Held")
  expect near_shares(tab) == "20% 10% 10% 10% 50%" and locked(tab) == ["Atlas near"]
}

test "a slider that's dragged past what's left stops there, thumb and all" {
  tab = open_with_atlas_locked_at_20()
  drag_through(tab, "Elder, near", [20, 90, 100])
  tab.pointer_up()
  tab.press_in("Elder, near", "right")
  expect near_shares(tab) == "20% 0% 0% 0% 80%" and tab.value("Elder, near") == "80"
  tab.press_in("Elder, near", "left")
  expect tab.value("Elder, near") == "79"
  tab.type("Elder, near", "20")
  expect near_shares(tab) == "20% 20% 20% 20% 20%"
}

test "the only unlocked slider stays put, with nothing to undo" {
  tab = open_tab("/")
  for model in Model.all[1..] { toggle_lock(tab, model, :near) }
  tab.type("Atlas, near", "50")
  expect near_shares(tab) == "100% 0% 0% 0% 0%" and tab.value("Atlas, near") == "100"
  expect tab.is_disabled("Undo")
}

test "a share that's locked between two moves of one slider stays where it was locked" {
  tab = open_tab("/")
  tab.click("Equal shares")
  tab.type("Elder, near", "60")
  toggle_lock(tab, :atlas, :near)
  tab.type("Elder, near", "30")
  expect near_shares(tab) == "10% 20% 20% 20% 30%" and locked(tab) == ["Atlas near"]
  toggle_lock(tab, :atlas, :near)
  tab.type("Elder, near", "65")
  expect near_shares(tab) == "5% 10% 10% 10% 65%"
}

test "a lock in the other range, or one that's taken off again, doesn't cost a slide its way back" {
  tab = open_tab("/")
  tab.type("Elder, near", "100")
  toggle_lock(tab, :atlas, :distant)
  for _ in 0..2 { toggle_lock(tab, :atlas, :near) }
  tab.type("Elder, near", "0")
  expect near_shares(tab) == "100% 0% 0% 0% 0%"
}

test "a screen reader is told which shares are locked" {
  tab = open_with_atlas_locked_at_20()
  expect tab.attribute("Atlas, near", "aria-valuetext") == "20%, locked"
  expect tab.attribute("Atlas, distant", "aria-valuetext") == "20%"
  expect tab.attribute(lock_label(:atlas, :distant), "aria-pressed") == "false"
}

test "on a phone a lock takes a tap, and leaves its slider as long as it was" {
  tab = open_blank_tab()
  tab.add_touch_screen()
  tab.resize(375, 740)
  tab.visit("/")
  tab.tap(lock_label(:atlas, :near))
  expect locked(tab) == ["Atlas near"] and not tab.overflows_horizontally(css("html"))
  (slider, lock) = (tab.bounding_box("Atlas, near"), tab.bounding_box(lock_label(:atlas, :near)))
  expect slider.width >= 113.0 and lock.width >= 40.0 and lock.height >= 40.0
  expect not slider.overlaps(lock)
}

test "in a wide window a slider has a pixel for each of its steps" {
  tab = open_tab("/")
  tab.resize(each(768, 1024, 1280), 800)
  expect tab.bounding_box("Atlas, near").width >= 100.0 + 16.0
}
