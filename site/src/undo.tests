// Examples of what counts as one step for Undo. workbench.tests tries the steps in any order.
import test_tabs { open_tab }
import ./driving { change_draft_outside, drag_through, near_shares, point_at_share }
import ./plain_page { blend_of }

with test_tabs

const elder = "Elder, near"
const atlas_alone = "100% 0% 0% 0% 0%"

test "Undo takes back a whole slide, and a slide after it starts from what's shown" {
  tab = open_tab("/")
  expect tab.is_disabled("Undo")
  tab.click("Equal shares")
  for share in ["30", "40", "60"] { tab.type(elder, share) }
  tab.click("Undo")
  expect near_shares(tab) == "20% 20% 20% 20% 20%"
  tab.click("Undo")
  tab.type(elder, "10")
  expect near_shares(tab) == "90% 0% 0% 0% 10%"
}

test "a blend that was put on the sliders from outside is the one that they move" {
  tab = open_tab("/")
  tab.type(elder, "20")
  change_draft_outside(tab, blend_of([0, 50, 50, 0, 0], [20; 5]))
  tab.type(elder, "10")
  expect near_shares(tab) == "0% 45% 45% 0% 10%"
  tab.click("Undo")
  expect near_shares(tab) == "0% 50% 50% 0% 0%"
  tab.click("Undo")
  expect near_shares(tab) == "80% 0% 0% 0% 20%"
}

test "two drags of one slider are two steps for Undo" {
  tab = open_tab("/")
  width = tab.bounding_box(elder).width
  var left_at = List<Text>()
  for fraction in [0.25, 0.8] {
    tab.point_at(elder, width * (fraction - 0.1), 12.0)
    tab.pointer_down()
    tab.point_at(elder, width * fraction, 12.0)
    tab.pointer_up()
    left_at.push(near_shares(tab))
  }

  tab.click("Undo")
  expect near_shares(tab) == left_at[0] and left_at[0] != left_at[1]
  tab.click("Undo")
  expect near_shares(tab) == atlas_alone and tab.is_disabled("Undo")
}

test "the keys make a new step for Undo each time that they come back to a slider" {
  tab = open_tab("/")
  for _ in 0..2 {
    for _ in 0..3 { tab.press_in(elder, "right") }
    tab.press("tab")
  }

  tab.click("Undo")
  expect near_shares(tab) == "97% 0% 0% 0% 3%"
}

test "a drag and the key presses after it are two steps for Undo" {
  tab = open_tab("/")
  drag_through(tab, elder, [0, 40])
  tab.pointer_up()
  for _ in 0..3 { tab.press("right") }
  expect near_shares(tab) == "57% 0% 0% 0% 43%"
  tab.click("Undo")
  expect near_shares(tab) == "60% 0% 0% 0% 40%"
  tab.click("Undo")
  expect near_shares(tab) == atlas_alone and tab.is_disabled("Undo")
}

test "sliding out by the mouse and back by the keys loses nothing, and is two steps" {
  set_time_limit(2m)
  tab = open_tab("/")
  tab.click("Equal shares")
  tab.type("Cirrus, near", "60")
  expect near_shares(tab) == "10% 10% 60% 10% 10%"
  drag_through(tab, elder, [10, 100])
  tab.pointer_up()
  for _ in 0..90 { tab.press("left") }
  expect near_shares(tab) == "10% 10% 60% 10% 10%"
  tab.click("Undo")
  expect near_shares(tab) == "0% 0% 0% 0% 100%"
  tab.click("Undo")
  expect near_shares(tab) == "10% 10% 60% 10% 10%"
}

test "a key that moves a slider in the middle of a drag is a step of its own" {
  set_time_limit(2m)
  (key, share) = each(
    ("left", 39),
    ("down", 39),
    ("right", 41),
    ("up", 41),
    ("pagedown", 30),
    ("pageup", 50),
    ("home", 0),
    ("end", 100),
  )
  tab = open_tab("/")
  drag_through(tab, elder, [0, 40])
  tab.press(key)
  point_at_share(tab, elder, 70)
  tab.pointer_up()
  for wanted in [share, 40, 0] {
    tab.click("Undo")
    expect tab.value(elder) == "{wanted}"
  }

  expect tab.is_disabled("Undo")
}

test "another key doesn't split a drag" {
  tab = open_tab("/")
  drag_through(tab, elder, [0, 40])
  tab.key_down("shift")
  point_at_share(tab, elder, 60)
  tab.key_up("shift")
  point_at_share(tab, elder, 70)
  tab.pointer_up()
  tab.click("Undo")
  expect near_shares(tab) == atlas_alone and tab.is_disabled("Undo")
}
