// What a real finger, mouse and keyboard do to the sliders and to Undo. These run in Chromium.
import test_tabs { BrowserTab, css, open_blank_tab, open_tab, wait }
import ./answers
import ./driving { drag_through, locked, near_shares, point_at_share, shown_error, toggle_lock }

with test_tabs

const cirrus = "Cirrus, near"
const elder = "Elder, near"
const equal = "20% 20% 20% 20% 20%"
const atlas_alone = "100% 0% 0% 0% 0%"

// The sliders are in the middle of the screen, so the page can scroll either way.
fn open_phone_with_equal_shares() -> BrowserTab {
  tab = open_blank_tab()
  tab.add_touch_screen()
  tab.resize(390, 800)
  tab.visit("/")
  tab.tap("Equal shares")
  tab.scroll_by(css("#mixer-title"), 0.0, 400.0)
  wait(1s)
  tab
}

// Puts a finger four fifths of the way along a slider, moves it by `right` and `down`, and lifts
// it. Returns whether the page scrolled.
fn swipe(tab: BrowserTab, slider: Str, right: F64, down: F64) -> Bool {
  box = tab.bounding_box(slider)
  (x, y) = (0.8 * box.width, 0.5 * box.height)
  tab.finger_down(slider, x, y)
  tab.finger_move(slider, x + right, y + down)
  tab.finger_up()
  tab.bounding_box(slider).y != box.y
}

test "a scroll that starts on a slider changes neither the blend nor Undo" {
  tab = open_phone_with_equal_shares()
  expect swipe(tab, cirrus, 0.0, -150.0)
  expect near_shares(tab) == equal
    and tab.value(cirrus) == "20"
    and shown_error(tab) == answers.average.error
  tab.click("Undo")
  expect near_shares(tab) == atlas_alone and tab.is_disabled("Undo")
}

test "a sideways drag and a tap each set a share, as one step for Undo" {
  tab = open_phone_with_equal_shares()
  expect not swipe(tab, cirrus, 60.0, 0.0)
  expect near_shares(tab) == "0% 0% 100% 0% 0%"
  tab.click("Undo")
  expect near_shares(tab) == equal
  tab.tap(cirrus)
  expect near_shares(tab) == "13% 12% 50% 13% 12%"
  tab.click("Undo")
  expect near_shares(tab) == equal
}

// On the diagonals, Chromium both scrolls the page and goes on moving the slider.
test "a swipe in any direction either scrolls the page or moves the slider, and never both" {
  (right, down) = (each(-100.0, 0.0, 100.0), each(-130.0, -100.0, -70.0, 0.0, 100.0))
  tab = open_phone_with_equal_shares()
  toggle_lock(tab, :atlas, :near)
  if swipe(tab, cirrus, right, down) {
    expect near_shares(tab) == equal and tab.value(cirrus) == "20"
    expect tab.attribute("Distant", "aria-pressed") == "true"

    // The slider works again afterward.
    tab.type(cirrus, "50")
    expect near_shares(tab) == "20% 10% 50% 10% 10%"
  } else {
    expect near_shares(tab) != equal
  }

  tab.click("Undo")
  expect near_shares(tab) == equal and locked(tab) == ["Atlas near"]
  tab.click("Undo")
  expect near_shares(tab) == atlas_alone and tab.is_disabled("Undo")
}

test "two fingers on two sliders change nothing if the browser takes them over" {
  tab = open_phone_with_equal_shares()
  tab.finger_down(cirrus, 90.0, 15.0, finger: 1)
  tab.finger_down(elder, 60.0, 15.0, finger: 2)
  tab.cancel_touch()
  expect near_shares(tab) == equal
  tab.click("Undo")
  expect near_shares(tab) == atlas_alone and tab.is_disabled("Undo")
}

test "a reload doesn't bring back the share that a scroll started on" {
  tab = open_phone_with_equal_shares()
  expect swipe(tab, cirrus, 0.0, -150.0)
  tab.reload()
  expect near_shares(tab) == equal
}

test "a drag and the key presses after it are two steps for Undo" {
  tab = open_tab("/")
  drag_through(tab, elder, [0, 40])
  tab.pointer_up()
  for _ in 0..3 { tab.press("right") }
  expect near_shares(tab) == "57% 0% 0% 0% 43%"
  tab.click("Undo")
  expect near_shares(tab) == "60% 0% 0% 0% 40%"
  tab.click("Undo")
  expect near_shares(tab) == atlas_alone and tab.is_disabled("Undo")
}

test "sliding out by the mouse and back by the keys loses nothing, and is two steps" {
  set_time_limit(2m)
  tab = open_tab("/")
  tab.click("Equal shares")
  tab.type(cirrus, "60")
  expect near_shares(tab) == "10% 10% 60% 10% 10%"
  drag_through(tab, elder, [10, 100])
  tab.pointer_up()
  for _ in 0..90 { tab.press("left") }
  expect near_shares(tab) == "10% 10% 60% 10% 10%"
  tab.click("Undo")
  expect near_shares(tab) == "0% 0% 0% 0% 100%"
  tab.click("Undo")
  expect near_shares(tab) == "10% 10% 60% 10% 10%"
}

test "a key that moves a slider in the middle of a drag is a step of its own" {
  set_time_limit(2m)
  (key, share) = each(
    ("left", 39),
    ("down", 39),
    ("right", 41),
    ("up", 41),
    ("pagedown", 30),
    ("pageup", 50),
    ("home", 0),
    ("end", 100),
  )
  tab = open_tab("/")
  drag_through(tab, elder, [0, 40])
  tab.press(key)
  point_at_share(tab, elder, 70)
  tab.pointer_up()
  for wanted in [share, 40, 0] {
    tab.click("Undo")
    expect tab.value(elder) == "{wanted}"
  }

  expect tab.is_disabled("Undo")
}

test "another key doesn't split a drag" {
  tab = open_tab("/")
  drag_through(tab, elder, [0, 40])
  tab.key_down("shift")
  point_at_share(tab, elder, 60)
  tab.key_up("shift")
  point_at_share(tab, elder, 70)
  tab.pointer_up()
  tab.click("Undo")
  expect near_shares(tab) == atlas_alone and tab.is_disabled("Undo")
}
