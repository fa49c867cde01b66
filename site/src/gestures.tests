// What a real finger, mouse and keyboard do to a slider. These run in Chromium.
import test_tabs { BrowserTab, css, open_blank_tab, open_tab, wait }
import ./answers
import ./driving { add_elder, locked, near_shares, shown_error, toggle_lock }

with test_tabs

const cirrus = "Cirrus, near"
const elder = "Elder, near"
const equal = "20% 20% 20% 20% 20%"
const atlas_alone = "100% 0% 0% 0% 0%"

// The sliders are in the middle of the screen, so the page can scroll either way.
fn open_phone_with_equal_shares() -> BrowserTab {
  tab = open_blank_tab()
  tab.add_touch_screen()
  tab.resize(390, 800)
  tab.visit("/")
  tab.tap("Equal shares")
  tab.scroll_by(css("#mixer-title"), 0.0, 400.0)
  wait(1s)
  tab
}

// Puts a finger four fifths of the way along a slider, moves it by `right` and `down`, and lifts
// it. Returns whether the page scrolled.
fn swipe(tab: BrowserTab, slider: Str, right: F64, down: F64) -> Bool {
  box = tab.bounding_box(slider)
  (x, y) = (0.8 * box.width, 0.5 * box.height)
  tab.finger_down(slider, x, y)
  tab.finger_move(slider, x + right, y + down)
  tab.finger_up()
  tab.bounding_box(slider).y != box.y
}

test "a scroll that starts on a slider changes neither the blend nor Undo" {
  tab = open_phone_with_equal_shares()
  expect swipe(tab, cirrus, 0.0, -150.0)
  expect near_shares(tab) == equal
    and tab.value(cirrus) == "20"
    and shown_error(tab) == answers.average.error
  tab.click("Undo")
  expect near_shares(tab) == atlas_alone and tab.is_disabled("Undo")
}

test "a sideways drag and a tap each set a share, as one step for Undo" {
  tab = open_phone_with_equal_shares()
  expect not swipe(tab, cirrus, 60.0, 0.0)
  expect near_shares(tab) == "0% 0% 100% 0% 0%"
  tab.click("Undo")
  expect near_shares(tab) == equal
  tab.tap(cirrus)
  expect near_shares(tab) == "13% 12% 50% 13% 12%"
  tab.click("Undo")
  expect near_shares(tab) == equal
}

// On the diagonals, Chromium both scrolls the page and goes on moving the slider.
test "a swipe in any direction either scrolls the page or moves the slider, and never both" {
  (right, down) = (each(-100.0, 0.0, 100.0), each(-130.0, -100.0, -70.0, 0.0, 100.0))
  tab = open_phone_with_equal_shares()
  toggle_lock(tab, :atlas, :near)
  if swipe(tab, cirrus, right, down) {
    expect near_shares(tab) == equal and tab.value(cirrus) == "20"
    expect tab.attribute("Distant", "aria-pressed") == "true"

    // The slider works again afterward.
    tab.type(cirrus, "50")
    expect near_shares(tab) == "20% 10% 50% 10% 10%"
  } else {
    expect near_shares(tab) != equal
  }

  tab.click("Undo")
  expect near_shares(tab) == equal and locked(tab) == ["Atlas near"]
  tab.click("Undo")
  expect near_shares(tab) == atlas_alone and tab.is_disabled("Undo")
}

test "two fingers on two sliders change nothing if the browser takes them over" {
  tab = open_phone_with_equal_shares()
  tab.finger_down(cirrus, 90.0, 15.0, finger: 1)
  tab.finger_down(elder, 60.0, 15.0, finger: 2)
  tab.cancel_touch()
  expect near_shares(tab) == equal
  tab.click("Undo")
  expect near_shares(tab) == atlas_alone and tab.is_disabled("Undo")
}

test "a reload doesn't bring back the share that a scroll started on" {
  tab = open_phone_with_equal_shares()
  expect swipe(tab, cirrus, 0.0, -150.0)
  tab.reload()
  expect near_shares(tab) == equal
}

test "a slider can be dragged to its end and back with the mouse, and nudged with the keys" {
  tab = open_tab("/")
  add_elder(tab)
  width = tab.bounding_box(cirrus).width
  tab.point_at(cirrus, 8.0, 12.0)
  tab.pointer_down()
  tab.point_at(cirrus, width, 12.0)
  expect near_shares(tab) == "0% 0% 100% 0% 0%"
  tab.point_at(cirrus, 0.0, 12.0)
  tab.pointer_up()
  expect near_shares(tab) == "80% 0% 0% 0% 20%"
  tab.press_in(cirrus, "right")
  expect near_shares(tab) == "79% 0% 1% 0% 20%"
}
