// Nothing under the tabs has to be scrolled to sideways, in a window of any width from 360 up.
import test_tabs { BrowserTab, css, open_tab, role }
import ../driving { change_draft_outside, save_as, toggle_lock }
import ../focus { Topic }
import ../plain_page { alone }
import ../rules/models { Model }

with test_tabs

// Checks that there are `count` of these, and that each is wholly in the box that would scroll it.
fn expect_within(tab: BrowserTab, scroller: Str, selector: Str, count: Int) {
  frame = tab.bounding_box(css(scroller))
  boxes = tab.bounding_boxes(css("{scroller} {selector}"))
  expect boxes.size == count and not tab.overflows_horizontally(css("html, {scroller}"))
  for box in boxes {
    expect box.x >= frame.x - 0.5 and box.x + box.width <= frame.x + frame.width + 0.5
  }
}

test "the tabs' names, the Use buttons and “Share that day” are all in sight" {
  tab = open_tab("/")
  tab.resize(each(360, 640, 768, 1024, 1060, 1280), 800)
  expect_within(tab, "[role=tablist]", "[role=tab]", 6)
  expect_within(tab, ".advice", "tbody button", 5)
  tab.click(role(:tab, "Day by day"))
  expect_within(tab, ".workings", "tr > :last-child", 6)
}

// Saves the blend under the widest of names, and returns the widths at which the topic doesn't fit.
fn too_narrow(tab: BrowserTab, topic: Topic, widths: [Int]) -> List<Int> {
  save_as(tab, "W".repeat(40))
  tab.click(role(:tab, topic.label))
  var found = List<Int>()
  for width in widths {
    tab.resize(width, 800)
    if tab.overflows_horizontally(css("html, .study, [role=tablist], .data-table")) {
      found.push(width)
    }
  }

  found
}

test "every panel fits a phone" {
  set_time_limit(2m)
  tab = open_tab("/")
  tab.resize(375, 800)
  expect too_narrow(tab, each(Topic.all), [375]) == []
}

// The layout changes at multiples of 16 pixels, and is tightest at the start of each stretch.
test "no tab has anything to scroll to sideways, at any width" {
  set_time_limit(3m)
  tab = open_tab("/")

  // These make the widest cells: "100%" and "Locked".
  change_draft_outside(tab, alone(:dynamo, corrected: Model.all))
  toggle_lock(tab, :atlas, :distant)
  widths = [360] + List.filled_by(65, step => 368 + 16 * step) + [1400]
  expect too_narrow(tab, each(Topic.all), widths) == []
}
