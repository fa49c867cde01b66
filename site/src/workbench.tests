// Changes the draft in every way and in any order, beside a plain list of the blends before it.
import test_tabs { BrowserTab, open_tab }
import ./driving { change_draft_outside, locked, on_the_sliders }
import ./plain_page { tuned }

with test_tabs

// With so few sliders, the same one is often dragged twice.
table Slider    | range: Range | model: Model {
  near_elder    | :near        | :elder
  near_atlas    | :near        | :atlas
  distant_elder | :distant     | :elder
}

fn Slider.label(self) -> Text { "{@model.label}, {@range.name}" }

fn Slider.share_in(self, blend: Blend) -> Int { blend.shares(@range).percents[Int(@model)] }

table Key | change: Int {
  left    | -1
  right   | 1
  home    | -100
  end     | 100
}

type Step =
  | drag(Slider, via: Percent, to: Percent)
  | press(Slider, Key)
  | scroll(Slider, from: Percent, to: Percent)
  | flip
  | share_equally
  | change_outside
  | undo

type Steps = List<Step> where it.size <= 8

// Returns whether the slider moved at all.
fn drag(tab: BrowserTab, slider: Slider, stops: [Percent]) -> Bool {
  label = slider.label()
  var has_moved = false
  tab.fire_event(label, "pointerdown")
  for stop in stops {
    if tab.value(label) == "{stop}" { continue }
    tab.type(label, "{stop}")
    has_moved = true
  }

  tab.fire_event(label, "pointerup")
  has_moved
}

// These are the events that Chromium sends for a slanting scroll that starts on a slider.
fn scroll(tab: BrowserTab, slider: Slider, from: Percent, to: Percent) {
  label = slider.label()
  tab.fire_event(label, "pointerdown")
  tab.type(label, "{from}")
  tab.fire_event(label, "pointercancel")
  tab.type(label, "{to}")
  tab.fire_event(label, "touchend")
}

test "a drag starts from what's shown, and Undo goes back one change at a time" (steps: Steps) {
  set_time_limit(3m)
  tab = open_tab("/")
  tab.click("Leaderboard")
  var earlier = List<Blend>(), moved_last: Slider? = none, start = on_the_sliders(tab)

  // The slider on which a run of key presses is under way.
  var keyed: Slider? = none
  for step in steps {
    before = on_the_sliders(tab)
    match step {
      :drag(slider, via, to) => {
        tab.focus(slider.label())
        keyed = none
        if not drag(tab, slider, [via, to]) { continue }
        earlier.push(before)

        // The same slider twice running goes by the proportions from before its first move.
        if moved_last != slider { start = before }
        expect on_the_sliders(tab) == start.moved(slider.range, slider.model, to)
        moved_last = slider
      }
      :press(slider, key) => {
        if keyed != slider { keyed = none }
        tab.press_in(slider.label(), key.name)
        to = (slider.share_in(before) + key.change).clamp(0, 100)
        if to == slider.share_in(before) { continue }
        if keyed is none { earlier.push(before) }
        if moved_last != slider { start = before }
        expect on_the_sliders(tab) == start.moved(slider.range, slider.model, to)
        (moved_last, keyed) = (slider, slider)
      }
      :scroll(slider, from, to) => {
        scroll(tab, slider, from, to)
        expect on_the_sliders(tab) == before
      }
      :undo => {
        wanted = earlier.pop() else continue
        tab.click("Undo")
        expect on_the_sliders(tab) == wanted
        (moved_last, keyed) = (none, none)
      }
      :flip => tab.click("Remove bias from Dynamo")
      :share_equally => tab.click("Equal shares")
      :change_outside => change_draft_outside(tab, tuned)
    }

    if step is :flip | :share_equally { keyed = none }
    if step is :flip | :share_equally | :change_outside and on_the_sliders(tab) != before {
      earlier.push(before)
      (moved_last, keyed) = (none, none)
    }
  }

  for wanted in reverse earlier {
    tab.click("Undo")
    expect on_the_sliders(tab) == wanted
  }

  expect tab.is_disabled("Undo")
}

type LockStep =
  | toggle(Slider)
  | slide(Slider, to: Percent)
  | scroll(Slider, from: Percent, to: Percent)
  | share_equally
  | change_outside
  | undo

type LockSteps = List<LockStep> where it.size <= 8

fn Slider.lock_name(self) -> Text { "{@model.label} {@range.name}" }

test "a lock stays on, and its share stays put, until another blend changes that share" (
  steps: LockSteps,
) {
  set_time_limit(3m)
  tab = open_tab("/")
  tab.click("Leaderboard")
  tab.click("Equal shares")
  driving.toggle_lock(tab, :atlas, :near)
  var held: List<Slider> = [:near_atlas], before = on_the_sliders(tab)
  for step in steps {
    match step {
      :toggle(slider) => {
        driving.toggle_lock(tab, slider.model, slider.range)
        if held.has(slider) { held.retain(other => other != slider) } else { held.push(slider) }
        expect on_the_sliders(tab) == before
      }
      :slide(slider, to) => {
        if held.has(slider) or not drag(tab, slider, [to]) { continue }
        left = 100 - held.filter(it => it.range == slider.range).sum(it => it.share_in(before))
        expect slider.share_in(on_the_sliders(tab)) == min(to, left)
      }
      :scroll(slider, from, to) => if not held.has(slider) {
        scroll(tab, slider, from, to)
        expect on_the_sliders(tab) == before
      }
      :share_equally => tab.click("Equal shares")
      :change_outside => change_draft_outside(tab, tuned)
      :undo => if tab.is_enabled("Undo") { tab.click("Undo") }
    }

    now = on_the_sliders(tab)
    unmoved = held.filter(slider => slider.share_in(now) == slider.share_in(before))
    if step is :slide(_, _) { expect unmoved == held }
    held = unmoved
    before = now
    expect locked(tab).sorted() == held.map(slider => slider.lock_name()).sorted()
  }
}
