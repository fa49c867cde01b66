// Saves, deletes and restores in any order, in two tabs, with the storage sometimes full.
import json
import test_tabs { BrowserTab, css, open_tab, role, wait }
import ./driving { on_the_sliders, save_as }

with test_tabs

// With so few names and blends, the steps often clash.
type Name = mine | yours
type Pick = Int where 0 <= it <= 2
type Step = save(Name, Pick) | save_elsewhere(Name, Pick) | delete(Pick) | restore | fill_or_free
type Steps = List<Step> where it.size <= 8

fn stored_blends(tab: BrowserTab) -> List<Saved> {
  text = tab.stored(:local, "blends") else return []
  (json.try_decode<Shelf>(text) else panic("the saved blends can't be read")).blends
}

fn save_pick(tab: BrowserTab, name: Name, pick: Pick) {
  tab.type("Elder, near", "{10 * (pick + 1)}")
  save_as(tab, name.name)
}

const restore_button = "[data-kind] button:not([aria-label=Dismiss])"

fn is_on_offer(tab: BrowserTab) -> Bool { tab.count(css(restore_button)) > 0 }

// Whatever the form says about the saved blends has to be true of them now.
fn expect_true_complaints(tab: BrowserTab) {
  blends = stored_blends(tab)
  for complaint in tab.texts(css("form p")) {
    if complaint.contains("already saved") {
      shown = on_the_sliders(tab)
      expect blends.any(saved => saved.blend == shown and complaint.contains("“{saved.name}”"))
    } else if complaint.contains("has that name") {
      expect blends.any(saved => saved.name == tab.value("Name"))
    }
  }
}

test "no blend is lost unless it's given up, and none is wrongly said to be saved" (steps: Steps) {
  set_time_limit(3m)
  (tab, other) = (open_tab("/"), open_tab("/"))
  save_pick(tab, :mine, 0)
  var deleted: Saved? = none, is_full = false
  for step in [Step.delete(0)] + steps + [Step.restore, :delete(0)] {
    var kept = stored_blends(tab)
    match step {
      :save(name, pick) => save_pick(tab, name, pick)
      :save_elsewhere(name, pick) => save_pick(other, name, pick)
      :delete(pick) => if deleted is none and not is_full and pick < kept.size {
        unwanted = kept.remove(pick)
        tab.click("Delete {unwanted.name}")
        deleted = unwanted
      }
      :restore => if deleted is some(wanted) {
        tab.click("Restore")
        if stored_blends(tab).any(saved => saved.blend == wanted.blend) {
          deleted = none
        } else {
          expect is_full
        }
      }
      :fill_or_free => {
        is_full = not is_full
        tab.set_storage_full(is_full)
      }
    }

    wait(100ms)
    expect stored_blends(tab).starts_with(kept)
    expect is_on_offer(tab) == (deleted is not none)
    expect_true_complaints(tab)
  }
}
