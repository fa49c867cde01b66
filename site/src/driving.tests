// Steps that the page tests share.
import json
import test_tabs { BrowserTab, css, open_tab }
import ./plain_page { blend_of }
import ./rules/blend { Blend }
import ./rules/models { Model, Range }
import ./rules/shelf { Saved, Shelf }

pub fn near_shares(tab: BrowserTab) -> Text { tab.texts(css(".share-near")).join(" ") }

pub fn distant_shares(tab: BrowserTab) -> Text { tab.texts(css(".share-distant")).join(" ") }

pub fn switched_on(tab: BrowserTab) -> List<Model> {
  Model.all.filter(model => tab.is_checked("Remove bias from {model.label}"))
}

// Reads the blend off the sliders and the switches.
pub fn on_the_sliders(tab: BrowserTab) -> Blend {
  shares = [near_shares(tab), distant_shares(tab)].map(text => {
    text.replace("%", "")
      .words()
      .list()
      .map(word => word.to_int() else panic("{word} isn't a share"))
  })

  blend_of(shares[0], shares[1], corrected: switched_on(tab))
}

// This is what a page finds when Back returns to it, if a link was opened in its tab meanwhile.
// `store` doesn't announce a write to the tab's own storage, so the event makes the page look.
pub fn change_draft_outside(tab: BrowserTab, blend: Blend) {
  tab.store(:session, "draft", json.encode(blend))
  tab.fire_event(css("main"), "storage")
  expect on_the_sliders(tab) == blend
}

pub fn shown_error(tab: BrowserTab) -> Text { tab.texts(css("#error")).join(" ") }

// This gives the worst model 20% of near days and 25% of distant ones.
pub fn add_elder(tab: BrowserTab) {
  tab.type("Elder, near", "20")
  tab.type("Elder, distant", "25")
}

// Moves the mouse to where a slider's thumb is at this share.
pub fn point_at_share(tab: BrowserTab, slider: Str, share: Int) {
  travel = tab.bounding_box(slider).width - 16.0
  tab.point_at(slider, 8.0 + travel * F64(share) / 100.0, 12.0)
}

// Presses the mouse at the first of these shares, and moves it through the rest.
pub fn drag_through(tab: BrowserTab, slider: Str, shares: [Int]) {
  point_at_share(tab, slider, shares[0])
  tab.pointer_down()
  for share in shares[1..] { point_at_share(tab, slider, share) }
}

// The text of each row of a table, with its cells parted by " | ".
pub fn rows_of(tab: BrowserTab, table: Str) -> List<Text> {
  cells = tab.texts(css("{table} tbody :is(td, th)"))
  width = tab.count(css("{table} thead th"))
  cells.chunks(width).map(row => row.join(" | "))
}

// The path that draws one of a chart's marks.
pub fn path_of(tab: BrowserTab, mark: Str) -> Text {
  tab.attribute(css("{mark} path"), "d") else ""
}

pub fn strokes_in(tab: BrowserTab, mark: Str) -> Int {
  path_of(tab, mark).bytes.count(byte => byte == 'M')
}

pub fn save_as(tab: BrowserTab, name: Str) {
  tab.type("Name", name)
  tab.click("Save")
}

pub fn open_with_one_saved() -> BrowserTab {
  tab = open_tab("/")
  add_elder(tab)
  save_as(tab, "Odd couple")
  tab
}

// Stores a blend for each student of a class, and returns them with their names.
pub fn store_class(
  tab: BrowserTab,
  size: Size,
  blend_for: fn(Int) -> Blend,
) -> List<(Text, Blend)> {
  var shelf = Shelf()
  for student in 0..size { _ = shelf.add("Student {student}", blend_for(student)) }
  tab.store(:local, "blends", json.encode(shelf))
  shelf.blends.map(saved => (saved.name, saved.blend))
}

pub fn link_with(saved_json: Str) -> Text {
  link: Href = "/?blend={saved_json}"
  "{link}"
}

pub fn link_to(blend: Blend) -> Text { link_with(json.encode(Saved { name: "Sent", blend })) }

// Each browser in a test sees the site at a host of its own, so this leaves the host out.
pub fn copied_link(tab: BrowserTab, name: Str) -> Text {
  tab.click("Copy a link to {name}")
  link = tab.copied() else panic("nothing was copied")
  expect link.starts_with("http")
  "/?{link.cut('?').1 else panic("the link has no blend")}"
}

pub fn save_sent_blend(tab: BrowserTab) { tab.click(css("dialog button", text: "Save")) }

// The leaderboard's rows, each as its place, name, error and gain.
pub fn standings(tab: BrowserTab) -> List<Text> {
  tab.texts(css(".leaderboard :is(.place, .name, .error, .gain)"))
    .chunks(4)
    .map(row => row.join(" "))
}

pub fn lock_label(model: Model, range: Range) -> Text { "Lock {model.label}'s {range.name} share" }

pub fn toggle_lock(tab: BrowserTab, model: Model, range: Range) {
  tab.click(lock_label(model, range))
}

// The shares that are locked, each as "Atlas near".
pub fn locked(tab: BrowserTab) -> List<Text> {
  Range.all.flat_map(range => {
    Model.all
      .filter(model => tab.attribute(lock_label(model, range), "aria-pressed") == "true")
      .map(model => "{model.label} {range.name}")
  })
}
