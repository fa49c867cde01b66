import test_tabs { BrowserTab, css, open_tab }
import ../answers
import ../driving {
  change_draft_outside, distant_shares, locked, near_shares, on_the_sliders, path_of, rows_of,
  toggle_lock,
}
import ../plain_page { advice, blend_of, likeness, real_rows, tuned }
import ../rules/fixtures { locks_on }

with test_tabs

test "the worst model is worth the most, and the best model's cousin is worth nothing" {
  tab = open_tab("/")
  expect rows_of(tab, ".advice") == answers.distant_advice.map(it => it.row())
  elder = answers.distant_elder
  expect tab.has_text(css("#moral"), "Elder is the worst model, with an error of {elder.alone}")
  expect tab.has_text(
    css("#moral"),
    "with {elder.share}% of it your error is {elder.error}, against {answers.atlas_distant} without",
  )
}

test "a curve runs from the error without its model to the error of that model alone" {
  tab = open_tab("/")
  tab.type("Elder, distant", "25")
  heights = answers.elder_curve
  curve = path_of(tab, ".curve.model-elder svg:not(.now)")
  expect curve.starts_with("M0.00 {heights[0]}") and curve.contains("L100.00 {heights[2]}")
  expect path_of(tab, ".model-elder .now") == "M25.00 {heights[1]}h0"
}

test "taking the advice gives the error that it promised, in that range alone" {
  tab = open_tab("/")
  tab.click("Near")
  expect rows_of(tab, ".advice")[2] == answers.near_cirrus.row()
  tab.click("Give Cirrus 65%")
  expect tab.texts(css(".headline dd")) == [answers.near_cirrus.error, answers.atlas_distant]
  expect near_shares(tab) == "35% 0% 65% 0% 0%" and distant_shares(tab) == "100% 0% 0% 0% 0%"
  expect tab.is_disabled("Give Cirrus 65%")
}

test "the advice can be sorted, and each row keeps its own button" {
  tab = open_tab("/")
  tab.click("Error there")
  expect tab.texts(css(".advice tbody tr > :is(:first-child, :nth-child(5))")).join(" ")
    == answers.distant_advice.sorted_by(it => it.error).map(it => "{it.model} {it.error}").join(" ")
  tab.click(css(".advice tbody tr:nth-child(3) button", text: "Use 25%"))
  expect distant_shares(tab) == "75% 0% 0% 25% 0%"
  expect tab.texts(css(".headline dd"))[1] == answers.distant_dynamo.error
}

test "a slider that's pushed to 100 keeps its curve, and brings its range into view" {
  tab = open_tab("/")
  tab.type("Elder, near", "100")
  expect rows_of(tab, ".advice")[4]
    == answers.Advice { ..answers.near_elder, likeness: answers.lone_elder_likeness }.row()
  tab.click("Give Elder 20%")
  expect near_shares(tab) == "80% 0% 0% 0% 20%"
}

test "the shading for a better error reaches up to the blend's own" {
  tab = open_tab("/")

  // The blend's 2.0316° is 54.0% of the way from 1.6° to 2.4°.
  filled = tab.bounding_box(css(".better")).height / tab.bounding_box(css(".curves")).height
  expect filled.is_near(0.540, 0.005)
}

test "the scale closes in on a good blend's dips, and widens for a poor blend" {
  tab = open_tab("/")
  change_draft_outside(tab, tuned)

  // Its distant error is just under 1.55°.
  expect tab.texts(css(".curves .y-tick")) == ["1.50°", "1.55°", "1.60°", "1.65°", "1.70°"]
  expect tab.texts(css(".curve-name")).count(name => name.ends_with("↑")) == 5
  tab.type("Elder, distant", "100")
  expect tab.texts(css(".curves .y-tick")) == ["1.5°", "2.0°", "2.5°", "3.0°", "3.5°", "4.0°"]
  expect tab.texts(css(".curve-name")) == ["Atlas", "Boreal", "Cirrus", "Dynamo", "Elder"]
}

test "the advice goes by the locks of its own range" {
  held: List<Model> =
    each([:atlas], [:boreal, :dynamo], [:atlas, :boreal, :cirrus, :dynamo], Model.all.map(it => it))
  tab = open_tab("/")
  change_draft_outside(tab, tuned)
  toggle_lock(tab, :cirrus, :near)
  for model in held { toggle_lock(tab, model, :distant) }
  expect rows_of(tab, ".advice") == advice(real_rows(), tuned, :distant, locks: locks_on(held))
}

test "taking the advice around a lock gives the error that it promised, and keeps the lock" {
  tab = open_tab("/")
  tab.click("Equal shares")
  toggle_lock(tab, :atlas, :near)
  tab.type("Elder, near", "50")
  rows = advice(real_rows(), on_the_sliders(tab), :near, locks: locks_on([:atlas]))
  expect rows_of(tab, ".advice") == rows and tab.is_disabled("Atlas is locked")
  [_, _, _, share, promised, _] = rows[2].split_text(" | ").list() else panic("a row has six cells")
  tab.click("Give Cirrus {share}")
  expect tab.texts(css(".headline dd"))[0] == promised and locked(tab) == ["Atlas near"]
  expect tab.texts(css(".share-near"))[0] == "20%" and tab.texts(css(".share-near"))[2] == share
}

test "a curve ends at what the locks leave, and a locked share is only a dot" {
  tab = open_tab("/")
  tab.type("Elder, distant", "22")
  toggle_lock(tab, :elder, :distant)
  curves = ["atlas", "elder"].map(name => path_of(tab, ".curve.model-{name} .trace"))
  expect (curves[0].cut_last('L').1 else "").starts_with("78.00 ")
  expect curves[1].starts_with("M22.00 ") and not curves[1].contains("L")
  expect tab.has_text(
    css("#moral"),
    "with an error of {answers.distant_elder.alone}. The locks hold its share at 22%.",
  )
}

fn likenesses(tab: BrowserTab) -> List<Text> { tab.texts(css(".advice tbody tr > :nth-child(3)")) }

test "“Errs like the rest” is the same after a lock and after a reload" {
  tab = open_tab("/")
  tab.type("Boreal, near", "100")
  expect likenesses(tab) == answers.lone_boreal_likenesses
  for _ in 0..2 {
    toggle_lock(tab, :cirrus, :near)
    expect likenesses(tab) == answers.lone_boreal_likenesses
  }

  tab.reload()
  tab.click("Near")
  expect likenesses(tab) == answers.lone_boreal_likenesses
  change_draft_outside(tab, blend_of([1, 99, 0, 0, 0], [100, 0, 0, 0, 0]))
  expect likenesses(tab)[1] == "+0.90"
}

test "“Errs like the rest” is the same whenever a lock went on" {
  lock_time = each("before", "after", "never")
  tab = open_tab("/")
  if lock_time == "before" { toggle_lock(tab, :boreal, :near) }
  tab.type("Cirrus, near", "100")
  if lock_time == "after" { toggle_lock(tab, :boreal, :near) }
  expect likenesses(tab)[2] == "+0.45"
}

// A slide matters most near its end, where little or nothing is left of the others' proportions.
type Share = Int where 90 <= it <= 100
type Step = slide(Model, Share) | toggle(Model) | flip(Model) | undo
type Steps = List<Step> where it.size <= 4

test "“Errs like the rest” goes by the blend that's shown, however it got there" (steps: Steps) {
  set_time_limit(3m)
  tab = open_tab("/")
  change_draft_outside(tab, tuned)
  for step in steps {
    match step {
      :slide(model, share) => if tab.is_enabled("{model.label}, distant") {
        tab.type("{model.label}, distant", "{share}")
      }
      :toggle(model) => toggle_lock(tab, model, :distant)
      :flip(model) => tab.click("Remove bias from {model.label}")
      :undo => if tab.is_enabled("Undo") { tab.click("Undo") }
    }
  }

  (rows, shown) = (real_rows(), on_the_sliders(tab))
  expect likenesses(tab) == Model.all.map(model => likeness(rows, shown, :distant, model))
}
