import test_tabs { css, open_tab }
import ../answers
import ../driving {
  add_elder, copied_link, link_to, near_shares, save_as, save_sent_blend, shown_error, standings,
}
import ../plain_page { alone }

with test_tabs

fn link_to_odd_couple() -> Text {
  tab = open_tab("/", browser: "sender")
  add_elder(tab)
  save_as(tab, "Tom & Zoë's #1")
  copied_link(tab, "Tom & Zoë's #1")
}

test "a classmate's link adds the blend to the leaderboard, and leaves the sliders alone" {
  tab = open_tab(link_to_odd_couple())
  expect tab.has_text(
    css("#offer"),
    "Its error is {answers.odd_couple.error}. {answers.in_words(answers.odd_couple.gain)}",
  )
  save_sent_blend(tab)
  expect standings(tab)[0] == answers.odd_couple.row(1, "Tom & Zoë's #1")
    and shown_error(tab) == answers.atlas.error
  tab.reload()
  expect tab.count(css("dialog[open]")) == 0
}

test "a link that's opened twice doesn't save the blend twice" {
  link = link_to_odd_couple()
  tab = open_tab(link)
  save_sent_blend(tab)
  tab.visit(link)
  save_sent_blend(tab)
  expect tab.has_text(css("dialog"), "already saved")
}

test "a shared blend can be tried without saving it" {
  tab = open_tab(link_to_odd_couple())
  tab.click("Put it on the sliders")
  expect near_shares(tab) == "80% 0% 0% 0% 20%" and tab.count(css("dialog[open]")) == 0
}

test "a shared blend that's turned down leaves no trace" {
  tab = open_tab(link_to(alone(:cirrus)))
  tab.click("Not now")
  expect near_shares(tab) == "100% 0% 0% 0% 0%"
  tab.reload()
  expect tab.count(css("dialog[open]")) == 0
  tab.click("Leaderboard")
  expect tab.texts(css(".name")) == ["Plain average", "Your blend", "Tomorrow = today"]
}

test "a link that's been cut short says so" {
  tab = open_tab(link_to_odd_couple().first_bytes(14))
  expect tab.is_visible("This link is damaged")
  tab.click("Close")
  expect tab.count(css("dialog[open]")) == 0
}
