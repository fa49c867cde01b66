# Reviews

## 9 January 2027, after the locks (dfcbc57)

One small bug was found. No score, ranking or share was wrong, and no saved blend was lost.
Shares are in the order Atlas/Boreal/Cirrus/Dynamo/Elder.

### Bugs

**1. A lock changes "Errs like the rest".**

- Input: on a fresh page, drag Boreal's near slider to 100. On "Who earns a share", Boreal's "Errs
  like the rest" is +0.90. Now lock Cirrus's near share, which has been 0 throughout.
- Right answer: still +0.90. README.md says that this figure takes no account of locks, and no share
  has changed.
- What it did: it showed +0.46, and +0.90 again once Cirrus was unlocked. The rest of Boreal's row
  stayed the same. So Boreal, which nearly repeats Atlas, seems to bring something new. Locking
  before the drag also gives +0.46. With Cirrus dragged to 100 and Boreal locked, Cirrus goes from
  +0.59 to +0.45.

### For the owner to decide

- **Should a slide keep its way back when something else is touched?** From near shares of
  10/10/60/10/10, drag Elder to 100 and back to 10, and they all return. But flip Elder's bias switch
  or move a distant slider in between, and near becomes 23/22/23/22/10. Lock Boreal in between, and it
  becomes 30/0/30/30/10. Nothing warns of it, and README.md names only the lock.
- **Should Fair test say that the switches are chosen in hindsight?** The fit takes the student's
  switches, which can be picked by looking at the test days. Removing Dynamo's bias lifts what June's
  fit "delivered" from +9.3% to +17.6%. The tab warns only about blends that are tuned by hand.
- **Should the only unlocked slider of a range show that it can't move?** With the other four locked,
  it looks free, isn't disabled for a screen reader, and ignores a drag without a word.
- **Should a drag that ends where it began be a step for Undo?** It is, so that Undo seems to do
  nothing.

The limits under "Settled by the owner" weren't reopened. The ten seconds for Restore, the damaged
list and the jump from 100% to 99% Cirrus were tried, and are as README.md says.

### What was tried

All of it was in Chromium, on the built page. No real phone or screen reader was used.

- **Scores,** against a separate calculation from the downloaded CSV. Seven random blends with
  switches were entered by locking each share. Their errors, seasons and distant correlations agreed,
  as did the fit, both scores and the days won for seven cutoffs. So did one blend's figures for all
  365 days of Day by day, at leads 1 and 6.
- **Locks:** 900 random drags, locks, presses of "Use", Equal shares and Undos, checked after each.
  Also pushing past the limit by mouse, key and touch, and Back after a link was loaded in the tab.
- **Saved work:** 13 odd names through links, cut and tampered links, two tabs, full storage, eight
  deletes at once, two deleted blends with one name, and the leaderboard's second page. With 1,000
  saved blends, Leaderboard and Fair test each open in under a second.
- **The claims.** Three slips were planted in a copy, and each passed its file's proofs: a slider
  that ignores the others' proportions when nothing is locked, a curve in steps of 50%, and a rule
  that names of equal length are the same name.

## 9 January 2027, a second look (e2da6aa)

Two more small bugs were found. No score was wrong, and no saved blend was lost. The code hasn't
changed since the review above, so its bug and its questions are still open.

### Bugs

**1. After a save finds no room, a tab can go on refusing to save, and leave out saved blends.**

- Input: with nothing saved yet, fill the site's local storage, and try to save a blend. It's rightly
  refused. Free the room. In a second tab, press Equal shares and save that as "Three". Go back to
  the first tab, open Leaderboard, and press Save again.
- Right answer: the leaderboard lists "Three", since it has every saved blend. The new blend is
  saved, since there's room.
- What it did: the leaderboard had only the benchmarks and "Your blend". Save said "This browser has
  no room to save it." on every try, for other blends too, with the storage almost empty. A reload
  mended both, but nothing suggests one. It didn't happen without the second tab's save, or when a
  blend had been saved before the storage filled.

**2. One Undo takes back both a drag and the key presses after it.**

- Input: on a fresh page, drag Elder's near slider to 40 and let go. Press the right arrow key three
  times, which gives 57/0/0/0/43. Press Undo.
- Right answer: 60/0/0/0/40. README.md says that Undo takes back "one drag, one run of key presses on
  a slider, or one other change". Keys and then a drag are two steps, as they should be.
- What it did: it went to 100/0/0/0/0, with nothing left to undo. Waiting six seconds before the
  keys made no difference. So a student who takes back a nudge loses the drag too, and has no Redo.

### For the owner to decide

- **Should scrolling on a phone be able to change the blend?** At 390 pixels wide, press Equal shares,
  and swipe straight up from four fifths of the way along Cirrus's near slider. The page scrolls, and
  near becomes 4/4/85/3/4. Undo brings it back, if the student notices. A bare slider in Chromium does
  the same, but here there are ten of them to scroll past to reach Save and the tabs.
- **Should a window 1,024 pixels wide show everything?** There, the "Use" buttons, the "Share that day"
  figures and most of the Fair test tab's name are out of sight until they're scrolled to sideways. They
  fit at 768 and at 1,280. Below 356 pixels, the whole page is wider than the screen.
- **Should the page work in high contrast (forced colors)?** The sliders' tracks, the bars and the
  models' color dots vanish, so nothing says which curve is whose. The numbers and locks still show.
- **Should Day by day show what's known on a day with no blend?** On 1 January, one day ahead, it shows
  no model's forecast, though the CSV has all five. On 6 September, after the power cut, "Tomorrow =
  today" is a dash, though 15.3° had arrived. Neither day is scored.
- **Should a gain that's shown as +12.0% meet "Beat it by 12%"?** Near 38/0/15/37/10 and distant
  40/0/3/37/20, with Dynamo's bias removed, gains 11.97%. It's shown as +12.0%, and the goal is unmet.
- **Should "Rows per page" stay once every row fits?** With 30 saved blends, choose 50, and the control
  goes until Leaderboard is opened again.

### What was tried

All of it was in Chromium, on the released page. Touch was emulated, and no screen reader was used.

- **Figures that the review above doesn't list,** against a separate calculation from the CSV. All
  agreed: 15 leaderboard rows in every season and range; for ten random blends, "Error alone", "Errs
  like the rest", what each "Use" gives from a sorted table, and every pair's best mix; and for one
  blend, all 365 days of Day by day at leads 2 to 5, with the three Find buttons.
- **Input:** a double click on Delete and on Save, Enter held on Delete, two fingers on two sliders,
  a drag that ends outside a chart, 26 names, mostly lookalikes, and links whose shares overflow.
- **The browser:** Back and Forward with and without its page cache, blocked storage, a damaged draft,
  a damaged list in full storage, Restore after another tab took the name, Copy a link over plain
  HTTP, dark mode, and widths from 320 to 1,400 pixels. With the processor six times slower and 60
  saved blends, the slowest step was opening Fair test, at 1.3 seconds.
