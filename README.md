# Blending Weather Forecasts

This web page shows atmospheric science students why a poor forecast model can still earn a share
of a blend. It has a made-up year of daily highs, and five models' forecasts of them from one to six
days ahead. You mix the models with sliders, and the page scores your blend against what happened.
Everyone gets the same year, which can be downloaded as CSV.

The page has no server. It's written in Stet, whose pages are experimental, and it has only been
tried in Chromium.

## Make a first blend

Run this in the project's folder, and open http://127.0.0.1:8080.

    stet run --watch

1. The page starts with Atlas, the best model, on its own. "Your blend's error" is **1.71°**.
2. Elder is the worst model, with an error of 3.27°. Slide its Near share to 20% and its Distant
   share to 25% anyway. The arrow keys move a slider by one point.
3. The error falls to **1.45°**, because Elder's mistakes are unlike Atlas's and partly cancel them.
4. Type a name under the sliders and press Save. Your blend is first on the leaderboard, just ahead
   of the plain average.

Next, try a model's "Remove bias" switch, and the six tabs that take the score apart.

- **Who earns a share** charts what each slider would do to the error.
- **Shared mistakes** shows how each pair's misses go together, and what their best mix would gain.
- **Seasons** ranks your blend among the models and the benchmarks in each season.
- **Day by day** shows how any one forecast was put together, and what was known when it was issued.
- **Leaderboard** ranks the saved blends against the benchmarks.
- **Fair test** fits a blend on the first months of the year, and ranks everyone on the days after.

To publish the page, run `stet release`, which writes the site to site/dist.

## The rules and limits

### Forecasts

- Forecasts are issued in the evening, after that day's high is normally reported. Some readings
  arrive days late, and a few never do.
- A blend has one set of shares for near days (1 to 3 ahead) and another for distant days (4 to 6).
  Each set adds up to 100. The blend forecasts the models' weighted mean, to the nearest 0.1°.
- When a model is missing, its share passes to the others in proportion to theirs. If none of them
  has a share, those that ran count equally. So Cirrus "alone" shows 2.17°, though its own forecasts
  score 2.23°. It also makes a jump, since 99% Cirrus with 1% Elder scores 2.36°.
- A model's bias is its mean miss at that lead, to the nearest 0.1°, over those of the last 28 days
  whose readings had arrived when the forecast was issued. With fewer than five misses, it's zero.
  It's subtracted if the model's switch is on, and one switch covers near and distant days.
- There are two benchmarks. The plain average has equal shares and no corrections. "Tomorrow =
  today" repeats the latest reading that had arrived.
- Day by day shows no forecasts where no model ran, or where no reading had arrived yet.

### Scores

- The error is the root-mean-square error in °C. A gain is how much smaller that is than the plain
  average's on the same days.
- Everyone is scored on the same days. A day is scored if it has a reading and, at every lead, a
  forecast from some model and an earlier reading to repeat. That's 347 of the 365.
- Seasons are whole months, and winter is January, February and December of the one year.
- Places and goals go by the exact sum of squared misses. Equal sums share a place, and a gain
  that's shown as +12.0% may fall short of the goal of 12%.
- The leaderboard lists every saved blend, both benchmarks, and the blend on the sliders unless it's
  saved.
- Outside Fair test, scores are in hindsight, since a blend is tuned and judged on the same year.

### Sliders and locks

- When a slider moves, the other unlocked shares of its range divide what's left in the proportions
  that they had before it began to move, or equally if they all had nothing.
- So sliding out and back loses nothing, whether by mouse, by keys or by both. The way back is lost
  if another slider or a switch is changed on the way, or if a lock is changed so that the slide so
  far would have come out differently. The slider then goes on from the shares that are shown.
- The padlock by a share locks it, and is off at first. A share never changes while its lock is on.
  The other sliders stop at what the locked shares leave, and the only unlocked one can't move.
- A lock is no part of a blend. Locking or unlocking changes no share and no score. A lock isn't
  saved or sent in a link, and a reload releases it.
- Undo, Equal shares and loading a blend set the same shares whatever is locked. They release each
  lock whose share they change, and leave the others on.
- On a touch screen, a tap or a sideways drag sets a share. Once a touch has turned into a scroll,
  the blend, the locks and Undo are as they were before it.

### Undo

- Undo takes back one drag, one run of key presses on a slider, or one other change to the blend. A
  drag and a run of key presses are separate steps, in either order.
- Locking and unlocking aren't steps, and nor is pushing a slider against what the locks leave. A
  drag that ends where it began may count as one.
- A reload empties Undo, and there's no Redo.

### Who earns a share

- The curves go by the locks, so each ends where its slider would stop, and a share that can't move
  is only a dot. The scale closes in on the dips, so a curve may run off the top.
- "Best share" tries steps of 5%, where the slider is, and where it would stop. A share in between
  may be a little better. "Use" moves the slider there, so it releases no lock.
- "Errs like the rest" is the correlation between a model's misses and those of the other four. They
  are mixed in the proportions shown, scaled to whole percents, or equally if they all have nothing.
  It goes by the shares and switches that are shown, so one blend always gives the same figure,
  however the sliders got there.
- "Error alone" and "Errs like the rest" take no account of locks.

### Saved blends

- Saved blends stay in your browser, and every browser tab lists them all. Each has a link for
  sending it to a classmate. An unsaved blend goes when its browser tab is closed.
- A blend is saved only once, under a new name of up to 40 characters. Saving it opens the
  leaderboard at its row.
- A deleted blend can be restored for ten seconds. If its name has been taken since, it comes back
  with a number, as in "Mine (2)".
- A browser with no room refuses to save or restore, and Restore then stays on offer. Each attempt
  tries the storage afresh. A message that there's no room goes once a blend is saved or deleted, or
  another browser tab changes what's stored.
- Shares from a link or from storage are refused unless they add up to 100. If the stored list is
  damaged, the page says that nothing is saved, and the next save sets the old text aside as
  "blends.unread".

### Fair test

- You pick the last tuning month, from January to November, and it's June at first. The cutoff is
  the evening of its last day.
- A scored day is a tuning day if its reading had arrived by the cutoff, and a test day if its six
  forecasts were all issued at the cutoff or later. The rest count for neither.
- The fitted blend has the switches of the blend on the sliders. For near and distant days
  separately, its shares are the multiples of 10% with the smallest exact sum of squared misses on
  the tuning days. A tie goes to the most Atlas, then Boreal, Cirrus and Dynamo. Corrections go on
  learning after the cutoff.
- Only the tab's button changes your blend. It puts the fitted one on the sliders, as one step for
  Undo.
- The ranking has everyone on the leaderboard, and always the fitted blend, which is listed first
  among equals. Places go by the test days. A test day is won if its six squared misses add up to
  less than the plain average's.

### Screens

At every width from 360 to 1,400 pixels, the tabs' names and the tables' columns fit without
scrolling sideways. The page isn't made for narrower screens, or for forced colors.

## What's proved

The proofs hold for any year and any blend. They're about the calculations, and not the page around
them.

- **No forecast uses what wasn't known yet.** Readings that hadn't arrived, and forecasts that
  hadn't been issued, can't change what a blend or "Tomorrow = today" forecasts.
- **Biases and blends follow the rules above,** including when a model is missing. A blend is never
  outside the range of the models that ran, after their corrections.
- **Blends are always ranked on exactly the same days.** The year alone decides which days are
  scored, and everyone has a forecast for each at all six leads. A ranking covers just the scored
  days of its season, at the leads of its range. The count of days that's shown is their number.
- **A blend is ranked on its own settings.** Its score is the sum of the squared misses that its own
  shares and switches give, and a lower sum means a better place. Nobody is left off the
  leaderboard's list.
- **Shares stay whole and in proportion.** They add up to 100, and dividing what's left puts each
  less than a point from its exact proportion.
- **Locks hold.** No locked share changes. A slider goes as far as it's asked to or the locks allow,
  and releases no lock. Putting a blend on the sliders sets exactly that blend, and releases just
  the locks whose shares it changes.
- **One change disturbs nothing else.** A slider keeps the switches and the other range, Equal
  shares keeps the switches, and a switch or a lock changes only itself.
- **Each point of a curve has the score of the blend at that share,** corrections and locks included.
  The curve ends where its slider stops, and the best share is the best of its points.
- **Adding to the saved list replaces and changes no other blend.** A new blend with a valid new
  name is always added, and a restored blend always ends up on the list. A saved blend, or the whole
  list, reads back from its JSON unchanged.
- **Day by day has the right facts.** It's proved which days are marked as scored, what each
  forecast is made from, and which readings count as having arrived.
- **No other shares in tens, with the same switches, beat the fit on the tuning days.** That holds
  for near days, distant days and both together, and ties are settled as above.
- **Nothing reported or issued after the cutoff can change the fitted shares,** as long as the
  switches stay the same. You choose those, and may have seen the test days.
- **Everyone has the same tuning days and test days, and no day is both.** No test day was forecast
  before the last tuning day's evening. Each row's two scores and days won are those of its own
  settings, and its place goes by its score on the test days.

The proofs are about calls that return, so most don't rule out a panic. Only working out one
forecast's miss, and dividing the shares when a slider moves, are proved not to panic.

## What's only tested

- It's only tested that each button and tab uses the right blend, locks, season and range, and shows
  the answer. The same goes for Load, links, the offer to Restore and the layout.
- Undo and scrolling are only tested, as is what Undo and a reload do to locks. Touch was emulated,
  and not tried on a phone.
- It's only tested that a slider divides by the proportions from before it began to move, and so
  that sliding out and back loses nothing.
- It's only tested that a curve has a point every 5%, and that the slider or "Use" gives that blend.
- Keeping the list in the browser is only tested, so no proof says that a saved blend can't be lost.
  Telling whether a name is new is only tested too.
- A proved score is an exact count and sum of squares. Turning it into degrees, a gain or a goal is
  only tested. So are the order in which equals are listed, the correlations (including "Errs like
  the rest"), the arrows, the rest of Day by day, the CSV, and the made-up year with its 347 days.
- On Fair test, the proofs start from a cutoff. That it's the last day of the chosen month is only
  tested, as are the three counts, the dates, the chart, and that everyone gets a row.

## The code

These commands check a change, and take about ten minutes together.

    stet prove --thorough
    stet test --thorough --scripts

All of the code is in site/src.

- **rules/** has the calculations and their claims, with no vars or views. rules/rulebook.stet
  states the rules again in terms of raw numbers, and the code is proved to agree with it.
- **The page's state** is beside app.stet. dataset.stet has the year, and focus.stet has what the
  tabs are looking at. workbench.stet has the blend on the sliders, and decides what's one step for
  Undo. collection.stet keeps the saved blends, and deleting.stet offers to restore one.
  fitting.stet has the fair test's cutoff and fits.
- **views/** draws the page. The tabs share parts.stet, plot.stet, axis.stet, bars.stet and
  ranking_cells.stet, and words.stet writes their numbers.

The page uses Stet's look, icons, tabs, dialog, toasts, tooltips, data_table and undo. The
correlation matrix isn't a data_table, since it's a triangle of buttons with no rows to sort or
select. The charts are drawn by hand, since this toolchain has no part for them.

### The tests

Most tests are beside the code that they check, and driving.tests has the steps that page tests
share.

- rules/plain_model.tests is a slow, plain version of the scoring, and plain_page.tests says what
  the page should show by it. Like the rulebook, they look like copies of the code because they
  check it, so keep them apart from it.
- Rankings and fits are compared with the plain version on generated years that are full of gaps.
  corrections.tests compares the first five tabs with it, for blends whose switches are on, and
  views/fair_panel.tests compares Fair test's ranking.
- answers.tests has the figures that are checked twice. figures.tests works them out by the plain
  version, and the page tests read them off the page.
- workbench.tests generates runs of drags, key presses, scrolls, locks and Undos. collection.tests
  generates runs of saves, deletes and restores in two browser tabs, with the storage often full.
  Both check after each step that no blend has been lost.
- In Chromium, gestures.tests and undo.tests swipe, drag and press keys, and views/study.tests tries
  each tab at widths 16 pixels apart.

Changing the recipes or the seed in rules/weather.stet changes every score. figures.tests then fails
with the new figures, which go into answers.tests. Figures that a test writes out for itself, as
those of views/fair_panel.tests and views/mixer.tests do, would have to be worked out again with the
plain version. The hints in rules/goals.stet and the figures here would need another look too.
