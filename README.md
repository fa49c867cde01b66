# Blending Weather Forecasts

A web page for atmospheric science students. It has a made-up year of daily highs, and five models'
forecasts of them from one to six days ahead. You mix the models, and find out why the worst one
can still earn a share. It has no server. It's written in Stet, whose pages are experimental, and
it has only been tried in Chromium.

    stet run --watch    # serves it at http://127.0.0.1:8080
    stet release        # writes the site to site/dist

## Using it

Slide each model's share, for near days (1 to 3 ahead) and distant ones (4 to 6), and choose whose
recent bias to remove. Press the padlock by a share to hold it while you move the others. The score
is the root-mean-square error in °C. Six tabs take it apart:

- **Who earns a share** charts what each slider would do to the error, from end to end. The scale
  closes in on the dips, so a curve may run off the top.
- **Shared mistakes** shows how each pair's misses go together, and what their best mix would gain.
- **Seasons** ranks your blend among the models and the benchmarks in each season.
- **Day by day** shows how any one forecast was put together, and what was known when it was issued.
- **Leaderboard** ranks saved blends against the plain average and "tomorrow will be like today".
  Saving a blend opens it at that blend's row.
- **Fair test** fits a blend on the first months of the year, and ranks everyone on the days after.

"Errs like the rest", on the first tab, is the correlation between a model's misses and those of the
rest. The rest is the other four models in the proportions shown, scaled to whole percents, or
equally if they all have nothing. It goes by the shares and switches that are shown, and never by
the locks or by how the sliders got there, so the same blend always shows the same figure.

Saved blends stay in your browser, and each has a link for sending it to a classmate. Everyone gets
the same year, which can be downloaded as CSV.

Undo takes back one drag, one run of key presses on a slider, or one other change. A drag and a run
of key presses are separate steps, in either order, but sliding out by one and back by the other
loses nothing.

On a touch screen, a tap or a sideways drag sets a share. Once a touch has turned into a scroll, the
blend, the locks and Undo are as they were before it.

Restore brings back a deleted blend, as "Mine (2)" if its name has been taken since. If the browser
has no room for it, Restore stays on offer.

Every tab lists every saved blend, and each save or Restore tries the storage afresh. A message that
there's no room goes once a blend is saved or deleted, or another tab changes what's stored.

At every width from 360 to 1,400 pixels, the tabs' names and the tables' columns fit without
scrolling sideways.

### Locks

Each slider has a lock, which is off at first. A share never changes while its lock is on, and
locking or unlocking changes no share and no blend's score.

- A locked slider doesn't move. When another one moves, the unlocked shares of that range divide
  what's left in the proportions that they had, or equally if they all had nothing.
- Undo, Equal shares and loading a blend set the same shares whatever is locked. They release each
  lock whose share they change, and leave the others on.
- A lock is no part of a blend. It isn't saved or sent in a link, it isn't a step for Undo, and a
  reload releases it.
- A slider stops at what the locked shares leave, and the only unlocked slider of a range can't move.
  Pushing against that limit isn't a step for Undo.
- "Who earns a share" goes by the locks, since it shows what the sliders would do. A curve ends where
  its slider stops, and "Best share" tries that end too. A share that can't move is only a dot. "Use"
  moves a slider, so it releases no lock. "Error alone" and "Errs like the rest" take no account of
  locks.
- Sliding out and back loses nothing. But if a lock is changed on the way, so that the slide so far
  would have come out differently, the slider goes on from the shares that are shown.

### The fair test

- The student picks the last tuning month, from January to November, and it's June at first. The
  cutoff is the evening of its last day.
- A scored day is a tuning day if its reading had arrived by the cutoff, and a test day if its six
  forecasts were all issued at the cutoff or later. The rest count for neither.
- The fitted blend has the switches of the blend on the sliders. For near and distant days
  separately, its shares are the multiples of 10% with the smallest exact sum of squared misses on
  the tuning days. A tie goes to the most Atlas, then Boreal, Cirrus and Dynamo. Corrections go on
  learning after the cutoff.
- Only the tab's button changes a blend. It puts the fitted one on the sliders, as one step for Undo.
- The ranking has everyone on the leaderboard, and always the fitted blend, which is listed first
  among equals. Places go by the exact sum on the test days. Gain is against the plain average on
  the same days, and a test day is won if its six squared misses add up to less than the average's.

## Settled by the owner

- A model's "alone" error is on the same days as everyone's, with the mean of the others standing in
  where it's missing. So Cirrus shows 2.17°, though its own forecasts score 2.23°.
- A blend of only missing models gets the mean of those that ran. That makes a jump: 100% Cirrus
  scores 2.17°, and 99% Cirrus with 1% Elder scores 2.36°.
- "Best share" tries steps of 5%, and where the slider is. A share in between may be a little better.
- Restore, Undo and storage have these limits. A deleted blend can be restored for ten seconds. An
  unsaved one goes with its tab, a reload empties Undo, and there's no Redo. If the stored list is
  damaged, the page says that nothing is saved, and the next save sets the old text aside as
  "blends.unread".
- A slide's way back is lost if another slider or a switch is changed on the way.
- A drag that ends where it began may count as a step for Undo.
- Goals go by the exact score, so a gain that's shown as +12.0% may fall short.
- Day by day shows no forecasts where no model ran, or no reading had arrived yet.
- The page isn't made for forced colors, or for widths under 360 pixels.

## The rules, and what's proved

The rules are in site/src/rules. rulebook.stet there states them in terms of a year's raw numbers and
a blend's raw settings, and calls none of the code. The proofs hold for any year and any blend. They
are about the calculations, and not the page around them: see "Where the proofs stop" below.

**A bias correction uses only observations that were available when the forecast was issued.**
It's proved that readings that hadn't arrived by then, and forecasts that hadn't been issued, can't
change what a blend or "tomorrow = today" forecasts. It's also proved that the bias is the model's
mean miss at that lead, to the nearest 0.1°, over the last 28 days' readings that had arrived. With
fewer than five misses, it's zero. It's subtracted from just the models whose switches are on.

**When a model is missing, its weight passes proportionally to the others.** If none of the others
has a share, they count equally. That's proved, and so is that the blend is the weighted mean to the
nearest 0.1°. It's never outside the range of the models that ran, after their corrections.

**When a slider moves, the other unlocked shares keep their proportions.** It's proved that the
shares add up to 100, and that dividing what's left puts each less than a point from its exact
proportion. That a slider divides by the right proportions, those from before it began to move, is
only tested. So is that sliding out and back loses nothing.

**A share never changes while its lock is on.** That's proved. So is that a slider goes as far as
it's asked to, or as far as the locks allow, and releases no lock. Putting another blend on the
sliders sets exactly that blend, and releases just the locks whose shares it changes. Locking or
unlocking changes that one lock and nothing in the blend, so it changes no score.

**Blends are always ranked on exactly the same days.** It's proved that the year alone decides which
days are scored, and that everyone has a forecast for each of them at all six leads. A ranking covers
exactly the scored days of its season, at the leads of near days, distant days or both. The count in
"the same 347 days" is proved to be the number of those days. That this year has 347 is tested.

**A blend is ranked on its own settings.** It's proved that each score in a ranking is the sum of
the squared misses that the blend's own shares and switches give, and that a lower sum means a
better place. The leaderboard's list has every saved blend, both benchmarks, and the blend on the
sliders unless it's saved.

**"Who earns a share" shows what each slider would do.** It's proved that each point of a curve has
the score of the blend at that share, corrections and locks included. The curve ends where the locks
stop the slider, and the best share is the best of its points. It's only tested that there's a point
every 5%, and that the slider or "Use" then gives that same blend.

**Changing or saving a blend disturbs nothing else.** It's proved that moving a slider keeps the
switches and the other range, that Equal shares keeps the switches, and that a switch changes only
itself. A saved blend, or the whole list, reads back from its JSON unchanged. A new blend with a new
name of up to 40 characters is always added to the list, and a restored blend always ends up on it.
Neither replaces or changes another. Telling whether a name is new is only tested.

**No other shares in tens, with the same switches, do better on the tuning days.** That's proved for
near days, distant days and both together, and so is the order in which ties are settled.

**Nothing that was reported or issued after the cutoff can change the fitted shares.** That's proved
as long as the switches stay the same. The student chooses those, and may have seen the test days.

**Everyone has the same tuning days and the same test days, and no day is both.** It's proved that
the year and the cutoff alone decide each day's side, and that no test day was forecast before the
last tuning day's evening. Each row's two scores and its days won are those that its own settings
give on those days, and its place goes by its score on the test days.

### Where the proofs stop

- It's only tested that each button and tab uses the right blend, locks, season and range, and shows
  the answer. The same goes for Load, Undo, the offer to Restore and links, and for the rules that a
  lock isn't a step for Undo and that a reload releases it.
- It's only tested that scrolling changes no blend, that Undo takes back one step, and that the same
  blend always shows the same "Errs like the rest". Touch was emulated, and not tried on a phone.
- Keeping the list in the browser is only tested, so no proof says that a saved blend can't be lost.
  A browser with no room refuses to save.
- A proved score is an exact count and sum of squares. Turning it into degrees, a gain or a goal is
  only tested, as are the correlations, the arrows, the CSV and the made-up year itself.
- On Day by day, it's proved which days are marked as scored, what each day's forecast is made from,
  and which readings count as having arrived. The rest of that tab is only tested.
- On Fair test, the proofs start from a cutoff. That it's the last day of the chosen month is only
  tested, as are the three counts, the dates, the chart, and that everyone on the leaderboard gets a
  row.
- The proofs are about calls that return, so most don't rule out a panic. Only working out one
  forecast's miss, and dividing the shares when a slider moves, are proved not to panic.
- Shares that come from a link or from storage are checked as they're read, and refused unless they
  add up to 100.

### What's tested

rules/plain_model.tests is a slow, plain version of the scoring. Rankings are compared with it in
every season and range, on generated years that are full of gaps. corrections.tests follows blends
that have switches on through saving, loading and links, and compares the first five tabs with the
plain version. figures.tests uses it to work out the figures that their other page tests expect. Fair
test is compared with the owner's figures, and with the plain version, which has its own search.

workbench.tests draws runs of drags, key presses, scrolls, locks and Undos, and collection.tests
draws runs of saves, deletes and restores in two tabs, with the storage often full. Both check after
each step that no blend has been lost. views/worth_panel.tests draws ways of reaching a blend, and
compares "Errs like the rest" with the plain version. views/mixer.tests has the owner's cases for
locks. In Chromium, gestures.tests swipes, drags and presses keys, and views/study.tests tries each
tab at widths 16 pixels apart.

    stet prove --thorough
    stet test --thorough --scripts

## Where the brief is silent

- A day is scored if it has a reading and, at every lead, a forecast from some model and an earlier
  reading to repeat. That's 347 of the 365.
- Forecasts are issued in the evening, after that day's high is normally reported. Some readings
  arrive days late, and a few never do. "Tomorrow = today" repeats the latest that had arrived.
- Seasons are whole months, and winter is January, February and December of the one year.
- Bias is measured for each model at each lead, and counts as zero until there are five misses to
  go on. One switch covers a model's near and distant days.
- The plain average has equal shares and no corrections.
- Places go by the exact sum of squared misses, and equal sums share a place.
- Outside Fair test, scores are in hindsight: a blend is tuned and judged on the same year.

## The code

site/src/rules has no vars or views. The page's state is in dataset, workbench, collection, fitting
and focus, beside app.stet, and site/src/views draws it. views/presses.stet takes back a touch that
turns into a scroll. Changing the recipes or the seed in rules/weather.stet changes every score.
figures.tests then fails with the new figures, which go into the page tests too, and the hints would
need another look. Fair test's figures are the owner's, and would have to be worked out again with
the plain version.

The page uses Stet's look, icons, tabs, dialog, toasts, tooltips, data_table and undo. The
correlation matrix isn't a data_table, since it's a triangle of buttons with no rows to sort or
select. The charts are drawn by hand, since this toolchain has no part for them.
