# Blending Weather Forecasts

A web page for atmospheric science students. It has a made-up year of daily highs, and five models'
forecasts of them from one to six days ahead. You mix the models, and find out why the worst one
can still earn a share. It has no server. It's written in Stet, whose pages are experimental, and
it has only been tried in Chromium.

    stet run --watch    # serves it at http://127.0.0.1:8080
    stet release        # writes the site to site/dist

## Questions for the owner

- **Should a model's "alone" error count only the days that it ran?** The mean of the others now
  stands in for a missing model, so that it's scored on the same days as everyone. That flatters
  Cirrus, which shows 2.17° where its own forecasts score 2.23°, and only Seasons says so.
- **Should a blend of only missing models get the others' mean?** The brief's rule gives no answer
  there. It makes a jump: 100% Cirrus scores 2.17°, and 99% Cirrus with 1% Elder scores 2.36°. With
  all Cirrus, the blend "without" Elder also has some Elder on the days when Cirrus is missing.
- **Should "Best share" try every percent?** It tries steps of 5%, and where the slider is. So the
  first screen advises 25% Dynamo, though 28% is 0.002° better. Every percent is five times the work.
- **Should work be harder to lose?** A deleted blend can be restored for ten seconds. An unsaved one
  goes with its tab, a reload empties Undo, and there's no Redo. If the stored list is damaged, the
  page says that nothing is saved, and the next save sets the old text aside as "blends.unread".

## Using it

Slide each model's share, for near days (1 to 3 ahead) and distant ones (4 to 6), and choose whose
recent bias to remove. The score is the root-mean-square error in °C. Five tabs take it apart:

- **Who earns a share** charts what each slider would do to the error, from end to end.
- **Shared mistakes** shows how each pair's misses go together, and what their best mix would gain.
- **Seasons** ranks your blend among the models and the benchmarks in each season.
- **Day by day** shows how any one forecast was put together, and what was known when it was issued.
- **Leaderboard** ranks saved blends against the plain average and "tomorrow will be like today".

Saved blends stay in your browser, and each has a link for sending it to a classmate. Everyone gets
the same year, which can be downloaded as CSV.

Undo takes back one drag, one run of key presses on a slider, or one other change. Restore brings
back a deleted blend, as "Mine (2)" if its name has been taken since. If the browser has no room for
it, Restore stays on offer.

## The rules, and what's proved

The rules are in site/src/rules. rulebook.stet there states them in terms of a year's raw numbers and
a blend's raw settings, and calls none of the code. The proofs hold for any year and any blend.

**A bias correction uses only observations that were available when the forecast was issued.**
It's proved that changing the readings that hadn't arrived by then, or the forecasts that hadn't
been issued, changes nothing that a blend or "tomorrow = today" is given to work from. It's also
proved that the bias is the model's mean miss at that lead, to the nearest 0.1°, over the readings
that had arrived from the last 28 days, or zero if there are fewer than five misses. It's subtracted
from just the models whose switches are on.

**When a model is missing, its weight passes proportionally to the others.** That's proved, and so
is that the blend is the weighted mean to the nearest 0.1°, and never outside the range of the
models that ran, after their corrections. It's also proved that a slider leaves shares that add up
to 100, with each of the others less than a point from its exact proportion. Those proportions are
the ones from before that slider began to move, and remembering them is only tested.

**Blends are always ranked on exactly the same days.** It's proved that the year alone decides which
days are scored, and that every entrant has a forecast for each of them at all six leads. A ranking
covers exactly the scored days of its season, at exactly the leads of near days, distant days or
both, and the count in "the same 347 days" is the number of those days. That this year has 347 is
tested.

**A blend is ranked on its own settings.** It's proved that each score in a ranking is the sum of
the squared misses that the entrant's own shares and switches give, and that a lower sum means a
better place. The leaderboard's list has every saved blend and both benchmarks, and the draft unless
it's saved. Each point of a curve in "Who earns a share" has the score that moving the slider there
gives, corrections included, and the best share is the best of those points.

**A blend's settings don't get lost.** It's proved that moving a slider keeps the switches and the
other range, that Equal shares keeps the switches, and that a switch changes only itself. A saved
blend, or the whole list, reads back from its JSON unchanged. A new blend with a new name of up to 40
characters is always added to the list, and a restored blend always ends up on it. Neither replaces
or changes another.

### Where the proofs stop

- They cover the functions in site/src/rules. That each button and tab passes them the right blend,
  season and range, and shows what they return, is only tested. So are Load, Undo, the offer to
  Restore, the browser's storage, and putting a blend's JSON in an address.
- A proved score is an exact count and sum of squares. Turning it into degrees, a gain or a goal is
  only tested, as are the correlations, the arrows, the CSV and the made-up year itself.
- On Day by day, it's proved which days are marked as scored, what each day's forecast is made from,
  and which readings count as having arrived. The rest of that tab is only tested.
- They're about calls that return. Working out one forecast's miss and moving a slider are proved
  not to panic, and the rest isn't.
- Shares that come from a link or from storage are checked as they're read, and refused unless they
  add up to 100.

### What's tested

rules/plain_model.tests is a slow, plain version of the scoring. Rankings are compared with it in
every season and range, on generated years that are full of gaps. corrections.tests follows blends
that have switches on through saving, loading and links, and compares all five tabs with the plain
version. figures.tests uses it to work out the figures that the other page tests expect.
workbench.tests and collection.tests draw runs of drags, Undos, saves, deletes and restores, and
check after each step that no blend has been lost.

    stet prove --thorough
    stet test --thorough --scripts

## Where the brief is silent

- If every model that has a share is missing, there's no proportion to go by, so those that ran
  count equally. Otherwise a blend could sit out days that the others are scored on. This also
  fills the gaps in a single model's score.
- A day is scored if it has a reading and, at every lead, a forecast from some model and an earlier
  reading to repeat. That's 347 of the 365.
- Forecasts are issued in the evening, after that day's high is normally reported. Some readings
  arrive days late, and a few never do. "Tomorrow = today" repeats the latest that had arrived.
- Seasons are whole months, and winter is January, February and December of the one year.
- Bias is measured for each model at each lead, and counts as zero until there are five misses to
  go on. One switch covers a model's near and distant days.
- The plain average has equal shares and no corrections.
- Places go by the exact sum of squared misses, and equal sums share a place.
- Scores are in hindsight: a blend is tuned and judged on the same year.

## The code

site/src/rules has no vars or views. The page's state is in dataset, workbench, collection and
focus, beside app.stet, and site/src/views draws it. Changing the recipes or the seed in
rules/weather.stet changes every score. figures.tests then fails with the new figures, which go into
the page tests too, and the hints would need another look.

The page uses Stet's look, icons, tabs, dialog, toasts, tooltips, data_table and undo. The
correlation matrix isn't a data_table, since it's a triangle of buttons with no rows to sort or
select. The charts are drawn by hand, since this toolchain has no part for them.
