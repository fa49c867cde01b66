# Blending Weather Forecasts

A web page for atmospheric science students. It has a made-up year of daily highs, and five models'
forecasts of them from one to six days ahead. You mix the models, and find out why the worst one
can still earn a share. It has no server. It's written in Stet, whose pages are experimental, and
it has only been tried in Chromium.

    stet run --watch    # serves it at http://127.0.0.1:8080
    stet release        # writes the site to site/dist

## Using it

Slide each model's share, for near days (1 to 3 ahead) and distant ones (4 to 6), and choose whose
recent bias to remove. The score is the root-mean-square error in °C. Five tabs take it apart:

- **Who earns a share** charts what each slider would do to the error, from end to end.
- **Shared mistakes** shows how each pair's misses go together, and what their best mix would gain.
- **Seasons** ranks your blend among the models and the benchmarks in each season.
- **Day by day** shows how any one forecast was put together, and what was known when it was issued.
- **Leaderboard** ranks saved blends against the plain average and "tomorrow will be like today".

Saved blends stay in your browser, and each has a link for sending it to a classmate. Everyone gets
the same year, which can be downloaded as CSV.

## The rules, and what's proved

The rules are in site/src/rules. The proofs are about calls that return, so they don't rule out a
panic.

**A bias correction uses only observations that were available when the forecast was issued.**
It's proved that changing the readings that hadn't arrived by then, or the forecasts that hadn't
been issued, changes nothing that a blend or "tomorrow = today" is given to work from. That the
correction is the mean miss over the last 28 days, and is subtracted from just the chosen models,
is only tested.

**When a model is missing, its weight passes proportionally to the others.** That's proved, and so
is that the blend is the weighted mean to the nearest 0.1°, and never outside the range of the
models that ran, after their corrections. It's also proved that a slider leaves shares that add up
to 100, with each of the others less than a point from its exact proportion.

**Blends are always ranked on exactly the same days.** The days are chosen from the year alone. It's
proved that a day is scored at all six leads or at none, that everyone in a ranking is scored on
the same forecasts whoever else has entered, and that a lower error means a better place. Which
forecasts belong to a season or to near and distant days is only tested, as is finding the days
that can be forecast at all.

It's also proved that adding a blend to the saved list never replaces or changes another.

Everything else is only tested: the made-up year, the correlations, the curves and arrows, storage,
links, and all that the page draws. The scoring is compared with a plain version on generated years.
Page tests compare the figures with ones that a separate program worked out from the raw data.

    stet prove --thorough
    stet test --thorough --scripts

## Where the brief is silent

- If every model that has a share is missing, there's no proportion to go by, so those that ran
  count equally. Otherwise a blend could sit out days that the others are scored on. This also
  fills the gaps in a single model's score.
- A day is scored if it has a reading and, at every lead, a forecast from some model and an earlier
  reading to repeat. That's 347 of the 365.
- Forecasts are issued in the evening, after that day's high is normally reported. Some readings
  arrive days late, and a few never do. "Tomorrow = today" repeats the latest that had arrived.
- Bias is measured for each model at each lead, and counts as zero until there are five misses to
  go on. One switch covers a model's near and distant days.
- The plain average has equal shares and no corrections.
- Places go by the exact sum of squared misses, and equal sums share a place.
- Scores are in hindsight: a blend is tuned and judged on the same year.

## The code

site/src/rules has no vars or views. The page's state is in dataset, workbench, collection and
focus, beside app.stet, and site/src/views draws it. Changing the recipes or the seed in
rules/weather.stet changes every score, so the page tests' figures and the hints would need redoing.

The page uses Stet's look, icons, tabs, dialog, toasts, tooltips, data_table and undo. The
correlation matrix isn't a data_table, since it's a triangle of buttons with no rows to sort or
select. The charts are drawn by hand, since this toolchain has no part for them.
