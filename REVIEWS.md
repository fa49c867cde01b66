# Reviews

## 9 January 2027, after the locks (dfcbc57)

One small bug was found. No score, ranking or share was wrong, and no saved blend was lost.
Shares are in the order Atlas/Boreal/Cirrus/Dynamo/Elder.

### Bugs

**1. A lock changes "Errs like the rest".**

- Input: on a fresh page, drag Boreal's near slider to 100. On "Who earns a share", Boreal's "Errs
  like the rest" is +0.90. Now lock Cirrus's near share, which has been 0 throughout.
- Right answer: still +0.90. README.md says that this figure takes no account of locks, and no share
  has changed.
- What it did: it showed +0.46, and +0.90 again once Cirrus was unlocked. The rest of Boreal's row
  stayed the same. So Boreal, which nearly repeats Atlas, seems to bring something new. Locking
  before the drag also gives +0.46. With Cirrus dragged to 100 and Boreal locked, Cirrus goes from
  +0.59 to +0.45.

### For the owner to decide

- **Should a slide keep its way back when something else is touched?** From near shares of
  10/10/60/10/10, drag Elder to 100 and back to 10, and they all return. But flip Elder's bias switch
  or move a distant slider in between, and near becomes 23/22/23/22/10. Lock Boreal in between, and it
  becomes 30/0/30/30/10. Nothing warns of it, and README.md names only the lock.
- **Should Fair test say that the switches are chosen in hindsight?** The fit takes the student's
  switches, which can be picked by looking at the test days. Removing Dynamo's bias lifts what June's
  fit "delivered" from +9.3% to +17.6%. The tab warns only about blends that are tuned by hand.
- **Should the only unlocked slider of a range show that it can't move?** With the other four locked,
  it looks free, isn't disabled for a screen reader, and ignores a drag without a word.
- **Should a drag that ends where it began be a step for Undo?** It is, so that Undo seems to do
  nothing.

The limits under "Settled by the owner" weren't reopened. The ten seconds for Restore, the damaged
list and the jump from 100% to 99% Cirrus were tried, and are as README.md says.

### What was tried

All of it was in Chromium, on the built page. No real phone or screen reader was used.

- **Scores,** against a separate calculation from the downloaded CSV. Seven random blends with
  switches were entered by locking each share. Their errors, seasons and distant correlations agreed,
  as did the fit, both scores and the days won for seven cutoffs. So did one blend's figures for all
  365 days of Day by day, at leads 1 and 6.
- **Locks:** 900 random drags, locks, presses of "Use", Equal shares and Undos, checked after each.
  Also pushing past the limit by mouse, key and touch, and Back after a link was loaded in the tab.
- **Saved work:** 13 odd names through links, cut and tampered links, two tabs, full storage, eight
  deletes at once, two deleted blends with one name, and the leaderboard's second page. With 1,000
  saved blends, Leaderboard and Fair test each open in under a second.
- **The claims.** Three slips were planted in a copy, and each passed its file's proofs: a slider
  that ignores the others' proportions when nothing is locked, a curve in steps of 50%, and a rule
  that names of equal length are the same name.
