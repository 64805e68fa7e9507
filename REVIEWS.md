# Reviews

## 2027-01-09, at a8f4974
No bug found: nothing that I saw breaks SPEC.md, README.md or NOTES.md.

### What I tried
- 8,000 random days of weak links, snow, cold batteries, failures and late climbers, with and without sessions and `summit_poll_minutes`, against a separate model of the sky. No listed second was false or listed twice, the totals and verdicts agreed, and the turnaround was always on time.
- 3,000 days with sound radios. The totals and scraps matched the model to the second, and the summit's reports came just when the plan says.
- Days that failed but would have succeeded with every reserve on, and days on which a reserve was woken again and again. The 11 that I read follow NOTES.md.
- The edges of `summit_poll_minutes`, huge numbers, time zones, dates from year 0 to 9999, names in other scripts, repeated keys, and files that are empty, cut short or swapped. Also Ctrl-C, `nohup` and a closed output.
- Large days: 1,000 stations, a week's survey, and 100 stations for a day with hour-long delays (6 s). The slowest was 100 stations with `patience_minutes` 1440 (21 s).

### For the owner to decide
Each follows the written rules, but could hurt. They use examples/plan.json, and times are on its day.

1. **A short shower switches off a reserve that has nearly finished, so having a spare can make the day worse.** High Pass fails at 05:30, and Lake's sky is blocked from 06:18 to 06:21. The climbers can leave at 06:23:02. Now add a reserve, Tarn (W, 60 minutes of battery). At 06:21:02, with 18 of its 20 minutes and a clear sky again, Lake is switched off and Tarn starts from nothing. The climbers wait until 06:44:04. With the turnaround at 06:45, and Tarn's sky blocked from 06:40 to 06:44, the day fails, though it succeeds without Tarn. Should a reserve with a poor sky run on beside its replacement, as a slow one does?
2. **A long `summit_poll_minutes` delays a reserve** (the open question in NOTES.md). The turnaround is 06:32, and Glacier's sky is blocked for the first 24 seconds of each minute from 06:00. At 5 minutes, Moraine is woken at 06:05:02 and the day succeeds. At 30, no reserve is woken and it fails, though Glacier's own reports showed the loss all along.
3. **A long `summit_poll_minutes` can lose the day to late climbers.** The ticket accepts later news, but doesn't name this result. Every battery holds 45 minutes, and the climbers know at 05:31:40 that they'll arrive at 06:50. Without the field the day succeeds. At 60 minutes, the main stations run for an empty summit until 06:30, go flat, and it fails.
4. **On a weak link, it can keep the climbers up until the turnaround.** With the summit's `loss_percent` at 30 and seeds 0 to 199, they're never told that they can leave on 18 days at 15 minutes, and on 63 at 30. All of those days had enough data. At 5 minutes they're always told.
5. **Late trouble fails a tight day while reserves sleep.** With the turnaround at 06:45, High Pass fails at 06:19, two saved minutes short. That's noticed at 06:23:42, too late for Lake. With `patience_minutes` 2 the day succeeds. Likewise, with `session_minutes` 20 and the turnaround at 06:35, a 10-second break at 06:19 fails the day.
6. **The climbers aren't called down on a hopeless day, and the warning can come late.** With `satellites` 40 (the sky has 32), or the summit's `horizon_degrees` at 90, nothing ever counts. The warning comes at 06:56, they wait until 07:15, and Lake spends 42 minutes of battery for nothing.
