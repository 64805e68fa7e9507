# Reviews
The owner has decided every case below. The first review's case 1, and the second's cases 2 and 3, have been fixed. The rest stand as built.

## 2027-01-09, at a8f4974
No bug found: nothing that I saw breaks SPEC.md, README.md or NOTES.md.

### What I tried
- 8,000 random days of weak links, snow, cold batteries, failures and late climbers, with and without sessions and `summit_poll_minutes`, against a separate model of the sky. No listed second was false or listed twice, the totals and verdicts agreed, and the turnaround was always on time.
- 3,000 days with sound radios. The totals and scraps matched the model to the second, and the summit's reports came just when the plan says.
- Days that failed but would have succeeded with every reserve on, and days on which a reserve was woken again and again. The 11 that I read follow NOTES.md.
- The edges of `summit_poll_minutes`, huge numbers, time zones, dates from year 0 to 9999, names in other scripts, repeated keys, and files that are empty, cut short or swapped. Also Ctrl-C, `nohup` and a closed output.
- Large days: 1,000 stations, a week's survey, and 100 stations for a day with hour-long delays (6 s). The slowest was 100 stations with `patience_minutes` 1440 (21 s).

### For the owner to decide
Each follows the written rules, but could hurt. They use examples/plan.json, and times are on its day.

1. **A short shower switches off a reserve that has nearly finished, so having a spare can make the day worse.** High Pass fails at 05:30, and Lake's sky is blocked from 06:18 to 06:21. The climbers can leave at 06:23:02. Now add a reserve, Tarn (W, 60 minutes of battery). At 06:21:02, with 18 of its 20 minutes and a clear sky again, Lake is switched off and Tarn starts from nothing. The climbers wait until 06:44:04. With the turnaround at 06:45, and Tarn's sky blocked from 06:40 to 06:44, the day fails, though it succeeds without Tarn. Should a reserve with a poor sky run on beside its replacement, as a slow one does?
2. **A long `summit_poll_minutes` delays a reserve** (the open question in NOTES.md). The turnaround is 06:32, and Glacier's sky is blocked for the first 24 seconds of each minute from 06:00. At 5 minutes, Moraine is woken at 06:05:02 and the day succeeds. At 30, no reserve is woken and it fails, though Glacier's own reports showed the loss all along.
3. **A long `summit_poll_minutes` can lose the day to late climbers.** The ticket accepts later news, but doesn't name this result. Every battery holds 45 minutes, and the climbers know at 05:31:40 that they'll arrive at 06:50. Without the field the day succeeds. At 60 minutes, the main stations run for an empty summit until 06:30, go flat, and it fails.
4. **On a weak link, it can keep the climbers up until the turnaround.** With the summit's `loss_percent` at 30 and seeds 0 to 199, they're never told that they can leave on 18 days at 15 minutes, and on 63 at 30. All of those days had enough data. At 5 minutes they're always told.
5. **Late trouble fails a tight day while reserves sleep.** With the turnaround at 06:45, High Pass fails at 06:19, two saved minutes short. That's noticed at 06:23:42, too late for Lake. With `patience_minutes` 2 the day succeeds. Likewise, with `session_minutes` 20 and the turnaround at 06:35, a 10-second break at 06:19 fails the day.
6. **The climbers aren't called down on a hopeless day, and the warning can come late.** With `satellites` 40 (the sky has 32), or the summit's `horizon_degrees` at 90, nothing ever counts. The warning comes at 06:56, they wait until 07:15, and Lake spends 42 minutes of battery for nothing.

## 2027-01-09, at e7384b6
No bug found. This review looked where the one above didn't.

### What I tried
- Read the code against each rule in NOTES.md.
- 5,500 accepted plans on a perfect day, many with exact batteries, no spare second, or only reserves. All succeeded, with no warning.
- 5,500 troubled days, each run again with one thing changed. Moving the date by whole orbits, or repeating, nesting and shuffling the periods, changed nothing. No station used more battery than it had, or less than its listed spans need.
- On half of those days, a later turnaround, bigger batteries, a fault taken away, and the stations in another order. A later turnaround never lost a day. The next two lost 19, and the 11 that I read follow NOTES.md. The order decided 14, each by a tie between reserves, which goes to the first in the plan. NOTES.md doesn't say so.
- 1,500 signals at random moments. The news and spans were always part of the full run's. 500 days gave the same output at two speeds on an overloaded machine.
- Files through links and pipes, with a byte-order mark, in UTF-16, and given twice. Also names that look alike, odd forms of time, the extremes of `--seed` and `--speed`, and a closed or full standard error.
- Day-long delays, a start 30 days early, and a day of flickering skies with the summit unheard (11 s). The slowest was a start a week early with the largest `patience_minutes` (29 s).

### For the owner to decide
Each follows the written rules, but could hurt. They use examples/plan.json, and times are on its day.

1. **A reserve is spent while the summit is known to be recording nothing.** The turnaround is 08:00, and the summit's sky is blocked from 06:00 to 07:10, as its reports show all along. Lake is woken at 06:33:02 and goes flat with 8 minutes, so the day fails. If Lake's radio is down until 07:10, it succeeds at 07:35:04. It fails too if the climbers arrive at 07:10, and know that only at 07:05. Should a reserve wait while the summit has no sky?
2. **An old order to switch off stops a reserve that's needed again.** `session_minutes` is 20, and the turnaround is 06:45. High Pass's radio is down from 06:00 to 06:08, and it fails at 06:12. Lake's radio is down from 06:07 to 06:25, so it misses its order to stop and records on. From 06:16:42 there are too few directions, but that order is still repeated. Lake hears it at 06:25 and stops with 16m20s, a scrap, and the day fails. If its radio stays down until 06:30, the day succeeds. Should a silent reserve be ordered on when there are too few directions?
3. **Closing the terminal ends the survey, and the climbers are never called.** Run it with its output going to a file, and close the terminal at about 06:10. There's no turnaround message, and no station is told to stop. README.md says this of any signal, but lost output is survived, and a dropped connection is as much an accident. Should a hang-up be ignored?
4. **A success may have no moment that two stations share, or have them all on one side.** Both reserves fail at 05:00. From 06:00, High Pass's sky is blocked until 06:22, and Glacier's until 06:45. The day succeeds with 06:00–06:20, 06:22–06:42 and 06:45–07:05, though SPEC.md speaks of several stations recording "at the same moments". And with Monastery at NE, the directions N, NE and E are a success. Will the processing accept those?
5. **The survey can end while a station is still running.** High Pass's radio is down from 06:20:02 to 06:36. The survey ends at 06:35:02, and warns that it never confirmed. It's listed as having used 43m02s, but nobody calls it again, and it runs flat at 06:52. Should it be called until the turnaround, as the climbers are?
