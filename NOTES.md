# Notes

## Rules that must always hold
1. A second counts only if the summit and the station both recorded enough of the same satellites in it.
2. No second counts twice, and none is lost, however reports overlap, repeat or overtake each other.
3. We're told that there's enough only when the stated number of stations, in different directions, each have their minutes, and then we're told at once, unless we've already confirmed a call. If the plan asks for sessions, they alone give a station its minutes.
4. Until we confirm a call, the turnaround message is sent on time and repeated, however little has been collected, whatever `collect_minutes` and `summit_poll_minutes` are, and even if output is lost or the terminal is closed.
5. When a station fails, is slow or has broken off, and too few directions are left, a reserve that can help is woken. No battery is spent on a reserve that isn't needed. Below, a direction is *missing* if too few directions have their minutes or a station that can be counted on, awake or asleep, and it isn't one of them. While we're expected in time and haven't been called, a reserve runs as follows.
   - **One that can be counted on** is woken only if there are too few directions without it. The one that would finish first is chosen, and a tie goes to the first in the plan. It goes back to sleep when enough others are level with it or ahead, allowing for any warm-up that they say they still need.
   - **One that's slow or has broken off** runs just when it would if it were counted on, with the others judged as they are. Its trouble only ever wakes another reserve beside it.
   - **One with a poor sky** does the same while it's on. Once it's off, it's woken only while its direction is missing.
   - **One that can't finish** isn't woken, and runs on only while its direction is missing.
   - **One that's silent** is left on, since it may be only its radio. While its direction is missing it's never told to stop, so if it hasn't confirmed an order to switch off, it's ordered on again, even if it seems unable to finish.
6. No battery is spent on a direction that already has its minutes.
7. Every span that we're told to process really is on both receivers' cards.
8. Without enough data, we're called down before the turnaround only if our receiver really has given out.
9. Every session that's listed is long enough, has no longer gap than we allowed, and none is left out.
10. While the survey is gathering data, we're asked for a summary just as often as the plan says.

## Other rules

### The plan
- Any two of the eight compass points are different directions, even neighbors such as N and NE.
- A plan is refused if it couldn't work on a perfect day: its minutes don't fit before the turnaround, too few directions have a station with the battery and the time to finish, or a main station can't be warm by the arrival. It isn't checked whether the sky has that many satellites, or whether `summit_poll_minutes` fits in the day.
- A `session_minutes`, `gap_seconds` or `summit_poll_minutes` that isn't a whole number in its range, even null, is refused with the field's name. So is `gap_seconds` alone.

### The receivers
- A receiver saves on each minute and when it's told to stop. A failure loses what came since. Warming up uses the battery, and the radio doesn't. All receivers stop by themselves at the turnaround.
- If two reports of one receiver differ about a second, it recorded the satellites of both.
- A station is asked for summaries unless it's known to be asleep, and each request repeats its current order.
- Every main station runs until its direction has its minutes or the climbers are called, even if it's in trouble.

### Judging a station
A station isn't counted on if it's silent, can't finish by the turnaround, can't finish on its battery, has a poor sky, is slow or has broken off. The news gives the first of those reasons that applies. A *chance* is a second, reported by both ends, in which the station recorded and the summit had enough satellites.
- **Finishing.** Seconds that it hasn't reported yet are taken to be good, and so are those in which it had enough satellites and that the summit hasn't reported yet. They must make sessions too, and may continue the latest piece.
- **A poor sky.** Its sky is poor if over half of the last `patience_minutes` were chances that didn't count, and stays so until half of the last `patience_minutes` count, in scraps or not. Sleep, warming up and the summit's own bad sky don't clear it. While the summit's reports are over `patience_minutes` behind its own, a station that still needs minutes is judged in the same way on its own satellites alone.
- **Slowness.** Its pace is the share that counted, in scraps or not, of its latest `patience_minutes` of chances, and is perfect until it has had that many. It's slow if it wouldn't finish by the turnaround, or before its battery gives out, with the seconds that it hasn't reported yet going at that pace. It stays slow until its pace is perfect again.
- **Breaking off.** It has broken off just when each of the `gap_seconds` + 1 seconds straight after one of its scraps was a chance that didn't count.

### Calling the climbers
- If the summit's receiver gives out, by failing or running flat, the climbers say so, and are called down in the second that it's heard, even before they've arrived. A flat one is reported once it has saved its last seconds, on the next minute. On any other hopeless day the climbers wait, since a silent station may come back.
- The turnaround message outranks "you can leave", and both outrank the call about their receiver. The higher call wins a tie, and replaces a lower one that's unconfirmed.
- The survey stops gathering at the first call. Stations then have `collect_minutes` to send the rest, or until `collect_minutes` after the turnaround if that call was about the summit's receiver. The survey ends sooner if all have confirmed. Summaries that come before the end count, so a survey that was called off can still succeed.

### What's printed
- The heading gives the rule for sessions, and ends with `summit_poll_minutes`, if the plan has them.
- A progress line names the stations that are on or have any second that counts, and gives the length of a station's latest piece if that's a scrap.
- With `session_minutes`, every total is of sessions alone. A pair's sessions are numbered in order of time, each above its spans, and a pair with none is left out. Scraps are totaled and counted for each pair, in the plan's order, just before the batteries. The count has no commas, even in the thousands.
