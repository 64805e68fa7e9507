# Notes

## Rules that must always hold
1. A second counts only if the summit and the station both recorded enough of the same satellites in it.
2. No second counts twice, and none is lost, however reports overlap, repeat or overtake each other.
3. We're told that there's enough only when the stated number of stations, in different directions, each have their minutes, and then we're told at once, unless we've already confirmed a call. If the plan asks for sessions, they alone give a station its minutes.
4. Until we confirm a call, the turnaround message is sent on time and repeated, however little has been collected, whatever `collect_minutes` and `summit_poll_minutes` are, and even if output is lost or the terminal is closed.
5. When a station fails, is slow or has broken off, and too few directions are left, a reserve that can help is woken.
6. No battery is spent on a direction that already has its minutes, or on a reserve that isn't needed.
7. Every span that we're told to process really is on both receivers' cards.
8. Without enough data, we're called down before the turnaround only if our receiver really has given out.
9. Every session that's listed is long enough, has no longer gap than we allowed, and none is left out.
10. While the survey is gathering data, we're asked for a summary just as often as the plan says.
11. A reserve that's on with a poor sky runs as long as it would if it were counted on.
12. While we're expected in time, uncalled and short of directions, no silent reserve in a missing direction is told to stop.

## Other rules
- Any two of the eight compass points are different directions, even neighbors such as N and NE.
- Each station is paired with the summit alone, and its minutes needn't be in one piece.
- `need` may have `session_minutes`, from 1 to its `minutes`, and then `gap_seconds`, from 0 (the default) to 60. Any other value, even null, or `gap_seconds` alone, is refused with the field's name.
- With `session_minutes`, a pair's spans that are at most `gap_seconds` apart make one piece, whatever caused the gap. Its length is the sum of its spans. A piece of at least `session_minutes` is a session, and a shorter one is a scrap. A station's minutes are the sum of its sessions, each in full from the moment that it's long enough.
- Data is safely recorded once it's saved on the receiver's card, and described in a summary that has reached the coordinator.
- A plan is refused if it couldn't work on a perfect day: its minutes don't fit before the turnaround, too few directions have a station with the battery and the time to finish, or a main station can't be warm by the arrival. Whether the sky has that many satellites isn't checked.
- A span includes its first time and not its last. Only pairs with the summit are listed. Those that fall short are listed apart, and those with nothing are left out.
- With `session_minutes`, the heading gives the rule and every total is of sessions alone. A pair's sessions are numbered in order of time, each above its spans, and a pair with none is left out. Scraps are only totaled and counted, for each pair in the plan's order, just before the batteries. The count has no commas, even in the thousands.
- A progress line names the stations that are on or have any second that counts, and gives the length of a station's latest piece if that's a scrap.
- If two reports of one receiver differ about a second, it recorded the satellites of both.
- A receiver saves on each minute and when it's told to stop. A failure loses what came since. Warming up uses the battery, and the radio doesn't.
- The coordinator asks each station that isn't known to be asleep for a summary every 20 seconds. Each request repeats the current order.
- The plan may have `summit_poll_minutes`, from 1 to 60, however short its day. Any other value, even null, is refused with the field's name. The heading gives it, after the arrival and the turnaround.
- Until the first call, the climbers are asked for a summary at `start` and then every `summit_poll_minutes`, or every 20 seconds without it. A lost request or answer brings no extra one, and moves none.
- The survey stops gathering at the first call. A call never waits for a regular request, and is repeated every 20 seconds until it's confirmed, whatever `summit_poll_minutes` is.
- Every main station runs until its direction has its minutes or the climbers are called, even if it's in trouble.
- A station isn't counted on if it's silent for `patience_minutes`, wasted over half of the last `patience_minutes` while the summit had enough satellites, or can't finish on its battery or by the turnaround. Seconds that it hasn't reported yet are taken to be good, and so are those in which it had enough satellites and that the summit hasn't reported yet.
- Seconds that are taken to be good must make sessions too, and may continue the latest piece. So after a break a station needs a whole new session, however little it lacks. That decides when it would finish, and how many seconds it needs at its pace. The pace itself and a poor sky are judged by every second that counts, scrap or not.
- A station with a poor sky is trusted again once half of the last `patience_minutes` count. Sleep, warming up and the summit's own bad sky don't clear it.
- While the summit's reports are over `patience_minutes` behind a station's, a station that still needs minutes is judged in the same way on its own satellites alone.
- A station's pace is the share that counted of its latest `patience_minutes` of chances, and is perfect until it has had that many. A chance is a second, reported by both, in which it recorded and the summit had enough satellites.
- A station is slow if at its pace it wouldn't have its minutes by the turnaround, or before its battery gives out. The pace applies to the seconds that it hasn't reported yet. It then isn't counted on until its pace is perfect again. The news gives any other reason first.
- A station has broken off if each of the `gap_seconds` + 1 seconds straight after one of its scraps was a chance that didn't count. It then isn't counted on until a later piece becomes a session. The news gives any other reason first, even slowness.
- Slowness or breaking off only ever wakes another reserve. The station itself runs just when it would if it were counted on, with the others judged as they are.
- A reserve is woken only if too few directions can be counted on, and, unless it's silent, only if it could finish. The one that would finish first is chosen, and a tie goes to the first in the plan. It goes back to sleep when enough others are level with it or ahead, allowing for any warm-up that they say they still need.
- A reserve that's on and has a poor sky stays on in the same way as a slow one, and another is woken beside it. Once it's off, it's woken only while there are too few directions, and no sound station lies in its own.
- A reserve that can't finish runs on only while there are too few directions, and no sound station lies in its own.
- A reserve that goes silent is left on, since it may be only its radio.
- A silent reserve that hasn't confirmed its order to switch off is ordered on again when there are too few directions and its own is one of those missing, even if it seems unable to finish. It isn't counted on, so that's only when no sound reserve can make up the number. The news is as for any waking. It's then left on like any silent reserve, and judged as usual once it answers.
- The turnaround message is also sent if "you can leave" hasn't been confirmed by then, and it wins a tie. All receivers stop by themselves at the turnaround.
- After the first call, stations have `collect_minutes` to send the rest, or until `collect_minutes` after the turnaround if that call was about the summit's receiver. The survey ends sooner if all have confirmed. Climbers who don't answer are called for 15 minutes after the turnaround, or for `collect_minutes` if that's longer. Summaries that come in that time count, so a survey that was called off can still succeed.
- The battery used is as of the end of the survey. A station that never heard its order to stop goes on using more.
- If the summit's receiver dies or runs flat, the climbers say so, and are called down in the second that it's heard, even before they've arrived. A flat one is reported once it has saved its last seconds, on the next minute. "You can leave" and the turnaround message outrank that call, and replace it while it's unconfirmed. On any other hopeless day the climbers wait, since a silent station may come back.
