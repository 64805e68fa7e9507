# Enough Minutes on the Summit

To measure a mountain, a satellite receiver on the summit and several base stations below it have to record the same satellites at the same moments. The climbers who carry the summit's receiver need to know when they have enough, so that they can come down.

This command coordinates such a survey. It starts the stations in time for the climbers, wakes a reserve when a station fails, and gathers summaries of what each receiver has saved, over weak radio links. It tells the climbers to leave as soon as there's enough. Otherwise it calls them down at their turnaround time, or sooner if their receiver gives out. It ends by listing the data that's worth processing.

**The receivers, the radios and the sky are all simulated,** and so are the climbers. The command talks to no real equipment. You give it a plan and, if you like, a file of things that go wrong, and it plays out that day.

## Running a survey
Build the command and run the example plan, from the top of this project. It takes about five seconds.

```sh
stet build
tmp/main examples/plan.json
```

The survey prints this:

```text
Needed: 20 min of at least 5 shared satellites with 3 stations in different directions.
Arrival 2027-05-23T06:00:00Z, turnaround 2027-05-23T07:15:00Z.

05:30:00  Glacier (N): told to be recording by 06:00:00
05:30:00  Monastery (SW): told to be recording by 06:00:00
05:30:00  High Pass (E): told to be recording by 06:00:00
06:05:00  Glacier 4m00s, Monastery 4m00s, High Pass 4m00s, summit reported to 06:04:00
06:10:00  Glacier 9m00s, Monastery 9m00s, High Pass 9m00s, summit reported to 06:09:00
06:15:00  Glacier 14m00s, Monastery 14m00s, High Pass 14m00s, summit reported to 06:14:00
06:20:00  Glacier 19m00s, Monastery 19m00s, High Pass 19m00s, summit reported to 06:19:00
06:20:02  TO THE CLIMBERS: enough is safely recorded. You can leave.
06:20:02  Glacier (N): told to switch off
06:20:02  Monastery (SW): told to switch off
06:20:02  High Pass (E): told to switch off
06:20:04  Climbers: confirmed, and on their way down

Success: 3 directions (N, E, SW), with 3 needed.

Worth processing:
  Summit + Glacier (N): 20m03s
    2027-05-23T06:00:00Z to 2027-05-23T06:20:03Z  20m03s
  Summit + Monastery (SW): 20m03s
    2027-05-23T06:00:00Z to 2027-05-23T06:20:03Z  20m03s
  Summit + High Pass (E): 20m03s
    2027-05-23T06:00:00Z to 2027-05-23T06:20:03Z  20m03s

Battery used:
  Glacier (N): 25m03s
  Monastery (SW): 23m03s
  High Pass (E): 28m03s
  Moraine (N): 0m00s
  Lake (SE): 0m00s
```

### Reading the output
- **The heading** repeats the plan. Here, three stations in different directions must each get 20 minutes. A second *counts* for a station if it and the summit both recorded at least five of the same satellites in it.
- **The news** is printed as it happens, with the time in UTC. It gives the orders to the stations, any trouble, and the calls "TO THE CLIMBERS". Every five minutes while the climbers wait on top, it shows what each station has so far. That lags the clock, because data is *safely recorded* only once it's saved on the receiver's card and a summary of it has come in by radio.
- **The verdict** is "Success" or "Not enough", and names the directions that got their minutes.
- **"Worth processing"** pairs the summit with each station that got its minutes, and lists the spans of time that count. A span includes its first time and not its last. Stations that got fewer minutes are listed apart, under "Short of 20 min", and those with none are left out.
- **"Battery used"** is how long each station had been on when the survey ended, including its warm-up. Moraine and Lake are reserves, and weren't needed.

### A worse day
On this day the climbers are late, a station fails and the radios are weak. It prints [examples/storm.out](examples/storm.out).

```sh
tmp/main examples/plan.json examples/storm.json
```

### Options and exit codes
`--speed N` sets how many simulated seconds pass in each real one (600 by default). `--seed N` decides which radio messages are lost or late, and a seed gives the same survey at any speed.

The command exits with 0 for a success, 1 if there wasn't enough, 2 for bad input and 3 if output was lost. Neither lost output nor a closed terminal stops the survey, and each call to the climbers that can't be printed goes to standard error, if that's still there. Ctrl-C or a request to terminate ends the survey where it stands, with no call, and lists what has been gathered so far.

## The plan
The plan is a JSON file such as [examples/plan.json](examples/plan.json). A number in parentheses below is a default. Times are written as in RFC 3339, such as `2027-05-23T06:00:00Z`, and are printed in UTC.

| Field | Meaning |
|-|-|
| `start`, `arrival`, `turnaround` | When the coordinator comes on the air, when the summit receiver should begin recording, and when the climbers must come down |
| `need` | How many `stations` in different directions must each have how many `minutes`, with at least how many `satellites` shared with the summit. It may have `session_minutes`, from 1 to `minutes`, and then `gap_seconds` (0), up to 60 |
| `stations` | Each has a `name`, a `direction` (N, NE, E, SE, S, SW, W or NW) and `battery_minutes`. It may have `warmup_minutes` (2) and `reserve` (false) |
| `patience_minutes` (5) | How long a station may be silent before it's no longer counted on, and how much of its recording its sky and pace are judged by |
| `collect_minutes` (15) | How long to wait for late summaries at the end. Climbers who don't answer are called for this long after the turnaround, or for 15 minutes if that's longer |
| `summit_poll_minutes` | How many minutes apart the climbers are asked for a summary, from 1 to 60. Without it, they're asked every 20 seconds |

A reserve sleeps until too few directions can be counted on, as when a station goes silent, loses its sky or is short of battery. One is also woken for a station that wouldn't finish at its recent pace. Pace is a guess: trouble that starts late can still fail a tight day. A reserve that's slow or has a poor sky runs on beside the one that's woken for it, until others have caught up. A silent one that may have missed its order to switch off is ordered on again if its direction is needed. [NOTES.md](NOTES.md) has the exact rules.

### Sessions
Processing needs long, unbroken stretches, and `session_minutes` says how long. A pair's spans that are at most `gap_seconds` apart make one piece, whatever caused the gaps, and the gaps add nothing to its length. A piece of at least `session_minutes` is a session, and only sessions give a station its minutes, each in full from the moment that it's long enough. The results list each session with its spans. Shorter pieces are scraps, which are only totaled. Without `session_minutes`, every second that counts will do.

After a break, a station needs a whole new session, however little it lacks. If it loses its own sky short of a session, for longer than `gap_seconds`, it has broken off, and isn't counted on until it has a new session. It runs on, and a reserve is woken beside it if one is needed. That's a guess too: a late break can still fail a tight day.

### Sparing the climbers' radio
Each answer costs the climbers charge. With `summit_poll_minutes`, they're asked at `start` and then that many minutes apart, and a lost request or answer neither brings an extra request nor moves the next. Stations are still asked every 20 seconds. A call to come down still goes out at once, and is repeated every 20 seconds until it's confirmed.

Stations then run longer, and enough data, a changed arrival or a receiver that has given out is heard of later. A station that's slow or has broken off is noticed later too, since that takes the summit's reports.

## The conditions
This optional JSON file says what goes wrong, which the coordinator learns only by radio. See [examples/storm.json](examples/storm.json). `climbers` has their real `arrival`, and `known_at`, the time from which they know it. `summit`, and each of `stations` by name, may have these:

| Field | Meaning |
|-|-|
| `loss_percent` (0), `max_delay_seconds` (1) | How weak the link is, in each direction |
| `radio_down`, `sky_blocked` | Lists of periods, each with `from` and `to` |
| `horizon_degrees` (10) | Lower satellites can't be seen |
| `battery_minutes` | What the battery really holds |
| `fails_at` | When the receiver dies |

## Limits
- A long `summit_poll_minutes` can delay a reserve, and so fail a tight day. It can also spend batteries on climbers who are late, and on a weak link keep them up until the turnaround.
- A reserve can be spent while the summit has no sky.
- Each station shares its minutes with the summit, and needn't share any with another station.
- A station that never confirms that it's off may run flat after the survey ends.
- Until a reserve counts as silent, an order to switch off that it missed can still stop it when it's needed again, and so fail a tight day.
- A reserve that's ordered on again is judged as needing a whole warm-up, so for a few minutes the news may wrongly say that it can't finish.

## What you can rely on
What's *proved* has been checked by Stet's prover for every possible input. What's only *tested* has been tried on examples and on many generated days. To check both again, run `stet prove --thorough` and `stet test --thorough --scripts`.

These four things matter most, and are proved:
1. **The climbers are never told that there's enough when there isn't.** Enough means that the stated number of different directions each have a station with its minutes.
2. **The call to come down goes out on time.** Unless the climbers have already confirmed a call, "you can leave" is sent as soon as there's enough before the turnaround, and "turn around" as soon as that time comes, however little has been collected.
3. **The minutes are added up correctly.** A second counts just when the summaries that came in show enough of the same satellites at the summit and at the station. It counts once, however the summaries overlap and in whatever order they come.
4. **No station is ordered to keep running once its direction has its minutes,** or once the climbers have been called.

The proofs are about what's recorded and what's sent by radio. **All that's printed is only tested,** including the lines "TO THE CLIMBERS" and the results. Also, the proofs take the survey one second at a time, for the coordinator (the part of the program that runs the survey), for the climbers or for a station. They don't rule out a crash, and say nothing of a second in which there is one.

### What else is proved
**For the climbers**
- They're never told to turn around early. Without enough, they're called down before the turnaround only once they've said that their receiver has given out, and then at once. It's reported as having given out only if it has died or run flat.
- Until the first call, they're asked for a summary just when the plan says. A call is then repeated at least every 20 seconds until they confirm it, whatever `summit_poll_minutes` is.
- They confirm a call only once they've heard one and stopped their receiver, and from then on every answer of theirs confirms it.
- Unless it's interrupted, the survey goes on until they confirm, or until "turn around" has been sent and the turnaround is both 15 minutes and `collect_minutes` past.
- Every call and order is handed to the radio, addressed to those that it's for.

**For the data**
- What's saved on a card stays there. A receiver reports only what's on its card, under its own name, and leaves out only what it has been told has arrived. It's never told that more has arrived than its own reports have covered.
- The coordinator starts with nothing, and keeps exactly what it hears, each summary for the receiver that sent it.
- A station's spans hold exactly the seconds that count. They're in order, never overlap or touch, and add up to the number of those seconds.
- Its pieces hold exactly those seconds too, each once and in order. No gap within a piece is longer than `gap_seconds`, and every gap between two pieces is. Its sessions are all the pieces that last at least `session_minutes`, and no others.
- Its minutes are the sum of its sessions. That's never more than the seconds that count, and is all of them if the plan has no `session_minutes`.

**For the stations**

These proofs are about the orders that are given, and a station that doesn't hear its order carries on as before. They take three things on trust, which are only tested: when the climbers are expected, whether each station can be counted on or why not, and when each would finish.

Every station is ordered off while the climbers aren't expected before the turnaround. While they're expected in time and haven't been called:
- The stations that are ordered on are exactly those that [NOTES.md](NOTES.md) calls for. Either enough directions have their minutes or a station that's ordered on and can be counted on, or no station that can be counted on could add another.
- A reserve is woken only if there would be too few directions without it, and its own would be one of those missing. The exception is one that's slow or has broken off. That's woken just when it would be without its trouble, even if a second reserve is woken to cover for it.
- No reserve is woken that seems unable to finish even at a perfect pace, unless it's silent. A silent one is woken only if it hasn't confirmed its order to switch off.
- A reserve that's on, and is slow, has broken off or has a poor sky, stays on just when it would without that trouble.
- A station that could finish is ordered off only if others have caught up with it. That means that its own direction, or enough directions, have their minutes or a station that can be counted on to finish no later. A sleeping reserve doesn't count for that.
- While there are too few directions, no order to switch off is sent or repeated to a silent station in a direction that's missing.

A changed order is always sent at once, unless it's to switch off and the station has already confirmed it. A station changes when it records only for an order that it has just heard, and an older order never undoes a newer one. An answer that comes late never undoes a confirmation or replaces a newer battery reading.

### What's only tested
- **That trouble is noticed while a reserve can still help.** That takes keeping track of the climbers' arrival, working out which stations can be counted on and when each would finish, and having them warm in time.
- **That the listed spans really are on both receivers' cards, and that none is lost.** This is tested from end to end, on generated days of lost messages, snow, cold batteries and failures. It isn't proved, because the proofs don't show that the clock wakes the coordinator in every second, that the radio changes no message, or that the stations and climbers act on each one that they hear.
- **That the survey comes to an end,** and how long it waits for the stations. It's also only tested that orders are repeated, that calls are repeated no more often than every 20 seconds, that a receiver which has given out does say so, and that the climbers do stop when they're called.
- **That the survey carries on when output is lost or the terminal is closed,** and that Ctrl-C or a request to terminate does interrupt it.
- **That a day turns out the same** in whatever order the simulated stations, the climbers and the coordinator take their turns.
- **All that goes in and comes out.** That's reading the files, the news, the printed results and the exit code. The simulated sky and batteries are only tested too.
