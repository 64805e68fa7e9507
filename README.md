# Enough Minutes on the Summit

Coordinates satellite observations at a summit and at simulated base stations. It starts the stations in time for the climbers, wakes reserves when one fails, and gathers summaries over weak radio links. It tells the climbers to leave as soon as enough shared data is safely recorded, or else to turn around on time, and ends with the pairs and spans worth processing.

    stet build
    tmp/main examples/plan.json                        # a good day, in about 5 seconds
    tmp/main examples/plan.json examples/storm.json    # prints examples/storm.out

`--speed N` sets the simulated seconds in each real one (600 by default). `--seed N` decides which radio messages are lost or late, and a seed gives the same survey at any speed. Ctrl-C lists what has been gathered so far.

It exits with 0 for a success, 1 if there wasn't enough, 2 for bad input and 3 if output was lost.

## The plan
See [examples/plan.json](examples/plan.json). Times are RFC 3339, and are printed in UTC.

| Field | Meaning |
|-|-|
| `start`, `arrival`, `turnaround` | When the coordinator comes on the air, when the summit receiver should begin recording, and when the climbers must come down |
| `need` | How many `stations` in different directions must each have how many `minutes`, with at least how many `satellites` shared with the summit |
| `stations` | Each has a `name`, a `direction` (N, NE, E, SE, S, SW, W or NW) and `battery_minutes`. It may have `warmup_minutes` (2) and `reserve` (false) |
| `patience_minutes` (5) | How long a station may be silent before it's no longer counted on |
| `collect_minutes` (15) | How long to wait for late summaries at the end |

## The conditions
This optional file says what goes wrong, which the coordinator learns only by radio. See [examples/storm.json](examples/storm.json). `climbers` has their real `arrival`, and `known_at`, the time from which they know it. `summit`, and each of `stations` by name, may have these:

| Field | Meaning |
|-|-|
| `loss_percent` (0), `max_delay_seconds` (1) | How weak the link is, in each direction |
| `radio_down`, `sky_blocked` | Lists of periods, each with `from` and `to` |
| `horizon_degrees` (10) | Lower satellites can't be seen |
| `battery_minutes` | What the battery really holds |
| `fails_at` | When the receiver dies |

## What's proved
- A second counts exactly when the summaries entered for the summit and the station share enough satellites in it. It counts once, however they overlap and in whatever order they come, and a pair's spans cover exactly the seconds that count.
- Success means the stated number of different directions, each with a station that has its minutes.
- The coordinator never says "you can leave" without success, or "turn around" early. Until the climbers confirm a call, it sends the first in the step in which it has success, and the second in its first step from the turnaround time on, whatever has been collected. It doesn't finish before they've confirmed or the turnaround has been sent.
- The choice of stations leaves out any whose direction has its minutes. It either covers enough directions with finished or sound stations, or covers every direction that has a sound one.

## What's only tested
- That the coordinator takes a step in every second, enters each summary, and has its calls and choices sent.
- Judging which stations are sound, waking no more reserves than are needed, and having stations warm in time.
- That the listed spans really are on both receivers' cards, on generated days of lost messages, snow, cold batteries and failures.
- That the order in which the tasks run changes nothing.
- Reading the files, the printed text, and the simulated sky, receivers and radio.
