// All that's printed on days whose plan spares the climbers' radio.
import server/scenarios
import ./days { Climbers, Conditions, Plan, Site, at, at_stations, during, run_day }

test "enough data is heard of at the climbers' next summary" with scenarios {
  result = run_day(Plan { summit_poll_minutes: 7 })
  expect result.exit_code == 0 and result.stderr == ""
  expect result.stdout == """
    Needed: 20 min of at least 5 shared satellites with 1 station.
    Arrival 2027-05-23T06:00:00Z, turnaround 2027-05-23T07:00:00Z.
    The climbers are asked for a summary every 7 min.

    05:50:00  Glacier (N): told to be recording by 06:00:00
    06:05:00  Glacier 4m00s, summit reported to 06:04:00
    06:10:00  Glacier 4m00s, summit reported to 06:04:00
    06:15:00  Glacier 11m00s, summit reported to 06:11:00
    06:20:00  Glacier 18m00s, summit reported to 06:18:00
    06:25:00  Glacier 18m00s, summit reported to 06:18:00
    06:25:02  TO THE CLIMBERS: enough is safely recorded. You can leave.
    06:25:02  Glacier (N): told to switch off
    06:25:04  Climbers: confirmed, and on their way down

    Success: 1 direction (N), with 1 needed.

    Worth processing:
      Summit + Glacier (N): 25m03s
        2027-05-23T06:00:00Z to 2027-05-23T06:25:03Z  25m03s

    Battery used:
      Glacier (N): 27m03s
      Moraine (N): 0m00s

    """
}

test "after a lost request, the next comes at its usual time" with scenarios {
  day = Conditions { summit: Site { radio_down: [during("06:19:30", "06:20:30")] } }
  result = run_day(Plan { summit_poll_minutes: 5 }, day)
  expect result.exit_code == 0 and result.stderr == ""
  expect result.stdout == """
    Needed: 20 min of at least 5 shared satellites with 1 station.
    Arrival 2027-05-23T06:00:00Z, turnaround 2027-05-23T07:00:00Z.
    The climbers are asked for a summary every 5 min.

    05:50:00  Glacier (N): told to be recording by 06:00:00
    06:05:00  Glacier 0m00s, summit reported to 06:00:00
    06:10:00  Glacier 5m00s, summit reported to 06:05:00
    06:15:00  Glacier 10m00s, summit reported to 06:10:00
    06:20:00  Glacier 15m00s, summit reported to 06:15:00
    06:25:00  Glacier 15m00s, summit reported to 06:15:00
    06:25:02  TO THE CLIMBERS: enough is safely recorded. You can leave.
    06:25:02  Glacier (N): told to switch off
    06:25:04  Climbers: confirmed, and on their way down

    Success: 1 direction (N), with 1 needed.

    Worth processing:
      Summit + Glacier (N): 25m03s
        2027-05-23T06:00:00Z to 2027-05-23T06:25:03Z  25m03s

    Battery used:
      Glacier (N): 27m03s
      Moraine (N): 0m00s

    """
}

test "between the climbers' summaries, a snowed-in station is still replaced" with scenarios {
  var day = at_stations([("Glacier", Site { sky_blocked: [during("06:00", "07:00")] })])
  day.climbers = Climbers { arrival: at("06:03"), known_at: at("05:52") }
  result = run_day(Plan { summit_poll_minutes: 10 }, day)
  expect result.exit_code == 0 and result.stderr == ""
  expect result.stdout == """
    Needed: 20 min of at least 5 shared satellites with 1 station.
    Arrival 2027-05-23T06:00:00Z, turnaround 2027-05-23T07:00:00Z.
    The climbers are asked for a summary every 10 min.

    05:50:00  Glacier (N): told to be recording by 06:00:00
    06:00:02  Climbers: their arrival is now 2027-05-23T06:03:00Z
    06:00:02  Glacier (N): told to be recording by 06:03:00
    06:06:04  Glacier (N): shares too few satellites with the summit
    06:06:04  Moraine (N): reserve told to switch on now
    06:08:00  Glacier 0m00s, Moraine 0m00s, summit reported to 06:00:00
    06:13:00  Glacier 0m00s, Moraine 1m55s, summit reported to 06:10:00
    06:18:00  Glacier 0m00s, Moraine 1m55s, summit reported to 06:10:00
    06:23:00  Glacier 0m00s, Moraine 11m55s, summit reported to 06:20:00
    06:28:00  Glacier 0m00s, Moraine 11m55s, summit reported to 06:20:00
    06:30:02  TO THE CLIMBERS: enough is safely recorded. You can leave.
    06:30:02  Glacier (N): told to switch off
    06:30:02  Moraine (N): told to switch off
    06:30:04  Climbers: confirmed, and on their way down

    Success: 1 direction (N), with 1 needed.

    Worth processing:
      Summit + Moraine (N): 21m58s
        2027-05-23T06:08:05Z to 2027-05-23T06:30:03Z  21m58s

    Battery used:
      Glacier (N): 31m06s
      Moraine (N): 23m58s

    """
}

test "a receiver that has given out is heard of at the climbers' next summary" with scenarios {
  day = Conditions { summit: Site { fails_at: at("06:07:30") } }
  result = run_day(Plan { summit_poll_minutes: 15 }, day)
  expect result.exit_code == 1 and result.stderr == ""
  expect result.stdout == """
    Needed: 20 min of at least 5 shared satellites with 1 station.
    Arrival 2027-05-23T06:00:00Z, turnaround 2027-05-23T07:00:00Z.
    The climbers are asked for a summary every 15 min.

    05:50:00  Glacier (N): told to be recording by 06:00:00
    06:05:00  Glacier 0m00s, summit reported to 05:50:00
    06:10:00  Glacier 5m00s, summit reported to 06:05:00
    06:15:00  Glacier 5m00s, summit reported to 06:05:00
    06:20:00  Glacier 5m00s, summit reported to 06:05:00
    06:20:02  TO THE CLIMBERS: your receiver has given out. Come down now.
    06:20:02  Glacier (N): told to switch off
    06:20:04  Climbers: confirmed, and on their way down

    Not enough: 0 directions, with 1 needed.

    Short of 20 min:
      Summit + Glacier (N): 7m00s
        2027-05-23T06:00:00Z to 2027-05-23T06:07:00Z  7m00s

    Battery used:
      Glacier (N): 22m03s
      Moraine (N): 0m00s

    """
}

test "a day with only one regular request can still succeed, at the turnaround" with scenarios {
  result = run_day(Plan { turnaround: at("06:50"), summit_poll_minutes: 60 })
  expect result.exit_code == 0 and result.stderr == ""
  expect result.stdout == """
    Needed: 20 min of at least 5 shared satellites with 1 station.
    Arrival 2027-05-23T06:00:00Z, turnaround 2027-05-23T06:50:00Z.
    The climbers are asked for a summary every 60 min.

    05:50:00  Glacier (N): told to be recording by 06:00:00
    06:05:00  Glacier 0m00s, summit reported to 05:50:00
    06:10:00  Glacier 0m00s, summit reported to 05:50:00
    06:15:00  Glacier 0m00s, summit reported to 05:50:00
    06:20:00  Glacier 0m00s, summit reported to 05:50:00
    06:25:00  Glacier 0m00s, summit reported to 05:50:00
    06:30:00  Glacier 0m00s, summit reported to 05:50:00
    06:35:00  Glacier 0m00s, summit reported to 05:50:00
    06:40:00  Glacier 0m00s, summit reported to 05:50:00
    06:45:00  Glacier 0m00s, summit reported to 05:50:00
    06:50:00  TO THE CLIMBERS: it's turnaround time. Come down now.
    06:50:00  Glacier (N): told to switch off
    06:50:02  Climbers: confirmed, and on their way down

    Success: 1 direction (N), with 1 needed.

    Worth processing:
      Summit + Glacier (N): 50m00s
        2027-05-23T06:00:00Z to 2027-05-23T06:50:00Z  50m00s

    Battery used:
      Glacier (N): 52m00s
      Moraine (N): 0m00s

    """
}
