// All that's printed on days when the climbers are called down without enough, or don't answer.
import server/scenarios
import ./days { Conditions, Plan, Site, at, at_stations, during, glacier, run_day, unanswered_day }

test "the climbers are called down once their receiver is known to have given out" with scenarios {
  day = Conditions { summit: Site { fails_at: at("06:05:30") } }
  result = run_day(Plan { turnaround: at("07:15") }, day)
  expect result.exit_code == 1 and result.stderr == ""
  expect result.stdout == """
    Needed: 20 min of at least 5 shared satellites with 1 station.
    Arrival 2027-05-23T06:00:00Z, turnaround 2027-05-23T07:15:00Z.

    05:50:00  Glacier (N): told to be recording by 06:00:00
    06:05:00  Glacier 4m00s, summit reported to 06:04:00
    06:05:42  TO THE CLIMBERS: your receiver has given out. Come down now.
    06:05:42  Glacier (N): told to switch off
    06:05:44  Climbers: confirmed, and on their way down

    Not enough: 0 directions, with 1 needed.

    Short of 20 min:
      Summit + Glacier (N): 5m00s
        2027-05-23T06:00:00Z to 2027-05-23T06:05:00Z  5m00s

    Battery used:
      Glacier (N): 7m43s
      Moraine (N): 0m00s

    """
}

test "the turnaround replaces an unconfirmed call about their receiver" with scenarios {
  result = run_day(Plan { turnaround: at("06:32") }, unanswered_day)
  expect result.exit_code == 1 and result.stderr == ""
  expect result.stdout == """
    Needed: 20 min of at least 5 shared satellites with 1 station.
    Arrival 2027-05-23T06:00:00Z, turnaround 2027-05-23T06:32:00Z.

    05:50:00  Glacier (N): told to be recording by 06:00:00
    06:05:00  Glacier 4m00s, summit reported to 06:04:00
    06:05:42  TO THE CLIMBERS: your receiver has given out. Come down now.
    06:05:42  Glacier (N): told to switch off
    06:32:00  TO THE CLIMBERS: it's turnaround time. Come down now.
    06:33:22  Climbers: confirmed, and on their way down

    Not enough: 0 directions, with 1 needed.

    Short of 20 min:
      Summit + Glacier (N): 5m00s
        2027-05-23T06:00:00Z to 2027-05-23T06:05:00Z  5m00s

    Battery used:
      Glacier (N): 7m43s
      Moraine (N): 0m00s

    """
}

test "a survey can still succeed long after the summit's battery has run flat" with scenarios {
  var day = at_stations([("Glacier", Site { radio_down: [during("06:10:10", "06:50")] })])
  day.summit = Site { battery_minutes: 22 }
  result = run_day(Plan { turnaround: at("07:15"), stations: [glacier] }, day)
  expect result.exit_code == 0 and result.stderr == ""
  expect result.stdout == """
    Needed: 20 min of at least 5 shared satellites with 1 station.
    Arrival 2027-05-23T06:00:00Z, turnaround 2027-05-23T07:15:00Z.

    05:50:00  Glacier (N): told to be recording by 06:00:00
    06:05:00  Glacier 4m00s, summit reported to 06:04:00
    06:10:00  Glacier 9m00s, summit reported to 06:09:00
    06:15:00  Glacier 10m00s, summit reported to 06:14:00
    06:15:02  Glacier (N): has gone silent
    06:15:02  WARNING: too few directions can be counted on, even with the reserves
    06:20:00  Glacier 10m00s, summit reported to 06:19:00
    06:22:02  TO THE CLIMBERS: your receiver has given out. Come down now.
    06:22:02  Glacier (N): told to switch off
    06:22:04  Climbers: confirmed, and on their way down

    Success: 1 direction (N), with 1 needed.

    Worth processing:
      Summit + Glacier (N): 22m00s
        2027-05-23T06:00:00Z to 2027-05-23T06:22:00Z  22m00s

    Battery used:
      Glacier (N): 52m03s

    """
}

test "with no time to collect, the turnaround is still repeated and confirmed" with scenarios {
  day = Conditions { summit: Site { radio_down: [during("06:10:10", "06:33:10")] } }
  result = run_day(Plan { turnaround: at("06:25"), stations: [glacier], collect_minutes: 0 }, day)
  expect result.exit_code == 0 and result.stderr == ""
  expect result.stdout == """
    Needed: 20 min of at least 5 shared satellites with 1 station.
    Arrival 2027-05-23T06:00:00Z, turnaround 2027-05-23T06:25:00Z.

    05:50:00  Glacier (N): told to be recording by 06:00:00
    06:05:00  Glacier 4m00s, summit reported to 06:04:00
    06:10:00  Glacier 9m00s, summit reported to 06:09:00
    06:15:00  Glacier 10m00s, summit reported to 06:10:00
    06:20:00  Glacier 10m00s, summit reported to 06:10:00
    06:25:00  TO THE CLIMBERS: it's turnaround time. Come down now.
    06:25:00  Glacier (N): told to switch off
    06:33:22  Climbers: confirmed, and on their way down

    Success: 1 direction (N), with 1 needed.

    Worth processing:
      Summit + Glacier (N): 25m00s
        2027-05-23T06:00:00Z to 2027-05-23T06:25:00Z  25m00s

    Battery used:
      Glacier (N): 27m00s

    """
}

test "climbers who never answer are called for 15 minutes" with scenarios {
  day = Conditions { summit: Site { radio_down: [during("06:10:10", "08:00")] } }
  result = run_day(Plan { turnaround: at("06:25"), stations: [glacier], collect_minutes: 1 }, day)
  expect result.exit_code == 1 and result.stderr == ""
  expect result.stdout == """
    Needed: 20 min of at least 5 shared satellites with 1 station.
    Arrival 2027-05-23T06:00:00Z, turnaround 2027-05-23T06:25:00Z.

    05:50:00  Glacier (N): told to be recording by 06:00:00
    06:05:00  Glacier 4m00s, summit reported to 06:04:00
    06:10:00  Glacier 9m00s, summit reported to 06:09:00
    06:15:00  Glacier 10m00s, summit reported to 06:10:00
    06:20:00  Glacier 10m00s, summit reported to 06:10:00
    06:25:00  TO THE CLIMBERS: it's turnaround time. Come down now.
    06:25:00  Glacier (N): told to switch off
    06:40:00  WARNING: the climbers never confirmed the call

    Not enough: 0 directions, with 1 needed.

    Short of 20 min:
      Summit + Glacier (N): 10m00s
        2027-05-23T06:00:00Z to 2027-05-23T06:10:00Z  10m00s

    Battery used:
      Glacier (N): 27m00s

    """
}
