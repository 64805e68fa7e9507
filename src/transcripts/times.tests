// All that's printed on days whose times are in another zone, or change on the way.
import server/scenarios
import ./days { Climbers, Conditions, Plan, at, glacier, lake, run_day }

test "times with an offset are printed in UTC, across midnight" with scenarios {
  result = run_day(Plan {
    start: "2027-05-23T05:25:00+05:45",
    arrival: "2027-05-23T05:35:00+05:45",
    turnaround: "2027-05-23T06:30:00+05:45",
    stations: [glacier, lake],
  })

  expect result.exit_code == 0 and result.stderr == ""
  expect result.stdout == """
    Needed: 20 min of at least 5 shared satellites with 1 station.
    Arrival 2027-05-22T23:50:00Z, turnaround 2027-05-23T00:45:00Z.

    23:40:00  Glacier (N): told to be recording by 23:50:00
    23:55:00  Glacier 4m00s, summit reported to 23:54:00
    00:00:00  Glacier 9m00s, summit reported to 23:59:00
    00:05:00  Glacier 14m00s, summit reported to 00:04:00
    00:10:00  Glacier 19m00s, summit reported to 00:09:00
    00:10:02  TO THE CLIMBERS: enough is safely recorded. You can leave.
    00:10:02  Glacier (N): told to switch off
    00:10:04  Climbers: confirmed, and on their way down

    Success: 1 direction (N), with 1 needed.

    Worth processing:
      Summit + Glacier (N): 20m03s
        2027-05-22T23:50:00Z to 2027-05-23T00:10:03Z  20m03s

    Battery used:
      Glacier (N): 22m03s
      Lake (SE): 0m00s

    """
}

test "a station is switched on at once for climbers who are early" with scenarios {
  day = Conditions { climbers: Climbers { arrival: at("05:55"), known_at: at("05:54") } }
  result = run_day(Plan { stations: [glacier, lake] }, day)
  expect result.exit_code == 0 and result.stderr == ""
  expect result.stdout == """
    Needed: 20 min of at least 5 shared satellites with 1 station.
    Arrival 2027-05-23T06:00:00Z, turnaround 2027-05-23T07:00:00Z.

    05:50:00  Glacier (N): told to be recording by 06:00:00
    05:54:02  Climbers: their arrival is now 2027-05-23T05:55:00Z
    05:54:02  Glacier (N): told to switch on now
    06:00:00  Glacier 2m57s, summit reported to 05:59:00
    06:05:00  Glacier 7m57s, summit reported to 06:04:00
    06:10:00  Glacier 12m57s, summit reported to 06:09:00
    06:15:00  Glacier 17m57s, summit reported to 06:14:00
    06:17:04  TO THE CLIMBERS: enough is safely recorded. You can leave.
    06:17:04  Glacier (N): told to switch off
    06:17:06  Climbers: confirmed, and on their way down

    Success: 1 direction (N), with 1 needed.

    Worth processing:
      Summit + Glacier (N): 21m02s
        2027-05-23T05:56:03Z to 2027-05-23T06:17:05Z  21m02s

    Battery used:
      Glacier (N): 23m02s
      Lake (SE): 0m00s

    """
}

test "no station runs for climbers who would arrive at the turnaround" with scenarios {
  day = Conditions { climbers: Climbers { arrival: at("06:30"), known_at: at("05:59") } }
  result = run_day(Plan { turnaround: at("06:30"), stations: [glacier, lake] }, day)
  expect result.exit_code == 1 and result.stderr == ""
  expect result.stdout == """
    Needed: 20 min of at least 5 shared satellites with 1 station.
    Arrival 2027-05-23T06:00:00Z, turnaround 2027-05-23T06:30:00Z.

    05:50:00  Glacier (N): told to be recording by 06:00:00
    05:59:02  Climbers: their arrival is now 2027-05-23T06:30:00Z
    05:59:02  Glacier (N): can't get its minutes before the turnaround
    05:59:02  WARNING: too few directions can be counted on, even with the reserves
    05:59:02  Glacier (N): told to switch off
    06:30:00  TO THE CLIMBERS: it's turnaround time. Come down now.
    06:30:02  Climbers: confirmed, and on their way down

    Not enough: 0 directions, with 1 needed.

    Battery used:
      Glacier (N): 1m03s
      Lake (SE): 0m00s

    """
}
