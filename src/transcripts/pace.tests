// All that's printed on days when showers slow a station down.
import server/scenarios
import ./days {
  Conditions, Plan, Site, Station, at, at_stations, during, glacier, moraine, run_day,
}

// Glacier's sky is blocked for the first two minutes of every five.
fn showery_day() -> Conditions {
  showers =
    List.filled_by(8, i => during("06:{(5 * i).zero_pad(2)}", "06:{(5 * i + 2).zero_pad(2)}"))
  at_stations([("Glacier", Site { sky_blocked: showers })])
}

test "a reserve is woken for a station that's too slow for the turnaround" with scenarios {
  result = run_day(Plan { turnaround: at("06:32") }, showery_day())
  expect result.exit_code == 0 and result.stderr == ""
  expect result.stdout == """
    Needed: 20 min of at least 5 shared satellites with 1 station.
    Arrival 2027-05-23T06:00:00Z, turnaround 2027-05-23T06:32:00Z.

    05:50:00  Glacier (N): told to be recording by 06:00:00
    06:05:00  Glacier 2m00s, summit reported to 06:04:00
    06:05:02  Glacier (N): is gathering too slowly
    06:05:02  Moraine (N): reserve told to switch on now
    06:10:00  Glacier 5m00s, Moraine 1m57s, summit reported to 06:09:00
    06:15:00  Glacier 8m00s, Moraine 6m57s, summit reported to 06:14:00
    06:20:00  Glacier 11m00s, Moraine 11m57s, summit reported to 06:19:00
    06:25:00  Glacier 14m00s, Moraine 16m57s, summit reported to 06:24:00
    06:28:04  TO THE CLIMBERS: enough is safely recorded. You can leave.
    06:28:04  Glacier (N): told to switch off
    06:28:04  Moraine (N): told to switch off
    06:28:06  Climbers: confirmed, and on their way down

    Success: 1 direction (N), with 1 needed.

    Worth processing:
      Summit + Moraine (N): 21m02s
        2027-05-23T06:07:03Z to 2027-05-23T06:28:05Z  21m02s

    Short of 20 min:
      Summit + Glacier (N): 16m05s
        2027-05-23T06:02:00Z to 2027-05-23T06:05:00Z  3m00s
        2027-05-23T06:07:00Z to 2027-05-23T06:10:00Z  3m00s
        2027-05-23T06:12:00Z to 2027-05-23T06:15:00Z  3m00s
        2027-05-23T06:17:00Z to 2027-05-23T06:20:00Z  3m00s
        2027-05-23T06:22:00Z to 2027-05-23T06:25:00Z  3m00s
        2027-05-23T06:27:00Z to 2027-05-23T06:28:05Z  1m05s

    Battery used:
      Glacier (N): 30m05s
      Moraine (N): 23m02s

    """
}

test "no reserve is woken for a station that has time enough at its pace" with scenarios {
  result = run_day(Plan { turnaround: at("07:15") }, showery_day())
  expect result.exit_code == 0 and result.stderr == ""
  expect result.stdout == """
    Needed: 20 min of at least 5 shared satellites with 1 station.
    Arrival 2027-05-23T06:00:00Z, turnaround 2027-05-23T07:15:00Z.

    05:50:00  Glacier (N): told to be recording by 06:00:00
    06:05:00  Glacier 2m00s, summit reported to 06:04:00
    06:10:00  Glacier 5m00s, summit reported to 06:09:00
    06:15:00  Glacier 8m00s, summit reported to 06:14:00
    06:20:00  Glacier 11m00s, summit reported to 06:19:00
    06:25:00  Glacier 14m00s, summit reported to 06:24:00
    06:30:00  Glacier 17m00s, summit reported to 06:29:00
    06:34:02  TO THE CLIMBERS: enough is safely recorded. You can leave.
    06:34:02  Glacier (N): told to switch off
    06:34:04  Climbers: confirmed, and on their way down

    Success: 1 direction (N), with 1 needed.

    Worth processing:
      Summit + Glacier (N): 20m03s
        2027-05-23T06:02:00Z to 2027-05-23T06:05:00Z  3m00s
        2027-05-23T06:07:00Z to 2027-05-23T06:10:00Z  3m00s
        2027-05-23T06:12:00Z to 2027-05-23T06:15:00Z  3m00s
        2027-05-23T06:17:00Z to 2027-05-23T06:20:00Z  3m00s
        2027-05-23T06:22:00Z to 2027-05-23T06:25:00Z  3m00s
        2027-05-23T06:27:00Z to 2027-05-23T06:30:00Z  3m00s
        2027-05-23T06:32:00Z to 2027-05-23T06:34:03Z  2m03s

    Battery used:
      Glacier (N): 36m03s
      Moraine (N): 0m00s

    """
}

test "a station that's too slow for its battery is trusted at a perfect pace" with scenarios {
  day = at_stations([("Glacier", Site { sky_blocked: [during("06:01", "06:03")] })])
  plan = Plan {
    turnaround: at("07:15"),
    stations: [Station { ..glacier, battery_minutes: 30 }, moraine],
  }

  result = run_day(plan, day)
  expect result.exit_code == 0 and result.stderr == ""
  expect result.stdout == """
    Needed: 20 min of at least 5 shared satellites with 1 station.
    Arrival 2027-05-23T06:00:00Z, turnaround 2027-05-23T07:15:00Z.

    05:50:00  Glacier (N): told to be recording by 06:00:00
    06:05:00  Glacier 2m00s, summit reported to 06:04:00
    06:05:02  Glacier (N): is gathering too slowly
    06:05:02  Moraine (N): reserve told to switch on now
    06:08:02  Glacier (N): can be counted on again
    06:08:02  Moraine (N): told to switch off
    06:10:00  Glacier 7m00s, Moraine 1m00s, summit reported to 06:09:00
    06:15:00  Glacier 12m00s, Moraine 1m00s, summit reported to 06:14:00
    06:20:00  Glacier 17m00s, Moraine 1m00s, summit reported to 06:19:00
    06:22:02  TO THE CLIMBERS: enough is safely recorded. You can leave.
    06:22:02  Glacier (N): told to switch off
    06:22:04  Climbers: confirmed, and on their way down

    Success: 1 direction (N), with 1 needed.

    Worth processing:
      Summit + Glacier (N): 20m03s
        2027-05-23T06:00:00Z to 2027-05-23T06:01:00Z  1m00s
        2027-05-23T06:03:00Z to 2027-05-23T06:22:03Z  19m03s

    Short of 20 min:
      Summit + Moraine (N): 1m00s
        2027-05-23T06:07:03Z to 2027-05-23T06:08:03Z  1m00s

    Battery used:
      Glacier (N): 24m03s
      Moraine (N): 3m00s

    """
}
