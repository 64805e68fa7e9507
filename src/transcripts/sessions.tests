// All that's printed on days whose plan asks for sessions.
import server/scenarios
import ./days {
  Conditions, Need, Plan, Site, Station, at, at_stations, during, glacier, moraine, run_day,
}

const ten_minute_sessions = Need { session_minutes: 10 }

test "a station that keeps breaking off is replaced, and its scraps don't count" with scenarios {
  breaks =
    ["03", "10", "17", "24", "31", "38"].map(minute => during("06:{minute}:30", "06:{minute}:40"))
  day = at_stations([("Glacier", Site { sky_blocked: breaks })])
  result = run_day(Plan { need: ten_minute_sessions }, day)
  expect result.exit_code == 0 and result.stderr == ""
  expect result.stdout == """
    Needed: 20 min of at least 5 shared satellites with 1 station.
    Sessions: at least 10 min, with gaps of at most 0 s.
    Arrival 2027-05-23T06:00:00Z, turnaround 2027-05-23T07:00:00Z.

    05:50:00  Glacier (N): told to be recording by 06:00:00
    06:04:02  Glacier (N): broke off short of a session
    06:04:02  Moraine (N): reserve told to switch on now
    06:05:00  Glacier 0m00s (latest piece 0m20s), Moraine 0m00s, summit reported to 06:04:00
    06:10:00  Glacier 0m00s (latest piece 5m20s), Moraine 0m00s (latest piece 2m57s), summit reported to 06:09:00
    06:15:00  Glacier 0m00s (latest piece 3m20s), Moraine 0m00s (latest piece 7m57s), summit reported to 06:14:00
    06:20:00  Glacier 0m00s (latest piece 1m20s), Moraine 12m57s, summit reported to 06:19:00
    06:25:00  Glacier 0m00s (latest piece 6m20s), Moraine 17m57s, summit reported to 06:24:00
    06:27:04  TO THE CLIMBERS: enough is safely recorded. You can leave.
    06:27:04  Glacier (N): told to switch off
    06:27:04  Moraine (N): told to switch off
    06:27:06  Climbers: confirmed, and on their way down

    Success: 1 direction (N), with 1 needed.

    Worth processing:
      Summit + Moraine (N): 21m02s
        Session 1: 21m02s
          2027-05-23T06:06:03Z to 2027-05-23T06:27:05Z  21m02s

    Scraps, too short to process:
      Summit + Glacier (N): 26m25s in 5 pieces

    Battery used:
      Glacier (N): 29m05s
      Moraine (N): 23m02s

    """
}

test "a gap that's allowed is bridged, and a longer one begins a new session" with scenarios {
  breaks = [during("06:04:00", "06:04:05"), during("06:10:05", "06:10:11")]
  day = at_stations([("Glacier", Site { sky_blocked: breaks })])
  result = run_day(Plan { need: Need { session_minutes: 10, gap_seconds: 5 } }, day)
  expect result.exit_code == 0 and result.stderr == ""
  expect result.stdout == """
    Needed: 20 min of at least 5 shared satellites with 1 station.
    Sessions: at least 10 min, with gaps of at most 5 s.
    Arrival 2027-05-23T06:00:00Z, turnaround 2027-05-23T07:00:00Z.

    05:50:00  Glacier (N): told to be recording by 06:00:00
    06:05:00  Glacier 0m00s (latest piece 4m00s), summit reported to 06:04:00
    06:10:00  Glacier 0m00s (latest piece 8m55s), summit reported to 06:09:00
    06:15:00  Glacier 10m00s (latest piece 3m49s), summit reported to 06:14:00
    06:20:00  Glacier 10m00s (latest piece 8m49s), summit reported to 06:19:00
    06:21:02  TO THE CLIMBERS: enough is safely recorded. You can leave.
    06:21:02  Glacier (N): told to switch off
    06:21:04  Climbers: confirmed, and on their way down

    Success: 1 direction (N), with 1 needed.

    Worth processing:
      Summit + Glacier (N): 20m52s
        Session 1: 10m00s
          2027-05-23T06:00:00Z to 2027-05-23T06:04:00Z  4m00s
          2027-05-23T06:04:05Z to 2027-05-23T06:10:05Z  6m00s
        Session 2: 10m52s
          2027-05-23T06:10:11Z to 2027-05-23T06:21:03Z  10m52s

    Battery used:
      Glacier (N): 23m03s
      Moraine (N): 0m00s

    """
}

test "a station that broke off is counted on again once it has a session" with scenarios {
  day = at_stations([("Glacier", Site { sky_blocked: [during("06:09:59", "06:10:00")] })])
  result = run_day(Plan { need: ten_minute_sessions }, day)
  expect result.exit_code == 0 and result.stderr == ""
  expect result.stdout == """
    Needed: 20 min of at least 5 shared satellites with 1 station.
    Sessions: at least 10 min, with gaps of at most 0 s.
    Arrival 2027-05-23T06:00:00Z, turnaround 2027-05-23T07:00:00Z.

    05:50:00  Glacier (N): told to be recording by 06:00:00
    06:05:00  Glacier 0m00s (latest piece 4m00s), summit reported to 06:04:00
    06:10:00  Glacier 0m00s (latest piece 9m00s), summit reported to 06:09:00
    06:10:02  Glacier (N): broke off short of a session
    06:10:02  Moraine (N): reserve told to switch on now
    06:15:00  Glacier 0m00s (latest piece 4m00s), Moraine 0m00s (latest piece 1m57s), summit reported to 06:14:00
    06:20:00  Glacier 0m00s (latest piece 9m00s), Moraine 0m00s (latest piece 6m57s), summit reported to 06:19:00
    06:20:02  Glacier (N): can be counted on again
    06:20:02  Moraine (N): told to switch off
    06:25:00  Glacier 14m00s, Moraine 0m00s (latest piece 8m00s), summit reported to 06:24:00
    06:30:00  Glacier 19m00s, Moraine 0m00s (latest piece 8m00s), summit reported to 06:29:00
    06:30:02  TO THE CLIMBERS: enough is safely recorded. You can leave.
    06:30:02  Glacier (N): told to switch off
    06:30:04  Climbers: confirmed, and on their way down

    Success: 1 direction (N), with 1 needed.

    Worth processing:
      Summit + Glacier (N): 20m03s
        Session 1: 20m03s
          2027-05-23T06:10:00Z to 2027-05-23T06:30:03Z  20m03s

    Scraps, too short to process:
      Summit + Glacier (N): 9m59s in 1 piece
      Summit + Moraine (N): 8m00s in 1 piece

    Battery used:
      Glacier (N): 32m03s
      Moraine (N): 10m00s

    """
}

test "a break a minute from the end calls for a whole session's battery" with scenarios {
  day = at_stations([("Glacier", Site { sky_blocked: [during("06:19:00", "06:19:30")] })])
  plan = Plan {
    need: ten_minute_sessions,
    stations: [Station { ..glacier, battery_minutes: 30 }, moraine],
  }

  result = run_day(plan, day)
  expect result.exit_code == 0 and result.stderr == ""
  expect result.stdout == """
    Needed: 20 min of at least 5 shared satellites with 1 station.
    Sessions: at least 10 min, with gaps of at most 0 s.
    Arrival 2027-05-23T06:00:00Z, turnaround 2027-05-23T07:00:00Z.

    05:50:00  Glacier (N): told to be recording by 06:00:00
    06:05:00  Glacier 0m00s (latest piece 4m00s), summit reported to 06:04:00
    06:10:00  Glacier 0m00s (latest piece 9m00s), summit reported to 06:09:00
    06:15:00  Glacier 14m00s, summit reported to 06:14:00
    06:20:00  Glacier 19m00s, summit reported to 06:19:00
    06:20:02  Glacier (N): hasn't the battery to get its minutes
    06:20:02  Moraine (N): reserve told to switch on now
    06:25:00  Glacier 19m00s (latest piece 4m30s), Moraine 0m00s (latest piece 1m57s), summit reported to 06:24:00
    06:30:00  Glacier 19m00s (latest piece 8m30s), Moraine 0m00s (latest piece 6m57s), summit reported to 06:29:00
    06:35:00  Glacier 19m00s (latest piece 8m30s), Moraine 11m57s, summit reported to 06:34:00
    06:40:00  Glacier 19m00s (latest piece 8m30s), Moraine 16m57s, summit reported to 06:39:00
    06:43:04  TO THE CLIMBERS: enough is safely recorded. You can leave.
    06:43:04  Glacier (N): told to switch off
    06:43:04  Moraine (N): told to switch off
    06:43:06  Climbers: confirmed, and on their way down

    Success: 1 direction (N), with 1 needed.

    Worth processing:
      Summit + Moraine (N): 21m02s
        Session 1: 21m02s
          2027-05-23T06:22:03Z to 2027-05-23T06:43:05Z  21m02s

    Short of 20 min:
      Summit + Glacier (N): 19m00s
        Session 1: 19m00s
          2027-05-23T06:00:00Z to 2027-05-23T06:19:00Z  19m00s

    Scraps, too short to process:
      Summit + Glacier (N): 8m30s in 1 piece

    Battery used:
      Glacier (N): 30m00s
      Moraine (N): 23m02s

    """
}

test "the summit's bad sky ends a session, but isn't held against the station" with scenarios {
  day = Conditions {
    summit: Site { sky_blocked: [during("06:03:00", "06:03:20"), during("06:22:00", "06:22:20")] },
  }

  result = run_day(Plan { turnaround: at("06:30"), need: ten_minute_sessions }, day)
  expect result.exit_code == 1 and result.stderr == ""
  expect result.stdout == """
    Needed: 20 min of at least 5 shared satellites with 1 station.
    Sessions: at least 10 min, with gaps of at most 0 s.
    Arrival 2027-05-23T06:00:00Z, turnaround 2027-05-23T06:30:00Z.

    05:50:00  Glacier (N): told to be recording by 06:00:00
    06:05:00  Glacier 0m00s (latest piece 0m40s), summit reported to 06:04:00
    06:10:00  Glacier 0m00s (latest piece 5m40s), summit reported to 06:09:00
    06:15:00  Glacier 10m40s, summit reported to 06:14:00
    06:20:00  Glacier 15m40s, summit reported to 06:19:00
    06:23:02  Glacier (N): can't get its minutes before the turnaround
    06:23:02  WARNING: too few directions can be counted on, even with the reserves
    06:25:00  Glacier 18m40s (latest piece 1m40s), summit reported to 06:24:00
    06:30:00  TO THE CLIMBERS: it's turnaround time. Come down now.
    06:30:00  Glacier (N): told to switch off
    06:30:02  Climbers: confirmed, and on their way down

    Not enough: 0 directions, with 1 needed.

    Short of 20 min:
      Summit + Glacier (N): 18m40s
        Session 1: 18m40s
          2027-05-23T06:03:20Z to 2027-05-23T06:22:00Z  18m40s

    Scraps, too short to process:
      Summit + Glacier (N): 10m40s in 2 pieces

    Battery used:
      Glacier (N): 32m00s
      Moraine (N): 0m00s

    """
}

test "a radio outage doesn't break a session" with scenarios {
  day = at_stations([("Glacier", Site { radio_down: [during("06:18:30", "06:25")] })])
  result = run_day(Plan { turnaround: at("06:22"), need: Need { session_minutes: 20 } }, day)
  expect result.exit_code == 0 and result.stderr == ""
  expect result.stdout == """
    Needed: 20 min of at least 5 shared satellites with 1 station.
    Sessions: at least 20 min, with gaps of at most 0 s.
    Arrival 2027-05-23T06:00:00Z, turnaround 2027-05-23T06:22:00Z.

    05:50:00  Glacier (N): told to be recording by 06:00:00
    06:05:00  Glacier 0m00s (latest piece 4m00s), summit reported to 06:04:00
    06:10:00  Glacier 0m00s (latest piece 9m00s), summit reported to 06:09:00
    06:15:00  Glacier 0m00s (latest piece 14m00s), summit reported to 06:14:00
    06:20:00  Glacier 0m00s (latest piece 18m00s), summit reported to 06:19:00
    06:22:00  TO THE CLIMBERS: it's turnaround time. Come down now.
    06:22:00  Glacier (N): told to switch off
    06:22:02  Climbers: confirmed, and on their way down

    Success: 1 direction (N), with 1 needed.

    Worth processing:
      Summit + Glacier (N): 22m00s
        Session 1: 22m00s
          2027-05-23T06:00:00Z to 2027-05-23T06:22:00Z  22m00s

    Battery used:
      Glacier (N): 24m00s
      Moraine (N): 0m00s

    """
}

test "the heading gives both the sessions and how often the climbers are asked" with scenarios {
  result = run_day(Plan { need: ten_minute_sessions, summit_poll_minutes: 1 })
  expect result.exit_code == 0 and result.stderr == ""
  expect result.stdout == """
    Needed: 20 min of at least 5 shared satellites with 1 station.
    Sessions: at least 10 min, with gaps of at most 0 s.
    Arrival 2027-05-23T06:00:00Z, turnaround 2027-05-23T07:00:00Z.
    The climbers are asked for a summary every 1 min.

    05:50:00  Glacier (N): told to be recording by 06:00:00
    06:05:00  Glacier 0m00s (latest piece 4m00s), summit reported to 06:04:00
    06:10:00  Glacier 0m00s (latest piece 9m00s), summit reported to 06:09:00
    06:15:00  Glacier 14m00s, summit reported to 06:14:00
    06:20:00  Glacier 19m00s, summit reported to 06:19:00
    06:20:02  TO THE CLIMBERS: enough is safely recorded. You can leave.
    06:20:02  Glacier (N): told to switch off
    06:20:04  Climbers: confirmed, and on their way down

    Success: 1 direction (N), with 1 needed.

    Worth processing:
      Summit + Glacier (N): 20m03s
        Session 1: 20m03s
          2027-05-23T06:00:00Z to 2027-05-23T06:20:03Z  20m03s

    Battery used:
      Glacier (N): 22m03s
      Moraine (N): 0m00s

    """
}
