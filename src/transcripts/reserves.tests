// All that's printed on days when reserves are woken and stopped.
import server/scenarios
import ./days {
  Plan, Site, Station, at, at_stations, during, example_plan, glacier, lake, reserve, run_day, tarn,
}

test "a weak battery wakes the reserve that would finish first" with scenarios {
  plan = Plan { stations: [glacier, Station { ..lake, warmup_minutes: 15 }, tarn] }
  result = run_day(plan, at_stations([("Glacier", Site { battery_minutes: 21 })]))
  expect result.exit_code == 0 and result.stderr == ""
  expect result.stdout == """
    Needed: 20 min of at least 5 shared satellites with 1 station.
    Arrival 2027-05-23T06:00:00Z, turnaround 2027-05-23T07:00:00Z.

    05:50:00  Glacier (N): told to be recording by 06:00:00
    05:50:02  Glacier (N): hasn't the battery to get its minutes
    05:50:02  Tarn (W): reserve told to be recording by 06:00:00
    06:05:00  Glacier 4m00s, Tarn 4m00s, summit reported to 06:04:00
    06:10:00  Glacier 9m00s, Tarn 9m00s, summit reported to 06:09:00
    06:15:00  Glacier 14m00s, Tarn 14m00s, summit reported to 06:14:00
    06:20:00  Glacier 19m00s, Tarn 19m00s, summit reported to 06:19:00
    06:20:04  TO THE CLIMBERS: enough is safely recorded. You can leave.
    06:20:04  Glacier (N): told to switch off
    06:20:04  Tarn (W): told to switch off
    06:20:06  Climbers: confirmed, and on their way down

    Success: 1 direction (W), with 1 needed.

    Worth processing:
      Summit + Tarn (W): 20m05s
        2027-05-23T06:00:00Z to 2027-05-23T06:20:05Z  20m05s

    Short of 20 min:
      Summit + Glacier (N): 19m00s
        2027-05-23T06:00:00Z to 2027-05-23T06:19:00Z  19m00s

    Battery used:
      Glacier (N): 21m00s
      Lake (SE): 0m00s
      Tarn (W): 22m05s

    """
}

test "a station under a high horizon is replaced after the plan's patience" with scenarios {
  plan = Plan { stations: [glacier, lake], patience_minutes: 2 }
  result = run_day(plan, at_stations([("Glacier", Site { horizon_degrees: 80 })]))
  expect result.exit_code == 0 and result.stderr == ""
  expect result.stdout == """
    Needed: 20 min of at least 5 shared satellites with 1 station.
    Arrival 2027-05-23T06:00:00Z, turnaround 2027-05-23T07:00:00Z.

    05:50:00  Glacier (N): told to be recording by 06:00:00
    06:02:02  Glacier (N): shares too few satellites with the summit
    06:02:02  Lake (SE): reserve told to switch on now
    06:05:00  Glacier 0m00s, Lake 0m00s, summit reported to 06:04:00
    06:10:00  Glacier 0m00s, Lake 4m57s, summit reported to 06:09:00
    06:15:00  Glacier 0m00s, Lake 9m57s, summit reported to 06:14:00
    06:20:00  Glacier 0m00s, Lake 14m57s, summit reported to 06:19:00
    06:25:00  Glacier 0m00s, Lake 19m57s, summit reported to 06:24:00
    06:25:04  TO THE CLIMBERS: enough is safely recorded. You can leave.
    06:25:04  Glacier (N): told to switch off
    06:25:04  Lake (SE): told to switch off
    06:25:06  Climbers: confirmed, and on their way down

    Success: 1 direction (SE), with 1 needed.

    Worth processing:
      Summit + Lake (SE): 21m02s
        2027-05-23T06:04:03Z to 2027-05-23T06:25:05Z  21m02s

    Battery used:
      Glacier (N): 27m05s
      Lake (SE): 23m02s

    """
}

test "a shower doesn't switch off a reserve that has nearly finished" with scenarios {
  var plan = Plan { ..example_plan(), turnaround: at("06:45") }
  plan.stations.push(tarn)
  day = at_stations([
    ("High Pass", Site { fails_at: at("05:30") }),
    ("Lake", Site { sky_blocked: [during("06:18", "06:21")] }),
    ("Tarn", Site { sky_blocked: [during("06:40", "06:44")] }),
  ])
  result = run_day(plan, day)
  expect result.exit_code == 0 and result.stderr == ""
  expect result.stdout == """
    Needed: 20 min of at least 5 shared satellites with 3 stations in different directions.
    Arrival 2027-05-23T06:00:00Z, turnaround 2027-05-23T06:45:00Z.

    05:30:00  Glacier (N): told to be recording by 06:00:00
    05:30:00  Monastery (SW): told to be recording by 06:00:00
    05:30:00  High Pass (E): told to be recording by 06:00:00
    05:35:00  High Pass (E): has gone silent
    05:35:00  Lake (SE): reserve told to be recording by 06:00:00
    06:05:00  Glacier 4m00s, Monastery 4m00s, High Pass 0m00s, Lake 4m00s, summit reported to 06:04:00
    06:10:00  Glacier 9m00s, Monastery 9m00s, High Pass 0m00s, Lake 9m00s, summit reported to 06:09:00
    06:15:00  Glacier 14m00s, Monastery 14m00s, High Pass 0m00s, Lake 14m00s, summit reported to 06:14:00
    06:20:00  Glacier 19m00s, Monastery 19m00s, High Pass 0m00s, Lake 18m00s, summit reported to 06:19:00
    06:20:02  Glacier (N): told to switch off
    06:20:02  Monastery (SW): told to switch off
    06:21:02  Lake (SE): shares too few satellites with the summit
    06:21:02  Tarn (W): reserve told to switch on now
    06:23:02  TO THE CLIMBERS: enough is safely recorded. You can leave.
    06:23:02  High Pass (E): told to switch off
    06:23:02  Lake (SE): told to switch off
    06:23:02  Tarn (W): told to switch off
    06:23:04  Climbers: confirmed, and on their way down
    06:38:02  High Pass (E): never confirmed that it's off, and may hold more data

    Success: 3 directions (N, SE, SW), with 3 needed.

    Worth processing:
      Summit + Glacier (N): 20m03s
        2027-05-23T06:00:00Z to 2027-05-23T06:20:03Z  20m03s
      Summit + Monastery (SW): 20m03s
        2027-05-23T06:00:00Z to 2027-05-23T06:20:03Z  20m03s
      Summit + Lake (SE): 20m03s
        2027-05-23T06:00:00Z to 2027-05-23T06:18:00Z  18m00s
        2027-05-23T06:21:00Z to 2027-05-23T06:23:03Z  2m03s

    Battery used:
      Glacier (N): 25m03s
      Monastery (SW): 23m03s
      High Pass (E): 0m00s
      Moraine (N): 0m00s
      Lake (SE): 27m03s
      Tarn (W): 2m00s

    """
}

test "a snowed-in reserve is switched off once it's overtaken, and stays off" with scenarios {
  day = at_stations([
    ("Glacier", Site { fails_at: at("05:00") }),
    ("Lake", Site { sky_blocked: [during("06:06", "07:00")] }),
    ("Tarn", Site { fails_at: at("06:19") }),
  ])
  result = run_day(Plan { stations: [glacier, lake, tarn, reserve("Meadow", "S")] }, day)
  expect result.exit_code == 0 and result.stderr == ""
  expect result.stdout == """
    Needed: 20 min of at least 5 shared satellites with 1 station.
    Arrival 2027-05-23T06:00:00Z, turnaround 2027-05-23T07:00:00Z.

    05:50:00  Glacier (N): told to be recording by 06:00:00
    05:55:00  Glacier (N): has gone silent
    05:55:00  Lake (SE): reserve told to be recording by 06:00:00
    06:05:00  Glacier 0m00s, Lake 4m00s, summit reported to 06:04:00
    06:09:02  Lake (SE): shares too few satellites with the summit
    06:09:02  Tarn (W): reserve told to switch on now
    06:10:00  Glacier 0m00s, Lake 6m00s, Tarn 0m00s, summit reported to 06:09:00
    06:15:00  Glacier 0m00s, Lake 6m00s, Tarn 2m57s, summit reported to 06:14:00
    06:18:02  Lake (SE): told to switch off
    06:20:00  Glacier 0m00s, Lake 6m00s, Tarn 6m57s, summit reported to 06:19:00
    06:23:44  Tarn (W): has gone silent
    06:23:44  Meadow (S): reserve told to switch on now
    06:25:00  Glacier 0m00s, Lake 6m00s, Tarn 6m57s, Meadow 0m00s, summit reported to 06:24:00
    06:30:00  Glacier 0m00s, Lake 6m00s, Tarn 6m57s, Meadow 3m15s, summit reported to 06:29:00
    06:35:00  Glacier 0m00s, Lake 6m00s, Tarn 6m57s, Meadow 8m15s, summit reported to 06:34:00
    06:40:00  Glacier 0m00s, Lake 6m00s, Tarn 6m57s, Meadow 13m15s, summit reported to 06:39:00
    06:45:00  Glacier 0m00s, Lake 6m00s, Tarn 6m57s, Meadow 18m15s, summit reported to 06:44:00
    06:46:06  TO THE CLIMBERS: enough is safely recorded. You can leave.
    06:46:06  Glacier (N): told to switch off
    06:46:06  Tarn (W): told to switch off
    06:46:06  Meadow (S): told to switch off
    06:46:08  Climbers: confirmed, and on their way down
    07:01:06  Glacier (N): never confirmed that it's off, and may hold more data
    07:01:06  Tarn (W): never confirmed that it's off, and may hold more data

    Success: 1 direction (S), with 1 needed.

    Worth processing:
      Summit + Meadow (S): 20m22s
        2027-05-23T06:25:45Z to 2027-05-23T06:46:07Z  20m22s

    Short of 20 min:
      Summit + Lake (SE): 6m00s
        2027-05-23T06:00:00Z to 2027-05-23T06:06:00Z  6m00s
      Summit + Tarn (W): 6m57s
        2027-05-23T06:11:03Z to 2027-05-23T06:18:00Z  6m57s

    Battery used:
      Glacier (N): 0m00s
      Lake (SE): 20m03s
      Tarn (W): 9m57s
      Meadow (S): 22m22s

    """
}

// Its silence wakes a reserve, its return stops that, and then it fails.
const comes_back_and_fails = Site { radio_down: [during("06:00", "06:08")], fails_at: at("06:12") }

test "a silent reserve that missed its order to stop is ordered on again" with scenarios {
  var plan = Plan { ..example_plan(), turnaround: at("06:45") }
  plan.need.session_minutes = 20
  day = at_stations([
    ("High Pass", comes_back_and_fails),
    ("Lake", Site { radio_down: [during("06:07", "06:25")] }),
  ])
  result = run_day(plan, day)
  expect result.exit_code == 0 and result.stderr == ""
  expect result.stdout == """
    Needed: 20 min of at least 5 shared satellites with 3 stations in different directions.
    Sessions: at least 20 min, with gaps of at most 0 s.
    Arrival 2027-05-23T06:00:00Z, turnaround 2027-05-23T06:45:00Z.

    05:30:00  Glacier (N): told to be recording by 06:00:00
    05:30:00  Monastery (SW): told to be recording by 06:00:00
    05:30:00  High Pass (E): told to be recording by 06:00:00
    06:04:42  High Pass (E): has gone silent
    06:04:42  Lake (SE): reserve told to switch on now
    06:05:00  Glacier 0m00s (latest piece 4m00s), Monastery 0m00s (latest piece 4m00s), High Pass 0m00s, Lake 0m00s, summit reported to 06:04:00
    06:08:02  High Pass (E): can be counted on again
    06:08:02  Lake (SE): told to switch off
    06:10:00  Glacier 0m00s (latest piece 9m00s), Monastery 0m00s (latest piece 9m00s), High Pass 0m00s (latest piece 9m00s), summit reported to 06:09:00
    06:15:00  Glacier 0m00s (latest piece 14m00s), Monastery 0m00s (latest piece 14m00s), High Pass 0m00s (latest piece 11m00s), summit reported to 06:14:00
    06:16:42  High Pass (E): has gone silent
    06:16:42  WARNING: too few directions can be counted on, even with the reserves
    06:16:42  Lake (SE): reserve told to switch on now
    06:16:43  Lake (SE): has gone silent
    06:20:00  Glacier 0m00s (latest piece 19m00s), Monastery 0m00s (latest piece 19m00s), High Pass 0m00s (latest piece 11m00s), Lake 0m00s, summit reported to 06:19:00
    06:20:02  Glacier (N): told to switch off
    06:20:02  Monastery (SW): told to switch off
    06:25:00  Glacier 20m03s, Monastery 20m03s, High Pass 0m00s (latest piece 11m00s), Lake 0m00s, summit reported to 06:24:00
    06:25:04  Lake (SE): can be counted on again
    06:29:04  TO THE CLIMBERS: enough is safely recorded. You can leave.
    06:29:04  High Pass (E): told to switch off
    06:29:04  Lake (SE): told to switch off
    06:29:06  Climbers: confirmed, and on their way down
    06:44:04  High Pass (E): never confirmed that it's off, and may hold more data

    Success: 3 directions (N, SE, SW), with 3 needed.

    Worth processing:
      Summit + Glacier (N): 20m03s
        Session 1: 20m03s
          2027-05-23T06:00:00Z to 2027-05-23T06:20:03Z  20m03s
      Summit + Monastery (SW): 20m03s
        Session 1: 20m03s
          2027-05-23T06:00:00Z to 2027-05-23T06:20:03Z  20m03s
      Summit + Lake (SE): 20m22s
        Session 1: 20m22s
          2027-05-23T06:08:43Z to 2027-05-23T06:29:05Z  20m22s

    Scraps, too short to process:
      Summit + High Pass (E): 11m00s in 1 piece

    Battery used:
      Glacier (N): 25m03s
      Monastery (SW): 23m03s
      High Pass (E): 20m00s
      Moraine (N): 0m00s
      Lake (SE): 24m22s

    """
}

test "a silent reserve isn't ordered on again if a sound one can be woken" with scenarios {
  day = at_stations([
    ("Glacier", comes_back_and_fails),
    ("Lake", Site { radio_down: [during("06:07", "06:25")] }),
  ])
  result = run_day(Plan { stations: [glacier, lake, tarn] }, day)
  expect result.exit_code == 0 and result.stderr == ""
  expect result.stdout == """
    Needed: 20 min of at least 5 shared satellites with 1 station.
    Arrival 2027-05-23T06:00:00Z, turnaround 2027-05-23T07:00:00Z.

    05:50:00  Glacier (N): told to be recording by 06:00:00
    06:04:42  Glacier (N): has gone silent
    06:04:42  Lake (SE): reserve told to switch on now
    06:05:00  Glacier 0m00s, Lake 0m00s, summit reported to 06:04:00
    06:08:02  Glacier (N): can be counted on again
    06:08:02  Lake (SE): told to switch off
    06:10:00  Glacier 9m00s, summit reported to 06:09:00
    06:15:00  Glacier 11m00s, summit reported to 06:14:00
    06:16:42  Glacier (N): has gone silent
    06:16:42  Tarn (W): reserve told to switch on now
    06:20:00  Glacier 11m00s, Tarn 0m17s, summit reported to 06:19:00
    06:25:00  Glacier 11m00s, Tarn 5m17s, summit reported to 06:24:00
    06:30:00  Glacier 11m00s, Lake 18m20s, Tarn 10m17s, summit reported to 06:29:00
    06:35:00  Glacier 11m00s, Lake 18m20s, Tarn 15m17s, summit reported to 06:34:00
    06:39:04  TO THE CLIMBERS: enough is safely recorded. You can leave.
    06:39:04  Glacier (N): told to switch off
    06:39:04  Tarn (W): told to switch off
    06:39:06  Climbers: confirmed, and on their way down
    06:54:04  Glacier (N): never confirmed that it's off, and may hold more data

    Success: 1 direction (W), with 1 needed.

    Worth processing:
      Summit + Tarn (W): 20m22s
        2027-05-23T06:18:43Z to 2027-05-23T06:39:05Z  20m22s

    Short of 20 min:
      Summit + Glacier (N): 11m00s
        2027-05-23T06:00:00Z to 2027-05-23T06:11:00Z  11m00s
      Summit + Lake (SE): 18m20s
        2027-05-23T06:06:43Z to 2027-05-23T06:25:03Z  18m20s

    Battery used:
      Glacier (N): 14m00s
      Lake (SE): 20m20s
      Tarn (W): 22m22s

    """
}

test "a silent reserve that's ordered on again is left on until it answers" with scenarios {
  day = at_stations([
    ("Glacier", Site { radio_down: [during("06:00", "06:08"), during("06:09", "06:16")] }),
    ("Lake", Site { radio_down: [during("06:07", "06:18")] }),
  ])
  result = run_day(Plan { stations: [glacier, lake] }, day)
  expect result.exit_code == 0 and result.stderr == ""
  expect result.stdout == """
    Needed: 20 min of at least 5 shared satellites with 1 station.
    Arrival 2027-05-23T06:00:00Z, turnaround 2027-05-23T07:00:00Z.

    05:50:00  Glacier (N): told to be recording by 06:00:00
    06:04:42  Glacier (N): has gone silent
    06:04:42  Lake (SE): reserve told to switch on now
    06:05:00  Glacier 0m00s, Lake 0m00s, summit reported to 06:04:00
    06:08:02  Glacier (N): can be counted on again
    06:08:02  Lake (SE): told to switch off
    06:10:00  Glacier 8m00s, summit reported to 06:09:00
    06:13:42  Glacier (N): has gone silent
    06:13:42  WARNING: too few directions can be counted on, even with the reserves
    06:13:42  Lake (SE): reserve told to switch on now
    06:13:43  Lake (SE): has gone silent
    06:15:00  Glacier 8m00s, Lake 0m00s, summit reported to 06:14:00
    06:16:02  Glacier (N): can be counted on again
    06:18:04  Lake (SE): can be counted on again
    06:18:04  Lake (SE): told to switch off
    06:20:00  Glacier 19m00s, Lake 11m22s, summit reported to 06:19:00
    06:20:02  TO THE CLIMBERS: enough is safely recorded. You can leave.
    06:20:02  Glacier (N): told to switch off
    06:20:04  Climbers: confirmed, and on their way down

    Success: 1 direction (N), with 1 needed.

    Worth processing:
      Summit + Glacier (N): 20m03s
        2027-05-23T06:00:00Z to 2027-05-23T06:20:03Z  20m03s

    Short of 20 min:
      Summit + Lake (SE): 11m22s
        2027-05-23T06:06:43Z to 2027-05-23T06:18:05Z  11m22s

    Battery used:
      Glacier (N): 22m03s
      Lake (SE): 13m22s

    """
}
