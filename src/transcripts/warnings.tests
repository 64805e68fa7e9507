// When the surveyors are warned that there are too few directions.
import server/scenarios
import ./days { Need, Plan, Site, Station, at, at_stations, during, example_plan, glacier, run_day }

test "the warning doesn't deny that a reserve is being woken" with scenarios {
  day = at_stations([
    ("Monastery", Site { fails_at: at("05:00") }),
    ("High Pass", Site { fails_at: at("05:00") }),
  ])
  result = run_day(Plan { ..example_plan(), turnaround: at("06:25") }, day)
  expect result.exit_code == 1 and result.stderr == ""
  expect result.stdout == """
    Needed: 20 min of at least 5 shared satellites with 3 stations in different directions.
    Arrival 2027-05-23T06:00:00Z, turnaround 2027-05-23T06:25:00Z.

    05:30:00  Glacier (N): told to be recording by 06:00:00
    05:30:00  Monastery (SW): told to be recording by 06:00:00
    05:30:00  High Pass (E): told to be recording by 06:00:00
    05:35:00  Monastery (SW): has gone silent
    05:35:00  High Pass (E): has gone silent
    05:35:00  WARNING: too few directions can be counted on, even with the reserves
    05:35:00  Lake (SE): reserve told to be recording by 06:00:00
    06:05:00  Glacier 4m00s, Monastery 0m00s, High Pass 0m00s, Lake 4m00s, summit reported to 06:04:00
    06:10:00  Glacier 9m00s, Monastery 0m00s, High Pass 0m00s, Lake 9m00s, summit reported to 06:09:00
    06:15:00  Glacier 14m00s, Monastery 0m00s, High Pass 0m00s, Lake 14m00s, summit reported to 06:14:00
    06:20:00  Glacier 19m00s, Monastery 0m00s, High Pass 0m00s, Lake 19m00s, summit reported to 06:19:00
    06:20:02  Glacier (N): told to switch off
    06:20:02  Lake (SE): told to switch off
    06:25:00  TO THE CLIMBERS: it's turnaround time. Come down now.
    06:25:00  Monastery (SW): told to switch off
    06:25:00  High Pass (E): told to switch off
    06:25:02  Climbers: confirmed, and on their way down
    06:40:00  Monastery (SW): never confirmed that it's off, and may hold more data
    06:40:00  High Pass (E): never confirmed that it's off, and may hold more data

    Not enough: 2 directions (N, SE), with 3 needed.

    Worth processing:
      Summit + Glacier (N): 20m03s
        2027-05-23T06:00:00Z to 2027-05-23T06:20:03Z  20m03s
      Summit + Lake (SE): 20m03s
        2027-05-23T06:00:00Z to 2027-05-23T06:20:03Z  20m03s

    Battery used:
      Glacier (N): 25m03s
      Monastery (SW): 0m00s
      High Pass (E): 0m00s
      Moraine (N): 0m00s
      Lake (SE): 24m03s

    """
}

test "whichever stations are dead, there's a warning just if too few directions are left" (
  are_dead: [Bool; 5],
) with scenarios {
  set_time_limit(120s)
  plan = Plan { ..example_plan(), turnaround: at("06:25") }
  var dead = List<(Text, Site)>(), left = Set<Text>()
  for i, station in plan.stations {
    if are_dead[i] {
      dead.push((station.name, Site { fails_at: at("05:00") }))
    } else {
      left.add(station.direction)
    }
  }

  news = run_day(plan, at_stations(dead)).stdout
  warnings = news.lines().filter_map(line => line.cut_text("WARNING: ").1)
  if left.size >= plan.need.stations {
    expect warnings.is_empty()
  } else {
    expect warnings == ["too few directions can be counted on, even with the reserves"]
  }
}

test "a second station in one direction doesn't make up for another direction" with scenarios {
  plan = Plan {
    turnaround: at("06:25"),
    need: Need { stations: 2 },
    stations: [
      glacier,
      Station { ..glacier, name: "Moraine" },
      Station { ..glacier, name: "Hut", direction: "S" },
    ],
  }

  day = at_stations([
    ("Moraine", Site { sky_blocked: [during("06:02", "06:03")] }),
    ("Hut", Site { sky_blocked: [during("06:19", "06:25")] }),
  ])
  result = run_day(plan, day)
  expect result.exit_code == 1 and result.stderr == ""
  expect result.stdout == """
    Needed: 20 min of at least 5 shared satellites with 2 stations in different directions.
    Arrival 2027-05-23T06:00:00Z, turnaround 2027-05-23T06:25:00Z.

    05:50:00  Glacier (N): told to be recording by 06:00:00
    05:50:00  Moraine (N): told to be recording by 06:00:00
    05:50:00  Hut (S): told to be recording by 06:00:00
    06:05:00  Glacier 4m00s, Moraine 3m00s, Hut 4m00s, summit reported to 06:04:00
    06:10:00  Glacier 9m00s, Moraine 8m00s, Hut 9m00s, summit reported to 06:09:00
    06:15:00  Glacier 14m00s, Moraine 13m00s, Hut 14m00s, summit reported to 06:14:00
    06:20:00  Glacier 19m00s, Moraine 18m00s, Hut 19m00s, summit reported to 06:19:00
    06:20:02  Glacier (N): told to switch off
    06:20:02  Moraine (N): told to switch off
    06:22:02  Hut (S): shares too few satellites with the summit
    06:22:02  WARNING: too few directions can be counted on, even with the reserves
    06:25:00  TO THE CLIMBERS: it's turnaround time. Come down now.
    06:25:00  Hut (S): told to switch off
    06:25:02  Climbers: confirmed, and on their way down

    Not enough: 1 direction (N), with 2 needed.

    Worth processing:
      Summit + Glacier (N): 20m03s
        2027-05-23T06:00:00Z to 2027-05-23T06:20:03Z  20m03s

    Short of 20 min:
      Summit + Moraine (N): 19m03s
        2027-05-23T06:00:00Z to 2027-05-23T06:02:00Z  2m00s
        2027-05-23T06:03:00Z to 2027-05-23T06:20:03Z  17m03s
      Summit + Hut (S): 19m00s
        2027-05-23T06:00:00Z to 2027-05-23T06:19:00Z  19m00s

    Battery used:
      Glacier (N): 22m03s
      Moraine (N): 22m03s
      Hut (S): 27m00s

    """
}
