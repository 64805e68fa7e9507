// These tests run the real main on a simulated machine.
import json
import unix
import server/scenarios { CommandResult, HostProcess, run_command, start_command, wait, write_file }
import ./transcripts/days {
  Climbers, Need, Site, Station, at, at_stations, during, example_plan, glacier, lake, moraine,
  reserve, run_day, tarn, with_files,
}

fn with_tool(scene: fn()) { with_files(example_plan(), days.Conditions {}, scene) }

test "a good day ends with 0 and the spans to process" with scenarios {
  with_tool(() => {
    result = run_command("plan")
    expect result.exit_code == 0 and result.stderr == ""
    expect result.stdout.contains("06:20:02  TO THE CLIMBERS: enough is safely recorded.")
    expect result.stdout.contains(
      "  Summit + Glacier (N): 20m03s\n    2027-05-23T06:00:00Z to 2027-05-23T06:20:03Z  20m03s\n"
    )
  })
}

test "a day without enough ends with 1, after the turnaround" with scenarios {
  clouds = days.Conditions { summit: Site { sky_blocked: [during("06:10", "08:00")] } }
  with_files(example_plan(), clouds, () => {
    result = run_command("plan day")
    expect result.exit_code == 1 and result.stderr == ""
    expect result.stdout.contains("07:15:00  TO THE CLIMBERS: it's turnaround time.")
    expect result.stdout.contains("Short of 20 min:\n  Summit + Glacier (N): 10m00s\n")
  })
}

test "bad input ends with 2" with scenarios {
  with_files(example_plan(), at_stations([("Col", Site {})]), () => {
    expect run_command("x")
      == CommandResult { exit_code: 2, stderr: "summit: x: no such file or folder\n" }
    write_file("early", json.encode(days.Plan { ..example_plan(), start: at("06:30") }))
    expect run_command("early")
      == CommandResult { exit_code: 2, stderr: "summit: early: the arrival is before the start\n" }
    expect run_command("plan day")
      == CommandResult { exit_code: 2, stderr: "summit: day: the plan has no station named Col\n" }
    expect run_command("plan --speed 0").exit_code == 2
    expect run_command("").exit_code == 2
  })
}

test "an interrupted survey still lists what it has" with scenarios {
  with_tool(() => {
    process = start_command("plan --speed 60")
    wait(40500ms)
    expect process.stdout().contains("06:10:00  Glacier 9m00s")
    process.signal(:int)
    expect process.wait_for_exit(1s) == 130
    expect process.stdout().contains("Interrupted.")
    expect process.stdout().contains("Summit + Glacier (N): 10m00s")
  })
}

const leave_line = "06:20:02  TO THE CLIMBERS: enough is safely recorded. You can leave.\n"
const lost_line = "summit: the output is incomplete: \"standard output\": it's closed\n"

test "with its output lost, the survey still calls the climbers, and ends with 3" with scenarios {
  with_tool(() => {
    process = start_command("plan")
    process.close_output()
    expect process.wait_for_exit(1m) == 3
    expect process.stderr() == leave_line + lost_line
  })
}

test "a hang-up changes nothing while the output goes to a file" with scenarios {
  with_tool(() => {
    process = start_command("plan --speed 60")
    wait(40500ms)
    process.signal(:hup)
    expect process.wait_for_exit(1m) == 0 and process.stderr() == ""
    expect process.stdout().contains(leave_line)
    expect process.stdout() == run_command("plan").stdout
  })
}

// Glacier's sky is blocked for the first two minutes of every five.
fn showery_day() -> days.Conditions {
  showers =
    List.filled_by(8, i => during("06:{(5 * i).zero_pad(2)}", "06:{(5 * i + 2).zero_pad(2)}"))
  at_stations([("Glacier", Site { sky_blocked: showers })])
}

test "a reserve is woken for a station that's too slow for the turnaround" with scenarios {
  result = run_day(days.Plan { turnaround: at("06:32") }, showery_day())
  expect result.exit_code == 0 and result.stderr == ""
  expect result.stdout == """
    Needed: 20 min of at least 5 shared satellites with 1 station.
    Arrival 2027-05-23T06:00:00Z, turnaround 2027-05-23T06:32:00Z.

    05:50:00  Glacier (N): told to be recording by 06:00:00
    06:05:00  Glacier 2m00s, summit reported to 06:04:00
    06:05:02  Glacier (N): is gathering too slowly
    06:05:02  Moraine (N): reserve told to switch on now
    06:10:00  Glacier 5m00s, Moraine 1m57s, summit reported to 06:09:00
    06:15:00  Glacier 8m00s, Moraine 6m57s, summit reported to 06:14:00
    06:20:00  Glacier 11m00s, Moraine 11m57s, summit reported to 06:19:00
    06:25:00  Glacier 14m00s, Moraine 16m57s, summit reported to 06:24:00
    06:28:04  TO THE CLIMBERS: enough is safely recorded. You can leave.
    06:28:04  Glacier (N): told to switch off
    06:28:04  Moraine (N): told to switch off
    06:28:06  Climbers: confirmed, and on their way down

    Success: 1 direction (N), with 1 needed.

    Worth processing:
      Summit + Moraine (N): 21m02s
        2027-05-23T06:07:03Z to 2027-05-23T06:28:05Z  21m02s

    Short of 20 min:
      Summit + Glacier (N): 16m05s
        2027-05-23T06:02:00Z to 2027-05-23T06:05:00Z  3m00s
        2027-05-23T06:07:00Z to 2027-05-23T06:10:00Z  3m00s
        2027-05-23T06:12:00Z to 2027-05-23T06:15:00Z  3m00s
        2027-05-23T06:17:00Z to 2027-05-23T06:20:00Z  3m00s
        2027-05-23T06:22:00Z to 2027-05-23T06:25:00Z  3m00s
        2027-05-23T06:27:00Z to 2027-05-23T06:28:05Z  1m05s

    Battery used:
      Glacier (N): 30m05s
      Moraine (N): 23m02s

    """
}

test "no reserve is woken for a station that has time enough at its pace" with scenarios {
  result = run_day(days.Plan { turnaround: at("07:15") }, showery_day())
  expect result.exit_code == 0 and result.stderr == ""
  expect result.stdout == """
    Needed: 20 min of at least 5 shared satellites with 1 station.
    Arrival 2027-05-23T06:00:00Z, turnaround 2027-05-23T07:15:00Z.

    05:50:00  Glacier (N): told to be recording by 06:00:00
    06:05:00  Glacier 2m00s, summit reported to 06:04:00
    06:10:00  Glacier 5m00s, summit reported to 06:09:00
    06:15:00  Glacier 8m00s, summit reported to 06:14:00
    06:20:00  Glacier 11m00s, summit reported to 06:19:00
    06:25:00  Glacier 14m00s, summit reported to 06:24:00
    06:30:00  Glacier 17m00s, summit reported to 06:29:00
    06:34:02  TO THE CLIMBERS: enough is safely recorded. You can leave.
    06:34:02  Glacier (N): told to switch off
    06:34:04  Climbers: confirmed, and on their way down

    Success: 1 direction (N), with 1 needed.

    Worth processing:
      Summit + Glacier (N): 20m03s
        2027-05-23T06:02:00Z to 2027-05-23T06:05:00Z  3m00s
        2027-05-23T06:07:00Z to 2027-05-23T06:10:00Z  3m00s
        2027-05-23T06:12:00Z to 2027-05-23T06:15:00Z  3m00s
        2027-05-23T06:17:00Z to 2027-05-23T06:20:00Z  3m00s
        2027-05-23T06:22:00Z to 2027-05-23T06:25:00Z  3m00s
        2027-05-23T06:27:00Z to 2027-05-23T06:30:00Z  3m00s
        2027-05-23T06:32:00Z to 2027-05-23T06:34:03Z  2m03s

    Battery used:
      Glacier (N): 36m03s
      Moraine (N): 0m00s

    """
}

test "a station that's too slow for its battery is trusted at a perfect pace" with scenarios {
  day = at_stations([("Glacier", Site { sky_blocked: [during("06:01", "06:03")] })])
  plan = days.Plan {
    turnaround: at("07:15"),
    stations: [Station { ..glacier, battery_minutes: 30 }, moraine],
  }

  result = run_day(plan, day)
  expect result.exit_code == 0 and result.stderr == ""
  expect result.stdout == """
    Needed: 20 min of at least 5 shared satellites with 1 station.
    Arrival 2027-05-23T06:00:00Z, turnaround 2027-05-23T07:15:00Z.

    05:50:00  Glacier (N): told to be recording by 06:00:00
    06:05:00  Glacier 2m00s, summit reported to 06:04:00
    06:05:02  Glacier (N): is gathering too slowly
    06:05:02  Moraine (N): reserve told to switch on now
    06:08:02  Glacier (N): can be counted on again
    06:08:02  Moraine (N): told to switch off
    06:10:00  Glacier 7m00s, Moraine 1m00s, summit reported to 06:09:00
    06:15:00  Glacier 12m00s, Moraine 1m00s, summit reported to 06:14:00
    06:20:00  Glacier 17m00s, Moraine 1m00s, summit reported to 06:19:00
    06:22:02  TO THE CLIMBERS: enough is safely recorded. You can leave.
    06:22:02  Glacier (N): told to switch off
    06:22:04  Climbers: confirmed, and on their way down

    Success: 1 direction (N), with 1 needed.

    Worth processing:
      Summit + Glacier (N): 20m03s
        2027-05-23T06:00:00Z to 2027-05-23T06:01:00Z  1m00s
        2027-05-23T06:03:00Z to 2027-05-23T06:22:03Z  19m03s

    Short of 20 min:
      Summit + Moraine (N): 1m00s
        2027-05-23T06:07:03Z to 2027-05-23T06:08:03Z  1m00s

    Battery used:
      Glacier (N): 24m03s
      Moraine (N): 3m00s

    """
}

test "the climbers are called down as soon as their receiver is known to be dead" with scenarios {
  day = days.Conditions { summit: Site { fails_at: at("06:05:30") } }
  result = run_day(days.Plan { turnaround: at("07:15") }, day)
  expect result.exit_code == 1 and result.stderr == ""
  expect result.stdout == """
    Needed: 20 min of at least 5 shared satellites with 1 station.
    Arrival 2027-05-23T06:00:00Z, turnaround 2027-05-23T07:15:00Z.

    05:50:00  Glacier (N): told to be recording by 06:00:00
    06:05:00  Glacier 4m00s, summit reported to 06:04:00
    06:05:42  TO THE CLIMBERS: your receiver has given out. Come down now.
    06:05:42  Glacier (N): told to switch off
    06:05:44  Climbers: confirmed, and on their way down

    Not enough: 0 directions, with 1 needed.

    Short of 20 min:
      Summit + Glacier (N): 5m00s
        2027-05-23T06:00:00Z to 2027-05-23T06:05:00Z  5m00s

    Battery used:
      Glacier (N): 7m43s
      Moraine (N): 0m00s

    """
}

// The summit's receiver gives out, and its radio goes down just as the climbers are called.
const unanswered_day = days.Conditions {
  summit: Site { fails_at: at("06:05:30"), radio_down: [during("06:05:42", "06:33:10")] },
}

test "the turnaround replaces an unconfirmed call about a dead receiver" with scenarios {
  result = run_day(days.Plan { turnaround: at("06:32") }, unanswered_day)
  expect result.exit_code == 1 and result.stderr == ""
  expect result.stdout == """
    Needed: 20 min of at least 5 shared satellites with 1 station.
    Arrival 2027-05-23T06:00:00Z, turnaround 2027-05-23T06:32:00Z.

    05:50:00  Glacier (N): told to be recording by 06:00:00
    06:05:00  Glacier 4m00s, summit reported to 06:04:00
    06:05:42  TO THE CLIMBERS: your receiver has given out. Come down now.
    06:05:42  Glacier (N): told to switch off
    06:32:00  TO THE CLIMBERS: it's turnaround time. Come down now.
    06:33:22  Climbers: confirmed, and on their way down

    Not enough: 0 directions, with 1 needed.

    Short of 20 min:
      Summit + Glacier (N): 5m00s
        2027-05-23T06:00:00Z to 2027-05-23T06:05:00Z  5m00s

    Battery used:
      Glacier (N): 7m43s
      Moraine (N): 0m00s

    """
}

test "a survey can still succeed long after the summit's battery has run flat" with scenarios {
  var day = at_stations([("Glacier", Site { radio_down: [during("06:10:10", "06:50")] })])
  day.summit = Site { battery_minutes: 22 }
  result = run_day(days.Plan { turnaround: at("07:15"), stations: [glacier] }, day)
  expect result.exit_code == 0 and result.stderr == ""
  expect result.stdout == """
    Needed: 20 min of at least 5 shared satellites with 1 station.
    Arrival 2027-05-23T06:00:00Z, turnaround 2027-05-23T07:15:00Z.

    05:50:00  Glacier (N): told to be recording by 06:00:00
    06:05:00  Glacier 4m00s, summit reported to 06:04:00
    06:10:00  Glacier 9m00s, summit reported to 06:09:00
    06:15:00  Glacier 10m00s, summit reported to 06:14:00
    06:15:02  Glacier (N): has gone silent
    06:15:02  WARNING: too few directions can be counted on, even with the reserves
    06:20:00  Glacier 10m00s, summit reported to 06:19:00
    06:22:02  TO THE CLIMBERS: your receiver has given out. Come down now.
    06:22:02  Glacier (N): told to switch off
    06:22:04  Climbers: confirmed, and on their way down

    Success: 1 direction (N), with 1 needed.

    Worth processing:
      Summit + Glacier (N): 22m00s
        2027-05-23T06:00:00Z to 2027-05-23T06:22:00Z  22m00s

    Battery used:
      Glacier (N): 52m03s

    """
}

test "with no time to collect, the turnaround is still repeated and confirmed" with scenarios {
  day = days.Conditions { summit: Site { radio_down: [during("06:10:10", "06:33:10")] } }
  result =
    run_day(days.Plan { turnaround: at("06:25"), stations: [glacier], collect_minutes: 0 }, day)
  expect result.exit_code == 0 and result.stderr == ""
  expect result.stdout == """
    Needed: 20 min of at least 5 shared satellites with 1 station.
    Arrival 2027-05-23T06:00:00Z, turnaround 2027-05-23T06:25:00Z.

    05:50:00  Glacier (N): told to be recording by 06:00:00
    06:05:00  Glacier 4m00s, summit reported to 06:04:00
    06:10:00  Glacier 9m00s, summit reported to 06:09:00
    06:15:00  Glacier 10m00s, summit reported to 06:10:00
    06:20:00  Glacier 10m00s, summit reported to 06:10:00
    06:25:00  TO THE CLIMBERS: it's turnaround time. Come down now.
    06:25:00  Glacier (N): told to switch off
    06:33:22  Climbers: confirmed, and on their way down

    Success: 1 direction (N), with 1 needed.

    Worth processing:
      Summit + Glacier (N): 25m00s
        2027-05-23T06:00:00Z to 2027-05-23T06:25:00Z  25m00s

    Battery used:
      Glacier (N): 27m00s

    """
}

test "climbers who never answer are called for 15 minutes" with scenarios {
  day = days.Conditions { summit: Site { radio_down: [during("06:10:10", "08:00")] } }
  result =
    run_day(days.Plan { turnaround: at("06:25"), stations: [glacier], collect_minutes: 1 }, day)
  expect result.exit_code == 1 and result.stderr == ""
  expect result.stdout == """
    Needed: 20 min of at least 5 shared satellites with 1 station.
    Arrival 2027-05-23T06:00:00Z, turnaround 2027-05-23T06:25:00Z.

    05:50:00  Glacier (N): told to be recording by 06:00:00
    06:05:00  Glacier 4m00s, summit reported to 06:04:00
    06:10:00  Glacier 9m00s, summit reported to 06:09:00
    06:15:00  Glacier 10m00s, summit reported to 06:10:00
    06:20:00  Glacier 10m00s, summit reported to 06:10:00
    06:25:00  TO THE CLIMBERS: it's turnaround time. Come down now.
    06:25:00  Glacier (N): told to switch off
    06:40:00  WARNING: the climbers never confirmed the call

    Not enough: 0 directions, with 1 needed.

    Short of 20 min:
      Summit + Glacier (N): 10m00s
        2027-05-23T06:00:00Z to 2027-05-23T06:10:00Z  10m00s

    Battery used:
      Glacier (N): 27m00s

    """
}

type Day = good | deaf | unanswered

fn Day.conditions(self) -> days.Conditions {
  match self {
    :good => days.Conditions {}
    :deaf => days.Conditions { summit: Site { loss_percent: 100 } }
    :unanswered => unanswered_day
  }
}

fn calls_in(text: Str) -> Text {
  text.lines().filter(line => line.contains("TO THE CLIMBERS")).map(line => "{line}\n").join("")
}

// Runs the day twice, side by side, and lets `disturb` act on the second run before each of its
// minutes. That returns whether it closed the output.
fn check_calls_despite(day: Day, disturb: fn(HostProcess, Int) -> Bool) {
  with_files(days.Plan { turnaround: at("06:32"), stations: [glacier] }, day.conditions(), () => {
    usual = start_command("plan day --speed 60")
    disturbed = start_command("plan day --speed 60")
    var is_lost = false
    wait(500ms)
    for minute in 0..60 {
      if disturb(disturbed, minute) { is_lost = true }
      wait(1s)
      expect calls_in(disturbed.stdout() + disturbed.stderr()) == calls_in(usual.stdout())
      expect disturbed.exit_code() == usual.exit_code().map(code => if is_lost { 3 } else { code })
    }

    if is_lost {
      expect disturbed.stderr() == calls_in(disturbed.stderr()) + lost_line
    } else {
      expect disturbed.stdout() == usual.stdout() and disturbed.stderr() == ""
    }
  })
}

// No survey ends within 30 minutes of the start.
type Minute = Int where 0 <= it <= 29

test "whenever the output is lost, each call is still shown once, as it's made" (
  day: Day,
  lost_at: Minute,
) with scenarios {
  set_time_limit(120s)
  check_calls_despite(day, (process, minute) => {
    if minute == lost_at { process.close_output() }
    minute == lost_at
  })
}

// The turnaround is 42 minutes after the start, and the last call 15 minutes after that.
type Elapsed = Int where 0 <= it <= 57

test "whenever the terminal is closed, the calls are made on time and the survey ends as usual" (
  day: Day,
  closed_at: Elapsed,
  loses_output: Bool,
) with scenarios {
  set_time_limit(120s)
  check_calls_despite(day, (process, minute) => {
    if process.exit_code() is not none { return false }
    closes_output = loses_output and minute == closed_at
    if closes_output { process.close_output() }

    // A terminal may hang up more than once.
    if minute >= closed_at { process.signal(:hup) }
    closes_output
  })
}

test "Ctrl-C and a request to terminate still end a survey after a hang-up" with scenarios {
  with_tool(() => {
    (request, exit_code) = each((unix.SignalKind.int, 130), (unix.SignalKind.term, 143))
    process = start_command("plan --speed 60")
    wait(10s)
    process.signal(:hup)
    wait(30500ms)
    process.signal(request)
    expect process.wait_for_exit(1s) == exit_code and process.stdout().contains("Interrupted.")
    expect process.stdout().contains("Summit + Glacier (N): 10m00s")
  })
}

test "a signal still ends a survey whose output is lost" with scenarios {
  with_tool(() => {
    process = start_command("plan --speed 60")
    process.close_output()
    wait(10s)
    process.signal(:int)
    expect process.wait_for_exit(1s) == 130 and process.stderr() == lost_line
  })
}

const ten_minute_sessions = Need { session_minutes: 10 }

test "a station that keeps breaking off is replaced, and its scraps don't count" with scenarios {
  breaks =
    ["03", "10", "17", "24", "31", "38"].map(minute => during("06:{minute}:30", "06:{minute}:40"))
  day = at_stations([("Glacier", Site { sky_blocked: breaks })])
  result = run_day(days.Plan { need: ten_minute_sessions }, day)
  expect result.exit_code == 0 and result.stderr == ""
  expect result.stdout == """
    Needed: 20 min of at least 5 shared satellites with 1 station.
    Sessions: at least 10 min, with gaps of at most 0 s.
    Arrival 2027-05-23T06:00:00Z, turnaround 2027-05-23T07:00:00Z.

    05:50:00  Glacier (N): told to be recording by 06:00:00
    06:04:02  Glacier (N): broke off short of a session
    06:04:02  Moraine (N): reserve told to switch on now
    06:05:00  Glacier 0m00s (latest piece 0m20s), Moraine 0m00s, summit reported to 06:04:00
    06:10:00  Glacier 0m00s (latest piece 5m20s), Moraine 0m00s (latest piece 2m57s), summit reported to 06:09:00
    06:15:00  Glacier 0m00s (latest piece 3m20s), Moraine 0m00s (latest piece 7m57s), summit reported to 06:14:00
    06:20:00  Glacier 0m00s (latest piece 1m20s), Moraine 12m57s, summit reported to 06:19:00
    06:25:00  Glacier 0m00s (latest piece 6m20s), Moraine 17m57s, summit reported to 06:24:00
    06:27:04  TO THE CLIMBERS: enough is safely recorded. You can leave.
    06:27:04  Glacier (N): told to switch off
    06:27:04  Moraine (N): told to switch off
    06:27:06  Climbers: confirmed, and on their way down

    Success: 1 direction (N), with 1 needed.

    Worth processing:
      Summit + Moraine (N): 21m02s
        Session 1: 21m02s
          2027-05-23T06:06:03Z to 2027-05-23T06:27:05Z  21m02s

    Scraps, too short to process:
      Summit + Glacier (N): 26m25s in 5 pieces

    Battery used:
      Glacier (N): 29m05s
      Moraine (N): 23m02s

    """
}

test "a gap that's allowed is bridged, and a longer one begins a new session" with scenarios {
  breaks = [during("06:04:00", "06:04:05"), during("06:10:05", "06:10:11")]
  day = at_stations([("Glacier", Site { sky_blocked: breaks })])
  result = run_day(days.Plan { need: Need { session_minutes: 10, gap_seconds: 5 } }, day)
  expect result.exit_code == 0 and result.stderr == ""
  expect result.stdout == """
    Needed: 20 min of at least 5 shared satellites with 1 station.
    Sessions: at least 10 min, with gaps of at most 5 s.
    Arrival 2027-05-23T06:00:00Z, turnaround 2027-05-23T07:00:00Z.

    05:50:00  Glacier (N): told to be recording by 06:00:00
    06:05:00  Glacier 0m00s (latest piece 4m00s), summit reported to 06:04:00
    06:10:00  Glacier 0m00s (latest piece 8m55s), summit reported to 06:09:00
    06:15:00  Glacier 10m00s (latest piece 3m49s), summit reported to 06:14:00
    06:20:00  Glacier 10m00s (latest piece 8m49s), summit reported to 06:19:00
    06:21:02  TO THE CLIMBERS: enough is safely recorded. You can leave.
    06:21:02  Glacier (N): told to switch off
    06:21:04  Climbers: confirmed, and on their way down

    Success: 1 direction (N), with 1 needed.

    Worth processing:
      Summit + Glacier (N): 20m52s
        Session 1: 10m00s
          2027-05-23T06:00:00Z to 2027-05-23T06:04:00Z  4m00s
          2027-05-23T06:04:05Z to 2027-05-23T06:10:05Z  6m00s
        Session 2: 10m52s
          2027-05-23T06:10:11Z to 2027-05-23T06:21:03Z  10m52s

    Battery used:
      Glacier (N): 23m03s
      Moraine (N): 0m00s

    """
}

test "a station that broke off is counted on again once it has a session" with scenarios {
  day = at_stations([("Glacier", Site { sky_blocked: [during("06:09:59", "06:10:00")] })])
  result = run_day(days.Plan { need: ten_minute_sessions }, day)
  expect result.exit_code == 0 and result.stderr == ""
  expect result.stdout == """
    Needed: 20 min of at least 5 shared satellites with 1 station.
    Sessions: at least 10 min, with gaps of at most 0 s.
    Arrival 2027-05-23T06:00:00Z, turnaround 2027-05-23T07:00:00Z.

    05:50:00  Glacier (N): told to be recording by 06:00:00
    06:05:00  Glacier 0m00s (latest piece 4m00s), summit reported to 06:04:00
    06:10:00  Glacier 0m00s (latest piece 9m00s), summit reported to 06:09:00
    06:10:02  Glacier (N): broke off short of a session
    06:10:02  Moraine (N): reserve told to switch on now
    06:15:00  Glacier 0m00s (latest piece 4m00s), Moraine 0m00s (latest piece 1m57s), summit reported to 06:14:00
    06:20:00  Glacier 0m00s (latest piece 9m00s), Moraine 0m00s (latest piece 6m57s), summit reported to 06:19:00
    06:20:02  Glacier (N): can be counted on again
    06:20:02  Moraine (N): told to switch off
    06:25:00  Glacier 14m00s, Moraine 0m00s (latest piece 8m00s), summit reported to 06:24:00
    06:30:00  Glacier 19m00s, Moraine 0m00s (latest piece 8m00s), summit reported to 06:29:00
    06:30:02  TO THE CLIMBERS: enough is safely recorded. You can leave.
    06:30:02  Glacier (N): told to switch off
    06:30:04  Climbers: confirmed, and on their way down

    Success: 1 direction (N), with 1 needed.

    Worth processing:
      Summit + Glacier (N): 20m03s
        Session 1: 20m03s
          2027-05-23T06:10:00Z to 2027-05-23T06:30:03Z  20m03s

    Scraps, too short to process:
      Summit + Glacier (N): 9m59s in 1 piece
      Summit + Moraine (N): 8m00s in 1 piece

    Battery used:
      Glacier (N): 32m03s
      Moraine (N): 10m00s

    """
}

test "a break a minute from the end calls for a whole session's battery" with scenarios {
  day = at_stations([("Glacier", Site { sky_blocked: [during("06:19:00", "06:19:30")] })])
  plan = days.Plan {
    need: ten_minute_sessions,
    stations: [Station { ..glacier, battery_minutes: 30 }, moraine],
  }

  result = run_day(plan, day)
  expect result.exit_code == 0 and result.stderr == ""
  expect result.stdout == """
    Needed: 20 min of at least 5 shared satellites with 1 station.
    Sessions: at least 10 min, with gaps of at most 0 s.
    Arrival 2027-05-23T06:00:00Z, turnaround 2027-05-23T07:00:00Z.

    05:50:00  Glacier (N): told to be recording by 06:00:00
    06:05:00  Glacier 0m00s (latest piece 4m00s), summit reported to 06:04:00
    06:10:00  Glacier 0m00s (latest piece 9m00s), summit reported to 06:09:00
    06:15:00  Glacier 14m00s, summit reported to 06:14:00
    06:20:00  Glacier 19m00s, summit reported to 06:19:00
    06:20:02  Glacier (N): hasn't the battery to get its minutes
    06:20:02  Moraine (N): reserve told to switch on now
    06:25:00  Glacier 19m00s (latest piece 4m30s), Moraine 0m00s (latest piece 1m57s), summit reported to 06:24:00
    06:30:00  Glacier 19m00s (latest piece 8m30s), Moraine 0m00s (latest piece 6m57s), summit reported to 06:29:00
    06:35:00  Glacier 19m00s (latest piece 8m30s), Moraine 11m57s, summit reported to 06:34:00
    06:40:00  Glacier 19m00s (latest piece 8m30s), Moraine 16m57s, summit reported to 06:39:00
    06:43:04  TO THE CLIMBERS: enough is safely recorded. You can leave.
    06:43:04  Glacier (N): told to switch off
    06:43:04  Moraine (N): told to switch off
    06:43:06  Climbers: confirmed, and on their way down

    Success: 1 direction (N), with 1 needed.

    Worth processing:
      Summit + Moraine (N): 21m02s
        Session 1: 21m02s
          2027-05-23T06:22:03Z to 2027-05-23T06:43:05Z  21m02s

    Short of 20 min:
      Summit + Glacier (N): 19m00s
        Session 1: 19m00s
          2027-05-23T06:00:00Z to 2027-05-23T06:19:00Z  19m00s

    Scraps, too short to process:
      Summit + Glacier (N): 8m30s in 1 piece

    Battery used:
      Glacier (N): 30m00s
      Moraine (N): 23m02s

    """
}

test "the summit's bad sky ends a session, but isn't held against the station" with scenarios {
  day = days.Conditions {
    summit: Site { sky_blocked: [during("06:03:00", "06:03:20"), during("06:22:00", "06:22:20")] },
  }

  result = run_day(days.Plan { turnaround: at("06:30"), need: ten_minute_sessions }, day)
  expect result.exit_code == 1 and result.stderr == ""
  expect result.stdout == """
    Needed: 20 min of at least 5 shared satellites with 1 station.
    Sessions: at least 10 min, with gaps of at most 0 s.
    Arrival 2027-05-23T06:00:00Z, turnaround 2027-05-23T06:30:00Z.

    05:50:00  Glacier (N): told to be recording by 06:00:00
    06:05:00  Glacier 0m00s (latest piece 0m40s), summit reported to 06:04:00
    06:10:00  Glacier 0m00s (latest piece 5m40s), summit reported to 06:09:00
    06:15:00  Glacier 10m40s, summit reported to 06:14:00
    06:20:00  Glacier 15m40s, summit reported to 06:19:00
    06:23:02  Glacier (N): can't get its minutes before the turnaround
    06:23:02  WARNING: too few directions can be counted on, even with the reserves
    06:25:00  Glacier 18m40s (latest piece 1m40s), summit reported to 06:24:00
    06:30:00  TO THE CLIMBERS: it's turnaround time. Come down now.
    06:30:00  Glacier (N): told to switch off
    06:30:02  Climbers: confirmed, and on their way down

    Not enough: 0 directions, with 1 needed.

    Short of 20 min:
      Summit + Glacier (N): 18m40s
        Session 1: 18m40s
          2027-05-23T06:03:20Z to 2027-05-23T06:22:00Z  18m40s

    Scraps, too short to process:
      Summit + Glacier (N): 10m40s in 2 pieces

    Battery used:
      Glacier (N): 32m00s
      Moraine (N): 0m00s

    """
}

test "a radio outage doesn't break a session" with scenarios {
  day = at_stations([("Glacier", Site { radio_down: [during("06:18:30", "06:25")] })])
  result = run_day(days.Plan { turnaround: at("06:22"), need: Need { session_minutes: 20 } }, day)
  expect result.exit_code == 0 and result.stderr == ""
  expect result.stdout == """
    Needed: 20 min of at least 5 shared satellites with 1 station.
    Sessions: at least 20 min, with gaps of at most 0 s.
    Arrival 2027-05-23T06:00:00Z, turnaround 2027-05-23T06:22:00Z.

    05:50:00  Glacier (N): told to be recording by 06:00:00
    06:05:00  Glacier 0m00s (latest piece 4m00s), summit reported to 06:04:00
    06:10:00  Glacier 0m00s (latest piece 9m00s), summit reported to 06:09:00
    06:15:00  Glacier 0m00s (latest piece 14m00s), summit reported to 06:14:00
    06:20:00  Glacier 0m00s (latest piece 18m00s), summit reported to 06:19:00
    06:22:00  TO THE CLIMBERS: it's turnaround time. Come down now.
    06:22:00  Glacier (N): told to switch off
    06:22:02  Climbers: confirmed, and on their way down

    Success: 1 direction (N), with 1 needed.

    Worth processing:
      Summit + Glacier (N): 22m00s
        Session 1: 22m00s
          2027-05-23T06:00:00Z to 2027-05-23T06:22:00Z  22m00s

    Battery used:
      Glacier (N): 24m00s
      Moraine (N): 0m00s

    """
}

test "a session that's longer than the minutes, or a gap alone, is bad input" with scenarios {
  (need, message) = each(
    (Need { session_minutes: 21 }, "can't have more session_minutes than minutes"),
    (Need { gap_seconds: 5 }, "can't have gap_seconds without session_minutes"),
  )
  expect run_day(days.Plan { need })
    == CommandResult { exit_code: 2, stderr: "summit: plan: \"need\": {message}\n" }
}

test "enough data is heard of at the climbers' next summary" with scenarios {
  result = run_day(days.Plan { summit_poll_minutes: 7 })
  expect result.exit_code == 0 and result.stderr == ""
  expect result.stdout == """
    Needed: 20 min of at least 5 shared satellites with 1 station.
    Arrival 2027-05-23T06:00:00Z, turnaround 2027-05-23T07:00:00Z.
    The climbers are asked for a summary every 7 min.

    05:50:00  Glacier (N): told to be recording by 06:00:00
    06:05:00  Glacier 4m00s, summit reported to 06:04:00
    06:10:00  Glacier 4m00s, summit reported to 06:04:00
    06:15:00  Glacier 11m00s, summit reported to 06:11:00
    06:20:00  Glacier 18m00s, summit reported to 06:18:00
    06:25:00  Glacier 18m00s, summit reported to 06:18:00
    06:25:02  TO THE CLIMBERS: enough is safely recorded. You can leave.
    06:25:02  Glacier (N): told to switch off
    06:25:04  Climbers: confirmed, and on their way down

    Success: 1 direction (N), with 1 needed.

    Worth processing:
      Summit + Glacier (N): 25m03s
        2027-05-23T06:00:00Z to 2027-05-23T06:25:03Z  25m03s

    Battery used:
      Glacier (N): 27m03s
      Moraine (N): 0m00s

    """
}

test "the heading gives both the sessions and how often the climbers are asked" with scenarios {
  result = run_day(days.Plan { need: ten_minute_sessions, summit_poll_minutes: 1 })
  expect result.exit_code == 0 and result.stderr == ""
  expect result.stdout == """
    Needed: 20 min of at least 5 shared satellites with 1 station.
    Sessions: at least 10 min, with gaps of at most 0 s.
    Arrival 2027-05-23T06:00:00Z, turnaround 2027-05-23T07:00:00Z.
    The climbers are asked for a summary every 1 min.

    05:50:00  Glacier (N): told to be recording by 06:00:00
    06:05:00  Glacier 0m00s (latest piece 4m00s), summit reported to 06:04:00
    06:10:00  Glacier 0m00s (latest piece 9m00s), summit reported to 06:09:00
    06:15:00  Glacier 14m00s, summit reported to 06:14:00
    06:20:00  Glacier 19m00s, summit reported to 06:19:00
    06:20:02  TO THE CLIMBERS: enough is safely recorded. You can leave.
    06:20:02  Glacier (N): told to switch off
    06:20:04  Climbers: confirmed, and on their way down

    Success: 1 direction (N), with 1 needed.

    Worth processing:
      Summit + Glacier (N): 20m03s
        Session 1: 20m03s
          2027-05-23T06:00:00Z to 2027-05-23T06:20:03Z  20m03s

    Battery used:
      Glacier (N): 22m03s
      Moraine (N): 0m00s

    """
}

test "after a lost request, the next comes at its usual time" with scenarios {
  day = days.Conditions { summit: Site { radio_down: [during("06:19:30", "06:20:30")] } }
  result = run_day(days.Plan { summit_poll_minutes: 5 }, day)
  expect result.exit_code == 0 and result.stderr == ""
  expect result.stdout == """
    Needed: 20 min of at least 5 shared satellites with 1 station.
    Arrival 2027-05-23T06:00:00Z, turnaround 2027-05-23T07:00:00Z.
    The climbers are asked for a summary every 5 min.

    05:50:00  Glacier (N): told to be recording by 06:00:00
    06:05:00  Glacier 0m00s, summit reported to 06:00:00
    06:10:00  Glacier 5m00s, summit reported to 06:05:00
    06:15:00  Glacier 10m00s, summit reported to 06:10:00
    06:20:00  Glacier 15m00s, summit reported to 06:15:00
    06:25:00  Glacier 15m00s, summit reported to 06:15:00
    06:25:02  TO THE CLIMBERS: enough is safely recorded. You can leave.
    06:25:02  Glacier (N): told to switch off
    06:25:04  Climbers: confirmed, and on their way down

    Success: 1 direction (N), with 1 needed.

    Worth processing:
      Summit + Glacier (N): 25m03s
        2027-05-23T06:00:00Z to 2027-05-23T06:25:03Z  25m03s

    Battery used:
      Glacier (N): 27m03s
      Moraine (N): 0m00s

    """
}

test "between the climbers' summaries, a snowed-in station is still replaced" with scenarios {
  var day = at_stations([("Glacier", Site { sky_blocked: [during("06:00", "07:00")] })])
  day.climbers = Climbers { arrival: at("06:03"), known_at: at("05:52") }
  result = run_day(days.Plan { summit_poll_minutes: 10 }, day)
  expect result.exit_code == 0 and result.stderr == ""
  expect result.stdout == """
    Needed: 20 min of at least 5 shared satellites with 1 station.
    Arrival 2027-05-23T06:00:00Z, turnaround 2027-05-23T07:00:00Z.
    The climbers are asked for a summary every 10 min.

    05:50:00  Glacier (N): told to be recording by 06:00:00
    06:00:02  Climbers: their arrival is now 2027-05-23T06:03:00Z
    06:00:02  Glacier (N): told to be recording by 06:03:00
    06:06:04  Glacier (N): shares too few satellites with the summit
    06:06:04  Moraine (N): reserve told to switch on now
    06:08:00  Glacier 0m00s, Moraine 0m00s, summit reported to 06:00:00
    06:13:00  Glacier 0m00s, Moraine 1m55s, summit reported to 06:10:00
    06:18:00  Glacier 0m00s, Moraine 1m55s, summit reported to 06:10:00
    06:23:00  Glacier 0m00s, Moraine 11m55s, summit reported to 06:20:00
    06:28:00  Glacier 0m00s, Moraine 11m55s, summit reported to 06:20:00
    06:30:02  TO THE CLIMBERS: enough is safely recorded. You can leave.
    06:30:02  Glacier (N): told to switch off
    06:30:02  Moraine (N): told to switch off
    06:30:04  Climbers: confirmed, and on their way down

    Success: 1 direction (N), with 1 needed.

    Worth processing:
      Summit + Moraine (N): 21m58s
        2027-05-23T06:08:05Z to 2027-05-23T06:30:03Z  21m58s

    Battery used:
      Glacier (N): 31m06s
      Moraine (N): 23m58s

    """
}

test "a dead receiver is heard of at the climbers' next summary" with scenarios {
  day = days.Conditions { summit: Site { fails_at: at("06:07:30") } }
  result = run_day(days.Plan { summit_poll_minutes: 15 }, day)
  expect result.exit_code == 1 and result.stderr == ""
  expect result.stdout == """
    Needed: 20 min of at least 5 shared satellites with 1 station.
    Arrival 2027-05-23T06:00:00Z, turnaround 2027-05-23T07:00:00Z.
    The climbers are asked for a summary every 15 min.

    05:50:00  Glacier (N): told to be recording by 06:00:00
    06:05:00  Glacier 0m00s, summit reported to 05:50:00
    06:10:00  Glacier 5m00s, summit reported to 06:05:00
    06:15:00  Glacier 5m00s, summit reported to 06:05:00
    06:20:00  Glacier 5m00s, summit reported to 06:05:00
    06:20:02  TO THE CLIMBERS: your receiver has given out. Come down now.
    06:20:02  Glacier (N): told to switch off
    06:20:04  Climbers: confirmed, and on their way down

    Not enough: 0 directions, with 1 needed.

    Short of 20 min:
      Summit + Glacier (N): 7m00s
        2027-05-23T06:00:00Z to 2027-05-23T06:07:00Z  7m00s

    Battery used:
      Glacier (N): 22m03s
      Moraine (N): 0m00s

    """
}

test "a day with only one regular request can still succeed, at the turnaround" with scenarios {
  result = run_day(days.Plan { turnaround: at("06:50"), summit_poll_minutes: 60 })
  expect result.exit_code == 0 and result.stderr == ""
  expect result.stdout == """
    Needed: 20 min of at least 5 shared satellites with 1 station.
    Arrival 2027-05-23T06:00:00Z, turnaround 2027-05-23T06:50:00Z.
    The climbers are asked for a summary every 60 min.

    05:50:00  Glacier (N): told to be recording by 06:00:00
    06:05:00  Glacier 0m00s, summit reported to 05:50:00
    06:10:00  Glacier 0m00s, summit reported to 05:50:00
    06:15:00  Glacier 0m00s, summit reported to 05:50:00
    06:20:00  Glacier 0m00s, summit reported to 05:50:00
    06:25:00  Glacier 0m00s, summit reported to 05:50:00
    06:30:00  Glacier 0m00s, summit reported to 05:50:00
    06:35:00  Glacier 0m00s, summit reported to 05:50:00
    06:40:00  Glacier 0m00s, summit reported to 05:50:00
    06:45:00  Glacier 0m00s, summit reported to 05:50:00
    06:50:00  TO THE CLIMBERS: it's turnaround time. Come down now.
    06:50:00  Glacier (N): told to switch off
    06:50:02  Climbers: confirmed, and on their way down

    Success: 1 direction (N), with 1 needed.

    Worth processing:
      Summit + Glacier (N): 50m00s
        2027-05-23T06:00:00Z to 2027-05-23T06:50:00Z  50m00s

    Battery used:
      Glacier (N): 52m00s
      Moraine (N): 0m00s

    """
}

test "a summit_poll_minutes that's out of range is bad input" with scenarios {
  expect run_day(days.Plan { summit_poll_minutes: each(0, 61) }) == CommandResult {
    exit_code: 2,
    stderr: "summit: plan: \"summit_poll_minutes\": must be 1 to 60\n",
  }
}

test "a shower doesn't switch off a reserve that has nearly finished" with scenarios {
  var plan = days.Plan { ..example_plan(), turnaround: at("06:45") }
  plan.stations.push(tarn)
  day = at_stations([
    ("High Pass", Site { fails_at: at("05:30") }),
    ("Lake", Site { sky_blocked: [during("06:18", "06:21")] }),
    ("Tarn", Site { sky_blocked: [during("06:40", "06:44")] }),
  ])
  result = run_day(plan, day)
  expect result.exit_code == 0 and result.stderr == ""
  expect result.stdout == """
    Needed: 20 min of at least 5 shared satellites with 3 stations in different directions.
    Arrival 2027-05-23T06:00:00Z, turnaround 2027-05-23T06:45:00Z.

    05:30:00  Glacier (N): told to be recording by 06:00:00
    05:30:00  Monastery (SW): told to be recording by 06:00:00
    05:30:00  High Pass (E): told to be recording by 06:00:00
    05:35:00  High Pass (E): has gone silent
    05:35:00  Lake (SE): reserve told to be recording by 06:00:00
    06:05:00  Glacier 4m00s, Monastery 4m00s, High Pass 0m00s, Lake 4m00s, summit reported to 06:04:00
    06:10:00  Glacier 9m00s, Monastery 9m00s, High Pass 0m00s, Lake 9m00s, summit reported to 06:09:00
    06:15:00  Glacier 14m00s, Monastery 14m00s, High Pass 0m00s, Lake 14m00s, summit reported to 06:14:00
    06:20:00  Glacier 19m00s, Monastery 19m00s, High Pass 0m00s, Lake 18m00s, summit reported to 06:19:00
    06:20:02  Glacier (N): told to switch off
    06:20:02  Monastery (SW): told to switch off
    06:21:02  Lake (SE): shares too few satellites with the summit
    06:21:02  Tarn (W): reserve told to switch on now
    06:23:02  TO THE CLIMBERS: enough is safely recorded. You can leave.
    06:23:02  High Pass (E): told to switch off
    06:23:02  Lake (SE): told to switch off
    06:23:02  Tarn (W): told to switch off
    06:23:04  Climbers: confirmed, and on their way down
    06:38:02  High Pass (E): never confirmed that it's off, and may hold more data

    Success: 3 directions (N, SE, SW), with 3 needed.

    Worth processing:
      Summit + Glacier (N): 20m03s
        2027-05-23T06:00:00Z to 2027-05-23T06:20:03Z  20m03s
      Summit + Monastery (SW): 20m03s
        2027-05-23T06:00:00Z to 2027-05-23T06:20:03Z  20m03s
      Summit + Lake (SE): 20m03s
        2027-05-23T06:00:00Z to 2027-05-23T06:18:00Z  18m00s
        2027-05-23T06:21:00Z to 2027-05-23T06:23:03Z  2m03s

    Battery used:
      Glacier (N): 25m03s
      Monastery (SW): 23m03s
      High Pass (E): 0m00s
      Moraine (N): 0m00s
      Lake (SE): 27m03s
      Tarn (W): 2m00s

    """
}

test "a snowed-in reserve is switched off once it's overtaken, and stays off" with scenarios {
  day = at_stations([
    ("Glacier", Site { fails_at: at("05:00") }),
    ("Lake", Site { sky_blocked: [during("06:06", "07:00")] }),
    ("Tarn", Site { fails_at: at("06:19") }),
  ])
  result = run_day(days.Plan { stations: [glacier, lake, tarn, reserve("Meadow", "S")] }, day)
  expect result.exit_code == 0 and result.stderr == ""
  expect result.stdout == """
    Needed: 20 min of at least 5 shared satellites with 1 station.
    Arrival 2027-05-23T06:00:00Z, turnaround 2027-05-23T07:00:00Z.

    05:50:00  Glacier (N): told to be recording by 06:00:00
    05:55:00  Glacier (N): has gone silent
    05:55:00  Lake (SE): reserve told to be recording by 06:00:00
    06:05:00  Glacier 0m00s, Lake 4m00s, summit reported to 06:04:00
    06:09:02  Lake (SE): shares too few satellites with the summit
    06:09:02  Tarn (W): reserve told to switch on now
    06:10:00  Glacier 0m00s, Lake 6m00s, Tarn 0m00s, summit reported to 06:09:00
    06:15:00  Glacier 0m00s, Lake 6m00s, Tarn 2m57s, summit reported to 06:14:00
    06:18:02  Lake (SE): told to switch off
    06:20:00  Glacier 0m00s, Lake 6m00s, Tarn 6m57s, summit reported to 06:19:00
    06:23:44  Tarn (W): has gone silent
    06:23:44  Meadow (S): reserve told to switch on now
    06:25:00  Glacier 0m00s, Lake 6m00s, Tarn 6m57s, Meadow 0m00s, summit reported to 06:24:00
    06:30:00  Glacier 0m00s, Lake 6m00s, Tarn 6m57s, Meadow 3m15s, summit reported to 06:29:00
    06:35:00  Glacier 0m00s, Lake 6m00s, Tarn 6m57s, Meadow 8m15s, summit reported to 06:34:00
    06:40:00  Glacier 0m00s, Lake 6m00s, Tarn 6m57s, Meadow 13m15s, summit reported to 06:39:00
    06:45:00  Glacier 0m00s, Lake 6m00s, Tarn 6m57s, Meadow 18m15s, summit reported to 06:44:00
    06:46:06  TO THE CLIMBERS: enough is safely recorded. You can leave.
    06:46:06  Glacier (N): told to switch off
    06:46:06  Tarn (W): told to switch off
    06:46:06  Meadow (S): told to switch off
    06:46:08  Climbers: confirmed, and on their way down
    07:01:06  Glacier (N): never confirmed that it's off, and may hold more data
    07:01:06  Tarn (W): never confirmed that it's off, and may hold more data

    Success: 1 direction (S), with 1 needed.

    Worth processing:
      Summit + Meadow (S): 20m22s
        2027-05-23T06:25:45Z to 2027-05-23T06:46:07Z  20m22s

    Short of 20 min:
      Summit + Lake (SE): 6m00s
        2027-05-23T06:00:00Z to 2027-05-23T06:06:00Z  6m00s
      Summit + Tarn (W): 6m57s
        2027-05-23T06:11:03Z to 2027-05-23T06:18:00Z  6m57s

    Battery used:
      Glacier (N): 0m00s
      Lake (SE): 20m03s
      Tarn (W): 9m57s
      Meadow (S): 22m22s

    """
}

test "the warning doesn't deny that a reserve is being woken" with scenarios {
  day = at_stations([
    ("Monastery", Site { fails_at: at("05:00") }),
    ("High Pass", Site { fails_at: at("05:00") }),
  ])
  result = run_day(days.Plan { ..example_plan(), turnaround: at("06:25") }, day)
  expect result.exit_code == 1 and result.stderr == ""
  expect result.stdout == """
    Needed: 20 min of at least 5 shared satellites with 3 stations in different directions.
    Arrival 2027-05-23T06:00:00Z, turnaround 2027-05-23T06:25:00Z.

    05:30:00  Glacier (N): told to be recording by 06:00:00
    05:30:00  Monastery (SW): told to be recording by 06:00:00
    05:30:00  High Pass (E): told to be recording by 06:00:00
    05:35:00  Monastery (SW): has gone silent
    05:35:00  High Pass (E): has gone silent
    05:35:00  WARNING: too few directions can be counted on, even with the reserves
    05:35:00  Lake (SE): reserve told to be recording by 06:00:00
    06:05:00  Glacier 4m00s, Monastery 0m00s, High Pass 0m00s, Lake 4m00s, summit reported to 06:04:00
    06:10:00  Glacier 9m00s, Monastery 0m00s, High Pass 0m00s, Lake 9m00s, summit reported to 06:09:00
    06:15:00  Glacier 14m00s, Monastery 0m00s, High Pass 0m00s, Lake 14m00s, summit reported to 06:14:00
    06:20:00  Glacier 19m00s, Monastery 0m00s, High Pass 0m00s, Lake 19m00s, summit reported to 06:19:00
    06:20:02  Glacier (N): told to switch off
    06:20:02  Lake (SE): told to switch off
    06:25:00  TO THE CLIMBERS: it's turnaround time. Come down now.
    06:25:00  Monastery (SW): told to switch off
    06:25:00  High Pass (E): told to switch off
    06:25:02  Climbers: confirmed, and on their way down
    06:40:00  Monastery (SW): never confirmed that it's off, and may hold more data
    06:40:00  High Pass (E): never confirmed that it's off, and may hold more data

    Not enough: 2 directions (N, SE), with 3 needed.

    Worth processing:
      Summit + Glacier (N): 20m03s
        2027-05-23T06:00:00Z to 2027-05-23T06:20:03Z  20m03s
      Summit + Lake (SE): 20m03s
        2027-05-23T06:00:00Z to 2027-05-23T06:20:03Z  20m03s

    Battery used:
      Glacier (N): 25m03s
      Monastery (SW): 0m00s
      High Pass (E): 0m00s
      Moraine (N): 0m00s
      Lake (SE): 24m03s

    """
}

test "whichever stations are dead, there's a warning just if too few directions are left" (
  are_dead: [Bool; 5],
) with scenarios {
  set_time_limit(120s)
  plan = days.Plan { ..example_plan(), turnaround: at("06:25") }
  var dead = List<(Text, Site)>(), left = Set<Text>()
  for i, station in plan.stations {
    if are_dead[i] {
      dead.push((station.name, Site { fails_at: at("05:00") }))
    } else {
      left.add(station.direction)
    }
  }

  news = run_day(plan, at_stations(dead)).stdout
  warnings = news.lines().filter_map(line => line.cut_text("WARNING: ").1)
  if left.size >= plan.need.stations {
    expect warnings.is_empty()
  } else {
    expect warnings == ["too few directions can be counted on, even with the reserves"]
  }
}

// Its silence wakes a reserve, its return stops that, and then it fails.
const comes_back_and_fails = Site { radio_down: [during("06:00", "06:08")], fails_at: at("06:12") }

test "a silent reserve that missed its order to stop is ordered on again" with scenarios {
  var plan = days.Plan { ..example_plan(), turnaround: at("06:45") }
  plan.need.session_minutes = 20
  day = at_stations([
    ("High Pass", comes_back_and_fails),
    ("Lake", Site { radio_down: [during("06:07", "06:25")] }),
  ])
  result = run_day(plan, day)
  expect result.exit_code == 0 and result.stderr == ""
  expect result.stdout == """
    Needed: 20 min of at least 5 shared satellites with 3 stations in different directions.
    Sessions: at least 20 min, with gaps of at most 0 s.
    Arrival 2027-05-23T06:00:00Z, turnaround 2027-05-23T06:45:00Z.

    05:30:00  Glacier (N): told to be recording by 06:00:00
    05:30:00  Monastery (SW): told to be recording by 06:00:00
    05:30:00  High Pass (E): told to be recording by 06:00:00
    06:04:42  High Pass (E): has gone silent
    06:04:42  Lake (SE): reserve told to switch on now
    06:05:00  Glacier 0m00s (latest piece 4m00s), Monastery 0m00s (latest piece 4m00s), High Pass 0m00s, Lake 0m00s, summit reported to 06:04:00
    06:08:02  High Pass (E): can be counted on again
    06:08:02  Lake (SE): told to switch off
    06:10:00  Glacier 0m00s (latest piece 9m00s), Monastery 0m00s (latest piece 9m00s), High Pass 0m00s (latest piece 9m00s), summit reported to 06:09:00
    06:15:00  Glacier 0m00s (latest piece 14m00s), Monastery 0m00s (latest piece 14m00s), High Pass 0m00s (latest piece 11m00s), summit reported to 06:14:00
    06:16:42  High Pass (E): has gone silent
    06:16:42  WARNING: too few directions can be counted on, even with the reserves
    06:16:42  Lake (SE): reserve told to switch on now
    06:16:43  Lake (SE): has gone silent
    06:20:00  Glacier 0m00s (latest piece 19m00s), Monastery 0m00s (latest piece 19m00s), High Pass 0m00s (latest piece 11m00s), Lake 0m00s, summit reported to 06:19:00
    06:20:02  Glacier (N): told to switch off
    06:20:02  Monastery (SW): told to switch off
    06:25:00  Glacier 20m03s, Monastery 20m03s, High Pass 0m00s (latest piece 11m00s), Lake 0m00s, summit reported to 06:24:00
    06:25:04  Lake (SE): can be counted on again
    06:29:04  TO THE CLIMBERS: enough is safely recorded. You can leave.
    06:29:04  High Pass (E): told to switch off
    06:29:04  Lake (SE): told to switch off
    06:29:06  Climbers: confirmed, and on their way down
    06:44:04  High Pass (E): never confirmed that it's off, and may hold more data

    Success: 3 directions (N, SE, SW), with 3 needed.

    Worth processing:
      Summit + Glacier (N): 20m03s
        Session 1: 20m03s
          2027-05-23T06:00:00Z to 2027-05-23T06:20:03Z  20m03s
      Summit + Monastery (SW): 20m03s
        Session 1: 20m03s
          2027-05-23T06:00:00Z to 2027-05-23T06:20:03Z  20m03s
      Summit + Lake (SE): 20m22s
        Session 1: 20m22s
          2027-05-23T06:08:43Z to 2027-05-23T06:29:05Z  20m22s

    Scraps, too short to process:
      Summit + High Pass (E): 11m00s in 1 piece

    Battery used:
      Glacier (N): 25m03s
      Monastery (SW): 23m03s
      High Pass (E): 20m00s
      Moraine (N): 0m00s
      Lake (SE): 24m22s

    """
}

test "a silent reserve isn't ordered on again if a sound one can be woken" with scenarios {
  day = at_stations([
    ("Glacier", comes_back_and_fails),
    ("Lake", Site { radio_down: [during("06:07", "06:25")] }),
  ])
  result = run_day(days.Plan { stations: [glacier, lake, tarn] }, day)
  expect result.exit_code == 0 and result.stderr == ""
  expect result.stdout == """
    Needed: 20 min of at least 5 shared satellites with 1 station.
    Arrival 2027-05-23T06:00:00Z, turnaround 2027-05-23T07:00:00Z.

    05:50:00  Glacier (N): told to be recording by 06:00:00
    06:04:42  Glacier (N): has gone silent
    06:04:42  Lake (SE): reserve told to switch on now
    06:05:00  Glacier 0m00s, Lake 0m00s, summit reported to 06:04:00
    06:08:02  Glacier (N): can be counted on again
    06:08:02  Lake (SE): told to switch off
    06:10:00  Glacier 9m00s, summit reported to 06:09:00
    06:15:00  Glacier 11m00s, summit reported to 06:14:00
    06:16:42  Glacier (N): has gone silent
    06:16:42  Tarn (W): reserve told to switch on now
    06:20:00  Glacier 11m00s, Tarn 0m17s, summit reported to 06:19:00
    06:25:00  Glacier 11m00s, Tarn 5m17s, summit reported to 06:24:00
    06:30:00  Glacier 11m00s, Lake 18m20s, Tarn 10m17s, summit reported to 06:29:00
    06:35:00  Glacier 11m00s, Lake 18m20s, Tarn 15m17s, summit reported to 06:34:00
    06:39:04  TO THE CLIMBERS: enough is safely recorded. You can leave.
    06:39:04  Glacier (N): told to switch off
    06:39:04  Tarn (W): told to switch off
    06:39:06  Climbers: confirmed, and on their way down
    06:54:04  Glacier (N): never confirmed that it's off, and may hold more data

    Success: 1 direction (W), with 1 needed.

    Worth processing:
      Summit + Tarn (W): 20m22s
        2027-05-23T06:18:43Z to 2027-05-23T06:39:05Z  20m22s

    Short of 20 min:
      Summit + Glacier (N): 11m00s
        2027-05-23T06:00:00Z to 2027-05-23T06:11:00Z  11m00s
      Summit + Lake (SE): 18m20s
        2027-05-23T06:06:43Z to 2027-05-23T06:25:03Z  18m20s

    Battery used:
      Glacier (N): 14m00s
      Lake (SE): 20m20s
      Tarn (W): 22m22s

    """
}

test "a silent reserve that's ordered on again is left on until it answers" with scenarios {
  day = at_stations([
    ("Glacier", Site { radio_down: [during("06:00", "06:08"), during("06:09", "06:16")] }),
    ("Lake", Site { radio_down: [during("06:07", "06:18")] }),
  ])
  result = run_day(days.Plan { stations: [glacier, lake] }, day)
  expect result.exit_code == 0 and result.stderr == ""
  expect result.stdout == """
    Needed: 20 min of at least 5 shared satellites with 1 station.
    Arrival 2027-05-23T06:00:00Z, turnaround 2027-05-23T07:00:00Z.

    05:50:00  Glacier (N): told to be recording by 06:00:00
    06:04:42  Glacier (N): has gone silent
    06:04:42  Lake (SE): reserve told to switch on now
    06:05:00  Glacier 0m00s, Lake 0m00s, summit reported to 06:04:00
    06:08:02  Glacier (N): can be counted on again
    06:08:02  Lake (SE): told to switch off
    06:10:00  Glacier 8m00s, summit reported to 06:09:00
    06:13:42  Glacier (N): has gone silent
    06:13:42  WARNING: too few directions can be counted on, even with the reserves
    06:13:42  Lake (SE): reserve told to switch on now
    06:13:43  Lake (SE): has gone silent
    06:15:00  Glacier 8m00s, Lake 0m00s, summit reported to 06:14:00
    06:16:02  Glacier (N): can be counted on again
    06:18:04  Lake (SE): can be counted on again
    06:18:04  Lake (SE): told to switch off
    06:20:00  Glacier 19m00s, Lake 11m22s, summit reported to 06:19:00
    06:20:02  TO THE CLIMBERS: enough is safely recorded. You can leave.
    06:20:02  Glacier (N): told to switch off
    06:20:04  Climbers: confirmed, and on their way down

    Success: 1 direction (N), with 1 needed.

    Worth processing:
      Summit + Glacier (N): 20m03s
        2027-05-23T06:00:00Z to 2027-05-23T06:20:03Z  20m03s

    Short of 20 min:
      Summit + Lake (SE): 11m22s
        2027-05-23T06:06:43Z to 2027-05-23T06:18:05Z  11m22s

    Battery used:
      Glacier (N): 22m03s
      Lake (SE): 13m22s

    """
}
