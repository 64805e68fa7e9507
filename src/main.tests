// Exit codes, bad input, signals and lost output, with the real main on a simulated machine. The
// tests in transcripts/ check all that it prints on whole days.
import json
import unix
import server/scenarios { CommandResult, HostProcess, run_command, start_command, wait, write_file }
import ./transcripts/days {
  Need, Site, at, at_stations, during, example_plan, glacier, lake, run_day, unanswered_day,
  with_files,
}

fn with_tool(scene: fn()) { with_files(example_plan(), days.Conditions {}, scene) }

const leave_line = "06:20:02  TO THE CLIMBERS: enough is safely recorded. You can leave.\n"
const lost_line = "summit: the output is incomplete: \"standard output\": it's closed\n"

test "a good day ends with 0 and the spans to process" with scenarios {
  with_tool(() => {
    result = run_command("plan")
    expect result.exit_code == 0 and result.stderr == ""
    expect result.stdout.contains("06:20:02  TO THE CLIMBERS: enough is safely recorded.")
    expect result.stdout.contains(
      "  Summit + Glacier (N): 20m03s\n    2027-05-23T06:00:00Z to 2027-05-23T06:20:03Z  20m03s\n"
    )
  })
}

test "a day without enough ends with 1, after the turnaround" with scenarios {
  clouds = days.Conditions { summit: Site { sky_blocked: [during("06:10", "08:00")] } }
  with_files(example_plan(), clouds, () => {
    result = run_command("plan day")
    expect result.exit_code == 1 and result.stderr == ""
    expect result.stdout.contains("07:15:00  TO THE CLIMBERS: it's turnaround time.")
    expect result.stdout.contains("Short of 20 min:\n  Summit + Glacier (N): 10m00s\n")
  })
}

test "bad input ends with 2" with scenarios {
  with_files(example_plan(), at_stations([("Col", Site {})]), () => {
    expect run_command("x")
      == CommandResult { exit_code: 2, stderr: "summit: x: no such file or folder\n" }
    write_file("early", json.encode(days.Plan { ..example_plan(), start: at("06:30") }))
    expect run_command("early")
      == CommandResult { exit_code: 2, stderr: "summit: early: the arrival is before the start\n" }
    expect run_command("plan day")
      == CommandResult { exit_code: 2, stderr: "summit: day: the plan has no station named Col\n" }
    expect run_command("plan --speed 0").exit_code == 2
    expect run_command("").exit_code == 2
  })
}

test "a turnaround that leaves too little time is bad input" with scenarios {
  expect run_day(days.Plan { turnaround: at("06:19"), stations: [glacier, lake] })
    == CommandResult {
      exit_code: 2,
      stderr: "summit: plan: 20 min won't fit between the arrival and the turnaround\n",
    }
}

test "conditions for a station that the plan doesn't have are bad input" with scenarios {
  expect run_day(days.Plan { stations: [glacier, lake] }, at_stations([("Tarn", Site {})]))
    == CommandResult { exit_code: 2, stderr: "summit: day: the plan has no station named Tarn\n" }
}

test "a session that's longer than the minutes, or a gap alone, is bad input" with scenarios {
  (need, message) = each(
    (Need { session_minutes: 21 }, "can't have more session_minutes than minutes"),
    (Need { gap_seconds: 5 }, "can't have gap_seconds without session_minutes"),
  )
  expect run_day(days.Plan { need })
    == CommandResult { exit_code: 2, stderr: "summit: plan: \"need\": {message}\n" }
}

test "a summit_poll_minutes that's out of range is bad input" with scenarios {
  expect run_day(days.Plan { summit_poll_minutes: each(0, 61) }) == CommandResult {
    exit_code: 2,
    stderr: "summit: plan: \"summit_poll_minutes\": must be 1 to 60\n",
  }
}

test "an interrupted survey still lists what it has" with scenarios {
  with_tool(() => {
    process = start_command("plan --speed 60")
    wait(40500ms)
    expect process.stdout().contains("06:10:00  Glacier 9m00s")
    process.signal(:int)
    expect process.wait_for_exit(1s) == 130
    expect process.stdout().contains("Interrupted.")
    expect process.stdout().contains("Summit + Glacier (N): 10m00s")
  })
}

test "a hang-up changes nothing while the output goes to a file" with scenarios {
  with_tool(() => {
    process = start_command("plan --speed 60")
    wait(40500ms)
    process.signal(:hup)
    expect process.wait_for_exit(1m) == 0 and process.stderr() == ""
    expect process.stdout().contains(leave_line)
    expect process.stdout() == run_command("plan").stdout
  })
}

test "Ctrl-C and a request to terminate still end a survey after a hang-up" with scenarios {
  with_tool(() => {
    (request, exit_code) = each((unix.SignalKind.int, 130), (unix.SignalKind.term, 143))
    process = start_command("plan --speed 60")
    wait(10s)
    process.signal(:hup)
    wait(30500ms)
    process.signal(request)
    expect process.wait_for_exit(1s) == exit_code and process.stdout().contains("Interrupted.")
    expect process.stdout().contains("Summit + Glacier (N): 10m00s")
  })
}

test "a signal still ends a survey whose output is lost" with scenarios {
  with_tool(() => {
    process = start_command("plan --speed 60")
    process.close_output()
    wait(10s)
    process.signal(:int)
    expect process.wait_for_exit(1s) == 130 and process.stderr() == lost_line
  })
}

test "with its output lost, the survey still calls the climbers, and ends with 3" with scenarios {
  with_tool(() => {
    process = start_command("plan")
    process.close_output()
    expect process.wait_for_exit(1m) == 3
    expect process.stderr() == leave_line + lost_line
  })
}

type Day = good | deaf | unanswered

fn Day.conditions(self) -> days.Conditions {
  match self {
    :good => days.Conditions {}
    :deaf => days.Conditions { summit: Site { loss_percent: 100 } }
    :unanswered => unanswered_day
  }
}

fn calls_in(text: Str) -> Text {
  text.lines().filter(line => line.contains("TO THE CLIMBERS")).map(line => "{line}\n").join("")
}

// Runs the day twice, side by side, and lets `disturb` act on the second run before each of its
// minutes. That returns whether it closed the output.
fn check_calls_despite(day: Day, disturb: fn(HostProcess, Int) -> Bool) {
  with_files(days.Plan { turnaround: at("06:32"), stations: [glacier] }, day.conditions(), () => {
    usual = start_command("plan day --speed 60")
    disturbed = start_command("plan day --speed 60")
    var is_lost = false
    wait(500ms)
    for minute in 0..60 {
      if disturb(disturbed, minute) { is_lost = true }
      wait(1s)
      expect calls_in(disturbed.stdout() + disturbed.stderr()) == calls_in(usual.stdout())
      expect disturbed.exit_code() == usual.exit_code().map(code => if is_lost { 3 } else { code })
    }

    if is_lost {
      expect disturbed.stderr() == calls_in(disturbed.stderr()) + lost_line
    } else {
      expect disturbed.stdout() == usual.stdout() and disturbed.stderr() == ""
    }
  })
}

// No survey ends within 30 minutes of the start.
type Minute = Int where 0 <= it <= 29

test "whenever the output is lost, each call is still shown once, as it's made" (
  day: Day,
  lost_at: Minute,
) with scenarios {
  set_time_limit(120s)
  check_calls_despite(day, (process, minute) => {
    if minute == lost_at { process.close_output() }
    minute == lost_at
  })
}

// The turnaround is 42 minutes after the start, and the last call 15 minutes after that.
type Elapsed = Int where 0 <= it <= 57

test "whenever the terminal is closed, the calls are made on time and the survey ends as usual" (
  day: Day,
  closed_at: Elapsed,
  loses_output: Bool,
) with scenarios {
  set_time_limit(120s)
  check_calls_despite(day, (process, minute) => {
    if process.exit_code() is not none { return false }
    closes_output = loses_output and minute == closed_at
    if closes_output { process.close_output() }

    // A terminal may hang up more than once.
    if minute >= closed_at { process.signal(:hup) }
    closes_output
  })
}
