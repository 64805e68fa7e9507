// These tests run the real main on a simulated machine.
import server/scenarios { CommandResult, run_command, start_command, wait, write_file }
import ./samples { plan_json }

fn with_tool(scene: fn()) {
  scenarios.run(main, autostart: false, files: [("plan", plan_json)], scene)
}

test "a good day ends with 0 and the spans to process" with scenarios {
  with_tool(() => {
    result = run_command("plan")
    expect result.exit_code == 0 and result.stderr == ""
    expect result.stdout.contains("06:20:02  TO THE CLIMBERS: enough is safely recorded.")
    expect result.stdout.contains(
      "  Summit + Glacier (N): 20m03s\n    2027-05-23T06:00:00Z to 2027-05-23T06:20:03Z  20m03s\n"
    )
  })
}

test "a day without enough ends with 1, after the turnaround" with scenarios {
  with_tool(() => {
    write_file("day", `{"summit": {"fails_at": "2027-05-23T06:10:30Z"}}`)
    result = run_command("plan day")
    expect result.exit_code == 1 and result.stderr == ""
    expect result.stdout.contains("07:15:00  TO THE CLIMBERS: it's turnaround time.")
    expect result.stdout.contains("Short of 20 min:\n  Summit + Glacier (N): 10m00s\n")
  })
}

test "bad input ends with 2" with scenarios {
  with_tool(() => {
    expect run_command("x")
      == CommandResult { exit_code: 2, stderr: "summit: x: no such file or folder\n" }
    write_file("early", plan_json.replace("05:30:00", "06:30:00"))
    expect run_command("early")
      == CommandResult { exit_code: 2, stderr: "summit: early: the arrival is before the start\n" }
    write_file("day", `{"stations": {"Col": {}}}`)
    expect run_command("plan day")
      == CommandResult { exit_code: 2, stderr: "summit: day: the plan has no station named Col\n" }
    expect run_command("plan --speed 0").exit_code == 2
    expect run_command("").exit_code == 2
  })
}

test "an interrupted survey still lists what it has" with scenarios {
  with_tool(() => {
    process = start_command("plan --speed 60")
    wait(40500ms)
    expect process.stdout().contains("06:10:00  Glacier 9m00s")
    process.signal(:int)
    expect process.wait_for_exit(1s) == 130
    expect process.stdout().contains("Interrupted.")
    expect process.stdout().contains("Summit + Glacier (N): 10m00s")
  })
}

test "output that can't be written ends the survey with 3" with scenarios {
  with_tool(() => {
    process = start_command("plan")
    process.close_output()
    expect process.wait_for_exit(1m) == 3
  })
}
