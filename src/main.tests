// These tests run the real main on a simulated machine.
import server/scenarios { CommandResult, run_command, write_file }
import ./samples { plan_json }

fn with_tool(scene: fn()) {
  scenarios.run(main, autostart: false, files: [("plan", plan_json)], scene)
}

test "the plan is read back" with scenarios {
  with_tool(() => {
    expect run_command("plan").stdout.starts_with(
      "Needed: 20 min of at least 5 shared satellites with 3 stations in different directions.\n"
    )
  })
}

test "bad input ends with 2" with scenarios {
  with_tool(() => {
    expect run_command("x")
      == CommandResult { exit_code: 2, stderr: "summit: x: no such file or folder\n" }
    write_file("early", plan_json.replace("05:30:00", "06:30:00"))
    expect run_command("early")
      == CommandResult { exit_code: 2, stderr: "summit: early: the arrival is before the start\n" }
    expect run_command("").exit_code == 2
  })
}
