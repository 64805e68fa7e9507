import cli
import io
import queue
import system
import tasks
import ./air
import ./conditions { Conditions }
import ./goal
import ./plans { Plan }
import ./report
import ./survey

// Coordinates satellite observations at a summit and at simulated base stations.
data Options {
  plan: cli.File,          // the stations, the times and what's needed, as JSON
  conditions: cli.File?,   // the failures and weak links to simulate, as JSON
  speed: air.Speed = 600,  // simulated seconds in each real second
  seed: Int = 1,           // decides which radio messages are lost or late
}

Options is cli.Cli { plan as "PLAN", conditions as "CONDITIONS" }

// The ways that a run can fail. Each one holds the message for the user.
type Failure = bad_input(Text) | lost_output(Text)

fn load<T: Owned>(file: cli.File, read: fn([u8]) -> T fails plans.Invalid) -> T {
  source = io.read(file.path()) catch e { fail Failure.bad_input(e.unquoted()) }
  read(source) catch e { fail Failure.bad_input("{file.setting()}: {e.message}") }
}

fn print(text: Str) {
  io.write_stdout(text) catch e { fail Failure.lost_output("the output is incomplete: {e}") }
}

// The news is printed by a task of its own, so a slow reader can't delay a call to the climbers.
fn survey_aloud(plan: Plan, mountain: Conditions, options: Options) -> survey.Outcome {
  (outcome, _) = queue.Queue<Text>.new(Size.largest()).with_handle(
    lines => tasks.all(
      () => {
        finished = survey.run(plan, mountain, options.seed, options.speed, (now, event) => {
          if not queue.try_put(lines, report.news(plan, now, event)) {
            panic("the queue has no limit")
          }
        })

        queue.close(lines)
        finished
      },
      () => {
        print(report.heading(plan))
        while queue.pop(lines) is :ok(line) { print(line) }
      },
    )
  )

  outcome
}

fn run(options: Options) -> u8 {
  plan = load(options.plan, source => plans.read(source))
  mountain = if options.conditions is some(file) {
    load(file, source => conditions.read(source, plan))
  } else {
    conditions.ideal(plan)
  }

  outcome = survey_aloud(plan, mountain, options)
  print(report.results(plan, outcome.ledger) + report.batteries(plan, outcome.stations))
  if goal.is_met(plan, outcome.ledger) { 0 } else { 1 }
}

fn report_error(exit_code: u8, message: Str) -> u8 {
  io.report(exit_code, "summit: {system.unquoted_line(message)}")
}

fn main() -> u8 {
  options = cli.read<Options>("summit") catch e { return cli.report(e) }
  run(options) catch failure {
    match failure {
      :bad_input(message) => report_error(2, message)
      :lost_output(message) => report_error(3, message)
    }
  }
}
