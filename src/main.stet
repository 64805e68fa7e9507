import cli
import io
import system
import ./plans
import ./report

// Coordinates satellite observations at a summit and at simulated base stations.
data Options { plan: cli.File }

Options is cli.Cli { plan as "PLAN" }

// The ways that a run can fail. Each one holds the message for the user.
type Failure = bad_input(Text) | lost_output(Text)

fn load<T: Owned>(file: cli.File, read: fn([u8]) -> T fails plans.Invalid) -> T {
  source = io.read(file.path()) catch e { fail Failure.bad_input(e.unquoted()) }
  read(source) catch e { fail Failure.bad_input("{file.setting()}: {e.message}") }
}

fn print(text: Str) {
  io.write_stdout(text) catch e { fail Failure.lost_output("the output is incomplete: {e}") }
}

fn run(options: Options) -> u8 {
  plan = load(options.plan, source => plans.read(source))
  print(report.heading(plan))
  0
}

fn report_error(exit_code: u8, message: Str) -> u8 {
  io.report(exit_code, "summit: {system.unquoted_line(message)}")
}

fn main() -> u8 {
  options = cli.read<Options>("summit") catch e { return cli.report(e) }
  run(options) catch failure {
    match failure {
      :bad_input(message) => report_error(2, message)
      :lost_output(message) => report_error(3, message)
    }
  }
}
