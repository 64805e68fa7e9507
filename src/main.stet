import cli
import io
import queue
import sockets
import system
import tasks
import ./air
import ./conditions { Conditions }
import ./coordinator { Event }
import ./goal
import ./plans { Plan }
import ./report
import ./spans { Second }
import ./survey

// Coordinates satellite observations at a summit and at simulated base stations.
data Options {
  plan: cli.File,          // the stations, the times and what's needed, as JSON
  conditions: cli.File?,   // the failures and weak links to simulate, as JSON
  speed: air.Speed = 600,  // simulated seconds in each real second
  seed: Int = 1,           // decides which radio messages are lost or late
}

Options is cli.Cli { plan as "PLAN", conditions as "CONDITIONS" }

// The ways that a run can fail. Each one holds the message for the user.
type Failure = bad_input(Text) | lost_output(Text)

fn load<T: Owned>(file: cli.File, read: fn([u8]) -> T fails plans.Invalid) -> T {
  source = io.read(file.path()) catch e { fail Failure.bad_input(e.unquoted()) }
  read(source) catch e { fail Failure.bad_input("{file.setting()}: {e.message}") }
}

fn print(text: Str) {
  io.write_stdout(text) catch e { fail Failure.lost_output("the output is incomplete: {e}") }
}

// The news is printed by a task of its own, so neither a slow reader nor lost output can hold up a
// call to the climbers. Returns the first failure to print too, if there was one.
fn survey_aloud(plan: Plan, mountain: Conditions, options: Options) -> (survey.Outcome, Failure?) {
  queue.Queue<(Second, Event)>.new(Size.largest()).with_handle(
    news => tasks.all(
      () => {
        finished = survey.run(plan, mountain, options.seed, options.speed, (now, event) => {
          is_queued = queue.try_put(news, (now, event))
          if not is_queued { panic("the queue has no limit") }
        })

        queue.close(news)
        finished
      },
      // An interruption ends the survey, and this goes on until the last of the news is out.
      () => tasks.uncanceled(forever, () => {
        var lost: Failure? = none
        print(report.heading(plan)) catch failure { lost = failure }
        while queue.pop(news) is :ok((now, event)) {
          print_news(plan, now, event) catch failure { lost = lost else failure }
        }

        lost
      }),
    )
  )
}

// A call to the climbers that can't be printed goes to standard error.
fn print_news(plan: Plan, now: Second, event: Event) {
  line = report.news(plan, now, event)
  print(line) catch failure {
    if event is :called(_) { io.print_error(line.trim_end()) }
    fail failure
  }
}

fn run(options: Options) -> u8 {
  plan = load(options.plan, source => plans.read(source))
  mountain = if options.conditions is some(file) {
    load(file, source => conditions.read(source, plan))
  } else {
    conditions.ideal(plan)
  }

  (outcome, lost) = survey_aloud(plan, mountain, options)
  remark = if tasks.is_canceled() { "\nInterrupted. This is what had been gathered.\n" } else { "" }
  ending = report.results(plan, outcome.ledger) + report.batteries(plan, outcome.stations)
  as_cleanup(() => print(remark + ending))
  if lost is some(failure) { fail failure }
  if goal.is_met(plan, outcome.ledger) { 0 } else { 1 }
}

fn report_failure(failure: Failure) -> u8 {
  match failure {
    :bad_input(message) => io.report(2, "summit: {system.unquoted_line(message)}")
    :lost_output(message) => io.report(3, "summit: {system.unquoted_line(message)}")
  }
}

fn main() -> u8 {
  options = cli.read<Options>("summit") catch e { return cli.report(e) }

  // A closed terminal is an accident, and the climbers still have to be called.
  (exit_code, received) = sockets.ignore_signals([:hup], () => {
    sockets.until_signal([:int, :term], 5s, () => {
      run(options) catch failure { report_failure(failure) }
    })
  })

  if received is some(signal) { Signals.exit_with_signal(signal) }
  exit_code
}
