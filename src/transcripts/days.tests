// Plans and conditions as a user writes them, for the tests that run the real main on a simulated
// machine. These records are kept apart from the program's own, so that a change to either file's
// format fails the tests. A field that's none is left out of the file.
import json { Json }
import server/scenarios { CommandResult, run_command }
import ../main
import ../samples { plan_json }

// A time on the day of the survey, from one such as "06:32" or "06:32:10".
pub fn at(clock: Str) -> Text {
  if clock.count(":") == 1 { "2027-05-23T{clock}:00Z" } else { "2027-05-23T{clock}Z" }
}

pub data Station is Json {
  name: Text,
  direction: Text,
  battery_minutes: Int,
  warmup_minutes: Int? = none,
  reserve: Bool? = none,
}

pub const glacier = Station { name: "Glacier", direction: "N", battery_minutes: 90 }
pub const moraine = reserve("Moraine", "N")
pub const lake = reserve("Lake", "SE")
pub const tarn = reserve("Tarn", "W")

pub fn reserve(name: Str, direction: Str) -> Station {
  Station { name, direction, battery_minutes: 60, reserve: true }
}

pub data Need is Json {
  stations: Int = 1,
  minutes: Int = 20,
  satellites: Int = 5,
  session_minutes: Int? = none,
  gap_seconds: Int? = none,
}

// With the defaults, Glacier or its reserve has to get 20 minutes between 06:00 and 07:00.
pub data Plan is Json {
  start: Text = at("05:50"),
  arrival: Text = at("06:00"),
  turnaround: Text = at("07:00"),
  need: Need = Need {},
  stations: List<Station> = [glacier, moraine],
  patience_minutes: Int? = none,
  collect_minutes: Int? = none,
  summit_poll_minutes: Int? = none,
}

pub fn example_plan() -> Plan { json.decode_strict<Plan>(plan_json) }

pub data Period is Json { from: Text, to: Text }

pub fn during(from: Str, to: Str) -> Period { Period { from: at(from), to: at(to) } }

pub data Site is Json {
  loss_percent: Int? = none,
  radio_down: List<Period>? = none,
  horizon_degrees: Int? = none,
  sky_blocked: List<Period>? = none,
  battery_minutes: Int? = none,
  fails_at: Text? = none,
}

pub data Climbers is Json { arrival: Text, known_at: Text }

pub data Conditions is Json {
  summit: Site? = none,
  stations: Map<Text, Site>? = none,
  climbers: Climbers? = none,
}

// A day on which only these stations have any trouble.
pub fn at_stations(sites: [(Text, Site)]) -> Conditions {
  Conditions { stations: Map.of_pairs(sites) }
}

// The summit's receiver gives out, and its radio goes down just as the climbers are called.
pub const unanswered_day = Conditions {
  summit: Site { fails_at: at("06:05:30"), radio_down: [during("06:05:42", "06:33:10")] },
}

// Plays the scene on a machine that has the files "plan" and "day".
pub fn with_files(plan: Plan, day: Conditions, scene: fn()) {
  scenarios.run(
    main.main,
    autostart: false,
    files: [("plan", json.encode(plan)), ("day", json.encode(day))],
    scene,
  )
}

pub fn run_day(plan: Plan, day: Conditions = Conditions {}) -> CommandResult {
  var result = CommandResult {}
  with_files(plan, day, () => result = run_command("plan day --speed 1000000"))
  result
}
