import ./conditions
import ./goal
import ./samples { plan_for, plan_json }
import ./survey

// Why the example plan is refused once a piece of it has been replaced.
fn refusal(piece: Str, replacement: Str) -> Text {
  expect plan_json.contains(piece)
  _ = read(plan_json.replace(piece, replacement)) catch e { return e.message }
  "accepted"
}

test "the example plan is read, with its defaults" {
  plan = read(plan_json)
  expect spans.timestamp(plan.arrival) == "2027-05-23T06:00:00Z"
  expect plan.arrival - plan.start == 1800 and plan.turnaround - plan.arrival == 4500
  expect plan.patience == 300 and plan.collect_time == 900
  expect plan.stations[3] == Station {
    name: "Moraine",
    direction: :n,
    battery_minutes: 60,
    warmup_minutes: 2,
    is_reserve: true,
  }
}

test "a time may have an offset" {
  expect read(plan_json.replace("06:00:00Z", "11:45:00+05:45")) == read(plan_json)
}

test "a plan that couldn't work is refused" {
  expect refusal("05:30:00", "06:00:01") == "the arrival is before the start"
  expect refusal("07:15:00", "06:19:59")
    == "20 min won't fit between the arrival and the turnaround"
  expect refusal("07:15:00", "06:20:00") == "accepted"
  expect refusal("Lake", "glacier") == "two stations are named glacier"
  expect refusal("05:30:00", "05:52:00")
    == "the start leaves no time to wake High Pass and warm it up before the arrival"
  expect refusal(`"stations": 3`, `"stations": 5`)
    == "5 directions are needed, but stations with enough battery lie in only 4"
  expect refusal(`"minutes": 20`, `"minutes": 53`)
    == "3 directions are needed, but stations with enough battery lie in only 2"
}

test "a plan that only just works is accepted" {
  expect refusal("05:30:00", "05:51:59") == "accepted"
  expect refusal(`"minutes": 20`, `"minutes": 52`) == "accepted"  // This empties High Pass.

  // A reserve needn't be warm by the arrival.
  expect refusal(`"warmup_minutes": 4`, `"warmup_minutes": 40`) == "accepted"
}

test "a mistake in a field is named" {
  expect refusal(`"SW"`, `"SSW"`).contains("stations[1].direction")
  expect refusal(`"reserve"`, `"reserved"`).contains("reserved")
  expect refusal("Lake", `La\nke`).contains("must be a line of text")
  expect refusal("06:00:00Z", "06:00:00.5Z").contains("must be a whole second")
  expect refusal(`"satellites": 5`, `"satellites": 0`).contains("need.satellites")
}

// The example needs all four of its directions, and Lake, in the fourth, is slow to warm up.
fn with_slow_reserve(warmup_minutes: Int) -> Text {
  plan_json
    .replace(`"stations": 3`, `"stations": 4`)
    .replace(`45, "warmup_minutes": 4`, `200, "warmup_minutes": ` + "{warmup_minutes}")
}

test "a reserve that couldn't finish by the turnaround doesn't make up a direction" {
  expect read(with_slow_reserve(84)).need.stations == 4
  expect read(with_slow_reserve(85)) fails Invalid {
    message: "4 directions are needed, but stations that could finish in time lie in only 3",
  }
}

type Side = Int where 0 <= it <= 2
type Battery = u32 where 1 <= it <= 16
type Warmup = u32 where it <= 8
type Drawn = List<(Side, Battery, Warmup)> where 1 <= it.size <= 4

test "a plan is accepted just when it works on a perfect day" (drawn: Drawn) {
  // Those that can be warm by the arrival are main stations, apart from every second one.
  stations = List.filled_by(drawn.size, i => {
    (side, battery_minutes, warmup_minutes) = drawn[i]
    is_reserve = warmup_minutes >= 3 or i % 2 == 1
    direction = Direction.all[side]
    Station { name: "S{i}", direction, battery_minutes, warmup_minutes, is_reserve }
  })

  // Every direction is needed, so the plan is never far from being refused.
  need = Need { stations: Set.of(drawn.map(each => each.0)).size, minutes: 2, satellites: 4 }
  plan = Plan { ..plan_for(stations), arrival: 180, turnaround: 480, need }
  day = survey.run(plan, conditions.ideal(plan), 1, 1_000_000, (_, _) => {})
  expect (plan.fault() is none) == goal.is_met(plan, day.ledger)
}

// Why the example plan is refused if its need has these fields too.
fn refusal_with(fields: Str) -> Text { refusal(`"minutes": 20`, `"minutes": 20, ` + fields) }

test "a session may last from a minute to all of the minutes, with gaps of up to a minute" {
  (minutes, gap) = (each(1, 20), each(0, 60))
  expect refusal_with("\"session_minutes\": {minutes}, \"gap_seconds\": {gap}") == "accepted"
}

test "any other session_minutes is refused by name" {
  value = each("0", "21", "-1", "2.5", "null", `"10"`, "true", "4294967306")
  expect refusal_with(`"session_minutes": ` + value).contains("session_minutes")
}

test "any other gap_seconds is refused by name, and so is one with no session_minutes" {
  value = each("-1", "61", "2.5", "null", `"5"`)
  expect refusal_with(`"session_minutes": 10, "gap_seconds": ` + value).contains("gap_seconds")
  expect refusal_with(`"gap_seconds": ` + each("0", "5", "null")).contains("gap_seconds")
}

// The example plan, with this for its summit_poll_minutes.
fn with_poll(value: Str) -> Text {
  plan_json.replace(`"need"`, `"summit_poll_minutes": ` + value + `, "need"`)
}

test "the climbers may be asked from every minute to every hour, however short the day" {
  minutes = each(1, 60)
  short_day = with_poll("{minutes}").replace("07:15:00", "06:20:00")
  expect read(short_day).summit_poll_minutes == minutes
  expect read(plan_json).summit_poll_minutes is none
}

test "any other summit_poll_minutes is refused by name" {
  value = each("0", "61", "-1", "2.5", "null", `"5"`, "true", "[5]", "18446744073709551621")
  expect refusal(plan_json, with_poll(value)).contains("summit_poll_minutes")
}
