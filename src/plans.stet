// The surveyors' plan, which is all that the coordinator knows before the radio tells it more.
import json { Json }
import unicode
import ./sessions { Rule }
import ./spans { Second, Time }

// Where a station lies, as seen from the summit. The points go clockwise.
pub type Direction = n | ne | e | se | s | sw | w | nw

pub Direction is Json { casing = :upper }

pub fn Direction.label(self) -> Text { @name.upper_ascii() }

pub type Minutes = u32
type SomeMinutes = u32 where it >= 1, "must be at least 1"
type StationCount = Int where 1 <= it <= 8
type SatelliteCount = Int where 1 <= it <= 64
type GapSeconds = Int where 0 <= it <= 60
pub type PollMinutes = Int where 1 <= it <= 60

type Name = Text where is_printable(it), "must be a line of text that isn't blank"

fn is_printable(name: Str) -> Bool {
  not unicode.trim(name).is_empty() and not name.chars.any(c => c.is_unsafe_to_print())
}

// What makes the survey a success: this many stations in different directions, each of which has
// shared this many satellites with the summit for this many minutes.
pub data Need {
  stations: StationCount,
  minutes: SomeMinutes,
  satellites: SatelliteCount,
  session_minutes: SomeMinutes? = none,  // Only pieces that are this long give it those minutes.
  gap_seconds: GapSeconds? = none,       // A gap that's no longer than this doesn't end a piece.
}
  where (session_minutes else 0) <= minutes, "can't have more session_minutes than minutes",
    gap_seconds is none or session_minutes is not none,
    "can't have gap_seconds without session_minutes"

pub Need is Json { null_is_none = false }

pub fn Need.seconds(self) -> Int { Int(@minutes) * 60 }

pub fn Need.rule(self) -> Rule {
  Rule { min_seconds: Int(@session_minutes else 0) * 60, max_gap: @gap_seconds else 0 }
}

pub data Station {
  name: Name,
  direction: Direction,
  battery_minutes: SomeMinutes,
  warmup_minutes: Minutes = 2,
  is_reserve: Bool = false,
}

pub Station is Json { is_reserve as "reserve" }

pub fn Station.battery(self) -> Int { Int(@battery_minutes) * 60 }

pub fn Station.warmup(self) -> Int { Int(@warmup_minutes) * 60 }

pub data Plan {
  start: Second,
  arrival: Second,
  turnaround: Second,
  need: Need,
  stations: List<Station>,
  // How many seconds a station may be silent and still be counted on. It's counted on again if it
  // comes back. This is also how many seconds of its recording its sky and pace are judged by.
  patience: Int,
  collect_time: Size,  // How many seconds to wait for late summaries at the end.
  summit_poll_minutes: PollMinutes? = none,
}

data PlanFile {
  start: Time,
  arrival: Time,
  turnaround: Time,
  need: Need,
  stations: List<Station>,
  patience_minutes: SomeMinutes = 5,
  collect_minutes: Minutes = 15,
  summit_poll_minutes: PollMinutes? = none,
}

PlanFile is Json { null_is_none = false }

// Why a file can't be used, in words for the person who wrote it.
pub data Invalid { message: Text }

pub fn read(source: [u8]) -> Plan {
  file = json.decode_strict<PlanFile>(source) catch e { fail Invalid { message: "{e}" } }
  plan = Plan {
    start: file.start.seconds(),
    arrival: file.arrival.seconds(),
    turnaround: file.turnaround.seconds(),
    need: file.need,
    stations: file.stations,
    patience: Int(file.patience_minutes) * 60,
    collect_time: Int(file.collect_minutes) * 60,
    summit_poll_minutes: file.summit_poll_minutes,
  }

  if plan.fault() is some(message) { fail Invalid { message } }
  plan
}

// Returns the first reason why the plan is muddled or couldn't work even on a perfect day.
fn Plan.fault(self) -> Text? {
  if @arrival < @start { return "the arrival is before the start" }
  if @turnaround - @arrival < @need.seconds() {
    return "{@need.minutes} min won't fit between the arrival and the turnaround"
  }

  var names = Set<Text>(), with_battery = Set<Direction>(), in_time = Set<Direction>()
  for station in @stations {
    if not names.add(unicode.name_key(station.name)) {
      return "two stations are named {station.name}"
    }

    if not station.is_reserve and @start + station.warmup() >= @arrival {
      return "the start leaves no time to wake {station.name} and warm it up before the arrival"
    }

    running_time = station.warmup() + @need.seconds()
    if station.battery() < running_time { continue }
    with_battery.add(station.direction)

    // Its first order takes a second to arrive.
    if @start + 1 + running_time <= @turnaround { in_time.add(station.direction) }
  }

  if with_battery.size < @need.stations {
    return "{@need.stations} directions are needed, but stations with enough battery lie in only {with_battery.size}"
  }

  if in_time.size < @need.stations {
    return "{@need.stations} directions are needed, but stations that could finish in time lie in only {in_time.size}"
  }

  none
}
