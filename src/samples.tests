// Plans and data for the tests to share.
import ./overlap { Ledger, Observation, Satellites }
import ./plans { Direction, Need, Plan, Station }
import ./sessions { Rule }
import ./spans { Second, Span }

pub const plan_json: Str = embed "../examples/plan.json"

pub fn station(name: Str, direction: Direction) -> Station {
  Station { name, direction, battery_minutes: 60, warmup_minutes: 1 }
}

// Two directions have to get five minutes each, between 600 s and 2,400 s.
pub fn plan_for(stations: List<Station>) -> Plan {
  Plan {
    start: 0,
    arrival: 600,
    turnaround: 2400,
    need: Need { stations: 2, minutes: 5, satellites: 4 },
    stations,
    patience: 180,
    collect_time: 300,
  }
}

pub fn two_stations() -> Plan { plan_for([station("Col", :n), station("Hut", :s)]) }

pub type SessionMinutes = u32 where 1 <= it <= 5
pub type GapSeconds = Int where 0 <= it <= 60

pub fn with_sessions(plan: Plan, session_minutes: SessionMinutes, gap_seconds: GapSeconds) -> Plan {
  Plan { ..plan, need: Need { ..plan.need, session_minutes, gap_seconds } }
}

pub fn clear_sky(from: Int, to: Int) -> Observation {
  Observation { span: Span { from, to }, satellites: 0xff }
}

pub fn seconds_in(stretches: [Span]) -> List<Second> {
  stretches.flat_map(span => List.filled_by(span.seconds(), i => span.from + i))
}

// A slow model of pieces, each as a list of its seconds. `seconds` have to be in order.
pub fn model_pieces(seconds: [Second], max_gap: Int) -> List<List<Second>> {
  var pieces = List<List<Second>>()
  for i, second in seconds {
    if i == 0 or second - seconds[i - 1] - 1 > max_gap { pieces.push([]) }
    pieces[pieces.size - 1].push(second)
  }

  pieces
}

// How many of the seconds are in sessions, by that model.
pub fn model_total(seconds: [Second], rule: Rule) -> Int {
  sizes = model_pieces(seconds, rule.max_gap).map(piece => piece.size)
  sizes.filter(size => size >= rule.min_seconds).sum()
}

// What each end recorded in a second, if anything. Two shared satellites are enough.
pub table Kind   | at_summit: Satellites? | at_station: Satellites? {
  good           | 0b011                  | 0b011
  blocked        | 0b011                  | 0
  unshared       | 0b011                  | 0b110
  station_off    | 0b011                  | none
  summit_clouded | 0b001                  | 0b011
  summit_off     | none                   | 0b011
}

pub fn ledger_of(kinds: [Kind], rule: Rule = Rule {}) -> Ledger {
  var ledger = Ledger(1, min_satellites: 2, rule: rule)
  for second, kind in kinds {
    span = Span { from: second, to: second + 1 }
    if kind.at_summit is some(satellites) { ledger.add_summit(Observation { span, satellites }) }
    if kind.at_station is some(satellites) {
      ledger.add_station(0, Observation { span, satellites })
    }
  }

  ledger
}
