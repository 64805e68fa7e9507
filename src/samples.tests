// Plans and data for the tests to share.
import ./overlap { Observation }
import ./plans { Direction, Need, Plan, Station }
import ./spans { Span }

pub const plan_json: Str = embed "../examples/plan.json"

pub fn station(name: Str, direction: Direction) -> Station {
  Station { name, direction, battery_minutes: 60, warmup_minutes: 1 }
}

// Two directions have to get five minutes each, between 600 s and 2,400 s.
pub fn plan_for(stations: List<Station>) -> Plan {
  Plan {
    start: 0,
    arrival: 600,
    turnaround: 2400,
    need: Need { stations: 2, minutes: 5, satellites: 4 },
    stations,
    patience: 180,
    collect_time: 300,
  }
}

pub fn clear_sky(from: Int, to: Int) -> Observation {
  Observation { span: Span { from, to }, satellites: 0xff }
}
