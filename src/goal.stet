// Decides whether the survey has enough data.
import ./overlap { Ledger }
import ./plans { Direction, Plan }
import ./shortfall { Shortfall }

pub fn has_minutes(plan: Plan, ledger: Ledger, station: Int) -> Bool {
  ledger.pieces(station).session_seconds >= plan.need.seconds()
}

pub fn missing(plan: Plan, ledger: Ledger, station: Int) -> Shortfall {
  Shortfall(plan.need.seconds(), ledger.pieces(station))
}

// Some station in this direction has the stated minutes in sessions.
pub spec fn is_done(plan: Plan, ledger: Ledger, direction: Direction) -> Bool {
  any i in 0..plan.stations.size {
    plan.stations[i].direction == direction
      and ledger.session_seconds_of(i) >= 60 * Int(plan.need.minutes)
  }
}

pub spec fn is_success(plan: Plan, ledger: Ledger) -> Bool {
  Direction.all.count(direction => is_done(plan, ledger, direction)) >= plan.need.stations
}

// The directions that have their minutes, clockwise from north.
pub fn done_directions(plan: Plan, ledger: Ledger) -> List<Direction> {
  claim result == Direction.all.filter(direction => is_done(plan, ledger, direction))

  Direction.all.filter(direction => has_finished_station(plan, ledger, direction))
}

fn has_finished_station(plan: Plan, ledger: Ledger, direction: Direction) -> Bool {
  claim result == is_done(plan, ledger, direction)

  for i, station in plan.stations {
    if station.direction == direction and has_minutes(plan, ledger, i) { return true }
  }

  false
}

pub fn is_met(plan: Plan, ledger: Ledger) -> Bool {
  claim result == is_success(plan, ledger)

  // However much one side of the mountain records, it can't stand in for two.
  claim if result and plan.need.stations >= 2 {
    any a in plan.stations {
      any b in plan.stations { a.direction != b.direction }
    }
  }

  done_directions(plan, ledger).size >= plan.need.stations
}
