// What the simulated mountain does to the plan. The coordinator never sees any of this.
import json { Json }
import ./plans { Invalid, Minutes, Plan }
import ./spans { Second, Time }

pub data Period is Json { from: Time, to: Time } where from < to, "must end after it begins"

pub fn is_during(periods: [Period], second: Second) -> Bool {
  periods.any(period => period.from.seconds() <= second < period.to.seconds())
}

type Percent = Int where 0 <= it <= 100
type Degrees = Int where 0 <= it <= 90
type Delay = u32 where it >= 1, "must be at least 1"

// The conditions at one receiver. The defaults are those of a good day.
pub data Site is Json {
  loss_percent: Percent = 0,
  max_delay_seconds: Delay = 1,
  radio_down: List<Period> = [],
  horizon_degrees: Degrees = 10,
  sky_blocked: List<Period> = [],
  battery_minutes: Minutes? = none,  // What the battery really holds, if that isn't as planned.
  fails_at: Time? = none,
}

// The climbers really arrive at this time, and know it from `known_at`.
pub data Climbers is Json { arrival: Time, known_at: Time }
  where known_at <= arrival, "can't have a known_at that's after the arrival"

// There's a site for each of the plan's stations, in the same order.
pub data Conditions { summit: Site = Site {}, stations: List<Site>, climbers: Climbers? = none }

data ConditionsFile is Json {
  summit: Site = Site {},
  stations: Map<Text, Site> = Map(),
  climbers: Climbers? = none,
}

pub fn ideal(plan: Plan) -> Conditions {
  Conditions { stations: List.filled(plan.stations.size, Site {}) }
}

pub fn read(source: [u8], plan: Plan) -> Conditions {
  file = json.decode_strict<ConditionsFile>(source) catch e { fail Invalid { message: "{e}" } }
  var stations = ideal(plan).stations
  for name, site in file.stations {
    index = plan.stations.find_where(station => station.name == name)
      else fail Invalid { message: "the plan has no station named {name}" }
    stations[index] = site
  }

  if file.climbers is some(climbers) and climbers.arrival.seconds() < plan.start {
    fail Invalid { message: "the climbers arrive before the plan's start" }
  }

  Conditions { summit: file.summit, stations, climbers: file.climbers }
}

pub fn Conditions.arrival(self, plan: Plan) -> Second {
  @climbers?.arrival.seconds() else plan.arrival
}

// When the climbers would say that they arrive, if they were asked now.
pub fn Conditions.expected_arrival(self, plan: Plan, now: Second) -> Second {
  is_known = @climbers is some(climbers) and now >= climbers.known_at.seconds()
  if is_known { @arrival(plan) } else { plan.arrival }
}
