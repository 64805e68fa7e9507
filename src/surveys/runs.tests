// Plays whole surveys for the tests in this folder, and reads back what happened.
import ../conditions { Conditions, Period, Site }
import ../coordinator { Event }
import ../judge { Standing }
import ../plans { Plan }
import ../receiver { Receiver }
import ../samples { plan_for, station }
import ../spans { Second, Span }
import ../survey { Outcome }

pub data Run { outcome: Outcome, news: List<(Second, Event)> }

pub fn play(plan: Plan, mountain: Conditions, seed: Int = 1) -> Run {
  var news = List<(Second, Event)>()
  outcome = survey.run(plan, mountain, seed, 1_000_000, (now, event) => news.push((now, event)))
  Run { outcome, news }
}

pub fn Run.time_of(self, event: Event) -> Second? { @news.first_where(item => item.1 == event)?.0 }

pub fn Run.first_call_at(self) -> Second? { @news.first_where(item => item.1 is :called(_))?.0 }

// The changes in how a station is judged, each with its time.
pub fn Run.standings_of(self, station: Int) -> List<(Second, Standing)> {
  @news.filter_map(((now, event)) => if event is :reassessed(i, standing) and i == station {
    (now, standing)
  } else {
    none
  })
}

pub fn Run.totals(self) -> List<Int> {
  List.filled_by(@outcome.stations.size, i => @outcome.ledger.counted_seconds(i))
}

pub fn Run.battery_used(self) -> List<Int> { @outcome.stations.map(device => device.seconds_used) }

// When the cards came to hold enough, whenever the coordinator heard of it.
pub fn Run.enough_at(self, plan: Plan) -> Second? {
  var done_at = Map<plans.Direction, Second>()
  for i, device in @outcome.stations {
    last = truly_shared(@outcome.summit, device).get(299) else continue
    direction = plan.stations[i].direction
    done_at[direction] = min(done_at.get(direction) else last, last)
  }

  done_at.values().sorted().get(1).map(last => last + 1)
}

// The seconds that are really worth processing, judged from the two cards.
pub fn truly_shared(summit: Receiver, device: Receiver) -> List<Second> {
  at_summit = on_card(summit)
  var shared = List<Second>()
  for second, numbers in on_card(device) {
    others = at_summit.get(second) else continue
    if numbers.count(n => others.has(n)) >= 4 { shared.push(second) }
  }

  shared
}

// The numbers of the satellites that are on a receiver's card for each second.
fn on_card(device: Receiver) -> Map<Second, List<Int>> {
  var seen = Map<Second, List<Int>>()
  for observation in device.card {
    numbers = List.filled_by(64, n => n).filter(n => (observation.satellites >> n) % 2 == 1)
    for second in observation.span.from..observation.span.to { seen[second] = numbers }
  }

  seen
}

pub fn reserve(name: Str, direction: plans.Direction) -> plans.Station {
  plans.Station { ..station(name, direction), is_reserve: true }
}

pub fn with_reserves() -> Plan {
  plan_for([station("Col", :n), station("Hut", :s), reserve("Tarn", :n), reserve("Ridge", :e)])
}

pub fn asking_every(minutes: plans.PollMinutes) -> Plan {
  Plan { ..with_reserves(), summit_poll_minutes: minutes }
}

pub const window = Span { from: 600, to: 2400 }

pub fn at(second: Second) -> Moment { Moment.from_seconds(second) }

pub fn during(from: Second, to: Second) -> List<Period> { [Period { from: at(from), to: at(to) }] }

// From `from` on, the sky is blocked for the last `lost` seconds of every `period`.
pub fn showery(from: Second, period: Int, lost: Int) -> Site {
  var site = Site {}
  for i in 1..=(2400 - from) / period {
    site.sky_blocked += during(from + i * period - lost, from + i * period)
  }

  site
}

// A day for the plan with reserves, on which Hut is the only station with any trouble.
pub fn at_hut(hut: Site, summit: Site = Site {}) -> Conditions {
  Conditions { summit, stations: [Site {}, hut, Site {}, Site {}] }
}

pub fn with_hut(hut: Site, summit: Site = Site {}) -> Run {
  play(with_reserves(), at_hut(hut, summit))
}
