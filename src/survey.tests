import ./conditions { Climbers, Period, Site }
import ./goal
import ./judge { Standing }
import ./samples {
  GapSeconds, SessionMinutes, model_pieces, model_total, plan_for, seconds_in, station,
  two_stations, with_sessions,
}
import ./spans { Span }

data Run { outcome: Outcome, news: List<(Second, Event)> }

fn play(plan: Plan, mountain: Conditions, seed: Int = 1) -> Run {
  var news = List<(Second, Event)>()
  outcome = run(plan, mountain, seed, 1_000_000, (now, event) => news.push((now, event)))
  Run { outcome, news }
}

fn Run.time_of(self, event: Event) -> Second? { @news.first_where(item => item.1 == event)?.0 }

fn Run.totals(self) -> List<Int> {
  List.filled_by(@outcome.stations.size, i => @outcome.ledger.usable_seconds(i))
}

fn at(second: Second) -> Moment { Moment.from_seconds(second) }

fn during(from: Second, to: Second) -> List<Period> { [Period { from: at(from), to: at(to) }] }

test "on a good day the climbers wait only for their minutes" {
  day = play(two_stations(), Conditions { stations: [Site {}, Site {}] })
  expect day.time_of(:called(:leave)) == 902 and day.time_of(:called(:turn_around)) is none
  expect day.totals() == [303, 303]
  expect day.outcome.stations.all(device => device.seconds_used == 60 + 303)
}

test "what's recorded while a radio is down counts once it's back" {
  day = play(two_stations(), Conditions {
    stations: [Site { radio_down: during(500, 1500) }, Site {}],
  })

  expect day.time_of(:called(:leave)) == 1502 and day.totals()[0] == 903
}

test "with every radio dead, the turnaround is still sent on time" {
  dead = Site { loss_percent: 100 }
  day = play(two_stations(), Conditions { summit: dead, stations: [dead, dead] })
  expect day.time_of(:called(:turn_around)) == 2400 and day.time_of(:team_unconfirmed) == 3300
  expect day.totals() == [0, 0]
  expect day.outcome.summit.seconds_used == 1800  // The climbers stopped by their own watch.
}

test "the turnaround reaches the climbers, even if their receiver has just failed" {
  summit = each(Site {}, Site { fails_at: at(2390) })
  dead = Site { loss_percent: 100 }
  day = play(two_stations(), Conditions { summit, stations: [dead, dead] })
  expect day.time_of(:called(:turn_around)) == 2400 and day.time_of(:team_left) == 2402
}

test "a turnaround that's lost is repeated until it gets through" {
  summit = Site { sky_blocked: during(0, 9000), radio_down: during(2400, 2430) }
  day = play(two_stations(), Conditions { summit, stations: [Site {}, Site {}] })
  expect day.time_of(:team_left) == 2442
}

test "a station that can't be told to stop stops itself at the turnaround" {
  day = play(two_stations(), Conditions {
    stations: [Site { radio_down: during(500, 9000) }, Site {}],
  })

  expect day.outcome.stations[0].seconds_used == 60 + 1800
}

type When = Int where 0 <= it <= 45
type Loss = Int where 0 <= it <= 10
type Lag = u32 where 1 <= it <= 400
type Horizon = Int where 0 <= it <= 50

type Trouble =
  | lossy(Loss)
  | slow(Lag)
  | radio_down(When, When)
  | snow(When, When)
  | walled_in(Horizon)
  | cold_battery(When)
  | breaks(When)

type Troubles = List<Trouble> where it.size <= 3

fn site_with(troubles: Troubles) -> Site {
  var site = Site {}
  for trouble in troubles {
    match trouble {
      :lossy(tenths) => site.loss_percent = tenths * 10
      :slow(lag) => site.max_delay_seconds = lag
      :radio_down(from, minutes) => site.radio_down += during(from * 60, (from + minutes) * 60 + 7)
      :snow(from, minutes) => site.sky_blocked += during(from * 60, (from + minutes) * 60 + 7)
      :walled_in(degrees) => site.horizon_degrees = degrees
      :cold_battery(minutes) => site.battery_minutes = u32(minutes)
      :breaks(minute) => site.fails_at = at(minute * 60 + 13)
    }
  }

  site
}

fn day_with(summit: Troubles, stations: [Troubles]) -> Conditions {
  Conditions { summit: site_with(summit), stations: stations.map(each => site_with(each)) }
}

// The numbers of the satellites that are on a receiver's card for each second.
fn on_card(device: Receiver) -> Map<Second, List<Int>> {
  var seen = Map<Second, List<Int>>()
  for observation in device.card {
    numbers = List.filled_by(64, n => n).filter(n => (observation.satellites >> n) % 2 == 1)
    for second in observation.span.from..observation.span.to { seen[second] = numbers }
  }

  seen
}

// The seconds that are really worth processing, judged from the two cards.
fn truly_shared(summit: Receiver, device: Receiver) -> List<Second> {
  at_summit = on_card(summit)
  var shared = List<Second>()
  for second, numbers in on_card(device) {
    others = at_summit.get(second) else continue
    if numbers.count(n => others.has(n)) >= 4 { shared.push(second) }
  }

  shared
}

fn has_summit_given_out(plan: Plan, mountain: Conditions, now: Second) -> Bool {
  if mountain.summit.fails_at is some(time) and time.seconds() <= now { return true }
  seconds_on = max(now - mountain.arrival(plan), 0)
  mountain.summit.battery_minutes is some(minutes) and Int(minutes) * 60 <= seconds_on
}

fn check_promises(plan: Plan, mountain: Conditions, day: Run) {
  left_at = day.time_of(:called(:leave))
  rule = plan.need.rule()
  var done_at_leaving = Set<plans.Direction>()
  for i, device in day.outcome.stations {
    truth = truly_shared(day.outcome.summit, device)
    listed = seconds_in(day.outcome.ledger.usable_spans(i))
    expect Set.of(truth).has_all(Set.of(listed)) and listed.size == day.totals()[i]

    expect day.outcome.ledger.pieces(i).sessions().map(session => seconds_in(session.spans))
      == model_pieces(listed, rule.max_gap).filter(piece => piece.size >= rule.min_seconds)

    // If both have signed off, nothing on their cards is missing.
    if day.time_of(:team_left) is not none and day.time_of(:station_unconfirmed(i)) is none {
      expect listed == truth
    }

    if left_at is some(time) and model_total(truth.filter(second => second < time), rule) >= 300 {
      done_at_leaving.add(plan.stations[i].direction)
    }
  }

  if left_at is not none { expect done_at_leaving.size >= 2 }
  gave_up_at = day.time_of(:called(:give_up))
  if gave_up_at is some(time) { expect has_summit_given_out(plan, mountain, time) }
  if day.time_of(:team_left) is some(time) and time <= 2400 {
    expect (left_at else gave_up_at) is not none and day.time_of(:called(:turn_around)) is none
  } else {
    expect day.time_of(:called(:turn_around)) == 2400
  }
}

fn reserve(name: Str, direction: plans.Direction) -> plans.Station {
  plans.Station { ..station(name, direction), is_reserve: true }
}

fn with_reserves() -> Plan {
  plan_for([station("Col", :n), station("Hut", :s), reserve("Tarn", :n), reserve("Ridge", :e)])
}

test "whatever the mountain does, the promises hold" (
  summit: Troubles,
  sites: [Troubles; 4],
  arrival: (When, When)?,
  seed: u8,
) {
  set_time_limit(120s)
  climbers =
    arrival.map(((a, b)) => Climbers { arrival: at(max(a, b) * 60), known_at: at(min(a, b) * 60) })
  mountain = Conditions { ..day_with(summit, sites), climbers }
  check_promises(with_reserves(), mountain, play(with_reserves(), mountain, seed))
}

test "the order in which tasks run changes nothing" {
  set_time_limit(120s)
  weak = Site { loss_percent: 40, max_delay_seconds: 45 }
  mountain = Conditions {
    summit: weak,
    stations: [weak, Site { ..weak, fails_at: at(700) }, weak, weak],
  }

  usual = play(with_reserves(), mountain)
  shuffled = simulate(only: [], () => play(with_reserves(), mountain))
  expect shuffled.news == usual.news and shuffled.totals() == usual.totals()
  check_promises(with_reserves(), mountain, shuffled)
}

// The changes in how the first of two stations is judged.
fn standings(site: Site, summit: Site = Site {}) -> List<(Second, Standing)> {
  play(two_stations(), Conditions { summit, stations: [site, Site {}] }).standings_of(0)
}

test "a station is given up on after three minutes of silence, and trusted when it's back" {
  expect standings(Site { fails_at: at(700) }) == [(682 + 180, :silent)]
  expect standings(Site { radio_down: during(100, 400) }) == [(82 + 180, :silent), (402, :sound)]
  expect standings(Site { radio_down: during(100, 240) }).is_empty()
}

test "a battery that won't last is noticed before it's used" {
  expect standings(Site { battery_minutes: 5 }).first() == (2, :low_battery)
  expect standings(Site { battery_minutes: 6 }).is_empty()
}

test "snow on the antenna is noticed, and so is running out of time" {
  expect standings(Site { sky_blocked: during(0, 9000) }) == [(722, :poor_sky), (2162, :too_late)]
}

test "a station isn't blamed for the summit's sky or silence" {
  expect standings(Site {}, summit: Site { sky_blocked: during(0, 1500) }).is_empty()
  expect standings(Site {}, summit: Site { radio_down: during(0, 2300) }).is_empty()
}

// Ten seconds are few enough for many orders to be tried.
test "tasks that all act in the same seconds can run in any order" {
  plan = Plan { ..two_stations(), start: 598, turnaround: 603, collect_time: 5 }
  mountain = Conditions { stations: [Site {}, Site { max_delay_seconds: 2 }] }
  expect simulate(only: [], () => play(plan, mountain)).news == play(plan, mountain).news
}

// A day for the plan with reserves, on which Hut is the only station with any trouble.
fn at_hut(hut: Site, summit: Site = Site {}) -> Conditions {
  Conditions { summit, stations: [Site {}, hut, Site {}, Site {}] }
}

fn with_hut(hut: Site, summit: Site = Site {}) -> Run { play(with_reserves(), at_hut(hut, summit)) }

fn Run.battery_used(self) -> List<Int> { @outcome.stations.map(device => device.seconds_used) }

const window = Span { from: 600, to: 2400 }

test "reserves use no battery on a good day" {
  expect with_hut(Site {}).battery_used() == [363, 363, 0, 0]
}

test "a failed station is replaced from a direction that's still needed" {
  day = with_hut(Site { fails_at: at(700) })
  expect day.time_of(:woken(3, window)) == 862 and day.time_of(:woken(2, window)) is none
  expect day.time_of(:stopped(0)) == 902 and day.time_of(:called(:leave)) == 1264
}

test "a station that's dead from the start costs the climbers nothing" {
  expect with_hut(Site { fails_at: at(0) }).time_of(:called(:leave)) == 902
}

test "a reserve goes back to sleep if it was only a radio that failed" {
  day = with_hut(Site { radio_down: during(100, 400) })
  expect day.time_of(:woken(3, window)) == 262 and day.time_of(:stopped(3)) == 402
  expect day.battery_used()[3] == 0
}

test "whatever befalls one station, the climbers get their data" (troubles: Troubles, which: Bool) {
  set_time_limit(120s)
  var sites = List.filled(4, Site {})
  sites[Int(which)] = site_with(troubles)
  expect play(with_reserves(), Conditions { stations: sites }).time_of(:called(:leave)) is not none
}

fn arriving(arrival: Second, known_at: Second) -> Run {
  climbers = Climbers { arrival: at(arrival), known_at: at(known_at) }
  play(with_reserves(), Conditions { stations: List.filled(4, Site {}), climbers })
}

test "with warning, the stations are ready for early or late climbers and waste nothing" {
  arrival = each(300, 1500)
  day = arriving(arrival, known_at: 100)

  // The new order goes out at 102 s, so later polls come 2 s past the minute.
  expect day.time_of(:called(:leave)) == arrival + 304 and day.battery_used() == [365, 365, 0, 0]
}

test "stations that are already on sleep through a delay" {
  expect arriving(1500, known_at: 700).battery_used() == [163 + 365, 163 + 365, 0, 0]
}

test "climbers who won't make it are turned around on time, and no station runs" {
  day = arriving(2400, known_at: 100)
  expect day.time_of(:called(:turn_around)) == 2400 and day.battery_used() == [0, 0, 0, 0]
  expect day.time_of(:short_of_stations) == 102
}

// What a station did in 1,200 s, and the order that each of its replies said it was following.
data Obedience { seconds_used: Int, following: List<Int> }

// Sends a station these orders, each as its number and its window, ten seconds apart.
fn obedience(orders: [(Int, Span?)]) -> Obedience {
  plan = two_stations()
  mountain = Conditions { stations: [Site {}] }
  with Air = Airwaves(mountain, 1, plan.start) {
    var (following, device, _, _) = tasks.race(
      () => send_orders(orders),
      () => play_station(plan, mountain, 0),
      () => play_climbers(plan, mountain),
      () => air.keep_time(plan.start, 1_000_000),
    )

    device.run_until(1200)
    Obedience { seconds_used: device.seconds_used, following }
  }
}

fn send_orders(orders: [(Int, Span?)]) -> List<Int> {
  var following = List<Int>()
  for i, (number, ordered) in orders {
    Air.send(
      :coordinator,
      :station(0),
      :order(Order { number, window: ordered, received_through: 0 }),
    )
    while air.listen(:coordinator, alarm: 10 * (i + 1))?.messages is some([:station_reply(reply)]) {
      following.push(reply.order_number)
    }
  }

  following
}

test "an overtaken order doesn't wake a station that has been stopped" {
  expect obedience([(2, none), (1, window)]) == Obedience { seconds_used: 0, following: [2, 2] }
}

test "an overtaken order doesn't stop a station that has been woken again" {
  expect obedience([(1, window), (3, window), (2, none), (3, window)])
    == Obedience { seconds_used: 60 + 600, following: [1, 3, 3, 3] }
}

test "a reserve that's snowed in doesn't push out one that's getting there slowly" {
  plan =
    plan_for([station("Col", :n), station("Hut", :s), reserve("Ridge", :e), reserve("Cave", :w)])
  var showers = Site {}
  for from in 600..2400 by 180 { showers.sky_blocked += during(from, from + 120) }
  snow = Site { sky_blocked: during(0, 9000) }
  day = play(plan, Conditions { stations: [Site {}, Site { fails_at: at(0) }, showers, snow] })
  expect day.time_of(:called(:leave)) is not none
  expect day.time_of(:reassessed(3, :sound)) is none
}

// The changes in how a station is judged, each with its time.
fn Run.standings_of(self, station: Int) -> List<(Second, Standing)> {
  @news.filter_map(((now, event)) => if event is :reassessed(i, standing) and i == station {
    (now, standing)
  } else {
    none
  })
}

type Onset = Int where 0 <= it <= 16

test "a station that stays snowed in is never trusted again" (
  summit: Troubles,
  onsets: [Onset; 4],
) {
  set_time_limit(120s)
  stations = onsets.map(minute => Site { sky_blocked: during(minute * 60, 9000) })
  day = play(with_reserves(), Conditions { summit: site_with(summit), stations })
  for i in 0..4 {
    judged = day.standings_of(i).map(change => change.1)
    if judged.find(:poor_sky) is some(first) { expect not judged[first..].has(:sound) }
  }
}

test "a warm reserve isn't stopped for a station that has only just got its order" {
  expect with_hut(Site { radio_down: during(0, 590) }).time_of(:called(:leave)) == 902
}

// When the cards came to hold enough, whenever the coordinator heard of it.
fn Run.enough_at(self, plan: Plan) -> Second? {
  var done_at = Map<plans.Direction, Second>()
  for i, device in @outcome.stations {
    last = truly_shared(@outcome.summit, device).get(299) else continue
    direction = plan.stations[i].direction
    done_at[direction] = min(done_at.get(direction) else last, last)
  }

  done_at.values().sorted().get(1).map(last => last + 1)
}

type Return = Int where 200 <= it <= 1000
type Warmup = u32 where it <= 9

test "a station that comes back late costs no more time than a dead one" (
  back_at: Return,
  warmup_minutes: Warmup,
) {
  set_time_limit(120s)
  var plan = with_reserves()
  plan.stations[1].warmup_minutes = warmup_minutes
  late = Site { radio_down: during(0, back_at) }
  day = play(plan, at_hut(late))

  // Its reserve was woken in time, and could have had its minutes as soon as anyone.
  expect day.enough_at(plan) == 900
}

// The summit's radio is down from just before the arrival.
fn with_summit_unheard(until: Second, hut: Site) -> Run {
  with_hut(hut, summit: Site { radio_down: during(590, until) })
}

test "a snowed-in station is replaced even while the summit can't be heard" {
  day = with_summit_unheard(2200, Site { sky_blocked: during(0, 9000) })
  expect day.time_of(:called(:leave)) == 2202
}

test "while the summit can't be heard, a reserve isn't stopped for a station that has nothing" {
  hut = Site { radio_down: during(100, 780), sky_blocked: during(0, 780) }
  expect with_summit_unheard(2200, hut).enough_at(with_reserves()) == 900
}

type Outage = Int where 600 <= it <= 2380

test "whatever befalls one station, there's enough once the summit is heard again" (
  troubles: Troubles,
  until: Outage,
) {
  set_time_limit(120s)
  expect with_summit_unheard(until, site_with(troubles)).time_of(:called(:leave)) is not none
}

type Thaw = Int where 5 <= it <= 16

test "a station that comes back from the snow costs no more time than a dead one" (
  minute: Thaw,
  until: Outage,
) {
  set_time_limit(120s)
  hut = Site { radio_down: during(100, minute * 60), sky_blocked: during(0, minute * 60) }
  expect with_summit_unheard(until, hut).enough_at(with_reserves()) == 900
}

test "while the summit can't be heard, a station's sky is judged on its own reports" {
  summit = Site { radio_down: during(590, 2200) }
  expect standings(Site { sky_blocked: during(0, 1020) }, summit)
    == [(782, :poor_sky), (1142, :sound)]

  // This one should already have its minutes.
  expect standings(Site { sky_blocked: during(900, 9000) }, summit).is_empty()
}

test "no reserve is woken to pair with a summit receiver that has given out" {
  (summit, heard_at) = each((Site { battery_minutes: 2 }, 722), (Site { fails_at: at(700) }, 702))
  day = with_hut(Site { fails_at: at(800) }, summit)
  expect day.battery_used()[2..] == [0, 0] and day.time_of(:called(:give_up)) == heard_at
}

type Lifetime = Int where 0 <= it <= 6

test "a reserve is woken only while the summit can still record" (
  minutes: Lifetime,
  is_flat: Bool,
  hut_breaks: When,
  sites: [Troubles; 4],
) {
  set_time_limit(120s)
  end = 600 + minutes * 60
  summit = if is_flat { Site { battery_minutes: u32(minutes) } } else { Site { fails_at: at(end) } }
  var stations = sites.map(each => site_with(each))
  stations[1].fails_at = at(hut_breaks * 60)
  day = play(with_reserves(), Conditions { summit, stations })

  // The climbers say so when they're next asked.
  for (now, event) in day.news {
    if event is :woken(2 | 3, _) { expect now < end + 22 }
  }
}

// From `from` on, the sky is blocked for the last `lost` seconds of every `period`.
fn showery(from: Second, period: Int, lost: Int) -> Site {
  var site = Site {}
  for i in 1..=(2400 - from) / period {
    site.sky_blocked += during(from + i * period - lost, from + i * period)
  }

  site
}

type Shower = Int where 1 <= it <= 45
type Deadline = Int where 1450 <= it <= 1800
type Charge = u32 where 11 <= it <= 24

test "a station that loses a steady share of its time can't fail a day that a reserve could save" (
  least: Shower,
  are_long: Bool,
  turnaround: Deadline,
  battery_minutes: Charge,
  is_reserve: Bool,
) {
  set_time_limit(120s)
  var plan = Plan { ..with_reserves(), turnaround }
  plan.need.minutes = 10
  plan.stations[1] = plans.Station { ..station("Hut", :s), battery_minutes, is_reserve }
  period = if are_long { 180 } else { 60 }
  for lost in least..period by period / 4 {
    hut = showery(600, period, lost)
    day = play(plan, at_hut(hut))

    // Its pace is known at 782 s, and a reserve that's woken then has its minutes by 1,443 s.
    expect goal.is_met(plan, day.outcome.ledger)
  }
}

fn Run.first_call_at(self) -> Second? { @news.first_where(item => item.1 is :called(_))?.0 }

type Breakdown = Int where 0 <= it <= 2400

test "nobody waits or runs for a summit receiver that has given out" (
  end: Breakdown,
  is_flat: Bool,
  sites: [Troubles; 4],
) {
  set_time_limit(120s)
  summit = if is_flat and end >= 600 {
    Site { battery_minutes: u32((end - 600) / 60) }
  } else {
    Site { fails_at: at(end) }
  }

  day = play(with_reserves(), Conditions { summit, stations: sites.map(each => site_with(each)) })

  // The climbers say so when they're next asked, and each message takes a second.
  expect day.time_of(:team_left) is some(time) and time <= end + 22
  for (now, event) in day.news {
    if event is :woken(i, _) {
      expect day.news.any(item => item.1 == :stopped(i) and now < item.0 <= end + 20)
    }
  }
}

test "climbers whose receiver works aren't called down early without enough" (
  troubles: Troubles,
  sites: [Troubles; 2],
  seed: u8,
) {
  set_time_limit(120s)
  summit = Site { ..site_with(troubles), fails_at: none, battery_minutes: none }
  mountain = Conditions { summit, stations: sites.map(each => site_with(each)) }
  day = play(two_stations(), mountain, seed)
  expect day.first_call_at() is some(time) and time >= (day.enough_at(two_stations()) else 2400)
}

type CollectMinutes = Int where 0 <= it <= 20
type Blackout = Int where 1 <= it <= 880

test "climbers who are back on the air within 15 minutes of the turnaround hear it" (
  minutes: CollectMinutes,
  blackout: Blackout,
) {
  set_time_limit(120s)
  plan = Plan { ..two_stations(), collect_time: minutes * 60 }
  back_at = 2400 + blackout
  summit = Site { radio_down: during(700, back_at) }
  day = play(plan, Conditions { summit, stations: [Site {}, Site {}] })
  expect day.time_of(:called(:turn_around)) == 2400
  expect day.time_of(:team_left) == back_at.round_up(20) + 2 and day.totals() == [1800, 1800]
}

type Flicker = Int where 1 <= it <= 70
type ClearSpell = Int where 1 <= it <= 320

test "with sessions too, whatever the mountain does, the promises hold" (
  session_minutes: SessionMinutes,
  gap_seconds: GapSeconds,
  sites: [(Troubles, (ClearSpell, Flicker)?); 5],
  seed: u8,
) {
  set_time_limit(120s)
  drawn = sites.map(((troubles, flicker)) => {
    var site = site_with(troubles)
    if flicker is some((clear, lost)) {
      site.sky_blocked += showery(600, clear + lost, lost).sky_blocked
    }

    site
  })

  plan = with_sessions(with_reserves(), session_minutes, gap_seconds)
  mountain = Conditions { summit: drawn[0], stations: drawn[1..] }
  check_promises(plan, mountain, play(plan, mountain, seed))
}

test "with sessions too, whatever befalls one station, the climbers get their data" (
  session_minutes: SessionMinutes,
  gap_seconds: GapSeconds,
  troubles: Troubles,
  clear: ClearSpell,
  lost: Flicker,
) {
  set_time_limit(120s)
  var hut = site_with(troubles)
  hut.sky_blocked += showery(600, clear + lost, lost).sky_blocked
  plan = with_sessions(with_reserves(), session_minutes, gap_seconds)
  day = play(plan, at_hut(hut))
  expect goal.is_met(plan, day.outcome.ledger)
}

test "a station that gathers only scraps is replaced, though most of its seconds count" {
  plan = with_sessions(with_reserves(), session_minutes: 2, gap_seconds: 3)
  day = play(plan, at_hut(showery(600, 10, 4)))
  expect day.standings_of(1) == [(662, :broken_off)] and day.time_of(:woken(3, window)) == 662

  // The reserve has its minutes at 1,023 s, and saves them on the next minute.
  expect day.time_of(:called(:leave)) == 1084
}

test "no reserve is woken for gaps that are allowed, or for breaks in the summit's sky" (
  gap_seconds: GapSeconds,
  clear: ClearSpell,
) {
  set_time_limit(120s)
  plan = with_sessions(with_reserves(), 5, gap_seconds)
  summit = Site { sky_blocked: during(600 + clear, 600 + clear + gap_seconds + 1) }
  hut = if gap_seconds == 0 { Site {} } else { showery(600, 200, gap_seconds) }
  for mountain in [Conditions { summit, stations: List.filled(4, Site {}) }, at_hut(hut)] {
    day = play(plan, mountain)
    expect day.time_of(:called(:leave)) is not none and day.battery_used()[2..] == [0, 0]
  }
}

fn asking_every(minutes: plans.PollMinutes) -> Plan {
  Plan { ..with_reserves(), summit_poll_minutes: minutes }
}

// The seconds in which the coordinator sent the climbers anything, each with its call.
fn sent_to_climbers(plan: Plan, mountain: Conditions, seed: Int) -> List<(Second, messages.Call?)> {
  var coordinator = Coordinator(plan), sent = List<(Second, messages.Call?)>()
  with Air = Airwaves(mountain, seed, plan.start) {
    _ = tasks.race(
      () => {
        for now in plan.start..=plan.turnaround {
          heard = if now == plan.start {
            []
          } else {
            air.listen(:coordinator, alarm: now)?.messages else panic("it isn't canceled")
          }

          step = coordinator.step(now, heard)
          transmit(step)
          if step.to_team is some(poll) { sent.push((now, poll.call)) }
        }
      },
      () => play_climbers(plan, mountain),
      () => tasks.map_index(plan.stations.size, i => play_station(plan, mountain, i)),
      () => air.keep_time(plan.start, 1_000_000),
    )
  }

  sent
}

test "whatever the mountain does, the climbers are asked just on time until they're called" (
  minutes: plans.PollMinutes,
  summit: Troubles,
  sites: [Troubles; 4],
  seed: u8,
) {
  set_time_limit(120s)
  mountain = day_with(summit, sites)
  sent = sent_to_climbers(Plan { ..asking_every(minutes), start: 13 }, mountain, seed)
  (called_at, _) = sent.first_where(each => each.1 is not none) else panic("they weren't called")
  var expected = List<Second>()
  for second in 13..called_at by minutes * 60 { expected.push(second) }
  expect sent.filter(each => each.1 is none).map(each => each.0) == expected
}

test "however seldom the climbers are asked, the promises hold" (
  minutes: plans.PollMinutes,
  summit: Troubles,
  sites: [Troubles; 4],
  seed: u8,
) {
  set_time_limit(120s)
  plan = asking_every(minutes)
  mountain = day_with(summit, sites)
  check_promises(plan, mountain, play(plan, mountain, seed))
}

test "however seldom the climbers are asked, a lost call is repeated within 20 seconds" {
  // Each call is first sent while the radio is down.
  (minutes, site, call, called_at) = each(
    (60, Site {}, messages.Call.turn_around, 2400),
    (20, Site {}, messages.Call.leave, 1202),
    (20, Site { fails_at: at(700) }, messages.Call.give_up, 1202),
  )
  summit = Site { ..site, radio_down: during(called_at, called_at + 30) }
  day = play(asking_every(minutes), Conditions { summit, stations: List.filled(4, Site {}) })
  expect day.time_of(:called(call)) == called_at and day.time_of(:team_left) == called_at + 42
}

test "waiting for the climbers' summary wakes no reserve on a good day" (
  minutes: plans.PollMinutes,
) {
  set_time_limit(120s)
  plan = asking_every(minutes)
  day = play(plan, conditions.ideal(plan))
  expect goal.is_met(plan, day.outcome.ledger) and day.battery_used()[2..] == [0, 0]
}

test "however seldom the climbers are asked, a station that fails is replaced as soon" {
  plan = asking_every(each(1, 7, 60))
  day = play(plan, at_hut(Site { fails_at: at(700) }))
  expect day.time_of(:woken(3, window)) == 862 and goal.is_met(plan, day.outcome.ledger)
}

test "a station that has broken off is replaced only at the climbers' next summary" {
  var plan = with_sessions(with_reserves(), session_minutes: 2, gap_seconds: 3)
  plan.summit_poll_minutes = 15

  day = play(plan, at_hut(showery(600, 10, 4)))
  expect day.time_of(:reassessed(1, :broken_off)) == 902 and day.time_of(:woken(3, window)) == 902
}

type ShowerStart = Int where 600 <= it < 900

test "whenever a shower falls on a reserve, having a spare doesn't delay the data" (
  from: ShowerStart,
  length: ClearSpell,
  is_spare_beside_it: Bool,
) {
  set_time_limit(120s)
  var plan = plan_for([station("Col", :n), station("Hut", :s), reserve("Ridge", :e)])
  shower = Site { sky_blocked: during(from, from + length) }
  sites: List<Site> = [Site {}, Site { fails_at: at(0) }, shower]
  alone = play(plan, Conditions { stations: sites }).enough_at(plan) else panic("it had time")

  plan.stations.push(reserve("Cave", if is_spare_beside_it { :e } else { :w }))
  day = play(plan, Conditions { stations: sites + [Site {}] })
  expect day.enough_at(plan) is some(time) and time <= alone
}

type Relief = Int where 300 <= it <= 600
type Absence = Int where 240 <= it <= 560
type Slack = Int where 0 <= it <= 600

test "a reserve that missed its order to stop loses nothing by it, once it's needed again" (
  relieved_at: Relief,
  absence: Absence,
  slack: Slack,
  session_minutes: SessionMinutes,
) {
  set_time_limit(120s)

  // With little slack, a reserve that had really stopped couldn't finish.
  var plan = with_sessions(with_reserves(), session_minutes, gap_seconds: 0)
  plan.turnaround = 901 + slack

  hut = Site { radio_down: during(100, relieved_at), fails_at: at(relieved_at + 30) }
  ridge = Site { radio_down: during(relieved_at, relieved_at + absence) }
  day = play(plan, Conditions { stations: [Site {}, hut, Site {}, ridge] })
  expect day.time_of(:stopped(3)) is some(time) and time <= relieved_at + 22
  expect day.enough_at(plan) == 900 and goal.is_met(plan, day.outcome.ledger)
}
