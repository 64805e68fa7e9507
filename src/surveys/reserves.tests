// Which reserves are woken and stopped, and that it's soon enough.
import ../conditions { Conditions, Site }
import ../goal
import ../plans { Plan }
import ../samples { SessionMinutes, plan_for, station, with_sessions }
import ../spans { Second }
import ./runs { Run, at, at_hut, during, play, reserve, showery, window, with_hut, with_reserves }
import ./troubles { ClearSpell, Troubles, site_with }

test "reserves use no battery on a good day" {
  expect with_hut(Site {}).battery_used() == [363, 363, 0, 0]
}

test "a failed station is replaced from a direction that's still needed" {
  day = with_hut(Site { fails_at: at(700) })
  expect day.time_of(:woken(3, window)) == 862 and day.time_of(:woken(2, window)) is none
  expect day.time_of(:stopped(0)) == 902 and day.time_of(:called(:leave)) == 1264
}

test "a station that's dead from the start costs the climbers nothing" {
  expect with_hut(Site { fails_at: at(0) }).time_of(:called(:leave)) == 902
}

test "a reserve goes back to sleep if it was only a radio that failed" {
  day = with_hut(Site { radio_down: during(100, 400) })
  expect day.time_of(:woken(3, window)) == 262 and day.time_of(:stopped(3)) == 402
  expect day.battery_used()[3] == 0
}

test "whatever befalls one station, the climbers get their data" (troubles: Troubles, which: Bool) {
  set_time_limit(120s)
  var sites = List.filled(4, Site {})
  sites[Int(which)] = site_with(troubles)
  expect play(with_reserves(), Conditions { stations: sites }).time_of(:called(:leave)) is not none
}

type Shower = Int where 1 <= it <= 45
type Deadline = Int where 1450 <= it <= 1800
type Charge = u32 where 11 <= it <= 24

test "a station that loses a steady share of its time can't fail a day that a reserve could save" (
  least: Shower,
  are_long: Bool,
  turnaround: Deadline,
  battery_minutes: Charge,
  is_reserve: Bool,
) {
  set_time_limit(120s)
  var plan = Plan { ..with_reserves(), turnaround }
  plan.need.minutes = 10
  plan.stations[1] = plans.Station { ..station("Hut", :s), battery_minutes, is_reserve }
  period = if are_long { 180 } else { 60 }
  for lost in least..period by period / 4 {
    hut = showery(600, period, lost)
    day = play(plan, at_hut(hut))

    // Its pace is known at 782 s, and a reserve that's woken then has its minutes by 1,443 s.
    expect goal.is_met(plan, day.outcome.ledger)
  }
}

test "a warm reserve isn't stopped for a station that has only just got its order" {
  expect with_hut(Site { radio_down: during(0, 590) }).time_of(:called(:leave)) == 902
}

type Return = Int where 200 <= it <= 1000
type Warmup = u32 where it <= 9

test "a station that comes back late costs no more time than a dead one" (
  back_at: Return,
  warmup_minutes: Warmup,
) {
  set_time_limit(120s)
  var plan = with_reserves()
  plan.stations[1].warmup_minutes = warmup_minutes
  late = Site { radio_down: during(0, back_at) }
  day = play(plan, at_hut(late))

  // Its reserve was woken in time, and could have had its minutes as soon as anyone.
  expect day.enough_at(plan) == 900
}

test "a reserve that's snowed in doesn't push out one that's getting there slowly" {
  plan =
    plan_for([station("Col", :n), station("Hut", :s), reserve("Ridge", :e), reserve("Cave", :w)])
  var showers = Site {}
  for from in 600..2400 by 180 { showers.sky_blocked += during(from, from + 120) }
  snow = Site { sky_blocked: during(0, 9000) }
  day = play(plan, Conditions { stations: [Site {}, Site { fails_at: at(0) }, showers, snow] })
  expect day.time_of(:called(:leave)) is not none
  expect day.time_of(:reassessed(3, :sound)) is none
}

type ShowerStart = Int where 600 <= it < 900

test "whenever a shower falls on a reserve, having a spare doesn't delay the data" (
  from: ShowerStart,
  length: ClearSpell,
  is_spare_beside_it: Bool,
) {
  set_time_limit(120s)
  var plan = plan_for([station("Col", :n), station("Hut", :s), reserve("Ridge", :e)])
  shower = Site { sky_blocked: during(from, from + length) }
  sites: List<Site> = [Site {}, Site { fails_at: at(0) }, shower]
  alone = play(plan, Conditions { stations: sites }).enough_at(plan) else panic("it had time")

  plan.stations.push(reserve("Cave", if is_spare_beside_it { :e } else { :w }))
  day = play(plan, Conditions { stations: sites + [Site {}] })
  expect day.enough_at(plan) is some(time) and time <= alone
}

type Relief = Int where 300 <= it <= 600
type Absence = Int where 240 <= it <= 560
type Slack = Int where 0 <= it <= 600

test "a reserve that missed its order to stop loses nothing by it, once it's needed again" (
  relieved_at: Relief,
  absence: Absence,
  slack: Slack,
  session_minutes: SessionMinutes,
) {
  set_time_limit(120s)

  // With little slack, a reserve that had really stopped couldn't finish.
  var plan = with_sessions(with_reserves(), session_minutes, gap_seconds: 0)
  plan.turnaround = 901 + slack

  hut = Site { radio_down: during(100, relieved_at), fails_at: at(relieved_at + 30) }
  ridge = Site { radio_down: during(relieved_at, relieved_at + absence) }
  day = play(plan, Conditions { stations: [Site {}, hut, Site {}, ridge] })
  expect day.time_of(:stopped(3)) is some(time) and time <= relieved_at + 22
  expect day.enough_at(plan) == 900 and goal.is_met(plan, day.outcome.ledger)
}

// The summit's radio is down from just before the arrival.
fn with_summit_unheard(until: Second, hut: Site) -> Run {
  with_hut(hut, summit: Site { radio_down: during(590, until) })
}

test "a snowed-in station is replaced even while the summit can't be heard" {
  day = with_summit_unheard(2200, Site { sky_blocked: during(0, 9000) })
  expect day.time_of(:called(:leave)) == 2202
}

test "while the summit can't be heard, a reserve isn't stopped for a station that has nothing" {
  hut = Site { radio_down: during(100, 780), sky_blocked: during(0, 780) }
  expect with_summit_unheard(2200, hut).enough_at(with_reserves()) == 900
}

type Outage = Int where 600 <= it <= 2380

test "whatever befalls one station, there's enough once the summit is heard again" (
  troubles: Troubles,
  until: Outage,
) {
  set_time_limit(120s)
  expect with_summit_unheard(until, site_with(troubles)).time_of(:called(:leave)) is not none
}

type Thaw = Int where 5 <= it <= 16

test "a station that comes back from the snow costs no more time than a dead one" (
  minute: Thaw,
  until: Outage,
) {
  set_time_limit(120s)
  hut = Site { radio_down: during(100, minute * 60), sky_blocked: during(0, minute * 60) }
  expect with_summit_unheard(until, hut).enough_at(with_reserves()) == 900
}
