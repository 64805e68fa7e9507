// When the climbers are called down, and how the call gets through.
import ../conditions { Conditions, Site }
import ../plans { Plan }
import ../samples { two_stations }
import ./runs { at, during, play, with_hut, with_reserves }
import ./troubles { Troubles, When, site_with }

test "on a good day the climbers wait only for their minutes" {
  day = play(two_stations(), Conditions { stations: [Site {}, Site {}] })
  expect day.time_of(:called(:leave)) == 902 and day.time_of(:called(:turn_around)) is none
  expect day.totals() == [303, 303]
  expect day.outcome.stations.all(device => device.seconds_used == 60 + 303)
}

test "what's recorded while a radio is down counts once it's back" {
  day = play(two_stations(), Conditions {
    stations: [Site { radio_down: during(500, 1500) }, Site {}],
  })

  expect day.time_of(:called(:leave)) == 1502 and day.totals()[0] == 903
}

test "with every radio dead, the turnaround is still sent on time" {
  dead = Site { loss_percent: 100 }
  day = play(two_stations(), Conditions { summit: dead, stations: [dead, dead] })
  expect day.time_of(:called(:turn_around)) == 2400 and day.time_of(:team_unconfirmed) == 3300
  expect day.totals() == [0, 0]
  expect day.outcome.summit.seconds_used == 1800  // The climbers stopped by their own watch.
}

test "the turnaround reaches the climbers, even if their receiver has just failed" {
  summit = each(Site {}, Site { fails_at: at(2390) })
  dead = Site { loss_percent: 100 }
  day = play(two_stations(), Conditions { summit, stations: [dead, dead] })
  expect day.time_of(:called(:turn_around)) == 2400 and day.time_of(:team_left) == 2402
}

test "a turnaround that's lost is repeated until it gets through" {
  summit = Site { sky_blocked: during(0, 9000), radio_down: during(2400, 2430) }
  day = play(two_stations(), Conditions { summit, stations: [Site {}, Site {}] })
  expect day.time_of(:team_left) == 2442
}

type CollectMinutes = Int where 0 <= it <= 20
type Blackout = Int where 1 <= it <= 880

test "climbers who are back on the air within 15 minutes of the turnaround hear it" (
  minutes: CollectMinutes,
  blackout: Blackout,
) {
  set_time_limit(120s)
  plan = Plan { ..two_stations(), collect_time: minutes * 60 }
  back_at = 2400 + blackout
  summit = Site { radio_down: during(700, back_at) }
  day = play(plan, Conditions { summit, stations: [Site {}, Site {}] })
  expect day.time_of(:called(:turn_around)) == 2400
  expect day.time_of(:team_left) == back_at.round_up(20) + 2 and day.totals() == [1800, 1800]
}

test "climbers whose receiver works aren't called down early without enough" (
  troubles: Troubles,
  sites: [Troubles; 2],
  seed: u8,
) {
  set_time_limit(120s)
  summit = Site { ..site_with(troubles), fails_at: none, battery_minutes: none }
  mountain = Conditions { summit, stations: sites.map(each => site_with(each)) }
  day = play(two_stations(), mountain, seed)
  expect day.first_call_at() is some(time) and time >= (day.enough_at(two_stations()) else 2400)
}

test "no reserve is woken to pair with a summit receiver that has given out" {
  (summit, heard_at) = each((Site { battery_minutes: 2 }, 722), (Site { fails_at: at(700) }, 702))
  day = with_hut(Site { fails_at: at(800) }, summit)
  expect day.battery_used()[2..] == [0, 0] and day.time_of(:called(:receiver_given_out)) == heard_at
}

type Lifetime = Int where 0 <= it <= 6

test "a reserve is woken only while the summit can still record" (
  minutes: Lifetime,
  is_flat: Bool,
  hut_breaks: When,
  sites: [Troubles; 4],
) {
  set_time_limit(120s)
  end = 600 + minutes * 60
  summit = if is_flat { Site { battery_minutes: u32(minutes) } } else { Site { fails_at: at(end) } }
  var stations = sites.map(each => site_with(each))
  stations[1].fails_at = at(hut_breaks * 60)
  day = play(with_reserves(), Conditions { summit, stations })

  // The climbers say so when they're next asked.
  for (now, event) in day.news {
    if event is :woken(2 | 3, _) { expect now < end + 22 }
  }
}

type Breakdown = Int where 0 <= it <= 2400

test "nobody waits or runs for a summit receiver that has given out" (
  end: Breakdown,
  is_flat: Bool,
  sites: [Troubles; 4],
) {
  set_time_limit(120s)
  summit = if is_flat and end >= 600 {
    Site { battery_minutes: u32((end - 600) / 60) }
  } else {
    Site { fails_at: at(end) }
  }

  day = play(with_reserves(), Conditions { summit, stations: sites.map(each => site_with(each)) })

  // The climbers say so when they're next asked, and each message takes a second.
  expect day.time_of(:team_left) is some(time) and time <= end + 22
  for (now, event) in day.news {
    if event is :woken(i, _) {
      expect day.news.any(item => item.1 == :stopped(i) and now < item.0 <= end + 20)
    }
  }
}
