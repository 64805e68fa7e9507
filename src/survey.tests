// The tasks, and what goes between them. The tests in surveys/ check how whole days turn out.
import ./conditions { Site }
import ./samples { two_stations }
import ./spans { Span }
import ./surveys/promises { check_promises }
import ./surveys/runs { asking_every, at, during, play, window, with_reserves }
import ./surveys/troubles { Troubles, day_with }

test "the order in which tasks run changes nothing" {
  set_time_limit(120s)
  weak = Site { loss_percent: 40, max_delay_seconds: 45 }
  mountain = Conditions {
    summit: weak,
    stations: [weak, Site { ..weak, fails_at: at(700) }, weak, weak],
  }

  usual = play(with_reserves(), mountain)
  shuffled = simulate(only: [], () => play(with_reserves(), mountain))
  expect shuffled.news == usual.news and shuffled.totals() == usual.totals()
  check_promises(with_reserves(), mountain, shuffled)
}

// Ten seconds are few enough for many orders to be tried.
test "tasks that all act in the same seconds can run in any order" {
  plan = Plan { ..two_stations(), start: 598, turnaround: 603, collect_time: 5 }
  mountain = Conditions { stations: [Site {}, Site { max_delay_seconds: 2 }] }
  expect simulate(only: [], () => play(plan, mountain)).news == play(plan, mountain).news
}

// What a station did in 1,200 s, and the order that each of its replies said it was following.
data Obedience { seconds_used: Int, following: List<Int> }

// Sends a station these orders, each as its number and its window, ten seconds apart.
fn obedience(orders: [(Int, Span?)]) -> Obedience {
  plan = two_stations()
  mountain = Conditions { stations: [Site {}] }
  with Air = Airwaves(mountain, 1, plan.start) {
    var (following, device, _, _) = tasks.race(
      () => send_orders(orders),
      () => play_station(plan, mountain, 0),
      () => play_climbers(plan, mountain),
      () => air.keep_time(plan.start, 1_000_000),
    )

    device.run_until(1200)
    Obedience { seconds_used: device.seconds_used, following }
  }
}

fn send_orders(orders: [(Int, Span?)]) -> List<Int> {
  var following = List<Int>()
  for i, (number, ordered) in orders {
    Air.send(
      :coordinator,
      :station(0),
      :order(Order { number, window: ordered, received_through: 0 }),
    )
    while air.listen(:coordinator, alarm: 10 * (i + 1))?.messages is some([:station_reply(reply)]) {
      following.push(reply.order_number)
    }
  }

  following
}

test "an overtaken order doesn't wake a station that has been stopped" {
  expect obedience([(2, none), (1, window)]) == Obedience { seconds_used: 0, following: [2, 2] }
}

test "an overtaken order doesn't stop a station that has been woken again" {
  expect obedience([(1, window), (3, window), (2, none), (3, window)])
    == Obedience { seconds_used: 60 + 600, following: [1, 3, 3, 3] }
}

test "a station that can't be told to stop stops itself at the turnaround" {
  day = play(two_stations(), Conditions {
    stations: [Site { radio_down: during(500, 9000) }, Site {}],
  })

  expect day.outcome.stations[0].seconds_used == 60 + 1800
}

// The seconds in which the coordinator sent the climbers anything, each with its call.
fn sent_to_climbers(plan: Plan, mountain: Conditions, seed: Int) -> List<(Second, messages.Call?)> {
  var coordinator = Coordinator(plan), sent = List<(Second, messages.Call?)>()
  with Air = Airwaves(mountain, seed, plan.start) {
    _ = tasks.race(
      () => {
        for now in plan.start..=plan.turnaround {
          heard = if now == plan.start {
            []
          } else {
            air.listen(:coordinator, alarm: now)?.messages else panic("it isn't canceled")
          }

          step = coordinator.step(now, heard)
          transmit(step)
          if step.to_team is some(poll) { sent.push((now, poll.call)) }
        }
      },
      () => play_climbers(plan, mountain),
      () => tasks.map_index(plan.stations.size, i => play_station(plan, mountain, i)),
      () => air.keep_time(plan.start, 1_000_000),
    )
  }

  sent
}

test "whatever the mountain does, the climbers are asked just on time until they're called" (
  minutes: plans.PollMinutes,
  summit: Troubles,
  sites: [Troubles; 4],
  seed: u8,
) {
  set_time_limit(120s)
  mountain = day_with(summit, sites)
  sent = sent_to_climbers(Plan { ..asking_every(minutes), start: 13 }, mountain, seed)
  (called_at, _) = sent.first_where(each => each.1 is not none) else panic("they weren't called")
  var expected = List<Second>()
  for second in 13..called_at by minutes * 60 { expected.push(second) }
  expect sent.filter(each => each.1 is none).map(each => each.0) == expected
}
