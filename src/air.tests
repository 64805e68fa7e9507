import ./conditions { Period }
import ./messages { TeamPoll }

data Delivery { sent_at: Second, heard_at: Second }

// Polls the summit in each of the first 200 seconds, and returns what it has heard by 600 s.
fn deliveries(site: Site, seed: Int = 1, speed: Speed = 100) -> List<Delivery> {
  with Air = Airwaves(Conditions { summit: site, stations: [] }, seed, 0) {
    (_, heard, _) = tasks.race(poll_summit, note_polls, () => keep_time(0, speed))
    heard
  }
}

fn poll_summit() {
  for now in 0..200 {
    Air.send(:coordinator, :summit, :team_poll(TeamPoll { call: none, received_through: now }))
    expect listen(:coordinator, now + 1)?.now == now + 1
  }

  expect listen(:coordinator, 600)?.now == 600
}

fn note_polls() -> List<Delivery> {
  var log = List<Delivery>()
  while listen(:summit) is some(heard) {
    for message in heard.messages {
      :team_poll(poll) = message else panic("only polls are sent")
      log.push(Delivery { sent_at: poll.received_through, heard_at: heard.now })
    }
  }

  log
}

test "a good link takes a second, and the clock keeps its pace" {
  began = Clock.monotonic()
  expect deliveries(Site {}, speed: 2)
    == List.filled_by(200, i => Delivery { sent_at: i, heard_at: i + 1 })
  expect 300s <= Clock.monotonic() - began < 301s
}

test "nothing is sent while a radio is down" {
  down = Period { from: Moment.from_seconds(2), to: Moment.from_seconds(199) }
  expect deliveries(Site { radio_down: [down] }).map(each => each.sent_at) == [0, 1, 199]
}

const weak = Site { loss_percent: 50, max_delay_seconds: 30 }

test "a weak link loses, delays and reorders" {
  log = deliveries(weak)
  expect 70 < log.size < 130 and log.all(each => 1 <= each.heard_at - each.sent_at <= 30)
  expect not log.map(each => each.sent_at).is_sorted()
  expect log != deliveries(weak, seed: 2)
}

test "neither the speed nor the order of tasks changes what's heard" {
  expect simulate(only: [], () => deliveries(weak, speed: 1_000_000)) == deliveries(weak)
}
