import ./receiver { Summary }
import ./samples { clear_sky, station }
import ./sessions

const window = Span { from: 600, to: 2400 }

// It has an hour of battery, and takes a minute to warm up.
fn asleep() -> Contact { Contact(station("Col", :n), 4, 0) }

fn ordered_on() -> Contact {
  var contact = asleep()
  contact.order(0, window)
  contact
}

fn reply(sent_at: Second, order_number: Int = 1, battery_left: Int = 3600) -> StationReply {
  summary = Summary { sent_at, observations: [], through: sent_at, battery_left }
  StationReply { station: 0, order_number, summary }
}

fn lacking(missing: Int) -> Shortfall { Shortfall { missing } }

fn Contact.battery_end(self) -> Second {
  @forecast(1000, 600, 1000, missing: lacking(300)).battery_end
}

test "an overtaken battery reading doesn't replace a newer one" {
  var contact = ordered_on()
  contact.hear(801, reply(800, battery_left: 50))
  contact.hear(802, reply(700, battery_left: 3000))
  expect contact.battery_end() == 850
  contact.hear(821, reply(820, battery_left: 20))
  expect contact.battery_end() == 840
}

test "a flat battery is dated by its first reading" {
  var contact = ordered_on()
  contact.hear(801, reply(800, battery_left: 0))
  contact.hear(901, reply(900, battery_left: 0))
  expect contact.battery_end() == 800
}

test "an order is repeated, with what has been received, until the station is known to be asleep" {
  var contact = ordered_on()
  contact.hear(701, reply(700))
  contact.order(710, none)
  stop = Order { number: 2, window: none, received_through: 700 }
  expect contact.poll(710) == stop and contact.poll(729) is none and contact.poll(730) == stop

  contact.hear(732, reply(731, order_number: 2))
  contact.hear(733, reply(705, order_number: 1))
  expect contact.is_settled() and contact.received_through == 731 and contact.poll(750) is none
}

test "silence is timed from when a station is woken, and a new order doesn't restart it" {
  var contact = asleep()
  expect not contact.is_silent(1000, patience: 180)
  contact.order(1000, window)
  contact.order(1100, Span { from: 1500, to: 2400 })
  expect not contact.is_silent(1179, patience: 180) and contact.is_silent(1180, patience: 180)
}

test "a station that's asleep has to warm up before it can start on its minutes" {
  expect asleep().forecast(100, 600, 0, missing: lacking(300))
    == Forecast { finish: 900, battery_end: 4140 }
  expect asleep().forecast(1000, 600, 1000, missing: lacking(300))
    == Forecast { finish: 1360, battery_end: 4600 }
}

test "if the climbers come early, a station that's waiting can switch on now" {
  expect ordered_on().forecast(300, arrival: 200, summit_through: 0, missing: lacking(300)).finish
    == 660
}

test "a station's own word on when it's warm stands, even if an older reply follows" {
  var contact = ordered_on()
  for (sent_at, warm_at) in [(590, 650), (560, 600)] {
    var answer = reply(sent_at)
    answer.summary.warm_at = warm_at
    contact.hear(591, answer)
  }

  expect contact.forecast(591, 600, 540, missing: lacking(300)).finish == 950
}

// It has reported up to 800 s, and had enough satellites only in this stretch.
fn clear_only(from: Second, to: Second) -> Contact {
  var contact = ordered_on(), answer = reply(800)
  answer.summary.observations = [clear_sky(from, to)]
  contact.hear(801, answer)
  contact
}

test "seconds that either end has yet to report are taken to be good" {
  contact = clear_only(600, 800)
  expect contact.forecast(1000, 600, summit_through: 700, missing: lacking(100)).finish == 800
  expect contact.forecast(1000, 600, summit_through: 960, missing: lacking(100)).finish == 900
}

test "seconds that the station says it missed aren't, even before the summit reports them" {
  expect clear_only(770, 800).forecast(1000, 600, summit_through: 700, missing: lacking(100)).finish
    == 870
}

test "nor are those before the climbers arrive" {
  expect clear_only(600, 800).forecast(801, 750, summit_through: 0, missing: lacking(100)).finish
    == 850
}

test "a station that was stopped keeps the seconds that the summit has yet to report" {
  var contact = clear_only(600, 800)
  contact.order(801, none)
  expect contact.forecast(1000, 600, summit_through: 600, missing: lacking(300)).finish == 1160
}

// It has a session that ended at `latest_end`, and lacks 30 s. Sessions last 120 s.
fn nearly_done(latest_end: Second) -> Shortfall {
  rule = sessions.Rule { min_seconds: 120, max_gap: 5 }
  Shortfall { missing: 30, rule, latest_length: 270, latest_end }
}

test "seconds that are taken to be good continue the latest piece, or else begin a new one" {
  expect clear_only(705, 800).forecast(801, 600, 700, nearly_done(700)).finish == 735
  expect clear_only(706, 800).forecast(801, 600, 700, nearly_done(700)).finish == 826
  expect clear_only(706, 794).forecast(801, 600, 700, nearly_done(700)).finish == 920
}

test "a station that was stopped needs a whole session once it's warm again" {
  var contact = clear_only(600, 800)
  contact.order(801, none)
  expect contact.forecast(801, 600, 800, nearly_done(800)).finish == 801 + 60 + 120
}
