import ./receiver { Summary }
import ./samples { station }

const window = Span { from: 600, to: 2400 }

// It has an hour of battery, and takes a minute to warm up.
fn asleep() -> Contact { Contact(station("Col", :n), 0) }

fn ordered_on() -> Contact {
  var contact = asleep()
  contact.order(0, window)
  contact
}

fn reply(sent_at: Second, order_number: Int = 1, battery_left: Int = 3600) -> StationReply {
  summary = Summary { sent_at, observations: [], through: sent_at, battery_left }
  StationReply { station: 0, order_number, summary }
}

test "an overtaken battery reading doesn't replace a newer one" {
  var contact = ordered_on()
  contact.hear(801, reply(800, battery_left: 50))
  contact.hear(802, reply(700, battery_left: 3000))
  expect contact.battery_end(1000, 600) == 850
  contact.hear(821, reply(820, battery_left: 20))
  expect contact.battery_end(1000, 600) == 840
}

test "a flat battery is dated by its first reading" {
  var contact = ordered_on()
  contact.hear(801, reply(800, battery_left: 0))
  contact.hear(901, reply(900, battery_left: 0))
  expect contact.battery_end(1000, 600) == 800
}

test "an order is repeated, with what has been received, until the station is known to be asleep" {
  var contact = ordered_on()
  contact.hear(701, reply(700))
  contact.order(710, none)
  stop = Order { number: 2, window: none, received_through: 700 }
  expect contact.poll(710) == stop and contact.poll(729) is none and contact.poll(730) == stop

  contact.hear(732, reply(731, order_number: 2))
  contact.hear(733, reply(705, order_number: 1))
  expect contact.is_settled() and contact.received_through == 731 and contact.poll(750) is none
}

test "silence is timed from when a station is woken, and a new order doesn't restart it" {
  var contact = asleep()
  expect not contact.is_silent(1000, patience: 180)
  contact.order(1000, window)
  contact.order(1100, Span { from: 1500, to: 2400 })
  expect not contact.is_silent(1179, patience: 180) and contact.is_silent(1180, patience: 180)
}
