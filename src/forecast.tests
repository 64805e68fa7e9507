import ./messages { StationReply }
import ./receiver { Summary }
import ./samples { clear_sky, station }
import ./sessions
import ./spans { Span }

// What the coordinator knows of a station.
data Known { contact: Contact, outlook: Outlook }

// It has an hour of battery, and takes a minute to warm up.
fn asleep() -> Known {
  Known { contact: Contact(station("Col", :n), 0), outlook: Outlook(4, 0) }
}

fn ordered_on() -> Known {
  var known = asleep()
  known.contact.order(0, Span { from: 600, to: 2400 })
  known
}

fn Known.hear(edit self, now: Second, summary: Summary) {
  @contact.hear(now, StationReply { station: 0, order_number: 1, summary })
  @outlook.add(summary)
}

fn Known.forecast(
  self,
  now: Second,
  arrival: Second,
  summit_through: Second,
  missing: Shortfall,
) -> Forecast {
  Forecast(@contact, @outlook, now, arrival, summit_through, missing)
}

fn nothing_through(through: Second) -> Summary {
  Summary { sent_at: through, observations: [], through, battery_left: 3600 }
}

fn lacking(missing: Int) -> Shortfall { Shortfall { missing } }

test "a station that's asleep has to warm up before it can start on its minutes" {
  expect asleep().forecast(100, 600, 0, missing: lacking(300))
    == Forecast { unknown_from: 600, finish: 900, battery_end: 4140 }
  expect asleep().forecast(1000, 600, 1000, missing: lacking(300))
    == Forecast { unknown_from: 1060, finish: 1360, battery_end: 4600 }
}

test "if the climbers come early, a station that's waiting can switch on now" {
  expect ordered_on().forecast(300, arrival: 200, summit_through: 0, missing: lacking(300)).finish
    == 660
}

test "a station's own word on when it's warm stands, even if an older reply follows" {
  var known = ordered_on()
  for (sent_at, warm_at) in [(590, 650), (560, 600)] {
    known.hear(591, Summary { ..nothing_through(sent_at), warm_at })
  }

  expect known.forecast(591, 600, 540, missing: lacking(300)).finish == 950
}

// It has reported up to 800 s, and had enough satellites only in this stretch.
fn clear_only(from: Second, to: Second) -> Known {
  var known = ordered_on()
  known.hear(801, Summary { ..nothing_through(800), observations: [clear_sky(from, to)] })
  known
}

test "seconds that either end has yet to report are taken to be good" {
  known = clear_only(600, 800)
  expect known.forecast(1000, 600, summit_through: 700, missing: lacking(100)).finish == 800
  expect known.forecast(1000, 600, summit_through: 960, missing: lacking(100)).finish == 900
}

test "seconds that the station says it missed aren't, even before the summit reports them" {
  expect clear_only(770, 800).forecast(1000, 600, summit_through: 700, missing: lacking(100)).finish
    == 870
}

test "nor are those before the climbers arrive" {
  expect clear_only(600, 800).forecast(801, 750, summit_through: 0, missing: lacking(100)).finish
    == 850
}

test "a station that was stopped keeps the seconds that the summit has yet to report" {
  var known = clear_only(600, 800)
  known.contact.order(801, none)
  expect known.forecast(1000, 600, summit_through: 600, missing: lacking(300)).finish == 1160
}

// It has a session that ended at `latest_end`, and lacks 30 s. Sessions last 120 s.
fn nearly_done(latest_end: Second) -> Shortfall {
  rule = sessions.Rule { min_seconds: 120, max_gap: 5 }
  Shortfall { missing: 30, rule, latest_length: 270, latest_end }
}

test "seconds that are taken to be good continue the latest piece, or else begin a new one" {
  expect clear_only(705, 800).forecast(801, 600, 700, nearly_done(700)).finish == 735
  expect clear_only(706, 800).forecast(801, 600, 700, nearly_done(700)).finish == 826
  expect clear_only(706, 794).forecast(801, 600, 700, nearly_done(700)).finish == 920
}

test "a station that was stopped needs a whole session once it's warm again" {
  var known = clear_only(600, 800)
  known.contact.order(801, none)
  expect known.forecast(801, 600, 800, nearly_done(800)).finish == 801 + 60 + 120
}
