// The coordinator's line to one station: what it has been told, what it has answered, and so how
// far it can be counted on.
import ./messages { Order, StationReply, poll_interval }
import ./outlook { Outlook }
import ./pace { Pace }
import ./plans { Station }
import ./shortfall { Shortfall }
import ./spans { Second, Span }

pub type Contact {
  warmup: Int,
  pub readonly window: Span? = none,  // When it should record, or none if it should sleep.
  pub readonly order_number: Int = 0,
  pub readonly confirmed_number: Int = 0,
  next_poll: Second,
  pub readonly received_through: Second,
  pub readonly outlook: Outlook,
  quiet_since: Second,
  powered_at: Second,  // When its window has it switch on, if it has one.
  warm_at: Second,     // By its own word, which is later than planned if its order was held up.
  battery_left: Int,
  battery_read_at: Second,
}

pub fn Contact.new(station: Station, min_satellites: Int, start: Second) -> Contact {
  Contact {
    warmup: station.warmup(),
    next_poll: start,
    received_through: start,
    outlook: Outlook(min_satellites, start),
    quiet_since: start,
    powered_at: start,
    warm_at: start,
    battery_left: station.battery(),
    battery_read_at: start,
  }
}

pub fn Contact.order(edit self, now: Second, window: Span?) {
  if @is_settled() { @quiet_since = now }  // Nobody was asking it to speak.
  if window is some(span) { @powered_at = @power_time(now, span.from) }
  @window = window
  @order_number += 1
  @next_poll = now
}

// When it would switch on, or already has, to record from `arrival`.
fn Contact.power_time(self, now: Second, arrival: Second) -> Second {
  earliest = if @window is none { now } else { min(now, @powered_at) }
  max(earliest, arrival - @warmup)
}

pub fn Contact.hear(edit self, now: Second, reply: StationReply) {
  // A reply that was overtaken takes nothing back.
  claim @confirmed_number == max(old @confirmed_number, reply.order_number)
  claim @received_through == max(old @received_through, reply.summary.through)
  claim if reply.summary.sent_at <= old @battery_read_at {
    @battery_left == old @battery_left and @battery_read_at == old @battery_read_at
  } else if old @battery_left > 0 {
    @battery_left == reply.summary.battery_left and @battery_read_at == reply.summary.sent_at
  }

  @quiet_since = now
  @confirmed_number = max(@confirmed_number, reply.order_number)
  @received_through = max(@received_through, reply.summary.through)
  @outlook.add(reply.summary)
  if reply.summary.warm_at is some(time) { @warm_at = max(@warm_at, time) }

  // The first reading of a flat battery is kept, since it's the nearest to when it gave out.
  if reply.summary.sent_at > @battery_read_at and @battery_left > 0 {
    @battery_left = reply.summary.battery_left
    @battery_read_at = reply.summary.sent_at
  }
}

// It's known to be asleep. The reply that said so brought the last of its data.
pub fn Contact.is_settled(self) -> Bool { @window is none and @confirmed_number == @order_number }

pub fn Contact.is_silent(self, now: Second, patience: Int) -> Bool {
  not @is_settled() and now - @quiet_since >= patience
}

// The first second that it has yet to report, and could record in if it were on.
fn Contact.unknown_from(self, now: Second, arrival: Second) -> Second {
  ready_at = max(@power_time(now, arrival) + @warmup, @warm_at)
  max(ready_at, @received_through)
}

pub data Forecast { finish: Second, battery_end: Second }

// When it would have its minutes if it were on and all went well, and when its battery would give
// out. Seconds that it has yet to report are taken to be good, and so are its clear ones that the
// summit has yet to report.
pub fn Contact.forecast(
  self,
  now: Second,
  arrival: Second,
  summit_through: Second,
  missing: Shortfall,
) -> Forecast {
  Forecast {
    finish: @outlook.finish(max(arrival, summit_through), missing, @unknown_from(now, arrival)),
    battery_end: max(@power_time(now, arrival), @battery_read_at) + @battery_left,
  }
}

// The same, if the seconds that it has yet to report go at this pace. It's none if it would never
// finish.
pub fn Contact.forecast_at(
  self,
  pace: Pace,
  now: Second,
  arrival: Second,
  summit_through: Second,
  missing: Shortfall,
) -> Forecast? {
  at_best = @forecast(now, arrival, summit_through, missing)
  from = @unknown_from(now, arrival)
  if at_best.finish <= from { return at_best }
  Forecast { ..at_best, finish: from + (try pace.time_for(at_best.finish - from)) }
}

// Returns the message that's due now, if any.
pub fn Contact.poll(edit self, now: Second) -> Order? {
  if @is_settled() or now < @next_poll { return none }
  @next_poll = now + poll_interval
  Order { number: @order_number, window: @window, received_through: @received_through }
}
