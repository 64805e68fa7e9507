// The coordinator's line to one station: what it has been told, and what it has answered.
import ./messages { Order, StationReply, poll_interval }
import ./plans { Station }
import ./spans { Second, Span }

pub type Contact {
  warmup: Int,
  pub readonly window: Span? = none,  // When it should record, or none if it should sleep.
  pub readonly order_number: Int = 0,
  pub readonly confirmed_number: Int = 0,
  next_poll: Second,
  pub readonly received_through: Second,
  quiet_since: Second,
  powered_at: Second,  // When its window has it switch on, if it has one.
  warm_at: Second,     // By its own word, which is later than planned if its order was held up.
  battery_left: Int,
  battery_read_at: Second,
}

pub fn Contact.new(station: Station, start: Second) -> Contact {
  Contact {
    warmup: station.warmup(),
    next_poll: start,
    received_through: start,
    quiet_since: start,
    powered_at: start,
    warm_at: start,
    battery_left: station.battery(),
    battery_read_at: start,
  }
}

pub fn Contact.order(edit self, now: Second, window: Span?) {
  if @is_settled() { @quiet_since = now }  // Nobody was asking it to speak.
  if window is some(span) { @powered_at = @power_time(now, span.from) }
  @window = window
  @order_number += 1
  @next_poll = now
}

// When it would switch on, or already has, to record from `arrival`.
fn Contact.power_time(self, now: Second, arrival: Second) -> Second {
  earliest = if @window is none { now } else { min(now, @powered_at) }
  max(earliest, arrival - @warmup)
}

pub fn Contact.hear(edit self, now: Second, reply: StationReply) {
  // A reply that was overtaken takes nothing back.
  claim @confirmed_number == max(old @confirmed_number, reply.order_number)
  claim @received_through == max(old @received_through, reply.summary.through)
  claim if reply.summary.sent_at <= old @battery_read_at {
    @battery_left == old @battery_left and @battery_read_at == old @battery_read_at
  } else if old @battery_left > 0 {
    @battery_left == reply.summary.battery_left and @battery_read_at == reply.summary.sent_at
  }

  @quiet_since = now
  @confirmed_number = max(@confirmed_number, reply.order_number)
  @received_through = max(@received_through, reply.summary.through)
  if reply.summary.warm_at is some(time) { @warm_at = max(@warm_at, time) }

  // The first reading of a flat battery is kept, since it's the nearest to when it gave out.
  if reply.summary.sent_at > @battery_read_at and @battery_left > 0 {
    @battery_left = reply.summary.battery_left
    @battery_read_at = reply.summary.sent_at
  }
}

// It's known to be asleep. The reply that said so brought the last of its data.
pub fn Contact.is_settled(self) -> Bool { @window is none and @confirmed_number == @order_number }

pub fn Contact.is_silent(self, now: Second, patience: Int) -> Bool {
  not @is_settled() and now - @quiet_since >= patience
}

// The first second that it has yet to report, and could record in if it were on.
pub fn Contact.unknown_from(self, now: Second, arrival: Second) -> Second {
  ready_at = max(@power_time(now, arrival) + @warmup, @warm_at)
  max(ready_at, @received_through)
}

// When its battery would give out, if it were on.
pub fn Contact.battery_end(self, now: Second, arrival: Second) -> Second {
  max(@power_time(now, arrival), @battery_read_at) + @battery_left
}

// Returns the message that's due now, if any.
pub fn Contact.poll(edit self, now: Second) -> Order? {
  if @is_settled() or now < @next_poll { return none }
  @next_poll = now + poll_interval
  Order { number: @order_number, window: @window, received_through: @received_through }
}
