// The coordinator's line to one station: what it has been told, and what it has answered.
import ./messages { Order, StationReply, poll_interval }
import ./spans { Second, Span }

pub type Contact {
  pub readonly window: Span? = none,  // When it should record, or none if it should sleep.
  order_number: Int = 0,
  confirmed_number: Int = 0,
  next_poll: Second,
  pub readonly received_through: Second,
}

pub fn Contact.new(start: Second) -> Contact {
  Contact { next_poll: start, received_through: start }
}

pub fn Contact.order(edit self, now: Second, window: Span?) {
  @window = window
  @order_number += 1
  @next_poll = now
}

pub fn Contact.hear(edit self, reply: StationReply) {
  @confirmed_number = max(@confirmed_number, reply.order_number)
  @received_through = max(@received_through, reply.summary.through)
}

// It's known to be asleep. The reply that said so brought the last of its data.
pub fn Contact.is_settled(self) -> Bool { @window is none and @confirmed_number == @order_number }

// Returns the message that's due now, if any.
pub fn Contact.poll(edit self, now: Second) -> Order? {
  if @is_settled() or now < @next_poll { return none }
  @next_poll = now + poll_interval
  Order { number: @order_number, window: @window, received_through: @received_through }
}
