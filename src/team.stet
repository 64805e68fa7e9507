// The coordinator's line to the climbers: what to tell them, and when.
import ./messages { Call, TeamPoll, TeamReply, poll_interval }
import ./spans { Second }

pub type Team {
  pub readonly turnaround: Second,
  pub readonly last_call: Call? = none,
  pub readonly has_left: Bool = false,  // They've confirmed a call, and sent their last summary.
  pub readonly received_through: Second,
  pub readonly arrival: Second,                 // As they last expected it.
  pub readonly is_receiver_dead: Bool = false,  // They've said that it has failed or run flat.
  latest_reply: Second,
  next_poll: Second,
}

pub fn Team.new(start: Second, arrival: Second, turnaround: Second) -> Team {
  Team { turnaround, received_through: start, arrival, latest_reply: start, next_poll: start }
}

pub fn Team.hear(edit self, reply: TeamReply) {
  @received_through = max(@received_through, reply.summary.through)
  if reply.summary.is_final { @is_receiver_dead = true }
  if reply.has_heard_call { @has_left = true }
  if reply.summary.sent_at > @latest_reply {
    @latest_reply = reply.summary.sent_at
    @arrival = reply.arrival
  }
}

// Returns the message that's due now, if any. A new call never waits for the next regular poll.
pub fn Team.poll(edit self, now: Second, has_enough: Bool) -> TeamPoll? {
  claim if result is some(poll) { @last_call == poll.call } else { @last_call == old @last_call }

  // Climbers who may still be up there are turned around, whatever has been collected.
  claim if now >= @turnaround and not @has_left { @last_call == :turn_around }

  // Until then, they're told to leave as soon as there's enough, and never without it. Only a
  // dead receiver brings them down without enough.
  claim if now < @turnaround and not @has_left {
    @last_call == if has_enough { :leave } else if @is_receiver_dead { :give_up } else { none }
  }

  if @has_left { return none }
  call: Call? = if now >= @turnaround {
    :turn_around
  } else if has_enough {
    :leave
  } else if @is_receiver_dead {
    :give_up
  } else {
    none
  }

  if call == @last_call and now < @next_poll { return none }
  @last_call = call
  @next_poll = now + poll_interval
  TeamPoll { call, received_through: @received_through }
}
