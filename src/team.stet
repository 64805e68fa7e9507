// The coordinator's line to the climbers: what to tell them, and when.
import ./messages { Call, TeamPoll, TeamReply, poll_interval }
import ./plans { PollMinutes }
import ./spans { Second }

pub type Team {
  pub readonly start: Second,
  pub readonly poll_minutes: PollMinutes?,
  pub readonly turnaround: Second,
  pub readonly last_call: Call? = none,
  pub readonly has_left: Bool = false,  // They've confirmed a call, and sent their last summary.
  pub readonly received_through: Second,
  pub readonly arrival: Second,  // As they last expected it.
  // They've said that it has failed or run flat.
  pub readonly has_receiver_given_out: Bool = false,
  latest_reply: Second,
  pub readonly last_sent: Second,
}

pub fn Team.new(
  start: Second,
  arrival: Second,
  turnaround: Second,
  poll_minutes: PollMinutes? = none,
) -> Team {
  Team {
    start,
    poll_minutes,
    turnaround,
    received_through: start,
    arrival,
    latest_reply: start,
    last_sent: start,
  }
}

pub fn Team.hear(edit self, reply: TeamReply) {
  @received_through = max(@received_through, reply.summary.through)
  if reply.summary.has_given_out { @has_receiver_given_out = true }
  if reply.has_heard_call { @has_left = true }
  if reply.summary.sent_at > @latest_reply {
    @latest_reply = reply.summary.sent_at
    @arrival = reply.arrival
  }
}

// The seconds between regular polls.
fn Team.regular_interval(self) -> Int {
  if @poll_minutes is some(minutes) { minutes * 60 } else { poll_interval }
}

// Returns the message that's due now, if any. Neither a new call nor its repeats wait for a regular
// poll, which may be an hour away.
pub fn Team.poll(edit self, now: Second, has_enough: Bool) -> TeamPoll? {
  claim if result is some(poll) { @last_call == poll.call } else { @last_call == old @last_call }

  // Climbers who may still be up there are turned around, whatever has been collected.
  claim if now >= @turnaround and not @has_left { @last_call == :turn_around }

  // Until then, they're told to leave as soon as there's enough, and never without it. Only a
  // receiver that has given out brings them down without enough.
  claim if now < @turnaround and not @has_left {
    @last_call
      == if has_enough {
        :leave
      } else if @has_receiver_given_out {
        :receiver_given_out
      } else {
        none
      }
  }

  if @has_left { return none }
  call: Call? = if now >= @turnaround {
    :turn_around
  } else if has_enough {
    :leave
  } else if @has_receiver_given_out {
    :receiver_given_out
  } else {
    none
  }

  is_due = if call is none {
    (now - @start) % @regular_interval() == 0
  } else {
    now - @last_sent >= poll_interval
  }

  if call == @last_call and not is_due { return none }
  @last_call = call
  @last_sent = now
  TeamPoll { call, received_through: @received_through }
}
