// The terms that the coordinator's claims use. None of this runs.
part of coordinator

spec fn confirms_call(message: Message) -> Bool {
  message is :team_reply(reply) and reply.has_heard_call
}

spec fn reports_receiver_given_out(message: Message) -> Bool {
  message is :team_reply(reply) and reply.summary.has_given_out
}

// It's the start, or a whole number of the plan's intervals after it. The 20 seconds are
// README.md's, and aren't `poll_interval`, so that the proof checks that constant.
spec fn is_time_to_ask(plan: Plan, now: Second) -> Bool {
  minutes = plan.summit_poll_minutes else return (now - plan.start) % 20 == 0
  (now - plan.start) % (60 * minutes) == 0
}

// The satellites that the ledger has for this receiver in this second.
spec fn entered(ledger: Ledger, node: Node, second: Int) -> Satellites {
  match node {
    :summit => ledger.at_summit(second)
    :station(i) => ledger.at_station(i, second)
    :coordinator => 0
  }
}

// The satellites that this receiver's own replies have for this second.
spec fn reported(heard: [Message], node: Node, second: Int) -> Satellites {
  last = heard.last() else return 0
  reported(heard[..heard.size - 1], node, second) | reported_in(last, node, second)
}

spec fn reported_in(message: Message, node: Node, second: Int) -> Satellites {
  match message {
    :team_reply(reply) if node is :summit => observed(reply.summary.observations, second)
    :station_reply(reply) if node == :station(reply.station) =>
      observed(reply.summary.observations, second)
    else => 0
  }
}

// Each receiver's entries have gained all that it reported, and nothing else.
spec fn has_entered(after: Ledger, before: Ledger, heard: [Message]) -> Bool {
  every node: Node {
    every second: Int {
      entered(after, node, second)
        == (entered(before, node, second) | reported(heard, node, second))
    }
  }
}

// A station's data is taken as received, and an order as confirmed, only on its own word.
spec fn is_on_its_word(station: Int, heard: [Message], after: Contact, before: Contact) -> Bool {
  through = after.received_through
  number = after.confirmed_number
  (through == before.received_through
      or heard.any(each => is_station_through(each, station, through)))
    and (number == before.confirmed_number
      or heard.any(each => confirms_order(each, station, number)))
}

spec fn confirms_order(message: Message, station: Int, number: Int) -> Bool {
  message is :station_reply(reply) and reply.station == station and reply.order_number == number
}

spec fn is_station_through(message: Message, station: Int, through: Int) -> Bool {
  message is :station_reply(reply) and reply.station == station and reply.summary.through == through
}

spec fn is_summit_through(message: Message, through: Int) -> Bool {
  message is :team_reply(reply) and reply.summary.through == through
}

// The candidates are the plan's stations, and each is on if it had a window.
spec fn describes(candidates: [Candidate], plan: Plan, contacts: [Contact]) -> Bool {
  candidates.size == plan.stations.size
    and contacts.size == plan.stations.size
    and every i, station in plan.stations {
      candidates[i].direction == station.direction
        and candidates[i].is_reserve == station.is_reserve
        and candidates[i].is_on == (contacts[i].window is not none)
    }
}

// These stations are the ones that the roster's rules call for.
spec fn Coordinator.is_right_roster(self, running: [Bool]) -> Bool {
  done = Direction.all.filter(direction => goal.is_done(@plan, @ledger, direction))
  needed = @plan.need.stations
  running.size == @candidates.size
    and (every i, is_running in running {
      is_running == roster.should_run(@candidates, done, needed, i)
    })
    and roster.covers_what_it_can(@candidates, done, needed, running)
    and roster.wakes_none_in_vain(@candidates, done, needed, running)
    and roster.stops_none_too_soon(@candidates, done, needed, running)
}

// Each window runs from the arrival to the turnaround, and the right stations have one. None does
// once the climbers have been called, or if they won't arrive in time.
spec fn Coordinator.has_right_windows(self, before: [Contact]) -> Bool {
  if @first_call is not none or @team.arrival >= @plan.turnaround {
    return every contact in @contacts { contact.window is none }
  }

  describes(@candidates, @plan, before)
    and @is_right_roster(@contacts.map(contact => contact.window is not none))
    and every contact in @contacts {
      if contact.window is some(span) { span.from == @team.arrival and span.to == @plan.turnaround }
    }
}

// There are too few directions, and this station is silent in one of those that are missing.
spec fn Coordinator.is_silent_in_missing_direction(self, station: Int) -> Bool {
  candidate = @candidates.get(station) else return false
  done = Direction.all.filter(direction => goal.is_done(@plan, @ledger, direction))
  candidate.standing is :silent
    and roster.are_too_few(@candidates, done, @plan.need.stations)
    and not roster.is_within_reach(candidate.direction, @candidates, done)
}

// Each order says what its own station should now be doing.
spec fn are_current(orders: [(Int, Order)], contacts: [Contact]) -> Bool {
  every (i, order) in orders {
    contacts.get(i) is some(contact)
      and order.number == contact.order_number
      and order.window == contact.window
      and order.received_through == contact.received_through
  }
}

// A new window gets a higher number, and is sent at once unless the station is known to be asleep.
spec fn is_told(station: Int, orders: [(Int, Order)], after: Contact, before: Contact) -> Bool {
  if after.window == before.window { return after.order_number == before.order_number }
  is_asleep = after.window is none and after.confirmed_number == after.order_number
  after.order_number > before.order_number and (is_asleep or orders.any(each => each.0 == station))
}
