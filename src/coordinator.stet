// Turns what's heard into orders and news, a second at a time. It uses no radio and no clock.
part coordinator_rules

import ./contact { Contact }
import ./goal
import ./judge { Evidence, Judge, Standing }
import ./messages { Call, Message, Node, Order, TeamPoll }
import ./overlap { Ledger, Satellites, observed }
import ./plans { Direction, Plan }
import ./roster { Candidate }
import ./spans { Second, Span }
import ./team { Team }

const progress_interval = 300

// Climbers who don't answer are called for at least this many seconds after the turnaround.
const min_calling_time = 900

// News for the surveyors. Stations go by their places in the plan.
pub type Event =
  | woken(station: Int, window: Span)
  | stopped(station: Int)
  | reassessed(station: Int, Standing)
  | short_of_stations
  | arrival_changed(Second)
  | progress(summit_through: Second, totals: List<Total>)
  | called(Call)
  | team_left
  | team_unconfirmed
  | station_unconfirmed(station: Int)

// What a station has in sessions, and the length of its latest piece if that's a scrap.
pub data Total { station: Int, seconds: Int, scrap: Int? = none }

pub data Step {
  to_team: TeamPoll? = none,
  to_stations: List<(Int, Order)> = [],
  events: List<Event> = [],
  is_last: Bool = false,
}

pub type Coordinator {
  pub readonly plan: Plan,
  pub readonly ledger: Ledger,
  team: Team,
  contacts: List<Contact>,
  judges: List<Judge>,
  is_short: Bool = false,
  first_call: (Second, Call)? = none,
  candidates: ProofOnly<List<Candidate>> = proof_only([]),  // As they were last judged.
}
  claim @team.turnaround == @plan.turnaround
  claim @team.start == @plan.start and @team.poll_minutes == @plan.summit_poll_minutes
  claim @ledger.min_satellites == @plan.need.satellites
  claim @ledger.rule.min_seconds == 60 * Int(@plan.need.session_minutes else 0)
  claim @ledger.rule.max_gap == (@plan.need.gap_seconds else 0)
  claim @ledger.station_count() == @plan.stations.size
  claim @contacts.size == @plan.stations.size
  claim if @first_call is none { @team.last_call is none }

pub fn Coordinator.new(plan: Plan) -> Coordinator {
  claim identical(result.plan, plan)
  claim result.first_call is none
    and not result.team.has_left
    and not result.team.has_receiver_given_out
  claim result.team.received_through == plan.start
  claim every contact in result.contacts {
    contact.window is none
      and contact.received_through == plan.start
      and contact.confirmed_number == contact.order_number
  }

  claim every node: Node {
    every second: Int { entered(result.ledger, node, second) == 0 }
  }

  Coordinator {
    plan,
    ledger: Ledger(plan.stations.size, plan.need.satellites, plan.need.rule()),
    team: Team(plan.start, plan.arrival, plan.turnaround, plan.summit_poll_minutes),
    contacts: plan.stations.map(station => Contact(station, plan.start)),
    judges: List.filled_by(plan.stations.size, i => Judge(plan, i)),
  }
}

// Call this in every second, with the messages that came in it.
pub fn Coordinator.step(edit self, now: Second, heard: [Message]) -> Step {
  claim identical(@plan, old @plan)

  // No summary is dropped, made up, or entered for the wrong receiver.
  claim has_entered(@ledger, old @ledger, heard)

  // No receiver is told to stop sending data that hasn't come.
  claim every i, contact in @contacts { is_on_its_word(i, heard, contact, (old @contacts)[i]) }
  claim @team.received_through == old @team.received_through
    or heard.any(message => is_summit_through(message, @team.received_through))
  claim if result.to_team is some(poll) { poll.received_through == @team.received_through }

  claim if result.to_team is some(poll) {
    @team.last_call == poll.call
  } else {
    @team.last_call == old @team.last_call
  }

  // Until the first call, the climbers are asked at the plan's times, and at no others.
  claim if @first_call is none and not @team.has_left {
    (result.to_team is not none) == is_time_to_ask(@plan, now)
  }

  // Sparing their radio never leaves an unconfirmed call unsent for 20 seconds. That's the number
  // that README.md promises. Don't write `poll_interval` for it, or a wrong change to that constant
  // would change the claim too, and still be proved.
  claim @team.last_sent == if result.to_team is none { old @team.last_sent } else { now }
  claim if @team.last_call is not none and not @team.has_left { now - @team.last_sent < 20 }

  // The climbers are never told that there's enough when there isn't, or turned around early.
  claim if result.to_team?.call == :leave { goal.is_success(@plan, @ledger) }
  claim if result.to_team?.call == :turn_around { now >= @plan.turnaround }

  // Without enough, they're called down early only on their own word that their receiver has given
  // out.
  claim if result.to_team?.call is not none and now < @plan.turnaround {
    goal.is_success(@plan, @ledger) or @team.has_receiver_given_out
  }

  claim @team.has_receiver_given_out
    == (old @team.has_receiver_given_out
      or heard.any(message => reports_receiver_given_out(message)))

  // While they may still be up there, a call that's due has been sent.
  claim if not @team.has_left {
    if now >= @plan.turnaround {
      @team.last_call == :turn_around
    } else if goal.is_success(@plan, @ledger) {
      @team.last_call == :leave
    } else if @team.has_receiver_given_out {
      @team.last_call == :receiver_given_out
    }
  }

  // Nor does the survey end on them before the turnaround has been sent, and given time to be
  // heard. The 15 minutes are README.md's too, and aren't `min_calling_time` for the same reason.
  claim if result.is_last { @team.has_left or @team.last_call == :turn_around }
  claim if result.is_last and not @team.has_left {
    now - @plan.turnaround >= 15 * 60 and now - @plan.turnaround >= @plan.collect_time
  }

  // They're taken to have left only on their own word.
  claim @team.has_left == (old @team.has_left or heard.any(message => confirms_call(message)))

  // The stations are told to do what the roster's rules call for, until the first call.
  claim (@first_call is none) == (old @first_call is none and result.to_team?.call is none)
  claim @has_right_windows(old @contacts)
  claim are_current(result.to_stations, @contacts)
  claim every i, contact in @contacts {
    is_told(i, result.to_stations, contact, (old @contacts)[i])
  }

  // A silent station may be recording what's missing, so no order, new or repeated, stops it then.
  claim if @first_call is none and @team.arrival < @plan.turnaround {
    every (i, order) in result.to_stations {
      if @is_silent_in_missing_direction(i) { order.window is not none }
    }
  }

  // No battery goes to a direction that has its minutes.
  claim every i, station in @plan.stations {
    if goal.is_done(@plan, @ledger, station.direction) { @contacts[i].window is none }
  }

  var step = Step {}
  @hear_all(now, heard, edit step.events)
  step.to_team = @call_team(now, edit step.events)
  step.to_stations = @direct_stations(now, edit step.events)
  if @progress(now) is some(event) { step.events.push(event) }
  step.is_last = @is_over(now)
  if step.is_last { @list_unconfirmed(edit step.events) }
  step
}

fn Coordinator.hear_all(edit self, now: Second, heard: [Message], edit events: List<Event>) {
  claim has_entered(@ledger, old @ledger, heard)
  claim every i, contact in @contacts { is_on_its_word(i, heard, contact, (old @contacts)[i]) }
  claim @team.received_through == old @team.received_through
    or heard.any(message => is_summit_through(message, @team.received_through))
  claim @team.last_call == old @team.last_call and @team.last_sent == old @team.last_sent
  claim @team.has_receiver_given_out
    == (old @team.has_receiver_given_out
      or heard.any(message => reports_receiver_given_out(message)))
  claim @team.has_left == (old @team.has_left or heard.any(message => confirms_call(message)))
  claim every i, contact in @contacts {
    contact.window == (old @contacts)[i].window
      and contact.order_number == (old @contacts)[i].order_number
  }

  for done, message in heard {
    invariant has_entered(@ledger, old @ledger, heard[..done])
    invariant every i, contact in @contacts {
      is_on_its_word(i, heard[..done], contact, (old @contacts)[i])
    }

    invariant @team.received_through == old @team.received_through
      or heard[..done].any(message => is_summit_through(message, @team.received_through))
    invariant every i, contact in @contacts {
      contact.window == (old @contacts)[i].window
        and contact.order_number == (old @contacts)[i].order_number
    }

    @hear(now, message, edit events)
  }
}

fn Coordinator.hear(edit self, now: Second, message: Message, edit events: List<Event>) {
  claim every node: Node {
    every second: Int {
      entered(@ledger, node, second)
        == (entered(old @ledger, node, second) | reported_in(message, node, second))
    }
  }

  match message {
    :station_reply(reply) => {
      @ledger.add_station_report(reply.station, reply.summary.observations)
      @contacts[reply.station].hear(now, reply)
      @judges[reply.station].hear(reply.summary)
    }
    :team_reply(reply) => {
      @ledger.add_summit_report(reply.summary.observations)
      if reply.has_heard_call and not @team.has_left { events.push(:team_left) }
      expected = @team.arrival
      @team.hear(reply)
      if @team.arrival != expected { events.push(:arrival_changed(@team.arrival)) }
    }
    :order(_) | :team_poll(_) => panic("only the coordinator sends these")
  }
}

fn Coordinator.call_team(edit self, now: Second, edit events: List<Event>) -> TeamPoll? {
  previous = @team.last_call
  poll = try @team.poll(now, goal.is_met(@plan, @ledger))
  if poll.call is some(call) and call != previous {
    events.push(:called(call))
    if @first_call is none { @first_call = (now, call) }
  }

  poll
}

// Returns whether each station should be on.
fn Coordinator.review_stations(edit self, now: Second, edit events: List<Event>) -> List<Bool> {
  claim result.size == @contacts.size
  claim if @first_call is none {
    describes(@candidates, @plan, @contacts) and @is_right_roster(result)
  } else {
    not result.has(true)
  }

  if @first_call is not none { return List.filled(@contacts.size, false) }

  done = goal.done_directions(@plan, @ledger)
  candidates = @judge_stations(now)
  chosen = roster.choose(candidates, done, @plan.need.stations)
  @announce_standings(candidates, done, edit events)
  @announce_shortage(chosen.is_short, edit events)
  @candidates = proof_only(candidates)
  chosen.should_be_on
}

fn Coordinator.judge_stations(edit self, now: Second) -> List<Candidate> {
  claim describes(result, @plan, @contacts)

  // A station that has confirmed its order to switch off isn't silent, so it can't be woken as one.
  claim every i, candidate in result {
    if candidate.standing is :silent and not candidate.is_on {
      @contacts[i].confirmed_number != @contacts[i].order_number
    }
  }

  var candidates = List<Candidate>()
  candidates.reserve(@contacts.size)
  for i, station in @plan.stations {
    contact = @contacts[i]
    evidence = Evidence { now, plan: @plan, ledger: @ledger, team: @team, contact }
    @judges[i].catch_up(evidence)
    verdict = @judges[i].verdict(evidence)
    candidates.push(Candidate {
      direction: station.direction,
      is_reserve: station.is_reserve,
      is_on: contact.window is not none,
      standing: verdict.standing,
      finish: verdict.finish,
    })
  }

  candidates
}

// A change of standing is news only for a station that's on, in a direction that needs minutes.
fn Coordinator.announce_standings(
  edit self,
  candidates: [Candidate],
  done: [Direction],
  edit events: List<Event>,
) {
  for i, candidate in candidates {
    if not candidate.is_on or done.has(candidate.direction) { continue }
    is_new = @judges[i].announce(candidate.standing)
    if is_new { events.push(:reassessed(i, candidate.standing)) }
  }
}

fn Coordinator.announce_shortage(edit self, is_short: Bool, edit events: List<Event>) {
  if is_short and not @is_short { events.push(:short_of_stations) }
  @is_short = is_short
}

// Returns the orders that are due, each with its station.
fn Coordinator.direct_stations(
  edit self,
  now: Second,
  edit events: List<Event>,
) -> List<(Int, Order)> {
  claim @has_right_windows(old @contacts)
  claim are_current(result, @contacts)
  claim every i, contact in @contacts { is_on_its_word(i, [], contact, (old @contacts)[i]) }
  claim every i, contact in @contacts { is_told(i, result, contact, (old @contacts)[i]) }

  var orders = List<(Int, Order)>()
  should_be_on = @review_stations(now, edit events)
  for i, is_wanted in should_be_on {
    invariant every j in i..@contacts.size { @contacts[j] == (old @contacts)[j] }
    invariant every j in 0..i {
      @contacts[j].window
        == if should_be_on[j] { spans.between(@team.arrival, @plan.turnaround) } else { none }
    }

    invariant every (j, _) in orders { j < i }

    window = if is_wanted { spans.between(@team.arrival, @plan.turnaround) } else { none }
    edit contact = @contacts[i]
    if window != contact.window {
      contact.order(now, window)
      events.push(if window is some(span) { :woken(i, span) } else { :stopped(i) })
    }

    if contact.poll(now) is some(order) { orders.push((i, order)) }
  }

  prove @team.arrival >= @plan.turnaround
    or @contacts.map(contact => contact.window is not none) == should_be_on
  orders
}

// While the climbers wait on top, the totals of the stations that are on or have anything.
fn Coordinator.progress(self, now: Second) -> Event? {
  waited = now - @team.arrival
  if @first_call is not none or waited <= 0 or waited % progress_interval != 0 { return none }
  var totals = List<Total>()
  for i, contact in @contacts {
    if @ledger.counted_seconds(i) == 0 and contact.window is none { continue }
    pieces = @ledger.pieces(i)
    totals.push(Total { station: i, seconds: pieces.session_seconds, scrap: pieces.latest_scrap() })
  }

  :progress(@team.received_through, totals)
}

// Climbers who haven't answered are called until after the turnaround, however early there's
// enough. If they were called down without enough, the stations keep all the time that they had.
fn Coordinator.is_over(self, now: Second) -> Bool {
  (called_at, call) = @first_call else return false
  collect_from = if call is :receiver_given_out { @plan.turnaround } else { called_at }
  is_team_done =
    @team.has_left or now >= @plan.turnaround + max(min_calling_time, @plan.collect_time)
  are_stations_done =
    @contacts.all(contact => contact.is_settled()) or now >= collect_from + @plan.collect_time
  is_team_done and are_stations_done
}

fn Coordinator.list_unconfirmed(self, edit events: List<Event>) {
  if not @team.has_left { events.push(:team_unconfirmed) }
  for i, contact in @contacts {
    if not contact.is_settled() { events.push(:station_unconfirmed(i)) }
  }
}

pub fn Coordinator.into_ledger(take self) -> Ledger { take @ledger }
