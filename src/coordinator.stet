// Turns what's heard into orders and news, a second at a time. It uses no radio and no clock.
import ./contact { Contact }
import ./goal
import ./messages { Call, Message, Node }
import ./overlap { Ledger }
import ./plans { Plan }
import ./roster { Standing }
import ./spans { Second, Span }
import ./team { Team }

// News for the surveyors. Stations go by their places in the plan.
pub type Event =
  | woken(station: Int, window: Span)
  | stopped(station: Int)
  | reassessed(station: Int, Standing)
  | called(Call)
  | team_left
  | team_unconfirmed
  | station_unconfirmed(station: Int)

pub data Step {
  to_send: List<(Node, Message)> = [],
  events: List<Event> = [],
  is_last: Bool = false,
}

type Sky { judged_through: Second, is_poor: Bool = false }

pub type Coordinator {
  pub readonly plan: Plan,
  pub readonly ledger: Ledger,
  team: Team,
  contacts: List<Contact>,
  skies: List<Sky>,
  standings: List<Standing>,  // As last announced.
  first_call_at: Second? = none,
}

pub fn Coordinator.new(plan: Plan) -> Coordinator {
  Coordinator {
    plan,
    ledger: Ledger(plan.stations.size, plan.need.satellites),
    team: Team(plan.start, plan.turnaround),
    contacts: plan.stations.map(station => Contact(station, plan.start)),
    skies: List.filled(plan.stations.size, Sky { judged_through: plan.start }),
    standings: List.filled(plan.stations.size, Standing.sound),
  }
}

// Call this in every second, with the messages that came in it.
pub fn Coordinator.step(edit self, now: Second, heard: [Message]) -> Step {
  var step = Step {}
  for message in heard { @hear(now, message, edit step.events) }
  @call_team(now, edit step)
  @judge_skies()
  @announce_standings(now, edit step.events)
  @direct_stations(now, edit step)
  if @is_over(now) { @close(edit step) }
  step
}

fn Coordinator.hear(edit self, now: Second, message: Message, edit events: List<Event>) {
  match message {
    :station_reply(reply) => {
      for observation in reply.summary.observations {
        @ledger.add_station(reply.station, observation)
      }

      @contacts[reply.station].hear(now, reply)
    }
    :team_reply(reply) => {
      for observation in reply.summary.observations { @ledger.add_summit(observation) }
      if reply.has_heard_call and not @team.has_left { events.push(:team_left) }
      @team.hear(reply)
    }
    :order(_) | :team_poll(_) => panic("only the coordinator sends these")
  }
}

fn Coordinator.call_team(edit self, now: Second, edit step: Step) {
  previous = @team.last_call
  poll = @team.poll(now, goal.is_met(@plan, @ledger)) else return
  step.to_send.push((:summit, :team_poll(poll)))
  if poll.call is some(call) and call != previous {
    step.events.push(:called(call))
    if @first_call_at is none { @first_call_at = now }
  }
}

fn Coordinator.standing(self, now: Second, station: Int) -> Standing {
  contact = @contacts[station]
  missing = @plan.need.seconds() - @ledger.usable_seconds(station)
  forecast = contact.forecast(now, @plan.arrival, @team.received_through, missing)
  if contact.is_silent(now, @plan.patience) { return :silent }
  if forecast.finish > @plan.turnaround { return :too_late }
  if forecast.finish > forecast.battery_end { return :low_battery }
  if @skies[station].is_poor { :poor_sky } else { :sound }
}

// A station's sky is poor if it wasted most of the latest stretch that both ends have reported.
fn Coordinator.judge_skies(edit self) {
  for i, edit sky in @skies {
    to = min(@contacts[i].received_through, @team.received_through)
    if to <= sky.judged_through { continue }
    stretch = Span { from: max(to - @plan.patience, @plan.start), to }
    sky = Sky {
      judged_through: to,
      is_poor: @ledger.wasted_seconds(i, stretch) * 2 > @plan.patience,
    }
  }
}

fn Coordinator.announce_standings(edit self, now: Second, edit events: List<Event>) {
  if @first_call_at is not none { return }
  for i in 0..@contacts.size {
    if @contacts[i].window is none or goal.has_minutes(@plan, @ledger, i) { continue }
    standing = @standing(now, i)
    if standing != @standings[i] { events.push(:reassessed(i, standing)) }
    @standings[i] = standing
  }
}

fn Coordinator.direct_stations(edit self, now: Second, edit step: Step) {
  done = goal.done_directions(@plan, @ledger)
  for i, station in @plan.stations {
    is_wanted =
      @first_call_at is none and not station.is_reserve and not done.has(station.direction)
    window: Span? = if is_wanted {
      Span { from: @plan.arrival, to: @plan.turnaround }
    } else {
      none
    }

    edit contact = @contacts[i]
    if window != contact.window {
      contact.order(now, window)
      step.events.push(if window is some(span) { :woken(i, span) } else { :stopped(i) })
    }

    if contact.poll(now) is some(order) { step.to_send.push((:station(i), :order(order))) }
  }
}

// Climbers who haven't answered are called until after the turnaround, however early there's
// enough.
fn Coordinator.is_over(self, now: Second) -> Bool {
  first_call_at = @first_call_at else return false
  is_team_done = @team.has_left or now >= @plan.turnaround + @plan.collect_time
  are_stations_done =
    @contacts.all(contact => contact.is_settled()) or now >= first_call_at + @plan.collect_time
  is_team_done and are_stations_done
}

fn Coordinator.close(self, edit step: Step) {
  step.is_last = true
  if not @team.has_left { step.events.push(:team_unconfirmed) }
  for i, contact in @contacts {
    if not contact.is_settled() { step.events.push(:station_unconfirmed(i)) }
  }
}

pub fn Coordinator.into_ledger(take self) -> Ledger { take @ledger }
