// Runs the coordinator, the climbers, each station and the clock as tasks of their own, which share
// nothing but the radio.
import tasks
import ./air { Air, Airwaves, Speed }
import ./conditions { Conditions }
import ./coordinator { Coordinator, Event, Step }
import ./messages { Order, StationReply, TeamReply }
import ./overlap { Ledger }
import ./plans { Plan }
import ./receiver { Receiver }
import ./spans { Second }

// The ledger has what the coordinator heard, and the receivers have what really happened.
pub data Outcome { ledger: Ledger, summit: Receiver, stations: List<Receiver> }

// `announce` mustn't wait, since the clock stands still until it returns.
pub fn run(
  plan: Plan,
  mountain: Conditions,
  seed: Int,
  speed: Speed,
  announce: fn(Second, Event),
) -> Outcome {
  var coordinator = Coordinator(plan)
  with Air = Airwaves(mountain, seed, plan.start) {
    var (end, summit, stations, _) = tasks.race(
      () => coordinate(edit coordinator, announce),
      () => play_climbers(plan, mountain),
      () => tasks.map_index(plan.stations.size, i => play_station(plan, mountain, i)),
      () => air.keep_time(plan.start, speed),
    )

    // A receiver that never heard its last order has been using its battery since.
    summit.run_until(end)
    for edit station in stations { station.run_until(end) }
    Outcome { ledger: coordinator.into_ledger(), summit, stations }
  }
}

// Returns the second in which the survey ended.
fn coordinate(edit coordinator: Coordinator, announce: fn(Second, Event)) -> Second {
  // Each step is given what was just heard, is sent out, and sets the alarm for the next second.
  claim before Coordinator.step(_, time, given) {
    if air.listen called {
      last air.listen returned some(latest) and time == latest.now and given == latest.messages
    } else {
      time == (old coordinator).plan.start and given.is_empty()
    }
  }

  claim before transmit(sent) { last Coordinator.step returned decided and sent == decided }
  claim after Coordinator.step returned decided { transmit(decided) called }
  claim before air.listen(node, alarm) {
    node is :coordinator and last Coordinator.step(_, time, _) returned _ and alarm == time + 1
  }

  // It goes on until the coordinator has finished, unless it's canceled.
  claim (last Coordinator.step returned decided and decided.is_last)
    or last air.listen returned none

  var heard = air.Heard { now: coordinator.plan.start, messages: [] }
  loop {
    now = heard.now
    step = coordinator.step(now, heard.messages)
    transmit(step)
    for event in step.events { announce(now, event) }
    if step.is_last { return now }
    heard = air.listen(:coordinator, alarm: now + 1) else return now
  }
}

fn transmit(step: Step) {
  // Each call and order goes on the air to the one that it's for, and nothing else does.
  claim if step.to_team is some(poll) { Air.send(:coordinator, :summit, :team_poll(poll)) called }
  claim every (station, order) in step.to_stations {
    Air.send(:coordinator, :station(station), :order(order)) called
  }

  claim Air.send.calls.size == Int(step.to_team is not none) + step.to_stations.size

  if step.to_team is some(poll) { Air.send(:coordinator, :summit, :team_poll(poll)) }
  for (station, order) in step.to_stations {
    Air.send(:coordinator, :station(station), :order(order))
  }
}

fn play_station(plan: Plan, mountain: Conditions, index: Int) -> Receiver {
  // It sends its receiver's summary, under its own name.
  claim before Air.send(_, _, sent) {
    sent is :station_reply(answer)
      and answer.station == index
      and last Receiver.summary returned summary
      and answer.summary == summary
  }

  // It drops data from its summaries, starts or stops only for an order that it has just heard.
  claim before Receiver.mark_delivered(_, through) {
    last air.listen returned some(latest)
      and latest.messages.any(each => each is :order(given) and given.received_through == through)
  }

  claim before Receiver.record(_, window) {
    last air.listen returned some(latest)
      and latest.messages.any(each => each is :order(given) and given.window == window)
  }

  claim before Receiver.stop(_) {
    last air.listen returned some(latest)
      and latest.messages.any(each => each is :order(given) and given.window is none)
  }

  var device = receiver.at_station(plan.stations[index], mountain.stations[index], plan.start)
  var order_number = 0
  while air.listen(:station(index)) is some(heard) {
    device.run_until(heard.now)
    if device.has_failed() { continue }

    for message in heard.messages {
      :order(order) = message else panic("a station is only sent orders")
      obey(order, edit device, edit order_number)
    }

    reply = StationReply { station: index, order_number, summary: device.summary() }
    Air.send(:station(index), :coordinator, :station_reply(reply))
  }

  device
}

// `order_number` is that of the order which the station is following.
fn obey(order: Order, edit device: Receiver, edit order_number: Int) {
  // The newest order stands, whichever comes last.
  claim order_number == max(old order_number, order.number)
  claim device.window
    == if order.number > old order_number { order.window } else { old device.window }
  claim before Receiver.mark_delivered(_, through) { through == order.received_through }

  device.mark_delivered(order.received_through)
  if order.number <= order_number { return }  // It's a repeat, or it was overtaken.
  order_number = order.number
  if order.window is some(window) { device.record(window) } else { device.stop() }
}

// The climbers have their own radio, so they answer even if their receiver fails. They also have a
// watch, so they stop recording at the turnaround even if no call gets through.
fn play_climbers(plan: Plan, mountain: Conditions) -> Receiver {
  claim before Air.send(_, _, sent) {
    sent is :team_reply(answer)
      and last Receiver.summary returned summary
      and answer.summary == summary
  }

  claim before Receiver.mark_delivered(_, through) {
    last air.listen returned some(latest)
      and latest.messages.any(
        each => each is :team_poll(asked) and asked.received_through == through
      )
  }

  // They confirm just when they've stopped, and stop only for a call. A confirmation that came too
  // soon would cancel the turnaround.
  claim before Air.send(_, _, sent) {
    sent is :team_reply(answer) and answer.has_heard_call == (Receiver.stop called)
  }

  claim before Receiver.stop(_) {
    last air.listen returned some(latest)
      and latest.messages.any(each => each is :team_poll(asked) and asked.call is not none)
  }

  var device = receiver.at_summit(mountain.summit, plan.start), has_heard_call = false
  if spans.between(mountain.arrival(plan), plan.turnaround) is some(window) {
    device.record(window)
  }

  while air.listen(:summit) is some(heard) {
    device.run_until(heard.now)
    for message in heard.messages {
      :team_poll(poll) = message else panic("the climbers are only sent polls")
      device.mark_delivered(poll.received_through)
      if poll.call is not none {
        has_heard_call = true
        device.stop()
      }
    }

    arrival = mountain.expected_arrival(plan, heard.now)
    reply = TeamReply { arrival, has_heard_call, summary: device.summary() }
    Air.send(:summit, :coordinator, :team_reply(reply))
  }

  device
}
