// The words that the surveyors read.
import ./coordinator { Event }
import ./goal
import ./overlap { Ledger }
import ./plans { Plan }
import ./receiver { Receiver }
import ./spans { Second, clock_time, timestamp }

pub fn heading(plan: Plan) -> Text {
  need = plan.need
  stations = need.stations.with_noun("station", "stations in different directions")
  satellites = need.satellites.with_noun("shared satellite", "shared satellites")
  "Needed: {need.minutes} min of at least {satellites} with {stations}.\n"
    + "Arrival {timestamp(plan.arrival)}, turnaround {timestamp(plan.turnaround)}.\n\n"
}

pub fn news(plan: Plan, now: Second, event: Event) -> Text {
  words: Text = match event {
    :woken(i, window) => {
      role = if plan.stations[i].is_reserve { "reserve " } else { "" }
      is_in_time = now + plan.stations[i].warmup() < window.from
      when: Text = if is_in_time {
        "be recording by {clock_time(window.from)}"
      } else {
        "switch on now"
      }

      "{title(plan, i)}: {role}told to {when}"
    }
    :stopped(i) => "{title(plan, i)}: told to switch off"
    :reassessed(i, standing) => "{title(plan, i)}: {standing.description}"
    :station_unconfirmed(i) =>
      "{title(plan, i)}: never confirmed that it's off, and may hold more data"
    :short_of_stations => "WARNING: too few directions can be counted on, and no reserve can help"
    :called(:leave) => "TO THE CLIMBERS: enough is safely recorded. You can leave."
    :called(:turn_around) => "TO THE CLIMBERS: it's turnaround time. Come down now."
    :called(:give_up) => "TO THE CLIMBERS: your receiver has given out. Come down now."
    :arrival_changed(arrival) => "Climbers: their arrival is now {timestamp(arrival)}"
    :progress(summit_through, totals) => {
      parts = totals.map(((i, total)) => "{plan.stations[i].name} {length(total)}")
      (parts + ["summit reported to {clock_time(summit_through)}"]).join(", ")
    }
    :team_left => "Climbers: confirmed, and on their way down"
    :team_unconfirmed => "WARNING: the climbers never confirmed the call"
  }

  "{clock_time(now)}  {words}\n"
}

fn title(plan: Plan, index: Int) -> Text {
  station = plan.stations[index]
  "{station.name} ({station.direction.label()})"
}

// Such as 20m05s.
fn length(seconds: Int) -> Text { "{seconds / 60}m{(seconds % 60).zero_pad(2)}s" }

// The verdict, and then each pair that shared anything, with its spans.
pub fn results(plan: Plan, ledger: Ledger) -> Text {
  var complete = "", short = ""
  for i in 0..plan.stations.size {
    if goal.has_minutes(plan, ledger, i) {
      complete.add(pair(plan, ledger, i))
    } else if ledger.usable_seconds(i) > 0 {
      short.add(pair(plan, ledger, i))
    }
  }

  var text = "\n{verdict(plan, ledger)}\n"
  if not complete.is_empty() { text.add("\nWorth processing:\n{complete}") }
  if not short.is_empty() { text.add("\nShort of {plan.need.minutes} min:\n{short}") }
  text
}

fn verdict(plan: Plan, ledger: Ledger) -> Text {
  done = goal.done_directions(plan, ledger)
  word = if goal.is_met(plan, ledger) { "Success" } else { "Not enough" }
  names = if done.is_empty() { "" } else { " ({done.map(each => each.label()).join(", ")})" }
  "{word}: {done.size.with_noun("direction", "directions")}{names}, with {plan.need.stations} needed."
}

fn pair(plan: Plan, ledger: Ledger, index: Int) -> Text {
  var text = "  Summit + {title(plan, index)}: {length(ledger.usable_seconds(index))}\n"
  for span in ledger.usable_spans(index) {
    text.add("    {timestamp(span.from)} to {timestamp(span.to)}  {length(span.seconds())}\n")
  }

  text
}

pub fn batteries(plan: Plan, receivers: [Receiver]) -> Text {
  var text = "\nBattery used:\n"
  for i, receiver in receivers {
    text.add("  {title(plan, i)}: {length(receiver.seconds_used)}\n")
  }

  text
}
