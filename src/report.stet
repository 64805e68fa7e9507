// The words that the surveyors read.
import ./coordinator { Event, Total }
import ./goal
import ./overlap { Ledger }
import ./plans { Plan }
import ./receiver { Receiver }
import ./sessions { Piece }
import ./spans { Second, Span, clock_time, timestamp }

pub fn heading(plan: Plan) -> Text {
  need = plan.need
  stations = need.stations.with_noun("station", "stations in different directions")
  satellites = need.satellites.with_noun("shared satellite", "shared satellites")
  var text = "Needed: {need.minutes} min of at least {satellites} with {stations}.\n"
  if need.session_minutes is some(minutes) {
    text.add("Sessions: at least {minutes} min, with gaps of at most {need.rule().max_gap} s.\n")
  }

  text.add("Arrival {timestamp(plan.arrival)}, turnaround {timestamp(plan.turnaround)}.\n")
  if plan.summit_poll_minutes is some(minutes) {
    text.add("The climbers are asked for a summary every {minutes} min.\n")
  }

  text + "\n"
}

pub fn news(plan: Plan, now: Second, event: Event) -> Text {
  words: Text = match event {
    :woken(i, window) => {
      role = if plan.stations[i].is_reserve { "reserve " } else { "" }
      is_in_time = now + plan.stations[i].warmup() < window.from
      when: Text = if is_in_time {
        "be recording by {clock_time(window.from)}"
      } else {
        "switch on now"
      }

      "{title(plan, i)}: {role}told to {when}"
    }
    :stopped(i) => "{title(plan, i)}: told to switch off"
    :reassessed(i, standing) => "{title(plan, i)}: {standing.description}"
    :station_unconfirmed(i) =>
      "{title(plan, i)}: never confirmed that it's off, and may hold more data"
    :short_of_stations => "WARNING: too few directions can be counted on, even with the reserves"
    :called(:leave) => "TO THE CLIMBERS: enough is safely recorded. You can leave."
    :called(:turn_around) => "TO THE CLIMBERS: it's turnaround time. Come down now."
    :called(:receiver_given_out) => "TO THE CLIMBERS: your receiver has given out. Come down now."
    :arrival_changed(arrival) => "Climbers: their arrival is now {timestamp(arrival)}"
    :progress(summit_through, totals) => {
      parts = totals.map(total => so_far(plan, total))
      (parts + ["summit reported to {clock_time(summit_through)}"]).join(", ")
    }
    :team_left => "Climbers: confirmed, and on their way down"
    :team_unconfirmed => "WARNING: the climbers never confirmed the call"
  }

  "{clock_time(now)}  {words}\n"
}

fn so_far(plan: Plan, total: Total) -> Text {
  remark: Text = if total.scrap is some(seconds) { " (latest piece {length(seconds)})" } else { "" }
  "{plan.stations[total.station].name} {length(total.seconds)}{remark}"
}

fn title(plan: Plan, index: Int) -> Text {
  station = plan.stations[index]
  "{station.name} ({station.direction.label()})"
}

// Such as 20m05s.
fn length(seconds: Int) -> Text { "{seconds / 60}m{(seconds % 60).zero_pad(2)}s" }

// The verdict, then each pair that has anything to process, with its spans, and then the scraps.
pub fn results(plan: Plan, ledger: Ledger) -> Text {
  var complete = "", short = "", scraps = ""
  for i in 0..plan.stations.size {
    pieces = ledger.pieces(i)
    if goal.has_minutes(plan, ledger, i) {
      complete.add(pair(plan, ledger, i))
    } else if pieces.session_seconds > 0 {
      short.add(pair(plan, ledger, i))
    }

    scraps.add(scrap_line(plan, i, pieces.scraps()))
  }

  var text = "\n{verdict(plan, ledger)}\n"
  if not complete.is_empty() { text.add("\nWorth processing:\n{complete}") }
  if not short.is_empty() { text.add("\nShort of {plan.need.minutes} min:\n{short}") }
  if not scraps.is_empty() { text.add("\nScraps, too short to process:\n{scraps}") }
  text
}

fn verdict(plan: Plan, ledger: Ledger) -> Text {
  done = goal.done_directions(plan, ledger)
  word = if goal.is_met(plan, ledger) { "Success" } else { "Not enough" }
  names = if done.is_empty() { "" } else { " ({done.map(each => each.label()).join(", ")})" }
  "{word}: {done.size.with_noun("direction", "directions")}{names}, with {plan.need.stations} needed."
}

fn pair(plan: Plan, ledger: Ledger, index: Int) -> Text {
  pieces = ledger.pieces(index)
  var text = "  Summit + {title(plan, index)}: {length(pieces.session_seconds)}\n"
  if plan.need.session_minutes is none {
    for span in ledger.counted_spans(index) { text.add("    {span_line(span)}") }
  } else {
    for i, session in pieces.sessions() {
      text.add("    Session {i + 1}: {length(session.length)}\n")
      for span in session.spans { text.add("      {span_line(span)}") }
    }
  }

  text
}

fn span_line(span: Span) -> Text {
  "{timestamp(span.from)} to {timestamp(span.to)}  {length(span.seconds())}\n"
}

// This is empty if the pair has no scraps.
fn scrap_line(plan: Plan, index: Int, scraps: [Piece]) -> Text {
  if scraps.is_empty() { return "" }
  total = scraps.sum(scrap => scrap.length)
  noun = if scraps.size == 1 { "piece" } else { "pieces" }  // with_noun would add commas.
  "  Summit + {title(plan, index)}: {length(total)} in {scraps.size} {noun}\n"
}

pub fn batteries(plan: Plan, receivers: [Receiver]) -> Text {
  var text = "\nBattery used:\n"
  for i, receiver in receivers {
    text.add("  {title(plan, i)}: {length(receiver.seconds_used)}\n")
  }

  text
}
