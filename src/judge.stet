// Gives one station its standing, which says whether it can be counted on, and if not, why not.
import ./breaks { Breaks }
import ./contact { Contact }
import ./forecast { Forecast }
import ./goal
import ./outlook { Outlook }
import ./overlap { Ledger }
import ./pace { Pace }
import ./plans { Plan }
import ./receiver { Summary }
import ./spans { Second, Span }
import ./team { Team }

// Only a sound station is counted on.
pub table Standing | description: Str {
  sound            | "can be counted on again"
  silent           | "has gone silent"
  poor_sky         | "shares too few satellites with the summit"
  low_battery      | "hasn't the battery to get its minutes"
  too_late         | "can't get its minutes before the turnaround"
  slow             | "is gathering too slowly"
  broken_off       | "broke off short of a session"
}

// What the coordinator has heard by now, from the climbers and from the station.
pub data Evidence {
  now: Second,
  plan: read Plan,
  ledger: read Ledger,
  team: read Team,
  contact: read Contact,
}

// All that has been concluded about the station so far.
pub type Judge {
  station: Int,  // Its place in the plan.
  outlook: Outlook,
  pace: Pace,
  breaks: Breaks,
  sky_judged_through: Second,
  has_poor_sky: Bool = false,  // By what it shares with the summit.
  is_blind: Bool = false,      // By its own reports alone.
  is_slow: Bool = false,
  pub readonly announced: Standing = :sound,  // The standing that the news last gave it.
}

pub fn Judge.new(plan: Plan, station: Int) -> Judge {
  Judge {
    station,
    outlook: Outlook(plan.need.satellites, plan.start),
    pace: Pace(plan.patience, plan.start),
    breaks: Breaks(),
    sky_judged_through: plan.start,
  }
}

// `finish` is when the station would have its minutes, if it were on and all went well.
pub data Verdict { standing: Standing, finish: Second }

// The standing is the first reason that applies. Call `catch_up` first.
pub fn Judge.verdict(self, evidence: Evidence) -> Verdict {
  at_best = @forecast(evidence)
  is_still_gathering = at_best.finish > evidence.contact.received_through
  standing: Standing = if evidence.contact.is_silent(evidence.now, evidence.plan.patience) {
    :silent
  } else if at_best.finish > evidence.plan.turnaround {
    :too_late
  } else if at_best.finish > at_best.battery_end {
    :low_battery
  } else if @has_poor_sky or (@is_blind and is_still_gathering) {
    :poor_sky
  } else if @is_slow {
    :slow
  } else if @breaks.has_broken_off {
    :broken_off
  } else {
    :sound
  }

  Verdict { standing, finish: at_best.finish }
}

fn Judge.forecast(self, evidence: Evidence) -> Forecast {
  missing = goal.missing(evidence.plan, evidence.ledger, @station)
  team = evidence.team
  Forecast(evidence.contact, @outlook, evidence.now, team.arrival, team.received_through, missing)
}

pub fn Judge.hear(edit self, summary: Summary) { @outlook.add(summary) }

// Judges what has been reported since the last call.
pub fn Judge.catch_up(edit self, evidence: Evidence) {
  both_reported_through = min(evidence.contact.received_through, evidence.team.received_through)
  @pace.catch_up(evidence.ledger, @station, both_reported_through)
  @breaks.catch_up(evidence.ledger, @station, both_reported_through)
  @judge_shared_sky(evidence, both_reported_through)
  @judge_own_sky(evidence)
  @judge_slowness(evidence)
}

// A station's sky is poor if it wasted most of the latest stretch that both ends have reported. It
// stays so until half of a stretch counts, since sleeping or warming up says nothing about the sky.
fn Judge.judge_shared_sky(edit self, evidence: Evidence, through: Second) {
  if through <= @sky_judged_through { return }
  patience = evidence.plan.patience
  stretch = Span { from: max(through - patience, evidence.plan.start), to: through }
  @sky_judged_through = through
  @has_poor_sky = if @has_poor_sky {
    evidence.ledger.counted_seconds_in(@station, stretch) * 2 < patience
  } else {
    evidence.ledger.wasted_seconds(@station, stretch) * 2 > patience
  }
}

// While the summit's reports are too far behind to judge by, a station's own can still condemn it.
fn Judge.judge_own_sky(edit self, evidence: Evidence) {
  patience = evidence.plan.patience
  from = evidence.contact.received_through - patience
  @is_blind = if @is_blind {
    @outlook.clear_seconds(from) * 2 < patience
  } else {
    evidence.team.received_through < from and @outlook.blind_seconds(from) * 2 > patience
  }
}

// A station is slow if it couldn't finish at its pace, and stays so until its pace is perfect.
fn Judge.judge_slowness(edit self, evidence: Evidence) {
  if @pace.is_perfect() {
    @is_slow = false
  } else if not @is_slow {
    at_best = @forecast(evidence)
    deadline = min(evidence.plan.turnaround, at_best.battery_end)
    would_finish = at_best.finish_at(@pace) is some(finish) and finish <= deadline
    @is_slow = not would_finish
  }
}

// Notes that the news gives the station this standing. Returns whether that's a change.
pub fn Judge.announce(edit self, standing: Standing) -> Bool {
  replace(edit @announced, standing) != standing
}
