// What has to hold on every day, checked against what's really on the receivers' cards.
import ../conditions { Climbers, Conditions }
import ../plans { Plan }
import ../samples {
  GapSeconds, SessionMinutes, model_pieces, model_total, seconds_in, with_sessions,
}
import ../spans { Second }
import ./runs { Run, asking_every, at, play, showery, truly_shared, with_reserves }
import ./troubles { ClearSpell, Flicker, Troubles, When, day_with, site_with }

pub fn check_promises(plan: Plan, mountain: Conditions, day: Run) {
  left_at = day.time_of(:called(:leave))
  rule = plan.need.rule()
  var done_at_leaving = Set<plans.Direction>()
  for i, device in day.outcome.stations {
    truth = truly_shared(day.outcome.summit, device)
    listed = seconds_in(day.outcome.ledger.counted_spans(i))
    expect Set.of(truth).has_all(Set.of(listed)) and listed.size == day.totals()[i]

    expect day.outcome.ledger.pieces(i).sessions().map(session => seconds_in(session.spans))
      == model_pieces(listed, rule.max_gap).filter(piece => piece.size >= rule.min_seconds)

    // If both have signed off, nothing on their cards is missing.
    if day.time_of(:team_left) is not none and day.time_of(:station_unconfirmed(i)) is none {
      expect listed == truth
    }

    if left_at is some(time) and model_total(truth.filter(second => second < time), rule) >= 300 {
      done_at_leaving.add(plan.stations[i].direction)
    }
  }

  if left_at is not none { expect done_at_leaving.size >= 2 }
  given_out_at = day.time_of(:called(:receiver_given_out))
  if given_out_at is some(time) { expect has_summit_given_out(plan, mountain, time) }
  if day.time_of(:team_left) is some(time) and time <= 2400 {
    expect (left_at else given_out_at) is not none and day.time_of(:called(:turn_around)) is none
  } else {
    expect day.time_of(:called(:turn_around)) == 2400
  }
}

fn has_summit_given_out(plan: Plan, mountain: Conditions, now: Second) -> Bool {
  if mountain.summit.fails_at is some(time) and time.seconds() <= now { return true }
  seconds_on = max(now - mountain.arrival(plan), 0)
  mountain.summit.battery_minutes is some(minutes) and Int(minutes) * 60 <= seconds_on
}

test "whatever the mountain does, the promises hold" (
  summit: Troubles,
  sites: [Troubles; 4],
  arrival: (When, When)?,
  seed: u8,
) {
  set_time_limit(120s)
  climbers =
    arrival.map(((a, b)) => Climbers { arrival: at(max(a, b) * 60), known_at: at(min(a, b) * 60) })
  mountain = Conditions { ..day_with(summit, sites), climbers }
  check_promises(with_reserves(), mountain, play(with_reserves(), mountain, seed))
}

test "with sessions too, whatever the mountain does, the promises hold" (
  session_minutes: SessionMinutes,
  gap_seconds: GapSeconds,
  sites: [(Troubles, (ClearSpell, Flicker)?); 5],
  seed: u8,
) {
  set_time_limit(120s)
  drawn = sites.map(((troubles, flicker)) => {
    var site = site_with(troubles)
    if flicker is some((clear, lost)) {
      site.sky_blocked += showery(600, clear + lost, lost).sky_blocked
    }

    site
  })

  plan = with_sessions(with_reserves(), session_minutes, gap_seconds)
  mountain = Conditions { summit: drawn[0], stations: drawn[1..] }
  check_promises(plan, mountain, play(plan, mountain, seed))
}

test "however seldom the climbers are asked, the promises hold" (
  minutes: plans.PollMinutes,
  summit: Troubles,
  sites: [Troubles; 4],
  seed: u8,
) {
  set_time_limit(120s)
  plan = asking_every(minutes)
  mountain = day_with(summit, sites)
  check_promises(plan, mountain, play(plan, mountain, seed))
}
