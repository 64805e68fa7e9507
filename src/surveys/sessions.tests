// Surveys whose plan asks for sessions.
import ../conditions { Conditions, Site }
import ../goal
import ../samples { GapSeconds, SessionMinutes, with_sessions }
import ./runs { at_hut, during, play, showery, window, with_reserves }
import ./troubles { ClearSpell, Flicker, Troubles, site_with }

test "with sessions too, whatever befalls one station, the climbers get their data" (
  session_minutes: SessionMinutes,
  gap_seconds: GapSeconds,
  troubles: Troubles,
  clear: ClearSpell,
  lost: Flicker,
) {
  set_time_limit(120s)
  var hut = site_with(troubles)
  hut.sky_blocked += showery(600, clear + lost, lost).sky_blocked
  plan = with_sessions(with_reserves(), session_minutes, gap_seconds)
  day = play(plan, at_hut(hut))
  expect goal.is_met(plan, day.outcome.ledger)
}

test "a station that gathers only scraps is replaced, though most of its seconds count" {
  plan = with_sessions(with_reserves(), session_minutes: 2, gap_seconds: 3)
  day = play(plan, at_hut(showery(600, 10, 4)))
  expect day.standings_of(1) == [(662, :broken_off)] and day.time_of(:woken(3, window)) == 662

  // The reserve has its minutes at 1,023 s, and saves them on the next minute.
  expect day.time_of(:called(:leave)) == 1084
}

test "no reserve is woken for gaps that are allowed, or for breaks in the summit's sky" (
  gap_seconds: GapSeconds,
  clear: ClearSpell,
) {
  set_time_limit(120s)
  plan = with_sessions(with_reserves(), 5, gap_seconds)
  summit = Site { sky_blocked: during(600 + clear, 600 + clear + gap_seconds + 1) }
  hut = if gap_seconds == 0 { Site {} } else { showery(600, 200, gap_seconds) }
  for mountain in [Conditions { summit, stations: List.filled(4, Site {}) }, at_hut(hut)] {
    day = play(plan, mountain)
    expect day.time_of(:called(:leave)) is not none and day.battery_used()[2..] == [0, 0]
  }
}
