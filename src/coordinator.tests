import ./messages { StationReply, TeamReply }
import ./overlap { Observation }
import ./receiver { Summary }
import ./samples { clear_sky, plan_for, station, two_stations, with_sessions }

fn recorded(to: Second) -> Summary {
  Summary { sent_at: to, observations: [clear_sky(600, to)], through: to, battery_left: 3000 }
}

fn from_station(station: Int, order_number: Int, to: Second) -> Message {
  :station_reply(StationReply { station, order_number, summary: recorded(to) })
}

fn from_team(to: Second, has_heard_call: Bool = false) -> Message {
  :team_reply(TeamReply { arrival: 600, has_heard_call, summary: recorded(to) })
}

const window = Span { from: 600, to: 2400 }

// Its first step has been taken.
fn with_two_stations(collect_time: Size = 300) -> Coordinator {
  var coordinator = Coordinator(Plan { ..two_stations(), collect_time })
  expect coordinator.step(0, []).events == [:woken(0, window), :woken(1, window)]
  coordinator
}

test "an order is repeated every 20 seconds" {
  var coordinator = with_two_stations()
  expect coordinator.step(19, []) == Step {}
  step = coordinator.step(20, [])
  expect step.to_team is not none and step.to_stations.map(each => each.0) == [0, 1]
}

test "each station stops when it has its minutes, and the last one frees the climbers" {
  var coordinator = with_two_stations()
  expect coordinator.step(901, [from_station(0, 1, 900), from_station(1, 1, 700)]).events.is_empty()
  expect coordinator.step(902, [from_team(900), from_station(1, 1, 899)]).events == [:stopped(0)]
  expect coordinator.step(903, [from_station(1, 1, 900)]).events == [:called(:leave), :stopped(1)]

  // A reply to the old order doesn't show that the station has stopped.
  replies = [from_team(904, true), from_station(0, 2, 903), from_station(1, 1, 902)]
  expect coordinator.step(905, replies) == Step { events: [:team_left] }
  expect coordinator.step(906, [from_station(1, 2, 904)]) == Step { is_last: true }
}

test "late summaries still count after the turnaround" {
  var coordinator = with_two_stations()
  expect coordinator.step(2400, []).events == [:called(:turn_around), :stopped(0), :stopped(1)]
  last = coordinator.step(2500, [
    from_team(2400, true),
    from_station(0, 2, 2400),
    from_station(1, 2, 2400),
  ])
  expect last.is_last and goal.is_met(coordinator.plan, coordinator.ledger)
}

test "the wait for those who never answer has an end" {
  (collect_time, end) = each((300, 3300), (1200, 3600))
  var coordinator = with_two_stations(collect_time)
  _ = coordinator.step(2400, [])
  expect not coordinator.step(end - 1, []).is_last
  last = coordinator.step(end, [])
  expect last.is_last
  expect last.events == [:team_unconfirmed, :station_unconfirmed(0), :station_unconfirmed(1)]
}

test "progress is given every five minutes from the arrival" {
  var coordinator = with_two_stations()
  _ = coordinator.step(899, [from_team(840), from_station(0, 1, 780), from_station(1, 1, 899)])
  totals: List<Total> = [Total { station: 0, seconds: 180 }, Total { station: 1, seconds: 240 }]
  expect coordinator.step(900, []).events == [:progress(840, totals)]
}

test "climbers who don't confirm that they can leave are turned around, and waited for" {
  var coordinator = with_two_stations()
  _ = coordinator.step(901, [from_team(900), from_station(0, 1, 900), from_station(1, 1, 900)])
  _ = coordinator.step(903, [from_station(0, 2, 902), from_station(1, 2, 902)])
  expect coordinator.step(2400, []).to_team?.call == :turn_around
  expect not coordinator.step(3299, []).is_last and coordinator.step(3300, []).is_last
}

test "the stations' time to send the rest runs from the first call" {
  var coordinator = with_two_stations()
  _ = coordinator.step(2300, [from_team(900), from_station(0, 1, 900), from_station(1, 1, 900)])
  expect coordinator.step(2400, []).events == [:called(:turn_around)]
  expect not coordinator.step(2599, [from_team(2401, true)]).is_last
  expect coordinator.step(2600, []).is_last
}

test "a shortage is announced once each time that it begins" {
  var coordinator = with_two_stations()
  _ = coordinator.step(100, [from_station(1, 1, 601)])
  expect coordinator.step(180, []).events == [:reassessed(0, :silent), :short_of_stations]
  expect coordinator.step(181, []).events.is_empty()
  expect coordinator.step(200, [from_station(0, 1, 601)]).events == [:reassessed(0, :sound)]
  expect coordinator.step(280, []).events == [:reassessed(1, :silent), :short_of_stations]
}

// A reply from the first station, which saw nothing from 600 s to `blind_to` and then a clear sky.
fn after_snow(blind_to: Second, to: Second) -> Message {
  blind = Observation { span: Span { from: 600, to: blind_to }, satellites: 0 }
  summary = Summary { ..recorded(to), observations: [blind, clear_sky(blind_to, to)] }
  :station_reply(StationReply { station: 0, order_number: 1, summary })
}

test "a sky is poor if over half of the last three minutes were wasted" {
  blind_to = each(690, 691)
  var coordinator = with_two_stations()
  _ = coordinator.step(781, [from_team(780), after_snow(blind_to, 780)])
  expect coordinator.judges[0].announced == if blind_to == 690 { Standing.sound } else { :poor_sky }
}

test "a sky is judged on the latest three minutes that both ends have reported" {
  var coordinator = with_two_stations()
  _ = coordinator.step(781, [from_team(780), after_snow(720, 780)])

  // One end's news alone doesn't show that the sky has cleared.
  _ = coordinator.step(841, [each(from_team(840), after_snow(720, 840))])
  expect coordinator.judges[0].announced == :poor_sky
  _ = coordinator.step(842, [from_team(840), after_snow(720, 840)])
  expect coordinator.judges[0].announced == :sound
}

test "a poor sky has cleared once half of the last three minutes count" {
  to = each(809, 810)
  var coordinator = with_two_stations()
  _ = coordinator.step(781, [from_team(780), after_snow(720, 780)])
  _ = coordinator.step(811, [from_team(to), after_snow(720, to)])
  expect coordinator.judges[0].announced == if to == 810 { Standing.sound } else { :poor_sky }
}

test "a station that has its minutes isn't reported to be in trouble" {
  var coordinator = with_two_stations()
  _ = coordinator.step(901, [from_station(0, 1, 900)])
  expect coordinator.step(1100, [from_team(900), from_station(1, 1, 700)]).events
    == [:reassessed(1, :sound), :stopped(0)]
}

test "with no word from the summit, a station's own sky is poor or clear by the same half" {
  (blind_to, to) = each((690, 780), (691, 780), (720, 809), (720, 810))
  var coordinator = with_two_stations()
  _ = coordinator.step(781, [after_snow(blind_to, 780)])
  if to > 780 { _ = coordinator.step(811, [after_snow(blind_to, to)]) }
  expect coordinator.judges[0].announced
    == if to - blind_to == 90 { Standing.sound } else { :poor_sky }
}

// How the first station is judged when a third of its first three minutes was lost.
fn standing_after_shower(turnaround: Second, station_through: Second = 780) -> Standing {
  var coordinator = Coordinator(Plan { ..plan_for([station("Col", :n)]), turnaround })
  _ = coordinator.step(0, [])
  _ = coordinator.step(station_through + 1, [from_team(780), after_snow(660, station_through)])
  coordinator.judges[0].announced
}

test "a station is slow if it would finish a second late at its pace" {
  // It lacks 180 s, which take 270 s.
  expect standing_after_shower(1050) == :sound and standing_after_shower(1049) == :slow
  expect standing_after_shower(959) == :too_late
}

test "its clear seconds that the summit has yet to report aren't slowed by its pace" {
  expect standing_after_shower(1020, 840) == :sound and standing_after_shower(1019, 840) == :slow
}

test "a station stays slow until its pace is perfect, though it could finish before then" {
  var coordinator = with_two_stations()
  _ = coordinator.step(782, [from_team(780), after_snow(780, 781)])
  expect coordinator.judges[0].announced == :poor_sky
  _ = coordinator.step(960, [from_team(959), after_snow(780, 959)])
  expect coordinator.judges[0].announced == :slow
  _ = coordinator.step(961, [from_team(960), after_snow(780, 960)])
  expect coordinator.judges[0].announced == :sound
}

// The climbers say that their receiver has given out, with this much saved.
fn last_words(to: Second) -> Message {
  summary = Summary { ..recorded(to), has_given_out: true }
  :team_reply(TeamReply { arrival: 600, has_heard_call: false, summary })
}

test "the call that their receiver has given out goes at once, and outlasts an older reply" {
  var coordinator = with_two_stations()
  _ = coordinator.step(700, [])
  expect coordinator.step(702, [last_words(660)]).events
    == [:called(:receiver_given_out), :stopped(0), :stopped(1)]
  step = coordinator.step(722, [from_team(630)])
  expect step.to_team?.call == :receiver_given_out and step.events.is_empty()
}

test "the other calls outrank the one that their receiver has given out" {
  (now, call) = each((901, Call.leave), (2400, Call.turn_around))
  var coordinator = with_two_stations()
  heard = [last_words(900), from_station(0, 1, 900), from_station(1, 1, 900)]
  expect coordinator.step(now, heard).events == [:called(call), :stopped(0), :stopped(1)]
  expect coordinator.step(now + 300, [from_team(900, true)]).is_last
}

test "once the summit has given out the stations keep their time, even if the call is replaced" {
  var coordinator = with_two_stations()
  _ = coordinator.step(901, [last_words(900)])
  expect coordinator.step(902, [from_station(0, 1, 900), from_station(1, 1, 900)]).events
    == [:called(:leave)]
  expect not coordinator.step(2699, [from_team(900, true)]).is_last
  expect coordinator.step(2700, []).is_last
}

// One station has to get its five minutes in sessions of two, with gaps of at most five seconds.
fn needing_sessions(turnaround: Second = 2400) -> Coordinator {
  var plan = Plan { ..plan_for([station("Col", :n)]), turnaround }
  plan.need.stations = 1
  var coordinator = Coordinator(with_sessions(plan, session_minutes: 2, gap_seconds: 5))
  _ = coordinator.step(0, [])
  coordinator
}

// Both ends report up to `to`. The station recorded from 600 s on, and saw nothing in the breaks.
fn with_breaks(breaks: [(Second, Second)], to: Second) -> List<Message> {
  var observations = List<Observation>()
  for second in 600..to {
    is_blocked = breaks.any(((begin, end)) => begin <= second < end)
    observations.push(Observation {
      span: Span { from: second, to: second + 1 },
      satellites: if is_blocked { 0 } else { 0xff },
    })
  }

  summary = Summary { ..recorded(to), observations }
  [from_team(to), :station_reply(StationReply { station: 0, order_number: 1, summary })]
}

test "the climbers can leave in the second that sessions alone give the minutes" {
  // A gap of five seconds only has to be made up. After one of six, it needs a whole new session.
  (resumed, enough_at) = each((845, 905), (846, 966))
  var coordinator = needing_sessions()
  _ = coordinator.step(enough_at, with_breaks([(840, resumed)], enough_at - 1))
  expect coordinator.team.last_call is none
  step = coordinator.step(enough_at + 1, with_breaks([(840, resumed)], enough_at))
  expect step.to_team?.call == :leave
}

test "progress is of sessions alone, and gives the latest piece if it's a scrap" {
  (resumed, total) = each(
    (781, Total { station: 0, seconds: 160, scrap: 119 }),
    (780, Total { station: 0, seconds: 280 }),
  )
  var coordinator = needing_sessions()
  expect coordinator.step(900, with_breaks([(760, resumed)], 900)).events
    == [:progress(900, [total])]
}

// How the station is judged when a break has ended its session, which lacks a minute.
fn standing_after_break(turnaround: Second) -> Standing {
  var coordinator = needing_sessions(turnaround)
  _ = coordinator.step(871, with_breaks([(840, 870)], 870))
  coordinator.judges[0].announced
}

test "after a break, it's a whole new session that has to fit, and to fit at the station's pace" {
  // A sixth of its latest chances were lost, so the session's 120 s take 144 s.
  expect standing_after_break(989) == :too_late and standing_after_break(990) == :slow
  expect standing_after_break(1013) == :slow and standing_after_break(1014) == :sound
}

test "a station that breaks off isn't counted on until it has a session" {
  var coordinator = needing_sessions()
  expect coordinator.step(665, with_breaks([(660, 666)], 665)).events.is_empty()
  expect coordinator.step(666, with_breaks([(660, 666)], 666)).events
    == [:reassessed(0, :broken_off), :short_of_stations]
  expect coordinator.step(785, with_breaks([(660, 666)], 785)).events.is_empty()
  expect coordinator.step(786, with_breaks([(660, 666)], 786)).events == [:reassessed(0, :sound)]
}

test "a break is judged only once both ends have reported it" {
  var coordinator = needing_sessions()
  _ = coordinator.step(661, with_breaks([], 660))
  both = with_breaks([(660, 666)], 670)
  expect coordinator.step(671, [both[each(0, 1)]]).events.is_empty()
  expect coordinator.step(672, both).events.has(:reassessed(0, :broken_off))
}

test "any other reason is given before breaking off" {
  // After the shorter break it lacks 230 s, which take 276 s at its pace.
  (turnaround, resumed, standing) = each(
    (1080, 720, Standing.broken_off),
    (1060, 720, Standing.slow),
    (1019, 720, Standing.too_late),
    (2400, 781, Standing.poor_sky),
  )
  var coordinator = needing_sessions(turnaround)
  _ = coordinator.step(791, with_breaks([(690, resumed)], 790))
  expect coordinator.judges[0].announced == standing
}

test "the stations are asked every 20 seconds, however seldom the climbers are" {
  var coordinator = Coordinator(Plan { ..plan_for([station("Col", :n)]), summit_poll_minutes: 7 })
  for now in 0..2400 {
    step = coordinator.step(now, [])
    expect (step.to_team is not none) == [0, 420, 840, 1260, 1680, 2100].has(now)
    expect step.to_stations.size == Int(now % 20 == 0)
  }
}
