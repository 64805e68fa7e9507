// Surveys whose plan spares the climbers' radio.
import ../conditions { Conditions, Site }
import ../goal
import ../messages
import ../plans
import ../samples { with_sessions }
import ./runs { asking_every, at, at_hut, during, play, showery, window, with_reserves }

test "however seldom the climbers are asked, a lost call is repeated within 20 seconds" {
  // Each call is first sent while the radio is down.
  (minutes, site, call, called_at) = each(
    (60, Site {}, messages.Call.turn_around, 2400),
    (20, Site {}, messages.Call.leave, 1202),
    (20, Site { fails_at: at(700) }, messages.Call.receiver_given_out, 1202),
  )
  summit = Site { ..site, radio_down: during(called_at, called_at + 30) }
  day = play(asking_every(minutes), Conditions { summit, stations: List.filled(4, Site {}) })
  expect day.time_of(:called(call)) == called_at and day.time_of(:team_left) == called_at + 42
}

test "waiting for the climbers' summary wakes no reserve on a good day" (
  minutes: plans.PollMinutes,
) {
  set_time_limit(120s)
  plan = asking_every(minutes)
  day = play(plan, conditions.ideal(plan))
  expect goal.is_met(plan, day.outcome.ledger) and day.battery_used()[2..] == [0, 0]
}

test "however seldom the climbers are asked, a station that fails is replaced as soon" {
  plan = asking_every(each(1, 7, 60))
  day = play(plan, at_hut(Site { fails_at: at(700) }))
  expect day.time_of(:woken(3, window)) == 862 and goal.is_met(plan, day.outcome.ledger)
}

test "a station that has broken off is replaced only at the climbers' next summary" {
  var plan = with_sessions(with_reserves(), session_minutes: 2, gap_seconds: 3)
  plan.summit_poll_minutes = 15

  day = play(plan, at_hut(showery(600, 10, 4)))
  expect day.time_of(:reassessed(1, :broken_off)) == 902 and day.time_of(:woken(3, window)) == 902
}
