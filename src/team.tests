import ./receiver { Summary }

// The calls that go out in the first 100 s, to a team that never answers and has to turn at 65 s.
fn calls(enough_at: Second) -> List<(Second, Call)> {
  var team = Team(0, arrival: 0, turnaround: 65), sent = List<(Second, Call)>()
  for now in 0..100 {
    if team.poll(now, now >= enough_at)?.call is some(call) { sent.push((now, call)) }
  }

  sent
}

test "with no data, the turnaround goes out on time and is repeated" {
  expect calls(enough_at: 999) == [(65, :turn_around), (85, :turn_around)]
}

test "a call to leave goes out at once, and gives way to the turnaround if it isn't confirmed" {
  expect calls(enough_at: 33)
    == [(33, :leave), (53, :leave), (65, :turn_around), (85, :turn_around)]
}

test "the turnaround wins a tie" { expect calls(enough_at: 65) == calls(enough_at: 999) }

test "a team that has left isn't called again, even if an older reply comes later" {
  var team = Team(0, arrival: 0, turnaround: 65)
  expect team.poll(10, has_enough: true)?.call == :leave
  for (has_heard_call, through) in [(true, 11), (false, 5)] {
    summary = Summary { sent_at: through, observations: [], through, battery_left: 0 }
    team.hear(TeamReply { arrival: 0, has_heard_call, summary })
  }

  expect team.poll(65, has_enough: true) is none and team.received_through == 11
}

test "an overtaken reply doesn't bring back an old arrival time" {
  var team = Team(0, arrival: 30, turnaround: 65)
  for (sent_at, arrival) in [(20, 50), (10, 30)] {
    summary = Summary { sent_at, observations: [], through: 0, battery_left: 0 }
    team.hear(TeamReply { arrival, has_heard_call: false, summary })
  }

  expect team.arrival == 50
}

// All that's sent in the first 200 s, to a team that's asked every minute and never answers.
fn sent_to_spared_team(enough_at: Second, turnaround: Second) -> List<(Second, Call?)> {
  var team = Team(7, arrival: 7, turnaround: turnaround, poll_minutes: 1)
  var sent = List<(Second, Call?)>()
  for now in 7..200 {
    if team.poll(now, now >= enough_at) is some(poll) { sent.push((now, poll.call)) }
  }

  sent
}

test "regular polls go out at the start and then the plan's minutes apart, though unanswered" {
  expect sent_to_spared_team(999, 999) == [(7, none), (67, none), (127, none), (187, none)]
}

test "calls go out at once and every 20 seconds, however seldom the team is asked" {
  expect sent_to_spared_team(enough_at: 120, turnaround: 165) == [
    (7, none),
    (67, none),
    (120, :leave),
    (140, :leave),
    (160, :leave),
    (165, :turn_around),
    (185, :turn_around),
  ]
}
