import ./receiver { Summary }

// All that's sent before `end` to a team that never answers.
fn sent_to(take team: Team, enough_at: Second, end: Second) -> List<(Second, Call?)> {
  var sent = List<(Second, Call?)>()
  for now in team.start..end {
    if team.poll(now, now >= enough_at) is some(poll) { sent.push((now, poll.call)) }
  }

  sent
}

const hurried = Team(0, arrival: 0, turnaround: 65)

test "with no data, the turnaround goes out on time and is repeated" {
  expect sent_to(hurried, enough_at: 999, end: 100)
    == [(0, none), (20, none), (40, none), (60, none), (65, :turn_around), (85, :turn_around)]
}

test "a call to leave goes out at once, and gives way to the turnaround if it isn't confirmed" {
  expect sent_to(hurried, enough_at: 33, end: 100)
    == [(0, none), (20, none), (33, :leave), (53, :leave), (65, :turn_around), (85, :turn_around)]
}

test "the turnaround wins a tie" {
  expect sent_to(hurried, enough_at: 65, end: 100) == sent_to(hurried, enough_at: 999, end: 100)
}

test "a team that has left isn't called again, even if an older reply comes later" {
  var team = hurried
  expect team.poll(10, has_enough: true)?.call == :leave
  for (has_heard_call, through) in [(true, 11), (false, 5)] {
    summary = Summary { sent_at: through, observations: [], through, battery_left: 0 }
    team.hear(TeamReply { arrival: 0, has_heard_call, summary })
  }

  expect team.poll(65, has_enough: true) is none and team.received_through == 11
}

test "an overtaken reply doesn't bring back an old arrival time" {
  var team = Team(0, arrival: 30, turnaround: 65)
  for (sent_at, arrival) in [(20, 50), (10, 30)] {
    summary = Summary { sent_at, observations: [], through: 0, battery_left: 0 }
    team.hear(TeamReply { arrival, has_heard_call: false, summary })
  }

  expect team.arrival == 50
}

test "regular polls go out at the start and then the plan's minutes apart, though unanswered" {
  team = Team(7, arrival: 7, turnaround: 999, poll_minutes: 1)
  expect sent_to(team, enough_at: 999, end: 200)
    == [(7, none), (67, none), (127, none), (187, none)]
}

test "calls go out at once and every 20 seconds, however seldom the team is asked" {
  team = Team(7, arrival: 7, turnaround: 165, poll_minutes: 1)
  expect sent_to(team, enough_at: 120, end: 200) == [
    (7, none),
    (67, none),
    (120, :leave),
    (140, :leave),
    (160, :leave),
    (165, :turn_around),
    (185, :turn_around),
  ]
}
