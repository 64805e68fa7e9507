// Climbers who arrive early, late or not at all.
import ../conditions { Climbers, Conditions, Site }
import ../spans { Second }
import ./runs { Run, at, play, with_reserves }

fn arriving(arrival: Second, known_at: Second) -> Run {
  climbers = Climbers { arrival: at(arrival), known_at: at(known_at) }
  play(with_reserves(), Conditions { stations: List.filled(4, Site {}), climbers })
}

test "with warning, the stations are ready for early or late climbers and waste nothing" {
  arrival = each(300, 1500)
  day = arriving(arrival, known_at: 100)

  // The new order goes out at 102 s, so later polls come 2 s past the minute.
  expect day.time_of(:called(:leave)) == arrival + 304 and day.battery_used() == [365, 365, 0, 0]
}

test "stations that are already on sleep through a delay" {
  expect arriving(1500, known_at: 700).battery_used() == [163 + 365, 163 + 365, 0, 0]
}

test "climbers who won't make it are turned around on time, and no station runs" {
  day = arriving(2400, known_at: 100)
  expect day.time_of(:called(:turn_around)) == 2400 and day.battery_used() == [0, 0, 0, 0]
  expect day.time_of(:short_of_stations) == 102
}
