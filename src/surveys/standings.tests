// When a station is counted on, and why not.
import ../conditions { Conditions, Site }
import ../judge { Standing }
import ../samples { two_stations }
import ../spans { Second }
import ./runs { at, during, play, with_reserves }
import ./troubles { Troubles, site_with }

// The changes in how the first of two stations is judged.
fn standings(site: Site, summit: Site = Site {}) -> List<(Second, Standing)> {
  play(two_stations(), Conditions { summit, stations: [site, Site {}] }).standings_of(0)
}

test "a station isn't counted on after three minutes of silence, until it's back" {
  expect standings(Site { fails_at: at(700) }) == [(682 + 180, :silent)]
  expect standings(Site { radio_down: during(100, 400) }) == [(82 + 180, :silent), (402, :sound)]
  expect standings(Site { radio_down: during(100, 240) }).is_empty()
}

test "a battery that won't last is noticed before it's used" {
  expect standings(Site { battery_minutes: 5 }).first() == (2, :low_battery)
  expect standings(Site { battery_minutes: 6 }).is_empty()
}

test "snow on the antenna is noticed, and so is running out of time" {
  expect standings(Site { sky_blocked: during(0, 9000) }) == [(722, :poor_sky), (2162, :too_late)]
}

test "a station isn't blamed for the summit's sky or silence" {
  expect standings(Site {}, summit: Site { sky_blocked: during(0, 1500) }).is_empty()
  expect standings(Site {}, summit: Site { radio_down: during(0, 2300) }).is_empty()
}

test "while the summit can't be heard, a station's sky is judged on its own reports" {
  summit = Site { radio_down: during(590, 2200) }
  expect standings(Site { sky_blocked: during(0, 1020) }, summit)
    == [(782, :poor_sky), (1142, :sound)]

  // This one should already have its minutes.
  expect standings(Site { sky_blocked: during(900, 9000) }, summit).is_empty()
}

type Onset = Int where 0 <= it <= 16

test "a station that stays snowed in is never trusted again" (
  summit: Troubles,
  onsets: [Onset; 4],
) {
  set_time_limit(120s)
  stations = onsets.map(minute => Site { sky_blocked: during(minute * 60, 9000) })
  day = play(with_reserves(), Conditions { summit: site_with(summit), stations })
  for i in 0..4 {
    judged = day.standings_of(i).map(change => change.1)
    if judged.find(:poor_sky) is some(first) { expect not judged[first..].has(:sound) }
  }
}
