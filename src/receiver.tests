import ./samples { seconds_in, station }

// It takes a minute to warm up, and has been told to record from 600 s to 1,200 s.
fn ordered(site: Site) -> Receiver {
  var receiver = at_station(station("Col", :n), site, 0)
  receiver.record(Span { from: 600, to: 1200 })
  receiver
}

fn Receiver.reported(self) -> List<Span> {
  spans.of(Set.of(seconds_in(@summary().observations.map(observation => observation.span))))
}

test "it's warm just in time, and switches itself off at the end" {
  var receiver = ordered(Site {})
  receiver.run_until(2000)
  expect receiver.reported() == [Span { from: 600, to: 1200 }]
  expect receiver.seconds_used == 660 and receiver.summary().battery_left == 3600 - 660
}

test "a summary has only what's saved and not yet delivered" {
  var receiver = ordered(Site {})
  receiver.run_until(750)
  expect receiver.reported() == [Span { from: 600, to: 720 }]
  receiver.mark_delivered(720)
  receiver.mark_delivered(660)  // An older message may come later.
  receiver.stop()
  expect receiver.reported() == [Span { from: 720, to: 750 }]
}

test "after a stop it has to warm up again" {
  var receiver = ordered(Site {})
  receiver.run_until(700)
  receiver.stop()
  receiver.run_until(800)
  receiver.record(Span { from: 600, to: 1200 })
  receiver.run_until(900)
  expect receiver.reported() == [Span { from: 600, to: 700 }, Span { from: 860, to: 900 }]
}

test "while it's on, it says when it's warm" {
  var receiver = at_station(station("Col", :n), Site {}, 700)
  expect receiver.summary().warm_at is none
  receiver.record(Span { from: 600, to: 1200 })
  receiver.run_until(each(700, 730, 800))
  expect receiver.summary().warm_at == 760
}

test "a failure loses what wasn't saved" {
  var receiver = ordered(Site { fails_at: Moment.from_seconds(750) })
  receiver.run_until(900)
  receiver.stop()
  expect receiver.reported() == [Span { from: 600, to: 720 }]
}

test "a flat battery ends the recording" {
  var receiver = ordered(Site { battery_minutes: 3 })
  receiver.run_until(900)
  expect receiver.reported() == [Span { from: 600, to: 720 }]
    and receiver.summary().battery_left == 0
}

test "a summary says that the receiver has given out once nothing more can be saved" {
  (site, given_out_at) =
    each((Site { fails_at: Moment.from_seconds(750) }, 750), (Site { battery_minutes: 3 }, 780))

  var receiver = at_station(station("Col", :n), site, 0)
  receiver.record(Span { from: 610, to: 1200 })
  receiver.run_until(given_out_at - 1)
  expect not receiver.summary().has_given_out
  receiver.run_until(given_out_at)
  expect receiver.summary().has_given_out
}

test "a pause within one minute isn't recorded over" {
  var receiver = at_summit(Site {}, 600)
  receiver.record(Span { from: 600, to: 610 })
  receiver.run_until(620)
  receiver.record(Span { from: 620, to: 630 })
  receiver.run_until(660)
  expect receiver.reported() == [Span { from: 600, to: 610 }, Span { from: 620, to: 630 }]
}
