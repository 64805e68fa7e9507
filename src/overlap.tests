import ./samples { model_pieces, model_total, seconds_in }

fn saw(from: Int, to: Int, satellites: Satellites) -> Observation {
  Observation { span: Span { from, to }, satellites }
}

test "only shared seconds with enough shared satellites count" {
  var ledger = Ledger(2, min_satellites: 2)
  ledger.add_summit(saw(10, 20, 0b0111))
  ledger.add_station(0, saw(5, 14, 0b0011))
  ledger.add_station(0, saw(14, 17, 0b1100))  // It has two satellites, but shares only one.
  ledger.add_station(0, saw(17, 30, 0b1110))
  expect ledger.counted_spans(0) == [Span { from: 10, to: 14 }, Span { from: 17, to: 20 }]
  expect ledger.counted_seconds(0) == 7 and ledger.counted_seconds(1) == 0
}

test "overlapping reports count a second once" {
  var ledger = Ledger(1, min_satellites: 1)
  for report in [saw(0, 60, 1), saw(30, 90, 1), saw(0, 60, 1)] {
    ledger.add_station(0, report)
    ledger.add_summit(report)
  }

  expect ledger.counted_seconds(0) == 90
}

test "a second is wasted only if the station recorded it, and the summit had enough satellites" {
  var ledger = Ledger(1, min_satellites: 2)
  ledger.add_summit(saw(0, 10, 0b011))
  ledger.add_summit(saw(10, 20, 0b001))
  ledger.add_station(0, saw(2, 5, 0b011))
  ledger.add_station(0, saw(5, 30, 0b110))
  expect ledger.wasted_seconds(0, Span { from: 0, to: 30 }) == 5
}

type Source = summit | first | second
type Tick = Int where 0 <= it < 8
type FourSatellites = u64 where it < 16
type Threshold = Int where 1 <= it <= 3
data Report { source: Source, from: Tick, extra: Tick, satellites: FourSatellites }

fn is_reported(reports: [Report], source: Source, second: Int, satellite: Int) -> Bool {
  reports.any(
    report => report.source == source
      and report.from <= second <= report.from + report.extra
      and (report.satellites >> satellite) % 2 == 1
  )
}

test "the ledger agrees with a count of each satellite" (
  reports: List<Report>,
  need: Threshold,
  min_seconds: Tick,
  max_gap: Tick,
) {
  var ledger = Ledger(2, need, Rule { min_seconds, max_gap })
  for report in reports {
    observation = saw(report.from, report.from + report.extra + 1, report.satellites)
    match report.source {
      :summit => ledger.add_summit(observation)
      :first => ledger.add_station(0, observation)
      :second => ledger.add_station(1, observation)
    }
  }

  for station, source in [Source.first, :second] {
    var expected = List<Int>()
    for second in 0..16 {
      shared = [0, 1, 2, 3].count(
        satellite => is_reported(reports, :summit, second, satellite)
          and is_reported(reports, source, second, satellite)
      )
      if shared >= need { expected.push(second) }
    }

    listed = seconds_in(ledger.counted_spans(station))
    expect listed == expected and ledger.counted_seconds(station) == expected.size
    pieces = ledger.pieces(station)
    expect pieces.all.map(piece => seconds_in(piece.spans)) == model_pieces(expected, max_gap)
    expect pieces.session_seconds == model_total(expected, ledger.rule)
  }
}

test "a report that fills a gap joins two scraps into a session" {
  var ledger = Ledger(1, 1, Rule { min_seconds: 10, max_gap: 1 })
  ledger.add_summit(saw(0, 20, 1))
  ledger.add_station(0, saw(8, 13, 1))
  ledger.add_station(0, saw(0, 5, 1))
  expect ledger.pieces(0).scraps().size == 2 and ledger.pieces(0).session_seconds == 0
  ledger.add_station(0, saw(6, 7, 1))
  expect ledger.pieces(0).scraps().is_empty() and ledger.pieces(0).session_seconds == 11
}
