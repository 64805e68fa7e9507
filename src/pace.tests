import ./samples { Kind, ledger_of }

type Tick = Int where 0 <= it <= 30
type SampleSize = Int where 1 <= it <= 4

fn pace_of(kinds: [Kind]) -> Pace {
  var pace = Pace(3, 0)
  pace.catch_up(ledger_of(kinds), 0, kinds.size)
  pace
}

test "the pace is perfect until there have been enough chances" {
  expect pace_of([:blocked, :station_off, :summit_clouded, :summit_off, :blocked]).is_perfect()
  expect pace_of([:blocked, :unshared, :blocked]).time_for(1) is none
}

test "only further chances make up for one that was missed" {
  expect pace_of([:blocked, :good, :good, :station_off, :summit_clouded]).time_for(5) == 8
  expect pace_of([:blocked, :good, :good, :station_off, :good]).is_perfect()
}

test "it agrees with a list of the chances, however the reports are spaced" (
  kinds: List<Kind>,
  reports: List<Tick>,
  sample_size: SampleSize,
  wanted: SampleSize,
) {
  ledger = ledger_of(kinds)
  var pace = Pace(sample_size, 0)
  for through in reports { pace.catch_up(ledger, 0, through) }

  reported = kinds.first_items(reports.max() else 0)
  latest = reported.filter(kind => kind is :good | :blocked | :unshared).last_items(sample_size)
  good = if latest.size < sample_size { sample_size } else { latest.count(kind => kind is :good) }
  expect pace.is_perfect() == (good == sample_size)
  expect pace.time_for(wanted)
    == List.filled_by(20, time => time * good / sample_size).find_where(sum => sum >= wanted)
}
