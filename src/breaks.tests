import ./samples { Kind, ledger_of, model_pieces }
import ./sessions { Rule }

// Sessions last three seconds, and a gap may last one.
fn is_broken_off(kinds: [Kind]) -> Bool {
  var breaks = Breaks()
  breaks.catch_up(ledger_of(kinds, Rule { min_seconds: 3, max_gap: 1 }), 0, kinds.size)
  breaks.has_broken_off
}

test "a station breaks off by missing one chance more than a gap may last, after a scrap" {
  expect is_broken_off([:good, :blocked, :unshared])
  expect not is_broken_off([:good, :blocked]) and not is_broken_off([:good, :blocked, :good])
  expect not is_broken_off([:good, :good, :good, :blocked, :blocked])
  expect not is_broken_off([:blocked, :blocked, :blocked])
}

test "sleep and the summit's own bad sky aren't held against it" {
  excuse = each(Kind.station_off, :summit_clouded, :summit_off)
  expect not is_broken_off([:good, excuse, :blocked, :blocked])
  expect not is_broken_off([:good, :blocked, excuse, :blocked])
}

test "only a later session clears it" {
  broken: List<Kind> = [:good, :blocked, :blocked]
  expect is_broken_off(broken + [:good, :good, :station_off, :station_off, :good])
  expect not is_broken_off(broken + [:good, :good, :blocked, :good])
}

// Half of the seconds count and a quarter are blocked, so that there are sessions and breaks.
type Drawn = good | also_good | blocked | any_kind(Kind)
type Batch = List<Drawn> where it.size <= 8
type Batches = List<Batch> where it.size <= 6
type Few = Int where 0 <= it <= 3

test "it agrees with a search of all the scraps, however the reports are spaced" (
  reports: Batches,
  min_seconds: Few,
  max_gap: Few,
) {
  var breaks = Breaks(), kinds = List<Kind>()
  for report in reports {
    for drawn in report {
      kinds.push(match drawn {
        :good | :also_good => :good
        :blocked => :blocked
        :any_kind(kind) => kind
      })
    }

    breaks.catch_up(ledger_of(kinds, Rule { min_seconds, max_gap }), 0, kinds.size)
    good = List.filled_by(kinds.size, i => i).filter(i => kinds[i] is :good)
    pieces = model_pieces(good, max_gap)
    last_session = pieces.find_last_where(piece => piece.size >= min_seconds) else -1
    expect breaks.has_broken_off == pieces[last_session + 1..].any(scrap => {
      following = kinds[scrap[scrap.size - 1] + 1..].first_items(max_gap + 1)
      following.count(kind => kind is :blocked | :unshared) == max_gap + 1
    })
  }
}
