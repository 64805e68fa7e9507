import ./samples { model_total }

// It needs 20 seconds, in sessions of 10 with gaps of at most 2.
fn after(stretches: [(Int, Int)]) -> Shortfall {
  var pieces = Pieces(Rule { min_seconds: 10, max_gap: 2 })
  for (from, to) in stretches { pieces.append(Span { from, to }) }
  Shortfall(20, pieces)
}

test "after a break, a station needs a whole new session, however little it lacks" {
  expect after([(0, 19)]).finish(21) == 22
  expect after([(0, 19)]).finish(22) == 32
}

test "a scrap counts towards the minutes only if it's continued" {
  expect after([(0, 9)]).finish(11) == 22
  expect after([(0, 9)]).finish(12) == 32
}

test "a scrap that would give the minutes still has to become a session" {
  expect after([(0, 19), (30, 34)]).finish(34) == 40
}

type Past = List<Bool> where it.size <= 24
type Few = Int where 0 <= it <= 6
type Wanted = Int where 1 <= it <= 8

test "the finish is the first second at which a plain count of sessions has enough" (
  past: Past,
  known: Few,
  wait: Few,
  min_seconds: Few,
  max_gap: Few,
  wanted: Wanted,
) {
  rule = Rule { min_seconds, max_gap }
  var good = List.filled_by(past.size, i => i).filter(i => past[i])
  needed = model_total(good, rule) + wanted

  // The first few are on record, and the others are taken to be good.
  var lacking = Shortfall(needed, Pieces.of(Set.of(good.first_items(known)), rule))
  for span in spans.of(Set.of(good[min(known, good.size)..])) { lacking.assume(span) }

  var end = past.size + wait
  while model_total(good, rule) < needed {
    good.push(end)
    end += 1
  }

  expect lacking.finish(past.size + wait) == end
}
