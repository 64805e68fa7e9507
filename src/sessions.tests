import ./samples { model_pieces, model_total, seconds_in }

fn pieces_of(stretches: [(Int, Int)], rule: Rule) -> Pieces {
  var pieces = Pieces(rule)
  for (from, to) in stretches { pieces.append(Span { from, to }) }
  pieces
}

const ten_seconds = Rule { min_seconds: 10, max_gap: 2 }

test "a piece counts in full from the moment that it's long enough" {
  expect pieces_of([(0, 9)], ten_seconds).session_seconds == 0
  expect pieces_of([(0, 9), (9, 10)], ten_seconds).session_seconds == 10
}

test "a short gap is bridged and adds nothing, and a longer one begins a new piece" {
  expect pieces_of([(0, 5), (7, 11)], ten_seconds).all.map(piece => piece.length) == [9]
  expect pieces_of([(0, 5), (8, 13)], ten_seconds).all.map(piece => piece.length) == [5, 5]
}

test "by default, every span is a session" {
  pieces = pieces_of([(-5, -4), (-3, 2), (2, 3)], Rule {})
  expect pieces.sessions().map(piece => piece.length) == [1, 6] and pieces.scraps().is_empty()
}

type Tick = Int where -5 <= it <= 25
type Few = Int where 0 <= it <= 5

test "the pieces agree with a plain grouping of the seconds" (
  seconds: List<Tick>,
  min_seconds: Few,
  max_gap: Few,
) {
  counted = Set.of(seconds.map(second => Int(second)))
  pieces = Pieces.of(counted, Rule { min_seconds, max_gap })
  expected = model_pieces(counted.keys().sorted(), max_gap)
  expect pieces.sessions().map(piece => seconds_in(piece.spans))
    == expected.filter(piece => piece.size >= min_seconds)
  expect pieces.scraps().map(piece => seconds_in(piece.spans))
    == expected.filter(piece => piece.size < min_seconds)
  expect pieces.session_seconds == model_total(counted.keys().sorted(), pieces.rule)
}
