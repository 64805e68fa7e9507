// Joins the seconds that count into pieces. Those that are long enough to process are sessions, and
// the rest are scraps.
import ./spans { Second, Span }

// With the defaults, every span is a session of its own.
pub data Rule { min_seconds: Size = 0, max_gap: Size = 0 }

pub fn Rule.is_session(self, length: Int) -> Bool { length >= @min_seconds }

// What a piece of this length adds to a station's minutes.
pub fn Rule.worth(self, length: Int) -> Int {
  if @is_session(length) { length } else { 0 }
}

// Whether a span that begins at `from` belongs to a piece that ends at `end`.
pub fn Rule.bridges(self, end: Second, from: Second) -> Bool { from - end <= @max_gap }

pub type Piece { pub readonly spans: List<Span>, pub readonly length: Int }
  claim @spans.size > 0 and spans.are_apart(@spans)
  claim @length == @spans.sum(span => span.to - span.from)

pub fn Piece.end(self) -> Second {
  claim @spans.any(span => span.to == result) and every span in @spans { span.to <= result }

  @spans[@spans.size - 1].to
}

fn Piece.append(edit self, span: Span) {
  require span.from >= @end()

  spans.append(edit @spans, span)
  @length += span.seconds()
}

pub spec fn has_no_gap_over(piece: Piece, max_gap: Int) -> Bool {
  every i in 1..piece.spans.size { piece.spans[i].from - piece.spans[i - 1].to <= max_gap }
}

// They're in order of time, and no two are close enough to be one piece.
pub spec fn are_apart(pieces: [Piece], max_gap: Int) -> Bool {
  every later in 0..pieces.size {
    every earlier in 0..later {
      pieces[later].spans[0].from - pieces[earlier].end() > max_gap
    }
  }
}

pub spec fn cover(pieces: [Piece], second: Int) -> Bool {
  pieces.any(piece => spans.cover(piece.spans, second))
}

// The sum of the pieces that are at least this long.
pub spec fn total_of(pieces: [Piece], min_seconds: Int) -> Int {
  pieces.sum(piece => if piece.length >= min_seconds { piece.length } else { 0 })
}

// One pair's pieces. The total is kept up as they grow, since it's asked for in every second.
pub type Pieces {
  pub readonly rule: Rule,
  pub readonly all: List<Piece> = [],
  pub readonly session_seconds: Int = 0,
}
  claim every piece in @all { has_no_gap_over(piece, @rule.max_gap) }
  claim are_apart(@all, @rule.max_gap)
  claim @session_seconds == total_of(@all, @rule.min_seconds)

pub fn Pieces.new(rule: Rule) -> Pieces { Pieces { rule } }

// The pieces have just these seconds, and each of them once.
pub spec fn Pieces.hold(self, seconds: Set<Second>) -> Bool {
  @all.sum(piece => piece.length) == seconds.size
    and every second: Int { cover(@all, second) == seconds.has(second) }
}

pub fn Pieces.of(seconds: Set<Second>, rule: Rule) -> Pieces {
  claim result.rule == rule and result.hold(seconds)

  var pieces = Pieces(rule)
  for span in spans.of(seconds) { pieces.append(span) }
  pieces
}

pub fn Pieces.end_by(self, second: Second) -> Bool { (@all.last()?.end() else second) <= second }

pub fn Pieces.append(edit self, span: Span) {
  require @end_by(span.from)
  claim @rule == old @rule
  claim every second: Int {
    cover(@all, second) == (cover(old @all, second) or span.has(second))
  }

  claim @all.sum(piece => piece.length)
    == (old @all).sum(piece => piece.length) + span.to - span.from

  if edit @all.last() is some(latest) and @rule.bridges(latest.end(), span.from) {
    @session_seconds -= @rule.worth(latest.length)
    latest.append(span)
    @session_seconds += @rule.worth(latest.length)
  } else {
    @all.push(Piece { spans: [span], length: span.seconds() })
    @session_seconds += @rule.worth(span.seconds())
  }
}

// In order of time.
pub fn Pieces.sessions(self) -> List<Piece> {
  claim result == @all.filter(piece => piece.length >= @rule.min_seconds)

  // Each can be processed, and together they make the total.
  claim every session in result {
    session.spans.sum(span => span.to - span.from) >= @rule.min_seconds
      and has_no_gap_over(session, @rule.max_gap)
  }

  claim result.sum(session => session.length) == @session_seconds

  @all.filter(piece => @rule.is_session(piece.length))
}

pub fn Pieces.scraps(self) -> List<Piece> {
  claim result == @all.filter(piece => piece.length < @rule.min_seconds)

  @all.filter(piece => not @rule.is_session(piece.length))
}

// The length of the latest piece, if that's a scrap.
pub fn Pieces.latest_scrap(self) -> Int? {
  latest = try @all.last()
  if @rule.is_session(latest.length) { none } else { latest.length }
}
