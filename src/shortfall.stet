// What a station still lacks, and how soon good seconds would make that up in sessions.
import ./sessions { Pieces, Rule }
import ./spans { Second, Span }

pub data Shortfall {
  missing: Int,  // The seconds that its sessions lack.
  rule: Rule = Rule {},
  latest_length: Int = 0,  // Of its latest piece, which good seconds may continue.
  latest_end: Second = 0,
}

pub fn Shortfall.new(needed: Int, pieces: Pieces) -> Shortfall {
  lacking = Shortfall { missing: needed - pieces.session_seconds, rule: pieces.rule }
  latest = pieces.all.last() else return lacking
  Shortfall { ..lacking, latest_length: latest.length, latest_end: latest.end() }
}

// The length of the piece that a span would join, if it began at `from`.
fn Shortfall.head_start(self, from: Second) -> Int {
  if @rule.bridges(@latest_end, from) { @latest_length } else { 0 }
}

// When it would have its minutes, if every second from `from` on were good.
pub fn Shortfall.finish(self, from: Second) -> Second {
  length = @head_start(from)
  if @missing <= 0 or @rule.is_session(length) { return from + @missing }

  // A scrap has to become a session, and then all of it counts.
  from + max(@missing, @rule.min_seconds) - length
}

// Takes these seconds to be good.
pub fn Shortfall.assume(edit self, span: Span) {
  before = @head_start(span.from)
  @latest_length = before + span.seconds()
  @latest_end = span.to
  @missing -= @rule.worth(@latest_length) - @rule.worth(before)
}
