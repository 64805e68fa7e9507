// What a station's own reports say about its sky. A second can't count without the summit's report,
// but one in which the station had too few satellites never will.
import ./receiver { Summary }
import ./shortfall { Shortfall }
import ./spans { Second, Span }

pub type Outlook {
  min_satellites: Int,
  through: Second,
  clear: List<Span> = [],  // When it recorded enough satellites, in order of time.
  blind: List<Span> = [],  // When it recorded too few.
}

pub fn Outlook.new(min_satellites: Int, start: Second) -> Outlook {
  Outlook { min_satellites, through: start }
}

// A summary has everything since the last one that came, so only what's beyond that is new.
pub fn Outlook.add(edit self, summary: Summary) {
  for observation in summary.observations {
    fresh = observation.span.since(@through) else continue
    edit kind = if observation.satellites.count_ones() >= @min_satellites { @clear } else { @blind }
    spans.append(edit kind, fresh)
  }

  @through = max(@through, summary.through)
}

pub fn Outlook.clear_seconds(self, from: Second) -> Int { seconds_since(@clear, from) }

pub fn Outlook.blind_seconds(self, from: Second) -> Int { seconds_since(@blind, from) }

fn seconds_since(stretches: [Span], from: Second) -> Int {
  ending_after(stretches, from).sum(span => span.to - max(span.from, from))
}

// There may be thousands of earlier ones, and this is asked in every second.
fn ending_after(stretches: [Span], from: Second) -> [Span] {
  stretches[stretches.partition_point(span => span.to <= from)..]
}

// When its clear seconds since `from` make up what's missing, if its sky is clear from
// `unknown_from` on.
pub fn Outlook.finish(self, from: Second, missing: Shortfall, unknown_from: Second) -> Second {
  var left = missing
  for span in ending_after(@clear, from) {
    part = Span { from: max(span.from, from), to: span.to }
    finish = left.finish(part.from)
    if finish <= part.to { return finish }
    left.assume(part)
  }

  left.finish(unknown_from)
}
