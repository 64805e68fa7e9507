// Whole seconds, and stretches of them.
import time

// A second of UTC, counted from 1970.
pub type Second = Int

// A time as a file gives it.
pub type Time = Moment where it.micros() % 1_000_000 == 0, "must be a whole second"

// Such as 2027-05-23T06:00:00Z.
pub fn timestamp(second: Second) -> Text {
  "{time.date(Moment.from_seconds(second))}T{clock_time(second)}Z"
}

// Such as 06:00:00.
pub fn clock_time(second: Second) -> Text {
  day = time.time_of_day(Moment.from_seconds(second))
  "{day.hour.zero_pad(2)}:{day.minute.zero_pad(2)}:{day.second.zero_pad(2)}"
}

expect timestamp(86_400 + 3_723) == "1970-01-02T01:02:03Z"

// The seconds from `from` up to, but not including, `to`.
pub data Span { from: Second, to: Second } where from < to

// This is none if there are no such seconds.
pub fn between(from: Second, to: Second) -> Span? {
  if from < to { Span { from, to } } else { none }
}

pub fn Span.has(self, second: Second) -> Bool { @from <= second < @to }

pub fn Span.seconds(self) -> Int { @to - @from }

// The part from this second on, if there is one.
pub fn Span.since(self, from: Second) -> Span? { between(max(@from, from), @to) }

pub spec fn cover(spans: [Span], second: Int) -> Bool { spans.any(span => span.has(second)) }

// They're in order of time, with a gap between any two.
pub spec fn are_apart(spans: [Span]) -> Bool {
  every later in 0..spans.size {
    every earlier in 0..later { spans[earlier].to < spans[later].from }
  }
}

// Adds a span that comes after all of these. If it touches the last, that's lengthened instead.
pub fn append(edit spans: List<Span>, span: Span) {
  if edit spans.last() is some(last) and last.to == span.from {
    last = Span { from: last.from, to: span.to }
  } else {
    spans.push(span)
  }
}

// Joins seconds into the fewest spans that hold them, in order of time.
pub fn of(seconds: Set<Second>) -> List<Span> {
  claim every second: Int { cover(result, second) == seconds.has(second) }
  claim are_apart(result)

  // No second is listed twice, so the lengths add up to the number of seconds.
  claim result.sum(span => span.to - span.from) == seconds.size

  sorted = seconds.keys().sorted()
  var spans = List<Span>()
  for done, second in sorted {
    invariant every other: Int { cover(spans, other) == sorted[..done].has(other) }
    invariant are_apart(spans)
    invariant if spans.last() is some(last) { done > 0 and last.to == sorted[done - 1] + 1 }
    invariant spans.sum(span => span.to - span.from) == done

    append(edit spans, Span { from: second, to: second + 1 })
  }

  spans
}

expect of(Set()).is_empty()
expect of(Set.of([7, 3, 5, 4])) == [Span { from: 3, to: 6 }, Span { from: 7, to: 8 }]
