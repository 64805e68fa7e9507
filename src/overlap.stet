// Totals the seconds in which the summit and each station recorded enough of the same satellites.
import ./sessions { Pieces, Rule }
import ./spans { Second, Span }

// A set of satellites, with one bit for each.
pub type Satellites = u64

// A receiver recorded these satellites in every second of the span.
pub data Observation { span: Span, satellites: Satellites }

// The satellites that any of the observations has for this second.
pub spec fn observed(observations: [Observation], second: Int) -> Satellites {
  last = observations.last() else return 0
  observed(observations[..observations.size - 1], second) | in_second(last, second)
}

spec fn in_second(observation: Observation, second: Int) -> Satellites {
  if observation.span.from <= second < observation.span.to { observation.satellites } else { 0 }
}

proof fn one_more_observed(known: Satellites, observations: [Observation], done: Int, second: Int) {
  require 0 <= done < observations.size
  claim (known | observed(observations[..done + 1], second))
    == ((known | observed(observations[..done], second)) | in_second(observations[done], second))
}

// What a receiver is known to have recorded in each second.
type Track = Map<Second, Satellites>

// `counted` has every second that counts, whether it's in a session or in a scrap.
type Pair { track: Track = Map(), counted: Set<Second> = Set(), pieces: Pieces }
  claim @pieces.hold(@counted)

// Each summary has all that hasn't yet come, so in a survey the seconds begin to count in order of
// time. Any other order is right too, but slow.
fn Pair.count(edit self, second: Second) {
  claim identical(@track, old @track) and @pieces.rule == old @pieces.rule
  claim every other: Int {
    @counted.has(other) == (other == second or (old @counted).has(other))
  }

  if not @counted.add(second) { return }
  if @pieces.end_by(second) {
    @pieces.append(Span { from: second, to: second + 1 })
  } else {
    @pieces = Pieces.of(@counted, @pieces.rule)
  }
}

// Stations are numbered from 0, in the plan's order.
pub type Ledger {
  pub readonly min_satellites: Int,
  pub readonly rule: Rule,
  summit: Track,
  pairs: List<Pair>,
}
  claim @min_satellites >= 1
  claim every pair in @pairs { pair.pieces.rule == @rule }
  claim every pair in @pairs { is_exact(pair, @summit, @min_satellites) }

spec fn seen(track: Track, second: Int) -> Satellites { track.get(second) else 0 }

pub spec fn Ledger.station_count(self) -> Int { @pairs.size }

pub spec fn Ledger.at_summit(self, second: Int) -> Satellites { seen(@summit, second) }

pub spec fn Ledger.at_station(self, station: Int, second: Int) -> Satellites {
  if @pairs.get(station) is some(pair) { seen(pair.track, second) } else { 0 }
}

// A second counts just when both receivers recorded enough of the same satellites in it. The total
// is the size of a set, so no second can be in it twice.
spec fn is_exact(pair: Pair, summit: Track, min_satellites: Int) -> Bool {
  every second: Int {
    pair.counted.has(second)
      == ((seen(summit, second) & seen(pair.track, second)).count_ones() >= min_satellites)
  }
}

// A further report can't take a second away, so a station that has its minutes keeps them.
proof fn more_never_shares_less(known: Satellites, more: Satellites, other: Satellites) {
  claim ((known | more) & other).count_ones() >= (known & other).count_ones() by bits
}

pub fn Ledger.new(stations: Size, min_satellites: Int, rule: Rule = Rule {}) -> Ledger {
  require min_satellites >= 1
  claim result.summit.is_empty() and every pair in result.pairs { pair.track.is_empty() }

  pairs = List.filled(stations, Pair { pieces: Pieces(rule) })
  Ledger { min_satellites, rule, summit: Map(), pairs }
}

// Adds satellites to those known for a second, and returns them all.
fn note(edit track: Track, second: Second, satellites: Satellites) -> Satellites {
  known = (track.get(second) else 0) | satellites
  track[second] = known
  known
}

fn share_enough(a: Satellites, b: Satellites, min_satellites: Int) -> Bool {
  (a & b).count_ones() >= min_satellites
}

fn Ledger.add_summit_second(edit self, second: Second, satellites: Satellites) {
  spec before = self
  at_summit = note(edit @summit, second, satellites)
  for station in 0..@pairs.size {
    invariant every i in 0..@pairs.size { identical(@pairs[i].track, before.pairs[i].track) }
    invariant every i in 0..station { is_exact(@pairs[i], @summit, @min_satellites) }
    invariant every i in station..@pairs.size { identical(@pairs[i], before.pairs[i]) }

    edit pair = @pairs[station]
    at_station = pair.track.get(second) else continue
    proof more_never_shares_less(seen(before.summit, second), satellites, at_station)
    if share_enough(at_summit, at_station, @min_satellites) { pair.count(second) }
  }
}

fn Ledger.add_station_second(edit self, station: Int, second: Second, satellites: Satellites) {
  edit pair = @pairs[station]
  proof more_never_shares_less(seen(pair.track, second), satellites, seen(@summit, second))
  at_station = note(edit pair.track, second, satellites)
  at_summit = @summit.get(second) else return
  if share_enough(at_station, at_summit, @min_satellites) { pair.count(second) }
}

// The track has gained the part of the observation that comes before `end`, and nothing else.
spec fn has_gained(after: Track, before: Track, added: Observation, end: Int) -> Bool {
  every second: Int {
    more: Satellites = if added.span.from <= second < end { added.satellites } else { 0 }
    seen(after, second) == (seen(before, second) | more)
  }
}

pub fn Ledger.add_summit(edit self, added: Observation) {
  claim has_gained(@summit, old @summit, added, added.span.to)
  claim @pairs.size == (old @pairs).size
  claim every i in 0..@pairs.size { identical(@pairs[i].track, (old @pairs)[i].track) }

  for second in added.span.from..added.span.to {
    invariant has_gained(@summit, old @summit, added, second)

    @add_summit_second(second, added.satellites)
  }
}

pub fn Ledger.add_station(edit self, station: Int, added: Observation) {
  require 0 <= station < @pairs.size
  claim @pairs.size == (old @pairs).size and identical(@summit, old @summit)
  claim every i in 0..@pairs.size { i == station or identical(@pairs[i], (old @pairs)[i]) }
  claim has_gained(@pairs[station].track, (old @pairs)[station].track, added, added.span.to)

  for second in added.span.from..added.span.to {
    invariant has_gained(@pairs[station].track, (old @pairs)[station].track, added, second)

    @add_station_second(station, second, added.satellites)
  }
}

// Adds all of the observations in one of the summit's summaries.
pub fn Ledger.add_summit_report(edit self, added: [Observation]) {
  claim @station_count() == (old self).station_count()
  claim every second: Int {
    @at_summit(second) == ((old self).at_summit(second) | observed(added, second))
  }

  claim every i in 0..@pairs.size { identical(@pairs[i].track, (old @pairs)[i].track) }

  for done, observation in added {
    invariant @pairs.size == (old @pairs).size
    invariant every second: Int {
      @at_summit(second) == ((old self).at_summit(second) | observed(added[..done], second))
    }

    invariant every i in 0..@pairs.size { identical(@pairs[i].track, (old @pairs)[i].track) }

    @add_summit(observation)
  }
}

// Adds all of the observations in one of a station's summaries.
pub fn Ledger.add_station_report(edit self, station: Int, added: [Observation]) {
  require 0 <= station < @pairs.size
  claim @pairs.size == (old @pairs).size and identical(@summit, old @summit)
  claim every i in 0..@pairs.size { i == station or identical(@pairs[i], (old @pairs)[i]) }
  claim every second: Int {
    @at_station(station, second)
      == ((old self).at_station(station, second) | observed(added, second))
  }

  for done, observation in added {
    // The station has gained the observations so far.
    invariant every second: Int {
      @at_station(station, second)
        == ((old self).at_station(station, second) | observed(added[..done], second))
    }

    @add_station(station, observation)
    prove every second: Int {
      @at_station(station, second)
        == ((old self).at_station(station, second) | observed(added[..done + 1], second))
    } by {
      one_more_observed((old self).at_station(station, second), added, done, second)
    }
  }
}

pub spec fn Ledger.counted_seconds_of(self, station: Int) -> Int {
  if @pairs.get(station) is some(pair) { pair.counted.size } else { 0 }
}

// This includes scraps, so it may be more than the station's minutes.
pub fn Ledger.counted_seconds(self, station: Int) -> Int { @pairs[station].counted.size }

pub fn Ledger.counted_spans(self, station: Int) -> List<Span> {
  require 0 <= station < @pairs.size
  claim every second: Int {
    spans.cover(result, second) == @pairs[station].counted.has(second)
  }

  // No second is listed twice, and the spans add up to the pair's total.
  claim spans.are_apart(result)
  claim result.sum(span => span.to - span.from) == @counted_seconds_of(station)

  spans.of(@pairs[station].counted)
}

// The sum of the station's sessions.
pub spec fn Ledger.session_seconds_of(self, station: Int) -> Int {
  pair = @pairs.get(station) else return 0
  sessions.total_of(pair.pieces.all, @rule.min_seconds)
}

pub fn Ledger.pieces(self, station: Int) -> read Pieces {
  require 0 <= station < @pairs.size
  claim result.rule == @rule and result.hold(@pairs[station].counted)
  claim result.session_seconds == @session_seconds_of(station)

  // Bridging a gap never makes up time. If any length will do, none is lost either.
  claim result.session_seconds <= @counted_seconds_of(station)
  claim if @rule.min_seconds == 0 { result.session_seconds == @counted_seconds_of(station) }

  @pairs[station].pieces
}

// How many of these seconds count for the station.
pub fn Ledger.counted_seconds_in(self, station: Int, span: Span) -> Int {
  pair = @pairs[station]
  var counted = 0
  for second in span.from..span.to {
    if pair.counted.has(second) { counted += 1 }
  }

  counted
}

pub fn Ledger.is_counted(self, station: Int, second: Second) -> Bool {
  @pairs[station].counted.has(second)
}

// The station recorded in this second, and the summit had enough satellites.
pub fn Ledger.is_chance(self, station: Int, second: Second) -> Bool {
  @pairs[station].track.has(second)
    and @summit.get(second) is some(in_view)
    and in_view.count_ones() >= @min_satellites
}

// How many of these seconds were chances that didn't count.
pub fn Ledger.wasted_seconds(self, station: Int, span: Span) -> Int {
  var wasted = 0
  for second in span.from..span.to {
    if not @is_counted(station, second) and @is_chance(station, second) { wasted += 1 }
  }

  wasted
}
