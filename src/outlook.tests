import ./overlap { Observation }
import ./samples { model_total }
import ./sessions { Rule }

type Sky = off | three_satellites | four_satellites
type Skies = List<Sky> where it.size <= 12
type Tick = Int where 0 <= it <= 12
type Wanted = Int where 1 <= it <= 12

// All that a station saved before `through`, with a sky for each second from 0.
fn summary_of(skies: [Sky], through: Second) -> Summary {
  var observations = List<Observation>()
  for second, sky in skies.first_items(through) {
    if sky is :off { continue }
    span = Span { from: second, to: second + 1 }
    observations.push(Observation {
      span,
      satellites: if sky is :four_satellites { 15 } else { 7 },
    })
  }

  Summary { sent_at: through, observations, through, battery_left: 0 }
}

test "it agrees with a count of seconds, however summaries repeat or overtake each other" (
  skies: Skies,
  earlier: List<Tick>,
  from: Tick,
  wanted: Wanted,
  min_seconds: Tick,
  max_gap: Tick,
) {
  var outlook = Outlook(4, 0)
  for through in earlier + [12] + earlier { outlook.add(summary_of(skies, through)) }

  seconds = List.filled_by(skies.size, i => i).filter(i => i >= from)
  clear = seconds.filter(i => skies[i] is :four_satellites)
  expect outlook.clear_seconds(from) == clear.size
  expect outlook.blind_seconds(from) == seconds.count(i => skies[i] is :three_satellites)

  hoped_for = clear + List.filled_by(12, i => 100 + i)
  expect outlook.finish(from, Shortfall { missing: wanted }, unknown_from: 100)
    == hoped_for[wanted - 1] + 1

  // With sessions, the seconds that it has yet to report may continue its clear ones.
  rule = Rule { min_seconds, max_gap }
  good = clear + List.filled_by(12, i => 12 + i)
  last = good.first_where(end => model_total(good.filter(i => i <= end), rule) >= wanted)
  expect outlook.finish(from, Shortfall { missing: wanted, rule }, unknown_from: 12) - 1 == last
}
