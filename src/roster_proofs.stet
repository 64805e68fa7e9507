// Why `choose` keeps the rules in roster_rules.stet. None of this runs.
part of roster

// The ranking has each station once, in the order that the rules give.
spec fn is_ranking(ranking: [Int], candidates: [Candidate]) -> Bool {
  (every i in ranking { 0 <= i < candidates.size })
    and (every i in 0..candidates.size { ranking.has(i) })
    and every b in 0..ranking.size {
      every a in 0..b {
        ranking[a] != ranking[b]
          and goes_before(candidates[ranking[a]], candidates[ranking[b]], ranking[a] < ranking[b])
      }
    }
}

// `covered` has just the directions that are done, or have a sound station with a place. No such
// station is one too many, and every direction that's taken before it is covered.
spec fn are_counted_on(
  covered: Set<Direction>,
  has_place: [Bool],
  candidates: [Candidate],
  done: [Direction],
  needed: Int,
) -> Bool {
  has_place.size == candidates.size
    and (every direction in done { covered.has(direction) })
    and (every direction in covered { is_covered(direction, candidates, done, has_place) })
    and (every j in 0..candidates.size {
      if has_place[j] and candidates[j].standing is :sound {
        covered.size <= needed and covered.has(candidates[j].direction)
      }
    })
    and every j in 0..candidates.size {
      if has_place[j] and candidates[j].standing is :sound {
        every direction: Direction {
          if is_taken(direction, candidates, done, j) { covered.has(direction) }
        }
      }
    }
}

// Only the stations before this turn have been decided, and until `covered` is enough, it has the
// direction of each sound one.
spec fn are_decided_up_to(
  turn: Int,
  ranking: [Int],
  covered: Set<Direction>,
  has_place: [Bool],
  candidates: [Candidate],
  done: [Direction],
  needed: Int,
) -> Bool {
  0 <= turn <= ranking.size
    and has_place.size == candidates.size
    and (every i in ranking { 0 <= i < candidates.size })
    and (every later in ranking[turn..] { not has_place[later] })
    and (every earlier in ranking[..turn] {
      has_place[earlier] == is_needed(candidates, done, needed, earlier)
    })
    and (covered.size >= needed or every earlier in ranking[..turn] {
      if candidates[earlier].standing is :sound { covered.has(candidates[earlier].direction) }
    })
}

// Just the stations that are needed have places. If there are too few directions, all that are
// within reach are covered.
spec fn are_right_places(
  places: Places,
  candidates: [Candidate],
  done: [Direction],
  needed: Int,
) -> Bool {
  covered = places.covered
  are_counted_on(covered, places.has_place, candidates, done, needed)
    and (every i, has_place in places.has_place {
      has_place == is_needed(candidates, done, needed, i)
    })
    and (covered.size < needed) == are_too_few(candidates, done, needed)
    and (covered.size >= needed or every direction: Direction {
      covered.has(direction) == is_within_reach(direction, candidates, done)
    })
}

// Until it's enough, `covered` has just the directions that are taken before this turn's station.
proof fn covers_what_is_taken(
  turn: Int,
  ranking: [Int],
  covered: Set<Direction>,
  has_place: [Bool],
  candidates: [Candidate],
  done: [Direction],
  needed: Int,
) {
  require 0 <= turn < ranking.size and is_ranking(ranking, candidates)
  require are_counted_on(covered, has_place, candidates, done, needed)
  require are_decided_up_to(turn, ranking, covered, has_place, candidates, done, needed)

  spec station = ranking[turn]
  claim covered.size >= needed or every direction: Direction {
    if is_taken(direction, candidates, done, station) { covered.has(direction) }
  }

  claim is_needed(candidates, done, needed, station)
    == (covered.size < needed and not covered.has(candidates[station].direction))

  prove every direction in covered { is_taken(direction, candidates, done, station) }
  prove covered.size >= needed or every direction: Direction {
    if is_taken(direction, candidates, done, station) { covered.has(direction) }
  }

  compare_sizes(
    covered,
    Direction.all.filter(direction => is_taken(direction, candidates, done, station)),
  )
}

// After the last turn, `covered` is enough or has every direction that's within reach.
proof fn covers_what_is_in_reach(
  ranking: [Int],
  covered: Set<Direction>,
  has_place: [Bool],
  candidates: [Candidate],
  done: [Direction],
  needed: Int,
) {
  require is_ranking(ranking, candidates)
  require are_counted_on(covered, has_place, candidates, done, needed)
  require are_decided_up_to(ranking.size, ranking, covered, has_place, candidates, done, needed)
  claim (covered.size < needed) == are_too_few(candidates, done, needed)
  claim covered.size >= needed or every direction: Direction {
    covered.has(direction) == is_within_reach(direction, candidates, done)
  }

  prove every direction in covered { is_within_reach(direction, candidates, done) }
  prove covered.size >= needed or every direction: Direction {
    if is_within_reach(direction, candidates, done) { covered.has(direction) }
  }

  compare_sizes(
    covered,
    Direction.all.filter(direction => is_within_reach(direction, candidates, done)),
  )
}

proof fn covers_enough(
  candidates: [Candidate],
  done: [Direction],
  needed: Int,
  places: Places,
  marked: [Bool],
) {
  require are_right_places(places, candidates, done, needed) and marked.size == candidates.size
  require every i, is_marked in marked { is_marked == should_run(candidates, done, needed, i) }
  claim covers_what_it_can(candidates, done, needed, marked)
  claim are_too_few(candidates, done, needed)
    == (directions_covered(candidates, done, marked) < needed)

  prove every direction in places.covered { is_covered(direction, candidates, done, marked) }

  compare_sizes(
    places.covered,
    Direction.all.filter(direction => is_covered(direction, candidates, done, marked)),
  )
}

proof fn wakes_only_the_needed(
  candidates: [Candidate],
  done: [Direction],
  needed: Int,
  places: Places,
  marked: [Bool],
) {
  require are_right_places(places, candidates, done, needed) and marked.size == candidates.size
  require every i, is_marked in marked { is_marked == should_run(candidates, done, needed, i) }
  claim wakes_none_in_vain(candidates, done, needed, marked)

  prove every i, candidate in candidates {
    if candidate.is_sleeping_reserve()
        and candidate.standing is not :slow | :broken_off
        and marked[i] {
      not is_covered(candidate.direction, candidates, done, marked.with_item_at(i, false))
        and directions_covered(candidates, done, marked.with_item_at(i, false)) < needed
    }
  } by {
    spec others = marked.with_item_at(i, false)
    covers_no_more_than(candidates, done, others, places.covered, candidate.direction)
  }
}

proof fn stops_only_the_overtaken(
  candidates: [Candidate],
  done: [Direction],
  needed: Int,
  marked: [Bool],
) {
  require every i, is_marked in marked { is_marked == should_run(candidates, done, needed, i) }
  claim stops_none_too_soon(candidates, done, needed, marked)
}

proof fn compare_sizes(set: Set<Direction>, list: [Direction]) {
  require every b in 0..list.size {
    every a in 0..b { list[a] != list[b] }
  }

  require every direction in set { list.has(direction) }
  claim set.size <= list.size
  claim if every direction in list { set.has(direction) } { set.size == list.size }

  pigeonhole(set.keys(), direction => direction, list)
  if every direction in list { set.has(direction) } {
    pigeonhole(list, direction => direction, set.keys())
  }
}

proof fn covers_no_more_than(
  candidates: [Candidate],
  done: [Direction],
  marked: [Bool],
  covered: Set<Direction>,
  missing: Direction,
) {
  require every direction in done { covered.has(direction) }
  require every i, candidate in candidates {
    if candidate.standing is :sound and marked.get(i) == true { covered.has(candidate.direction) }
  }

  require not is_covered(missing, candidates, done, marked)
  claim directions_covered(candidates, done, marked) <= covered.size
  claim if covered.has(missing) { directions_covered(candidates, done, marked) < covered.size }

  pigeonhole(
    Direction.all.filter(direction => is_covered(direction, candidates, done, marked)),
    direction => direction,
    covered.keys(),
  )
}
