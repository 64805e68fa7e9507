// Chooses which stations should be on.
part roster_rules

import ./judge { Standing }
import ./plans { Direction }
import ./spans { Second }

pub data Candidate {
  direction: Direction,
  is_reserve: Bool,
  is_on: Bool,
  standing: Standing,
  finish: Second,  // When it should have its minutes, if it's used.
}

fn Candidate.is_sleeping_reserve(self) -> Bool { @is_reserve and not @is_on }

// `is_short` says that the chosen stations can't be counted on for enough directions.
pub data Roster { should_be_on: List<Bool>, is_short: Bool }

pub fn choose(candidates: [Candidate], done: [Direction], needed: Int) -> Roster {
  claim result.should_be_on.size == candidates.size
  claim every i in 0..candidates.size {
    result.should_be_on[i] == should_run(candidates, done, needed, i)
  }

  claim result.is_short == are_too_few(candidates, done, needed)

  // No battery goes to a direction that has its minutes, and no other main station is stopped.
  claim every i, candidate in candidates {
    if done.has(candidate.direction) {
      not result.should_be_on[i]
    } else {
      candidate.is_reserve or result.should_be_on[i]
    }
  }

  // Nor to a reserve that isn't needed.
  claim wakes_none_in_vain(candidates, done, needed, result.should_be_on)

  // Nor is one stopped that could still get the climbers down sooner.
  claim stops_none_too_soon(candidates, done, needed, result.should_be_on)

  // Either enough directions are covered, or no sound reserve could add one.
  claim result.is_short
    or Direction.all.count(
      direction => is_covered(direction, candidates, done, result.should_be_on)
    ) >= needed
  claim if result.is_short {
    every candidate in candidates {
      if candidate.standing is :sound {
        is_covered(candidate.direction, candidates, done, result.should_be_on)
      }
    }
  }

  // Stations that are already in use go first, and then those that would finish soonest.
  ranking = List.filled_by(candidates.size, i => i).sorted_by(i => {
    candidate = candidates[i]
    (candidate.is_sleeping_reserve(), candidate.finish, candidate.is_reserve)
  })

  // The ranking has each station once, in the order that the rules give.
  prove every i in 0..candidates.size { ranking.has(i) }
  prove every b in 0..ranking.size {
    every a in 0..b {
      ranking[a] != ranking[b]
        and goes_before(candidates[ranking[a]], candidates[ranking[b]], ranking[a] < ranking[b])
    }
  }

  var covered = Set.of(done)
  var has_place = List.filled(candidates.size, false)  // It's counted on, or would be if sound.
  for rank, i in ranking {
    // `covered` is what's done or counted on, and until it's enough, it has every sound direction
    // so far.
    invariant every direction in done { covered.has(direction) }
    invariant every direction in covered { is_covered(direction, candidates, done, has_place) }
    invariant covered.size >= needed or every earlier in ranking[..rank] {
      if candidates[earlier].standing is :sound { covered.has(candidates[earlier].direction) }
    }

    invariant every j in 0..candidates.size {
      if has_place[j] and candidates[j].standing is :sound {
        covered.size <= needed and covered.has(candidates[j].direction)
      }
    }

    invariant every j in 0..candidates.size {
      if has_place[j] and candidates[j].standing is :sound {
        every direction: Direction {
          if is_taken(direction, candidates, done, j) { covered.has(direction) }
        }
      }
    }

    // Only the stations so far have been decided.
    invariant every later in ranking[rank..] { not has_place[later] }
    invariant every earlier in ranking[..rank] {
      has_place[earlier] == is_needed(candidates, done, needed, earlier)
    }

    // So until then it has just the directions that are taken before this station.
    prove every direction in covered { is_taken(direction, candidates, done, i) }
    prove covered.size >= needed or every direction: Direction {
      if is_taken(direction, candidates, done, i) { covered.has(direction) }
    }

    proof compare_sizes(
      covered,
      Direction.all.filter(direction => is_taken(direction, candidates, done, i)),
    )
    candidate = candidates[i]
    if covered.size < needed and not covered.has(candidate.direction) {
      has_place[i] = true
      if candidate.standing is :sound { covered.add(candidate.direction) }
    }
  }

  prove every direction in covered { is_within_reach(direction, candidates, done) }
  prove covered.size >= needed or every direction: Direction {
    if is_within_reach(direction, candidates, done) { covered.has(direction) }
  }

  proof compare_sizes(
    covered,
    Direction.all.filter(direction => is_within_reach(direction, candidates, done)),
  )
  is_short = covered.size < needed
  should_be_on = List.filled_by(candidates.size, i => {
    candidate = candidates[i]
    is_gap = is_short and not covered.has(candidate.direction)
    not done.has(candidate.direction) and is_worth_running(candidate, has_place[i], is_gap)
  })

  prove every direction in covered { is_covered(direction, candidates, done, should_be_on) }
  proof pigeonhole(
    covered.keys(),
    direction => direction,
    Direction.all.filter(direction => is_covered(direction, candidates, done, should_be_on)),
  )
  prove every i in 0..candidates.size { should_be_on[i] == should_run(candidates, done, needed, i) }
  prove every i, candidate in candidates {
    if candidate.is_sleeping_reserve()
        and candidate.standing is not :slow | :broken_off
        and should_be_on[i] {
      not is_covered(candidate.direction, candidates, done, should_be_on.with_item_at(i, false))
        and directions_covered(candidates, done, should_be_on.with_item_at(i, false)) < needed
    }
  } by {
    spec others = should_be_on.with_item_at(i, false)
    covers_no_more_than(candidates, done, others, covered, candidate.direction)
  }

  proof stops_only_the_overtaken(candidates, done, needed, should_be_on)
  Roster { should_be_on, is_short }
}

// Whether to run a station whose direction lacks its minutes. `is_gap` says that there are too few
// directions, and that this station's would be another.
fn is_worth_running(candidate: Candidate, has_place: Bool, is_gap: Bool) -> Bool {
  if not candidate.is_reserve { return true }
  match candidate.standing {
    :sound | :slow | :broken_off => has_place
    // It may be only the radio that's down, and then it may have missed an order to switch off.
    :silent => candidate.is_on or is_gap
    :poor_sky => if candidate.is_on { has_place } else { is_gap }  // The sky may clear.
    :low_battery | :too_late => is_gap and candidate.is_on
  }
}
