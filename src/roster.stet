// Chooses which stations should be on.
part roster_rules, roster_proofs

import ./judge { Standing }
import ./plans { Direction }
import ./spans { Second }

pub data Candidate {
  direction: Direction,
  is_reserve: Bool,
  is_on: Bool,
  standing: Standing,
  finish: Second,  // When it should have its minutes, if it's used.
}

fn Candidate.is_sleeping_reserve(self) -> Bool { @is_reserve and not @is_on }

// `is_short` says that the chosen stations can't be counted on for enough directions.
pub data Roster { should_be_on: List<Bool>, is_short: Bool }

pub fn choose(candidates: [Candidate], done: [Direction], needed: Int) -> Roster {
  claim result.should_be_on.size == candidates.size
  claim every i in 0..candidates.size {
    result.should_be_on[i] == should_run(candidates, done, needed, i)
  }

  claim result.is_short == are_too_few(candidates, done, needed)

  // No battery goes to a direction that has its minutes, and no other main station is stopped.
  claim every i, candidate in candidates {
    if done.has(candidate.direction) {
      not result.should_be_on[i]
    } else {
      candidate.is_reserve or result.should_be_on[i]
    }
  }

  // Nor to a reserve that isn't needed.
  claim wakes_none_in_vain(candidates, done, needed, result.should_be_on)

  // Nor is one stopped that could still get the climbers down sooner.
  claim stops_none_too_soon(candidates, done, needed, result.should_be_on)

  // Either enough directions are covered, or no sound reserve could add one.
  claim covers_what_it_can(candidates, done, needed, result.should_be_on)
  claim result.is_short == (directions_covered(candidates, done, result.should_be_on) < needed)

  ranking = rank(candidates)
  places = give_places(candidates, done, needed, ranking)
  roster = decide(candidates, done, needed, places)

  proof covers_enough(candidates, done, needed, places, roster.should_be_on)
  proof wakes_only_the_needed(candidates, done, needed, places, roster.should_be_on)
  proof stops_only_the_overtaken(candidates, done, needed, roster.should_be_on)
  roster
}

// Stations that are already in use go first, and then those that would finish soonest.
fn rank(candidates: [Candidate]) -> List<Int> {
  claim is_ranking(result, candidates)

  List.filled_by(candidates.size, i => i).sorted_by(i => {
    candidate = candidates[i]
    (candidate.is_sleeping_reserve(), candidate.finish, candidate.is_reserve)
  })
}

data Places {
  has_place: List<Bool>,    // Whether each station is counted on, or would be if it were sound.
  covered: Set<Direction>,  // The directions that are done or counted on.
}

// Goes down the ranking, and gives a place to each station that would add a direction, until there
// are enough.
fn give_places(candidates: [Candidate], done: [Direction], needed: Int, ranking: [Int]) -> Places {
  proved require is_ranking(ranking, candidates)
  claim are_right_places(result, candidates, done, needed)

  var covered = Set.of(done), has_place = List.filled(candidates.size, false)
  for turn, i in ranking {
    // `covered` matches the places so far, and each of those is right.
    invariant are_counted_on(covered, has_place, candidates, done, needed)
    invariant are_decided_up_to(turn, ranking, covered, has_place, candidates, done, needed)

    proof covers_what_is_taken(turn, ranking, covered, has_place, candidates, done, needed)
    candidate = candidates[i]
    if covered.size < needed and not covered.has(candidate.direction) {
      has_place[i] = true
      if candidate.standing is :sound { covered.add(candidate.direction) }
    }
  }

  proof covers_what_is_in_reach(ranking, covered, has_place, candidates, done, needed)
  Places { has_place, covered }
}

// Decides who runs. A place is only part of that, since a station in trouble may run without one.
fn decide(candidates: [Candidate], done: [Direction], needed: Int, places: Places) -> Roster {
  is_short = places.covered.size < needed
  should_be_on = List.filled_by(candidates.size, i => {
    candidate = candidates[i]
    is_direction_missing = is_short and not places.covered.has(candidate.direction)
    not done.has(candidate.direction)
      and is_worth_running(candidate, places.has_place[i], is_direction_missing)
  })

  Roster { should_be_on, is_short }
}

// Whether to run a station whose direction lacks its minutes. `is_direction_missing` says that
// there are too few directions, and that this station's would be another.
fn is_worth_running(candidate: Candidate, has_place: Bool, is_direction_missing: Bool) -> Bool {
  if not candidate.is_reserve { return true }
  match candidate.standing {
    :sound | :slow | :broken_off => has_place
    // It may be only the radio that's down, and then it may have missed an order to switch off.
    :silent => candidate.is_on or is_direction_missing
    // The sky may clear.
    :poor_sky => if candidate.is_on { has_place } else { is_direction_missing }
    :low_battery | :too_late => is_direction_missing and candidate.is_on
  }
}
