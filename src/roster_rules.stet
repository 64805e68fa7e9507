// The roster's rules as its claims state them. None of this runs.
part of roster

// The direction has its minutes, or one of the marked stations there is sound.
spec fn is_covered(
  direction: Direction,
  candidates: [Candidate],
  done: [Direction],
  marked: [Bool],
) -> Bool {
  done.has(direction) or any i, candidate in candidates {
    marked.get(i) == true and candidate.standing is :sound and candidate.direction == direction
  }
}

spec fn directions_covered(candidates: [Candidate], done: [Direction], marked: [Bool]) -> Int {
  Direction.all.count(direction => is_covered(direction, candidates, done, marked))
}

// The direction has its minutes, or has a sound station, whether that's on or asleep.
pub spec fn is_within_reach(
  direction: Direction,
  candidates: [Candidate],
  done: [Direction],
) -> Bool {
  done.has(direction) or any candidate in candidates {
    candidate.standing is :sound and candidate.direction == direction
  }
}

pub spec fn are_too_few(candidates: [Candidate], done: [Direction], needed: Int) -> Bool {
  Direction.all.count(direction => is_within_reach(direction, candidates, done)) < needed
}

// Stations in use go before sleeping reserves, and then whichever would finish first. A tie goes to
// a main station, and then to the earlier in the plan.
spec fn goes_before(a: Candidate, b: Candidate, is_earlier: Bool) -> Bool {
  is_a_asleep = a.is_reserve and not a.is_on
  is_b_asleep = b.is_reserve and not b.is_on
  if is_a_asleep != is_b_asleep { return is_b_asleep }
  if a.finish != b.finish { return a.finish < b.finish }
  if a.is_reserve != b.is_reserve { return b.is_reserve }
  is_earlier
}

// The direction has its minutes, or a sound station there goes before this one.
spec fn is_taken(
  direction: Direction,
  candidates: [Candidate],
  done: [Direction],
  station: Int,
) -> Bool {
  done.has(direction) or any i, other in candidates {
    other.standing is :sound
      and other.direction == direction
      and candidates.get(station) is some(candidate)
      and goes_before(other, candidate, i < station)
  }
}

// Those that go before it leave too few directions, and don't take its own.
spec fn is_needed(candidates: [Candidate], done: [Direction], needed: Int, station: Int) -> Bool {
  candidate = candidates.get(station) else return false
  not is_taken(candidate.direction, candidates, done, station)
    and Direction.all.count(direction => is_taken(direction, candidates, done, station)) < needed
}

// The whole rule for one station.
pub spec fn should_run(
  candidates: [Candidate],
  done: [Direction],
  needed: Int,
  station: Int,
) -> Bool {
  candidate = candidates.get(station) else return false
  if done.has(candidate.direction) { return false }
  if not candidate.is_reserve { return true }

  is_direction_missing = are_too_few(candidates, done, needed)
    and not is_within_reach(candidate.direction, candidates, done)
  match candidate.standing {
    :sound | :slow | :broken_off => is_needed(candidates, done, needed, station)
    :silent => candidate.is_on or is_direction_missing
    :poor_sky if candidate.is_on => is_needed(candidates, done, needed, station)
    :poor_sky => is_direction_missing
    :low_battery | :too_late => is_direction_missing and candidate.is_on
  }
}

// Either enough directions are covered, or no sound station could add one.
pub spec fn covers_what_it_can(
  candidates: [Candidate],
  done: [Direction],
  needed: Int,
  marked: [Bool],
) -> Bool {
  directions_covered(candidates, done, marked) >= needed or every candidate in candidates {
    if candidate.standing is :sound { is_covered(candidate.direction, candidates, done, marked) }
  }
}

// Each reserve that's woken could finish, or is silent and may never have stopped. Without it there
// would be too few directions, and its own would be one of those missing. One that's slow or has
// broken off has to be needed just as a sound one would, which leaves out the reserves that are
// woken because it's in doubt.
pub spec fn wakes_none_in_vain(
  candidates: [Candidate],
  done: [Direction],
  needed: Int,
  marked: [Bool],
) -> Bool {
  every i, candidate in candidates {
    if candidate.is_reserve and not candidate.is_on and marked.get(i) == true {
      if candidate.standing is :slow | :broken_off {
        is_needed(candidates, done, needed, i)
      } else {
        candidate.standing is :sound | :poor_sky | :silent
          and not is_covered(candidate.direction, candidates, done, marked.with_item_at(i, false))
          and directions_covered(candidates, done, marked.with_item_at(i, false)) < needed
      }
    }
  }
}

// The direction has its minutes, or a sound station in use there would have them by `time`.
spec fn is_done_by(
  direction: Direction,
  candidates: [Candidate],
  done: [Direction],
  time: Second,
) -> Bool {
  done.has(direction) or any other in candidates {
    other.standing is :sound
      and other.direction == direction
      and (other.is_on or not other.is_reserve)
      and other.finish <= time
  }
}

// A station that's on and could finish is stopped only if the climbers lose no time by it: by when
// it would have finished, others that are in use will have done its direction, or enough of them.
pub spec fn stops_none_too_soon(
  candidates: [Candidate],
  done: [Direction],
  needed: Int,
  marked: [Bool],
) -> Bool {
  every i, candidate in candidates {
    if candidate.is_on
        and candidate.standing is not :low_battery | :too_late
        and marked.get(i) == false {
      is_done_by(candidate.direction, candidates, done, candidate.finish)
        or Direction.all.count(
          direction => is_done_by(direction, candidates, done, candidate.finish)
        ) >= needed
    }
  }
}

// Doubt alone stops no reserve. One that's on, is heard and could finish runs just when it would if
// it were sound.
//
// This is the proof of that rule, which README.md promises, so keep it though nothing calls it. The
// rule compares two rosters, and so can't be a claim of `choose`. `stet prove` checks it here.
pub proof fn doubt_stops_no_reserve(
  candidates: [Candidate],
  done: [Direction],
  needed: Int,
  station: Int,
) {
  require 0 <= station < candidates.size and candidates[station].is_on
  require candidates[station].standing is not :silent | :low_battery | :too_late

  spec trusted =
    candidates.with_item_at(station, Candidate { ..candidates[station], standing: :sound })
  claim should_run(candidates, done, needed, station) == should_run(trusted, done, needed, station)
}
