fn primary(direction: Direction, standing: Standing = :sound, finish: Second = 900) -> Candidate {
  Candidate { direction, is_reserve: false, is_on: true, standing, finish }
}

fn reserve(direction: Direction, finish: Second = 1000, is_on: Bool = false) -> Candidate {
  Candidate { direction, is_reserve: true, is_on, standing: :sound, finish }
}

// The places of the stations that should be on, when two directions are needed.
fn chosen(candidates: [Candidate], done: [Direction] = []) -> List<Int> {
  roster = choose(candidates, done, 2)
  List.filled_by(candidates.size, i => i).filter(i => roster.should_be_on[i])
}

test "reserves sleep while enough directions are covered, even if they'd be quicker" {
  expect chosen([reserve(:e, finish: 700), primary(:n), primary(:s), primary(:w, :silent)])
    == [1, 2, 3]
}

test "the quickest reserve in a new direction is woken, and no other" {
  expect chosen([
    primary(:n),
    primary(:s, :silent),
    reserve(:n, 950),
    reserve(:e, 1100),
    reserve(:s),
  ]) == [0, 1, 4]
}

test "when a station comes back, its reserve stays on only if it's ahead" {
  expect chosen([primary(:n), primary(:s, finish: 1000), reserve(:e, 1000, is_on: true)]) == [0, 1]
  expect chosen([primary(:n), primary(:s, finish: 1001), reserve(:e, 1000, is_on: true)])
    == [0, 1, 2]
}

test "a direction that's done counts, and needs nobody" {
  expect chosen([primary(:n), reserve(:n), primary(:s), reserve(:e)], done: [:n]) == [2]
}

test "a reserve that couldn't finish isn't woken" {
  late = Candidate { ..reserve(:e), standing: :too_late }
  expect choose([primary(:n), late], [], 2)
    == Roster { should_be_on: [true, false], is_short: true }
  expect choose([], [], 1).is_short
}

type Needed = Int where 1 <= it <= 4

test "no more reserves are woken than there are directions missing" (
  candidates: List<Candidate>,
  done: Direction?,
  needed: Needed,
) {
  finished: List<Direction> = if done is some(direction) { [direction] } else { [] }
  var covered = Set.of(finished), woken = List<Candidate>()
  for i, is_wanted in choose(candidates, finished, needed).should_be_on {
    candidate = candidates[i]
    if candidate.is_reserve and not candidate.is_on {
      if is_wanted { woken.push(candidate) }
    } else if candidate.standing is :sound {
      covered.add(candidate.direction)
    }
  }

  if covered.size >= needed { expect woken.is_empty() }
  for candidate in woken.filter(each => each.standing is :sound) {
    expect covered.add(candidate.direction) and covered.size <= needed
  }
}

// Whether a reserve in the east runs beside two main stations, of which `sound` are sound.
fn runs(standing: Standing, is_on: Bool, sound: Int) -> Bool {
  south = primary(:s, if sound == 2 { :sound } else { :silent })
  chosen([primary(:n), south, Candidate { ..reserve(:e, is_on: is_on), standing }]).has(2)
}

test "a silent reserve is left on, and is ordered on again only for a direction that's missing" {
  expect runs(:silent, is_on: true, sound: each(1, 2))
  expect runs(:silent, is_on: false, sound: 1) and not runs(:silent, is_on: false, sound: 2)

  silent = Candidate { ..reserve(:n), standing: :silent }
  expect chosen([primary(:n), primary(:s, :silent), silent]) == [0, 1]
  expect chosen([primary(:s, :silent), silent], done: [:n]) == [0]
}

test "a reserve that can't finish runs on only while there are too few directions" {
  standing = each(Standing.low_battery, :too_late)
  expect runs(standing, is_on: true, sound: 1) and not runs(standing, is_on: true, sound: 2)
  expect not runs(standing, is_on: false, sound: each(1, 2))
}

test "a reserve under a poor sky that's behind is tried only while there are too few directions" {
  is_on = each(false, true)
  expect runs(:poor_sky, is_on, sound: 1) and not runs(:poor_sky, is_on, sound: 2)
}

test "a reserve under a poor sky isn't woken in place of a sound one, however far ahead it is" {
  snowed_in = Candidate { ..reserve(:e, 700), standing: :poor_sky }
  expect chosen([primary(:n), snowed_in, reserve(each(Direction.e, :w))]) == [0, 2]
}

test "a reserve in trouble doesn't run for a direction that a sound station covers" {
  standing = each(Standing.poor_sky, :low_battery, :too_late)
  troubled = Candidate { ..reserve(:n, is_on: each(false, true)), standing }
  expect chosen([primary(:n), primary(:s, :silent), troubled]) == [0, 1]
}

test "a reserve that's in doubt stays on beside the one woken for it, until that's ahead" {
  standing = each(Standing.slow, :broken_off, :poor_sky)
  doubted = Candidate { ..reserve(:e, 1000, is_on: true), standing }
  side = each(Direction.e, :w)
  expect chosen([primary(:n), doubted, reserve(side, 999)]) == [0, 1, 2]
  expect chosen([primary(:n), doubted, reserve(side, 1001, is_on: true)]) == [0, 1, 2]
  expect chosen([primary(:n), doubted, reserve(side, 999, is_on: true)]) == [0, 2]
}

test "one slow station doesn't push out another" {
  slow = Candidate { ..reserve(:s, is_on: true), standing: :slow }
  expect chosen([primary(:n), primary(:s, :slow), slow]) == [0, 1, 2]
}

test "slowness or breaking off stops nobody, and doesn't change whether the station runs" (
  candidates: List<Candidate>,
  done: Direction?,
  needed: Needed,
) {
  finished: List<Direction> = if done is some(direction) { [direction] } else { [] }
  for i in 0..candidates.size {
    var judged = copy candidates
    judged[i].standing = :sound
    if_sound = choose(judged, finished, needed).should_be_on
    for doubt in [Standing.slow, :broken_off] {
      judged[i].standing = doubt
      if_doubted = choose(judged, finished, needed).should_be_on
      expect if_doubted[i] == if_sound[i]
      for other, was_on in if_sound { expect if_doubted[other] or not was_on }
    }
  }
}
