// A toy constellation. It's no almanac, but satellites rise and set at about the pace of GPS, and
// receivers in different places see different ones.
import ./overlap { Satellites }
import ./plans { Direction }
import ./spans { Second }

const satellite_count = 32
const orbit_seconds = 43_080
const pass_seconds = 18_000

// From a base station, the mountain hides whatever is below this on its side of the sky.
const mountain_degrees = 45

// The satellites in view above a horizon, from a station in this direction or from the summit.
pub fn view(second: Second, horizon_degrees: Int, station: Direction?) -> Satellites {
  mountain_side = station.map(direction => (Int(direction) + 4) % 8)
  var satellites: Satellites = 0
  for number in 0..satellite_count {
    since_rise = (second + number * 16_453).floor_mod(orbit_seconds)
    if since_rise >= pass_seconds { continue }

    peak = 30 + number * 23 % 60
    elevation = peak * min(since_rise, pass_seconds - since_rise) * 2 / pass_seconds
    side = (number * 3 + since_rise * 4 / pass_seconds) % 8
    is_hidden = mountain_side == side and elevation < mountain_degrees
    if elevation >= horizon_degrees and not is_hidden { satellites |= u64(1) << number }
  }

  satellites
}

test "an open sky always has plenty, and a station sees only part of it" (
  at: u32,
  side: Direction,
) {
  from_summit = view(at, 10, none)
  from_station = view(at, 10, side)
  expect (from_station & ~from_summit) == 0
  expect from_station.count_ones() >= 5 and from_summit.count_ones() <= 14
  expect view(at, 90, none) == 0
}
