// How fast a station is gathering: the share of its latest chances that counted.
import ./overlap { Ledger }
import ./spans { Second }

pub type Pace {
  sample_size: Int,
  through: Second,
  latest: Deque<Bool> = Deque(),  // Whether each chance counted, oldest first.
  missed: Int = 0,                // How many of those didn't.
}

pub fn Pace.new(sample_size: Int, start: Second) -> Pace { Pace { sample_size, through: start } }

// Takes in the station's new chances. Both ends have reported all that came before `through`.
pub fn Pace.catch_up(edit self, ledger: Ledger, station: Int, through: Second) {
  while @through < through {
    if ledger.is_chance(station, @through) { @add(ledger.is_counted(station, @through)) }
    @through += 1
  }
}

fn Pace.add(edit self, has_counted: Bool) {
  @latest.push_back(has_counted)
  if not has_counted { @missed += 1 }
  if @latest.size > @sample_size and @latest.pop_front() == false { @missed -= 1 }
}

// It's perfect until there have been enough chances to judge by.
pub fn Pace.is_perfect(self) -> Bool { @latest.size < @sample_size or @missed == 0 }

// How long it takes to gather this many seconds, or none if nothing is counting.
pub fn Pace.time_for(self, seconds: Int) -> Int? {
  if @is_perfect() { return seconds }
  counted = @sample_size - @missed
  if counted == 0 { none } else { (seconds * @sample_size).ceil_div(counted) }
}
