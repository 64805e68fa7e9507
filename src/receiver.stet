// A simulated satellite receiver, with its battery and its memory card.
import ./conditions { Site }
import ./overlap { Observation, Satellites }
import ./plans { Direction, Station }
import ./sky
import ./spans { Second, Span }

// A receiver writes to its card this often, and a failure loses what came since.
const save_interval = 60

// All that a receiver saved before `through`, less what the coordinator has said that it has.
pub data Summary {
  sent_at: Second,
  observations: List<Observation>,
  through: Second,
  battery_left: Int,
  warm_at: Second? = none,      // If it's on, when it was or will be ready to record.
  has_given_out: Bool = false,  // It has died or run flat, and will never save anything more.
}

pub type Receiver {
  site: Site,
  direction: Direction?,
  warmup: Int,
  battery_left: Int,
  now: Second,
  // When to record. It switches itself on early enough to be warm by then.
  pub readonly window: Span? = none,
  seconds_on: Int = 0,
  pub readonly seconds_used: Int = 0,
  unsaved: List<Observation> = [],
  pub readonly card: List<Observation> = [],
  saved_through: Second,
  delivered_through: Second,
}
  claim @saved_through <= @now
  claim is_in_order(@card) and every saved in @card { saved.span.to <= @saved_through }
  claim is_in_order(@unsaved)
    and every fresh in @unsaved { @saved_through <= fresh.span.from and fresh.span.to <= @now }

  // What's on the card stays there, and nothing is added before a `through` that has been reported.
  claim every method {
    (old @card).is_prefix_of(@card)
      and @saved_through >= old @saved_through
      and every i in (old @card).size..@card.size { @card[i].span.from >= old @saved_through }
  }
  claim every method except [mark_delivered] { @delivered_through == old @delivered_through }

spec fn is_in_order(observations: [Observation]) -> Bool {
  every later in 0..observations.size {
    every earlier in 0..later {
      observations[earlier].span.to <= observations[later].span.from
    }
  }
}

pub fn at_station(station: Station, site: Site, now: Second) -> Receiver {
  switched_off(site, station.direction, station.warmup(), station.battery(), now)
}

// The climbers' arrival is when their receiver is ready, so it needs no time to warm up.
pub fn at_summit(site: Site, now: Second) -> Receiver {
  switched_off(site, none, warmup: 0, battery: Int.max_value(), now: now)
}

fn switched_off(
  site: Site,
  direction: Direction?,
  warmup: Int,
  battery: Int,
  now: Second,
) -> Receiver {
  claim result.card.is_empty() and result.delivered_through == now

  battery_left = if site.battery_minutes is some(minutes) { Int(minutes) * 60 } else { battery }
  Receiver {
    site,
    direction,
    warmup,
    battery_left,
    now,
    saved_through: now,
    delivered_through: now,
  }
}

pub fn Receiver.has_failed(self) -> Bool { @site.fails_at is some(time) and @now >= time.seconds() }

// Lives through each second before `time`.
pub fn Receiver.run_until(edit self, time: Second) {
  while @now < time {
    if @is_on() {
      if @seconds_on >= @warmup { note(edit @unsaved, @now, @in_view()) }
      @seconds_on += 1
      @seconds_used += 1
      @battery_left -= 1
    } else {
      @seconds_on = 0
    }

    @now += 1
    if @now % save_interval == 0 { @save() }
  }
}

fn Receiver.is_on(self) -> Bool {
  window = @window else return false
  window.from - @warmup <= @now < window.to and @battery_left > 0 and not @has_failed()
}

fn Receiver.in_view(self) -> Satellites {
  if conditions.is_during(@site.sky_blocked, @now) { return 0 }
  sky.view(@now, @site.horizon_degrees, @direction)
}

fn note(edit unsaved: List<Observation>, now: Second, satellites: Satellites) {
  if edit unsaved.last() is some(last) and last.span.to == now and last.satellites == satellites {
    last.span = Span { from: last.span.from, to: now + 1 }
  } else {
    unsaved.push(Observation { span: Span { from: now, to: now + 1 }, satellites })
  }
}

fn Receiver.save(edit self) {
  if @has_failed() { return }
  @card.append(replace(edit @unsaved, []))
  @saved_through = @now
}

pub fn Receiver.record(edit self, window: Span) { @window = window }

pub fn Receiver.stop(edit self) {
  @window = none
  @save()
}

// Later summaries leave out what came before `through`, since the coordinator has it.
pub fn Receiver.mark_delivered(edit self, through: Second) {
  claim @delivered_through == max(old @delivered_through, through)

  @delivered_through = max(@delivered_through, through)
}

pub fn Receiver.summary(self) -> Summary {
  // It has only what's saved, and leaves out only what has been delivered.
  claim every observation in result.observations { @card.has(observation) }
  claim every saved in @card {
    saved.span.to <= @delivered_through or result.observations.has(saved)
  }

  claim result.through == @saved_through

  // It says that it has given out only if it has.
  claim if result.has_given_out {
    @battery_left == 0 or (@site.fails_at is some(time) and time.seconds() <= @now)
  }

  delivered = @card.partition_point(observation => observation.span.to <= @delivered_through)
  Summary {
    sent_at: @now,
    observations: copy @card[delivered..],
    through: @saved_through,
    battery_left: @battery_left,
    warm_at: if @is_on() { @now - @seconds_on + @warmup } else { none },
    has_given_out: @has_failed() or (@battery_left == 0 and @unsaved.is_empty()),
  }
}
