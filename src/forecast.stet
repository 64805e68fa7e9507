// When a station would have its minutes, and when its battery would give out, if it were on.
import ./contact { Contact }
import ./outlook { Outlook }
import ./pace { Pace }
import ./shortfall { Shortfall }
import ./spans { Second }

pub data Forecast {
  unknown_from: Second,  // The first second that it has yet to report, and could record in.
  finish: Second,        // If all went well.
  battery_end: Second,
}

// Seconds that the station has yet to report are taken to be good, and so are its clear ones that
// the summit has yet to report.
pub fn Forecast.new(
  contact: Contact,
  outlook: Outlook,
  now: Second,
  arrival: Second,
  summit_through: Second,
  missing: Shortfall,
) -> Forecast {
  unknown_from = contact.unknown_from(now, arrival)
  Forecast {
    unknown_from,
    finish: outlook.finish(max(arrival, summit_through), missing, unknown_from),
    battery_end: contact.battery_end(now, arrival),
  }
}

// When it would finish if the seconds that it has yet to report went at this pace. It's none if it
// never would.
pub fn Forecast.finish_at(self, pace: Pace) -> Second? {
  if @finish <= @unknown_from { return @finish }
  @unknown_from + (try pace.time_for(@finish - @unknown_from))
}
