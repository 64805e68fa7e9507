// The words that the surveyors read.
import ./plans { Plan }
import ./spans { timestamp }

pub fn heading(plan: Plan) -> Text {
  need = plan.need
  stations = need.stations.with_noun("station", "stations in different directions")
  satellites = need.satellites.with_noun("shared satellite", "shared satellites")
  "Needed: {need.minutes} min of at least {satellites} with {stations}.\n"
    + "Arrival {timestamp(plan.arrival)}, turnaround {timestamp(plan.turnaround)}.\n\n"
}
