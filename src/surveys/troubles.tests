// What the mountain can do to a receiver, as types whose values the tests generate.
import ../conditions { Conditions, Site }
import ./runs { at, during }

pub type When = Int where 0 <= it <= 45
pub type Loss = Int where 0 <= it <= 10
pub type Lag = u32 where 1 <= it <= 400
pub type Horizon = Int where 0 <= it <= 50

pub type Trouble =
  | lossy(Loss)
  | slow(Lag)
  | radio_down(When, When)
  | snow(When, When)
  | walled_in(Horizon)
  | cold_battery(When)
  | breaks(When)

pub type Troubles = List<Trouble> where it.size <= 3

pub fn site_with(troubles: Troubles) -> Site {
  var site = Site {}
  for trouble in troubles {
    match trouble {
      :lossy(tenths) => site.loss_percent = tenths * 10
      :slow(lag) => site.max_delay_seconds = lag
      :radio_down(from, minutes) => site.radio_down += during(from * 60, (from + minutes) * 60 + 7)
      :snow(from, minutes) => site.sky_blocked += during(from * 60, (from + minutes) * 60 + 7)
      :walled_in(degrees) => site.horizon_degrees = degrees
      :cold_battery(minutes) => site.battery_minutes = u32(minutes)
      :breaks(minute) => site.fails_at = at(minute * 60 + 13)
    }
  }

  site
}

pub fn day_with(summit: Troubles, stations: [Troubles]) -> Conditions {
  Conditions { summit: site_with(summit), stations: stations.map(each => site_with(each)) }
}

pub type ClearSpell = Int where 1 <= it <= 320
pub type Flicker = Int where 1 <= it <= 70
