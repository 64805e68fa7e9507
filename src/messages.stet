// What goes over the radio. The coordinator asks, and the others only answer. Each message gives
// the sender's whole position, so any of them can be lost, repeated or overtaken.
import ./receiver { Summary }
import ./spans { Second, Span }

pub type Node = coordinator | summit | station(Int)

pub type Message =
  | order(Order)
  | station_reply(StationReply)
  | team_poll(TeamPoll)
  | team_reply(TeamReply)

// Record during the window, or sleep if there's none. The number goes up when the window changes.
pub data Order { number: Int, window: Span?, received_through: Second }

// `order_number` is that of the order which the station is following, or 0 before the first.
pub data StationReply { station: Int, order_number: Int, summary: Summary }

// Why the climbers should come down: there's enough data, the time is up, or their receiver has
// given out.
pub type Call = leave | turn_around | receiver_given_out

pub data TeamPoll { call: Call?, received_through: Second }
pub data TeamReply { arrival: Second, has_heard_call: Bool, summary: Summary }

// How many seconds the coordinator waits before it asks again, or repeats a call. A plan may space
// out the regular polls of the climbers.
pub const poll_interval = 20
