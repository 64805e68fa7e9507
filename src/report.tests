import ./samples { clear_sky, plan_for, station, with_sessions }

const three_stations = plan_for([station("Col", :s), station("Lake", :nw), station("Hut", :e)])
const session_plan = with_sessions(three_stations, session_minutes: 2, gap_seconds: 5)

test "the results list finished pairs first, and leave out those with nothing" {
  var ledger = Ledger(3, 4)
  expect results(three_stations, ledger) == "\nNot enough: 0 directions, with 2 needed.\n"

  ledger.add_summit(clear_sky(600, 1200))
  ledger.add_station(0, clear_sky(0, 665))
  ledger.add_station(1, clear_sky(600, 700))
  ledger.add_station(1, clear_sky(900, 1500))
  expect results(three_stations, ledger) == """

    Not enough: 1 direction (NW), with 2 needed.

    Worth processing:
      Summit + Lake (NW): 6m40s
        1970-01-01T00:10:00Z to 1970-01-01T00:11:40Z  1m40s
        1970-01-01T00:15:00Z to 1970-01-01T00:20:00Z  5m00s

    Short of 5 min:
      Summit + Col (S): 1m05s
        1970-01-01T00:10:00Z to 1970-01-01T00:11:05Z  1m05s

    """

  ledger.add_station(0, clear_sky(0, 900))
  expect results(three_stations, ledger)
    .starts_with("\nSuccess: 2 directions (S, NW), with 2 needed.\n")
}

test "a pair that shared a single second is listed" {
  var ledger = Ledger(1, 4)
  ledger.add_summit(clear_sky(600, 1200))
  ledger.add_station(0, clear_sky(0, 601))
  expect results(plan_for([station("Col", :s)]), ledger)
    .ends_with("Col (S): 0m01s\n    1970-01-01T00:10:00Z to 1970-01-01T00:10:01Z  0m01s\n")
}

test "the heading gives the rule for sessions" {
  expect heading(session_plan).lines()[1] == "Sessions: at least 2 min, with gaps of at most 5 s."
}

test "the heading ends with how often the climbers are asked, if the plan says" {
  expect heading(Plan { ..session_plan, summit_poll_minutes: 5 })
    == heading(session_plan).trim_end() + "\nThe climbers are asked for a summary every 5 min.\n\n"
}

test "progress gives a latest piece that's a scrap" {
  totals: List<Total> = [
    Total { station: 0, seconds: 0, scrap: 61 },
    Total { station: 2, seconds: 120 },
  ]
  expect news(session_plan, 900, :progress(840, totals))
    == "00:15:00  Col 0m00s (latest piece 1m01s), Hut 2m00s, summit reported to 00:14:00\n"
}

test "sessions are numbered and listed with their spans, and scraps are only totaled" {
  var ledger = Ledger(3, 4, session_plan.need.rule())
  ledger.add_summit(clear_sky(0, 2400))
  ledger.add_station(0, clear_sky(600, 719))
  ledger.add_station(1, clear_sky(600, 720))
  for (from, to) in [(0, 10), (600, 660), (665, 725), (731, 740), (900, 1080)] {
    ledger.add_station(2, clear_sky(from, to))
  }

  expect results(session_plan, ledger) == """

    Not enough: 1 direction (E), with 2 needed.

    Worth processing:
      Summit + Hut (E): 5m00s
        Session 1: 2m00s
          1970-01-01T00:10:00Z to 1970-01-01T00:11:00Z  1m00s
          1970-01-01T00:11:05Z to 1970-01-01T00:12:05Z  1m00s
        Session 2: 3m00s
          1970-01-01T00:15:00Z to 1970-01-01T00:18:00Z  3m00s

    Short of 5 min:
      Summit + Lake (NW): 2m00s
        Session 1: 2m00s
          1970-01-01T00:10:00Z to 1970-01-01T00:12:00Z  2m00s

    Scraps, too short to process:
      Summit + Col (S): 1m59s in 1 piece
      Summit + Hut (E): 0m19s in 2 pieces

    """
}

test "a count of pieces has no commas, like the other numbers" {
  var ledger = Ledger(3, 4, session_plan.need.rule())
  ledger.add_summit(clear_sky(0, 7000))
  for from in 0..7000 by 7 { ledger.add_station(0, clear_sky(from, from + 1)) }
  expect results(session_plan, ledger).ends_with("Col (S): 16m40s in 1000 pieces\n")
}
