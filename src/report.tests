import ./samples { clear_sky, plan_for, station }

test "the results list finished pairs first, and leave out those with nothing" {
  plan = plan_for([station("Col", :s), station("Lake", :nw), station("Hut", :e)])
  var ledger = Ledger(3, 4)
  expect results(plan, ledger) == "\nNot enough: 0 directions, with 2 needed.\n"

  ledger.add_summit(clear_sky(600, 1200))
  ledger.add_station(0, clear_sky(0, 665))
  ledger.add_station(1, clear_sky(600, 700))
  ledger.add_station(1, clear_sky(900, 1500))
  expect results(plan, ledger) == """

    Not enough: 1 direction (NW), with 2 needed.

    Worth processing:
      Summit + Lake (NW): 6m40s
        1970-01-01T00:10:00Z to 1970-01-01T00:11:40Z  1m40s
        1970-01-01T00:15:00Z to 1970-01-01T00:20:00Z  5m00s

    Short of 5 min:
      Summit + Col (S): 1m05s
        1970-01-01T00:10:00Z to 1970-01-01T00:11:05Z  1m05s

    """

  ledger.add_station(0, clear_sky(0, 900))
  expect results(plan, ledger).starts_with("\nSuccess: 2 directions (S, NW), with 2 needed.\n")
}

test "a pair that shared a single second is listed" {
  var ledger = Ledger(1, 4)
  ledger.add_summit(clear_sky(600, 1200))
  ledger.add_station(0, clear_sky(0, 601))
  expect results(plan_for([station("Col", :s)]), ledger)
    .ends_with("Col (S): 0m01s\n    1970-01-01T00:10:00Z to 1970-01-01T00:10:01Z  0m01s\n")
}
