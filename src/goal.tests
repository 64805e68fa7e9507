import ./samples { clear_sky, plan_for, station }

// Whether two stations in the north and one in the south succeed with these totals.
fn succeeds_with(seconds: [Int]) -> Bool {
  plan = plan_for([station("A", :n), station("B", :n), station("C", :s)])
  var ledger = Ledger(3, plan.need.satellites)
  ledger.add_summit(clear_sky(0, 1000))
  for i, total in seconds { ledger.add_station(i, clear_sky(0, total)) }
  is_met(plan, ledger)
}

test "two directions with exactly their minutes are enough" { expect succeeds_with([1, 300, 300]) }
test "a second short isn't enough" { expect not succeeds_with([300, 300, 299]) }
test "stations in one direction don't pool their time" { expect not succeeds_with([200, 200, 900]) }
