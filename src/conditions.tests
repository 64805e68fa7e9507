import ./samples { two_stations }

fn read_for_two(source: Str) -> Conditions { read(source, two_stations()) }

test "sites go by name, and one that's left out has a good day" {
  expect read_for_two(`{"stations": {"Hut": {"loss_percent": 30}}}`).stations
    == [Site {}, Site { loss_percent: 30 }]
}

test "mistakes are refused" {
  expect read_for_two(`{"stations": {"Hat": {}}}`) fails Invalid {
    message: "the plan has no station named Hat",
  }

  expect read_for_two(`{"summit": {"loss_percent": 101}}`) fails Invalid { .. }
  expect read_for_two(
    `{"summit": {"radio_down": [{"from": "2027-01-02T00:00:00Z", "to": "2027-01-01T00:00:00Z"}]}}`
  ) fails Invalid { .. }
}

test "the climbers' times have to make sense" {
  expect read_for_two(
    `{"climbers": {"arrival": "2027-01-01T00:00:00Z", "known_at": "2027-01-02T00:00:00Z"}}`
  ) fails Invalid { .. }
  expect read_for_two(
    `{"climbers": {"arrival": "1969-01-01T00:00:00Z", "known_at": "1969-01-01T00:00:00Z"}}`
  ) fails Invalid { message: "the climbers arrive before the plan's start" }
}
