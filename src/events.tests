import ./samples

fn shift_of(seconds: Int, nanos: Int = 0) -> Mishap {
  mishap_of(:shifted_time(FileTime.from_seconds(0), FileTime.from_seconds(seconds, nanos)))
}

expect shift_of(3600) == :zone_shift(3600)
expect shift_of(-20_700) == :zone_shift(-20_700)
expect shift_of(14 * 3600) == :zone_shift(14 * 3600)
expect shift_of(3600, nanos: 1) == :reset_times
expect shift_of(900) == :zone_shift(900)
expect shift_of(300) == :reset_times
expect shift_of(14 * 3600 + 900) == :reset_times
expect shift_of(24 * 3600) == :reset_times
expect shift_of(Int.min_value()) == :reset_times
expect shift_of(-1, nanos: 5) == :rounded_times
expect mishap_of(:renamed(:folder("a", "b"))) == :renamed_folder("a", "b")

test "events are ranked by cost, and then by when they began" {
  charges = [(1, 5), (2, 4), (2, 4), (3, 5)].map(((night, cost)) => {
    samples.charge(Size(night), cost: Size(cost), cause: :changed_mode(0o644, 0o600))
  })

  events = rank(charges, charge => :once(charge.night, mishap_of(charge.cause)))
  expect events.map(event => (event.charges[0].night, total_cost(event.charges)))
    == [(2, 8), (1, 5), (3, 5)]
}
