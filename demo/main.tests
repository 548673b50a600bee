fn month(way: Way) -> FileSystem {
  var fs = open_office(way)
  run_month(edit fs, way)
  fs
}

test "parking keeps the same records for a twentieth of the spin-ups and half the energy" {
  var plain = month(:write_through), parked = month(:park_writes)
  expect 20 * parked.report().spin_ups < plain.report().spin_ups
  expect 2.0 * parked.report().joules < plain.report().joules
  for path in ["catch/landings.csv", "permits/issued.txt", "lagoon/buoy.csv"] {
    expect parked.load(path) == plain.load(path)
  }
}

test "copies keep the same records for fewer spin-ups still, and less energy" {
  var parked = month(:park_writes), copied = month(:keep_copies)
  expect copied.report().spin_ups < parked.report().spin_ups
  expect copied.report().joules < parked.report().joules
  for path in ["catch/landings.csv", "permits/issued.txt", "lagoon/buoy.csv"] {
    expect copied.load(path) == parked.load(path)
  }
}
