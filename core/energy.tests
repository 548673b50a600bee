test "energy is the sum of spin-ups, time and transfers" {
  draw = PowerDraw {
    spin_up_joules: 100.0,
    awake_watts: 4.0,
    asleep_watts: 0.5,
    joules_per_megabyte: 0.25,
  }

  activity = Activity {
    spin_ups: 3,
    time_awake: 10s,
    time_asleep: 1m,
    bytes_read: 3_000_000,
    bytes_written: 5_000_000,
  }

  expect draw.joules(activity) == 300.0 + 40.0 + 30.0 + 2.0
  expect draw.joules(Activity {}) == 0.0
}
