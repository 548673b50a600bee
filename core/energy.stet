// What a device has done, and what that costs.

// A device's counters. They're exact, and energy is only worked out from them for a report.
pub data Activity {
  spin_ups: Int = 0,
  time_awake: Duration = 0s,
  time_asleep: Duration = 0s,
  bytes_read: Int = 0,
  bytes_written: Int = 0,
}

pub type Cost = F64 where 0.0 <= it < F64.infinity()

// What one kind of device draws from the supply.
pub data PowerDraw {
  spin_up_joules: Cost,
  awake_watts: Cost,
  asleep_watts: Cost,
  joules_per_megabyte: Cost,  // For each million bytes that are read or written.
}

// Roughly a 3.5-inch drive, which draws 20 W for the 10 seconds that it takes to spin up.
pub const hard_disk = PowerDraw {
  spin_up_joules: 200.0,
  awake_watts: 5.0,
  asleep_watts: 0.1,
  joules_per_megabyte: 0.02,
}

// Roughly a memory card.
pub const flash = PowerDraw {
  spin_up_joules: 0.0,
  awake_watts: 0.05,
  asleep_watts: 0.0,
  joules_per_megabyte: 0.01,
}

pub fn PowerDraw.joules(self, activity: Activity) -> F64 {
  megabytes = (F64(activity.bytes_read) + F64(activity.bytes_written)) / 1e6
  F64(activity.spin_ups) * @spin_up_joules
    + activity.time_awake.float_seconds() * @awake_watts
    + activity.time_asleep.float_seconds() * @asleep_watts
    + megabytes * @joules_per_megabyte
}
