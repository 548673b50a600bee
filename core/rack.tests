fn Rack.bytes_at(edit self, device: u8, address: Size, size: Size) -> List<u8> {
  var out = List<u8>()
  @read(device, address, size, edit out)
  out
}

test "a device reads back what was written, and zeros elsewhere" {
  var rack = Rack.new([100, 1 << 40])
  rack.spin_up(1)
  rack.write(1, 2, [7, 8])
  expect rack.bytes_at(1, 1, 5) == [0, 7, 8, 0, 0]
  expect rack.bytes_at(1, 1 << 39, 2) == [0, 0]
  expect rack.bytes_at(always_on, 2, 2) == [0, 0]
}

test "spin-ups, time and bytes are counted for each device" {
  var rack = Rack.new([100, 100, 100])
  rack.pass_time(5s)
  rack.spin_up(1)
  rack.write(1, 0, "tuna")
  _ = rack.bytes_at(1, 0, 3)
  rack.sync()
  rack.pass_time(2s)
  rack.spin_down(1)
  rack.pass_time(1s)
  expect rack.activity(1)
    == Activity { spin_ups: 1, time_awake: 2s, time_asleep: 6s, bytes_read: 3, bytes_written: 4 }

  expect rack.activity(2) == Activity { time_asleep: 8s }
  expect rack.activity(always_on) == Activity { time_awake: 8s }
}

// Returns what's left when the power fails between writing "new!" over "old." and syncing it.
fn after_cut(damage: Damage) -> List<u8> {
  var rack = Rack.new([10, 10])
  rack.spin_up(1)
  rack.write(1, 0, "old.")
  rack.sync()
  rack.cut_power_after(1, damage)
  rack.write(1, 0, "new!")
  expect rack.sync() fails PowerLost {}
  expect rack.write(always_on, 0, "x") fails PowerLost {}
  rack.cycle_power()
  expect not rack.is_awake(1) and rack.is_awake(always_on) and rack.is_synced()
  rack.spin_up(1)
  rack.bytes_at(1, 0, 4)
}

test "a power cut may lose, keep or tear a write that wasn't synced" {
  expect after_cut(:lose_all) == "old.".bytes
  expect after_cut(:keep_all) == "new!".bytes
  var outcomes = Set<List<u8>>()

  // The rarest of the 16 mixtures, in which old and new bytes alternate, takes about 400 seeds.
  for seed in 0..5000 { _ = outcomes.add(after_cut(:tear(seed))) }
  expect outcomes.size == 16
}
