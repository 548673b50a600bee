import random
import sleepfs { FileSystem, Hardware, Policy, PowerDraw }
import ./gauges { awake_disks, bytes_parked }

const free = PowerDraw {
  spin_up_joules: 0.0,
  awake_watts: 0.0,
  asleep_watts: 0.0,
  joules_per_megabyte: 0.0,
}

// "catch/log" is at home on disk 1 and "boats/list" on disk 2, which have both just been woken.
fn with_both_disks_awake() -> FileSystem {
  hardware = Hardware {
    disk_bytes: [100, 100],
    catalog_bytes: 2000,
    parking_bytes: 4,
    disk_power: PowerDraw { ..free, spin_up_joules: 200.0, awake_watts: 5.0, asleep_watts: 0.5 },
    always_on_power: PowerDraw { ..free, awake_watts: 0.25 },
    slots: 0,
  }

  var fs = FileSystem.new(hardware, Policy { idle_timeout: 10s })
  fs.make_folder("catch")
  fs.make_folder("boats")
  fs.save("catch/log", "wahoo")
  fs.restart()
  fs.save("boats/list", "canoe")
  _ = fs.load("catch/log")
  fs
}

test "each disk sleeps at its own time, and the energy adds up" {
  var fs = with_both_disks_awake()
  fs.pass_time(4s)
  _ = fs.load("catch/log")
  fs.pass_time(96s)
  report = fs.report()
  expect report.devices.map(device => device.activity.time_awake) == [100s, 14s, 10s]
  expect report.elapsed == 100s and report.spin_ups == 3
  expect report.joules == 3.0 * 200.0 + 24.0 * 5.0 + 176.0 * 0.5 + 100.0 * 0.25
}

test "a write is parked on a disk that's spinning, but doesn't keep it awake" {
  var fs = with_both_disks_awake()
  fs.pass_time(5s)
  fs.append("boats/list", " list")  // This is too much to park, so it keeps disk 2 awake.
  fs.pass_time(9s)
  expect awake_disks(fs) == [2]
  fs.append("catch/log", " and tuna")
  expect bytes_parked(fs) == [0, 0, 9]
  fs.pass_time(1s)
  expect awake_disks(fs) == [] and fs.report().spin_ups == 3
}

test "with every disk asleep, only a write that doesn't fit on the always-on device wakes one" {
  var fs = with_both_disks_awake()
  fs.pass_time(1h)
  fs.append("catch/log", "1234")
  expect fs.list("catch").size == 1 and fs.read("catch/log", 5, 4) == "1234".bytes
  fs.rename("boats/list", "catch/boats")
  fs.resize("catch/boats", 2)
  fs.remove("catch/boats")
  expect awake_disks(fs) == []
  fs.append("catch/log", "5")
  expect awake_disks(fs) == [1]
}

test "disks still sleep after the longest time that can pass" {
  var fs = with_both_disks_awake()
  for _ in 0..2 { fs.pass_time(Duration.from_seconds(Int.max_value())) }
  _ = fs.load("catch/log")
  fs.pass_time(1h)
  expect awake_disks(fs) == []
}

// The file's bytes are put on the disks by hand, so this knows where each is without looking.
test "a read of a file that's spread over the disks wakes just those that hold its range" (
  seed: Int,
) {
  var rng = random.new(seed), holders: List<Int?> = List.filled(40, none)
  var fs = FileSystem.new(Hardware { disk_bytes: List.filled(5, 1000), parking_bytes: 0 })
  fs.save("chart", "")
  for _ in 0..rng.below(12) {
    (disk, start, size) = (1 + rng.below(5), rng.below(30), rng.below(10))
    fs.restart()
    fs.set_home("chart", disk)
    fs.write("chart", start, "x".repeat(size))
    holders[start..start + size].fill(disk)
  }

  for _ in 0..20 {
    (start, size) = (rng.below(40), rng.below(15))
    fs.restart()
    _ = fs.read("chart", start, size)
    for disk in 1..=5 {
      expect awake_disks(fs).has(disk) == holders[start..].first_items(size).has(disk)
    }
  }
}
