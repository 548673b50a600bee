// Which writes keep a disk spinning.
import random
import sleepfs { FileSystem, Hardware, Policy }
import ./atoll { four_disks, reading }

fn run_buoy(edit fs: FileSystem, time: Duration) {
  for number in 0..time.seconds() / 30 {
    fs.append("lagoon/buoy", reading(number))
    fs.pass_time(30s)
  }
}

test "a reading every 30 seconds costs one short spin a day" {
  set_time_limit(120s)
  var fs = atoll.open()
  run_buoy(edit fs, 24h * 30)
  report = fs.report()
  expect report.spin_ups == 30 and report.devices[4].activity.time_awake == 1160s
  expect report.joules / 3600.0 < 330.0
}

test "writes begin the idle time afresh once they add up to a batch" {
  (last_size, bedtime) = each((39, 40s), (40, 70s))
  var fs = atoll.open(policy: Policy { batch_bytes: 100 })
  fs.save("catch/log", "a")
  fs.send_home()
  fs.pass_time(1h)
  spun = fs.report().devices[1].activity.time_awake
  _ = fs.load("catch/log")
  fs.pass_time(10s)
  fs.append("catch/log", "b".repeat(60))
  expect fs.report().parked_bytes == 0
  fs.pass_time(20s)
  fs.append("catch/log", "c".repeat(last_size))
  expect fs.report().parked_bytes == 0
  fs.pass_time(1h)
  expect fs.report().devices[1].activity.time_awake - spun == bedtime
}

test "a heavy stream keeps its disk spinning" {
  set_time_limit(120s)
  var fs = atoll.open()
  megabyte = List.filled(1 << 20, u8(7))
  for _ in 0..600 {
    fs.append("lagoon/survey", megabyte)
    fs.pass_time(1s)
  }

  expect fs.report().spin_ups == 1
}

test "a trickle that can't be parked keeps its disk spinning" {
  var fs = atoll.open(Hardware { ..four_disks(), parking_bytes: 0 })
  run_buoy(edit fs, 24h)
  expect fs.report().spin_ups == 1 and fs.report().devices[4].activity.time_awake == 24h
}

test "no trickle that there's room to park keeps a disk awake past its timeout" (seed: Int) {
  var rng = random.new(seed)
  idle_timeout = (1 + rng.below(100)) * 1s
  var fs = atoll.open(policy: Policy { idle_timeout, upkeep_interval: 10m })
  longest_gap = 1 + rng.below(100)
  for _ in 0..300 {
    path = "{atoll.folders[rng.below(4)]}/log{rng.below(2)}"
    bytes = List.filled(rng.below(100), u8(1))
    match rng.below(3) {
      0 => fs.append(path, bytes)
      1 => fs.write(path, rng.below(100), bytes)
      else => fs.save(path, bytes)
    }

    fs.pass_time(rng.below(longest_gap + 1) * 1s)
  }

  for disk in fs.report().devices[1..] {
    expect disk.activity.time_awake <= idle_timeout * disk.activity.spin_ups
  }
}

// Disk 1 is followed second by second. Disk 2's writes are parked on it, and mustn't count.
test "a disk sleeps just when the count of its own writes says so" (seed: Int) {
  var rng = random.new(seed)
  hardware = Hardware { ..four_disks(), parking_bytes: rng.below(80), slots: 0 }
  policy = Policy { idle_timeout: 10s, batch_bytes: rng.below(80), upkeep_interval: none }
  var fs = atoll.open(hardware, policy)
  fs.save("catch/manual", "a")
  fs.send_home()
  var idle_seconds = 0, count = 0
  for _ in 0..300 {
    spin_ups = fs.report().devices[1].activity.spin_ups
    bytes = List.filled(rng.below(20), u8(1))
    step = rng.below(20)
    match step {
      0 => _ = fs.load("catch/manual")
      1 | 2 => fs.append("boats/log", bytes)
      3..=7 => fs.append("catch/log", bytes)
      else => fs.pass_time(1s)
    }

    devices = fs.report().devices
    if step == 0 or devices[1].activity.spin_ups > spin_ups { (idle_seconds, count) = (0, 0) }
    if 3 <= step <= 7 and idle_seconds < 10 and not bytes.is_empty() {
      count += bytes.size
      if count >= policy.batch_bytes or count > devices[0].room { (idle_seconds, count) = (0, 0) }
    }

    if step > 7 { idle_seconds += 1 }
    expect devices[1].is_awake == (idle_seconds < 10)
  }
}
