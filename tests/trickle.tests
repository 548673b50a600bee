// Which writes keep a disk spinning.
import sleepfs { FileSystem, Hardware, Policy }
import ./atoll { four_disks, reading }

fn run_buoy(edit fs: FileSystem, time: Duration) {
  for number in 0..time.seconds() / 30 {
    fs.append("lagoon/buoy", reading(number))
    fs.pass_time(30s)
  }
}

test "a reading every 30 seconds costs one short spin a day" {
  set_time_limit(120s)
  var fs = atoll.open()
  run_buoy(edit fs, 24h * 30)
  report = fs.report()
  expect report.spin_ups == 30 and report.devices[4].activity.time_awake == 1160s
  expect report.joules / 3600.0 < 330.0
}

test "writes begin the idle time afresh once they add up to a batch" {
  (last_size, bedtime) = each((39, 40s), (40, 70s))
  var fs = atoll.open(policy: Policy { batch_bytes: 100 })
  fs.save("catch/log", "a")
  fs.send_home()
  fs.pass_time(1h)
  spun = fs.report().devices[1].activity.time_awake
  _ = fs.load("catch/log")
  fs.pass_time(10s)
  fs.append("catch/log", "b".repeat(60))
  expect fs.report().parked_bytes == 0
  fs.pass_time(20s)
  fs.append("catch/log", "c".repeat(last_size))
  expect fs.report().parked_bytes == 0
  fs.pass_time(1h)
  expect fs.report().devices[1].activity.time_awake - spun == bedtime
}

test "a heavy stream keeps its disk spinning" {
  set_time_limit(120s)
  var fs = atoll.open()
  megabyte = List.filled(1 << 20, u8(7))
  for _ in 0..600 {
    fs.append("lagoon/survey", megabyte)
    fs.pass_time(1s)
  }

  expect fs.report().spin_ups == 1
}

test "a trickle that can't be parked keeps its disk spinning" {
  var fs = atoll.open(Hardware { ..four_disks(), parking_bytes: 0 })
  run_buoy(edit fs, 24h)
  expect fs.report().spin_ups == 1 and fs.report().devices[4].activity.time_awake == 24h
}
