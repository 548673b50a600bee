// Logs that are written a little at a time, on the office's real hardware.
import sleepfs { FileSystem, Hardware, Policy, Problem }
import ./atoll { four_disks, reading }

const logs: List<Text> = ["lagoon/a", "lagoon/b", "lagoon/c"]
const day = 24 * 60 * 60

// The logs take the numbered readings in turn.
fn append_reading(edit fs: FileSystem, number: Int) { fs.append(logs[number % 3], reading(number)) }

fn expect_readings(edit fs: FileSystem, count: Int) {
  for first, path in logs {
    var expected = ""
    for number in first..count by 3 { expected.add(reading(number)) }
    expect fs.load(path) == expected.bytes
  }
}

// Returns each day's spin-ups and watt-hours.
fn run_sensors_for_two_days(edit fs: FileSystem) -> List<(Int, F64)> {
  var days = List<(Int, F64)>()
  for midnight in [0, day] {
    before = fs.report()
    for second in midnight..midnight + day {
      for log in 0..3 { append_reading(edit fs, 3 * second + log) }
      fs.pass_time(1s)
    }

    after = fs.report()
    days.push((after.spin_ups - before.spin_ups, (after.joules - before.joules) / 3600.0))
  }

  expect_readings(edit fs, 3 * 2 * day)
  days
}

fn with_many_files() -> FileSystem {
  var fs = atoll.open()
  landing = "x".repeat(300)
  for number in 0..50_000 { fs.save("catch/landing-{number.zero_pad(7)}.txt", landing) }
  fs.send_home()
  fs.pass_time(1h)
  fs
}

test "three steady logs are never refused, with or without the upkeep" {
  set_time_limit(120s)
  var fs = atoll.open(policy: each(Policy {}, Policy { upkeep_interval: none }))
  for (spin_ups, watt_hours) in run_sensors_for_two_days(edit fs) {
    expect spin_ups <= 5 and watt_hours <= 12.0
  }
}

test "three steady logs aren't refused beside 50,000 files" {
  set_time_limit(120s)
  var fs = with_many_files()
  for (spin_ups, _) in run_sensors_for_two_days(edit fs) { expect spin_ups <= 24 }
}

test "50,000 files cost a slow log no extra spin-ups" {
  set_time_limit(120s)
  var fs = with_many_files()
  for _ in 0..3 {
    before = fs.report().spin_ups
    for number in 0..24 * 6 {
      fs.append("lagoon/buoy", reading(number))
      fs.pass_time(10m)
    }

    expect fs.report().spin_ups == before + 1
  }
}

test "compacting makes room after a burst has filled the catalog with parked pieces" {
  set_time_limit(120s)
  var fs = atoll.open(), count = 0
  loop {
    append_reading(edit fs, count) catch Problem(problem) {
      expect problem == :catalog_full
      break
    }

    count += 1
  }

  expect fs.report().spin_ups == 0
  fs.compact()
  append_reading(edit fs, count)
  expect_readings(edit fs, count + 1)
}

// Each upkeep's spin leaves 120 pieces at home, which is much of what these catalogs have room for.
test "a catalog that's nearly full of files costs steady logs no extra spin-ups" {
  hardware = Hardware { ..four_disks(), catalog_bytes: 100_000 }
  var fs = atoll.open(hardware, Policy { upkeep_interval: 1h }), files = 0
  loop {
    fs.save("catch/landing-{files.zero_pad(7)}.txt", "x") catch Problem(_) { break }
    files += 1
  }

  for number in 0..each(10, 30, 100, 200) { fs.remove("catch/landing-{number.zero_pad(7)}.txt") }
  fs.pass_time(90m)
  before = fs.report().spin_ups
  for number in 0..3 * 3 * 3600 {
    append_reading(edit fs, number)
    if number % 3 == 2 { fs.pass_time(1s) }
  }

  expect fs.report().spin_ups == before + 3
  expect_readings(edit fs, 3 * 3 * 3600)
}

// If each step planned a join of all these pieces, this would take hours.
test "pieces with no room to be joined wake nothing, and are joined once there's room" {
  set_time_limit(120s)
  var fs = atoll.open(Hardware { disk_bytes: [4_000_000], parking_bytes: 0 }), count = 0
  fs.save("catch/survey", List.filled(1_000_000, u8(0)))
  while fs.report().devices[1].room > 0 {
    append_reading(edit fs, count)
    count += 1
  }

  for _ in 0..2 * day { fs.pass_time(1s) }
  fs.compact()
  expect fs.report().spin_ups == 1
  fs.pass_time(1s)
  fs.remove("catch/survey")
  fs.pass_time(1s)
  expect fs.report().spin_ups == 2

  // Without a join, the catalog would have room for only 35,000 of these.
  for _ in 0..45_000 {
    append_reading(edit fs, count)
    count += 1
  }

  expect_readings(edit fs, count)
}
