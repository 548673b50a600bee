import sleepfs { FileSystem, Hardware, Policy, PowerLost }
import ./atoll { contents, fill_catalog }
import ./gauges { bytes_parked, rooms }

// "catch" belongs on disk 1, and "boats" on disk 2.
fn with_little_parking(batch_bytes: Size = 100) -> FileSystem {
  hardware = Hardware { disk_bytes: [40, 40], catalog_bytes: 2000, parking_bytes: 10, slots: 0 }
  var fs = FileSystem.new(hardware, Policy { batch_bytes })
  fs.make_folder("catch")
  fs.make_folder("boats")
  fs
}

test "parked writes go home together, once their disk is awake for another reason" {
  var fs = with_little_parking()
  fs.save("catch/a", "one")
  fs.save("catch/b", "two")
  fs.pass_time(1h)
  expect bytes_parked(fs) == [6, 0, 0] and fs.report().spin_ups == 0
  fs.save("catch/c", "too large")
  fs.pass_time(0s)
  report = fs.report()
  expect report.spin_ups == 1 and report.batches_sent_home == 1 and report.bytes_sent_home == 6
  expect rooms(fs) == [10, 25, 40]
  expect fs.load("catch/a") == "one".bytes and fs.load("catch/b") == "two".bytes
}

test "a disk is woken for a batch only when that's large enough" {
  var fs = with_little_parking(batch_bytes: 4)
  fs.append("catch/a", "123")
  fs.pass_time(1h)
  expect fs.report().spin_ups == 0
  fs.append("catch/a", "4")
  expect fs.report().spin_ups == 0
  fs.pass_time(1h)
  expect fs.report().spin_ups == 1 and bytes_parked(fs) == [0, 0, 0]
}

test "the daily upkeep sends home even one byte" {
  var fs = with_little_parking()
  fs.save("catch/a", "1")
  fs.pass_time(24h - 1s)
  expect bytes_parked(fs) == [1, 0, 0]
  fs.pass_time(100h)
  expect bytes_parked(fs) == [0, 0, 0] and fs.report().devices[1].activity.time_awake == 40s
}

test "an upkeep that a power cut stops isn't made up" {
  var fs = atoll.open()
  fs.save("catch/a", contents(10))
  fs.pass_time(23h)
  fs.cut_power_after(0)
  expect fs.pass_time(2h) fails PowerLost {}
  fs.restart()
  expect fs.report().elapsed == 24h
  fs.pass_time(23h)
  expect fs.report().parked_bytes == 10 and fs.report().spin_ups == 0
  fs.pass_time(1h)
  expect fs.report().parked_bytes == 0 and fs.report().spin_ups == 1
}

test "with no upkeep, a few bytes stay parked until they're sent for" {
  var fs = FileSystem.new(Hardware { disk_bytes: [40] }, Policy { upkeep_interval: none })
  fs.save("a", "1")
  fs.pass_time(1000h)
  expect bytes_parked(fs) == [1, 0] and fs.send_home() == 0
}

test "bytes that were overwritten while they were parked never go home" {
  var fs = with_little_parking()
  for text in ["1111", "2222", "3333"] { fs.write("catch/a", 0, text) }
  expect fs.send_home() == 0 and fs.report().bytes_sent_home == 4
  expect fs.load("catch/a") == "3333".bytes
}

test "what doesn't fit at home stays parked, and wakes no disk for nothing" {
  var fs = with_little_parking(batch_bytes: 1)
  fs.save("catch/a", "a".repeat(38))
  fs.pass_time(1h)
  fs.append("catch/a", "bcdef")
  expect fs.send_home() == 3
  fs.pass_time(1h)
  spin_ups = fs.report().spin_ups
  fs.pass_time(100h)
  expect fs.send_home() == 3 and fs.report().spin_ups == spin_ups
  expect fs.read("catch/a", 37, 9) == "abcdef".bytes
}

test "a crowded always-on device is emptied onto a disk that's spinning" {
  var fs = with_little_parking()
  fs.save("catch/a", "123456")
  fs.save("boats/b", "canoe")
  fs.pass_time(1h)
  expect bytes_parked(fs) == [0, 0, 6] and fs.report().spin_ups == 1
}

test "two files can trade homes with little room to spare" {
  var fs = with_little_parking()
  fs.save("catch/a", "a".repeat(39))
  fs.save("boats/b", "b".repeat(39))
  expect fs.send_home() == 0
  fs.set_home("catch/a", 2)
  fs.set_home("boats/b", 1)
  expect fs.set_home("boats/b", each(0, 3, -1)) fails :no_such_disk
  fs.send_home()
  expect fs.load("catch/a") == "a".repeat(39).bytes and fs.load("boats/b") == "b".repeat(39).bytes
  expect fs.report().parked_bytes == 0
}

test "a power cut at any step of a batch loses no parked byte" {
  var fs = with_little_parking()
  fs.save("boats/b", "an outrigger")
  fs.save("catch/a", "skipjack")
  fs.restart()
  fs.write("catch/a", 4, "per")
  fs.cut_power_after(each(0..11), each(:lose_all, :keep_all, :tear(1), :tear(2)))
  expect fs.send_home() fails PowerLost {}
  fs.restart()

  // If the parked copy had been released too soon, this would take its place.
  fs.save("boats/c", "#######")
  expect fs.load("catch/a") == "skipperk".bytes
  expect fs.send_home() == 0 and fs.load("catch/a") == "skipperk".bytes
}

// Disk 1's free space is all in gaps of one byte, and 20 files of 4 bytes are parked for it, on
// disk 2 or on the always-on device.
fn home_full_of_gaps(policy: Policy, is_on_disk: Bool) -> FileSystem {
  (disk_size, parking_bytes) = if is_on_disk { (100, 0) } else { (0, 100) }
  hardware = Hardware { disk_bytes: [160, disk_size], catalog_bytes: 36_000, parking_bytes }
  var fs = FileSystem.new(hardware, policy)
  for number in 0..160 {
    fs.save("{number}", "x")
    fs.send_home()
  }

  for number in 0..160 by 2 { fs.remove("{number}") }
  fs.restart()
  fs.set_home("", 2)
  for number in 0..20 {
    fs.save("parked{number}", "1234")
    fs.set_home("parked{number}", 1)
  }

  fs.make_folder("f".repeat(3000))
  fs
}

test "a batch doesn't split files so far that they'd have to be joined again" {
  policy = each(Policy { batch_bytes: 4 }, Policy { upkeep_interval: 1h })
  is_on_disk = each(true, false)
  var fs = home_full_of_gaps(policy, is_on_disk)
  for _ in 0..10 { fs.pass_time(1h) }
  spin_ups = fs.report().spin_ups
  for _ in 0..10 { fs.pass_time(1h) }
  expect fs.report().spin_ups == spin_ups

  // The upkeep lets a file stay on a disk that it lies whole on.
  is_rehomed = is_on_disk and policy.upkeep_interval == 1h
  expect (fs.report().parked_bytes == 0) == is_rehomed
  expect fs.list("").any(entry => entry.home == 2 and entry.kind == :file) == is_rehomed

  // By hand, it may use all of the catalog's room.
  expect fs.send_home() == 0
}

test "bytes that reach home while the always-on device is emptied are reported" {
  var fs = FileSystem.new(Hardware { disk_bytes: [20, 4], catalog_bytes: 4000, parking_bytes: 10 })
  fs.save("old", "x".repeat(20))
  fs.send_home()
  fs.resize("old", 0)

  // Disk 1 is left with a free run of 10 bytes, and five gaps of one.
  for at in 0..10 {
    fs.write(if at % 2 == 0 { "old" } else { "chart" }, at, "x")
  }

  fs.remove("old")
  fs.restart()
  fs.save("log", "0123456789")
  fs.set_home("log", 2)
  fs.append("log", "abcd")
  fs.set_home("log", 1)
  fill_catalog(edit fs)
  _ = fs.load("chart")
  before = fs.report()
  expect fs.send_home() == 4
  expect fs.report().bytes_sent_home == before.bytes_sent_home + 10
  expect fs.report().batches_sent_home == before.batches_sent_home + 1
}
