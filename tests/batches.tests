import sleepfs { FileSystem, Hardware, Policy, PowerLost }
import ./atoll { contents }
import ./gauges { bytes_parked, rooms }

// "catch" belongs on disk 1, and "boats" on disk 2.
fn with_little_parking(batch_bytes: Size = 100) -> FileSystem {
  hardware = Hardware { disk_bytes: [40, 40], catalog_bytes: 2000, parking_bytes: 10, slots: 0 }
  var fs = FileSystem.new(hardware, Policy { batch_bytes })
  fs.make_folder("catch")
  fs.make_folder("boats")
  fs
}

test "parked writes go home together, once their disk is awake for another reason" {
  var fs = with_little_parking()
  fs.save("catch/a", "one")
  fs.save("catch/b", "two")
  fs.pass_time(1h)
  expect bytes_parked(fs) == [6, 0, 0] and fs.report().spin_ups == 0
  fs.save("catch/c", "too large")
  fs.pass_time(0s)
  report = fs.report()
  expect report.spin_ups == 1 and report.batches_sent_home == 1 and report.bytes_sent_home == 6
  expect rooms(fs) == [10, 25, 40]
  expect fs.load("catch/a") == "one".bytes and fs.load("catch/b") == "two".bytes
}

test "a disk is woken for a batch only when that's large enough" {
  var fs = with_little_parking(batch_bytes: 4)
  fs.append("catch/a", "123")
  fs.pass_time(1h)
  expect fs.report().spin_ups == 0
  fs.append("catch/a", "4")
  expect fs.report().spin_ups == 0
  fs.pass_time(1h)
  expect fs.report().spin_ups == 1 and bytes_parked(fs) == [0, 0, 0]
}

test "the daily upkeep sends home even one byte" {
  var fs = with_little_parking()
  fs.save("catch/a", "1")
  fs.pass_time(24h - 1s)
  expect bytes_parked(fs) == [1, 0, 0]
  fs.pass_time(100h)
  expect bytes_parked(fs) == [0, 0, 0] and fs.report().devices[1].activity.time_awake == 40s
}

test "an upkeep that a power cut stops isn't made up" {
  var fs = atoll.open()
  fs.save("catch/a", contents(10))
  fs.pass_time(23h)
  fs.cut_power_after(0)
  expect fs.pass_time(2h) fails PowerLost {}
  fs.restart()
  expect fs.report().elapsed == 24h
  fs.pass_time(23h)
  expect fs.report().parked_bytes == 10 and fs.report().spin_ups == 0
  fs.pass_time(1h)
  expect fs.report().parked_bytes == 0 and fs.report().spin_ups == 1
}

test "with no upkeep, a few bytes stay parked until they're sent for" {
  var fs = FileSystem.new(Hardware { disk_bytes: [40] }, Policy { upkeep_interval: none })
  fs.save("a", "1")
  fs.pass_time(1000h)
  expect bytes_parked(fs) == [1, 0] and fs.send_home() == 0
}

test "bytes that were overwritten while they were parked never go home" {
  var fs = with_little_parking()
  for text in ["1111", "2222", "3333"] { fs.write("catch/a", 0, text) }
  expect fs.send_home() == 0 and fs.report().bytes_sent_home == 4
  expect fs.load("catch/a") == "3333".bytes
}

test "what doesn't fit at home stays parked, and wakes no disk for nothing" {
  var fs = with_little_parking(batch_bytes: 1)
  fs.save("catch/a", "a".repeat(38))
  fs.pass_time(1h)
  fs.append("catch/a", "bcdef")
  expect fs.send_home() == 3
  fs.pass_time(1h)
  spin_ups = fs.report().spin_ups
  fs.pass_time(100h)
  expect fs.send_home() == 3 and fs.report().spin_ups == spin_ups
  expect fs.read("catch/a", 37, 9) == "abcdef".bytes
}

test "a crowded always-on device is emptied onto a disk that's spinning" {
  var fs = with_little_parking()
  fs.save("catch/a", "123456")
  fs.save("boats/b", "canoe")
  fs.pass_time(1h)
  expect bytes_parked(fs) == [0, 0, 6] and fs.report().spin_ups == 1
}

test "two files can trade homes with little room to spare" {
  var fs = with_little_parking()
  fs.save("catch/a", "a".repeat(39))
  fs.save("boats/b", "b".repeat(39))
  expect fs.send_home() == 0
  fs.set_home("catch/a", 2)
  fs.set_home("boats/b", 1)
  expect fs.set_home("boats/b", each(0, 3, -1)) fails :no_such_disk
  fs.send_home()
  expect fs.load("catch/a") == "a".repeat(39).bytes and fs.load("boats/b") == "b".repeat(39).bytes
  expect fs.report().parked_bytes == 0
}

test "a power cut at any step of a batch loses no parked byte" {
  var fs = with_little_parking()
  fs.save("boats/b", "an outrigger")
  fs.save("catch/a", "skipjack")
  fs.restart()
  fs.write("catch/a", 4, "per")
  fs.cut_power_after(each(0..11), each(:lose_all, :keep_all, :tear(1), :tear(2)))
  expect fs.send_home() fails PowerLost {}
  fs.restart()

  // If the parked copy had been released too soon, this would take its place.
  fs.save("boats/c", "#######")
  expect fs.load("catch/a") == "skipperk".bytes
  expect fs.send_home() == 0 and fs.load("catch/a") == "skipperk".bytes
}
