import sleepfs { FileSystem, Hardware, Policy }
import ./atoll { fill_catalog }

// Its catalog has room for about 40 extents.
fn small_catalog(parking_bytes: Int) -> FileSystem {
  FileSystem.new(Hardware { disk_bytes: [10_000], catalog_bytes: 4000, parking_bytes })
}

test "two logs that grow every day don't fill the catalog" {
  var fs = small_catalog(100)
  for _ in 0..365 {
    fs.append("a", "a")
    fs.append("b", "b")
    fs.pass_time(24h)
  }

  expect fs.load("a") == "a".repeat(365).bytes and fs.load("b") == "b".repeat(365).bytes
}

test "a catalog that's full of pieces can be compacted, and then that wakes nothing more" {
  var fs = small_catalog(0)
  for _ in 0..20 {
    fs.append("a", "a")
    fs.append("b", "b")
  }

  expect fs.append("a", "a") fails :catalog_full
  fs.compact()
  fs.pass_time(1h)
  fs.compact()
  expect fs.report().spin_ups == 1
  fs.append("a", "a")
  expect fs.load("a") == "a".repeat(21).bytes
}

test "parked pieces are joined where they are, and go home to join the rest of their file" {
  var fs = small_catalog(100)
  for (spin_ups, bytes_sent_home) in [(0, 0), (2, 40)] {
    for _ in 0..10 {
      fs.append("a", "a")
      fs.append("b", "b")
    }

    fs.compact()
    expect fs.report().spin_ups == spin_ups and fs.report().bytes_sent_home == bytes_sent_home
    fs.send_home()
    fs.pass_time(1h)
  }
}

test "pieces leave a full home only when the catalog needs the room" {
  (rounds, parked_bytes) = each((2, 0), (20, 40))
  var fs = FileSystem.new(Hardware {
    disk_bytes: [2 * rounds, 100],
    catalog_bytes: 4000,
    parking_bytes: 0,
  })

  for _ in 0..rounds {
    fs.append("a", "a")
    fs.append("b", "b")
  }

  fs.restart()
  fs.compact()
  expect fs.report().parked_bytes == parked_bytes
  expect fs.report().spin_ups == if parked_bytes == 0 { 1 } else { 3 }
  expect fs.load("a") == "a".repeat(rounds).bytes
}

test "large pieces are copied only when the catalog needs the room" {
  (catalog_bytes, bytes_read) = each((4000, 0), (800, 16 << 20))
  var fs = FileSystem.new(Hardware { disk_bytes: [1 << 30], catalog_bytes, parking_bytes: 0 })
  for path in ["a", "b", "a", "b"] { fs.append(path, List.filled(4 << 20, path[0])) }
  fs.compact()
  expect fs.report().devices[1].activity.bytes_read == bytes_read
  expect fs.load("b") == List.filled(8 << 20, u8('b'))
}

test "a catalog that's full of ranges with holes between them wakes no disk" {
  var fs = small_catalog(0)
  for offset in 0..42 { fs.write("a", 2 * offset, "a") }
  expect fs.write("a", 100, "a") fails :catalog_full
  fs.restart()
  fs.pass_time(100h)
  fs.compact()
  expect fs.report().spin_ups == 1
}

test "a file can be spread over the most disks that there can be" {
  var fs = FileSystem.new(Hardware {
    disk_bytes: List.filled(255, 2),
    catalog_bytes: 40_000,
    parking_bytes: 0,
  })

  bytes = List.filled_by(510, at => u8(at % 251))
  fs.save("a", bytes)
  fs.set_home("a", 255)
  expect fs.send_home() == 508
  fs.restart()
  expect fs.load("a") == bytes and fs.report().spin_ups == 510
}

test "the smallest and the largest hardware both start" {
  var tiny = FileSystem.new(Hardware { disk_bytes: [0], catalog_bytes: 256, parking_bytes: 0 })
  tiny.save("a", "")
  expect tiny.append("a", "x") fails :full
  var vast = FileSystem.new(Hardware {
    disk_bytes: List.filled(255, 1 << 47),
    catalog_bytes: 1 << 40,
    parking_bytes: 1 << 47,
  })

  vast.save("a", "x")
  vast.restart()
  expect vast.load("a") == "x".bytes
}

// Disk 1's free space is all in gaps of one byte, and 20 files of 4 bytes are parked for it, on
// disk 2 or on the always-on device.
fn home_full_of_gaps(policy: Policy, is_on_disk: Bool) -> FileSystem {
  (disk_size, parking_bytes) = if is_on_disk { (100, 0) } else { (0, 100) }
  hardware = Hardware { disk_bytes: [160, disk_size], catalog_bytes: 36_000, parking_bytes }
  var fs = FileSystem.new(hardware, policy)
  for number in 0..160 {
    fs.save("{number}", "x")
    fs.send_home()
  }

  for number in 0..160 by 2 { fs.remove("{number}") }
  fs.restart()
  fs.set_home("", 2)
  for number in 0..20 {
    fs.save("parked{number}", "1234")
    fs.set_home("parked{number}", 1)
  }

  fs.make_folder("f".repeat(3000))
  fs
}

test "a batch doesn't split files so far that they'd have to be joined again" {
  policy = each(Policy { batch_bytes: 4 }, Policy { upkeep_interval: 1h })
  is_on_disk = each(true, false)
  var fs = home_full_of_gaps(policy, is_on_disk)
  for _ in 0..10 { fs.pass_time(1h) }
  spin_ups = fs.report().spin_ups
  for _ in 0..10 { fs.pass_time(1h) }
  expect fs.report().spin_ups == spin_ups

  // The upkeep lets a file stay on a disk that it lies whole on.
  is_rehomed = is_on_disk and policy.upkeep_interval == 1h
  expect (fs.report().parked_bytes == 0) == is_rehomed
  expect fs.list("").any(entry => entry.home == 2 and entry.kind == :file) == is_rehomed

  // By hand, it may use all of the catalog's room.
  expect fs.send_home() == 0
}

test "pieces that were too large to join are joined once they've been cut short" {
  var fs = FileSystem.new(Hardware { disk_bytes: [200], catalog_bytes: 4000, parking_bytes: 0 })
  for (path, size) in [("chart", 30), ("log", 1), ("chart", 30), ("survey", 99)] {
    fs.append(path, "x".repeat(size))
  }

  // The disk's one free run has 40 bytes, and the cut leaves no longer one.
  fill_catalog(edit fs)
  fs.pass_time(1h)
  expect fs.append("log", "y") fails :catalog_full
  fs.resize("chart", 35)
  fs.pass_time(1h)
  fs.append("log", "y")
  expect fs.load("log") == "xy".bytes and fs.load("chart") == "x".repeat(35).bytes
}

// If each step planned a join of all these pieces, this would take hours.
test "a full catalog of pieces that can't be joined doesn't make time slow" {
  hardware = Hardware { disk_bytes: [20_000], catalog_bytes: 2_000_000, parking_bytes: 0 }
  var fs = FileSystem.new(hardware)
  for number in 0..20_000 { fs.append("{number % 2}", "x") }
  fill_catalog(edit fs)
  for _ in 0..200_000 { fs.pass_time(1s) }
  expect fs.report().spin_ups == 1
}

test "a full catalog takes a write that needs no new line" {
  var fs = small_catalog(0)
  fs.save("log", "ono")
  fill_catalog(edit fs)
  fs.append("log", ", opah")
  fs.save("log", "ahi")
  expect fs.load("log") == "ahi".bytes
}

test "bytes that reach home while the always-on device is emptied are reported" {
  var fs = FileSystem.new(Hardware { disk_bytes: [20, 4], catalog_bytes: 4000, parking_bytes: 10 })
  fs.save("old", "x".repeat(20))
  fs.send_home()
  fs.resize("old", 0)

  // Disk 1 is left with a free run of 10 bytes, and five gaps of one.
  for at in 0..10 {
    fs.write(if at % 2 == 0 { "old" } else { "chart" }, at, "x")
  }

  fs.remove("old")
  fs.restart()
  fs.save("log", "0123456789")
  fs.set_home("log", 2)
  fs.append("log", "abcd")
  fs.set_home("log", 1)
  fill_catalog(edit fs)
  _ = fs.load("chart")
  before = fs.report()
  expect fs.send_home() == 4
  expect fs.report().bytes_sent_home == before.bytes_sent_home + 10
  expect fs.report().batches_sent_home == before.batches_sent_home + 1
}
