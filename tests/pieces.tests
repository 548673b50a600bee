// Worked examples of when the pieces of files are joined. joining.tests draws offices for the same.
import sleepfs { FileSystem, Hardware }
import ./atoll { fill_catalog, small_catalog }

test "two logs that grow every day don't fill the catalog" {
  var fs = small_catalog(100)
  for _ in 0..365 {
    fs.append("a", "a")
    fs.append("b", "b")
    fs.pass_time(24h)
  }

  expect fs.load("a") == "a".repeat(365).bytes and fs.load("b") == "b".repeat(365).bytes
}

test "a catalog that's full of pieces can be compacted, and then that wakes nothing more" {
  var fs = small_catalog(0)
  for _ in 0..20 {
    fs.append("a", "a")
    fs.append("b", "b")
  }

  expect fs.append("a", "a") fails :catalog_full
  fs.compact()
  fs.pass_time(1h)
  fs.compact()
  expect fs.report().spin_ups == 1
  fs.append("a", "a")
  expect fs.load("a") == "a".repeat(21).bytes
}

test "parked pieces are joined where they are, and go home to join the rest of their file" {
  var fs = small_catalog(100)
  for (spin_ups, bytes_sent_home) in [(0, 0), (2, 40)] {
    for _ in 0..10 {
      fs.append("a", "a")
      fs.append("b", "b")
    }

    fs.compact()
    expect fs.report().spin_ups == spin_ups and fs.report().bytes_sent_home == bytes_sent_home
    fs.send_home()
    fs.pass_time(1h)
  }
}

test "pieces leave a full home only when the catalog needs the room" {
  (rounds, parked_bytes) = each((2, 0), (20, 40))
  var fs = FileSystem.new(Hardware {
    disk_bytes: [2 * rounds, 100],
    catalog_bytes: 4000,
    parking_bytes: 0,
  })

  for _ in 0..rounds {
    fs.append("a", "a")
    fs.append("b", "b")
  }

  fs.restart()
  fs.compact()
  expect fs.report().parked_bytes == parked_bytes
  expect fs.report().spin_ups == if parked_bytes == 0 { 1 } else { 3 }
  expect fs.load("a") == "a".repeat(rounds).bytes
}

test "large pieces are copied only when the catalog needs the room" {
  (catalog_bytes, bytes_read) = each((4000, 0), (800, 16 << 20))
  var fs = FileSystem.new(Hardware { disk_bytes: [1 << 30], catalog_bytes, parking_bytes: 0 })
  for path in ["a", "b", "a", "b"] { fs.append(path, List.filled(4 << 20, path[0])) }
  fs.compact()
  expect fs.report().devices[1].activity.bytes_read == bytes_read
  expect fs.load("b") == List.filled(8 << 20, u8('b'))
}

test "a catalog that's full of ranges with holes between them wakes no disk" {
  var fs = small_catalog(0)
  for offset in 0..42 { fs.write("a", 2 * offset, "a") }
  expect fs.write("a", 100, "a") fails :catalog_full
  fs.restart()
  fs.pass_time(100h)
  fs.compact()
  expect fs.report().spin_ups == 1
}

test "pieces that were too large to join are joined once they've been cut short" {
  var fs = FileSystem.new(Hardware { disk_bytes: [200], catalog_bytes: 4000, parking_bytes: 0 })
  for (path, size) in [("chart", 30), ("log", 1), ("chart", 30), ("survey", 99)] {
    fs.append(path, "x".repeat(size))
  }

  // The disk's one free run has 40 bytes, and the cut leaves no longer one.
  fill_catalog(edit fs)
  fs.pass_time(1h)
  expect fs.append("log", "y") fails :catalog_full
  fs.resize("chart", 35)
  fs.pass_time(1h)
  fs.append("log", "y")
  expect fs.load("log") == "xy".bytes and fs.load("chart") == "x".repeat(35).bytes
}

// If each step planned a join of all these pieces, this would take hours.
test "a full catalog of pieces that can't be joined doesn't make time slow" {
  hardware = Hardware { disk_bytes: [20_000], catalog_bytes: 2_000_000, parking_bytes: 0 }
  var fs = FileSystem.new(hardware)
  for number in 0..20_000 { fs.append("{number % 2}", "x") }
  fill_catalog(edit fs)
  for _ in 0..200_000 { fs.pass_time(1s) }
  expect fs.report().spin_ups == 1
}
