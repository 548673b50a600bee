// The extremes of the hardware, and a catalog with no byte to spare.
import sleepfs { FileSystem, Hardware }
import ./atoll { fill_catalog, small_catalog }

test "a file can be spread over the most disks that there can be" {
  var fs = FileSystem.new(Hardware {
    disk_bytes: List.filled(255, 2),
    catalog_bytes: 40_000,
    parking_bytes: 0,
  })

  bytes = List.filled_by(510, at => u8(at % 251))
  fs.save("a", bytes)
  fs.set_home("a", 255)
  expect fs.send_home() == 508
  fs.restart()
  expect fs.load("a") == bytes and fs.report().spin_ups == 510
}

test "the smallest and the largest hardware both start" {
  var tiny = FileSystem.new(Hardware { disk_bytes: [0], catalog_bytes: 256, parking_bytes: 0 })
  tiny.save("a", "")
  expect tiny.append("a", "x") fails :full
  var vast = FileSystem.new(Hardware {
    disk_bytes: List.filled(255, 1 << 47),
    catalog_bytes: 1 << 40,
    parking_bytes: 1 << 47,
  })

  vast.save("a", "x")
  vast.restart()
  expect vast.load("a") == "x".bytes
}

test "a full catalog takes a write that needs no new line" {
  var fs = small_catalog(0)
  fs.save("log", "ono")
  fill_catalog(edit fs)
  fs.append("log", ", opah")
  fs.save("log", "ahi")
  expect fs.load("log") == "ahi".bytes
}
