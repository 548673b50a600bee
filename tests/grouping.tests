import sleepfs { FileSystem, Hardware }
import ./gauges { homes }

const logs: List<Text> = ["a/log", "b/log", "c/log"]

// There's one file of each size, at home on disks 1, 2 and 3.
fn with_three_logs(disk_bytes: [Int; 3], sizes: [Size; 3]) -> FileSystem {
  hardware = Hardware {
    disk_bytes: [disk_bytes[0], disk_bytes[1], disk_bytes[2]],
    catalog_bytes: 4000,
    slots: 0,
  }

  var fs = FileSystem.new(hardware)
  for at, folder in ["a", "b", "c"] {
    fs.make_folder(folder)
    fs.save("{folder}/log", folder.repeat(sizes[at]))
    fs.send_home()
    fs.pass_time(1h)
  }

  fs
}

// Reads some files together, and returns how many spin-ups that took.
fn session(edit fs: FileSystem, paths: [Str]) -> Int {
  before = fs.report().spin_ups
  for path in paths { _ = fs.load(path) }
  after = fs.report().spin_ups
  fs.pass_time(1h)
  after - before
}

test "after the daily upkeep, files that are used together take one spin-up" {
  var fs = with_three_logs([100, 100, 100], [10, 30, 20])
  for _ in 0..3 { expect session(edit fs, ["a/log", "b/log", "c/log"]) == 3 }
  fs.pass_time(24h)
  fs.restart()
  expect homes(fs, logs) == [2, 2, 2] and session(edit fs, ["a/log", "b/log", "c/log"]) == 1
  expect fs.load("a/log") == "a".repeat(10).bytes
}

test "regrouping wakes no disk, leaves other files alone and then stays settled" {
  var fs = with_three_logs([100, 100, 100], [10, 30, 20])
  for _ in 0..3 {
    _ = session(edit fs, ["a/log", "c/log"])
    _ = session(edit fs, ["b/log"])
  }

  spin_ups = fs.report().spin_ups
  for _ in 0..2 {
    expect fs.regroup() == [["/a/log", "/c/log"]]
    expect homes(fs, logs) == [3, 2, 3] and fs.report().spin_ups == spin_ups
  }
}

test "the larger file moves if the smaller can't, and a disk isn't given more than it holds" {
  var fs = with_three_logs([45, 35, 20], [10, 30, 20])
  for _ in 0..4 { _ = session(edit fs, ["a/log", "b/log"]) }
  for _ in 0..3 { _ = session(edit fs, ["b/log", "c/log"]) }
  expect fs.regroup() == [["/a/log", "/b/log"]]
  expect homes(fs, logs) == [1, 1, 3] and fs.send_home() == 0
}

test "a file joins a larger group that has settled, though it's larger than each of its files" {
  var fs = with_three_logs([100, 100, 100], [15, 20, 0])
  fs.save("a/notes", "n".repeat(15))
  for _ in 0..3 { _ = session(edit fs, ["a/log", "a/notes"]) }
  for _ in 0..4 { _ = session(edit fs, ["a/log", "b/log"]) }
  expect fs.regroup() == [["/a/log", "/a/notes", "/b/log"]] and homes(fs, logs) == [1, 1, 3]
}

test "files that have waited for room are grouped once there is some" {
  var fs = with_three_logs([25, 40, 20], [10, 30, 20])
  fs.save("b/old", "x")
  for _ in 0..3 { _ = session(edit fs, ["a/log", "b/log"]) }
  for _ in 0..10 { fs.pass_time(24h) }
  expect homes(fs, logs) == [1, 2, 3]
  if each(true, false) { fs.remove("b/old") } else { fs.save("b/old", "") }
  fs.pass_time(24h)
  expect homes(fs, logs) == [2, 2, 3]
}

test "the upkeep undoes a new home three times at most between uses, and regrouping always does" {
  var fs = with_three_logs([100, 100, 100], [10, 30, 20])
  fs.set_home("a/log", 2)
  for _ in 0..3 { _ = session(edit fs, ["a/log", "b/log"]) }
  for home in [2, 2, 2, 1] {
    fs.set_home("a/log", 1)
    fs.pass_time(24h)
    fs.restart()
    expect fs.info("a/log").home == home
  }

  expect fs.regroup() == [["/a/log", "/b/log"]]
}

test "files that are written together are grouped" {
  var fs = with_three_logs([100, 100, 100], [10, 30, 20])
  for _ in 0..3 {
    for path in ["a/log", "b/log"] { fs.append(path, "x") }
    fs.pass_time(10m)
  }

  expect fs.regroup() == [["/a/log", "/b/log"]]
}

test "a log that's often written alone is still grouped with what it's read with" {
  var fs = with_three_logs([100, 100, 100], [10, 30, 20])
  for _ in 0..3 {
    _ = session(edit fs, ["a/log", "b/log"])
    for _ in 0..10 {
      fs.append("a/log", "x")
      fs.pass_time(10m)
    }
  }

  expect fs.regroup() == [["/a/log", "/b/log"]]
}

test "a file that has been worked on for a while is grouped with the one that's opened next" {
  var fs = with_three_logs([100, 100, 100], [10, 30, 20])
  for _ in 0..10 {
    for gap in [50s, 20s] {
      _ = fs.load("a/log")
      fs.pass_time(gap)
    }

    _ = session(edit fs, ["b/log"])
  }

  expect fs.regroup() == [["/a/log", "/b/log"]]
}
