// Files that would be left parked are given new homes.
import random
import sleepfs { Capacity, Damage, FileSystem, Hardware, Policy }
import ./atoll { contents, fill_catalog, use_together }
import ./cuts { cut_at_each_step }
import ./gauges { awake_disks, bytes_written, disks_have_rested, homes, rooms, written_to_disks }

const log_bytes = "a".repeat(900) + "b".repeat(300)

// The log has 1,000 of its bytes on disk 1, and 200 on the always-on device.
fn with_long_log(disk_bytes: List<Capacity>) -> FileSystem {
  var fs = FileSystem.new(Hardware { disk_bytes, slots: 0 })
  fs.make_folder("catch")
  fs.save("catch/log", log_bytes[..900])
  fs.send_home()
  fs.append("catch/log", log_bytes[900..])
  fs
}

test "a log that outgrows its disk goes to the one with the most room" {
  var fs = with_long_log([1000, 5000, 3000])
  if each(true, false) { expect fs.send_home() == 0 } else { fs.pass_time(24h) }
  expect fs.report().parked_bytes == 0 and homes(fs, ["catch/log", "catch"]) == [2, 1]
  expect rooms(fs)[1..] == [1000, 3800, 3000] and fs.report().bytes_sent_home == 900 + 1200
  fs.pass_time(1h)
  expect fs.load("catch/log") == log_bytes.bytes and awake_disks(fs) == [2]
}

test "a power cut at any step of a log's move to a new home loses nothing" (damage: Damage) {
  office = with_long_log([1000, 5000, 3000])
  var trials = cut_at_each_step(office, damage, (edit fs) => { fs.send_home() })
  for edit trial in trials {
    expect trial.fs.load("catch/log") == log_bytes.bytes
    expect trial.fs.send_home() == 0 and trial.fs.load("catch/log") == log_bytes.bytes
  }
}

test "a log that no disk has room for stays as it is, and wakes none" {
  var fs = with_long_log([1000, 1100, 1100])
  expect fs.send_home() == 200
  for _ in 0..7 { fs.pass_time(24h) }
  expect homes(fs, ["catch/log"]) == [1]
  expect fs.report().parked_bytes == 200 and fs.report().spin_ups == 1
}

// Each file is given as its name, the disk that it's at home on and its size. The disks are asleep.
fn with_files_on_disks(
  disk_bytes: List<Capacity>,
  files: [(Str, Int, Size)],
  policy: Policy = Policy {},
) -> FileSystem {
  var fs = FileSystem.new(Hardware { disk_bytes }, policy)
  for (path, disk, size) in files {
    fs.save(path, "")
    fs.set_home(path, disk)
    fs.append(path, path.repeat(size))
    fs.send_home()
    fs.pass_time(1h)
  }

  fs
}

test "a file that lies whole on one disk stays there, and nothing is copied" {
  var fs = with_files_on_disks([1000, 1000, 5000], [("a", 1, 1000), ("b", 2, 1000)])
  before = fs.report()
  fs.set_home("a", 2)
  fs.set_home("b", 1)
  expect fs.send_home() == 0 and homes(fs, ["a", "b"]) == [1, 2]
  expect fs.report().spin_ups == before.spin_ups
}

test "none of a whole file is copied to an outgrown home that has a little room" {
  var fs = with_files_on_disks([1000, 1000, 5000], [("a", 1, 900), ("b", 2, 1000)])
  before = fs.report()
  fs.set_home("b", 1)
  if each(true, false) { fs.send_home() } else { fs.pass_time(24h) }
  expect homes(fs, ["a", "b"]) == [1, 2] and rooms(fs)[1..] == [100, 0, 5000]
  expect fs.report().spin_ups == before.spin_ups
}

test "no batch takes a whole file to an outgrown home, though it would be worth a spin-up" {
  set_time_limit(120s)
  disk_bytes: List<Capacity> = [500_000_000] + atoll.four_disks().disk_bytes[1..]
  var fs = atoll.with_files(Hardware { disk_bytes }, [("catch/survey", 1000)])
  fs.save("catch/survey", List.filled(600_000_000, u8(1)))
  before = copy fs
  expect fs.report().devices[2].parked_bytes == 600_000_000
  fs.pass_time(24h)
  expect disks_have_rested(before, fs)
  expect homes(fs, ["catch/survey"]) == [2] and fs.report().parked_bytes == 0
}

test "two files that are given each other's homes still trade" {
  var fs = with_files_on_disks([1100, 1100], [("a", 1, 1000), ("b", 2, 1000)])
  fs.set_home("a", 2)
  fs.set_home("b", 1)
  fs.pass_time(24h)
  expect homes(fs, ["a", "b"]) == [2, 1] and fs.report().parked_bytes == 0
  expect every path in ["a", "b"] { fs.load(path) == path.repeat(1000).bytes }
}

// Files that lie whole on crowded disks are given drawn homes, which may or may not hold them.
test "a whole file is copied once if it ends on another disk, and otherwise never" (seed: Int) {
  var rng = random.new(seed)
  disk_count = 2 + rng.below(3)
  names = "abcdefghij"
  files: List<(Str, Int, Size)> = List.filled_by(1 + rng.below(10), at => {
    (names[at..at + 1], 1 + rng.below(disk_count), 1 + rng.below(60))
  })

  held = List.filled_by(disk_count, at => files.sum(file => file.2 * Int(file.1 == at + 1)))
  disk_bytes: List<Capacity> = held.map(size => size + rng.below(1 + rng.below(80)))
  var fs = with_files_on_disks(disk_bytes, files, Policy { batch_bytes: 1 + rng.below(30) })
  for (path, _, _) in files {
    if rng.chance(0.6) { fs.set_home(path, 1 + rng.below(disk_count)) }
  }

  before = copy fs
  for (path, _, _) in files {
    if rng.chance(0.3) { _ = fs.load(path) }
    fs.pass_time(rng.below(30) * 1s)
  }

  if rng.chance(0.5) { fs.send_home() } else { fs.pass_time(24h) }
  moved = files.filter(((path, disk, _)) => fs.info(path).home != disk)
  expect written_to_disks(before, fs) == moved.sum(file => file.2)
  expect fs.report().parked_bytes == 0

  // One that its home couldn't hold stays where it lies. If the homes can hold all, they all go.
  devices = before.report().devices
  given = List.filled_by(disk_count, at => {
    files.sum(file => file.2 * Int(before.info(file.0).home == at + 1))
  })

  all_fit = every at, size in disk_bytes { max(held[at], given[at]) < size }
  for (path, disk, size) in files {
    home = before.info(path).home
    if size > devices[home].room + devices[home].parked_bytes { expect fs.info(path).home == disk }
    if all_fit { expect fs.info(path).home == home }
  }
}

// The log has outgrown disk 1. It lies on disk 2, in two small pieces and a large one.
fn with_pieces(spare_bytes: Size, third_size: Capacity) -> FileSystem {
  disk_bytes: List<Capacity> = [50, 104 + spare_bytes, third_size]
  var fs = FileSystem.new(Hardware { disk_bytes, parking_bytes: 0 })
  fs.set_home("", 2)
  for (path, size) in [("log", 1), ("x", 1), ("log", 1), ("y", 1), ("log", 100)] {
    fs.append(path, "x".repeat(size))
  }

  fs.set_home("log", 1)
  fs.restart()
  fs
}

test "a join takes no piece of a file to a home that it has outgrown" {
  (spare_bytes, is_crowded) = each((2, false), (2, true), (0, true))
  var fs = with_pieces(spare_bytes, 2)
  if is_crowded { fill_catalog(edit fs) }
  fs.compact()
  expect bytes_written(fs)[1] == 0 and bytes_written(fs)[1..].sum() == 104 + 2
}

test "a join uses an outgrown home if the catalog is short of room, and no other device has any" {
  var fs = with_pieces(0, 0)
  fs.compact()
  expect bytes_written(fs)[1] == 0
  fill_catalog(edit fs)
  expect fs.append("x", "x") fails :catalog_full
  fs.pass_time(0s)
  expect bytes_written(fs)[1] == 2
  fs.append("x", "x")
}

test "a new home needs no room for a file's holes, and the lowest disk wins a tie" {
  var fs = with_files_on_disks([10, 12, 15, 15], [("a", 1, 10)])
  fs.write("a", 1 << 40, "bc")
  expect fs.send_home() == 0 and homes(fs, ["a"]) == [3]
}

test "a file keeps its home if other files' moves will make room there" {
  (size, other_home) = each((100, 3), (99, 1))
  var fs = with_files_on_disks([100, 100, 500], [("a", 1, size), ("b", 2, size)])
  fs.set_home("a", 2)
  fs.set_home("b", other_home)
  expect fs.send_home() == 0 and homes(fs, ["a", "b"]) == [2, u8(other_home)]
}

test "the file with the most parked bytes moves first, which may let the others stay" {
  var fs = with_files_on_disks([100, 500], [("a", 1, 50), ("b", 1, 50)])
  fs.append("a", "a")
  fs.append("b", "bb")
  expect fs.send_home() == 0 and homes(fs, ["a", "b"]) == [1, 2]
}

test "a move that the catalog has no room for is made to the next disk, or not at all" {
  (third_size, home, parked_bytes) = each((0, 1, 1), (11, 3, 0))
  var fs = with_files_on_disks([10, 40, third_size], [("a", 1, 10), ("b", 2, 1)])

  // Disk 2 is left with the most room, all in gaps of one byte.
  _ = fs.load("b")
  fs.save("c", "")
  fs.set_home("c", 2)
  for at in 1..40 {
    fs.write(if at % 2 == 0 { "b" } else { "c" }, at, "x")
  }

  fs.remove("c")
  fs.restart()
  fs.append("a", "a")
  fill_catalog(edit fs)
  before = fs.report()
  expect fs.send_home() == parked_bytes and homes(fs, ["a"]) == [u8(home)]
  if parked_bytes > 0 { expect fs.report() == before }
}

test "files that are parted are grouped again where there's room" {
  (second_size, other_home) = each((95, 1), (105, 2))
  var fs = with_files_on_disks([90, second_size], [("a", 1, 80), ("b", 1, 10)])
  use_together(edit fs, ["a", "b"])
  fs.append("a", "a".repeat(15))
  expect fs.send_home() == 0 and homes(fs, ["a", "b"]) == [2, 1]
  fs.pass_time(24h)
  expect fs.report().parked_bytes == 0 and homes(fs, ["a", "b"]) == [2, u8(other_home)]
}

test "a group follows one file that its full disk has given up" {
  var fs = FileSystem.new(Hardware { disk_bytes: [100, 500] })
  paths: List<Text> = ["catch/a", "catch/b", "catch/c"]
  fs.make_folder("catch")
  for path in paths { fs.save(path, contents(30)) }
  fs.send_home()
  use_together(edit fs, paths)
  fs.append("catch/a", contents(15))
  fs.send_home()
  expect homes(fs, paths) == [2, 1, 1]
  fs.pass_time(24h)
  expect homes(fs, paths) == [2, 2, 2] and fs.report().parked_bytes == 0
}

test "regrouping doesn't count on room that holds bytes which can't go home" {
  var fs = with_files_on_disks([100, 100, 110], [("a", 1, 20), ("b", 2, 40), ("c", 3, 110)])
  _ = fs.load("b")
  fs.append("c", "c".repeat(50))
  use_together(edit fs, ["a", "b"])
  fs.pass_time(24h)
  expect homes(fs, ["a", "b", "c"]) == [1, 1, 3] and fs.report().parked_bytes == 50
}

test "a growing log costs a month few spin-ups" {
  disk_bytes: List<Capacity> = [1_000_000] + atoll.four_disks().disk_bytes[1..]
  var fs = atoll.open(Hardware { disk_bytes, slots: each(0, 1024) })
  files = atoll.folders[1..].map(folder => "{folder}/file")
  for path in files { fs.save(path, "f".repeat(1000)) }
  fs.save("catch/log", "l".repeat(999_000))
  fs.send_home()
  fs.pass_time(1h)
  for _ in 0..30 {
    for path in files {
      _ = fs.load(path)
      fs.append("catch/log", "l".repeat(500))
      fs.pass_time(1h)
    }

    for _ in 0..4 {
      _ = fs.load("catch/log")
      fs.pass_time(1h)
    }

    fs.pass_time(17h)
  }

  expect fs.report().parked_bytes == 0 and fs.report().spin_ups <= 300
}
