// Saves that change nothing.
import random
import sleepfs { Damage, FileSystem, Hardware, Policy, PowerLost }
import ./atoll { contents, four_disks, with_files }
import ./cuts { cut_at_each_step }
import ./gauges { awake_disks, bytes_read, bytes_written, disks_have_rested, written_to_disks }

fn skipped(fs: FileSystem) -> Int { fs.report().saves_skipped }

fn load_and_rest(edit fs: FileSystem, path: Str) {
  _ = fs.load(path)
  fs.pass_time(1h)
}

test "an unchanged register that's saved every hour takes one spin-up, to load it" {
  var fs = with_files(four_disks(), [("boats/register", 20_000_000)])
  (before, register) = (copy fs, contents(20_000_000))
  load_and_rest(edit fs, "boats/register")
  for _ in 0..24 {
    fs.save("boats/register", register)
    expect fs.report().parked_bytes == 0
    fs.pass_time(1h)
  }

  expect skipped(fs) == 24 and written_to_disks(before, fs) == 0
  expect fs.report().spin_ups - before.report().spin_ups == 1
  expect fs.report().reads_from_copies == 0
}

test "a register's saves are still skipped after an edit has grown it into a new block" {
  var fs = with_files(four_disks(), [("boats/register", 20_000_000)])
  load_and_rest(edit fs, "boats/register")
  register = contents(20_054_017)
  fs.save("boats/register", register)
  fs.pass_time(1h)
  before = copy fs
  for _ in 0..24 {
    fs.save("boats/register", register)
    fs.pass_time(1h)
  }

  expect skipped(fs) == 24 and disks_have_rested(before, fs)
  expect fs.report().slots_in_use == 307 and fs.report().reads_from_copies == 0
}

test "a loaded file that fits in the slots has each unchanged save skipped, whatever its edits" (
  seed: Int,
) {
  var rng = random.new(seed)
  (block_bytes, slots) = (1 + rng.below(20), 1 + rng.below(10))
  var bytes = contents(1 + rng.below(block_bytes * slots))
  var fs = with_files(Hardware { ..four_disks(), block_bytes, slots }, [("catch/a", bytes.size)])
  load_and_rest(edit fs, "catch/a")
  for _ in 0..20 {
    size = 1 + rng.below(block_bytes * slots)
    bytes = rng.bytes(size)
    fs.save("catch/a", bytes)
    fs.send_home()
    fs.pass_time(1h)
    before = copy fs
    fs.save("catch/a", bytes)
    expect skipped(fs) == skipped(before) + 1 and awake_disks(fs) == []
  }

  expect fs.load("catch/a") == bytes and awake_disks(fs) == []
}

test "parked bytes are compared where they are, whatever the limit on one read" {
  var fs = atoll.open(policy: each(Policy {}, Policy { max_read_bytes: 10 }))
  fs.save("catch/a", contents(100))
  before = copy fs
  fs.save("catch/a", contents(100))
  expect bytes_read(fs)[0] == bytes_read(before)[0] + 100
  expect bytes_written(fs) == bytes_written(before) and fs.report().joules > before.report().joules
  expect fs.report().devices[0].parked_bytes == 100 and fs.report().slots_in_use == 0
  fs.restart()
  expect skipped(fs) == 1 and fs.info("catch/a").size == 100
  for at in 0..100 by 10 {
    expect fs.read("catch/a", at, 10) == contents(100)[at..at + 10]
  }
}

test "a save that differs in a byte or in its size isn't skipped, and nor is a write" {
  var fs = with_files(four_disks(), [("catch/a", 1000)])
  load_and_rest(edit fs, "catch/a")
  padded = concat([contents(999), [0]])
  for bytes in [concat([contents(999), [255]]), contents(999), padded] {
    fs.save("catch/a", bytes)
    expect skipped(fs) == 0 and fs.load("catch/a") == bytes
  }

  fs.save("catch/a", padded)
  expect skipped(fs) == 1
  before = bytes_written(fs)[0]
  fs.write("catch/a", 0, padded)
  fs.append("catch/a", "")
  expect skipped(fs) == 1 and bytes_written(fs)[0] > before + 1000
}

test "a save that creates its file or fills a hole isn't skipped" {
  var fs = atoll.open()
  for count in [0, 1] {
    fs.save("catch/a", "")
    expect skipped(fs) == count and fs.info("catch/a").size == 0
  }

  fs.resize("catch/a", 100)
  for count in [1, 2] {
    fs.save("catch/a", List.filled(100, u8(0)))
    expect skipped(fs) == count and fs.report().parked_bytes == 100
  }
}

test "a skipped save needs no free room" {
  var fs = FileSystem.new(Hardware { disk_bytes: [100], parking_bytes: 0 })
  for _ in 0..2 { fs.save("a", contents(100)) }
  expect skipped(fs) == 1
  expect fs.save("a", "n".repeat(100)) fails :full
  expect skipped(fs) == 1 and fs.load("a") == contents(100)
}

test "a skipped save is a use of its file" {
  var fs = with_files(four_disks(), [("catch/a", 2000), ("boats/b", 1000)])
  before = fs.report()
  load_and_rest(edit fs, "boats/b")
  for _ in 0..4 {
    _ = fs.load("catch/a")
    fs.save("boats/b", contents(1000))
    fs.pass_time(1h)
  }

  expect skipped(fs) == 4 and fs.report().spin_ups - before.spin_ups == 2
  expect fs.regroup() == [["/boats/b", "/catch/a"]]
}

test "a save that there's room to park is parked, and wakes no disk to compare" {
  var fs = with_files(Hardware { ..four_disks(), block_bytes: 100 }, [("catch/a", 250)])
  _ = fs.read("catch/a", 0, each(0, 200))
  fs.pass_time(1h)
  before = copy fs
  fs.save("catch/a", contents(250))
  expect awake_disks(fs) == [] and bytes_read(fs) == bytes_read(before)
  expect skipped(fs) == 0 and fs.report().parked_bytes == 250
  fs.save("catch/a", contents(250))
  expect skipped(fs) == 1
}

test "a save that there's no room to park wakes its file's disk to compare" {
  var fs = with_files(Hardware { ..four_disks(), parking_bytes: 99 }, [("catch/a", 100)])
  (before, is_same) = (copy fs, each(true, false))
  bytes = if is_same { contents(100) } else { List.filled(100, u8(1)) }
  fs.save("catch/a", bytes)
  expect awake_disks(fs) == [1] and skipped(fs) == Int(is_same)
  expect (bytes_written(fs) == bytes_written(before)) == is_same
  expect fs.report().devices[1].room == before.report().devices[1].room
  expect fs.report().parked_bytes == 0 and fs.load("catch/a") == bytes
}

test "a full disk wakes to compare, and another only if the bytes differ" {
  var fs = FileSystem.new(Hardware { disk_bytes: [100, 100], parking_bytes: 0 })
  fs.save("a", contents(100))
  fs.pass_time(1h)
  (bytes, count, spin_ups) = each((contents(100), 1, 2), (List.filled(100, u8(1)), 0, 3))
  fs.save("a", bytes)
  expect skipped(fs) == count and fs.report().spin_ups == spin_ups and fs.load("a") == bytes
}

test "bytes that differ go to the disk that woke to compare them, and their home sleeps on" {
  var fs = with_files(Hardware { ..four_disks(), parking_bytes: 0 }, [("catch/a", 100)])
  fs.set_home("catch/a", 2)
  fs.save("catch/a", "n".repeat(100))
  expect awake_disks(fs) == [1] and fs.report().devices[1].parked_bytes == 100
}

test "a second disk doesn't wake to compare if the first has room for the save" {
  var fs = with_files(Hardware { ..four_disks(), parking_bytes: 0 }, [("catch/a", 50)])
  fs.set_home("catch/a", 2)
  fs.append("catch/a", contents(100)[50..])
  fs.pass_time(1h)
  fs.save("catch/a", contents(100))
  expect awake_disks(fs) == [2] and skipped(fs) == 0 and fs.report().parked_bytes == 0
}

test "a save that can't be stored wakes no disk to compare" {
  var fs = FileSystem.new(Hardware { disk_bytes: [100], parking_bytes: 0 })
  fs.save("a", contents(100))
  fs.pass_time(1h)
  before = fs.report()
  expect fs.save("a", each(contents(100), List.filled(100, u8(1)))) fails :full
  expect fs.report() == before
  load_and_rest(edit fs, "a")
  fs.save("a", contents(100))
  expect skipped(fs) == 1 and not fs.report().devices[1].is_awake
}

test "comparing doesn't keep a disk spinning" {
  var fs = with_files(Hardware { ..four_disks(), slots: 0 }, [("catch/a", 100)])
  before = fs.report().devices[1].activity.time_awake
  bytes = fs.load("catch/a")
  for _ in 0..20 {
    fs.save("catch/a", bytes)
    fs.pass_time(15s)
  }

  expect skipped(fs) == 19 and fs.report().devices[1].activity.time_awake - before == 40s
}

test "comparing a copy doesn't make it a favorite, or put off its replacement" {
  files: List<(Str, Size)> = [("catch/a", 1), ("catch/b", 1), ("catch/c", 1)]
  var fs = with_files(Hardware { ..four_disks(), slots: 2 }, files)
  for (path, _) in files[..2] { load_and_rest(edit fs, path) }
  fs.save("catch/a", contents(1))
  _ = fs.load("catch/c")
  expect skipped(fs) == 1 and fs.list("catch").map(entry => entry.copied_bytes) == [0, 1, 1]
}

test "a difference is found anywhere in a large file, and ends the comparison" {
  (at, looked_at) = each((0, 65_536), (65_535, 65_536), (65_536, 131_072), (149_999, 150_000))
  var fs = atoll.open(), bytes = contents(150_000)
  fs.save("catch/a", bytes)
  if each(false, true) { _ = fs.load("catch/a") }
  before = bytes_read(fs)[0]
  bytes[at] = 0
  fs.save("catch/a", bytes)
  expect skipped(fs) == 0 and bytes_read(fs)[0] - before == looked_at
  expect fs.load("catch/a") == bytes
}

test "a hole is filled wherever it is, even in a block that has a copy" {
  var fs = atoll.open()
  hole = each(0..3)
  for at in 0..3 {
    if at != hole { fs.write("catch/a", at, "x") }
  }

  fs.resize("catch/a", 3)
  bytes = fs.load("catch/a")
  fs.save("catch/a", bytes)
  expect skipped(fs) == 0 and fs.report().parked_bytes == 3
}

test "a save that follows a power cut is safe, whether or not it's skipped" {
  office = with_files(four_disks(), [("catch/a", 150)])
  damage = each<Damage>(:lose_all, :keep_all, :tear(1))
  other = "n".repeat(150).bytes
  var trials = cut_at_each_step(office, damage, (edit fs) => {
    for _ in 0..2 { fs.save("catch/a", other) }
  })

  for edit trial in trials {
    expect skipped(trial.fs) == Int(trial.has_returned)
    trial.fs.save("catch/a", other)
    trial.fs.restart()
    expect trial.fs.load("catch/a") == other
  }
}

test "nothing is skipped while the power is off, and a folder isn't an empty file" {
  var fs = with_files(four_disks(), [("catch/a", 0)])
  expect fs.save("catch", "") fails :not_a_file
  fs.cut_power_after(0)
  expect fs.make_folder("nets") fails PowerLost {}
  expect fs.save("catch/a", "") fails PowerLost {}
  fs.restart()
  expect skipped(fs) == 0
}
