// Copies of what's read, on the always-on device.
import sleepfs { Damage, FileSystem, Hardware, Policy, PowerLost }
import ./atoll { contents, four_disks, reading, with_files }
import ./cuts { cut_at_each_step }
import ./gauges { awake_disks }

fn small_office() -> Hardware { Hardware { ..four_disks(), block_bytes: 100, slots: 4 } }

fn copied(fs: FileSystem, path: Str) -> Size { fs.info(path).copied_bytes }

// Checks a read and the disks that it wakes, and then lets them sleep.
fn expect_read(edit fs: FileSystem, path: Str, offset: Size, bytes: [u8], woken: [Int]) {
  expect fs.read(path, offset, bytes.size) == bytes and awake_disks(fs) == woken
  fs.pass_time(1h)
}

test "a register that's read all day takes one spin-up a month, or one for each restart" {
  (slots, has_restarts, spin_ups, from_copies) =
    each((1024, false, 1, 1199), (1024, true, 30, 1170), (0, false, 1200, 0))
  var fs = with_files(Hardware { ..four_disks(), slots }, [("boats/register", 16_000)])
  (before, register) = (fs.report(), contents(16_000))
  for _ in 0..30 {
    for _ in 0..40 {
      expect fs.load("boats/register") == register
      fs.pass_time(15m)
    }

    fs.pass_time(14h)
    if has_restarts { fs.restart() }
  }

  expect fs.report().spin_ups - before.spin_ups == spin_ups
  expect fs.report().reads_from_copies == from_copies
  if spin_ups == 1 { expect fs.report().joules - before.joules < 325.0 * 3600.0 }
}

test "the end of a growing log is read without a spin-up" {
  (slots, spin_ups, in_use, copied_bytes) = each((1024, 31, 1, 44_528), (0, 300, 0, 0))
  var fs = with_files(Hardware { ..four_disks(), slots }, [("catch/log", 10_000_000)])
  var log = contents(10_000_000)
  before = fs.report()
  for day in 0..30 {
    for hour in 0..10 {
      fs.append("catch/log", reading(10 * day + hour))
      log.extend(reading(10 * day + hour))
      expect fs.read("catch/log", log.size - 1000, 1000) == log.last_items(1000)
      fs.pass_time(1h)
    }

    fs.pass_time(14h)
  }

  expect fs.report().spin_ups - before.spin_ups == spin_ups
  expect fs.report().slots_in_use == in_use and copied(fs, "catch/log") == copied_bytes
}

test "copies follow a file that's written, cut, extended and renamed" {
  var fs = with_files(small_office(), [("catch/a", 250)])
  was = contents(250)
  expect_read(edit fs, "catch/a", 120, was[120..121], [1])
  expect copied(fs, "catch/a") == 100
  expect_read(edit fs, "catch/a", 100, was[100..200], [])
  expect_read(edit fs, "catch/a", 190, was[190..210], [1])
  expect copied(fs, "catch/a") == 150 and copied(fs, "catch") == 0
  fs.write("catch/a", 190, "n".repeat(20))
  for size in [205, 300] { fs.resize("catch/a", size) }
  fs.rename("catch/a", "boats/b")
  expected = concat([was[100..190], "n".repeat(15), List.filled(95, u8(0))])
  expect_read(edit fs, "boats/b", 100, expected, [])
  expect fs.list("boats").map(entry => entry.copied_bytes) == [200]
  fs.resize("boats/b", 200)
  expect copied(fs, "boats/b") == 100
  fs.remove("boats/b")
  expect fs.report().slots_in_use == 0
}

test "a save copies the blocks that it adds, if the whole file had copies and still can" {
  var fs = atoll.open(Hardware { ..four_disks(), block_bytes: 10, slots: 3 })
  (read_size, size, is_save, copied_bytes) =
    each((15, 25, true, 25), (15, 35, true, 20), (15, 25, false, 20), (10, 25, true, 10))
  fs.save("catch/a", contents(15))
  _ = fs.read("catch/a", 0, read_size)
  if is_save { fs.save("catch/a", contents(size)) } else { fs.append("catch/a", contents(10)) }
  expect copied(fs, "catch/a") == copied_bytes and awake_disks(fs) == []
}

test "a save's new copies replace others, and a save over an empty file makes none" {
  var fs = atoll.open(Hardware { ..four_disks(), block_bytes: 10, slots: 4 })
  for (path, size) in [("catch/a", 10), ("catch/b", 10), ("catch/c", 15)] {
    fs.save(path, contents(size))
    _ = fs.load(path)
  }

  fs.save("catch/c", contents(25))
  expect fs.list("catch").map(entry => entry.copied_bytes) == [0, 10, 25]
  for size in [0, 25] { fs.save("catch/c", contents(size)) }
  expect copied(fs, "catch/c") == 0
}

test "a block isn't copied while some of its bytes are on a sleeping disk" {
  var fs = with_files(small_office(), [("catch/a", 50), ("boats/b", 10)])
  whole = contents(80)
  _ = fs.load("boats/b")
  fs.append("catch/a", whole[50..])
  fs.pass_time(1h)
  expect fs.report().devices[2].parked_bytes == 30
  expect fs.read("catch/a", 0, 10) == whole[..10] and awake_disks(fs) == [1]
  expect copied(fs, "catch/a") == 0
  expect_read(edit fs, "catch/a", 0, whole, [1, 2])
  expect copied(fs, "catch/a") == 80
  expect_read(edit fs, "catch/a", 0, whole, [])
}

// The names of the files in "catch" that have copies, run together.
fn with_copies(fs: FileSystem) -> Text {
  fs.list("catch").filter(entry => entry.copied_bytes > 0).map(entry => entry.name).join("")
}

fn load_each(edit fs: FileSystem, names: Str) {
  for name in names.chars { _ = fs.load("catch/{name}") }
}

test "reading through the archive doesn't push out the favorites" {
  var fs = with_files(small_office(), [])
  for name in "abcdefghi".chars { fs.save("catch/{name}", contents(100)) }
  fs.send_home()
  fs.pass_time(1h)
  for _ in 0..2 {
    load_each(edit fs, "abc")
    fs.pass_time(1m)
  }

  for name in "defghi".chars {
    for offset in [0, 50] { _ = fs.read("catch/{name}", offset, 50) }
  }

  expect with_copies(fs) == "abci"
  fs.pass_time(1m)
  load_each(edit fs, "id")
  expect with_copies(fs) == "bcdi"
  load_each(edit fs, "e")
  expect with_copies(fs) == "bcei"
}

test "a read that touches more blocks than there are slots makes no copies" {
  var fs = with_files(small_office(), [("catch/a", 100), ("boats/b", 401)])
  for time in [30s, 1h] {
    _ = fs.load("catch/a")
    fs.pass_time(time)
  }

  _ = fs.load("boats/b")
  expect copied(fs, "catch/a") == 100 and copied(fs, "boats/b") == 0
  _ = fs.read("boats/b", 0, 400)
  expect copied(fs, "boats/b") == 400 and fs.report().slots_in_use == 4
}

test "a read from a copy doesn't keep a disk spinning" {
  (slots, spin) = each((4, 40s), (0, 70s))
  var fs = with_files(Hardware { ..small_office(), slots }, [("catch/a", 100), ("boats/b", 401)])
  before = fs.report().devices[1].activity.time_awake
  for time in [30s, 1h] {
    _ = fs.load("catch/a")
    fs.pass_time(time)
  }

  expect fs.report().devices[1].activity.time_awake - before == spin
}

test "making a copy doesn't keep a disk spinning" {
  var fs = with_files(small_office(), [("catch/a", 50), ("catch/b", 1)])
  before = fs.report().devices[1].activity.time_awake
  _ = fs.load("catch/b")
  fs.resize("catch/a", 100)
  fs.pass_time(30s)
  expect_read(edit fs, "catch/a", 99, [0], [1])
  expect fs.report().devices[1].activity.time_awake - before == 40s
  expect_read(edit fs, "catch/a", 0, contents(50), [])
}

test "a power cut while a copied file is saved leaves all of the old bytes or all of the new" {
  var office = with_files(small_office(), [("catch/a", 150)])
  expect_read(edit office, "catch/a", 0, contents(150), [1])
  damage = each<Damage>(:lose_all, :keep_all, :tear(1), :tear(2))
  other = "n".repeat(180).bytes
  var trials = cut_at_each_step(office, damage, (edit fs) => fs.save("catch/a", other))
  for edit trial in trials {
    expect trial.fs.report().slots_in_use == 0
    found = trial.fs.load("catch/a")
    expect found == other or (found == contents(150) and not trial.has_returned)
  }

  office.save("catch/a", other)
  office.send_home()
  office.pass_time(1h)
  expect_read(edit office, "catch/a", 0, other, [])
}

test "a read from a copy can lose power, and a restart drops copies and calls off a cut" {
  var fs = atoll.open()
  fs.save("catch/a", contents(10))
  fs.send_home()
  _ = fs.load("catch/a")
  fs.pass_time(1h)
  fs.cut_power_after(0)
  expect copied(fs, "catch/a") == 10
  expect fs.load("catch/a") fails PowerLost {}
  fs.restart()
  fs.cut_power_after(0)
  fs.restart()
  expect copied(fs, "catch/a") == 0
  expect fs.load("catch/a") == contents(10) and awake_disks(fs) == [1]
}

test "files that are read from copies are still grouped, and keep their copies as they move" {
  var fs = with_files(four_disks(), [("catch/a", 2000), ("boats/b", 1000)])
  before = fs.report()
  for _ in 0..3 {
    for path in ["catch/a", "boats/b"] { _ = fs.load(path) }
    fs.pass_time(1h)
  }

  expect fs.report().spin_ups - before.spin_ups == 2
  expect fs.regroup() == [["/boats/b", "/catch/a"]]
  fs.send_home()
  fs.pass_time(1h)
  for (path, size) in [("catch/a", 2000), ("boats/b", 1000)] {
    expect fs.info(path).home == 1
    expect_read(edit fs, path, 0, contents(size), [])
  }

  flash = fs.report().devices[0]
  expect flash.room == 50_331_648 and flash.parked_bytes == 0
}

test "copies count in the always-on device's bytes and energy, and not in its room" {
  var fs = with_files(small_office(), [("catch/a", 150)])
  before = fs.report().devices[0]
  _ = fs.load("catch/a")
  _ = fs.read("catch/a", 90, 20)
  after = fs.report().devices[0]
  expect after.activity.bytes_written == before.activity.bytes_written + 150
  expect after.activity.bytes_read == before.activity.bytes_read + 20
  expect after.joules > before.joules and after.room == before.room and after.parked_bytes == 0
}

test "the limit on one read applies to copies, and a refused read doesn't make a favorite" {
  hardware = Hardware { ..small_office(), slots: 2 }
  files: List<(Str, Size)> = [("catch/a", 100), ("catch/b", 1), ("catch/c", 1)]
  var fs = with_files(hardware, files, Policy { max_read_bytes: 99 })
  for (path, _) in files[..2] { expect_read(edit fs, path, 0, [1], [1]) }
  before = fs.report()
  expect fs.load("catch/a") fails :read_too_large
  expect fs.report() == before and with_copies(fs) == "ab"
  load_each(edit fs, "c")
  expect with_copies(fs) == "bc"
}

test "a new file never gets an old one's copies" {
  var fs = with_files(small_office(), [("catch/a", 100)])
  _ = fs.load("catch/a")
  fs.remove("catch/a")
  if each(false, true) { fs.restart() }
  fs.write("catch/a", 99, "n")
  expect copied(fs, "catch/a") == 0 and fs.read("catch/a", 98, 2) == [0, 'n']
}

test "a block that's all holes gets no copy, and a read of it or of nothing isn't counted" {
  var fs = with_files(small_office(), [("catch/a", 10)])
  fs.resize("catch/a", 300)
  for _ in 0..2 { _ = fs.load("catch/a") }
  expect fs.read("catch/a", 5, 0) == [] and fs.read("catch/a", 300, 9) == []
  expect copied(fs, "catch/a") == 100 and fs.report().reads_from_copies == 0
}

test "the smallest and the largest settings work, and a copy's holes take no memory" {
  (block_bytes, slots) = (each(1, 1 << 40, 1 << 56), each(1, 1 << 56))
  var fs = with_files(Hardware { ..four_disks(), block_bytes, slots }, [("catch/a", 1)])
  last = (1 << 56) - 1
  fs.write("catch/a", last, "y")
  fs.send_home()
  _ = fs.read("catch/a", last, 9)
  fs.write("catch/a", last, "z")
  fs.send_home()
  fs.pass_time(1h)
  expect_read(edit fs, "catch/a", last, "z", [])
  expect copied(fs, "catch/a") == block_bytes
}
