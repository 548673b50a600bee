// Files that would be left parked are given new homes.
import sleepfs { Capacity, Damage, FileSystem, Hardware, PowerLost }
import ./atoll

const log_bytes = "a".repeat(900) + "b".repeat(300)

// The log has 1,000 of its bytes on disk 1, and 200 on the always-on device.
fn with_long_log(disk_bytes: List<Capacity>) -> FileSystem {
  var fs = FileSystem.new(Hardware { disk_bytes })
  fs.make_folder("catch")
  fs.save("catch/log", log_bytes[..900])
  fs.send_home()
  fs.append("catch/log", log_bytes[900..])
  fs
}

fn rooms(fs: FileSystem) -> List<Int> { fs.report().devices[1..].map(disk => disk.room) }

fn awake(fs: FileSystem) -> List<Bool> { fs.report().devices[1..].map(disk => disk.is_awake) }

fn homes(fs: FileSystem, paths: [Str]) -> List<u8> { paths.map(path => fs.info(path).home) }

test "a log that outgrows its disk goes to the one with the most room" {
  var fs = with_long_log([1000, 5000, 3000])
  if each(true, false) { expect fs.send_home() == 0 } else { fs.pass_time(24h) }
  expect fs.report().parked_bytes == 0 and homes(fs, ["catch/log", "catch"]) == [2, 1]
  expect rooms(fs) == [1000, 3800, 3000]
  fs.pass_time(1h)
  expect fs.load("catch/log") == log_bytes.bytes and awake(fs) == [false, true, false]
}

test "a power cut at any step of that move loses nothing" (damage: Damage) {
  var steps = 0, is_cut = true
  while is_cut {
    var fs = with_long_log([1000, 5000, 3000])
    fs.cut_power_after(steps, damage)
    is_cut = false
    fs.send_home() catch PowerLost(_) { is_cut = true }
    fs.restart()
    expect fs.load("catch/log") == log_bytes.bytes
    expect fs.send_home() == 0 and fs.load("catch/log") == log_bytes.bytes
    steps += 1
  }
}

test "a log that no disk has room for stays as it is, and wakes none" {
  var fs = with_long_log([1000, 1100, 1100])
  expect fs.send_home() == 200
  for _ in 0..7 { fs.pass_time(24h) }
  expect homes(fs, ["catch/log"]) == [1]
  expect fs.report().parked_bytes == 200 and fs.report().spin_ups == 1
}

// Each file is given as its name, the disk that it's at home on and its size. The disks are asleep.
fn with_files(disk_bytes: List<Capacity>, files: [(Str, Int, Size)]) -> FileSystem {
  var fs = FileSystem.new(Hardware { disk_bytes })
  for (path, disk, size) in files {
    fs.save(path, "")
    fs.set_home(path, disk)
    fs.append(path, path.repeat(size))
    fs.send_home()
    fs.pass_time(1h)
  }

  fs
}

test "a file that lies whole on one disk stays there, and nothing is copied" {
  var fs = with_files([1000, 1000, 5000], [("a", 1, 1000), ("b", 2, 1000)])
  before = fs.report()
  fs.set_home("a", 2)
  fs.set_home("b", 1)
  expect fs.send_home() == 0 and homes(fs, ["a", "b"]) == [1, 2]
  expect fs.report().spin_ups == before.spin_ups
}

test "a growing log costs a month few spin-ups" {
  var fs = atoll.open(Hardware { disk_bytes: [1_000_000] + atoll.four_disks().disk_bytes[1..] })
  files = atoll.folders[1..].map(folder => "{folder}/file")
  for path in files { fs.save(path, "f".repeat(1000)) }
  fs.save("catch/log", "l".repeat(999_000))
  fs.send_home()
  fs.pass_time(1h)
  for _ in 0..30 {
    for path in files {
      _ = fs.load(path)
      fs.append("catch/log", "l".repeat(500))
      fs.pass_time(1h)
    }

    for _ in 0..4 {
      _ = fs.load("catch/log")
      fs.pass_time(1h)
    }

    fs.pass_time(17h)
  }

  expect fs.report().parked_bytes == 0 and fs.report().spin_ups <= 300
}
