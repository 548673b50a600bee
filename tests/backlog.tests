// Many parked bytes wait for a home that can't take them. If each step of time planned a batch of
// them all, these tests would run past their time limits.
import sleepfs { FileSystem, Hardware, Policy }
import ./atoll { fill_catalog }

const count = 10_000

// Disk 1 is full of "chart" and "old", whose bytes take turns. With no copies, reads keep it awake.
fn full_disk(parking_bytes: Int) -> FileSystem {
  hardware = Hardware { disk_bytes: [2 * count, 1 << 20], parking_bytes, slots: 0 }
  var fs = FileSystem.new(hardware, Policy { batch_bytes: 1000 })
  fs.save("chart", "x")
  fs.send_home()
  for at in 1..2 * count {
    fs.write(if at % 2 == 0 { "chart" } else { "old" }, at, "x")
  }

  fs.restart()
  fs
}

fn park(edit fs: FileSystem, path: Str, size: Size) {
  fs.save(path, "x".repeat(size))
  fs.set_home(path, 1)
}

test "a file that the catalog has no room to split doesn't make time slow" {
  var fs = full_disk(1 << 20)
  park(edit fs, "survey", count)
  fs.remove("old")
  fill_catalog(edit fs)
  for second in 1..=100_000 {
    fs.pass_time(1s)

    // The upkeep finds it a home that can take it in one piece.
    if second == 24 * 60 * 60 - 1 { expect fs.report().parked_bytes == count }
  }

  expect fs.report().parked_bytes == 0 and fs.info("survey").home == 2
}

// Parks bytes for disk 1 in small files, on the always-on device or on disk 2.
fn with_backlog(files: Size) -> FileSystem {
  var fs = full_disk(each(1 << 20, 3 * files, 0))
  for number in 0..files { park(edit fs, "{number}", 2) }
  fs.restart()
  fs
}

fn read_and_wait(edit fs: FileSystem, paths: [Text]) {
  for path in paths { _ = fs.read(path, 0, 1) }
  fs.pass_time(1s)
}

test "many small files that can't go home don't make time slow, whichever disks spin" {
  var fs = with_backlog(count)
  fs.remove("old")
  fill_catalog(edit fs)
  paths: List<Text> = each([], ["chart"], ["chart", "0"])
  for _ in 0..20_000 { read_and_wait(edit fs, paths) }
  expect fs.report().parked_bytes == 2 * count
}

test "a backlog that goes home a byte at a time doesn't make time slow" {
  var fs = with_backlog(5 * count)
  for size in reverse 0..2 * count by 2 {
    fs.resize("old", size)
    read_and_wait(edit fs, ["chart", "{count / 2}"])
  }

  expect fs.report().parked_bytes == 9 * count
}

test "a batch that was put off goes in ten minutes, or at once if it's sent for" {
  var fs = full_disk(1 << 20)
  park(edit fs, "survey", count)
  fs.remove("old")
  long_name = "n".repeat(2 << 20)
  fs.make_folder(long_name)
  fill_catalog(edit fs)
  fs.pass_time(1m)
  fs.remove(long_name)
  fs.pass_time(8m)
  expect fs.report().parked_bytes == count
  if each(true, false) {
    fs.send_home()
  } else {
    for time in [1m, 0s] { fs.pass_time(time) }
  }

  expect fs.report().parked_bytes == 0
}

test "a file is split among gaps if the catalog has just the room for its pieces" {
  var fs = full_disk(each(0, count))
  park(edit fs, "survey", count)
  fs.remove("old")

  // This frees a line of 34 bytes for each piece but the first. A folder takes 44 and its name.
  long_name = "n".repeat(34 * (count - 1) - 44)
  fs.make_folder(long_name)
  fill_catalog(edit fs)
  fs.remove(long_name)
  expect fs.send_home() == 0
}

// Each overwrite is parked, and frees the room at home that it then goes to.
test "a backlog on a sleeping disk doesn't slow the batches that pass it by" {
  var fs = full_disk(100)
  for number in 0..5 * count { park(edit fs, "{number}", 2) }
  fs.pass_time(1h)
  for at in 0..2 * count {
    fs.write(if at % 2 == 0 { "chart" } else { "old" }, at, "y")
    read_and_wait(edit fs, ["chart"])
  }

  expect fs.report().parked_bytes == 10 * count and not fs.report().devices[2].is_awake
}

// Disk 1 has room for a batch, and for the small files, but for none of the large ones.
test "outgrown files don't make time slow, and the others still go home in a batch" {
  (small_count, large_count) = each((count, 1), (1, count / 10))
  hardware = Hardware { disk_bytes: [3 * count, 1 << 30], parking_bytes: 0, slots: 0 }
  var fs = FileSystem.new(hardware, Policy { batch_bytes: 2 * count })
  fs.set_home("", 2)
  for number in 0..large_count { park(edit fs, "large{number}", 3 * count + 1 + number) }
  for number in 0..small_count { park(edit fs, "{number}", 1) }
  for _ in 0..80_000 {
    fs.append("log", "x")
    fs.pass_time(1s)
  }

  expect fs.report().devices[1].activity.spin_ups == 0
  park(edit fs, "batch", 2 * count - small_count)
  fs.pass_time(0s)
  expect fs.report().devices[1].room == count
}
