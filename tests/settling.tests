// Files that are used together come to rest, in offices with many files and little room.
import random { Rng }
import sleepfs { Capacity, FileSystem, Hardware, Problem }
import ./atoll { fill_catalog, folders, use_together }
import ./gauges { homes, written_to_disks }

const mb = 1_000_000

fn on_four_disks_of(disk_bytes: Capacity) -> FileSystem {
  atoll.open(Hardware { disk_bytes: List.filled(4, disk_bytes) })
}

// Lets time pass, and returns how many of the files have a new home after it.
fn count_moves(edit fs: FileSystem, paths: [Text], time: Duration) -> Int {
  before = homes(fs, paths)
  fs.pass_time(time)
  var count = 0
  for at, home in homes(fs, paths) { count += Int(home != before[at]) }
  count
}

test "files that are used together and have outgrown one disk settle" {
  var fs = on_four_disks_of(100 * mb)
  paths = List.filled_by(1600, number => "{folders[number / 400]}/{number}")
  for path in paths { fs.save(path, List.filled(100_000, u8(1))) }
  fs.send_home()
  fs.pass_time(12h)
  before = copy fs
  for day in 1..=30 {
    for path in paths { fs.append(path, List.filled(100, u8(2))) }
    moved = count_moves(edit fs, paths, 24h)
    if day >= 8 { expect moved <= 16 }
  }

  expect written_to_disks(before, fs) < 500 * mb
}

// Has 500 MB in 1,000 files, which three backups have just read.
fn after_backups(disk_bytes: Capacity) -> (FileSystem, List<Text>) {
  var fs = on_four_disks_of(disk_bytes)
  paths = List.filled_by(1000, number => "{folders[number % 4]}/{number}")
  for number, path in paths {
    fs.save(path, List.filled(100_000 * (1 + number % 9), u8(1)))
  }

  fs.send_home()
  use_together(edit fs, paths)
  (fs, paths)
}

test "on nearly full disks, files stop moving within four upkeeps, whatever a diary does" {
  set_time_limit(120s)
  var (fs, paths) = after_backups(each(131, 127, 126) * mb)
  has_diary = each(false, true)
  for day in 1..=130 {
    spin_ups = fs.report().spin_ups
    fs.pass_time(1h)
    if has_diary { fs.save("diary", "x".repeat(1 + day % 2)) }
    moved = count_moves(edit fs, paths, 23h)
    if day > 4 {
      expect moved == 0 and (has_diary or fs.report().spin_ups == spin_ups)
    }
  }
}

test "where there's room, one upkeep brings together all the files that a backup reads" {
  var (fs, paths) = after_backups(500_000 * mb)
  fs.pass_time(24h)
  expect Set.of(homes(fs, paths)).size == 1 and fs.report().parked_bytes == 0
  expect fs.regroup().map(group => group.size) == [1000]
}

// Its files are at home in drawn folders, and fill about `percent` of the four disks.
fn with_drawn_files(edit rng: Rng, percent: Int) -> (FileSystem, List<Text>) {
  sizes = List.filled_by(30 + rng.below(120), _ => 100 * (1 + rng.below(9)))
  (least, spread) = (sizes.sum() * 25 / percent + 1, rng.below(2) * rng.below(sizes.sum() / 20))
  disk_bytes: List<Capacity> = List.filled_by(4, _ => least + rng.below(1 + spread))
  var fs = atoll.open(Hardware { disk_bytes, catalog_bytes: 80_000, slots: 0 })
  var paths = List<Text>()
  for number, size in sizes {
    paths.push("{folders[rng.below(4)]}/{number}")
    fs.save(paths[number], List.filled(size, u8(1)))
  }

  fs.send_home()
  (fs, paths)
}

// A full disk has to give up a few files, and their group may follow to a disk with more room.
test "with steady habits, three weeks' upkeeps make under two moves for each file" (seed: Int) {
  var rng = random.new(seed), moved = 0
  var (fs, paths) = with_drawn_files(edit rng, 30 + rng.below(55))
  if rng.chance(0.5) { rng.shuffle(edit paths) }
  session_size = 10 + rng.below(200)
  for day in 1..=28 {
    for session in paths.chunks(session_size) {
      for path in session { fs.append(path, "x") }
      fs.pass_time(5m)
    }

    count = count_moves(edit fs, paths, 24h - fs.report().elapsed + (day - 1) * 24h)
    if day >= 8 { moved += count }
  }

  expect moved < 2 * paths.size
}

// In half of these offices the catalog is nearly full too, so that some moves can't be made.
test "once they're no longer used, files stop moving within four upkeeps" (seed: Int) {
  var rng = random.new(seed)
  var (fs, paths) = with_drawn_files(edit rng, 100 - rng.below(1 + rng.below(30)))
  (has_diary, has_restarts) = (rng.chance(0.5), rng.chance(0.3))
  fs.save("diary", "x")
  if rng.chance(0.5) {
    spare = "s".repeat(1 + rng.below(1000))
    fs.make_folder(spare)
    fill_catalog(edit fs)
    fs.remove(spare)
  }

  if rng.chance(0.5) { rng.shuffle(edit paths) }
  use_together(edit fs, paths)
  for day in 1..=20 {
    fs.pass_time(1h)
    if has_restarts { fs.restart() }
    if has_diary {
      fs.save("diary", "x".repeat(1 + day % 2)) catch Problem(_) {}
    }

    moved = count_moves(edit fs, paths, 23h)
    if day > 4 { expect moved == 0 }
  }
}

// Each disk but the last is full, so a small file can join its companion on the next disk only once
// that disk's own small file has left.
test "moves that each make room for another don't take an upkeep each" {
  var fs = FileSystem.new(Hardware { disk_bytes: List.filled(8, 30) }), paths = List<Text>()
  for disk in 1..=8 {
    fs.make_folder("{disk}")
    fs.save("{disk}/large", "l".repeat(20))
    if disk < 8 { fs.save("{disk}/small", "s".repeat(10)) }
    fs.pass_time(1h)
  }

  fs.send_home()
  for disk in 1..8 {
    paths.push("{disk}/small")
    use_together(edit fs, ["{disk}/small", "{disk + 1}/large"])
  }

  expect count_moves(edit fs, paths, 24h) == 7 and fs.report().parked_bytes == 0
}
