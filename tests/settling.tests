// Files that are used together come to rest, in offices with many files and little room.
import sleepfs { Capacity, FileSystem, Hardware }
import ./atoll { folders }

const mb = 1_000_000

fn office(disk_bytes: Capacity) -> FileSystem {
  atoll.open(Hardware { disk_bytes: List.filled(4, disk_bytes) })
}

fn homes(fs: FileSystem, paths: [Text]) -> List<u8> { paths.map(path => fs.info(path).home) }

// Lets time pass, and returns how many of the files have a new home after it.
fn count_moves(edit fs: FileSystem, paths: [Text], time: Duration) -> Int {
  before = homes(fs, paths)
  fs.pass_time(time)
  var count = 0
  for at, home in homes(fs, paths) { count += Int(home != before[at]) }
  count
}

fn written_to_disks(fs: FileSystem) -> Int {
  fs.report().devices[1..].sum(disk => disk.activity.bytes_written)
}

test "files that are used together and have outgrown one disk settle" {
  var fs = office(100 * mb)
  paths = List.filled_by(1600, number => "{folders[number / 400]}/{number}")
  for path in paths { fs.save(path, List.filled(100_000, u8(1))) }
  fs.send_home()
  fs.pass_time(12h)
  written = written_to_disks(fs)
  for day in 1..=30 {
    for path in paths { fs.append(path, List.filled(100, u8(2))) }
    moved = count_moves(edit fs, paths, 24h)
    if day >= 8 { expect moved <= 16 }
  }

  expect written_to_disks(fs) - written < 500 * mb
}
