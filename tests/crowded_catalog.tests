// Draws calls while the catalog is kept nearly full, and checks what that holds back.
import random
import sleepfs { Capacity, FileSystem, Hardware, Policy, Problem }
import ./audits { catalog_room, check_sent_home, range_bytes }

const paths: List<Text> = ["a", "b", "c", "d"]

// The files are as large as the disks' free runs, so some of their pieces can't be joined, and
// which those are keeps changing. A folder's name takes up whatever room the catalog gains.
test "a crowded catalog holds back no join or batch that it has room for" (seed: Int) {
  var rng = random.new(seed)
  disk_bytes: List<Capacity> = List.filled_by(1 + rng.below(3), _ => 40 + rng.below(100))
  hardware = Hardware { disk_bytes, catalog_bytes: 4000, parking_bytes: rng.below(20) }
  var fs = FileSystem.new(hardware, Policy { upkeep_interval: 10m }), name = "f"
  fs.make_folder(name)
  for _ in 0..300 {
    path = paths[rng.below(4)]
    bytes = List.filled(1 + rng.below(30), u8(1))
    match rng.below(10) {
      0..=2 => fs.append(path, bytes)
      3 => fs.write(path, rng.below(60), bytes)
      4 => fs.resize(path, rng.below(60))
      5 => fs.pass_time(rng.below(600) * 1s)
      6 => fs.set_home(path, 1 + rng.below(disk_bytes.size))
      else => {
        size = max(1, name.size + catalog_room(fs) - rng.below(3) * rng.below(100))
        other = "f".repeat(size)
        fs.rename(name, other)
        name = other
      }
    } catch Problem(_) {}

    var sent = copy fs
    sent.send_home()
    check_sent_home(fs, sent)
    fs.pass_time(0s)
    if catalog_room(fs) < range_bytes {
      var compacted = copy fs
      compacted.compact()
      expect catalog_room(compacted) == catalog_room(fs)
    }
  }
}
