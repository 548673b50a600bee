import random
import sleepfs { FileSystem, Hardware, PowerLost, Problem }
import ../core/catalog { root }
import ../core/changes { Change, Id, Link }
import ../core/journal { header_for }
import ./atoll { contents }
import ./gauges { awake_disks, homes }

fn with_folders() -> FileSystem {
  var fs = FileSystem.new(Hardware { disk_bytes: [1000, 1000], catalog_bytes: 1000 })
  for path in ["permits", "catch", "catch/2027", "boats"] { fs.make_folder(path) }
  fs
}

fn names(fs: FileSystem, path: Str) -> List<Text> { fs.list(path).map(entry => entry.name) }

test "a folder is listed in order, however its path is spelled" {
  expect names(with_folders(), each("", "/", "//")) == ["boats", "catch", "permits"]
  expect names(with_folders(), each("catch", "/catch/")) == ["2027"]
}

test "top folders take the disks in turn, and the others share their parent's" {
  fs = with_folders()
  expect homes(fs, ["permits", "catch", "catch/2027", "boats"]) == [1, 2, 2, 1]
}

test "a file at the top doesn't take a folder's turn" {
  var fs = FileSystem.new(Hardware { disk_bytes: [1000, 1000] })
  for folder in ["catch", "boats"] {
    fs.make_folder(folder)
    fs.save("{folder}.txt", "what's in {folder}")
  }

  expect fs.info("catch").home == 1 and fs.info("boats").home == 2
}

test "top folders take the disks in turn, whatever else is made, removed or refused" (seed: Int) {
  var rng = random.new(seed), made = 0, newest = "none yet"
  disk_count = 1 + rng.below(4)
  var fs = FileSystem.new(Hardware { disk_bytes: List.filled(disk_count, 9), catalog_bytes: 1200 })
  for _ in 0..60 {
    name = "{rng.below(8)}"
    match rng.below(7) {
      0 | 1 => {
        fs.make_folder(name)
        expect fs.info(name).home == 1 + made % disk_count
        made += 1
        newest = name
      }
      2 => fs.save(name, "")
      3 => fs.make_folder("{name}/inner")
      4 => fs.remove("{name}/inner")
      5 => if name != newest { fs.remove(name) }
      else => fs.restart()
    } catch Problem(_) {}
  }
}

test "a folder's new home is for what's made in it later, and a file that's moved keeps its own" {
  var fs = atoll.open()
  fs.save("catch/a", contents(10))
  fs.set_home("catch", 3)
  fs.save("catch/b", contents(10))
  fs.make_folder("catch/2027")
  fs.rename("catch/a", "boats/a")
  expect homes(fs, ["boats/a", "catch/b", "catch/2027"]) == [1, 3, 3]
  fs.send_home()
  expect awake_disks(fs) == [1, 3] and fs.report().spin_ups == 2
}

test "after a restart, the turns go on from the home that the newest top folder has by then" {
  (has_restart, home) = each((false, 1), (true, 3))
  var fs = atoll.open()
  fs.set_home("lagoon", 2)
  if has_restart { fs.restart() }
  fs.make_folder("nets")
  expect fs.info("nets").home == home
}

test "a folder moves with all that's in it, and stays moved after a restart" {
  var fs = with_folders()
  fs.rename("catch", "boats/landed")
  fs.remove("permits")
  fs.restart()
  expect names(fs, "/") == ["boats"] and names(fs, "boats/landed") == ["2027"]
}

test "a change that makes no sense is refused" {
  var fs = with_folders()
  expect fs.make_folder(each("catch", "/")) fails :exists
  expect fs.make_folder("nets/old") fails :missing
  expect fs.make_folder(each("catch/..", "./a", "a\0")) fails :bad_path
  expect fs.remove("catch") fails :not_empty
  expect fs.remove("/") fails :is_root
  expect fs.rename("/", "top") fails :is_root
  expect fs.rename("catch", "boats") fails :exists
  expect fs.rename("catch", "catch/2027/all") fails :inside_itself
  expect fs.list("/") == with_folders().list("/")
}

test "a full catalog refuses a new name, until another is removed" {
  var fs = with_folders()
  long_name = "n".repeat(140)
  expect fs.make_folder(long_name) fails :catalog_full
  fs.remove("boats")
  fs.make_folder(long_name)
  fs.restart()
  expect names(fs, "/") == ["catch", long_name, "permits"]
}

test "nothing answers between a power cut and a restart" {
  var fs = with_folders()
  fs.cut_power_after(0)
  expect fs.remove("boats") fails PowerLost {}
  expect fs.list("/") fails PowerLost {}
  fs.restart()
  expect names(fs, "/") == ["boats", "catch", "permits"]
}

// Returns a name for a folder, and the ending of one for a file. If that ending is written over the
// start of the frame that made the folder, in the journal's first generation, the frame passes for
// one of the fifth. It's forged with the journal's own header, so a new layout can't leave it
// stale.
fn forged_names() -> (Text, Text) {
  for number in 0..100_000 {
    folder = "nets{number}"
    made = Change.add(Id(2), :folder, Link { folder: root, name: folder }, 1)
    (real, forged) = (header_for(1, made), header_for(5, made))
    var size = forged.size
    while forged[size - 1] == real[size - 1] { size -= 1 }
    ending = forged[..size].utf8() else continue
    if not (ending.has(0) or ending.has('/')) { return (folder, ending) }
  }

  panic("no name can be forged for this header")
}

// Each restart begins a generation, and the odd ones share a half of the journal. One length for
// the file puts its name's ending on that frame, and one for the last folder makes the fifth
// generation end just before it. Unless the journal blanks what follows, a restart then replays it.
test "a restart doesn't mistake the name of a removed file for a change" {
  (folder, ending) = forged_names()
  var first = FileSystem.new(Hardware { disk_bytes: [1000] })
  first.save("p".repeat(100), "")
  first.make_folder(folder)
  first.remove(folder)
  first.rename("p".repeat(100), "report")
  for _ in 0..2 { first.restart() }
  for file_length in 50..90 {
    for folder_length in 100..140 {
      var fs = copy first
      (file, last_folder) = ("r".repeat(file_length) + ending, "f".repeat(folder_length))
      fs.rename("report", file)
      fs.restart()
      fs.remove(file)
      fs.make_folder(last_folder)
      for _ in 0..2 { fs.restart() }
      expect names(fs, "/") == [last_folder]
    }
  }
}
