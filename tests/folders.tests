import random
import sleepfs { FileSystem, Hardware, PowerLost, Problem }
import ./atoll { contents }
import ./gauges { awake_disks, homes }

fn with_folders() -> FileSystem {
  var fs = FileSystem.new(Hardware { disk_bytes: [1000, 1000], catalog_bytes: 1000 })
  for path in ["permits", "catch", "catch/2027", "boats"] { fs.make_folder(path) }
  fs
}

fn names(fs: FileSystem, path: Str) -> List<Text> { fs.list(path).map(entry => entry.name) }

test "a folder is listed in order, however its path is spelled" {
  expect names(with_folders(), each("", "/", "//")) == ["boats", "catch", "permits"]
  expect names(with_folders(), each("catch", "/catch/")) == ["2027"]
}

test "top folders take the disks in turn, and the others share their parent's" {
  fs = with_folders()
  expect homes(fs, ["permits", "catch", "catch/2027", "boats"]) == [1, 2, 2, 1]
}

test "a file at the top doesn't take a folder's turn" {
  var fs = FileSystem.new(Hardware { disk_bytes: [1000, 1000] })
  for folder in ["catch", "boats"] {
    fs.make_folder(folder)
    fs.save("{folder}.txt", "what's in {folder}")
  }

  expect fs.info("catch").home == 1 and fs.info("boats").home == 2
}

test "top folders take the disks in turn, whatever else is made, removed or refused" (seed: Int) {
  var rng = random.new(seed), made = 0, newest = "none yet"
  disk_count = 1 + rng.below(4)
  var fs = FileSystem.new(Hardware { disk_bytes: List.filled(disk_count, 9), catalog_bytes: 1200 })
  for _ in 0..60 {
    name = "{rng.below(8)}"
    match rng.below(7) {
      0 | 1 => {
        fs.make_folder(name)
        expect fs.info(name).home == 1 + made % disk_count
        made += 1
        newest = name
      }
      2 => fs.save(name, "")
      3 => fs.make_folder("{name}/inner")
      4 => fs.remove("{name}/inner")
      5 => if name != newest { fs.remove(name) }
      else => fs.restart()
    } catch Problem(_) {}
  }
}

test "a folder's new home is for what's made in it later, and a file that's moved keeps its own" {
  var fs = atoll.open()
  fs.save("catch/a", contents(10))
  fs.set_home("catch", 3)
  fs.save("catch/b", contents(10))
  fs.make_folder("catch/2027")
  fs.rename("catch/a", "boats/a")
  expect homes(fs, ["boats/a", "catch/b", "catch/2027"]) == [1, 3, 3]
  fs.send_home()
  expect awake_disks(fs) == [1, 3] and fs.report().spin_ups == 2
}

test "after a restart, the turns go on from the home that the newest top folder has by then" {
  (has_restart, home) = each((false, 1), (true, 3))
  var fs = atoll.open()
  fs.set_home("lagoon", 2)
  if has_restart { fs.restart() }
  fs.make_folder("nets")
  expect fs.info("nets").home == home
}

test "a folder moves with all that's in it, and stays moved after a restart" {
  var fs = with_folders()
  fs.rename("catch", "boats/landed")
  fs.remove("permits")
  fs.restart()
  expect names(fs, "/") == ["boats"] and names(fs, "boats/landed") == ["2027"]
}

test "a change that makes no sense is refused" {
  var fs = with_folders()
  expect fs.make_folder(each("catch", "/")) fails :exists
  expect fs.make_folder("nets/old") fails :missing
  expect fs.make_folder(each("catch/..", "./a", "a\0")) fails :bad_path
  expect fs.remove("catch") fails :not_empty
  expect fs.remove("/") fails :is_root
  expect fs.rename("/", "top") fails :is_root
  expect fs.rename("catch", "boats") fails :exists
  expect fs.rename("catch", "catch/2027/all") fails :inside_itself
  expect fs.list("/") == with_folders().list("/")
}

test "a full catalog refuses a new name, until another is removed" {
  var fs = with_folders()
  long_name = "n".repeat(140)
  expect fs.make_folder(long_name) fails :catalog_full
  fs.remove("boats")
  fs.make_folder(long_name)
  fs.restart()
  expect names(fs, "/") == ["catch", long_name, "permits"]
}

test "nothing answers between a power cut and a restart" {
  var fs = with_folders()
  fs.cut_power_after(0)
  expect fs.remove("boats") fails PowerLost {}
  expect fs.list("/") fails PowerLost {}
  fs.restart()
  expect names(fs, "/") == ["boats", "catch", "permits"]
}

// In the third folder, this name has the checksum that makes the journal's record of it look like a
// whole frame of the third generation. One of the lengths makes that generation end just before it.
test "a restart doesn't mistake the name of a removed file for a change" {
  var fs = FileSystem.new(Hardware { disk_bytes: [1000] })
  for folder in ["a", "b", "c"] { fs.make_folder(folder) }
  fs.save("c/report-ohdofhibjn.txt", "")
  fs.remove("c/report-ohdofhibjn.txt")
  long_name = "a".repeat(each(2..60))
  fs.rename("a", long_name)
  for _ in 0..3 { fs.restart() }
  expect names(fs, "/") == [long_name, "b", "c"]
}
