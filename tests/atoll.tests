// The office's real hardware, and the steps that the tests share to set an office up.
import sleepfs { FileSystem, Hardware, Policy }

pub fn four_disks() -> Hardware { Hardware { disk_bytes: List.filled(4, 500_000_000_000) } }

// The folders belong on disks 1 to 4, in this order.
pub const folders: List<Text> = ["catch", "boats", "permits", "lagoon"]

pub fn open(hardware: Hardware = four_disks(), policy: Policy = Policy {}) -> FileSystem {
  var fs = FileSystem.new(hardware, policy)
  for folder in folders { fs.make_folder(folder) }
  fs
}

// Has one disk, and a catalog with room for about 40 extents.
pub fn small_catalog(parking_bytes: Int) -> FileSystem {
  FileSystem.new(Hardware { disk_bytes: [10_000], catalog_bytes: 4000, parking_bytes })
}

// No two bytes of a file of up to 250 are alike, and none is zero.
pub fn contents(size: Size) -> List<u8> { List.filled_by(size, at => u8(1 + at % 250)) }

// Each file is given as its path and its size. They're all at home, and the disks are asleep.
pub fn with_files(
  hardware: Hardware,
  files: [(Str, Size)],
  policy: Policy = Policy {},
) -> FileSystem {
  var fs = open(hardware, policy)
  for (path, size) in files { fs.save(path, contents(size)) }
  fs.send_home()
  fs.pass_time(1h)
  fs
}

pub fn load_all(edit fs: FileSystem, paths: [Text]) {
  for path in paths { _ = fs.load(path) }
}

// Three times, lets an hour pass and loads the files in order, so that they belong together.
pub fn use_together(edit fs: FileSystem, paths: [Text]) {
  for _ in 0..3 {
    fs.pass_time(1h)
    load_all(edit fs, paths)
  }
}

// Returns 20 bytes, which differ for each number.
pub fn reading(number: Int) -> Text { "{number.zero_pad(19)}\n" }

// Lengthens a folder's name until the catalog has no byte to spare.
pub fn fill_catalog(edit fs: FileSystem) {
  var name = "f"
  fs.make_folder(name)
  for bit in reverse 0..23 {
    longer = name + "f".repeat(1 << bit)
    fs.rename(name, longer) catch _ { continue }
    name = longer
  }
}
