// The office's real hardware, for the tests that need its real size.
import sleepfs { FileSystem, Hardware, Policy }

pub fn four_disks() -> Hardware { Hardware { disk_bytes: List.filled(4, 500_000_000_000) } }

// The folders belong on disks 1 to 4, in this order.
pub const folders: List<Text> = ["catch", "boats", "permits", "lagoon"]

pub fn open(hardware: Hardware = four_disks(), policy: Policy = Policy {}) -> FileSystem {
  var fs = FileSystem.new(hardware, policy)
  for folder in folders { fs.make_folder(folder) }
  fs
}

// Returns 20 bytes, which differ for each number.
pub fn reading(number: Int) -> Text { "{number.zero_pad(19)}\n" }

// Lengthens a folder's name until the catalog has no byte to spare.
pub fn fill_catalog(edit fs: FileSystem) {
  var name = "f"
  fs.make_folder(name)
  for bit in reverse 0..23 {
    longer = name + "f".repeat(1 << bit)
    fs.rename(name, longer) catch _ { continue }
    name = longer
  }
}
