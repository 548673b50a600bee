// Checks that several suites share. They recount the catalog, and try to move what's left parked.
import sleepfs { FileSystem, hardware_of, volume_of }
import ../core/catalog { Node, root }
import ../core/changes { Change, Id }
import ../core/extents { Extent }
import ./gauges { written_to_disks }

// What NOTES.md says that a file or a folder takes of the catalog beside its name, and a range.
pub const entry_bytes = 44
pub const range_bytes = 34

// Works out the catalog's room from what's in it, and not from its own counts. It may fill three
// quarters of each half of the journal, less a frame's header and the top folder.
pub fn catalog_room(fs: FileSystem) -> Int {
  var left = (hardware_of(fs).catalog_bytes / 2 - 20) * 3 / 4 - 10
  for id, node in volume_of(fs).catalog.nodes {
    if id == root { continue }
    left -= entry_bytes + node.link.name.size + range_bytes * node.extents.all().size
  }

  left
}

// What a disk holds of a file, and all that the file stores.
pub fn held_by(node: Node, disk: Int) -> Int {
  node.extents.all().filter(piece => piece.device == disk).sum(piece => piece.size())
}

pub fn stored_bytes(node: Node) -> Int { node.extents.all().sum(piece => piece.size()) }

pub fn room_for(fs: FileSystem, node: Node, disk: Int) -> Int {
  fs.report().devices[disk].room + held_by(node, disk)
}

// Returns the ranges of a file that aren't on a disk, with those that touch as one.
fn ranges_off(node: Node, disk: Int) -> List<(Size, Size)> {
  var ranges = List<(Size, Size)>()
  for piece in node.extents.all().filter(piece => piece.device != disk) {
    if ranges.last() is some((start, end)) and end == piece.start {
      ranges[ranges.size - 1] = (start, piece.end)
    } else {
      ranges.push((piece.start, piece.end))
    }
  }

  ranges
}

// Moves ranges of a file in a copy of the catalog, and sees what that takes.
fn move_need(fs: FileSystem, id: Id, ranges: [(Size, Size)], disk: u8) -> Int {
  var volume = copy volume_of(fs), catalog = copy volume_of(fs).catalog, targets = List<Extent>()
  for (start, end) in ranges { volume.allocate(disk, start, end, edit targets) }
  _ = catalog.apply_all(targets.map(target => Change.place(id, target)))
  catalog.snapshot_size - volume_of(fs).catalog.snapshot_size
}

// Each file that's still parked is tried on every disk that has room for it.
pub fn check_none_left_parked(fs: FileSystem, max_growth: Int) {
  for id, node in volume_of(fs).catalog.nodes {
    if node.parked_bytes == 0 { continue }
    for disk in 1..=hardware_of(fs).disk_bytes.size {
      if room_for(fs, node, disk) < stored_bytes(node) { continue }
      expect move_need(fs, id, ranges_off(node, disk), u8(disk)) > max_growth
    }
  }
}

pub fn homes_by_id(fs: FileSystem) -> Map<Id, u8> {
  Map.of_pairs(volume_of(fs).catalog.nodes.map((id, node) => (id, node.home)))
}

// All that went home is reported. Each range that's left is tried on copies, to see that it can't
// go.
pub fn check_sent_home(earlier: FileSystem, fs: FileSystem) {
  (before, after) = (earlier.report(), fs.report())
  sent = after.bytes_sent_home - before.bytes_sent_home
  if homes_by_id(fs) == homes_by_id(earlier) {
    expect sent == before.parked_bytes - after.parked_bytes
  }

  // All else that the disks were given is from an always-on device that was over half full.
  written = written_to_disks(earlier, fs)
  flash = before.devices[0]
  expect 0 <= written - sent <= if flash.parked_bytes > flash.room { flash.parked_bytes } else { 0 }
  expect (after.batches_sent_home > before.batches_sent_home) == (sent > 0)
  for id, node in volume_of(fs).catalog.nodes {
    room_at_home = volume_of(fs).room(node.home)
    if room_at_home == 0 { continue }
    for (start, end) in ranges_off(node, node.home) {
      part = (start, min(end, start + room_at_home))
      expect move_need(fs, id, [part], node.home) > catalog_room(fs)
    }
  }
}
