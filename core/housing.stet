// Forecasts the room on the disks, and chooses homes by it. It only reads the volume.
import ./changes { Id }
import ./volume { Volume }

// The room that a disk would have if every parked byte went home. It can be negative.
fn unclaimed_room(volume: Volume, disk: u8) -> Int {
  volume.rack.capacity(disk) - volume.catalog.bytes_homed(disk)
}

// The same for every device, less the bytes that may stay parked on it as their own home is full.
// A file that lies whole there isn't split for such a home, so all of it may.
pub fn rooms_after_batches(volume: Volume) -> List<Int> {
  var rooms = List.filled_by(volume.rack.device_count(), at => unclaimed_room(volume, u8(at)))
  var open_homes = List.filled_by(rooms.size - 1, at => u8(at + 1))
  while open_homes.find_where(home => rooms[home] < 0) is some(at) {
    full = open_homes.swap_remove(at)
    excess = volume.catalog.bytes_parked_for(full) - volume.room(full)
    for device, edit room in rooms {
      if device == full { continue }
      whole_bytes = volume.catalog.backlog(full, u8(device)).whole_bytes
      room -= min(excess + whole_bytes, volume.catalog.bytes_on(full, u8(device)))
    }
  }

  rooms
}

// Whether a file that lies whole on one disk may go home a part at a time, as when two nearly full
// disks trade their files. Unless there will be room for it all, the part would have to come back.
pub fn may_split(volume: Volume, home: u8) -> Bool {
  unclaimed_room(volume, home) >= 0 and rooms_after_batches(volume)[home] >= 0
}

// Whether a file of some size, which lies whole on another disk, has outgrown its home. It has if
// that couldn't hold it even with no bytes parked there.
fn has_outgrown(volume: Volume, home: u8, size: Size) -> Bool {
  size > volume.room(home) + volume.catalog.bytes_parked_on(home)
}

// Returns the disk that a file lies whole on, if it has outgrown its home.
pub fn next_home(volume: Volume, id: Id) -> u8? {
  file = volume.catalog.node(id)
  disk = try file.whole_on
  if has_outgrown(volume, file.home, file.stored_bytes) { disk } else { none }
}

// Returns every file that has outgrown its home, each with the disk that it lies on.
pub fn outgrown_files(volume: Volume) -> List<(Id, u8)> {
  var files = List<(Id, u8)>()
  for home in 1..volume.rack.device_count() {
    if volume.catalog.bytes_parked_for(u8(home)) == 0 { continue }
    for disk in 1..volume.rack.device_count() {
      backlog = volume.catalog.backlog(u8(home), u8(disk))
      ids = backlog.largest_whole(size => has_outgrown(volume, u8(home), size))
      files.extend(ids.map(id => (id, u8(disk))))
    }
  }

  files
}

// Returns `preferred` if that has room for the file, or else the disk with the most.
pub fn home_for_new_file(volume: Volume, preferred: u8, size: Size) -> u8 {
  if unclaimed_room(volume, preferred) >= max(size, 1) { return preferred }
  var best = preferred
  for disk in 1..volume.rack.device_count() {
    if unclaimed_room(volume, u8(disk)) > unclaimed_room(volume, best) { best = u8(disk) }
  }

  best
}

// Returns the disks that could be a parked file's home. Its own comes first, then one that it lies
// whole on, and then those with the most room.
pub fn disks_with_room(volume: Volume, id: Id) -> List<u8> {
  file = volume.catalog.node(id)
  var held = List.filled(volume.rack.device_count(), 0)
  for extent in file.extents.all() { held[extent.device] += extent.size() }
  stored = held.sum()
  rooms = List.filled_by(held.size, device => volume.room(u8(device)) + held[device])
  disks = List.filled_by(held.size - 1, at => u8(at + 1))
  disks
    .filter(disk => rooms[disk] >= stored)
    .sorted_by(disk => (disk != file.home, held[disk] < stored, -rooms[disk]))
}
