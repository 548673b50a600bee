// The terms that the claims about the volume are written in.
part of volume

// What a file holds at an offset: the byte that's on the device where the catalog says that it is,
// or else 0.
pub spec fn Volume.byte(self, id: Id, offset: Int) -> u8 {
  opaque
  if @catalog.spot(id, offset) is some(spot) { @byte_at(spot) } else { 0 }
}

pub spec fn Volume.byte_at(self, spot: Spot) -> u8 { @rack.byte(spot.device, spot.address) }

// Whether every file has the same size and the same bytes in both.
pub spec fn Volume.has_files_of(self, other: Volume) -> Bool {
  every id: Id {
    @catalog.size_of(id) == other.catalog.size_of(id)
      and every offset: Int { @byte(id, offset) == other.byte(id, offset) }
  }
}

// Whether an extent holds its part of some bytes, which are for a file's range from `offset` on.
pub spec fn Volume.holds(self, extent: Extent, offset: Int, bytes: [u8]) -> Bool {
  offset <= extent.start
    and extent.end <= offset + bytes.size
    and every at in extent.start..extent.end { @byte_at(extent.spot(at)) == bytes[at - offset] }
}

// Whether an extent holds a copy of the bytes that a file has in its range.
pub spec fn Volume.holds_copy(self, id: Id, extent: Extent) -> Bool {
  every at in extent.start..extent.end { @byte_at(extent.spot(at)) == @byte(id, at) }
}

// What a change leaves at an offset that it displaces.
pub spec fn Volume.byte_after(self, change: Change, offset: Int) -> u8 {
  if change is :place(_, extent) { @byte_at(extent.spot(offset)) } else { 0 }
}

// Whether the files are what some changes make of an earlier volume's.
pub spec fn Volume.follows(self, was: Volume, changes: [Change]) -> Bool {
  opaque
  (every id: Id {
    @catalog.size_of(id) == size_after_all(changes, id, was.catalog.size_of(id))
  })
    and every id: Id {
      every offset: Int {
        if changes.any(change => change.displaces(id, offset)) {
          any change in changes {
            change.displaces(id, offset) and @byte(id, offset) == was.byte_after(change, offset)
          }
        } else {
          @byte(id, offset) == was.byte(id, offset)
        }
      }
    }
}

// Whether a file now has `bytes` at `offset` and is `size` long, and nothing else has changed.
pub spec fn Volume.has_written(
  self,
  was: Volume,
  file: Id,
  offset: Int,
  bytes: [u8],
  size: Int,
) -> Bool {
  opaque
  every id: Id {
    @catalog.size_of(id) == (if id == file { size } else { was.catalog.size_of(id) })
      and every at: Int {
        @byte(id, at)
          == if id == file and offset <= at < offset + bytes.size {
            bytes[at - offset]
          } else if id == file and at >= size {
            0
          } else {
            was.byte(id, at)
          }
      }
  }
}

// Whether a spot is on a device, and outside the journal.
pub spec fn Volume.can_store(self, spot: Spot) -> Bool { is_storage(@rack, @journal_size, spot) }

spec fn is_storage(rack: Rack, journal_size: JournalSize, spot: Spot) -> Bool {
  first = if spot.device == always_on { journal_size } else { 0 }
  spot.device < rack.device_count() and first <= spot.address < rack.capacity(spot.device)
}

pub spec fn Volume.is_free(self, spot: Spot) -> Bool { is_free_in(@free, spot) }

spec fn is_free_in(free: [FreeSpace], spot: Spot) -> Bool {
  spot.device < free.size and free[spot.device].is_free(spot.address)
}

// Whether a spot has been allocated, and is yet to be committed or released.
pub spec fn Volume.is_set_aside(self, spot: Spot) -> Bool {
  opaque
  @can_store(spot) and not @is_free(spot) and not @catalog.uses(spot)
}

// Whether all the space that no file uses is free.
pub spec fn Volume.is_settled(self) -> Bool {
  every spot: Spot { not @is_set_aside(spot) }
}

pub spec fn Volume.is_awake(self, device: u8) -> Bool {
  device < @rack.device_count() and @rack.is_awake(device)
}

// Whether a device is awake or asleep as it was, and its idle time hasn't begun afresh.
pub spec fn Volume.leaves_alone(self, was: Volume, device: u8) -> Bool {
  @is_awake(device) == was.is_awake(device) and @idle.get(device) == was.idle.get(device)
}

// Whether the files and their places are as they were, and all the space that they don't use is
// free.
pub spec fn Volume.is_only_read_since(self, was: Volume) -> Bool {
  @is_ready() and @has_files_of(was) and identical(@catalog, was.catalog)
}

// Whether the devices have at most been read, which has woken none and kept none awake.
pub spec fn Volume.has_only_looked_since(self, was: Volume) -> Bool {
  identical(self, Volume { ..was, rack: @rack })
    and @rack.has_power() == was.rack.has_power()
    and @has_devices_of(was)
    and @rack.has_bytes_of(was.rack)
    and @has_files_of(was)
    and every spot: Spot { @is_set_aside(spot) == was.is_set_aside(spot) }
}

// Whether each device has the same storage in both, and is awake in both or in neither.
pub spec fn Volume.has_devices_of(self, other: Volume) -> Bool {
  @journal_size == other.journal_size
    and @rack.has_sizes_of(other.rack)
    and every device: u8 { @is_awake(device) == other.is_awake(device) }
}

// Whether a file is just these bytes.
pub spec fn Volume.has_contents(self, id: Id, bytes: [u8]) -> Bool {
  @catalog.size_of(id) == bytes.size and every at, byte in bytes { @byte(id, at) == byte }
}

// How each of the file system's calls finds the volume, unless the power is off.
pub spec fn Volume.is_ready(self) -> Bool { @rack.has_power() and @is_settled() }

// Whether no device has been used, and the catalog is the same.
pub spec fn Volume.is_untouched_since(self, was: Volume) -> Bool {
  identical(@rack, was.rack) and identical(@catalog, was.catalog)
}

// What a step that only moves bytes leaves: the same files if it finishes, and otherwise no power.
pub spec fn Volume.is_rearranged(self, was: Volume, has_finished: Bool) -> Bool {
  if has_finished {
    @is_ready() and @has_files_of(was) and @catalog.keeps_names_of(was.catalog)
  } else {
    not @rack.has_power()
  }
}

// How many of a device's bytes could hold a file's, and don't.
pub spec fn Volume.unused_bytes(self, device: u8) -> Int {
  opaque
  range_list(0, address_limit).count(
    address => @can_store(Spot { device, address }) and not @catalog.uses(Spot { device, address })
  )
}

// The bytes that no file uses, on all the devices that are awake.
pub spec fn Volume.awake_room(self) -> Int {
  range_list(0, @rack.device_count())
    .sum(at => if @rack.is_awake(u8(at)) { @unused_bytes(u8(at)) } else { 0 })
}

// Whether some extents have all the space that's set aside, each a part of its own.
pub spec fn Volume.is_planned(self, extents: [Extent]) -> Bool {
  @rack.has_power() and every spot: Spot { occupants(extents, spot) == Int(@is_set_aside(spot)) }
}
