// Lemmas about the volume, and the terms that only its private functions use.
part of volume

// How many of the runs of a spot's device have it.
spec fn run_count(runs: [List<Run>], spot: Spot) -> Int {
  if spot.device < runs.size { runs[spot.device].count(run => run.has(spot.address)) } else { 0 }
}

// The files' bytes follow their places, if those that are in use have kept their contents.
proof fn bytes_follow(was: Volume, now: Volume, changes: [Change]) {
  require now.catalog.follows_all(was.catalog, changes)
  require every spot: Spot {
    if now.catalog.uses(spot) { now.byte_at(spot) == was.byte_at(spot) }
  }

  claim now.follows(was, changes)
}

// Committing extents that hold some bytes writes those bytes. The other changes may only create the
// file, set its size or remove it.
pub proof fn commit_writes(
  was: Volume,
  now: Volume,
  changes: [Change],
  file: Id,
  offset: Size,
  bytes: [u8],
  size: Int,
) {
  require now.follows(was, changes) and offset + bytes.size <= 1 << 56
  require every id: Id {
    size_after_all(changes, id, was.catalog.size_of(id))
      == if id == file { size } else { was.catalog.size_of(id) }
  }

  require every at in offset..offset + bytes.size {
    any change in changes { change.displaces(file, at) }
  }

  require every change in changes {
    match change {
      :add(_, _, _, _) => true
      :resize(id, end) => id == file and end == size and offset + bytes.size <= size
      :remove(id) => id == file and size == 0 and bytes.is_empty()
      :place(id, extent) => id == file and was.holds(extent, offset, bytes)
      else => false
    }
  }

  claim now.has_written(was, file, offset, bytes, size)

  prove every at in offset..offset + bytes.size { now.byte(file, at) == bytes[at - offset] }
  prove every id: Id {
    every at: Int {
      (id == file and (offset <= at < offset + bytes.size or at >= size))
        or now.byte(id, at) == was.byte(id, at)
    }
  }
}

// Committing extents that hold copies changes no file.
pub proof fn commit_moves(was: Volume, now: Volume, changes: [Change]) {
  require now.follows(was, changes)
  require every change in changes {
    change is :set_home(_, _)
      or (change is :place(id, extent)
        and was.holds_copy(id, extent)
        and extent.end <= was.catalog.size_of(id))
  }

  claim now.has_files_of(was)

  prove every id: Id { now.catalog.size_of(id) == was.catalog.size_of(id) } by {
    sizes_stay(was.catalog, changes, id)
  }
}

proof fn sizes_stay(catalog: Catalog, changes: [Change], id: Id) {
  require every change in changes {
    change.size_after(id, catalog.size_of(id)) == catalog.size_of(id)
  }

  decreases changes.size
  claim size_after_all(changes, id, catalog.size_of(id)) == catalog.size_of(id)

  if changes.size > 0 { sizes_stay(catalog, changes[..changes.size - 1], id) }
}

proof fn room_is_unused(volume: Volume, device: u8) {
  require device < volume.free.size and volume.is_settled()
  claim volume.free[device].room == volume.unused_bytes(device)

  volume.free[device].room_is_free_bytes()
  prove every address: Int {
    spec spot = Spot { device, address }
    volume.free[device].is_free(address)
      == (volume.can_store(spot) and not volume.catalog.uses(spot))
  } by {
    prove not volume.is_set_aside(Spot { device, address })
  }
}

pub proof fn awake_room_stays(was: Volume, now: Volume) {
  require identical(now.catalog, was.catalog) and now.has_devices_of(was)
  claim now.awake_room() == was.awake_room()

  prove every device: u8 { now.unused_bytes(device) == was.unused_bytes(device) } by {
    prove every address: Int {
      now.can_store(Spot { device, address }) == was.can_store(Spot { device, address })
    }
  }
}
