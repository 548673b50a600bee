// Lemmas about the volume, and the terms that only its private functions use.
part of volume

// How many of the runs of a spot's device have it.
spec fn run_count(runs: [List<Run>], spot: Spot) -> Int {
  if spot.device < runs.size { runs[spot.device].count(run => run.has(spot.address)) } else { 0 }
}

// The files' bytes follow their places, if those that are in use have kept their contents.
proof fn bytes_follow(was: Volume, now: Volume, changes: [Change]) {
  require now.catalog.follows_all(was.catalog, changes)
  require every spot: Spot {
    if now.catalog.uses(spot) { now.byte_at(spot) == was.byte_at(spot) }
  }

  claim now.follows(was, changes)

  prove every id: Id {
    every offset: Int {
      now.byte(id, offset)
        == if now.catalog.spot(id, offset) is some(spot) { was.byte_at(spot) } else { 0 }
    }
  }
}

// Committing extents that hold some bytes writes those bytes. The other changes may only create the
// file or set its size.
pub proof fn commit_writes(
  was: Volume,
  now: Volume,
  changes: [Change],
  file: Id,
  offset: Size,
  bytes: [u8],
  size: Int,
) {
  require now.follows(was, changes) and offset + bytes.size <= 1 << 56
  require every id: Id {
    size_after_all(changes, id, was.catalog.size_of(id))
      == if id == file { size } else { was.catalog.size_of(id) }
  }

  require every at in offset..offset + bytes.size {
    any change in changes { change.displaces(file, at) }
  }

  require every change in changes {
    match change {
      :add(_, _, _, _) => true
      :resize(id, end) => id == file and end == size and offset + bytes.size <= size
      :place(id, extent) => id == file and was.holds(extent, offset, bytes)
      else => false
    }
  }

  claim now.has_written(was, file, offset, bytes, size)

  prove every at in offset..offset + bytes.size { now.byte(file, at) == bytes[at - offset] }
  prove every id: Id {
    every at: Int {
      (id == file and (offset <= at < offset + bytes.size or at >= size))
        or now.byte(id, at) == was.byte(id, at)
    }
  }
}
