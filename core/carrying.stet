// Carries out the moves of a batch or a join, which each give some of a file's bytes a new place.
//
// All the moves are copied, synced once and journaled as one change.
import ./changes { Change, Id }
import ./extents { Extent, Spot }
import ./free_space { FreeSpace }
import ./journal { Journal }
import ./rack { Rack }
import ./volume as volumes { Volume }

// How many of the moves have a spot as their target.
pub spec fn claimants(moves: [(Id, Extent)], spot: Spot) -> Int {
  moves.count(move => move.1.occupies(spot))
}

// Whether the moves have all the space that's set aside, each a part of its own. None may cover a
// hole, which would then read as whatever that space last held.
pub spec fn is_planned(volume: Volume, moves: [(Id, Extent)]) -> Bool {
  volume.rack.has_power()
    and (every spot: Spot { claimants(moves, spot) == Int(volume.is_set_aside(spot)) })
    and every move in moves { volume.catalog.stores(move.0, move.1.start, move.1.end) }
}

// Whether a move's target is on a device that's awake, and so are all the bytes that it copies.
pub spec fn needs_no_wake(volume: Volume, id: Id, target: Extent) -> Bool {
  volume.is_awake(target.device) and every at in target.start..target.end {
    if volume.catalog.spot(id, at) is some(spot) { volume.is_awake(spot.device) }
  }
}

// What has been sent home so far.
pub data Tally { batches: Int = 0, bytes: Int = 0 }

// Copies each file's bytes to the space that's been set aside, and wakes the devices that it needs.
pub fn carry(edit volume: Volume, moves: [(Id, Extent)], edit tally: Tally) {
  proved require is_planned(volume, moves)
  claim volume.is_rearranged(old volume, succeeds)

  claim before Rack.spin_up(_, _) {
    any move in moves { not needs_no_wake(old volume, move.0, move.1) }
  }

  // The parked copies are released only once all the copying is over and has been journaled.
  claim before FreeSpace.release(_, _) { Journal.save returned _ }
  claim before Volume.write(_, _, _) { Volume.commit never called }
  claim before Volume.commit(_, _) { Rack.read never failed and Rack.write never failed }

  // The journal is given just the moves, once each one's target safely holds its file's own bytes.
  claim before Journal.save(_, rack, saved, _, _) {
    rack.is_synced()
      and saved == moves.map(move => Change.place(move.0, move.1))
      and every move in moves {
        every at in move.1.start..move.1.end {
          rack.byte(move.1.device, move.1.spot(at).address) == (old volume).byte(move.0, at)
        }
      }
  }

  homeward = moves.sum(move => homeward_bytes(volume, move.0, move.1))
  var buffer = List<u8>()
  for done, (id, target) in moves {
    invariant is_planned(volume, moves)
      and volume.has_files_of(old volume)
      and identical(volume.catalog, old volume.catalog)
    invariant every device: u8 {
      if (old volume).is_awake(device) { volume.is_awake(device) }
    }

    invariant every i in 0..done { volume.holds_copy(moves[i].0, moves[i].1) }
    invariant Rack.read never failed and Rack.write never failed

    prove every i in 0..done {
      every spot: Spot { not (moves[i].1.occupies(spot) and target.occupies(spot)) }
    }

    copy_to(edit volume, id, target, edit buffer)
  }

  changes = moves.map(move => Change.place(move.0, move.1))
  spec copied = volume
  prove every move in moves { move.1.end <= volume.catalog.size_of(move.0) } by {
    prove volume.catalog.spot(move.0, move.1.end - 1) is not none
  }

  volume.commit(changes)
  proof volumes.commit_moves(copied, volume, changes)
  if homeward > 0 {
    tally = Tally { batches: tally.batches + 1, bytes: tally.bytes + homeward }
  }
}

// How many parked bytes a move takes home.
fn homeward_bytes(volume: Volume, id: Id, target: Extent) -> Int {
  file = volume.catalog.node(id)
  if target.device != file.home { return 0 }
  sources = file.extents.within(target.start, target.end)
  sources.sum(source => if source.device == file.home { 0 } else { source.size() })
}

// Copies the bytes that a file has in the target's range, from wherever they are.
fn copy_to(edit volume: Volume, id: Id, target: Extent, edit buffer: List<u8>) {
  proved require volume.rack.has_power() and volume.catalog.stores(id, target.start, target.end)
  proved require every spot: Spot {
    if target.occupies(spot) { volume.is_set_aside(spot) }
  }

  claim volume.rack.has_power() == succeeds and identical(volume.catalog, old volume.catalog)
  claim every spot: Spot { volume.is_set_aside(spot) == (old volume).is_set_aside(spot) }
  claim if succeeds {
    volume.holds_copy(id, target) and volume.has_files_of(old volume)
  }

  claim if succeeds {
    every spot: Spot {
      target.occupies(spot) or volume.byte_at(spot) == (old volume).byte_at(spot)
    }
  }

  claim if succeeds {
    every device: u8 {
      if (old volume).is_awake(device) { volume.is_awake(device) }
    }
  }

  claim before Rack.spin_up(_, _) { not needs_no_wake(old volume, id, target) }
  claim if succeeds { Rack.read never failed and Rack.write never failed }

  volume.wake(target.device)
  sources = volume.catalog.node(id).extents.within(target.start, target.end)
  for done, source in sources {
    invariant volume.rack.has_power()
      and identical(volume.catalog, old volume.catalog)
      and volume.has_files_of(old volume)
    invariant every spot: Spot { volume.is_set_aside(spot) == (old volume).is_set_aside(spot) }
    invariant every spot: Spot {
      target.occupies(spot) or volume.byte_at(spot) == (old volume).byte_at(spot)
    }

    invariant every i in 0..done {
      every at in sources[i].start..sources[i].end {
        volume.byte_at(target.spot(at)) == (old volume).byte(id, at)
      }
    }

    invariant every device: u8 {
      if (old volume).is_awake(device) { volume.is_awake(device) }
    }

    prove volume.catalog.spot(id, source.start) == source.spot(source.start)
    buffer.clear()
    prove every at in source.start..source.end { volume.catalog.spot(id, at) == source.spot(at) }
    volume.read(source, edit buffer)
    prove every at in source.start..source.end {
      buffer[at - source.start] == (old volume).byte(id, at)
    }

    volume.write(target.clip(source.start, source.end), buffer)
  }

  prove every at in target.start..target.end {
    any source in sources { source.has(at) }
  }
}
