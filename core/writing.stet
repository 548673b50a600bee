// Stores the bytes of a write.
//
// A write is planned in full before any device is touched, so one that's refused wakes no disk.
import ./catalog { Catalog }
import ./changes { Change, Id, size_after_all, size_after_places }
import ./copies as copying { Copies }
import ./extents { Extent, Spot, covers_just, occupants }
import ./lookup
import ./placement { Availability }
import ./problems { Problem }
import ./rack { PowerLost, Rack }
import ./volume as volumes { Volume }

pub type Position = at(Size) | at_end | over_all

pub fn Position.offset(self, file_size: Size) -> Size {
  match self {
    :at(given) => given
    :at_end => file_size
    :over_all => 0
  }
}

pub spec fn Position.size_after(self, file_size: Size, count: Int) -> Int {
  if self is :over_all { return count }
  if count == 0 { file_size } else { max(file_size, @offset(file_size) + count) }
}

// The file that a write is for. If it's new, `changes` has the one that creates it.
pub data Destination { id: Id, home: u8, size: Size, changes: List<Change> }

// Whether a path leads to the file, or to the unused name that it's about to be given.
pub spec fn Destination.is_at(self, catalog: Catalog, path: Str) -> Bool {
  match @changes {
    [] => lookup.find(catalog, path) == @id
    [:add(id, _, link, _)] => id == @id and lookup.is_vacancy(catalog, path, link)
    else => false
  }
}

// After a write, its path leads to its file, and the others lead where they did.
pub proof fn paths_follow(was: Catalog, now: Catalog, path: Str, file: Destination) {
  require file.is_at(was, path) and now.follows_names(was, file.changes)
  claim now.keeps_names_of(was) and lookup.keeps_paths(was, now)
  claim lookup.find(now, path) == file.id

  if file.changes is [:add(_, _, link, _)] { lookup.vacancy_is_filled(was, now, path, link) }
  lookup.paths_are_kept(was, now)
}

// Whether some changes give the file the extents of a write of `size` bytes, and do nothing else.
spec fn Destination.is_written_by(
  self,
  changes: [Change],
  extents: [Extent],
  position: Position,
  size: Size,
) -> Bool {
  offset = position.offset(@size)
  (every spot: Spot {
    changes.count(change => change.fills(spot)) == occupants(extents, spot)
  })
    and @changes.is_prefix_of(changes)
    and (every at in @changes.size..changes.size { changes[at].leaves_names() })
    and size_after_all(changes, @id, @size) == position.size_after(@size, size)
    and (every other: Id {
      every was: Int { other == @id or size_after_all(changes, other, was) == was }
    })
    and (every at in offset..offset + size {
      any change in changes { change.displaces(@id, at) }
    })
    and every change in changes {
      match change {
        :add(_, _, _, _) => true
        :resize(id, end) => id == @id and end == size and position is :over_all
        :place(id, extent) => id == @id and extents.has(extent)
        else => false
      }
    }
}

// The changes that give the file the extents of a write, which is of `size` bytes.
pub fn Destination.changes_for(
  self,
  extents: [Extent],
  position: Position,
  size: Size,
) -> List<Change> {
  spec offset = position.offset(@size)

  proved require covers_just(extents, offset, offset + size)
  proved require @changes.is_empty() or @changes is [:add(_, _, _, _)]
  claim @is_written_by(result, extents, position, size)

  var changes = @changes + extents.map(extent => Change.place(@id, extent))

  prove every id: Id {
    every was: Int {
      size_after_all(changes, id, was)
        == if id == @id and size > 0 { max(was, offset + size) } else { was }
    }
  } by {
    size_after_places(@changes, @id, extents, id, was)
  }

  if position is :over_all { changes.push(:resize(@id, size)) }
  changes
}

// Stores a write or an append, and keeps the file's copies up to date. Returns how many of the
// bytes went straight home.
pub fn write(
  edit volume: Volume,
  edit copies: Copies,
  file: Destination,
  position: Position,
  bytes: [u8],
) -> Size fails Problem | PowerLost {
  spec size = position.size_after(file.size, bytes.size)

  proved require volume.is_ready() and copies.agrees_with(volume) and position is not :over_all
  proved require file.size == volume.catalog.size_of(file.id)
    and (file.changes.is_empty() or file.changes is [:add(_, _, _, _)])
  claim if succeeds {
    volume.is_ready()
      and copies.agrees_with(volume)
      and volume.has_written(old volume, file.id, position.offset(file.size), bytes, size)
      and volume.catalog.follows_names(old volume.catalog, file.changes)
  }

  claim if fails and volume.rack.has_power() {
    volume.is_only_read_since(old volume) and identical(copies, old copies)
  }

  claim before Rack.spin_up(_, _) { (old volume).awake_room() < bytes.size }
  claim if fails Problem { Rack.spin_up never called }

  offset = position.offset(file.size)
  devices = volume.availability()
  prove placement.awake_room(devices) == volume.awake_room()
  plan = plan_write(edit volume, devices, file, position, bytes.size)
  carry_out(edit volume, plan, file, position, bytes)
  copies.write(edit volume, file.id, offset, bytes)
  proof copying.follow_a_write(
    old copies,
    old copies,
    copies,
    old volume,
    volume,
    file.id,
    offset,
    bytes,
    size,
  )
  plan.shares[file.home]
}

// A write that can no longer be refused. Its extents are set aside until it's carried out, or
// they're released.
pub data Plan { shares: List<Size>, extents: List<Extent>, changes: List<Change> }

pub spec fn Plan.is_for(self, file: Destination, position: Position, size: Size) -> Bool {
  offset = position.offset(file.size)
  offset + size <= 1 << 56
    and covers_just(@extents, offset, offset + size)
    and file.is_written_by(@changes, @extents, position, size)
}

pub fn plan_write(
  edit volume: Volume,
  devices: [Availability],
  file: Destination,
  position: Position,
  size: Size,
) -> Plan fails Problem {
  proved require volume.is_ready()
    and (file.changes.is_empty() or file.changes is [:add(_, _, _, _)])
  claim if succeeds {
    volume.is_planned(result.extents) and result.is_for(file, position, size)
  } else {
    volume.is_ready()
  }

  claim volume.is_untouched_since(old volume) and volume.has_files_of(old volume)
  claim volume.has_devices_of(old volume)
  claim if succeeds and placement.awake_room(devices) >= size {
    every at, share in result.shares { at < devices.size and (devices[at].is_awake or share == 0) }
  }

  offset = position.offset(file.size)
  if Size.of(offset + size) is none { fail Problem.too_large }
  shares = placement.share_out(devices, file.home, size) else fail Problem.full
  extents = volume.allocate_shares(shares, offset)
  changes = file.changes_for(extents, position, size)
  if not volume.can_commit(changes) {
    volume.release(extents)
    fail Problem.catalog_full
  }

  Plan { shares, extents, changes }
}

// Wakes the devices that have a share, writes the bytes there and commits them.
pub fn carry_out(
  edit volume: Volume,
  plan: Plan,
  file: Destination,
  position: Position,
  bytes: [u8],
) fails PowerLost {
  proved require volume.is_planned(plan.extents) and plan.is_for(file, position, bytes.size)
  proved require file.size == volume.catalog.size_of(file.id)
  claim if succeeds {
    volume.is_ready()
      and volume.has_written(
        old volume,
        file.id,
        position.offset(file.size),
        bytes,
        position.size_after(file.size, bytes.size),
      )
  } else {
    not volume.rack.has_power()
  }

  claim if succeeds {
    volume.catalog.follows_names(old volume.catalog, plan.changes)
  }

  claim before Rack.spin_up(_, disk) {
    (plan.shares.get(disk) else 0) > 0 and not (old volume).is_awake(disk)
  }

  Plan { shares, extents, changes } = plan
  offset = position.offset(file.size)
  for device, share in shares {
    invariant volume.is_planned(extents)
      and volume.has_files_of(old volume)
      and identical(volume.catalog, old volume.catalog)
    invariant every disk: u8 { volume.is_awake(disk) or not (old volume).is_awake(disk) }

    if share > 0 { volume.wake(u8(device)) }
  }

  volume.write_all(extents, offset, bytes)
  spec written = volume
  volume.commit(changes)
  proof volumes.commit_writes(
    written,
    volume,
    changes,
    file.id,
    offset,
    bytes,
    position.size_after(file.size, bytes.size),
  )
}
