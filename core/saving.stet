// Replaces all of a file's bytes, unless a comparison shows that it has them already.
import ./changes { Id }
import ./copies as copying { Copies }
import ./extents { Extent, Spot, any_occupies }
import ./placement
import ./problems { Problem }
import ./rack { PowerLost, Rack }
import ./volume as volumes { Volume }
import ./writing { Destination, Plan, plan_write }

pub type Outcome = skipped | stored(Size)  // The number is how many bytes went straight home.

pub fn save(edit volume: Volume, edit copies: Copies, file: Destination, bytes: [u8]) -> Outcome
    fails Problem | PowerLost {
  spec is_same = is_unchanged(old volume, file, bytes)
  spec is_skipped = succeeds and result is :skipped

  proved require volume.is_ready() and copies.agrees_with(volume)
  proved require file.size == volume.catalog.size_of(file.id)
    and (file.changes.is_empty() or file.changes is [:add(_, _, _, _)])
  claim if succeeds {
    volume.is_ready()
      and copies.agrees_with(volume)
      and volume.has_written(old volume, file.id, 0, bytes, bytes.size)
      and volume.catalog.follows_names(old volume.catalog, file.changes)
  }

  claim if fails and volume.rack.has_power() {
    volume.is_only_read_since(old volume) and identical(copies, old copies)
  }

  claim before Rack.spin_up(_, _) { (old volume).awake_room() < bytes.size }
  claim if fails Problem { Rack.spin_up never called }
  claim if is_skipped {
    is_same and volume.is_only_read_since(old volume) and identical(copies, old copies)
  }

  claim if is_skipped { Rack.write never called and Copies.write never called }
  claim if is_same and (old copies).is_in_reach(old volume, file.id) {
    not fails Problem
      and if succeeds {
        is_skipped and every disk: u8 { volume.leaves_alone(old volume, disk) }
      }
  }

  plan = match compare(edit volume, copies, file, bytes) {
    :same => return :skipped
    :planned(made) => made
    :unplanned => {
      proof volumes.awake_room_stays(old volume, volume)
      devices = volume.availability()
      prove placement.awake_room(devices) == volume.awake_room()
      plan_write(edit volume, devices, file, :over_all, bytes.size)
    }
  }

  writing.carry_out(edit volume, plan, file, :over_all, bytes)
  copies.cut(file.id, bytes.size)
  spec cut = copies
  copies.write(edit volume, file.id, 0, bytes)
  proof copying.follow_a_write(
    old copies,
    cut,
    copies,
    old volume,
    volume,
    file.id,
    0,
    bytes,
    bytes.size,
  )
  copies.extend(edit volume, file.id, file.size, bytes)
  :stored(plan.shares[file.home])
}

// Whether the file is there, with just these bytes and no hole.
pub spec fn is_unchanged(volume: Volume, file: Destination, bytes: [u8]) -> Bool {
  file.changes.is_empty()
    and volume.has_contents(file.id, bytes)
    and volume.catalog.stores(file.id, 0, bytes.size)
}

// A save that isn't known to be the same as its file has to be stored. It has a plan already if
// disks were woken to compare it, since it mustn't then be refused.
type Comparison = same | unplanned | planned(Plan)

fn compare(edit volume: Volume, copies: Copies, file: Destination, bytes: [u8]) -> Comparison
    fails PowerLost {
  spec is_same = is_unchanged(old volume, file, bytes)

  proved require volume.is_ready() and copies.agrees_with(volume)
  proved require file.size == volume.catalog.size_of(file.id)
  claim if succeeds {
    volume.has_files_of(old volume) and identical(volume.catalog, old volume.catalog)
  } else {
    not volume.rack.has_power()
  }

  claim if succeeds {
    match result {
      :same => volume.is_ready() and is_same
      :unplanned => volume.is_ready() and volume.has_devices_of(old volume)
      :planned(plan) => file.changes.is_empty()
        and volume.is_planned(plan.extents)
        and plan.is_for(file, :over_all, bytes.size)
        and (old volume).awake_room() < bytes.size
    }
  }

  claim if succeeds and is_same and copies.is_in_reach(old volume, file.id) {
    result is :same and every disk: u8 { volume.leaves_alone(old volume, disk) }
  }

  claim before Rack.spin_up(_, _) { (old volume).awake_room() < bytes.size }
  claim if succeeds and result is :unplanned { Rack.spin_up never called }
  claim Rack.write never called

  if not file.changes.is_empty() or file.size != bytes.size { return :unplanned }
  if volume.catalog.node(file.id).extents.has_hole(file.size) { return :unplanned }
  uncopied = copies.uncopied(volume.catalog, file.id)
  asleep = sleeping_disks(volume, uncopied)
  if asleep.is_empty() {
    return if matches(edit volume, copies, file.id, uncopied, bytes) { :same } else { :unplanned }
  }

  prove not copies.is_in_reach(volume, file.id) by {
    prove every extent in uncopied {
      volume.catalog.is_on(extent.device, file.id, extent.start)
        and not copies.has_byte(file.id, extent.start)
    }
  }

  // No disk wakes if there's room for the save without it, or if the save would then be refused.
  devices = volume.availability()
  prove placement.awake_room(devices) == volume.awake_room()
  woken = placement.with_woken(devices, asleep, bytes.size) else return :unplanned
  plan = plan_write(edit volume, woken, file, :over_all, bytes.size) catch Problem(_) {
    return :unplanned
  }

  for disk in asleep {
    invariant volume.is_planned(plan.extents)
      and volume.has_files_of(old volume)
      and identical(volume.catalog, old volume.catalog)

    volume.wake(disk)
  }

  if not matches(edit volume, copies, file.id, uncopied, bytes) { return :planned(plan) }
  spec compared = volume
  volume.release(plan.extents)
  prove every spot: Spot {
    compared.is_set_aside(spot) == any_occupies(plan.extents, spot)
  }

  :same
}

// Returns the sleeping disks that hold any of some extents, from the least room up.
fn sleeping_disks(volume: Volume, extents: [Extent]) -> List<u8> {
  claim result.is_empty() == every extent in extents { volume.is_awake(extent.device) }

  var disks = List<u8>()
  for extent in extents {
    if not volume.rack.is_awake(extent.device) { _ = disks.push_unique(extent.device) }
  }

  disks.sorted_by(disk => volume.room(disk))
}

// Compares some bytes with a file's copies, and then with the rest of it, which is on awake
// devices.
fn matches(edit volume: Volume, copies: Copies, id: Id, uncopied: [Extent], bytes: [u8]) -> Bool {
  proved require volume.rack.has_power() and copies.agrees_with(volume)
  proved require volume.catalog.size_of(id) == bytes.size
  proved require volume.catalog.stores(id, 0, bytes.size)
  proved require copies.are_uncopied(volume.catalog, id, bytes.size, uncopied)
  claim if succeeds { result == (old volume).has_contents(id, bytes) }
  claim if succeeds {
    volume.has_only_looked_since(old volume)
  } else {
    not volume.rack.has_power()
  }

  if not copies.matches(edit volume, id, bytes) { return false }
  for done, extent in uncopied {
    invariant volume.has_only_looked_since(old volume)
    invariant every earlier in uncopied[..done] { (old volume).holds(earlier, 0, bytes) }

    if not volume.matches(extent, bytes) { return false }
  }

  true
}
