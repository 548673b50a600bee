// Joins the devices, the catalog and the journal, and makes each change to them in a safe order.
//
// Bytes that the catalog points to are never overwritten. New ones go to free space and are synced,
// then the journal says where they are, and only then is the space of the old ones released.
//
// It also holds the habits, which are saved with the catalog, and each disk's idle time, which its
// reads and writes begin afresh. Where bytes belong is for its callers to choose.
part terms/volume, proofs/volume

import ./catalog { Catalog }
import ./changes { Change, Id, size_after_all }
import ./extents { Extent, Spot, any_occupies, covers_just, occupants }
import ./free_space { FreeSpace, Run, address_limit }
import ./habits { Access, Habits }
import ./journal { Journal, JournalSize }
import ./placement { Availability }
import ./rack { Damage, Rack, always_on }

// A comparison reads this much of an extent at a time, so that it can stop soon after a difference.
const comparison_bytes = 64 << 10

// When a device's idle time began, on the rack's clock, and how many bytes have been written to it
// as their home since then.
type Idle { since: Duration, bytes_written: Int = 0 }

pub type Volume {
  pub readonly rack: Rack,
  pub readonly catalog: Catalog,
  pub readonly habits: Habits = Habits.new(),
  pub readonly commits: Int = 0,
  journal: Journal,
  journal_size: JournalSize,
  idle: List<Idle>,       // By device.
  free: List<FreeSpace>,  // By device.
}
  claim @free.size == @rack.device_count() and @journal.limit() <= @journal_size
  // No byte of a file can be written over for another file's sake, or for the journal's.
  claim @catalog.shares_no_spot()
  claim every spot: Spot {
    if @catalog.uses(spot) { @can_store(spot) and not @is_free(spot) }
  }
  claim every spot: Spot {
    if @is_free(spot) { @can_store(spot) }
  }
  // No other method sets space aside or gives it back.
  claim every pub method except [
    allocate,
    allocate_shares,
    allocate_run,
    release,
    commit,
    restart,
  ] {
    every spot: Spot { @is_set_aside(spot) == (old self).is_set_aside(spot) }
  }
  // A method fails only if the power does.
  claim every pub method except [restart] {
    @rack.has_power() == (succeeds and (old @rack).has_power())
  }
  // Only a commit or a restart changes what a file holds.
  claim every pub method except [commit, restart] {
    identical(@catalog, old @catalog) and if succeeds { @has_files_of(old self) }
  }

pub fn Volume.format(take rack: Rack, journal_size: JournalSize) -> Volume {
  claim if succeeds { result.is_settled() }

  catalog = Catalog.new(rack.device_count())
  journal = Journal.create(edit rack, journal_size, catalog)
  free = unused_space(rack, journal_size, catalog)
  idle = List.filled(rack.device_count(), Idle { since: rack.now })
  Volume { rack, catalog, journal, journal_size, idle, free }
}

pub fn Volume.cut_power_after(edit self, steps: Size, damage: Damage) {
  @rack.cut_power_after(steps, damage)
}

// Cycles the power, and replaces all that was in memory with what the always-on device has.
pub fn Volume.restart(edit self) {
  claim if succeeds { @is_settled() }

  @rack.cycle_power()
  (@journal, @catalog, @habits) = Journal.recover(edit @rack, @journal_size)
  @free = unused_space(@rack, @journal_size, @catalog)
}

// Free space isn't saved, so a change that was cut short can't leak any.
fn unused_space(rack: Rack, journal_size: JournalSize, catalog: Catalog) -> List<FreeSpace> {
  claim result.size == rack.device_count()
  claim every spot: Spot {
    is_free_in(result, spot) == (is_storage(rack, journal_size, spot) and not catalog.uses(spot))
  }

  // Otherwise it panics.
  claim catalog.shares_no_spot()
  claim every spot: Spot {
    if catalog.uses(spot) { is_storage(rack, journal_size, spot) }
  }

  var used = used_runs(catalog, rack.device_count())
  spec runs = used
  used[always_on].push(Run { address: 0, size: journal_size })
  spec all = used
  var free = List<FreeSpace>()
  for device in 0..used.size {
    invariant free.size == device and used.size == all.size
    invariant every later in device..used.size { used[later] == all[later] }
    invariant every spot: Spot {
      if spot.device < device {
        is_free_in(free, spot)
            == (is_storage(rack, journal_size, spot) and run_count(runs, spot) == 0)
          and run_count(runs, spot) <= Int(is_storage(rack, journal_size, spot))
      }
    }

    free.push(FreeSpace.around(0, rack.capacity(u8(device)), used[device].take()))
  }

  proof catalog.occupants_are_bytes()
  free
}

// Returns the runs that the files use on each device.
fn used_runs(catalog: Catalog, device_count: Size) -> List<List<Run>> {
  claim result.size == device_count and every runs in result {
    every run in runs { run.size > 0 }
  }

  claim every spot: Spot { run_count(result, spot) == catalog.occupants(spot) }

  var used = List.filled(device_count, List<Run>())
  for _, node in catalog.nodes {
    extents = node.extents.all()
    spec earlier = used
    for at, extent in extents {
      invariant used.size == device_count and every runs in used {
        every run in runs { run.size > 0 }
      }

      invariant every spot: Spot {
        run_count(used, spot) == run_count(earlier, spot) + occupants(extents[..at], spot)
      }

      used[extent.device].push(run_of(extent))
    }
  }

  used
}

fn run_of(extent: Extent) -> Run { Run { address: extent.address, size: extent.size() } }

pub fn Volume.room(self, device: u8) -> Size {
  require device < @free.size
  claim if @is_settled() { result == @unused_bytes(device) } by { room_is_unused(self, device) }

  @free[device].room
}

pub fn Volume.longest_run(self, device: u8) -> Size { @free[device].longest_run() }

pub fn Volume.availability(self) -> List<Availability> {
  claim result.size == @rack.device_count()
  claim every at, device in result {
    device.is_awake == @rack.is_awake(u8(at)) and device.room == @room(u8(at))
  }

  List.filled_by(@rack.device_count(), at => {
    Availability { is_awake: @rack.is_awake(u8(at)), room: @room(u8(at)) }
  })
}

// Sets space aside on a device for a range of a file, and appends it to `extents`. It has to be
// passed on to `commit` or to `release`.
pub fn Volume.allocate(edit self, device: u8, start: Size, end: Size, edit extents: List<Extent>) {
  claim (old extents).is_prefix_of(extents)
  claim every at in old extents.size..extents.size {
    start <= extents[at].start and extents[at].end <= end and extents[at].device == device
  }

  claim every offset in start..end {
    any extent in extents { extent.has(offset) }
  }

  claim every spot: Spot {
    Int(@is_set_aside(spot)) - occupants(extents, spot)
      == Int((old self).is_set_aside(spot)) - occupants(old extents, spot)
  }

  var at = start
  while at < end {
    extent = @allocate_first(device, at, end)
    extents.push(extent)
    at = extent.end
  }
}

// Sets space aside for a range that begins at `offset`, with each device taking its share in turn.
pub fn Volume.allocate_shares(edit self, shares: [Size], offset: Size) -> List<Extent> {
  proved require @is_ready()
  claim @is_planned(result) and covers_just(result, offset, offset + shares.sum())
  claim identical(@rack, old @rack)

  var extents = List<Extent>(), start = offset
  for device, share in shares {
    invariant start == offset + shares[..device].sum() and start >= offset

    @allocate(u8(device), start, start + share, edit extents)
    start += share
  }

  extents
}

// Sets aside one free run, for as much of a range as it can take.
fn Volume.allocate_first(edit self, device: u8, start: Size, end: Size) -> Extent {
  claim result.device == device and result.start == start
  claim result.end == min(end, start + (old self).longest_run(device))
  claim every spot: Spot {
    Int(@is_set_aside(spot)) == Int((old self).is_set_aside(spot)) + Int(result.occupies(spot))
  }

  run = @free[device].allocate_up_to(end - start)
  Extent { start, end: start + run.size, device, address: run.address }
}

// Sets space aside for a range that fits in one of the device's free runs.
pub fn Volume.allocate_run(edit self, device: u8, start: Size, end: Size) -> Extent {
  require end - start <= @longest_run(device)
  claim result.device == device and result.start == start and result.end == end
  claim every spot: Spot {
    Int(@is_set_aside(spot)) == Int((old self).is_set_aside(spot)) + Int(result.occupies(spot))
  }

  @allocate_first(device, start, end)
}

pub fn Volume.release(edit self, extents: [Extent]) {
  // So a byte that a file uses is never released.
  proved require every spot: Spot {
    if any_occupies(extents, spot) { @is_set_aside(spot) }
  }

  claim every spot: Spot {
    @is_set_aside(spot) == ((old self).is_set_aside(spot) and not any_occupies(extents, spot))
  }

  for at, extent in extents {
    invariant every spot: Spot {
      @is_free(spot) == ((old self).is_free(spot) or any_occupies(extents[..at], spot))
    }

    @free[extent.device].release(run_of(extent))
  }
}

// How much the catalog may still grow.
pub fn Volume.catalog_room(self) -> Int { @journal.snapshot_limit() - @catalog.snapshot_size }

// Whether the journal will still be able to hold the catalog after these changes.
pub fn Volume.can_commit(self, changes: [Change]) -> Bool {
  @catalog.growth(changes) <= @catalog_room()
}

// Makes some changes that `can_commit` has allowed. After a power cut there are all of them or
// none.
pub fn Volume.commit(edit self, changes: [Change]) {
  // The changes take up just the space that was set aside, each a part of its own.
  proved require every spot: Spot {
    changes.count(change => change.fills(spot)) == Int(@is_set_aside(spot))
  }

  claim if succeeds { @is_settled() and @follows(old self, changes) }
  claim if succeeds { @catalog.follows_names(old @catalog, changes) }

  // The journal never points to bytes that a power cut could take away.
  claim before Journal.save(_, rack, _, _, _) { rack.is_synced() and rack.has_bytes_of(old @rack) }

  // It's given these changes, and the catalog that they make.
  claim before Journal.save(_, _, saved, catalog, _) {
    saved == changes and catalog.follows_all(old @catalog, changes)
  }

  // No space is released until the journal has stopped pointing to it, and that too is safe.
  claim before FreeSpace.release(_, _) { Journal.save returned _ }
  claim before Volume.release(volume, _) { volume.rack.is_synced() }
  claim if succeeds { Journal.save returned _ and @rack.is_synced() }

  @commits += 1
  @rack.sync()
  displaced = @catalog.apply_all(changes)
  @journal.save(edit @rack, changes, @catalog, @habits)
  @release(displaced)
  proof bytes_follow(old self, self, changes)
}

pub fn Volume.note_use(edit self, id: Id, access: Access, window: Duration) {
  @habits.note(id, access, @rack.now, window)
}

pub fn Volume.forget_uses(edit self, id: Id) { @habits.forget(id) }

pub fn Volume.note_change(edit self) { @habits.note_change() }

pub fn Volume.note_upkeep(edit self) { @habits.note_upkeep() }

pub fn Volume.note_moving_upkeep(edit self) {
  claim Rack.spin_up never called

  @habits.note_moving_upkeep(@rack.now)
}

// Makes safe the uses that a power cut at `time` mustn't lose.
pub fn Volume.remember_uses(edit self, time: Duration) {
  claim Rack.spin_up never called
  claim @commits == old @commits and @catalog_room() == (old self).catalog_room()
  claim identical(@habits.rest, old @habits.rest)

  @journal.remember(edit @rack, @catalog, edit @habits, time)
}

// Appends a range of a file to `out`, with zeros for its holes. The devices that hold its bytes are
// woken, and their idle times begin afresh.
pub fn Volume.read_range(edit self, id: Id, start: Size, end: Size, edit out: List<u8>) {
  require start <= end

  spec first = old out.size

  claim if succeeds {
    out.size == first + end - start
      and (old out).is_prefix_of(out)
      and every at in first..out.size { out[at] == (old self).byte(id, start + at - first) }
  }

  claim before Rack.spin_up(_, disk) {
    any at in start..end { (old @catalog).is_on(disk, id, at) }
  }

  claim if succeeds {
    every device: u8 {
      @leaves_alone(old self, device) or any at in start..end { @catalog.is_on(device, id, at) }
    }
  }

  size_before = out.size
  extents = @catalog.node(id).extents.within(start, end)
  for done, extent in extents {
    invariant @has_files_of(old self) and identical(@catalog, old @catalog)
    invariant start + out.size - first == if done == 0 { start } else { extents[done - 1].end }
    invariant (old out).is_prefix_of(out)
    invariant every device: u8 {
      @leaves_alone(old self, device) or any at in start..end { @catalog.is_on(device, id, at) }
    }

    invariant every at in first..out.size { out[at] == (old self).byte(id, start + at - first) }

    prove every at in start + out.size - first..extent.start { @catalog.spot(id, at) is none }
    prove every at in extent.start..extent.end { @catalog.spot(id, at) == extent.spot(at) }
    prove @catalog.spot(id, extent.start) == extent.spot(extent.start)
    out.grow_to(size_before + extent.start - start, 0)
    @read(extent, edit out)
    @keep_awake(extent.device)
  }

  prove every at in start + out.size - first..end { @catalog.spot(id, at) is none }
  out.grow_to(size_before + end - start, 0)
}

// Appends an extent's bytes to `out`, waking its device if need be.
pub fn Volume.read(edit self, extent: Extent, edit out: List<u8>) {
  claim if succeeds {
    out.size == old out.size + extent.size()
      and (old out).is_prefix_of(out)
      and every at in old out.size..out.size {
        out[at] == @byte_at(extent.spot(extent.start + at - old out.size))
      }
  }

  claim if succeeds { @rack.has_bytes_of(old @rack) }
  claim if succeeds {
    every device: u8 {
      @leaves_alone(old self, device)
        or (device == extent.device and not (old self).is_awake(device))
    }
  }

  @wake(extent.device)
  @rack.read(extent.device, extent.address, extent.size(), edit out)
}

// Whether an extent holds its part of a file's `bytes`. Its device has to be awake, and isn't kept
// so.
pub fn Volume.matches(edit self, extent: Extent, bytes: [u8]) -> Bool {
  require extent.end <= bytes.size
  claim if succeeds { result == (old self).holds(extent, 0, bytes) }
  claim if succeeds { @has_only_looked_since(old self) }

  var held = List<u8>(), start = extent.start
  while start < extent.end {
    invariant extent.start <= start <= extent.end and @has_only_looked_since(old self)
    invariant every at in extent.start..start { (old self).byte_at(extent.spot(at)) == bytes[at] }

    piece = extent.clip(start, min(start + comparison_bytes, extent.end))
    held.clear()
    @rack.read(piece.device, piece.address, piece.size(), edit held)
    if held != bytes[start..piece.end] { return false }
    start = piece.end
  }

  true
}

// Fills an extent that `allocate` gave. Its device has to be awake.
pub fn Volume.write(edit self, extent: Extent, bytes: [u8]) {
  require bytes.size == extent.size()

  // So no byte that's in use is ever written over.
  proved require every spot: Spot {
    if extent.occupies(spot) { @is_set_aside(spot) }
  }

  claim if succeeds {
    every spot: Spot {
      @byte_at(spot)
        == if extent.occupies(spot) {
          bytes[spot.address - extent.address]
        } else {
          (old self).byte_at(spot)
        }
    }
  }

  @rack.write(extent.device, extent.address, bytes)
}

// Fills extents with their parts of some bytes, which are for a file's range from `offset` on.
pub fn Volume.write_all(edit self, extents: [Extent], offset: Size, bytes: [u8]) {
  proved require @is_planned(extents) and covers_just(extents, offset, offset + bytes.size)
  claim if succeeds {
    every extent in extents { @holds(extent, offset, bytes) }
  }

  for extent in extents {
    @write(extent, bytes[extent.start - offset..extent.end - offset])
  }
}

pub fn Volume.count_slot_use(edit self, bytes_read: Size = 0, bytes_written: Size = 0) {
  claim if succeeds {
    every device: u8 { @leaves_alone(old self, device) }
  }

  @rack.count_slot_use(bytes_read, bytes_written)
}

pub fn Volume.wake(edit self, device: u8) {
  claim if succeeds { @rack.has_bytes_of(old @rack) }

  if @rack.is_awake(device) { return }
  @rack.spin_up(device)
  @keep_awake(device)
}

// Starts a device's idle time again.
pub fn Volume.keep_awake(edit self, device: u8) { @idle[device] = Idle { since: @rack.now } }

// Counts bytes that were written straight to their home. They keep it awake only if parking them
// would soon have woken it again, for a batch or for lack of room.
pub fn Volume.count_write(edit self, home: u8, size: Size, batch_bytes: Size) {
  spec count = (old @idle)[home].bytes_written + size
  spec could_park = count < batch_bytes and count <= (old self).room(always_on)

  claim @idle[home].since == if could_park { (old @idle)[home].since } else { @rack.now }
  claim @idle[home].bytes_written == if could_park { count } else { 0 }

  @idle[home].bytes_written += size
  written = @idle[home].bytes_written
  if written >= batch_bytes or written > @room(always_on) { @keep_awake(home) }
}

// Returns the disks that will have been idle for `timeout` by `end`, each with the time when it
// has.
pub fn Volume.bedtimes(self, end: Duration, timeout: Duration) -> List<(Duration, u8)> {
  var bedtimes = List<(Duration, u8)>()
  for disk in 1..@rack.device_count() {
    bedtime = @idle[disk].since + timeout
    if @rack.is_awake(u8(disk)) and bedtime <= end { bedtimes.push((bedtime, u8(disk))) }
  }

  bedtimes
}

// Moves the clock on, and stops each disk at the moment when it has been idle for `timeout`.
pub fn Volume.idle_until(edit self, end: Duration, timeout: Duration) {
  for (bedtime, disk) in @bedtimes(end, timeout).sorted() {
    @rack.pass_time(bedtime - @rack.now)
    @rack.spin_down(disk)
  }

  @rack.pass_time(end - @rack.now)
}
