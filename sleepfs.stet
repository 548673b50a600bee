// A file system for simulated disks that sleep.
//
// Folders are kept on a small device that's always on, and file contents on the disks. Every change
// is safe from a power cut once its call returns.

pub module

import ./core/batches { Delays }
import ./core/catalog { Catalog, Node, root }
import ./core/changes { Change, Id, size_after_all, size_after_places }
import ./core/copies as copying { Copies }
import ./core/energy
import ./core/extents { Extent, Spot, any_occupies, covers_just, occupants }
import ./core/grouping
import ./core/joining { Joiner }
import ./core/journal
import ./core/lookup
import ./core/placement { Availability }
import ./core/problems
import ./core/rack as racks { Rack, always_on }
import ./core/rehoming
import ./core/volume as volumes { Volume }

pub type Problem = problems.Problem
pub type PowerLost = racks.PowerLost
pub type Damage = racks.Damage
pub type Cost = energy.Cost
pub type PowerDraw = energy.PowerDraw
pub type Activity = energy.Activity
pub type Kind = changes.Kind
pub type JournalSize = journal.JournalSize
pub type BlockSize = copying.BlockSize

// With this limit, the bytes of all the devices can be added up in a Size.
pub type Capacity = Int where 0 <= it <= 1 << 47

pub data Hardware {
  disk_bytes: List<Capacity>,  // The size of each disk. They're numbered from 1.
  catalog_bytes: JournalSize = 16 << 20,  // The always-on device's room for folders and ranges.
  parking_bytes: Capacity = 48 << 20,  // Its room for writes that come when every disk is asleep.
  disk_power: PowerDraw = energy.hard_disk,
  always_on_power: PowerDraw = energy.flash,

  // The always-on device also has slots, which each hold a copy of one block of a file that has
  // been read. With none, no copies are kept.
  block_bytes: BlockSize = 64 << 10,
  slots: Size = 1024,
} where 1 <= disk_bytes.size <= 255

pub data Policy {
  // A disk sleeps this long after it was last woken or read. Writes to it begin that time afresh
  // only when they add up to `batch_bytes`, or to more than the always-on device has room to park.
  // Holding another disk's writes never does. By default, a disk waits until it has used about as
  // much energy as a spin-up would.
  idle_timeout: Duration = 40s,

  // Disks are woken to send a batch home once it would have this many bytes.
  batch_bytes: Size = 16 << 20,

  // Files that are read or written within this time of each other are used together.
  together_within: Duration = 1m,

  // Whenever the clock passes a multiple of this, files are regrouped and parked bytes are sent
  // home, to a new one if their file has outgrown its own. With none, there's no such upkeep.
  upkeep_interval: Duration? = 24h,

  // The most that one `read` or `load` may return, holes included, since it's all held in memory.
  max_read_bytes: Size = 1 << 30,
} where idle_timeout >= 0s and (upkeep_interval else 1s) > 0s

// What's known about a file or a folder without waking a disk.
pub data Entry {
  name: Text,
  kind: Kind,
  size: Size,
  home: u8,
  parked_bytes: Size,
  copied_bytes: Size,  // The bytes of its blocks that have a copy, holes included.
}

pub data DeviceReport {
  is_awake: Bool,
  activity: Activity,
  joules: F64,
  room: Size,
  parked_bytes: Size,  // The bytes that it holds for other disks.
}

// The counts are from when the file system was made, and go on through a restart.
pub data Report {
  elapsed: Duration,
  spin_ups: Int,
  joules: F64,
  parked_bytes: Size,
  batches_sent_home: Int,
  bytes_sent_home: Int,
  slots_in_use: Size,
  reads_from_copies: Int,  // The reads that returned some bytes, which all had a copy.
  saves_skipped: Int,
  devices: List<DeviceReport>,  // The always-on device is first, so a disk's number is its index.
}

// While only time passes, no more upkeeps than this regroup files.
const quiet_limit = 4

pub type FileSystem {
  hardware: Hardware,
  policy: Policy,
  volume: Volume,
  copies: Copies,
  sent: batches.Tally = batches.Tally {},
  saves_skipped: Int = 0,
  delays: Delays = Delays.new(),
  joiner: Joiner = Joiner.new(),
  last_turn: u8 = 0,  // The home that the newest top folder was given, or 0 if there's been none.
  quiet_upkeeps: Size = 0,  // Those since the latest use, change or restart.
}
  // No space leaks, so a device's room is all of its storage that no file uses.
  claim if @volume.rack.has_power() { @volume.is_settled() }
  // No copy is out of date, or outlives its block, so none is the only place where a byte is kept.
  claim if @volume.rack.has_power() { @copies.agrees_with(@volume) }
  // A file's bytes and its size are changed only by the calls that are meant to, which each say
  // how.
  claim every pub method except [write, append, save, resize, remove, restart] {
    if succeeds { @volume.has_files_of(old @volume) }
  }
  // A call that's refused changes no file.
  claim every pub method except [restart] {
    if fails and @volume.rack.has_power() { @volume.has_files_of(old @volume) }
  }
  // Nor does it change a copy, or count as reading one.
  claim every pub method except [restart] {
    if fails and @volume.rack.has_power() { identical(@copies, old @copies) }
  }
  // Renaming, batches, joins, regrouping and new homes leave the copies as they are.
  claim every pub method except [read, load, write, append, save, resize, remove, restart] {
    identical(@copies, old @copies)
  }
  // Writes at an offset and appends are never skipped, and a restart keeps the count.
  claim every pub method except [save] { @saves_skipped == old @saves_skipped }
  // A path goes on leading to the same file.
  claim every pub method except [rename, remove, restart] {
    if @volume.rack.has_power() { lookup.keeps_paths(old @volume.catalog, @volume.catalog) }
  }

// The claims speak of a file by its id, which stays the same when it's renamed.
spec fn FileSystem.find(self, path: Str) -> Id? { lookup.find(@volume.catalog, path) }

spec fn FileSystem.size_of(self, id: Id) -> Int { @volume.catalog.size_of(id) }

spec fn FileSystem.byte(self, id: Id, offset: Int) -> u8 { @volume.byte(id, offset) }

// Whether a device holds any byte that has no copy, in a range of the file at a path.
spec fn FileSystem.has_uncopied_bytes_on(
  self,
  device: u8,
  path: Str,
  start: Int,
  end: Int,
) -> Bool {
  @find(path) is some(id) and @copies.needs(@volume.catalog, device, id, start, end)
}

// Whether the file at a path has just these bytes, and no hole.
spec fn FileSystem.has_saved(self, path: Str, bytes: [u8]) -> Bool {
  @find(path) is some(id)
    and @volume.has_contents(id, bytes)
    and @volume.catalog.stores(id, 0, bytes.size)
}

// The file that a write to a path changes or creates.
spec fn FileSystem.file_for(self, path: Str) -> Id { @find(path) else @volume.catalog.next_id }

// Makes an empty file system, whose disks are all asleep.
pub fn FileSystem.new(take hardware: Hardware, policy: Policy = Policy {}) -> FileSystem {
  var capacities: List<Size> = [hardware.catalog_bytes + hardware.parking_bytes]
  for size in hardware.disk_bytes { capacities.push(size) }
  volume = Volume.format(Rack.new(capacities), hardware.catalog_bytes) catch _ {
    panic("a new rack has power")
  }

  copies = Copies.new(hardware.block_bytes, hardware.slots)
  FileSystem { hardware, policy, volume, copies }
}

// Returns what's in a folder, in the order of the names' bytes.
pub fn FileSystem.list(self, path: Str) -> List<Entry> fails Problem | PowerLost {
  claim Rack.spin_up never called

  folder = @catalog().node(lookup.existing(@catalog(), path))
  if folder.kind != :folder { fail Problem.not_a_folder }
  folder.children.map((_, id) => @entry(id)).sorted_by(entry => entry.name[..])
}

pub fn FileSystem.info(self, path: Str) -> Entry fails Problem | PowerLost {
  claim Rack.spin_up never called

  @entry(lookup.existing(@catalog(), path))
}

fn FileSystem.entry(self, id: Id) -> Entry {
  node = @volume.catalog.node(id)
  Entry {
    name: node.link.name,
    kind: node.kind,
    size: node.size,
    home: node.home,
    parked_bytes: node.parked_bytes,
    copied_bytes: @copies.copied_bytes(id, node.size),
  }
}

// Makes a folder in one that exists. The folders at the top are given the disks in turn as their
// homes, and the others share their parent's.
pub fn FileSystem.make_folder(edit self, path: Str) fails Problem | PowerLost {
  claim Rack.spin_up never called

  link = lookup.vacant(@catalog(), path)
  home = if link.folder == root {
    u8(1 + Int(@last_turn) % @hardware.disk_bytes.size)
  } else {
    @catalog().node(link.folder).home
  }

  proof lookup.vacancy_is_filled(@volume.catalog, @volume.catalog, path, link)
  @change(:add(@volume.catalog.next_id, :folder, link, home))
  if link.folder == root { @last_turn = home }
}

// Renames or moves a file or a folder. It never replaces another.
pub fn FileSystem.rename(edit self, from: Str, to: Str) fails Problem | PowerLost {
  claim Rack.spin_up never called

  id = lookup.existing(@catalog(), from)
  if id == root { fail Problem.is_root }
  link = lookup.vacant(@catalog(), to)
  if lookup.is_inside(@catalog(), link.folder, id) { fail Problem.inside_itself }
  @change(:relink(id, link))
}

// Gives a file a new home disk, or sets the one that a folder's new files get. It wakes no disk,
// since the file's bytes count as parked where they are until a batch moves them.
pub fn FileSystem.set_home(edit self, path: Str, disk: Int) fails Problem | PowerLost {
  claim Rack.spin_up never called

  id = lookup.existing(@catalog(), path)
  if not 1 <= disk < @volume.rack.device_count() { fail Problem.no_such_disk }
  @change(:set_home(id, u8(disk)))
}

// Removes a file or an empty folder.
pub fn FileSystem.remove(edit self, path: Str) fails Problem | PowerLost {
  claim Rack.spin_up never called
  claim if succeeds {
    (old self).find(path) is some(file) and @volume.has_written(old @volume, file, 0, [], 0)
  }

  id = lookup.existing(@catalog(), path)
  if id == root { fail Problem.is_root }
  if not @catalog().node(id).children.is_empty() { fail Problem.not_empty }
  @change(:remove(id))
  proof volumes.commit_writes(old @volume, @volume, [:remove(id)], id, 0, [], 0)
  @volume.forget_uses(id)
}

// Returns a file's bytes from `offset` on, which are fewer than `size` if the file ends first, and
// is refused if they're more than `Policy.max_read_bytes`. It wakes only the disks that hold those
// that have no copy, and then copies the blocks that it touched, where that takes no more spin-ups.
pub fn FileSystem.read(edit self, path: Str, offset: Size, size: Size) -> List<u8>
    fails Problem | PowerLost {
  claim if succeeds {
    (old self).find(path) is some(id)
      and result.size == max(0, min(size, @size_of(id) - offset))
      and every at, byte in result { byte == @byte(id, offset + at) }
  }

  claim if succeeds { result.size <= @policy.max_read_bytes }
  claim if fails Problem.read_too_large {
    @find(path) is some(id) and min(size, @size_of(id) - offset) > @policy.max_read_bytes
  }

  // So a read that's refused wakes no disk, and isn't a use of the file.
  claim if fails Problem(_) { identical(self, old self) }
  claim before Rack.spin_up(_, disk) {
    (old self).has_uncopied_bytes_on(disk, path, offset, offset + size)
  }

  // So neither reading a copy nor making one keeps a disk spinning.
  claim if succeeds {
    every disk: u8 {
      @volume.leaves_alone(old @volume, disk)
        or (old self).has_uncopied_bytes_on(disk, path, offset, offset + size)
    }
  }

  id = lookup.existing_file(@catalog(), path)
  end = max(offset, min(offset + size, @volume.catalog.node(id).size))
  if end - offset > @policy.max_read_bytes { fail Problem.read_too_large }
  @quiet_upkeeps = 0
  @volume.note_use(id, :reading, @policy.together_within)
  @copies.read(edit @volume, id, offset, end)
}

// Returns all of a file, unless it's larger than `Policy.max_read_bytes`.
pub fn FileSystem.load(edit self, path: Str) -> List<u8> fails Problem | PowerLost {
  claim if succeeds {
    (old self).find(path) is some(id)
      and result.size == @size_of(id)
      and every at, byte in result { byte == @byte(id, at) }
  }

  claim if succeeds { result.size <= @policy.max_read_bytes }
  claim if fails Problem.read_too_large {
    @find(path) is some(id) and @size_of(id) > @policy.max_read_bytes
  }

  claim if fails Problem(_) { identical(self, old self) }
  claim before Rack.spin_up(_, disk) { (old self).has_uncopied_bytes_on(disk, path, 0, 1 << 56) }
  claim if succeeds {
    every disk: u8 {
      @volume.leaves_alone(old @volume, disk)
        or (old self).has_uncopied_bytes_on(disk, path, 0, 1 << 56)
    }
  }

  @read(path, 0, @info(path).size)
}

// Writes over a range of a file, which is created if it's missing. A gap that this leaves after the
// file's old end reads as zeros, and takes no room.
pub fn FileSystem.write(edit self, path: Str, offset: Size, bytes: [u8]) fails Problem | PowerLost {
  spec id = (old self).file_for(path)
  spec old_size = (old self).size_of(id)
  spec size = if bytes.is_empty() { old_size } else { max(old_size, offset + bytes.size) }

  claim if succeeds {
    @find(path) == id and @volume.has_written(old @volume, id, offset, bytes, size)
  }

  claim before Rack.spin_up(_, _) { (old @volume).awake_room() < bytes.size }
  claim if fails Problem { Rack.spin_up never called }

  @store(path, :at(offset), bytes)
}

// Adds to the end of a file, which is created if it's missing.
pub fn FileSystem.append(edit self, path: Str, bytes: [u8]) fails Problem | PowerLost {
  spec id = (old self).file_for(path)
  spec old_size = (old self).size_of(id)

  claim if succeeds {
    @find(path) == id
      and @volume.has_written(old @volume, id, old_size, bytes, old_size + bytes.size)
  }

  claim before Rack.spin_up(_, _) { (old @volume).awake_room() < bytes.size }
  claim if fails Problem { Rack.spin_up never called }

  @store(path, :at_end, bytes)
}

// Replaces all of a file, which is created if it's missing. If the file has just these bytes and no
// holes, nothing is stored. But comparing wakes a disk only if the awake devices have no room for
// the save, so bytes that are on a sleeping disk and have no copy are usually stored again. If
// all of the file had copies, the blocks that the save adds get them too.
pub fn FileSystem.save(edit self, path: Str, bytes: [u8]) fails Problem | PowerLost {
  spec id = (old self).file_for(path)

  claim if succeeds {
    @find(path) == id and @volume.has_written(old @volume, id, 0, bytes, bytes.size)
  }

  claim before Rack.spin_up(_, _) { (old @volume).awake_room() < bytes.size }
  claim if fails Problem { Rack.spin_up never called }

  // Only a save that has nothing to change is counted as skipped. It writes nothing, and leaves
  // each byte where it was and each copy as it was.
  claim if @saves_skipped != old @saves_skipped {
    succeeds and @saves_skipped == old @saves_skipped + 1 and (old self).has_saved(path, bytes)
  }

  claim if @saves_skipped != old @saves_skipped {
    Rack.write never called and Copies.write never called
  }

  claim if @saves_skipped != old @saves_skipped {
    identical(@volume.catalog, old @volume.catalog) and identical(@copies, old @copies)
  }

  // If that can be seen without waking a disk, it's skipped however little room there is, and keeps
  // no disk spinning.
  claim if (old self).has_saved(path, bytes) and (old @copies).is_in_reach(old @volume, id) {
    not (fails Problem.full or fails Problem.catalog_full)
      and if succeeds {
        @saves_skipped > old @saves_skipped
          and every disk: u8 { @volume.leaves_alone(old @volume, disk) }
      }
  }

  file = @destination(path, bytes.size)
  match compare(edit @volume, @copies, file, bytes) {
    :same => {
      @saves_skipped += 1
      @volume.note_use(file.id, :writing, @policy.together_within)
    }
    :unplanned => {
      proof volumes.awake_room_stays(old @volume, @volume)
      @store(path, :whole_file, bytes)
    }
    :planned(plan) => {
      carry_out(edit @volume, edit @copies, @policy, plan, file, :whole_file, bytes)
      proof lookup.paths_are_kept(old @volume.catalog, @volume.catalog)
    }
  }

  @quiet_upkeeps = 0
}

// A save that isn't known to be the same as its file has to be stored. It has a plan already if
// disks were woken to compare it, since it mustn't then be refused.
type Comparison = same | unplanned | planned(Plan)

fn compare(edit volume: Volume, copies: Copies, file: Destination, bytes: [u8]) -> Comparison
    fails PowerLost {
  spec is_same = file.changes.is_empty()
    and (old volume).has_contents(file.id, bytes)
    and (old volume).catalog.stores(file.id, 0, bytes.size)

  proved require volume.is_ready() and copies.agrees_with(volume)
  proved require file.size == volume.catalog.size_of(file.id)
  claim if succeeds {
    volume.has_files_of(old volume) and identical(volume.catalog, old volume.catalog)
  } else {
    not volume.rack.has_power()
  }

  claim if succeeds {
    match result {
      :same => volume.is_ready() and is_same
      :unplanned => volume.is_ready() and volume.has_devices_of(old volume)
      :planned(plan) => file.changes.is_empty()
        and volume.is_planned(plan.extents)
        and plan.is_for(file, :whole_file, bytes.size)
        and (old volume).awake_room() < bytes.size
    }
  }

  claim if succeeds and is_same and copies.is_in_reach(old volume, file.id) {
    result is :same and every disk: u8 { volume.leaves_alone(old volume, disk) }
  }

  claim before Rack.spin_up(_, _) { (old volume).awake_room() < bytes.size }
  claim if succeeds and result is :unplanned { Rack.spin_up never called }
  claim Rack.write never called

  if not file.changes.is_empty() or file.size != bytes.size { return :unplanned }
  if volume.catalog.node(file.id).extents.has_hole(file.size) { return :unplanned }
  uncopied = copies.uncopied(volume.catalog, file.id)
  asleep = sleeping_disks(volume, uncopied)
  if asleep.is_empty() {
    return if matches(edit volume, copies, file.id, uncopied, bytes) { :same } else { :unplanned }
  }

  prove not copies.is_in_reach(volume, file.id) by {
    prove every extent in uncopied {
      volume.catalog.is_on(extent.device, file.id, extent.start)
        and not copies.has_byte(file.id, extent.start)
    }
  }

  // No disk wakes if there's room for the save without it, or if the save would then be refused.
  devices = volume.availability()
  prove placement.awake_room(devices) == volume.awake_room()
  woken = placement.with_woken(devices, asleep, bytes.size) else return :unplanned
  plan = plan_write(edit volume, woken, file, :whole_file, bytes.size) catch Problem(_) {
    return :unplanned
  }

  for disk in asleep {
    invariant volume.is_planned(plan.extents)
      and volume.has_files_of(old volume)
      and identical(volume.catalog, old volume.catalog)

    volume.wake(disk)
  }

  if not matches(edit volume, copies, file.id, uncopied, bytes) { return :planned(plan) }
  spec compared = volume
  volume.release(plan.extents)
  prove every spot: Spot {
    compared.is_set_aside(spot) == any_occupies(plan.extents, spot)
  }

  :same
}

// Returns the sleeping disks that hold any of some extents, from the least room up.
fn sleeping_disks(volume: Volume, extents: [Extent]) -> List<u8> {
  claim result.is_empty() == every extent in extents { volume.is_awake(extent.device) }

  var disks = List<u8>()
  for extent in extents {
    if not volume.rack.is_awake(extent.device) { _ = disks.push_unique(extent.device) }
  }

  disks.sorted_by(disk => volume.room(disk))
}

// Compares some bytes with a file's copies, and then with the rest of it, which is on awake
// devices.
fn matches(edit volume: Volume, copies: Copies, id: Id, uncopied: [Extent], bytes: [u8]) -> Bool {
  proved require volume.rack.has_power() and copies.agrees_with(volume)
  proved require volume.catalog.size_of(id) == bytes.size
  proved require volume.catalog.stores(id, 0, bytes.size)
  proved require copies.are_uncopied(volume.catalog, id, bytes.size, uncopied)
  claim if succeeds { result == (old volume).has_contents(id, bytes) }
  claim if succeeds {
    volume.has_only_looked_since(old volume)
  } else {
    not volume.rack.has_power()
  }

  if not copies.matches(edit volume, id, bytes) { return false }
  for done, extent in uncopied {
    invariant volume.has_only_looked_since(old volume)
    invariant every earlier in uncopied[..done] { (old volume).holds(earlier, 0, bytes) }

    if not volume.matches(extent, bytes) { return false }
  }

  true
}

// Cuts a file short, or extends it with zeros.
pub fn FileSystem.resize(edit self, path: Str, size: Size) fails Problem | PowerLost {
  claim Rack.spin_up never called
  claim if succeeds {
    (old self).find(path) is some(file) and @volume.has_written(old @volume, file, 0, [], size)
  }

  id = lookup.existing_file(@catalog(), path)
  @change(:resize(id, size))
  proof volumes.commit_writes(old @volume, @volume, [:resize(id, size)], id, 0, [], size)
}

type Position = at(Size) | at_end | whole_file

fn Position.offset(self, file_size: Size) -> Size {
  match self {
    :at(given) => given
    :at_end => file_size
    :whole_file => 0
  }
}

spec fn Position.size_after(self, file_size: Size, count: Int) -> Int {
  if self is :whole_file { return count }
  if count == 0 { file_size } else { max(file_size, @offset(file_size) + count) }
}

// The file that a write is for. If it's new, `changes` has the one that creates it.
type Destination { id: Id, home: u8, size: Size, changes: List<Change> }

// Whether some changes give the file the extents of a write of `size` bytes, and do nothing else.
spec fn Destination.is_written_by(
  self,
  changes: [Change],
  extents: [Extent],
  position: Position,
  size: Size,
) -> Bool {
  offset = position.offset(@size)
  (every spot: Spot {
    changes.count(change => change.fills(spot)) == occupants(extents, spot)
  })
    and @changes.is_prefix_of(changes)
    and (every at in @changes.size..changes.size { changes[at].leaves_names() })
    and size_after_all(changes, @id, @size) == position.size_after(@size, size)
    and (every other: Id {
      every was: Int { other == @id or size_after_all(changes, other, was) == was }
    })
    and (every at in offset..offset + size {
      any change in changes { change.displaces(@id, at) }
    })
    and every change in changes {
      match change {
        :add(_, _, _, _) => true
        :resize(id, end) => id == @id and end == size and position is :whole_file
        :place(id, extent) => id == @id and extents.has(extent)
        else => false
      }
    }
}

// The changes that give the file the extents of a write, which is of `size` bytes.
fn Destination.changes_for(
  self,
  extents: [Extent],
  position: Position,
  size: Size,
) -> List<Change> {
  spec offset = position.offset(@size)

  proved require covers_just(extents, offset, offset + size)
  proved require @changes.is_empty() or @changes is [:add(_, _, _, _)]
  claim @is_written_by(result, extents, position, size)

  var changes = @changes + extents.map(extent => Change.place(@id, extent))

  prove every id: Id {
    every was: Int {
      size_after_all(changes, id, was)
        == if id == @id and size > 0 { max(was, offset + size) } else { was }
    }
  } by {
    size_after_places(@changes, @id, extents, id, was)
  }

  if position is :whole_file { changes.push(:resize(@id, size)) }
  changes
}

spec fn FileSystem.has_stored(
  self,
  was: FileSystem,
  path: Str,
  position: Position,
  bytes: [u8],
) -> Bool {
  id = was.file_for(path)
  size = was.size_of(id)
  @volume.has_written(
    was.volume,
    id,
    position.offset(size),
    bytes,
    position.size_after(size, bytes.size),
  )
}

fn FileSystem.store(edit self, path: Str, position: Position, bytes: [u8]) {
  claim if succeeds {
    @has_stored(old self, path, position, bytes) and @find(path) == (old self).file_for(path)
  }

  claim if @volume.rack.has_power() { @volume.catalog.keeps_names_of(old @volume.catalog) }
  claim if fails and @volume.rack.has_power() {
    @volume.has_files_of(old @volume) and identical(@copies, old @copies)
  }

  claim before Rack.spin_up(_, _) { (old @volume).awake_room() < bytes.size }
  claim if fails Problem { Rack.spin_up never called }

  devices = @volume.availability()
  file = @destination(path, bytes.size)
  prove placement.awake_room(devices) == @volume.awake_room()
  plan = plan_write(edit @volume, devices, file, position, bytes.size)
  carry_out(edit @volume, edit @copies, @policy, plan, file, position, bytes)
  @quiet_upkeeps = 0
  proof {
    if file.changes is [:add(_, _, link, _)] {
      lookup.vacancy_is_filled(old @volume.catalog, @volume.catalog, path, link)
    }

    lookup.paths_are_kept(old @volume.catalog, @volume.catalog)
  }
}

// A write that can no longer be refused. Its extents are set aside until it's carried out, or
// they're released.
type Plan { shares: List<Size>, extents: List<Extent>, changes: List<Change> }

spec fn Plan.is_for(self, file: Destination, position: Position, size: Size) -> Bool {
  offset = position.offset(file.size)
  offset + size <= 1 << 56
    and covers_just(@extents, offset, offset + size)
    and file.is_written_by(@changes, @extents, position, size)
}

fn plan_write(
  edit volume: Volume,
  devices: [Availability],
  file: Destination,
  position: Position,
  size: Size,
) -> Plan fails Problem {
  proved require volume.is_ready()
    and (file.changes.is_empty() or file.changes is [:add(_, _, _, _)])
  claim if succeeds {
    volume.is_planned(result.extents) and result.is_for(file, position, size)
  } else {
    volume.is_ready()
  }

  claim volume.is_untouched_since(old volume) and volume.has_files_of(old volume)
  claim volume.has_devices_of(old volume)
  claim if succeeds and placement.awake_room(devices) >= size {
    every at, share in result.shares { at < devices.size and (devices[at].is_awake or share == 0) }
  }

  offset = position.offset(file.size)
  if Size.of(offset + size) is none { fail Problem.too_large }
  shares = placement.share_out(devices, file.home, size) else fail Problem.full
  extents = volume.allocate_shares(shares, offset)
  changes = file.changes_for(extents, position, size)
  if not volume.can_commit(changes) {
    volume.release(extents)
    fail Problem.catalog_full
  }

  Plan { shares, extents, changes }
}

fn carry_out(
  edit volume: Volume,
  edit copies: Copies,
  policy: Policy,
  plan: Plan,
  file: Destination,
  position: Position,
  bytes: [u8],
) fails PowerLost {
  proved require volume.is_planned(plan.extents) and plan.is_for(file, position, bytes.size)
  proved require file.size == volume.catalog.size_of(file.id) and copies.agrees_with(volume)
  claim if succeeds {
    volume.is_ready()
      and copies.agrees_with(volume)
      and volume.has_written(
        old volume,
        file.id,
        position.offset(file.size),
        bytes,
        position.size_after(file.size, bytes.size),
      )
  } else {
    not volume.rack.has_power()
  }

  claim if succeeds {
    volume.catalog.follows_names(old volume.catalog, plan.changes)
  }

  claim before Rack.spin_up(_, disk) {
    (plan.shares.get(disk) else 0) > 0 and not (old volume).is_awake(disk)
  }

  Plan { shares, extents, changes } = plan
  offset = position.offset(file.size)
  for device, share in shares {
    invariant volume.is_planned(extents)
      and volume.has_files_of(old volume)
      and identical(volume.catalog, old volume.catalog)
    invariant every disk: u8 { volume.is_awake(disk) or not (old volume).is_awake(disk) }

    if share > 0 { volume.wake(u8(device)) }
  }

  volume.write_all(extents, offset, bytes)
  spec written = volume
  volume.commit(changes)
  proof volumes.commit_writes(
    written,
    volume,
    changes,
    file.id,
    offset,
    bytes,
    position.size_after(file.size, bytes.size),
  )

  if position is :whole_file { copies.cut(file.id, bytes.size) }
  spec cut = copies
  copies.write(edit volume, file.id, offset, bytes)
  proof copying.follow_a_write(
    old copies,
    cut,
    copies,
    old volume,
    volume,
    file.id,
    offset,
    bytes,
    position.size_after(file.size, bytes.size),
  )
  if position is :whole_file { copies.extend(edit volume, file.id, file.size, bytes) }
  home_share = shares[file.home]
  if home_share > 0 {
    volume.count_write(file.home, home_share, policy.batch_bytes)
  }

  volume.note_use(file.id, :writing, policy.together_within)
}

fn FileSystem.destination(self, path: Str, size: Size) -> Destination {
  claim if succeeds {
    @volume.rack.has_power() and result.id == @file_for(path) and result.size == @size_of(result.id)
  }

  claim if succeeds {
    match result.changes {
      [] => @find(path) is not none
      [:add(id, _, link, _)] => id == result.id and lookup.is_vacancy(@volume.catalog, path, link)
      else => false
    }
  }

  match lookup.target(@catalog(), path) {
    :found(id) => {
      file = @volume.catalog.node(id)
      if file.kind != :file { fail Problem.not_a_file }
      Destination { id, home: file.home, size: file.size, changes: [] }
    }
    :vacant(link) => {
      id = @volume.catalog.next_id
      home = @volume.home_with_room(@volume.catalog.node(link.folder).home, size)
      Destination { id, home, size: 0, changes: [:add(id, :file, link, home)] }
    }
  }
}

// Lets simulated time pass, which no other call does. This is when parked bytes go home to disks
// that are awake or are worth waking, when the pieces of files are joined before they can fill the
// catalog, and when idle disks go to sleep.
pub fn FileSystem.pass_time(edit self, time: Duration) fails PowerLost {
  require time >= 0s
  claim @volume.is_rearranged(old @volume, succeeds)

  // While only time passes, every upkeep is counted, and none after the fourth regroups files.
  claim FileSystem.do_upkeep.calls.size <= 1
  claim if succeeds {
    @quiet_upkeeps == old @quiet_upkeeps + FileSystem.do_upkeep.calls.size
  }

  claim if old @quiet_upkeeps >= 4 { grouping.regroup never called }

  @check_power()
  end = @volume.rack.now + time
  @volume.remember_uses(end)
  batches.send_home(edit @volume, @policy.batch_bytes, :spare_room, edit @delays, edit @sent)
  @joiner.relieve_catalog(edit @volume, edit @sent)
  prove @volume.is_rearranged(old @volume, true)

  // If several upkeeps are due, no file is used between them, so only the first is done.
  if @next_upkeep() is some(due) and due <= end {
    @idle_until(due)
    @do_upkeep()
  }

  prove @volume.is_rearranged(old @volume, true)
  @idle_until(end)
}

fn FileSystem.do_upkeep(edit self) {
  proved require @volume.is_ready()
  claim @volume.is_rearranged(old @volume, succeeds)

  // Otherwise regrouping would take an outgrown file to be on a disk that can't hold it.
  rehoming.settle_outgrown(edit @volume)
  @quiet_upkeeps += 1
  if @quiet_upkeeps <= quiet_limit and grouping.regroup(edit @volume, :upkeep).has_moved {
    @volume.note_try()
  }

  rehoming.send_all_home(edit @volume, :spare_room, edit @delays, edit @sent)
}

fn FileSystem.idle_until(edit self, end: Duration) {
  proved require @volume.is_ready()
  claim @volume.is_rearranged(old @volume, succeeds)

  if not @volume.bedtimes(end, @policy.idle_timeout).is_empty() {
    @joiner.tidy_before_sleep(edit @volume, edit @sent)
  }

  @volume.idle_until(end, @policy.idle_timeout)
}

fn FileSystem.next_upkeep(self) -> Duration? {
  interval = try @policy.upkeep_interval
  @volume.rack.now.round_down(interval) + interval
}

// Gives files that have been used together the same home, where there's room, and returns the paths
// in each group. It wakes no disk. The bytes count as parked until they're sent to their new home.
pub fn FileSystem.regroup(edit self) -> ignorable List<List<Text>> fails PowerLost {
  claim Rack.spin_up never called
  claim @volume.is_rearranged(old @volume, succeeds)

  @check_power()
  groups = grouping.regroup(edit @volume, :by_hand).groups
  groups.map(ids => ids.map(id => lookup.path_of(@volume.catalog, id)).sorted()).sorted()
}

// Sends all the parked bytes home now, waking whichever disks that takes, as you might when the sun
// is out. A file that would be left parked gets a new home. Returns how many bytes are still
// parked, because no disk has room for their file or the catalog has none for its move.
pub fn FileSystem.send_home(edit self) -> ignorable Size fails PowerLost {
  @check_power()
  rehoming.send_all_home(edit @volume, :all_room, edit @delays, edit @sent)
  @report().parked_bytes
}

// Makes room in the catalog, by rewriting files that many small writes have left in pieces,
// whether those are parked or at home. It wakes only the disks where that gains something.
pub fn FileSystem.compact(edit self) fails PowerLost {
  @check_power()
  @joiner.compact(edit @volume, edit @sent)
}

pub fn FileSystem.report(self) -> Report fails PowerLost {
  @check_power()
  rack = @volume.rack
  devices = List.filled_by(rack.device_count(), at => {
    device = u8(at)
    power = if device == always_on { @hardware.always_on_power } else { @hardware.disk_power }
    DeviceReport {
      is_awake: rack.is_awake(device),
      activity: rack.activity(device),
      joules: power.joules(rack.activity(device)),
      room: @volume.room(device),
      parked_bytes: @volume.catalog.bytes_parked_on(device),
    }
  })

  Report {
    elapsed: rack.now,
    spin_ups: devices.sum(device => device.activity.spin_ups),
    joules: devices.sum(device => device.joules),
    parked_bytes: devices.sum(device => device.parked_bytes),
    batches_sent_home: @sent.batches,
    bytes_sent_home: @sent.bytes,
    slots_in_use: @copies.slots_in_use(),
    reads_from_copies: @copies.reads_served,
    saves_skipped: @saves_skipped,
    devices,
  }
}

// Lets the devices finish `steps` more spin-ups, reads, writes and syncs, and cuts the power at the
// next one. Calls then fail with PowerLost until `restart`.
pub fn FileSystem.cut_power_after(edit self, steps: Size, damage: Damage = :lose_all) {
  @volume.cut_power_after(steps, damage)
}

// Cuts the power, if it's still on, and starts again from what's on the devices, with no copies.
pub fn FileSystem.restart(edit self) {
  claim Rack.spin_up never called

  @volume.restart() catch _ { panic("no power cut is due just after a restart") }
  @copies.drop_all()
  @delays = Delays.new()
  @quiet_upkeeps = 0
  @last_turn = newest_top_folder(@volume.catalog)?.home else 0
}

fn newest_top_folder(catalog: Catalog) -> read Node? {
  folders = catalog.node(root).children.values().filter(id => catalog.node(id).kind == :folder)
  catalog.node(try folders.max())
}

// After a power cut, the catalog in memory may have a change that was never saved.
fn FileSystem.catalog(self) -> read Catalog {
  @check_power()
  @volume.catalog
}

fn FileSystem.check_power(self) {
  if not @volume.rack.has_power() { fail PowerLost {} }
}

fn FileSystem.change(edit self, change: Change) {
  proved require @volume.is_ready() and change is not :place(_, _)

  if not @volume.can_commit([change]) { fail Problem.catalog_full }
  @volume.commit([change])
  @quiet_upkeeps = 0
  match change {
    :resize(id, size) => @copies.cut(id, size)
    :remove(id) => @copies.cut(id, 0)
    else => {}
  }
}
