// A file system for simulated disks that sleep.
//
// Folders are kept on a small device that's always on, and file contents on the disks. Every change
// is safe from a power cut once its call returns.

pub module

import ./core/batches { Delays }
import ./core/carrying { Tally }
import ./core/catalog { Catalog, Node, root }
import ./core/changes { Change, Id }
import ./core/copies as copying { Copies }
import ./core/energy
import ./core/grouping
import ./core/housing
import ./core/joining { Joiner }
import ./core/journal
import ./core/lookup
import ./core/problems
import ./core/rack as racks { Rack, always_on }
import ./core/rehoming
import ./core/resting
import ./core/saving
import ./core/volume as volumes { Volume }
import ./core/writing { Destination, Position }

pub type Problem = problems.Problem
pub type PowerLost = racks.PowerLost
pub type Damage = racks.Damage
pub type Cost = energy.Cost
pub type PowerDraw = energy.PowerDraw
pub type Activity = energy.Activity
pub type Kind = changes.Kind
pub type JournalSize = journal.JournalSize
pub type BlockSize = copying.BlockSize

// With this limit, the bytes of all the devices can be added up in a Size.
pub type Capacity = Int where 0 <= it <= 1 << 47

pub data Hardware {
  disk_bytes: List<Capacity>,  // The size of each disk. They're numbered from 1.
  catalog_bytes: JournalSize = 16 << 20,  // The always-on device's room for folders and ranges.
  parking_bytes: Capacity = 48 << 20,  // Its room for writes that come when every disk is asleep.
  disk_power: PowerDraw = energy.hard_disk,
  always_on_power: PowerDraw = energy.flash,

  // The always-on device also has slots, which each hold a copy of one block of a file that has
  // been read. With none, no copies are kept.
  block_bytes: BlockSize = 64 << 10,
  slots: Size = 1024,
} where 1 <= disk_bytes.size <= 255

pub data Policy {
  // A disk sleeps this long after it was last woken or read. Writes to it begin that time afresh
  // only when they add up to `batch_bytes`, or to more than the always-on device has room to park.
  // Holding another disk's writes never does. By default, a disk waits until it has used about as
  // much energy as a spin-up would.
  idle_timeout: Duration = 40s,

  // Disks are woken to send a batch home once it would have this many bytes.
  batch_bytes: Size = 16 << 20,

  // Files that are read or written within this time of each other are used together.
  together_within: Duration = 1m,

  // Whenever the clock passes a multiple of this, files are regrouped and parked bytes are sent
  // home, to a new one if their file has outgrown its own. With none, there's no such upkeep.
  upkeep_interval: Duration? = 24h,

  // The most that one `read` or `load` may return, holes included, since it's all held in memory.
  max_read_bytes: Size = 1 << 30,
} where idle_timeout >= 0s and (upkeep_interval else 1s) > 0s

// What's known about a file or a folder without waking a disk.
pub data Entry {
  name: Text,
  kind: Kind,
  size: Size,
  home: u8,
  parked_bytes: Size,
  copied_bytes: Size,  // The bytes of its blocks that have a copy, holes included.
}

pub data DeviceReport {
  is_awake: Bool,
  activity: Activity,
  joules: F64,
  room: Size,
  parked_bytes: Size,  // The bytes that it holds for other disks.
}

// The counts are from when the file system was made, and go on through a restart.
pub data Report {
  elapsed: Duration,
  spin_ups: Int,
  joules: F64,
  parked_bytes: Size,
  batches_sent_home: Int,
  bytes_sent_home: Int,
  slots_in_use: Size,
  reads_from_copies: Int,  // The reads that returned some bytes, which all had a copy.
  saves_skipped: Int,
  devices: List<DeviceReport>,  // The always-on device is first, so a disk's number is its index.
}

pub type FileSystem {
  hardware: Hardware,
  policy: Policy,
  volume: Volume,
  copies: Copies,
  sent: Tally = Tally {},
  saves_skipped: Int = 0,
  delays: Delays = Delays.new(),
  joiner: Joiner = Joiner.new(),
  last_turn: u8 = 0,  // The home that the newest top folder was given, or 0 if there's been none.
}
  // No space leaks, so a device's room is all of its storage that no file uses.
  claim if @volume.rack.has_power() { @volume.is_settled() }
  // No copy is out of date, or outlives its block, so none is the only place where a byte is kept.
  claim if @volume.rack.has_power() { @copies.agrees_with(@volume) }
  // A file's bytes and its size are changed only by the calls that are meant to, which each say
  // how.
  claim every pub method except [write, append, save, resize, remove, restart] {
    if succeeds { @volume.has_files_of(old @volume) }
  }
  // A call that's refused changes no file.
  claim every pub method except [restart] {
    if fails and @volume.rack.has_power() { @volume.has_files_of(old @volume) }
  }
  // Nor does it change a copy, or count as reading one.
  claim every pub method except [restart] {
    if fails and @volume.rack.has_power() { identical(@copies, old @copies) }
  }
  // Renaming, batches, joins, regrouping and new homes leave the copies as they are.
  claim every pub method except [read, load, write, append, save, resize, remove, restart] {
    identical(@copies, old @copies)
  }
  // Writes at an offset and appends are never skipped, and a restart keeps the count.
  claim every pub method except [save] { @saves_skipped == old @saves_skipped }
  // A path goes on leading to the same file.
  claim every pub method except [rename, remove, restart] {
    if @volume.rack.has_power() { lookup.keeps_paths(old @volume.catalog, @volume.catalog) }
  }

// The claims speak of a file by its id, which stays the same when it's renamed.
spec fn FileSystem.find(self, path: Str) -> Id? { lookup.find(@volume.catalog, path) }

spec fn FileSystem.size_of(self, id: Id) -> Int { @volume.catalog.size_of(id) }

spec fn FileSystem.byte(self, id: Id, offset: Int) -> u8 { @volume.byte(id, offset) }

spec fn FileSystem.quiet_upkeeps(self) -> Int { @volume.habits.rest.quiet_upkeeps }

// Whether a device holds any byte that has no copy, in a range of the file at a path.
spec fn FileSystem.has_uncopied_bytes_on(
  self,
  device: u8,
  path: Str,
  start: Int,
  end: Int,
) -> Bool {
  @find(path) is some(id) and @copies.needs(@volume.catalog, device, id, start, end)
}

// Whether the file at a path has just these bytes, and no hole.
spec fn FileSystem.has_saved(self, path: Str, bytes: [u8]) -> Bool {
  @find(path) is some(id)
    and @volume.has_contents(id, bytes)
    and @volume.catalog.stores(id, 0, bytes.size)
}

// The file that a write to a path changes or creates.
spec fn FileSystem.file_for(self, path: Str) -> Id { @find(path) else @volume.catalog.next_id }

// Makes an empty file system, whose disks are all asleep.
pub fn FileSystem.new(take hardware: Hardware, policy: Policy = Policy {}) -> FileSystem {
  var capacities: List<Size> = [hardware.catalog_bytes + hardware.parking_bytes]
  for size in hardware.disk_bytes { capacities.push(size) }
  volume = Volume.format(Rack.new(capacities), hardware.catalog_bytes) catch _ {
    panic("a new rack has power")
  }

  copies = Copies.new(hardware.block_bytes, hardware.slots)
  FileSystem { hardware, policy, volume, copies }
}

// Returns what's in a folder, in the order of the names' bytes.
pub fn FileSystem.list(self, path: Str) -> List<Entry> fails Problem | PowerLost {
  claim Rack.spin_up never called

  folder = @catalog().node(lookup.existing(@catalog(), path))
  if folder.kind != :folder { fail Problem.not_a_folder }
  folder.children.map((_, id) => @entry(id)).sorted_by(entry => entry.name[..])
}

pub fn FileSystem.info(self, path: Str) -> Entry fails Problem | PowerLost {
  claim Rack.spin_up never called

  @entry(lookup.existing(@catalog(), path))
}

// Makes a folder in one that exists. The folders at the top are given the disks in turn as their
// homes, and the others share their parent's.
pub fn FileSystem.make_folder(edit self, path: Str) fails Problem | PowerLost {
  claim Rack.spin_up never called

  link = lookup.vacant(@catalog(), path)
  home = if link.folder == root {
    u8(1 + Int(@last_turn) % @hardware.disk_bytes.size)
  } else {
    @catalog().node(link.folder).home
  }

  proof lookup.vacancy_is_filled(@volume.catalog, @volume.catalog, path, link)
  @change(:add(@volume.catalog.next_id, :folder, link, home))
  if link.folder == root { @last_turn = home }
}

// Renames or moves a file or a folder. It never replaces another.
pub fn FileSystem.rename(edit self, from: Str, to: Str) fails Problem | PowerLost {
  claim Rack.spin_up never called

  id = lookup.existing(@catalog(), from)
  if id == root { fail Problem.is_root }
  link = lookup.vacant(@catalog(), to)
  if lookup.is_inside(@catalog(), link.folder, id) { fail Problem.inside_itself }
  @change(:relink(id, link))
}

// Gives a file a new home disk, or sets the one that a folder's new files get. It wakes no disk,
// since the file's bytes count as parked where they are until a batch moves them.
pub fn FileSystem.set_home(edit self, path: Str, disk: Int) fails Problem | PowerLost {
  claim Rack.spin_up never called

  id = lookup.existing(@catalog(), path)
  if not 1 <= disk < @volume.rack.device_count() { fail Problem.no_such_disk }
  @change(:set_home(id, u8(disk)))
}

// Removes a file or an empty folder.
pub fn FileSystem.remove(edit self, path: Str) fails Problem | PowerLost {
  claim Rack.spin_up never called
  claim if succeeds {
    (old self).find(path) is some(file) and @volume.has_written(old @volume, file, 0, [], 0)
  }

  id = lookup.existing(@catalog(), path)
  if id == root { fail Problem.is_root }
  if not @catalog().node(id).children.is_empty() { fail Problem.not_empty }
  @change(:remove(id))
  proof volumes.commit_writes(old @volume, @volume, [:remove(id)], id, 0, [], 0)
  @volume.forget_uses(id)
}

// Returns a file's bytes from `offset` on, which are fewer than `size` if the file ends first, and
// is refused if they're more than `Policy.max_read_bytes`. It wakes only the disks that hold those
// that have no copy, and then copies the blocks that it touched, where that takes no more spin-ups.
pub fn FileSystem.read(edit self, path: Str, offset: Size, size: Size) -> List<u8>
    fails Problem | PowerLost {
  claim if succeeds {
    (old self).find(path) is some(id)
      and result.size == max(0, min(size, @size_of(id) - offset))
      and every at, byte in result { byte == @byte(id, offset + at) }
  }

  claim if succeeds { result.size <= @policy.max_read_bytes }
  claim if fails Problem.read_too_large {
    @find(path) is some(id) and min(size, @size_of(id) - offset) > @policy.max_read_bytes
  }

  // So a read that's refused wakes no disk, and isn't a use of the file.
  claim if fails Problem(_) { identical(self, old self) }
  claim before Rack.spin_up(_, disk) {
    (old self).has_uncopied_bytes_on(disk, path, offset, offset + size)
  }

  // So neither reading a copy nor making one keeps a disk spinning.
  claim if succeeds {
    every disk: u8 {
      @volume.leaves_alone(old @volume, disk)
        or (old self).has_uncopied_bytes_on(disk, path, offset, offset + size)
    }
  }

  id = lookup.existing_file(@catalog(), path)
  end = max(offset, min(offset + size, @volume.catalog.node(id).size))
  if end - offset > @policy.max_read_bytes { fail Problem.read_too_large }
  @volume.note_use(id, :reading, @policy.together_within)
  @copies.read(edit @volume, id, offset, end)
}

// Returns all of a file, unless it's larger than `Policy.max_read_bytes`.
pub fn FileSystem.load(edit self, path: Str) -> List<u8> fails Problem | PowerLost {
  claim if succeeds {
    (old self).find(path) is some(id)
      and result.size == @size_of(id)
      and every at, byte in result { byte == @byte(id, at) }
  }

  claim if succeeds { result.size <= @policy.max_read_bytes }
  claim if fails Problem.read_too_large {
    @find(path) is some(id) and @size_of(id) > @policy.max_read_bytes
  }

  claim if fails Problem(_) { identical(self, old self) }
  claim before Rack.spin_up(_, disk) { (old self).has_uncopied_bytes_on(disk, path, 0, 1 << 56) }
  claim if succeeds {
    every disk: u8 {
      @volume.leaves_alone(old @volume, disk)
        or (old self).has_uncopied_bytes_on(disk, path, 0, 1 << 56)
    }
  }

  @read(path, 0, @info(path).size)
}

// Writes over a range of a file, which is created if it's missing. A gap that this leaves after the
// file's old end reads as zeros, and takes no room.
pub fn FileSystem.write(edit self, path: Str, offset: Size, bytes: [u8]) fails Problem | PowerLost {
  spec id = (old self).file_for(path)
  spec old_size = (old self).size_of(id)
  spec size = if bytes.is_empty() { old_size } else { max(old_size, offset + bytes.size) }

  claim if succeeds {
    @find(path) == id and @volume.has_written(old @volume, id, offset, bytes, size)
  }

  claim before Rack.spin_up(_, _) { (old @volume).awake_room() < bytes.size }
  claim if fails Problem { Rack.spin_up never called }

  @store(path, :at(offset), bytes)
}

// Adds to the end of a file, which is created if it's missing.
pub fn FileSystem.append(edit self, path: Str, bytes: [u8]) fails Problem | PowerLost {
  spec id = (old self).file_for(path)
  spec old_size = (old self).size_of(id)

  claim if succeeds {
    @find(path) == id
      and @volume.has_written(old @volume, id, old_size, bytes, old_size + bytes.size)
  }

  claim before Rack.spin_up(_, _) { (old @volume).awake_room() < bytes.size }
  claim if fails Problem { Rack.spin_up never called }

  @store(path, :at_end, bytes)
}

// Replaces all of a file, which is created if it's missing. If the file has just these bytes and no
// holes, nothing is stored. But comparing wakes a disk only if the awake devices have no room for
// the save, so bytes that are on a sleeping disk and have no copy are usually stored again. If
// all of the file had copies, the blocks that the save adds get them too.
pub fn FileSystem.save(edit self, path: Str, bytes: [u8]) fails Problem | PowerLost {
  spec id = (old self).file_for(path)

  claim if succeeds {
    @find(path) == id and @volume.has_written(old @volume, id, 0, bytes, bytes.size)
  }

  claim before Rack.spin_up(_, _) { (old @volume).awake_room() < bytes.size }
  claim if fails Problem { Rack.spin_up never called }

  // Only a save that has nothing to change is counted as skipped. It writes nothing, and leaves
  // each byte where it was and each copy as it was.
  claim if @saves_skipped != old @saves_skipped {
    succeeds and @saves_skipped == old @saves_skipped + 1 and (old self).has_saved(path, bytes)
  }

  claim if @saves_skipped != old @saves_skipped {
    Rack.write never called and Copies.write never called
  }

  claim if @saves_skipped != old @saves_skipped {
    identical(@volume.catalog, old @volume.catalog) and identical(@copies, old @copies)
  }

  // If that can be seen without waking a disk, it's skipped however little room there is, and keeps
  // no disk spinning.
  claim if (old self).has_saved(path, bytes) and (old @copies).is_in_reach(old @volume, id) {
    not (fails Problem.full or fails Problem.catalog_full)
      and if succeeds {
        @saves_skipped > old @saves_skipped
          and every disk: u8 { @volume.leaves_alone(old @volume, disk) }
      }
  }

  file = @destination(path, bytes.size)
  match saving.save(edit @volume, edit @copies, file, bytes) {
    :skipped => {
      @saves_skipped += 1
      @note_write(file, 0)
    }
    :stored(bytes_at_home) => @note_write(file, bytes_at_home)
  }

  proof writing.paths_follow(old @volume.catalog, @volume.catalog, path, file)
}

// Cuts a file short, or extends it with zeros.
pub fn FileSystem.resize(edit self, path: Str, size: Size) fails Problem | PowerLost {
  claim Rack.spin_up never called
  claim if succeeds {
    (old self).find(path) is some(file) and @volume.has_written(old @volume, file, 0, [], size)
  }

  id = lookup.existing_file(@catalog(), path)
  @change(:resize(id, size))
  proof volumes.commit_writes(old @volume, @volume, [:resize(id, size)], id, 0, [], size)
}

// Lets simulated time pass, which no other call does. This is when parked bytes go home to disks
// that are awake or are worth waking, when the pieces of files are joined before they can fill the
// catalog, and when idle disks go to sleep.
pub fn FileSystem.pass_time(edit self, time: Duration) fails PowerLost {
  require time >= 0s
  claim @volume.is_rearranged(old @volume, succeeds)

  // While only time passes, every upkeep is counted, and none after the fourth regroups files.
  claim FileSystem.do_upkeep.calls.size <= 1
  claim if succeeds {
    @quiet_upkeeps() == (old self).quiet_upkeeps() + FileSystem.do_upkeep.calls.size
  }

  claim if (old self).quiet_upkeeps() >= 4 { grouping.plan never called }

  @check_power()
  end = @volume.rack.now + time
  @volume.remember_uses(end)
  batches.send_home(edit @volume, @policy.batch_bytes, :spare_room, edit @delays, edit @sent)
  @joiner.relieve_catalog(edit @volume, edit @sent)
  prove @volume.is_rearranged(old @volume, true)

  // If several upkeeps are due, no file is used between them, so only the first is done.
  if @next_upkeep() is some(due) and due <= end {
    @idle_until(due)
    @do_upkeep()
  }

  prove @volume.is_rearranged(old @volume, true)
  @idle_until(end)
}

// Gives files that have been counted as used together the same home, where there's room, and
// returns the paths in each group. It wakes no disk. The bytes count as parked until they're sent
// to their new home.
pub fn FileSystem.regroup(edit self) -> ignorable List<List<Text>> fails PowerLost {
  claim Rack.spin_up never called
  claim @volume.is_rearranged(old @volume, succeeds)

  @check_power()
  plan = grouping.plan(@volume, @volume.habits.pairs())
  if not plan.new_homes.is_empty() { rehoming.set_homes(edit @volume, plan.new_homes) }
  plan.groups.map(ids => ids.map(id => lookup.path_of(@volume.catalog, id)).sorted()).sorted()
}

// Sends all the parked bytes home now, waking whichever disks that takes, as you might when the sun
// is out. A file that would be left parked gets a new home. Returns how many bytes are still
// parked, because no disk has room for their file or the catalog has none for its move.
pub fn FileSystem.send_home(edit self) -> ignorable Size fails PowerLost {
  @check_power()
  rehoming.send_all_home(edit @volume, :all_room, edit @delays, edit @sent)
  @report().parked_bytes
}

// Makes room in the catalog, by rewriting files that many small writes have left in pieces,
// whether those are parked or at home. It wakes only the disks where that gains something.
pub fn FileSystem.compact(edit self) fails PowerLost {
  @check_power()
  @joiner.compact(edit @volume, edit @sent)
}

pub fn FileSystem.report(self) -> Report fails PowerLost {
  @check_power()
  rack = @volume.rack
  devices = List.filled_by(rack.device_count(), at => {
    device = u8(at)
    power = if device == always_on { @hardware.always_on_power } else { @hardware.disk_power }
    DeviceReport {
      is_awake: rack.is_awake(device),
      activity: rack.activity(device),
      joules: power.joules(rack.activity(device)),
      room: @volume.room(device),
      parked_bytes: @volume.catalog.bytes_parked_on(device),
    }
  })

  Report {
    elapsed: rack.now,
    spin_ups: devices.sum(device => device.activity.spin_ups),
    joules: devices.sum(device => device.joules),
    parked_bytes: devices.sum(device => device.parked_bytes),
    batches_sent_home: @sent.batches,
    bytes_sent_home: @sent.bytes,
    slots_in_use: @copies.slots_in_use(),
    reads_from_copies: @copies.reads_served,
    saves_skipped: @saves_skipped,
    devices,
  }
}

// Lets the devices finish `steps` more spin-ups, reads, writes and syncs, and cuts the power at the
// next one. Calls then fail with PowerLost until `restart`.
pub fn FileSystem.cut_power_after(edit self, steps: Size, damage: Damage = :lose_all) {
  @volume.cut_power_after(steps, damage)
}

// Cuts the power, if it's still on, and starts again from what's on the devices, with no copies.
pub fn FileSystem.restart(edit self) {
  claim Rack.spin_up never called

  @volume.restart() catch _ { panic("no power cut is due just after a restart") }
  @copies.drop_all()
  @delays = Delays.new()
  @last_turn = newest_top_folder(@volume.catalog)?.home else 0
}

// The public calls end here. The rest of this file is their private steps.

// After a power cut, the catalog in memory may have a change that was never saved.
fn FileSystem.catalog(self) -> read Catalog {
  @check_power()
  @volume.catalog
}

fn FileSystem.check_power(self) {
  if not @volume.rack.has_power() { fail PowerLost {} }
}

fn FileSystem.entry(self, id: Id) -> Entry {
  node = @volume.catalog.node(id)
  Entry {
    name: node.link.name,
    kind: node.kind,
    size: node.size,
    home: node.home,
    parked_bytes: node.parked_bytes,
    copied_bytes: @copies.copied_bytes(id, node.size),
  }
}

fn FileSystem.change(edit self, change: Change) {
  proved require @volume.is_ready() and change is not :place(_, _)

  if not @volume.can_commit([change]) { fail Problem.catalog_full }
  @volume.commit([change])
  @volume.note_change()
  match change {
    :resize(id, size) => @copies.cut(id, size)
    :remove(id) => @copies.cut(id, 0)
    else => {}
  }
}

fn FileSystem.destination(self, path: Str, size: Size) -> Destination {
  claim if succeeds {
    @volume.rack.has_power() and result.id == @file_for(path) and result.size == @size_of(result.id)
  }

  claim if succeeds { result.is_at(@volume.catalog, path) }

  match lookup.target(@catalog(), path) {
    :found(id) => {
      file = @volume.catalog.node(id)
      if file.kind != :file { fail Problem.not_a_file }
      Destination { id, home: file.home, size: file.size, changes: [] }
    }
    :vacant(link) => {
      id = @volume.catalog.next_id
      home = housing.home_for_new_file(@volume, @volume.catalog.node(link.folder).home, size)
      Destination { id, home, size: 0, changes: [:add(id, :file, link, home)] }
    }
  }
}

spec fn FileSystem.has_stored(
  self,
  was: FileSystem,
  path: Str,
  position: Position,
  bytes: [u8],
) -> Bool {
  id = was.file_for(path)
  size = was.size_of(id)
  @volume.has_written(
    was.volume,
    id,
    position.offset(size),
    bytes,
    position.size_after(size, bytes.size),
  )
}

fn FileSystem.store(edit self, path: Str, position: Position, bytes: [u8]) {
  proved require position is not :over_all
  claim if succeeds {
    @has_stored(old self, path, position, bytes) and @find(path) == (old self).file_for(path)
  }

  claim if @volume.rack.has_power() { @volume.catalog.keeps_names_of(old @volume.catalog) }
  claim if fails and @volume.rack.has_power() {
    @volume.has_files_of(old @volume) and identical(@copies, old @copies)
  }

  claim before Rack.spin_up(_, _) { (old @volume).awake_room() < bytes.size }
  claim if fails Problem { Rack.spin_up never called }

  file = @destination(path, bytes.size)
  bytes_at_home = writing.write(edit @volume, edit @copies, file, position, bytes)
  proof writing.paths_follow(old @volume.catalog, @volume.catalog, path, file)
  @note_write(file, bytes_at_home)
}

// A write is a use of its file, and the bytes that went straight home may keep that disk spinning.
fn FileSystem.note_write(edit self, file: Destination, bytes_at_home: Size) {
  if bytes_at_home > 0 {
    @volume.count_write(file.home, bytes_at_home, @policy.batch_bytes)
  }

  @volume.note_use(file.id, :writing, @policy.together_within)
}

fn FileSystem.do_upkeep(edit self) {
  proved require @volume.is_ready()
  claim @volume.is_rearranged(old @volume, succeeds)

  // Otherwise regrouping would take an outgrown file to be on a disk that can't hold it.
  rehoming.settle_outgrown(edit @volume)
  resting.regroup_unless_at_rest(edit @volume)
  rehoming.send_all_home(edit @volume, :spare_room, edit @delays, edit @sent)
}

fn FileSystem.idle_until(edit self, end: Duration) {
  proved require @volume.is_ready()
  claim @volume.is_rearranged(old @volume, succeeds)

  if not @volume.bedtimes(end, @policy.idle_timeout).is_empty() {
    @joiner.tidy_before_sleep(edit @volume, edit @sent)
  }

  @volume.idle_until(end, @policy.idle_timeout)
}

fn FileSystem.next_upkeep(self) -> Duration? {
  interval = try @policy.upkeep_interval
  @volume.rack.now.round_down(interval) + interval
}

fn newest_top_folder(catalog: Catalog) -> read Node? {
  folders = catalog.node(root).children.values().filter(id => catalog.node(id).kind == :folder)
  catalog.node(try folders.max())
}
