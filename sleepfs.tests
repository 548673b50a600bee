// Runs long random histories, with power cuts, on the file system and on a plain map of paths. The
// devices are tiny, so that they and the catalog are often full.
//
// They're beside sleepfs.stet so that they can see a file's pieces, which no public call shows.
import random { Rng }
import ./core/extents { Extent }
import ./core/placement
import ./tests/draws { draw }
import ./tests/gauges { disks_have_rested, written_to_disks }
import ./tests/model { Call, Item, Model, parent_of }
import ./tests/slot_model { SlotModel }

fn perform(edit fs: FileSystem, call: Call, model: Model) {
  match call {
    :write(path, offset, bytes) => fs.write(path, offset, bytes)
    :append(path, bytes) => fs.append(path, bytes)
    :save(path, bytes) => fs.save(path, bytes)
    :resize(path, size) => fs.resize(path, size)
    :read(path, offset, size) => {
      found = fs.read(path, offset, size)
      whole = model.read(path)
      expect found == whole[min(offset, whole.size)..].first_items(size)
    }
    :make_folder(path) => fs.make_folder(path)
    :rename(from, to) => fs.rename(from, to)
    :remove(path) => fs.remove(path)
    :set_home(path, disk) => fs.set_home(path, disk)
    :pass_time(time) => fs.pass_time(time)
    :send_home => fs.send_home()
    :compact => fs.compact()
    :regroup => for group in fs.regroup() {
      expect group.all(path => fs.info(path).home == fs.info(group[0]).home)
    }
  }
}

const paths: List<Text> = ["a", "b", "c", "d", "a/a", "a/b", "b/a", "a/a/a"]

fn random_call(edit rng: Rng, disk_count: Size) -> Call {
  path = paths[rng.below(paths.size)]
  longest = if rng.chance(0.2) { 50 } else { 8 }
  size = rng.below(longest)
  bytes = rng.bytes(size)
  match rng.below(26) {
    0..=5 => :write(path, rng.below(40), bytes)
    6 | 7 => :append(path, bytes)
    8 => :save(path, bytes)
    9 => :resize(path, rng.below(40))
    10..=12 => :read(path, rng.below(30), rng.below(40))
    13 | 14 => :make_folder(path)
    15 => :rename(path, paths[rng.below(paths.size)])
    16 | 17 => :remove(path)
    18 => :set_home(path, 1 + rng.below(disk_count))
    19 => :send_home
    20 => :regroup
    21 => :compact
    else => :pass_time(rng.below(60) * 1s)
  }
}

// Copies take many reads of the same files to fill their slots and to become favorites.
fn random_read(edit rng: Rng, model: Model) -> Call {
  files = paths.filter(path => not model.read(path).is_empty())
  if files.is_empty() { return :pass_time(30s) }
  path = files[rng.below(files.size)]
  :read(path, rng.below(model.read(path).size), 1 + draw(edit rng, 0, [0, 10, 40]))
}

// Saves what a file has, or that with one byte changed or with more at its end.
fn random_resave(edit rng: Rng, model: Model) -> Call {
  files = paths.filter(path => model.contents(path) is not none)
  if files.is_empty() { return :pass_time(30s) }
  path = files[rng.below(files.size)]
  var bytes = model.read(path)
  if not bytes.is_empty() and rng.chance(0.4) { bytes[rng.below(bytes.size)] ^= 1 }
  if rng.chance(0.2) { bytes.grow_by(1 + rng.below(12), 1) }
  :save(path, bytes)
}

// This reads a copy, so that looking doesn't wake the real disks.
fn agrees(fs: FileSystem, model: Model) -> Bool {
  var probe = copy fs, stored = 0
  probe.cut_power_after(1 << 40)
  for path, item in model.items {
    entry = probe.info(path) catch Problem(_) { return false }
    match item {
      :folder => {
        if entry.kind != :folder { return false }
        inside = model.items.keys().filter(other => other != "" and parent_of(other) == path)
        names = inside.map(other => copy other[other.size - name_size(other)..]).sorted()
        entries = probe.list(path)
        if entries.map(listed => listed.name) != names { return false }
        expect entries == names.map(name => probe.info("{path}/{name}"))
      }
      :file(contents) => {
        if entry.kind != :file or probe.load(path) != model.read(path) { return false }
        parked = pieces_of(fs, path).filter(piece => piece.device != entry.home)
        expect entry.size == contents.size
          and entry.parked_bytes == parked.sum(piece => piece.size())
        stored += contents.count(byte => byte is not none)
      }
    }
  }

  // Copies mustn't hide a fault in what's stored.
  if fs.hardware.slots > 0 {
    probe.copies.drop_all()
    for path, item in model.items {
      if item is :file(_) { expect probe.load(path) == model.read(path) }
    }
  }

  check_parked_bytes(fs)
  expect fs.volume.catalog_room() == catalog_room(fs) and catalog_room(fs) >= 0
  room(fs.report()) == fs.hardware.parking_bytes + fs.hardware.disk_bytes.sum() - stored
}

// Batches are chosen by the catalog's totals, so a wrong one could leave bytes parked for good.
fn check_parked_bytes(fs: FileSystem) {
  catalog = fs.volume.catalog
  devices = fs.report().devices
  var bytes_on = List.filled(devices.size, List.filled(devices.size, 0))
  for id, node in catalog.nodes {
    pieces = node.extents.all()
    for piece in pieces { bytes_on[node.home][piece.device] += piece.size() }
    parked = pieces.filter(piece => piece.device != node.home).sum(piece => piece.size())
    expect node.parked_bytes == parked and node.stored_bytes == stored_bytes(node)
    for at in 0..devices.size {
      held = pieces.filter(piece => piece.device == at).sum(piece => piece.size())
      is_parked = at != node.home and held > 0
      is_whole = is_parked and at > 0 and held == stored_bytes(node)
      expected: Size? = if is_parked and not is_whole { held } else { none }
      backlog = catalog.backlog(node.home, u8(at))
      expect backlog.other_files.get(id) == expected and (node.whole_on == u8(at)) == is_whole
      expect backlog.whole_over(0).has(id) == is_whole
      if is_whole { expect backlog.whole_of_size(held).has(id) }
    }
  }

  for at, device in devices {
    expect device.parked_bytes == bytes_on.sum(totals => totals[at]) - bytes_on[at][at]
    expect catalog.bytes_parked_for(u8(at)) == bytes_on[at].sum() - bytes_on[at][at]
    for home, totals in bytes_on {
      backlog = catalog.backlog(u8(home), u8(at))
      expect catalog.bytes_on(u8(home), u8(at)) == totals[at]
      expect backlog.whole_bytes == backlog.whole_over(0).sum(id => catalog.node(id).stored_bytes)
    }
  }
}

fn room(report: Report) -> Int { report.devices.sum(device => device.room) }

fn write_size(call: Call) -> Size? {
  match call {
    :write(_, _, bytes) | :append(_, bytes) | :save(_, bytes) => bytes.size
    else => none
  }
}

// What NOTES.md says that a file or a folder takes of the catalog beside its name, and a range.
const entry_bytes = 44
const range_bytes = 34

// Works out the catalog's room from what's in it, and not from its own counts. It may fill three
// quarters of each half of the journal, less a frame's header and the top folder.
fn catalog_room(fs: FileSystem) -> Int {
  var left = (fs.hardware.catalog_bytes / 2 - 20) * 3 / 4 - 10
  for id, node in fs.volume.catalog.nodes {
    if id == root { continue }
    left -= entry_bytes + node.link.name.size + range_bytes * node.extents.all().size
  }

  left
}

// Returns no pieces if the file is missing.
fn pieces_of(fs: FileSystem, path: Str) -> List<Extent> {
  id = lookup.existing(fs.volume.catalog, path) catch _ { return [] }
  fs.volume.catalog.node(id).extents.all()
}

fn name_size(path: Str) -> Int { path.size - (path.find_last('/') else -1) - 1 }

// Whether a call that makes sense would need more of the catalog than is left.
fn would_overflow(fs: FileSystem, call: Call) -> Bool {
  need = match call {
    :make_folder(path) => entry_bytes + name_size(path)
    :rename(from, to) => name_size(to) - name_size(from)
    :write(path, offset, bytes) => write_need(fs, path, :at(offset), bytes.size)
    :append(path, bytes) => write_need(fs, path, :at_end, bytes.size)
    :save(path, bytes) => write_need(fs, path, :over_all, bytes.size)
    else => 0
  }

  need > catalog_room(fs)
}

// Makes the write's changes to a copy of the catalog, which has no limit, and sees what they take.
fn write_need(fs: FileSystem, path: Str, position: Position, size: Size) -> Int {
  var volume = copy fs.volume, catalog = copy fs.volume.catalog
  file = fs.destination(path, size)
  shares = placement.share_out(volume.availability(), file.home, size) else panic("it isn't :full")
  added = volume.allocate_shares(shares, position.offset(file.size))
  _ = catalog.apply_all(file.changes_for(added, position, size))
  catalog.snapshot_size - fs.volume.catalog.snapshot_size
}

// All that went home is reported. Each range that's left is tried on copies, to see that it can't
// go.
fn check_sent_home(earlier: FileSystem, fs: FileSystem) {
  (before, after) = (earlier.report(), fs.report())
  sent = after.bytes_sent_home - before.bytes_sent_home
  if homes_by_id(fs) == homes_by_id(earlier) {
    expect sent == before.parked_bytes - after.parked_bytes
  }

  // All else that the disks were given is from an always-on device that was over half full.
  written = written_to_disks(earlier, fs)
  flash = before.devices[0]
  expect 0 <= written - sent <= if flash.parked_bytes > flash.room { flash.parked_bytes } else { 0 }
  expect (after.batches_sent_home > before.batches_sent_home) == (sent > 0)
  for id, node in fs.volume.catalog.nodes {
    room_at_home = fs.volume.room(node.home)
    if room_at_home == 0 { continue }
    for (start, end) in ranges_off(node, node.home) {
      part = (start, min(end, start + room_at_home))
      expect move_need(fs, id, [part], node.home) > catalog_room(fs)
    }
  }
}

fn check_spin_ups(call: Call, before: Report, after: Report) {
  var woken = 0
  for at, device in after.devices {
    if device.is_awake and not before.devices[at].is_awake { woken += 1 }
  }

  if call is not :pass_time(_) { expect after.spin_ups == before.spin_ups + woken }
  if write_size(call) is some(size) {
    awake_room = before.devices.filter(device => device.is_awake).sum(device => device.room)
    expect (woken > 0) == (size > awake_room)
  } else if call is not (:read(_, _, _) | :pass_time(_) | :send_home | :compact) {
    expect woken == 0
  }

  for device in after.devices {
    expect device.activity.time_awake + device.activity.time_asleep == after.elapsed
  }
}

// How many of a range's bytes each device holds, of those that count.
fn held_bytes(
  fs: FileSystem,
  path: Str,
  start: Size,
  end: Size,
  counts: fn(Size) -> Bool,
) -> List<Int> {
  var held = List.filled(1 + fs.hardware.disk_bytes.size, 0)
  for piece in pieces_of(fs, path) {
    for at in max(start, piece.start)..min(end, piece.end) {
      if counts(at) { held[piece.device] += 1 }
    }
  }

  held
}

fn idle_since(fs: FileSystem, disk: Int) -> Duration? {
  fs.volume.bedtimes(fs.volume.rack.now, 0s).first_where(bedtime => bedtime.1 == disk)?.0
}

// Each device is read for just the bytes that it holds and that have no copy, and one that holds
// none is left as it was. Making a copy may read the rest of its block.
fn check_read(
  earlier: FileSystem,
  fs: FileSystem,
  edit slots: SlotModel,
  path: Str,
  offset: Size,
  size: Size,
) {
  (before, after) = (earlier.report(), fs.report())
  end = max(offset, min(offset + size, fs.info(path).size))
  held = held_bytes(earlier, path, offset, end, at => not slots.has_copy(path, at))
  from_copies = copied_bytes(slots, path, offset, end)
  made = slots.read(path, offset, end, after.elapsed, (from, to) => {
    block = held_bytes(earlier, path, from, to, _ => true)
    block.sum() > 0 and every at, count in block { count == 0 or after.devices[at].is_awake }
  })

  copied = held_bytes(earlier, path, 0, 1 << 56, at => made.any(((from, to)) => from <= at < to))
  for number, device in after.devices {
    was = before.devices[number]
    expect device.is_awake == (was.is_awake or held[number] > 0)
    asked = held[number] + if number == 0 { from_copies } else { 0 }
    expect 0 <= device.activity.bytes_read - was.activity.bytes_read - asked <= copied[number]
    written = device.activity.bytes_written - was.activity.bytes_written
    expect written == if number == 0 { copied.sum() } else { 0 }
    since: Duration? = if held[number] > 0 { after.elapsed } else { idle_since(earlier, number) }
    expect number == 0 or idle_since(fs, number) == since
  }
}

fn copied_bytes(slots: SlotModel, path: Str, start: Size, end: Size) -> Int {
  List.filled_by(end - start, at => start + at).count(at => slots.has_copy(path, at))
}

fn check_copies(fs: FileSystem, model: Model, slots: SlotModel) {
  report = fs.report()
  expect report.slots_in_use == slots.copies.size and report.reads_from_copies == slots.reads
  for path, _ in model.items {
    expect fs.info(path).copied_bytes == copied_bytes(slots, path, 0, model.read(path).size)
  }
}

// Returns the file system with the disks awake that a save needs to look at, or none if the call
// isn't compared. Those may wake only if all but the roomiest leave it short of room, and it isn't
// refused.
fn ready_to_compare(fs: FileSystem, model: Model, slots: SlotModel, call: Call) -> FileSystem? {
  :save(path, bytes) = call else return none
  contents = try model.contents(path)
  if contents.size != bytes.size or contents.has(none) { return none }
  held = held_bytes(fs, path, 0, bytes.size, at => not slots.has_copy(path, at))
  var ready = copy fs, most_room: Size? = none
  ready.cut_power_after(1 << 40)
  for at, device in fs.report().devices {
    if device.is_awake or held[at] == 0 { continue }
    ready.volume.wake(u8(at))
    most_room = max(device.room, most_room else 0)
  }

  last_room = most_room else return ready
  awake_room = ready.report().devices.filter(device => device.is_awake).sum(device => device.room)
  if awake_room - last_room >= bytes.size { return none }
  if bytes.size > room(fs.report()) or would_overflow(ready, call) { return none }
  ready
}

// Returns an earlier report, with the bytes that have been read since and their energy.
fn with_reads_of(take report: Report, fs: FileSystem, most_bytes: Size) -> Report {
  now = fs.report()
  var total = 0
  for at, edit device in report.devices {
    total += now.devices[at].activity.bytes_read - device.activity.bytes_read
    device.activity.bytes_read = now.devices[at].activity.bytes_read
    power = if at == 0 { fs.hardware.always_on_power } else { fs.hardware.disk_power }
    device.joules = power.joules(device.activity)
  }

  expect 0 < total <= most_bytes
  Report { ..report, joules: report.devices.sum(device => device.joules) }
}

// Each byte is read once, from its copy if it has one, and nothing else happens to any device.
fn check_skipped(earlier: FileSystem, fs: FileSystem, slots: SlotModel, path: Str, size: Size) {
  expect fs.volume.catalog == earlier.volume.catalog
  var held = held_bytes(earlier, path, 0, size, at => not slots.has_copy(path, at))
  held[0] += copied_bytes(slots, path, 0, size)
  for number, was in earlier.report().devices {
    device = fs.report().devices[number]
    bytes_read = was.activity.bytes_read + held[number]
    expect device.activity == Activity { ..was.activity, bytes_read }
    expect device.is_awake == was.is_awake and device.room == was.room
    expect idle_since(fs, number) == idle_since(earlier, number)
  }
}

fn run_history(take rng: Rng, hardware: Hardware, policy: Policy) {
  var fs = FileSystem.new(hardware, policy)
  var model = Model { items: Map.of_pairs([("", Item.folder)]) }
  var slots = SlotModel { block_bytes: hardware.block_bytes, slots: hardware.slots }
  for _ in 0..240 {
    check_copies(fs, model, slots)
    if rng.chance(if hardware.slots > 0 { 0.02 } else { 0.08 }) {
      damages: List<Damage> = [:lose_all, :keep_all, :tear(rng.below(1 << 30))]
      fs.cut_power_after(rng.below(12), damages[rng.below(3)])
    }

    call = if hardware.slots > 0 and rng.chance(0.4) {
      random_read(edit rng, model)
    } else if rng.chance(0.15) {
      random_resave(edit rng, model)
    } else {
      random_call(edit rng, hardware.disk_bytes.size)
    }

    earlier = copy fs
    before = fs.report()
    compared = ready_to_compare(earlier, model, slots, call)
    is_skipped = compared is not none and call is :save(path, bytes) and model.read(path) == bytes
    var changed = model
    makes_sense = changed.apply(call)
    perform(edit fs, call, model) catch e {
      match e {
        PowerLost(_) => {
          fs.restart()
          slots.copies.clear()
          if agrees(fs, changed) { model = changed }
        }
        Problem(problem) => {
          // A save may have been compared before it was refused.
          was = if compared is not none and call is :save(_, bytes) {
            with_reads_of(before, fs, bytes.size)
          } else {
            before
          }

          expect fs.report() == was and fs.volume.catalog == earlier.volume.catalog
          expect not is_skipped
          match problem {
            :full => { expect (write_size(call) else 0) > room(before) }
            :catalog_full => { expect makes_sense and would_overflow(earlier, call) }
            else => { expect not makes_sense }
          }
        }
      }

      expect agrees(fs, model)
      continue
    }

    if call is :save(path, bytes) and not is_skipped {
      slots.save(path, model.read(path).size, bytes.size, before.elapsed)
    }

    model = changed
    expect makes_sense and agrees(fs, model)
    expect fs.report().saves_skipped == before.saves_skipped + Int(is_skipped)
    if is_skipped and compared is some(ready) and call is :save(path, bytes) {
      check_skipped(ready, fs, slots, path, bytes.size)
      continue
    }

    expect not would_overflow(compared else earlier, call)
    check_spin_ups(call, before, fs.report())
    if call is :send_home {
      check_sent_home(earlier, fs)
      check_none_left_parked(fs, catalog_room(fs))
    }

    if call is :read(path, offset, size) {
      check_read(earlier, fs, edit slots, path, offset, size)
    } else {
      slots.follow(call, model)
    }
  }
}

fn run_on_three_disks(seed: Int, catalog_bytes: Int) {
  hardware = Hardware { disk_bytes: [60, 40, 30], catalog_bytes, parking_bytes: 16, slots: 0 }
  policy = Policy { idle_timeout: 20s, batch_bytes: 20, upkeep_interval: 10m }
  run_history(random.new(seed), hardware, policy)
}

test "the files match a map of paths, through power cuts and full disks" (seed: Int) {
  run_on_three_disks(seed, 10_000)
}

test "the files match a map of paths, with a catalog that's often full" (seed: Int) {
  run_on_three_disks(seed, 1400)
}

// With `has_slots`, the copies are also compared with a plain list.
fn run_on_any_hardware(seed: Int, has_slots: Bool) {
  var rng = random.new(seed)
  for _ in 0..4 {
    disk_count = 1 + rng.below(5)
    hardware = Hardware {
      disk_bytes: List.filled_by(disk_count, _ => draw(edit rng, 0, [0, 10, 60, 60, 200, 1 << 47])),
      catalog_bytes: draw(edit rng, 256, [256, 1000, 2000, 2000, 4000, 20_000]),
      parking_bytes: draw(edit rng, 0, [0, 10, 30, 200]),
      block_bytes: if has_slots { draw(edit rng, 1, [1, 5, 12, 12, 100]) } else { 1 },
      slots: if has_slots { draw(edit rng, 1, [1, 4, 9, 9, 100]) } else { 0 },
    }

    policy = Policy {
      idle_timeout: draw(edit rng, 0, [0, 30, 60, 1000]) * 1s,
      batch_bytes: draw(edit rng, 0, [1, 10, 50, 1 << 20]),
      together_within: draw(edit rng, 0, [0, 60, 1000]) * 1s,
      upkeep_interval: if rng.chance(0.3) { none } else { draw(edit rng, 1, [30, 1000]) * 1s },
    }

    run_history(random.new(rng.below(1 << 40)), hardware, policy)
  }
}

test "the files match a map of paths, on any hardware and with any policy" (seed: Int) {
  run_on_any_hardware(seed, false)
}

test "the copies match a plain list, with any slots and blocks" (seed: Int) {
  run_on_any_hardware(seed, true)
}

test "the copies match a plain list, when they compete for a few slots" (seed: Int) {
  var rng = random.new(seed)
  (block_bytes, slots) = (2 + rng.below(10), 1 + rng.below(8))
  hardware = Hardware { disk_bytes: [200, 100, 60], parking_bytes: 16, block_bytes, slots }
  run_history(rng, hardware, Policy { idle_timeout: 20s, batch_bytes: 50, upkeep_interval: 10m })
}

// The files are as large as the disks' free runs, so some of their pieces can't be joined, and
// which those are keeps changing. A folder's name takes up whatever room the catalog gains.
test "a crowded catalog holds back no join or batch that it has room for" (seed: Int) {
  var rng = random.new(seed)
  disk_bytes: List<Capacity> = List.filled_by(1 + rng.below(3), _ => 40 + rng.below(100))
  hardware = Hardware { disk_bytes, catalog_bytes: 4000, parking_bytes: rng.below(20) }
  var fs = FileSystem.new(hardware, Policy { upkeep_interval: 10m }), name = "f"
  fs.make_folder(name)
  for _ in 0..300 {
    path = paths[rng.below(4)]
    bytes = List.filled(1 + rng.below(30), u8(1))
    match rng.below(10) {
      0..=2 => fs.append(path, bytes)
      3 => fs.write(path, rng.below(60), bytes)
      4 => fs.resize(path, rng.below(60))
      5 => fs.pass_time(rng.below(600) * 1s)
      6 => fs.set_home(path, 1 + rng.below(disk_bytes.size))
      else => {
        size = max(1, name.size + catalog_room(fs) - rng.below(3) * rng.below(100))
        other = "f".repeat(size)
        fs.rename(name, other)
        name = other
      }
    } catch Problem(_) {}

    var sent = copy fs
    sent.send_home()
    check_sent_home(fs, sent)
    fs.pass_time(0s)
    if catalog_room(fs) < range_bytes {
      var compacted = copy fs
      compacted.compact()
      expect catalog_room(compacted) == catalog_room(fs)
    }
  }
}

// What a disk holds of a file, and all that the file stores.
fn held_by(node: Node, disk: Int) -> Int {
  node.extents.all().filter(piece => piece.device == disk).sum(piece => piece.size())
}

fn stored_bytes(node: Node) -> Int { node.extents.all().sum(piece => piece.size()) }

fn room_for(fs: FileSystem, node: Node, disk: Int) -> Int {
  fs.report().devices[disk].room + held_by(node, disk)
}

// Returns the ranges of a file that aren't on a disk, with those that touch as one.
fn ranges_off(node: Node, disk: Int) -> List<(Size, Size)> {
  var ranges = List<(Size, Size)>()
  for piece in node.extents.all().filter(piece => piece.device != disk) {
    if ranges.last() is some((start, end)) and end == piece.start {
      ranges[ranges.size - 1] = (start, piece.end)
    } else {
      ranges.push((piece.start, piece.end))
    }
  }

  ranges
}

// Moves ranges of a file in a copy of the catalog, and sees what that takes.
fn move_need(fs: FileSystem, id: Id, ranges: [(Size, Size)], disk: u8) -> Int {
  var volume = copy fs.volume, catalog = copy fs.volume.catalog, targets = List<Extent>()
  for (start, end) in ranges { volume.allocate(disk, start, end, edit targets) }
  _ = catalog.apply_all(targets.map(target => Change.place(id, target)))
  catalog.snapshot_size - fs.volume.catalog.snapshot_size
}

// Each file that's still parked is tried on every disk that has room for it.
fn check_none_left_parked(fs: FileSystem, max_growth: Int) {
  for id, node in fs.volume.catalog.nodes {
    if node.parked_bytes == 0 { continue }
    for disk in 1..=fs.hardware.disk_bytes.size {
      if room_for(fs, node, disk) < stored_bytes(node) { continue }
      expect move_need(fs, id, ranges_off(node, disk), u8(disk)) > max_growth
    }
  }
}

// The upkeep may take half of the room that's left beyond what joining could free.
fn check_upkeep(edit fs: FileSystem) {
  fs.pass_time(1h - fs.report().elapsed + fs.report().elapsed.round_down(1h))
  check_none_left_parked(fs, max(0, catalog_room(fs) - fs.volume.catalog.seams * range_bytes) / 2)
}

// Where the only file that's parked should be at home after `send_home`, given room in the catalog.
fn expected_home(fs: FileSystem, node: Node) -> Int {
  disks = List.filled_by(fs.hardware.disk_bytes.size, at => at + 1)
  roomy = disks.filter(disk => room_for(fs, node, disk) >= stored_bytes(node))
  if roomy.is_empty() or roomy.has(Int(node.home)) { return node.home }
  if roomy.first_where(disk => held_by(node, disk) == stored_bytes(node)) is some(disk) {
    return disk
  }

  roomy.sorted_by(disk => (-room_for(fs, node, disk), disk))[0]
}

// Only a parked file may get a new home, and then it's all there.
fn check_new_homes(before: FileSystem, after: FileSystem, has_catalog_room: Bool) {
  nodes = before.volume.catalog.nodes
  is_alone = nodes.count((_, node) => node.parked_bytes > 0) == 1
  for id, was in nodes {
    now = after.volume.catalog.node(id)
    expect now.home == was.home or (was.parked_bytes > 0 and now.parked_bytes == 0)
    if was.parked_bytes > 0 and is_alone and has_catalog_room {
      expect now.home == expected_home(before, was)
      if held_by(was, now.home) == stored_bytes(was) { expect disks_have_rested(before, after) }
    }
  }
}

fn homes_by_id(fs: FileSystem) -> Map<Id, u8> {
  Map.of_pairs(fs.volume.catalog.nodes.map((id, node) => (id, node.home)))
}

fn check_comes_to_rest(take fs: FileSystem, has_restarts: Bool) {
  for upkeep in 1..=12 {
    before = homes_by_id(fs)
    check_upkeep(edit fs)
    if has_restarts { fs.restart() }
    if upkeep > 4 { expect homes_by_id(fs) == before }
  }

  settled = copy fs
  for _ in 0..4 {
    check_upkeep(edit fs)
    if has_restarts { fs.restart() }
    expect disks_have_rested(settled, fs) and homes_by_id(fs) == homes_by_id(settled)
  }
}

// Files that are used together outgrow their disks and compete for the others. In half of the
// offices, a folder's name takes up most of the catalog's room.
fn run_crowded_office(seed: Int) {
  var rng = random.new(seed), name = "f"
  (is_catalog_full, file_count) = (rng.chance(0.5), 2 + rng.below(7))
  disk_bytes: List<Capacity> = List.filled_by(2 + rng.below(3), _ => 20 + rng.below(100))
  hardware = Hardware { disk_bytes, catalog_bytes: 40_000, parking_bytes: rng.below(60) }
  var fs = FileSystem.new(hardware, Policy { upkeep_interval: 1h, batch_bytes: 1 + rng.below(200) })
  fs.make_folder(name)
  for step in 1..=100 {
    path = "{rng.below(file_count)}"
    bytes = List.filled(1 + rng.below(20), u8(1))
    match rng.below(12) {
      0..=2 => fs.append(path, bytes)
      3 => fs.write(path, rng.below(80), bytes)
      4 => fs.resize(path, rng.below(60))
      5 => fs.set_home(path, 1 + rng.below(disk_bytes.size))
      6 => fs.pass_time(rng.below(600) * 1s)
      7 => check_upkeep(edit fs)
      8 | 9 => {
        other = "{rng.below(file_count)}"
        for _ in 0..3 {
          fs.pass_time(2m)
          for used in [path, other] { _ = fs.read(used, 0, 1) }
        }
      }
      else => if is_catalog_full {
        longer = "f".repeat(max(1, name.size + catalog_room(fs) - rng.below(3) * rng.below(150)))
        fs.rename(name, longer)
        name = longer
      }
    } catch Problem(_) {}

    var sent = copy fs
    sent.send_home()
    check_sent_home(fs, sent)
    check_none_left_parked(sent, catalog_room(sent))
    check_new_homes(fs, sent, not is_catalog_full)
    if step % 20 == 0 { check_comes_to_rest(fs, rng.chance(0.5)) }
  }
}

test "no file is left parked beside a disk with room for it, and files come to rest" (seed: Int) {
  run_crowded_office(seed)
}

// In these, the catalog has room for only a part of what regrouping asks for.
test "files come to rest though they can't be grouped" {
  run_crowded_office(each(89, 2157, 4339, 6035, 6574, 6756, 8470, 8740, 10_334, 10_523))
}
