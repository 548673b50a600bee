// Runs long random histories, with power cuts, on the file system and on a plain map of paths. The
// devices are tiny, so that they and the catalog are often full.
//
// They're beside sleepfs.stet so that they can see a file's pieces, which no public call shows.
import random { Rng }
import ./core/extents { Extent }
import ./core/placement
import ./tests/audits {
  catalog_room, check_none_left_parked, check_sent_home, entry_bytes, stored_bytes,
}
import ./tests/draws { draw }
import ./tests/model { Call, Item, Model, parent_of }
import ./tests/slot_model { SlotModel }

pub fn volume_of(fs: FileSystem) -> read Volume { fs.volume }

pub fn hardware_of(fs: FileSystem) -> read Hardware { fs.hardware }

fn perform(edit fs: FileSystem, call: Call, model: Model) {
  match call {
    :write(path, offset, bytes) => fs.write(path, offset, bytes)
    :append(path, bytes) => fs.append(path, bytes)
    :save(path, bytes) => fs.save(path, bytes)
    :resize(path, size) => fs.resize(path, size)
    :read(path, offset, size) => {
      found = fs.read(path, offset, size)
      whole = model.read(path)
      expect found == whole[min(offset, whole.size)..].first_items(size)
    }
    :make_folder(path) => fs.make_folder(path)
    :rename(from, to) => fs.rename(from, to)
    :remove(path) => fs.remove(path)
    :set_home(path, disk) => fs.set_home(path, disk)
    :pass_time(time) => fs.pass_time(time)
    :send_home => fs.send_home()
    :compact => fs.compact()
    :regroup => for group in fs.regroup() {
      expect group.all(path => fs.info(path).home == fs.info(group[0]).home)
    }
  }
}

const paths: List<Text> = ["a", "b", "c", "d", "a/a", "a/b", "b/a", "a/a/a"]

fn random_call(edit rng: Rng, disk_count: Size) -> Call {
  path = paths[rng.below(paths.size)]
  longest = if rng.chance(0.2) { 50 } else { 8 }
  size = rng.below(longest)
  bytes = rng.bytes(size)
  match rng.below(26) {
    0..=5 => :write(path, rng.below(40), bytes)
    6 | 7 => :append(path, bytes)
    8 => :save(path, bytes)
    9 => :resize(path, rng.below(40))
    10..=12 => :read(path, rng.below(30), rng.below(40))
    13 | 14 => :make_folder(path)
    15 => :rename(path, paths[rng.below(paths.size)])
    16 | 17 => :remove(path)
    18 => :set_home(path, 1 + rng.below(disk_count))
    19 => :send_home
    20 => :regroup
    21 => :compact
    else => :pass_time(rng.below(60) * 1s)
  }
}

// Copies take many reads of the same files to fill their slots and to become favorites.
fn random_read(edit rng: Rng, model: Model) -> Call {
  files = paths.filter(path => not model.read(path).is_empty())
  if files.is_empty() { return :pass_time(30s) }
  path = files[rng.below(files.size)]
  :read(path, rng.below(model.read(path).size), 1 + draw(edit rng, 0, [0, 10, 40]))
}

// Saves what a file has, or that with one byte changed or with more at its end.
fn random_resave(edit rng: Rng, model: Model) -> Call {
  files = paths.filter(path => model.contents(path) is not none)
  if files.is_empty() { return :pass_time(30s) }
  path = files[rng.below(files.size)]
  var bytes = model.read(path)
  if not bytes.is_empty() and rng.chance(0.4) { bytes[rng.below(bytes.size)] ^= 1 }
  if rng.chance(0.2) { bytes.grow_by(1 + rng.below(12), 1) }
  :save(path, bytes)
}

// This reads a copy, so that looking doesn't wake the real disks.
fn agrees(fs: FileSystem, model: Model) -> Bool {
  var probe = copy fs, stored = 0
  probe.cut_power_after(1 << 40)
  for path, item in model.items {
    entry = probe.info(path) catch Problem(_) { return false }
    match item {
      :folder => {
        if entry.kind != :folder { return false }
        inside = model.items.keys().filter(other => other != "" and parent_of(other) == path)
        names = inside.map(other => copy other[other.size - name_size(other)..]).sorted()
        entries = probe.list(path)
        if entries.map(listed => listed.name) != names { return false }
        expect entries == names.map(name => probe.info("{path}/{name}"))
      }
      :file(contents) => {
        if entry.kind != :file or probe.load(path) != model.read(path) { return false }
        parked = pieces_of(fs, path).filter(piece => piece.device != entry.home)
        expect entry.size == contents.size
          and entry.parked_bytes == parked.sum(piece => piece.size())
        stored += contents.count(byte => byte is not none)
      }
    }
  }

  // Copies mustn't hide a fault in what's stored.
  if fs.hardware.slots > 0 {
    probe.copies.drop_all()
    for path, item in model.items {
      if item is :file(_) { expect probe.load(path) == model.read(path) }
    }
  }

  check_parked_bytes(fs)
  expect fs.volume.catalog_room() == catalog_room(fs) and catalog_room(fs) >= 0
  room(fs.report()) == fs.hardware.parking_bytes + fs.hardware.disk_bytes.sum() - stored
}

// Batches are chosen by the catalog's totals, so a wrong one could leave bytes parked for good.
fn check_parked_bytes(fs: FileSystem) {
  catalog = fs.volume.catalog
  devices = fs.report().devices
  var bytes_on = List.filled(devices.size, List.filled(devices.size, 0))
  for id, node in catalog.nodes {
    pieces = node.extents.all()
    for piece in pieces { bytes_on[node.home][piece.device] += piece.size() }
    parked = pieces.filter(piece => piece.device != node.home).sum(piece => piece.size())
    expect node.parked_bytes == parked and node.stored_bytes == stored_bytes(node)
    for at in 0..devices.size {
      held = pieces.filter(piece => piece.device == at).sum(piece => piece.size())
      is_parked = at != node.home and held > 0
      is_whole = is_parked and at > 0 and held == stored_bytes(node)
      expected: Size? = if is_parked and not is_whole { held } else { none }
      backlog = catalog.backlog(node.home, u8(at))
      expect backlog.other_files.get(id) == expected and (node.whole_on == u8(at)) == is_whole
      expect backlog.whole_over(0).has(id) == is_whole
      if is_whole { expect backlog.whole_of_size(held).has(id) }
    }
  }

  for at, device in devices {
    expect device.parked_bytes == bytes_on.sum(totals => totals[at]) - bytes_on[at][at]
    expect catalog.bytes_parked_for(u8(at)) == bytes_on[at].sum() - bytes_on[at][at]
    for home, totals in bytes_on {
      backlog = catalog.backlog(u8(home), u8(at))
      expect catalog.bytes_on(u8(home), u8(at)) == totals[at]
      expect backlog.whole_bytes == backlog.whole_over(0).sum(id => catalog.node(id).stored_bytes)
    }
  }
}

fn room(report: Report) -> Int { report.devices.sum(device => device.room) }

fn write_size(call: Call) -> Size? {
  match call {
    :write(_, _, bytes) | :append(_, bytes) | :save(_, bytes) => bytes.size
    else => none
  }
}

// Returns no pieces if the file is missing.
fn pieces_of(fs: FileSystem, path: Str) -> List<Extent> {
  id = lookup.existing(fs.volume.catalog, path) catch _ { return [] }
  fs.volume.catalog.node(id).extents.all()
}

fn name_size(path: Str) -> Int { path.size - (path.find_last('/') else -1) - 1 }

// Whether a call that makes sense would need more of the catalog than is left.
fn would_overflow(fs: FileSystem, call: Call) -> Bool {
  need = match call {
    :make_folder(path) => entry_bytes + name_size(path)
    :rename(from, to) => name_size(to) - name_size(from)
    :write(path, offset, bytes) => write_need(fs, path, :at(offset), bytes.size)
    :append(path, bytes) => write_need(fs, path, :at_end, bytes.size)
    :save(path, bytes) => write_need(fs, path, :over_all, bytes.size)
    else => 0
  }

  need > catalog_room(fs)
}

// Makes the write's changes to a copy of the catalog, which has no limit, and sees what they take.
fn write_need(fs: FileSystem, path: Str, position: Position, size: Size) -> Int {
  var volume = copy fs.volume, catalog = copy fs.volume.catalog
  file = fs.destination(path, size)
  shares = placement.share_out(volume.availability(), file.home, size) else panic("it isn't :full")
  added = volume.allocate_shares(shares, position.offset(file.size))
  _ = catalog.apply_all(file.changes_for(added, position, size))
  catalog.snapshot_size - fs.volume.catalog.snapshot_size
}

fn check_spin_ups(call: Call, before: Report, after: Report) {
  var woken = 0
  for at, device in after.devices {
    if device.is_awake and not before.devices[at].is_awake { woken += 1 }
  }

  if call is not :pass_time(_) { expect after.spin_ups == before.spin_ups + woken }
  if write_size(call) is some(size) {
    awake_room = before.devices.filter(device => device.is_awake).sum(device => device.room)
    expect (woken > 0) == (size > awake_room)
  } else if call is not (:read(_, _, _) | :pass_time(_) | :send_home | :compact) {
    expect woken == 0
  }

  for device in after.devices {
    expect device.activity.time_awake + device.activity.time_asleep == after.elapsed
  }
}

// How many of a range's bytes each device holds, of those that count.
fn held_bytes(
  fs: FileSystem,
  path: Str,
  start: Size,
  end: Size,
  counts: fn(Size) -> Bool,
) -> List<Int> {
  var held = List.filled(1 + fs.hardware.disk_bytes.size, 0)
  for piece in pieces_of(fs, path) {
    for at in max(start, piece.start)..min(end, piece.end) {
      if counts(at) { held[piece.device] += 1 }
    }
  }

  held
}

fn idle_since(fs: FileSystem, disk: Int) -> Duration? {
  fs.volume.bedtimes(fs.volume.rack.now, 0s).first_where(bedtime => bedtime.1 == disk)?.0
}

// Each device is read for just the bytes that it holds and that have no copy, and one that holds
// none is left as it was. Making a copy may read the rest of its block.
fn check_read(
  earlier: FileSystem,
  fs: FileSystem,
  edit slots: SlotModel,
  path: Str,
  offset: Size,
  size: Size,
) {
  (before, after) = (earlier.report(), fs.report())
  end = max(offset, min(offset + size, fs.info(path).size))
  held = held_bytes(earlier, path, offset, end, at => not slots.has_copy(path, at))
  from_copies = copied_bytes(slots, path, offset, end)
  made = slots.read(path, offset, end, after.elapsed, (from, to) => {
    block = held_bytes(earlier, path, from, to, _ => true)
    block.sum() > 0 and every at, count in block { count == 0 or after.devices[at].is_awake }
  })

  copied = held_bytes(earlier, path, 0, 1 << 56, at => made.any(((from, to)) => from <= at < to))
  for number, device in after.devices {
    was = before.devices[number]
    expect device.is_awake == (was.is_awake or held[number] > 0)
    asked = held[number] + if number == 0 { from_copies } else { 0 }
    expect 0 <= device.activity.bytes_read - was.activity.bytes_read - asked <= copied[number]
    written = device.activity.bytes_written - was.activity.bytes_written
    expect written == if number == 0 { copied.sum() } else { 0 }
    since: Duration? = if held[number] > 0 { after.elapsed } else { idle_since(earlier, number) }
    expect number == 0 or idle_since(fs, number) == since
  }
}

fn copied_bytes(slots: SlotModel, path: Str, start: Size, end: Size) -> Int {
  List.filled_by(end - start, at => start + at).count(at => slots.has_copy(path, at))
}

fn check_copies(fs: FileSystem, model: Model, slots: SlotModel) {
  report = fs.report()
  expect report.slots_in_use == slots.copies.size and report.reads_from_copies == slots.reads
  for path, _ in model.items {
    expect fs.info(path).copied_bytes == copied_bytes(slots, path, 0, model.read(path).size)
  }
}

// Returns the file system with the disks awake that a save needs to look at, or none if the call
// isn't compared. Those may wake only if all but the roomiest leave it short of room, and it isn't
// refused.
fn ready_to_compare(fs: FileSystem, model: Model, slots: SlotModel, call: Call) -> FileSystem? {
  :save(path, bytes) = call else return none
  contents = try model.contents(path)
  if contents.size != bytes.size or contents.has(none) { return none }
  held = held_bytes(fs, path, 0, bytes.size, at => not slots.has_copy(path, at))
  var ready = copy fs, most_room: Size? = none
  ready.cut_power_after(1 << 40)
  for at, device in fs.report().devices {
    if device.is_awake or held[at] == 0 { continue }
    ready.volume.wake(u8(at))
    most_room = max(device.room, most_room else 0)
  }

  last_room = most_room else return ready
  awake_room = ready.report().devices.filter(device => device.is_awake).sum(device => device.room)
  if awake_room - last_room >= bytes.size { return none }
  if bytes.size > room(fs.report()) or would_overflow(ready, call) { return none }
  ready
}

// Returns an earlier report, with the bytes that have been read since and their energy.
fn with_reads_of(take report: Report, fs: FileSystem, most_bytes: Size) -> Report {
  now = fs.report()
  var total = 0
  for at, edit device in report.devices {
    total += now.devices[at].activity.bytes_read - device.activity.bytes_read
    device.activity.bytes_read = now.devices[at].activity.bytes_read
    power = if at == 0 { fs.hardware.always_on_power } else { fs.hardware.disk_power }
    device.joules = power.joules(device.activity)
  }

  expect 0 < total <= most_bytes
  Report { ..report, joules: report.devices.sum(device => device.joules) }
}

// Each byte is read once, from its copy if it has one, and nothing else happens to any device.
fn check_skipped(earlier: FileSystem, fs: FileSystem, slots: SlotModel, path: Str, size: Size) {
  expect fs.volume.catalog == earlier.volume.catalog
  var held = held_bytes(earlier, path, 0, size, at => not slots.has_copy(path, at))
  held[0] += copied_bytes(slots, path, 0, size)
  for number, was in earlier.report().devices {
    device = fs.report().devices[number]
    bytes_read = was.activity.bytes_read + held[number]
    expect device.activity == Activity { ..was.activity, bytes_read }
    expect device.is_awake == was.is_awake and device.room == was.room
    expect idle_since(fs, number) == idle_since(earlier, number)
  }
}

fn run_history(take rng: Rng, hardware: Hardware, policy: Policy) {
  var fs = FileSystem.new(hardware, policy)
  var model = Model { items: Map.of_pairs([("", Item.folder)]) }
  var slots = SlotModel { block_bytes: hardware.block_bytes, slots: hardware.slots }
  for _ in 0..240 {
    check_copies(fs, model, slots)
    if rng.chance(if hardware.slots > 0 { 0.02 } else { 0.08 }) {
      damages: List<Damage> = [:lose_all, :keep_all, :tear(rng.below(1 << 30))]
      fs.cut_power_after(rng.below(12), damages[rng.below(3)])
    }

    call = if hardware.slots > 0 and rng.chance(0.4) {
      random_read(edit rng, model)
    } else if rng.chance(0.15) {
      random_resave(edit rng, model)
    } else {
      random_call(edit rng, hardware.disk_bytes.size)
    }

    earlier = copy fs
    before = fs.report()
    compared = ready_to_compare(earlier, model, slots, call)
    is_skipped = compared is not none and call is :save(path, bytes) and model.read(path) == bytes
    var changed = model
    makes_sense = changed.apply(call)
    perform(edit fs, call, model) catch e {
      match e {
        PowerLost(_) => {
          fs.restart()
          slots.copies.clear()
          if agrees(fs, changed) { model = changed }
        }
        Problem(problem) => {
          // A save may have been compared before it was refused.
          was = if compared is not none and call is :save(_, bytes) {
            with_reads_of(before, fs, bytes.size)
          } else {
            before
          }

          expect fs.report() == was and fs.volume.catalog == earlier.volume.catalog
          expect not is_skipped
          match problem {
            :full => { expect (write_size(call) else 0) > room(before) }
            :catalog_full => { expect makes_sense and would_overflow(earlier, call) }
            else => { expect not makes_sense }
          }
        }
      }

      expect agrees(fs, model)
      continue
    }

    if call is :save(path, bytes) and not is_skipped {
      slots.save(path, model.read(path).size, bytes.size, before.elapsed)
    }

    model = changed
    expect makes_sense and agrees(fs, model)
    expect fs.report().saves_skipped == before.saves_skipped + Int(is_skipped)
    if is_skipped and compared is some(ready) and call is :save(path, bytes) {
      check_skipped(ready, fs, slots, path, bytes.size)
      continue
    }

    expect not would_overflow(compared else earlier, call)
    check_spin_ups(call, before, fs.report())
    if call is :send_home {
      check_sent_home(earlier, fs)
      check_none_left_parked(fs, catalog_room(fs))
    }

    if call is :read(path, offset, size) {
      check_read(earlier, fs, edit slots, path, offset, size)
    } else {
      slots.follow(call, model)
    }
  }
}

fn run_on_three_disks(seed: Int, catalog_bytes: Int) {
  hardware = Hardware { disk_bytes: [60, 40, 30], catalog_bytes, parking_bytes: 16, slots: 0 }
  policy = Policy { idle_timeout: 20s, batch_bytes: 20, upkeep_interval: 10m }
  run_history(random.new(seed), hardware, policy)
}

test "the files match a map of paths, through power cuts and full disks" (seed: Int) {
  run_on_three_disks(seed, 10_000)
}

test "the files match a map of paths, with a catalog that's often full" (seed: Int) {
  run_on_three_disks(seed, 1400)
}

// With `has_slots`, the copies are also compared with a plain list.
fn run_on_any_hardware(seed: Int, has_slots: Bool) {
  var rng = random.new(seed)
  for _ in 0..4 {
    disk_count = 1 + rng.below(5)
    hardware = Hardware {
      disk_bytes: List.filled_by(disk_count, _ => draw(edit rng, 0, [0, 10, 60, 60, 200, 1 << 47])),
      catalog_bytes: draw(edit rng, 256, [256, 1000, 2000, 2000, 4000, 20_000]),
      parking_bytes: draw(edit rng, 0, [0, 10, 30, 200]),
      block_bytes: if has_slots { draw(edit rng, 1, [1, 5, 12, 12, 100]) } else { 1 },
      slots: if has_slots { draw(edit rng, 1, [1, 4, 9, 9, 100]) } else { 0 },
    }

    policy = Policy {
      idle_timeout: draw(edit rng, 0, [0, 30, 60, 1000]) * 1s,
      batch_bytes: draw(edit rng, 0, [1, 10, 50, 1 << 20]),
      together_within: draw(edit rng, 0, [0, 60, 1000]) * 1s,
      upkeep_interval: if rng.chance(0.3) { none } else { draw(edit rng, 1, [30, 1000]) * 1s },
    }

    run_history(random.new(rng.below(1 << 40)), hardware, policy)
  }
}

test "the files match a map of paths, on any hardware and with any policy" (seed: Int) {
  run_on_any_hardware(seed, false)
}

test "the copies match a plain list, with any slots and blocks" (seed: Int) {
  run_on_any_hardware(seed, true)
}

test "the copies match a plain list, when they compete for a few slots" (seed: Int) {
  var rng = random.new(seed)
  (block_bytes, slots) = (2 + rng.below(10), 1 + rng.below(8))
  hardware = Hardware { disk_bytes: [200, 100, 60], parking_bytes: 16, block_bytes, slots }
  run_history(rng, hardware, Policy { idle_timeout: 20s, batch_bytes: 50, upkeep_interval: 10m })
}
