// Compares the file system with its models, and checks what one call did to the devices.
import sleepfs { FileSystem, Problem, Report, drop_copies, hardware_of, volume_of, write_need }
import ../../core/extents { Extent }
import ../../core/lookup
import ../audits { catalog_room, entry_bytes, stored_bytes }
import ./model { Call, Model, parent_of }
import ./slot_model { SlotModel }

// This reads a copy, so that looking doesn't wake the real disks.
pub fn agrees(fs: FileSystem, model: Model) -> Bool {
  var probe = copy fs, stored = 0
  probe.cut_power_after(1 << 40)
  for path, item in model.items {
    entry = probe.info(path) catch Problem(_) { return false }
    match item {
      :folder => {
        if entry.kind != :folder { return false }
        inside = model.items.keys().filter(other => other != "" and parent_of(other) == path)
        names = inside.map(other => copy other[other.size - name_size(other)..]).sorted()
        entries = probe.list(path)
        if entries.map(listed => listed.name) != names { return false }
        expect entries == names.map(name => probe.info("{path}/{name}"))
      }
      :file(contents) => {
        if entry.kind != :file or probe.load(path) != model.read(path) { return false }
        parked = pieces_of(fs, path).filter(piece => piece.device != entry.home)
        expect entry.size == contents.size
          and entry.parked_bytes == parked.sum(piece => piece.size())
        stored += contents.count(byte => byte is not none)
      }
    }
  }

  // Copies mustn't hide a fault in what's stored.
  if hardware_of(fs).slots > 0 {
    drop_copies(edit probe)
    for path, item in model.items {
      if item is :file(_) { expect probe.load(path) == model.read(path) }
    }
  }

  check_parked_bytes(fs)
  expect volume_of(fs).catalog_room() == catalog_room(fs) and catalog_room(fs) >= 0
  total_room(fs.report())
    == hardware_of(fs).parking_bytes + hardware_of(fs).disk_bytes.sum() - stored
}

// Batches are chosen by the catalog's totals, so a wrong one could leave bytes parked for good.
fn check_parked_bytes(fs: FileSystem) {
  catalog = volume_of(fs).catalog
  devices = fs.report().devices
  var bytes_on = List.filled(devices.size, List.filled(devices.size, 0))
  for id, node in catalog.nodes {
    pieces = node.extents.all()
    for piece in pieces { bytes_on[node.home][piece.device] += piece.size() }
    parked = pieces.filter(piece => piece.device != node.home).sum(piece => piece.size())
    expect node.parked_bytes == parked and node.stored_bytes == stored_bytes(node)
    for at in 0..devices.size {
      held = pieces.filter(piece => piece.device == at).sum(piece => piece.size())
      is_parked = at != node.home and held > 0
      is_whole = is_parked and at > 0 and held == stored_bytes(node)
      expected: Size? = if is_parked and not is_whole { held } else { none }
      backlog = catalog.backlog(node.home, u8(at))
      expect backlog.other_files.get(id) == expected and (node.whole_on == u8(at)) == is_whole
      expect backlog.whole_over(0).has(id) == is_whole
      if is_whole { expect backlog.whole_of_size(held).has(id) }
    }
  }

  for at, device in devices {
    expect device.parked_bytes == bytes_on.sum(totals => totals[at]) - bytes_on[at][at]
    expect catalog.bytes_parked_for(u8(at)) == bytes_on[at].sum() - bytes_on[at][at]
    for home, totals in bytes_on {
      backlog = catalog.backlog(u8(home), u8(at))
      expect catalog.bytes_on(u8(home), u8(at)) == totals[at]
      expect backlog.whole_bytes == backlog.whole_over(0).sum(id => catalog.node(id).stored_bytes)
    }
  }
}

pub fn total_room(report: Report) -> Int { report.devices.sum(device => device.room) }

pub fn write_size(call: Call) -> Size? {
  match call {
    :write(_, _, bytes) | :append(_, bytes) | :save(_, bytes) => bytes.size
    else => none
  }
}

// Returns no pieces if the file is missing.
fn pieces_of(fs: FileSystem, path: Str) -> List<Extent> {
  id = lookup.existing(volume_of(fs).catalog, path) catch _ { return [] }
  volume_of(fs).catalog.node(id).extents.all()
}

fn name_size(path: Str) -> Int { path.size - (path.find_last('/') else -1) - 1 }

// Whether a call that makes sense would need more of the catalog than is left.
pub fn would_overflow(fs: FileSystem, call: Call) -> Bool {
  need = match call {
    :make_folder(path) => entry_bytes + name_size(path)
    :rename(from, to) => name_size(to) - name_size(from)
    :write(path, offset, bytes) => write_need(fs, path, :at(offset), bytes.size)
    :append(path, bytes) => write_need(fs, path, :at_end, bytes.size)
    :save(path, bytes) => write_need(fs, path, :over_all, bytes.size)
    else => 0
  }

  need > catalog_room(fs)
}

// What holds of every call that succeeds, but for a save.
pub fn check_made(earlier: FileSystem, fs: FileSystem, call: Call) {
  expect fs.report().saves_skipped == earlier.report().saves_skipped
  expect not would_overflow(earlier, call)
  check_spin_ups(call, earlier.report(), fs.report())
}

pub fn check_spin_ups(call: Call, before: Report, after: Report) {
  var woken = 0
  for at, device in after.devices {
    if device.is_awake and not before.devices[at].is_awake { woken += 1 }
  }

  if call is not :pass_time(_) { expect after.spin_ups == before.spin_ups + woken }
  if write_size(call) is some(size) {
    awake_room = before.devices.filter(device => device.is_awake).sum(device => device.room)
    expect (woken > 0) == (size > awake_room)
  } else if call is not (:read(_, _, _) | :pass_time(_) | :send_home | :compact) {
    expect woken == 0
  }

  for device in after.devices {
    expect device.activity.time_awake + device.activity.time_asleep == after.elapsed
  }
}

// How many of a range's bytes each device holds, of those that count.
pub fn held_bytes(
  fs: FileSystem,
  path: Str,
  start: Size,
  end: Size,
  counts: fn(Size) -> Bool,
) -> List<Int> {
  var held = List.filled(1 + hardware_of(fs).disk_bytes.size, 0)
  for piece in pieces_of(fs, path) {
    for at in max(start, piece.start)..min(end, piece.end) {
      if counts(at) { held[piece.device] += 1 }
    }
  }

  held
}

pub fn idle_since(fs: FileSystem, disk: Int) -> Duration? {
  volume_of(fs).bedtimes(volume_of(fs).rack.now, 0s).first_where(bedtime => bedtime.1 == disk)?.0
}

// Each device is read for just the bytes that it holds and that have no copy, and one that holds
// none is left as it was. Making a copy may read the rest of its block.
pub fn check_read(
  earlier: FileSystem,
  fs: FileSystem,
  edit slots: SlotModel,
  path: Str,
  offset: Size,
  size: Size,
) {
  (before, after) = (earlier.report(), fs.report())
  end = max(offset, min(offset + size, fs.info(path).size))
  held = held_bytes(earlier, path, offset, end, at => not slots.has_copy(path, at))
  from_copies = copied_bytes(slots, path, offset, end)
  made = slots.read(path, offset, end, after.elapsed, (from, to) => {
    block = held_bytes(earlier, path, from, to, _ => true)
    block.sum() > 0 and every at, count in block { count == 0 or after.devices[at].is_awake }
  })

  copied = held_bytes(earlier, path, 0, 1 << 56, at => made.any(((from, to)) => from <= at < to))
  for number, device in after.devices {
    was = before.devices[number]
    expect device.is_awake == (was.is_awake or held[number] > 0)
    asked = held[number] + if number == 0 { from_copies } else { 0 }
    expect 0 <= device.activity.bytes_read - was.activity.bytes_read - asked <= copied[number]
    written = device.activity.bytes_written - was.activity.bytes_written
    expect written == if number == 0 { copied.sum() } else { 0 }
    since: Duration? = if held[number] > 0 { after.elapsed } else { idle_since(earlier, number) }
    expect number == 0 or idle_since(fs, number) == since
  }
}

pub fn copied_bytes(slots: SlotModel, path: Str, start: Size, end: Size) -> Int {
  List.filled_by(end - start, at => start + at).count(at => slots.has_copy(path, at))
}

pub fn check_copies(fs: FileSystem, model: Model, slots: SlotModel) {
  report = fs.report()
  expect report.slots_in_use == slots.copies.size and report.reads_from_copies == slots.reads
  for path, _ in model.items {
    expect fs.info(path).copied_bytes == copied_bytes(slots, path, 0, model.read(path).size)
  }
}
