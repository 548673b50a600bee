// Judges the saves of a history: which are compared or skipped, and what those read and wake.
import sleepfs { Activity, FileSystem, Report, hardware_of, volume_of, wake }
import ./checks { check_spin_ups, copied_bytes, held_bytes, idle_since, total_room, would_overflow }
import ./model { Model }
import ./slot_model { SlotModel }

// Checks a save that succeeded, given the files and the copies from before it.
pub fn check_save(
  earlier: FileSystem,
  fs: FileSystem,
  model: Model,
  edit slots: SlotModel,
  path: Str,
  bytes: [u8],
) {
  (before, after) = (earlier.report(), fs.report())
  compared = ready_to_compare(earlier, model, slots, path, bytes)
  if compared is some(ready) and model.read(path) == bytes {
    expect after.saves_skipped == before.saves_skipped + 1
    return check_skipped(ready, fs, slots, path, bytes.size)
  }

  expect after.saves_skipped == before.saves_skipped
  expect not would_overflow(compared else earlier, :save(path, bytes))
  check_spin_ups(:save(path, bytes), before, after)
  slots.save(path, model.read(path).size, bytes.size, before.elapsed)
}

// One that was compared before it was refused had to differ, and the report has the bytes it read.
pub fn check_refused_save(
  earlier: FileSystem,
  fs: FileSystem,
  model: Model,
  slots: SlotModel,
  path: Str,
  bytes: [u8],
) {
  if ready_to_compare(earlier, model, slots, path, bytes) is none {
    expect fs.report() == earlier.report()
  } else {
    expect model.read(path) != bytes
    expect fs.report() == with_reads_of(earlier.report(), fs, bytes.size)
  }
}

// Returns the file system with the disks awake that a save needs to look at, or none if it isn't
// compared. Those may wake only if all but the roomiest leave it short of room, and it isn't
// refused.
fn ready_to_compare(
  fs: FileSystem,
  model: Model,
  slots: SlotModel,
  path: Str,
  bytes: [u8],
) -> FileSystem? {
  contents = try model.contents(path)
  if contents.size != bytes.size or contents.has(none) { return none }
  held = held_bytes(fs, path, 0, bytes.size, at => not slots.has_copy(path, at))
  var ready = copy fs, most_room: Size? = none
  ready.cut_power_after(1 << 40)
  for at, device in fs.report().devices {
    if device.is_awake or held[at] == 0 { continue }
    wake(edit ready, u8(at))
    most_room = max(device.room, most_room else 0)
  }

  last_room = most_room else return ready
  awake_room = ready.report().devices.filter(device => device.is_awake).sum(device => device.room)
  if awake_room - last_room >= bytes.size { return none }
  if bytes.size > total_room(fs.report()) or would_overflow(ready, :save(path, bytes)) {
    return none
  }

  ready
}

// Returns an earlier report, with the bytes that have been read since and their energy.
fn with_reads_of(take report: Report, fs: FileSystem, most_bytes: Size) -> Report {
  now = fs.report()
  var total = 0
  for at, edit device in report.devices {
    total += now.devices[at].activity.bytes_read - device.activity.bytes_read
    device.activity.bytes_read = now.devices[at].activity.bytes_read
    power = if at == 0 { hardware_of(fs).always_on_power } else { hardware_of(fs).disk_power }
    device.joules = power.joules(device.activity)
  }

  expect 0 < total <= most_bytes
  Report { ..report, joules: report.devices.sum(device => device.joules) }
}

// Each byte is read once, from its copy if it has one, and nothing else happens to any device.
fn check_skipped(earlier: FileSystem, fs: FileSystem, slots: SlotModel, path: Str, size: Size) {
  expect volume_of(fs).catalog == volume_of(earlier).catalog
  var held = held_bytes(earlier, path, 0, size, at => not slots.has_copy(path, at))
  held[0] += copied_bytes(slots, path, 0, size)
  for number, was in earlier.report().devices {
    device = fs.report().devices[number]
    bytes_read = was.activity.bytes_read + held[number]
    expect device.activity == Activity { ..was.activity, bytes_read }
    expect device.is_awake == was.is_awake and device.room == was.room
    expect idle_since(fs, number) == idle_since(earlier, number)
  }
}
