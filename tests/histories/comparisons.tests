// Works out which saves are compared with their files, and checks what that reads and wakes.
import sleepfs { Activity, FileSystem, Report, hardware_of, volume_of, wake }
import ./checks { copied_bytes, held_bytes, idle_since, total_room, would_overflow }
import ./model { Call, Model }
import ./slot_model { SlotModel }

// Returns the file system with the disks awake that a save needs to look at, or none if the call
// isn't compared. Those may wake only if all but the roomiest leave it short of room, and it isn't
// refused.
pub fn ready_to_compare(fs: FileSystem, model: Model, slots: SlotModel, call: Call) -> FileSystem? {
  :save(path, bytes) = call else return none
  contents = try model.contents(path)
  if contents.size != bytes.size or contents.has(none) { return none }
  held = held_bytes(fs, path, 0, bytes.size, at => not slots.has_copy(path, at))
  var ready = copy fs, most_room: Size? = none
  ready.cut_power_after(1 << 40)
  for at, device in fs.report().devices {
    if device.is_awake or held[at] == 0 { continue }
    wake(edit ready, u8(at))
    most_room = max(device.room, most_room else 0)
  }

  last_room = most_room else return ready
  awake_room = ready.report().devices.filter(device => device.is_awake).sum(device => device.room)
  if awake_room - last_room >= bytes.size { return none }
  if bytes.size > total_room(fs.report()) or would_overflow(ready, call) { return none }
  ready
}

// Returns an earlier report, with the bytes that have been read since and their energy.
pub fn with_reads_of(take report: Report, fs: FileSystem, most_bytes: Size) -> Report {
  now = fs.report()
  var total = 0
  for at, edit device in report.devices {
    total += now.devices[at].activity.bytes_read - device.activity.bytes_read
    device.activity.bytes_read = now.devices[at].activity.bytes_read
    power = if at == 0 { hardware_of(fs).always_on_power } else { hardware_of(fs).disk_power }
    device.joules = power.joules(device.activity)
  }

  expect 0 < total <= most_bytes
  Report { ..report, joules: report.devices.sum(device => device.joules) }
}

// Each byte is read once, from its copy if it has one, and nothing else happens to any device.
pub fn check_skipped(earlier: FileSystem, fs: FileSystem, slots: SlotModel, path: Str, size: Size) {
  expect volume_of(fs).catalog == volume_of(earlier).catalog
  var held = held_bytes(earlier, path, 0, size, at => not slots.has_copy(path, at))
  held[0] += copied_bytes(slots, path, 0, size)
  for number, was in earlier.report().devices {
    device = fs.report().devices[number]
    bytes_read = was.activity.bytes_read + held[number]
    expect device.activity == Activity { ..was.activity, bytes_read }
    expect device.is_awake == was.is_awake and device.room == was.room
    expect idle_since(fs, number) == idle_since(earlier, number)
  }
}
