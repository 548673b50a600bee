// Decides which devices a write goes to.
import ./rack { always_on }

pub data Availability { is_awake: Bool, room: Size }

pub spec fn awake_room(devices: [Availability]) -> Int {
  devices.sum(device => if device.is_awake { device.room } else { 0 })
}

// Returns how many of a write's bytes go to each device, or none if there's no room for them all.
//
// They go to their home disk if that's awake, then to other disks that are awake, and last to the
// always-on device, whose little room is all that can save a spin-up when every disk is asleep.
pub fn share_out(devices: [Availability], home: u8, size: Size) -> List<Size>? {
  require home < devices.size
  claim (result is none) == (devices.sum(device => device.room) < size)

  // Every byte goes somewhere, and no device gets more than it has room for.
  claim if result is some(shares) {
    shares.size == devices.size
      and shares.sum() == size
      and every at in 0..devices.size { shares[at] <= devices[at].room }
  }

  // A sleeping disk gets nothing if the devices that are awake have room.
  claim if result is some(shares) and awake_room(devices) >= size {
    every at in 0..devices.size { devices[at].is_awake or shares[at] == 0 }
  }

  if devices.sum(device => device.room) < size { return none }
  var rooms = usable_rooms(devices, home, size)
  var shares: List<Size> = List.filled(devices.size, 0), left = size
  spec usable = rooms
  while left > 0 {
    invariant shares.sum() + left == size
    invariant every at in 0..devices.size { shares[at] + rooms[at] == usable[at] }

    device = next_device(rooms, home)
    share = min(left, rooms[device])
    shares[device] += share
    rooms[device] -= share
    left -= share
  }

  shares
}

// Returns the devices as they'd be after some disks were woken in turn for a write, or none if one
// of those would wake when the others that are awake have room for it.
pub fn with_woken(
  take devices: List<Availability>,
  disks: [u8],
  size: Size,
) -> List<Availability>? {
  require disks.all(disk => disk < devices.size)
  claim if result is some(woken) {
    woken.size == (old devices).size and (disks.is_empty() or awake_room(old devices) < size)
  }

  for disk in disks {
    if devices.sum(device => if device.is_awake { device.room } else { 0 }) >= size { return none }
    devices[disk].is_awake = true
  }

  devices
}

// Returns the room on each device that's awake or has to be woken, and 0 for the others. It wakes
// as few disks as it can, and the home disk if that will do.
fn usable_rooms(devices: [Availability], home: u8, size: Size) -> List<Size> {
  require home < devices.size
  claim result.size == devices.size
  claim every at in 0..devices.size { result[at] <= devices[at].room }
  claim if awake_room(devices) >= size {
    every at in 0..devices.size { devices[at].is_awake or result[at] == 0 }
  }

  var rooms: List<Size> = devices.map(device => if device.is_awake { device.room } else { 0 })
  spec awake = rooms
  while rooms.sum() < size {
    invariant awake_room(devices) < size or rooms == awake

    unused: List<Size> = List.filled_by(devices.size, at => devices[at].room - rooms[at])
    disk = if rooms.sum() + unused[home] >= size { Int(home) } else { roomiest(unused) }
    rooms[disk] = devices[disk].room
  }

  rooms
}

fn next_device(rooms: [Size], home: u8) -> Size {
  if rooms[home] > 0 { return home }
  disk = 1 + roomiest(rooms[1..])
  if rooms[disk] > 0 { disk } else { always_on }
}

fn roomiest(rooms: [Size]) -> Size {
  rooms.find_max_by(room => room) else panic("there's at least one disk")
}
