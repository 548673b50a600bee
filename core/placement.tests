fn awake(room: Size) -> Availability { Availability { is_awake: true, room } }

fn asleep(room: Size) -> Availability { Availability { is_awake: false, room } }

// The first device is the always-on one, and the home is disk 1.
test share_out {
  [awake(9), awake(9), awake(9)], 1, 5   => [0, 5, 0]
  [awake(9), asleep(9), awake(9)], 1, 5  => [0, 0, 5]
  [awake(9), asleep(9), asleep(9)], 1, 5 => [5, 0, 0]
  [awake(3), asleep(9), awake(2)], 1, 5  => [3, 0, 2]
  [awake(4), asleep(6), asleep(9)], 1, 5 => [0, 5, 0]
  [awake(1), asleep(2), asleep(9)], 1, 5 => [0, 0, 5]
  [awake(1), asleep(2), asleep(2)], 1, 5 => [1, 2, 2]
  [awake(1), asleep(2), asleep(1)], 1, 5 => none
}

test with_woken {
  [awake(4), asleep(0), asleep(9)], [1], 5    => [awake(4), awake(0), asleep(9)]
  [awake(5), asleep(0), asleep(9)], [1], 5    => none
  [awake(2), asleep(2), asleep(9)], [1, 2], 5 => [awake(2), awake(2), awake(9)]
  [awake(2), asleep(3), asleep(9)], [1, 2], 5 => none
}

type Room = Int where 0 <= it <= 6

test "a write wakes as few disks as it can" (first: Room, disks: [(Bool, Room); 4], size: u8) {
  devices = [awake(first)] + disks.map(((is_awake, room)) => Availability { is_awake, room })
  wanted = Int(size) % 20
  shares = share_out(devices, 1, wanted) else return
  woken = [0, 1, 2, 3, 4].count(at => shares[at] > 0 and not devices[at].is_awake)

  // One disk fewer wouldn't have been enough, even with the roomiest ones.
  if woken > 0 {
    sleeping = devices.filter(device => not device.is_awake).map(device => device.room).sorted()
    awake_room = devices.filter(device => device.is_awake).sum(device => device.room)
    expect awake_room + sleeping.last_items(woken - 1).sum() < wanted
  }
}
