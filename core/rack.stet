// The simulated hardware: one device that's always on, and disks that sleep, on one power supply.
//
// It panics if its user breaks a device's rules, as by reading a disk that's asleep. So a disk
// never wakes unless `spin_up` is called.
import random
import ./energy { Activity }
import ./sparse_bytes { SparseBytes }

// The disks are numbered from 1.
pub const always_on: u8 = 0

pub data PowerLost {}

PowerLost is Shown {
  fn text(self) -> Text { "the power has failed" }
}

// What a power cut does to the writes that weren't synced.
pub type Damage = lose_all | keep_all | tear(Int)  // The number is a seed.

// The bytes that a write replaced, which a power cut may bring back.
type Unsynced { address: Size, replaced: List<u8> }

type Device {
  capacity: Size,
  bytes: SparseBytes = SparseBytes.new(),
  unsynced: List<Unsynced> = [],
  is_awake: Bool,
  activity: Activity = Activity {},
}

type Supply = steady | failing(Size, Damage) | off  // The number is how many steps are left.

pub type Rack { devices: List<Device>, supply: Supply = :steady, pub readonly now: Duration = 0s }
  // So every device's number fits in a u8.
  claim @devices.size <= 256
  // A disk's count of spin-ups goes up by one when it wakes, and at no other time.
  claim every pub method {
    @devices.size == old @devices.size and every at, device in @devices {
      was = (old @devices)[at]
      has_woken = device.is_awake and not was.is_awake
      at == always_on or device.activity.spin_ups == was.activity.spin_ups + Int(has_woken)
    }
  }
  // Only `pass_time` moves the clock or a device's spinning time.
  claim every pub method except [pass_time] {
    @now == old @now and every at, device in @devices {
      device.activity.time_awake == (old @devices)[at].activity.time_awake
    }
  }
  claim every pub method { @has_sizes_of(old self) }
  // A power cut takes nothing that has been synced.
  claim every pub method except [write] {
    if (old self).is_synced() { @is_synced() and @has_bytes_of(old self) }
  }
  // Only a write or a power cut changes a byte.
  claim every pub method except [write, cycle_power] {
    if succeeds { @has_bytes_of(old self) }
  }
  // A call fails only if the power does, and that stays off until it's cycled.
  claim every pub method except [cycle_power] {
    @has_power() == (succeeds and (old self).has_power())
  }

pub spec fn Rack.byte(self, device: u8, address: Int) -> u8 {
  opaque
  @devices.get(device)?.bytes.byte(address) else 0
}

pub spec fn Rack.has_sizes_of(self, other: Rack) -> Bool {
  @devices.size == other.devices.size
    and every at, device in @devices { device.capacity == other.devices[at].capacity }
}

pub spec fn Rack.has_bytes_of(self, other: Rack) -> Bool {
  every device: u8 {
    every address: Int { @byte(device, address) == other.byte(device, address) }
  }
}

// The disks start asleep, and every device starts full of zeros.
pub fn Rack.new(capacities: [Size]) -> Rack {
  require 1 <= capacities.size <= 256

  Rack {
    devices: List.filled_by(capacities.size, device => {
      Device { capacity: capacities[device], is_awake: device == always_on }
    }),
  }
}

pub fn Rack.device_count(self) -> Size { @devices.size }

pub fn Rack.capacity(self, device: u8) -> Size { @devices[device].capacity }

pub fn Rack.is_awake(self, device: u8) -> Bool { @devices[device].is_awake }

pub fn Rack.activity(self, device: u8) -> Activity { @devices[device].activity }

pub fn Rack.has_power(self) -> Bool { @supply is not :off }

// Whether a power cut would leave every device's bytes as they are.
pub fn Rack.is_synced(self) -> Bool { @devices.all(device => device.unsynced.is_empty()) }

pub fn Rack.spin_up(edit self, disk: u8) {
  require not @is_awake(disk)

  @step()
  @devices[disk].is_awake = true
  @devices[disk].activity.spin_ups += 1
}

pub fn Rack.spin_down(edit self, disk: u8) {
  require disk != always_on and @devices[disk].unsynced.is_empty()

  @devices[disk].is_awake = false
}

// Appends the bytes to `out`.
pub fn Rack.read(edit self, device: u8, address: Size, size: Size, edit out: List<u8>) {
  require @is_awake(device) and address + size <= @capacity(device)
  claim if succeeds {
    out.size == old out.size + size
      and (old out).is_prefix_of(out)
      and every at in old out.size..out.size {
        out[at] == @byte(device, address + at - old out.size)
      }
  }

  @step()
  edit source = @devices[device]
  source.bytes.read(address, size, edit out)
  source.activity.bytes_read += size
}

// The bytes can be read at once, but aren't safe from a power cut until `sync` returns.
pub fn Rack.write(edit self, device: u8, address: Size, bytes: [u8]) {
  require @is_awake(device) and address + bytes.size <= @capacity(device)
  claim if fails and (old self).is_synced() { @has_bytes_of(old self) }
  claim if succeeds {
    every other: u8 {
      every at: Int {
        is_written = other == device and address <= at < address + bytes.size
        @byte(other, at)
          == if is_written { bytes[at - address] } else { (old self).byte(other, at) }
      }
    }
  }

  @step()
  edit target = @devices[device]
  var replaced = List<u8>()
  replaced.reserve(bytes.size)
  target.bytes.read(address, bytes.size, edit replaced)
  target.unsynced.push(Unsynced { address, replaced })
  target.bytes.write(address, bytes)
  target.activity.bytes_written += bytes.size
}

// Counts a read or a write of the always-on device's slots, which have no addresses here.
pub fn Rack.count_slot_use(edit self, bytes_read: Size, bytes_written: Size) {
  @step()
  @devices[always_on].activity.bytes_read += bytes_read
  @devices[always_on].activity.bytes_written += bytes_written
}

// Makes every write so far safe. The devices are synced in turn, so the power can fail between
// them.
pub fn Rack.sync(edit self) {
  claim if succeeds { @is_synced() }

  for device in 0..@devices.size {
    if @devices[device].unsynced.is_empty() { continue }
    @step()
    @devices[device].unsynced.clear()
  }
}

pub fn Rack.pass_time(edit self, time: Duration) {
  require time >= 0s
  claim @now == old @now + time
  claim every at, device in @devices {
    was = (old @devices)[at]
    device.activity.time_awake == was.activity.time_awake + if was.is_awake { time } else { 0s }
  }

  @now += time
  for edit device in @devices {
    if device.is_awake {
      device.activity.time_awake += time
    } else {
      device.activity.time_asleep += time
    }
  }
}

// Lets `steps` more spin-ups, reads, writes and syncs finish, and cuts the power at the next one.
pub fn Rack.cut_power_after(edit self, steps: Size, damage: Damage) {
  if @has_power() { @supply = :failing(steps, damage) }
}

// Cuts the power, if it's still on, and brings it back. The disks are then asleep.
pub fn Rack.cycle_power(edit self) {
  @lose_power(if @supply is :failing(_, damage) { damage } else { :lose_all })
  @supply = :steady
}

fn Rack.step(edit self) {
  match @supply {
    :steady => {}
    :failing(0, damage) => {
      @lose_power(damage)
      fail PowerLost {}
    }
    :failing(steps, damage) => @supply = :failing(steps - 1, damage)
    :off => fail PowerLost {}
  }
}

fn Rack.lose_power(edit self, damage: Damage) {
  @supply = :off
  for number, edit device in @devices {
    device.is_awake = number == always_on
    while device.unsynced.pop() is some(write) { undo(edit device.bytes, write, damage) }
  }
}

// A torn write keeps some runs of its bytes and loses the others, in no order. That's harsher than
// a real disk, which keeps or loses whole sectors.
fn undo(edit bytes: SparseBytes, write: Unsynced, damage: Damage) {
  match damage {
    :keep_all => {}
    :lose_all => bytes.write(write.address, write.replaced)
    :tear(seed) => {
      var rng = random.stream(seed, write.address), start = 0
      while start < write.replaced.size {
        end = start + 1 + rng.below(write.replaced.size - start)
        if rng.chance(0.5) {
          bytes.write(write.address + start, write.replaced[start..end])
        }

        start = end
      }
    }
  }
}
