// What the tests read off a file system, through its public calls.
import sleepfs { FileSystem }

// These are by device, so the always-on device is first and a disk's number is its index.
pub fn bytes_read(fs: FileSystem) -> List<Int> {
  fs.report().devices.map(device => device.activity.bytes_read)
}

pub fn bytes_written(fs: FileSystem) -> List<Int> {
  fs.report().devices.map(device => device.activity.bytes_written)
}

pub fn bytes_parked(fs: FileSystem) -> List<Int> {
  fs.report().devices.map(device => device.parked_bytes)
}

pub fn rooms(fs: FileSystem) -> List<Int> { fs.report().devices.map(device => device.room) }

// The bytes that all the disks have been given since an earlier copy of the file system was made.
pub fn written_to_disks(earlier: FileSystem, fs: FileSystem) -> Int {
  bytes_written(fs)[1..].sum() - bytes_written(earlier)[1..].sum()
}

// Whether no disk has been woken or written since then.
pub fn disks_have_rested(earlier: FileSystem, fs: FileSystem) -> Bool {
  fs.report().spin_ups == earlier.report().spin_ups and written_to_disks(earlier, fs) == 0
}

// Returns their numbers, which start at 1.
pub fn awake_disks(fs: FileSystem) -> List<Int> {
  devices = fs.report().devices
  List.filled_by(devices.size - 1, at => at + 1).filter(disk => devices[disk].is_awake)
}

pub fn homes(fs: FileSystem, paths: [Text]) -> List<u8> { paths.map(path => fs.info(path).home) }
