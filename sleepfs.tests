// What the suites in tests/ need to see or do, and that no public call offers. Only this file can
// reach inside a FileSystem.
import ./core/placement

pub fn volume_of(fs: FileSystem) -> read Volume { fs.volume }

pub fn hardware_of(fs: FileSystem) -> read Hardware { fs.hardware }

pub fn drop_copies(edit fs: FileSystem) { fs.copies.drop_all() }

pub fn wake(edit fs: FileSystem, disk: u8) fails PowerLost { fs.volume.wake(disk) }

// Makes the write's changes to a copy of the catalog, which has no limit, and sees what they take.
pub fn write_need(fs: FileSystem, path: Str, position: Position, size: Size) -> Int
    fails Problem | PowerLost {
  var volume = copy fs.volume, catalog = copy fs.volume.catalog
  file = fs.destination(path, size)
  shares = placement.share_out(volume.availability(), file.home, size) else panic("it isn't :full")
  added = volume.allocate_shares(shares, position.offset(file.size))
  _ = catalog.apply_all(file.changes_for(added, position, size))
  catalog.snapshot_size - fs.volume.catalog.snapshot_size
}
