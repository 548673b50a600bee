# Notes

There are no open questions about the spec.

## Rules that must always hold
1. I always read the newest bytes that I wrote, wherever they're parked, with copies or without, and
   whatever was written, moved, joined or removed before.
2. Listing a folder never wakes a disk.
3. A write wakes a disk only when the devices that are awake have no room for it.
4. Parked data is released only after its home copy is safe, or another parked copy is. The copy of a
   block that was read is never the only place where a byte is kept.
5. Once a write or a save returns, skipped or not, the file has the bytes that I gave it. A power cut
   loses none of them and never leaves half a change, even during a join, whatever the catalog's size.
6. A change that's refused changes nothing, and I can always remove a file to make room. But the bytes
   that a refused save looked at to compare still count in the report, with their energy.
7. The report counts every spin-up, and all the time that a disk spends spinning.
8. A trickle of writes that there's room to park never keeps a disk from sleeping.
9. While time passes and the disks have room, my logs aren't refused just because they were written
   a little at a time.
10. A disk never wakes for a join that makes no room, or just because there are many files.
11. A read wakes a disk, or keeps it spinning, only if it holds a byte that I asked for and that has no
    copy.
12. No two files share a byte of storage, and all the storage that no file uses is free.
13. Remembering how files are used never costs me a file, a write or a spin-up.
14. After the upkeep or `send_home`, no file is left parked while one disk has room for all of it and
    the catalog has room for the move. The upkeep may use only as much of that room as its other
    batches do, and `send_home` may use it all.
15. Once reads and writes stop, files stop moving and disks stop waking. While only time passes, files
    stop moving to join groups within four upkeeps, and using an unrelated file doesn't keep them moving.
16. Making or updating a copy never wakes a disk, or causes a call to be refused.
17. A skipped save writes nothing to any device.

## Other rules
- Power cuts, with torn writes, are the only fault that's simulated. No byte is kept twice for safety.
- The always-on device has a small parking area for file contents. Give it no bytes to turn it off.
- A path starts at the top folder, and extra slashes are ignored. A NUL, `.` or `..` is refused.
  Names are compared byte for byte.
- A write goes to its home disk if that's awake, then to the awake disk with the most room, and last
  to the always-on device. It may be split among them. If a disk has to wake, it's the home disk if
  that's enough, or else the fewest that will do.
- New bytes are stored before the old ones are released, so even overwriting needs free room, unless
  it's a save that's skipped.
- A save is compared only with a file of its size that has no holes, and only if all of that file can be
  looked at. It looks at the copies first, a block at a time, and then at the other bytes, up to 64 KiB at
  a time, and stops at the first part that differs.
- To compare, a save wakes the disks that it needs, from the least room up, provided that the devices
  awake before each have no room for the save, and that it could be stored afterward. Otherwise it wakes
  none of them, and is stored or refused even if its bytes are the same. If they differ, they're placed
  as for any write with those disks awake.
- Writing no bytes creates a missing file, and doesn't extend one.
- A disk's idle time begins afresh when it's woken or a read takes bytes from it, and when the bytes
  written to it as their home since that time began reach `batch_bytes`, or are more than the always-on
  device's free parking after the write. Bytes that a batch moves don't count, nor do those that are
  read to make a copy or to compare a save, nor those of a save that's skipped.
- A read that wakes a disk leaves it spinning. Its parked bytes go home at the next `pass_time`.
- A read takes each block that has a copy from that copy. Then each other block that it touched is
  copied whole, in order, unless it's all holes or has bytes on a disk that's still asleep. A read that
  touches more blocks than there are slots makes no copies.
- A read touches only the blocks whose bytes it returns, and those that are all holes count. One that
  returns nothing touches none, and isn't counted as a read from copies. Nor is one that crosses a block
  that's all holes and has no copy, though it wakes no disk for that.
- A copy becomes a favorite when it's read a minute or more after it was made. When the slots are all
  taken, a new copy replaces the favorite that was read longest ago if favorites have more than three
  quarters of them, and otherwise the other copy that was. Making a copy counts as reading it, after the
  copies that the same call reads. So a call may replace a copy that it has just read or made.
- A save that's stored over a file that isn't empty, and whose every block has a copy, copies the blocks
  that it adds, in order, unless the file then has more blocks than there are slots. Those replace others
  and become favorites as a read's copies do.
- Other saves, writes, appends and resizes make no copies. They all keep copies up to date, which doesn't
  count as reading one. A block loses its copy when the file no longer reaches it or is removed, and at a
  restart, but not when a cut leaves it all holes. Moving bytes or renaming a file changes no copy, and
  nor does a call that's refused.
- The always-on device's counts have every byte that's read from a copy, and every byte that's written
  to one, which holes aren't. Those reads and writes are steps at which the power can be cut.
- Folders at the top take the disks in turn as their homes, and others share their parent's. A new
  file takes its folder's home, or the disk with the most room if it wouldn't fit there.
- A file that lies whole on one disk has outgrown its home if that couldn't hold it with no bytes parked
  there. The upkeep and `send_home` make the disk that it lies on its home before they move anything.
- A batch takes the files that lie whole on one disk after the others, a disk at a time and from the
  smallest up. It takes a part of one only if there will be room for all that belongs on its home.
- Where files compete for room in the upkeep or `send_home`, those that fit at home go first, from the
  fewest parked bytes up. Then the others get new homes, from the most parked bytes down, and the
  oldest first in a tie. Last, those that fit nowhere send home what they can. A file keeps its home
  if there will be room once other parked bytes have left it, as when two disks trade their files.
- A file that no disk has room for sends as much as fits to its home, which can wake that disk once. One
  whose home has room, but whose pieces there the catalog can't take, gets a new home.
- If the catalog has no room for a file's move to the best disk, the next best is tried. Files that didn't
  fit at home at first move one at a time, so each that's copied counts as a batch in the report.
- When the always-on device's parking is over half full, it's emptied onto disks that are spinning.
- Two files belong together once they've been used within `together_within` of each other three
  times, in at least a quarter of each one's reads, or of its reads and writes. A file is compared only
  with the six that were used just before it, so two with six others between them aren't paired directly.
- Files that belong together and share a home are a group, which regrouping moves whole or not at all.
  When files of two groups belong together, the group with fewer bytes moves if there's room for it
  beside the bytes that are stuck on that disk, or else the other does. That's repeated until no more
  can be joined, and can undo a `set_home`.
- A group may follow one file that its full disk has given up, if that file's new disk has room for all
  of it. That can move most of a disk for one file's sake.
- A skipped save counts as a write for grouping. Like any use, it's saved by a later `pass_time`.
- The upkeep leaves two files apart if, since either was last read or written, three upkeeps have moved
  any files to join groups. After four upkeeps in a row with no use, change or restart, it doesn't
  regroup until there is one. `regroup` has neither limit.
- What a restart reads, and the memory that it takes, go by what was stored in the catalog since the
  restart before last, however large `catalog_bytes` is and wherever a write was torn.
- A restart leaves every disk asleep, and calls off a power cut that was still to come. The top
  folders' turns go on from the home of the newest one that's there.
- The catalog can fill three eighths of `catalog_bytes`. A file or a folder takes 44 bytes and its
  name, and each separate range of a file takes 34. A change that wouldn't fit is refused.
- `pass_time` joins pieces once that could free more of the catalog than is left. It starts on the
  devices that are awake, and wakes disks only if it could then still free over half of what's left.
  If the catalog is getting crowded, it also joins what it can just before a disk sleeps.
- Pieces are joined at home if that may be used and has the room, and otherwise stay parked. Those
  that reach home count as a batch in the report. As a last resort, when the catalog is still short
  of room, pieces leave a full home, and those of 4 MiB or more are copied. `compact` does the same.
- A file that has outgrown its home is joined as if the disk that it lies whole on were its home. Rule 9
  outranks that, so pieces go to the outgrown one as that last resort, if no other device can join them.
- The batches that `pass_time` sends leave bytes parked if splitting them to fit at home would crowd
  the catalog. `send_home` may use all of the catalog's room. A range that would take too many lines
  stays parked whole. If that leaves no batch to send, it isn't tried again for ten minutes, except by
  the upkeep, by `send_home` or after another batch has been sent.
- One call of `pass_time` does the upkeep once, however many are due. One that a power cut stops isn't
  made up.
- Reads and writes take no simulated time, and nor does a spin-up, whose cost is all in its energy.
- There can be up to 255 disks of up to 2^47 bytes, and a file can be up to 2^56 bytes long.
