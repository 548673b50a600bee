# Notes

There are no open questions about the spec.

## Rules that must always hold
1. I always read the newest bytes that I wrote, wherever they're parked, with copies or without, and
   whatever was written, moved, joined or removed before.
2. Listing a folder never wakes a disk.
3. A write wakes a disk only when the devices that are awake have no room for it.
4. Parked data is released only after its home copy is safe, or another parked copy is. The copy of a
   block that was read is never the only place where a byte is kept.
5. Once a write or a save returns, skipped or not, the file has the bytes that I gave it. A power cut
   loses none of them and never leaves half a change, even during a join, whatever the catalog's size.
6. A change that's refused changes nothing, and I can always remove a file to make room. But the bytes
   that a refused save looked at to compare still count in the report, with their energy.
7. The report counts every spin-up, and all the time that a disk spends spinning.
8. A trickle of writes that there's room to park never keeps a disk from sleeping.
9. While time passes and the disks have room, my logs aren't refused just because they were written
   a little at a time.
10. A disk never wakes for a join that makes no room, or just because there are many files.
11. A read wakes a disk, or keeps it spinning, only if it holds a byte that I asked for and that has no
    copy.
12. No two files share a byte of storage, and all the storage that no file uses is free.
13. Remembering how files are used never costs me a file, a write or a spin-up.
14. After the upkeep or `send_home`, no file is left parked while one disk has room for all of it and
    the catalog has room for the move. The upkeep may use only as much of that room as its other
    batches do, and `send_home` may use it all.
15. Once reads and writes stop, files stop moving and disks stop waking. While only time passes, files
    stop moving to join groups within four upkeeps, and using an unrelated file doesn't keep them moving.
16. Making or updating a copy never wakes a disk, or causes a call to be refused.
17. A skipped save writes nothing to any device.

## Other rules
README.md's limits say where the program falls short of what these aim at.

### Files and folders
- A path starts at the top folder, and extra slashes are ignored. A NUL, `.` or `..` is refused.
  Names are compared byte for byte.
- There can be up to 255 disks of up to 2^47 bytes, and a file can be up to 2^56 bytes long.
- Writing no bytes creates a missing file, and doesn't extend one.
- A hole reads as zeros and takes no room, but counts toward `max_read_bytes`. A read that would return
  more than that fails with `:read_too_large`, and isn't a use of the file.
- Folders at the top take the disks in turn as their homes, and others share their parent's. A new
  file takes its folder's home, or the disk with the most room if it wouldn't fit there. Only `set_home`
  changes a folder's home, for what's made in it later, and renaming changes no home.

### Writes and sleep
- The always-on device has a small parking area for file contents. Give it no bytes to turn it off.
- A write goes to its home disk if that's awake, then to the awake disk with the most room, and last
  to the always-on device. It may be split among them. If a disk has to wake, it's the home disk if
  that's enough, or else the fewest that will do.
- New bytes are stored before the old ones are released, so even overwriting needs free room, unless
  it's a save that's skipped.
- A disk's idle time begins afresh when it's woken or a read takes bytes from it, and when the bytes
  written to it as their home since that time began reach `batch_bytes`, or are more than the always-on
  device's free parking after the write. Bytes that a batch moves don't count, nor do those that are
  read to make a copy or to compare a save, nor those of a save that's skipped.
- A read that wakes a disk leaves it spinning. Its parked bytes go home at the next `pass_time`.
- Reads and writes take no simulated time, and nor does a spin-up, whose cost is all in its energy.

### Skipped saves
- A save is compared only with a file of its size that has no holes, and only if all of that file can be
  looked at. It looks at the copies first, a block at a time, and then at the other bytes, up to 64 KiB at
  a time, and stops at the first part that differs. `write` and `append` are never skipped.
- Comparing isn't a read, so it makes no copy and has no limit, but what it looks at counts in the
  devices' bytes read. A skipped save counts in `saves_skipped`, and as a write for grouping.
- Before it compares, a save wakes every sleeping disk that has a byte of the file with no copy. It does so
  from the least room up, provided that the devices awake before each have no room for the save, and that
  it could be stored afterward. Otherwise it wakes none of them, and is stored or refused even if its
  bytes are the same. If they differ, they're placed as for any write with those disks awake.
- Saves keep all of a loaded file copied, while it fits in the slots. It has to be loaded again after a
  restart, a save of no bytes, the replacement of any of its copies, a save that fills a block which was
  all holes and had no copy, or a write, an append or a resize that takes it into a new block.

### Copies
- The slots are extra storage, which takes nothing from the catalog or the parking. With none, no copies
  are kept.
- A read takes each block that has a copy from that copy. Then each other block that it touched is
  copied in full, in order, unless it's all holes or has bytes on a disk that's still asleep. A read that
  touches more blocks than there are slots makes no copies.
- A read touches only the blocks whose bytes it returns, and those that are all holes count. One that
  returns nothing touches none, and isn't counted as a read from copies. Nor is one that crosses a block
  that's all holes and has no copy, though it wakes no disk for that.
- A copy becomes a favorite when it's read a minute or more after it was made. When the slots are all
  taken, a new copy replaces the favorite that was read longest ago if favorites have more than three
  quarters of them, and otherwise the other copy that was. Making a copy counts as reading it, after the
  copies that the same call reads. So a call may replace a copy that it has just read or made.
- A save that's stored over a file that isn't empty, and whose every block has a copy, copies the blocks
  that it adds, in order, unless the file then has more blocks than there are slots. Those replace others
  and become favorites as a read's copies do.
- Other saves, writes, appends and resizes make no copies. They all keep copies up to date, which doesn't
  count as reading one. A block loses its copy when the file no longer reaches it or is removed, and at a
  restart, but not when a cut leaves it all holes. Moving bytes or renaming a file changes no copy.
- The always-on device's counts have every byte that's read from a copy, and every byte that's written
  to one, which holes aren't. Those reads and writes are steps at which the power can be cut.

### Batches and full disks
- One call of `pass_time` does the upkeep once, however many are due. One that a power cut stops isn't
  made up.
- When the always-on device's parking is over half full, it's emptied onto disks that are spinning.
- The upkeep and `send_home` give a new home to a file that would be left parked, even one whose home was
  set by hand or that's in a group. A disk has room for a file if its free bytes and those of the file that
  it holds come to all that the file stores. The new home is the disk that the file lies whole on, or else
  the one with the most room for it, or the lowest number in a tie.
- A file that lies whole on one disk has outgrown its home if that couldn't hold it with no bytes parked
  there. No batch takes any of it there, and the upkeep and `send_home` make the disk that it lies on its
  home before they move anything. A file that lies in several places may go partly home, and then move.
- A batch takes the files that lie whole on one disk after the others, a disk at a time and from the
  smallest up. It takes a part of one only if there will be room for all that belongs on its home.
- Where files compete for room in the upkeep or `send_home`, those that fit at home go first, from the
  fewest parked bytes up. Then the others get new homes, from the most parked bytes down, and the
  oldest first in a tie. Last, those that fit nowhere keep their homes and send there what they can,
  which can wake those disks once. A file also keeps its home if there will be room once other parked
  bytes have left it, as when two disks trade their files.
- If the catalog has no room for a file's move to the best disk, even its own home, the next best is tried,
  and if it has room for none the file stays as it is. Files that didn't fit at home at first move one at
  a time, so each that's copied counts as a batch in the report.
- The batches that `pass_time` sends leave bytes parked if splitting them to fit at home would crowd
  the catalog. A range that would take too many lines stays parked in one piece. If that leaves no batch
  to send, it isn't tried again for ten minutes, except by the upkeep, by `send_home` or after another
  batch has been sent.

### Groups
- Two files belong together once they've been counted as used within `together_within` of each other three
  times, in at least a quarter of each one's reads, or of its reads and writes. Not every such use is
  counted. A file is compared only with the last six whose uses began, however lately an earlier one was
  read again. It keeps counts for 16 companions, which each lose one when it meets a seventeenth.
- Files that belong together and share a home are a group, and regrouping moves all of it or none.
  When files of two groups belong together, the group with fewer bytes moves if there's room for it
  beside the bytes that are stuck on that disk, or else the other does. That's repeated until no more
  can be joined, and can undo a `set_home`.
- A group may follow one file that its full disk has given up, if that file's new disk has room for all
  of it. That can move most of a disk for one file's sake.
- The upkeep leaves two files apart if, since either was last read or written, three upkeeps have moved
  any files to join groups. After four upkeeps in a row with no use, change or restart, it doesn't
  regroup until there is one. `regroup` has neither limit.

### The catalog and joins
- The catalog can fill three eighths of `catalog_bytes`. A file or a folder takes 44 bytes and its
  name, and each separate range of a file takes a line of 34, so a write that's split among devices or
  gaps needs a line for each part. A change that wouldn't fit is refused.
- `pass_time` joins pieces once that could free more of the catalog than is left. It starts on the
  devices that are awake, and wakes disks only if it could then still free over half of what's left.
  If the catalog is getting crowded, it also joins what it can just before a disk sleeps. With fewer than
  about ten lines left for each busy log, joins are frequent and costly.
- Pieces are joined only if they touch, and a device has a free run that's long enough. They're joined at
  home if that may be used and has the room, and otherwise stay parked. Those that reach home count as a
  batch in the report. As a last resort, when the catalog is still short of room, pieces leave a full
  home, and those of 4 MiB or more are copied. `compact` does the same.
- A file that has outgrown its home is joined as if the disk that it lies whole on were its home. Rule 9
  outranks that, so pieces go to the outgrown one as that last resort, if no other device can join them.

### Restarts
- A restart leaves every disk asleep, and calls off a power cut that was still to come. The top
  folders' turns go on from the home of the newest one that's there, and the report's counts go on too.
- What a restart reads, and the memory that it takes, go by what was stored in the catalog since the
  restart before last, however large `catalog_bytes` is and wherever a write was torn.
- `pass_time` saves the counts of which files are used together, and a restart keeps those. A file that
  was removed is forgotten, and a new one starts with no companions.
- Those counts have whatever room the catalog isn't using, and a sixteenth of `catalog_bytes` that it
  can't use. A file's take from 4 to about 130 bytes. When they don't all fit, companions that have met
  only once are left out, and then the files that have been used with another least often. The rest are
  saved by the first `pass_time` that finds room for them, unless a restart comes first.
