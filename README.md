# sleepfs

A file system for simulated disks that sleep, as a Stet package. Folders are kept on a small device
that's always on. A write for a sleeping disk is parked on a device that's already awake, and goes
home later in a batch. What's read is copied to the always-on device, so that reading it again wakes
no disk. A save that changes nothing is skipped. Files that are used together are moved to one disk.

Add it to a program with `stet add PATH/TO/THIS/FOLDER office/sleepfs`, and then:

```stet
import office/sleepfs { FileSystem, Hardware }

fn main() {
  var fs = FileSystem.new(Hardware { disk_bytes: [500_000_000_000, 500_000_000_000] })
  fs.make_folder("catch")
  fs.append("catch/landings.csv", "skipjack,42\n")
  Console.print(fs.load("catch/landings.csv").utf8_lossy().trim())
  Console.print("{fs.report().parked_bytes} bytes parked, {fs.report().spin_ups} spin-ups")

  fs.pass_time(25h)  // The daily upkeep sends them home.
  report = fs.report()
  Console.print("{report.parked_bytes} bytes parked, {report.spin_ups} spin-up")
  Console.print("{(report.joules / 3600.0).to_fixed(1)} watt-hours")
}
```
```text
skipjack,42
12 bytes parked, 0 spin-ups
0 bytes parked, 1 spin-up
6.4 watt-hours
```

The devices are in memory, so they last as long as the `FileSystem` value does. Time is simulated
too: **call `pass_time`**, or no disk ever sleeps, and nothing goes home or is joined by itself.

## Calls

| Call | What it does | Wakes |
|-|-|-|
| `list`, `info` | Give names, sizes, home disks, and parked and copied bytes | Nothing |
| `make_folder`, `rename`, `remove`, `resize` | Change folders and files. `rename` never replaces | Nothing |
| `write`, `append`, `save` | Write at an offset, at the end or over a whole file, and create it if need be | A disk, only if the awake devices together have no room |
| `read`, `load` | Return a range, or a whole file, up to a limit | The disks that hold those of the bytes that have no copy |
| `regroup`, `set_home` | Choose home disks, by how files are used or by hand | Nothing |
| `send_home` | Sends parked bytes home now, as when the sun is out | Their homes, old or new, and hosts |
| `compact` | Joins the pieces of files, parked or at home, to make room in the catalog | Disks, only where that makes room |
| `pass_time` | Moves the clock, sends batches, joins pieces, does the upkeep and lets disks sleep | Disks, for a large batch or the upkeep, and seldom for a join |
| `report` | Gives spin-ups, time, energy and room for each device, the use of copies, and the saves skipped | Nothing |
| `cut_power_after`, `restart` | Simulate a power cut, and recover from it | Nothing |

`Hardware` sets the devices' sizes and what they draw. `Policy` sets the idle timeout (40 s), the
batch that's worth a spin-up (16 MiB), the time between upkeeps (a day) and the most that one read may
return (1 GiB). Both are in sleepfs.stet. A `read` or a `load` that would return more, holes included,
fails with `:read_too_large`, so read a very large file in ranges.

While a disk spins, its writes go straight home, but they keep it spinning only if they add up to a
batch or there's no room to park them.

A call that fails with a `Problem`, such as `:missing` or `:full`, has changed nothing, but for
the bytes read and their energy if it's a save that was compared. One that fails with `PowerLost` has
made all of its change to your files or none, as you'll see after `restart`. NOTES.md has the finer rules.

## Copies of what's read

A file is divided into blocks of `Hardware.block_bytes` (64 KiB), and the always-on device has
`Hardware.slots` (1,024) that each hold a copy of one. The slots are extra storage, which takes nothing
from the catalog or the parking. With `slots: 0`, no copies are kept.

A read takes what it can from copies, which neither wakes a disk nor keeps one spinning. It then copies
the other blocks that it touched, where that wakes no disk, unless it touched more than there are slots.
Writing and resizing keep copies up to date, so the end of a growing log can be read without a spin-up.
A save over a file that isn't empty, and whose every block has a copy, also copies the blocks that it
adds, unless the file then has more blocks than there are slots. A restart drops them all.

A copy that's read a minute or more after it was made is a favorite. New copies replace favorites only
while those have more than three quarters of the slots, so reading through the archive once leaves most
of what you use all day.

`Entry.copied_bytes` says how much of a file has a copy. The report has `slots_in_use`, and
`reads_from_copies` for the reads that returned bytes from copies alone.

## Saves that change nothing

`save` compares its bytes with the file's. If the size and every byte are the same, and the file has no
hole, it's skipped: it succeeds, needs no free room and writes nothing. It's still a use of the file for
grouping, and `Report.saves_skipped` counts it. `write` and `append` are never skipped.

Comparing looks at copies and at devices that are awake. It isn't a read, so it makes no copy, keeps no
disk spinning and has no limit, but the bytes that it looks at count in their devices' bytes read.

**An unchanged file isn't always skipped.** If some of its bytes are on a sleeping disk and have no copy,
the save wakes that disk only if the awake devices have no room for it, and only if it could be stored
should the bytes differ. Otherwise it's stored or refused like any other.

So while a file's disk sleeps, and there's room to park it, **saves on a timer are skipped just when each
of its bytes has a copy or is on a device that's awake,** and it has no hole. Loading the file copies all
of it, and saves keep it so, even if they make it longer. It has to be loaded again after:

- a restart, or a save of no bytes
- a `write`, an `append` or a `resize` that takes it into a new block
- a save that fills a block which was all holes, and had no copy
- the replacement of any of its copies.

Loading doesn't copy a file that has more blocks than there are slots (64 MiB by default). One with over a
quarter of that may replace its own copies as they're made, if favorites have the other slots.

## When a disk is full

The upkeep and `send_home` give a new home to a file that would be left parked, and send it there. A
disk has room for a file if its free bytes and those of the file that it holds come to all that the
file stores, holes apart. If the file lies whole on one disk, that becomes its home and nothing is
copied. Otherwise it goes to the disk with the most room for it, or the lowest number in a tie.

Until then, no batch takes any of a file that lies whole on one disk to a home that couldn't hold all of
it, even once other parked bytes had left. The one exception is a join that the catalog needs, and that
no other device has room for. A file that lies in several places may go partly home, and then move.

If no disk has room for a file, or the catalog has none for the move, it keeps its home, and its parked
bytes can still be read and written. Folders keep their homes. Files that are used together may be
parted by a move, and are grouped again where there's room. `set_home` doesn't pin a file.

## Which files move to join a group

Files that are used together and share a home move as one, and the smaller of two such groups goes to
the other if there's room. One upkeep joins all that it can. While only time passes, none after the
fourth moves a file to join a group. Whatever else is in use, at most three upkeeps move files to bring
two together, until those two are used again.

## What a restart remembers

Besides your files and their homes, a restart keeps the counts of which files are used together.
`pass_time` saves them on the always-on device, so a power cut loses the last hour's uses at most. A
file that was removed is forgotten, and a new one starts with no companions. What a restart reads, and
the memory that it takes, go by what was stored, and not by `Hardware.catalog_bytes`.

The counts give way to files. They have whatever room the catalog isn't using, and a sixteenth of
`Hardware.catalog_bytes` that it can't use. A file's counts take from 4 to about 130 bytes, so by
default even a full catalog keeps those of several thousand files. When they don't all fit, companions
that have met only once are left out, and then the files that have been used with another least often.
The rest are saved by the first `pass_time` that finds room for them, unless a restart comes first.

## When the catalog is full

Each piece of a file takes a line of the catalog, and logs that are written in turn gain a piece with
every append. `pass_time` joins the pieces before they can fill it, with or without the upkeep. A
write never does, so there are two ways to be refused with `:catalog_full`:

- **A long burst of writes with no time passing.** By default, about 185,000 pieces fit, and fewer
  beside many files. Count on half of that between two calls of `pass_time`. Call it during the
  burst, even with `0s`, or call `compact` and make the refused write again.
- **A catalog that's full of what can't be joined:** files, folders, ranges with holes between them,
  or pieces that no device has a long enough free run for. Remove files, or `save` a file with holes
  whole, or make the file system with a larger `Hardware.catalog_bytes`. Do that before it's quite
  full, since with fewer than about ten lines left for each busy log, joins are frequent and costly.
  A write that's split among devices, or among the gaps of a nearly full disk, needs a line for each
  part.

## Demo and speed

`stet run demo/main.stet` runs a month at a fisheries office:

```text
30 days on four disks      spin-ups  watt-hours
disks never sleep                 4       14436
each write wakes its disk     5,453         924
writes are parked               180         344
and reads are copied             70         332

Kept together: /boats/register.txt, /catch/landings.csv, /permits/issued.txt
```

`stet build bench/main.stet -o tmp/bench && tmp/bench` times large loads. With 200,000 files, a small
write takes about 5 µs of real time, its share of the batches included, and a restart under 2 s. The
upkeep and `send_home` look at every file that's left parked, which takes about 25 ms for 50,000.
A large read that makes copies takes about twice the real time of one that doesn't, and full slots take
up to 64 MiB of memory by default. Skipping a save of 2 GiB takes about 0.3 s, a tenth of storing it.

## What's proved

The proofs are about calls that return, from one power cut to the next. They don't rule out a panic, or
a call that takes too much time or memory. That `restart` brings your files back after a power cut is
only tested. REVIEWS.md lists the bugs that are known.

**Reads return the newest bytes.**
- `write`, `append` and `save` leave just their bytes in the file at that path, and give it the right
  size. `resize` cuts it short or adds zeros. None of them, nor `remove`, changes another file.
- `read` and `load` return what the file holds, wherever that's parked or copied, with zeros for its
  holes. They never return more than the limit, and fail with `:read_too_large` only if they would. One
  that's refused changes nothing at all, so it wakes no disk and isn't a use of the file.
- No other call changes a file's bytes or its size, even if it moves them, and nor does a call that's
  refused. A path goes on leading to the same file until a `rename` or a `remove`.
- proved.stet puts those together for a write, the passing of time and a read.
- Only tested: that a call which makes sense isn't refused, where paths lead after a `rename` or a
  `remove`, and what `list` and `info` say.

**A copy is never out of date, or the only place where a byte is kept.**
- After each call, every copy is of a block that its file still reaches, and has just the bytes that are
  stored for that block, with zeros for its holes.
- Only reading, writing, resizing, removing and restarting change the copies, or which of them will be
  replaced next. A call that's refused doesn't.
- Only tested: that copies are made at all, which blocks get them and keep them, which is replaced, that
  a restart drops them, and what `info` and `report` say of them.

**A save is skipped only if it would change nothing.**
- A save is counted as skipped only if it succeeds, and its file was there with just those bytes and no
  hole. No other call changes that count, not even `restart`.
- A skipped save writes to no device, and leaves each byte where it was and each copy as it was.
- Saving an unchanged file with no holes is never refused for lack of room, if each of its bytes has a
  copy or is on a device that's awake. When that save succeeds, it was skipped, woke no disk and kept
  none spinning.
- Only tested: when an unchanged file on a sleeping disk is skipped, that a skipped save is a use of the
  file, the bytes that it's counted as reading, and that the report shows the count.

**Space is never lost, or used twice.**
- After each call, every byte of the disks and the parking is either free or holds one byte of one file.
  A byte that's in use is never given out again, written over or released.
- `restart` checks as it runs that no two of the files' bytes share a place, and panics if they do.

**Parked data is released only after its new copy is safe.** That's its home copy, unless a join or
the emptying of the always-on device has parked it somewhere else. The journal is the record, on the
always-on device, that `restart` rebuilds the catalog from.
- A batch or a join releases the old space only after its copying has ended with no failure, every
  device has been synced, and the journal has been written and synced.
- Once every device has been synced, a power cut changes no byte of any.
- By the time that the journal is written, each new place holds the file's own bytes, and the journal
  is given just those places.
- The changes that are added to the journal decode to the same changes, and adding them leaves its
  earlier entries as they were.
- Only tested: the entries' headers and checksums, and the snapshot of the catalog that replaces them
  when the journal is full.
- Also only tested: that a batch takes bytes to their home, that `send_home` leaves no range that would
  fit there, and which files get new homes.

**Disks wake only when they have to.** That's proved for the calls and steps below. When batches, the
upkeep, `send_home` and `compact` wake a disk is only tested.
- Listing a folder never wakes a disk. Nor do `info`, `make_folder`, `rename`, `remove`, `resize`,
  `set_home`, `regroup` and `restart`.
- Nor does saving the counts of how files are used, which also leaves the catalog's room as it was.
- `read` and `load` wake a disk, or keep it spinning, only if it holds a byte that they ask for and that
  has no copy. So a read whose bytes all have copies does neither.
- Making or updating a copy wakes no disk, and fails only if the power does.
- `write`, `append` and `save` wake a disk only if the awake devices together have too little free room
  for their bytes, and never if they're refused. That they wake as few as will do is only tested, and
  isn't always so for a save: to compare, it may also wake each disk that holds a part of its file.
- When a write is shared among devices, the shares add up and each one fits. That fails only if all
  the devices together have too little room.
- `pass_time` wakes a disk to join pieces only if joining all that touch would free more of the catalog
  than is left. Its counts of those pieces, and of the catalog's room, are proved too. That the saved
  catalog is really that size, that a wake does make room, and that anything is joined at all, are only
  tested.
- Joining pieces just before a disk sleeps wakes no other.
- Writes that go straight home begin that disk's idle time afresh exactly when they add up to
  `batch_bytes`, or to more than the free parking. Which bytes are counted, and that the disk then sleeps
  on time, are only tested.
- A simulated disk's count of spin-ups goes up by one exactly when it wakes, and the time that passes
  while it's awake is added to its spinning time, which nothing else changes. The report's totals and
  energy are only tested.

**Regrouping stops.** While only time passes, no upkeep after the fourth regroups files. Which files the
earlier ones move, and that files settle while they or others are in use, are only tested.

The claims are beside the code. Most of the terms that they use are in core/terms/, and the lemmas
are in core/proofs/.

## What's tested, or checked as it runs

- **A power cut loses nothing that was acknowledged, and leaves no half of a change.** Random
  histories of the calls are compared with a plain map of paths after each step, on drawn disks and
  policies. They include full disks, a full catalog, and power cuts that lose, keep or tear unsynced
  writes. Recovery is also tried with sound frames planted in the journal's unused bytes. A torn write
  is told by a CRC-32, which someone who picks both the file names and the tear could fool.
- **A restart reads just what's stored,** with drawn tears and catalogs of up to 2^40 bytes.
- **A call is refused only for a reason, and then changes nothing.** The histories work out the
  catalog's room from what's in it, and expect `:catalog_full` just when the change wouldn't fit.
  They also recount the parked bytes, compare each listing with the map, and check which disks each
  read wakes and how much it reads, and what `send_home` reports and leaves.
- **Copies are made and replaced by the rules.** Histories with drawn slots and blocks compare them with
  a plain list after each step, and read each file back both with its copies and without.
- **Saves are skipped by the rules.** The histories often save what a file has, or that with one byte
  changed. They work out which are skipped, and which devices each of those wakes and reads. A loaded
  file that fits in the slots is given drawn edits, and each unchanged save has to be skipped.
- **A restart forgets the last hour's uses at most.** An office with drawn uses, removals and power
  cuts is compared with a twin that never loses power. The catalog takes as many files as ever.
- **No file is left parked beside a disk with room for it, and files come to rest.** In drawn offices
  with crowded disks and catalogs, each file that the upkeep or `send_home` leaves is tried on every
  disk, and a lone file's new home is compared with the rule. With no more reads or writes, homes stop
  changing and disks stop waking.
- **Groups settle.** In drawn offices, steady habits lead to few new homes after the first week, and
  files that are no longer used get none after the fourth upkeep, beside a diary and through restarts.
- **A file that lies whole on one disk isn't copied away and back.** With drawn homes on crowded disks,
  each is copied once if it ends on another disk, and otherwise never.
- **A trickle of writes lets a disk sleep.** Random trickles never make a spin outlast the timeout,
  and the time when a disk sleeps is compared with a plain count.
- **Steady logs aren't refused, and joining changes no byte.** Logs are run for days at real size, and
  in random small offices with full disks, little parking and power cuts during joins. Those also
  check that compacting wakes a disk only to make room, and that spin-ups stop once the writes do.
  Time leaves the catalog with no line to spare only if compacting would too.
- **Steps of time stay quick** beside tens of thousands of parked files that their home can't take,
  or that have outgrown it.
- The range map, the allocator and the devices' bytes are each compared with a plain list.
- The pairs of files that are used together, and the top folders' turns, are compared with plain
  counts. Grouping, batch sizes, sleep times and energy have worked examples.
- The simulated devices panic on a read or a write of a sleeping disk, and the allocator does if
  space is released twice.
