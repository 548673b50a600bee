# sleepfs

sleepfs is a Stet package for keeping records where power is scarce, and where spinning up a disk
costs more than many writes. It's a file system for simulated disks that sleep, and it reports the
spin-ups and the energy that your use of it takes.

Folders are kept on a small device that's always on, and each file has a *home* disk. A write for a
sleeping disk is *parked* on a device that's already awake, and goes home later in a *batch*. What
you read is *copied* to the always-on device, so that reading it again wakes no disk. Once a day, the
*upkeep* sends parked bytes home and gives one home to files that it has seen used together.

## Using it

Add the package to your program with `stet add PATH/TO/THIS/FOLDER office/sleepfs`. This program
records a catch while both disks sleep, and then lets a day pass:

```stet
import office/sleepfs { FileSystem, Hardware }

fn main() {
  var fs = FileSystem.new(Hardware { disk_bytes: [500_000_000_000, 500_000_000_000] })
  fs.make_folder("catch")
  fs.append("catch/landings.csv", "skipjack,42\n")
  Console.print(fs.load("catch/landings.csv").utf8_lossy().trim())
  Console.print("{fs.report().parked_bytes} bytes parked, {fs.report().spin_ups} spin-ups")

  fs.pass_time(25h)  // The daily upkeep sends them home.
  report = fs.report()
  Console.print("{report.parked_bytes} bytes parked, {report.spin_ups} spin-up")
  Console.print("{(report.joules / 3600.0).to_fixed(1)} watt-hours")
}
```

It prints:

```text
skipjack,42
12 bytes parked, 0 spin-ups
0 bytes parked, 1 spin-up
6.4 watt-hours
```

The devices are in memory, so they last as long as the `FileSystem` value does. Time is simulated
too, so **call `pass_time`**. Otherwise no disk ever sleeps, and nothing goes home by itself.

| Call | What it does | Which disks it wakes |
|-|-|-|
| `list`, `info` | They give names, sizes, homes, and parked and copied bytes. | None |
| `make_folder`, `rename`, `remove`, `resize` | They change folders and files. `rename` never replaces one. | None |
| `write`, `append`, `save` | They write at an offset, at the end or over all of a file, and create it if need be. | None, unless the awake devices together have no room |
| `read`, `load` | They return a range of a file, or all of it. | Those that hold a byte which has no copy |
| `pass_time` | It moves the clock, sends batches, does the upkeep and lets disks sleep. | Those for a large batch or the upkeep, and seldom for a join |
| `send_home` | It sends parked bytes home now, as you might when the sun is out. | Those that the bytes leave or reach |
| `regroup`, `set_home` | They choose homes, by how files are used or by hand. | None |
| `compact` | It joins the pieces of files, to make room in the catalog. | Those where that makes room |
| `report` | It gives each device's spin-ups, time, energy and room. | None |
| `cut_power_after`, `restart` | They simulate a power cut, and recover from it. | None |

`Hardware` sets the devices' sizes, the power that they draw and the slots for copies (1,024 blocks
of 64 KiB). `Policy` sets how long a disk idles before it sleeps (40 s), the batch that's worth a
spin-up (16 MiB), the time between upkeeps and the most that one read may return (1 GiB).
sleepfs.stet describes each setting and each call.

A call that's refused fails with a `Problem`, such as `:missing` or `:full`, and changes no file. One
that fails with `PowerLost` has made all of its change or none, as you'll see after `restart`.

`stet run demo/main.stet` runs a month at a fisheries office in four ways:

```text
30 days on four disks      spin-ups  watt-hours
disks never sleep                 4       14436
each write wakes its disk     5,453         924
writes are parked               180         344
and reads are copied             70         332

Kept together: /boats/register.txt, /catch/landings.csv, /permits/issued.txt
```

## What's proved

The proofs are about calls that return, from one power cut to the next. They don't rule out a panic,
a slow call, or the refusal of a call that makes sense.

- **Reads return the newest bytes.** A write, an append, a save or a resize makes just the change that
  you asked for, to the file at that path. `read` and `load` return what the file holds, wherever
  that's parked or copied, and never more than the limit. Moving bytes changes no file, and nor does
  a refused call. A path leads to the same file until a `rename` or a `remove`.
- **Parked data is released only after its new place is safe.** A batch or a join first copies the
  file's own bytes, syncs every device, and writes and syncs the *journal*, from which a restart
  learns where the bytes are. The changes that are added to the journal decode to the same changes.
- **Space is never lost, or used twice.** After each call, every byte of the disks and the parking is
  either free or holds one byte of one file. `restart` checks as it runs that no two bytes share a
  place, and panics if they do.
- **Disks wake only for a reason.** `list`, `info`, `make_folder`, `rename`, `remove`, `resize`,
  `set_home`, `regroup` and `restart` never wake a disk. A write, an append or a save wakes one only
  if the awake devices together have too little room for it, and never if it's refused. A read wakes
  a disk, or keeps it spinning, only if that holds a byte which it asks for and which has no copy.
- **A copy is never out of date,** or the only place where a byte is kept. Making one wakes no disk.
- **A save is skipped only if it would change nothing,** and then it writes to no device. If each byte
  of an unchanged file with no holes has a copy or is on an awake device, its save needs no room and
  is skipped.
- **Time wakes a disk to join pieces only if the catalog is crowded,** so that joining all the pieces
  that touch would free more of it than is left.
- **Regrouping stops.** While only time passes, no upkeep after the fourth regroups files.
- **A disk's spin-ups and spinning time are counted exactly** by the simulated hardware.

## What's only tested

- **A power cut loses nothing that was acknowledged, and leaves no half of a change.** Random
  histories of calls are compared with a plain map of paths after each step, with full disks, a full
  catalog, and cuts that lose, keep or tear writes. That's what checks `restart`, and the journal's
  headers and snapshots.
- **A call is refused only for a reason.** The same histories check that, and what `list` and `info`
  say, where paths lead after a `rename` or a `remove`, which blocks get and keep copies, and which
  saves are compared on a sleeping disk.
- **Parked bytes get home.** In crowded offices, no file is left parked beside a disk with room for
  it, and a file that lies whole on one disk isn't copied away and back. When batches, the upkeep,
  `send_home` and `compact` wake a disk is also only tested, and so is how few a write wakes.
- **Groups form and settle.** That covers which files move, that they stop while others are in use,
  and that a restart forgets the last hour's uses at most.
- **Steady logs aren't refused** while time passes, and a trickle of writes lets a disk sleep on time.
- **The report's totals and energy are right,** in worked examples.

## Limits

Power cuts are the only fault that's simulated, and no byte is kept twice for safety. A torn write is
told by a CRC-32, which someone who picks both the file names and the tear could fool.

**The catalog can fill.** It lists each file, folder and piece of a file, and logs that are written
in turn gain a piece with every append. `pass_time` joins pieces, but a write never does. About
185,000 fit by default, and you can count on half of that between two calls of `pass_time`. In a
longer burst, call `pass_time(0s)`, or call `compact` and repeat the write that failed with
`:catalog_full`. If the catalog is full of files or of ranges that can't be joined, remove some or
choose a larger `Hardware.catalog_bytes`.

**An unchanged file isn't always skipped.** While its disk sleeps and there's room to park it, saves on
a timer are skipped just when it has no hole and each byte has a copy or is on an awake device. So
load the file first. NOTES.md says when it has to be loaded again.

These six faults are known, and haven't been fixed:

1. Two nearly full disks trade parked bytes only as many at a time as they have free. With 20 bytes
   free, trading 32 MB took 94 s of real time and 1,600,000 batches.
2. Files that are often used together may never be grouped, if many others are used around them.
   Three new files on each side of every use can be enough, and so can six that are read in turn with
   one of the pair.
3. A save that has to wake disks to compare wakes all that hold its file's uncopied bytes before it
   looks at anything. If the first part differs, some may have woken for nothing.
4. Updating a large file in place is slow if its disk is full. A week of small writes to 200 MB took
   317 s of real time, against 20 s with 1 MB to spare.
5. A step of time can take half a second, if the catalog is crowded and thousands of files are parked
   for a disk whose free room is in many small gaps.
6. A file that has outgrown its home and lies almost whole on another disk is copied to that home and
   back. One byte parked on a third device cost a 600 MB file 1 GB of copying and four spin-ups.

## Working on it

NOTES.md has the rules that must always hold, and the finer ones. The public calls are in
sleepfs.stet and their workings are in core/, where each file begins by saying what it's for. Claims
are beside the code, with their terms in core/terms/ and their lemmas in core/proofs/, and proved.stet
has those about several calls. The tests of the public calls are in tests/.

`stet prove` checks the claims, and `stet test` runs the tests. `stet build bench/main.stet -o tmp/bench`
builds a benchmark. With 200,000 files, a small write takes under 10 µs of real time, its share of
the batches included, and a restart under 2 s.
