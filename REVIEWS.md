# Reviews

Only the bugs that remain are listed.

## 2027-01-09, at 16c7d60

I read the code, and tried it through callers that aren't committed. 181,000 random histories of 600
steps, with drawn hardware, full disks, full catalogs and power cuts, gave no wrong byte, no panic and no
skipped save that wrote. In each, the disks came to rest. Odd names, 3,000 nested folders, a byte at the
largest offset and a clock at its limit all came through a restart. The demo prints what README.md shows.
I also tried saves on a timer at real size, torn writes with large catalogs, full disks that trade
files, grouping among other files, and the gaps that README.md and NOTES.md name.

"The office" is the ticket's: four disks of 500 GB, its four top folders, and the default settings.

### Bugs, worst first

1. **Two nearly full disks take minutes to trade parked bytes, a few at a time.**
   - Input: two disks of 100,000,000 bytes, and the top folders catch and boats. Save 20 bytes as
     catch/note, and `send_home`. Save 83,999,980 bytes as catch/survey. Append 1,000 bytes to boats/a and
     then to boats/b, 8,000 times, and let an hour pass. Save 84,000,000 bytes as boats/survey. Append to
     catch/a and catch/b in the same way, and let an hour pass. Now both disks are full, and each holds
     16 MB for the other. Remove catch/note, and call `pass_time(24h)`.
   - Right: it takes a second or so. SPEC.md has parked bytes go home in batches, there are only 32 MB of
     them, and the always-on device's 48 MiB of parking is empty. If the note has 16 MB, and its
     survey that much less, the call takes 44 ms and two batches.
   - Seen: the call took 94 s, made 1,600,000 batches and wrote 130 MB to the always-on device.
   - Likewise, two files of 500 MB that fill their disks but for 10 bytes, and are given each other's
     homes by `set_home`, took `send_home` 133 s, 100,000,000 batches and 7.4 GB of such writes.

2. **Files that are often read together are never grouped, if a few others are read around them.**
   - Input: in the office, catch/a and boats/b are small files. Each hour, load three files that have
     never been read, then a, then b if it's an even hour, and then three more such files.
   - Right: a and b are a group after six hours, by the rule in NOTES.md. They've been read one after
     the other three times, in all of b's reads and half of a's.
   - Seen: `regroup` gives no group in 200 hours. With one other file on each side, it gives them after six.
   - Nor are they grouped in 100 hours of loading a, 1, a, 2, a, 3, a, 4, a, 5, a, 6, b, where the numbers
     are files that have never been read. Only one file comes between a and b, where NOTES.md allows five.

3. **A save wakes disks to compare, and then doesn't look at them.**
   - Input: disks of 100, 100, 100 and 1,000 bytes, no parking, and blocks of 10 bytes. Build a file of
     300 x's that fills the first three: for each, `set_home`, append 100 bytes and `restart`. Read its
     first 10 bytes, let a minute pass, and save 300 y's.
   - Right: only disk 4 wakes, as when 301 y's are saved. By NOTES.md, a save looks at the copies first,
     stops at the first difference and wakes the disks that it needs. Here the first copy differs.
   - Seen: all four wake, and no byte of disks 1 to 3 is read or written.

## 2027-01-09, at 40f7a3e

The code is as it was for the review above, so I looked where that didn't: at offices with thousands of
files, over weeks and months. I used callers that aren't committed. About 3,400 drawn offices, with up to
10,000 files on up to 255 crowded disks and with torn writes in the upkeep, gave no wrong byte and no
panic. In several hundred runs of rotating logs with small catalogs, none was refused for a full catalog.
Settings at their limits did no harm, a year of hourly saves of 5 MB took 90 MB of memory, and README.md's
example prints what it shows after `stet add`. I didn't try the bugs above again.

The top folders are catch, boats, permits and lagoon, made in that order. Settings are the defaults
unless given, and MB is a million bytes.

### Bugs, worst first

1. **Updating a large file in place takes minutes if its disk is full.**
   - Input: one disk of 200 MB. Save 200 MB as table, and let an hour pass. For a week, read 64 bytes at a
     random multiple of 64, write 64 bytes there, and let a second pass.
   - Right: it takes about as long as with a disk of 201 MB, which is 20 s. Only 64 bytes are ever parked
     by a step's write.
   - Seen: it took 317 s. With a catalog of 256 MiB, three days took 164 s against 8 s.

2. **Each step of time can take half a second, beside a crowded catalog and a disk with many gaps.**
   - Input: disks of 40,002,000 bytes and 500 GB. In catch, save 2,000 logs of one byte and then 40,000
     files of 1,000 bytes. Save one byte as boats/b, and `send_home`. Remove every second one of the
     40,000, let a minute pass, load boats/b and append 1 MB to each log. Save files of one byte in boats
     until the catalog is full, and remove 1,000 of them. Then call `pass_time(10m)` 144 times.
   - Right: it takes under a second, as no batch is sent until the upkeep. README.md says that steps of
     time stay quick beside tens of thousands of parked files that their home can't take.
   - Seen: it took 73 s, with just 2,000 such files. If 20,000 are removed in place of 1,000, it takes 76 ms.

## 2027-01-09, while fixing five of the reviews' bugs

1. **A file that lies almost whole on another disk is copied to a home that it has outgrown, and back.**
   - Input: a disk of 500 MB and three of 500 GB. Save 1,000 bytes as catch/survey, `send_home`, and let an
     hour pass. Save 600 MB over it, which all goes to disk 2, and let an hour pass. Append one byte, which
     is parked on the always-on device. Then let a day pass.
   - Right: disk 2 becomes its home, and one byte is copied.
   - Seen: 500 MB is copied to disk 1 and back, with four spin-ups. Without the append, nothing is copied.
