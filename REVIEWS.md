# Reviews

## 2027-01-09, at 16c7d60

I read the code, and tried it through callers that aren't committed. 181,000 random histories of 600
steps, with drawn hardware, full disks, full catalogs and power cuts, gave no wrong byte, no panic and no
skipped save that wrote. In each, the disks came to rest. Odd names, 3,000 nested folders, a byte at the
largest offset and a clock at its limit all came through a restart. The demo prints what README.md shows.
I also tried saves on a timer at real size, torn writes with large catalogs, full disks that trade
files, grouping among other files, and the gaps that README.md and NOTES.md name.

"The office" is the ticket's: four disks of 500 GB, its four top folders, and the default settings.

### Bugs, worst first

1. **With a very large catalog, `restart` after a torn write can take all the memory.**
   ```stet
   var fs = FileSystem.new(Hardware { disk_bytes: [500_000_000_000], catalog_bytes: 1 << 40 })
   for _ in 0..20 { fs.append("logs", "skipjack,42\n") }
   fs.rename("logs", "log")
   fs.restart()
   fs.restart()
   fs.cut_power_after(3, :tear(21))
   fs.append("log", "skipjack,42\n") catch PowerLost(_) {}
   fs.restart()
   ```
   - Right: it restarts at once, and log has 240 or 252 bytes. The size is allowed, and by rule 5 a power
     cut loses nothing. With `:tear(20)`, or with the default catalog, it takes under a millisecond.
   - Seen: the last `restart` had taken 10 GB after 2.7 s and was still growing, so I killed it. No file
     can be reached until it returns. It did the same with a catalog of 300 GB and `:tear(10)`, and in an
     office with a catalog of 2^40 bytes, five small logs and a torn write each evening.
   - With a catalog of 4 GB and one log of 240 bytes, 3 tears of 300 made `restart` read 1.4 GB, which
     the report counts. I saw no harm with the default catalog.

2. **Once a loaded file has grown into a new block, its unchanged saves are no longer skipped.**
   - Input: the ticket's case 1, with one edit. In the office, boats/register has 20,000,000 bytes. Load
     it and let an hour pass. Save it with 54,017 more bytes at its end, and let an hour pass. Then, 24
     times, save those same bytes and let an hour pass.
   - Right: all 24 are skipped. README.md says that "a program that loads a file and then saves it on a
     timer has its saves skipped for as long as the copies last", and here no copy is lost.
   - Seen: none is skipped. There are 24 spin-ups and 481 MB written to disks, which is what the ticket
     complains of. With one byte less in the edit, all 24 are skipped and no disk wakes. This meets
     question 1 below, but it needs no restart and no lost copy.

3. **Two nearly full disks take minutes to trade parked bytes, a few at a time.**
   - Input: two disks of 100,000,000 bytes, and the top folders catch and boats. Save 20 bytes as
     catch/note, and `send_home`. Save 83,999,980 bytes as catch/survey. Append 1,000 bytes to boats/a and
     then to boats/b, 8,000 times, and let an hour pass. Save 84,000,000 bytes as boats/survey. Append to
     catch/a and catch/b in the same way, and let an hour pass. Now both disks are full, and each holds
     16 MB for the other. Remove catch/note, and call `pass_time(24h)`.
   - Right: it takes a second or so. SPEC.md has parked bytes go home in batches, there are only 32 MB of
     them, and the always-on device's 48 MiB of parking is empty. If the note has 16 MB, and its
     survey that much less, the call takes 44 ms and two batches.
   - Seen: the call took 94 s, made 1,600,000 batches and wrote 130 MB to the always-on device.
   - Likewise, two files of 500 MB that fill their disks but for 10 bytes, and are given each other's
     homes by `set_home`, took `send_home` 133 s, 100,000,000 batches and 7.4 GB of such writes.

4. **Files that are often read together are never grouped, if a few others are read around them.**
   - Input: in the office, catch/a and boats/b are small files. Each hour, load three files that have
     never been read, then a, then b if it's an even hour, and then three more such files.
   - Right: a and b are a group after six hours, by the rule in NOTES.md. They've been read one after
     the other three times, in all of b's reads and half of a's.
   - Seen: `regroup` gives no group in 200 hours. With one other file on each side, it gives them after six.
   - Nor are they grouped in 100 hours of loading a, 1, a, 2, a, 3, a, 4, a, 5, a, 6, b, where the numbers
     are files that have never been read. Only one file comes between a and b, where NOTES.md allows five.

5. **A save wakes disks to compare, and then doesn't look at them.**
   - Input: disks of 100, 100, 100 and 1,000 bytes, no parking, and blocks of 10 bytes. Build a file of
     300 x's that fills the first three: for each, `set_home`, append 100 bytes and `restart`. Read its
     first 10 bytes, let a minute pass, and save 300 y's.
   - Right: only disk 4 wakes, as when 301 y's are saved. By NOTES.md, a save looks at the copies first,
     stops at the first difference and wakes the disks that it needs. Here the first copy differs.
   - Seen: all four wake, and no byte of disks 1 to 3 is read or written.

### For the owner to decide

README.md or NOTES.md names each of these gaps, but they could hurt a user.

1. **Should an unchanged file on a sleeping disk go on being stored again?** (NOTES.md, question 1.) It
   isn't only the first save, since saving makes no copy. In the office, 24 hourly saves of an unchanged
   register of 20 MB still cost 24 spin-ups and 480 MB, with none skipped, in each of these cases:
   - It was saved, and has never been loaded.
   - It was loaded, and then there was a restart.
   - It was loaded an hour before, but a file of 52 MB had been loaded twice before that, an hour apart.
     The favorites then leave room for copies of only 16.7 MB of the register.
2. **Should an unchanged save be refused as full?** (NOTES.md, question 2.) The ticket's case 5 is, if an
   hour passes between its saves. So an office with full disks sees errors for files that nobody edited.
3. **Does a forged journal frame matter?** README.md says that chosen names and a chosen tear could fool
   the CRC. They can, with the default settings, and then `restart` panics and no file can be reached.
   With one disk of 1,000 bytes, write 96 bytes to f at offset 4, and save no bytes under the name
   `ccbbbbcccbbcccccbcbbcbbbcbbccbbc` followed by 33 b's. Restart, remove both, and restart twice. Then
   `cut_power_after(1, :tear(49))`, make the folder abc, and restart. It takes malice, and isn't an
   accident that I'd expect.

## 2027-01-09, at 40f7a3e

The code is as it was for the review above, so I looked where that didn't: at offices with thousands of
files, over weeks and months. I used callers that aren't committed. About 3,400 drawn offices, with up to
10,000 files on up to 255 crowded disks and with torn writes in the upkeep, gave no wrong byte and no
panic. In several hundred runs of rotating logs with small catalogs, none was refused for a full catalog.
Settings at their limits did no harm, a year of hourly saves of 5 MB took 90 MB of memory, and README.md's
example prints what it shows after `stet add`. I didn't try the bugs above again.

The top folders are catch, boats, permits and lagoon, made in that order. Settings are the defaults
unless given, and MB is a million bytes.

### Bugs, worst first

1. **If files that are used together outgrow one disk, the upkeep keeps moving nearly all of them.**
   - Input: four disks of 100 MB. Save 400 files of 100,000 bytes in each folder, `send_home`, and let 12
     hours pass. Each day for 30 days, append 100 bytes to every file, a folder at a time and in the order
     that they were made, and let 24 hours pass.
   - Right: the files are grouped once, and then the few that a full disk can no longer hold move. The
     habits never change, only 4.8 MB is appended in all, and 60% of the disks is free.
   - Seen: from day 4, every second upkeep gives 1,597 of the 1,600 files a new home and copies all
     160 MB. It never settles. The disks are written 2,377 MB in the month, against 168 MB with no grouping.
     With disks of 1 GB, 4,000 files of 400,000 bytes and appends of 200, it's 1.6 GB every second day.

2. **On nearly full disks, files go on moving for weeks or months after the last read or write.**
   - Input: four disks of 131 MB. For i from 0 to 999, save `100_000 * (1 + i % 9)` bytes in folder
     `i % 4`, which fills 95% of them, and `send_home`. Three times, let an hour pass and load every file
     in that order, as a backup would. Then only let days pass.
   - Right: they come to rest after an upkeep or two. Rule 16 says that once reads and writes stop, files
     stop moving and disks stop waking, and nothing has changed between these upkeeps.
   - Seen: files move on each of 19 days, with 75 spin-ups and 3.2 GB copied for 500 MB of files. With
     disks of 127 MB it's 59 days. With 126 MB it's 124 days, 486 spin-ups and 11.9 GB. They do stop then.

3. **Updating a large file in place takes minutes if its disk is full.**
   - Input: one disk of 200 MB. Save 200 MB as table, and let an hour pass. For a week, read 64 bytes at a
     random multiple of 64, write 64 bytes there, and let a second pass.
   - Right: it takes about as long as with a disk of 201 MB, which is 20 s. Only 64 bytes are ever parked
     by a step's write.
   - Seen: it took 317 s. With a catalog of 256 MiB, three days took 164 s against 8 s.

4. **Each step of time can take half a second, beside a crowded catalog and a disk with many gaps.**
   - Input: disks of 40,002,000 bytes and 500 GB. In catch, save 2,000 logs of one byte and then 40,000
     files of 1,000 bytes. Save one byte as boats/b, and `send_home`. Remove every second one of the
     40,000, let a minute pass, load boats/b and append 1 MB to each log. Save files of one byte in boats
     until the catalog is full, and remove 1,000 of them. Then call `pass_time(10m)` 144 times.
   - Right: it takes under a second, as no batch is sent until the upkeep. README.md says that steps of
     time stay quick beside tens of thousands of parked files that their home can't take.
   - Seen: it took 73 s, with just 2,000 such files. If 20,000 are removed in place of 1,000, it takes 76 ms.

5. **A file that lies whole on another disk is copied to a home that it has outgrown, and back again.**
   - Input: a disk of 500 MB and three of 500 GB. Save 1,000 bytes as catch/survey, `send_home`, and let an
     hour pass. Save 600 MB over it, which all goes to disk 2. Then let a day pass.
   - Right: disk 2 becomes its home "and nothing is copied", as README.md says of the upkeep and of
     `send_home`. Calling `send_home` first does just that, with no spin-up.
   - Seen: 500 MB is copied to disk 1, and then back to disk 2 by the upkeep, with three spin-ups.

### For the owner to decide

1. **Should a settled group move to join one new file?** NOTES.md says that "the smaller moves", which is
   so of the two files, but not of their groups. In the office, catch has 40 files of 20 MB, which are a
   group on disk 1 after three hourly rounds of appends. boats/r has 21 MB. Load it with the first of the
   40, three times, an hour apart. The next upkeep copies all 800 MB to disk 2, where moving r would copy 21 MB.
