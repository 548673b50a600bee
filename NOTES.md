# Notes

## Open questions
- **Does anything have to outlive the program?** The spec says that the disks are simulated, so all
  the devices, the always-on one too, are in memory. They survive a simulated power cut, and not the
  end of the process.
- **Which faults matter?** A solar supply fails, so power cuts are simulated, with torn writes.
  Dead disks and bad sectors aren't, and there's only one copy of each byte.
- **May file contents go on the always-on device?** The spec says that a write wakes a disk "only
  when no awake *device* has room", so it has a small parking area. Give that no bytes to turn it off.

## Rules that must always hold
1. I always read the newest bytes that I wrote, wherever they're parked.
2. Listing a folder never wakes a disk.
3. A write wakes a disk only when the devices that are awake have no room for it.
4. Parked data is released only after its home copy is safe.
5. A power cut loses nothing that I was told is written, and never leaves half a change.
6. A change that's refused changes nothing, and I can always remove a file to make room.
7. The report counts every spin-up, and all the time that a disk spends spinning.
