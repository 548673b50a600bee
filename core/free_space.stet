// Keeps track of the bytes of one device that hold nothing.
import sorted { SortedMap }

// Some bytes that are side by side on a device.
pub data Run { address: Size, size: Size }

// Each free run is in both maps, and no two of them touch.
pub type FreeSpace {
  size_by_address: SortedMap<Size, Size> = SortedMap.new(),
  by_size: SortedMap<(Size, Size), Run> = SortedMap.new(),
  pub readonly room: Size = 0,
}

// Everything from `start` up to `end` is free, apart from the runs in `used`.
pub fn FreeSpace.around(start: Size, end: Size, take used: List<Run>) -> FreeSpace {
  var space = FreeSpace {}, address = start
  used.sort_by_int(run => run.address)
  for run in used + [Run { address: end, size: 0 }] {
    if run.address < address { panic("two runs that are in use overlap") }
    if run.address > address { space.add(Run { address, size: run.address - address }) }
    address = run.address + run.size
  }

  space
}

pub fn FreeSpace.longest_run(self) -> Size { @by_size.last()?.value.size else 0 }

// Takes `size` bytes from the smallest run that has as many. If there's none, it takes all of the
// largest, and the caller has to ask again for the rest.
pub fn FreeSpace.allocate_up_to(edit self, size: Size) -> Run {
  require 0 < size <= @room

  best = @by_size.iter().at_least((size, 0)).first() else @by_size.last()
  found = copy (best else panic("there's room, so there's a free run")).value
  @remove(found)
  if found.size <= size { return found }
  @add(Run { address: found.address + size, size: found.size - size })
  Run { address: found.address, size }
}

pub fn FreeSpace.release(edit self, run: Run) {
  require run.size > 0

  var start = run.address, end = run.address + run.size
  if @size_by_address.iter().less_than(end).descending().first() is some(entry) {
    previous = Run { address: entry.key, size: entry.value }
    if previous.address + previous.size > start { panic("these bytes are already free") }
    if previous.address + previous.size == start {
      @remove(previous)
      start = previous.address
    }
  }

  if @size_by_address.get(end) is some(size) {
    next = Run { address: end, size }
    @remove(next)
    end += next.size
  }

  @add(Run { address: start, size: end - start })
}

fn FreeSpace.add(edit self, run: Run) {
  _ = @size_by_address.put(run.address, run.size)
  _ = @by_size.put((run.size, run.address), run)
  @room += run.size
}

fn FreeSpace.remove(edit self, run: Run) {
  _ = @size_by_address.remove(run.address)
  _ = @by_size.remove((run.size, run.address))
  @room -= run.size
}
