// Keeps track of the bytes of one device that hold nothing.
part proofs/free_space

import sorted { SortedMap }

// Some bytes that are side by side on a device.
pub data Run { address: Size, size: Size }

pub spec fn Run.has(self, address: Int) -> Bool { @address <= address < @address + @size }

pub type FreeSpace {
  size_by_address: SortedMap<Size, Size> = SortedMap.new(),
  by_size: SortedMap<(Size, Size), Run> = SortedMap.new(),
  pub readonly room: Size = 0,
}
  claim @size_by_address.is_valid() and @by_size.is_valid()
  // Each free run is in both maps.
  claim every run in @size_by_address.entries() {
    run.value > 0 and @by_size.has((run.value, run.key))
  }
  claim every entry in @by_size.entries() {
    entry.key == (entry.value.size, entry.value.address)
      and @size_by_address.get(entry.value.address) == entry.value.size
  }
  // No two of them overlap or touch.
  claim every a in @size_by_address.entries() {
    every b in @size_by_address.entries() {
      if a.key < b.key { a.key + a.value < b.key }
    }
  }
  claim @room == free_bytes(@size_by_address)

// Every address is below this.
pub const address_limit = 1 << 57

pub spec fn FreeSpace.is_free(self, address: Int) -> Bool { is_in_a_run(@size_by_address, address) }

spec fn is_in_a_run(runs: SortedMap<Size, Size>, address: Int) -> Bool {
  opaque

  claim if result { 0 <= address < address_limit }

  any run in runs.entries() { run.key <= address < run.key + run.value }
}

spec fn free_bytes(runs: SortedMap<Size, Size>) -> Int {
  opaque
  range_list(0, address_limit).count(at => is_in_a_run(runs, at))
}

// Everything from `start` up to `end` is free, apart from the runs in `used`.
pub fn FreeSpace.around(start: Size, end: Size, take used: List<Run>) -> FreeSpace {
  proved require every run in used { run.size > 0 }
  claim every at: Int {
    result.is_free(at) == (start <= at < end and not (old used).any(run => run.has(at)))
  }

  // Otherwise it panics.
  claim every at: Int {
    (old used).count(run => run.has(at)) <= Int(start <= at < end)
  }

  var space = FreeSpace {}, address = start
  used.sort_by_int(run => run.address)
  runs = used + [Run { address: end, size: 0 }]
  for done, run in runs {
    invariant address >= start and every i in 0..done { runs[i].address + runs[i].size <= address }
    invariant done == runs.size or not space.is_free(address - 1)
    invariant if done == runs.size { address == end }
    invariant every at: Int {
      space.is_free(at) == (start <= at < address and not (any i in 0..done { runs[i].has(at) }))
    }

    invariant every at: Int {
      runs[..done].count(earlier => earlier.has(at)) <= Int(start <= at < address)
    }

    if run.address < address { panic("two runs that are in use overlap") }
    if run.address > address { space.add(Run { address, size: run.address - address }) }
    address = run.address + run.size
  }

  space
}

pub fn FreeSpace.longest_run(self) -> Size {
  claim every run in @size_by_address.entries() { run.value <= result }
  claim result == 0 or any run in @size_by_address.entries() { run.value == result }

  @by_size.last()?.value.size else 0
}

// Takes `size` bytes from the smallest run that has as many. If there's none, it takes all of the
// largest, and the caller has to ask again for the rest.
pub fn FreeSpace.allocate_up_to(edit self, size: Size) -> Run {
  require 0 < size <= @room
  claim 0 < result.size == min(size, (old self).longest_run())

  // It hands out only bytes that were free, and they aren't free any more.
  claim every at: Int {
    if result.has(at) { (old self).is_free(at) }
  }

  claim every at: Int {
    @is_free(at) == ((old self).is_free(at) and not result.has(at))
  }

  claim @room == old @room - result.size

  best = @by_size.iter().at_least((size, 0)).first() else @by_size.last()
  found = copy (best else panic("there's room, so there's a free run")).value
  @remove(found)
  if found.size <= size { return found }
  @add(Run { address: found.address + size, size: found.size - size })
  Run { address: found.address, size }
}

pub fn FreeSpace.release(edit self, run: Run) {
  require run.size > 0
  claim every at: Int { @is_free(at) == ((old self).is_free(at) or run.has(at)) }
  claim @room == old @room + run.size

  var start = run.address, end = run.address + run.size
  if @size_by_address.iter().less_than(end).descending().first() is some(entry) {
    previous = Run { address: entry.key, size: entry.value }
    if previous.address + previous.size > start { panic("these bytes are already free") }
    prove every other in @size_by_address.entries() {
      if other.key < end { other.key <= previous.address }
    }

    if previous.address + previous.size == start {
      @remove(previous)
      start = previous.address
    }
  }

  prove every at in start - 1..end { not @is_free(at) }
  prove @size_by_address.has(end) or not @is_free(end) by { prove not @is_free(end - 1) }
  if @size_by_address.get(end) is some(size) {
    next = Run { address: end, size }
    @remove(next)
    end += next.size
  }

  @add(Run { address: start, size: end - start })
}

fn FreeSpace.add(edit self, run: Run) {
  proved require run.size > 0
  proved require every at in run.address - 1..=run.address + run.size { not @is_free(at) }
  claim every at: Int { @is_free(at) == ((old self).is_free(at) or run.has(at)) }

  prove every other in @size_by_address.entries() {
    other.key + other.value < run.address or run.address + run.size < other.key
  } by {
    spec nearest = max(other.key, run.address - 1)
    prove if nearest < other.key + other.value { @is_free(nearest) }
  }

  _ = @size_by_address.put(run.address, run.size)
  _ = @by_size.put((run.size, run.address), run)
  @room += run.size
  proof run_is_counted(old @size_by_address, @size_by_address, run)
}

fn FreeSpace.remove(edit self, run: Run) {
  proved require @size_by_address.get(run.address) == run.size
  claim every at: Int { @is_free(at) == ((old self).is_free(at) and not run.has(at)) }
  claim not @is_free(run.address - 1) and not @is_free(run.address + run.size)

  _ = @size_by_address.remove(run.address)
  _ = @by_size.remove((run.size, run.address))
  @room -= run.size
  proof run_is_counted(@size_by_address, old @size_by_address, run)
}
