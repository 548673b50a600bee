// Lemmas about the range map, and the terms that only its private functions use.
part of extents

// Whether a list has, in order, just the extents that end at `low` or later, and start at `high` or
// sooner.
spec fn are_all_between(by_end: ByEnd, low: Int, high: Int, list: [Extent]) -> Bool {
  are_in_order(list)
    and (every extent in list {
      by_end.get(extent.end) == extent and low <= extent.end and extent.start <= high
    })
    and every entry in by_end.entries() {
      if low <= entry.key and entry.value.start <= high { list.has(entry.value) }
    }
}

// A byte's spot is given by whichever extent has it.
proof fn spot_is_in_its_extent(by_end: ByEnd, offset: Int) {
  about spot_in(by_end, offset)
  claim if has_no_overlaps(by_end) {
    every entry in by_end.entries() {
      if entry.value.has(offset) { spot_in(by_end, offset) == entry.value.spot(offset) }
    }
  }

  claim if spot_in(by_end, offset) is not none {
    any entry in by_end.entries() { entry.value.has(offset) }
  }
}

proof fn hole_is_clear(by_end: ByEnd, start: Size, end: Size) {
  require has_no_overlaps(by_end) and start < end
  require every offset in start..end { spot_in(by_end, offset) is none }
  claim every entry in by_end.entries() {
    entry.value.end <= start or end <= entry.value.start
  } by {
    prove if start < entry.value.end and entry.value.start < end {
      spot_in(by_end, max(start, entry.value.start)) is not none
    }
  }
}
