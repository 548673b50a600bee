// Lemmas about the count of free bytes.
part of free_space

pub proof fn FreeSpace.room_is_free_bytes(self) {
  claim @room == range_list(0, address_limit).count(at => @is_free(at))
}

// Freeing a run that was all in use adds its size to the count.
proof fn run_is_counted(fewer: SortedMap<Size, Size>, more: SortedMap<Size, Size>, run: Run) {
  require every at: Int {
    is_in_a_run(more, at) == (is_in_a_run(fewer, at) or run.has(at))
  }

  require every at: Int {
    if run.has(at) { not is_in_a_run(fewer, at) }
  }

  claim free_bytes(more) == free_bytes(fewer) + run.size

  (start, end) = (run.address, run.address + run.size)
  prove range_list(0, start).count(at => is_in_a_run(more, at))
    == range_list(0, start).count(at => is_in_a_run(fewer, at))
  prove range_list(end, address_limit).count(at => is_in_a_run(more, at))
    == range_list(end, address_limit).count(at => is_in_a_run(fewer, at))
  prove range_list(start, end).count(at => is_in_a_run(more, at)) == run.size
  prove range_list(start, end).count(at => is_in_a_run(fewer, at)) == 0
}
