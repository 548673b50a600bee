import ./sleepfs { Hardware }

// The claims are about calls that succeed, so this shows that some do.
test "the proved sequences run to their ends" {
  fs = FileSystem.new(Hardware { disk_bytes: [100, 100], catalog_bytes: 2000, parking_bytes: 4 })
  time = each(0s, 25h)
  expect reads_what_was_written(fs, "log", 3, each("", "ono", "yellowfin"), time)
  expect loads_what_was_saved(fs, "log", each("ono", "yellowfin"), " 12", time)
}
