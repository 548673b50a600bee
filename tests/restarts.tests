// What a restart remembers of how files are used.
import random
import sleepfs { Damage, FileSystem, Hardware, Policy, PowerLost }
import ./atoll { fill_catalog, four_disks, load_all, use_together }
import ./draws { pick }

const both: List<Text> = ["/boats/b", "/catch/a"]

fn with_two_files(hardware: Hardware = four_disks()) -> FileSystem {
  var fs = atoll.open(hardware)
  fs.save("catch/a", "a".repeat(2000))
  fs.save("boats/b", "b".repeat(1000))
  fs.send_home()
  fs
}

test "files are grouped in an office that loses power each evening" {
  (last_hour, spin_ups) = each((11, 128), (9, 66))
  var fs = with_two_files(Hardware { ..four_disks(), slots: 0 })
  for hour in 0..30 * 24 {
    if 8 <= hour % 24 <= last_hour { load_all(edit fs, both) }
    if hour % 24 == 18 { fs.restart() }
    fs.pass_time(1h)
  }

  expect both.all(path => fs.info(path).home == 1)
  expect fs.report().spin_ups == spin_ups and fs.report().joules < 339.0 * 3600.0
}

fn with_a_habit() -> FileSystem {
  var fs = with_two_files()
  use_together(edit fs, both)
  fs.pass_time(2h)
  fs
}

test "a restart remembers which files are used together" {
  var fs = with_a_habit()
  for _ in 0..each(1, 3) { fs.restart() }
  expect fs.regroup() == [both]
}

test "a new file doesn't inherit the companions of one that was removed" {
  var fs = with_a_habit()
  fs.remove("boats/b")
  fs.restart()
  fs.save("boats/b", "new")
  if each(false, true) { fs.restart() }
  expect fs.regroup() == []
}

// Saves numbered files in one burst, and loads them in pairs, each `times` times.
fn with_pairs(hardware: Hardware, count: Int, times: Int) -> FileSystem {
  var fs = atoll.open(hardware)
  for number in 0..2 * count { fs.save("catch/{number}", "x") }
  for _ in 0..times { load_pairs(edit fs, 0, count) }
  fs.pass_time(1h)
  fs
}

fn load_pairs(edit fs: FileSystem, first: Int, end: Int) {
  for pair in first..end {
    fs.pass_time(2m)
    load_all(edit fs, ["catch/{2 * pair}", "catch/{2 * pair + 1}"])
  }
}

test "by default, even a full catalog keeps all the counts of 1,000 files" {
  var fs = with_pairs(four_disks(), 500, 1)
  fill_catalog(edit fs)
  for _ in 0..2 {
    for _ in 0..2 { fs.restart() }
    load_pairs(edit fs, 0, 500)
    fs.pass_time(1h)
  }

  fs.restart()
  expect fs.regroup().size == 500
}

// Beside this catalog, the counts of 120 files don't all fit.
fn crowded_out(times: Int) -> FileSystem {
  var fs = with_pairs(Hardware { ..four_disks(), catalog_bytes: 36_000 }, 60, times)
  fill_catalog(edit fs)
  for _ in 0..1000 { fs.set_home("catch", 1) }  // This fills the journal, so it starts afresh.
  fs
}

test "a small catalog that's full keeps the files that are used together" {
  var fs = crowded_out(3)
  fs.restart()
  expect fs.regroup().size == 60
}

// Each pair has met once, when it was saved, so it takes two more uses.
test "the counts of uses that were left out are saved once the catalog has room again" {
  (has_waited, group_count) = each((false, 0), (true, 60))
  var fs = crowded_out(0)
  for entry in fs.list("").filter(entry => entry.name.starts_with("f")) { fs.remove(entry.name) }
  if has_waited { fs.pass_time(0s) }
  fs.restart()
  for _ in 0..2 { load_pairs(edit fs, 0, 60) }
  expect fs.regroup().size == group_count
}

fn landing(number: Int) -> Text { "catch/landing-{number.zero_pad(7)}.txt" }

test "remembering takes none of the catalog's room from files" {
  set_time_limit(120s)
  var fs = atoll.open()
  record = "x".repeat(300)
  for count in 1..=64_858 {
    fs.save(landing(count - 1), record)
    if count % 100 == 0 { fs.pass_time(24h) }
    if count % 10_000 == 0 { fs.restart() }
  }

  expect fs.save(landing(64_858), record) fails :catalog_full
  fs.restart()
  expect fs.list("catch").size == 64_858
  expect every number in 0..64_858 { fs.load(landing(number)) == record.bytes }
}

// `fs` loses power and `steady` never does. `lately` has `steady` as it was an hour ago, and after
// each use since, but without the files that have been removed.
type Twins { fs: FileSystem, steady: FileSystem, lately: List<FileSystem> }

fn Twins.use(edit self, path: Str, is_read: Bool) {
  use(edit @fs, path, is_read)
  use(edit @steady, path, is_read)
  @lately.push(@steady)
}

fn use(edit fs: FileSystem, path: Str, is_read: Bool) {
  if is_read and has(fs, path) { _ = fs.load(path) } else { fs.save(path, "x") }
}

fn has(fs: FileSystem, path: Str) -> Bool { fs.list("").any(entry => entry.name == path) }

fn Twins.remove(edit self, path: Str) {
  if not has(@fs, path) { return }
  @fs.remove(path)
  @steady.remove(path)
  for edit earlier in @lately {
    if has(earlier, path) { earlier.remove(path) }
  }
}

fn Twins.pass_time(edit self, time: Duration) {
  @fs.pass_time(time)
  @steady.pass_time(time)
  now = @steady.report().elapsed
  while @lately.size > 1 and @lately[1].report().elapsed + 1h <= now { @lately.remove(0) }
}

fn groups(take fs: FileSystem) -> List<List<Text>> { fs.regroup() }

// The power is cut, in a copy, at one of the steps that the next hour takes.
fn Twins.check_cut(self, steps: Size, damage: Damage) {
  var cut = copy @fs
  cut.cut_power_after(steps, damage)
  cut.pass_time(1h) catch PowerLost(_) {}
  cut.restart()
  found = groups(cut)
  is_an_hour_later = cut.report().elapsed > @fs.report().elapsed
  allowed = @lately.last_items(if is_an_hour_later { 1 } else { @lately.size })
  expect allowed.any(earlier => groups(earlier) == found)
}

// A restart frees the places that removed files still hold among others' companions. So that the
// twins stay alike, files are removed only where there are too few to fill those.
test "a restart forgets the last hour's uses at most, whatever they were" (seed: Int) {
  var rng = random.new(seed)
  var (file_count, removals) = pick(edit rng, [(4, 12), (10, 6), (30, 0)])
  hardware = Hardware { disk_bytes: [1000], catalog_bytes: 600 * (file_count + 2) }
  policy = Policy { together_within: pick(edit rng, [1m, 1m, 150m]), upkeep_interval: none }
  fs = FileSystem.new(hardware, policy)
  var twins = Twins { fs, steady: fs, lately: [fs] }
  for _ in 0..200 {
    first = rng.below(file_count)
    for number in first..min(first + 1 + rng.below(3), file_count) {
      twins.use("{number}", rng.chance(0.7))
    }

    twins.pass_time(pick(edit rng, [0s, 30s, 10m, 10m, 50m, 1h]))
    if removals > 0 and rng.chance(0.04) {
      twins.remove("{rng.below(file_count)}")
      removals -= 1
    }

    steps = rng.below(3)
    twins.check_cut(steps, pick<Damage>(edit rng, [:lose_all, :keep_all, :tear(seed)]))
    if twins.lately.size == 1 and rng.chance(0.5) { twins.fs.restart() }
  }
}
