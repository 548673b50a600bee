// What a restart remembers of how files are used.
import sleepfs { FileSystem, Problem }
import ./atoll

const both: List<Text> = ["/boats/b", "/catch/a"]

fn with_two_files() -> FileSystem {
  var fs = atoll.open()
  fs.save("catch/a", "a".repeat(2000))
  fs.save("boats/b", "b".repeat(1000))
  fs.send_home()
  fs
}

fn load_all(edit fs: FileSystem, paths: [Text]) {
  for path in paths { _ = fs.load(path) }
}

test "files are grouped in an office that loses power each evening" {
  (last_hour, spin_ups) = each((11, 128), (9, 66))
  var fs = with_two_files()
  for hour in 0..30 * 24 {
    if 8 <= hour % 24 <= last_hour { load_all(edit fs, both) }
    if hour % 24 == 18 { fs.restart() }
    fs.pass_time(1h)
  }

  expect both.all(path => fs.info(path).home == 1)
  expect fs.report().spin_ups == spin_ups and fs.report().joules < 339.0 * 3600.0
}

fn with_a_habit() -> FileSystem {
  var fs = with_two_files()
  for _ in 0..3 {
    fs.pass_time(1h)
    load_all(edit fs, both)
  }

  fs.pass_time(2h)
  fs
}

test "a restart remembers which files are used together" {
  var fs = with_a_habit()
  for _ in 0..each(1, 3) { fs.restart() }
  expect fs.regroup() == [both]
}

test "a new file doesn't inherit the companions of one that was removed" {
  var fs = with_a_habit()
  fs.remove("boats/b")
  fs.restart()
  fs.save("boats/b", "new")
  if each(false, true) { fs.restart() }
  expect fs.regroup() == []
}

fn landing(number: Int) -> Text { "catch/landing-{number.zero_pad(7)}.txt" }

test "remembering takes none of the catalog's room from files" {
  set_time_limit(120s)
  var fs = atoll.open()
  record = "x".repeat(300)
  for count in 1..=64_858 {
    fs.save(landing(count - 1), record)
    if count % 100 == 0 { fs.pass_time(24h) }
    if count % 10_000 == 0 { fs.restart() }
  }

  expect fs.save(landing(64_858), record) fails :catalog_full
  fs.restart()
  expect fs.list("catch").size == 64_858
  expect every number in 0..64_858 { fs.load(landing(number)) == record.bytes }
}
