import sleepfs { FileSystem, Hardware, PowerLost }
import ./atoll { contents }

// "catch" belongs on disk 1, and "boats" on disk 2.
fn with_tiny_disks(parking_bytes: Int = 4) -> FileSystem {
  var fs = FileSystem.new(Hardware { disk_bytes: [20, 20], catalog_bytes: 2000, parking_bytes })
  fs.make_folder("catch")
  fs.make_folder("boats")
  fs
}

fn text(edit fs: FileSystem, path: Str) -> Text { fs.load(path).utf8_lossy() }

test "a read joins the newest bytes from wherever they are" {
  var fs = with_tiny_disks()
  fs.save("catch/log", "0123456789")
  fs.restart()
  fs.write("catch/log", 1, "ab")
  fs.save("boats/list", "canoe")
  fs.write("catch/log", 2, "XYZ")
  expect fs.info("catch/log").parked_bytes == 4
  expect text(edit fs, "catch/log") == "0aXYZ56789"
  fs.restart()
  expect fs.read("catch/log", 1, 5) == "aXYZ5".bytes
}

test "a read stops at the end of the file, and a gap reads as zeros" {
  var fs = with_tiny_disks()
  fs.write("log", 2, "ab")
  fs.resize("log", 3)
  fs.resize("log", 5)
  fs.append("log", "c")
  expect fs.read("log", 1, 99) == [0, 'a', 0, 0, 'c']
  expect fs.read("log", each(6, 7, 1 << 56), 1 << 56) == []
  fs.save("log", "")
  expect fs.load("log") == []
}

test "a file can reach the largest size, and go no further" {
  var fs = with_tiny_disks()
  fs.write("log", (1 << 56) - 1, "z")
  expect fs.append("log", "z") fails :too_large
  fs.restart()
  expect fs.read("log", (1 << 56) - 2, 9) == [0, 'z']
}

test "files and folders aren't mistaken for each other" {
  var fs = with_tiny_disks()
  fs.save("log", "a")
  expect fs.save("catch", "a") fails :not_a_file
  expect fs.load("catch") fails :not_a_file
  expect fs.resize("catch", 1) fails :not_a_file
  expect fs.list("log") fails :not_a_folder
  expect fs.save("log/a", "a") fails :not_a_folder
  expect fs.load("nets") fails :missing
}

test "every byte of every device can be used, and used again" {
  var fs = with_tiny_disks()
  fs.save("log", "x".repeat(44))
  expect fs.save("more", "y") fails :full
  expect fs.info("more") fails :missing
  fs.remove("log")
  fs.save("more", "y".repeat(44))
  expect text(edit fs, "more") == "y".repeat(44)
}

test "a new file gets another home if its folder's has no room for it" {
  var fs = with_tiny_disks()
  fs.save("catch/a", "x".repeat(15))
  fs.save("catch/b", "x".repeat(6))
  fs.save("catch/c", "x".repeat(5))
  expect fs.list("catch").map(entry => entry.home) == [1, 2, 1]
}

test "a power cut leaves a file as it was before a save or after it" {
  var fs = with_tiny_disks(parking_bytes: 0)
  fs.save("catch/log", "old, but whole")
  fs.cut_power_after(each(0..7), each(:lose_all, :keep_all, :tear(1), :tear(2)))
  expect fs.save("catch/log", "new, on two disks") fails PowerLost {}
  fs.restart()
  expect ["old, but whole", "new, on two disks"].has(text(edit fs, "catch/log"))
}

test "writing no bytes creates a missing file, and doesn't extend one" {
  var fs = atoll.open()
  fs.write("catch/a", 50, "")
  expect fs.info("catch/a").size == 0
  fs.append("catch/a", contents(10))
  fs.write("catch/a", 50, "")
  expect fs.info("catch/a").size == 10 and fs.report().parked_bytes == 10
}
