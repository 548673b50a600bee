import sleepfs { FileSystem, Hardware, PowerLost }

fn office() -> FileSystem {
  var fs = FileSystem.new(Hardware { disk_bytes: [1000, 1000], catalog_bytes: 1000 })
  for path in ["permits", "catch", "catch/2027", "boats"] { fs.make_folder(path) }
  fs
}

fn names(fs: FileSystem, path: Str) -> List<Text> { fs.list(path).map(entry => entry.name) }

test "a folder is listed in order, however its path is spelled" {
  expect names(office(), each("", "/", "//")) == ["boats", "catch", "permits"]
  expect names(office(), each("catch", "/catch/")) == ["2027"]
}

test "top folders take the disks in turn, and the others share their parent's" {
  fs = office()
  expect ["permits", "catch", "catch/2027", "boats"].map(path => fs.info(path).home) == [1, 2, 2, 1]
}

test "a file at the top doesn't take a folder's turn" {
  var fs = FileSystem.new(Hardware { disk_bytes: [1000, 1000] })
  for folder in ["catch", "boats"] {
    fs.make_folder(folder)
    fs.save("{folder}.txt", "what's in {folder}")
  }

  expect fs.info("catch").home == 1 and fs.info("boats").home == 2
}

test "a folder moves with all that's in it, and stays moved after a restart" {
  var fs = office()
  fs.rename("catch", "boats/landed")
  fs.remove("permits")
  fs.restart()
  expect names(fs, "/") == ["boats"] and names(fs, "boats/landed") == ["2027"]
}

test "a change that makes no sense is refused" {
  var fs = office()
  expect fs.make_folder(each("catch", "/")) fails :exists
  expect fs.make_folder("nets/old") fails :missing
  expect fs.make_folder(each("catch/..", "./a", "a\0")) fails :bad_path
  expect fs.remove("catch") fails :not_empty
  expect fs.remove("/") fails :is_root
  expect fs.rename("/", "top") fails :is_root
  expect fs.rename("catch", "boats") fails :exists
  expect fs.rename("catch", "catch/2027/all") fails :inside_itself
  expect fs.list("/") == office().list("/")
}

test "a full catalog refuses a new name, until another is removed" {
  var fs = office()
  long_name = "n".repeat(140)
  expect fs.make_folder(long_name) fails :catalog_full
  fs.remove("boats")
  fs.make_folder(long_name)
  fs.restart()
  expect names(fs, "/") == ["catch", long_name, "permits"]
}

test "nothing answers between a power cut and a restart" {
  var fs = office()
  fs.cut_power_after(0)
  expect fs.remove("boats") fails PowerLost {}
  expect fs.list("/") fails PowerLost {}
  fs.restart()
  expect names(fs, "/") == ["boats", "catch", "permits"]
}
