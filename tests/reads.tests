// A file can be far larger than memory, since its holes take no room.
import sleepfs { Policy, Problem }
import ./atoll

test "a huge file can't be loaded, and can be read in ranges" {
  var fs = atoll.open()
  fs.save("catch/x", "0123456789")
  fs.resize("catch/x", 1 << 40)
  expect fs.load("catch/x") fails :read_too_large
  expect fs.read("catch/x", 0, 20) == "0123456789".bytes + List.filled(10, u8(0))
  expect fs.read("catch/x", (1 << 40) - 5, 1 << 40) == [0, 0, 0, 0, 0]
}

test "the limit on one read is 1 GiB by default, and its message says what to do" {
  expect Policy {}.max_read_bytes == 1 << 30
  expect "{Problem.read_too_large}".contains("read in ranges")
}

test "the limit goes by what a read would return, and one that's refused wakes no disk" {
  var fs = atoll.open(policy: Policy { max_read_bytes: 100 })
  fs.save("catch/x", "x".repeat(101))
  fs.send_home()
  fs.pass_time(1h)
  before = fs.report()
  expect fs.load("catch/x") fails :read_too_large
  expect fs.read("catch/x", 0, each(101, 1 << 56)) fails :read_too_large
  expect fs.report() == before
  expect fs.read("catch/x", 1, 1000) == "x".repeat(100).bytes
  expect fs.report().spin_ups == before.spin_ups + 1
}

test "a refused read isn't a use of the file" {
  var fs = atoll.open(policy: Policy { max_read_bytes: 1 })
  fs.save("catch/a", "a")
  fs.save("boats/b", "bb")
  for _ in 0..5 {
    fs.pass_time(1h)
    _ = fs.load("catch/a")
    expect fs.load("boats/b") fails :read_too_large
  }

  expect fs.regroup() == []
}
