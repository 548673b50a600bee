// A file can be far larger than memory, since its holes take no room.
import sleepfs { Problem }
import ./atoll

test "a huge file can't be loaded, and can be read in ranges" {
  var fs = atoll.open()
  fs.save("catch/x", "0123456789")
  fs.resize("catch/x", 1 << 40)
  expect fs.load("catch/x") fails Problem
  expect fs.read("catch/x", 0, 20) == "0123456789".bytes + List.filled(10, u8(0))
  expect fs.read("catch/x", (1 << 40) - 5, 1 << 40) == [0, 0, 0, 0, 0]
}
