// What a restart costs after a torn write. Its time and its memory go by the bytes that it reads.
import random { Rng }
import sleepfs { FileSystem, Hardware, PowerLost, Problem }
import ./gauges { bytes_read, bytes_written }

test "a restart after a torn append reads little, however large the catalog" {
  line = "skipjack,42\n"
  for catalog_bytes in [4_000_000_000, 300_000_000_000, 1 << 40] {
    var office = FileSystem.new(Hardware { disk_bytes: [500_000_000_000], catalog_bytes })
    for _ in 0..20 { office.append("logs", line) }
    office.rename("logs", "log")
    for _ in 0..2 { office.restart() }
    for tear in 0..300 {
      var fs = copy office
      fs.cut_power_after(3, :tear(tear))
      expect fs.append("log", line) fails PowerLost {}
      fs.restart()
      expect bytes_read(fs)[0] - bytes_read(office)[0] < 1_000_000
      log = fs.load("log")
      expect log == line.repeat(20).bytes or log == line.repeat(21).bytes
    }
  }
}

// The calls leave numbers of every length in the journal, and names shift them to every address.
fn random_change(edit fs: FileSystem, take rng: Rng, number_bits: Int) {
  path = "{rng.below(8)}"
  number = rng.below(1 << rng.below(number_bits))
  match rng.below(6) {
    0 | 1 => fs.write(path, number, "x")
    2..=4 => fs.resize(path, number)
    else => fs.make_folder("f".repeat(1 + rng.below(40)))
  } catch Problem(_) {}
}

// Each file's name, its size and its last byte.
fn files(take fs: FileSystem) -> List<(Text, Size, List<u8>)> {
  fs.list("").map(entry => {
    last = if entry.size > 0 { fs.read(entry.name, entry.size - 1, 1) } else { [] }
    (copy entry.name, entry.size, last)
  })
}

// With no parking and no slots, the always-on device holds only the journal. Each restart writes
// that afresh, so nothing from before the last two is still stored.
test "a restart reads just what's stored and loses none of it, wherever a write tore" (seed: Int) {
  var rng = random.new(seed)
  bits = 20 + rng.below(21)
  hardware = Hardware { disk_bytes: [1000], catalog_bytes: 1 << bits, parking_bytes: 0, slots: 0 }
  var fs = FileSystem.new(hardware), written_at_restarts: List<Int> = [0, 0]
  for _ in 0..12 {
    for _ in 0..rng.below(30) {
      call = random.new(rng.below(1 << 40))
      before = copy fs
      random_change(edit fs, call, bits)
      stored = bytes_written(fs)[0] - written_at_restarts[written_at_restarts.size - 2]
      allowed = [files(before), files(fs)]
      for _ in 0..8 {
        var cut = copy before
        cut.cut_power_after(rng.below(5), :tear(rng.below(1 << 30)))
        random_change(edit cut, call, bits) catch PowerLost(_) {}
        cut.restart()
        expect bytes_read(cut)[0] - bytes_read(before)[0] <= 2 * stored + 100
        expect allowed.has(files(cut))
      }
    }

    written_at_restarts.push(bytes_written(fs)[0])
    fs.restart()
  }
}
