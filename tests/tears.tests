// What a restart costs after a torn write. Its time and its memory go by the bytes that it reads.
import sleepfs { FileSystem, Hardware, PowerLost }

fn bytes_read(fs: FileSystem) -> Int { fs.report().devices[0].activity.bytes_read }

test "a restart after a torn append reads little, however large the catalog" {
  line = "skipjack,42\n"
  for catalog_bytes in [4_000_000_000, 300_000_000_000, 1 << 40] {
    var office = FileSystem.new(Hardware { disk_bytes: [500_000_000_000], catalog_bytes })
    for _ in 0..20 { office.append("logs", line) }
    office.rename("logs", "log")
    for _ in 0..2 { office.restart() }
    for tear in 0..300 {
      var fs = copy office
      fs.cut_power_after(3, :tear(tear))
      expect fs.append("log", line) fails PowerLost {}
      fs.restart()
      expect bytes_read(fs) - bytes_read(office) < 1_000_000
      log = fs.load("log")
      expect log == line.repeat(20).bytes or log == line.repeat(21).bytes
    }
  }
}
