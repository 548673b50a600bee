// Runs a month at the fisheries office in four ways, and compares the energy that each one takes.
import random
import sleepfs { FileSystem, Hardware, Policy }
import unicode

const days = 30

table Way       | title: Str {
  never_sleep   | "disks never sleep"
  write_through | "each write wakes its disk"
  park_writes   | "writes are parked"
  keep_copies   | "and reads are copied"
}

fn open_office(way: Way) -> FileSystem {
  policy = match way {
    :never_sleep => Policy { idle_timeout: 24h * 365, upkeep_interval: none }
    :write_through => Policy { upkeep_interval: none }
    :park_writes | :keep_copies => Policy {}
  }

  var hardware = Hardware { disk_bytes: List.filled(4, 500_000_000_000) }
  if way != :keep_copies { hardware.slots = 0 }
  var fs = FileSystem.new(hardware, policy)
  for folder in ["catch", "boats", "permits", "lagoon"] { fs.make_folder(folder) }
  fs.save("catch/landings.csv", "day,boat,kilograms\n")
  fs.save("boats/register.txt", "a canoe\n".repeat(2000))
  fs.save("permits/issued.txt", "a permit\n".repeat(5000))
  fs.save("lagoon/buoy.csv", "day,minute,celsius\n")
  fs.send_home()
  fs
}

fn run_month(edit fs: FileSystem, way: Way) {
  var rng = random.new(1)
  for day in 1..=days {
    for minute in 0..24 * 60 by 10 {
      fs.append("lagoon/buoy.csv", "{day},{minute},{27 + rng.below(4)}\n")
      is_open = 6 * 60 <= minute < 18 * 60
      if is_open and rng.chance(0.4) {
        fs.append("catch/landings.csv", "{day},{rng.below(40)},{5 + rng.below(200)}\n")
      }

      // A clerk renews a permit, which takes the boat's papers and its landings.
      if is_open and rng.chance(0.05) {
        _ = fs.list("permits")
        _ = fs.read("boats/register.txt", 8 * rng.below(2000), 8)
        _ = fs.load("catch/landings.csv")
        _ = fs.load("permits/issued.txt")
        fs.write("permits/issued.txt", 9 * rng.below(5000), "renewed!\n")
      }

      if way is :never_sleep | :write_through { fs.send_home() }
      fs.pass_time(10m)
    }
  }
}

fn main() {
  var rows: List<List<Text>> = [["{days} days on four disks", "spin-ups", "watt-hours"]]
  var groups = List<List<Text>>()
  for way in Way.all {
    var fs = open_office(way)
    run_month(edit fs, way)
    report = fs.report()
    rows.push([way.title, report.spin_ups.with_commas(), (report.joules / 3600.0).to_fixed(0)])
    if way == :keep_copies { groups = fs.regroup() }
  }

  Console.print(unicode.format_table(rows, [:left, :right, :right]))
  for group in groups { Console.print("Kept together: {group.join(", ")}") }
}
