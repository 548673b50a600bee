// Times the file system on large and awkward loads, and checks what it reads back.
import random
import sleepfs { FileSystem, Hardware }

fn new_office() -> FileSystem {
  FileSystem.new(Hardware { disk_bytes: List.filled(8, 1 << 40), catalog_bytes: 256 << 20 })
}

type Stopwatch { start: MonotonicTime }

fn Stopwatch.lap(edit self, title: Str) {
  Console.print("{(Clock.monotonic() - @start).ms()} ms\t{title}")
  @start = Clock.monotonic()
}

fn many_files(edit watch: Stopwatch) {
  var fs = new_office(), rng = random.new(1)
  record = rng.bytes(500)
  for folder in 0..100 { fs.make_folder("{folder}") }
  for file in 0..200_000 { fs.save("{file % 100}/{file}", record) }
  watch.lap("create 200,000 files of 500 bytes")
  for _ in 0..1_000_000 {
    file = rng.below(200_000)
    fs.write("{file % 100}/{file}", 100, record[100..200])
    fs.pass_time(1s)
  }

  watch.lap("1,000,000 small writes to them, a second apart")
  fs.restart()
  watch.lap("restart")
  for file in 0..200_000 {
    if fs.load("{file % 100}/{file}") != record { panic("file {file} has changed") }
  }

  watch.lap("read them all")
}

fn large_file(edit watch: Stopwatch) {
  var fs = new_office(), rng = random.new(2)
  megabyte = rng.bytes(1 << 20)
  for _ in 0..512 { fs.append("survey", megabyte) }
  fs.send_home()
  watch.lap("write 512 MiB, and send it home")
  for at in 0..512 {
    if fs.read("survey", at << 20, 1 << 20) != megabyte { panic("megabyte {at} has changed") }
  }

  watch.lap("read it")
}

fn scattered_writes(edit watch: Stopwatch) {
  var fs = new_office(), rng = random.new(3)
  var plain = rng.bytes(64 << 20)
  fs.save("table", plain)
  for _ in 0..200_000 {
    offset = rng.below(plain.size - 64)
    bytes = rng.bytes(64)
    plain[offset..offset + 64].copy_from(bytes)
    fs.write("table", offset, bytes)
    fs.pass_time(10s)
  }

  if fs.load("table") != plain { panic("the table has changed") }
  watch.lap("200,000 scattered writes to one file of 64 MiB")
}

fn main() {
  var watch = Stopwatch { start: Clock.monotonic() }
  many_files(edit watch)
  large_file(edit watch)
  scattered_writes(edit watch)
}
