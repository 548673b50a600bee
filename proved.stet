// The first promise, for calls that follow one another. Nothing imports this file.
import ./sleepfs { FileSystem, PowerLost, Problem }

// What was written to a path is read from it, however it has been moved about in between.
pub fn reads_what_was_written(
  take fs: FileSystem,
  path: Str,
  offset: Size,
  bytes: [u8],
  time: Duration,
) -> Bool fails Problem | PowerLost {
  require time >= 0s
  claim if succeeds { result }

  fs.write(path, offset, bytes)
  fs.pass_time(time)
  fs.regroup()
  fs.send_home()
  fs.compact()
  fs.read(path, offset, bytes.size) == bytes
}

// A file that has been saved and added to is loaded as just that, whatever it held before.
pub fn loads_what_was_saved(
  take fs: FileSystem,
  path: Str,
  first: [u8],
  second: [u8],
  time: Duration,
) -> Bool fails Problem | PowerLost {
  require time >= 0s
  claim if succeeds { result }

  fs.save(path, first)
  fs.pass_time(time)
  fs.append(path, second)
  fs.load(path) == first + second
}
