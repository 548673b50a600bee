// The plain list of copies that the histories compare the file system's with.
import ./model { Call, Model }

pub data Copied { path: Text, number: Size, made: Duration, is_favorite: Bool = false }

// The copy that was read longest ago is first.
pub data SlotModel { block_bytes: Size, slots: Size, copies: List<Copied> = [], reads: Int = 0 }

fn SlotModel.find(self, path: Str, number: Size) -> Int? {
  @copies.find_where(copied => copied.path == path and copied.number == number)
}

pub fn SlotModel.has_copy(self, path: Str, offset: Size) -> Bool {
  @find(path, offset / @block_bytes) is not none
}

// Follows a read of the bytes from `start` up to `end`, and returns the ranges that it copies.
pub fn SlotModel.read(
  edit self,
  path: Str,
  start: Size,
  end: Size,
  now: Duration,
  can_copy: fn(Size, Size) -> Bool,
) -> List<(Size, Size)> {
  var touched = List<Size>(), others = List<Size>(), made = List<(Size, Size)>()
  for offset in start..end { _ = touched.push_unique(offset / @block_bytes) }
  for number in touched {
    if @find(path, number) is some(at) {
      copied = @copies.remove(at)
      @copies.push(Copied { ..copied, is_favorite: copied.is_favorite or now >= copied.made + 60s })
    } else {
      others.push(number)
    }
  }

  if start < end and others.is_empty() { @reads += 1 }
  if touched.size > @slots { return made }
  for number in others {
    range: (Size, Size) = (number * @block_bytes, (number + 1) * @block_bytes)
    if not can_copy(range.0, range.1) { continue }
    @make(path, number, now)
    made.push(range)
  }

  made
}

fn SlotModel.make(edit self, path: Str, number: Size, now: Duration) {
  if @copies.size == @slots {
    takes_favorite = F64(@copies.count(copied => copied.is_favorite)) > 0.75 * F64(@slots)
    at = @copies.find_where(copied => copied.is_favorite == takes_favorite) else panic("one is")
    _ = @copies.remove(at)
  }

  @copies.push(Copied { path, number, made: now })
}

// Makes the copies of a save that was stored over a file of `old_size` bytes.
pub fn SlotModel.save(edit self, path: Str, old_size: Size, size: Size, now: Duration) {
  if old_size == 0 or any offset in 0..old_size { not @has_copy(path, offset) } { return }
  var added = List<Size>(), blocks = List<Size>()
  for offset in 0..size {
    _ = blocks.push_unique(offset / @block_bytes)
    if not @has_copy(path, offset) { _ = added.push_unique(offset / @block_bytes) }
  }

  if blocks.size > @slots { return }
  for number in added { @make(path, number, now) }
}

// Follows the renames, cuts and removals of a call that succeeded, given the files that it left.
pub fn SlotModel.follow(edit self, call: Call, files: Model) {
  if call is :rename(from, to) {
    for edit copied in @copies {
      if "{copied.path}/".starts_with("{from}/") { copied.path = "{to}{copied.path[from.size..]}" }
    }
  }

  block_bytes = @block_bytes
  @copies.retain(copied => copied.number * block_bytes < files.read(copied.path).size)
}
