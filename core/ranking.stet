// Decides which copy gives way when the slots are all taken.
//
// Copies that are read again after a while are favorites, and are ranked apart from the others. So
// reading through many files once only ever replaces a part of the copies.
import lru { Lru }
import ./changes { Id }

// A file, and the offset where one of its blocks starts.
pub type Block = (Id, Size)

// A copy that's read sooner than this after it was made is probably in the same piece of work.
const favorite_age = 1m

// Both are in the order that they were last read in.
pub type Ranking {
  favorites: Lru<Block, ()>,
  others: Lru<Block, Duration>,  // With the time when each was made.
}

// The lists have no limits of their own, as only `pop_next_to_go` may choose what's dropped.
pub fn Ranking.new() -> Ranking {
  Ranking { favorites: Lru.new(Int.max_value(), 0), others: Lru.new(Int.max_value(), 0) }
}

// A new copy counts as the one that was read last.
pub fn Ranking.note_made(edit self, block: Block, now: Duration) { _ = @others.put(block, now, 0) }

pub fn Ranking.note_read(edit self, block: Block, now: Duration) {
  if @favorites.get(block) is not none { return }
  made = @others.get(block) else panic("every copy is ranked")
  if now - made < favorite_age { return }
  @others.remove(block)
  _ = @favorites.put(block, (), 0)
}

pub fn Ranking.forget(edit self, block: Block) {
  @favorites.remove(block)
  @others.remove(block)
}

// Forgets the copy that a new one should replace, and returns it. Every slot has to be taken.
pub fn Ranking.pop_next_to_go(edit self) -> Block {
  slots = @favorites.size() + @others.size()
  oldest = if 4 * @favorites.size() > 3 * slots {
    @favorites.pop_oldest()?.0
  } else {
    @others.pop_oldest()?.0
  }

  oldest else panic("there's a slot, and it's taken")
}
