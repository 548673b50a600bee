// Makes room in the catalog, by rewriting pieces of a file that touch as one.
//
// Like any batch, a join is planned in full before a disk is touched. Each of its moves takes two
// pieces or more to one free run, so no disk is woken unless that saves a line of the catalog.
import ./carrying { Tally }
import ./changes { Id, place_bytes }
import ./extents { Extent }
import ./free_space { FreeSpace }
import ./housing
import ./journal { Journal }
import ./rack { Rack }
import ./volume { Volume }

// The ways to join, from the cheapest on, so that a long log isn't copied for every few readings.
// - `piece_limit`: it takes only pieces that are smaller than this.
// - `may_park`: it may take pieces from their home, when that has no room to join them.
// - `margin`: it's needed while the catalog is crowded by this margin. Later ones ask for more
//   room, so that the next join is a long way off.
table Effort   | piece_limit: Size | may_wake: Bool | may_park: Bool | margin: Int {
  tiny_pieces  | 1 << 10           | false          | false          | 1
  small_pieces | 64 << 10          | false          | false          | 2
  while_awake  | 4 << 20           | false          | false          | 2
  waking       | 4 << 20           | true           | false          | 2
  parking      | 4 << 20           | true           | true           | 8
  large_pieces | 1 << 56           | true           | true           | 8
}

// What earlier joins couldn't do, so that it isn't tried again at each step of time.
pub type Joiner {
  seams_left: Size = 0,  // By the latest `tidy_before_sleep`.

  // The seams that were left after every effort, the longest free run that any device had then, and
  // the volume's count of commits before those efforts.
  stuck_seams: Size = 0,
  stuck_run: Size = 0,
  stuck_commits: Int = 0,
}

pub fn Joiner.new() -> Joiner { Joiner {} }

// Joins pieces once they take more of the catalog than is left, and does no more than it has to.
pub fn Joiner.relieve_catalog(edit self, edit volume: Volume, edit tally: Tally) {
  proved require volume.is_ready()
  claim volume.is_rearranged(old volume, succeeds)

  claim before Rack.spin_up(_, _) {
    (old volume).catalog.seams * place_bytes > (old volume).catalog_room()
  }

  @seams_left = min(@seams_left, volume.catalog.seams)
  @stuck_seams = min(@stuck_seams, volume.catalog.seams)
  if @stuck_seams > 0 and @should_retry(volume) { @stuck_seams = 0 }
  commits = volume.commits
  for effort in Effort.all {
    if not is_crowded(volume, effort.margin, @stuck_seams) { return }
    join(edit volume, effort, edit tally)
  }

  @stuck_seams = volume.catalog.seams
  @stuck_run = longest_run(volume)
  @stuck_commits = commits
}

// A longer free run may take the stuck pieces. Any change may also have cut them short or replaced
// them, but that's only worth finding out once writes are being refused, which may need two lines.
fn Joiner.should_retry(self, volume: Volume) -> Bool {
  is_full = volume.catalog_room() < 2 * place_bytes
  longest_run(volume) > @stuck_run or (is_full and volume.commits != @stuck_commits)
}

// Joins what it can before a disk sleeps, if the catalog is getting crowded and many of the pieces
// are new. Otherwise those that one spin leaves could be enough to wake the disk again, for a spin
// that leaves as many.
pub fn Joiner.tidy_before_sleep(edit self, edit volume: Volume, edit tally: Tally) {
  proved require volume.is_ready()
  claim volume.is_rearranged(old volume, succeeds)

  claim Rack.spin_up never called

  if not (is_crowded(volume, 4, 0) and is_crowded(volume, 16, @seams_left)) { return }
  join(edit volume, :while_awake, edit tally)
  @seams_left = volume.catalog.seams
}

// Joins all the pieces that there's room to, but leaves the last resorts for when they're needed.
// The room that this frees may let a second call join more.
pub fn Joiner.compact(edit self, edit volume: Volume, edit tally: Tally) {
  proved require volume.is_ready()
  claim volume.is_rearranged(old volume, succeeds)

  @stuck_seams = 0
  for effort in Effort.all {
    if effort.may_park and not is_crowded(volume, effort.margin, 0) { return }
    join(edit volume, effort, edit tally)
  }
}

// Whether the catalog's room is less than `margin` times what the seams take. Files don't count, as
// no join could help with them.
fn is_crowded(volume: Volume, margin: Int, ignored_seams: Size) -> Bool {
  volume.catalog_room() < margin * (volume.catalog.seams - ignored_seams) * place_bytes
}

fn longest_run(volume: Volume) -> Size {
  var longest = 0
  for device in 0..volume.rack.device_count() {
    longest = max(longest, volume.longest_run(u8(device)))
  }

  longest
}

fn join(edit volume: Volume, effort: Effort, edit tally: Tally) {
  proved require volume.is_ready()
  claim volume.is_rearranged(old volume, succeeds)

  claim before Rack.spin_up(_, _) { effort.may_wake }

  // The old pieces are kept until the journal points to the new one.
  claim before FreeSpace.release(_, _) { Journal.save returned _ }

  var moves = List<(Id, Extent)>()
  for id in volume.catalog.files_with_seams.keys() {
    invariant carrying.is_planned(volume, moves) and volume.is_untouched_since(old volume)
    invariant effort.may_wake
      or every move in moves { carrying.needs_no_wake(old volume, move.0, move.1) }

    homes = homes_of(volume, id)
    pieces = volume.catalog.node(id).extents.all()
    var at = 0
    while at < pieces.size {
      invariant carrying.is_planned(volume, moves) and volume.is_untouched_since(old volume)
      invariant effort.may_wake
        or every move in moves { carrying.needs_no_wake(old volume, move.0, move.1) }

      (device, count) = best_join(volume, effort, homes, pieces[at..])
      if count < 2 {
        at += 1
        continue
      }

      row = pieces[at..at + count]
      proof row_has_no_hole(row)
      prove every offset in row[0].start..row[count - 1].end {
        volume.catalog.spot(id, offset) is some(spot)
          and (effort.may_wake or volume.is_awake(spot.device))
      }

      moves.push((id, volume.allocate_run(device, row[0].start, row[count - 1].end)))
      at += count
    }
  }

  if not moves.is_empty() { carrying.carry(edit volume, moves, edit tally) }
}

// Pieces that touch have no hole among them.
proof fn row_has_no_hole(row: [Extent]) {
  require row.size > 0 and every at in 1..row.size { row[at - 1].end == row[at].start }
  decreases row.size
  claim every offset in row[0].start..row[row.size - 1].end {
    any piece in row { piece.has(offset) }
  }

  if row.size > 1 { row_has_no_hole(row[..row.size - 1]) }
}

// A file that has outgrown its home is joined as if it had its next one already.
type Homes { home: u8, outgrown: u8? = none }

fn homes_of(volume: Volume, id: Id) -> Homes {
  home = volume.catalog.node(id).home
  next = housing.next_home(volume, id) else return Homes { home }
  Homes { home: next, outgrown: home }
}

// Returns the device that can join the most of the first pieces, and how many. Their home is
// preferred, then the device that they start on, and then one that's awake. A home that's outgrown
// is used only if no other device can join any, and writes might otherwise be refused.
fn best_join(volume: Volume, effort: Effort, homes: Homes, pieces: [Extent]) -> (u8, Size) {
  claim result.1 <= pieces.size
    and every at in 1..result.1 { pieces[at - 1].end == pieces[at].start }
  claim effort.may_wake or result.1 == 0 or are_awake(volume, result.0, pieces[..result.1])

  Homes { home, outgrown } = homes
  choices = List.filled_by(volume.rack.device_count(), at => {
    (u8(at), joinable_count(volume, effort, home, pieces, u8(at)))
  })

  best = choices.max_by(((device, count)) => {
    is_fit = count > 1 and outgrown != device
    (is_fit, count, device == home, device == pieces[0].device, volume.rack.is_awake(device))
  })

  best else panic("there's always a device")
}

// How many of the first pieces could be rewritten as one on `device`.
fn joinable_count(volume: Volume, effort: Effort, home: u8, pieces: [Extent], device: u8) -> Size {
  claim result <= pieces.size

  claim effort.may_wake or result == 0 or are_awake(volume, device, pieces[..result])

  // A hole is never bridged, as the joined piece would have stale bytes there in place of zeros.
  claim every at in 1..result { pieces[at - 1].end == pieces[at].start }

  if not effort.can_use(volume, device) { return 0 }
  room = volume.longest_run(device)
  for at, piece in pieces {
    can_move = piece.size() < effort.piece_limit
      and effort.can_use(volume, piece.device)
      and (effort.may_park or device == home or piece.device != home)
    is_touching = at == 0 or pieces[at - 1].end == piece.start
    if not (can_move and is_touching and piece.end - pieces[0].start <= room) { return at }
  }

  pieces.size
}

spec fn are_awake(volume: Volume, device: u8, pieces: [Extent]) -> Bool {
  volume.is_awake(device) and every piece in pieces { volume.is_awake(piece.device) }
}

fn Effort.can_use(self, volume: Volume, device: u8) -> Bool {
  @may_wake or volume.rack.is_awake(device)
}
