// Makes room in the catalog, by rewriting pieces of a file that touch as one.
//
// Like any batch, a join is planned in full before a disk is touched. Each of its moves takes two
// pieces or more to one free run, so no disk is woken unless that saves a line of the catalog.
import ./batches { Tally }
import ./changes { Id, place_bytes }
import ./extents { Extent }
import ./volume { Volume }

// The ways to join, from the cheapest on, so that a long log isn't copied for every few readings.
// - `piece_limit`: it takes only pieces that are smaller than this.
// - `may_park`: it may take pieces from their home, when that has no room to join them.
// - `margin`: it's needed once the catalog's room is less than this many times what the seams take.
//   Later ones aim lower, so that the next join is a long way off.
table Effort   | piece_limit: Size | may_wake: Bool | may_park: Bool | margin: Int {
  tiny_pieces  | 1 << 10           | false          | false          | 1
  small_pieces | 64 << 10          | false          | false          | 2
  while_awake  | 4 << 20           | false          | false          | 2
  waking       | 4 << 20           | true           | false          | 2
  parking      | 4 << 20           | true           | true           | 8
  large_pieces | 1 << 56           | true           | true           | 8
}

// The seams that were left after every effort, and the longest free run that any device had then.
// Until there's a longer one they're ignored, or each step of time would try them again.
pub data Stuck { seams: Size = 0, longest_run: Size = 0 }

// Joins pieces once they take more of the catalog than is left, and does no more than it has to.
pub fn relieve_catalog(edit volume: Volume, edit stuck: Stuck, edit tally: Tally) {
  if stuck.seams > 0 and longest_run(volume) > stuck.longest_run { stuck = Stuck {} }
  stuck.seams = min(stuck.seams, volume.catalog.seams)
  for effort in Effort.all {
    if not effort.is_needed(volume, stuck) { return }
    join(edit volume, effort, edit tally)
  }

  stuck = Stuck { seams: volume.catalog.seams, longest_run: longest_run(volume) }
}

// Joins all the pieces that it can, but leaves the last resorts for when they're needed.
pub fn compact(edit volume: Volume, edit tally: Tally) {
  for effort in Effort.all {
    if effort.may_park and not effort.is_needed(volume, Stuck {}) { return }
    join(edit volume, effort, edit tally)
  }
}

// Joins what it can with no spin-up.
pub fn compact_while_awake(edit volume: Volume, edit tally: Tally) {
  join(edit volume, :while_awake, edit tally)
}

fn Effort.is_needed(self, volume: Volume, stuck: Stuck) -> Bool {
  volume.catalog_room() < @margin * (volume.catalog.seams - stuck.seams) * place_bytes
}

fn longest_run(volume: Volume) -> Size {
  var longest = 0
  for device in 0..volume.rack.device_count() {
    longest = max(longest, volume.longest_run(u8(device)))
  }

  longest
}

fn join(edit volume: Volume, effort: Effort, edit tally: Tally) {
  var moves = List<(Id, Extent)>(), bytes_sent_home = 0
  for id in volume.catalog.files_with_seams.keys() {
    home = volume.catalog.node(id).home
    pieces = volume.catalog.node(id).extents.all()
    var at = 0
    while at < pieces.size {
      (device, count) = best_join(volume, effort, home, pieces[at..])
      if count < 2 {
        at += 1
        continue
      }

      row = pieces[at..at + count]
      moves.push((id, volume.allocate_whole(device, row[0].start, row[count - 1].end)))
      if device == home {
        bytes_sent_home += row.sum(piece => if piece.device == home { 0 } else { piece.size() })
      }

      at += count
    }
  }

  if not moves.is_empty() { batches.carry(edit volume, moves) }
  if bytes_sent_home > 0 { tally.add(bytes_sent_home) }
}

// Returns the device that can join the most of the first pieces, and how many. Their home is
// preferred, then the device that they start on, and then one that's awake.
fn best_join(volume: Volume, effort: Effort, home: u8, pieces: [Extent]) -> (u8, Size) {
  choices = List.filled_by(volume.rack.device_count(), at => {
    (u8(at), joinable_count(volume, effort, home, pieces, u8(at)))
  })

  best = choices.max_by(((device, count)) => {
    (count, device == home, device == pieces[0].device, volume.rack.is_awake(device))
  })

  best else panic("there's always a device")
}

// How many of the first pieces could be rewritten as one on `device`.
fn joinable_count(volume: Volume, effort: Effort, home: u8, pieces: [Extent], device: u8) -> Size {
  if not effort.can_use(volume, device) { return 0 }
  room = volume.longest_run(device)
  for at, piece in pieces {
    can_move = piece.size() < effort.piece_limit
      and effort.can_use(volume, piece.device)
      and (effort.may_park or device == home or piece.device != home)
    is_touching = at == 0 or pieces[at - 1].end == piece.start
    if not (can_move and is_touching and piece.end - pieces[0].start <= room) { return at }
  }

  pieces.size
}

fn Effort.can_use(self, volume: Volume, device: u8) -> Bool {
  @may_wake or volume.rack.is_awake(device)
}
