// Makes room in the catalog, by rewriting pieces of a file that touch as one.
//
// Like any batch, a join is planned in full before a disk is touched. Each of its moves takes two
// pieces or more to one free run, so no disk is woken unless that saves a line of the catalog.
import ./batches { Tally }
import ./changes { Id, place_bytes }
import ./extents { Extent }
import ./volume { Volume }

// A piece of this size or more is only copied as a last resort.
const large_piece = 4 << 20

// The ways to join, from the cheapest on. Each takes only pieces that are smaller than its limit,
// and `may_park` lets it take them from their home, when that has no room to join them.
table Effort  | piece_limit: Size | may_wake: Bool | may_park: Bool {
  while_awake | large_piece       | false          | false
  waking      | large_piece       | true           | false
  parking     | large_piece       | true           | true
  copying_all | 1 << 56           | true           | true
}

// Joins all the small pieces that it can, and the rest too if the catalog is still short of room.
pub fn compact(edit volume: Volume, edit tally: Tally) {
  for effort in Effort.all {
    if effort.may_park and 8 * volume.catalog.seams * place_bytes <= volume.catalog_room() {
      return
    }

    join(edit volume, effort, edit tally)
  }
}

fn join(edit volume: Volume, effort: Effort, edit tally: Tally) {
  var moves = List<(Id, Extent)>(), bytes_sent_home = 0
  for id in volume.catalog.files_with_seams.keys() {
    home = volume.catalog.node(id).home
    pieces = volume.catalog.node(id).extents.all()
    var at = 0
    while at < pieces.size {
      (device, count) = best_join(volume, effort, home, pieces[at..])
      if count < 2 {
        at += 1
        continue
      }

      row = pieces[at..at + count]
      moves.push((id, volume.allocate_whole(device, row[0].start, row[count - 1].end)))
      if device == home {
        bytes_sent_home += row.sum(piece => if piece.device == home { 0 } else { piece.size() })
      }

      at += count
    }
  }

  if not moves.is_empty() { batches.carry(edit volume, moves) }
  if bytes_sent_home > 0 { tally.add(bytes_sent_home) }
}

// Returns the device that can join the most of the first pieces, and how many. Their home is
// preferred, then the device that they start on, and then one that's awake.
fn best_join(volume: Volume, effort: Effort, home: u8, pieces: [Extent]) -> (u8, Size) {
  choices = List.filled_by(volume.rack.device_count(), at => {
    (u8(at), joinable_count(volume, effort, home, pieces, u8(at)))
  })

  best = choices.max_by(((device, count)) => {
    (count, device == home, device == pieces[0].device, volume.rack.is_awake(device))
  })

  best else panic("there's always a device")
}

// How many of the first pieces could be rewritten as one on `device`.
fn joinable_count(volume: Volume, effort: Effort, home: u8, pieces: [Extent], device: u8) -> Size {
  if not effort.can_use(volume, device) { return 0 }
  longest_run = volume.longest_run(device)
  for at, piece in pieces {
    can_move = piece.size() < effort.piece_limit
      and effort.can_use(volume, piece.device)
      and (effort.may_park or device == home or piece.device != home)
    is_touching = at == 0 or pieces[at - 1].end == piece.start
    if not (can_move and is_touching and piece.end - pieces[0].start <= longest_run) { return at }
  }

  pieces.size
}

fn Effort.can_use(self, volume: Volume, device: u8) -> Bool {
  @may_wake or volume.rack.is_awake(device)
}
