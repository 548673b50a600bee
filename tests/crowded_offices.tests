// Draws offices whose disks are crowded, and checks which files get new homes and that they settle.
import random
import sleepfs { Capacity, FileSystem, Hardware, Policy, Problem, hardware_of, volume_of }
import ../core/catalog { Node }
import ./audits {
  catalog_room, check_none_left_parked, check_sent_home, held_by, homes_by_id, range_bytes,
  room_for, stored_bytes,
}
import ./gauges { disks_have_rested }

// The upkeep may take half of the room that's left beyond what joining could free.
fn check_upkeep(edit fs: FileSystem) {
  fs.pass_time(1h - fs.report().elapsed + fs.report().elapsed.round_down(1h))
  check_none_left_parked(
    fs,
    max(0, catalog_room(fs) - volume_of(fs).catalog.seams * range_bytes) / 2,
  )
}

// Where the only file that's parked should be at home after `send_home`, given room in the catalog.
fn expected_home(fs: FileSystem, node: Node) -> Int {
  disks = List.filled_by(hardware_of(fs).disk_bytes.size, at => at + 1)
  roomy = disks.filter(disk => room_for(fs, node, disk) >= stored_bytes(node))
  if roomy.is_empty() or roomy.has(Int(node.home)) { return node.home }
  if roomy.first_where(disk => held_by(node, disk) == stored_bytes(node)) is some(disk) {
    return disk
  }

  roomy.sorted_by(disk => (-room_for(fs, node, disk), disk))[0]
}

// Only a parked file may get a new home, and then it's all there.
fn check_new_homes(before: FileSystem, after: FileSystem, has_catalog_room: Bool) {
  nodes = volume_of(before).catalog.nodes
  is_alone = nodes.count((_, node) => node.parked_bytes > 0) == 1
  for id, was in nodes {
    now = volume_of(after).catalog.node(id)
    expect now.home == was.home or (was.parked_bytes > 0 and now.parked_bytes == 0)
    if was.parked_bytes > 0 and is_alone and has_catalog_room {
      expect now.home == expected_home(before, was)
      if held_by(was, now.home) == stored_bytes(was) { expect disks_have_rested(before, after) }
    }
  }
}

fn check_comes_to_rest(take fs: FileSystem, has_restarts: Bool) {
  for upkeep in 1..=12 {
    before = homes_by_id(fs)
    check_upkeep(edit fs)
    if has_restarts { fs.restart() }
    if upkeep > 4 { expect homes_by_id(fs) == before }
  }

  settled = copy fs
  for _ in 0..4 {
    check_upkeep(edit fs)
    if has_restarts { fs.restart() }
    expect disks_have_rested(settled, fs) and homes_by_id(fs) == homes_by_id(settled)
  }
}

// Files that are used together outgrow their disks and compete for the others. In half of the
// offices, a folder's name takes up most of the catalog's room.
fn run_crowded_office(seed: Int) {
  var rng = random.new(seed), name = "f"
  (is_catalog_full, file_count) = (rng.chance(0.5), 2 + rng.below(7))
  disk_bytes: List<Capacity> = List.filled_by(2 + rng.below(3), _ => 20 + rng.below(100))
  hardware = Hardware { disk_bytes, catalog_bytes: 40_000, parking_bytes: rng.below(60) }
  var fs = FileSystem.new(hardware, Policy { upkeep_interval: 1h, batch_bytes: 1 + rng.below(200) })
  fs.make_folder(name)
  for step in 1..=100 {
    path = "{rng.below(file_count)}"
    bytes = List.filled(1 + rng.below(20), u8(1))
    match rng.below(12) {
      0..=2 => fs.append(path, bytes)
      3 => fs.write(path, rng.below(80), bytes)
      4 => fs.resize(path, rng.below(60))
      5 => fs.set_home(path, 1 + rng.below(disk_bytes.size))
      6 => fs.pass_time(rng.below(600) * 1s)
      7 => check_upkeep(edit fs)
      8 | 9 => {
        other = "{rng.below(file_count)}"
        for _ in 0..3 {
          fs.pass_time(2m)
          for used in [path, other] { _ = fs.read(used, 0, 1) }
        }
      }
      else => if is_catalog_full {
        longer = "f".repeat(max(1, name.size + catalog_room(fs) - rng.below(3) * rng.below(150)))
        fs.rename(name, longer)
        name = longer
      }
    } catch Problem(_) {}

    var sent = copy fs
    sent.send_home()
    check_sent_home(fs, sent)
    check_none_left_parked(sent, catalog_room(sent))
    check_new_homes(fs, sent, not is_catalog_full)
    if step % 20 == 0 { check_comes_to_rest(fs, rng.chance(0.5)) }
  }
}

test "no file is left parked beside a disk with room for it, and files come to rest" (seed: Int) {
  run_crowded_office(seed)
}

// In these, the catalog has room for only a part of what regrouping asks for.
test "files come to rest though they can't be grouped" {
  run_crowded_office(each(89, 2157, 4339, 6035, 6574, 6756, 8470, 8740, 10_334, 10_523))
}
