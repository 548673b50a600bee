import ./changes { decode_all }

const folder = Id(2)
const log = Id(1)

// A file that belongs on disk 1, in a folder that was made after it.
fn sample() -> Catalog {
  var catalog = Catalog.new(3)
  _ = catalog.apply(:add(log, :file, Link { folder: root, name: "log" }, 1))
  _ = catalog.apply(:add(folder, :folder, Link { folder: root, name: "boats" }, 2))
  _ = catalog.apply(:relink(log, Link { folder, name: "trips" }))
  catalog
}

test "parked bytes are counted by their home and by where they are" {
  var catalog = sample()
  _ = catalog.apply(:place(log, Extent { start: 0, end: 10, device: 1, address: 0 }))
  expect catalog.bytes_parked_for(1) == 0
  _ = catalog.apply(:place(log, Extent { start: 7, end: 12, device: 2, address: 0 }))
  expect catalog.node(log).size == 12 and catalog.backlog(1, 2).other_files.get(log) == 5
  expect catalog.bytes_on(1, 1) == 7 and catalog.bytes_on(1, 2) == 5
  _ = catalog.apply(:set_home(log, 2))
  expect catalog.bytes_homed(1) == 0 and catalog.bytes_homed(2) == 12
  expect catalog.node(log).parked_bytes == 7 and catalog.bytes_parked_for(1) == 0
  expect catalog.seams == 1 and catalog.files_with_seams.has(log)
  expect catalog.apply(:remove(log)).sum(extent => extent.size()) == 12
  expect catalog.seams == 0 and catalog.files_with_seams.is_empty()
  expect catalog.bytes_homed(2) == 0 and catalog.backlog(2, 1) == Backlog.new()
  expect catalog.node(folder).children.is_empty()
}

type Small = Int where 0 <= it <= 12
type Device = u8 where it <= 2
type Step = place(Small, Small, Device) | resize(Small) | rename(Text) | move_home(Bool)

test "a snapshot rebuilds the catalog, and its size is known in advance" (steps: List<Step>) {
  var catalog = sample()
  for number, step in steps {
    change: Change = match step {
      :place(start, size, device) => {
        :place(log, Extent { start, end: start + size + 1, device, address: 100 * number })
      }
      :resize(size) => :resize(log, size)
      :rename(name) => :relink(log, Link { folder, name })
      :move_home(is_second) => :set_home(log, if is_second { 2 } else { 1 })
    }

    expected = catalog.snapshot_size + catalog.growth([change])
    _ = catalog.apply(change)
    var snapshot = List<u8>(), rebuilt = Catalog.new(3)
    catalog.write_snapshot(edit snapshot)
    expect snapshot.size == catalog.snapshot_size and snapshot.size == expected
    for saved in decode_all(snapshot) { _ = rebuilt.apply(saved) }
    expect rebuilt == catalog
    expect catalog.seams == catalog.node(log).extents.seams
    expect catalog.files_with_seams.has(log) == (catalog.seams > 0)
  }
}
