fn encoded(changes: [Change]) -> List<u8> {
  var out = List<u8>()
  for change in changes { change.encode(edit out) }
  out
}

test "changes read back as they were written" (changes: List<Change>) {
  expect decode_all(encoded(changes)) == changes
}

test "the sizes that the catalog counts on are right" (id: Id, link: Link, extent: Extent) {
  expect encoded([:add(id, :file, link, 1)]).size == add_bytes + link.name.size
  expect encoded([:set_home(id, 1)]).size == set_home_bytes
  expect encoded([:resize(id, 1)]).size == resize_bytes
  expect encoded([:place(id, extent)]).size == place_bytes
}

test "a change that's cut short or unknown is refused" {
  bytes = encoded([:add(Id(1), :folder, Link { folder: Id(0), name: "catch" }, 2)])
  expect decode_all(bytes[..each(1..bytes.size)]) fails Malformed {}
  expect decode_all("?\0\0\0\0\0\0\0\0") fails Malformed {}
}
