type Offset = Int where 0 <= it <= 40

test "sparse bytes read like one list, across the edge of a page" (
  writes: List<(Offset, [u8; 9])>,
) {
  base = (1 << 40) - 25
  var sparse = SparseBytes.new(), plain = [u8(0); 50]
  for (offset, bytes) in writes {
    sparse.write(base + offset, bytes)
    plain[offset..offset + 9].copy_from(bytes)
  }

  for start in 0..50 {
    var out = List<u8>()
    sparse.read(base + start, 50 - start, edit out)
    expect out == plain[start..]
  }
}

test "truncating leaves zeros, in that page and in later ones" (end: Offset) {
  base = (1 << 40) - 25
  var sparse = SparseBytes.new(), out = List<u8>()
  sparse.write(base, [u8(7); 50])
  sparse.truncate(base + end)
  sparse.read(base, 50, edit out)
  expect out == List.filled_by(50, at => u8(if at < end { 7 } else { 0 }))
}
