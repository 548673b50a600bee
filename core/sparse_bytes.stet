// The contents of a device, or of one block's copy. They start as zeros, and only the pages that
// are written take memory.

const page_size = 1 << 16

// A page's list stops after the last of its bytes that was written.
pub type SparseBytes { pages: Map<Int, List<u8>> = Map() }

pub spec fn SparseBytes.byte(self, address: Int) -> u8 {
  opaque
  if not 0 <= address < 1 << 57 { return 0 }
  page = @pages.get(address / page_size) else return 0
  page.get(address % page_size) else 0
}

pub fn SparseBytes.new() -> SparseBytes { SparseBytes {} }

// Appends the bytes to `out`.
pub fn SparseBytes.read(self, address: Size, size: Size, edit out: List<u8>) {
  claim out.size == old out.size + size and (old out).is_prefix_of(out)
  claim every at in old out.size..out.size { out[at] == @byte(address + at - old out.size) }

  var done = 0
  while done < size {
    start = (address + done) % page_size
    count = min(size - done, page_size - start)
    size_after = out.size + count
    if @pages.get((address + done) / page_size) is some(page) and start < page.size {
      out.extend(page[start..].first_items(count))
    }

    out.grow_to(size_after, 0)
    done += count
  }
}

pub fn SparseBytes.write(edit self, address: Size, bytes: [u8]) {
  claim every at: Int {
    @byte(at)
      == if address <= at < address + bytes.size {
        bytes[at - address]
      } else {
        (old self).byte(at)
      }
  }

  var done = 0
  while done < bytes.size {
    invariant every at: Int {
      @byte(at)
        == if address <= at < address + done { bytes[at - address] } else { (old self).byte(at) }
    }

    start = (address + done) % page_size
    count = min(bytes.size - done, page_size - start)
    edit page = @pages.get_or_insert((address + done) / page_size, [])
    page.grow_to(start + count, 0)
    page[start..start + count].copy_from(bytes[done..done + count])
    done += count
  }
}

// Turns every byte from `end` on back to zero.
pub fn SparseBytes.truncate(edit self, end: Size) {
  claim every at: Int {
    @byte(at) == if at < end { (old self).byte(at) } else { 0 }
  }

  last = end / page_size
  @pages.retain((number, _) => number <= last)
  if edit @pages.get(last) is some(page) { page.truncate(end % page_size) }
}
