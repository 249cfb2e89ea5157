// The sizes of the rings, and their form on the disk, which is each size in LEB128.

import leb128

// The last ring needs a block to hold records, one to take new ones, and one to copy into when it's
// compacted.
pub type RingSizes = List<u32> where it.all(size => size > 0) and (it.last() else 0) >= 3

pub fn encode(sizes: RingSizes) -> List<u8> {
  var bytes = List<u8>()
  for size in sizes { leb128.put(edit bytes, size) }
  bytes
}

pub fn decode(bytes: [u8]) -> RingSizes? {
  var sizes = List<u32>(), at = 0
  while at < bytes.size { sizes.push(try u32.of(try leb128.read(bytes, edit at))) }
  RingSizes.of(sizes)
}
