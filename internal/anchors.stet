// The disk's first two blocks hold a mark, and the roster of saved jobs if any job has saved. Both
// have to be durable here before the records that they make garbage are overwritten. The blocks are
// written in turn, so that a torn write spares one.

import ../storage { BlockSize, Device }
import ./block { Builder, Mark, Piece }
import ./calls

pub const count = 2

// A roster is stored as a piece with this serial number, which no job has. Its offset is the
// roster's revision.
const roster_serial = 0

// What an anchor block holds. A later one always compares higher or equal.
pub data Anchor { mark: Mark, revision: Size = 0, roster: List<u8> = [] }

pub Anchor is Ordered

// Returns none for a ring's block too, since a power cut may leave a copy of one here.
pub fn decode(bytes: [u8]) -> Anchor? {
  found = try block.decode(bytes)
  piece = found.pieces.first() else return Anchor { mark: found.mark }
  if piece.serial != roster_serial { return none }
  Anchor { mark: found.mark, revision: piece.offset, roster: piece.bytes }
}

// How many bytes a roster may have.
pub fn room(block_size: BlockSize) -> Size {
  block_size - block.header_size - block.piece_header_size
}

pub type Anchors { builder: Builder, next: Size, revision: Size = 0 } where next < count

// Takes what the two blocks hold now. The later one is written last.
pub fn Anchors.new(block_size: BlockSize, held: [Anchor?; count]) -> Anchors {
  claim if held[result.next] is some(lost) { held[1 - result.next] is some(kept) and kept >= lost }

  is_first_later = match (held[0], held[1]) {
    (some(first), some(second)) => first > second
    (some(_), none) => true
    (none, _) => false
  }

  Anchors { builder: Builder(block_size), next: if is_first_later { 1 } else { 0 } }
}

// Writes a mark to one anchor, with the roster as it stands.
pub fn Anchors.save(edit self, mark: Mark) {
  claim before Device.write(index, bytes) { index == old @next and block.has_mark(bytes, mark) }
  claim if succeeds { Device.write returned :done }
  claim if succeeds {
    after Device.write(_, _) returned _ { Device.sync returned :done }
  }

  // The other anchor is only overwritten once this one is durable.
  claim @next == if succeeds { 1 - old @next } else { old @next }

  @builder.finish(mark)
  calls.write_block(@next, @builder.contents())
  calls.sync_device()
  @next = 1 - @next
}

// Writes a new roster to both anchors, so that the old one can't come back if either decays. The
// disk has to be synced first, or a power cut could leave the new mark in some other block, beside
// the old roster.
pub fn Anchors.replace_roster(edit self, roster: [u8], mark: Mark) {
  claim before Anchors.save(_, saved) { saved == mark }
  claim if succeeds {
    Anchors.save.calls.size == count and Anchors.save(mark: mark) returned _
  }

  @revision += 1
  @builder.clear()
  added = @builder.add(Piece { serial: roster_serial, offset: @revision, bytes: roster })
  if added < roster.size { panic("a roster fits in an anchor") }
  @save(mark)
  @save(mark)
}
