// Reads a whole disk, and keeps what a log has written there.

import ../storage { BlockSize, Device }
import ./anchors { Anchor }
import ./block { Mark, Piece }
import ./calls
import ./refusal { OpenError }
import ./saves { Roster }

// A block that looks like a log's, and its index on the disk.
pub data RawBlock { index: Size, bytes: List<u8> }

// What's kept of a disk, which may be far larger than the log.
pub data Contents {
  block_size: BlockSize,
  log_blocks: List<RawBlock> = [],
  anchors: [Anchor?; anchors.count] = [none; anchors.count],
  is_blank: Bool = true,
}

pub spec fn has_read_whole_disk() -> Bool {
  any Device.block_count returned count {
    every index in 0..count { Device.read(index) returned :done }
  }
}

// Reads every block, since last time's rings may have been larger.
pub fn read_disk(block_size: BlockSize) -> Contents {
  claim if succeeds { has_read_whole_disk() }

  // It keeps the log's blocks, and no others.
  claim if succeeds {
    every Device.read(_, bytes) returned _ {
      not block.has_magic(bytes) or any raw in result.log_blocks { raw.bytes == bytes }
    }
  }

  claim if succeeds {
    every raw in result.log_blocks { block.has_magic(raw.bytes) }
  }

  blank = List.filled(block_size, u8(0))
  var disk = Contents { block_size }
  for index in 0..Device.block_count() {
    invariant every earlier in 0..index { Device.read(earlier) returned :done }

    var bytes = blank
    calls.read_block(index, edit bytes)

    // The first write to a new disk goes to block 0, and may have been torn.
    if index > 0 and bytes != blank { disk.is_blank = false }
    if index < anchors.count { disk.anchors[index] = anchors.decode(bytes) }
    if block.has_magic(bytes) { disk.log_blocks.push(RawBlock { index, bytes }) }
  }

  disk
}

// Returns the later anchor's roster, which is empty if no job has saved, or none if neither anchor
// can be read.
pub fn Contents.roster(self) -> Roster? {
  latest = try @anchors.filter_map(anchor => anchor).max()
  Roster.decode(latest.roster) else Roster {}
}

// A block that's intact, and its index on the disk.
pub data ValidBlock { index: Size, mark: Mark, pieces: List<Piece> }

// The log's blocks. A damaged one was torn, or has decayed.
pub data Blocks { valid: List<ValidBlock> = [], damaged: List<[u8]> = [] }

// Whether one of these blocks has what the bytes decode to, if they decode at all.
pub spec fn is_accounted_for(bytes: [u8], blocks: [ValidBlock]) -> Bool {
  found = block.decode(bytes) else return true
  any valid in blocks { valid.mark == found.mark and valid.pieces == found.pieces }
}

pub fn Contents.decode(self) -> Blocks fails OpenError {
  claim if succeeds {
    every raw in @log_blocks { is_accounted_for(raw.bytes, result.valid) }
  }

  var blocks = Blocks {}
  for raw in @log_blocks {
    if block.decode(raw.bytes) is some(found) {
      if found.size != @block_size { fail OpenError.wrong_block_size(found.size) }
      blocks.valid.push(ValidBlock { index: raw.index, mark: found.mark, pieces: found.pieces })
    } else {
      blocks.damaged.push(raw.bytes)
    }
  }

  blocks
}
