// Stands between a log and its storage, and notes each write that destroys a job's bytes while they
// have no durable copy. It knows the format of a block, but nothing of the log's own state.

import ../internal/block { Builder, Piece }
import ../storage { BlockSize, Device, Store, Version }

pub data Held { serial: Int, start: Int, end: Int }
pub data Write { index: Size, pieces: List<Held> }

pub fn has_overlap(pieces: [Held]) -> Bool {
  sorted = pieces.sorted_by(piece => (piece.serial, piece.start))
  any at in 1..sorted.size {
    sorted[at - 1].serial == sorted[at].serial and sorted[at - 1].end > sorted[at].start
  }
}

// Returns a block's pieces as they're copied: each job's as one, in the place of its first.
pub fn gathered(pieces: [Held]) -> List<Held> {
  pieces.group_by(piece => piece.serial).map((serial, own) => {
    expect every at in 1..own.size { own[at].start == own[at - 1].end }
    Held { serial, start: own[0].start, end: own[own.size - 1].end }
  })
}

// Packs pieces into real blocks, in order, and returns how many that took.
pub fn blocks_to_copy(pieces: [Held], block_size: BlockSize) -> Int {
  var builder = Builder(block_size), blocks = 0
  for piece in pieces {
    var offset = piece.start
    while offset < piece.end {
      if builder.is_empty() { blocks += 1 }
      bytes = List.filled(piece.end - offset, u8(0))
      offset += builder.add(Piece { serial: piece.serial, offset, bytes })
      if offset < piece.end { builder.clear() }
    }
  }

  blocks
}

// A job whose bytes were destroyed, and the version that the store had synced at that moment.
pub data Loss { serial: Int, synced: Version }

pub data Watch {
  blocks: Map<Size, List<Held>> = Map(),
  writes: List<Write> = [],
  unsynced: Set<Size> = Set(),
  applied: Version = 0,
  synced: Version = 0,
  losses: List<Loss> = [],
}

fn Watch.has_durable_copy(self, lost: Held) -> Bool {
  var copies = List<Held>()
  for index, pieces in @blocks {
    for piece in pieces {
      if piece.serial == lost.serial and not @unsynced.has(index) { copies.push(piece) }
    }
  }

  var covered = lost.start
  for piece in copies.sorted_by(each => each.start) {
    if piece.start <= covered { covered = max(covered, piece.end) }
  }

  covered >= lost.end
}

pub Watch is Device {
  forward block_size, block_count, read

  fn write(edit self, index: Size, bytes: [u8]) -> Device.write {
    for lost in @blocks.swap_remove(index) else [] {
      if not @has_durable_copy(lost) { @losses.push(Loss { serial: lost.serial, synced: @synced }) }
    }

    written = block.decode(bytes) else panic("the log wrote a block that can't be read")
    @blocks[index] = written.pieces.map(piece => {
      Held { serial: piece.serial, start: piece.offset, end: piece.offset + piece.bytes.size }
    })

    @writes.push(Write { index, pieces: @blocks[index] })
    @unsynced.add(index)
    Device.write(index, bytes)
  }

  fn sync(edit self) -> Device.sync {
    answer = Device.sync()
    if answer is :done { @unsynced.clear() }
    answer
  }
}

pub Watch is Store {
  forward version, latest_version

  fn apply(edit self, key: [u8], change: [u8], version: Version) -> Store.apply {
    @applied = version
    Store.apply(key, change, version)
  }

  fn sync_records(edit self) -> Store.sync_records {
    answer = Store.sync_records()
    if answer is :done { @synced = @applied }
    answer
  }
}
