// The terms that the replay's claims use, and the lemmas about them.

part of replay

spec fn is_in_epoch(piece: Piece, blocks: [ValidBlock], epoch: Int) -> Bool {
  any found in blocks { found.mark.epoch == epoch and found.pieces.has(piece) }
}

spec fn has_attempt(blocks: [ValidBlock], epoch: Int, serial: Int, attempt: Int) -> Bool {
  any found in blocks {
    found.mark.epoch == epoch
      and any piece in found.pieces { piece.serial == serial and piece.attempt == attempt }
  }
}

// Whether the piece's job went back after writing it, and wrote again in the same epoch.
spec fn is_superseded(piece: Piece, blocks: [ValidBlock], epoch: Int) -> Bool {
  any found in blocks {
    found.mark.epoch == epoch and any later in found.pieces {
      later.serial == piece.serial and later.attempt > piece.attempt
    }
  }
}

spec fn covers(piece: Piece, serial: Int, at: Int) -> Bool {
  piece.serial == serial and piece.offset <= at < piece.offset + piece.bytes.size
}

// Whether some piece has the byte at this offset of a job's stream.
spec fn has_offset(pieces: [Piece], serial: Int, at: Int) -> Bool {
  any piece in pieces { covers(piece, serial, at) }
}

// Whether each of these bytes is in its place in one of a job's pieces.
spec fn is_made_of(bytes: [u8], pieces: [Piece], serial: Int) -> Bool {
  every at, byte in bytes {
    any piece in pieces {
      covers(piece, serial, at) and piece.bytes[at - piece.offset] == byte
    }
  }
}

// Whether a job's pieces have all that it logged, and nothing else. They may be in any order, and
// overlap or repeat.
spec fn spell_out(pieces: [Piece], serial: Int, logged: [u8]) -> Bool {
  (every at in 0..logged.size { has_offset(pieces, serial, at) }) and every piece in pieces {
    piece.serial != serial or appears_at(logged, piece.bytes, piece.offset)
  }
}

pub spec fn CommittedJob.is_whole(self) -> Bool {
  stream.commit_in(@stream) == @commit.first and stream.changes_in(@stream).size == @commit.count
}

// Whether these jobs have the versions after `settled`, up to `last`, each once and in order.
pub spec fn is_run(jobs: [CommittedJob], settled: Int, last: Int) -> Bool {
  last == settled + jobs.sum(job => Int(job.commit.count)) and every index, job in jobs {
    job.commit.first == settled + 1 + jobs[..index].sum(each => Int(each.commit.count))
  }
}

pub spec fn CommittedJob.has_change(self, key: [u8], body: [u8], version: Int) -> Bool {
  stream.changes_in(@stream).get(version - @commit.first) == Change { key, body }
}

// Whether the store has taken a change, or has said that the record is already that far on.
spec fn is_in_store(change: Change, version: Int) -> Bool {
  (any Store.apply(key, body, given) returned :done {
    key == change.key and body == change.body and given == version
  }) or any Store.version(key) returned :found(held) { key == change.key and held >= version }
}

pub spec fn is_replayed(job: CommittedJob) -> Bool {
  every index, change in stream.changes_in(job.stream) {
    is_in_store(change, job.commit.first + index)
  }
}

proof fn joining_gives_what_was_logged(pieces: [Piece], serial: Int, bytes: [u8], logged: [u8]) {
  require is_made_of(bytes, pieces, serial) and not has_offset(pieces, serial, bytes.size)
  claim not spell_out(pieces, serial, logged) or logged == bytes
}
