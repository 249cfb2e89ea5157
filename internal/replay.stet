// Finds the committed jobs in a disk's blocks, and gives the store the changes that it lacks.

part proofs/replay

import ../storage { Store, Version }
import ./block { Attempt, Mark, Piece }
import ./calls
import ./salvage { SavedJob }
import ./scan { ValidBlock }
import ./stream { Change, Commit }

pub data CommittedJob { serial: Int, commit: Commit, stream: List<u8> }

// Returns the jobs that committed after the settled version, in order, and their last version.
pub fn jobs_to_replay(
  blocks: [ValidBlock],
  saved: [SavedJob],
  newest: Mark,
) -> (List<CommittedJob>, Version) {
  spec pieces = pieces_to_replay(blocks, saved, newest.epoch)

  claim is_run(result.0, newest.settled, result.1)
  claim every job in result.0 {
    job.is_whole() and any piece in pieces {
      piece.serial == job.serial and is_made_of(job.stream, pieces, piece.serial)
    }
  }

  // The next job to commit isn't all on the disk.
  claim every serial: Int {
    every logged: List<u8> {
      if spell_out(pieces, serial, logged) and not stream.changes_in(logged).is_empty() {
        stream.commit_in(logged) != result.1 + 1
      }
    }
  }

  unbroken_run(committed_jobs(pieces_to_replay(blocks, saved, newest.epoch)), newest.settled)
}

// A job that was resumed or went back may have committed, though its saved bytes were written in an
// earlier epoch or attempt. So they're added, as one more piece.
fn pieces_to_replay(blocks: [ValidBlock], saved: [SavedJob], epoch: Int) -> List<Piece> {
  claim result == pieces_of(blocks, epoch) + saved.map(job => job.as_piece())

  var pieces = pieces_of(blocks, epoch)
  pieces.extend(saved.map(job => job.as_piece()))
  pieces
}

// Returns the serial numbers of the jobs that are seen to have committed in an epoch, by a version.
pub fn committed_serials(blocks: [ValidBlock], epoch: Int, last: Version) -> Set<Int> {
  jobs = committed_jobs(pieces_of(blocks, epoch)).filter(job => job.commit.first <= last)
  Set.of(jobs.map(job => job.serial))
}

// Returns the latest attempt in an epoch of each job that went back in it.
fn latest_attempts(blocks: [ValidBlock], epoch: Int) -> Map<Int, Attempt> {
  claim every found in blocks {
    every piece in found.pieces {
      found.mark.epoch != epoch or piece.attempt <= (result.get(piece.serial) else 0)
    }
  }

  claim every serial, attempt in result { has_attempt(blocks, epoch, serial, attempt) }

  var attempts = Map<Int, Attempt>()
  for found in blocks {
    if found.mark.epoch != epoch { continue }
    for piece in found.pieces {
      if piece.attempt > 0 and piece.attempt > (attempts.get(piece.serial) else 0) {
        attempts[piece.serial] = piece.attempt
      }
    }
  }

  attempts
}

// Returns the pieces that were written in an epoch, from all the rings. Only a job's latest attempt
// can have its commit, and earlier ones may have bytes that it dropped, so they're left out.
fn pieces_of(blocks: [ValidBlock], epoch: Int) -> List<Piece> {
  claim every piece in result {
    is_in_epoch(piece, blocks, epoch) and not is_superseded(piece, blocks, epoch)
  }

  claim every found in blocks {
    if found.mark.epoch == epoch {
      every piece in found.pieces { result.has(piece) or is_superseded(piece, blocks, epoch) }
    }
  }

  var pieces = List<Piece>()
  for found in blocks {
    if found.mark.epoch == epoch { pieces.extend(found.pieces) }
  }

  attempts = latest_attempts(blocks, epoch)
  if not attempts.is_empty() {
    pieces.retain(piece => piece.attempt == (attempts.get(piece.serial) else 0))
  }

  pieces
}

// Pieces together each job, and returns the whole ones.
fn committed_jobs(pieces: [Piece]) -> List<CommittedJob> {
  claim every job in result {
    job.is_whole() and any piece in pieces {
      piece.serial == job.serial and is_made_of(job.stream, pieces, piece.serial)
    }
  }

  claim every serial: Int {
    every logged: List<u8> {
      if spell_out(pieces, serial, logged) and stream.commit_in(logged) is not none {
        any job in result { job.stream == logged }
      }
    }
  }

  sorted = pieces.sorted_by(piece => (piece.serial, piece.offset))
  var jobs = List<CommittedJob>(), start = 0
  while start < sorted.size {
    invariant start == 0 or start == sorted.size or sorted[start - 1].serial < sorted[start].serial

    invariant every piece in sorted[..start] {
      every logged: List<u8> {
        if spell_out(pieces, piece.serial, logged) and stream.commit_in(logged) is not none {
          any job in jobs { job.stream == logged }
        }
      }
    }

    serial = sorted[start].serial
    end = start
      + (sorted[start..].find_where(piece => piece.serial != serial) else sorted.size - start)
    bytes = join(sorted[start..end])
    prove every logged: List<u8> { not spell_out(pieces, serial, logged) or logged == bytes } by {
      joining_gives_what_was_logged(pieces, serial, bytes, logged)
    }

    if stream.find_commit(bytes) is some(commit) {
      jobs.push(CommittedJob { serial, commit, stream: bytes })
    }

    start = end
  }

  jobs
}

// Joins a job's sorted pieces, as far as the first gap. Forwarded pieces overlap their originals.
fn join(pieces: [Piece]) -> List<u8> {
  spec serial = pieces.first()?.serial else 0

  proved require every later, piece in pieces {
    piece.serial == serial and every earlier in pieces[..later] { earlier.offset <= piece.offset }
  }

  claim is_made_of(result, pieces, serial) and not has_offset(pieces, serial, result.size)

  var bytes = List<u8>()
  for piece in pieces {
    if piece.offset > bytes.size { break }
    known = bytes.size - piece.offset
    if known < piece.bytes.size { bytes.extend(piece.bytes[known..]) }
  }

  bytes
}

// Returns the jobs that follow a version without a gap, in order, and the version that they reach.
// A job beyond a gap was never acknowledged, and may depend on the one that's missing.
fn unbroken_run(take jobs: List<CommittedJob>, settled: Version) -> (List<CommittedJob>, Version) {
  claim every job in result.0 { (old jobs).has(job) }
  claim is_run(result.0, settled, result.1)

  // It only stops where no job has the next version.
  claim every job in old jobs { job.commit.first != result.1 + 1 or job.commit.count == 0 }

  var run = List<CommittedJob>(), last = settled
  sorted = jobs.sorted_by(each => each.commit.first)
  for job in take sorted {
    invariant is_run(run, settled, last)

    if job.commit.first - 1 == last {
      last += job.commit.count
      run.push(job)
    }
  }

  (run, last)
}

// Leaves each change of a run of jobs synced in the store, and returns how many it had lacked.
pub fn apply_all(jobs: [CommittedJob]) -> Size {
  spec settled = (jobs.first()?.commit.first else 1) - 1

  proved require is_run(jobs, settled, settled + jobs.sum(job => Int(job.commit.count)))
  proved require every job in jobs { job.is_whole() }
  claim if succeeds {
    (every job in jobs { is_replayed(job) }) and result == Store.apply.calls.size
  }

  var applied = 0
  for index, job in jobs {
    invariant every done in jobs[..index] { is_replayed(done) }
    invariant every Store.apply(_, _, earlier) returned _ {
      earlier <= settled + jobs[..index].sum(each => Int(each.commit.count))
    }

    invariant applied == Store.apply.calls.size

    applied += apply_job(job)
  }

  calls.sync_store()
  applied
}

// Applies the changes that the store doesn't have yet, and returns how many there were.
fn apply_job(job: CommittedJob) -> Size {
  proved require job.is_whole()
  claim every Store.apply(_, _, version) returned _ {
    job.commit.first <= version < job.commit.first + job.commit.count
  }

  claim if succeeds { is_replayed(job) and result == Store.apply.calls.size }
  claim before Store.apply(key, body, version) {
    job.has_change(key, body, version)
      and every Store.apply(_, _, earlier) returned _ { earlier < version }
  }

  var version = job.commit.first - 1, applied = 0
  for entry in stream.entries(job.stream) {
    spec changes = stream.changes_in(job.stream)
    spec done = version + 1 - job.commit.first

    invariant 0 <= done <= changes.size and stream.changes_in(_rest.rest) == changes[done..]
    invariant every index, change in changes[..done] {
      is_in_store(change, job.commit.first + index)
    }

    invariant every Store.apply(_, _, earlier) returned _ { earlier <= version }
    invariant applied == Store.apply.calls.size

    if entry is :save(_) { continue }
    :change(key, change) = entry else break
    version += 1
    if calls.version(key) < version {
      calls.apply(key, change, version)
      applied += 1
    }
  }

  applied
}
