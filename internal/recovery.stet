// Finds the committed jobs on a disk, and gives the store the changes that it lacks. It also finds
// the saved jobs that are left to resume.

part proofs/recovery

import ../storage { Device, StorageError, Store, Version }
import ./anchors { Anchors }
import ./block { Attempt, Mark, Piece }
import ./calls
import ./layout { RingSizes }
import ./refusal { OpenError }
import ./salvage { Salvaged, SavedJob }
import ./saves { Roster }
import ./scan { Blocks, ValidBlock }
import ./stream { Change, Commit }

// The mark is the first of a new epoch, and hasn't been saved yet.
pub data Recovered {
  anchors: Anchors,
  mark: Mark,
  applied: Size,

  // Whether the anchors list any saved job, even one that isn't to be resumed.
  has_roster: Bool,
  salvaged: Salvaged,

  // How many of the jobs that they list were neither applied nor salvaged.
  lost: Size,
}

data CommittedJob { serial: Int, commit: Commit, stream: List<u8> }

// Leaves every committed change synced in the store, so that all but the saved jobs is garbage.
pub fn recover(ring_sizes: RingSizes) -> Recovered {
  claim Device.write never called
  claim before Store.apply(_, _, _) { Device.sync returned :done }
  claim before Store.apply(key, _, version) {
    last Store.version(key) returned :found(held) and held < version
  }

  claim if succeeds { Store.sync_records returned :done }
  claim if succeeds {
    after Store.apply(_, _, _) returned _ { Store.sync_records returned :done }
  }

  // It looks for jobs in every valid block of the disk, and goes by the newest of their marks.
  claim before jobs_to_replay(blocks, _, newest) {
    scan.has_read_whole_disk()
      and is_newest(newest, blocks)
      and every Device.read(_, bytes) returned _ { scan.is_accounted_for(bytes, blocks) }
  }

  // It applies only the changes of the jobs that it found, each once and in order.
  claim before Store.apply(key, body, version) {
    (any jobs_to_replay(_, _, _) returned (jobs, _) {
      any job in jobs { job.has_change(key, body, version) }
    }) and every Store.apply(_, _, earlier) returned _ { earlier < version }
  }

  // It leaves none of them out, and they reach the last commit that a block says was durable.
  claim if succeeds {
    any jobs_to_replay(_, _, newest) returned (jobs, last) {
      (every job in jobs { is_replayed(job) })
        and last >= newest.durable
        and result.mark.epoch == newest.epoch + 1
        and result.mark.settled == last
        and result.mark.durable == last
    }
  }

  // No job is both applied and resumed, and none is resumed in other rings than it was saved in.
  claim if succeeds {
    any jobs_to_replay(_, _, _) returned (jobs, _) { are_apart(result.salvaged.jobs, jobs) }
  }

  claim if succeeds and result.salvaged.jobs.first() is some(job) { job.ring_sizes == ring_sizes }
  claim if succeeds { result.applied == Store.apply.calls.size }
  claim if fails OpenError { Store.apply never called }

  // If only the process died, the disk may still show writes that a power cut would take back.
  calls.sync_device()
  disk = scan.read_disk(Device.block_size())
  blocks = disk.decode()
  newest = newest_mark(blocks.valid) else {
    if not disk.is_blank { fail OpenError.not_a_log }
    Mark { epoch: 0, settled: calls.latest_version(), durable: 0 }
  }

  roster = disk.roster() else Roster {}
  saved = salvage.saved_jobs(roster, blocks.valid)
  (jobs, last) = jobs_to_replay(blocks.valid, saved, newest)
  stored = calls.latest_version()
  if stored < newest.settled { fail OpenError.store_behind(newest.settled) }
  if last < max(stored, newest.durable) { fail OpenError.changes_missing(last + 1) }

  salvaged = locate_open_jobs(saved, jobs, blocks)
  if salvaged.jobs.first() is some(job) and job.ring_sizes != ring_sizes {
    fail OpenError.wrong_rings(job.ring_sizes)
  }

  var applied = 0
  for index, job in jobs {
    invariant every done in jobs[..index] { is_replayed(done) }
    invariant every Store.apply(_, _, earlier) returned _ {
      earlier <= newest.settled + jobs[..index].sum(each => Int(each.commit.count))
    }

    invariant applied == Store.apply.calls.size

    applied += replay(job)
  }

  calls.sync_store()

  // Only the roster can tell a job to resume from one that was aborted, so carrying on without it
  // could lose jobs uncounted. This comes last, so that it costs no commit.
  if disk.anchors.all(anchor => anchor is none)
      and has_uncommitted_save(blocks.valid, newest.epoch, last) {
    fail StorageError.device("both copies of the list of saved jobs are damaged")
  }

  Recovered {
    anchors: Anchors(disk.block_size, disk.anchors),
    mark: Mark { epoch: newest.epoch + 1, settled: last, durable: last },
    applied,
    has_roster: not roster.jobs.is_empty(),
    lost: count_lost(roster, salvaged.jobs, jobs),
    salvaged,
  }
}

fn count_lost(roster: Roster, resumed: [SavedJob], applied: [CommittedJob]) -> Size {
  var missing = Set.of(roster.jobs.map(job => job.serial))
  for job in resumed { missing.swap_remove(job.serial) }
  for job in applied { missing.swap_remove(job.serial) }
  missing.size
}

// Whether some job has saved, and isn't seen to have committed in this epoch, by this version.
fn has_uncommitted_save(blocks: [ValidBlock], epoch: Int, last: Version) -> Bool {
  committed = committed_jobs(pieces_of(blocks, epoch)).filter(job => job.commit.first <= last)
  salvage.has_other_saves(blocks, Set.of(committed.map(job => job.serial)))
}

// Finds where the saved jobs lie, except for those that have committed.
fn locate_open_jobs(
  take saved: List<SavedJob>,
  committed: [CommittedJob],
  blocks: Blocks,
) -> Salvaged {
  claim are_apart(result.jobs, committed)

  saved.retain(job => committed.all(other => other.serial != job.serial))
  salvage.locate(saved, blocks)
}

fn newest_mark(blocks: [ValidBlock]) -> Mark? {
  claim every found in blocks { result is some(newest) and newest >= found.mark }
  claim if result is some(newest) {
    any found in blocks { found.mark == newest }
  }

  blocks.map(found => found.mark).max()
}

// Returns the jobs that committed after the settled version, in order, and their last version.
fn jobs_to_replay(
  blocks: [ValidBlock],
  saved: [SavedJob],
  newest: Mark,
) -> (List<CommittedJob>, Version) {
  spec pieces = pieces_to_replay(blocks, saved, newest.epoch)

  claim is_run(result.0, newest.settled, result.1)
  claim every job in result.0 {
    job.is_whole() and any piece in pieces {
      piece.serial == job.serial and is_made_of(job.stream, pieces, piece.serial)
    }
  }

  // The next job to commit isn't all on the disk.
  claim every serial: Int {
    every logged: List<u8> {
      if spell_out(pieces, serial, logged) and not stream.changes_in(logged).is_empty() {
        stream.commit_in(logged) != result.1 + 1
      }
    }
  }

  unbroken_run(committed_jobs(pieces_to_replay(blocks, saved, newest.epoch)), newest.settled)
}

// A job that was resumed or went back may have committed, though its saved bytes were written in an
// earlier epoch or attempt. So they're added, as one more piece.
fn pieces_to_replay(blocks: [ValidBlock], saved: [SavedJob], epoch: Int) -> List<Piece> {
  claim result == pieces_of(blocks, epoch) + saved.map(job => job.as_piece())

  var pieces = pieces_of(blocks, epoch)
  pieces.extend(saved.map(job => job.as_piece()))
  pieces
}

// Returns the latest attempt in an epoch of each job that went back in it.
fn latest_attempts(blocks: [ValidBlock], epoch: Int) -> Map<Int, Attempt> {
  claim every found in blocks {
    every piece in found.pieces {
      found.mark.epoch != epoch or piece.attempt <= (result.get(piece.serial) else 0)
    }
  }

  claim every serial, attempt in result { has_attempt(blocks, epoch, serial, attempt) }

  var attempts = Map<Int, Attempt>()
  for found in blocks {
    if found.mark.epoch != epoch { continue }
    for piece in found.pieces {
      if piece.attempt > 0 and piece.attempt > (attempts.get(piece.serial) else 0) {
        attempts[piece.serial] = piece.attempt
      }
    }
  }

  attempts
}

// Returns the pieces that were written in an epoch, from all the rings. Only a job's latest attempt
// can have its commit, and earlier ones may have bytes that it dropped, so they're left out.
fn pieces_of(blocks: [ValidBlock], epoch: Int) -> List<Piece> {
  claim every piece in result {
    is_in_epoch(piece, blocks, epoch) and not is_superseded(piece, blocks, epoch)
  }

  claim every found in blocks {
    if found.mark.epoch == epoch {
      every piece in found.pieces { result.has(piece) or is_superseded(piece, blocks, epoch) }
    }
  }

  var pieces = List<Piece>()
  for found in blocks {
    if found.mark.epoch == epoch { pieces.extend(found.pieces) }
  }

  attempts = latest_attempts(blocks, epoch)
  if not attempts.is_empty() {
    pieces.retain(piece => piece.attempt == (attempts.get(piece.serial) else 0))
  }

  pieces
}

// Pieces together each job, and returns the whole ones.
fn committed_jobs(pieces: [Piece]) -> List<CommittedJob> {
  claim every job in result {
    job.is_whole() and any piece in pieces {
      piece.serial == job.serial and is_made_of(job.stream, pieces, piece.serial)
    }
  }

  claim every serial: Int {
    every logged: List<u8> {
      if spell_out(pieces, serial, logged) and stream.commit_in(logged) is not none {
        any job in result { job.stream == logged }
      }
    }
  }

  sorted = pieces.sorted_by(piece => (piece.serial, piece.offset))
  var jobs = List<CommittedJob>(), start = 0
  while start < sorted.size {
    invariant start == 0 or start == sorted.size or sorted[start - 1].serial < sorted[start].serial

    invariant every piece in sorted[..start] {
      every logged: List<u8> {
        if spell_out(pieces, piece.serial, logged) and stream.commit_in(logged) is not none {
          any job in jobs { job.stream == logged }
        }
      }
    }

    serial = sorted[start].serial
    end = start
      + (sorted[start..].find_where(piece => piece.serial != serial) else sorted.size - start)
    bytes = join(sorted[start..end])
    prove every logged: List<u8> { not spell_out(pieces, serial, logged) or logged == bytes } by {
      joining_gives_what_was_logged(pieces, serial, bytes, logged)
    }

    if stream.find_commit(bytes) is some(commit) {
      jobs.push(CommittedJob { serial, commit, stream: bytes })
    }

    start = end
  }

  jobs
}

// Joins a job's sorted pieces, as far as the first gap. Forwarded pieces overlap their originals.
fn join(pieces: [Piece]) -> List<u8> {
  spec serial = pieces.first()?.serial else 0

  proved require every later, piece in pieces {
    piece.serial == serial and every earlier in pieces[..later] { earlier.offset <= piece.offset }
  }

  claim is_made_of(result, pieces, serial) and not has_offset(pieces, serial, result.size)

  var bytes = List<u8>()
  for piece in pieces {
    if piece.offset > bytes.size { break }
    known = bytes.size - piece.offset
    if known < piece.bytes.size { bytes.extend(piece.bytes[known..]) }
  }

  bytes
}

// Returns the jobs that follow a version without a gap, in order, and the version that they reach.
// A job beyond a gap was never acknowledged, and may depend on the one that's missing.
fn unbroken_run(take jobs: List<CommittedJob>, settled: Version) -> (List<CommittedJob>, Version) {
  claim every job in result.0 { (old jobs).has(job) }
  claim is_run(result.0, settled, result.1)

  // It only stops where no job has the next version.
  claim every job in old jobs { job.commit.first != result.1 + 1 or job.commit.count == 0 }

  var run = List<CommittedJob>(), last = settled
  sorted = jobs.sorted_by(each => each.commit.first)
  for job in take sorted {
    invariant is_run(run, settled, last)

    if job.commit.first - 1 == last {
      last += job.commit.count
      run.push(job)
    }
  }

  (run, last)
}

// Applies the changes that the store doesn't have yet, and returns how many there were.
fn replay(job: CommittedJob) -> Size {
  proved require job.is_whole()
  claim every Store.apply(_, _, version) returned _ {
    job.commit.first <= version < job.commit.first + job.commit.count
  }

  claim if succeeds { is_replayed(job) and result == Store.apply.calls.size }
  claim before Store.apply(key, body, version) {
    job.has_change(key, body, version)
      and every Store.apply(_, _, earlier) returned _ { earlier < version }
  }

  var version = job.commit.first - 1, applied = 0
  for entry in stream.entries(job.stream) {
    spec changes = stream.changes_in(job.stream)
    spec done = version + 1 - job.commit.first

    invariant 0 <= done <= changes.size and stream.changes_in(_rest.rest) == changes[done..]
    invariant every index, change in changes[..done] {
      is_in_store(change, job.commit.first + index)
    }

    invariant every Store.apply(_, _, earlier) returned _ { earlier <= version }
    invariant applied == Store.apply.calls.size

    if entry is :save(_) { continue }
    :change(key, change) = entry else break
    version += 1
    if calls.version(key) < version {
      calls.apply(key, change, version)
      applied += 1
    }
  }

  applied
}
