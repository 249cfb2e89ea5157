// Finds the committed jobs on a disk, and gives the store the changes that it lacks.

import ../storage { Device, Store, Version }
import ./anchors { Anchors }
import ./block { Block, Mark, Piece }
import ./calls
import ./stream { Commit }

// Opening a log fails with one of these before it has changed the disk or the store.
pub type OpenError =
  | disk_too_small(Int)  // How many blocks the rings need.
  | not_a_log
  | wrong_block_size(Size)    // The size that the log was written with.
  | changes_missing(Version)  // The first one.
  | store_behind(Version)     // The version that the store had synced.

pub OpenError is Shown {
  fn text(self) -> Text {
    match self {
      :disk_too_small(blocks) => "these rings need a disk of {blocks} blocks"
      :not_a_log => "the disk isn't blank, and doesn't hold a log"
      :wrong_block_size(size) => "the log was written in blocks of {size} bytes"
      :changes_missing(first) => "change {first} is missing: the log is damaged or out of date"
      :store_behind(version) => "the store has lost changes that it had synced, up to {version}"
    }
  }
}

// The mark is the first of a new epoch, and hasn't been saved yet.
pub data Recovered { anchors: Anchors, mark: Mark, applied: Size }

data CommittedJob { commit: Commit, stream: List<u8> }

// Leaves every committed change synced in the store, so that the whole disk is garbage.
pub fn recover() -> Recovered {
  claim Device.write never called
  claim before Store.apply(_, _, _) { Device.sync returned :done }
  claim before Store.apply(key, _, version) {
    last Store.version(key) returned :found(held) and held < version
  }

  claim if succeeds { Store.sync_records returned :done }

  // If only the process died, the disk may still show writes that a power cut would take back.
  calls.sync_device()
  block_size = Device.block_size()
  image = read_disk(block_size)
  blocks = image.chunks(block_size).map(bytes => block.decode(bytes))
  newest = newest_mark(blocks, block_size) else {
    // The first write to a new disk goes to block 0, and may have been torn.
    if image[block_size..].any(byte => byte != 0) { fail OpenError.not_a_log }
    Mark { epoch: 0, settled: calls.latest_version(), durable: 0 }
  }

  (jobs, last) = unbroken_run(committed_jobs(blocks, newest.epoch), newest.settled)
  stored = calls.latest_version()
  if stored < newest.settled { fail OpenError.store_behind(newest.settled) }
  if last < max(stored, newest.durable) { fail OpenError.changes_missing(last + 1) }

  var applied = 0
  for job in jobs { applied += replay(job) }
  calls.sync_store()
  Recovered {
    anchors: Anchors(block_size, [blocks[0]?.mark, blocks[1]?.mark]),
    mark: Mark { epoch: newest.epoch + 1, settled: last, durable: last },
    applied,
  }
}

fn read_disk(block_size: Size) -> List<u8> {
  block_count = Device.block_count()
  var image = List.filled(block_count * block_size, u8(0))
  for index in 0..block_count {
    calls.read_block(index, edit image[index * block_size..(index + 1) * block_size])
  }

  image
}

fn newest_mark(blocks: [Block?], block_size: Size) -> Mark? {
  var marks = List<Mark>()
  for decoded in blocks {
    found = decoded else continue
    if found.size != block_size { fail OpenError.wrong_block_size(found.size) }
    marks.push(found.mark)
  }

  marks.max()
}

// Pieces together each job of an epoch, from whichever rings it's in, and returns the whole ones.
fn committed_jobs(blocks: [Block?], epoch: Int) -> List<CommittedJob> {
  var pieces = List<Piece>()
  for decoded in blocks {
    if decoded is some(found) and found.mark.epoch == epoch { pieces.extend(found.pieces) }
  }

  pieces.sort_by(piece => (piece.job, piece.offset))
  var jobs = List<CommittedJob>()
  for group in pieces.chunks_by(piece => piece.job) {
    bytes = join(group)
    if stream.find_commit(bytes) is some(commit) {
      jobs.push(CommittedJob { commit, stream: bytes })
    }
  }

  jobs
}

// Joins a job's sorted pieces, as far as the first gap. Forwarded pieces overlap their originals.
fn join(pieces: [Piece]) -> List<u8> {
  var bytes = List<u8>()
  for piece in pieces {
    if piece.offset > bytes.size { break }
    known = bytes.size - piece.offset
    if known < piece.bytes.size { bytes.extend(piece.bytes[known..]) }
  }

  bytes
}

// Returns the jobs that follow a version without a gap, in order, and the version that they reach.
// A job beyond a gap was never acknowledged, and may depend on the one that's missing.
fn unbroken_run(take jobs: List<CommittedJob>, settled: Version) -> (List<CommittedJob>, Version) {
  var run = List<CommittedJob>(), last = settled
  for job in take jobs.sorted_by(each => each.commit.first) {
    if job.commit.first - 1 == last {
      last += job.commit.count
      run.push(job)
    }
  }

  (run, last)
}

// Applies the changes that the store doesn't have yet, and returns how many there were.
fn replay(job: CommittedJob) -> Size {
  var version = job.commit.first, applied = 0
  for entry in stream.entries(job.stream) {
    :change(key, change) = entry else break
    if calls.version(key) < version {
      calls.apply(key, change, version)
      applied += 1
    }

    version += 1
  }

  applied
}
