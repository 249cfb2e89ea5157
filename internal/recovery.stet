// Finds the committed jobs on a disk, and gives the store the changes that it lacks. It also finds
// the saved jobs that are left to resume.

import ../storage { Device, StorageError, Store, Version }
import ./anchors { Anchors }
import ./block { Mark }
import ./calls
import ./layout { RingSizes }
import ./refusal { OpenError }
import ./replay { CommittedJob, is_replayed, jobs_to_replay }
import ./salvage { Salvaged, SavedJob }
import ./saves { Roster }
import ./scan { Blocks, ValidBlock }

// The mark is the first of a new epoch, and hasn't been saved yet.
pub data Recovered {
  anchors: Anchors,
  mark: Mark,
  applied: Size,

  // Whether the anchors list any saved job, even one that isn't to be resumed.
  has_roster: Bool,
  salvaged: Salvaged,

  // How many of the jobs that they list were neither applied nor salvaged.
  lost: Size,
}

// Leaves every committed change synced in the store, so that all but the saved jobs is garbage.
pub fn recover(ring_sizes: RingSizes) -> Recovered {
  claim Device.write never called
  claim before Store.apply(_, _, _) { Device.sync returned :done }
  claim before Store.apply(key, _, version) {
    last Store.version(key) returned :found(held) and held < version
  }

  claim if succeeds { Store.sync_records returned :done }
  claim if succeeds {
    after Store.apply(_, _, _) returned _ { Store.sync_records returned :done }
  }

  // It looks for jobs in every valid block of the disk, and goes by the newest of their marks.
  claim before jobs_to_replay(blocks, _, newest) {
    scan.has_read_whole_disk()
      and is_newest(newest, blocks)
      and every Device.read(_, bytes) returned _ { scan.is_accounted_for(bytes, blocks) }
  }

  // It applies only the changes of the jobs that it found, each once and in order.
  claim before Store.apply(key, body, version) {
    (any jobs_to_replay(_, _, _) returned (jobs, _) {
      any job in jobs { job.has_change(key, body, version) }
    }) and every Store.apply(_, _, earlier) returned _ { earlier < version }
  }

  // It leaves none of them out, and they reach the last commit that a block says was durable.
  claim if succeeds {
    any jobs_to_replay(_, _, newest) returned (jobs, last) {
      (every job in jobs { is_replayed(job) })
        and last >= newest.durable
        and result.mark.epoch == newest.epoch + 1
        and result.mark.settled == last
        and result.mark.durable == last
    }
  }

  // No job is both applied and resumed, and none is resumed in other rings than it was saved in.
  claim if succeeds {
    any jobs_to_replay(_, _, _) returned (jobs, _) { are_apart(result.salvaged.jobs, jobs) }
  }

  claim if succeeds and result.salvaged.jobs.first() is some(job) { job.ring_sizes == ring_sizes }
  claim if succeeds { result.applied == Store.apply.calls.size }
  claim if fails OpenError { Store.apply never called }

  // If only the process died, the disk may still show writes that a power cut would take back.
  calls.sync_device()
  disk = scan.read_disk(Device.block_size())
  blocks = disk.decode()
  newest = newest_mark(blocks.valid) else {
    if not disk.is_blank { fail OpenError.not_a_log }
    Mark { epoch: 0, settled: calls.latest_version(), durable: 0 }
  }

  roster = disk.roster() else Roster {}
  saved = salvage.saved_jobs(roster, blocks.valid)
  (jobs, last) = jobs_to_replay(blocks.valid, saved, newest)
  stored = calls.latest_version()
  if stored < newest.settled { fail OpenError.store_behind(newest.settled) }
  if last < max(stored, newest.durable) { fail OpenError.changes_missing(last + 1) }

  salvaged = locate_open_jobs(saved, jobs, blocks)
  if salvaged.jobs.first() is some(job) and job.ring_sizes != ring_sizes {
    fail OpenError.wrong_rings(job.ring_sizes)
  }

  var applied = 0
  for index, job in jobs {
    invariant every done in jobs[..index] { is_replayed(done) }
    invariant every Store.apply(_, _, earlier) returned _ {
      earlier <= newest.settled + jobs[..index].sum(each => Int(each.commit.count))
    }

    invariant applied == Store.apply.calls.size

    applied += replay.apply_job(job)
  }

  calls.sync_store()

  // Only the roster can tell a job to resume from one that was aborted, so carrying on without it
  // could lose jobs uncounted. This comes last, so that it costs no commit.
  if disk.anchors.all(anchor => anchor is none)
      and has_uncommitted_save(blocks.valid, newest.epoch, last) {
    fail StorageError.device("both copies of the list of saved jobs are damaged")
  }

  Recovered {
    anchors: Anchors(disk.block_size, disk.anchors),
    mark: Mark { epoch: newest.epoch + 1, settled: last, durable: last },
    applied,
    has_roster: not roster.jobs.is_empty(),
    lost: count_lost(roster, salvaged.jobs, jobs),
    salvaged,
  }
}

fn count_lost(roster: Roster, resumed: [SavedJob], applied: [CommittedJob]) -> Size {
  var missing = Set.of(roster.jobs.map(job => job.serial))
  for job in resumed { missing.swap_remove(job.serial) }
  for job in applied { missing.swap_remove(job.serial) }
  missing.size
}

// Whether some job has saved, and isn't seen to have committed in this epoch, by this version.
fn has_uncommitted_save(blocks: [ValidBlock], epoch: Int, last: Version) -> Bool {
  salvage.has_other_saves(blocks, replay.committed_serials(blocks, epoch, last))
}

// Finds where the saved jobs lie, except for those that have committed.
fn locate_open_jobs(
  take saved: List<SavedJob>,
  committed: [CommittedJob],
  blocks: Blocks,
) -> Salvaged {
  claim are_apart(result.jobs, committed)

  saved.retain(job => committed.all(other => other.serial != job.serial))
  salvage.locate(saved, blocks)
}

fn newest_mark(blocks: [ValidBlock]) -> Mark? {
  claim every found in blocks { result is some(newest) and newest >= found.mark }
  claim if result is some(newest) {
    any found in blocks { found.mark == newest }
  }

  blocks.map(found => found.mark).max()
}

// Whether this is the latest of the blocks' marks, if there are any.
spec fn is_newest(mark: Mark, blocks: [ValidBlock]) -> Bool {
  every found in blocks {
    mark >= found.mark and any other in blocks { other.mark == mark }
  }
}

spec fn are_apart(saved: [SavedJob], committed: [CommittedJob]) -> Bool {
  every job in saved {
    every other in committed { other.serial != job.serial }
  }
}
