// What `open` makes of a disk. scan.stet reads it, replay.stet finds and applies the commits, and
// salvage.stet finds the saved jobs. This puts those in order, and decides what to refuse.

import ../storage { Device, StorageError, Store, Version }
import ./anchors { Anchors }
import ./block { Mark }
import ./calls
import ./layout { RingSizes }
import ./refusal { OpenError }
import ./replay { CommittedJob, is_replayed, jobs_to_replay }
import ./salvage { Salvaged, SavedJob }
import ./saves { Roster }
import ./scan { Blocks, Contents, ValidBlock }

// The mark is the first of a new epoch, and hasn't been saved yet.
pub data Recovered { anchors: Anchors, mark: Mark, applied: Size, resumption: Resumption }

// What becomes of the jobs on the roster.
pub data Resumption {
  salvaged: Salvaged = Salvaged {},

  // How many of them are neither applied nor salvaged.
  lost: Size = 0,

  // Whether there are any, even one that isn't to be resumed.
  has_roster: Bool = false,
}

// All that recovery works out before it changes anything.
data Plan {
  newest: Mark,

  // The jobs to apply, in order, and the version that they reach.
  commits: List<CommittedJob>,
  last: Version,

  // This is none if the roster has been lost, and some save may still count.
  resumption: Resumption?,
}

// Leaves every committed change synced in the store, so that all but the saved jobs is garbage.
pub fn recover(ring_sizes: RingSizes) -> Recovered {
  claim Device.write never called
  claim before Store.apply(_, _, _) { Device.sync returned :done }
  claim before Store.apply(key, _, version) {
    last Store.version(key) returned :found(held) and held < version
  }

  claim if succeeds { Store.sync_records returned :done }
  claim if succeeds {
    after Store.apply(_, _, _) returned _ { Store.sync_records returned :done }
  }

  // It looks for jobs in every valid block of the disk, and goes by the newest of their marks.
  claim before jobs_to_replay(blocks, _, newest) {
    scan.has_read_whole_disk()
      and is_newest(newest, blocks)
      and every Device.read(_, bytes) returned _ { scan.is_accounted_for(bytes, blocks) }
  }

  // It applies only the changes of the jobs that it found, each once and in order.
  claim before Store.apply(key, body, version) {
    (any jobs_to_replay(_, _, _) returned (jobs, _) {
      any job in jobs { job.has_change(key, body, version) }
    }) and every Store.apply(_, _, earlier) returned _ { earlier < version }
  }

  // It leaves none of them out, and they reach the last commit that a block says was durable.
  claim if succeeds {
    any jobs_to_replay(_, _, newest) returned (jobs, last) {
      (every job in jobs { is_replayed(job) })
        and last >= newest.durable
        and result.mark.epoch == newest.epoch + 1
        and result.mark.settled == last
        and result.mark.durable == last
    }
  }

  // No job is both applied and resumed, and none is resumed in other rings than it was saved in.
  claim if succeeds {
    any jobs_to_replay(_, _, _) returned (jobs, _) {
      are_apart(result.resumption.salvaged.jobs, jobs)
    }
  }

  claim if succeeds and result.resumption.salvaged.jobs.first() is some(job) {
    job.ring_sizes == ring_sizes
  }

  claim if succeeds { result.applied == Store.apply.calls.size }
  claim if fails OpenError { Store.apply never called }

  // If only the process died, the disk may still show writes that a power cut would take back.
  calls.sync_device()
  disk = scan.read_disk(Device.block_size())
  plan = make_plan(disk, ring_sizes)
  applied = replay.apply_all(plan.commits)
  prove every job in plan.commits { is_replayed(job) }

  // The commits don't depend on the roster, so its loss is only reported once they're safe.
  resumption = take plan.resumption
    else fail StorageError.device("both copies of the list of saved jobs are damaged")

  Recovered {
    anchors: Anchors(disk.block_size, disk.anchors),
    mark: Mark { epoch: plan.newest.epoch + 1, settled: plan.last, durable: plan.last },
    applied,
    resumption,
  }
}

// Fails if the disk, the store or the rings have to be refused.
fn make_plan(disk: Contents, ring_sizes: RingSizes) -> Plan {
  claim if succeeds {
    any jobs_to_replay(_, _, newest) returned (jobs, last) {
      identical(result.commits, jobs) and result.newest == newest and result.last == last
    }
  }

  claim if succeeds { result.last >= result.newest.durable }

  blocks = disk.decode()
  newest = newest_mark(blocks.valid) else first_mark(disk)
  roster = disk.roster()

  // A commit may need its job's saved bytes, so those are found first.
  saved = salvage.saved_jobs(roster else Roster {}, blocks.valid)
  (commits, last) = jobs_to_replay(blocks.valid, saved, newest)
  check_nothing_is_missing(newest, last)

  resumption = if roster is some(listed) {
    plan_resumption(listed, saved, commits, blocks, ring_sizes)
  } else {
    plan_without_roster(blocks.valid, newest.epoch, last)
  }

  Plan { newest, commits, last, resumption }
}

fn newest_mark(blocks: [ValidBlock]) -> Mark? {
  claim every found in blocks { result is some(newest) and newest >= found.mark }
  claim if result is some(newest) {
    any found in blocks { found.mark == newest }
  }

  blocks.map(found => found.mark).max()
}

// A new log carries on from whatever the store has.
fn first_mark(disk: Contents) -> Mark {
  if not disk.is_blank { fail OpenError.not_a_log }
  Mark { epoch: 0, settled: calls.latest_version(), durable: 0 }
}

// The store has to have the settled changes, and the commits have to reach every later one that's
// known to have been durable.
fn check_nothing_is_missing(newest: Mark, last: Version) {
  stored = calls.latest_version()
  if stored < newest.settled { fail OpenError.store_behind(newest.settled) }
  if last < max(stored, newest.durable) { fail OpenError.changes_missing(last + 1) }
}

// Takes the roster's jobs that were found whole, and places those that haven't committed.
fn plan_resumption(
  roster: Roster,
  take saved: List<SavedJob>,
  commits: [CommittedJob],
  blocks: Blocks,
  ring_sizes: RingSizes,
) -> Resumption {
  claim if succeeds { are_apart(result.salvaged.jobs, commits) }

  saved.retain(job => commits.all(other => other.serial != job.serial))
  salvaged = salvage.locate(saved, blocks)
  if salvaged.jobs.first() is some(job) and job.ring_sizes != ring_sizes {
    fail OpenError.wrong_rings(job.ring_sizes)
  }

  lost = count_lost(roster, salvaged.jobs, commits)
  Resumption { salvaged, lost, has_roster: not roster.jobs.is_empty() }
}

fn count_lost(roster: Roster, resumed: [SavedJob], applied: [CommittedJob]) -> Size {
  var missing = Set.of(roster.jobs.map(job => job.serial))
  for job in resumed { missing.swap_remove(job.serial) }
  for job in applied { missing.swap_remove(job.serial) }
  missing.size
}

// Only the roster can tell a job to resume from one that was aborted. So there's no way to carry on
// without it, unless every job that has saved is seen to have committed.
fn plan_without_roster(blocks: [ValidBlock], epoch: Int, last: Version) -> Resumption? {
  committed = replay.committed_serials(blocks, epoch, last)
  if salvage.has_other_saves(blocks, committed) { none } else { Resumption {} }
}

// Whether this is the latest of the blocks' marks, if there are any.
spec fn is_newest(mark: Mark, blocks: [ValidBlock]) -> Bool {
  every found in blocks {
    mark >= found.mark and any other in blocks { other.mark == mark }
  }
}

spec fn are_apart(saved: [SavedJob], committed: [CommittedJob]) -> Bool {
  every job in saved {
    every other in committed { other.serial != job.serial }
  }
}
