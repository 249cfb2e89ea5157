// A transaction log of a fixed size, in which a long job can't block short ones.
//
// Jobs append changes to the first of several rings. Once a job's commit is durable, the log
// applies its changes to the store. Call it inside a `with` for both ports of storage.stet.
//
// A call on an open log runs to its end, for up to five seconds after its caller is canceled or
// runs out of time. So it only uses the ports inside `as_cleanup`. That goes around each burst of
// work, since one for each operation would double the log's own time in a program that has tasks.
//
// This file has the calls, and its parts do the work. write.stet puts a job's records in the rings,
// reclaim.stet and evict.stet make room there, settle.stet gives commits to the store, and
// open.stet sets up the rings after recovery.

pub module

part evict, open, proofs/genlog, reclaim, settle, write

import ./internal/anchors { Anchors }
import ./internal/block { Mark }
import ./internal/calls
import ./internal/crowd { Crowd }
import ./internal/jobs { JobId, Jobs }
import ./internal/layout
import ./internal/placement
import ./internal/recovery { Resumption }
import ./internal/refusal
import ./internal/ring { Byte, Extent, Inherited, Ring, Span, needed_in, still_needed }
import ./internal/salvage { SavedJob }
import ./internal/saves { Saves }
import ./internal/stream { Change, Entry }
import ./internal/victim { Holder }
import ./storage { BlockSize, Device, StorageError, Store, Version }

// These are the only ways to write a block, apply a change or forget a job, so their claims cover
// all of the log.
claim never uses Device.write except [Ring.seal, Anchors.save]
claim never uses Store.apply except [Log.apply_job, recovery.recover]
claim never uses Jobs.remove except [Log.discard, Log.settle]

// The roster in memory only changes where it's also written.
claim never uses Saves.record except [Log.open, Log.record_save]
claim never uses Saves.drop_ended_jobs except [Log.settle]

pub type OpenError = refusal.OpenError

// How many blocks each ring has, youngest first. Each needs one, and the last needs three.
pub type RingSizes = layout.RingSizes

// Refers to a job. Use it only with the log that began it.
pub type Job { epoch: Int, id: JobId }

pub Job is Equal

// A saved job that `open` made open again, with its new handle and the note from its latest save.
pub data Resumed { job: Job, name: Text, note: List<u8> }

// A job that the log aborted because the last ring was full, and how many bytes it had logged.
pub data Eviction { job: Job, name: Text, bytes: Size }

pub Eviction is Shown {
  fn text(self) -> Text {
    "the log is full, so it aborted {@name}, which held {@bytes} bytes"
  }
}

pub type JobError =
  | evicted(Eviction)
  // It was committed, or its owner aborted it, or the log has been opened again.
  | not_open
  // The key and the change are larger than the whole log, or the note is, with the name if this is
  // the first save. The job is still open, without them.
  | too_large
  // Its changes would need versions beyond the largest Int. The job is still open.
  | out_of_versions
  // This many other open jobs have saved, which is the limit. The job is still open.
  | too_many_saves(Size)
  // It has no save to go back to. The job is still open, with all of its changes.
  | never_saved

pub JobError is Shown {
  fn text(self) -> Text {
    match self {
      :evicted(eviction) => eviction.text()
      :not_open => "the job isn't open"
      :too_large => "the change is larger than all of the log's rings together"
      :out_of_versions => "there aren't enough versions left to number the job's changes"
      :too_many_saves(limit) => "no more than {limit} open jobs may have a save"
      :never_saved => "the job has no save to go back to"
    }
  }
}

// After a StorageError, nobody knows what reached the disk, so the log takes no more work.
pub data Stopped {}

pub Stopped is Shown {
  fn text(self) -> Text {
    "the log stopped when its storage failed, and has to be opened again"
  }
}

// A log is only writing in the middle of a call, and a StorageError there stops it for good.
type Status = ready | writing | stopped

pub unique type Log {
  rings: List<Ring>,
  ring_bytes: Int,
  anchors: Anchors,
  mark: Mark,
  jobs: Jobs,
  saves: Saves,
  evicted: Map<Job, Eviction> = Map(),

  // This is only kept while evictions have left the last ring overfull.
  crowd: Crowd? = none,

  // The version of the last change that was committed, durably or not.
  committed: Version,

  // Committed jobs, in order, that are waiting for the disk to sync, and then for the store to.
  unapplied: List<JobId> = [],
  unsettled: List<JobId> = [],

  // Only `Log.write` changes this.
  status: Status = :ready,

  resumed_jobs: List<Resumed>,

  // How many changes recovery applied when the log was opened.
  pub readonly recovered_changes: Size,

  // How many saved jobs `open` should have resumed, and gave up because the disk was damaged.
  pub readonly lost_jobs: Size,
}
  // proofs/genlog.stet defines the terms that the log's claims use.
  claim not @is_ready() or @is_at_rest()

  // No call leaves a write under way, so a log that a caller finds not ready has stopped.
  claim every pub method { @status != :writing or old @status == :writing }

  // What a job would go back to only changes when it saves.
  claim every pub method except [save] {
    not @is_ready() or every job: JobId { @keeps_save_of(job, old self) }
  }

// Returns how many blocks a disk needs for these rings.
pub fn blocks_needed(ring_sizes: RingSizes) -> Size {
  anchors.count + ring_sizes.sum(size => Int(size))
}

// Opens the log on a disk that's blank or already holds one. Every committed change is in the store
// when this returns. Jobs that had saved are open again and listed by `resumed`, or else counted in
// `lost_jobs`. Other jobs that were open are gone. The rings may differ from last time's, unless
// there are jobs to resume.
pub fn Log.open(ring_sizes: RingSizes) -> Log fails OpenError | StorageError uses Device, Store {
  // The old records only become garbage once the store has synced them, and no ring is written
  // until the new epoch is durable.
  claim before Device.write(index, _) { index < anchors.count and recovery.recover returned _ }
  claim if succeeds { Anchors.save(mark: result.mark) returned _ }

  // The log starts from where recovery left off, and within the blocks that it asked for.
  claim if succeeds {
    any recovery.recover returned found { result.mark == found.mark }
  }

  claim if succeeds and blocks_needed(ring_sizes) returns end { lie_apart(result.rings, end) }
  claim if succeeds {
    every each in result.resumed_jobs { is_at_its_save(each, result.jobs, result.saves) }
  }

  needed = blocks_needed(ring_sizes)
  if Device.block_count() < needed { fail OpenError.disk_too_small(needed) }

  var recovered = recovery.recover(ring_sizes)
  Resumption { salvaged, lost, has_roster } = take recovered.resumption
  var jobs = Jobs(), saves = Saves(Device.block_size(), ring_sizes)
  var rings = lay_out(ring_sizes, Device.block_size())
  resumed = reopen(take salvaged.jobs, recovered.mark.epoch, edit jobs, edit saves)
  inherit(edit rings, salvaged.rings, resumed)
  check_index(rings, jobs, resumed)
  if has_roster {
    recovered.anchors.replace_roster(saves.roster().encode(), recovered.mark)
  } else {
    recovered.anchors.save(recovered.mark)
  }

  Log {
    rings,
    ring_bytes: (needed - anchors.count) * Device.block_size(),
    anchors: recovered.anchors,
    mark: recovered.mark,
    jobs,
    saves,
    committed: recovered.mark.durable,
    recovered_changes: recovered.applied,
    lost_jobs: lost,
    resumed_jobs: resumed,
  }
}

// Returns the jobs that `open` resumed, in the order that they began.
pub fn Log.resumed(self) -> List<Resumed> { @resumed_jobs }

// Begins a job. Its name is only used to report it, when it's evicted or resumed, and needn't be
// unique.
pub fn Log.begin(edit self, name: Str) -> Job { Job { epoch: @mark.epoch, id: @jobs.start(name) } }

// Logs a change to the record that has this key. The store gets it only if the job commits.
pub fn Log.append(edit self, job: Job, key: [u8], change: [u8])
    fails JobError | Stopped | StorageError uses Device, Store {
  claim @is_ready() == ((old self).is_ready() and not fails StorageError)
  claim if not (old self).is_ready() { fails Stopped and identical(self, old self) }
  claim if succeeds { (old self).has_open(job) }
  claim if succeeds {
    @changes_of(job.id) == (old self).changes_of(job.id) + [Change { key, body: change }]
  }

  claim not @is_ready() or @names_each_eviction(old self)

  @check_open(job)

  // Trying would only push other jobs out on the way to failing.
  if key.size + change.size > @ring_bytes { fail JobError.too_large }

  @write(log => log.log_entry(job, :change(key, change)))
}

// Makes a job's changes so far durable, with a note that tells its owner where to carry on. After a
// crash, `open` resumes it from here. The job stays open, and earlier commits are synced.
pub fn Log.save(edit self, job: Job, note: [u8]) fails JobError | Stopped | StorageError
    uses Device, Store {
  claim @is_ready() == ((old self).is_ready() and not fails StorageError)
  claim if not (old self).is_ready() { fails Stopped and identical(self, old self) }
  claim if succeeds { (old self).has_open(job) and @has_open(job) }
  claim if succeeds { @changes_of(job.id) == (old self).changes_of(job.id) }
  claim not @is_ready() or @names_each_eviction(old self)

  // All of the job is durable and on the roster, and no commit or other ending is left waiting.
  claim if succeeds { @has_saved(job.id) and Anchors.replace_roster returned _ }
  claim if succeeds { @unapplied.is_empty() and not @has_stale_roster() }

  // This is what the job will go back to. No other job's save changes, and a refusal changes none.
  claim if succeeds {
    @saved_by(job.id) == logged_by(@jobs, job.id) and @saves.note_of(job.id) == note
  }

  claim not @is_ready()
    or every id: JobId { (succeeds and id == job.id) or @keeps_save_of(id, old self) }

  @check_open(job)
  save = @saves.next(job.id, @mark.epoch, @jobs.state(job.id), note)
  if save.name.size + note.size > @ring_bytes { fail JobError.too_large }
  if not @saves.has_room_for(job.id, @jobs) { fail JobError.too_many_saves(@saves.limit) }

  body = save.encode()
  @write(log => log.log_save(job, body, note))
}

// Takes a job back to its latest save, and returns that save's note. The changes that it has
// appended since are dropped, and give up their space. The job stays open.
pub fn Log.go_back(edit self, job: Job) -> List<u8> fails JobError | Stopped | StorageError
    uses Device {
  claim @is_ready() == ((old self).is_ready() and not fails StorageError)
  claim if not (old self).is_ready() { fails Stopped and identical(self, old self) }

  // An open job that has saved is never refused, and a refusal changes nothing.
  spec may_go_back = (old self).has_open(job) and (old @saves).size_of(job.id) is not none
  claim not (old self).is_ready() or (fails JobError(_)) == not may_go_back
  claim if fails JobError(_) { identical(self, old self) }

  // The job has just what it had at its latest save, and takes up no more of the rings than that.
  claim if succeeds {
    footprint(@rings, 0, job.id) <= (old self).saved_by(job.id).size
  }

  claim if succeeds {
    @has_open(job)
      and logged_by(@jobs, job.id) == (old self).saved_by(job.id)
      and @jobs.state(job.id).name == (old @jobs).state(job.id).name
      and (old @saves).note_of(job.id) == result
  }

  // No other job loses anything, and nothing that has been saved is any less durable.
  claim every id: JobId { id == job.id or @jobs.get(id) == (old @jobs).get(id) }
  claim identical(@evicted, old @evicted) and Device.sync never called
  claim if succeeds {
    every byte: Byte {
      if is_needed(@jobs, byte) and is_kept(old @rings, 0, byte) { is_kept(@rings, 0, byte) }
    }
  }

  @check_open(job)
  (size, note) = @saves.latest_of(job.id) else fail JobError.never_saved
  unsaved = Span { job: job.id, start: size, end: @jobs.state(job.id).stream.size }
  if unsaved.start == unsaved.end { return note }

  @write(log => log.drop_unsaved(unsaved))
  note
}

// Commits a job, durably, and applies it. After a StorageError, the next `open` applies either all
// of the job or none of it.
pub fn Log.commit(edit self, job: Job) fails JobError | Stopped | StorageError uses Device, Store {
  claim if succeeds { (old self).has_open(job) }

  // The store has the job, and all of it and its commit are durable, unless the store has synced it
  // already. A job with no changes has nothing to keep.
  claim if succeeds and (old @jobs).get(job.id) is some(open) and open.change_count > 0 {
    logged = open.stream + stream.commit_bytes(old @committed + 1)
    has_applied(logged)
      and if @jobs.get(job.id) is some(state) {
        state.stream == logged and @keeps_all_of(job.id)
      } else {
        has_synced_store()
      }
  }

  claim if succeeds { not @has_stale_roster() }

  @commit_unsynced(job)
  spec before = @jobs
  spec is_waiting = @unapplied.has(job.id)
  @sync()
  prove if is_waiting { has_applied(logged_by(before, job.id)) }
}

// Commits a job, which a crash may still undo until `sync` returns. Jobs that are committed this
// way share blocks and a sync. If one is undone, so are all that committed after it.
pub fn Log.commit_unsynced(edit self, job: Job) fails JobError | Stopped | StorageError
    uses Device, Store {
  claim @is_ready() == ((old self).is_ready() and not fails StorageError)
  claim if not (old self).is_ready() { fails Stopped and identical(self, old self) }
  claim if succeeds { (old self).has_open(job) and not @has_open(job) }
  claim if succeeds and (old @jobs).get(job.id) is some(open) and open.change_count > 0 {
    @jobs.get(job.id) is some(state)
      and state.is_committed
      and @unapplied.has(job.id)
      and state.stream == open.stream + stream.commit_bytes(old @committed + 1)
  }

  claim not @is_ready()
    or @names_each_eviction(old self)
    or (old @jobs).state(job.id).change_count == 0

  @check_open(job)
  if @jobs.state(job.id).stream.is_empty() { return @discard(job.id) }

  change_count = @jobs.state(job.id).change_count
  if change_count > Int.max_value() - @committed { fail JobError.out_of_versions }

  if change_count == 0 {
    // It has only saved. No version could show whether a crash undid its commit along with others,
    // so it ends for good now, after them.
    @discard(job.id)
    return @checkpoint()
  }

  @write(log => {
    log.log_entry(job, :commit(log.committed + 1))
    log.record_commit(job.id, change_count)
  })
}

// Gives up a job. That writes nothing, so a crash before the next sync may bring back one that has
// saved. Call it for an evicted job too, so that the log can forget it.
pub fn Log.abort(edit self, job: Job) fails JobError {
  // It frees this job's space, and no other's.
  claim succeeds == ((old self).has_open(job) or (old @evicted).has(job))
  claim (old @evicted).has(job) or not @has_open(job)
  claim every id: JobId {
    (id == job.id and (old self).has_open(job)) or @jobs.get(id) == (old @jobs).get(id)
  }

  if @evicted.swap_remove(job) is not none { return }
  if not @is_open(job) { fail JobError.not_open }
  @discard(job.id)
}

// Returns the jobs that the log has evicted, until each is passed to `abort`.
pub fn Log.evictions(self) -> List<Eviction> { @evicted.values() }

pub fn Log.is_open(self, job: Job) -> Bool { job.epoch == @mark.epoch and @jobs.is_open(job.id) }

// Makes every commit, abort and eviction so far durable, and applies the commits to the store.
pub fn Log.sync(edit self) fails Stopped | StorageError uses Device, Store {
  claim @is_ready() == ((old self).is_ready() and not fails StorageError)
  claim if not (old self).is_ready() { fails Stopped and identical(self, old self) }
  claim if fails { not @is_ready() }
  claim identical(@jobs, old @jobs) or (old self).has_stale_roster()
  claim if succeeds { @only_settles(old self) and not @has_stale_roster() }
  claim if succeeds {
    every job in old @unapplied { has_applied(logged_by(old @jobs, job)) }
  }

  claim if succeeds {
    every job: JobId { not @jobs.is_committed(job) or @keeps_all_of(job) }
  }

  @write(log => as_cleanup(() => log.sync_endings()))
}

// Syncs the log and then the store, so that the next `open` has nothing to apply. The log does this
// by itself when it needs the space.
pub fn Log.checkpoint(edit self) fails Stopped | StorageError uses Device, Store {
  claim @is_ready() == ((old self).is_ready() and not fails StorageError)
  claim if not (old self).is_ready() { fails Stopped and identical(self, old self) }

  claim if succeeds { not @has_stale_roster() }

  // Every committed job is settled, and no open one is lost.
  claim if succeeds {
    @names_each_eviction(old self) and every job: JobId { not @jobs.is_committed(job) }
  }

  @write(log => as_cleanup(() => log.settle()))
}
