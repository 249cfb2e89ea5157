// How committed jobs reach the store, and are then forgotten. A job is applied once the disk has
// synced its commit, and settled once the store has synced its changes.

part of genlog

// Whether the roster on the disk lists a job that has ended. Until that's mended, a crash could
// resume the job, so no block may be released.
fn Log.has_stale_roster(self) -> Bool { @saves.has_ended_jobs(@jobs) }

// Makes the end of every job so far durable.
fn Log.sync_endings(edit self) {
  proved require @is_writing()
  claim identical(@jobs, old @jobs) or (old self).has_stale_roster()
  claim if succeeds {
    @follows(old self) and @leaves_younger_rings(old self, @rings.size)
  }

  claim if succeeds { @only_settles(old self) and not @has_stale_roster() }
  claim if succeeds {
    @unapplied.is_empty() and every job in old @unapplied { has_applied(logged_by(old @jobs, job)) }
  }

  if @has_stale_roster() { @settle() } else { @apply_commits() }
}

fn Log.apply_commits(edit self) {
  proved require @is_writing()
  claim before Store.apply(_, _, _) { Device.sync returned :done }
  claim before Store.apply(_, _, version) {
    version == old @mark.durable + 1 + Store.apply.calls.size
  }

  claim if succeeds {
    @follows(old self) and @leaves_younger_rings(old self, @rings.size)
  }

  // Recovery skips whatever a mark calls settled, and the store hasn't synced these yet.
  claim @mark.settled == old @mark.settled
  claim if succeeds {
    @unapplied.is_empty() and every job in old @unapplied { has_applied(logged_by(@jobs, job)) }
  }

  if @unapplied.is_empty() { return }

  // The older rings were synced when records were last forwarded to them.
  @rings[0].flush(@mark)
  proof one_ring_loses_nothing(old @rings, @rings, 0, @jobs)

  var version = @mark.durable
  for index, job in @unapplied {
    invariant version == @version_before(index) == @mark.durable + Store.apply.calls.size

    version = @apply_job(job, version)
  }

  @mark.durable = @committed
  @unsettled.extend(@unapplied)
  @unapplied.clear()
}

// Gives the store a job's changes, numbered from after a version, and returns the last number.
fn Log.apply_job(self, job: JobId, previous: Version) -> Version {
  // The store gets nothing of a job until it has committed, and all of it is durable.
  proved require @jobs.is_committed(job) and @keeps_all_of(job)

  // It gets each change once and in order, with the version that recovery would give it.
  spec changes = @changes_of(job)

  proved require stream.commit_in(logged_by(@jobs, job)) == previous + 1
  claim if succeeds {
    has_applied(logged_by(@jobs, job)) and result == previous + changes.size
  }

  claim if succeeds { Store.apply.calls.size == changes.size }
  claim before Store.apply(key, body, version) {
    version == previous + 1 + Store.apply.calls.size
      and changes.get(Store.apply.calls.size) == Change { key, body }
  }

  var version = previous
  for entry in stream.entries(@jobs.state(job).stream) {
    spec done = version - previous

    invariant done == Store.apply.calls.size
      and done <= changes.size
      and stream.changes_in(_rest.rest) == changes[done..]

    // The store has been given each change that was read.
    invariant every index, each in changes[..done] { has_given(each, previous + 1 + index) }

    if entry is :save(_) { continue }
    :change(key, change) = entry else break
    version += 1
    calls.apply(key, change, version)
  }

  version
}

// Turns the records of every committed job into garbage, and takes ended jobs off the roster.
fn Log.settle(edit self) {
  proved require @is_writing()
  claim if succeeds {
    every job: JobId { not @jobs.is_committed(job) }
  }

  claim if succeeds { @only_settles(old self) and not @has_stale_roster() }
  claim if succeeds {
    @unapplied.is_empty() and every job in old @unapplied { has_applied(logged_by(old @jobs, job)) }
  }

  // A job that has ended only leaves the roster in memory along with the one on the disk.
  claim if succeeds and (old self).has_stale_roster() { Anchors.replace_roster returned _ }

  // The mark says that the store has synced every committed change, once that's true.
  claim before Anchors.save(_, mark) {
    mark.settled == old @committed
      and Store.sync_records returned :done
      and after Store.apply(_, _, _) returned _ { Store.sync_records returned :done }
  }

  // A job is only forgotten once that mark is durable.
  claim before Jobs.remove(_, _) { Anchors.save returned _ }
  claim before Jobs.remove(_, _) { Store.sync_records returned :done }
  claim if succeeds {
    @follows(old self) and @leaves_younger_rings(old self, @rings.size)
  }

  @apply_commits()
  if @unsettled.is_empty() and not @has_stale_roster() { return }

  calls.sync_store()
  @mark.settled = @mark.durable
  if @has_stale_roster() {
    calls.sync_device()
    @saves.drop_ended_jobs(@jobs)
    @anchors.replace_roster(@saves.roster().encode(), @mark)
  } else {
    @anchors.save(@mark)
  }

  for index, job in @unsettled {
    invariant @jobs.is_part_of(old @jobs)
    invariant every each: JobId {
      @jobs.has(each) == ((old @jobs).has(each) and not @unsettled[..index].has(each))
    }

    @jobs.remove(job)
  }

  @unsettled.clear()
}
