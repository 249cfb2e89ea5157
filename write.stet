// How a job's records get into the rings, and how the job changes once they're there.

part of genlog

fn Log.is_ready(self) -> Bool { @status == :ready }

fn Log.check_open(self, job: Job) {
  if not @is_ready() { fail Stopped {} }
  if @is_open(job) { return }
  if @evicted.get(job) is some(eviction) { fail JobError.evicted(eviction) }
  fail JobError.not_open
}

// Every call that uses the storage does that in here, so that a StorageError stops the log.
fn Log.write<E>(edit self, work: fn(edit Log) fails StorageError | E) {
  if not @is_ready() { fail Stopped {} }

  @status = :writing
  work(edit self) catch failure {
    @status = if failure is StorageError(_) { :stopped } else { :ready }
    fail failure
  }

  @status = :ready
}

// Adds an entry to an open job, and puts it in the rings. It fails if the job is evicted to make
// room. It's inline so that each caller gets just the code for its own kind of entry.
inline fn Log.log_entry(edit self, job: Job, entry: Entry) fails JobError | StorageError {
  proved require @is_writing() and @is_at_rest() and @has_open(job)
  claim fails StorageError or @only_adds(entry, job.id, old self)
  claim if succeeds { @has_open(job) and @is_at_rest_but_for(job.id) }

  // A commit has yet to be counted.
  claim fails StorageError or @is_at_rest() or (succeeds and entry is :commit(_))

  @expect_change(job.id)
  edit state = @jobs.state(job.id)
  start = state.stream.size
  state.add(entry)
  end = state.stream.size
  prove are_saves_whole(@saves, @jobs)
  @put_newest(Span { job: job.id, start, end })
  @check_not_evicted(job)
}

fn Log.check_not_evicted(self, job: Job) fails JobError {
  claim succeeds == @jobs.has(job.id)

  if not @jobs.has(job.id) { fail JobError.evicted(@evicted[job]) }
}

// Counts a job as committed, once all of its stream is in the rings.
fn Log.record_commit(edit self, job: JobId, change_count: Size) {
  proved require @is_writing() and @jobs.is_open(job)
  proved require stream.commit_in(logged_by(@jobs, job)) == @committed + 1
    and change_count == @changes_of(job).size
  proved require every byte: Byte { not is_needed(@jobs, byte) or has_reached(@rings, 0, byte) }
  claim @is_writing() and @jobs.is_committed(job)
  claim if (old self).is_at_rest_but_for(job) { @is_at_rest() }
  claim if are_saves_whole(@saves, old @jobs) { are_saves_whole(@saves, @jobs) }
  claim every each: JobId {
    logged_by(@jobs, each) == logged_by(old @jobs, each)
      and @jobs.has(each) == (old @jobs).has(each)
      and (each == job or @jobs.is_open(each) == (old @jobs).is_open(each))
  }

  @expect_change(job)
  @jobs.state(job).is_committed = true
  @committed += change_count
  @unapplied.push(job)
}

// Logs a save, and makes it durable.
fn Log.log_save(edit self, job: Job, body: [u8], note: [u8]) fails JobError | StorageError {
  proved require @is_writing() and @is_at_rest() and @has_open(job)
  claim fails StorageError or @is_at_rest()
  claim fails StorageError or @names_each_eviction(old self)
  claim fails StorageError
    or every id: JobId { (succeeds and id == job.id) or @keeps_save_of(id, old self) }
  claim if succeeds {
    @has_open(job) and @changes_of(job.id) == (old self).changes_of(job.id)
  }

  claim if succeeds { @has_saved(job.id) and @saves.note_of(job.id) == note }
  claim if succeeds { Anchors.replace_roster returned _ }
  claim if succeeds { @unapplied.is_empty() and not @has_stale_roster() }

  @log_entry(job, :save(body))
  as_cleanup(() => @record_save(job.id, note))
}

// Counts a job as saved, once all of its stream is in the rings.
fn Log.record_save(edit self, job: JobId, note: [u8]) {
  proved require @is_writing() and @jobs.is_open(job)
  proved require every byte: Byte { not is_needed(@jobs, byte) or has_reached(@rings, 0, byte) }
  claim if succeeds {
    @follows_apart_from_saves(old self) and @leaves_younger_rings(old self, @rings.size)
  }

  claim if succeeds {
    @saves.note_of(job) == note
      and every other: JobId { other == job or @lists_as_before(other, old self) }
  }

  claim if succeeds { gains_nothing(old @rings, @rings, 0) }
  claim if succeeds and (old self).is_at_rest() { @is_at_rest() }
  claim if succeeds {
    @jobs.is_open(job) and @has_saved(job) and Anchors.replace_roster returned _
  }

  claim if succeeds { @unapplied.is_empty() and not @has_stale_roster() }

  @sync_endings()
  spec before = @rings
  @rings[0].flush(@mark)
  proof one_ring_loses_nothing(before, @rings, 0, @jobs)

  // The roster only counts bytes that are durable.
  prove @keeps_all_of(job)
  @saves.record(job, @jobs.state(job).stream, note)
  @anchors.replace_roster(@saves.roster().encode(), @mark)
}

// Turns the records of a job that hasn't committed into garbage.
fn Log.discard(edit self, job: JobId) {
  proved require not @jobs.is_committed(job)

  @expect_change(job)
  @jobs.remove(job)
}

// Puts a job's newest bytes in the first ring. They usually fit in the block that's being filled.
fn Log.put_newest(edit self, span: Span) {
  proved require @is_writing() and @jobs.is_open(span.job) and @has_no_surplus(0)
  proved require footprint(@rings, 0, span.job) + span.end - span.start
    <= logged_by(@jobs, span.job).size
  claim if succeeds { @follows(old self) and @has_no_surplus(0) }
  claim if succeeds { (old self).has_stale_roster() or not @has_stale_roster() }
  claim if succeeds and @jobs.has(span.job) {
    every byte: Byte { not span.has(byte) or has_reached(@rings, 0, byte) }
  }

  var rest = span
  if not @rings[0].is_full() {
    rest.start += @rings[0].add(span, @jobs)
    proof one_ring_loses_nothing(old @rings, @rings, 0, @jobs)
    proof one_ring_changes_footprints(old @rings, @rings, 0, 0)
    if rest.start == rest.end { return }
  }

  as_cleanup(() => @put(0, rest))
}

// Puts a span in a ring. It stops early if the span's own job is evicted to make room.
fn Log.put(edit self, generation: Size, span: Span) {
  proved require @is_writing() and not @jobs.is_committed(span.job)
  proved require @has_no_surplus(generation)
  proved require not @jobs.has(span.job)
    or footprint(@rings, generation, span.job) + span.end - span.start
      <= logged_by(@jobs, span.job).size
  claim if succeeds {
    every job: JobId {
      footprint(@rings, generation, job)
        <= footprint(old @rings, generation, job) + span.bytes_of(job)
    }
  }

  claim if succeeds {
    @follows(old self) and @leaves_younger_rings(old self, generation)
  }

  claim if succeeds { (old self).has_stale_roster() or not @has_stale_roster() }
  claim if succeeds and @jobs.has(span.job) {
    every byte: Byte { not span.has(byte) or has_reached(@rings, generation, byte) }
  }

  var rest = span
  while @jobs.has(span.job) {
    invariant @follows(old self) and @leaves_younger_rings(old self, generation)
    invariant if @jobs.has(span.job) {
      every byte: Byte {
        if span.has(byte) and byte.at < rest.start { has_reached(@rings, generation, byte) }
      }
    }

    invariant every job: JobId {
      footprint(@rings, generation, job) + rest.bytes_of(job)
        <= footprint(old @rings, generation, job) + span.bytes_of(job)
    }

    if @rings[generation].is_full() {
      // allow(may-not-terminate): each level of the recursion is one ring further on.
      @make_room(generation, span.job)
      continue
    }

    spec before = @rings
    rest.start += @rings[generation].add(rest, @jobs)
    proof one_ring_loses_nothing(before, @rings, generation, @jobs)
    if rest.start == rest.end { return }
    spec filled = @rings
    @rings[generation].seal(@mark)
    proof one_ring_loses_nothing(filled, @rings, generation, @jobs)
  }
}

// Takes a job back to its latest save, which is where this span starts.
fn Log.drop_unsaved(edit self, unsaved: Span) {
  proved require @is_writing() and @is_at_rest() and @jobs.is_open(unsaved.job)
  proved require @saves.size_of(unsaved.job) == unsaved.start
    and unsaved.end == logged_by(@jobs, unsaved.job).size
  claim if succeeds { @is_at_rest() }

  @expect_change(unsaved.job)
  as_cleanup(() => drop_ending(edit @rings, unsaved, @mark))
  proof if @crowd is some(known) {
    known.allows_drop(unsaved.job, (old @rings)[@rings.size - 1], @rings[@rings.size - 1], @jobs)
  }

  prove @knows_its_crowd()
  @jobs.state(unsaved.job).go_back(unsaved.start)
  prove @knows_its_crowd()
  prove @tracks_commits()
  prove @numbers_commits()
  prove @has_no_surplus(0)
  prove are_saves_whole(@saves, @jobs)
  prove every byte: Byte { not is_needed(@jobs, byte) or has_reached(@rings, 0, byte) }
}

// Turns the end of a job's stream into garbage. It stays on the disk until its blocks are reused.
fn drop_ending(edit rings: List<Ring>, ending: Span, mark: Mark) {
  proved require fills_no_reserve(rings)
  claim if succeeds {
    fills_no_reserve(rings) and loses_only(ending, old rings, rings)
  }

  claim if succeeds {
    every job: JobId {
      footprint(rings, 0, job) <= footprint(old rings, 0, job) - ending.bytes_of(job)
    }
  }

  claim if succeeds and rings.size > 0 {
    rings[rings.size - 1].only_drops(ending.job, (old rings)[rings.size - 1])
  }

  var left = ending.end - ending.start, generation = 0
  while left > 0 {
    invariant fills_no_reserve(rings) and loses_only(ending, old rings, rings)

    invariant every job: JobId {
      footprint(rings, 0, job)
        == footprint(old rings, 0, job)
          - ending.bytes_of(job)
          + if job == ending.job { left } else { 0 }
    }

    spec before = rings

    // Only the first ring can be filling a block. The job's next attempt mustn't share that one.
    rings[generation].seal(mark)
    left -= rings[generation].drop_from(ending.job, ending.start, left)
    proof one_ring_changes_footprints(before, rings, generation, 0)
    generation += 1
  }
}
