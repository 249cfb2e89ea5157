// The terms that the log's claims use, and the lemmas about them. None of this is built.

part of genlog

// Whether no two rings share a block, and all of them are between the anchors and this end.
spec fn lie_apart(rings: [Ring], end: Int) -> Bool {
  every generation, each in rings {
    anchors.count <= each.first_block
      and each.first_block + each.size <= end
      and every younger in rings[..generation] {
        younger.first_block + younger.size <= each.first_block
      }
  }
}

// Whether each ring has the blocks that it had before.
spec fn lie_as(rings: [Ring], before: [Ring]) -> Bool {
  rings.size == before.size and every generation, each in rings {
    each.first_block == before[generation].first_block and each.size == before[generation].size
  }
}

// Whether the table has no jobs but these, and they're as open jobs have to be.
spec fn holds_just(jobs: Jobs, resumed: [Resumed]) -> Bool {
  every job: JobId {
    if jobs.get(job) is some(state) {
      state.is_open_and_whole() and any each in resumed { each.job.id == job }
    }
  }
}

spec fn is_at_its_save(resumed: Resumed, jobs: Jobs, saves: Saves) -> Bool {
  jobs.get(resumed.job.id) is some(state)
    and saves.size_of(resumed.job.id) == state.stream.size
    and saves.note_of(resumed.job.id) == resumed.note
}

// Whether a byte is durable in this ring or an older one.
spec fn is_kept(rings: [Ring], generation: Int, byte: Byte) -> Bool {
  any older, each in rings { older >= generation and each.keeps_from(0, byte) }
}

// Whether a byte is in this ring or durable in an older one, so that a flush of this ring keeps it.
spec fn has_reached(rings: [Ring], generation: Int, byte: Byte) -> Bool {
  (0 <= generation < rings.size and rings[generation].holds_from(0, byte))
    or is_kept(rings, generation + 1, byte)
}

// Whether every byte of the jobs in the table is as safe as it was.
spec fn loses_nothing(before: [Ring], now: [Ring], jobs: Jobs) -> Bool {
  now.size == before.size and every generation in -1..now.size {
    every byte: Byte {
      if jobs.has(byte.job) and has_reached(before, generation, byte) {
        has_reached(now, generation, byte)
      }
    }
  }
}

// Whether every byte is as safe as it was, except for a job's from the start of this span on.
spec fn loses_only(ending: Span, before: [Ring], now: [Ring]) -> Bool {
  now.size == before.size and every generation, each in now {
    every byte: Byte {
      (byte.job == ending.job and byte.at >= ending.start)
        or each.still_has(before[generation], byte)
    }
  }
}

// Whether a job in the table has logged this byte.
spec fn is_needed(jobs: Jobs, byte: Byte) -> Bool {
  jobs.get(byte.job) is some(state) and 0 <= byte.at < state.stream.size
}

// Whether all that a job has logged is durable.
spec fn Log.keeps_all_of(self, job: JobId) -> Bool {
  every byte: Byte {
    if byte.job == job and is_needed(@jobs, byte) { is_kept(@rings, 0, byte) }
  }
}

// What's true of committed jobs, even in the middle of a write.
spec fn Log.tracks_commits(self) -> Bool {
  (every job: JobId {
    @jobs.is_committed(job) == (@unapplied.has(job) or @unsettled.has(job))
  })
    and every byte: Byte {
      if is_needed(@jobs, byte) and @jobs.is_committed(byte.job) {
        has_reached(@rings, 0, byte) and (@unapplied.has(byte.job) or is_kept(@rings, 0, byte))
      }
    }
}

spec fn logged_by(jobs: Jobs, job: JobId) -> [u8] {
  if jobs.get(job) is some(state) { state.stream } else { [] }
}

spec fn Log.changes_of(self, job: JobId) -> [Change] { stream.changes_in(logged_by(@jobs, job)) }

spec fn has_given(change: Change, version: Int) -> Bool {
  any Store.apply(key, body, given) returned :done {
    key == change.key and body == change.body and given == version
  }
}

// Whether the store has taken each change of a stream, numbered as its commit says.
spec fn has_applied(logged: [u8]) -> Bool {
  stream.commit_in(logged) is some(first)
    and every index, change in stream.changes_in(logged) { has_given(change, first + index) }
}

spec fn has_synced_store() -> Bool {
  Store.sync_records returned :done
    and after Store.apply(_, _, _) returned _ { Store.sync_records returned :done }
}

// Whether the jobs are as they were, except for committed ones that the store has since synced.
spec fn Log.only_settles(self, before: Log) -> Bool {
  every job: JobId {
    @jobs.get(job) == before.jobs.get(job)
      or (before.jobs.is_committed(job) and not @jobs.has(job) and has_synced_store())
  }
}

// Whether all that a job has logged is durable, and the roster counts all of it as saved.
spec fn Log.has_saved(self, job: JobId) -> Bool {
  @keeps_all_of(job) and @saves.size_of(job) == logged_by(@jobs, job).size
}

// What a job had logged at its latest save.
spec fn Log.saved_by(self, job: JobId) -> [u8] {
  logged_by(@jobs, job).first_items(@saves.size_of(job) else 0)
}

// Whether the jobs on the roster have begun, and each open one's save ends between two entries.
spec fn are_saves_whole(saves: Saves, jobs: Jobs) -> Bool {
  every job: JobId {
    if saves.size_of(job) is some(size) {
      logged = logged_by(jobs, job)
      jobs.has_begun(job)
        and (not jobs.is_open(job)
          or (size <= logged.size and stream.is_unfinished(logged[..size])))
    }
  }
}

// Whether a job that's still open has the latest save that it had before, or still has none.
spec fn Log.keeps_save_of(self, job: JobId, before: Log) -> Bool {
  not @jobs.is_open(job)
    or (@saves.agrees_on(job, before.saves) and @saved_by(job) == before.saved_by(job))
}

// Whether the roster has this job as it did before, unless it has ended and been taken off.
spec fn Log.lists_as_before(self, job: JobId, before: Log) -> Bool {
  @saves.agrees_on(job, before.saves) or (not @jobs.is_open(job) and @saves.size_of(job) is none)
}

// The version of the last change before the unapplied job at this index.
spec fn Log.version_before(self, index: Int) -> Int {
  previous = @unapplied.get(index - 1) else return @mark.durable
  logged = logged_by(@jobs, previous)
  (stream.commit_in(logged) else 0) - 1 + stream.changes_in(logged).size
}

// Whether the commits that are waiting number their changes one after another.
spec fn Log.numbers_commits(self) -> Bool {
  @committed == @version_before(@unapplied.size) and every index, job in @unapplied {
    stream.commit_in(logged_by(@jobs, job)) == @version_before(index) + 1
  }
}

// How many bytes of a job are in this ring and the older ones, counting each copy.
spec fn footprint(rings: [Ring], generation: Int, job: JobId) -> Int {
  decreases rings.size - generation
  claim result >= 0

  each = rings.get(generation) else return 0
  ring.bytes_of(each.extents, job) + footprint(rings, generation + 1, job)
}

// Whether no job takes up more of this ring and the older ones than it has logged.
spec fn Log.has_no_surplus(self, generation: Int) -> Bool {
  every job: JobId {
    has_ended = @jobs.has_begun(job) and not @jobs.has(job)
    has_ended or footprint(@rings, generation, job) <= logged_by(@jobs, job).size
  }
}

spec fn gains_nothing(before: [Ring], now: [Ring], generation: Int) -> Bool {
  every job: JobId {
    footprint(now, generation, job) <= footprint(before, generation, job)
  }
}

spec fn gains_at_most(spans: [Span], before: [Ring], now: [Ring], generation: Int) -> Bool {
  every job: JobId {
    footprint(now, generation, job)
      <= footprint(before, generation, job) + ring.bytes_in(spans, job)
  }
}

// Whether what the log remembers of an overfull last ring is still true.
spec fn Log.knows_its_crowd(self) -> Bool {
  known = @crowd else return true
  @rings.size > 0 and known.describes(@rings[@rings.size - 1], @jobs)
}

// Whether no job that could be chosen for eviction has committed.
spec fn Log.has_only_open_holders(self) -> Bool {
  @rings.last() is some(last)
    and (every extent in last.extents { not @jobs.is_committed(extent.span.job) })
    and not (@crowd is some(known) and known.has_committed(@jobs))
}

// What the methods that write need, and keep true.
spec fn Log.is_writing(self) -> Bool {
  @status == :writing
    and @tracks_commits()
    and @numbers_commits()
    and fills_no_reserve(@rings)
    and @knows_its_crowd()
}

// What's true between calls. Every byte of a job in the table is in the first ring or durable in an
// older one, and no open job has logged a commit.
spec fn Log.is_at_rest(self) -> Bool {
  @is_indexed() and every job: JobId { is_committed_or_whole(@jobs, job) }
}

// The same, except that this job may have logged a commit that isn't counted yet.
spec fn Log.is_at_rest_but_for(self, committing: JobId) -> Bool {
  @is_indexed() and every job: JobId { job == committing or is_committed_or_whole(@jobs, job) }
}

spec fn Log.is_indexed(self) -> Bool {
  @tracks_commits()
    and @numbers_commits()
    and fills_no_reserve(@rings)
    and @knows_its_crowd()
    and @has_no_surplus(0)
    and are_saves_whole(@saves, @jobs)
    and (every byte: Byte { not is_needed(@jobs, byte) or has_reached(@rings, 0, byte) })
}

spec fn is_committed_or_whole(jobs: Jobs, job: JobId) -> Bool {
  if jobs.get(job) is some(state) { state.is_committed or state.is_open_and_whole() }
}

// Whether a job has gained an entry or been evicted, and no other job or save has changed, except
// by making room.
spec fn Log.only_adds(self, entry: Entry, job: JobId, before: Log) -> Bool {
  @is_writing()
    and @names_each_eviction(before)
    and @committed == before.committed
    and (if @jobs.get(job) is some(state) {
      before.jobs.get(job) is some(earlier) and state.has_added(entry, earlier)
    })
    and (every other: JobId {
      other == job or not @jobs.has(other) or @jobs.get(other) == before.jobs.get(other)
    })
    and every each: JobId {
      @lists_as_before(each, before) and @keeps_save_of(each, before)
    }
}

// Outside a compaction, a ring that's full has written all that it holds.
spec fn fills_no_reserve(rings: [Ring]) -> Bool {
  every each in rings { not (each.is_full() and each.is_filling()) }
}

// Whether this is an open job of this epoch, and not an earlier one that had the same id.
spec fn Log.has_open(self, job: Job) -> Bool { job.epoch == @mark.epoch and @jobs.is_open(job.id) }

// Whether every job that was open is still here, or else is named as evicted.
spec fn Log.names_each_eviction(self, before: Log) -> Bool {
  @mark.epoch == before.mark.epoch
    and (every job: Job { not before.evicted.has(job) or @evicted.has(job) })
    and every id: JobId {
      not before.jobs.is_open(id) or @jobs.has(id) or @evicted.has(Job { epoch: @mark.epoch, id })
    }
}

// Whether this is what making room may turn an earlier log into.
spec fn Log.follows(self, before: Log) -> Bool {
  @follows_apart_from_saves(before) and every job: JobId { @lists_as_before(job, before) }
}

spec fn Log.follows_apart_from_saves(self, before: Log) -> Bool {
  @is_writing()
    and @names_each_eviction(before)
    and @committed == before.committed
    and @jobs.is_part_of(before.jobs)
    and loses_nothing(before.rings, @rings, @jobs)
}

spec fn Log.leaves_younger_rings(self, before: Log, generation: Int) -> Bool {
  @rings.size == before.rings.size and every younger, each in @rings {
    was = before.rings[younger]
    if younger < generation {
      each.extents == was.extents
        and (not was.is_full() or (each.is_full() and each.tail == was.tail))
    }
  }
}

// Whether a compaction has lost nothing so far, and has put copies of these extents at the tail.
spec fn has_copied(last: Ring, before: Ring, copied: [Extent], jobs: Jobs) -> Bool {
  last.tail >= before.tail
    and (every extent in last.extents {
      extent.position >= before.tail or before.extents.has(extent)
    })
    and every byte: Byte {
      if jobs.has(byte.job) {
        last.still_has(before, byte)
          and (last.holds_from(before.tail, byte)
            or not any extent in copied { extent.span.has(byte) })
      }
    }
}

// Whether one ring has changed, and every needed byte is still in it, or else durable further on.
spec fn changes_one_ring(before: [Ring], now: [Ring], changed: Int, jobs: Jobs) -> Bool {
  now.size == before.size
    and 0 <= changed < now.size
    and (every other in 0..now.size { other == changed or identical(now[other], before[other]) })
    and every byte: Byte {
      if jobs.has(byte.job) and not is_kept(before, changed + 1, byte) {
        now[changed].still_has(before[changed], byte)
      }
    }
}

proof fn one_ring_loses_nothing(before: [Ring], now: [Ring], changed: Int, jobs: Jobs) {
  require changes_one_ring(before, now, changed, jobs)
  claim loses_nothing(before, now, jobs)
}

// With -1 for `changed`, no ring's extents have changed.
proof fn one_ring_changes_footprints(before: [Ring], now: [Ring], changed: Int, generation: Int) {
  require now.size == before.size and changed < now.size and generation >= 0
  require every other in generation..now.size {
    other == changed or now[other].extents == before[other].extents
  }

  decreases now.size - generation
  claim every job: JobId {
    footprint(now, generation, job)
      == footprint(before, generation, job)
        + if generation <= changed {
          ring.bytes_of(now[changed].extents, job) - ring.bytes_of(before[changed].extents, job)
        } else {
          0
        }
  }

  if generation < now.size {
    one_ring_changes_footprints(before, now, changed, generation + 1)
  }
}

// Forwarding gives the older rings no more of a job than this one is about to release.
proof fn Log.may_forward(self, generation: Size, end: Int) {
  require generation < @rings.size - 1 and @has_no_surplus(generation)

  spec leaving = @rings[generation].extents_before(end)

  claim @has_no_surplus(generation + 1)
  claim every job: JobId {
    ring.bytes_of(needed_in(leaving, @jobs), job) <= ring.bytes_of(leaving, job)
      and footprint(@rings, generation + 1, job) + ring.bytes_of(leaving, job)
        <= footprint(@rings, generation, job)
  }
}

// Whether a compaction would free enough of the last ring, or at least all that it can.
spec fn is_worth_compacting(last: Ring, jobs: Jobs) -> Bool {
  last.has_room_for(needed_in(last.extents, jobs)) or needed_in(last.extents, jobs).is_empty()
}

// Whether the last ring is full of open jobs' records, and none of them goes before this holder.
spec fn Log.has_to_evict(self, holder: Holder) -> Bool {
  @rings.last() is some(last)
    and last.is_full()
    and not last.has_room_for(needed_in(last.extents, @jobs))
    and @jobs.get(holder.job) is some(state)
    and holder.bytes == state.stream.size
    and every extent in needed_in(last.extents, @jobs) {
      @jobs.get(extent.span.job) is some(rival)
        and not rival.is_committed
        and holder.goes_before(Holder { job: extent.span.job, bytes: rival.stream.size })
    }
}

// Whether a list has every open job.
spec fn lists_open_jobs(listed: [JobId], jobs: Jobs) -> Bool {
  every job: JobId { not jobs.is_open(job) or listed.has(job) }
}

// The total of what these jobs' evictions would report.
spec fn held_by(listed: [JobId], jobs: Jobs) -> Int { listed.sum(job => logged_by(jobs, job).size) }

// Whether these jobs hold so little that the log promises to evict none.
spec fn Log.owes_room_to(self, listed: [JobId]) -> Bool {
  held = held_by(listed, @jobs)
  @rings.last() is some(last)
    and (held <= last.sure_room(listed.size)
      or (last.block_size == 4096
        and last.size >= 16
        and listed.size <= 8
        and 3 * held <= 2 * 4096 * last.size))
}

proof fn Log.has_the_room_it_owes(self, listed: [JobId]) {
  require @rings.size > 0 and @has_no_surplus(@rings.size - 1)

  spec last = @rings[@rings.size - 1]

  require not last.is_filling()
  require every extent in needed_in(last.extents, @jobs) { @jobs.is_open(extent.span.job) }

  claim if lists_open_jobs(listed, @jobs) and @owes_room_to(listed) {
    last.has_room_for(needed_in(last.extents, @jobs))
  }

  if lists_open_jobs(listed, @jobs) {
    open = listed.filter(job => @jobs.has(job))
    last.has_sure_room(job => @jobs.has(job), open)
    sum_le(open, job => ring.bytes_of(last.extents, job), job => logged_by(@jobs, job).size)
    prove held_by(open, @jobs) <= held_by(listed, @jobs)
    prove last.sure_room(listed.size) <= last.sure_room(open.size)
    prove if listed.size <= 8 { last.sure_room(8) <= last.sure_room(listed.size) }
  }
}

proof fn Log.owes_no_room_if_overfull(self) {
  require @rings.size > 0 and @has_no_surplus(@rings.size - 1)

  spec last = @rings[@rings.size - 1]

  require not last.is_filling() and not last.has_room_for(needed_in(last.extents, @jobs))
  require every extent in needed_in(last.extents, @jobs) { @jobs.is_open(extent.span.job) }

  claim every open: List<JobId> { not (lists_open_jobs(open, @jobs) and @owes_room_to(open)) } by {
    @has_the_room_it_owes(open)
  }
}

proof fn evictions_leave_the_spared(extents: [Extent], before: Jobs, now: Jobs, victims: [Holder]) {
  require every job: JobId {
    now.has(job) == (before.has(job) and not victim.is_among(job, victims))
  }

  claim needed_in(extents, now) == victim.spared(needed_in(extents, before), victims)

  if not extents.is_empty() {
    evictions_leave_the_spared(extents[..extents.size - 1], before, now, victims)
  }
}
