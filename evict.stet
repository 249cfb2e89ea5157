// How jobs are evicted when the last ring is full.
//
// There are two ways to find victims, and they name the same ones. A full count goes through the
// whole ring, and always works. But evictions stop once the job that needed room is itself evicted,
// which can leave the ring overfull for the next job. The log then remembers the ring as a crowd,
// which names victims cheaply for as long as it can be sure that another has to go.

part of genlog

// Every change to an open job has to call this first, whether the job logs an entry, goes back,
// commits or ends. Otherwise the crowd would rank the job as it used to be, and might name the
// wrong victim. A change that leaves it out can't be proved to keep `knows_its_crowd`.
fn Log.expect_change(edit self, job: JobId) {
  claim if @crowd is some(known) {
    not known.counts_on(job) and old @crowd is not none
  } else {
    old @crowd is none
  }

  claim if (old self).knows_its_crowd() {
    @knows_its_crowd() and (@has_only_open_holders() or not (old self).has_only_open_holders())
  }

  if edit @crowd is some(known) { known.expect_change(job) }
}

fn Log.has_commit_in_last_ring(self) -> Bool {
  proved require @knows_its_crowd()
  claim result or @has_only_open_holders()

  if @crowd is some(known) { return known.has_committed(@jobs) }
  @rings[@rings.size - 1].extents.any(extent => @jobs.is_committed(extent.span.job))
}

// Evicts jobs until the last ring could hold the rest of its extents, or the incoming job is gone.
fn Log.evict_for(edit self, incoming: JobId) {
  proved require @is_writing() and @jobs.is_open(incoming) and @has_only_open_holders()
  proved require @rings.last() is some(full) and full.is_full()
  proved require @has_no_surplus(@rings.size - 1)
  claim @follows(old self) and identical(@rings, old @rings)
  claim not @jobs.has(incoming)
    or (@crowd is none and is_worth_compacting(@rings[@rings.size - 1], @jobs))

  if @crowd is not none {
    @evict_by_crowd(incoming)
    if not @jobs.has(incoming) { return }
    @crowd = none
  }

  last = @rings.size - 1
  extents = still_needed(@rings[last].extents, @jobs)
  if @rings[last].could_hold(extents) { return }

  @evict_by_full_count(extents, incoming)
  if not @jobs.has(incoming) { @crowd = Crowd.of(@rings[last], @jobs) }
}

// Evicts the jobs that the crowd names, until it can't tell whether another has to go, or the
// incoming job is gone.
fn Log.evict_by_crowd(edit self, incoming: JobId) {
  proved require @is_writing() and @jobs.is_open(incoming) and @has_only_open_holders()
  proved require @has_no_surplus(@rings.size - 1)
  claim @follows(old self) and identical(@rings, old @rings) and @has_only_open_holders()

  last = @rings.size - 1
  if edit @crowd is some(known) { known.recount(@rings[last], proof_only(@jobs)) }
  while edit @crowd is some(known)
      and known.next_victim(incoming, proof_only(@rings[last]), @jobs) is some(holder) {
    invariant @follows(old self) and @jobs.is_open(incoming) and @has_only_open_holders()

    proof @owes_no_room_if_overfull()
    @evict(holder)
    if holder.job == incoming { return }
  }
}

// Ranks every job in the last ring's needed extents, and evicts the largest until the ring could
// hold the others, or the incoming job is gone.
fn Log.evict_by_full_count(edit self, extents: [Extent], incoming: JobId) {
  proved require @is_writing() and not @jobs.is_committed(incoming)
  proved require @rings.last() is some(last)
    and last.is_full()
    and extents == needed_in(last.extents, @jobs)
  proved require every extent in extents { @jobs.is_open(extent.span.job) }
  proved require @has_no_surplus(@rings.size - 1)
  proved require @crowd is none
  claim @follows(old self) and identical(@rings, old @rings) and @crowd is none
  claim not @jobs.has(incoming) or is_worth_compacting(@rings[@rings.size - 1], @jobs)

  spec held = @rings[@rings.size - 1].extents
  victims = victim.choose(@rings[@rings.size - 1], extents, @holders(extents, incoming))
  for gone, holder in victims {
    invariant @follows(old self) and @crowd is none
    invariant every job: JobId {
      @jobs.has(job) == ((old @jobs).has(job) and not victim.is_among(job, victims[..gone]))
    }

    proof evictions_leave_the_spared(held, old @jobs, @jobs, victims[..gone])
    proof @owes_no_room_if_overfull()
    @evict(holder)
    if holder.job == incoming { return }
  }

  proof evictions_leave_the_spared(held, old @jobs, @jobs, victims)
}

// Returns the jobs that may be evicted: those in the last ring, and the one that's entering it.
fn Log.holders(self, extents: [Extent], incoming: JobId) -> List<Holder> {
  claim result.all_distinct(holder => holder.job)
  claim every extent in extents { victim.is_among(extent.span.job, result) }
  claim victim.is_among(incoming, result)
  claim every holder in result {
    @jobs.get(holder.job) is some(state)
      and holder.bytes == state.stream.size
      and (holder.job == incoming or any extent in extents { extent.span.job == holder.job })
  }

  candidates = Set.of(extents.map(extent => extent.span.job) + [incoming])
  candidates.map(job => Holder.of(job, @jobs))
}

// Aborts a job, and names it.
fn Log.evict(edit self, holder: Holder) {
  proved require @is_writing() and not @jobs.is_committed(holder.job)
  proved require @has_to_evict(holder)

  // No work is lost from a log that was sized as README.md says.
  proved require every open: List<JobId> {
    not (lists_open_jobs(open, @jobs) and @owes_room_to(open))
  }

  claim @follows(old self) and (@crowd is none) == (old @crowd is none)
  claim if (old self).has_only_open_holders() { @has_only_open_holders() }
  claim every job: JobId {
    @jobs.has(job) == ((old @jobs).has(job) and job != holder.job)
  }

  claim @evicted.get(Job { epoch: @mark.epoch, id: holder.job }) is some(named)
    and named.job.id == holder.job
    and named.name == (old @jobs).state(holder.job).name
    and named.bytes == holder.bytes

  job = Job { epoch: @mark.epoch, id: holder.job }
  @evicted[job] = Eviction { job, name: @jobs.state(job.id).name, bytes: holder.bytes }
  @discard(job.id)
}
