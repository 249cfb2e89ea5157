// What the log remembers of a last ring that's still overfull.
//
// Evictions stop once the job that needed room is itself evicted, so the next job finds the same
// ring, with perhaps tens of thousands of jobs in it. This names the next victim without going
// through them all again.

part proofs/crowd

import ./jobs { JobId, Jobs }
import ./ring { Extent, Ring, Room, needed_in, still_needed }
import ./victim { Holder }

pub type Crowd {
  // The ring's jobs that haven't changed since, and the most blocks that each would free by
  // leaving.
  idle: Map<JobId, Int>,

  // The others, except for some that have ended.
  changed: List<JobId> = [],

  // The jobs as they were, with the next victim last.
  ranked: List<Holder>,

  // The idle jobs alone take at least this many more blocks than the ring could hold.
  excess: Int,
}
  claim every job, _ in @idle { victim.is_among(job, @ranked) }
  claim every later, holder in @ranked {
    every earlier in 0..later { holder.goes_before(@ranked[earlier]) }
  }

// Returns none if the ring could hold its jobs, all of which have to be open.
pub fn Crowd.of(last: Ring, jobs: Jobs) -> Crowd? {
  require last.extents.all(extent => jobs.has_begun(extent.span.job))
  proved require last.is_full()
  proved require every extent in last.extents { not jobs.is_committed(extent.span.job) }
  claim if result is some(crowd) { crowd.describes(last, jobs) }

  extents = still_needed(last.extents, jobs)
  excess = last.excess_of(extents)
  if excess <= 0 { return none }

  idle = shares_of(extents, last)
  proof leaving_out_ended_jobs(idle, last.extents, jobs)
  holders = idle.map((job, _) => Holder.of(job, jobs))
  prove every holder in holders { is_current(holder, jobs) }
  Crowd { idle, ranked: victim.rank(holders).reversed(), excess }
}

fn shares_of(extents: [Extent], last: Ring) -> Map<JobId, Int> {
  claim are_shares(result, extents, last.room())

  var shares = Map<JobId, Int>()
  for index, extent in extents {
    invariant are_shares(shares, extents[..index], last.room())

    shares.get_or_insert(extent.span.job, 0) += last.most_freed_by(extent)
  }

  shares
}

// This has to be called before a job logs anything, goes back, commits or ends.
pub fn Crowd.expect_change(edit self, job: JobId) {
  claim not @counts_on(job) and @follows(old self)

  share = @idle.swap_remove(job) else return
  @excess -= share
  @changed.push(job)
  prove every last: Ring {
    not overfill(old @idle, old @excess, last.extents, last.room())
      or overfill(@idle, @excess, last.extents, last.room())
  } by {
    others_still_overfill(old @idle, @idle, job, old @excess, last.extents, last.room())
  }
}

pub fn Crowd.has_committed(self, jobs: Jobs) -> Bool { @changed.any(job => jobs.is_committed(job)) }

// Returns the job that has to go before the incoming one could have room, or none if it can't tell.
pub fn Crowd.next_victim(edit self, incoming: JobId, last: ProofOnly<Ring>, jobs: Jobs) -> Holder? {
  proved require @describes(last, jobs) and not @has_committed(jobs) and jobs.is_open(incoming)
  claim @describes(last, jobs) and not @has_committed(jobs)
  claim if result is some(holder) {
    not last.has_room_for(needed_in(last.extents, jobs))
      and is_current(holder, jobs)
      and every extent in last.extents { goes_before_job(holder, extent.span.job, jobs) }
  }

  if @excess <= 0 { return none }

  proof leaving_out_others(@idle, last.extents, job => jobs.has(job))
  proof last.has_no_room_if_short(@excess, of_jobs(@idle, last.extents))
  proof last.has_room_for_fewer(needed_in(last.extents, jobs), job => @idle.has(job))
  while @ranked.last() is some(holder) and not @idle.has(holder.job) { _ = @ranked.pop() }
  @changed.retain(job => jobs.has(job))

  var first = Holder.of(incoming, jobs)
  if @ranked.last() is some(holder) and holder.sort_key() < first.sort_key() { first = holder }
  for index, job in @changed {
    invariant is_current(first, jobs)
    invariant every each: JobId {
      not (@idle.has(each) or @changed[..index].has(each)) or goes_before_job(first, each, jobs)
    }

    holder = Holder.of(job, jobs)
    if holder.sort_key() < first.sort_key() { first = holder }
  }

  first
}

// Each job that changes counts as a block or more, so there's usually more excess than is known.
// This finds it, once the rest has run out.
pub fn Crowd.recount(edit self, last: Ring, jobs: ProofOnly<Jobs>) {
  proved require @describes(last, jobs)
  claim @describes(last, jobs) and @has_committed(jobs) == (old self).has_committed(jobs)

  if @excess <= 0 {
    @excess = last.excess_of(last.extents.filter(extent => @idle.has(extent.span.job)))
  }
}
