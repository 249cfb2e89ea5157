// What the log remembers of a last ring that's still overfull.
//
// Evictions stop once the job that needed room is itself evicted, so the next job finds the same
// ring, with perhaps tens of thousands of jobs in it. This names the next victim without going
// through them all again.

import ./jobs { JobId, Jobs }
import ./ring { Extent, Ring }
import ./victim { Holder }

pub type Crowd {
  // The ring's jobs that haven't changed since, and the most blocks that each would free by
  // leaving.
  idle: Map<JobId, Int>,

  // The others, except for some that have ended.
  changed: List<JobId> = [],

  // The jobs as they were, with the next victim last.
  ranked: List<Holder>,

  // The idle jobs alone take at least this many more blocks than the ring could hold.
  excess: Int,
}

// Returns none if the ring could hold its jobs, all of which have to be open.
pub fn Crowd.of(last: Ring, table: Jobs) -> Crowd? {
  extents = last.extents.filter(extent => table.has(extent.span.job))
  excess = last.excess_of(extents)
  if excess <= 0 { return none }

  var idle = Map<JobId, Int>()
  for extent in extents {
    idle.get_or_insert(extent.span.job, 0) += last.most_freed_by(extent)
  }

  holders = idle.map((job, _) => Holder.of(job, table))
  Crowd { idle, ranked: victim.rank(holders).reversed(), excess }
}

// This has to be called before a job logs anything, goes back, commits or ends.
pub fn Crowd.expect_change(edit self, job: JobId) {
  @excess -= @idle.swap_remove(job) else return
  @changed.push(job)
}

pub fn Crowd.has_committed(self, table: Jobs) -> Bool {
  @changed.any(job => table.is_committed(job))
}

// Returns the job that has to go before the incoming one could have room, or none if it can't tell.
pub fn Crowd.next_victim(edit self, incoming: JobId, table: Jobs) -> Holder? {
  if @excess <= 0 { return none }

  while @ranked.last() is some(holder) and not @idle.has(holder.job) { _ = @ranked.pop() }
  @changed.retain(job => table.has(job))

  var first = Holder.of(incoming, table)
  if @ranked.last() is some(holder) and holder.goes_before(first) { first = holder }
  for job in @changed {
    holder = Holder.of(job, table)
    if holder.goes_before(first) { first = holder }
  }

  first
}

// Each job that changes counts as a block or more, so there's usually more excess than is known.
// This finds it, once the rest has run out.
pub fn Crowd.recount(edit self, last: Ring) {
  if @excess <= 0 {
    @excess = last.excess_of(last.extents.filter(extent => @idle.has(extent.span.job)))
  }
}
