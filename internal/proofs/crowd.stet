// The terms that a crowd's claims use, and the lemmas about them.

part of crowd

// Whether what the crowd remembers is true of this ring and these jobs.
pub spec fn Crowd.describes(self, last: Ring, jobs: Jobs) -> Bool {
  last.is_full()
    and overfill(@idle, @excess, last.extents, last.room())
    and @knows_jobs(last.extents, jobs)
}

spec fn Crowd.knows_jobs(self, extents: [Extent], jobs: Jobs) -> Bool {
  opaque

  are_as_ranked(@idle, @ranked, jobs) and are_all_jobs(@idle, @changed, extents, jobs)
}

// Whether it's true of all that it was before, and adds no committed job to those that may be
// evicted.
pub spec fn Crowd.follows(self, before: Crowd) -> Bool {
  every last: Ring {
    every jobs: Jobs {
      if before.describes(last, jobs) {
        @describes(last, jobs) and (before.has_committed(jobs) or not @has_committed(jobs))
      }
    }
  }
}

// Whether it relies on this job's staying as it is.
pub spec fn Crowd.counts_on(self, job: JobId) -> Bool { @idle.has(job) }

spec fn of_jobs(idle: Map<JobId, Int>, extents: [Extent]) -> [Extent] {
  extents.filter(extent => idle.has(extent.span.job))
}

spec fn overfill(idle: Map<JobId, Int>, excess: Int, extents: [Extent], room: Room) -> Bool {
  opaque

  room.is_short_by(excess, of_jobs(idle, extents))
    and every job, share in idle { share >= room.share_of(job, of_jobs(idle, extents)) }
}

spec fn are_shares(shares: Map<JobId, Int>, extents: [Extent], room: Room) -> Bool {
  every job: JobId {
    (shares.get(job) else 0) == room.share_of(job, extents)
      and shares.has(job) == any extent in extents { extent.span.job == job }
  }
}

spec fn are_as_ranked(idle: Map<JobId, Int>, ranked: [Holder], jobs: Jobs) -> Bool {
  every holder in ranked { not idle.has(holder.job) or is_current(holder, jobs) }
}

// Whether any other job in these extents has ended.
spec fn are_all_jobs(
  idle: Map<JobId, Int>,
  changed: [JobId],
  extents: [Extent],
  jobs: Jobs,
) -> Bool {
  every extent in extents {
    job = extent.span.job
    jobs.has_begun(job) and (idle.has(job) or changed.has(job) or not jobs.has(job))
  }
}

// Whether the holder is an open job, with its size as it is now.
spec fn is_current(holder: Holder, jobs: Jobs) -> Bool {
  jobs.get(holder.job) is some(state)
    and not state.is_committed
    and state.stream.size == holder.bytes
}

// Whether the job has left the table, or else is open and would be evicted after the holder.
spec fn goes_before_job(holder: Holder, job: JobId, jobs: Jobs) -> Bool {
  if jobs.get(job) is some(rival) {
    not rival.is_committed and holder.goes_before(Holder { job, bytes: rival.stream.size })
  } else {
    true
  }
}

proof fn leaving_out_others(idle: Map<JobId, Int>, extents: [Extent], is_kept: fn(JobId) -> Bool) {
  require every job: JobId { not idle.has(job) or is_kept(job) }
  claim of_jobs(idle, extents.filter(extent => is_kept(extent.span.job))) == of_jobs(idle, extents)

  if not extents.is_empty() {
    leaving_out_others(idle, extents[..extents.size - 1], is_kept)
  }
}

proof fn leaving_out_ended_jobs(idle: Map<JobId, Int>, extents: [Extent], jobs: Jobs) {
  require every extent in extents { idle.has(extent.span.job) == jobs.has(extent.span.job) }
  claim of_jobs(idle, extents) == needed_in(extents, jobs)

  if not extents.is_empty() {
    leaving_out_ended_jobs(idle, extents[..extents.size - 1], jobs)
  }
}

proof fn one_job_fewer(
  before: Map<JobId, Int>,
  now: Map<JobId, Int>,
  job: JobId,
  extents: [Extent],
  room: Room,
) {
  require every each: JobId { now.has(each) == (before.has(each) and each != job) }
  claim of_jobs(now, extents) == ring.without(job, of_jobs(before, extents))
  claim every each: JobId {
    room.share_of(each, of_jobs(now, extents)) <= room.share_of(each, of_jobs(before, extents))
  }

  if not extents.is_empty() {
    one_job_fewer(before, now, job, extents[..extents.size - 1], room)
  }
}

proof fn others_still_overfill(
  before: Map<JobId, Int>,
  now: Map<JobId, Int>,
  job: JobId,
  excess: Int,
  extents: [Extent],
  room: Room,
) {
  require before.has(job)
  require every each: JobId {
    now.get(each) == if each == job { none } else { before.get(each) }
  }

  claim if overfill(before, excess, extents, room) {
    overfill(now, excess - before[job], extents, room)
  }

  unfold overfill(before, excess, extents, room)
  if overfill(before, excess, extents, room) {
    one_job_fewer(before, now, job, extents, room)
    room.stays_short(excess, of_jobs(before, extents), job, before[job])
  }
}

// A job that the crowd doesn't count on may drop its bytes from the ring.
pub proof fn Crowd.allows_drop(self, job: JobId, before: Ring, now: Ring, jobs: Jobs) {
  require @describes(before, jobs) and not @counts_on(job) and now.only_drops(job, before)
  claim @describes(now, jobs)

  leaving_out_others(@idle, before.extents, each => each != job)
  leaving_out_others(@idle, now.extents, each => each != job)
}
