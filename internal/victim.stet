// Which jobs are evicted when the last ring is full.

import ./jobs { JobId, Jobs }
import ./ring { Extent, Ring }

pub data Holder { job: JobId, bytes: Size }

pub fn Holder.of(job: JobId, jobs: Jobs) -> Holder {
  Holder { job, bytes: jobs.state(job).stream.size }
}

// The holder with the lowest key is the next victim.
pub fn Holder.sort_key(self) -> (Int, Int) { (-@bytes, @job.serial) }

// The larger goes first. Of two that hold the same, the older does, as it's likelier to be stuck.
pub spec fn Holder.goes_before(self, other: Holder) -> Bool {
  @bytes > other.bytes or (@bytes == other.bytes and @job.serial <= other.job.serial)
}

pub spec fn is_among(job: JobId, holders: [Holder]) -> Bool {
  any holder in holders { holder.job == job }
}

// What's left of the extents once these jobs are gone.
pub spec fn spared(extents: [Extent], victims: [Holder]) -> [Extent] {
  extents.filter(extent => not is_among(extent.span.job, victims))
}

// Returns the jobs that have to go, largest first, for the last ring to hold the others' extents.
pub fn choose(last: Ring, extents: [Extent], holders: [Holder]) -> List<Holder> {
  proved require holders.all_distinct(holder => holder.job)
  proved require every extent in extents { is_among(extent.span.job, holders) }

  // Each victim is the largest of those that are left.
  claim every victim in result { holders.has(victim) }
  claim result.all_distinct(victim => victim.job)
  claim every gone, victim in result {
    every holder in holders {
      is_among(holder.job, result[..gone]) or victim.goes_before(holder)
    }
  }

  // Enough of them go, and no more than have to.
  claim last.has_room_for(spared(extents, result)) or spared(extents, result).is_empty()
  claim every gone in 0..result.size { not last.has_room_for(spared(extents, result[..gone])) }

  ranked = rank(holders)
  var ranks = Map<JobId, Int>()
  for place, holder in ranked {
    invariant every earlier in 0..place { ranks.get(ranked[earlier].job) == earlier }

    ranks[holder.job] = place
  }

  var low = 0, high = ranked.size
  while low < high {
    invariant 0 <= low <= high <= ranked.size
    invariant every gone in 0..low { not last.has_room_for(spared(extents, ranked[..gone])) }
    invariant high == ranked.size or last.has_room_for(spared(extents, ranked[..high]))

    count = (low + high) / 2
    rest = extents.filter(extent => ranks[extent.span.job] >= count)
    prove rest == spared(extents, ranked[..count]) by {
      filter_same(
        extents,
        extent => ranks[extent.span.job] >= count,
        extent => not is_among(extent.span.job, ranked[..count]),
      )
    }

    if last.could_hold(rest) {
      high = count
    } else {
      prove every gone in 0..=count { not last.has_room_for(spared(extents, ranked[..gone])) } by {
        more_victims_leave_more_room(last, extents, ranked[..gone], ranked[..count])
      }

      low = count + 1
    }
  }

  ranked[..low]
}

proof fn more_victims_leave_more_room(
  last: Ring,
  extents: [Extent],
  few: [Holder],
  more: [Holder],
) {
  require few.is_prefix_of(more)
  claim if last.has_room_for(spared(extents, few)) { last.has_room_for(spared(extents, more)) }

  spared_twice(extents, few, more)
  last.has_room_for_fewer(spared(extents, few), job => not is_among(job, more))
}

proof fn spared_twice(extents: [Extent], few: [Holder], more: [Holder]) {
  require every holder in few { is_among(holder.job, more) }
  claim spared(spared(extents, few), more) == spared(extents, more)

  if not extents.is_empty() { spared_twice(extents[..extents.size - 1], few, more) }
}

// Sorts holders into the order in which they'd be evicted.
pub fn rank(holders: [Holder]) -> List<Holder> {
  claim is_permutation(result, holders)
  claim every later, other in result {
    every chosen in result[..later] { chosen.goes_before(other) }
  }

  holders.sorted_by(holder => holder.sort_key())
}
