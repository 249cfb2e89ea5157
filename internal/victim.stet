// Chooses the job to abort when the last ring is full.

import ./jobs { JobId }

pub data Holder { job: JobId, bytes: Size }

// Of two jobs that hold the same, the one that began later is chosen, since it loses less time.
pub fn choose(holders: [Holder]) -> Holder {
  require not holders.is_empty()

  claim holders.has(result)
  claim every holder in holders { holder.bytes <= result.bytes }
  claim every holder in holders {
    if holder.bytes == result.bytes { holder.job.serial <= result.job.serial }
  }

  holders.max_by(holder => (holder.bytes, holder.job.serial)) else panic("there's a holder")
}
