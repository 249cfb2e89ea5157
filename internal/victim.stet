// The order in which jobs are evicted when the last ring is full.

import ./jobs { JobId }

pub data Holder { job: JobId, bytes: Size }

// The largest comes first. Of two that hold the same, the older does, as it's likelier to be stuck.
pub fn rank(holders: [Holder]) -> List<Holder> {
  claim is_permutation(result, holders)
  claim every later, spared in result {
    every chosen in result[..later] { chosen.bytes >= spared.bytes }
  }

  holders.sorted_by(holder => (-holder.bytes, holder.job.serial))
}
