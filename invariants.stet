// The terms that the log's claims use, and the lemmas about them. None of this is built.

part of genlog

// Whether a byte is durable in this ring or an older one.
spec fn is_kept(rings: [Ring], generation: Int, byte: Byte) -> Bool {
  any older, each in rings { older >= generation and each.keeps_from(0, byte) }
}

// Whether a byte is in this ring or durable in an older one, so that a flush of this ring keeps it.
spec fn has_reached(rings: [Ring], generation: Int, byte: Byte) -> Bool {
  (0 <= generation < rings.size and rings[generation].holds_from(0, byte))
    or is_kept(rings, generation + 1, byte)
}

// Whether every byte of the jobs in the table is as safe as it was.
spec fn loses_nothing(before: [Ring], now: [Ring], table: Jobs) -> Bool {
  now.size == before.size and every generation in -1..now.size {
    every byte: Byte {
      if table.has(byte.job) and has_reached(before, generation, byte) {
        has_reached(now, generation, byte)
      }
    }
  }
}

// Whether a job in the table has logged this byte.
spec fn is_needed(table: Jobs, byte: Byte) -> Bool {
  table.get(byte.job) is some(entry) and 0 <= byte.at < entry.stream.size
}

// Whether all that a job has logged is durable.
spec fn Log.keeps_all_of(self, job: JobId) -> Bool {
  every byte: Byte {
    if byte.job == job and is_needed(@jobs, byte) { is_kept(@rings, 0, byte) }
  }
}

// What's true of committed jobs, even in the middle of a write.
spec fn Log.tracks_commits(self) -> Bool {
  (every job: JobId {
    @jobs.is_committed(job) == (@unapplied.has(job) or @unsettled.has(job))
  })
    and (@mark.durable == @committed or not @unapplied.is_empty())
    and every byte: Byte {
      if is_needed(@jobs, byte) and @jobs.is_committed(byte.job) {
        has_reached(@rings, 0, byte) and (@unapplied.has(byte.job) or is_kept(@rings, 0, byte))
      }
    }
}

// What the methods that write need, and keep true.
spec fn Log.is_writing(self) -> Bool { @is_stopped and @tracks_commits() }

// Whether this is what making room may turn an earlier log into.
spec fn Log.follows(self, before: Log) -> Bool {
  @is_writing()
    and @committed == before.committed
    and @jobs.is_part_of(before.jobs)
    and loses_nothing(before.rings, @rings, @jobs)
}

spec fn Log.leaves_younger_rings(self, before: Log, generation: Int) -> Bool {
  @rings.size == before.rings.size and every younger, each in @rings {
    if younger < generation { each.extents == before.rings[younger].extents }
  }
}

// Whether a compaction has lost nothing so far, and has put copies of these extents at the tail.
spec fn has_copied(last: Ring, before: Ring, copied: [Extent], table: Jobs) -> Bool {
  last.tail >= before.tail
    and (every extent in last.extents {
      extent.position >= before.tail or before.extents.has(extent)
    })
    and every byte: Byte {
      if table.has(byte.job) {
        last.still_has(before, byte)
          and (last.holds_from(before.tail, byte)
            or not any extent in copied { extent.span.has(byte) })
      }
    }
}

// Whether one ring has changed, and every needed byte is still in it, or else durable further on.
spec fn changes_one_ring(before: [Ring], now: [Ring], changed: Int, table: Jobs) -> Bool {
  now.size == before.size
    and 0 <= changed < now.size
    and (every other in 0..now.size { other == changed or identical(now[other], before[other]) })
    and every byte: Byte {
      if table.has(byte.job) and not is_kept(before, changed + 1, byte) {
        now[changed].still_has(before[changed], byte)
      }
    }
}

proof fn one_ring_loses_nothing(before: [Ring], now: [Ring], changed: Int, table: Jobs) {
  require changes_one_ring(before, now, changed, table)
  claim loses_nothing(before, now, table)
}
