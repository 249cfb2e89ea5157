// How a ring that's full makes room. The last one compacts itself, and the others forward.

part of genlog

// A ring frees this fraction of itself at a time, so that many blocks share the syncs.
const batches_per_ring = 4

// Frees a block for a job, or else evicts that job. If it evicts a saved one, the caller has to ask
// again.
fn Log.make_room(edit self, generation: Size, incoming: JobId) {
  proved require @is_writing() and @jobs.is_open(incoming)
  proved require @rings.get(generation) is some(full) and full.is_full()
  proved require @has_no_surplus(generation)
  claim if succeeds { gains_nothing(old @rings, @rings, generation) }
  claim if succeeds { not @has_stale_roster() }
  claim if succeeds {
    @follows(old self) and @leaves_younger_rings(old self, generation)
  }

  if generation < @rings.size - 1 { return @forward_oldest(generation) }

  if @has_commit_in_last_ring() or @has_stale_roster() { @settle() }
  @evict_for(incoming)
  if @has_stale_roster() { return @settle() }
  if not @jobs.has(incoming) { return }

  // A crash could resume any job on the roster, so none that has ended may be on it.
  prove not @has_stale_roster()
  spec before = @rings
  compact(edit @rings[generation], @jobs, @mark)
  proof one_ring_loses_nothing(before, @rings, generation, @jobs)
}

// Frees a ring's oldest blocks, by moving what's still needed of them to the next ring.
fn Log.forward_oldest(edit self, generation: Size) {
  proved require @is_writing() and @has_no_surplus(generation) and generation < @rings.size - 1
  claim if succeeds { gains_nothing(old @rings, @rings, generation) }
  claim if succeeds { not @has_stale_roster() }
  claim if succeeds {
    after Device.write(_, _) returned _ { Device.sync returned :done }
  }

  claim if succeeds {
    @follows(old self) and @leaves_younger_rings(old self, generation)
  }

  end = @rings[generation].head + @rings[generation].size.ceil_div(batches_per_ring)
  extents = @survivors(generation, end)
  proof @may_forward(generation, end)
  if not extents.is_empty() { @put_durably(generation + 1, runs_of(extents)) }

  // A crash could resume any job on the roster, so none that has ended may be on it.
  prove not @has_stale_roster()
  spec before = @rings
  @rings[generation].release(end, proof_only(@jobs), proof_only(@rings[generation + 1..]))
  proof one_ring_changes_footprints(before, @rings, generation, generation)
  proof one_ring_loses_nothing(before, @rings, generation, @jobs)
}

// Returns what has to be copied before a ring's blocks can be released up to a position. Committed
// jobs there are settled first, so all of it belongs to open jobs.
fn Log.survivors(edit self, generation: Size, end: Int) -> List<Extent> {
  proved require @is_writing()
  claim if succeeds { gains_nothing(old @rings, @rings, generation) }
  claim if succeeds { not @has_stale_roster() }
  claim if succeeds {
    result == needed_in(@rings[generation].extents_before(end), @jobs)
  }

  claim if succeeds {
    every extent in result { @jobs.is_open(extent.span.job) }
  }

  claim if succeeds {
    @follows(old self) and @leaves_younger_rings(old self, @rings.size)
  }

  claim if succeeds {
    every byte: Byte {
      if @jobs.has(byte.job) and @rings[generation].holds_before(end, byte) {
        any extent in result { extent.span.has(byte) }
      }
    }
  }

  has_committed =
    @rings[generation].extents_before(end).any(extent => @jobs.is_committed(extent.span.job))
  if has_committed or @has_stale_roster() { @settle() }
  proof one_ring_changes_footprints(old @rings, @rings, 0, generation)
  still_needed(@rings[generation].extents_before(end), @jobs)
}

// Pulls apart jobs that were interleaved, so that each needs just one header.
fn runs_of(extents: [Extent]) -> List<Span> {
  claim every byte: Byte {
    ring.covers(result, byte) == any extent in extents { extent.span.has(byte) }
  }

  claim every job: JobId { ring.bytes_in(result, job) == ring.bytes_of(extents, job) }
  claim every run in result {
    any extent in extents { extent.span.job == run.job }
  }

  var spans = extents.map(extent => extent.span)
  spans.sort_by(span => span.job.serial)
  ring.joined(spans)
}

// Puts spans in a ring and syncs it. It leaves out the jobs that are evicted to make room.
fn Log.put_durably(edit self, generation: Size, spans: [Span]) {
  proved require @is_writing() and not @has_stale_roster() and @has_no_surplus(generation)
  proved require every span in spans { @jobs.is_open(span.job) }
  proved require every job: JobId {
    not @jobs.has(job)
      or footprint(@rings, generation, job) + ring.bytes_in(spans, job)
        <= logged_by(@jobs, job).size
  }

  claim if succeeds {
    @follows(old self) and @leaves_younger_rings(old self, generation) and not @has_stale_roster()
  }

  claim if succeeds {
    after Device.write(_, _) returned _ { Device.sync returned :done }
  }

  // The rings gain these bytes and no more.
  claim if succeeds {
    every byte: Byte {
      if @jobs.has(byte.job) and ring.covers(spans, byte) { is_kept(@rings, generation, byte) }
    }
  }

  claim if succeeds { gains_at_most(spans, old @rings, @rings, generation) }

  for index, span in spans {
    invariant @follows(old self) and @leaves_younger_rings(old self, generation)
    invariant not @has_stale_roster()
    invariant gains_at_most(spans[..index], old @rings, @rings, generation)
    invariant every byte: Byte {
      if @jobs.has(byte.job) and ring.covers(spans[..index], byte) {
        has_reached(@rings, generation, byte)
      }
    }

    proof ring.bytes_up_to(spans, index)
    @put(generation, span)
  }

  spec filled = @rings
  @rings[generation].flush(@mark)
  proof one_ring_loses_nothing(filled, @rings, generation, @jobs)
  proof one_ring_changes_footprints(filled, @rings, generation, generation)
}

// The last ring has nowhere to forward to, so it copies what's needed to its own tail.
fn compact(edit last: Ring, jobs: Jobs, mark: Mark) {
  // Enough jobs have been evicted.
  proved require is_worth_compacting(last, jobs) and not last.is_filling()
  claim if succeeds { not last.is_filling() }
  claim if succeeds {
    every job: JobId {
      ring.bytes_of(last.extents, job) <= ring.bytes_of(old last.extents, job)
    }
  }

  claim before Ring.release(_, _, _, _) {
    after Device.write(_, _) returned _ { Device.sync returned :done }
  }

  claim if succeeds {
    every byte: Byte { not jobs.has(byte.job) or last.still_has(old last, byte) }
  }

  end = last.tail
  extents = copy last.extents_before(end)
  for index, extent in extents {
    invariant has_copied(last, old last, extents[..index], jobs)
    invariant every job: JobId {
      last.bytes_from(end, job) <= ring.bytes_of(extents[..index], job)
    }

    if not jobs.has(extent.span.job) { continue }
    var rest = copy extent.span
    loop {
      invariant has_copied(last, old last, extents[..index], jobs)
      invariant every byte: Byte {
        if extent.span.has(byte) and byte.at < rest.start { last.holds_from(end, byte) }
      }

      invariant every job: JobId {
        last.bytes_from(end, job) + rest.bytes_of(job) <= ring.bytes_of(extents[..index + 1], job)
      }

      // The copies are made in order and packed tightly, so they never take more blocks than the
      // originals did. So this gains at least the reserve.
      if last.free_blocks() == 0 {
        last.flush(mark)
        last.release(extent.position, proof_only(jobs), proof_only([]))
      }

      rest.start += last.add(rest, jobs)
      if rest.start == rest.end { break }
      last.seal(mark)
    }
  }

  last.flush(mark)
  last.release(end, proof_only(jobs), proof_only([]))
}
