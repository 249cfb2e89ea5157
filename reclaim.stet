// How records get into a ring, and how a ring that's full makes room for them.

part of genlog

// A ring frees this fraction of itself at a time, so that many blocks share the syncs.
const batches_per_ring = 4

// The last ring keeps this fraction of itself free to copy into, so a compaction takes at most this
// many syncs.
const reserve_fraction = 16

fn lay_out(ring_sizes: RingSizes, block_size: BlockSize) -> List<Ring> {
  claim result.size == ring_sizes.size
    and every index, each in result { each.size == ring_sizes[index] and each.is_synced() }
  claim every each in result { each.block_size == block_size }
  claim every job: JobId { footprint(result, 0, job) == 0 }
  claim if blocks_needed(ring_sizes) returns end { lie_apart(result, end) }

  var rings = List<Ring>(), first_block = anchors.count
  for generation, size in ring_sizes {
    invariant first_block == anchors.count + ring_sizes[..generation].sum(each => Int(each))
    invariant lie_apart(rings, first_block)

    reserve = if generation == ring_sizes.size - 1 { size.ceil_div(reserve_fraction) } else { 0 }
    rings.push(Ring(first_block, size, block_size, reserve))
    first_block += size
  }

  rings
}

// Puts a job's newest bytes in the first ring. They usually fit in the block that's being filled.
fn Log.put_newest(edit self, span: Span) {
  proved require @is_writing() and @jobs.is_open(span.job) and @has_no_surplus(0)
  proved require footprint(@rings, 0, span.job) + span.end - span.start
    <= logged_by(@jobs, span.job).size
  claim if succeeds { @follows(old self) and @has_no_surplus(0) }
  claim if succeeds { (old self).has_stale_roster() or not @has_stale_roster() }
  claim if succeeds and @jobs.has(span.job) {
    every byte: Byte { not span.has(byte) or has_reached(@rings, 0, byte) }
  }

  var rest = span
  if not @rings[0].is_full() {
    rest.start += @rings[0].add(span, @jobs)
    proof one_ring_loses_nothing(old @rings, @rings, 0, @jobs)
    proof one_ring_changes_footprints(old @rings, @rings, 0, 0)
    if rest.start == rest.end { return }
  }

  as_cleanup(() => @put(0, rest))
}

// Puts a span in a ring. It stops early if the span's own job is evicted to make room.
fn Log.put(edit self, generation: Size, span: Span) {
  proved require @is_writing() and not @jobs.is_committed(span.job)
  proved require @has_no_surplus(generation)
  proved require not @jobs.has(span.job)
    or footprint(@rings, generation, span.job) + span.end - span.start
      <= logged_by(@jobs, span.job).size
  claim if succeeds {
    every job: JobId {
      footprint(@rings, generation, job)
        <= footprint(old @rings, generation, job) + span.bytes_of(job)
    }
  }

  claim if succeeds {
    @follows(old self) and @leaves_younger_rings(old self, generation)
  }

  claim if succeeds { (old self).has_stale_roster() or not @has_stale_roster() }
  claim if succeeds and @jobs.has(span.job) {
    every byte: Byte { not span.has(byte) or has_reached(@rings, generation, byte) }
  }

  var rest = span
  while @jobs.has(span.job) {
    invariant @follows(old self) and @leaves_younger_rings(old self, generation)
    invariant if @jobs.has(span.job) {
      every byte: Byte {
        if span.has(byte) and byte.at < rest.start { has_reached(@rings, generation, byte) }
      }
    }

    invariant every job: JobId {
      footprint(@rings, generation, job) + rest.bytes_of(job)
        <= footprint(old @rings, generation, job) + span.bytes_of(job)
    }

    if @rings[generation].is_full() {
      // allow(may-not-terminate): each level of the recursion is one ring further on.
      @make_room(generation, span.job)
      continue
    }

    spec before = @rings
    rest.start += @rings[generation].add(rest, @jobs)
    proof one_ring_loses_nothing(before, @rings, generation, @jobs)
    if rest.start == rest.end { return }
    spec filled = @rings
    @rings[generation].seal(@mark)
    proof one_ring_loses_nothing(filled, @rings, generation, @jobs)
  }
}

// Turns the end of a job's stream into garbage. It stays on the disk until its blocks are reused.
fn drop_ending(edit rings: List<Ring>, ending: Span, mark: Mark) {
  proved require fills_no_reserve(rings)
  claim if succeeds {
    fills_no_reserve(rings) and loses_only(ending, old rings, rings)
  }

  claim if succeeds {
    every job: JobId {
      footprint(rings, 0, job) <= footprint(old rings, 0, job) - ending.bytes_of(job)
    }
  }

  claim if succeeds and rings.size > 0 {
    rings[rings.size - 1].only_drops(ending.job, (old rings)[rings.size - 1])
  }

  var left = ending.end - ending.start, generation = 0
  while left > 0 {
    invariant fills_no_reserve(rings) and loses_only(ending, old rings, rings)

    invariant every job: JobId {
      footprint(rings, 0, job)
        == footprint(old rings, 0, job)
          - ending.bytes_of(job)
          + if job == ending.job { left } else { 0 }
    }

    spec before = rings

    // Only the first ring can be filling a block. The job's next attempt mustn't share that one.
    rings[generation].seal(mark)
    left -= rings[generation].drop_from(ending.job, ending.start, left)
    proof one_ring_changes_footprints(before, rings, generation, 0)
    generation += 1
  }
}

// Frees a block for a job, or else evicts that job. If it evicts a saved one, the caller has to ask
// again.
fn Log.make_room(edit self, generation: Size, incoming: JobId) {
  proved require @is_writing() and @jobs.is_open(incoming)
  proved require @rings.get(generation) is some(full) and full.is_full()
  proved require @has_no_surplus(generation)
  claim if succeeds { gains_nothing(old @rings, @rings, generation) }
  claim if succeeds { not @has_stale_roster() }
  claim if succeeds {
    @follows(old self) and @leaves_younger_rings(old self, generation)
  }

  if generation < @rings.size - 1 { return @forward_oldest(generation) }

  if @has_commit_in_last_ring() or @has_stale_roster() { @settle() }
  @evict_for(incoming)
  if @has_stale_roster() { return @settle() }
  if not @jobs.has(incoming) { return }

  // A crash could resume any job on the roster, so none that has ended may be on it.
  prove not @has_stale_roster()
  spec before = @rings
  compact(edit @rings[generation], @jobs, @mark)
  proof one_ring_loses_nothing(before, @rings, generation, @jobs)
}

// Frees a ring's oldest blocks, by moving what's still needed of them to the next ring.
fn Log.forward_oldest(edit self, generation: Size) {
  proved require @is_writing() and @has_no_surplus(generation) and generation < @rings.size - 1
  claim if succeeds { gains_nothing(old @rings, @rings, generation) }
  claim if succeeds { not @has_stale_roster() }
  claim if succeeds {
    after Device.write(_, _) returned _ { Device.sync returned :done }
  }

  claim if succeeds {
    @follows(old self) and @leaves_younger_rings(old self, generation)
  }

  end = @rings[generation].head + @rings[generation].size.ceil_div(batches_per_ring)
  var spans = @survivors(generation, end).map(extent => extent.span)

  // The older rings gain no more of a job than this one is about to release.
  spec start = @rings
  spec leaving = @rings[generation].extents_before(end)
  prove @has_no_surplus(generation)
  prove every job: JobId {
    ring.bytes_of(leaving, job) <= ring.bytes_of(start[generation].extents, job)
  }

  prove every job: JobId {
    footprint(start, generation + 1, job) + ring.bytes_of(leaving, job)
      <= footprint(start, generation, job)
  }

  prove every job: JobId { ring.bytes_in(spans, job) <= ring.bytes_of(leaving, job) }
  if not spans.is_empty() {
    // Jobs that were interleaved are pulled apart here, so that each needs just one header.
    spans.sort_by(span => span.job.serial)
    runs = ring.joined(spans)
    prove every byte: Byte {
      if @jobs.has(byte.job) and (old @rings[generation]).holds_before(end, byte) {
        ring.covers(runs, byte)
      }
    }

    prove every run in runs { @jobs.is_open(run.job) }
    prove every job: JobId { ring.bytes_in(runs, job) <= ring.bytes_of(leaving, job) }
    spec settled = @jobs
    for index, span in runs {
      invariant @follows(old self) and @leaves_younger_rings(old self, generation + 1)
      invariant @jobs.is_part_of(settled)
      invariant not @has_stale_roster()
      invariant every byte: Byte {
        if @jobs.has(byte.job) and ring.covers(runs[..index], byte) {
          has_reached(@rings, generation + 1, byte)
        }
      }

      invariant every job: JobId {
        footprint(@rings, generation + 1, job) + ring.bytes_in(runs[index..], job)
          <= footprint(start, generation + 1, job) + ring.bytes_of(leaving, job)
      }

      prove every job: JobId {
        ring.bytes_in(runs[index..], job)
          == span.bytes_of(job) + ring.bytes_in(runs[index + 1..], job)
      }

      prove every job: JobId {
        footprint(@rings, generation + 1, job) + span.bytes_of(job)
          <= footprint(start, generation, job)
      }

      @put(generation + 1, span)
    }

    spec filled = @rings
    @rings[generation + 1].flush(@mark)
    proof one_ring_loses_nothing(filled, @rings, generation + 1, @jobs)
    proof one_ring_changes_footprints(filled, @rings, generation + 1, generation + 1)
    prove every byte: Byte {
      if @jobs.has(byte.job) and ring.covers(runs, byte) { is_kept(@rings, generation + 1, byte) }
    }
  }

  // A crash could resume any job on the roster, so none that has ended may be on it.
  prove not @has_stale_roster()
  spec before = @rings
  @rings[generation].release(end, proof_only(@jobs), proof_only(@rings[generation + 1..]))
  proof one_ring_changes_footprints(before, @rings, generation, generation)
  proof one_ring_loses_nothing(before, @rings, generation, @jobs)
}

// The last ring has nowhere to forward to, so it copies what's needed to its own tail.
fn compact(edit last: Ring, jobs: Jobs, mark: Mark) {
  // Enough jobs have been evicted.
  proved require is_worth_compacting(last, jobs) and not last.is_filling()
  claim if succeeds { not last.is_filling() }
  claim if succeeds {
    every job: JobId {
      ring.bytes_of(last.extents, job) <= ring.bytes_of(old last.extents, job)
    }
  }

  claim before Ring.release(_, _, _, _) {
    after Device.write(_, _) returned _ { Device.sync returned :done }
  }

  claim if succeeds {
    every byte: Byte { not jobs.has(byte.job) or last.still_has(old last, byte) }
  }

  end = last.tail
  extents = copy last.extents_before(end)
  for index, extent in extents {
    invariant has_copied(last, old last, extents[..index], jobs)
    invariant every job: JobId {
      last.bytes_from(end, job) <= ring.bytes_of(extents[..index], job)
    }

    if not jobs.has(extent.span.job) { continue }
    var rest = copy extent.span
    loop {
      invariant has_copied(last, old last, extents[..index], jobs)
      invariant every byte: Byte {
        if extent.span.has(byte) and byte.at < rest.start { last.holds_from(end, byte) }
      }

      invariant every job: JobId {
        last.bytes_from(end, job) + rest.bytes_of(job) <= ring.bytes_of(extents[..index + 1], job)
      }

      // The copies are made in order and packed tightly, so they never take more blocks than the
      // originals did. So this gains at least the reserve.
      if last.free_blocks() == 0 {
        last.flush(mark)
        last.release(extent.position, proof_only(jobs), proof_only([]))
      }

      rest.start += last.add(rest, jobs)
      if rest.start == rest.end { break }
      last.seal(mark)
    }
  }

  last.flush(mark)
  last.release(end, proof_only(jobs), proof_only([]))
}

// Returns what has to be copied before a ring's blocks can be released up to a position. Committed
// jobs there are settled first, so all of it belongs to open jobs.
fn Log.survivors(edit self, generation: Size, end: Int) -> List<Extent> {
  proved require @is_writing()
  claim if succeeds { gains_nothing(old @rings, @rings, generation) }
  claim if succeeds { not @has_stale_roster() }
  claim if succeeds {
    result == @rings[generation].extents_before(end).filter(extent => @jobs.has(extent.span.job))
  }

  claim if succeeds {
    every extent in result { @jobs.is_open(extent.span.job) }
  }

  claim if succeeds {
    @follows(old self) and @leaves_younger_rings(old self, @rings.size)
  }

  claim if succeeds {
    every byte: Byte {
      if @jobs.has(byte.job) and @rings[generation].holds_before(end, byte) {
        any extent in result { extent.span.has(byte) }
      }
    }
  }

  has_committed =
    @rings[generation].extents_before(end).any(extent => @jobs.is_committed(extent.span.job))
  if has_committed or @has_stale_roster() { @settle() }
  proof one_ring_changes_footprints(old @rings, @rings, 0, generation)
  @rings[generation].extents_before(end).filter(extent => @jobs.has(extent.span.job))
}
