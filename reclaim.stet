// How records get into a ring, and how a ring that's full makes room for them.

part of genlog

// A ring frees this fraction of itself at a time, so that many blocks share the syncs.
const batches_per_ring = 4

// The last ring keeps this fraction of itself free to copy into, so a compaction takes at most this
// many syncs.
const reserve_fraction = 16

fn lay_out(ring_sizes: RingSizes, block_size: BlockSize) -> List<Ring> {
  var rings = List<Ring>(), first_block = anchors.count
  for generation, size in ring_sizes {
    reserve = if generation == ring_sizes.size - 1 { size.ceil_div(reserve_fraction) } else { 0 }
    rings.push(Ring(first_block, size, block_size, reserve))
    first_block += size
  }

  rings
}

// Puts a span in a ring. It stops early if the span's own job is evicted to make room.
fn Log.put(edit self, generation: Size, span: Span) {
  var rest = span
  while @jobs.has(span.job) {
    if @rings[generation].is_full() {
      // allow(may-not-terminate): each level of the recursion is one ring further on.
      @make_room(generation, span.job)
      continue
    }

    rest.start += @rings[generation].add(rest, @jobs.entry(span.job).stream)
    if rest.start == rest.end { return }
    @rings[generation].seal(@mark)
  }
}

// Frees a block for a job, or else evicts that job.
fn Log.make_room(edit self, generation: Size, incoming: JobId) {
  if generation < @rings.size - 1 { return @forward_oldest(generation) }

  var extents = @survivors(generation, @rings[generation].tail)
  if not @rings[generation].could_hold(extents) {
    for holder in @victims(@rings[generation], extents, incoming) {
      @evict(holder)
      if holder.job == incoming { return }
    }

    extents.retain(extent => @jobs.has(extent.span.job))
  }

  compact(edit @rings[generation], extents, @jobs, @mark)
}

// Returns the jobs that have to go, largest first, for the last ring to hold the others' extents.
fn Log.victims(self, last: Ring, extents: [Extent], incoming: JobId) -> List<Holder> {
  candidates = Set.of(extents.map(extent => extent.span.job) + [incoming])
  holders = candidates.map(job => Holder { job, bytes: @jobs.entry(job).stream.size })
  victim.choose(last, extents, holders)
}

fn Log.evict(edit self, holder: Holder) {
  job = Job { epoch: @mark.epoch, id: holder.job }
  @evicted[job] = Eviction { job, name: @jobs.entry(job.id).name, bytes: holder.bytes }
  @jobs.remove(job.id)
}

// Frees a ring's oldest blocks, by moving what's still needed of them to the next ring.
fn Log.forward_oldest(edit self, generation: Size) {
  claim if succeeds {
    after Device.write(_, _) returned _ { Device.sync returned :done }
  }

  end = @rings[generation].head + @rings[generation].size.ceil_div(batches_per_ring)
  var spans = @survivors(generation, end).map(extent => extent.span)
  if not spans.is_empty() {
    // Jobs that were interleaved are pulled apart here, so that each needs just one header.
    spans.sort_by(span => span.job.serial)
    for span in ring.joined(spans) { @put(generation + 1, span) }
    @rings[generation + 1].flush(@mark)
  }

  @rings[generation].release(end)
}

// The last ring has nowhere to forward to, so it copies what's needed to its own tail.
fn compact(edit last: Ring, extents: [Extent], open_jobs: Jobs, mark: Mark) {
  claim before Ring.release(_, _) {
    after Device.write(_, _) returned _ { Device.sync returned :done }
  }

  end = last.tail
  for extent in extents {
    var rest = copy extent.span
    loop {
      // The copies are made in order and packed tightly, so they never take more blocks than the
      // originals did. So this gains at least the reserve.
      if last.free_blocks() == 0 {
        last.flush(mark)
        last.release(extent.position)
      }

      rest.start += last.add(rest, open_jobs.entry(rest.job).stream)
      if rest.start == rest.end { break }
      last.seal(mark)
    }
  }

  last.flush(mark)
  last.release(end)
}

// Returns what has to be copied before a ring's blocks can be released up to a position. Committed
// jobs there are settled first, so all of it belongs to open jobs.
fn Log.survivors(edit self, generation: Size, end: Int) -> List<Extent> {
  has_committed = @rings[generation].extents_before(end)
    .any(extent => @jobs.get(extent.span.job) is some(entry) and entry.is_committed)
  if has_committed { @settle() }
  @rings[generation].extents_before(end).filter(extent => @jobs.has(extent.span.job))
}
