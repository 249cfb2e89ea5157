// How records get into a ring, and how a ring that's full makes room for them.

part of genlog

// A ring frees this fraction of itself at a time, so that many blocks share the syncs.
const batches_per_ring = 4

fn Log.put(edit self, generation: Size, span: Span) {
  var rest = span
  loop {
    if @rings[generation].free_blocks() == 0 { @make_room(generation) }
    rest.start += @rings[generation].add(rest, @jobs.entry(span.job).stream)
    if rest.start == rest.end { return }
    @rings[generation].seal(@mark)
  }
}

fn Log.make_room(edit self, generation: Size) {
  if generation < @rings.size - 1 { @forward_oldest(generation) } else { @free_oldest(generation) }
}

// Frees a ring's oldest blocks, by moving what's still needed of them to the next ring.
fn Log.forward_oldest(edit self, generation: Size) {
  end = @rings[generation].head + @rings[generation].size.ceil_div(batches_per_ring)
  var spans = @survivors(generation, end).map(extent => extent.span)
  if not spans.is_empty() {
    // Jobs that were interleaved are pulled apart here, so that each needs just one header.
    spans.sort_by(span => span.job.serial)
    for span in ring.joined(spans) { @put(generation + 1, span) }
    @rings[generation + 1].seal(@mark)
    calls.sync_device()
  }

  @rings[generation].release(end)
}

fn Log.free_oldest(edit self, generation: Size) {
  end = @rings[generation].head + @rings[generation].size.ceil_div(batches_per_ring)
  if not @survivors(generation, end).is_empty() { fail JobError.full }
  @rings[generation].release(end)
}

// Returns what has to be copied before a ring's blocks can be released up to a position. Committed
// jobs there are settled first, so all of it belongs to open jobs.
fn Log.survivors(edit self, generation: Size, end: Int) -> List<Extent> {
  has_committed = @rings[generation].extents_before(end)
    .any(extent => @jobs.get(extent.span.job) is some(entry) and entry.is_committed)
  if has_committed { @settle() }
  @rings[generation].extents_before(end).filter(extent => @jobs.has(extent.span.job))
}
