// Works out which blocks of each ring hold the resumed jobs, and in what order, so that a log can
// carry on with them where they lie.
//
// The disk doesn't say where a ring's head was. It also has spare copies, in blocks that were
// released or that a power cut caught being copied. Any choice among them will do, so long as each
// job's bytes come in order, from the last ring to the first, and the last ring has a block left to
// compact into. The old log's own index was such a choice, so there is one unless a block decayed.

// The bytes start..end of the job at an index.
pub data Part { job: Size, start: Size, end: Size } where start <= end

// A block, by its index in its ring, with at most one part of each job.
pub data Holding { block: Size, parts: List<Part> }

// The blocks of each ring, youngest ring first.
pub type Rings = List<List<Holding>>

// Takes every copy that the rings have of jobs of these sizes. Returns the jobs that can be placed,
// and one copy of each of their bytes, in order. Its parts count just those jobs.
pub fn place(copies: Rings, last_ring_size: Size, sizes: [Size]) -> (List<Size>, Rings) {
  var kept = List.filled_by(sizes.size, job => Size(job))
  loop {
    if place_only(kept, copies, last_ring_size, sizes) is some(rings) { return (kept, rings) }

    // A job that has lost a block holds up those that share its later ones.
    damaged = kept.find_where(job => place_only([job], copies, last_ring_size, sizes) is none)
    _ = kept.remove(damaged else kept.size - 1)
  }
}

fn place_only(jobs: [Size], all_copies: Rings, last_ring_size: Size, all_sizes: [Size]) -> Rings? {
  copies = copies_of(jobs, all_copies, all_sizes.size)
  sizes = jobs.map(job => all_sizes[job])
  rings = try chain_rings(copies, sizes)
  if rings[rings.size - 1].size < last_ring_size { return rings }

  // The old log had a block to spare, but the one that it was is only found by trying.
  for spare in 0..last_ring_size {
    var fewer = copy copies
    fewer[fewer.size - 1].retain(holding => holding.block != spare)
    if chain_rings(fewer, sizes) is some(roomier) { return roomier }
  }

  none
}

// Leaves out the parts of other jobs, and numbers these ones by their place in the list.
fn copies_of(jobs: [Size], copies: Rings, job_count: Size) -> Rings {
  var numbers = List<Size?>.filled(job_count, none)
  for number, job in jobs { numbers[job] = number }
  copies.map(ring => ring.map(holding => {
    parts = holding.parts.filter_map(part => numbers[part.job].map(job => Part { ..part, job }))
    Holding { block: holding.block, parts }
  }))
}

// Returns none if that doesn't get to the end of every job.
fn chain_rings(copies: Rings, sizes: [Size]) -> Rings? {
  var reached = List.filled(sizes.size, Size(0)), rings: Rings = []
  for ring in reverse copies { rings.push(chain(ring, edit reached)) }
  if reached == sizes { rings.reversed() } else { none }
}

// A part's start, and the index of its holding.
data Wait { start: Size, index: Size }

// Takes blocks for as long as one carries some job further, and leaves no gap in any. Taking one
// never rules out another, so this gets at least as far as any other order would.
fn chain(ring: [Holding], edit reached: [Size]) -> List<Holding> {
  var waits = List.filled(reached.size, List<Wait>())
  for index, holding in ring {
    for part in holding.parts { waits[part.job].push(Wait { start: part.start, index }) }
  }

  for edit queue in waits { queue.sort_by(wait => -wait.start) }

  var gaps = ring.map(holding => holding.parts.size)
  var ready = List<Size>(), taken = List<Holding>()
  loop {
    for job, edit queue in waits {
      while queue.last() is some(wait) and wait.start <= reached[job] {
        gaps[wait.index] -= 1
        if gaps[wait.index] == 0 { ready.push(wait.index) }
        _ = queue.pop()
      }
    }

    // The fullest goes first, so that few blocks are spent on what's also in another.
    ready.retain(index => gain(ring[index], reached) > 0)
    best = ring[ready.max_by(index => gain(ring[index], reached)) else return taken]
    parts = best.parts
      .filter(part => part.end > reached[part.job])
      .map(part => Part { ..part, start: reached[part.job] })
    for part in parts { reached[part.job] = part.end }
    taken.push(Holding { block: best.block, parts })
  }
}

fn gain(holding: Holding, reached: [Size]) -> Int {
  holding.parts.sum(part => max(part.end - reached[part.job], 0))
}
