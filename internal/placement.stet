// Works out which blocks of each ring hold the resumed jobs, and in what order, so that a log can
// carry on with them where they lie.
//
// The disk doesn't say where a ring's head was. It also has spare copies, in blocks that were
// released or that a power cut caught being copied. Any choice among them will do, so long as each
// job's bytes come in order, from the last ring to the first, and the last ring has a block left to
// compact into. The old log's own index was such a choice, so there is one unless a block decayed.
//
// A job that has lost a block may still be whole, thanks to spare copies in a younger ring. Its
// parts beyond the gap are then skipped, so that they don't hold up the jobs that share their
// blocks.

import ./block { Epoch }

// The bytes start..end of the job at an index.
pub data Part { job: Size, start: Size, end: Size } where start <= end

// A block that could be chosen, by its index in its ring, with the epoch that wrote it and at most
// one part of each job.
pub data Candidate { block: Size, parts: List<Part>, epoch: Epoch = 0 }

// A block that was chosen, and the parts that it's relied on for.
pub data Holding { block: Size, parts: List<Part> }

// Each of these has a list for each ring, youngest ring first.
pub type Candidates = List<List<Candidate>>
pub type Rings = List<List<Holding>>

// Takes every copy that the rings have of jobs of these sizes. Returns the jobs that can be placed,
// and one copy of each of their bytes, in order. Its parts count just those jobs. If some can only
// be placed without others, the suspects give way.
pub fn place(
  copies: Candidates,
  last_ring_size: Size,
  sizes: [Size],
  suspects: [Size] = [],
) -> (List<Size>, Rings) {
  var jobs = List.filled_by(sizes.size, job => Size(job))
  if place_only(jobs, copies, last_ring_size, sizes) is some(rings) { return (jobs, rings) }

  // A damaged job may not be in order even by itself.
  jobs.retain(job => shortfall(copies, job, sizes[job]) == 0)
  if place_only(jobs, copies, last_ring_size, sizes) is some(rings) { return (jobs, rings) }

  // Or it needs the last ring's only free block, or some blocks in another order than the rest do.
  var kept = List<Size>(), placed: Rings = []
  for job in jobs.sorted_by(each => suspects.has(each)) {
    more = (kept + [job]).sorted()
    placed = place_only(more, copies, last_ring_size, sizes) else continue
    kept = more
  }

  (kept, placed)
}

// How many of a job's first bytes have to be in older rings, for these to hold the rest in order.
fn shortfall(rings: [List<Candidate>], job: Size, size: Size) -> Size {
  var missing = size
  for ring in rings { missing = start_of_run(ring, job, missing) }
  missing
}

// Returns the offset from which a ring has all of a job up to an end, not counting one block.
fn start_of_run(ring: [Candidate], job: Size, end: Size, without: Size? = none) -> Size {
  parts = ring.filter_map(candidate => {
    candidate.parts.first_where(part => part.job == job and candidate.block != without)
  })

  var start = end
  for part in parts.sorted_by(each => -each.end) {
    if part.start < start <= part.end { start = part.start }
  }

  start
}

// For each ring, how far it has to carry each job, even if that means skipping other jobs' parts.
type Goals = List<List<Size>>

fn place_only(
  jobs: [Size],
  all_copies: Candidates,
  last_ring_size: Size,
  all_sizes: [Size],
) -> Rings? {
  copies = copies_of(jobs, all_copies, all_sizes.size)
  sizes = jobs.map(job => all_sizes[job])

  // A part that's skipped stays on the disk, where every later opening has to skip it too. So
  // that's a last resort, which a disk that was never damaged doesn't need.
  no_goals = List.filled(copies.size, List.filled(jobs.size, Size(0)))
  if chain_with_spare(copies, last_ring_size, sizes, no_goals) is some(rings) { return rings }

  goals = List.filled_by(copies.size, generation => {
    List.filled_by(jobs.size, job => shortfall(copies[..generation], job, sizes[job]))
  })

  chain_with_spare(copies, last_ring_size, sizes, goals)
}

fn chain_with_spare(
  copies: Candidates,
  last_ring_size: Size,
  sizes: [Size],
  goals: Goals,
) -> Rings? {
  rings = try chain_rings(copies, sizes, goals)
  if rings[rings.size - 1].size < last_ring_size { return rings }

  // The old log had a block to spare, but the one that it was is only found by trying.
  for spare in 0..last_ring_size {
    var fewer = copy copies
    fewer[fewer.size - 1].retain(candidate => candidate.block != spare)
    if chain_rings(fewer, sizes, goals) is some(roomier) { return roomier }
  }

  none
}

// Leaves out the parts of other jobs, and numbers these ones by their place in the list.
fn copies_of(jobs: [Size], copies: Candidates, job_count: Size) -> Candidates {
  var numbers = List<Size?>.filled(job_count, none)
  for number, job in jobs { numbers[job] = number }
  copies.map(ring => ring.map(candidate => {
    parts = candidate.parts.filter_map(part => numbers[part.job].map(job => Part { ..part, job }))
    Candidate { block: candidate.block, parts, epoch: candidate.epoch }
  }))
}

// Returns none if that doesn't get to the end of every job.
fn chain_rings(copies: Candidates, sizes: [Size], goals: Goals) -> Rings? {
  var reached = List.filled(sizes.size, Size(0)), rings: Rings = []
  for generation, ring in reverse copies {
    rings.push(chain(ring, goals[generation], edit reached))
  }

  if reached == sizes { rings.reversed() } else { none }
}

// A part's start, and the index of its candidate.
data Wait { start: Size, index: Size }

// Takes blocks for as long as one carries some job further, and leaves no gap in any. Taking one
// never rules out another, so this gets at least as far as any other order would. If that's short
// of a goal, it takes a block that does leave a gap, and goes on.
fn chain(take ring: List<Candidate>, goals: [Size], edit reached: [Size]) -> List<Holding> {
  var waits = List.filled(reached.size, List<Wait>())
  for index, candidate in ring {
    for part in candidate.parts { waits[part.job].push(Wait { start: part.start, index }) }
  }

  for edit queue in waits { queue.sort_by(wait => -wait.start) }

  var gaps = ring.map(candidate => candidate.parts.size)
  var ready = List<Size>(), taken = List<Holding>()
  loop {
    for job, edit queue in waits {
      while queue.last() is some(wait) and wait.start <= reached[job] {
        gaps[wait.index] -= 1
        if gaps[wait.index] == 0 { ready.push(wait.index) }
        _ = queue.pop()
      }
    }

    // The fullest goes first, so that few blocks are spent on what's also in another.
    ready.retain(index => gain(ring[index], reached) > 0)
    next = ready.max_by(index => gain(ring[index], reached)) else find_held_up(ring, goals, reached)
    edit best = ring[next else return taken]
    parts = best.parts.take()
      .filter(part => part.start <= reached[part.job] < part.end)
      .map(part => Part { ..part, start: reached[part.job] })
    for part in parts { reached[part.job] = part.end }
    taken.push(Holding { block: best.block, parts })
  }
}

fn gain(candidate: Candidate, reached: [Size]) -> Int {
  candidate.parts.sum(part => max(part.end - reached[part.job], 0))
}

// Finds a block that carries some job toward its goal, and whose parts beyond a gap aren't needed.
// The oldest goes first, since a part that was skipped before is older than the copy that replaced
// it.
fn find_held_up(ring: [Candidate], goals: [Size], reached: [Size]) -> Size? {
  wanted = List.filled_by(ring.size, index => Size(index)).filter(index => {
    ring[index].parts.any(part => part.start <= reached[part.job] < min(part.end, goals[part.job]))
  })

  wanted.sorted_by(index => ring[index].epoch).first_where(index => {
    ring[index].parts.all(part => {
      (job, goal) = (part.job, goals[part.job])
      not reached[job] < part.start < goal
        or start_of_run(ring, job, goal, without: ring[index].block) <= reached[job]
    })
  })
}
