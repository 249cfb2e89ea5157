// How to place jobs when a block has decayed. A disk that was never damaged needs none of this.
//
// A job that has lost a block may still be whole, thanks to spare copies in a younger ring. Its
// parts beyond the gap are then skipped, so that they don't hold up the jobs that share their
// blocks. If that isn't enough, some jobs are given up.

part of placement

// Takes over once `place_in_order` has failed. Each step gives up more than the one before.
fn Search.place_despite_damage(self, suspects: [Size]) -> (List<Size>, Rings) {
  if @place_with_skips() is some(rings) { return (@all_jobs(), rings) }

  // A damaged job may not be in order even by itself.
  jobs = @all_jobs().filter(job => shortfall(@candidates, job, @sizes[job]) == 0)
  if @place_only(jobs) is some(rings) { return (jobs, rings) }

  // Or it needs the last ring's only free block, or some blocks in another order than the rest do.
  var kept = List<Size>(), placed: Rings = []
  for job in jobs.sorted_by(each => suspects.has(each)) {
    more = (kept + [job]).sorted()
    placed = @place_only(more) else continue
    kept = more
  }

  (kept, placed)
}

// A part that's skipped stays on the disk, where every later opening has to skip it too. So that's
// only done if the jobs can't be placed in order.
fn Search.place_only(self, jobs: [Size]) -> Rings? {
  search = @narrowed_to(jobs)
  search.place_in_order() else search.place_with_skips()
}

// Leaves out the parts of other jobs, and gives these ones their indexes in the list.
fn Search.narrowed_to(self, jobs: [Size]) -> Search {
  var indexes = List<Size?>.filled(@sizes.size, none)
  for index, job in jobs { indexes[job] = index }
  candidates = @candidates.map(ring => ring.map(candidate => {
    parts = candidate.parts.filter_map(part => indexes[part.job].map(job => Part { ..part, job }))
    Candidate { block: candidate.block, parts, epoch: candidate.epoch }
  }))

  Search { candidates, last_ring_size: @last_ring_size, sizes: jobs.map(job => @sizes[job]) }
}

// Gives each ring a goal for each job, which is where the younger rings can take over. If it falls
// short of one, it takes a block that leaves a gap in some other job, and goes on.
fn Search.place_with_skips(self) -> Rings? {
  goals = List.filled_by(@candidates.size, generation => {
    List.filled_by(@sizes.size, job => shortfall(@candidates[..generation], job, @sizes[job]))
  })

  @leave_a_spare(candidates => @chain_rings(candidates, (generation, chain) => {
    loop {
      chain.take_in_order()
      chain.take_block(find_held_up(chain.candidates, goals[generation], chain.reached) else break)
    }
  }))
}

// Finds a block that carries some job toward its goal, and whose parts beyond a gap aren't needed.
// The oldest goes first, since a part that was skipped before is older than the copy that replaced
// it.
fn find_held_up(ring: [Candidate], goals: [Size], reached: [Size]) -> Size? {
  wanted = List.filled_by(ring.size, index => Size(index)).filter(index => {
    ring[index].parts.any(part => part.start <= reached[part.job] < min(part.end, goals[part.job]))
  })

  wanted.sorted_by(index => ring[index].epoch).first_where(index => {
    ring[index].parts.all(part => {
      (job, goal) = (part.job, goals[part.job])
      not reached[job] < part.start < goal
        or start_of_run(ring, job, goal, without: ring[index].block) <= reached[job]
    })
  })
}

// How many of a job's first bytes have to be in older rings, for these to hold the rest in order.
fn shortfall(rings: [List<Candidate>], job: Size, size: Size) -> Size {
  var missing = size
  for ring in rings { missing = start_of_run(ring, job, missing) }
  missing
}

// Returns the offset from which a ring has all of a job up to an end, not counting one block.
fn start_of_run(ring: [Candidate], job: Size, end: Size, without: Size? = none) -> Size {
  parts = ring.filter_map(candidate => {
    candidate.parts.first_where(part => part.job == job and candidate.block != without)
  })

  var start = end
  for part in parts.sorted_by(each => -each.end) {
    if part.start < start <= part.end { start = part.start }
  }

  start
}
