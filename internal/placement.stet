// Works out which blocks of each ring hold the resumed jobs, and in what order, so that a log can
// carry on with them where they lie.
//
// The disk doesn't say where a ring's head was. It also has spare copies, in blocks that were
// released or that a power cut caught being copied. Any choice among them will do, so long as each
// job's bytes come in order, from the last ring to the first, and the last ring has a block left to
// compact into. The old log's own index was such a choice, so there is one unless a block decayed.
//
// This file has all that an undamaged disk needs. Whatever it can't place goes to damage.stet.

part damage

import ./block { Epoch }

// The bytes start..end of the job at an index.
pub data Part { job: Size, start: Size, end: Size } where start <= end

// A block that could be chosen, by its index in its ring, with the epoch that wrote it and at most
// one part of each job.
pub data Candidate { block: Size, parts: List<Part>, epoch: Epoch = 0 }

// A block that was chosen, and the parts that it's relied on for.
pub data Holding { block: Size, parts: List<Part> }

// Each of these has a list for each ring, youngest ring first.
pub type Candidates = List<List<Candidate>>
pub type Rings = List<List<Holding>>

// Takes every copy that the rings have of jobs of these sizes. Returns the jobs that can be placed,
// and one copy of each of their bytes, in order. Its parts count just those jobs. If some can only
// be placed without others, the suspects give way.
pub fn place(
  take candidates: Candidates,
  last_ring_size: Size,
  sizes: [Size],
  suspects: [Size] = [],
) -> (List<Size>, Rings) {
  search = Search { candidates, last_ring_size, sizes }
  rings = search.place_in_order() else return search.place_despite_damage(suspects)
  (search.all_jobs(), rings)
}

// Some jobs to place, by their sizes, and the blocks to choose from.
data Search { candidates: Candidates, last_ring_size: Size, sizes: List<Size> }

fn Search.all_jobs(self) -> List<Size> { List.filled_by(@sizes.size, job => Size(job)) }

// Places every job, using only blocks that leave no gap in any.
fn Search.place_in_order(self) -> Rings? {
  @leave_a_spare(candidates => @chain_rings(candidates, (_, chain) => chain.take_in_order()))
}

// Returns a choice of blocks that leaves the last ring one to compact into.
fn Search.leave_a_spare(self, choose: fn(Candidates) -> Rings?) -> Rings? {
  rings = try choose(@candidates)
  if rings[rings.size - 1].size < @last_ring_size { return rings }

  // The old log had a block to spare, but the one that it was is only found by trying.
  for spare in 0..@last_ring_size {
    var fewer = copy @candidates
    fewer[fewer.size - 1].retain(candidate => candidate.block != spare)
    if choose(fewer) is some(roomier) { return roomier }
  }

  none
}

// Has `extend` take blocks from each ring, oldest ring first, and tells it the ring's generation.
// Returns none if that doesn't get to the end of every job.
fn Search.chain_rings(self, candidates: Candidates, extend: fn(Size, edit Chain)) -> Rings? {
  var reached = List.filled(@sizes.size, Size(0)), rings: Rings = []
  for generation, ring in reverse candidates {
    var chain = Chain(ring, reached)
    extend(generation, edit chain)
    reached = take chain.reached
    rings.push(take chain.taken)
  }

  if reached == @sizes { rings.reversed() } else { none }
}

// A part's start, and the index of its candidate.
data Wait { start: Size, index: Size }

// The blocks that have been taken from one ring, and those that are left.
type Chain {
  // A candidate has no parts once it's taken.
  candidates: List<Candidate>,
  taken: List<Holding> = [],

  // How far each job has got, in this ring and the older ones.
  reached: List<Size>,

  // Each job's parts that it has yet to reach, with the nearest last.
  waits: List<List<Wait>>,

  // How many such parts each candidate has, and the candidates that have none.
  gaps: List<Size>,
  ready: List<Size> = [],
}

fn Chain.new(take candidates: List<Candidate>, take reached: List<Size>) -> Chain {
  var waits = List.filled(reached.size, List<Wait>())
  for index, candidate in candidates {
    for part in candidate.parts { waits[part.job].push(Wait { start: part.start, index }) }
  }

  for edit queue in waits { queue.sort_by(wait => -wait.start) }

  gaps = candidates.map(candidate => Size(candidate.parts.size))
  Chain { candidates, reached, waits, gaps }
}

// Takes blocks for as long as one carries some job further, and leaves no gap in any. Taking one
// never rules out another, so this gets at least as far as any other order would.
fn Chain.take_in_order(edit self) {
  while @find_next() is some(index) { @take_block(index) }
}

fn Chain.find_next(edit self) -> Size? {
  for job, edit queue in @waits {
    while queue.last() is some(wait) and wait.start <= @reached[job] {
      @gaps[wait.index] -= 1
      if @gaps[wait.index] == 0 { @ready.push(wait.index) }
      _ = queue.pop()
    }
  }

  // The fullest goes first, so that few blocks are spent on what's also in another.
  @ready.retain(index => gain(@candidates[index], @reached) > 0)
  @ready.max_by(index => gain(@candidates[index], @reached))
}

// Relies on a block for the parts that carry on from where their jobs have got to.
fn Chain.take_block(edit self, index: Size) {
  parts = @candidates[index].parts.take()
    .filter(part => part.start <= @reached[part.job] < part.end)
    .map(part => Part { ..part, start: @reached[part.job] })
  for part in parts { @reached[part.job] = part.end }
  @taken.push(Holding { block: @candidates[index].block, parts })
}

fn gain(candidate: Candidate, reached: [Size]) -> Int {
  candidate.parts.sum(part => max(part.end - reached[part.job], 0))
}
