import random

// Each block is a list of (job, start, end).
fn ring_of(blocks: [List<(Size, Size, Size)>]) -> List<Candidate> {
  List.filled_by(blocks.size, block => {
    Candidate { block, parts: blocks[block].map(((job, start, end)) => Part { job, start, end }) }
  })
}

fn blocks_in(rings: Rings) -> List<List<Size>> {
  rings.map(ring => ring.map(holding => holding.block))
}

test "a ring that has wrapped is put in order, and what it had forwarded is left out" {
  first = ring_of([[(0, 30, 40)], [(0, 0, 10)], [(0, 10, 20)], [(0, 20, 30)]])
  (kept, rings) = place([first, ring_of([[], [(0, 0, 15)]])], 3, [40])
  expect kept == [0] and blocks_in(rings) == [[2, 3, 0], [1]]
  expect rings[0][0].parts == [Part { job: 0, start: 15, end: 20 }]
}

test "a copy beyond a torn one is passed over" {
  first = ring_of([[(0, 0, 10)], [(0, 10, 20)], [(0, 20, 30)]])
  last = ring_of([[(0, 0, 10)], [], [(0, 20, 30)]])
  expect blocks_in(place([first, last], 4, [30]).1) == [[1, 2], [0]]
}

test "the last ring is left a block, even if each of them would help" {
  last = ring_of([[(0, 0, 10)], [(0, 10, 20)], [(0, 20, 30)]])
  first = ring_of([[(0, 20, 30)]])
  expect blocks_in(place([first, last], 3, [30]).1) == [[0], [0, 1]]
}

test "a job that has lost a block doesn't take the others with it" {
  last = ring_of([[(0, 0, 5), (1, 0, 5)], [], [(0, 10, 15), (1, 5, 10)]])
  stale = if each(true, false) { ring_of([[(0, 5, 10)]]) } else { [] }
  (kept, rings) = place([stale, last], 4, [15, 10])
  expect kept == [1] and blocks_in(rings) == [[], [0, 2]]
  expect rings[1][1].parts == [Part { job: 0, start: 5, end: 10 }]
}

test "a job that a younger ring makes whole doesn't hold up the others" {
  last = ring_of([[(0, 0, 5), (1, 0, 5)], [], [(0, 10, 15), (1, 5, 10)]])
  (kept, rings) = place([ring_of([[(0, 5, 15)]]), last], 4, [15, 10])
  expect kept == [0, 1] and blocks_in(rings) == [[0], [0, 2]]
  expect rings[1][1].parts == [Part { job: 1, start: 5, end: 10 }]
}

test "a part that was skipped is skipped again, once its job has been forwarded past it" {
  var last = ring_of([[(1, 5, 9), (2, 0, 9)], [(1, 0, 5), (0, 5, 9)], [(1, 5, 9), (0, 0, 5)]])
  for index, epoch in [2, 2, 1] { last[index].epoch = epoch }
  (kept, rings) = place([last], 4, [9, 9, 9])
  expect kept == [0, 1, 2] and blocks_in(rings) == [[2, 1, 0]]
}

test "a part isn't skipped if it's its job's only copy" {
  last = ring_of([[(1, 0, 9), (0, 5, 9)], [(1, 5, 9), (0, 0, 5)]])
  expect blocks_in(place([last], 3, [9, 9]).1) == [[1, 0]]
}

test "a suspect gives way, if the jobs would need every block of the last ring" {
  last = ring_of([[(0, 0, 5)], [(1, 0, 5)], [(2, 0, 5)]])
  suspect = Size(each(0..3))
  kept = place([[], last], 3, [5, 5, 5], [suspect]).0
  expect kept.size == 2 and not kept.has(suspect)
}

test "an index is found again, whatever spare copies are among its blocks" (seed: Int) {
  var rng = random.new(seed)
  ring_sizes = List.filled_by(1 + rng.below(3), _ => 3 + rng.below(5))
  var sizes = List.filled(1 + rng.below(4), Size(0))
  var blocks = List.filled(ring_sizes.size, List<List<(Size, Size, Size)>>())
  for generation, size in reverse ring_sizes {
    for _ in 0..size - 1 - rng.below(2) {
      var parts = List<(Size, Size, Size)>()
      for job, edit end in sizes {
        start = copy end
        end += rng.below(4)
        if end > start { parts.push((job, start, end)) }
      }

      blocks[generation].push(parts)
    }
  }

  for generation, edit ring in blocks {
    while ring.size < ring_sizes[generation] {
      job = rng.below(sizes.size)
      start = rng.below(sizes[job] + 1)
      ring.push([(job, start, min(start + rng.below(6), sizes[job]))])
    }

    rng.shuffle(edit ring)
  }

  copies = blocks.map(ring => ring_of(ring))
  (kept, rings) = place(copies, ring_sizes[ring_sizes.size - 1], sizes)
  expect kept.size == sizes.size and rings[rings.size - 1].size < ring_sizes[ring_sizes.size - 1]

  var reached = List.filled(sizes.size, Size(0))
  for generation, ring in reverse rings {
    expect Set.of(ring.map(holding => holding.block)).size == ring.size
    for holding in ring {
      for part in holding.parts {
        expect part.start == reached[part.job]
        expect copies[generation][holding.block].parts.any(whole => {
          whole.job == part.job and whole.start <= part.start and part.end <= whole.end
        })

        reached[part.job] = part.end
      }
    }
  }

  expect reached == sizes
}
