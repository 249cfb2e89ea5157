import ../simulated { SimulatedDisk }
import ../storage { Device, StorageError }

const mark = Mark { epoch: 1, settled: 0, durable: 0 }
const job = JobId { serial: 1, slot: 0 }

with Device = SimulatedDisk(128, 5)

// Returns a table of `job` and two more, each of which has logged this many bytes.
fn three_jobs(size: Size) -> Jobs {
  var jobs = Jobs()
  for _ in 0..3 {
    started = jobs.start("")
    jobs.state(started).stream.grow_by(size, 7)
  }

  jobs
}

test "a ring wraps within its own blocks, and forgets what it has released" {
  var ring = Ring(2, 2, 128)
  for start in [0, 68, 136] {
    if ring.free_blocks() == 0 { ring.release(1, proof_only(Jobs()), proof_only([])) }
    expect ring.add(Span { job, start, end: 300 }, three_jobs(300)) == 68
    ring.seal(mark)
  }

  expect Device.write.calls.map(call => call.args.block) == [2, 3, 2]
  expect ring.extents_before(2) == [Extent { span: Span { job, start: 68, end: 136 }, position: 1 }]
}

test "a ring writes around the blocks that it inherited, and reuses the oldest first" {
  var ring = Ring(1, 4, 128).inheriting([
    Inherited { block: 2, spans: [Span { job, start: 0, end: 5 }] },
    Inherited { block: 0, spans: [Span { job, start: 5, end: 9 }] },
  ])

  expect ring.extents_before(1) == [Extent { span: Span { job, start: 0, end: 5 }, position: 0 }]
  for start in 9..12 {
    if ring.free_blocks() == 0 { ring.release(1, proof_only(Jobs()), proof_only([])) }
    _ = ring.add(Span { job, start, end: start + 1 }, three_jobs(12))
    ring.seal(mark)
  }

  expect Device.write.calls.map(call => call.args.block) == [2, 4, 3]
}

test "a ring forgets just what a job drops, and takes new bytes in its place" {
  other = JobId { serial: 2, slot: 1 }
  var ring = Ring(0, 5, 128)
  for start in [0, 10, 20] {
    for each in [job, other] {
      _ = ring.add(Span { job: each, start, end: start + 10 }, three_jobs(30))
    }

    ring.seal(mark)
  }

  others = ring.extents.filter(extent => extent.span.job == other)
  offset = each(0..=30)
  expect ring.drop_from(job, offset, each(30 - offset, 99)) == 30 - offset
  expect ring.extents.filter(extent => extent.span.job == other) == others

  _ = ring.add(Span { job, start: offset, end: 40 }, three_jobs(40))
  spans = ring.extents.map(extent => extent.span).filter(span => span.job == job)
  expect joined(spans) == [Span { job, start: 0, end: 40 }]
  expect spans.size == offset.ceil_div(10) + 1
}

test "an empty block isn't written" {
  var ring = Ring(2, 2, 128)
  ring.seal(mark)
  expect Device.write never called
  expect ring.free_blocks() == 2
}

test "a write that has no good answer is a failure" {
  var ring = Ring(2, 2, 128)
  _ = ring.add(Span { job, start: 0, end: 1 }, three_jobs(1))
  Device.write.answer_next(each(:failed("worn out"), :timed_out, :malformed))
  expect ring.seal(mark) fails StorageError.device(_)
}

type Writer = first | second | third

test "a ring could hold just what it takes in when that's added" (
  writes: List<(Writer, u8)>,
  extra: u8,
) {
  block_size = 128 + Int(extra) % 8
  var extents = List<Extent>(), logged = [0; 3]
  for (writer, size) in writes {
    (slot, start) = (Int(writer), logged[Int(writer)])
    logged[slot] += Int(size) + 1
    span = Span { job: JobId { serial: slot + 1, slot }, start, end: logged[slot] }
    extents.push(Extent { span, position: 0 })
  }

  jobs = three_jobs(logged.sum())
  room = 5 * writes.size + 1
  var ring = Ring(0, room, block_size)
  with Device = SimulatedDisk(block_size, room) {
    for extent in extents {
      var rest = copy extent.span
      loop {
        rest.start += ring.add(rest, jobs)
        if rest.start == rest.end { break }
        ring.seal(mark)
      }
    }

    ring.seal(mark)
  }

  // A reserve of one block keeps two free.
  expect Ring(0, ring.tail + 2, block_size, reserve: 1).could_hold(extents)
  expect not Ring(0, ring.tail + 1, block_size, reserve: 1).could_hold(extents)
}
