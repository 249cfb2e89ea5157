import ./block { Mark }
import ./placement { Holding }

fn with_save(logged: [u8], epoch: Epoch, change: Str, attempt: Attempt = 0) -> List<u8> {
  var bytes = copy logged
  stream.put_change(edit bytes, "k", change)
  name = if logged.is_empty() { "mosaic" } else { "" }
  stream.put_save(
    edit bytes,
    Save { epoch, attempt, name: name.bytes, note: change.bytes }.encode(),
  )
  bytes
}

fn roster_of(logged: [u8]) -> Roster {
  listed = Listed { serial: 1, size: logged.size, checksum: u32.wrap(xxh.xxh64(logged)) }
  Roster { jobs: [listed], layout: layout.encode([4]) }
}

fn block_of(
  epoch: Epoch,
  logged: [u8],
  offset: Size = 0,
  attempt: Attempt = 0,
  index: Size = 2,
) -> ValidBlock {
  mark = Mark { epoch, settled: 0, durable: 0 }
  ValidBlock {
    index,
    mark,
    pieces: [Piece { serial: 1, attempt, offset, bytes: logged[offset..] }],
  }
}

test "a job has its first save's name and its latest note, and nothing that was dropped" {
  first = with_save([], 1, "a")
  (dropped, second) = (with_save(first, 1, "a longer change"), with_save(first, 3, "b"))
  var blocks = [block_of(1, dropped), block_of(3, second, first.size)]
  if each(true, false) { blocks.reverse() }
  [job] = saved_jobs(roster_of(second), blocks) else panic("one job")
  expect job.name == "mosaic" and job.note == "b".bytes and job.stream == second
  expect job.ring_sizes == [4]
}

test "dropped bytes never stand in for a block that has decayed" {
  first = with_save([], 1, "a")
  (dropped, second) = (with_save(first, 1, "x"), with_save(first, 2, "b"))
  third = with_save(second, 3, "c")
  expect saved_jobs(roster_of(third), [block_of(1, dropped), block_of(3, third, second.size)]) == []
}

test "dropped bytes aren't counted on as a copy, even if the job logged them again" {
  first = with_save([], 1, "a")
  second = with_save(first, 2, "b")
  blocks = Blocks { valid: [block_of(1, second), block_of(2, second, first.size, index: 5)] }
  expect locate(saved_jobs(roster_of(second), blocks.valid), blocks).rings == [
    [
      Holding { block: 0, parts: [Part { job: 0, start: 0, end: first.size }] },
      Holding { block: 3, parts: [Part { job: 0, start: first.size, end: second.size }] },
    ],
  ]
}

test "a later attempt covers up an earlier one, and a later epoch covers up any" {
  first = with_save([], 1, "a")
  (dropped, second) = (with_save(first, 1, "x".repeat(80)), with_save(first, 1, "b", attempt: 2))
  (lost, third) = (with_save(second, 1, "y".repeat(80), attempt: 3), with_save(second, 2, "c"))
  var blocks = [
    block_of(1, dropped),
    block_of(1, second, first.size, attempt: 2),
    block_of(1, lost, second.size, attempt: 3),
    block_of(2, third, second.size),
  ]

  blocks.swap(each(0..4), each(0..4))
  expect saved_jobs(roster_of(third), blocks).map(job => job.stream) == [third]
}

test "an earlier attempt isn't counted on as a copy of what the job logged again" {
  first = with_save([], 1, "a")
  second = with_save(first, 1, "b", attempt: 1)
  later = block_of(1, second, first.size, attempt: each(1, 2), index: 5)
  blocks = Blocks { valid: [block_of(1, second), later] }
  expect locate(saved_jobs(roster_of(second), blocks.valid), blocks).rings == [
    [
      Holding { block: 0, parts: [Part { job: 0, start: 0, end: first.size }] },
      Holding { block: 3, parts: [Part { job: 0, start: first.size, end: second.size }] },
    ],
  ]
}
