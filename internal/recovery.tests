import ../simulated { SimulatedDisk, SimulatedStore }
import ../storage { Store }
import ./block { Attempt, Builder, Piece }
import ./stream

with Device = SimulatedDisk(128, 8), Store = SimulatedStore()

const opened = Mark { epoch: 1, settled: 0, durable: 0 }

// Returns the stream of a job that has a change to "scene" for each letter.
fn job_of(letters: Str, first: Version) -> List<u8> {
  var bytes = List<u8>()
  for letter in letters.bytes { stream.put_change(edit bytes, "scene", [letter]) }
  stream.put_commit(edit bytes, first)
  bytes
}

fn plant(
  index: Size,
  serial: Int,
  bytes: [u8],
  offset: Size = 0,
  mark: Mark = opened,
  attempt: Attempt = 0,
) {
  var builder = Builder(128)
  expect builder.add(Piece { serial, attempt, offset, bytes }) == bytes.size
  builder.finish(mark)
  calls.write_block(index, builder.contents())
}

test "a job is pieced together from overlapping parts, wherever they are" {
  bytes = job_of("abc", 1)
  plant(2, 1, bytes[15..], 15)
  plant(4, 1, bytes[4..18], 4)
  plant(5, 1, bytes[5..7], 5)
  plant(7, 1, bytes[..9])
  expect recover([6]).applied == 3
  expect Store.history("scene").join("") == "abc"
}

test "a job is found in any block, past blank ones and other data" {
  calls.write_block(each(0..8), [u8(9); 128])
  plant(each(0..8), 1, job_of("a", 1))
  expect recover([6]).applied == 1
}

test "jobs are applied in the order of their commits, and only once" {
  plant(2, 1, job_of("cd", 3))
  plant(3, 2, job_of("ab", 1))
  calls.apply("scene", "a", 1)
  expect recover([6]).applied == 3
  expect recover([6]).applied == 0
  expect Store.history("scene").join("") == "abcd"
}

test "a job with a hole is dropped, along with those that committed after it" {
  torn = job_of("bc", 2)
  plant(2, 1, job_of("a", 1))
  plant(3, 2, torn[..8])
  plant(5, 2, torn[16..], 16)
  plant(6, 3, job_of("d", 4))
  expect recover([6]).mark == Mark { epoch: 2, settled: 1, durable: 1 }
  expect Store.history("scene").join("") == "a"
}

test "a job that an earlier recovery dropped doesn't come back" {
  plant(2, 1, job_of("a", 1), mark: Mark { ..opened, epoch: 2 })
  plant(3, 2, job_of("x", 2))
  expect recover([6]).applied == 1
}

test "a job is pieced together from its latest attempt alone" {
  plant(each(2, 7), 1, job_of("axyz", 1)[..32], attempt: each(0, 1))
  plant(4, 1, job_of("ab", 1), attempt: 2)
  plant(5, 2, job_of("c", 3))
  expect recover([6]).applied == 3
  expect Store.history("scene").join("") == "abc"
}

test "bytes that a job dropped never fill a hole in its latest attempt" {
  plant(2, 1, job_of("ax", 1)[..16])
  plant(3, 1, job_of("ab", 1)[16..], 16, attempt: 1)
  expect recover([6]).applied == 0
}

test "an attempt in an earlier epoch doesn't hide a job that has the same serial" {
  plant(2, 1, job_of("x", 1), attempt: 5)
  plant(3, 1, job_of("a", 1), mark: Mark { ..opened, epoch: 2 })
  _ = recover([6])
  expect Store.history("scene").join("") == "a"
}

test "losing a commit that was durable is reported, and nothing is applied" {
  plant(2, 1, job_of("a", 1))
  plant(4, 3, job_of("c", 3), mark: Mark { ..opened, durable: 2 })
  expect recover([6]) fails OpenError.changes_missing(2)
  expect Store.apply never called
}

test "a store that's ahead of the log is refused" {
  plant(2, 1, job_of("a", 1))
  calls.apply("scene", "b", 2)
  expect recover([6]) fails OpenError.changes_missing(2)
}

test "a store that has lost synced changes is refused" {
  plant(2, 1, job_of("f", 6), mark: Mark { epoch: 1, settled: 5, durable: 5 })
  expect recover([6]) fails OpenError.store_behind(5)
}

test "a blank disk carries on from the store's latest version" {
  calls.apply("scene", "a", 41)
  expect recover([6]).mark == Mark { epoch: 1, settled: 41, durable: 41 }
}

test "a disk that holds something else is refused" {
  calls.write_block(each(1, 7), [u8(9); 128])
  expect recover([6]) fails OpenError.not_a_log
}

test "a log that was written in other blocks isn't taken for a blank disk" {
  var builder = Builder(256)
  builder.finish(opened)
  calls.write_block(0, builder.contents()[..128])
  expect recover([6]) fails OpenError.wrong_block_size(256)
}

test "each recovery spares the anchor that the last one wrote" {
  for _ in 0..4 {
    var recovered = recover([6])
    recovered.anchors.save(recovered.mark)
  }

  expect Device.write.calls.map(call => call.args.block) == [0, 1, 0, 1]
}
