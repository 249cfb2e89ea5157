// Jobs that take turns get about as much of the last ring as one job alone does.

import random { Rng }
import ../genlog { Job, JobError, Log, RingSizes }
import ../simulated { SimulatedDisk, SimulatedStore }
import ../storage { Device, StorageError, Store }

const block_size = 4096

with Device = SimulatedDisk(block_size, 100), Store = SimulatedStore()

// Returns the 10-byte changes that the job of this one-letter name makes in its first turns.
fn changes_of(name: Str, turns: Size) -> List<List<u8>> {
  List.filled_by(turns, turn => "{name}{turn.zero_pad(9)}".into_bytes())
}

// Begins jobs a and b, which take turns until they've had this many each, or there's an eviction.
// Also returns how many appends they made.
fn alternate(edit log: Log, turns: Size) -> (Job, Job, Int) {
  jobs = [log.begin("a"), log.begin("b")]
  changes = [changes_of("a", turns), changes_of("b", turns)]
  var appends = 0
  while appends < 2 * turns and log.evictions().is_empty() {
    log.append(
      jobs[appends % 2],
      "k",
      changes[appends % 2][appends / 2],
    ) catch JobError.evicted(_) {}
    appends += 1
  }

  (jobs[0], jobs[1], appends)
}

test "two jobs that take turns fill most of a ring, and are recovered in order" {
  var log = Log.open([16])
  (a, b, _) = alternate(edit log, 1600)
  expect log.evictions() == []
  log.commit(a)
  log.commit(b)

  seed = each(0..3)
  Device.cut_power(seed)
  Store.cut_power(seed)
  _ = Log.open([16])
  expect Store.history("k") == changes_of("a", 1600) + changes_of("b", 1600)
}

test "two jobs that go on taking turns lose the first, once the ring is nearly full" {
  var log = Log.open([16])
  (a, b, appends) = alternate(edit log, 3000)
  expect 43_690 < 13 * appends < 65_536
  expect log.evictions().map(eviction => eviction.job) == [a]
  log.commit(b)
  expect Store.history("k") == changes_of("b", appends / 2)
}

test "eight jobs that take turns a byte at a time all commit" {
  var log = Log.open([17])
  jobs = List.filled_by(8, number => log.begin("{number}"))
  for _ in 0..1400 {
    for number, job in jobs { log.append(job, "k", "{number}") }
  }

  for job in jobs { log.commit(job) }
  expect Store.history("k") == List.filled_by(8 * 1400, at => "{at / 1400}".into_bytes())
}

test "three jobs that take turns between short ones all commit" {
  set_time_limit(120s)
  var log = Log.open([8, 64])
  mosaics = List.filled_by(3, _ => log.begin("mosaic"))
  for _ in 0..2500 {
    for mosaic in mosaics {
      log.append(mosaic, "k", [u8(1); 20])
      update = log.begin("update")
      log.append(update, "catalog", [u8(2); 60])
      log.commit(update)
    }
  }

  for mosaic in mosaics { log.commit(mosaic) }
  expect Store.history("k").size == 7500 and Store.history("catalog").size == 7500
}

test "jobs that took turns are recovered whole or not at all, whenever the disk fails" {
  set_time_limit(120s)
  both = changes_of("a", 1600) + changes_of("b", 1600)
  var calls = 0, acknowledged = 0
  while acknowledged < 2 {
    with Device = SimulatedDisk(block_size, 18), Store = SimulatedStore() {
      Device.fail_after(calls)
      acknowledged = 0
      {
        var log = Log.open([16])
        (a, b, _) = alternate(edit log, 1600)
        for job in [a, b] {
          log.commit(job)
          acknowledged += 1
        }
      } catch StorageError.device(_) {}

      Device.cut_power(calls)
      Store.cut_power(calls)
      _ = Log.open([16])
      expect any jobs in acknowledged..=2 { Store.history("k") == both[..1600 * jobs] }
    }

    calls += 1
  }
}

data OpenJob { job: Job, bytes: Int = 0 }

// Open jobs, which never hold more than a limit.
data Crew { log: Log, limit: Int, open: List<OpenJob> = [] }

// A job also holds its commit while that's written, and no version here needs a larger one.
const commit_bytes = 4

fn Crew.begin(edit self) { @open.push(OpenJob { job: @log.begin("job") }) }

// Appends a change of under 16 KiB, or returns false if that would pass the limit.
fn Crew.append(edit self, index: Size, size: Size) -> Bool {
  bytes = size + if size < 128 { 3 } else { 4 }
  if @open.sum(open => open.bytes) + bytes + commit_bytes > @limit { return false }
  @log.append(@open[index].job, "k", List.filled(size, u8(1)))
  @open[index].bytes += bytes
  true
}

fn Crew.end(edit self, index: Size, edit rng: Rng) {
  job = @open.remove(index).job
  match rng.below(8) {
    0 => @log.abort(job)
    1 => @log.commit(job)
    else => @log.commit_unsynced(job)
  }
}

// Long jobs take turns until they reach the limit, and then one of them gives way to a new one.
fn take_turns(seed: Int, last: u32, most_open: Int, limit: Int) {
  var rng = random.new(seed)
  sizes: RingSizes = List.filled_by(rng.below(3), _ => u32(1 + rng.below(8))) + [last]
  var crew = Crew { log: Log.open(sizes), limit }, turn = 0
  long_jobs = 1 + rng.below(most_open)
  size_limit = 2 << (3 * rng.below(5))
  is_in_order = rng.below(2) == 0
  turns_per_short_job = 4 << rng.below(12)
  for _ in 0..3 {
    while crew.open.size < long_jobs { crew.begin() }
    while crew.append(turn, rng.below(size_limit)) {
      turn = if is_in_order { (turn + 1) % long_jobs } else { rng.below(long_jobs) }
      if long_jobs < most_open and rng.below(turns_per_short_job) == 0 {
        crew.begin()
        _ = crew.append(long_jobs, rng.below(200))
        crew.end(long_jobs, edit rng)
      }
    }

    expect crew.log.evictions() == []
    crew.end(rng.below(long_jobs), edit rng)
  }

  for open in crew.open { crew.log.commit(open.job) }
}

test "no job is evicted while up to eight hold two thirds of the last ring" (seed: Int, extra: u8) {
  set_time_limit(120s)
  last = 16 + u32(extra) % 20
  take_turns(seed, last, 8, 2 * Int(last) * block_size / 3)
}

test "no job is evicted within README.md's figure for other sizes" (seed: Int, extra: [u8; 3]) {
  set_time_limit(120s)
  (blocks, jobs) = (3 + Int(extra[0]) % 40, 1 + Int(extra[1]) % 20)

  // These blocks are large enough that the figure leaves room for a change.
  size = 128 + 60 * jobs + Int(extra[2])
  limit = (blocks - 2 * blocks.ceil_div(16)) * (size - 60) - 20 * jobs * blocks
  with Device = SimulatedDisk(size, 100) { take_turns(seed, u32(blocks), jobs, limit) }
}
