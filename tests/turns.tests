// Jobs that take turns get about as much of the last ring as one job alone does.

import ../genlog { Job, JobError, Log }
import ../simulated { SimulatedDisk, SimulatedStore }
import ../storage { Device, StorageError, Store }

const block_size = 4096

with Device = SimulatedDisk(block_size, 100), Store = SimulatedStore()

// Returns the 10-byte changes that the job of this one-letter name makes in its first turns.
fn changes_of(name: Str, turns: Size) -> List<List<u8>> {
  List.filled_by(turns, turn => "{name}{turn.zero_pad(9)}".into_bytes())
}

// Begins jobs a and b, which take turns until they've had this many each, or there's an eviction.
// Also returns how many appends they made.
fn alternate(edit log: Log, turns: Size) -> (Job, Job, Int) {
  jobs = [log.begin("a"), log.begin("b")]
  changes = [changes_of("a", turns), changes_of("b", turns)]
  var appends = 0
  while appends < 2 * turns and log.evictions().is_empty() {
    log.append(
      jobs[appends % 2],
      "k",
      changes[appends % 2][appends / 2],
    ) catch JobError.evicted(_) {}
    appends += 1
  }

  (jobs[0], jobs[1], appends)
}

test "two jobs that take turns fill most of a ring, and are recovered in order" {
  var log = Log.open([16])
  (a, b, _) = alternate(edit log, 1600)
  expect log.evictions() == []
  log.commit(a)
  log.commit(b)

  seed = each(0..3)
  Device.cut_power(seed)
  Store.cut_power(seed)
  _ = Log.open([16])
  expect Store.history("k") == changes_of("a", 1600) + changes_of("b", 1600)
}

test "two jobs that go on taking turns lose the first, once the ring is nearly full" {
  var log = Log.open([16])
  (a, b, appends) = alternate(edit log, 3000)
  expect 43_690 < 13 * appends < 65_536
  expect log.evictions().map(eviction => eviction.job) == [a]
  log.commit(b)
  expect Store.history("k") == changes_of("b", appends / 2)
}

test "eight jobs that take turns a byte at a time all commit" {
  var log = Log.open([17])
  jobs = List.filled_by(8, number => log.begin("{number}"))
  for _ in 0..1400 {
    for number, job in jobs { log.append(job, "k", "{number}") }
  }

  for job in jobs { log.commit(job) }
  expect Store.history("k") == List.filled_by(8 * 1400, at => "{at / 1400}".into_bytes())
}

test "three jobs that take turns between short ones all commit" {
  set_time_limit(120s)
  var log = Log.open([8, 64])
  mosaics = List.filled_by(3, _ => log.begin("mosaic"))
  for _ in 0..2500 {
    for mosaic in mosaics {
      log.append(mosaic, "k", [u8(1); 20])
      update = log.begin("update")
      log.append(update, "catalog", [u8(2); 60])
      log.commit(update)
    }
  }

  for mosaic in mosaics { log.commit(mosaic) }
  expect Store.history("k").size == 7500 and Store.history("catalog").size == 7500
}

test "jobs that took turns are recovered whole or not at all, whenever the disk fails" {
  set_time_limit(120s)
  both = changes_of("a", 1600) + changes_of("b", 1600)
  var calls = 0, acknowledged = 0
  while acknowledged < 2 {
    with Device = SimulatedDisk(block_size, 18), Store = SimulatedStore() {
      Device.fail_after(calls)
      acknowledged = 0
      {
        var log = Log.open([16])
        (a, b, _) = alternate(edit log, 1600)
        for job in [a, b] {
          log.commit(job)
          acknowledged += 1
        }
      } catch StorageError.device(_) {}

      Device.cut_power(calls)
      Store.cut_power(calls)
      _ = Log.open([16])
      expect any jobs in acknowledged..=2 { Store.history("k") == both[..1600 * jobs] }
    }

    calls += 1
  }
}
