// Which jobs are evicted from a log that stays overfull.

import random { Rng }
import xxh { Xxh64 }
import ../genlog { Job, JobError, Log, RingSizes }
import ../simulated { SimulatedDisk, SimulatedStore }
import ../storage { Device, Store }

fn take_step(edit log: Log, edit open: List<Job>, edit rng: Rng, name: Str) {
  if open.is_empty() or rng.below(2) == 0 {
    open.push(log.begin(name))
    return log.append(open[open.size - 1], "k", rng.bytes(rng.below(8 << rng.below(6))))
  }

  // The newest often takes the step, since it's likely to be in a younger ring.
  job = open[if rng.below(3) == 0 { open.size - 1 } else { rng.below(open.size) }]
  match rng.below(12) {
    0 => log.abort(job)
    1 => log.commit(job)
    2 => log.commit_unsynced(job)
    3..=4 => log.save(job, "")
    5..=7 => _ = log.go_back(job)
    else => log.append(job, "k", rng.bytes(rng.below(2 << rng.below(8))))
  }
}

// Adds each eviction to a digest, with the step that made it and the writes and syncs so far.
fn overfill(seed: Int, edit digest: Xxh64) {
  var rng = random.new(seed)
  rings: RingSizes =
    List.filled_by(rng.below(3), _ => u32(1 + rng.below(6))) + [u32(3 + rng.below(120))]
  var disk = SimulatedDisk(128 << rng.below(3), genlog.blocks_needed(rings))
  var store = SimulatedStore()
  var log = with Device = edit disk, Store = edit store { Log.open(rings) }
  var open = List<Job>()
  for step in 0..3000 {
    with Device = edit disk, Store = edit store {
      take_step(edit log, edit open, edit rng, "{step}") catch JobError(_) {}
    }

    for eviction in log.evictions() {
      digest.add("{step} {eviction.name} {eviction.bytes} {disk.write_count} {disk.sync_count},")
      log.abort(eviction.job)
    }

    open.retain(job => log.is_open(job))
  }

  for bytes in disk.blocks { digest.add(bytes) }
}

// The figure comes from code that went through the whole of the last ring for each eviction.
test "an overfull log evicts and writes just what it always did" {
  set_time_limit(120s)
  var digest = Xxh64()
  for seed in 0..40 { overfill(seed, edit digest) }
  expect digest.digest() == 9537728301632847933
}
