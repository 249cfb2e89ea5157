# genlog
A transaction log of a fixed size, in which one all-night job can't block thousands of short ones.

Jobs write to the first of several rings. When a ring is full, it drops the oldest records of finished jobs, and forwards those of open jobs to the next ring, which turns more slowly. The last ring compacts itself. If it's still full, the largest open job in it is aborted and named, which is called an *eviction* here.

## Using it
Add the package with `stet add DIR local/genlog`.

```stet
import local/genlog
import local/genlog/simulated { SimulatedDisk, SimulatedStore }
import local/genlog/storage { Device, Store }

const rings: genlog.RingSizes = [32, 16, 64]  // In blocks, youngest first.

fn main() {
  var disk = SimulatedDisk(4096, genlog.blocks_needed(rings)), store = SimulatedStore()
  with Device = edit disk, Store = edit store {
    var log = genlog.Log.open(rings)
    mosaic = log.begin("alps")
    log.append(mosaic, "map/alps", "first tile")
    for scene in 0..10_000 {
      update = log.begin("catalog update")
      log.append(update, "scene/{scene}", "cloud-free")
      log.commit(update)
    }

    log.append(mosaic, "map/alps", "last tile")
    log.commit(mosaic)
  }

  disk.cut_power(seed: 1)
  store.cut_power(seed: 1)
  with Device = edit disk, Store = edit store { _ = genlog.Log.open(rings) }
  Console.print("{store.history("map/alps").size} tiles")  // 2 tiles
}
```

| Call | What it does |
|-|-|
| `Log.open(rings)` | Starts a log on a blank disk, or recovers the one that's there. |
| `begin(name)` | Begins a job. |
| `append(job, key, change)` | Logs a change to a record. Both are any bytes. |
| `commit(job)` | Makes the job durable, and applies its changes to the store. |
| `commit_unsynced(job)`, `sync()` | The same in two steps, so that many jobs share a sync. |
| `abort(job)` | Gives up a job, or forgets an evicted one. |
| `evictions()` | Names the evicted jobs. Their own `append` and `commit` fail with the same facts. |
| `checkpoint()` | Syncs the store, so that the next `open` has nothing to apply. |

The log reaches its disk and your database through two ports, `Device` and `Store`. storage.stet says what each has to do. Above all, the store keeps a version with each record, which is how a change is applied only once.

demo/main.stet runs a whole night, with an eviction and a power cut: `stet build demo/main.stet -o tmp/demo && tmp/demo`.

## Sizes and speed
- Make the first ring long enough that a short job ends within three quarters of a lap. Each sync uses at least one block of it.
- Make the last ring large enough for all the long jobs together. About seven eighths of it can hold records, with 20 bytes of overhead for each piece that's forwarded.
- Needed records are also kept in memory, and `open` reads the whole disk into memory.

bench/main.stet commits 10 million updates beside four mosaics of 25 MB. On the simulated disk, that took 0.7 s with 100 commits a sync and 2 s with one, and recovering the 136 MiB log took 0.1 s.

## What's proved, and what's tested
Proved:
- A ring writes only to its own blocks, and never to one that it hasn't released.
- When forwarding returns, all that it wrote has been synced. Compaction syncs all that it has written before it releases any block.
- A commit, and recovery, sync the disk before they apply anything. A checkpoint syncs the store before it forgets a job.
- Recovery applies a change only if the store has just reported an older version of that record. It syncs the store before it succeeds.
- The candidates for eviction are ranked largest first, and none is left out of the ranking.

The rest is only tested, including that the right records are copied, that the right jobs are candidates, and that recovery finds every committed job. tests/crashes.tests runs interleaved jobs on random rings against a plain list of commits, with torn writes and crashes, even during recovery. It also inspects every write, to see that nothing needed is overwritten without a durable copy. Most indexes and sums are checked at run time.
