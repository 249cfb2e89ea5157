# genlog
A transaction log of a fixed size, in which one all-night job can't block thousands of short ones.

Jobs write to the first of several rings. When a ring is full, it drops the oldest records of finished jobs, and forwards those of open jobs to the next ring, which turns more slowly. The last ring compacts itself. If it's still full, the largest open job in it is aborted and named, which is called an *eviction* here.

## Using it
Add the package with `stet add DIR local/genlog`.

```stet
import local/genlog
import local/genlog/simulated { SimulatedDisk, SimulatedStore }
import local/genlog/storage { Device, Store }

const rings: genlog.RingSizes = [32, 16, 64]  // In blocks, youngest first.

fn main() {
  var disk = SimulatedDisk(4096, genlog.blocks_needed(rings)), store = SimulatedStore()
  with Device = edit disk, Store = edit store {
    var log = genlog.Log.open(rings)
    mosaic = log.begin("alps")
    log.append(mosaic, "map/alps", "first tile")
    for scene in 0..10_000 {
      update = log.begin("catalog update")
      log.append(update, "scene/{scene}", "cloud-free")
      log.commit(update)
    }

    log.append(mosaic, "map/alps", "last tile")
    log.commit(mosaic)
  }

  disk.cut_power(seed: 1)
  store.cut_power(seed: 1)
  with Device = edit disk, Store = edit store { _ = genlog.Log.open(rings) }
  Console.print("{store.history("map/alps").size} tiles")  // 2 tiles
}
```

| Call | What it does |
|-|-|
| `Log.open(rings)` | Starts a log on a blank disk, or recovers the one that's there. |
| `begin(name)` | Begins a job. |
| `append(job, key, change)` | Logs a change to a record. Both are any bytes. |
| `commit(job)` | Makes the job durable, and applies its changes to the store. |
| `commit_unsynced(job)`, `sync()` | The same in two steps, so that many jobs share a sync. |
| `abort(job)` | Gives up a job, or forgets an evicted one. |
| `evictions()` | Names the evicted jobs. Their own `append` and `commit` fail with the same facts. |
| `checkpoint()` | Syncs the store, so that the next `open` has nothing to apply. |

The log reaches its disk and your database through two ports, `Device` and `Store`. storage.stet says what each has to do. Above all, the store keeps a version with each record, which is how a change is applied only once.

demo/main.stet runs a whole night, with an eviction and a power cut: `stet build demo/main.stet -o tmp/demo && tmp/demo`.

## Limits
- **Zero a disk before you reuse it.** The log believes another log's valid block, which can add a change that was never made here, or hide acknowledged commits.
- **A disk with other data in just its first block counts as blank,** and `open` overwrites that block.
- **Synced blocks have to stay as they were written.** If one decays, a crash just after its job's commit can lose that job unreported.

## Sizes and speed
- Make the first ring long enough that a short job ends within three quarters of a lap. Each sync uses at least one block of it.
- **Make the last ring one and a half times what the open jobs will hold together.** With blocks of 4096 bytes, a last ring of 16 blocks or more, and up to eight jobs open at a time, none is evicted while they hold at most two thirds of it, however they take turns.
- For other sizes, `j` open jobs are safe in a last ring of `n` blocks of `b` bytes while they hold at most `(n - 2 × ceil(n / 16)) × (b - 60) - 20 × j × n` bytes. The last term is a header for each job in each block.
- A job holds its keys and changes, and their sizes: 2 bytes for a small change, and 3 for one of 128 bytes to 16 KiB with a short key. While it commits, it holds up to 10 more.
- Needed records are also kept in memory.
- `open` reads every block, so its time grows with the disk. It only keeps those that the log has written, so the rest of a large disk costs no memory.

bench/main.stet commits 10 million updates beside four mosaics of 25 MB. On the simulated disk, that took 0.7 s with 100 commits a sync and 2 s with one, and recovering the 136 MiB log took 0.1 s.

## What's proved, and what's tested
The proofs cover each side of a crash: what the running log makes durable, and what recovery does with the blocks that it reads. That a job comes through a crash, from one side to the other, is only tested.

**Proved of the running log.** Here a byte is *durable* if a ring's index puts it in a block that was written, with a sync after it. A committed job is *settled* once the store has synced it, and the log has forgotten it.
- A block that holds records is only overwritten once it's released. It's only released once each byte in it of an open or unsettled job has a durable copy, later in that ring or in an older one.
- The rings are laid out apart, within `blocks_needed`, and each writes only to its own blocks.
- When `commit` returns for a job that has changes, all of the job is durable, including its commit, and the store has been given it. When `sync` returns, every committed job that isn't yet settled is durable. When `checkpoint` returns, they're all settled.
- `append` and `commit` only succeed for an open job, and never for a handle from an earlier epoch. Each `open` starts an epoch later than any that it finds on the disk. `abort` ends its job, and no other.
- The store gets nothing of a job until it has committed and all of it is durable. A sync gives the store each waiting change once, in order, as it was appended, and with the version that its commit logged.
- A committed job is only forgotten once the store has synced, and a mark that says so has been written and synced.
- A job is only evicted if it's open, the last ring is out of blocks, and the open jobs' records there wouldn't pack into the room that's allowed. No job in that ring holds more, or as much and began earlier. That's true again for each further victim, and each one is named.
- No job is evicted while the open jobs hold no more than the two thirds, or the formula, that's given above. That relies on each job's bytes reaching a block in order, which is checked whenever some are added.
- A storage failure in `append`, `commit_unsynced`, `sync` or `checkpoint` stops the log, and they all fail from then on. No other failure stops it.

**Proved of recovery.**
- It reads every block of the disk, and looks for jobs in each one that decodes. It only keeps those that are marked as a log's.
- If the newest epoch's pieces of a job hold all that it logged and nothing else, it's pieced together exactly, however they're ordered, split or repeated. Each job that's found comes from one job's pieces, and has a commit. A stream that's cut short either has no commit or has all of its changes.
- It takes the jobs that follow the settled version without a gap, and only stops where no whole job has the next version. It fails if that's short of what the newest mark says was durable.
- Each of their changes is applied, in order, unless the store says that the record already has it. Nothing else is applied, and nothing is unless the store has just reported an older version of that record.
- It syncs the disk before it applies anything, and the store afterward. If it refuses the disk or the store, it has written and applied nothing.

**Only tested.**
- That the disk agrees with the index: a block's pieces decode as they were added, and a torn block is noticed. The checksum has 32 bits, so it misses about one torn block in four billion, and it's no defense against changes that are crafted to collide.
- That each block of a ring is written with the log's current mark, which tells recovery its epoch, and what was durable and settled by then.
- That a long job never blocks short ones. The proofs don't say that a call ends or succeeds, or that making room frees any.
- That the room allowed is what NOTES.md says, and that the size worked out for a compaction is what it really takes.
- That `open` reports a foreign disk, a wrong block size or a store that's behind, that `append` refuses a change that's too large, and that `commit` refuses to run out of versions.
- How much memory `open` takes, which test/memory.stet measures on disks of 1 GiB.

tests/crashes.tests runs interleaved jobs on random rings, in blocks of 128 to 4096 bytes, against a plain list of commits. The storage fails, even during recovery, and a power cut leaves unsynced blocks whole, lost, torn, erased, full of noise or replaced by other blocks. The test inspects every write after `open`, to see that nothing needed is overwritten without a durable copy. For each eviction, it packs the last ring's own pieces into real blocks, to see that the job had to go.

tests/turns.tests has jobs take turns in many ways, up to each of those two limits, and expects no eviction.

**Checked at run time.** Most indexes and sums are, and so is a compaction's having a free block to copy into. Such a check panics if it fails, and a claim about a call's result says nothing of a call that panics.

All of it relies on a `Device` and a `Store` that do what storage.stet says.
