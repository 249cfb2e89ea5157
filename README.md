# genlog
A transaction log of a fixed size, in which one all-night job can't block thousands of short ones.

Jobs write to the first of several rings. When a ring is full, it drops the oldest records of finished jobs, and forwards those of open jobs to the next ring, which turns more slowly. The last ring compacts itself. If it's still full, the largest open job in it is aborted and named, which is called an *eviction* here. A long job can save its progress, go back to that save, and resume from it after a crash.

## Using it
Add the package with `stet add DIR local/genlog`.

```stet
import local/genlog
import local/genlog/simulated { SimulatedDisk, SimulatedStore }
import local/genlog/storage { Device, Store }

const rings: genlog.RingSizes = [32, 16, 64]  // In blocks, youngest first.

fn main() {
  var disk = SimulatedDisk(4096, genlog.blocks_needed(rings)), store = SimulatedStore()
  with Device = edit disk, Store = edit store {
    var log = genlog.Log.open(rings)
    mosaic = log.begin("alps")
    log.append(mosaic, "map/alps", "first tile")
    for scene in 0..10_000 {
      update = log.begin("catalog update")
      log.append(update, "scene/{scene}", "cloud-free")
      log.commit(update)
    }

    log.append(mosaic, "map/alps", "last tile")
    log.commit(mosaic)
  }

  disk.cut_power(seed: 1)
  store.cut_power(seed: 1)
  with Device = edit disk, Store = edit store { _ = genlog.Log.open(rings) }
  Console.print("{store.history("map/alps").size} tiles")  // 2 tiles
}
```

| Call | What it does |
|-|-|
| `Log.open(rings)` | Starts a log on a blank disk, or recovers the one that's there. |
| `begin(name)` | Begins a job. |
| `append(job, key, change)` | Logs a change to a record. Both are any bytes. |
| `save(job, note)` | Makes the job's name, its changes so far and a note of any bytes durable. It stays open, and none of it is applied. Earlier commits are synced. |
| `go_back(job)` | Drops the changes that the job has appended since its latest save, and returns that save's note. It stays open. |
| `resumed()` | Lists the saved jobs that `open` made open again, in the order that they began, each with its `name`, its `note` and a new `job`. |
| `lost_jobs` | How many saved jobs `open` should have resumed, and gave up because the disk was damaged. |
| `commit(job)` | Makes the job durable, and applies its changes to the store. |
| `commit_unsynced(job)`, `sync()` | The same in two steps, so that many jobs share a sync. |
| `abort(job)` | Gives up a job, or forgets an evicted one. |
| `evictions()` | Names the evicted jobs. Their own `append`, `save`, `go_back` and `commit` fail with the same facts. |
| `checkpoint()` | Syncs the store, so that the next `open` has nothing to apply. |

Jobs that are open at a crash are gone after it, unless they have saved. After the disk or the store fails, the log refuses to write until it's opened again.

The log reaches its disk and your database through two ports, `Device` and `Store`. storage.stet says what each has to do. Above all, the store keeps a version with each record, which is how a change is applied only once.

demo/main.stet runs a whole night, with an eviction, and mosaics that resume after a power cut: `stet build demo/main.stet -o tmp/demo && tmp/demo`.

## Resuming a long job
This mosaic saves every 100 tiles, with the number of the tile as its note. The same code starts it and resumes it.

```stet
import local/genlog
import local/genlog/simulated { SimulatedDisk, SimulatedStore }
import local/genlog/storage { Device, Store }

const rings: genlog.RingSizes = [32, 16, 64]

fn build_mosaic(last_tile: Int) {
  var log = genlog.Log.open(rings)
  if log.lost_jobs > 0 { Console.print("the disk was damaged, so the mosaic starts again") }

  (mosaic, done) = if log.resumed().first() is some(saved) {
    (saved.job, saved.note.to_int() else panic("the note is a number"))
  } else {
    (log.begin("alps"), 0)
  }

  Console.print("starting at tile {done + 1}")
  for tile in done + 1..=last_tile {
    log.append(mosaic, "map/alps", "tile {tile}")
    if tile % 100 == 0 { log.save(mosaic, "{tile}") }
  }

  if last_tile == 480 { log.commit(mosaic) }
}

fn main() {
  var disk = SimulatedDisk(4096, genlog.blocks_needed(rings)), store = SimulatedStore()
  with Device = edit disk, Store = edit store { build_mosaic(470) }  // starting at tile 1

  disk.cut_power(seed: 1)
  store.cut_power(seed: 1)
  with Device = edit disk, Store = edit store { build_mosaic(480) }  // starting at tile 401
  Console.print("{store.history("map/alps").size} tiles")  // 480 tiles
}
```

- A job is resumed as it was at its latest save, by every `open` until it ends. What it appended after that save is gone, and so is its old handle. If a crash undoes its commit, it's resumed.
- **Commit or abort each job that's resumed.** Until then it holds its space, like any open job.
- **Check `lost_jobs` after each `open`,** since those jobs have to be redone. It doesn't count one that `open` applied, or that had ended for good.
- Only the `open` that gives a job up counts it. **A crash or a storage failure during that `open` can lose the count,** and so can a crash before you've acted on it. The next `open` then says 0.
- An abort or an eviction is permanent once a later `sync`, `commit`, `save` or `checkpoint` has returned. Before that, a crash may bring the job back, at its latest save.

## Going back to a save
If the tiles since the last save turn out to be bad, drop just those.

```stet fragment
log.save(mosaic, "400")
for tile in 401..=430 { log.append(mosaic, "map/alps", "bad tile {tile}") }

note = log.go_back(mosaic)  // "400"
for tile in 401..=480 { log.append(mosaic, "map/alps", "tile {tile}") }
log.commit(mosaic)
```

- The job keeps its handle, its name and its place in ties, and may go back any number of times. A resumed job goes back to the save that it was resumed at, until it saves again.
- It's refused as an append would be if the log has stopped, or the job was evicted or isn't open. Otherwise a job that has never saved fails with `never_saved`, and stays as it was.
- **Going back costs at most one write, and no sync,** however large the job is. It ends the block that's being filled, and evicts nothing. With nothing to drop, it doesn't use the disk.
- The job then holds exactly what it did just after the save. The dropped bytes stay on the disk until their blocks are reused, but are never copied or applied.
- It takes time in proportion to what all jobs have logged since that save and the rings still hold.

## Limits
- **One open job may have a save for each 64 bytes of a block,** which is 64 jobs on blocks of 4096 bytes, and 2 on the smallest. Another job's save fails with `too_many_saves`, and that job stays open.
- **The rings can't be resized while there are jobs to resume.** `open` fails with `wrong_rings`, which has the sizes to use.
- **A call on an open log outlasts its caller's deadline or cancellation by up to five seconds.** Until then it runs as usual, even if it began late. The time counts from the deadline or the cancel, and is shared with that task's other calls and cleanups. A call that still needs the storage after that fails with a `StorageError`, and the log stops for every job. `open` can be interrupted at any time.
- A change or a note that's larger than all the rings together is refused, and its job stays open. A job's first save counts its name with the note.
- Once a job has gone back, its serial number, its size and the number of times that it has done so since `open` share 115 bits on the disk, and the log panics if they outgrow that. A job of 64 GiB that began after 10^12 others could still go back 500 billion times.
- **A disk and its store belong to one log at a time.** Once a log has been replaced, by opening the disk again or giving the store to a log on another disk, never use it or its handles again. The log doesn't detect this. Two logs give different changes the same versions, and on one disk they overwrite each other's blocks. So after a power cut, acknowledged commits can be missing though every `open` succeeds, or `open` can refuse the log. A handle from another log may be taken for a job of this one, and change, commit or drop that job's work.
- **The store has to accept every change in the end.** One that it always refuses leaves its job half applied, and makes every `open` fail until the store accepts it.
- **Evictions aren't named after a crash.** `evictions()` only lists those since the log was opened.
- **Sync after you abort a saved job, and before you redo its work.** Otherwise a crash can leave both, with the new job applied and the old one resumed.
- **A disk mustn't bring back, in a later power cut, bytes that an earlier one erased.** `open` could then refuse the log.
- **Zero a disk before you reuse it.** The log believes another log's valid block, which can add a change that was never made here, or hide acknowledged commits.
- **A disk with other data in just its first block counts as blank,** and `open` overwrites that block.
- **Synced blocks have to stay as they were written.** If one decays, a crash just after its job's commit can lose that job unreported. A saved job that it held may be left out of `resumed()` and counted in `lost_jobs`, but never comes back with changes missing. The other saved jobs are resumed, unless `open` refuses the log because a commit is missing.
- Very rarely, stale copies make a damaged job look whole, and the rings can't take both it and some other job. `open` then goes by the headers that are left in the damaged block. If those are destroyed too, or a torn block names the other job, it may give up the wrong one.
- The disk's first two blocks each have the list of saved jobs. If both are unreadable, and the rings have a save that may still count, `open` applies the commits and fails with a `StorageError`. It writes nothing, so restoring either block brings the jobs back. To go on without them, give it a blank disk.

## Sizes and speed
- Make the first ring long enough that a short job ends within three quarters of a lap. Each sync uses at least one block of it.
- **Make the last ring one and a half times what the open jobs will hold together.** With blocks of 4096 bytes, a last ring of 16 blocks or more, and up to eight jobs open at a time, none is evicted while they hold at most two thirds of it, however they take turns.
- For other sizes, `j` open jobs are safe in a last ring of `n` blocks of `b` bytes while they hold at most `(n - 2 × ceil(n / 16)) × (b - 60) - 20 × j × n` bytes. The last term is a header for each job in each block.
- A job holds its keys and changes, and their sizes: 2 bytes for a small change, and 3 for one of 128 bytes to 16 KiB with a short key. While it commits, it holds up to 10 more.
- A save adds its note and at most 32 bytes (usually 13) to what its job holds, until the job ends. The first adds the name too. With more than about 40 rings on blocks of 128 bytes, or 2,700 on blocks of 4096, it also holds the size of each further ring, but is never refused for that.
- A short save costs three writes and three syncs, however large its job is. A saved job's end costs a checkpoint, with one more write and two more syncs.
- Choosing whom to evict goes through the whole last ring only now and then, and not for each victim. test/crowds.stet evicts 87,359 of 130,000 open jobs in about a second.
- In a program that has tasks, shielding a sync or a full block from its caller's deadline takes about 0.15 µs.
- Needed records are also kept in memory.
- `open` reads every block, so its time grows with the disk. It only keeps those that the log has written, so the rest of a large disk costs no memory.

bench/main.stet commits 10 million updates beside four mosaics of 25 MB. On the simulated disk, that took 0.7 s with 100 commits a sync and 2 s with one, and recovering the 136 MiB log took 0.1 s. Resuming 64 jobs of 90 MB in all takes 0.3 s, and going back to drop half of that takes 0.03 s.

## What's proved, and what's tested
The proofs cover each side of a crash: what the running log makes durable, and what recovery does with the blocks that it reads. That a job comes through a crash, from one side to the other, is only tested, whether it had committed, saved or gone back.

These words are used below:
- A byte is *durable* if the log's index, which is in memory, puts it in a block that was written and then synced. A block is *released* when its ring frees it for reuse.
- A committed job is *settled* once the store has synced it, and the log has forgotten it.
- Each `open` starts a new *epoch*. A job starts a new *attempt* each time that it goes back and drops something.
- A block holds *pieces*, each a run of one job's bytes. It also has a *mark*, which gives its epoch, and says which commits were durable and settled by then.
- The *roster* is the list of saved jobs. The log keeps it in memory, and copies it to the disk's first two blocks. **What's proved of the roster is about the list in memory.** That the disk gets the same list is only tested.

**Proved of the running log.**
- A block that holds records is only overwritten once it's released. It's only released once each byte in it of an open or unsettled job has a durable copy, later in that ring or in an older one, or has been dropped by going back.
- The rings are laid out apart, within `blocks_needed`, and each writes only to its own blocks.
- When `commit` returns for a job that has changes, the store has been given it, and either has synced it or else all of the job is durable, including its commit. When `sync` returns, every committed job that isn't yet settled is durable. When `checkpoint` returns, they're all settled.
- When `save` returns, its job is still open with the same changes, all of it is durable and counted on the roster, and no commit is waiting to be applied. The disk's first two blocks have been written and synced.
- When `go_back` returns, its job is still open under the same name, with exactly the bytes that it had at its latest save, and so the same changes in order. The result is that save's note.
- Only a job's own successful `save` changes what it goes back to. Until then, a resumed job goes back to what it was resumed with.
- Going back changes no other job, evicts none and doesn't sync. Every byte that's still needed is durable if it was before. The rings keep no more bytes for the job than it had at its save. That relies on finding all of the dropped bytes in the index, which is checked on every call.
- Unless the log has stopped, `go_back` is refused just when the job isn't open or has no save, and a refusal changes nothing.
- When `sync`, `commit`, `save` or `checkpoint` returns, no job that has ended is on the roster. No block is released while the roster lists such a job. An open job is never taken off it.
- `append`, `save`, `go_back` and `commit` only succeed for an open job, and never for a handle from an earlier epoch. Each `open` starts an epoch later than any that it finds on the disk. That doesn't cover a handle from another disk's log, which may be taken for a job of this one.
- `abort` ends its job, and no other.
- The store gets nothing of a job until it has committed and all of it is durable. A sync gives the store each waiting change once, in order, as it was appended, and with the version that its commit logged.
- A committed job is only forgotten once the store has synced, and a mark that says so has been written and synced.
- A job is only evicted if it's open, the last ring is out of blocks, and the open jobs' records there wouldn't pack into the room that's allowed. No job in that ring holds more, or as much and began earlier. That's true again for each further victim, and each one is named.
- No job is evicted while the open jobs hold no more than the two thirds, or the formula, that's given above. That relies on each job's bytes reaching a block in order, which is checked whenever some are added.
- All of this holds for jobs that have gone back, and for resumed ones. For a resumed job, it relies on the index having each byte just once, which is checked on every `open`. The blocks that the job was found in count as durable.
- A storage failure in `append`, `save`, `go_back`, `commit_unsynced`, `sync` or `checkpoint` stops the log, and they all fail from then on. No other failure stops it.

**Proved of recovery.**
- It reads every block of the disk, and looks for commits in each one that decodes. It only keeps blocks that look like a log's.
- When it looks for commits, it uses every piece from the newest epoch, except where it has found a later attempt of the same job.
- If the pieces that it uses hold all that a committed job logged and nothing else of it, that job is put together exactly, however they're ordered, split or repeated. Finding the saved part of a job that was resumed or went back, and using it among those pieces, is only tested.
- Each committed job that it finds comes from one job's pieces, and has a commit. A job that's cut short either has no commit or has all of its changes.
- It takes the unsettled commits in order, and only stops where the next one isn't whole. It fails if that's short of what the newest mark says was durable.
- Each of their changes is applied, in order, unless the store says that the record already has it. Nothing else is applied, and nothing is unless the store has just reported an older version of that record.
- No job that it applies is also resumed.
- It syncs the disk before it applies anything, and the store afterward. If it refuses the disk, the store or the rings with an `OpenError`, it has written and applied nothing.

**Only tested.**
- That the disk agrees with the index: a block's pieces decode as they were added, and a torn block is noticed. The checksum has 32 bits, so it misses about one torn block in four billion, and it's no defense against changes that are crafted to collide.
- That the disk is given the current roster, and that it reads back. Both a save and the end of a saved job rely on that to outlast a crash.
- That each job on the roster is found again, as it was at its latest save and without any byte that a crash or going back dropped. A 32-bit checksum of each job guards against decay.
- That a damaged block only costs saved jobs that it held, and that `lost_jobs` counts just those that were lost.
- That the blocks which a resumed job is placed in really hold it, and that the last ring is left one to compact into.
- That each piece reads back with the attempt that wrote it, and that the pieces of a job's latest attempt have nothing that it dropped.
- What a save adds to its job, the limit on saved jobs, which error `go_back` is refused with, and that it makes at most one write.
- That a log in which no job saves, or none goes back, writes just what it did before they could.
- That each block of a ring is written with the log's current mark.
- That a deadline or a cancel makes no difference to a call, for five seconds.
- That a long job never blocks short ones. The proofs don't say that a call ends or succeeds, or that making room frees any.
- That the room allowed is what NOTES.md says, and that the size worked out for a compaction is what it really takes.
- How long evictions take, and that a victim is in the last ring or entering it.
- That `open` reports a lost roster, a foreign disk, a wrong block size, wrong rings or a store that's behind, that `append` and `save` refuse what's too large, and that `commit` refuses to run out of versions.
- How much memory `open` takes, which test/memory.stet measures on disks of 1 GiB.

tests/crashes.tests runs interleaved jobs on random rings, in blocks of 128 to 4096 bytes, against a plain list of commits. The storage fails, even during recovery, and a power cut leaves unsynced blocks whole, lost, torn, erased, full of noise or replaced by other blocks. The test inspects every write after `open`, to see that nothing needed is overwritten without a durable copy. For each eviction, it packs the last ring's own pieces into real blocks, to see that the job had to go.

tests/saved_crashes.tests runs jobs that save and go back through the same failures, against a plain account of what each was promised, and makes each block decay in turn. test/large_resume.stet resumes 64 jobs in a log of 130 MiB, and test/large_go_back.stet has them go back, one of them a million times.

tests/damage.tests damages every block in turn after each of many crashes, and expects every saved job that it didn't hold to be resumed, and the lost ones to be counted.

tests/deadlines.tests has late and canceled callers make random calls, and expects just what a patient caller gets.

tests/turns.tests has jobs take turns in many ways, up to each of those two limits, and expects no eviction.

**Checked at run time.** Most indexes and sums are, and so is a compaction's having a free block to copy into. Such a check panics if it fails, and a claim about a call's result says nothing of a call that panics.

All of it relies on a `Device` and a `Store` that do what storage.stet says.
