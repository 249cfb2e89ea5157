# genlog
genlog is a transaction log of a fixed size, in which one all-night job can't block thousands of short ones. A job is a list of changes to your database. The log applies all of a committed job or none of it, whenever the power fails.

An ordinary circular log can't reuse any space past its oldest open job. This one has several rings of disk blocks, and jobs write to the first. When a ring is full, it drops the records of finished jobs, and forwards those of open jobs to the next ring, which turns more slowly. If the last ring fills with open jobs, the largest is aborted and named, which is called an *eviction*.

## Running a long job beside short ones
In your own project, run `stet add DIR local/genlog`, where DIR is this package's folder. Save this program as src/main.stet, and run it with `stet run`. It builds a mosaic of 480 tiles among thousands of catalog updates, and loses power on the way.

```stet
import local/genlog
import local/genlog/simulated { SimulatedDisk, SimulatedStore }
import local/genlog/storage { Device, Store }

const rings: genlog.RingSizes = [32, 16, 64]  // In blocks, youngest first.

fn build_mosaic(last_tile: Int) {
  var log = genlog.Log.open(rings)
  if log.lost_jobs > 0 { Console.print("the disk was damaged, so the mosaic starts again") }

  // The note of each save is the number of tiles so far.
  (mosaic, done) = if log.resumed().first() is some(saved) {
    (saved.job, saved.note.to_int() else panic("the note is a number"))
  } else {
    (log.begin("alps"), 0)
  }

  Console.print("starting at tile {done + 1}")
  for tile in done + 1..=last_tile {
    log.append(mosaic, "map/alps", "tile {tile}")
    if tile % 100 == 0 { log.save(mosaic, "{tile}") }
    for scene in 0..20 {
      update = log.begin("catalog update")
      log.append(update, "scene/{scene}", "cloud-free")
      log.commit(update)
    }
  }

  if last_tile == 480 { log.commit(mosaic) }
}

fn main() {
  var disk = SimulatedDisk(4096, genlog.blocks_needed(rings)), store = SimulatedStore()
  with Device = edit disk, Store = edit store { build_mosaic(470) }

  disk.cut_power(seed: 1)
  store.cut_power(seed: 1)
  with Device = edit disk, Store = edit store { build_mosaic(480) }
  Console.print("{store.history("map/alps").size} tiles")
}
```

It prints:

```text
starting at tile 1
starting at tile 401
480 tiles
```

To use a real disk and database, provide the two ports `Device` and `Store`, as storage.stet describes. Above all, the store keeps a version with each record, which is how a change is applied only once. For a whole night with an eviction, run `stet run demo/main.stet` in this folder.

## The calls
genlog.stet describes each call and its failures, and NOTES.md has the finer rules.

| Call | What it does |
|-|-|
| `Log.open(rings)` | Starts a log on a blank disk, or recovers the one that's there. |
| `begin(name)` | Begins a job. |
| `append(job, key, change)` | Logs a change to a record. Both are any bytes. |
| `commit(job)` | Makes the job durable, and applies its changes to the store. |
| `commit_unsynced(job)`, `sync()` | Do the same in two steps, so that many jobs share a sync. |
| `abort(job)` | Gives up a job, or forgets an evicted one. |
| `save(job, note)` | Makes an open job durable so far, with a note, and applies none of it. It syncs earlier commits too. |
| `go_back(job)` | Drops what the job has appended since its latest save, and returns that save's note. |
| `resumed()` | Lists the saved jobs that `open` made open again, in the order that they began, with their names, notes and new handles. |
| `evictions()` | Names the evicted jobs. Their own calls fail with the same facts. |
| `checkpoint()` | Syncs the store, so that the next `open` has nothing to apply. |

After the disk or the store fails, the log refuses to write until it's opened again. Jobs that were open are then gone, unless they had saved. After each `open`, do two things:
- **Commit or abort each job that's resumed.** Until then it holds its space, and every `open` resumes it at its latest save.
- **Check `lost_jobs`.** It counts the saved jobs that were given up because the disk was damaged, which have to be redone.

## Limits
Jobs:
- One open job may have a save for each 64 bytes of a block, which is 64 jobs on blocks of 4096 bytes, and 2 on the smallest. Another job's save fails with `too_many_saves`, and that job stays open.
- A change or a note that's larger than all the rings together is refused, and its job stays open. A job's first save counts its name with the note.
- A call outlasts its caller's deadline or cancellation by up to five seconds, even if it began late. That time counts from the deadline or the cancel, and is shared with the task's other calls and cleanups. A call that still needs the storage after that fails with a `StorageError`, and the log stops for every job. `open` can be interrupted at any time.
- The store has to accept every change in the end. One that it always refuses leaves its job half applied, and makes every `open` fail until the store accepts it.
- Once a job has gone back, its serial number, its size and the number of times that it has done so since `open` share 115 bits, and the log panics if they outgrow that. A job of 64 GiB that began after 10^12 others could still go back 500 billion times.

Crashes:
- An abort or an eviction is only permanent once a later `sync`, `commit`, `save` or `checkpoint` has returned. **So sync after you abort a saved job, and before you redo its work.** Otherwise a crash can leave both.
- Evictions aren't named after a crash.
- Only the `open` that gives a job up counts it in `lost_jobs`. A crash or a storage failure during that `open` can lose the count, and so can a crash before you've acted on it.
- The rings can't be resized while there are jobs to resume. `open` fails with `wrong_rings`, which has the sizes to use.

Disks:
- **A disk and its store belong to one log at a time.** Once you've opened the disk again, or given the store to a log on another disk, never use the old log or its handles. Nothing detects this. Acknowledged commits can go missing, `open` can refuse the log, and an old handle can be taken for another job.
- **Zero a disk before you reuse it.** The log believes another log's valid block, which can add a change that was never made here, or hide acknowledged commits.
- A disk with other data in just its first block counts as blank, and `open` overwrites that block.
- A disk mustn't bring back, in a later power cut, bytes that an earlier one erased. `open` could then refuse the log.
- Synced blocks have to stay as they were written. If one decays, a crash just after its job's commit can lose that job unreported. A saved job that it held may be lost and counted, but never comes back with changes missing. The other saved jobs are resumed, unless `open` refuses the log because a commit is missing.
- Very rarely, stale copies make a damaged job look whole, and the rings can't take both it and some other job. `open` then goes by the headers that are left in the damaged block. If those are destroyed too, or a torn block names the other job, it may give up the wrong one.
- The disk's first two blocks each have the list of saved jobs. If both are unreadable, and the rings have a save that may still count, `open` applies the commits and fails with a `StorageError`. It writes nothing, so restoring either block brings the jobs back. To go on without them, give it a blank disk.
- A block's checksum has 32 bits, so it misses about one torn block in four billion, and it's no defense against changes that are crafted to collide.

## Sizes and speed
- Make the first ring long enough that a short job ends within three quarters of a lap. Each sync uses at least one block of it.
- **Make the last ring one and a half times what the open jobs will hold together.** With blocks of 4096 bytes, a last ring of 16 blocks or more, and up to eight jobs open at a time, none is evicted while they hold at most two thirds of it.
- For other sizes, `j` open jobs are safe in a last ring of `n` blocks of `b` bytes while they hold at most `(n - 2 × ceil(n / 16)) × (b - 60) - 20 × j × n` bytes.
- A job holds its keys and changes, and their sizes, which take 2 bytes for a small change, and 3 for one of 128 bytes to 16 KiB with a short key. While it commits, it holds up to 10 more.
- A save adds its note and at most 32 bytes (usually 13) to what its job holds, until the job ends. The first adds the name too. With more than about 40 rings on blocks of 128 bytes, or 2,700 on blocks of 4096, it also holds the size of each further ring, but is never refused for that.
- A short save costs three writes and three syncs, however large its job is. A saved job's end costs a checkpoint, with one more write and two more syncs. Going back costs at most one write and no sync, and frees the space of what it drops.
- Needed records are also kept in memory. `open` reads every block, so its time grows with the disk, but it only keeps those that the log has written.

bench/main.stet commits 10 million updates beside four mosaics of 25 MB. On the simulated disk, that took 0.7 s with 100 commits a sync and 2 s with one, and recovering the 136 MiB log took 0.1 s.

## What's proved, and what's only tested
The proofs cover each side of a crash: what the running log writes, and what recovery does with the blocks that it reads. **That a job comes through a crash, from one side to the other, is only tested.** The proofs go by the log's own record, in memory, of what each block holds and which jobs have saved. They rely on a disk and a store that do what storage.stet says, and they say nothing of a call that panics.

These rules are proved:
- A record that's still needed is never overwritten until a copy of it has been written and synced. The rings stay within `blocks_needed`.
- The store gets nothing of a job until it has committed and all of it is on the disk. A sync gives the store each waiting change once, in order.
- When `commit` returns, the store has been given the job, and the log keeps it until the store has synced.
- When `save` returns, all of the job so far is on the disk. When `go_back` returns, the job has exactly the changes of its latest save, and no other job has changed.
- A job is only evicted when the last ring is full of open jobs' records. No job in that ring holds more, and the evicted job is named. None is evicted while the open jobs hold no more than the two thirds, or the formula, given above.
- A storage failure stops the log, and no other failure does.
- Recovery takes the commits in order, as far as it finds them whole. It applies each of their changes that the store lacks, and nothing else. It never both applies and resumes a job. If it refuses with an `OpenError`, it has changed nothing.

Those proofs rely on a few facts that are checked on every call instead, such as that a resumed job's bytes are all in place. So are most indexes and sums. A check that fails is a panic.

These are only tested:
- Blocks and the list of saved jobs read back as they were written, and a torn block is noticed.
- Each saved job is found again as it was at its latest save, and one that has ended stays gone.
- A damaged block only costs the saved jobs that it held, and `lost_jobs` counts just those.
- A long job never blocks short ones. The proofs don't say that a call ends or succeeds.
- The last ring counts as full just when NOTES.md says, and only a job that's in it or entering it is evicted.
- A deadline or a cancel makes no difference for five seconds.
- The log refuses what the limits above say that it does.
- Saving and going back cost no more than is given above, evictions are quick, and a large disk takes little memory to open.

`stet prove --list-claims` lists each claim exactly, and `stet test --scripts` runs the tests. The hardest are in tests/, which runs random jobs through storage failures, power cuts and damaged blocks, against a plain account of what each job was promised.
