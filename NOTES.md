# Notes

## Open questions
- **Which job holds "the most space"?** A job's space is counted over all the rings. But only a job that has records in the last ring, or is moving one into it, can be aborted. A larger job that's still wholly in younger rings is spared, since aborting it would free nothing in the ring that's full. So a large job with a few bytes in the last ring goes before the smaller one that fills it, which may then go too. Counting only the last ring would spare the first.
- **What is "the right order" for a record?** The order in which jobs committed, and within a job, the order of its changes. The log takes no locks, so two open jobs may change the same record.
- **When is a committed record "no longer needed"?** Once the caller's store has synced it. A ring that comes round to such a record syncs the store and drops the record, so only open jobs are forwarded. A later change never replaces an earlier one, since a change may be a delta.
- **May an unsynced block really "hold anything at all"?** Not quite, as storage.stet warns. The log copes with any bytes that fail a block's checksum, and with any block that it wrote itself. It believes a block with a good checksum that it never wrote, such as one from another log, so a disk has to be zeroed before it's reused. Such a block can add a change that was never made here, or hide acknowledged commits. To tell them apart, each block would need an id for its log, which the caller would have to keep.
- **Should `open` refuse a disk that has other data in just its first block?** It overwrites that block, since it looks like its own first write, torn. To refuse it, a new disk would need a separate call to format it.
- **Does the log have to survive damage to blocks that were synced?** It never reads them back while it runs, so a long job's commit succeeds even if an early block of it has decayed. A crash just then can lose the job unreported. The alternative is to read a job back, or write it twice.
- **May the disk be much larger than the rings?** `open` reads all of it into memory, since last time's rings may have been larger. The alternative is to record their extent in the anchors.

## Rules that must always hold
1. A job whose commit was acknowledged is never lost, whenever the power fails.
2. A needed record is never overwritten before its forwarded copy is durable.
3. Each committed change is applied once, in the right order for its record, even if recovery itself is interrupted.
4. A job is applied whole or not at all, and nothing of an open or aborted job is ever applied.
5. A long job never blocks short ones, and the log never grows past the blocks that it was given.
6. A job is aborted only when the last ring is full of open jobs' records. Then it's the one holding the most space, and it's named.

## Other rules
- The last ring is full when compacting it wouldn't leave two sixteenths of its blocks free, each rounded up. Committed jobs are settled first. Jobs are then evicted, largest first, until it would, or until the job that needed the room is itself evicted.
- Of two jobs that hold the same space, the one that began earlier is evicted.
- A change that's larger than all the rings together is refused, and its job stays open.
- A commit whose versions would pass the largest Int is refused, and its job stays open.
- If a crash undoes an unsynced commit, it undoes every later one too.
- Jobs that are open at a crash are gone after it.
- After the disk or the store fails, the log refuses to write until it's opened again.
- The rings may be resized each time that the log is opened, but the block size may not.
- `open` changes nothing if it refuses: for a disk that holds something else, a store that has lost synced changes, or a log that lacks a change known to have been durable. To carry on from the store as it is, give it a blank disk.
- Damage to a job in the very last sync looks like a crash during that sync, and is only reported if the store has some of its changes.
- A disk in the older "GEN1" format is recovered, and written as "GEN2" from then on. Code that only knows "GEN1" takes those blocks to be torn, so to go back to it, checkpoint first and give it a blank disk.
