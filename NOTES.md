# Notes

## Open questions
None.

## Rules that must always hold
1. A job whose commit was acknowledged is never lost, whenever the power fails.
2. A needed record is never overwritten before its forwarded copy is durable.
3. Each committed change is applied once, in the right order for its record, even if recovery itself is interrupted.
4. A job is applied whole or not at all, and nothing of an open or aborted job is ever applied.
5. A long job never blocks short ones, and the log never grows past the blocks that it was given.
6. A job is aborted only when the last ring is full of open jobs' records. Then it's the one holding the most space, and it's named.
7. With blocks of 4096 bytes, a last ring of 16 blocks or more, and no more than eight jobs open at a time, no job is evicted while the open jobs hold at most two thirds of the last ring's bytes, however they take turns. What a job holds is the count that its eviction would report.

## Other rules
- The last ring is full when compacting it wouldn't leave two sixteenths of its blocks free, each rounded up. All that a block holds of one job is copied as one piece. Committed jobs are settled first. Jobs are then evicted, largest first, until it would, or until the job that needed the room is itself evicted.
- A job's space is counted over all the rings, and only a job that's in the last ring, or entering it, can be evicted.
- Of two jobs that hold the same space, the one that began earlier is evicted.
- A record's order is the order of commits, and within a job the order of its changes. The log takes no locks, so two open jobs may change the same record.
- A committed record is needed until the store has synced it. A later change never replaces an earlier one, since a change may be a delta.
- A change that's larger than all the rings together is refused, and its job stays open.
- A commit whose versions would pass the largest Int is refused, and its job stays open.
- If a crash undoes an unsynced commit, it undoes every later one too.
- Jobs that are open at a crash are gone after it.
- After the disk or the store fails, the log refuses to write until it's opened again.
- The rings may be resized each time that the log is opened, but the block size may not.
- `open` changes nothing if it refuses: for a disk that holds something else, a store that has lost synced changes, or a log that lacks a change known to have been durable. To carry on from the store as it is, give it a blank disk.
- Another log's valid block is believed, so a disk has to be zeroed before it's reused.
- A disk with other data in just its first block counts as blank, and that block is overwritten.
- The log relies on synced blocks staying as they were written. If one decays, a crash just after its job's commit can lose that job unreported.
- Damage to a job in the very last sync looks like a crash during that sync, and is only reported if the store has some of its changes.
- A disk in the older "GEN1" format is recovered, and written as "GEN2" from then on. Code that only knows "GEN1" takes those blocks to be torn, so to go back to it, checkpoint first and give it a blank disk.
