# Notes

## Rules that must always hold
1. A job whose commit was acknowledged is never lost, whenever the power fails.
2. A needed record is never overwritten before its forwarded copy is durable.
3. A job is applied whole or not at all, each change once and in the right order for its record, even if recovery itself is interrupted. That relies on the store accepting each change in the end. Nothing of an open or aborted job is ever applied, and nor is anything that a crash dropped.
4. A long job never blocks short ones, and the log never grows past the blocks that it was given.
5. A job is evicted only when the last ring is full of open jobs' records. Then it's the one holding the most space, and it's named. With blocks of 4096 bytes, a last ring of 16 blocks or more, and no more than eight jobs open at a time, none is evicted while they hold at most two thirds of the last ring's bytes, however they take turns. What a job holds is the count that its eviction would report. Saved and resumed jobs are open jobs.
6. Once a save has returned, no crash loses it, unless its job is aborted or evicted. The job is either applied or resumed, and never both. It's only ever resumed exactly as it was at its latest save, or at one that the crash interrupted.
7. Damage only loses a saved job if the damaged block held some of it, with the one rare exception in README.md's limits, where stale copies make a damaged job look whole. An opening that succeeds counts every saved job that it loses, and no other.
8. A job that has ended for good never comes back, whatever old copies of it remain on the disk. An end is for good once a later sync, synced commit, save or checkpoint has returned.
9. Opening evicts nothing. Ended jobs, dropped changes and repeated openings leave no lasting cost.
10. A job that has just gone back has exactly the changes that it had at its latest save, in order, and no other job has lost anything.
11. Within README.md's limit, one caller's deadline or cancellation never costs another job its work.
12. A disk and its store belong to one log at a time, and a log that has been replaced is never used again, nor are its handles. This one is the caller's to keep. The others rely on it, and the log doesn't check it.

## Other rules
Commits:
- A record's order is the order of commits, and within a job the order of its changes. The log takes no locks, so two open jobs may change the same record.
- A committed record is needed until the store has synced it. A later change never replaces an earlier one, since a change may be a delta.
- If a crash undoes an unsynced commit, it undoes every later one too.
- A commit whose versions would pass the largest Int is refused, and its job stays open.

Evictions:
- The last ring is full when compacting it wouldn't leave two sixteenths of its blocks free, each rounded up. All that a block holds of one job is copied as one piece. Committed jobs are settled first. Jobs are then evicted, largest first, until it would, or until the job that needed the room is itself evicted.
- A job's space is counted over all the rings, and only a job that's in the last ring, or entering it, can be evicted.
- Of two jobs that hold the same space, the one that began earlier is evicted. A resumed job began before any new one.

Saves:
- A job that saves again never counts against the limit on saved jobs, and nor does one that has ended.
- Once a saved job has ended, the log checkpoints at the next sync, synced commit or save, or when it next makes room.
- A saved job with no changes has no version to order its commit by, so that commit is always synced, with those before it.
- The list of resumed jobs is as it was when the log was opened, even after they end.
- If a crash undoes a saved job's commit, the job is resumed. A handle from before an opening is never open.
- A lost job is counted even if it had been aborted or evicted, so long as that wasn't yet for good. A job that the opening applied isn't counted.

Going back:
- The job keeps its handle, its name and its place in ties, and may go back any number of times. A resumed job goes back to the save that it was resumed at, until it saves again.
- It's refused as an append would be if the log has stopped, or the job was evicted or isn't open. Otherwise a job that has never saved fails with `never_saved`, and stays as it was.
- It evicts nothing, and ends the block that's being filled. With nothing to drop, it doesn't use the disk. It takes time in proportion to what all jobs have logged since that save and the rings still hold.
- The job then holds exactly what it did just after the save. The dropped bytes stay on the disk until their blocks are reused, but are never copied or applied.

Opening:
- The rings may be resized whenever there's no job to resume, but the block size may not. Rings that don't fit on the disk are refused for that first.
- `open` changes nothing if it refuses: for a disk that holds something else, a store that has lost synced changes, a log that lacks a change known to have been durable, or other rings than its saved jobs need. To carry on from the store as it is, give it a blank disk.
- Damage to a job in the very last sync looks like a crash during that sync, and is only reported if the store has some of its changes.

Older code:
- A disk in the older "GEN1" format is recovered, and written as "GEN2" from then on. Code that only knows "GEN1" takes those blocks to be torn, so to go back to it, checkpoint first and give it a blank disk.
- Code from before jobs could save drops saved jobs, and can't recover their commits. To go back to it, end them and checkpoint first.
- Code from before jobs could go back takes a block to be torn if it has bytes that a job wrote after going back. To return to that code, end those jobs and checkpoint first, and give it a blank disk.
