# Notes

## Open questions
1. Should `open` have a way to carry on when both anchor blocks are unreadable? Resuming jobs from the rings alone would break rule 10, and dropping them would break rules 15 and 16, so it fails.
2. Is README.md's one exception to rule 15 acceptable? Two disks with different damage can read exactly alike, and need different jobs given up. Closing that would take a new format, or an `open` that rewrites the rings.

## Rules that must always hold
1. A job whose commit was acknowledged is never lost, whenever the power fails.
2. A needed record is never overwritten before its forwarded copy is durable.
3. Each committed change is applied once, in the right order for its record, even if recovery itself is interrupted.
4. A job is applied whole or not at all. Nothing of an open or aborted job is ever applied, and nor is anything that a crash dropped.
5. A long job never blocks short ones, and the log never grows past the blocks that it was given.
6. A job is aborted only when the last ring is full of open jobs' records. Then it's the one holding the most space, and it's named.
7. With blocks of 4096 bytes, a last ring of 16 blocks or more, and no more than eight jobs open at a time, no job is evicted while the open jobs hold at most two thirds of the last ring's bytes, however they take turns. What a job holds is the count that its eviction would report. Saved and resumed jobs are open jobs.
8. Once a save has returned, no crash loses it, unless its job is aborted or evicted. The job is either resumed or applied, and never both.
9. A job is only ever resumed exactly as it was at its latest save, or at one that the crash interrupted. If a block of it decays, it may be lost instead.
10. A job that has ended for good never comes back, whatever old copies of it remain on the disk. An end is for good once a later sync, synced commit, save or checkpoint has returned.
11. Opening evicts nothing. Ended jobs, dropped changes and repeated openings leave no lasting cost.
12. A log in which no job saves makes no more writes or syncs than it did before jobs could save.
13. A job that has just gone back has exactly the changes that it had at its latest save, in order.
14. Going back drops nothing of any other job.
15. A saved job is never lost to damage in a block that held none of it.
16. An opening that succeeds counts every saved job that it loses, and no other.
17. Within README.md's limit, one caller's deadline or cancellation never costs another job its work.
18. A disk and its store belong to one log at a time, and a log that has been replaced is never used again, nor are its handles. This one is the caller's to keep. The others rely on it, and the log doesn't check it.

## Other rules
- The last ring is full when compacting it wouldn't leave two sixteenths of its blocks free, each rounded up. All that a block holds of one job is copied as one piece. Committed jobs are settled first. Jobs are then evicted, largest first, until it would, or until the job that needed the room is itself evicted.
- A job's space is counted over all the rings, and only a job that's in the last ring, or entering it, can be evicted.
- Of two jobs that hold the same space, the one that began earlier is evicted. A resumed job began before any new one.
- A record's order is the order of commits, and within a job the order of its changes. The log takes no locks, so two open jobs may change the same record.
- A committed record is needed until the store has synced it. A later change never replaces an earlier one, since a change may be a delta.
- A change that's larger than all the rings together is refused, and its job stays open. So is a note that's larger, and a job's first save counts its name with the note.
- The ring sizes are stored in the anchor blocks, and those that don't fit there go in each job's first save. With more than about 40 rings on blocks of 128 bytes, or 2,700 on blocks of 4096, that save then adds more than 32 bytes. It isn't refused for that.
- Going back syncs nothing, so it doesn't make an earlier commit or end permanent.
- A job that saves again never counts against the limit on saved jobs, and nor does one that has ended.
- Once a saved job has ended, the log checkpoints at the next sync, synced commit or save, or when it next makes room.
- A saved job with no changes has no version to order its commit by, so that commit is always synced, with those before it.
- A commit whose versions would pass the largest Int is refused, and its job stays open.
- If a crash undoes an unsynced commit, it undoes every later one too.
- Jobs that are open at a crash are gone after it, unless they have saved.
- The list of resumed jobs is as it was when the log was opened, even after they end.
- After the disk or the store fails, the log refuses to write until it's opened again.
- The rings may be resized whenever the log is opened with no job to resume, but the block size may not. Rings that don't fit on the disk are refused for that first.
- `open` changes nothing if it refuses: for a disk that holds something else, a store that has lost synced changes, a log that lacks a change known to have been durable, or other rings than its saved jobs need. To carry on from the store as it is, give it a blank disk.
- Another log's valid block is believed, so a disk has to be zeroed before it's reused.
- A disk with other data in just its first block counts as blank, and that block is overwritten.
- The log relies on synced blocks staying as they were written. If one decays, a crash just after its job's commit can lose that job unreported.
- A lost job is counted even if it had been aborted or evicted, so long as that wasn't yet for good.
- Damage to a job in the very last sync looks like a crash during that sync, and is only reported if the store has some of its changes.
- A disk in the older "GEN1" format is recovered, and written as "GEN2" from then on. Code that only knows "GEN1" takes those blocks to be torn, so to go back to it, checkpoint first and give it a blank disk.
- Code from before jobs could save drops saved jobs, and can't recover their commits. To go back to it, end them and checkpoint first.
- Code from before jobs could go back takes a block to be torn if it has bytes that a job wrote after going back. To return to that code, end those jobs and checkpoint first, and give it a blank disk.
