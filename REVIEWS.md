# Reviews

## 2027-01-08, at 4835d2d
One bug, which costs time and no data. Blocks are 4096 bytes below, unless it says otherwise.

### Bug: evictions among many open jobs take minutes
**Input.** Open rings [32, 1024]. For each n in 0..130,000, begin a job and append 60 bytes to "scene/{n}". Leave the jobs open, and carry on past `evicted`.

**The right answer** is to evict what doesn't fit in about a second, since the log is only 4 MiB. With n padded to six digits, the same run logs more bytes, evicts 88,064 jobs and takes 0.4 s.

**What it did.** It evicted 87,359 jobs and took 257 s.

Short jobs meet it too. On rings [1024], leave 45,000 jobs open with 60 bytes each on "k". Then run 10,000 jobs that each append 100 bytes and commit. That took 95 s. Both inputs overfill the log with small open jobs, and I saw nothing like it with up to 64 large ones.

### What was tried and held
- About 960,000 random runs of 40 crashes each, against a model of what callers are promised. They had blocks of 128 to 4096 bytes, 1 to 8 rings, up to 128 open jobs, random mixes of saving, going back and ending, empty keys and changes, and changes that look like the log's own saves and commits. No commit or save was lost, no dropped change was applied, and nothing was evicted within README.md's formula.
- 2, 8 and 64 saved jobs in a last ring of 8,192 blocks, up to 78% full, through 40 crashes while one kept going back. Every job resumed, and no `open` took over 0.1 s. Damaging ten blocks lost jobs, as README.md allows, and opening was as quick.
- Another log's whole disk as a key, a change and a note. A name of 70,000 bytes. 3,001 rings on blocks of 128 bytes. Importing the package from another project.

### Gaps for the owner to decide
Each is allowed by README.md, NOTES.md or a comment in the code, but could hurt a user. The rings are [8, 16] unless others are given.

1. **Should `open` name a saved job that it can't find?** Save a job, run 20 updates and flip a byte of its one block. `open` succeeds and lists nothing. Restoring the byte doesn't bring the job back, so one bad read would lose it for good. The same disk cut to 10 blocks opens with rings [8], and also says nothing.
2. **Should a `Log` refuse work once its disk has been opened again?** Open twice, commit through the first `Log` and cut the power. In one of four tries the acknowledged commit was lost unreported, and in the others `open` failed with `changes_missing`. Only storage.stet says that one log uses a disk at a time.
3. **Should a handle from another log be refused?** Begin a job, and move to a blank disk, as NOTES.md advises after a refusal. The new log's first job saves and appends. `go_back` with the old handle drops that change, and the new job then commits without it or any error.
4. **Should idle small jobs be able to shut out every larger one?** In the bug's second input, 9,964 of the 10,000 short jobs were evicted, each as the largest, and no idle job ever was.
5. **Should replaced notes give up their space?** A job that only saves a note of 1,000 bytes is evicted at its 65th save.
6. **Should a change that could never fit be refused?** A job that had saved 10,000 bytes appended 90,000, which is just under the limit for `too_large`. It was evicted, and so lost its save.

These behave as the owner has already settled: a reused disk is believed, foreign data in the first block is overwritten, decay can lose the last commit unreported, and a larger job that's only in a younger ring is spared.

## 2027-01-08, second review, at c61b870
One bug, which loses saved jobs. Blocks are 4096 bytes below, unless it says otherwise. An update is a short job that commits 60 bytes to "u".

### Bug: one bad block loses saved jobs that it never held
**Input.** Open rings [32, 16, 64], and begin 64 jobs named "1" to "64", in that order. From "64" down to "1", each appends 2,000 bytes to "k" and saves "s". Run 30 updates and cut the power. Call `disk.damage(37, 100)`, and open the log again. Block 37 only holds bytes of jobs "1" and "2".

**The right answer** is to resume "3" to "64" at least. README.md says of a decayed block that "a saved job that it held may be left out", and every block of those 62 jobs is intact. Without the damage, all 64 resume.

**What it did.** It resumed "1" and "2" alone, with no error or eviction. The other 62 are gone for good, even if the byte is restored.

It doesn't depend on that order. On the same rings, I had 4, 8 or 64 jobs append and save at random, and damaged each block in turn. On 107 of 900 disks, some block lost a job that it didn't hold. It never happened on 300 disks with a single ring.

### What was tried and held
- 300,000 runs of 30 crashes each, against the model in tests/saved_crashes.tests, on blocks of 128 to 427 bytes and harsher storage. A write or an apply took effect even when it reported failure, and a power cut could leave any block that the log had ever written. All but two runs held, and those are gap 6.
- A change of 300 MB, blocks of 256 MiB, a ring of a million blocks of 128 bytes, 16,384 saved jobs on blocks of 1 MiB, and a job that saved and went back a million times. Every job resumed, and no `open` took over 1.2 s.
- 200,000 updates beside a job that held 86% of rings [4096] took 2.8 s, and evicted nothing.
- Damage to 30 blocks of tiles that were all zeros, in a log of 128 MiB. `open` left out 30 of the 64 jobs, and took 0.1 s.
- Restoring just the disk, or just the store, from before a saved job's commit. Each was refused, and restoring both resumed the job.

### Gaps for the owner to decide
These are in addition to the first review's. The rings are [8, 16].

1. **Should one caller's deadline stop the log for every job?** Commit a short job inside `tasks.within`, after its time has run out. It fails with "the log's disk failed: the call was interrupted", though the disk is healthy. An open mosaic's commit then fails with `Stopped`, so its unsaved work is lost. README.md doesn't mention canceled tasks.
2. **Should a change that the store always refuses shut the log for good?** Use a store that refuses an empty key. Save a mosaic, and commit a job that changes "k" and then "". The commit fails with half of that job in the store. Every later `open` fails in the same way, so the mosaic can't be resumed.
3. **Should storage.stet say that a store belongs to one log?** It only says so of the disk. Open two logs, on two disks and one store, and commit a change to "k" through each. Cut the store's power, and open both. With 63 of 100 seeds an acknowledged commit was lost, and neither `open` failed.
4. **Should an eviction still be named after a crash?** Save a job of 70,000 bytes, and run five updates, the last of which evicts it. Cut the power before its owner has asked. After `open`, both `resumed()` and `evictions()` are empty.
5. **Should an aborted job come back when a later commit has survived?** Save a job, abort it, and redo its work in a new job. Call `disk.fail_after(2)`, commit the new job and cut the power. The new job is applied and the old one is resumed, so an owner who finishes every resumed job does the work twice. README.md allows this.
6. **Does storage.stet allow a disk too much, with "anything at all"?** One power cut erased an unsynced commit's block. A second, during `open`, left that block's bytes in block 0 or 1, and the next `open` applied the commit. After a third cut, during that `open`, the log was refused with `changes_missing`. A real disk is unlikely to do this, and `SimulatedDisk` doesn't.
