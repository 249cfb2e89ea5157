# Reviews

## 2027-01-08, at 4835d2d
One bug, which costs time and no data. Blocks are 4096 bytes below, unless it says otherwise.

### Bug: evictions among many open jobs take minutes
**Input.** Open rings [32, 1024]. For each n in 0..130,000, begin a job and append 60 bytes to "scene/{n}". Leave the jobs open, and carry on past `evicted`.

**The right answer** is to evict what doesn't fit in about a second, since the log is only 4 MiB. With n padded to six digits, the same run logs more bytes, evicts 88,064 jobs and takes 0.4 s.

**What it did.** It evicted 87,359 jobs and took 257 s.

Short jobs meet it too. On rings [1024], leave 45,000 jobs open with 60 bytes each on "k". Then run 10,000 jobs that each append 100 bytes and commit. That took 95 s. Both inputs overfill the log with small open jobs, and I saw nothing like it with up to 64 large ones.

### What was tried and held
- About 960,000 random runs of 40 crashes each, against a model of what callers are promised. They had blocks of 128 to 4096 bytes, 1 to 8 rings, up to 128 open jobs, random mixes of saving, going back and ending, empty keys and changes, and changes that look like the log's own saves and commits. No commit or save was lost, no dropped change was applied, and nothing was evicted within README.md's formula.
- 2, 8 and 64 saved jobs in a last ring of 8,192 blocks, up to 78% full, through 40 crashes while one kept going back. Every job resumed, and no `open` took over 0.1 s. Damaging ten blocks lost jobs, as README.md allows, and opening was as quick.
- Another log's whole disk as a key, a change and a note. A name of 70,000 bytes. 3,001 rings on blocks of 128 bytes. Importing the package from another project.

### Gaps for the owner to decide
Each is allowed by README.md, NOTES.md or a comment in the code, but could hurt a user. The rings are [8, 16] unless others are given.

1. **Should `open` name a saved job that it can't find?** Save a job, run 20 updates and flip a byte of its one block. `open` succeeds and lists nothing. Restoring the byte doesn't bring the job back, so one bad read would lose it for good. The same disk cut to 10 blocks opens with rings [8], and also says nothing.
2. **Should a `Log` refuse work once its disk has been opened again?** Open twice, commit through the first `Log` and cut the power. In one of four tries the acknowledged commit was lost unreported, and in the others `open` failed with `changes_missing`. Only storage.stet says that one log uses a disk at a time.
3. **Should a handle from another log be refused?** Begin a job, and move to a blank disk, as NOTES.md advises after a refusal. The new log's first job saves and appends. `go_back` with the old handle drops that change, and the new job then commits without it or any error.
4. **Should idle small jobs be able to shut out every larger one?** In the bug's second input, 9,964 of the 10,000 short jobs were evicted, each as the largest, and no idle job ever was.
5. **Should replaced notes give up their space?** A job that only saves a note of 1,000 bytes is evicted at its 65th save.
6. **Should a change that could never fit be refused?** A job that had saved 10,000 bytes appended 90,000, which is just under the limit for `too_large`. It was evicted, and so lost its save.

These behave as the owner has already settled: a reused disk is believed, foreign data in the first block is overwritten, decay can lose the last commit unreported, and a larger job that's only in a younger ring is spared.
