import crc
import ./simulated { SimulatedDisk, SimulatedStore }
import ./tests/helpers { filler }

with Device = SimulatedDisk(128, 64), Store = SimulatedStore()

fn Log.run_short_jobs(edit self, count: Int) {
  for number in 0..count {
    job = @begin("update")
    @append(job, "catalog", "{number}")
    @commit(job)
  }
}

test "the store gets committed jobs in the order of their commits, and no others" {
  var log = Log.open([8])
  (first, second, dropped) = (log.begin("first"), log.begin("second"), log.begin("dropped"))
  log.append(first, "scene", "c")
  log.append(second, "scene", "a")
  log.append(dropped, "scene", "x")
  log.append(second, "scene", "b")
  log.abort(dropped)
  expect Store.apply never called

  log.commit(second)
  log.commit(first)
  expect Store.history("scene").join("") == "abc"
}

test "a commit survives a power cut, and an open job doesn't" (seed: Int) {
  var log = Log.open([8])
  (kept, open) = (log.begin("kept"), log.begin("open"))
  log.append(open, "scene", "x")
  for letter in ["a", "b", "c"] { log.append(kept, "scene", letter) }
  log.commit(kept)

  Device.cut_power(seed)
  Store.cut_power(seed)
  lost = 3 - Store.history("scene").size
  expect Log.open([4, 4]).recovered_changes == lost
  expect Store.history("scene").join("") == "abc"
}

test "short jobs go round a ring many times" {
  var log = Log.open([4])
  log.run_short_jobs(100)
  Store.cut_power(each(0..5))
  _ = Log.open([4])
  expect Store.history("catalog") == List.filled_by(100, number => "{number}".into_bytes())
}

test "unsynced commits share a block and a sync" {
  var log = Log.open([8])
  (writes, syncs) = (Device.write_count, Device.sync_count)
  for letter in ["a", "b", "c"] {
    job = log.begin("update")
    log.append(job, "k", letter)
    log.commit_unsynced(job)
  }

  expect Store.apply never called
  log.sync()
  expect Store.history("k").join("") == "abc"
  expect Device.write_count == writes + 1 and Device.sync_count == syncs + 1
}

test "a job, a key or a change may be empty" {
  var log = Log.open([8])
  idle = log.begin("")
  log.commit(idle)
  job = log.begin("")
  log.append(job, "", "")
  log.commit(job)
  Store.cut_power(each(0..5))
  _ = Log.open([8])
  expect Store.history("").size == 1
}

test "a checkpoint leaves nothing to recover" {
  var log = Log.open([8])
  log.run_short_jobs(3)
  log.checkpoint()
  Store.cut_power(each(0..5))
  expect Log.open([8]).recovered_changes == 0 and Store.history("catalog").size == 3
}

test "a job that has ended takes no more calls" {
  var log = Log.open([8])
  job = log.begin("ended")
  log.append(job, "scene", "a")
  match each(0..4) {
    0 => log.commit(job)
    1 => log.commit_unsynced(job)
    2 => log.abort(job)
    else => log = Log.open([8])
  }

  next = log.begin("next")
  expect log.append(job, "scene", "b") fails JobError.not_open
  expect log.save(job, "") fails JobError.not_open
  expect log.go_back(job) fails JobError.not_open
  expect log.commit(job) fails JobError.not_open
  expect log.abort(job) fails JobError.not_open
  expect log.is_open(next)
}

test "a log whose storage has failed takes no more work, even if the storage comes back" {
  var log = Log.open([8])
  (job, other) = (log.begin("job"), log.begin("other"))
  log.append(job, "scene", "a")
  if each(true, false) {
    Device.sync.answer_next(each(:failed("worn out"), :timed_out))
    expect log.commit(job) fails StorageError.device(_)
  } else {
    Store.apply.answer_next(each(:failed("worn out"), :timed_out))
    expect log.commit(job) fails StorageError.store(_)
  }

  expect log.sync() fails Stopped {}
  expect log.checkpoint() fails Stopped {}
  expect log.append(other, "scene", "b") fails Stopped {}
  expect log.save(other, "") fails Stopped {}
  _ = Log.open([8])
  expect Store.history("scene").join("") == "a"
}

test "the rings have to fit on the disk" {
  expect Log.open([60, 3]) fails OpenError.disk_too_small(65)
  expect Log.open([59, 3]) succeeds
  expect RingSizes.of([]) is none and RingSizes.of([0, 3]) is none and RingSizes.of([9, 2]) is none
}

fn tile(number: Int) -> List<u8> { "tile {number.zero_pad(3)}".into_bytes() }

fn Ring.holds(self, job: Job) -> Bool {
  @extents_before(@tail).any(extent => extent.span.job == job.id)
}

test "a long job outlasts many laps of short ones, and is recovered from all the rings" {
  var log = Log.open([8, 4, 40])
  mosaic = log.begin("mosaic")
  for number in 0..30 {
    log.append(mosaic, "map", tile(number))
    log.run_short_jobs(3)
  }

  expect log.rings.all(each => each.holds(mosaic))
  Store.apply.answer_next(:failed("no power"))
  expect log.commit(mosaic) fails StorageError.store(_)
  expect Log.open([8, 4, 40]).recovered_changes == 30
  expect Store.history("map") == List.filled_by(30, tile)
}

test "committed and aborted jobs are dropped, and never reach the second ring" {
  var log = Log.open([8, 8])
  dropped = log.begin("dropped")
  log.append(dropped, "map", tile(0))
  log.abort(dropped)
  log.run_short_jobs(100)
  expect Device.write.calls.all(call => call.args.block < anchors.count + 8)
}

test "one change may be larger than a ring" {
  var log = Log.open([2, 1, 40])
  job = log.begin("mosaic")
  change = List.filled_by(2000, at => u8(at % 251))
  log.append(job, "map", change)
  Store.apply.answer_next(:failed("no power"))
  expect log.commit(job) fails StorageError.store(_)
  _ = Log.open([8])
  expect Store.history("map") == [change]
}

test "an idle job stays in the last ring while other long jobs come and go" {
  sizes: RingSizes = match each(0..3) {
    0 => [12]
    1 => [2, 12]
    else => [1, 1, 1, 12]
  }

  var log = Log.open(sizes)
  mosaic = log.begin("mosaic")
  for number in 0..20 { log.append(mosaic, "map", tile(number)) }
  for _ in 0..40 {
    strip = log.begin("strip")
    for number in 0..5 {
      log.append(strip, "strip", tile(number))
      log.run_short_jobs(2)
    }

    log.commit(strip)
  }

  Store.apply.answer_next(:failed("no power"))
  expect log.commit(mosaic) fails StorageError.store(_)
  _ = Log.open(sizes)
  expect Store.history("map") == List.filled_by(20, tile)
  expect Device.write.calls.all(call => call.args.block < blocks_needed(sizes))
}

test "a full last ring evicts the largest job, and not the oldest or the one that filled it" {
  var log = Log.open([2, 16])
  (oldest, largest, growing) = (log.begin("oldest"), log.begin("largest"), log.begin("growing"))
  log.append(oldest, "a", filler(50))
  log.append(largest, "b", filler(600))
  while log.evictions().is_empty() { log.append(growing, "c", filler(20)) }

  eviction = Eviction { job: largest, name: "largest", bytes: 604 }
  expect log.evictions() == [eviction]
  expect "{eviction}" == "the log is full, so it aborted largest, which held 604 bytes"
  expect log.append(largest, "b", "x") fails JobError.evicted(Eviction { name: "largest", .. })
  expect log.commit(largest) fails JobError.evicted(Eviction { name: "largest", .. })
  log.abort(largest)
  expect log.evictions().is_empty()

  log.commit(oldest)
  log.commit(growing)
  _ = Log.open([8])
  expect Store.history("a").size == 1 and Store.history("b").is_empty()
}

test "a job that outgrows the log evicts itself, having used nearly all of the last ring" {
  var log = Log.open([56])
  job = log.begin("runaway")
  for _ in 0..35 { log.append(job, "k", filler(97)) }
  expect log.append(job, "k", filler(97)) fails JobError.evicted(Eviction { name: "runaway", .. })
  expect log.run_short_jobs(100) succeeds
}

test "a job that's evicted while its commit is being written is never applied" {
  // The ring takes 204 bytes, so the commit either starts at its end or is cut in two.
  var log = Log.open([4])
  job = log.begin("unlucky")
  log.append(job, "k", filler(each(199, 200)))
  expect log.commit(job) fails JobError.evicted(_)
  log.run_short_jobs(each(0, 1))
  _ = Log.open([4])
  expect Store.history("k").is_empty()
}

test "committed jobs are settled before any job is evicted" {
  var log = Log.open([1, 16])
  for _ in 0..10 {
    job = log.begin("mosaic")
    log.append(job, "map", filler(800))
    log.commit_unsynced(job)
  }

  log.sync()
  expect Store.history("map").size == 10
}

test "a larger job that's only in a younger ring is spared, since evicting it wouldn't help" {
  var log = Log.open([40, 4])
  (older, younger) = (log.begin("older"), log.begin("younger"))
  log.append(older, "a", filler(400))
  log.run_short_jobs(20)
  log.append(younger, "b", filler(1200))
  expect log.evictions().map(eviction => eviction.name) == ["older"]
}

test "of two equal jobs, the one that began earlier is evicted" {
  var log = Log.open([8, 8])
  (earlier, later) = (log.begin("earlier"), log.begin("later"))
  log.append(later, "a", filler(300))
  log.append(earlier, "b", filler(300))
  log.run_short_jobs(20)
  expect log.evictions().map(eviction => eviction.name) == ["earlier"]
}

test "a change that's larger than the whole log is refused, and harms nobody" {
  var log = Log.open([4, 4])
  job = log.begin("mosaic")
  log.append(job, "map", "a")
  expect log.append(job, "map", filler(1022)) fails JobError.too_large
  log.commit(job)
  expect Store.history("map").join("") == "a"
}

test "the job that's entering a full last ring is evicted, if it's the largest" {
  var log = Log.open([16, 4])
  (smaller, entering) = (log.begin("smaller"), log.begin("entering"))
  log.append(smaller, "a", filler(190))
  log.run_short_jobs(4)
  log.append(entering, "b", filler(400))
  log.run_short_jobs(20)
  expect log.evictions().map(eviction => eviction.name) == ["entering"]
}

test "recovery doesn't start on a job that a power cut could still take back" {
  var log = Log.open([8])
  job = log.begin("job")
  for letter in ["a", "b"] { log.append(job, "scene", letter) }
  Device.sync.answer_next(:failed("the process died"))
  expect log.commit(job) fails StorageError.device(_)
  Store.fail_after(1)
  expect Log.open([8]) fails StorageError.store(_)

  Device.cut_power(each(0..10))
  Store.cut_power(each(0..5))
  _ = Log.open([8])
  expect Store.history("scene").join("") == "ab"
}

test "checkpoints write the anchors in turn" {
  var log = Log.open([8])
  for _ in 0..3 {
    log.run_short_jobs(1)
    log.checkpoint()
  }

  written = Device.write.calls.map(call => call.args.block)
  expect written.filter(index => index < anchors.count) == [0, 1, 0, 1]
}

test "a damaged block is reported if a commit needed it, and not otherwise" {
  var log = Log.open([8])
  log.run_short_jobs(2)
  log.checkpoint()
  log.run_short_jobs(3)

  // Blocks 0 and 1 are the anchors, 2 and 3 hold settled jobs, and 4 to 6 hold changes 3 to 5.
  damaged = each(0..8)
  Device.damage(damaged, 20)
  if 4 <= damaged <= 6 {
    missing = {
      _ = Log.open([8])
      0
    } catch OpenError.changes_missing(first) {
      first
    }

    expect missing == damaged - 1
  } else {
    expect Log.open([8]) succeeds
  }
}

test "storage that can't be read isn't taken to be empty" {
  var log = Log.open([8])
  log.run_short_jobs(1)
  match each(0..3) {
    0 => Device.read.answer_next(each(:failed("worn out"), :timed_out))
    1 => Store.version.answer_next(each(:failed("worn out"), :timed_out))
    else => Store.latest_version.answer_next(each(:failed("worn out"), :timed_out))
  }

  expect Log.open([8]) fails StorageError(_)
  expect Store.history("catalog").size == 1
}

test "a crowd of open jobs doesn't make the last ring thrash, and loses just its largest" {
  var log = Log.open([4, 56])
  crowd = List.filled_by(600, number => log.begin("{number}"))
  for number, job in crowd {
    log.append(job, "k", filler(if number % 30 == 0 { 5 } else { 21 }))
  }

  // Two of them fill a block, and a compaction copies at most 48 blocks to gain 4.
  expect Device.write_count <= 300 * (2 + 48 / 4)
  expect crowd.count(job => log.is_open(job)) >= 48 * 68 / 44
  for number in 0..600 by 30 { expect log.is_open(crowd[number]) }
}

test "a job isn't evicted while compacting would free just enough" {
  // Three blocks are in use, and the job has to fit in two, which take 136 bytes.
  var log = Log.open([4])
  (mosaic, dropped) = (log.begin("mosaic"), log.begin("dropped"))
  extra = each(0, 1)
  log.append(mosaic, "k", filler(132 + extra))
  log.append(dropped, "k", filler(if extra == 0 { 65 } else { 44 }))
  log.abort(dropped)
  log.run_short_jobs(5)
  expect log.is_open(mosaic) == (extra == 0)
}

test "sizes and versions that outgrow 16 and 32 bits are forwarded and recovered" {
  sizes: RingSizes = [2, 6]
  with Device = SimulatedDisk(1 << 17, blocks_needed(sizes)) {
    expect Store.apply("earlier", "", (1 << 32) - 2) is :done
    var log = Log.open(sizes)
    mosaic = log.begin("mosaic")
    (key, change) = (filler(70_000), List.filled_by(200_000, at => u8(at % 251)))
    log.append(mosaic, key, change)
    log.run_short_jobs(3)
    log.append(mosaic, key, "last")

    Store.apply.answer_next(:failed("no power"))
    expect log.commit(mosaic) fails StorageError.store(_)
    expect Log.open(sizes).recovered_changes == 2
    expect Store.history(key) == [change, copy "last".bytes]
    expect Store.latest_version() == :found((1 << 32) + 3)
  }
}

fn with_checksum(payload: [u8]) -> List<u8> { concat([payload, crc.crc32c(0, payload).le_bytes()]) }

test "a torn write doesn't bring back an old change that ends in its own checksum" {
  var log = Log.open([8])
  earlier = log.begin("earlier")
  log.append(earlier, "k", with_checksum("add 100"))
  log.commit(earlier)

  log = Log.open([8])
  torn = log.begin("torn")
  log.append(torn, "k", with_checksum("add 777"))
  Device.fail_after(1)
  expect log.commit(torn) fails StorageError.device(_)

  // Both jobs were written to block 2, and this leaves the earlier change inside the later job.
  Device.cut_power(852)
  expect Device.blocks[2].contains("add 100")
  _ = Log.open([8])
  expect Store.history("k") == [with_checksum("add 100")]
}

test "a commit that takes the very last version is recovered" {
  expect Store.apply("earlier", "", Int.max_value() - 1) is :done
  var log = Log.open([8])
  log.run_short_jobs(1)
  Store.cut_power(each(0..5))
  _ = Log.open([8])
  expect Store.history("catalog").size == 1
}

test "a job is recovered if there are versions left for it, and is otherwise refused" {
  var left = each(0..7), expected = ""
  expect Store.apply("earlier", "", Int.max_value() - left) is :done
  var log = Log.open([8])
  for letters in ["abc"[..each(0..=3)], "def"[..each(0..=3)]] {
    job = log.begin(letters)
    for letter in letters.bytes { log.append(job, "scene", [letter]) }
    if letters.size <= left {
      log.commit(job)
      left -= letters.size
      expected += letters
    } else {
      expect log.commit(job) fails JobError.out_of_versions
      expect log.is_open(job)
    }
  }

  Store.cut_power(each(0..3))
  _ = Log.open([8])
  expect Store.history("scene").join("") == expected.bytes
}

test "a job is recovered from last time's larger rings" {
  changes = List.filled_by(3000, number => "{number}".pad_end(1000).into_bytes())
  with Device = SimulatedDisk(4096, blocks_needed([8, 1024])) {
    var log = Log.open([8, 1024])
    mosaic = log.begin("mosaic")
    for change in changes { log.append(mosaic, "k", change) }
    log.commit(mosaic)

    Device.cut_power(1)
    Store.cut_power(1)
    expect Log.open([3]).recovered_changes > 0
  }

  expect Store.history("k") == changes
}

test "a disk that's blank but for its very last byte is refused" {
  with Device = SimulatedDisk(4096, 1000) {
    Device.damage(999, 4095)
    expect Log.open([8]) fails OpenError.not_a_log
    expect Device.write_count == 0
  }
}
