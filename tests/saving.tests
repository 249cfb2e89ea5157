// What a save does to a log that keeps running.

import xxh { Xxh64 }
import ../genlog { Job, JobError, Log }
import ../internal/anchors
import ../internal/saves { Roster }
import ../simulated { SimulatedDisk, SimulatedStore }
import ../storage { Device, Store }
import ./helpers { filler, saved_job }

with Device = SimulatedDisk(128, 100), Store = SimulatedStore()

// Returns the serial numbers that each anchor's roster lists.
fn rosters() -> List<List<Int>> {
  Device.blocks[..anchors.count].map(bytes => {
    roster = Roster.decode(anchors.decode(bytes)?.roster else []) else panic("no roster")
    roster.jobs.map(job => job.serial)
  })
}

test "a save applies earlier commits and nothing of its own job, and leaves the disk synced" {
  var log = Log.open([8])
  (mosaic, update) = (log.begin("mosaic"), log.begin("update"))
  log.append(mosaic, "k", "1")
  log.append(update, "k", "2")
  log.commit_unsynced(update)
  log.save(mosaic, "note")
  expect Store.history("k").join("") == "2"
  expect Device.overwritten.is_empty() and rosters() == [[1], [1]]

  log.save(mosaic, "")
  log.append(mosaic, "k", "3")
  log.commit(mosaic)
  expect Store.history("k").join("") == "213"
}

test "a save doesn't write the whole job again" {
  var log = Log.open([8, 80])
  job = saved_job(edit log, "mosaic", "mosaic", [filler(3000)])
  earlier = Device.write_count
  log.save(job, "again")
  expect Device.write_count - earlier <= 1 + anchors.count
}

test "a save holds at most 32 bytes more than its note, and the name just once" {
  var log = Log.open(List.filled(each(0, 40), u32(1)) + [40])
  job = log.begin("n".repeat(200))
  again = each(0, 9)
  log.save(job, filler(200))
  for _ in 0..again { log.save(job, "") }
  log.append(job, "k", filler(5000)) catch JobError.evicted(_) {}
  expect 400 <= log.evictions()[0].bytes - 5004 <= 400 + 32 * (1 + again)
}

test "a note that's larger than the whole log is refused, and harms nobody" {
  var log = Log.open([4, 4])
  job = saved_job(edit log, "mosaic")
  named = log.begin("n".repeat(1025))
  earlier = Device.write_count
  expect log.save(job, filler(1025)) fails JobError.too_large
  expect log.save(named, "") fails JobError.too_large
  expect Device.write_count == earlier and log.is_open(job) and log.is_open(named)
}

test "a job that's evicted by its own save leaves the roster, and can't save again" {
  var log = Log.open([8])
  job = saved_job(edit log, "mosaic")
  expect log.save(job, filler(1000)) fails JobError.evicted(_)
  expect log.save(job, "") fails JobError.evicted(_)
  expect rosters() == [[], []]
}

test "a save beyond the limit is refused until another saved job ends" {
  (block_size, limit) = each((128, 2), (4096, 64))
  with Device = SimulatedDisk(block_size, 40) {
    var log = Log.open([8, 30])
    saved = List.filled_by(limit, _ => saved_job(edit log, "saved"))
    extra = log.begin("extra")
    expect log.save(extra, "") fails JobError.too_many_saves(_)
    expect log.is_open(extra) and log.save(saved[0], "again") succeeds

    if each(true, false) { log.abort(saved[0]) } else { log.commit_unsynced(saved[0]) }
    expect log.save(extra, "") succeeds
  }
}

test "an abort needs no disk, and leaves the roster at the next sync of any kind" {
  var log = Log.open([8, 16])
  (aborted, kept) = (saved_job(edit log, "aborted"), saved_job(edit log, "kept"))
  earlier = (Device.write_count, Device.sync_count)
  log.abort(aborted)
  expect (Device.write_count, Device.sync_count) == earlier

  match each(0..4) {
    0 => log.sync()
    1 => log.commit(log.begin("empty"))
    2 => log.save(kept, "")
    else => log.checkpoint()
  }

  expect rosters() == [[2], [2]] and Device.overwritten.is_empty()
}

test "an aborted job leaves the roster before its blocks are used again" {
  var log = Log.open(List.filled(each(0, 1), u32(4)) + [8])
  log.abort(saved_job(edit log, "aborted"))
  first_block = Device.blocks[anchors.count]
  while Device.blocks[anchors.count] == first_block {
    job = log.begin("never synced")
    log.append(job, "k", filler(50))
    log.abort(job)
  }

  expect rosters() == [[], []]
}

test "no other block is unsynced while the roster changes" {
  var log = Log.open([8])
  log.abort(saved_job(edit log, "aborted"))
  log.append(log.begin("other"), "k", filler(100))
  Device.fail_after(each(0..5))
  expect log.sync() fails _
  expect Device.overwritten.size <= 1
}

test "a saved job with no changes commits after the jobs before it" {
  var log = Log.open([8])
  (idle, update) = (log.begin("idle"), log.begin("update"))
  log.save(idle, "")
  log.append(update, "k", "1")
  log.commit_unsynced(update)
  log.commit_unsynced(idle)
  expect not log.is_open(idle) and rosters() == [[], []]
  expect Store.history("k").size == 1
}

fn digest_of_writes() -> u64 {
  var written = Xxh64()
  for call in Device.write.calls {
    written.add(concat([[u8(call.args.block)], call.args.bytes]))
  }

  written.digest()
}

// The figures come from the code as it was before jobs could save.
test "a log in which no job saves writes just what it always did" {
  for _ in 0..3 {
    var log = Log.open([4, 2, 16])
    (mosaic, runaway) = (log.begin("mosaic"), log.begin("runaway"))
    for number in 0..100 {
      update = log.begin("update")
      log.append(update, "catalog", "{number}")
      log.append(mosaic, "map", "")
      log.append(runaway, "k", filler(20)) catch JobError.evicted(_) {}
      if number % 7 == 0 { log.abort(update) } else { log.commit_unsynced(update) }
      if number % 3 == 0 { log.sync() }
    }

    log.commit(mosaic)
  }

  expect Device.write_count == 1287 and Device.sync_count == 1092
  expect digest_of_writes() == 17095975792799353327
}

// The figures come from the code as it was before jobs could go back, so its disks still open.
test "a log in which no job goes back writes just what it always did" {
  for _ in 0..3 {
    var log = Log.open([4, 2, 40])
    mosaic = log.resumed().first()?.job else log.begin("mosaic")
    for number in 0..30 {
      log.append(mosaic, "map", "{number}")
      if number % 7 == 0 { log.save(mosaic, "{number}") }
      short = saved_job(edit log, "short", "short", [filler(number)])
      if number % 3 == 0 { log.abort(short) } else { log.commit_unsynced(short) }
    }

    log.sync()
  }

  expect Device.write_count == 754 and Device.sync_count == 830
  expect digest_of_writes() == 15739371810436540216
}
