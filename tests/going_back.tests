// A job goes back to its latest save.

import ../genlog { Job, JobError, Log, Stopped }
import ../storage { Device, StorageError, Store }
import ./helpers { changes, update }
import ./machine { Machine }

with Device, Store = Machine(4096, 26)

fn append_all(edit log: Log, job: Job, logged: [List<u8>]) {
  for body in logged { log.append(job, "k", body) }
}

test "a job drops what it appended since its save, and carries on" {
  var log = Log.open([8, 16])
  m = log.begin("m")
  log.append(m, "k", "1")
  log.save(m, "a")
  for body in ["2", "3"] { log.append(m, "k", body) }
  expect log.go_back(m) == "a".bytes and Store.history("k").is_empty()
  log.append(m, "k", "4")
  log.commit(m)
  expect Store.history("k").join(" ") == "1 4"
}

test "going back twice gets the latest save both times" {
  var log = Log.open([8, 16])
  m = log.begin("m")
  for (body, note) in [("1", "a"), ("2", "b")] {
    log.append(m, "k", body)
    log.save(m, note)
  }

  log.append(m, "k", "3")
  for _ in 0..2 { expect log.go_back(m) == "b".bytes }
  log.commit(m)
  expect Store.history("k").join(" ") == "1 2"
}

test "a job that has never saved is refused, and stays as it was" {
  var log = Log.open([8, 16])
  m = log.begin("m")
  log.append(m, "k", "1")
  expect log.go_back(m) fails JobError.never_saved
  expect "{JobError.never_saved}" == "the job has no save to go back to"
  log.commit(m)
  expect Store.history("k").join(" ") == "1"
  expect log.go_back(m) fails JobError.not_open
}

test "going back drops nothing of the jobs that share its blocks" {
  var log = Log.open([8, 16])
  (p, q) = (log.begin("p"), log.begin("q"))
  for job in [p, q] { log.save(job, "") }
  for body in changes("", 20, 500) {
    for (job, key) in [(p, "p"), (q, "q")] {
      log.append(job, key, body)
      update(edit log, 10)
    }
  }

  expect log.go_back(p).is_empty()
  for job in [p, q] { log.commit(job) }
  expect Store.history("p").is_empty() and Store.history("q") == changes("", 20, 500)
  expect Store.history("u").size == 400
}

test "dropped changes give up their space, however often a job goes back" {
  var log = Log.open([16])
  m = log.begin("m")
  append_all(edit log, m, changes("kept", 20))
  log.save(m, "s")
  for _ in 0..100 {
    append_all(edit log, m, changes("dropped", 20))
    expect log.go_back(m) == "s".bytes
  }

  expect log.evictions() == []
  log.commit(m)
  expect Store.history("k") == changes("kept", 20)
}

test "a job isn't evicted for what it has dropped" {
  var log = Log.open([16])
  a = log.begin("a")
  append_all(edit log, a, changes("kept", 10))
  log.save(a, "s")
  append_all(edit log, a, changes("dropped", 25))
  _ = log.go_back(a)

  b = log.begin("b")
  log.save(b, "t")
  while log.evictions().is_empty() {
    append_all(edit log, b, changes("b", 1)) catch JobError.evicted(_) {}
  }

  expect log.evictions().map(eviction => eviction.name) == ["b"]
  expect log.go_back(b) fails JobError.evicted(_)
  log.commit(a)
  expect Store.history("k") == changes("kept", 10)
}

test "a resumed job goes back to the save that it was resumed at, until it saves again" {
  var log = Log.open([8, 16])
  first = log.begin("m")
  log.append(first, "k", "1")
  log.save(first, "a")
  Device.crash(1)
  log = Log.open([8, 16])

  m = log.resumed()[0].job
  log.append(m, "k", "2")
  expect log.go_back(m) == "a".bytes
  log.append(m, "k", "3")
  log.save(m, "b")
  log.append(m, "k", "4")
  expect log.go_back(m) == "b".bytes
  log.commit(m)
  expect Store.history("k").join(" ") == "1 3"
}

test "a job that goes back holds what it did at its save, and keeps its name and place in ties" {
  var log = Log.open([16])
  jobs = [log.begin("older"), log.begin("newer")]
  for job in jobs { log.save(job, "") }
  returning = each(jobs)
  for _ in 0..each(1, 300) {
    log.append(returning, "k", "dropped")
    _ = log.go_back(returning)
  }

  for job in jobs { append_all(edit log, job, changes("", 29)) }
  [eviction] = log.evictions() else panic("one eviction")
  expect eviction.job == jobs[0] and eviction.name == "older"
  expect eviction.bytes == 13 + "older".size + 29 * 1004
}

test "going back costs one write and no sync, or nothing if there's nothing to drop" {
  var log = Log.open([8, 16])
  m = log.begin("m")
  append_all(edit log, m, changes("kept", 20))
  log.save(m, "s")
  append_all(edit log, m, changes("dropped", each(1, 25)))
  (writes, syncs) = (Device.disk.write_count, Device.disk.sync_count)
  _ = log.go_back(m)
  expect Device.disk.write_count == writes + 1 and Device.disk.sync_count == syncs

  log.append(log.begin("other"), "k", "")
  earlier = (Device.disk.write_count, Device.disk.sync_count)
  _ = log.go_back(m)
  expect (Device.disk.write_count, Device.disk.sync_count) == earlier
}

test "a failure while going back stops the log, which comes before any other refusal" {
  var log = Log.open([8, 16])
  (m, unsaved, aborted) = (log.begin("m"), log.begin("unsaved"), log.begin("aborted"))
  log.abort(aborted)
  log.save(m, "s")
  log.append(m, "k", "dropped")
  Device.disk.fail_after(0)
  expect log.go_back(m) fails StorageError.device(_)
  for job in [m, unsaved, aborted] { expect log.go_back(job) fails Stopped }
}

// Makes attempts that differ in length, so that each leaves bytes beyond the next, and then
// commits.
fn go_back_and_commit(edit log: Log, m: Job, saves_again: Bool) {
  for count in [5, 3] {
    // Read from the wrong place, these would look like a commit of the first version.
    append_all(edit log, m, List.filled(count, List.filled_by(99 + count, at => u8(at % 2))))
    update(edit log, 2)
    _ = log.go_back(m)
  }

  log.append(m, "k", "2")
  if saves_again { log.save(m, "b") }
  log.append(m, "k", "dropped")
  _ = log.go_back(m)
  log.append(m, "k", "3")
  log.commit(m)
}

test "a job that goes back is at a save or is applied, whenever the disk fails" {
  set_time_limit(120s)
  (saves_again, was_resumed, seed) = (each(false, true), each(false, true), each(0..3))
  outcomes: List<Text> = if saves_again { ["a/1", "b/12", "/123"] } else { ["a/1", "/13"] }
  var calls = 0, has_committed = false, seen = Set<Size>()
  while not has_committed {
    with Device, Store = Machine(256, 16) {
      var log = Log.open([2, 12]), m = log.begin("m")
      log.append(m, "k", "1")
      log.save(m, "a")
      if was_resumed {
        log = Log.open([2, 12])
        m = log.resumed()[0].job
      }

      Device.disk.fail_after(calls)
      has_committed = go_back_and_commit(edit log, m, saves_again) succeeds
      Device.crash(3 * calls + seed)
      log = Log.open([2, 12])
      notes = log.resumed().map(each => each.note).join("").utf8_lossy()
      for each in log.resumed() { log.commit(each.job) }
      reached = try outcomes.find("{notes}/{Store.history("k").join("").utf8_lossy()}")
      expect reached == outcomes.size - 1 or not has_committed
      seen.add(reached)
    }

    calls += 1
  }

  expect seen.size == outcomes.size
}

test "a decayed block never puts dropped changes in a job that has committed" {
  with Device, Store = Machine(128, 42) {
    var log = Log.open([40])
    m = log.begin("m")
    log.save(m, "s")
    append_all(edit log, m, changes("dropped", 4, 50))
    _ = log.go_back(m)
    append_all(edit log, m, changes("kept", 4, 50))
    Store.apply.answer_next(:failed("no power"))
    expect log.commit(m) fails StorageError.store(_)

    damaged = each(0..12)
    is_needed = damaged == 2 or damaged >= 7 and Device.disk.blocks[damaged].contains("GEN2")
    Device.disk.damage(damaged, 20)
    _ = Log.open([40])
    expect Store.history("k") == if is_needed { [] } else { changes("kept", 4, 50) }
  }
}
