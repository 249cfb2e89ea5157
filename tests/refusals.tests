// What a caller is told when the log refuses work or loses it, in the very words.

import ../genlog { Log, OpenError }
import ../simulated { SimulatedDisk }
import ../storage { Device, Store, Version }
import ./helpers { filler, listed, saved_job, update }
import ./machine { Machine }

with Device, Store = Machine(4096, 26)

// Returns the text of a call's failure, or nothing if it succeeds.
fn failure_of<E: Shown>(call: fn() fails E) -> Text {
  call() catch e { return "{e}" }
  ""
}

test "without either anchor, opening writes nothing and fails, until it's given a blank disk" {
  var log = Log.open([8, 16])
  log.abort(saved_job(edit log, "m"))
  log.sync()
  update(edit log, 3)
  Device.crash(1)
  for anchor in [0, 1] { Device.disk.damage(anchor, 20) }
  writes = Device.disk.write_count
  expect failure_of(() => { _ = Log.open([8, 16]) })
    == "the log's disk failed: both copies of the list of saved jobs are damaged"
  expect Device.disk.write_count == writes and Store.history("u").size == 3

  Device.disk = SimulatedDisk(4096, 26)
  log = Log.open([8, 16])
  expect listed(log) == "" and log.lost_jobs == 0
  update(edit log, 1)
  expect Store.history("u").size == 4 and Store.history("k").is_empty()
}

test "a damaged job is counted as lost even if it was aborted, unless that was synced" {
  var log = Log.open([8, 16])
  m = saved_job(edit log, "m")
  update(edit log, 20)
  log.abort(m)
  syncs = each(false, true)
  if syncs { log.sync() }
  Device.crash(1)
  Device.disk.damage(10, 50)
  log = Log.open([8, 16])
  expect listed(log) == "" and log.lost_jobs == if syncs { 0 } else { 1 }
}

test "other rings are accepted once the only saved job is lost" {
  var log = Log.open([8, 16])
  _ = saved_job(edit log, "m")
  update(edit log, 20)
  Device.crash(1)
  expect failure_of(() => { _ = Log.open([4, 8]) })
    == "the log has jobs to resume, so its rings have to stay [8, 16]"

  Device.disk.damage(10, 50)
  log = Log.open([4, 8])
  expect listed(log) == "" and log.lost_jobs == 1 and Store.history("u").size == 20
}

test "an eviction isn't named after a crash" {
  var log = Log.open([8, 16])
  _ = saved_job(edit log, "m", "k", [filler(70_000)])
  update(edit log, 4)
  expect log.evictions() == []
  update(edit log, 1)
  expect log.evictions().map(eviction => "{eviction.name} {eviction.bytes}") == ["m 70020"]

  Device.crash(1)
  log = Log.open([8, 16])
  expect listed(log) == "" and log.lost_jobs == 0 and log.evictions() == []
  expect Store.history("k").is_empty() and Store.history("u").size == 5
}

test "a crash can leave both an aborted job and the one that redid its work" {
  var log = Log.open([8, 16])
  log.abort(saved_job(edit log, "m"))
  n = log.begin("n")
  log.append(n, "k", "2")
  Device.disk.fail_after(2)
  expect failure_of(() => log.commit(n)) == "the log's disk failed: simulated failure"
  Device.crash(1)
  expect listed(Log.open([8, 16])) == "m=s" and Store.history("k").join(",") == "2"
}

test "an aborted job that was synced never comes back, wherever the next commit fails" {
  var log = Log.open([8, 16])
  log.abort(saved_job(edit log, "m"))
  log.sync()
  n = log.begin("n")
  log.append(n, "k", "2")
  calls = each(0..=2)
  Device.disk.fail_after(calls)
  expect (log.commit(n) succeeds) == (calls == 2)
  Device.crash(1)
  expect listed(Log.open([8, 16])) == ""
}

test "a job that only saves is evicted once its notes fill the last ring" {
  var log = Log.open([8, 16])
  m = log.begin("m")
  for _ in 0..64 { log.save(m, filler(1000)) }
  expect failure_of(() => log.save(m, filler(1000)))
    == "the log is full, so it aborted m, which held 65911 bytes"
}

type NoEmptyKeys {}

NoEmptyKeys is Store {
  forward version, latest_version, sync_records

  fn apply(self, key: [u8], change: [u8], version: Version) -> Store.apply {
    if key.is_empty() { :failed("empty key") } else { Store.apply(key, change, version) }
  }
}

test "a change that the store refuses fails every opening, until the store accepts it" {
  var log = Log.open([8, 16])
  log.save(log.begin("m"), "s")
  job = log.begin("other")
  log.append(job, "k", "1")
  log.append(job, "", "2")
  with Store = NoEmptyKeys {} {
    expect failure_of(() => log.commit(job)) == "the store failed: empty key"
    for _ in 0..2 {
      expect failure_of(() => { _ = Log.open([8, 16]) }) == "the store failed: empty key"
    }
  }

  expect Store.history("k").join(",") == "1" and Store.history("").is_empty()
  expect listed(Log.open([8, 16])) == "m=s"
  expect Store.history("k").join(",") == "1" and Store.history("").join(",") == "2"
}

test "each refusal on a tiny log says why" with Device, Store = Machine(128, 10) {
  var log = Log.open([4, 4])
  (a, b, c) = (log.begin("a"), log.begin("b"), log.begin("c"))
  expect failure_of(() => log.save(a, filler(1025)))
    == "the change is larger than all of the log's rings together"
  for job in [a, b] { log.save(job, "") }
  expect failure_of(() => log.save(c, "")) == "no more than 2 open jobs may have a save"
  log.abort(c)
  expect failure_of(() => log.commit(c)) == "the job isn't open"

  Device.disk.fail_after(0)
  expect failure_of(() => log.save(a, "")) == "the log's disk failed: simulated failure"
  expect failure_of(() => log.sync())
    == "the log stopped when its storage failed, and has to be opened again"
}
