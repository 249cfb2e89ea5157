// Saved jobs come through crashes.

import ../genlog { Job, JobError, Log, OpenError, RingSizes }
import ../storage { Device, StorageError, Store }
import ./helpers { change, changes, listed, saved_job, update }
import ./machine { Machine }

with Device, Store = Machine(4096, 114)

test "a mosaic carries on from its latest save" {
  set_time_limit(120s)
  var log = Log.open([32, 16, 64])
  alps = log.begin("alps")
  for tile in 1..=470 {
    log.append(alps, "map", change("old {tile}", 200))
    update(edit log, 20)
    if tile % 100 == 0 { log.save(alps, "{tile}") }
  }

  Device.crash(1)
  log = Log.open([32, 16, 64])
  expect listed(log) == "alps=400"
  expect Store.history("u").size == 9400 and Store.history("map").is_empty()

  resumed = log.resumed()[0].job
  for tile in 401..=480 { log.append(resumed, "map", change("new {tile}", 200)) }
  log.commit(resumed)
  Device.crash(1)
  expect listed(Log.open([32, 16, 64])) == ""
  expect Store.history("map") == List.filled_by(480, at => {
    change(if at < 400 { "old {at + 1}" } else { "new {at + 1}" }, 200)
  })
}

test "jobs are listed in the order that they began, with new handles each time" {
  set_time_limit(120s)
  var log = Log.open([8, 16])
  var handles = ["a", "b", "c", "a"].map(name => log.begin(name))
  log.save(handles[3], "")
  for (index, note) in [(1, "x"), (1, "y"), (0, "z")] {
    log.append(handles[index], "k", note)
    log.save(handles[index], note)
  }

  log.append(handles[2], "k", "never saved")
  for seed in 0..3 {
    update(edit log, 1000)
    Device.crash(seed)
    log = Log.open([8, 16])
    expect listed(log) == "a=z b=y a="
    for handle in handles {
      expect log.append(handle, "k", "") fails JobError.not_open
      expect log.save(handle, "") fails JobError.not_open
      expect log.go_back(handle) fails JobError.not_open
      expect log.commit(handle) fails JobError.not_open
      expect log.abort(handle) fails JobError.not_open
    }

    handles.extend(log.resumed().map(each => each.job))
  }

  for handle in handles.last_items(3) { log.commit(handle) }
  Device.crash(1)
  expect listed(Log.open([8, 16])) == ""
  expect Store.history("k").join("") == "zxy"
}

test "a resumed job's changes take their place when it commits" {
  var log = Log.open([8, 16])
  (m, other) = (log.begin("m"), log.begin("other"))
  log.append(m, "k", "1")
  log.append(other, "k", "2")
  log.commit_unsynced(other)
  log.save(m, "")
  expect Store.history("k").join("") == "2"

  Device.crash(each(0..4))
  log = Log.open([8, 16])
  (resumed, later) = (log.resumed()[0].job, log.begin("later"))
  log.append(later, "k", "3")
  log.commit(later)
  log.append(resumed, "k", "4")
  log.commit(resumed)
  expect Store.history("k").join("") == "2314"
}

test "other rings are refused for as long as there's a job to resume" {
  with Device, Store = Machine(4096, 100) {
    var log = Log.open([8, 16])
    _ = saved_job(edit log, "m", "k", changes("m", 1))
    update(edit log, 3)
    (writes, applies) = (Device.disk.write_count, Store.apply.calls.size)
    Device.crash(each(0..4))
    refusal = {
      _ = Log.open([8, 32])
      panic("opened")
    } catch OpenError(e) {
      e
    }

    expect refusal == :wrong_rings([8, 16])
    expect "{refusal}" == "the log has jobs to resume, so its rings have to stay [8, 16]"
    expect Device.disk.write_count == writes and Store.apply.calls.size == applies

    log = Log.open([8, 16])
    expect listed(log) == "m=s"
    log.abort(log.resumed()[0].job)
    log.sync()
    Device.crash(1)
    expect listed(Log.open([8, 32])) == ""
  }
}

test "jobs that ended for good don't come back, whatever copies of them are left" {
  set_time_limit(120s)
  var machine = Machine(4096, 74)
  var log = machine.open([8, 64])
  with Device, Store = edit machine {
    p = saved_job(edit log, "p", "p", changes("p", 50))
    q = saved_job(edit log, "q", "q", changes("q", 50))
    update(edit log, 100)
    log.commit(p)
    log.abort(q)
    log.sync()
  }

  // Each crash is of a copy, so that the updates can go on.
  for n in 0..=200 {
    with Device, Store = (copy machine) {
      for _ in 0..2 {
        Device.crash(n)
        expect listed(Log.open([8, 64])) == ""
      }

      expect Store.history("p") == changes("p", 50) and Store.history("q").is_empty()
    }

    with Device, Store = edit machine { update(edit log, 1) }
  }
}

test "a resumed job is evicted like any other, and stays gone" {
  var log = Log.open([16])
  _ = saved_job(edit log, "a", "k", changes("a", 35))
  _ = saved_job(edit log, "b", "k", changes("b", 5))
  Device.crash(1)
  log = Log.open([16])
  expect listed(log) == "a=s b=s" and log.evictions() == []

  var count = 5
  (a, b) = (log.resumed()[0].job, log.resumed()[1].job)
  while log.evictions().is_empty() {
    log.append(b, "k", change("b {count}", 1000))
    count += 1
  }

  [eviction] = log.evictions() else panic("more than one eviction")
  expect eviction.job == a and eviction.name == "a" and 35_140 <= eviction.bytes <= 35_174
  log.commit(b)
  Device.crash(2)
  expect listed(Log.open([16])) == ""
  expect Store.history("k") == changes("b", count)
}

test "dropped changes, ended jobs and openings leave no lasting cost" {
  set_time_limit(120s)
  var log = Log.open([16])
  var m = saved_job(edit log, "m", "k", changes("m", 40))
  for round in 0..200 {
    log.append(m, "k", change("dropped", 1000))
    log.commit(saved_job(edit log, "short", "j", changes("j", 1)))
    expect log.evictions() == []
    Device.crash(round)
    log = Log.open([16])
    expect listed(log) == "m=s"
    m = log.resumed()[0].job
  }

  log.commit(m)
  expect Store.history("k") == changes("m", 40) and Store.history("j").size == 200
}

// How many of a job's two saves and its commit were tried, and how many returned.
data Progress { tried: Int = 0, returned: Int = 0 }

fn save_twice_and_commit(edit progress: Progress) {
  var log = Log.open([3, 8])
  m = log.begin("m")
  for (body, note) in [("1", "a"), ("2", "b"), ("3", "")] {
    if progress.tried > 0 { update(edit log, 10) }
    log.append(m, "k", body)
    update(edit log, 10)
    progress.tried += 1
    if note.is_empty() { log.commit(m) } else { log.save(m, note) }
    progress.returned += 1
  }
}

// Returns what's listed, and what "k" has before and after that's committed.
fn outcome() -> Text {
  var log = Log.open([3, 8])
  before = Store.history("k").join("").utf8_lossy()
  for each in log.resumed() { log.commit(each.job) }
  "{listed(log)}/{before}/{Store.history("k").join("").utf8_lossy()}"
}

test "a job is at a save or a commit that was tried, whenever the disk fails" {
  set_time_limit(120s)
  outcomes: List<Text> = ["//", "m=a//1", "m=b//12", "/123/123"]
  var calls = 0, progress = Progress {}, seen = Set<Size>()
  while progress.returned < 3 {
    var machine = Machine(4096, 13)
    progress = Progress {}
    machine.disk.fail_after(calls)
    with Device, Store = edit machine {
      save_twice_and_commit(edit progress) catch StorageError.device(_) {}
    }

    machine.crash(calls)
    var opening_calls = 0, has_opened = false
    while not has_opened {
      with Device, Store = (copy machine) {
        Device.disk.fail_after(opening_calls)
        has_opened = Log.open([3, 8]) succeeds
        Device.crash(calls + opening_calls)
        reached = try outcomes.find(outcome())
        expect progress.returned <= reached <= progress.tried
        seen.add(reached)
      }

      opening_calls += 1
    }

    calls += 1
  }

  expect seen.size == outcomes.size
}

test "in a tie, a resumed job began before a new one" {
  var log = Log.open([16])
  for _ in 0..5 { log.abort(log.begin("earlier")) }
  _ = saved_job(edit log, "old", "k", changes("", 29))
  log = Log.open([16])
  expect log.evictions() == []
  _ = saved_job(edit log, "new", "k", changes("", 29))
  expect log.evictions().map(eviction => eviction.name) == ["old"]
}

test "a job whose commit a crash undid is resumed, and its later changes are gone" {
  var log = Log.open([8, 16])
  m = saved_job(edit log, "m", "k", changes("m", 1))
  log.append(m, "k", change("dropped", 9000))
  log.commit_unsynced(m)
  Device.disk.cut_power(each(0..4))
  log = Log.open([8, 16])
  log.commit(log.resumed()[0].job)
  expect Store.history("k") == changes("m", 1)
}

test "other rings may be used if the only saved job turns out to have committed" {
  var log = Log.open([8, 16])
  m = saved_job(edit log, "m", "k", changes("m", 9))
  log = Log.open([8, 16])
  Store.apply.answer_next(:failed("no power"))
  expect log.commit(log.resumed()[0].job) fails StorageError.store(_)
  expect listed(Log.open([3])) == "" and Store.history("k") == changes("m", 9)
}

test "the refusal gives the sizes, however many rings there are and however small the blocks" {
  rings: RingSizes = List.filled_by(each(23, 24, 90), at => u32(1 + at % 3)) + [20]
  with Device, Store = Machine(128, 300) {
    var log = Log.open(rings)
    for name in ["a", "b"] { _ = saved_job(edit log, name, "k", []) }
    update(edit log, 300)
    _ = Log.open([20]) catch OpenError.wrong_rings(sizes) {
      expect sizes == rings and listed(Log.open(sizes)) == "a=s b=s"
      return
    }

    panic("other rings were accepted")
  }
}

test "a decayed block loses only jobs that it held, and never brings back or alters one" {
  set_time_limit(120s)
  var log = Log.open([4, 16])
  m = saved_job(edit log, "m", "k", changes("m", 6))
  for body in changes("dropped", 6) { log.append(m, "k", body) }
  update(edit log, 1)
  log = Log.open([4, 16])
  for body in changes("resumed", 6) { log.append(log.resumed()[0].job, "k", body) }
  log.save(log.resumed()[0].job, "t")
  _ = saved_job(edit log, "idle", "", [])
  committed = saved_job(edit log, "committed", "j", changes("j", 1))
  aborted = saved_job(edit log, "aborted", "j", changes("aborted", 1))
  update(edit log, each(0, 9))
  if each(true, false) { log.abort(aborted) }
  log.commit(committed)
  if log.is_open(aborted) { log.abort(aborted) }
  log.sync()

  damaged = each(0..22)
  held = copy Device.disk.blocks[damaged]
  Device.disk.damage(damaged, 20)
  Store.store.cut_power(damaged)
  log = Log.open([4, 16])
  has_idle = listed(log).ends_with("idle=s")
  has_m = listed(log).starts_with("m=t")
  expect log.resumed().size == Int(has_idle) + Int(has_m)
  expect has_idle or held.contains("idle")
  expect has_m or held.contains("     ")
  for each in log.resumed() { log.commit(each.job) }
  expect Store.history("k") == if has_m { changes("m", 6) + changes("resumed", 6) } else { [] }
  expect Store.history("j") == changes("j", 1)
}

test "a saved job that recovery applied doesn't come back when an anchor decays" {
  // The update takes the one block that the next epoch writes, so the save is still on the disk.
  var log = Log.open([8, 16])
  update(edit log, 1)
  m = saved_job(edit log, "m", "k", changes("m", 1))
  Store.apply.answer_next(:failed("no power"))
  expect log.commit(m) fails StorageError.store(_)
  log = Log.open([8, 16])
  log.append(log.begin("other"), "j", change("", 5000))
  for _ in 0..each(0, 1) { log = Log.open([8, 16]) }
  Device.disk.damage(each(0, 1), 20)
  expect listed(Log.open([8, 16])) == "" and Store.history("k") == changes("m", 1)
}
