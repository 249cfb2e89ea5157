// Saved jobs come through crashes.

import ../genlog { Job, JobError, Log, OpenError, RingSizes }
import ../simulated { SimulatedDisk, SimulatedStore }
import ../storage { Device, StorageError, Store }

with Device = SimulatedDisk(4096, 114), Store = SimulatedStore()

// Returns a change of this size that starts with a label.
fn change(label: Str, size: Size) -> List<u8> { label.pad_end(size).into_bytes() }

fn changes(label: Str, count: Size) -> List<List<u8>> {
  List.filled_by(count, number => change("{label} {number}", 1000))
}

fn update(edit log: Log, count: Int) {
  for _ in 0..count {
    job = log.begin("update")
    log.append(job, "catalog", change("", 60))
    log.commit(job)
  }
}

fn saved_job(edit log: Log, name: Str, key: Str, logged: [List<u8>]) -> Job {
  job = log.begin(name)
  for body in logged { log.append(job, key, body) }
  log.save(job, "s")
  job
}

// Returns "name=note" for each resumed job.
fn listed(log: Log) -> Text {
  log.resumed.map(each => "{each.name}={each.note.utf8_lossy()}").join(" ")
}

test "a mosaic carries on from its latest save" {
  set_time_limit(120s)
  var log = Log.open([32, 16, 64])
  alps = log.begin("alps")
  for tile in 1..=470 {
    log.append(alps, "map", change("old {tile}", 200))
    update(edit log, 20)
    if tile % 100 == 0 { log.save(alps, "{tile}") }
  }

  Device.cut_power(1)
  Store.cut_power(1)
  log = Log.open([32, 16, 64])
  expect listed(log) == "alps=400"
  expect Store.history("catalog").size == 9400 and Store.history("map").is_empty()

  resumed = log.resumed[0].job
  for tile in 401..=480 { log.append(resumed, "map", change("new {tile}", 200)) }
  log.commit(resumed)
  Device.cut_power(1)
  Store.cut_power(1)
  expect listed(Log.open([32, 16, 64])) == ""
  expect Store.history("map") == List.filled_by(480, at => {
    change(if at < 400 { "old {at + 1}" } else { "new {at + 1}" }, 200)
  })
}

test "jobs are listed in the order that they began, with new handles each time" {
  set_time_limit(120s)
  var log = Log.open([8, 16])
  var handles = ["a", "b", "c", "a"].map(name => log.begin(name))
  log.save(handles[3], "")
  for (index, note) in [(1, "x"), (1, "y"), (0, "z")] {
    log.append(handles[index], "k", note)
    log.save(handles[index], note)
  }

  log.append(handles[2], "k", "never saved")
  for seed in 0..3 {
    update(edit log, 1000)
    Device.cut_power(seed)
    Store.cut_power(seed)
    log = Log.open([8, 16])
    expect listed(log) == "a=z b=y a="
    for handle in handles {
      expect log.append(handle, "k", "") fails JobError.not_open
      expect log.save(handle, "") fails JobError.not_open
      expect log.commit(handle) fails JobError.not_open
      expect log.abort(handle) fails JobError.not_open
    }

    handles.extend(log.resumed.map(each => each.job))
  }

  for handle in handles.last_items(3) { log.commit(handle) }
  Device.cut_power(1)
  Store.cut_power(1)
  expect listed(Log.open([8, 16])) == ""
  expect Store.history("k").join("") == "zxy"
}

test "a resumed job's changes take their place when it commits" {
  var log = Log.open([8, 16])
  (m, other) = (log.begin("m"), log.begin("other"))
  log.append(m, "k", "1")
  log.append(other, "k", "2")
  log.commit_unsynced(other)
  log.save(m, "")
  expect Store.history("k").join("") == "2"

  seed = each(0..4)
  Device.cut_power(seed)
  Store.cut_power(seed)
  log = Log.open([8, 16])
  (resumed, later) = (log.resumed[0].job, log.begin("later"))
  log.append(later, "k", "3")
  log.commit(later)
  log.append(resumed, "k", "4")
  log.commit(resumed)
  expect Store.history("k").join("") == "2314"
}

test "other rings are refused for as long as there's a job to resume" {
  with Device = SimulatedDisk(4096, 100) {
    var log = Log.open([8, 16])
    _ = saved_job(edit log, "m", "k", changes("m", 1))
    update(edit log, 3)
    (writes, applies) = (Device.write_count, Store.apply.calls.size)
    seed = each(0..4)
    Device.cut_power(seed)
    Store.cut_power(seed)
    refusal = {
      _ = Log.open([8, 32])
      panic("opened")
    } catch OpenError(e) {
      e
    }

    expect refusal == :wrong_rings([8, 16])
    expect "{refusal}" == "the log has jobs to resume, so its rings have to stay [8, 16]"
    expect Device.write_count == writes and Store.apply.calls.size == applies

    log = Log.open([8, 16])
    expect listed(log) == "m=s"
    log.abort(log.resumed[0].job)
    log.sync()
    Device.cut_power(1)
    Store.cut_power(1)
    expect listed(Log.open([8, 32])) == ""
  }
}
