// Callers that run out of time or are canceled.

import sim
import tasks
import ../genlog { Log, Stopped }
import ../simulated { SimulatedDisk, SimulatedStore }
import ../storage { Device, StorageError, Store, Version }

// Each write and sync waits, and gives up if it's interrupted.
type Slow { wait: Duration = 30ms }

fn Slow.has_waited(self) -> Bool { tasks.sleep(@wait) is :woke }

Slow is Device {
  forward block_size, block_count, read

  fn write(self, block: Size, bytes: [u8]) -> Device.write {
    if @has_waited() { Device.write(block, bytes) } else { :canceled }
  }

  fn sync(self) -> Device.sync {
    if @has_waited() { Device.sync() } else { :canceled }
  }
}

Slow is Store {
  forward version, latest_version

  fn apply(self, key: [u8], change: [u8], version: Version) -> Store.apply {
    if @has_waited() { Store.apply(key, change, version) } else { :canceled }
  }

  fn sync_records(self) -> Store.sync_records {
    if @has_waited() { Store.sync_records() } else { :canceled }
  }
}

const large: Text = "".pad_end(5000)

test "a caller whose deadline has passed appends and commits, and costs no other job anything"
    with Device = SimulatedDisk(4096, 26), Store = SimulatedStore() {
  var log = Log.open([8, 16])
  (m, s) = (log.begin("m"), log.begin("s"))
  log.append(m, "m", "1")
  log.append(s, "u", "1")
  tasks.limit_waits(1ms, () => {
    expect tasks.sleep(1s) is not :woke
    log.append(s, "u", large)
    log.commit(s)
  })

  log.commit(m)
  expect Store.history("m").join(",") == "1" and Store.history("u").join(",") == "1,{large}"
}

test "each call outlasts a deadline that comes during it, but a disk that fails stops the log" {
  var disk = SimulatedDisk(4096, 26), store = SimulatedStore()
  var log = with Device = edit disk, Store = edit store { Log.open([8, 16]) }
  m = log.begin("m")
  with Device = edit disk, Store = edit store, Device, Store = Slow {} {
    tasks.limit_waits(10ms, () => log.append(m, "k", large))
    tasks.limit_waits(10ms, () => log.save(m, "a"))
    tasks.limit_waits(10ms, () => log.append(m, "k", "2"))
    expect tasks.limit_waits(10ms, () => log.go_back(m)) == "a".bytes
    tasks.limit_waits(10ms, () => log.append(m, "k", "3"))
  }

  is_healthy = each(true, false)
  if not is_healthy { disk.fail_after(0) }
  with Device = edit disk, Store = edit store, Device, Store = Slow {} {
    if is_healthy {
      tasks.limit_waits(10ms, () => log.commit(m))
      tasks.limit_waits(10ms, () => log.checkpoint())
    } else {
      expect tasks.limit_waits(10ms, () => log.commit(m)) fails StorageError.device(
        "simulated failure"
      )
      expect log.checkpoint() fails Stopped {}
    }
  }

  expect store.history("k").join(",") == if is_healthy { "{large},3" } else { "" }
}
