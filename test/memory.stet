// Opening a small log on a large disk takes little memory.

import genlog
import unix { Process }
import genlog/simulated { SimulatedDisk, SimulatedStore }
import genlog/storage { Device, Store }

const allowed_rise = 32 << 20

fn peak_memory() -> Int {
  :ok(_, _, peak) = Process.resource_usage() else panic("the peak memory can't be read")
  peak
}

fn check_rise(disk_name: Str, start: Int) {
  rise = peak_memory() - start
  Console.print("{disk_name}: the peak rose by {rise >> 10} KiB")
  if rise > allowed_rise { panic("that's too much memory") }
}

fn commit_one_change() {
  var log = genlog.Log.open([8])
  job = log.begin("update")
  log.append(job, "k", "change")
  log.commit(job)
}

fn recover_on_a_blank_disk() {
  var disk = SimulatedDisk(4096, 262_144), store = SimulatedStore()
  start = peak_memory()
  with Device = edit disk, Store = edit store { commit_one_change() }
  disk.cut_power(seed: 1)
  store.cut_power(seed: 1)
  with Device = edit disk, Store = edit store { _ = genlog.Log.open([8]) }
  if store.history("k").join(",") != "change" { panic("the store should have the change once") }
  check_rise("a simulated disk of 1 GiB", start)
}

fn main() { recover_on_a_blank_disk() }
