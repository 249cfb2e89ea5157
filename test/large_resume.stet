// As many saved jobs as the limit allows take turns to fill a large log, and come through power
// cuts.

import genlog { RingSizes }
import genlog/simulated { SimulatedDisk, SimulatedStore }
import genlog/storage { Device, StorageError, Store }

const rings: RingSizes = [256, 256, 32_768]
const jobs = 64
const tiles = 7000

fn tile(job: Int, number: Int) -> List<u8> { "{job} {number}".pad_end(200).into_bytes() }

fn save_mosaics() {
  var log = genlog.Log.open(rings)
  mosaics = List.filled_by(jobs, job => log.begin("{job}"))
  for number in 1..=tiles {
    for job, mosaic in mosaics {
      log.append(mosaic, "{job}", tile(job, number))
      if number % 100 == 0 { log.save(mosaic, "{number}") }
    }
  }
}

fn resume() -> genlog.Log {
  start = Clock.monotonic()
  log = genlog.Log.open(rings)
  Console.print("resumed {log.resumed().size} jobs in {(Clock.monotonic() - start).ms()} ms")
  log
}

// Keeps the last ring compacting, with jobs that come and go, until the disk fails.
fn churn() {
  var log = resume()
  loop {
    job = log.begin("strip")
    log.append(job, "strip", List.filled(8 << 20, u8(0)))
    log.abort(job)
  }
}

fn main() {
  var disk = SimulatedDisk(4096, genlog.blocks_needed(rings)), store = SimulatedStore()
  with Device = edit disk, Store = edit store { save_mosaics() }
  for calls in [25_000, 20_000, 30_000] {
    disk.cut_power(seed: calls)
    disk.fail_after(calls)
    with Device = edit disk, Store = edit store {
      churn() catch StorageError.device(_) {}
    }
  }

  disk.cut_power(seed: 1)
  with Device = edit disk, Store = edit store {
    var log = resume()
    for mosaic in log.resumed() { log.commit(mosaic.job) }
  }

  for job in 0..jobs {
    if store.history("{job}") != List.filled_by(tiles, at => tile(job, at + 1)) {
      panic("job {job} should have each of its tiles once")
    }
  }
}
