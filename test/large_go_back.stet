// In a large log that's two thirds full, one job goes back a million times, and the others each
// drop half of what they hold. They then come through a power cut.

import genlog { Job, RingSizes }
import genlog/simulated { SimulatedDisk, SimulatedStore }
import genlog/storage { Device, Store }

const rings: RingSizes = [256, 256, 32_768]
const jobs = 64
const tiles = 3400

fn tile(job: Int, number: Int) -> List<u8> { "{job} {number}".pad_end(200).into_bytes() }

fn add_tiles(edit log: genlog.Log, mosaics: [Job], first: Int, is_good: Bool) {
  for number in first..first + tiles {
    for job, mosaic in mosaics {
      log.append(mosaic, "{job}", tile(job, if is_good { number } else { -1 }))
    }
  }
}

fn build_mosaics() {
  var log = genlog.Log.open(rings)
  mosaics = List.filled_by(jobs, job => log.begin("{job}"))
  add_tiles(edit log, mosaics, 0, is_good: true)
  for mosaic in mosaics { log.save(mosaic, "half") }
  add_tiles(edit log, mosaics, tiles, is_good: false)

  var start = Clock.monotonic()
  for mosaic in mosaics { _ = log.go_back(mosaic) }
  Console.print("{jobs} jobs went back in {(Clock.monotonic() - start).ms()} ms")

  start = Clock.monotonic()
  for _ in 0..1_000_000 {
    log.append(mosaics[0], "0", "bad")
    _ = log.go_back(mosaics[0])
  }

  Console.print("one went back a million times in {(Clock.monotonic() - start).ms()} ms")
  add_tiles(edit log, mosaics, tiles, is_good: true)
  for mosaic in mosaics[..jobs / 2] { log.save(mosaic, "all") }
  for mosaic in mosaics[jobs / 2..] { log.commit_unsynced(mosaic) }

  // This gets those commits to the disk, but not to the store.
  log.append(log.begin("filler"), "filler", List.filled(8192, u8(0)))
  if Device.sync() is not :done { panic("the disk syncs") }
}

fn main() {
  var disk = SimulatedDisk(4096, genlog.blocks_needed(rings)), store = SimulatedStore()
  with Device = edit disk, Store = edit store { build_mosaics() }
  disk.cut_power(seed: 1)
  store.cut_power(seed: 1)
  with Device = edit disk, Store = edit store {
    var log = genlog.Log.open(rings)
    Console.print(
      "recovered {log.recovered_changes} changes, and resumed {log.resumed().size} jobs"
    )
    for mosaic in log.resumed() { log.commit(mosaic.job) }
  }

  for job in 0..jobs {
    if store.history("{job}") != List.filled_by(2 * tiles, at => tile(job, at)) {
      panic("job {job} should have each of its good tiles once")
    }
  }
}
