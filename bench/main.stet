// Times the log's own work, on a simulated disk and a store that only counts.

import genlog { JobError, RingSizes }
import genlog/simulated { SimulatedDisk }
import genlog/storage { Device, Store, Version }

// It treats all keys as one record, so it can check that no version is skipped or repeated.
type CountingStore { latest: Version = 0, synced: Version = 0 }

CountingStore is Store {
  fn version(self, _key: [u8]) -> Store.version { :found(@latest) }
  fn latest_version(self) -> Store.latest_version { :found(@latest) }

  fn apply(edit self, _key: [u8], _change: [u8], version: Version) -> Store.apply {
    if version != @latest + 1 { return :failed("change {version} came after {@latest}") }
    @latest = version
    :done
  }

  fn sync_records(edit self) -> Store.sync_records {
    @synced = @latest
    :done
  }
}

// Every hundredth update also adds a tile to one of the mosaics.
data Load { name: Text, rings: RingSizes, updates: Int, per_sync: Int, mosaics: Size, tile: Size }

const night = Load {
  name: "100 commits a sync",
  rings: [1024, 1024, 32_768],
  updates: 10_000_000,
  per_sync: 100,
  mosaics: 4,
  tile: 1000,
}

const loads: List<Load> = [
  night,
  Load { ..night, name: "a sync for each commit", per_sync: 1 },
  Load { ..night, name: "mosaics that don't fit", rings: [1024, 1024, 4096] },
  Load { ..night, name: "a crowd that doesn't fit", rings: [64, 1024], mosaics: 50_000, tile: 100 },
]

// Returns how many mosaics were evicted.
fn work(load: Load) -> Int {
  var log = genlog.Log.open(load.rings), evicted = 0
  var mosaics = List.filled_by(load.mosaics, n => log.begin("mosaic {n}"))
  tile = List.filled(load.tile, u8(1))
  for n in 0..load.updates {
    job = log.begin("update")
    log.append(job, u64(n).le_bytes(), [u8(2); 64])
    log.commit_unsynced(job)
    if n % load.per_sync == 0 { log.sync() }
    if n % 100 == 0 {
      edit mosaic = mosaics[n / 100 % mosaics.size]
      log.append(mosaic, "map", tile) catch JobError.evicted(_) {
        log.abort(mosaic)
        mosaic = log.begin("retry")
        evicted += 1
      }
    }
  }

  for mosaic in mosaics {
    log.commit_unsynced(mosaic) catch JobError.evicted(_) { evicted += 1 }
  }

  log.sync()
  evicted
}

fn main() {
  for load in loads {
    var disk = SimulatedDisk(4096, genlog.blocks_needed(load.rings)), store = CountingStore {}
    start = Clock.monotonic()
    evicted = with Device = edit disk, Store = edit store { work(load) }
    crash = Clock.monotonic()
    store.latest = store.synced
    log = with Device = edit disk, Store = edit store { genlog.Log.open(load.rings) }
    Console.print("{load.name}: {load.updates} updates in {(crash - start).ms()} ms")
    Console.print("  {disk.write_count} writes, {disk.sync_count} syncs, {evicted} evicted")
    Console.print("  recovered {log.recovered_changes} in {(Clock.monotonic() - crash).ms()} ms")
  }
}
