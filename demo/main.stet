// A night at a satellite imagery firm. Thousands of catalog updates pass through a small log while
// three mosaics stay open. One mosaic outgrows the log, and at dawn the power fails.

import genlog { Job, JobError, RingSizes }
import genlog/simulated { SimulatedDisk, SimulatedStore }
import genlog/storage { Device, Store }

const block_size = 4096
const rings: RingSizes = [32, 16, 64]
const minutes = 8 * 60
const updates_per_minute = 50

// Each mosaic's name, and the size of the tile that it adds every minute.
const plans: List<(Text, Size)> = [("alps", 100), ("sahara", 200), ("pacific", 900)]

data Mosaic { name: Text, tile: List<u8>, job: Job }

fn update_catalog(edit log: genlog.Log, scene: Int) {
  job = log.begin("update {scene}")
  log.append(job, "catalog", "add scene {scene}")
  log.commit(job)
}

fn work_all_night() {
  var log = genlog.Log.open(rings)
  var mosaics = plans.map(((name, size)) => {
    Mosaic { name, tile: List.filled(size, u8(0)), job: log.begin(name) }
  })

  for minute in 0..minutes {
    for mosaic in mosaics {
      // Any job's write may evict a mosaic, so evictions are all handled below.
      log.append(mosaic.job, mosaic.name, mosaic.tile) catch JobError.evicted(_) {}
    }

    for n in 0..updates_per_minute { update_catalog(edit log, minute * updates_per_minute + n) }
    for eviction in log.evictions() {
      Console.print("After {minute} minutes, {eviction}.")
      mosaics.retain(mosaic => mosaic.job != eviction.job)
      log.abort(eviction.job)
    }
  }

  for mosaic in mosaics { log.commit(mosaic.job) }
}

fn contents(store: SimulatedStore) -> Text {
  tiles = plans.map(((name, _)) => "{name} {store.history(name).size}").join(", ")
  "catalog {store.history("catalog").size}, {tiles}"
}

fn main() {
  blocks = genlog.blocks_needed(rings)
  var disk = SimulatedDisk(block_size, blocks), store = SimulatedStore()
  Console.print("The log has {blocks * block_size / 1024} KiB.")

  with Device = edit disk, Store = edit store { work_all_night() }
  Console.print("The night wrote {disk.write_count * block_size / 1024} KiB through it.")

  disk.cut_power(seed: 1)
  store.cut_power(seed: 1)
  Console.print("A power cut left these changes in the store: {contents(store)}.")

  log = with Device = edit disk, Store = edit store { genlog.Log.open(rings) }
  Console.print("Recovery applied {log.recovered_changes} more: {contents(store)}.")
}
