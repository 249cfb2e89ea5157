// A night at a satellite imagery firm. Thousands of catalog updates pass through a small log while
// three mosaics stay open. One mosaic outgrows the log. The power fails ten minutes before dawn,
// and the other two carry on from their saves.

import genlog { Job, JobError, RingSizes }
import genlog/simulated { SimulatedDisk, SimulatedStore }
import genlog/storage { Device, Store }

const block_size = 4096
const rings: RingSizes = [32, 16, 64]
const minutes = 8 * 60
const power_cut_minute = 470
const updates_per_minute = 50
const tiles_per_save = 100

// Each mosaic's name, and the size of the tile that it adds every minute.
const plans: Map<Text, Size> = Map.of_pairs([("alps", 100), ("sahara", 200), ("pacific", 900)])

data Mosaic { name: Text, job: Job, tiles: Int = 0 }

// The note of each save is the number of tiles so far.
fn Mosaic.add_tile(edit self, edit log: genlog.Log) {
  log.append(@job, @name, List.filled(plans[@name], u8(0)))
  @tiles += 1
  if @tiles % tiles_per_save == 0 { log.save(@job, "{@tiles}") }
}

fn update_catalog(edit log: genlog.Log, scene: Int) {
  job = log.begin("update {scene}")
  log.append(job, "catalog", "add scene {scene}")
  log.commit(job)
}

fn work(edit log: genlog.Log, edit mosaics: List<Mosaic>, from: Int, until: Int) {
  for minute in from..until {
    for edit mosaic in mosaics {
      // A resumed mosaic has to catch up. Any job's write may evict one, so evictions are all
      // handled below.
      while mosaic.tiles <= minute {
        mosaic.add_tile(edit log) catch JobError.evicted(_) { break }
      }
    }

    for n in 0..updates_per_minute { update_catalog(edit log, minute * updates_per_minute + n) }
    for eviction in log.evictions() {
      Console.print("After {minute} minutes, {eviction}.")
      mosaics.retain(mosaic => mosaic.job != eviction.job)
      log.abort(eviction.job)
    }
  }
}

fn start_the_night() {
  var log = genlog.Log.open(rings)
  var mosaics = plans.map((name, _) => Mosaic { name, job: log.begin(name) })
  work(edit log, edit mosaics, 0, power_cut_minute)
}

fn finish_the_night() {
  var log = genlog.Log.open(rings), mosaics = List<Mosaic>()
  Console.print("Recovery applied {log.recovered_changes} more.")
  for resumed in log.resumed() {
    tiles = resumed.note.to_int() else panic("a note is a number of tiles")
    Console.print("It resumed {resumed.name} after tile {tiles}.")
    mosaics.push(Mosaic { name: resumed.name, job: resumed.job, tiles })
  }

  work(edit log, edit mosaics, power_cut_minute, minutes)
  for mosaic in mosaics { log.commit(mosaic.job) }
}

fn contents(store: SimulatedStore) -> Text {
  tiles = plans.map((name, _) => "{name} {store.history(name).size}").join(", ")
  "catalog {store.history("catalog").size}, {tiles}"
}

fn main() {
  blocks = genlog.blocks_needed(rings)
  var disk = SimulatedDisk(block_size, blocks), store = SimulatedStore()
  Console.print("The log has {blocks * block_size / 1024} KiB.")

  with Device = edit disk, Store = edit store { start_the_night() }
  disk.cut_power(seed: 1)
  store.cut_power(seed: 1)
  Console.print("A power cut left these changes in the store: {contents(store)}.")

  with Device = edit disk, Store = edit store { finish_the_night() }
  Console.print("The night wrote {disk.write_count * block_size / 1024} KiB through the log.")
  Console.print("At dawn the store has: {contents(store)}.")
}
