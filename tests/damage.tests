// What a damaged block costs the jobs that have saved.

import ../genlog { Log, RingSizes }
import ../internal/block
import ../simulated { SimulatedDisk, SimulatedStore }
import ../storage { BlockSize, Device, Store }

data Machine { rings: RingSizes, disk: SimulatedDisk, store: SimulatedStore = SimulatedStore() }

fn Machine.new(rings: RingSizes, block_size: BlockSize = 4096) -> Machine {
  Machine { rings, disk: SimulatedDisk(block_size, genlog.blocks_needed(rings)) }
}

fn Machine.open(edit self) -> Log {
  with Device = edit @disk, Store = edit @store { Log.open(@rings) }
}

fn Machine.cut_power(edit self, seed: Int) {
  @disk.cut_power(seed)
  @store.cut_power(seed)
}

// Returns a copy of the disk and the store, with one byte damaged.
fn Machine.damaged(take self, index: Size, at: Size) -> Machine {
  @disk.damage(index, at)
  self
}

// Returns the serial numbers of the jobs that have bytes in a block.
fn Machine.jobs_in(self, index: Size) -> List<Int> {
  found = block.decode(@disk.blocks[index]) else return []
  found.pieces.map(piece => piece.job)
}

fn update(edit log: Log, count: Int) {
  for _ in 0..count {
    job = log.begin("update")
    log.append(job, "u", "".pad_end(60))
    log.commit(job)
  }
}

fn names_in(log: Log) -> List<Text> { log.resumed().map(each => each.name) }

fn tile(name: Str) -> List<u8> { name.pad_end(2000).into_bytes() }

// Each job's name is its serial number.
fn crash_with_64_saves() -> Machine {
  var machine = Machine([32, 16, 64])
  var log = machine.open()
  with Device = edit machine.disk, Store = edit machine.store {
    jobs = List.filled_by(64, at => log.begin("{at + 1}"))
    for at, job in reverse jobs {
      log.append(job, "k", tile("{at + 1}"))
      log.save(job, "s")
    }

    update(edit log, 30)
  }

  machine.cut_power(1)
  machine
}

test "damage to a block of two jobs spares the other 62" {
  var machine = crash_with_64_saves().damaged(37, 100)
  var log = machine.open()
  expect names_in(log).last_items(62) == List.filled_by(62, at => "{at + 3}")
  for each in log.resumed() {
    expect each.note == "s".bytes
    with Device = edit machine.disk, Store = edit machine.store { log.commit(each.job) }
  }

  expect machine.store.history("k") == names_in(log).map(name => tile(name))
}

test "each block of the older rings costs only jobs that it held" {
  set_time_limit(120s)
  var machine = crash_with_64_saves()
  for index in 34..=113 {
    var damaged = machine.damaged(index, 100)
    names = names_in(damaged.open())
    for serial in 1..=64 {
      expect names.has("{serial}") or machine.jobs_in(index).has(serial)
    }
  }

  expect machine.open().resumed().size == 64
}
