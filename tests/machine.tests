// A disk and a store that lose power together.

import random { Rng }
import ../genlog { Log, RingSizes }
import ../simulated { SimulatedDisk, SimulatedStore }
import ../storage { BlockSize, Device, StorageError, Store, Version }

// It provides both ports, so a test that's using it can call its methods by either's name, as in
// `Device.crash(1)` and `Store.history("k")`.
pub data Machine { disk: SimulatedDisk, store: SimulatedStore = SimulatedStore() }

pub fn Machine.new(block_size: BlockSize, block_count: Size) -> Machine {
  Machine { disk: SimulatedDisk(block_size, block_count) }
}

pub fn Machine.open(edit self, rings: RingSizes) -> Log {
  with Device, Store = edit self { Log.open(rings) }
}

// Cuts the power of the disk and the store.
pub fn Machine.crash(edit self, seed: Int) {
  @disk.cut_power(seed)
  @store.cut_power(seed)
}

pub fn Machine.history(self, key: [u8]) -> List<List<u8>> { @store.history(key) }

// Which of the two fails, and after how many calls.
pub data Failure { calls: Size, is_disk: Bool }

const no_failure = 1 << 40

// Runs a log this many times with a failure in store for it, and then once with none.
pub fn Machine.run_lives<E>(
  edit self,
  count: Int,
  edit rng: Rng,
  draw_failure: fn(edit Rng) -> Failure,
  live: fn(edit Machine, edit Rng) fails StorageError | E,
) {
  for _ in 0..count {
    Failure { calls, is_disk } = draw_failure(edit rng)
    @disk.fail_after(if is_disk { calls } else { no_failure })
    @store.fail_after(if is_disk { no_failure } else { calls })
    live(edit self, edit rng) catch StorageError(_) {}

    // Sometimes just the process dies, and what it hadn't synced is lost in a later power cut.
    if rng.below(4) > 0 { @disk.cut_power(rng.below(1 << 30)) }
    if rng.below(4) > 0 { @store.cut_power(rng.below(1 << 30)) }
  }

  @disk.fail_after(no_failure)
  @store.fail_after(no_failure)
  live(edit self, edit rng)
}

pub Machine is Device {
  fn block_size(edit self) -> BlockSize {
    with Device = edit @disk { Device.block_size() }
  }

  fn block_count(edit self) -> Size {
    with Device = edit @disk { Device.block_count() }
  }

  fn read(edit self, block: Size, edit bytes: [u8]) -> Device.read {
    with Device = edit @disk { Device.read(block, edit bytes) }
  }

  fn write(edit self, block: Size, bytes: [u8]) -> Device.write {
    with Device = edit @disk { Device.write(block, bytes) }
  }

  fn sync(edit self) -> Device.sync {
    with Device = edit @disk { Device.sync() }
  }
}

pub Machine is Store {
  fn version(edit self, key: [u8]) -> Store.version {
    with Store = edit @store { Store.version(key) }
  }

  fn latest_version(edit self) -> Store.latest_version {
    with Store = edit @store { Store.latest_version() }
  }

  fn apply(edit self, key: [u8], change: [u8], version: Version) -> Store.apply {
    with Store = edit @store { Store.apply(key, change, version) }
  }

  fn sync_records(edit self) -> Store.sync_records {
    with Store = edit @store { Store.sync_records() }
  }
}
