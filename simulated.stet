// A disk and a store in memory, which can fail and lose power as real ones do.

pub module

import random { Rng }
import ./storage { BlockSize, Device, Store, Version }

// Counts down to a failure, which then lasts.
type Fuse { calls_left: Size? = none }

fn Fuse.allows_call(edit self) -> Bool {
  left = @calls_left else return true
  if left > 0 { @calls_left = left - 1 }
  left > 0
}

pub type SimulatedDisk {
  block_size: BlockSize,

  // What each block reads as now.
  pub readonly blocks: List<List<u8>>,

  // What a block held at the last sync, if it has been written since.
  pub readonly overwritten: Map<Size, List<u8>> = Map(),
  pub readonly write_count: Int = 0,
  pub readonly sync_count: Int = 0,
  fuse: Fuse = Fuse {},
}

pub fn SimulatedDisk.new(block_size: BlockSize, block_count: Size) -> SimulatedDisk {
  SimulatedDisk { block_size, blocks: List.filled(block_count, List.filled(block_size, u8(0))) }
}

// Lets this many more writes and syncs succeed. The rest fail, until the power has been cut.
pub fn SimulatedDisk.fail_after(edit self, calls: Size) { @fuse = Fuse { calls_left: calls } }

// Cuts the power and restores it. Each block that wasn't synced is kept, lost, torn or replaced by
// other bytes, as the seed decides.
pub fn SimulatedDisk.cut_power(edit self, seed: Int) {
  var rng = random.new(seed)
  for block, before in @overwritten {
    if rng.below(2) == 0 { continue }
    stray = @blocks[rng.below(@blocks.size)]
    spoil(edit @blocks[block], before, stray, edit rng)
  }

  @overwritten.clear()
  @fuse = Fuse {}
}

// `before` is what the block held at the last sync, and `stray` is what some block holds now.
fn spoil(edit bytes: [u8], before: [u8], stray: [u8], edit rng: Rng) {
  at = rng.below(bytes.size)
  match rng.below(8) {
    0 => bytes.copy_from(before)
    1 => bytes[..at].copy_from(before[..at])
    2 => bytes[at..].copy_from(before[at..])
    3 => {
      end = rng.between(at, bytes.size)
      bytes[at..end].copy_from(before[at..end])
    }
    4 => bytes[at] ^= u8(1 << rng.below(8))
    5 => bytes.copy_from(rng.bytes(bytes.size))
    6 => bytes.fill(if rng.below(2) == 0 { 0 } else { 0xff })
    else => bytes.copy_from(stray)
  }
}

// Flips the bits of one byte, as failing media might.
pub fn SimulatedDisk.damage(edit self, block: Size, at: Size) {
  require block < @blocks.size, at < @blocks[block].size

  @blocks[block][at] ^= 0xff
}

fn SimulatedDisk.is_whole_block(self, block: Size, bytes: [u8]) -> Bool {
  block < @blocks.size and bytes.size == @block_size
}

pub SimulatedDisk is Device {
  fn block_size(self) -> BlockSize { @block_size }
  fn block_count(self) -> Size { @blocks.size }

  fn read(self, block: Size, edit bytes: [u8]) -> Device.read {
    if not @is_whole_block(block, bytes) { return :failed("not a whole block of the disk") }
    bytes.copy_from(@blocks[block])
    :done
  }

  fn write(edit self, block: Size, bytes: [u8]) -> Device.write {
    if not @is_whole_block(block, bytes) { return :failed("not a whole block of the disk") }
    if not @fuse.allows_call() { return :failed("simulated failure") }
    if not @overwritten.has(block) { @overwritten[block] = @blocks[block] }
    @blocks[block].copy_from(bytes)
    @write_count += 1
    :done
  }

  fn sync(edit self) -> Device.sync {
    if not @fuse.allows_call() { return :failed("simulated failure") }
    @overwritten.clear()
    @sync_count += 1
    :done
  }
}

type Applied { version: Version, change: List<u8> }

// Each record is the list of changes that were applied to it, so one that's repeated, missing or
// out of order shows.
pub type SimulatedStore {
  records: Map<List<u8>, List<Applied>> = Map(),

  // How many changes a record had at the last sync, if it has been changed since.
  synced_sizes: Map<List<u8>, Size> = Map(),
  fuse: Fuse = Fuse {},
}

pub fn SimulatedStore.new() -> SimulatedStore { SimulatedStore {} }

// Returns the changes that have been applied to a record, oldest first.
pub fn SimulatedStore.history(self, key: [u8]) -> List<List<u8>> {
  record = @records.get(key) else return []
  record.map(applied => applied.change)
}

// Lets this many more applies and syncs succeed. The rest fail, until the power has been cut.
pub fn SimulatedStore.fail_after(edit self, calls: Size) { @fuse = Fuse { calls_left: calls } }

// Cuts the power and restores it. Each record loses none, some or all of its unsynced changes, as
// the seed decides.
pub fn SimulatedStore.cut_power(edit self, seed: Int) {
  var rng = random.new(seed)
  for key, synced in @synced_sizes {
    edit record = @records[key]
    record.truncate(synced + rng.below(record.size - synced + 1))
  }

  @synced_sizes.clear()
  @fuse = Fuse {}
}

fn version_of(record: [Applied]) -> Version { record.last()?.version else 0 }

pub SimulatedStore is Store {
  fn version(self, key: [u8]) -> Store.version {
    :found(if @records.get(key) is some(record) { version_of(record) } else { 0 })
  }

  fn latest_version(self) -> Store.latest_version {
    :found(@records.map((_, record) => version_of(record)).max() else 0)
  }

  fn apply(edit self, key: [u8], change: [u8], version: Version) -> Store.apply {
    if not @fuse.allows_call() { return :failed("simulated failure") }
    edit record = @records.get_or_insert(key, [])
    _ = @synced_sizes.get_or_insert(key, record.size)
    record.push(Applied { version, change })
    :done
  }

  fn sync_records(edit self) -> Store.sync_records {
    if not @fuse.allows_call() { return :failed("simulated failure") }
    @synced_sizes.clear()
    :done
  }
}
