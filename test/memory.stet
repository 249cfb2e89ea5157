// Opening a small log on a large disk takes little memory.

import genlog { OpenError }
import unix { Process }
import genlog/simulated { SimulatedDisk, SimulatedStore }
import genlog/storage { BlockSize, Device, Store }

const allowed_rise = 32 << 20

fn peak_memory() -> Int {
  :ok(_, _, peak) = Process.resource_usage() else panic("the peak memory can't be read")
  peak
}

fn check_rise(disk_name: Str, start: Int) {
  rise = peak_memory() - start
  Console.print("{disk_name}: the peak rose by {rise >> 10} KiB")
  if rise > allowed_rise { panic("that's too much memory") }
}

fn commit_one_change() {
  var log = genlog.Log.open([8])
  job = log.begin("update")
  log.append(job, "k", "change")
  log.commit(job)
}

fn recover_on_a_blank_disk() {
  var disk = SimulatedDisk(4096, 262_144), store = SimulatedStore()
  start = peak_memory()
  with Device = edit disk, Store = edit store { commit_one_change() }
  disk.cut_power(seed: 1)
  store.cut_power(seed: 1)
  with Device = edit disk, Store = edit store { _ = genlog.Log.open([8]) }
  if store.history("k").join(",") != "change" { panic("the store should have the change once") }
  check_rise("a simulated disk of 1 GiB", start)
}

// A disk that only stores what's written to it. Its other blocks are full of one byte.
type SparseDisk {
  block_size: BlockSize,
  block_count: Size,
  background: u8 = 0,
  written: Map<Size, List<u8>> = Map(),
}

SparseDisk is Device {
  fn block_size(self) -> BlockSize { @block_size }
  fn block_count(self) -> Size { @block_count }

  fn read(self, block: Size, edit bytes: [u8]) -> Device.read {
    if @written.get(block) is some(held) { bytes.copy_from(held) } else { bytes.fill(@background) }
    :done
  }

  fn write(edit self, block: Size, bytes: [u8]) -> Device.write {
    @written[block] = bytes
    :done
  }

  fn sync(self) -> Device.sync { :done }
}

// Opens a disk while it's full of other data, then blank, and then with other data around a log.
fn open_in_each_state(block_size: BlockSize) {
  var disk = SparseDisk { block_size, block_count: (1 << 30) / block_size, background: 0xff }
  with Store = SimulatedStore() {
    with Device = edit disk {
      commit_one_change() catch OpenError.not_a_log {}
    }

    for background in [u8(0), 0xff] {
      disk.background = background
      with Device = edit disk { commit_one_change() }
    }

    if Store.version("k") != :found(2) { panic("just the first open should be refused") }
  }
}

fn main() {
  start = peak_memory()
  for block_size in [128, 4096, 1 << 20] {
    open_in_each_state(block_size)
    check_rise("1 GiB in blocks of {block_size} bytes", start)
  }

  // This comes last, since its disk raises the peak enough to hide any rise after it.
  recover_on_a_blank_disk()
}
