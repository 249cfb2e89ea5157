// Runs interleaved jobs on random rings, with failures and power cuts, against a plain list of the
// jobs that committed. None of them saves, which is left to saved_crashes.tests.

import random { Rng }
import ../genlog { Eviction, Job, JobError, Log, RingSizes }
import ../simulated { SimulatedStore }
import ../storage { BlockSize, Device, Store }
import ./machine { Failure, Machine }
import ./watch { Held, Watch, Write }

const keys: List<Text> = ["a", "b", "c"]

// The smallest, an odd one, two at which a size outgrows a byte, and two that real disks have.
const block_sizes: List<BlockSize> = [128, 131, 256, 317, 512, 4096]

data Change { key: Text, body: List<u8> }

// A job's serial counts the jobs that were begun since the log was opened.
data OpenJob { job: Job, serial: Int, changes: List<Change> = [], commit_bytes: Int = 0 }

fn OpenJob.bytes(self) -> Int {
  @changes.sum(change => 2 + leb128_size(change.body.size) + change.body.size) + @commit_bytes
}

fn leb128_size(number: Int) -> Int { number.to_radix(2, 1).size.ceil_div(7) }

data Model {
  // Each job whose commit was asked for, in order, and how many of them were acknowledged.
  commits: List<List<Change>> = [],
  acknowledged: Size = 0,
  changes_made: Int = 0,
  evictions: Int = 0,

  // How many of those made room for another job's commit.
  evictions_by_commits: Int = 0,
}

// Returns how many of the commits the store holds, if it holds just those, whole and in order.
fn Model.commits_in(self, store: SimulatedStore) -> Size? {
  var stored = Map.of(keys, key => (key, Deque.of(store.history(key))))
  for count, changes in @commits {
    if stored.all((_, rest) => rest.is_empty()) { return count }
    for change in changes {
      if stored[change.key].pop_front() != change.body { return none }
    }
  }

  if stored.all((_, rest) => rest.is_empty()) { @commits.size } else { none }
}

// One life of a log, from when it's opened until it crashes.
type Life {
  block_size: BlockSize,
  sizes: RingSizes,
  log: Log,
  open: List<OpenJob> = [],
  begun: Int = 0,

  // A job that committed in this step. It was still open while room was made for its commit.
  just_committed: List<OpenJob> = [],

  // The version of each committed job's last change, by the job's serial.
  versions: Map<Int, Int> = Map(),
}

fn Life.take_step(edit self, edit model: Model, edit rng: Rng) {
  if @open.size < 2 or rng.below(8) == 0 {
    @begun += 1
    return @open.push(OpenJob { job: @log.begin("job {@begun}"), serial: @begun })
  }

  // Any job may write, but it's usually the newest that ends, so the oldest ones run long.
  anyone = rng.below(@open.size)
  ending = if rng.below(8) == 0 { anyone } else { @open.size - 1 }
  match rng.below(40) {
    0..=3 => {
      @commit(ending, edit model)
      @log.sync()
      model.acknowledged = model.commits.size
    }
    4..=8 => @commit(ending, edit model)
    9 => @log.abort(@open.remove(ending).job)
    10 => {
      @log.checkpoint()
      model.acknowledged = model.commits.size
    }
    else => {
      model.changes_made += 1

      // Changes grow with the room in a block, so that the rings fill as often at every size.
      limit = if rng.below(15) == 0 { 250 } else { 20 }
      size = rng.below(limit * (@block_size - 60) / 68)
      body = "{model.changes_made}".pad_end(size).into_bytes()
      @append(anyone, Change { key: keys[rng.below(keys.size)], body })
    }
  }
}

fn Life.append(edit self, index: Size, change: Change) {
  job = @open[index].job
  if change.key.size + change.body.size > @sizes.sum(size => Int(size)) * @block_size {
    expect @log.append(job, change.key, change.body) fails JobError.too_large
  } else {
    @open[index].changes.push(change)
    @log.append(job, change.key, change.body)
  }
}

fn Life.commit(edit self, index: Size, edit model: Model) {
  @open[index].commit_bytes = 1 + leb128_size(model.commits.sum(changes => changes.size) + 1)
  @log.commit_unsynced(@open[index].job)
  ended = @open.remove(index)
  if not ended.changes.is_empty() { model.commits.push(ended.changes) }
  @versions[ended.serial] = model.commits.sum(changes => changes.size)
  @just_committed.push(ended)
}

// Returns what each block held that the last ring has written so far, oldest first.
fn Life.last_ring_writes(self, writes: [Write]) -> List<List<Held>> {
  start = genlog.blocks_needed(@sizes) - @sizes[@sizes.size - 1]
  writes.filter(write => write.index >= start).map(write => write.pieces)
}

// Whether a last ring that has these blocks in use is full of open jobs' records, so that the
// victim has to go.
fn Life.calls_for_eviction(self, blocks: [List<Held>], victim: OpenJob) -> Bool {
  open = Map.of(@open + @just_committed, each => (each.serial, each.bytes()))
  needed = blocks.flat_map(pieces => watch.gathered(pieces)).filter(piece => open.has(piece.serial))
  last = Int(@sizes[@sizes.size - 1])
  not watch.has_overlap(needed)
    and watch.blocks_to_copy(needed, @block_size) > last - 2 * last.ceil_div(16)
    and needed.all(piece => (open[piece.serial], victim.serial) <= (victim.bytes(), piece.serial))
}

// Takes how many writes the log had made before this step.
fn Life.check_evictions(edit self, seen: Watch, earlier_writes: Size, edit model: Model) {
  last = Int(@sizes[@sizes.size - 1])
  in_use = last - last.ceil_div(16)
  for eviction in @log.evictions() {
    index = @open.find_where(open => open.job == eviction.job) else panic("not open")
    victim = @open[index]
    expect eviction.name == "job {victim.serial}" and eviction.bytes == victim.bytes()

    // A ring that's out of room holds the latest blocks that it wrote, at some point in this step.
    earlier = @last_ring_writes(seen.writes[..earlier_writes])
    blocks = @last_ring_writes(seen.writes)
    expect any end in max(earlier.size, in_use)..=blocks.size {
      @calls_for_eviction(blocks[end - in_use..end], victim)
    }

    expect @open.all(open => {
      not earlier.any(pieces => pieces.any(piece => piece.serial == open.serial))
        or open.bytes() <= eviction.bytes
    })

    _ = @open.remove(index)
    @log.abort(eviction.job)
    model.evictions += 1
    model.evictions_by_commits += @just_committed.size
  }

  @just_committed.clear()
}

// Works until the storage fails, or for a while if it doesn't.
fn live(edit machine: Machine, edit model: Model, edit rng: Rng) {
  sizes: RingSizes =
    List.filled_by(rng.below(4), _ => u32(1 + rng.below(9))) + [u32(3 + rng.below(25))]
  log = machine.open(sizes)
  var life = Life { block_size: machine.disk.blocks[0].size, sizes, log }, seen = Watch {}
  recovered =
    model.commits_in(machine.store) else panic("the store doesn't hold whole jobs in order")
  expect recovered >= model.acknowledged
  model.commits.truncate(recovered)
  model.acknowledged = recovered

  for _ in 0..rng.below(400) {
    earlier_writes = seen.writes.size
    with Device, Store = edit machine, Device, Store = edit seen {
      life.take_step(edit model, edit rng) catch JobError.evicted(_) {}
    }

    life.check_evictions(seen, earlier_writes, edit model)
    for loss in seen.losses.take() {
      expect life.open.all(open => open.serial != loss.serial)
      if life.versions.get(loss.serial) is some(version) { expect version <= loss.synced }
    }

    expect seen.blocks.all((index, _) => index < genlog.blocks_needed(sizes))
  }
}

// A failure that comes very soon interrupts recovery.
fn draw_failure(edit rng: Rng) -> Failure {
  Failure { calls: rng.below(if rng.below(3) == 0 { 4 } else { 300 }), is_disk: rng.below(3) > 0 }
}

fn run_model(seed: Int, block_size: BlockSize, lives: Int) -> Model {
  var rng = random.new(seed), machine = Machine(block_size, 60), model = Model {}
  machine.run_lives(lives, edit rng, draw_failure, (host, draws) => {
    live(edit host, edit model, edit draws)
  })

  model
}

test "the rules hold through failures and power cuts" (seed: Int) { _ = run_model(seed, 128, 8) }

test "the rules hold in blocks of any size" (seed: Int, extra: u8) {
  _ = run_model(seed, 128 + 3 * Int(extra), 8)
}

test "the rules hold through hundreds of crashes of one disk" {
  set_time_limit(120s)
  model = run_model(1, each(block_sizes), 600)
  expect model.commits.size > 1000 and model.evictions > 100
}

test "the rules hold when one job's commit evicts another" {
  expect run_model(-62006, 128, 8).evictions_by_commits > 0
}
