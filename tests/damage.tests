// What a damaged block costs the jobs that have saved.

import random { Rng }
import ../genlog { Job, JobError, Log, OpenError, RingSizes }
import ../internal/anchors
import ../internal/block
import ../storage { BlockSize, Device, StorageError, Store }
import ./helpers { filler, saved_job, update }
import ./machine { Machine }

const small_rings: RingSizes = [8, 16]
const large_rings: RingSizes = [32, 16, 64]

// Returns a copy of the disk and the store, with one byte damaged.
fn Machine.damaged(take self, index: Size, at: Size) -> Machine {
  @disk.damage(index, at)
  self
}

// Whether a block has bytes of the job that began in this epoch, with this serial number.
fn Machine.holds(self, index: Size, serial: Int, epoch: Int = 1) -> Bool {
  found = block.decode(@disk.blocks[index]) else return false
  found.mark.epoch >= epoch and found.pieces.any(piece => piece.serial == serial)
}

fn names_in(log: Log) -> List<Text> { log.resumed().map(each => each.name) }

fn tile(name: Str) -> List<u8> { name.pad_end(2000).into_bytes() }

// Each job's name is its serial number.
fn crash_with_64_saves() -> Machine {
  var machine = Machine(4096, genlog.blocks_needed(large_rings))
  var log = machine.open(large_rings)
  with Device, Store = edit machine {
    jobs = List.filled_by(64, at => log.begin("{at + 1}"))
    for at, job in reverse jobs {
      log.append(job, "k", tile("{at + 1}"))
      log.save(job, "s")
    }

    update(edit log, 30)
  }

  machine.crash(1)
  machine
}

test "damage to a block of two jobs spares the other 62" {
  var machine = crash_with_64_saves().damaged(37, 100)
  var log = machine.open(large_rings)
  expect names_in(log).last_items(62) == List.filled_by(62, at => "{at + 3}")
  expect log.resumed().size + log.lost_jobs == 64
  for each in log.resumed() {
    expect each.note == "s".bytes
    with Device, Store = edit machine { log.commit(each.job) }
  }

  expect machine.history("k") == names_in(log).map(name => tile(name))
}

test "each block of the older rings costs only jobs that it held" {
  set_time_limit(120s)
  var machine = crash_with_64_saves()
  for index in 34..=113 {
    var damaged = machine.damaged(index, 100)
    log = damaged.open(large_rings)
    names = names_in(log)
    expect names.size + log.lost_jobs == 64
    for serial in 1..=64 { expect names.has("{serial}") or machine.holds(index, serial) }
  }

  whole = machine.open(large_rings)
  expect whole.resumed().size == 64 and whole.lost_jobs == 0
}

test "a saved job is counted by the opening that gives it up, and by no later one" {
  var machine = Machine(4096, genlog.blocks_needed(small_rings))
  var log = machine.open(small_rings)
  with Device, Store = edit machine {
    _ = saved_job(edit log, "m")
    update(edit log, 20)
  }

  machine.crash(1)
  (index, resumed, lost) = each((10, "", 1), (11, "m", 0))
  machine.disk.damage(index, 50)
  log = machine.open(small_rings)
  expect names_in(log).join("") == resumed and log.lost_jobs == lost
  expect machine.history("k") == [] and machine.history("u").size == 20
  expect machine.open(small_rings).lost_jobs == 0
}

test "fewer rings may be used when the only saved job looks whole, but can't be placed"
    with Device, Store = Machine(4096, 20) {
  var log = Log.open([11, 7])
  update(edit log, 9)
  _ = saved_job(edit log, "m", "k", [filler(11_100)])
  update(edit log, 9)
  log = Log.open([11, 7])
  update(edit log, 6)

  // The first ring has a stale copy of this block's bytes, but not of all that follow them.
  Device.disk.damage(14, 20)
  log = Log.open([8])
  expect names_in(log) == [] and log.lost_jobs == 1 and Store.history("u").size == 24
}

fn abort_one_and_commit_another() {
  var log = Log.open(small_rings)
  (p, q) = (log.begin("p"), log.begin("q"))
  for job in [p, q] {
    log.append(job, "k", "1")
    log.save(job, "s")
  }

  log.abort(q)
  log.commit(p)
}

test "a job that was applied or had ended isn't counted, whenever the disk fails" {
  var calls = 0, has_finished = false
  while not has_finished {
    var machine = Machine(4096, genlog.blocks_needed(small_rings))
    machine.disk.fail_after(calls)
    with Device, Store = edit machine { has_finished = abort_one_and_commit_another() succeeds }

    for seed in 0..8 {
      var crashed = copy machine
      crashed.crash(seed)
      expect crashed.open(small_rings).lost_jobs == 0
    }

    calls += 1
  }
}

type Fate = never_saved | saved | committed

test "without either anchor, commits are applied, and no saved job is given up" {
  var machine = Machine(4096, genlog.blocks_needed(small_rings))
  var log = machine.open(small_rings)
  fate = each(Fate.all)
  with Device, Store = edit machine {
    m = log.begin("m")
    log.append(m, "k", "1")
    if fate != :never_saved { log.save(m, "s") }
    if fate == :committed { log.commit(m) }
    update(edit log, 3)
  }

  machine.crash(each(0..4))
  machine = machine.damaged(0, 20).damaged(1, 20)
  if fate == :saved {
    expect machine.open(small_rings) fails StorageError.device(_)
    machine.crash(1)
    expect machine.history("u").size == 3

    // A second flip restores the byte.
    machine = machine.damaged(0, 20)
    expect names_in(machine.open(small_rings)) == ["m"]
  } else {
    expect names_in(machine.open(small_rings)) == [] and machine.history("u").size == 3
  }
}

// Its changes go to the record that has its name.
data Work {
  job: Job,
  name: Text,
  serial: Int,
  epoch: Int,
  has_saved: Bool = false,
  is_committing: Bool = false,
  has_ended: Bool = false,
}

// Random jobs on a machine that keeps crashing. It lists those of the latest epoch.
data Night { machine: Machine, rings: RingSizes, epoch: Int = 0, jobs: List<Work> = [] }

fn Night.take_step(edit self, edit log: Log, edit rng: Rng) {
  open = List.filled_by(@jobs.size, at => at).filter(at => log.is_open(@jobs[at].job))
  if open.size < 3 or (open.size < 8 and rng.below(4) == 0) {
    serial = (@jobs.last()?.serial else 0) + 1
    name = "{@epoch}.{serial}"
    return @jobs.push(Work { job: log.begin(name), name, serial, epoch: @epoch })
  }

  // Any job may write, but it's usually the newest that ends, so the oldest ones run long.
  step = rng.below(24)
  edit work = @jobs[open[if step < 3 { open.size - 1 } else { rng.below(open.size) }]]
  change = List.filled(rng.below(@machine.disk.blocks[0].size >> rng.below(2)), u8(0))
  with Device, Store = edit @machine {
    match step {
      0..=3 if rng.below(3) == 0 => log.abort(work.job)
      0..=3 => {
        work.is_committing = true
        log.commit(work.job)
      }
      4 => _ = log.go_back(work.job)
      5..=11 => {
        log.save(work.job, "")
        work.has_saved = true
      }
      else => log.append(work.job, work.name, change)
    }
  }
}

// Opens the log, works until the disk fails, and cuts the power.
fn Night.live(edit self, edit rng: Rng) {
  var log = @machine.open(@rings)
  @epoch += 1
  @jobs = log.resumed().map(each => {
    work = @jobs.first_where(known => known.name == each.name) else panic("it had ended")
    Work { job: each.job, name: work.name, serial: work.serial, epoch: work.epoch, has_saved: true }
  })

  @machine.disk.fail_after(rng.below(8 << rng.below(5)))
  loop {
    @take_step(edit log, edit rng) catch e {
      if e is StorageError(:device(_)) { break }
      expect e is JobError(:evicted(_) | :never_saved | :too_many_saves(_))
    }
  }

  for edit work in @jobs {
    work.has_ended = work.is_committing or not log.is_open(work.job)
  }

  @machine.crash(rng.below(1 << 30))
}

fn Machine.has_kept(self, work: Work, log: Log) -> Bool {
  names_in(log).has(work.name) or not @store.history(work.name).is_empty()
}

// Returns the saved jobs that are resumed or applied if nothing more is damaged.
fn Night.owed_jobs(self) -> List<Work> {
  var machine = copy @machine
  log = machine.open(@rings)
  names = names_in(log)
  expect log.lost_jobs == 0
  expect @jobs.all(work => names.has(work.name) or work.has_ended or not work.has_saved)
  @jobs.filter(work => names.has(work.name) or (work.has_saved and machine.has_kept(work, log)))
}

// Opens a copy of the machine with a byte damaged, and returns whether it opened.
fn Night.check_damage(self, index: Size, at: Size, owed: [Work]) -> Bool {
  var machine = @machine.damaged(index, at)
  hit = @jobs.filter(work => @machine.holds(index, work.serial, work.epoch))
  log = machine.open(@rings) catch e {
    expect match e {
      // The block had a commit, or else the only mark which said that one was settled.
      OpenError(_) => hit.any(work => work.is_committing) or index < anchors.count
      StorageError(_) =>
        machine.disk.blocks[..anchors.count].all(bytes => anchors.decode(bytes) is none)
    }

    return false
  }

  // A first save that hadn't returned may only have reached one anchor, and is undone with it.
  lost = owed.filter(
    work => not machine.has_kept(work, log) and (work.has_saved or index >= anchors.count)
  )
  expect lost.all(work => hit.has(work))
  expect log.lost_jobs == lost.size
  true
}

// Tries damage to each block after each crash. Some of it stays, and the jobs carry on.
fn run_night(seed: Int, crashes: Int) {
  var rng = random.new(seed)
  rings: RingSizes =
    List.filled_by(rng.below(4), _ => u32(1 + rng.below(24))) + [u32(3 + rng.below(24))]
  blocks = genlog.blocks_needed(rings)
  var night = Night { machine: Machine(256 << rng.below(2), blocks), rings }
  for _ in 0..crashes {
    night.live(edit rng)
    owed = night.owed_jobs()
    (lasting, at) = (anchors.count + rng.below(2 * blocks), rng.below(128))
    opens = List.filled_by(blocks, index => night.check_damage(index, at, owed))
    if opens.get(lasting) == true { night.machine.disk.damage(lasting, at) }
  }
}

test "damage loses only saved jobs that the block held, and just those are counted" {
  set_time_limit(120s)
  run_night(each(0..60), 20)
}
