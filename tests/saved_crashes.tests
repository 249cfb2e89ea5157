// Runs jobs that save and go back through failures and power cuts, against a plain account of what
// each job has been promised. It sees the log only as a caller does.

import random { Rng }
import ../genlog { Job, JobError, Log, OpenError, RingSizes }
import ../storage { BlockSize, Device, StorageError, Store }
import ./machine { Failure, Machine }

// How many changes a job had at a save, and the most that it may have held then.
data Save { changes: Size, bytes: Int, note: List<u8> }

// Its name is its number, which counts every job that has begun. Every change is to one record.
data Work {
  number: Int,
  changes: List<List<u8>> = [],
  bytes: Int = 0,
  saved: Save? = none,

  // A save that hasn't returned.
  tried: Save? = none,
}

data Open { job: Job, work: Work }

data Model {
  block_size: BlockSize,
  rings: RingSizes,
  begun: Int = 0,
  saves: Int = 0,
  open: List<Open> = [],
  committing: Job? = none,

  // What the store has to hold, and then the commits and the aborts or evictions since a sync.
  applied: List<List<u8>> = [],
  commits: List<Work> = [],
  dropped: List<Work> = [],
  resumptions: Int = 0,
  evictions: Int = 0,

  // How many changes were dropped by going back.
  taken_back: Int = 0,
}

fn Model.count_as_synced(edit self) {
  for work in @commits.take() { @applied.extend(work.changes) }
  @dropped.clear()
}

// README.md's figure.
fn Model.sure_room(self) -> Int {
  last = Int(@rings[@rings.size - 1])
  (last - 2 * last.ceil_div(16)) * (@block_size - 60) - 20 * @open.size * last
}

fn Model.take_step(edit self, edit log: Log, edit rng: Rng) {
  if @open.size < 2 or (@open.size < 6 and rng.below(8) == 0) {
    @begun += 1
    return @open.push(Open { job: log.begin("{@begun}"), work: Work { number: @begun } })
  }

  // Any job may write, but it's usually the newest that ends, so the oldest ones run long.
  anyone = rng.below(@open.size)
  ending = if rng.below(40) == 0 { anyone } else { @open.size - 1 }
  match rng.below(45) {
    0..=2 => {
      if rng.below(4) == 0 { log.checkpoint() } else { log.sync() }
      @count_as_synced()
    }
    3..=7 => {
      @open[ending].work.bytes += 10
      @committing = @open[ending].job
      log.commit_unsynced(@open[ending].job)
    }
    8..=9 => {
      log.abort(@open[ending].job)
      @dropped.push(@open.remove(ending).work)
    }
    10..=15 => {
      @saves += 1
      @save(rng.below(anyone + 1), edit log, "{@saves}".pad_end(rng.below(20)))
    }
    40..=44 => @go_back(anyone, edit log)
    else => {
      // A job that's resumed or goes back often logs the very bytes that were dropped.
      edit open = @open[anyone]
      size = rng.below(if rng.below(15) == 0 { 2 * @block_size } else { @block_size / 3 })
      label = "{open.work.number}:{open.work.changes.size}"
      body = label.pad_end(if rng.below(4) > 0 { size } else { 0 }).into_bytes()
      open.work.changes.push(body)
      open.work.bytes += body.size + 4
      log.append(open.job, "k", body)
    }
  }
}

fn Model.save(edit self, index: Size, edit log: Log, note: [u8]) {
  is_full = @open.count(open => open.work.saved is not none) == @block_size / 64
  edit open = @open[index]
  if is_full and open.work.saved is none {
    expect log.save(open.job, note) fails JobError.too_many_saves(_)
    return
  }

  name = if open.work.saved is none { "{open.work.number}" } else { "" }
  open.work.bytes += 32 + note.size + name.size
  open.work.tried = Save { changes: open.work.changes.size, bytes: open.work.bytes, note }
  log.save(open.job, note)
  open.work.saved = open.work.tried.take()
  @count_as_synced()
}

fn Model.go_back(edit self, index: Size, edit log: Log) {
  edit work = @open[index].work
  job = @open[index].job
  save = work.saved else {
    expect log.go_back(job) fails JobError.never_saved
    return
  }

  note = log.go_back(job)
  expect note == save.note and log.evictions().is_empty()
  @taken_back += work.changes.size - save.changes
  work.changes.truncate(save.changes)
  work.bytes = save.bytes
}

// This follows each step, even one that failed.
fn Model.finish_step(edit self, edit log: Log) {
  expect log.evictions().is_empty() or @open.sum(open => open.work.bytes) > @sure_room()
  for eviction in log.evictions() {
    index = @open.find_where(open => open.job == eviction.job) else panic("not open")
    expect eviction.bytes <= @open[index].work.bytes
    @dropped.push(@open.remove(index).work)
    log.abort(eviction.job)
    @evictions += 1
  }

  committing = @committing.take()
  if @open.find_where(open => open.job == committing) is some(index) {
    @commits.push(@open.remove(index).work)
  }
}

// Checks what a log has resumed and applied, and carries on from there.
fn Model.recover(edit self, log: Log, stored: List<List<u8>>) {
  numbers = log.resumed().map(each => each.name.to_int() else panic("not a job's name"))
  expect numbers.is_sorted() and log.evictions().is_empty() and log.lost_jobs == 0
  expect @open.all(open => open.work.saved is none or numbers.has(open.work.number))

  // The first few commits were applied, and those after them were resumed if they had saved.
  expect any count in 0..=@commits.size {
    stored == @applied + @commits[..count].flat_map(work => work.changes)
      and @commits[..count].all(work => not numbers.has(work.number))
      and @commits[count..].all(work => work.saved is none or numbers.has(work.number))
  }

  var known = @open.take().map(open => open.work) + @commits.take() + @dropped.take()
  for at, resumed in log.resumed() {
    index = known.find_where(work => work.number == numbers[at]) else panic("it had ended")
    work = known.remove(index)
    save = [work.saved, work.tried]
        .filter_map(each => each)
        .first_where(each => each.note == resumed.note)
      else panic("that's not its latest note")
    changes = copy work.changes[..save.changes]
    @open.push(Open {
      job: resumed.job,
      work: Work { number: work.number, changes, bytes: save.bytes, saved: save },
    })
  }

  @applied = stored
  @resumptions += numbers.size
}

fn draw_rings(edit rng: Rng) -> RingSizes {
  List.filled_by(rng.below(4), _ => u32(1 + rng.below(6))) + [u32(3 + rng.below(4 << rng.below(4)))]
}

fn Model.open_log(edit self, edit rng: Rng) -> Log {
  rings = if rng.below(4) == 0 { draw_rings(edit rng) } else { @rings }
  log = Log.open(rings) catch OpenError.wrong_rings(sizes) {
    expect sizes == @rings and sizes != rings
    resuming = Log.open(sizes)
    expect not resuming.resumed().is_empty()
    return resuming
  }

  expect rings == @rings or log.resumed().is_empty()
  @rings = rings
  log
}

// Works until the storage fails, or for a while if it doesn't.
fn live(edit machine: Machine, edit model: Model, edit rng: Rng) {
  var log = with Device, Store = edit machine { model.open_log(edit rng) }
  model.recover(log, machine.history("k"))
  with Device, Store = edit machine {
    for _ in 0..rng.below(200) {
      model.take_step(edit log, edit rng) catch e {
        if e is StorageError(failure) {
          model.finish_step(edit log)
          fail failure
        }

        expect e is JobError(:evicted(_))
      }

      model.finish_step(edit log)
    }
  }
}

// A failure that comes very soon interrupts recovery, or the first work after it.
fn draw_failure(edit rng: Rng) -> Failure {
  Failure { calls: rng.below(6 << rng.below(6)), is_disk: rng.below(5) > 0 }
}

fn run_model(seed: Int, block_size: BlockSize, lives: Int) -> Model {
  var rng = random.new(seed), machine = Machine(block_size, 60)
  var model = Model { block_size, rings: draw_rings(edit rng) }
  machine.run_lives(lives, edit rng, draw_failure, (host, draws) => {
    live(edit host, edit model, edit draws)
  })

  model
}

test "saves hold through failures and power cuts" (seed: Int, extra: u8) {
  set_time_limit(120s)
  _ = run_model(seed, 128 + Int(extra), 30)
}

test "saves hold through hundreds of crashes of one disk" {
  set_time_limit(120s)
  model = run_model(1, each(128, 256, 4096), 800)
  expect model.resumptions > 400 and model.evictions > 20 and model.applied.size > 1000
  expect model.taken_back > 400
}

test "a job that's resumed after blocks decay is whole, and at its latest save" (seed: Int) {
  set_time_limit(120s)
  var rng = random.new(seed), machine = Machine(256, 60)
  var model = Model { block_size: 256, rings: draw_rings(edit rng) }
  for _ in 0..6 { live(edit machine, edit model, edit rng) }
  log = machine.open(model.rings)
  model.recover(log, machine.history("k"))

  blocks = genlog.blocks_needed(model.rings)
  for block in 0..blocks {
    with Device, Store = (copy machine) {
      Device.disk.damage(block, 20)
      if rng.below(2) == 0 { Device.disk.damage(2 + rng.below(blocks - 2), 21) }
      var decayed = Log.open(model.rings), expected = copy model.applied
      for resumed in decayed.resumed() {
        work = try model.open.first_where(open => "{open.work.number}" == resumed.name)?.work
        expect work.saved?.note == resumed.note
        decayed.commit(resumed.job) catch JobError.evicted(_) { continue }
        expected.extend(work.changes)
      }

      expect Store.history("k") == expected
    }
  }
}

// Short jobs keep the last ring compacting, so that's where most of the crashes come.
test "eight saved jobs keep two thirds of the last ring through any crashes" (seed: Int) {
  set_time_limit(120s)
  var rng = random.new(seed)
  last = 16 + rng.below(3)
  rings: RingSizes = List.filled_by(rng.below(3), _ => u32(1 + rng.below(3))) + [u32(last)]
  with Device, Store = Machine(4096, 30) {
    var log = Log.open(rings), bodies = List.filled(7, List<List<u8>>())
    jobs = List.filled_by(7, _ => log.begin(""))

    // The rest is for their saves, and the eighth job.
    var room = 2 * last * 4096 / 3 - 7 * 32 - 3100
    while room > 130 {
      (turn, body) = (rng.below(7), rng.bytes(rng.below(128)))
      log.append(jobs[turn], "k", body)
      room -= body.size + 3
      bodies[turn].push(body)
    }

    for job in jobs { log.save(job, "") }
    for _ in 0..20 {
      Device.disk.fail_after(rng.below(60))
      {
        log = Log.open(rings)
        loop {
          job = log.begin("")
          log.append(job, "short", List.filled(rng.below(3000), u8(0)))
          if rng.below(2) == 0 { log.save(job, "") }
          log.commit(job)
          expect log.resumed().all(each => log.is_open(each.job))
        }
      } catch StorageError.device(_) {}

      Device.disk.cut_power(rng.below(1 << 30))
      log = Log.open(rings)
      expect 7 <= log.resumed().size <= 8
      for each in log.resumed()[7..] { log.commit(each.job) }
    }

    for each in log.resumed()[..7] { log.commit(each.job) }
    expect Store.history("k") == bodies.flatten()
  }
}
