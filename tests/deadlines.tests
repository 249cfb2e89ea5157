// Callers that run out of time or are canceled.

import random { Rng }
import sim
import tasks
import ../genlog { Job, JobError, Log, RingSizes, Stopped }
import ../simulated { SimulatedDisk, SimulatedStore }
import ../storage { Device, StorageError, Store, Version }

// Each write and sync waits, and gives up if it's interrupted.
type Slow { wait: Duration = 30ms }

fn Slow.has_waited(self) -> Bool { tasks.sleep(@wait) is :woke }

Slow is Device {
  forward block_size, block_count, read

  fn write(self, block: Size, bytes: [u8]) -> Device.write {
    if @has_waited() { Device.write(block, bytes) } else { :canceled }
  }

  fn sync(self) -> Device.sync {
    if @has_waited() { Device.sync() } else { :canceled }
  }
}

Slow is Store {
  forward version, latest_version

  fn apply(self, key: [u8], change: [u8], version: Version) -> Store.apply {
    if @has_waited() { Store.apply(key, change, version) } else { :canceled }
  }

  fn sync_records(self) -> Store.sync_records {
    if @has_waited() { Store.sync_records() } else { :canceled }
  }
}

const large: Text = "".pad_end(5000)

test "a caller whose deadline has passed appends and commits, and costs no other job anything"
    with Device = SimulatedDisk(4096, 26), Store = SimulatedStore() {
  var log = Log.open([8, 16])
  (m, s) = (log.begin("m"), log.begin("s"))
  log.append(m, "m", "1")
  log.append(s, "u", "1")
  tasks.limit_waits(1ms, () => {
    expect tasks.sleep(1s) is not :woke
    log.append(s, "u", large)
    log.commit(s)
  })

  log.commit(m)
  expect Store.history("m").join(",") == "1" and Store.history("u").join(",") == "1,{large}"
}

test "each call outlasts a deadline that comes during it, but a disk that fails stops the log" {
  var disk = SimulatedDisk(4096, 26), store = SimulatedStore()
  var log = with Device = edit disk, Store = edit store { Log.open([8, 16]) }
  m = log.begin("m")
  with Device = edit disk, Store = edit store, Device, Store = Slow {} {
    tasks.limit_waits(10ms, () => log.append(m, "k", large))
    tasks.limit_waits(10ms, () => log.save(m, "a"))
    tasks.limit_waits(10ms, () => log.append(m, "k", "2"))
    expect tasks.limit_waits(10ms, () => log.go_back(m)) == "a".bytes
    tasks.limit_waits(10ms, () => log.append(m, "k", "3"))
  }

  is_healthy = each(true, false)
  if not is_healthy { disk.fail_after(0) }
  with Device = edit disk, Store = edit store, Device, Store = Slow {} {
    if is_healthy {
      tasks.limit_waits(10ms, () => log.commit(m))
      tasks.limit_waits(10ms, () => log.checkpoint())
    } else {
      expect tasks.limit_waits(10ms, () => log.commit(m)) fails StorageError.device(
        "simulated failure"
      )
      expect log.checkpoint() fails Stopped {}
    }
  }

  expect store.history("k").join(",") == if is_healthy { "{large},3" } else { "" }
}

test "a call has five seconds from its caller's deadline, and beyond that the log stops"
    with Device = SimulatedDisk(4096, 26), Store = SimulatedStore() {
  sim.set_max_delay(0ms)
  var log = Log.open([8, 16])

  // Each commit is a write, a sync and an apply.
  for wait in [1990ms, 1990ms, 2010ms] {
    job = log.begin("s")
    log.append(job, "u", "1")
    with Device, Store = (Slow { wait }) {
      expect (tasks.limit_waits(1s, () => log.commit(job)) succeeds) == (wait < 2s)
    }
  }

  expect log.sync() fails Stopped {}
}

test "a late request may commit thousands of changes" {
  sim.set_max_delay(0ms)
  stored = tasks.isolated(() => {
    var disk = SimulatedDisk(128, 2000), store = SimulatedStore()
    with Device = edit disk, Store = edit store, Device, Store = (Slow { wait: 100us }) {
      var log = Log.open([1500, 400])
      job = log.begin("m")
      tasks.limit_waits(1ms, () => {
        for _ in 0..3000 { log.append(job, "k", "".pad_end(30)) }
        log.commit(job)
      })
    }

    store.history("k").size
  })

  expect stored == 3000
}

type Caller = patient | late | hurried | canceled | canceled_meanwhile

fn Caller.call<E>(self, delay: Duration, work: fn() fails E) {
  match self {
    :patient => work()
    :hurried => tasks.limit_waits(delay, work)
    :canceled_meanwhile => tasks.cancel_when(work, () => { _ = tasks.sleep(delay) })
    :late => tasks.limit_waits(delay, () => once_interrupted(work))
    :canceled => tasks.cancel_when(() => once_interrupted(work), () => {})
  }
}

fn once_interrupted<E>(work: fn() fails E) {
  expect tasks.sleep(1h) is not :woke
  work()
}

fn take_step(edit log: Log, edit job: Job, edit rng: Rng, edit answers: List<Text>) {
  if not log.is_open(job) { job = log.begin("{answers.size}") }
  match rng.below(16) {
    0 => log.commit(job)
    1 => log.commit_unsynced(job)
    2 => log.abort(job)
    3 => log.sync()
    4 => log.checkpoint()
    5..=6 => log.save(job, "{answers.size}")
    7 => answers.push(log.go_back(job).utf8_lossy())
    else => log.append(job, "k", rng.bytes(rng.below(200)))
  }
}

// All that the callers were told, and that the disk and the store were left with.
data Outcome { answers: List<Text>, blocks: List<List<u8>>, syncs: Int, stored: List<List<u8>> }

// The seed decides the steps, and the callers take turns to make them.
fn run_steps(seed: Int, callers: [Caller]) -> Outcome {
  var rng = random.new(seed), disk = SimulatedDisk(128, 24), store = SimulatedStore()
  rings: RingSizes = List.filled(rng.below(3), u32(3)) + [u32(3 + rng.below(12))]
  var log = with Device = edit disk, Store = edit store { Log.open(rings) }
  var jobs = List.filled_by(3, _ => log.begin("first")), answers = List<Text>()
  with Device = edit disk, Store = edit store, Device, Store = Slow { wait: 4ms } {
    for step in 0..60 {
      (turn, delay) = (rng.below(jobs.size), 1ms * rng.below(20))
      callers[step % callers.size].call(delay, () => {
        take_step(edit log, edit jobs[turn], edit rng, edit answers)
      }) catch JobError(e) {
        answers.push("{step}: {e}")
      }
    }
  }

  Outcome { answers, blocks: disk.blocks, syncs: disk.sync_count, stored: store.history("k") }
}

test "deadlines and cancels make no difference to any call" (
  seed: Int,
  first: Caller,
  others: List<Caller>,
) {
  set_time_limit(120s)
  sim.set_max_delay(0ms)
  expect run_steps(seed, others + [first]) == run_steps(seed, [:patient])
}
