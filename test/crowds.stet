// Evictions among tens of thousands of open jobs take seconds.

import genlog { Job, JobError, RingSizes }
import random
import genlog/simulated { SimulatedDisk, SimulatedStore }
import genlog/storage { Device, Store }

const time_limit = 10s

// A log that panics as soon as it has taken too long.
type Run { log: genlog.Log, start: MonotonicTime }

fn Run.new(rings: RingSizes) -> Run {
  Run { start: Clock.monotonic(), log: genlog.Log.open(rings) }
}

fn Run.append(edit self, job: Job, key: Str, size: Size) {
  @log.append(job, key, List.filled(size, u8(0))) catch JobError.evicted(_) {}
  if Clock.monotonic() - @start > time_limit { panic("evictions should take seconds") }
}

fn Run.begin_with(edit self, name: Str, key: Str, size: Size) -> Job {
  job = @log.begin(name)
  @append(job, key, size)
  job
}

// Returns the names of the jobs that were evicted.
fn Run.report(self, title: Str) -> List<Text> {
  names = @log.evictions().map(eviction => eviction.name)
  Console.print("{title}: {names.size} evicted in {(Clock.monotonic() - @start).ms()} ms")
  names
}

fn disk_for(rings: RingSizes) -> SimulatedDisk { SimulatedDisk(4096, genlog.blocks_needed(rings)) }

fn open_scenes(digits: Size, expected: Size) {
  with Device = disk_for([32, 1024]), Store = SimulatedStore() {
    var run = Run([32, 1024])
    for n in 0..130_000 {
      _ = run.begin_with("scene", "scene/{n.zero_pad(digits)}", 60)
    }

    if run.report("scenes of at least {digits} digits").size != expected {
      panic("as many scenes should be evicted as ever")
    }
  }
}

fn run_short_jobs_among_idle_ones() {
  var store = SimulatedStore()
  evicted = with Device = disk_for([1024]), Store = edit store {
    var run = Run([1024])
    for _ in 0..45_000 { _ = run.begin_with("idle", "k", 60) }
    for _ in 0..10_000 {
      job = run.begin_with("short", "u", 100)
      run.log.commit(job) catch JobError.evicted(_) {}
    }

    run.report("short jobs among idle ones")
  }

  if evicted.size != 9964 or evicted.has("idle") or store.history("u").size != 36 {
    panic("all but 36 short jobs should be evicted, and no idle one")
  }
}

// What one of the crowd does before each larger job arrives, and how many times. Those that sync
// use up a block each time, so they get through as many compactions in far fewer rounds.
table Stir  | rounds: Size {
  nothing   | 20_000
  appends   | 10_000
  aborts    | 20_000
  commits   | 1500
  saves     | 1500
  goes_back | 1500
}

fn Run.stir(edit self, job: Job, stir: Stir) {
  match stir {
    :nothing => {}
    :appends => @append(job, "k", 60)
    :aborts => @log.abort(job)
    :commits => @log.commit(job)
    :saves => @log.save(job, "")
    :goes_back => {
      @log.save(job, "")
      @append(job, "k", 60)
      _ = @log.go_back(job)
      @log.abort(job)
    }
  }
}

fn stir_a_crowd(rings: RingSizes, stir: Stir) {
  with Device = disk_for(rings), Store = SimulatedStore() {
    var run = Run(rings), rng = random.new(1)
    var crowd = List.filled_by(45_000, _ => run.begin_with("idle", "k", 55 + rng.below(11)))
    rng.shuffle(edit crowd)
    for job in crowd[..stir.rounds] {
      run.stir(job, stir) catch JobError(:evicted(_) | :too_many_saves(_)) {}
      _ = run.begin_with("larger", "k", 70 + rng.below(100))
    }

    _ = run.report("{stir} on {rings}")
  }
}

fn main() {
  open_scenes(1, 87_359)
  open_scenes(6, 88_064)
  run_short_jobs_among_idle_ones()
  for stir in Stir.all {
    stir_a_crowd([1024], stir)
    stir_a_crowd([4, 1024], stir)
  }
}
