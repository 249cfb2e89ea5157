// The jobs whose records are still needed, which are the open ones, and the committed ones that
// aren't yet settled. A record is garbage as soon as its job leaves this table, so ending a job
// never has to visit the rings.

import ./block { Attempt }
import ./stream { Change, Entry }

// The serial number is what the disk knows a job by, and isn't reused within an epoch. A resumed
// job keeps the one that it had.
pub data JobId { serial: Int, slot: Size }

pub data JobState {
  name: Text = "",

  // All that the job has logged. Forwarding and applying copy from here, and never read the disk.
  stream: List<u8> = [],
  change_count: Size = 0,
  attempt: Attempt = 0,
  is_committed: Bool = false,
}

// Whether the job is open, and its stream is only saves and as many changes as it has counted.
pub spec fn JobState.is_open_and_whole(self) -> Bool {
  not @is_committed
    and stream.is_unfinished(@stream)
    and @change_count == stream.changes_in(@stream).size
}

// Whether this is an open job as it was before, with one more entry.
pub spec fn JobState.has_added(self, entry: Entry, before: JobState) -> Bool {
  (changes, earlier) = (stream.changes_in(@stream), stream.changes_in(before.stream))
  @name == before.name
    and not @is_committed
    and before.stream.is_prefix_of(@stream)
    and @change_count == changes.size
    and match entry {
      :change(key, body) =>
        stream.is_unfinished(@stream) and changes == earlier + [Change { key, body }]
      :save(_) => stream.is_unfinished(@stream) and changes == earlier
      :commit(first) => @stream == before.stream + stream.commit_bytes(first)
        and stream.commit_in(@stream) == first
        and changes == earlier
    }
}

pub inline fn JobState.add(edit self, entry: Entry) {
  proved require @is_open_and_whole()
  claim @has_added(entry, old self)

  match entry {
    :change(key, body) => {
      proof stream.change_follows(@stream, Change { key, body })
      stream.put_change(edit @stream, key, body)
      @change_count += 1
    }
    :save(body) => {
      proof stream.save_follows(@stream, body)
      stream.put_save(edit @stream, body)
    }
    :commit(first) => {
      proof stream.commit_follows(@stream, first)
      stream.put_commit(edit @stream, first)
    }
  }
}

// Cuts the stream back to the end of a save, and starts the next attempt.
pub fn JobState.go_back(edit self, size: Size) {
  proved require @is_open_and_whole()
    and size <= @stream.size
    and stream.is_unfinished(@stream[..size])
  claim @stream == (old @stream)[..size] and @is_open_and_whole()
  claim @name == old @name and @attempt == old @attempt + 1

  proof stream.reading_goes_on(@stream[..size], @stream[size..])
  @change_count -= stream.count_changes(@stream[size..])
    else panic("only whole changes follow a save")
  @attempt += 1

  // The memory is given up too, if that takes less copying than the dropped bytes did.
  if size < @stream.size - size { @stream = copy @stream[..size] } else { @stream.truncate(size) }
}

// A vacant slot keeps its state's buffers, so that a short job allocates nothing.
type Slot { serial: Int? = none, state: JobState = JobState {} }

const largest_kept_stream = 512

pub type Jobs { slots: List<Slot> = [], vacant: List<Size> = [], started: Int = 0 }
  claim @vacant.all_distinct(index => index)
  claim every index in @vacant { @slots.get(index) == Slot {} }
  claim every slot in @slots {
    if slot.serial is some(serial) { serial <= @started }
  }

pub fn Jobs.has_begun(self, job: JobId) -> Bool { job.serial <= @started }

// Whether jobs have only left, and those that are still here haven't changed.
pub spec fn Jobs.is_part_of(self, before: Jobs) -> Bool {
  every job: JobId {
    @has_begun(job) == before.has_begun(job) and (not @has(job) or @get(job) == before.get(job))
  }
}

pub fn Jobs.new() -> Jobs { Jobs {} }

pub fn Jobs.start(edit self, name: Str) -> JobId {
  claim not (old self).has(result) and @get(result) == JobState { name }
  claim every other: JobId { other == result or @get(other) == (old self).get(other) }

  index = @vacant.pop() else {
    @slots.push(Slot {})
    @slots.size - 1
  }

  @started += 1
  edit slot = @slots[index]
  slot.serial = @started
  slot.state.name.add(name)
  JobId { serial: @started, slot: index }
}

// Opens a job that an earlier epoch saved. They have to come in order, and before any new job.
pub fn Jobs.resume(edit self, serial: Int, name: Str, take logged: List<u8>) -> JobId {
  require serial > @started
  claim not (old self).has(result) and result.serial == serial
  claim @get(result) is some(state)
    and state.name == name
    and state.stream == old logged
    and state.is_open_and_whole()
  claim every other: JobId { other == result or @get(other) == (old self).get(other) }

  @started = serial - 1
  job = @start(name)
  @state(job).change_count = stream.count_changes(logged) else panic("it ends with a save")
  @state(job).stream = logged
  job
}

pub fn Jobs.get(self, job: JobId) -> edit JobState? {
  edit slot = try @slots.get(job.slot)
  if slot.serial == job.serial { slot.state } else { none }
}

pub fn Jobs.has(self, job: JobId) -> Bool { @get(job) is not none }

pub fn Jobs.is_open(self, job: JobId) -> Bool {
  @get(job) is some(state) and not state.is_committed
}

pub fn Jobs.is_committed(self, job: JobId) -> Bool {
  @get(job) is some(state) and state.is_committed
}

pub fn Jobs.state(self, job: JobId) -> edit JobState {
  @get(job) else panic("the job has left the table")
}

pub fn Jobs.remove(edit self, job: JobId) {
  require @has(job)
  claim not @has(job)
  claim every other: JobId { other == job or @get(other) == (old self).get(other) }

  edit slot = @slots[job.slot]
  slot.serial = none
  slot.state.name.clear()
  slot.state.change_count = 0
  slot.state.attempt = 0
  slot.state.is_committed = false
  if slot.state.stream.size > largest_kept_stream {
    slot.state.stream = []
  } else {
    slot.state.stream.clear()
  }

  @vacant.push(job.slot)
}
