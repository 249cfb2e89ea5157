// The jobs that have saved, and what a save writes.
//
// A save is an entry in its job's stream, but it only counts once the anchors' roster says that the
// stream reaches that far. So a job that has left the roster can't come back, whatever the rings
// still hold of it.
//
//     save     epoch, name's size, name, layout's size, layout, note           (numbers in LEB128)
//     roster   count: 4, for each job (serial: 8, size: 8, checksum: 4), layout     (little-endian)
//
// If the job has gone back in this epoch, its save starts with a 0 and the attempt. No log runs in
// epoch 0, so no older save looks like that.
//
// The layout is the rings' sizes. The roster has all that fits of it, and a job's first save has
// its name and the rest, which is nothing unless there are dozens of rings.

import cursor
import leb128
import xxh { Xxh64 }
import ../storage { BlockSize }
import ./anchors
import ./block { Attempt, Epoch }
import ./jobs { JobState, JobId, Jobs }
import ./layout { RingSizes }

const block_bytes_per_job = 64
const count_size = 4
const listed_size = 20

pub data Save { epoch: Epoch, attempt: Attempt = 0, name: [u8] = [], layout: [u8] = [], note: [u8] }

pub fn Save.encode(self) -> List<u8> {
  var bytes = List<u8>()
  if @attempt > 0 or @epoch == 0 {
    bytes.push(0)
    leb128.put(edit bytes, u64(@attempt))
  }

  leb128.put(edit bytes, u64(@epoch))
  cursor.put_length_prefixed(edit bytes, @name)
  cursor.put_length_prefixed(edit bytes, @layout)
  bytes.extend(@note)
  bytes
}

pub fn Save.decode(bytes: [u8]) -> Save? {
  var fields = cursor.new(bytes)
  {
    first = fields.varint()
    attempt = try Attempt.of(try Int.of(if first == 0 { fields.varint() } else { 0 }))
    epoch = try Epoch.of(try Int.of(if first == 0 { fields.varint() } else { first }))
    name = fields.length_prefixed()
    Save { epoch, attempt, name, layout: fields.length_prefixed(), note: fields.rest }
  } catch cursor.Error(_) {
    none
  }
}

// A job, with the size and the checksum of its stream at its latest save.
pub data Listed { serial: Int, size: Size, checksum: u32 }

// Its jobs are in the order that they began.
pub data Roster { jobs: List<Listed> = [], layout: List<u8> = [] }

pub fn Roster.encode(self) -> List<u8> {
  var bytes = List<u8>()
  bytes.put_le32(u32(@jobs.size))
  for job in @jobs {
    bytes.put_le_i64(job.serial)
    bytes.put_le_i64(job.size)
    bytes.put_le32(job.checksum)
  }

  bytes + @layout
}

pub fn Roster.decode(bytes: [u8]) -> Roster? {
  end = count_size + listed_size * Int(try bytes.le32(0))
  var roster = Roster { layout: try bytes.slice(end, bytes.size) }
  for at in count_size..end by listed_size {
    roster.jobs.push(Listed {
      serial: try bytes.le_i64(at),
      size: try Size.of(try bytes.le_i64(at + 8)),
      checksum: try bytes.le32(at + 16),
    })
  }

  roster
}

// The hash is kept unfinished, so that a save needn't read the whole job again.
type Progress { size: Size = 0, note: List<u8> = [], hash: Xxh64 = Xxh64() }

// The jobs on the roster, which includes those that have ended since it was written.
pub type Saves {
  pub readonly limit: Size,
  layout: List<u8>,

  // How much of the layout fits beside a full roster.
  layout_in_roster: Size,
  latest: Map<JobId, Progress> = Map(),
}

pub fn Saves.new(block_size: BlockSize, ring_sizes: RingSizes) -> Saves {
  limit = block_size / block_bytes_per_job
  bytes = layout.encode(ring_sizes)
  spare = anchors.room(block_size) - count_size - limit * listed_size
  Saves { limit, layout: bytes, layout_in_roster: min(bytes.size, spare) }
}

pub fn Saves.has(self, job: JobId) -> Bool { @latest.has(job) }

// How many of a job's bytes the roster counts as saved.
pub spec fn Saves.size_of(self, job: JobId) -> Int? { @latest.get(job)?.size }

pub spec fn Saves.note_of(self, job: JobId) -> [u8]? {
  if @latest.get(job) is some(progress) { progress.note } else { none }
}

// Whether a job's latest save is the one that it was before, or it still has none.
pub spec fn Saves.agrees_on(self, job: JobId, before: Saves) -> Bool {
  @size_of(job) == before.size_of(job) and @note_of(job) == before.note_of(job)
}

// Returns the size of a job's stream at its latest save, and that save's note.
pub fn Saves.latest_of(self, job: JobId) -> (Size, List<u8>)? {
  progress = try @latest.get(job)
  (progress.size, progress.note)
}

// Whether a job may save, once those that have ended are taken off the roster.
pub fn Saves.has_room_for(self, job: JobId, jobs: Jobs) -> Bool {
  @has(job) or @latest.count((other, _) => jobs.is_open(other)) < @limit
}

pub fn Saves.has_ended_jobs(self, jobs: Jobs) -> Bool {
  claim result == any job: JobId { @size_of(job) is not none and not jobs.is_open(job) }

  @latest.any((job, _) => not jobs.is_open(job))
}

pub fn Saves.drop_ended_jobs(edit self, jobs: Jobs) {
  // No open job loses its save.
  claim every job: JobId {
    @size_of(job) == if jobs.is_open(job) { (old self).size_of(job) } else { none }
  }

  claim every job: JobId { not jobs.is_open(job) or @agrees_on(job, old self) }

  @latest.retain((job, _) => jobs.is_open(job))
}

// Returns what a job's next save has to say.
pub fn Saves.next(self, job: JobId, epoch: Epoch, state: JobState, note: [u8]) -> Save {
  if @has(job) { return Save { epoch, attempt: state.attempt, note } }
  Save { epoch, name: state.name.bytes, layout: @layout[@layout_in_roster..], note }
}

// Counts all that a job has logged as saved.
pub fn Saves.record(edit self, job: JobId, logged: [u8], note: [u8]) {
  // A job never drops what it has saved.
  require (@latest.get(job)?.size else 0) <= logged.size
  claim @size_of(job) == logged.size and @note_of(job) == note
  claim every other: JobId { other == job or @agrees_on(other, old self) }

  edit progress = @latest.get_or_insert(job, Progress {})
  progress.hash.add(logged[progress.size..])
  progress.size = logged.size
  progress.note = note
}

pub fn Saves.roster(self) -> Roster {
  listed = @latest.map((job, progress) => {
    Listed { serial: job.serial, size: progress.size, checksum: u32.wrap(progress.hash.digest()) }
  })

  Roster { jobs: listed.sorted_by(job => job.serial), layout: @layout[..@layout_in_roster] }
}
