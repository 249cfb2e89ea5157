// Finds the jobs on a roster among the disk's blocks, which may be from many epochs.
//
// A job that's resumed or goes back logs new bytes at the offsets of those that were dropped, and
// old blocks may still have the dropped ones. Each save says which epoch and attempt made it. The
// bytes since the save before were logged then too, so only a piece from then or later is right
// about them.

import xxh
import ./anchors
import ./block { Attempt, Epoch, Piece }
import ./layout { RingSizes }
import ./placement { Candidate, Candidates, Part, Rings }
import ./saves { Listed, Roster, Save }
import ./scan { Blocks, ValidBlock }
import ./stream

// A job as it was at its latest save.
pub data SavedJob {
  serial: Int,
  name: Text,
  note: List<u8>,
  stream: List<u8>,
  ring_sizes: RingSizes,
  saves: List<SavePoint>,
}

// The size of a job's stream after a save.
pub data SavePoint { epoch: Epoch, attempt: Attempt, size: Size }

pub fn SavedJob.as_piece(self) -> Piece { Piece { serial: @serial, offset: 0, bytes: @stream } }

// How many of the job's bytes a piece from this epoch and attempt may be trusted for.
fn SavedJob.size_in(self, epoch: Epoch, attempt: Attempt) -> Size {
  count = @saves.partition_point(save => (save.epoch, save.attempt) <= (epoch, attempt))
  @saves.get(count - 1)?.size else 0
}

// Returns the roster's jobs, in order, except for any that have decayed.
pub fn saved_jobs(roster: Roster, blocks: [ValidBlock]) -> List<SavedJob> {
  if roster.jobs.is_empty() { return [] }

  pieces = pieces_by_job(roster.jobs.map(job => job.serial), blocks)
  roster.jobs.filter_map(job => {
    // If a block has decayed, the checksum shows the hole or the dropped bytes that it leaves.
    bytes = overlay(pieces[job.serial], job.size)
    if bytes.size < job.size or u32.wrap(xxh.xxh64(bytes)) != job.checksum { return none }
    read_job(job.serial, bytes, roster.layout)
  })
}

// Whether any job in these blocks had saved, apart from those with these serial numbers.
pub fn has_other_saves(blocks: [ValidBlock], known: Set<Int>) -> Bool {
  serials = blocks.flat_map(found => found.pieces.map(piece => piece.serial))
  pieces_by_job(serials.filter(serial => not known.has(serial)), blocks).any((_, pieces) => {
    bytes = overlay(pieces, Int.max_value())
    stream.entries(bytes).any(entry => entry is :save(_))
  })
}

// Returns the pieces of each of these jobs, oldest first.
fn pieces_by_job(serials: [Int], blocks: [ValidBlock]) -> Map<Int, List<(Epoch, Piece)>> {
  var pieces = Map.of(serials, serial => (serial, List<(Epoch, Piece)>()))
  for found in blocks {
    for piece in found.pieces {
      if edit pieces.get(piece.serial) is some(own) { own.push((found.mark.epoch, piece)) }
    }
  }

  for _, edit own in pieces { own.sort_by(((epoch, piece)) => (epoch, piece.attempt)) }
  pieces
}

// Returns a job's first bytes, up to a limit or as many as its pieces could fill. It takes the
// oldest first, so that what was dropped gets covered up.
fn overlay(pieces: [(Epoch, Piece)], limit: Int) -> List<u8> {
  var bytes = List.filled(min(limit, pieces.sum(((_, piece)) => piece.bytes.size)), u8(0))
  for (_, piece) in pieces {
    count = min(piece.bytes.size, bytes.size - piece.offset)
    if count > 0 {
      bytes[piece.offset..piece.offset + count].copy_from(piece.bytes[..count])
    }
  }

  bytes
}

fn read_job(serial: Int, take bytes: List<u8>, layout_start: [u8]) -> SavedJob? {
  var reader = stream.entries(bytes), found = List<Save>(), points = List<SavePoint>()
  while not reader.rest.is_empty() {
    if try reader.next() is :save(body) {
      save = try Save.decode(body)
      size = bytes.size - reader.rest.size
      points.push(SavePoint { epoch: save.epoch, attempt: save.attempt, size })
      found.push(save)
    }
  }

  (first, latest) = (try found.first(), try found.last())
  name: Text = try first.name.utf8()
  note: List<u8> = latest.note
  ring_sizes = try layout.decode(concat([layout_start, first.layout]))
  SavedJob { serial, name, note, stream: bytes, ring_sizes, saves: points }
}

// The jobs to resume, in the order that they began, and where they lie.
pub data Salvaged { jobs: List<SavedJob> = [], rings: Rings = [] }

// Works out where the jobs lie in their rings. It leaves out any job that has decayed.
pub fn locate(take jobs: List<SavedJob>, blocks: Blocks) -> Salvaged {
  claim every job in result.jobs { (old jobs).has(job) }

  ring_sizes = copy (jobs.first() else return Salvaged {}).ring_sizes
  var index_by_serial = Map<Int, Size>()
  for index, job in jobs { index_by_serial[job.serial] = index }

  by_index = Map.of(blocks.valid, found => (found.index, found))
  var candidates: Candidates = [], first_block = anchors.count
  for size in ring_sizes {
    candidates.push(List.filled_by(size, block => {
      found = by_index.get(first_block + block) else return Candidate { block, parts: [] }
      Candidate { block, parts: parts_in(found, jobs, index_by_serial), epoch: found.mark.epoch }
    }))

    first_block += size
  }

  last_ring_size = ring_sizes[ring_sizes.size - 1]
  sizes = jobs.map(job => Size(job.stream.size))
  remains = Set.of(blocks.damaged.flat_map(bytes => block.serials_in_remains(bytes)))
  suspects = remains.filter_map(serial => index_by_serial.get(serial))
  (kept, rings) = placement.place(candidates, last_ring_size, sizes, suspects)

  // With no job left to resume, the log may be opened with other rings than these.
  if kept.is_empty() { return Salvaged {} }

  serials = Set.of(kept.map(index => jobs[index].serial))
  jobs.retain(job => serials.has(job.serial))
  Salvaged { jobs, rings }
}

// Returns what a block holds of these jobs, without the bytes that were dropped.
fn parts_in(found: ValidBlock, jobs: [SavedJob], index_by_serial: Map<Int, Size>) -> List<Part> {
  var parts = Map<Size, Part>()
  for piece in found.pieces {
    job = index_by_serial.get(piece.serial) else continue
    end = min(piece.offset + piece.bytes.size, jobs[job].size_in(found.mark.epoch, piece.attempt))
    if piece.offset >= end { continue }

    // Jobs that took turns have many pieces here, and each continues its job's last one.
    edit part = parts.get_or_insert(job, Part { job, start: piece.offset, end })
    if part.end == piece.offset { part.end = end }
  }

  parts.values()
}
