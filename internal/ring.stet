// One ring of blocks on the disk, and an index of what they hold.
//
// A position counts blocks from the ring's first use, and never wraps. The blocks at head..tail are
// in use, and the one at tail is being filled in memory. Once a block is written it isn't touched
// until it's released, even if it has room left, since a torn write would destroy what it held.

part proofs/ring

import ../storage { BlockSize, Device }
import ./block { Builder, Mark, Piece }
import ./calls
import ./jobs { JobId, Jobs }

// The bytes start..end of a job's stream.
pub data Span { job: JobId, start: Size, end: Size } where start <= end

fn Span.continues(self, before: Span) -> Bool { @job == before.job and @start == before.end }

// Joins each span to the one before it, if it continues that one.
pub fn joined(spans: [Span]) -> List<Span> {
  claim every byte: Byte { covers(result, byte) == covers(spans, byte) }
  claim every job: JobId { bytes_in(result, job) == bytes_in(spans, job) }
  claim every run in result {
    any span in spans { span.job == run.job }
  }

  var runs = List<Span>()
  for span in spans {
    if edit runs.last() is some(last) and span.continues(last) {
      last.end = span.end
    } else {
      runs.push(span)
    }
  }

  runs
}

// All that one block holds of a job, and the block's position. If jobs took turns, the block has it
// in many pieces, but it's copied as one, with one header.
pub data Extent { span: Span, position: Int }

// Leaves out the garbage, which is what belongs to jobs that have left the table.
pub fn still_needed(extents: [Extent], jobs: Jobs) -> List<Extent> {
  claim result == needed_in(extents, jobs)

  extents.filter(extent => jobs.has(extent.span.job))
}

// A block that an earlier epoch wrote, by its index in the ring, and what's still needed of it.
pub data Inherited { block: Size, spans: List<Span> }

pub type Ring {
  pub readonly first_block: Size,
  pub readonly size: Size,
  pub readonly block_size: BlockSize,

  // How many blocks are kept free for compaction.
  reserve: Size,

  // The order in which the blocks are used. It's the disk's own, unless the ring inherited some.
  order: List<Size>,
  pub readonly head: Int = 0,
  pub readonly tail: Int = 0,

  // The blocks before this position have been written, and the disk has been synced since.
  synced: ProofOnly<Int> = proof_only(0),
  builder: Builder,
  pub readonly extents: List<Extent> = [],

  // For each slot of the job table, the index of its latest extent, if that's in the current block.
  latest: List<Size> = [],
} where size > 0 and 0 <= head <= tail and tail - head <= size
  claim @synced <= @tail
  claim @order.size == @size and @order.all_distinct(index => index)
  claim every index in @order { index < @size }
  claim @reserve <= @size.ceil_div(16)  // `sure_room` counts on this.
  claim every extent in @extents {
    @head <= extent.position
      and (extent.position < @tail or (extent.position == @tail and @is_filling()))
  }
  claim every later, extent in @extents {
    every earlier in 0..later { @extents[earlier].position <= extent.position }
  }

  // However finely jobs take turns, each has at most one extent in a block.
  claim has_one_per_block(@extents)
  claim every index, extent in @extents {
    if extent.position == @tail {
      @find_latest(extent.span.job.slot) is some(found)
        and (found == index or @extents[found].span.job.serial > extent.span.job.serial)
    }
  }

  // Only a release or a drop forgets anything, and only a flush counts anything as durable.
  claim every method except [release, drop_from] { @extends(old self) }
  claim every method except [flush] { @synced == old @synced }
  claim every method {
    @first_block == old @first_block
      and @size == old @size
      and @reserve == old @reserve
      and @order == old @order
      and @block_size == old @block_size
  }

pub fn Ring.new(first_block: Size, size: Size, block_size: BlockSize, reserve: Size = 0) -> Ring {
  require size > 0, reserve <= size.ceil_div(16)

  order = List.filled_by(size, index => Size(index))
  Ring { first_block, size, block_size, reserve, order, builder: Builder(block_size) }
}

// Returns a ring in this one's place that starts with these blocks in use, oldest first. They have
// to be durable. Its other blocks are free, wherever they lie among them.
pub fn Ring.inheriting(self, blocks: [Inherited]) -> Ring {
  require blocks.size <= @size
  claim result.first_block == @first_block and result.size == @size and result.is_synced()

  // Each block is found where it lies.
  claim every position, inherited in blocks {
    result.block_at(position) == @first_block + inherited.block
  }

  var places = List.filled(@size, blocks.size), extents = List<Extent>()
  for position, inherited in blocks {
    invariant is_in_order(extents, position) and has_one_per_block(extents)

    places[inherited.block] = position
    var seen = Set<JobId>()
    for span in inherited.spans {
      invariant is_in_order(extents, position + 1) and has_one_per_block(extents)
      invariant every extent in extents { extent.position < position or seen.has(extent.span.job) }

      if not seen.add(span.job) { panic("a block has one span of a job") }
      extents.push(Extent { span, position })
    }
  }

  order = @order.sorted_by(index => places[index])
  for position, inherited in blocks {
    if order[position] != inherited.block { panic("a block is inherited once") }
  }

  Ring {
    first_block: @first_block,
    size: @size,
    block_size: @block_size,
    reserve: @reserve,
    order,
    tail: blocks.size,
    synced: proof_only(blocks.size),
    builder: Builder(@block_size),
    extents,
  }
}

// Counts the block that's being filled as free.
pub fn Ring.free_blocks(self) -> Size { @size - (@tail - @head) }

pub fn Ring.is_full(self) -> Bool { @free_blocks() <= @reserve }

// Whether the block at the tail has something in it.
pub fn Ring.is_filling(self) -> Bool { not @builder.is_empty() }

// Whether compacting the ring to just these extents would free its reserve, and as much again.
// Without that margin, a nearly full ring would be copied whole for each block that it gained.
pub fn Ring.could_hold(self, extents: [Extent]) -> Bool {
  claim result == @has_room_for(extents)

  @excess_of(extents) <= 0
}

// How many bytes follow a block's first piece header.
fn Ring.bytes_per_block(self) -> Int { @block_size - block.header_size - block.piece_header_size }

// How many more blocks these extents take than the ring could hold.
pub fn Ring.excess_of(self, extents: [Extent]) -> Int {
  claim @room().is_short_by(result, extents) and (result <= 0) == @has_room_for(extents)

  per_block = @bytes_per_block()
  var used = 0
  for index, extent in extents {
    invariant used == packed_size(extents[..index], per_block)

    // A new piece costs a header, or else the rest of a block that has no room for one.
    if index == 0 or not extent.span.continues(extents[index - 1].span) {
      used = min(used + block.piece_header_size, used.round_up(per_block))
    }

    used += extent.span.end - extent.span.start
  }

  used.ceil_div(per_block) - (@size - 2 * @reserve)
}

// The most that leaving out an extent can take off that excess. It frees its own header, and the
// next extent may then share one. Whole blocks are counted, since any less could move later headers
// to where they cost less.
pub fn Ring.most_freed_by(self, extent: Extent) -> Int {
  claim result == @room().blocks_for(extent)

  (extent.span.end - extent.span.start + 2 * block.piece_header_size).ceil_div(@bytes_per_block())
}

// Returns the index of the current block's latest extent whose job had this slot.
fn Ring.find_latest(self, slot: Size) -> Size? {
  index = try @latest.get(slot)
  extent = try @extents.get(index)
  if extent.position == @tail and extent.span.job.slot == slot { index } else { none }
}

// Adds as much of a span as fits in the current block, and returns how much that was. It's inline
// because the call would add 4% to a short job's work.
pub inline fn Ring.add(edit self, span: Span, jobs: Jobs) -> Size {
  require @free_blocks() > 0

  // The index gains just what the block was given, which is the right part of the job.
  claim result <= span.end - span.start and @tail == old @tail
  claim every job: JobId {
    every position in 0..=@tail {
      @bytes_from(position, job)
        == (old self).bytes_from(position, job) + if job == span.job { result } else { 0 }
    }
  }

  claim every job: JobId {
    bytes_of(@extents, job)
      == bytes_of(old @extents, job) + if job == span.job { result } else { 0 }
  }

  claim every byte: Byte {
    if span.has(byte) and byte.at < span.start + result { @holds_from(@tail, byte) }
  }

  claim every byte: Byte {
    if @holds_from(0, byte) and not (old self).holds_from(0, byte) {
      span.has(byte) and byte.at < span.start + result
    }
  }

  claim last Builder.add(_, piece) returned count
    and count == result
    and piece.serial == span.job.serial
    and piece.attempt == jobs.state(span.job).attempt
    and piece.offset == span.start
    and piece.bytes == jobs.state(span.job).stream[span.start..span.end]

  state = jobs.state(span.job)
  bytes = state.stream[span.start..span.end]
  count = @builder.add(Piece {
    serial: span.job.serial,
    attempt: state.attempt,
    offset: span.start,
    bytes,
  })

  if count == 0 { return 0 }

  end = span.start + count
  if @find_latest(span.job.slot) is some(index)
      and @extents[index].span.job.serial >= span.job.serial {
    if not span.continues(@extents[index].span) { panic("a job's bytes reach a block in order") }
    @extents[index].span.end = end
  } else {
    @latest.grow_to(span.job.slot + 1, 0)
    @latest[span.job.slot] = @extents.size
    @extents.push(Extent { span: Span { ..span, end }, position: @tail })
  }

  count
}

// Writes the current block, unless it's empty, and moves on to the next. It doesn't sync.
pub fn Ring.seal(edit self, mark: Mark) {
  claim before Device.write(index, _) { old @first_block <= index < old @first_block + old @size }
  claim before Device.write(index, _) {
    every position in (old @head)..(old @tail) { index != (old self).block_at(position) }
  }

  claim before Device.write(_, bytes) { block.has_mark(bytes, mark) }
  claim before Builder.clear(_) { Device.write returned :done }

  // The tail only passes a block that has been written, in its place.
  claim @extents == old @extents
  claim if succeeds { not @is_filling() }
  claim @tail == old @tail
    or (@tail == old @tail + 1
      and old @is_filling()
      and Device.write(@block_at(old @tail), @builder.contents()) returned :done)

  if @builder.is_empty() { return }
  if @free_blocks() == 0 { panic("only a free block is ever filled") }

  @builder.finish(mark)
  calls.write_block(@first_block + @order[@tail % @size], @builder.contents())
  @builder.clear()
  @tail += 1
}

// Makes all that the ring holds durable.
pub fn Ring.flush(edit self, mark: Mark) {
  claim @extents == old @extents
  claim if succeeds { not @is_filling() and @synced == @tail }
  claim if not old @is_filling() { @tail == old @tail }
  claim if fails { @synced == old @synced }
  claim if succeeds { Device.sync returned :done }
  claim if succeeds {
    after Device.write(_, _) returned _ { Device.sync returned :done }
  }

  @seal(mark)
  calls.sync_device()
  @synced = proof_only(@tail)
}

// Returns what the blocks in use before a position hold, oldest first.
pub fn Ring.extents_before(self, position: Int) -> [Extent] {
  claim result.is_prefix_of(@extents)
  claim every index, extent in @extents { (index < result.size) == (extent.position < position) }

  @extents[..@extents.partition_point(extent => extent.position < position)]
}

// Lets the blocks before a position be overwritten. It's told which jobs' records are needed, and
// what the older rings hold.
pub fn Ring.release(edit self, position: Int, jobs: ProofOnly<Jobs>, older: ProofOnly<List<Ring>>) {
  require @head <= position <= @tail

  // The extents move, so `latest` would lose those of a block that's being filled.
  require not @is_filling()

  // Each needed byte in those blocks has a durable copy, later in this ring or in an older one.
  proved require every byte: Byte {
    if jobs.has(byte.job) and @holds_before(position, byte) {
      @keeps_from(position, byte) or any ring in older { ring.keeps_from(0, byte) }
    }
  }

  claim every byte: Byte {
    not jobs.has(byte.job)
      or @still_has(old self, byte)
      or any ring in older { ring.keeps_from(0, byte) }
  }

  claim @tail == old @tail and @is_filling() == old @is_filling()
  claim @extents == (old @extents)[(old self).extents_before(position).size..]
  claim every job: JobId {
    every later in position..=@tail { @bytes_from(later, job) == (old self).bytes_from(later, job) }
  }

  claim every job: JobId {
    bytes_of(@extents, job)
      == bytes_of(old @extents, job) - bytes_of((old self).extents_before(position), job)
  }

  @extents.remove_range(0, @extents_before(position).size)
  @head = position
}

// Forgets a job's bytes from an offset on, and returns how many that was. They're its newest, so
// this works back from the tail, and stops once it has found as many as are wanted.
pub fn Ring.drop_from(edit self, job: JobId, offset: Size, wanted: Int) -> Int {
  // The extents move, as they do in a release.
  require not @is_filling()
  claim @head == old @head and @tail == old @tail and not @is_filling()

  // It keeps every other job's bytes, and this job's earlier ones.
  claim every byte: Byte {
    (byte.job == job and byte.at >= offset) or @still_has(old self, byte)
  }

  claim @only_drops(job, old self)
  claim result >= 0 and every each: JobId {
    bytes_of(@extents, each) == bytes_of(old @extents, each) - if each == job { result } else { 0 }
  }

  var from = @extents.size, dropped = 0
  while from > 0 and dropped < wanted {
    invariant from <= @extents.size and dropped == bytes_past(@extents[from..], job, offset)

    from -= 1
    span = @extents[from].span
    if span.job == job { dropped += max(span.end - max(span.start, offset), 0) }
  }

  newest = @extents.split_off(from)
  for index, extent in newest {
    spec done = (old @extents)[..from + index]

    invariant are_cut_from(@extents, done) and has_one_per_block(@extents)
    invariant without(job, @extents) == without(job, done)
    invariant every whole in done {
      every byte: Byte {
        if whole.span.has(byte) and not (byte.job == job and byte.at >= offset) {
          any kept in @extents { kept.position == whole.position and kept.span.has(byte) }
        }
      }
    }

    invariant every each: JobId {
      bytes_of(@extents, each)
        == bytes_of(done, each)
          - if each == job { bytes_past(newest[..index], job, offset) } else { 0 }
    }

    span = extent.span
    if span.job != job {
      @extents.push(extent)
    } else if span.start < offset {
      @extents.push(Extent { ..extent, span: Span { ..span, end: min(span.end, offset) } })
    }
  }

  dropped
}
