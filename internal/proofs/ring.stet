// The terms that a ring's claims use, and the lemmas about them.

part of ring

// One byte of a job's stream.
pub spec data Byte { job: JobId, at: Int }

pub spec fn Span.has(self, byte: Byte) -> Bool { byte.job == @job and @start <= byte.at < @end }

pub spec fn covers(spans: [Span], byte: Byte) -> Bool {
  any span in spans { span.has(byte) }
}

// What `still_needed` works out.
pub spec fn needed_in(extents: [Extent], jobs: Jobs) -> [Extent] {
  extents.filter(extent => jobs.has(extent.span.job))
}

// Whether the byte is in a block at or after a position, even if that's still being filled.
pub spec fn Ring.holds_from(self, position: Int, byte: Byte) -> Bool {
  any extent in @extents { position <= extent.position and extent.span.has(byte) }
}

// Whether it's in such a block that's durable.
pub spec fn Ring.keeps_from(self, position: Int, byte: Byte) -> Bool {
  any extent in @extents {
    position <= extent.position < @synced and extent.span.has(byte)
  }
}

// The block of the disk that a position is in.
pub spec fn Ring.block_at(self, position: Int) -> Int {
  @first_block + @order[position.floor_mod(@size)]
}

// Whether all that it holds is durable.
pub spec fn Ring.is_synced(self) -> Bool { not @is_filling() and @synced == @tail }

pub spec fn Ring.holds_before(self, position: Int, byte: Byte) -> Bool {
  any extent in @extents { extent.position < position and extent.span.has(byte) }
}

// Whether a byte is here if it was before, and is durable if it was.
pub spec fn Ring.still_has(self, before: Ring, byte: Byte) -> Bool {
  (not before.holds_from(0, byte) or @holds_from(0, byte))
    and (not before.keeps_from(0, byte) or @keeps_from(0, byte))
}

// Whether this has all that it had before, and nothing else in the blocks that were written then.
pub spec fn Ring.extends(self, before: Ring) -> Bool {
  @head == before.head
    and @tail >= before.tail
    and @synced >= before.synced
    and @extents.size >= before.extents.size
    and (every index, extent in before.extents {
      now = @extents[index]
      now.position == extent.position
        and now.span.job == extent.span.job
        and now.span.start == extent.span.start
        and (now.span.end == extent.span.end
          or (now.span.end > extent.span.end and extent.position == before.tail))
    })
    and every index in before.extents.size..@extents.size {
      @extents[index].position >= before.tail
    }
}

// Whether the extents are in the order of their positions, which are all before an end.
spec fn is_in_order(extents: [Extent], end: Int) -> Bool {
  every later, extent in extents {
    0 <= extent.position < end
      and every earlier in 0..later { extents[earlier].position <= extent.position }
  }
}

// Whether no job has two extents in one block.
spec fn has_one_per_block(extents: [Extent]) -> Bool {
  extents.all_distinct(extent => (extent.span.job, extent.position))
}

pub spec fn Span.bytes_of(self, job: JobId) -> Int {
  if @job == job { @end - @start } else { 0 }
}

pub spec fn bytes_in(spans: [Span], job: JobId) -> Int {
  claim result >= 0

  spans.sum(span => span.bytes_of(job))
}

pub proof fn bytes_up_to(spans: [Span], index: Int) {
  require 0 <= index < spans.size
  claim every job: JobId {
    through = bytes_in(spans[..index + 1], job)
    through == bytes_in(spans[..index], job) + spans[index].bytes_of(job)
      and through <= bytes_in(spans, job)
  }
}

pub spec fn bytes_of(extents: [Extent], job: JobId) -> Int {
  claim result >= 0

  extents.sum(extent => extent.span.bytes_of(job))
}

// How many of those are at or after an offset.
spec fn bytes_past(extents: [Extent], job: JobId, offset: Int) -> Int {
  extents.sum(extent => {
    if extent.span.job == job {
      max(extent.span.end - max(extent.span.start, offset), 0)
    } else {
      0
    }
  })
}

// Whether each extent has the job and the block of one of these others.
spec fn are_cut_from(extents: [Extent], wholes: [Extent]) -> Bool {
  every extent in extents {
    any whole in wholes {
      whole.position == extent.position and whole.span.job == extent.span.job
    }
  }
}

// How many bytes of a job are in the blocks at or after a position.
pub spec fn Ring.bytes_from(self, position: Int, job: JobId) -> Int {
  @extents.sum(extent => if extent.position >= position { extent.span.bytes_of(job) } else { 0 })
}

// How many bytes this many jobs can always keep in a last ring. README.md gives this figure.
pub spec fn Ring.sure_room(self, job_count: Int) -> Int {
  (@size - 2 * @size.ceil_div(16)) * (@block_size - 60) - 20 * job_count * @size
}

// What `could_hold` works out.
pub spec fn Ring.has_room_for(self, extents: [Extent]) -> Bool {
  opaque

  per_block = @block_size - block.header_size - block.piece_header_size
  packed_size(extents, per_block) <= (@size - 2 * @reserve) * per_block
}

// What a ring could hold, which is a number of blocks and the bytes after each one's first headers.
pub spec data Room { blocks: Int, per_block: Int } where per_block > 0

pub spec fn Ring.room(self) -> Room {
  Room {
    blocks: @size - 2 * @reserve,
    per_block: @block_size - block.header_size - block.piece_header_size,
  }
}

// Whether these extents take at least this many blocks more than there's room for.
pub spec fn Room.is_short_by(self, excess: Int, extents: [Extent]) -> Bool {
  packed_size(extents, @per_block) > (@blocks + excess - 1) * @per_block
}

// The total of `most_freed_by` for a job's extents.
pub spec fn Room.share_of(self, job: JobId, extents: [Extent]) -> Int {
  claim result >= 0

  extents.sum(extent => if extent.span.job == job { @blocks_for(extent) } else { 0 })
}

pub spec fn Room.blocks_for(self, extent: Extent) -> Int {
  claim result >= 0
  claim result * @per_block >= extent.span.end - extent.span.start + 2 * block.piece_header_size

  (extent.span.end - extent.span.start + 2 * block.piece_header_size).ceil_div(@per_block)
}

pub spec fn without(job: JobId, extents: [Extent]) -> [Extent] {
  extents.filter(extent => extent.span.job != job)
}

// Whether a ring that was full still is, and has the same extents, except for less of this job.
pub spec fn Ring.only_drops(self, job: JobId, before: Ring) -> Bool {
  (not before.is_full() or @is_full())
    and @room() == before.room()
    and without(job, @extents) == without(job, before.extents)
    and are_cut_from(@extents, before.extents)
}

// How many bytes these extents take when they're packed in order, leaving out each block's header
// and that of its first piece.
spec fn packed_size(extents: [Extent], per_block: Int) -> Int {
  require per_block > 0
  claim result >= 0

  last = extents.last() else return 0
  earlier = extents[..extents.size - 1]
  used = packed_size(earlier, per_block)
  shares_header = earlier.last() is some(before) and last.span.continues(before.span)
  header = if shares_header {
    0
  } else {
    min(block.piece_header_size, (-used).floor_mod(per_block))
  }

  used + header + last.span.end - last.span.start
}

// Leaving out whole jobs never makes the others take more room.
proof fn fewer_jobs_pack_smaller(extents: [Extent], is_kept: fn(JobId) -> Bool, per_block: Int) {
  require per_block > 0
  claim packed_size(extents.filter(extent => is_kept(extent.span.job)), per_block)
    <= packed_size(extents, per_block)

  if extents.last() is some(last) {
    earlier = extents[..extents.size - 1]
    fewer_jobs_pack_smaller(earlier, is_kept, per_block)
  }
}

pub proof fn Ring.has_room_for_fewer(self, extents: [Extent], is_kept: fn(JobId) -> Bool) {
  claim if @has_room_for(extents) {
    @has_room_for(extents.filter(extent => is_kept(extent.span.job)))
  }

  fewer_jobs_pack_smaller(
    extents,
    is_kept,
    @block_size - block.header_size - block.piece_header_size,
  )
}

pub proof fn Ring.has_no_room_if_short(self, excess: Int, extents: [Extent]) {
  require excess > 0 and @room().is_short_by(excess, extents)
  claim not @has_room_for(extents)
}

// Leaving out a job frees no more than its share.
pub proof fn Room.stays_short(self, excess: Int, extents: [Extent], job: JobId, share: Int) {
  require @is_short_by(excess, extents) and share >= @share_of(job, extents)
  claim @is_short_by(excess - share, without(job, extents))

  @packs_within_share(job, extents)
}

proof fn Room.packs_within_share(self, job: JobId, extents: [Extent]) {
  // After one of the job's extents, a header is kept in hand for the next.
  spec in_hand = if extents.last()?.span.job == job { block.piece_header_size } else { 0 }
  claim packed_size(extents, @per_block) + in_hand
    <= packed_size(without(job, extents), @per_block) + @share_of(job, extents) * @per_block

  if extents.last() is some(last) {
    earlier = extents[..extents.size - 1]
    @packs_within_share(job, earlier)
    if last.span.job != job {
      prove without(job, extents) == without(job, earlier) + [last]
      prove if earlier.last() is some(before) and before.span.job != job {
        without(job, earlier).last() == before
      }

      a_header_widens_no_lead(
        packed_size(earlier, @per_block),
        packed_size(without(job, earlier), @per_block),
        @share_of(job, earlier),
        @per_block,
      )
    }
  }
}

// One packing that's within some whole blocks of another still is, once each has added a header.
proof fn a_header_widens_no_lead(ahead: Int, behind: Int, blocks: Int, per_block: Int) {
  require per_block > 0 and ahead <= behind + blocks * per_block
  claim ahead + min(block.piece_header_size, (-ahead).floor_mod(per_block))
    <= behind + min(block.piece_header_size, (-behind).floor_mod(per_block)) + blocks * per_block
}

// Some jobs' extents fit if their bytes do, with a header for each job in each block.
pub proof fn Ring.has_sure_room(self, is_kept: fn(JobId) -> Bool, kept: [JobId]) {
  require not @is_filling()
  require every extent in @extents { not is_kept(extent.span.job) or kept.has(extent.span.job) }
  claim if kept.sum(job => bytes_of(@extents, job)) <= @sure_room(kept.size) {
    @has_room_for(@extents.filter(extent => is_kept(extent.span.job)))
  }

  per_block = @block_size - block.header_size - block.piece_header_size
  each_extent_costs_a_header(@extents, is_kept, kept, per_block)
  prove every job in kept { @extents.count(extent => extent.span.job == job) <= @size } by {
    pigeonhole_in_range(
      @extents.filter(extent => extent.span.job == job),
      extent => extent.position,
      @head,
      @tail,
    )
  }

  headers_add_up(@extents, kept, @size)
}

// A job's bytes, and a header for each of its extents.
spec fn cost_of(extents: [Extent], job: JobId) -> Int {
  bytes_of(extents, job) + block.piece_header_size * extents.count(extent => extent.span.job == job)
}

proof fn each_extent_costs_a_header(
  extents: [Extent],
  is_kept: fn(JobId) -> Bool,
  kept: [JobId],
  per_block: Int,
) {
  require per_block > 0
  require every extent in extents { not is_kept(extent.span.job) or kept.has(extent.span.job) }
  claim packed_size(extents.filter(extent => is_kept(extent.span.job)), per_block)
    <= kept.sum(job => cost_of(extents, job))

  if extents.last() is some(last) {
    earlier = extents[..extents.size - 1]
    each_extent_costs_a_header(earlier, is_kept, kept, per_block)
    last_extent_adds_its_cost(extents, kept)
  }
}

proof fn last_extent_adds_its_cost(extents: [Extent], kept: [JobId]) {
  require not extents.is_empty()

  spec last = extents[extents.size - 1].span
  claim kept.sum(job => cost_of(extents, job))
    >= kept.sum(job => cost_of(extents[..extents.size - 1], job))
      + if kept.has(last.job) { block.piece_header_size + last.end - last.start } else { 0 }

  if not kept.is_empty() { last_extent_adds_its_cost(extents, kept[..kept.size - 1]) }
}

proof fn headers_add_up(extents: [Extent], kept: [JobId], blocks: Int) {
  require every job in kept { extents.count(extent => extent.span.job == job) <= blocks }
  claim kept.sum(job => cost_of(extents, job))
    <= kept.sum(job => bytes_of(extents, job)) + block.piece_header_size * kept.size * blocks

  if not kept.is_empty() { headers_add_up(extents, kept[..kept.size - 1], blocks) }
}
