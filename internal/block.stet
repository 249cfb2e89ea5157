// The format of a block on the disk. Numbers are little-endian.
//
//     header   checksum: 4, "GEN2", block size: 4, bytes used: 4, epoch: 8, settled: 8, durable: 8
//     pieces   serial: 8, offset: 8, size: 4, and that many bytes of the job's stream
//
// A piece says where in its job it belongs, so recovery needn't know which ring a block is in, or
// when it was written, and a piece may be split, joined or found twice.
//
// A job that goes back logs new bytes at the offsets of those that it dropped, so its pieces also
// say which attempt they're from. After the first, that shares 16 bytes with the serial and the
// offset.

must only panic explicitly

import crc
import xxh
import ../storage { BlockSize, Version }

const magic = "GEN2"

// These blocks are no longer written, but they may hold commits that have yet to be recovered.
const first_magic = "GEN1"

pub const header_size = 40
pub const piece_header_size = 20

// Counts the times that a log has been opened. Blocks from earlier epochs are garbage, except for
// what they hold of saved jobs.
pub type Epoch = Int where it >= 0

// How far the log had got when a block was written. A later mark always compares higher or equal.
pub data Mark {
  epoch: Epoch,

  // The store has synced every change up to this one.
  settled: Version,

  // The disk has synced every commit up to this one.
  durable: Version,
}

pub Mark is Ordered

// Counts the times in this epoch that a job has gone back and dropped something.
pub type Attempt = Int where it >= 0

pub data Piece { serial: Int, attempt: Attempt = 0, offset: Size, bytes: [u8] }
pub data Block { size: Size, mark: Mark, pieces: List<Piece> }

// A block that's being filled.
pub type Builder { bytes: List<u8>, used: Size = header_size, last: LastPiece? = none }
  where header_size <= used <= bytes.size < 1 << 32
    and if last is some(piece) { piece.header_at + piece_header_size <= used }

type LastPiece { header_at: Size, serial: Int, end: Int }

pub fn Builder.new(size: BlockSize) -> Builder { Builder { bytes: List.filled(size, u8(0)) } }

pub fn Builder.is_empty(self) -> Bool { @last is none }

// Adds as many of the piece's bytes as fit, and returns how many that was. A piece that continues
// the one before it shares its header, so a block has to be finished before a job's next attempt.
// It's inline because the call would add 1% to the log's work.
pub inline fn Builder.add(edit self, piece: Piece) -> Size {
  claim result <= piece.bytes.size

  // A fresh block always takes something, so a loop that fills blocks gets to the end.
  claim if old @used == header_size and @bytes.size >= 128 and piece.bytes.size > 0 { result > 0 }

  var header_at = @used, start = @used + piece_header_size
  if @last is some(last) and last.serial == piece.serial and last.end == piece.offset {
    (header_at, start) = (last.header_at, @used)
  }

  if start >= @bytes.size { return 0 }
  count = min(piece.bytes.size, @bytes.size - start)
  if header_at == @used {
    (low, high) = if piece.attempt == 0 {
      (piece.serial, Int(piece.offset))
    } else {
      pack_origin(piece.serial, piece.attempt, piece.offset)
    }

    @bytes.store_le64(header_at, u64.wrap(low))
    @bytes.store_le64(header_at + 8, u64.wrap(high))
  }

  @bytes[start..start + count].copy_from(piece.bytes[..count])
  @used = start + count
  @bytes.store_le32(header_at + 16, u32(@used - header_at - piece_header_size))
  @last = LastPiece { header_at, serial: piece.serial, end: piece.offset + count }
  count
}

const width_bits = 6

// Packs a piece's origin into the two words of a negative number, which no plain offset looks like.
// From the top, its complement has the attempt, the serial, its width, the offset and its width.
// The three share 115 bits, so a 64 GiB job that began after 10^12 others has 39 for its attempts.
fn pack_origin(serial: Int, attempt: Attempt, offset: Size) -> (Int, Int) {
  var packed = i128(attempt)
  for field in [serial, offset] {
    width = (Attempt.of(field) else panic("a serial number isn't negative")).bit_width()
    packed = push_bits(push_bits(packed, field, width), width, width_bits)
  }

  (Int.wrap(~packed), Int(~packed >> 64))
}

fn push_bits(packed: i128, field: Int, width: Int) -> i128 {
  require 0 <= width < 64

  (packed.checked_mul(i128(1) << width) else panic("a piece's origin fits in its header")) | field
}

fn unpack_origin(low: Int, high: Int, bytes: [u8]) -> Piece? {
  var packed = ~((i128(high) << 64) | u64.wrap(low))
  offset = try Size.of(pop_field(edit packed))
  serial = pop_field(edit packed)
  Piece { serial, attempt: try Attempt.of(try Int.of(packed)), offset, bytes }
}

fn pop_field(edit packed: i128) -> Int { pop_bits(edit packed, pop_bits(edit packed, width_bits)) }

fn pop_bits(edit packed: i128, width: Int) -> Int {
  require 0 <= width < 64

  field = Int(packed.floor_mod(i128(1) << width))
  packed >>= width
  field
}

// Whether a block's header has this mark.
pub spec fn has_mark(bytes: [u8], mark: Mark) -> Bool {
  bytes.le_i64(16) == mark.epoch
    and bytes.le_i64(24) == mark.settled
    and bytes.le_i64(32) == mark.durable
}

// Completes the block, which `contents` then returns until the next piece is added.
pub fn Builder.finish(edit self, mark: Mark) {
  claim has_mark(@contents(), mark)

  @bytes[4..8].copy_from(magic)
  @bytes.store_le32(8, u32(@bytes.size))
  @bytes.store_le32(12, u32(@used))
  @bytes.store_le64(16, u64(mark.epoch))
  @bytes.store_le64(24, u64(mark.settled))
  @bytes.store_le64(32, u64(mark.durable))
  @bytes.store_le32(0, checksum(@bytes[4..@used]))
  @bytes[@used..].fill(0)
}

// Starts the next block.
pub fn Builder.clear(edit self) {
  @last = none
  @used = header_size
}

pub fn Builder.contents(self) -> [u8] { @bytes }

// A CRC won't do. It stays the same when a record that ends in its own CRC is swapped for another,
// which a torn write can do.
fn checksum(bytes: [u8]) -> u32 { u32.wrap(xxh.xxh64(bytes)) }

// Whether this looks like a block that a log wrote, though it may be torn.
pub fn has_magic(bytes: [u8]) -> Bool {
  bytes.slice(4, 8) is some(found) and (found == magic.bytes or found == first_magic.bytes)
}

fn is_intact(bytes: [u8]) -> Bool {
  require bytes.size >= header_size

  (stated, rest) = (bytes.load_le32(0), bytes[4..])
  (rest.starts_with(magic) and stated == checksum(rest))
    or (rest.starts_with(first_magic) and stated == crc.crc32c(0, rest))
}

// Returns none for a block that's blank, torn or in some other format.
pub fn decode(bytes: [u8]) -> Block? {
  claim if result is some(found) { has_magic(bytes) and has_mark(bytes, found.mark) }

  used = Int(try bytes.le32(12))
  if not header_size <= used <= bytes.size or not is_intact(bytes[..used]) { return none }

  mark = Mark {
    epoch: try Epoch.of(try bytes.le_i64(16)),
    settled: try Version.of(try bytes.le_i64(24)),
    durable: try Version.of(try bytes.le_i64(32)),
  }

  Block { size: bytes.load_le32(8), mark, pieces: try decode_pieces(bytes[header_size..used]) }
}

// Returns the serial numbers that are left in a damaged block. Nothing vouches for them.
pub fn serials_in_remains(bytes: [u8]) -> List<Int> {
  (pieces, _) = leading_pieces(bytes.slice(header_size, bytes.size) else return [])
  pieces.map(piece => piece.serial)
}

fn decode_pieces(bytes: [u8]) -> List<Piece>? {
  (pieces, rest) = leading_pieces(bytes)
  if rest.is_empty() { pieces } else { none }
}

// Reads as many pieces as it can, and returns what's left too.
fn leading_pieces(bytes: [u8]) -> (List<Piece>, [u8]) {
  var pieces = List<Piece>(), rest = bytes
  while first_piece(rest) is some(piece) {
    pieces.push(piece)
    rest = rest[piece_header_size + piece.bytes.size..]
  }

  (pieces, rest)
}

fn first_piece(bytes: [u8]) -> Piece? {
  claim if result is some(piece) { piece_header_size + piece.bytes.size <= bytes.size }

  (low, high) = (try bytes.le_i64(0), try bytes.le_i64(8))
  body = try bytes.slice(piece_header_size, piece_header_size + Int(try bytes.le32(16)))
  offset = Size.of(high) else return unpack_origin(low, high, body)
  Piece { serial: low, offset, bytes: body }
}
