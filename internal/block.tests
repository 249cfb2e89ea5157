const mark = Mark { epoch: 1, settled: 2, durable: 3 }

test "a block reads back as the bytes that fitted" (
  parts: List<(u8, u8, List<u8>)>,
  written: Mark,
) {
  var builder = Builder(128), expected = List<(Int, Int, u8)>()
  for (serial, offset, bytes) in parts {
    count = builder.add(Piece { serial, offset, bytes })
    for at in 0..count { expected.push((serial, offset + at, bytes[at])) }
  }

  builder.finish(written)
  block = try decode(builder.contents())
  expect block.mark == written and block.size == 128

  var found = List<(Int, Int, u8)>()
  for piece in block.pieces {
    for at, byte in piece.bytes { found.push((piece.serial, piece.offset + at, byte)) }
  }

  expect found == expected
}

test "a piece that continues the last one shares its header" {
  var builder = Builder(128)
  expect builder.add(Piece { serial: 7, offset: 5, bytes: "abc" }) == 3
  expect builder.add(Piece { serial: 7, offset: 8, bytes: "d".repeat(100) }) == 65
  expect builder.add(Piece { serial: 7, offset: 73, bytes: "e" }) == 0
  builder.finish(mark)
  expect (try decode(builder.contents())).pieces.map(piece => piece.bytes.size) == [68]
}

test "the format stays as it is, and damage to any byte of it is noticed" {
  var builder = Builder(128)
  _ = builder.add(Piece { serial: 7, offset: 5, bytes: "abc" })
  builder.finish(mark)

  var expected = copy "GEN2".bytes
  for number in [u32(128), 63] { expected.put_le32(number) }
  for number in [1, 2, 3, 7, 5] { expected.put_le_i64(number) }
  expected.put_le32(3)
  expected.extend("abc")
  expect builder.contents()[4..63] == expected
  expect builder.contents().le32(0) == u32.wrap(xxh.xxh64(expected))

  var damaged = copy builder.contents()
  damaged[each(0..63)] ^= 1
  expect decode(damaged) is none
}

fn read_back(piece: Piece) -> Bool {
  var builder = Builder(128)
  _ = builder.add(piece)
  builder.finish(mark)
  decode(builder.contents())?.pieces == [piece]
}

test "a piece reads back with its attempt" (serial: u32, attempt: u32, offset: u32) {
  expect read_back(Piece { serial, attempt, offset, bytes: "abc" })
}

test "the serial, the attempt and the offset may share their bits in any way" {
  (serial, attempt, offset) = each((63, 1, 51), (1, 63, 51), (40, 39, 36), (63, 52, 0))
  largest = [serial, attempt, offset].map(width => Int.max_value() >> (63 - width))
  expect read_back(Piece {
    serial: largest[0],
    attempt: largest[1],
    offset: largest[2],
    bytes: "abc",
  })
}

test "the format of a later attempt stays as it is, and takes no more room" {
  var builder = Builder(128)
  expect builder.add(Piece { serial: 7, attempt: 2, offset: 5, bytes: "a".repeat(100) }) == 68
  expect builder.contents().le_i64(40) == ~0b10_111_000011_101_000011
  expect builder.contents().le_i64(48) == -1
}

test "a block in the first format is still read, unless it's damaged" {
  var body = copy "GEN1".bytes
  for number in [u32(128), 63] { body.put_le32(number) }
  for number in [1, 2, 3, 7, 5] { body.put_le_i64(number) }
  body.put_le32(3)
  body.extend("abc")

  var bytes = concat([crc.crc32c(0, body).le_bytes(), body])
  expect decode(bytes)
    == Block { size: 128, mark, pieces: [Piece { serial: 7, offset: 5, bytes: "abc" }] }

  bytes[each(0..63)] ^= 1
  expect decode(bytes) is none
}

type Checksum = crc32 | crc32c | crc64 | xxh32 | xxh64 | sum

fn Checksum.of(self, payload: [u8]) -> List<u8> {
  match self {
    :crc32 => copy crc.crc32(0, payload).le_bytes()[..]
    :crc32c => copy crc.crc32c(0, payload).le_bytes()[..]
    :crc64 => copy crc.crc64(0, payload).le_bytes()[..]
    :xxh32 => copy xxh.xxh32(payload).le_bytes()[..]
    :xxh64 => copy xxh.xxh64(payload).le_bytes()[..]
    :sum => [u8.wrap(-payload.sum(byte => Int(byte)))]
  }
}

fn block_of(serial: Int, payload: Int, ending: Checksum) -> List<u8> {
  bytes = u64.wrap(payload).le_bytes()
  var builder = Builder(128)
  _ = builder.add(Piece { serial, offset: 0, bytes: concat([bytes, ending.of(bytes)]) })
  builder.finish(mark)
  builder.contents()
}

test "every tear is noticed, whatever checksum the records end in" (first: Int, second: Int) {
  ending = each(Checksum.all)
  versions = [block_of(1, first, ending), block_of(2, second, ending)]
  for start in 0..128 {
    var torn = copy versions[1]
    for at in start..128 {
      torn[at] = versions[0][at]
      expect (decode(torn) is not none) == versions.has(torn)
    }
  }
}
