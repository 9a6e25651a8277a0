import cursor
import ./plain/rice as plain
import ./rice_reader { Index, Reader }
import ./rice_writer { Writer }

fn read(edit input: cursor.Cursor, count: Size) -> List<u16> {
  var reader = Reader(input.rest, count), index = Index(), numbers = List<u16>()
  blocks = count.ceil_div(block_size)
  reader.read(edit index, blocks, blocks, (_, block) => numbers.extend(block))
  reader.finish(edit input)
  numbers.truncate(count)
  numbers
}

// Both writers have to add the same bytes.
fn write_both_ways(numbers: [u16], edit out: List<u8>) {
  var batched = copy out, writer = Writer(out, proof_only(numbers))
  for first in 0..numbers.size by rows.batch_size {
    count = min(numbers.size - first, rows.batch_size)
    for i in 0..count.ceil_div(block_size) {
      writer.stage(i, rows.padded_at(numbers, first + i * block_size))
    }

    writer.put(count, edit batched, proof_only(first / block_size))
  }

  writer.finish(edit batched)
  write(numbers.size, proof_only(numbers), edit out, first => rows.padded_at(numbers, first))
  expect batched == out
}

fn written(numbers: [u16]) -> List<u8> {
  var out = List<u8>()
  write_both_ways(numbers, edit out)
  out
}

fn read_all(bytes: [u8], count: Size) -> List<u16> {
  var input = cursor.new(bytes)
  numbers = read(edit input, count)
  expect input.is_at_end()
  numbers
}

// Writes the format one bit at a time.
fn plain_write(numbers: [u16]) -> List<u8> {
  var bits = List<Int>()
  for chunk in numbers.chunks(32) {
    block = chunk.list() + List.filled(32 - chunk.size, u16(0))
    var split = 0
    while block.sum(number => Int(number)) + 16 >= 67 * (1 << split) { split += 1 }
    for number in [split] + block.map(number => Int(number) >> split) {
      bits.append(List.filled(number, 0) + [1])
    }

    for bit in 0..split { bits.append(block.map(number => (Int(number) >> bit) & 1)) }
  }

  to_bytes(bits)
}

fn to_bytes(bits: [Int]) -> List<u8> {
  var bytes = List.filled(bits.size.ceil_div(8), u8(0))
  for i, bit in bits { bytes[i / 8] |= u8(bit << (i % 8)) }
  bytes
}

fn expect_round_trip(numbers: [u16]) {
  expect written(numbers) == plain_write(numbers)
  expect read_all(written(numbers), numbers.size) == numbers
}

test "the format, worked by hand" {
  expect written([2, 0, 1]) == [0b1101_1001, 0xff, 0xff, 0xff, 0b1111]
  expect written([]).is_empty()
}

test "any numbers come back" (numbers: List<u16>) { expect_round_trip(numbers) }

test "blocks of every split come back" (steps: List<(Block, Split)>) {
  expect_round_trip(steps.flat_map(((block, shift)) => block.map(number => number >> shift)))
}

test "one large number among zeros comes back, wherever it is" {
  at = each(0, 15, 16, 31)
  var numbers = List<u16>()
  for large in List.filled_by(300, n => n) + [4270, 34_287, 65_535] {
    var block = [u16(0); block_size]
    block[at] = u16(large)
    numbers.extend(block)
  }

  expect_round_trip(numbers)
}

test "the largest numbers come back" { expect_round_trip(List.filled(3000, u16(65_535))) }

test "writing keeps what came before, and reading leaves what comes after" {
  var out: List<u8> = [7]
  write_both_ways([9, 9], edit out)
  out.push(0xff)

  var input = cursor.new(out)
  expect input.u8() == 7 and read(edit input, 2) == [9, 9] and input.rest == [0xff]
}

test "input that's cut short is refused" {
  bytes = written([u16(900), 0, 5].flat_map(number => List.filled(32, number)))
  for size in 0..bytes.size { expect read_all(bytes[..size], 96) fails _ }
}

test "an impossible count, split or number is refused" {
  ones = List.filled(600, 1)
  expect read_all([0xff], 1 << 40) fails Malformed {}
  expect read_all(List.filled(100, u8(0)), 1) fails Malformed {}
  expect read_all(to_bytes(List.filled(16, 0) + ones), 1) fails Malformed {}
  expect read_all(to_bytes(List.filled(15, 0) + [1, 0, 0] + ones), 1) fails Malformed {}
}

test "numbers that are too long are refused just where the plain reader refuses them" {
  for zeros in [55, 56, 66, 67, 111, 112, 256, 4000, 65_536] {
    long = List.filled(zeros, 0) + [1]
    for bits in [[1].list() + long + List.filled(31, 1), [1].list() + long.repeat(32)] {
      if bits.size > 70_000 { continue }
      bytes = to_bytes(bits)
      var input = cursor.new(bytes)
      expected = plain.read(edit input, 32) catch _ { [] }
      expect (read_all(bytes, 32) catch _ { [] }) == expected
      expect expected.is_empty() == (zeros > 111)
    }
  }
}
