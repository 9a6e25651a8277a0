import ./plain/dither as plain

fn offsets_of(seed: u64, detector: Size, line_number: u64, size: Size) -> List<u8> {
  var offsets = List.filled(size.round_up(dither_step), u8(0))
  for_line(seed, detector, line_number).fill(0, edit offsets)
  offsets.truncate(size)
  offsets
}

test "a line's offsets are repeatable" (seed: u64, detector: u8, line_number: u64, size: u8) {
  expect offsets_of(seed, detector, line_number, size)
    == offsets_of(seed, detector, line_number, 256)[..size]
}

test "the offsets of all zero arguments are SplitMix64's published ones" {
  expect offsets_of(0, 0, 0, 8) == u64(0xe220_a839_7b1d_cdaf).le_bytes()
}

test "nearby seeds, detectors and lines share no run of offsets" {
  var words = Set<u64>()
  for seed in 0..8 {
    for detector in 0..8 {
      for line_number in 0..8 {
        words.extend(offsets_of(u64(seed), detector, u64(line_number), 64).load_le64s(word => word))
      }
    }
  }

  expect words.size == 8 * 8 * 8 * 8
}

test "offsets are even along a line, and down a column" {
  along = offsets_of(1, 2, 3, 102_400)
  down = List.filled_by(102_400, line_number => offsets_of(1, 2, u64(line_number), 1)[0])
  for offsets in [along, down] {
    var tally = [0; 256]
    for offset in offsets { tally[offset] += 1 }
    expect tally.all(count => 300 < count < 500)
  }
}

test "any stretch has the plain offsets" (seed: u64, detector: u8, line_number: u64, word: u8) {
  first = 8 * Int(word)
  var offsets = [u8(0); 128]
  for_line(seed, detector, line_number).fill(first, edit offsets)
  expect offsets == plain.for_line(seed, detector, line_number, first + 128)[first..]
}
