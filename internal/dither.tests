test "a line's offsets are repeatable" (seed: u64, detector: u8, line_number: u64, size: u8) {
  expect for_line(seed, detector, line_number, size)
    == for_line(seed, detector, line_number, 256)[..size]
}

test "the offsets of all zero arguments are SplitMix64's published ones" {
  expect for_line(0, 0, 0, 8) == u64(0xe220_a839_7b1d_cdaf).le_bytes()
}

test "nearby seeds, detectors and lines share no run of offsets" {
  var words = Set<u64>()
  for seed in 0..8 {
    for detector in 0..8 {
      for line_number in 0..8 {
        words.extend(for_line(u64(seed), detector, u64(line_number), 64).load_le64s(word => word))
      }
    }
  }

  expect words.size == 8 * 8 * 8 * 8
}

test "offsets are even along a line, and down a column" {
  along = for_line(1, 2, 3, 102_400)
  down = List.filled_by(102_400, line_number => for_line(1, 2, u64(line_number), 1)[0])
  for offsets in [along, down] {
    var tally = [0; 256]
    for offset in offsets { tally[offset] += 1 }
    expect tally.all(count => 300 < count < 500)
  }
}
