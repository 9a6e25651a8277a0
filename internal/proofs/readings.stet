part of readings

// A first code, and the surprises that lead from each code to the next.
spec data Walk { first: u16, surprises: List<u16>, offsets: Dither }

spec fn Walk.change_at(self, i: Int) -> u16 {
  opaque

  change_of(@surprises.get(i) else 0, @offsets.offset_at(i), @offsets.offset_at(i + 1))
}

spec fn Walk.code_at(self, i: Int) -> u16 {
  if i <= 0 { @first } else { @code_at(i - 1) +% @change_at(i - 1) }
}

// Whether a batch's first rows hold codes, and the others that have been read hold changes.
spec fn Walk.is_added_up(
  self,
  values: [u16],
  last_code: u16,
  done: Int,
  rows_added: Int,
  rows_read: Int,
) -> Bool {
  0 <= rows_added <= rows_read
    and rows_read * row_size <= values.size
    and last_code == @code_at(done + rows_added * row_size)
    and (every j in 0..rows_added * row_size { values[j] == @code_at(done + j + 1) })
    and (every j in rows_added * row_size..rows_read * row_size {
      values[j] == @change_at(done + j)
    })
}

spec fn walk_in(bytes: [u8], count: Int, offsets: Dither) -> Walk {
  surprises = rice_format.numbers_in(bytes[min(bytes.size, 2)..], count - 1)
  first = u16(bytes.get(0) else 0) + 256 * u16(bytes.get(1) else 0)
  Walk { first: u16(first), surprises, offsets }
}

// The codes whose bytes these start with, if there are any.
pub spec fn codes_in(bytes: [u8], count: Int, offsets: Dither) -> [u16] {
  opaque

  claim result.size == max(count, 0)
  claim every i in 0..result.size { result[i] == walk_in(bytes, count, offsets).code_at(i) }

  range_list(0, count).map(i => walk_in(bytes, count, offsets).code_at(i))
}

// Whether the bytes start with these codes, and the table has them all.
pub spec fn come_next(bytes: [u8], codes: [u16], rounding: Table, offsets: Dither) -> Bool {
  bytes.starts_with(bytes_of(codes, offsets))
    and every i in 0..codes.size { codes[i] < rounding.code_count() }
}

pub proof fn codes_read_back(bytes: [u8], codes: [u16], offsets: Dither) {
  require bytes.starts_with(bytes_of(codes, offsets))
  claim codes_in(bytes, codes.size, offsets) == codes

  if not codes.is_empty() {
    spec walk = walk_in(bytes, codes.size, offsets)
    rice_format.numbers_read_back(bytes[2..], surprises_of(codes, offsets))
    prove every i in 0..codes.size { walk.code_at(i) == codes[i] }
  }
}
