// Packs a line's readings: rounds each to a code, and stores how it differs from a prediction.
//
// The first code takes two bytes, and the rest are Rice coded. No readings take no bytes.
import cursor
import ./companding { Table }
import ./rice { Malformed }

// Each reading has to be in the table's range.
pub simd fn write(readings: [u16], rounding: Table, dithers: [u8], edit out: List<u8>) {
  require dithers.size == readings.size

  if readings.is_empty() { return }
  codes = rounding.rounder.round_all(readings, dithers)

  var surprises = List.filled(readings.size - 1, u16(0))
  for i in 0..surprises.size {
    surprises[i] = surprise_of(codes[i + 1] -% codes[i], dithers[i], dithers[i + 1])
  }

  out.put_le16(codes[0])
  rice.write(surprises, edit out)
}

// Reads one reading for each dither.
pub simd fn read(edit input: cursor.Cursor, rounding: Table, dithers: [u8]) -> List<u16> {
  if dithers.is_empty() { return [] }
  var code = input.le16()
  surprises = rice.read(edit input, dithers.size - 1)

  // This holds the changes of code at first. Working them out apart from the running sum lets that
  // pass use vectors.
  var values = List.filled(dithers.size, u16(0))
  for i in 1..values.size {
    values[i] = change_of(surprises[i - 1], dithers[i - 1], dithers[i])
  }

  for i in 0..values.size {
    code +%= values[i]
    if code >= rounding.code_count() { fail Malformed {} }
    values[i] = rounding.restore(code, dithers[i])
  }

  values
}

// Ranks a change of code by how unlikely it is, from 0. A steady reading's code moves with its
// dither, so the likeliest change is the dither's, rounded to whole codes. The next likeliest is on
// the side that it was rounded from.
inline fn surprise_of(change: u16, previous_dither: u8, dither: u8) -> u16 {
  claim change_of(result, previous_dither, dither) == change by bits

  (likeliest, is_up_next) = expected_change(previous_dither, dither)
  zigzag(if is_up_next { likeliest -% change } else { change -% likeliest })
}

inline fn change_of(surprise: u16, previous_dither: u8, dither: u8) -> u16 {
  (likeliest, is_up_next) = expected_change(previous_dither, dither)
  if is_up_next { likeliest -% unzigzag(surprise) } else { likeliest +% unzigzag(surprise) }
}

inline fn expected_change(previous_dither: u8, dither: u8) -> (u16, Bool) {
  slots = i16(dither) - i16(previous_dither) + 127
  (u16.wrap(slots >> 8), slots & 128 != 0)
}

// Turns the wrapped differences 0, -1, 1, -2 and so on into 0, 1, 2, 3.
pub inline fn zigzag(difference: u16) -> u16 {
  claim unzigzag(result) == difference by bits

  (difference <<% 1) ^ (u16(0) -% (difference >> 15))
}

pub inline fn unzigzag(number: u16) -> u16 { (number >> 1) ^ (u16(0) -% (number & 1)) }
