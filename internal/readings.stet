// Packs a line's readings: rounds each to a code, and stores how it differs from a prediction.
//
// The first code takes two bytes, and the rest are Rice coded. No readings take no bytes.

part proofs/readings

import cursor
import ./companding { Table }
import ./counts { dead }
import ./dither { Dither, dither_step }
import ./markers { Merger, OutOfRange, Separator }
import ./rice { Malformed }
import ./rice_format
import ./rice_reader { Index, Reader, is_sound }
import ./rice_writer { Writer }
import ./rounding { Rounder, strip_size }
import ./rows { accumulate, batch_size, row_size }

pub spec fn bytes_of(codes: [u16], offsets: Dither) -> [u8] {
  if codes.is_empty() { return [] }
  codes[0].le_bytes() + rice_format.bytes_of(surprises_of(codes, offsets))
}

pub spec fn codes_of(readings: [u16], rounder: Rounder, offsets: Dither) -> [u16] {
  opaque

  claim result.size == readings.size
  claim every i in 0..result.size {
    result[i] == (u16.of(rounder.code_of(readings[i], offsets.offset_at(i))) else 0)
  }

  range_list(0, readings.size)
    .map(i => u16.of(rounder.code_of(readings.get(i) else 0, offsets.offset_at(i))) else 0)
}

pub spec fn counts_of(codes: [u16], rounding: Table, offsets: Dither) -> [u16] {
  opaque

  claim result.size == codes.size
  claim every i in 0..result.size {
    result[i] == (u16.of(rounding.count_of(codes[i], offsets.offset_at(i))) else 0)
  }

  range_list(0, codes.size)
    .map(i => u16.of(rounding.count_of(codes.get(i) else 0, offsets.offset_at(i))) else 0)
}

spec fn surprises_of(codes: [u16], offsets: Dither) -> [u16] {
  opaque

  claim result.size == max(codes.size - 1, 0)
  claim every i in 0..result.size { result[i] == surprise_after(codes, offsets, i) }

  range_list(0, codes.size - 1).map(i => surprise_after(codes, offsets, i))
}

spec fn surprise_after(codes: [u16], offsets: Dither, i: Int) -> u16 {
  change = (codes.get(i + 1) else 0) -% (codes.get(i) else 0)
  surprise_of(change, offsets.offset_at(i), offsets.offset_at(i + 1))
}

// Returns the packed readings of the separator's scene. It gives up, and returns none, if they're
// clearly over `max_bytes`.
pub simd fn pack(
  edit scene: Separator,
  rounder: Rounder,
  offsets: Dither,
  max_bytes: Size,
) -> List<u8>? fails OutOfRange {
  proved require scene.max_count == rounder.max_count
  spec all = (old scene).left()
  spec all_codes = codes_of(all, rounder, offsets)
  claim scene.scene == old scene.scene
  claim if succeeds and result is some(packed) {
    packed == bytes_of(all_codes, offsets)
      and scene.is_at_end()
      and every i in 0..all.size { all[i] <= rounder.max_count }
  }

  claim if succeeds and result is none { bytes_of(all_codes, offsets).size > max_bytes }
  claim if fails OutOfRange { column } {
    column < scene.scene.size and rounder.max_count < scene.scene[column] < dead
  }

  claim never panics

  spec all_surprises = surprises_of(all_codes, offsets)
  var readings = [u16(0); batch_size + row_size], out = List<u8>()
  if scene.next(1, edit readings) == 0 { return out }

  // Each of these starts with the item before the batch.
  var dithers = [u8(0); batch_size + dither_step], codes = [u16(0); row_size + batch_size]
  offsets.fill(0, edit dithers[..dither_step])
  codes[row_size - 1] = rounder.round(readings[0], dithers[0])
  out.reserve(scene.width() / 2 + rice.block_room)  // Few lines take over 4 bits a sample.
  out.put_le16(codes[row_size - 1])

  var writer = Writer(out, proof_only(all_surprises))
  for done in 0..scene.width() by batch_size {
    spec taken = min(done + 1, all.size)

    invariant scene.left() == all[taken..] and (done < all.size or scene.is_at_end())
    invariant every i in 0..taken { all[i] <= rounder.max_count }
    invariant writer.has_written(out, (taken + 30) / 32)
    invariant done >= all.size or codes[row_size - 1] == all_codes[done]
    invariant done >= all.size
      or every k in 0..dither_step { dithers[k] == offsets.offset_at(done + k) }

    count = scene.next(batch_size, edit readings)
    prove count == min(all.size - taken, batch_size) and scene.left() == all[taken + count..]
    prove every i in taken..taken + count { all[i] == readings[i - taken] }
    if count == 0 { break }
    size = count.round_up(strip_size)
    if count < size { readings[count..size].fill(readings[0]) }
    offsets.fill(done + dither_step, edit dithers[dither_step..dither_step + size])
    rounder.round_rows(
      readings[..size],
      dithers[1..size + 1],
      edit codes[row_size..row_size + size],
    )

    prove every j in 0..dither_step + size { dithers[j] == offsets.offset_at(done + j) }
    prove every j in row_size - 1..row_size + count {
      codes[j] == all_codes[done + j + 1 - row_size]
    }

    for i in 0..count.ceil_div(row_size) {
      invariant every j in 0..min(i * row_size, count) {
        writer.numbers[j] == all_surprises[done + j]
      }

      at = i * row_size
      var surprises = [u16(0); row_size]
      for k in 0..row_size {
        invariant every j in 0..min(k, count - at) { surprises[j] == all_surprises[done + at + j] }

        change = codes[row_size + at + k] -% codes[row_size + at + k - 1]
        surprises[k] = surprise_of(change, dithers[at + k], dithers[at + k + 1])
      }

      writer.stage(i, surprises)
    }

    writer.put(count, edit out, proof_only(done / row_size))

    proof rice_format.more_blocks_are_longer(
      all_surprises,
      (done + count + 31) / 32,
      (all.size + 30) / 32,
    )
    if writer.size() > max_bytes { return none }
    codes[row_size - 1] = codes[row_size - 1 + batch_size]
    for k in 0..dither_step { dithers[k] = dithers[batch_size + k] }
  }

  writer.finish(edit out)
  out
}

// Reads this many readings, and adds them to the scene a batch at a time.
pub inline fn read(
  edit input: cursor.Cursor,
  edit index: Index,
  rounding: Table,
  offsets: Dither,
  count: Size,
  edit scene: Merger,
) {
  proved require scene.is_up_to_date() and scene.given.is_empty()
  spec codes = codes_in(old input.rest, count, offsets)
  spec counts = counts_of(codes, rounding, offsets)
  spec is_there = come_next(old input.rest, codes, rounding, offsets)
  claim scene.all_runs == old scene.all_runs
  claim if succeeds { scene.is_up_to_date() and scene.given.size == count }
  claim if is_there {
    succeeds and scene.given == counts and old input.rest == bytes_of(codes, offsets) + input.rest
  }

  if count == 0 { return }

  // This starts with the dither before the batch.
  var dithers = [u8(0); batch_size + dither_step]
  offsets.fill(0, edit dithers[..dither_step])
  var last_code = [input.le16(); row_size]
  spec sent = rice_format.numbers_in(input.rest, count - 1)
  walk: ProofOnly<Walk> = proof_only(Walk { first: last_code[0], surprises: sent, offsets })
  prove walk == walk_in(old input.rest, count, offsets)
  prove if is_there {
    sent == surprises_of(codes, offsets) and is_sound(input.rest, sent)
  } by {
    rice_format.numbers_read_back(input.rest, surprises_of(codes, offsets))
  }

  var first = copy last_code
  rounding.restore(edit first, dithers[..row_size])
  scene.add(first[..1])

  // A batch's values are changes of code at first, then codes, and then readings.
  var values = [u16(0); batch_size]
  var reader = Reader(input.rest, count - 1)
  for done in 0..count - 1 by batch_size {
    spec delivered = min(done + 1, count)

    invariant scene.all_runs == old scene.all_runs and scene.is_up_to_date()
    invariant scene.given.size == delivered and if is_there { scene.given == counts[..delivered] }
    invariant reader.input == input.rest and reader.numbers == sent
    invariant reader.is_at(index, (delivered + 30) / 32)
    invariant every k in 0..row_size { last_code[k] == last_code[0] }
    invariant if is_there and done < count { last_code[0] == walk.code_at(done) }
    invariant done >= count
      or every k in 0..dither_step { dithers[k] == offsets.offset_at(done + k) }

    size = min(count - 1 - done, batch_size)
    row_count = size.ceil_div(row_size)
    offsets.fill(
      done + dither_step,
      edit dithers[dither_step..dither_step + size.round_up(dither_step)],
    )

    prove every j in 0..=row_count * row_size { dithers[j] == offsets.offset_at(done + j) }

    // Each block waits for the end of the one before, which leaves time to add up an earlier row.
    reader.read(edit index, row_count, (count - 1 - done).ceil_div(row_size), (i, surprises) => {
      invariant every k in 0..row_size { last_code[k] == last_code[0] }
      invariant if is_there {
        walk.is_added_up(values, last_code[0], done, max(i - 2, 0), i)
      }

      at = i * row_size
      for k in 0..row_size {
        values[at + k] = change_of(surprises[k], dithers[at + k], dithers[at + k + 1])
      }

      prove every j in at..at + row_size {
        if is_there { values[j] == walk.change_at(done + j) }
      }

      prove if is_there {
        walk.is_added_up(values, last_code[0], done, max(i - 2, 0), i + 1)
      }

      if i >= 2 {
        add_up(edit values, i - 2, edit last_code, walk, done, i + 1)
      }
    })

    for i in max(row_count - 2, 0)..row_count {
      invariant every k in 0..row_size { last_code[k] == last_code[0] }
      invariant if is_there { walk.is_added_up(values, last_code[0], done, i, row_count) }

      add_up(edit values, i, edit last_code, walk, done, row_count)
    }

    // The last row's padding needn't be a code of the table.
    if size < batch_size { values[size..row_count * row_size].fill(values[size - 1]) }
    for at in 0..size by row_size {
      invariant every j in 0..min(at, size) {
        if is_there { values[j] == counts[done + 1 + j] }
      }

      invariant every j in at..row_count * row_size {
        if is_there { values[j] == codes[done + 1 + min(j, size - 1)] }
      }

      prove every k in 0..row_size {
        if is_there { values[at + k] < rounding.code_count() }
      }

      rounding.restore(edit values[at..at + row_size], dithers[at + 1..at + 1 + row_size])
    }

    prove if is_there { values[..size] == counts[done + 1..done + 1 + size] }
    scene.add(values[..size])
    for k in 0..dither_step { dithers[k] = dithers[batch_size + k] }
  }

  reader.finish(edit input)
}

// Turns a row of a batch from changes into codes.
inline fn add_up(
  edit values: [u16; batch_size],
  row: Size,
  edit last_code: rows.Row,
  walk: ProofOnly<Walk>,
  done: Size,
  rows_read: Int,
) {
  require row < rows.batch_rows
  proved require row < rows_read and every k in 0..row_size { last_code[k] == last_code[0] }
  spec was_right = walk.is_added_up(old values, (old last_code)[0], done, row, rows_read)
  claim every k in 0..row_size { last_code[k] == last_code[0] }
  claim if was_right {
    walk.is_added_up(values, last_code[0], done, row + 1, rows_read)
  }

  accumulate(edit values.chunk(row, row_size), edit last_code)
  prove every j in row * row_size..(row + 1) * row_size {
    if was_right { values[j] == walk.code_at(done + j + 1) }
  }
}

// Ranks a change of code by how unlikely it is, from 0. A steady reading's code moves with its
// dither, so the likeliest change is the dither's, rounded to whole codes. The next likeliest is on
// the side that it was rounded from.
inline fn surprise_of(change: u16, previous_dither: u8, dither: u8) -> u16 {
  claim change_of(result, previous_dither, dither) == change by bits

  (likeliest, is_up_next) = expected_change(previous_dither, dither)
  zigzag(if is_up_next { likeliest -% change } else { change -% likeliest })
}

inline fn change_of(surprise: u16, previous_dither: u8, dither: u8) -> u16 {
  (likeliest, is_up_next) = expected_change(previous_dither, dither)
  if is_up_next { likeliest -% unzigzag(surprise) } else { likeliest +% unzigzag(surprise) }
}

inline fn expected_change(previous_dither: u8, dither: u8) -> (u16, Bool) {
  slots = i16(dither) - i16(previous_dither) + 127
  (u16.wrap(slots >> 8), slots & 128 != 0)
}

// Turns the wrapped differences 0, -1, 1, -2 and so on into 0, 1, 2, 3.
pub inline fn zigzag(difference: u16) -> u16 {
  claim unzigzag(result) == difference by bits

  (difference <<% 1) ^ (u16(0) -% (difference >> 15))
}

pub inline fn unzigzag(number: u16) -> u16 { (number >> 1) ^ (u16(0) -% (number & 1)) }
