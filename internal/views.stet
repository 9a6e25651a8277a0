// Packs calibration views without loss, since every later reading is calibrated against them.
//
// A varint gives the number of views. Each has a varint for its size, and unless that's zero, two
// bytes for its first sample, and then the Rice coded differences between neighbors.
import cursor
import leb128
import ./readings { unzigzag, zigzag }
import ./rice
import ./rice_format
import ./rice_reader { Index, Reader, is_sound }
import ./rows { Row, accumulate, padded_at, row_size }

pub spec fn bytes_of(views: [List<u16>]) -> [u8] {
  leb128.encoding(views.size) + views.flat_map(view => view_bytes(view))
}

spec fn view_bytes(view: [u16]) -> [u8] {
  first = view.first() else return leb128.encoding(0)
  leb128.encoding(view.size) + first.le_bytes() + rice_format.bytes_of(differences_of(view))
}

spec fn differences_of(view: [u16]) -> [u16] {
  opaque

  claim result.size == max(view.size - 1, 0)
  claim every i in 0..result.size { result[i] == zigzag(view[i + 1] -% view[i]) }

  range_list(0, view.size - 1).map(i => zigzag((view.get(i + 1) else 0) -% (view.get(i) else 0)))
}

pub simd fn write(views: [List<u16>], edit out: List<u8>) {
  claim out == old out + bytes_of(views)
  claim never panics

  leb128.put(edit out, u64(views.size))
  for i, view in views {
    invariant out
      == old out + leb128.encoding(views.size) + views[..i].flat_map(done => view_bytes(done))

    write_view(view, edit out)
  }
}

inline fn write_view(view: [u16], edit out: List<u8>) {
  claim out == old out + view_bytes(view)

  leb128.put(edit out, u64(view.size))
  out.put_le16(view.first() else return)
  rice.write(
    view.size - 1,
    proof_only(differences_of(view)),
    edit out,
    first => differences_from(view, first),
  )
}

// Returns a row of differences, from the one after this sample.
inline fn differences_from(view: [u16], first: Size) -> Row {
  require first < view.size
  claim every k in 0..row_size { result[k] == (differences_of(view).get(first + k) else 0) }
  claim never panics

  samples = padded_at(view, first)
  last = view.get(first + row_size) else 0
  var next = [u16(0); row_size], differences = [u16(0); row_size]
  for k in 0..row_size {
    next[k] = if k + 1 < row_size { samples[k + 1] } else { last }
  }

  for k in 0..row_size { differences[k] = zigzag(next[k] -% samples[k]) }
  rows.first_of(differences, view.size - 1 - first)
}

pub simd fn read(edit input: cursor.Cursor, edit index: Index) -> List<List<u16>> {
  claim every sent: List<List<u16>> {
    if (old input.rest).starts_with(bytes_of(sent)) {
      succeeds and result == sent and old input.rest == bytes_of(sent) + input.rest
    }
  }

  var views = List<List<u16>>()
  count = input.varint_size()
  for i in 0..count {
    invariant every sent: List<List<u16>> {
      if (old input.rest).starts_with(bytes_of(sent)) {
        count == sent.size
          and views == sent[..i]
          and old input.rest
            == leb128.encoding(count) + sent[..i].flat_map(view => view_bytes(view)) + input.rest
      }
    }

    views.push(read_view(edit input, edit index))
  }

  views
}

inline fn read_view(edit input: cursor.Cursor, edit index: Index) -> List<u16> {
  claim every sent: List<u16> {
    if (old input.rest).starts_with(view_bytes(sent)) {
      succeeds and result == sent and old input.rest == view_bytes(sent) + input.rest
    }
  }

  size = input.varint_size()
  if size == 0 { return [] }
  first = input.le16()

  spec differences = rice_format.numbers_in(input.rest, size - 1)
  prove every sent: List<u16> {
    if (old input.rest).starts_with(view_bytes(sent)) {
      sent.size == size
        and sent[0] == first
        and differences == differences_of(sent)
        and old input.rest == leb128.encoding(size) + first.le_bytes() + input.rest
        and is_sound(input.rest, differences)
        and every i in 0..size { sent[i] == sample_at(first, differences, i) }
    }
  } by {
    rice_format.numbers_read_back(input.rest, differences_of(sent))
    differences_add_up(sent)
  }

  read_samples(edit input, edit index, first, size)
}

spec fn sample_at(first: u16, differences: [u16], i: Int) -> u16 {
  if i <= 0 { return first }
  sample_at(first, differences, i - 1) +% unzigzag(differences.get(i - 1) else 0)
}

proof fn differences_add_up(view: [u16]) {
  claim every i in 0..view.size { view[i] == sample_at(view[0], differences_of(view), i) }
}

inline fn read_samples(
  edit input: cursor.Cursor,
  edit index: Index,
  first: u16,
  size: Size,
) -> List<u16> {
  require size > 0
  spec differences = rice_format.numbers_in(old input.rest, size - 1)
  claim if succeeds { result.size == size }
  claim if is_sound(old input.rest, differences) {
    succeeds
      and old input.rest == rice_format.bytes_of(differences) + input.rest
      and every i in 0..size { result[i] == sample_at(first, differences, i) }
  }

  var last = [first; row_size], reader = Reader(input.rest, size - 1), view = List<u16>()
  row_count = (size - 1).ceil_div(row_size)
  view.reserve_exact(1 + row_count * row_size)
  view.push(first)
  reader.read(edit index, row_count, row_count, (i, numbers) => {
    invariant view.size == 1 + i * row_size
    invariant every k in 0..row_size { last[k] == view[view.size - 1] }
    invariant if is_sound(input.rest, differences) {
      every j in 0..view.size { view[j] == sample_at(first, differences, j) }
    }

    var row = [u16(0); row_size]
    for k in 0..row_size { row[k] = unzigzag(numbers[k]) }
    accumulate(edit row, edit last)
    prove every k in 0..row_size {
      if is_sound(input.rest, differences) {
        row[k] == sample_at(first, differences, view.size + k)
      }
    }

    view.extend(row)
  })

  reader.finish(edit input)
  view.truncate(size)
  view
}
