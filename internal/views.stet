// Packs calibration views without loss, since every later reading is calibrated against them.
//
// A varint gives the number of views. Each has a varint for its size, and unless that's zero, two
// bytes for its first sample, and then the Rice coded differences between neighbors.
import cursor
import leb128
import ./readings { unzigzag, zigzag }
import ./rice
import ./rice_reader

pub fn write(views: [List<u16>], edit out: List<u8>) {
  leb128.put(edit out, u64(views.size))
  for view in views {
    leb128.put(edit out, u64(view.size))
    out.put_le16(view.first() else continue)
    rice.write(List.filled_by(view.size - 1, i => zigzag(view[i + 1] -% view[i])), edit out)
  }
}

pub fn read(edit input: cursor.Cursor) -> List<List<u16>> {
  var views = List<List<u16>>()
  for _ in 0..input.varint_size() { views.push(read_view(edit input)) }
  views
}

fn read_view(edit input: cursor.Cursor) -> List<u16> {
  size = input.varint_size()
  if size == 0 { return [] }

  var sample = input.le16()
  var view: List<u16> = [sample]
  for difference in rice_reader.read(edit input, size - 1) {
    sample +%= unzigzag(difference)
    view.push(sample)
  }

  view
}
