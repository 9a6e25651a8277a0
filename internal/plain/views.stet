// Calibration views, a sample at a time. ../views.stet describes the format.
import cursor
import leb128
import ./readings { unzigzag, zigzag }
import ./rice

pub fn write(views: [List<u16>], edit out: List<u8>) {
  leb128.put(edit out, u64(views.size))
  for view in views {
    leb128.put(edit out, u64(view.size))
    out.put_le16(view.first() else continue)
    rice.write(List.filled_by(view.size - 1, i => zigzag(view[i + 1] -% view[i])), edit out)
  }
}

pub fn read(edit input: cursor.Cursor) -> List<List<u16>> {
  var views = List<List<u16>>()
  for _ in 0..input.varint_size() { views.push(read_view(edit input)) }
  views
}

fn read_view(edit input: cursor.Cursor) -> List<u16> {
  size = input.varint_size()
  if size == 0 { return [] }

  var sample = input.le16()
  var view: List<u16> = [sample]
  for difference in rice.read(edit input, size - 1) {
    sample +%= unzigzag(difference)
    view.push(sample)
  }

  view
}
