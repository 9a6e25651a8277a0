// A whole line's dither, a word at a time.
import splitmix

// Returns one line's offsets. They follow from these arguments alone, so the ground can repeat them
// whichever other lines it has.
pub fn for_line(seed: u64, detector: Size, line_number: u64, size: Size) -> List<u8> {
  detector_key = splitmix.mix(splitmix.mix(seed) +% u64(detector))
  var state = splitmix.mix(detector_key +% line_number)
  var offsets = List.filled(size.round_up(8), u8(0))
  for at in 0..offsets.size by 8 { offsets.store_le64(at, splitmix.next(edit state)) }
  offsets.truncate(size)
  offsets
}
