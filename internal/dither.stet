// The random offsets that are added before rounding, and subtracted afterward.
import splitmix

// How many offsets are made at once.
pub const dither_step = 64

// A line's offsets are the bytes of SplitMix64's numbers, from this state.
pub type Dither { state: u64 }

// The offsets follow from these arguments alone, so the ground can repeat them whichever other
// lines it has.
pub fn for_line(seed: u64, detector: Size, line_number: u64) -> Dither {
  detector_key = splitmix.mix(splitmix.mix(seed) +% u64(detector))
  Dither { state: splitmix.mix(detector_key +% line_number) }
}

// Stores the line's offsets from the one at `first`.
pub inline fn Dither.fill(self, first: Size, edit offsets: [u8]) {
  require first % 8 == 0, offsets.size % dither_step == 0

  var states = [u64(0); 8]
  start = @state +% u64(first / 8) *% splitmix.increment
  for k in 0..8 { states[k] = start +% u64(k + 1) *% splitmix.increment }
  for at in 0..offsets.size by dither_step {
    for k in 0..8 { offsets.store_le64(at + 8 * k, splitmix.mix(states[k])) }
    for k in 0..8 { states[k] +%= 8 *% splitmix.increment }
  }
}
