// The random offsets that are added before rounding, and subtracted afterward.
import splitmix
import ./bit_order { byte_of }

// How many offsets are made at once.
pub const dither_step = 64

// A line's offsets are the bytes of SplitMix64's numbers, from this state.
pub type Dither { state: u64 }

// The offsets follow from these arguments alone, so the ground can repeat them whichever other
// lines it has.
pub fn for_line(seed: u64, detector: Size, line_number: u64) -> Dither {
  detector_key = splitmix.mix(splitmix.mix(seed) +% u64(detector))
  Dither { state: splitmix.mix(detector_key +% line_number) }
}

pub spec fn Dither.offset_at(self, i: Int) -> u8 {
  opaque

  u8(byte_of(splitmix.mix(@state_after(i / 8 + 1)), i % 8))
}

spec fn Dither.state_after(self, steps: Int) -> u64 {
  u64((@state + max(steps, 0) * splitmix.increment) % (1 << 64))
}

// Stores the line's offsets from the one at `first`.
pub inline fn Dither.fill(self, first: Size, edit offsets: [u8]) {
  require first % 8 == 0, offsets.size % dither_step == 0
  claim every i in 0..offsets.size { offsets[i] == @offset_at(first + i) }

  var states = [u64(0); 8]
  start = @state +% u64(first / 8) *% splitmix.increment
  for k in 0..8 { states[k] = start +% u64(k + 1) *% splitmix.increment }
  for at in 0..offsets.size by dither_step {
    invariant every k in 0..8 { states[k] == @state_after((first + at) / 8 + k + 1) }

    for k in 0..8 {
      invariant every i in 0..at + 8 * k { offsets[i] == @offset_at(first + i) }

      number = splitmix.mix(states[k])
      offsets.store_le64(at + 8 * k, number)
      prove offsets.load_le64(at + 8 * k) == number
      proof bit_order.loaded_bytes(offsets, at + 8 * k)
      prove every i in at + 8 * k..at + 8 * k + 8 { offsets[i] == @offset_at(first + i) } by {
        prove (first + i) / 8 == (first + at) / 8 + k and (first + i) % 8 == i - at - 8 * k
      }
    }

    for k in 0..8 { states[k] +%= 8 *% splitmix.increment }
  }
}
