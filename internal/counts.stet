// A sample is 16 bits. The two highest values are markers, and the rest are readings, in counts.

// The detector gave no usable signal.
pub const dead: u16 = 0xfffe

// The signal was too bright to measure.
pub const saturated: u16 = 0xffff

pub type Count = Int where 0 <= it < dead

pub fn is_marker(sample: u16) -> Bool { sample >= dead }
