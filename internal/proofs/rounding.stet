// Why the rounder gives each reading the code that layout.stet does.
part of rounding

// The last run whose first reading is no higher than this one.
spec fn last_run_reached(runs: [Run], reading: Int, from: Int) -> Int {
  claim 0 <= result <= max(from, 0)
  claim if 0 <= reading < first_reading_of(runs, from + 1) { is_in_run(runs, result, reading) }

  if from <= 0 { return 0 }
  if first_reading_of(runs, from) <= reading {
    from
  } else {
    last_run_reached(runs, reading, from - 1)
  }
}

pub spec fn Rounder.run_with(self, reading: u16) -> Int {
  opaque

  claim 0 <= result < @runs.size - 1
  claim if reading <= @max_count { is_in_run(@runs, result, reading) }

  last_run_reached(@runs, reading, @runs.size - 2)
}

pub spec fn Rounder.code_of(self, reading: u16, dither: u8) -> Int {
  opaque

  i = @run_with(reading)
  @runs[i].code_for(@runs[i + 1].width, reading, dither)
}

proof fn run_splits_first_readings(rounder: Rounder, reading: u16) {
  require reading <= rounder.max_count

  spec (runs, run) = (rounder.runs, rounder.run_with(reading))
  claim every i in 0..runs.size + 64 { (first_reading_of(runs, i) <= reading) == (i <= run) } by {
    first_readings_rise(runs, rounder.max_count, min(i, run + 1), max(i, run))
  }
}

proof fn code_is_in_range(rounder: Rounder, reading: u16, dither: u8) {
  require reading <= rounder.max_count
  claim 0 <= rounder.code_of(reading, dither) <= 65_535

  spec i = rounder.run_with(reading)
  prove is_in_place(rounder.runs, i, rounder.max_count)
}

// ## The search

// Whether a reading is in this part of the runs, where each part has `size` of them. The first and
// last parts also take the readings that are beyond them.
spec fn is_found(first_readings: [u16], size: Int, reading: u16, part: u16) -> Bool {
  (start, end) = (part * size, part * size + size)
  0 <= start < end <= first_readings.size
    and (part == 0 or first_readings[start] <= reading)
    and (end == first_readings.size or reading < first_readings[end])
}

spec fn are_found(first_readings: [u16], size: Int, readings: Strip, found: Strip) -> Bool {
  every i in 0..strip_rows {
    every k in 0..row_size { is_found(first_readings, size, readings[i][k], found[i][k]) }
  }
}

// Which of n runs a search of them gives.
spec fn Rounder.place_in(self, first_run: Int, n: Int, reading: u16) -> Int {
  min(max(@run_with(reading) - first_run, 0), n - 1)
}

// Whether a code is right, if its reading is in these n runs.
spec fn Rounder.is_right_in(
  self,
  first_run: Int,
  n: Int,
  reading: u16,
  dither: u8,
  code: u16,
) -> Bool {
  if first_run <= @run_with(reading) < first_run + n {
    code == @code_of(reading, dither)
  } else {
    true
  }
}

// ## The columns

// One run's numbers from the columns.
spec data Entry {
  width: Int,
  reciprocal: Int,
  last_code: Int,
  middle: Int,
  fine_width: Int,
  next_width: Int,
  margin: Int,
}

spec fn Rounder.entry(self, i: Int) -> Entry {
  at = min(max(i, 0), @run_count)
  Entry {
    width: @columns[at],
    reciprocal: @columns[@run_count + at],
    last_code: @columns[2 * @run_count + at],
    middle: @columns[3 * @run_count + at],
    fine_width: @columns[4 * @run_count + at],
    next_width: @columns[4 * @run_count + at + 1],
    margin: @columns[5 * @run_count + at],
  }
}

spec fn Cells.entry(self, k: masks.Lane32) -> Entry {
  Entry {
    width: @widths[k],
    reciprocal: @reciprocals[k],
    last_code: @last_codes[k],
    middle: @middles[k],
    fine_width: @fine_widths[k],
    next_width: @next_widths[k],
    margin: @margins[k],
  }
}

spec fn has_entry(columns: [u16], runs: [Run], i: Int, fraction_bits: FractionBits) -> Bool {
  run = runs.get(i) else return false
  next_width = runs.get(i + 1)?.width else 0
  columns.size >= column_count * runs.size
    and columns[i] == run.width
    and columns[runs.size + i] == 65_535 / max(run.width, 1)
    and columns[2 * runs.size + i] == run.last_code()
    and columns[3 * runs.size + i] == run.last_middle()
    and columns[4 * runs.size + i] == run.width << fraction_bits
    and 512 * (columns[5 * runs.size + i] - 3) >= roughness(run.width, next_width) << fraction_bits
}

spec fn Entry.can_divide(self) -> Bool { @width * @reciprocal <= 65_535 }

proof fn entry_is_right(rounder: Rounder, i: Int) {
  require 0 <= i < rounder.run_count
  claim rounder.entry(i).can_divide()
  claim has_entry(rounder.columns, rounder.runs, i, rounder.fraction_bits)
  claim is_in_place(rounder.runs, i, rounder.max_count)
  claim if i + 1 < rounder.run_count {
    has_entry(rounder.columns, rounder.runs, i + 1, rounder.fraction_bits)
      and is_in_place(rounder.runs, i + 1, rounder.max_count)
  }
}

proof fn fine_width_fits(width: u16, widest: u16) {
  require width <= widest
  claim width << min(widest.leading_zeros(), 8) <= 65_535 by bits
}

// ## One lane's arithmetic, in 16 bits

spec fn Entry.code_below(self, reading: u16, dither: u8) -> Int {
  opaque

  below = (max(@middle - reading, 0) + @width * (256 * (255 - dither)) / 65_536) % 65_536
  count = below * @reciprocal / 65_536
  is_short = @width > 0 and below - count * @width >= @width
  (@last_code - count - Int(is_short) + 131_072) % 65_536
}

spec fn estimate(fine_width: Int, next_width: Int, slot: Int) -> Int {
  curve = (256 * slot) * (128 * slot) / 65_536
  fine_width * (256 * slot - curve) / 65_536 + next_width * curve / 65_536
}

// How far a reading is above its estimated threshold.
spec fn Entry.lead(self, reading: u16, dither: u8, fraction_bits: FractionBits) -> Int {
  opaque

  (max(reading - @middle, 0) << fraction_bits) % 65_536
    - estimate(@fine_width, @next_width, 255 - dither)
}

spec fn Entry.guess(self, reading: u16, dither: u8, fraction_bits: FractionBits) -> Int {
  (@code_below(reading, dither) + Int(@lead(reading, dither, fraction_bits) > 0)) % 65_536
}

spec fn Entry.is_doubtful(self, reading: u16, dither: u8, fraction_bits: FractionBits) -> Bool {
  reading > @middle and @lead(reading, dither, fraction_bits).abs() <= @margin
}

proof fn sure_guess_is_right(rounder: Rounder, reading: u16, dither: u8) {
  require reading <= rounder.max_count

  spec (i, bits) = (rounder.run_with(reading), rounder.fraction_bits)
  spec entry = rounder.entry(i)
  claim entry.is_doubtful(reading, dither, bits)
    or entry.guess(reading, dither, bits) == rounder.code_of(reading, dither)

  spec (run, next, slot) = (rounder.runs[i], rounder.runs[i + 1], 255 - dither)
  spec scale = 1 << bits
  entry_is_right(rounder, i)
  code_is_in_range(rounder, reading, dither)
  prove rounder.code_of(reading, dither) == run.code_for(next.width, reading, dither)
  estimate_is_near(run.width, next.width, slot, scale)
  division_is_exact(entry, reading, dither)
  spec above = reading - entry.middle
  if above > 0 {
    prove run.width * slot / 256 / max(run.width, 1) == 0
    prove entry.code_below(reading, dither) == run.last_code()
    mul_monotonic(above, max(run.width, next.width), scale)
    prove entry.lead(reading, dither, bits)
      == above * scale - estimate(run.width * scale, next.width * scale, slot)
    spec fine = windows.fine_threshold(run.width, next.width, slot) - 512 * middle_of(run.width)
    prove rounder.code_of(reading, dither) == run.last_code() + Int(512 * above > fine)
  }
}

proof fn quotient_is_not_high(number: Int, width: Int, reciprocal: Int) {
  require number >= 0, width >= 0, reciprocal >= 0, width * reciprocal <= 65_535
  claim number * reciprocal / 65_536 * width <= number
}

// Multiplying by the reciprocal, and adding one if a whole width is left over, is a division.
proof fn division_is_exact(entry: Entry, reading: u16, dither: u8) {
  require 0 <= entry.width <= 65_535, entry.reciprocal == 65_535 / max(entry.width, 1)
  require entry.middle - reading + entry.width <= 65_535, entry.width > 0 or entry.middle <= reading

  spec (width, slot) = (entry.width, 255 - dither)
  spec below = max(entry.middle - reading, 0) + width * slot / 256
  claim entry.code_below(reading, dither)
    == (entry.last_code - below / max(width, 1) + 131_072) % 65_536

  prove width * (256 * slot) / 65_536 == width * slot / 256 and 0 <= width * slot / 256 <= width
  spec count = below * entry.reciprocal / 65_536
  if width > 0 {
    quotient_is_not_high(below, width, entry.reciprocal)
    mul_monotonic(below * entry.reciprocal, 65_536 * count + 65_535, width)
    mul_monotonic(below, 65_535, width)

    // The reciprocal is low by less than one, so the count is at most one short.
    prove below - count * width < 2 * width
    prove below / width == count + Int(below - count * width >= width)
  }
}

// The estimate is off by at most the roughness, and 3 more that it loses to rounding.
proof fn estimate_is_near(width: u16, next_width: u16, slot: windows.Slot, scale: Int) {
  require scale >= 1, width * scale <= 65_535, next_width * scale <= 65_535

  spec fine = windows.fine_threshold(width, next_width, slot) - 512 * middle_of(width)
  spec estimated = estimate(width * scale, next_width * scale, slot)
  spec rough = roughness(width, next_width)
  claim estimated >= 0 and (512 * estimated - fine * scale).abs() <= rough * scale + 512 * 3

  windows.threshold_is_near_smooth(width, next_width, slot)
  estimate_loses_little(width * scale, next_width * scale, slot)
}

// Each of its two products loses less than 1, and rounding the curve moves it by less than 1/2.
proof fn estimate_loses_little(width: Int, next_width: Int, slot: windows.Slot) {
  require 0 <= width <= 65_535, 0 <= next_width <= 65_535

  spec smooth = 512 * width * slot + (next_width - width) * slot * slot
  claim estimate(width, next_width, slot) >= 0
  claim (131_072 * estimate(width, next_width, slot) - smooth).abs() <= 3 * 131_072
}

// ## Masks

proof fn count_of_low_bits(mask: u32, count: Int) {
  require 0 <= count <= 32, every k in 0..32 { has_bit(mask, k) == (k < count) }
  claim mask.count_ones() == count by bits
}

proof fn lowest_bit_is_cleared(mask: u32) {
  require mask.count_ones() > 0

  spec (lowest, rest) = (mask.trailing_zeros(), mask & (mask -% 1))
  claim mask > 0 and lowest < 32 and has_bit(mask, lowest) by bits
  claim rest.count_ones() == mask.count_ones() - 1 by bits
  claim every k in 0..64 { has_bit(rest, k) == (has_bit(mask, k) and k != lowest) } by bits
}
