// Rounds a weather imager's readings in steps matched to each detector's noise, and packs each scan
// line into a packet that decodes by itself. A packet holds:
//
//   4 bytes   a fingerprint of the settings that its rounding depends on
//   varints   the detector, the tolerance in hundredths, the line's number and the scene's width
//   ...       the calibration views (internal/views.stet)
//   ...       the scene's markers (internal/markers.stet)
//   ...       the scene's readings (internal/readings.stet)
//   4 bytes   the CRC-32C of all the rest
//
// Numbers are little-endian, and varints are LEB128.
//
// The lemmas in promises/ state what callers can rely on, and define the terms of the claims here.

pub module

part scan, promises/fits, promises/lines, promises/scans, proofs/noisepack, proofs/scan

import crc
import cursor
import json { Json }
import leb128
import ./internal/companding { Table }
import ./internal/counts
import ./internal/dither { Dither }
import ./internal/fitting
import ./internal/layout
import ./internal/markers
import ./internal/noise
import ./internal/planning { Ladder, Rung }
import ./internal/readings
import ./internal/rice
import ./internal/rice_reader
import ./internal/views

pub type Hundredths = noise.Hundredths

pub type Millionths = noise.Millionths

pub type Count = counts.Count
pub type Noise = noise.Noise
pub type Variance = noise.Variance
pub type Gain = noise.Gain
pub type Tolerance = noise.Tolerance
pub type FitError = fitting.FitError

// The two highest values of a sample are markers, and not readings.
pub const dead: u16 = counts.dead
pub const saturated: u16 = counts.saturated

// Fits a detector's noise to a view of no signal, such as deep space, and one or more views of
// steady sources, such as a blackbody. The fit errs low, and more so the shorter the views are.
// Thin lit views are left out, and then so are clipped ones if the others give a gain above 0.
//
// The floor is the lowest count that the converter can give. If the dark view is clipped at a floor
// that isn't stated, the fit can be too high.
pub fn fit_noise(dark_view: [u16], lit_views: [List<u16>], floor: Count = 0) -> Noise
    fails FitError {
  claim never panics
  claim terminates

  fitting.fit(dark_view, lit_views, floor)
}

// What the satellite and the ground have to agree on.
pub data Settings {
  detectors: List<Noise>,
  max_count: Count,  // The highest reading, such as 16_383 for a 14-bit converter.
  seed: u64,  // For the dither.
  tolerances: List<Tolerance> = [0.5, 1, 2, 4],  // Each detector gets a table for each of these.
  max_width: Size = 1 << 20,  // The most scene samples in a line, which limits a decoder's memory.
} where not tolerances.is_empty(), "needs at least one tolerance"

// Every number is exact in JSON, so the ground builds the same tables from a copy.
pub Settings is Json

// One sweep of one detector.
pub data Line {
  detector: Size,  // Its position in the settings.
  number: u64,  // It picks the dither, so give each of a detector's lines its own.
  calibration: List<List<u16>> = [],  // Views of space or a blackbody. They come back exactly.
  scene: List<u16>,  // Readings, which are rounded, and markers, which come back exactly.
}

// A line as it comes back. Each reading is within `tolerance` times its noise of the original.
pub data Received { line: Line, tolerance: Tolerance }

pub type PackError =
  | unknown_detector(Size)
  | unknown_tolerance(Tolerance)
  | too_wide(Size)
  | out_of_range(column: Size)
  | no_room(bytes_needed: Size)

pub PackError is Shown {
  fn text(self) -> Text {
    match self {
      :unknown_detector(detector) => "the settings have no detector {detector}"
      :unknown_tolerance(tolerance) => "the settings have no tolerance of {tolerance}"
      :too_wide(width) => "the scene has {width} samples, which is more than max_width"
      :out_of_range(column) => "the reading in column {column} is above max_count"
      :no_room(bytes_needed) =>
        "the line takes at least {bytes_needed} bytes, which is over max_bytes"
    }
  }
}

pub type UnpackError = damaged | other_settings | too_wide(Size)

pub UnpackError is Shown {
  fn text(self) -> Text {
    match self {
      :damaged => "the packet is damaged"
      :other_settings => "the packet was made with other settings"
      :too_wide(width) => "the scene has {width} samples, which is more than max_width"
    }
  }
}

// The tables for some settings. Packing and unpacking don't change it, so no line depends on
// another, and any number of threads can share it.
pub type Codec {
  pub readonly settings: Settings,
  tables: List<List<Table>>,  // For each detector, one for each tolerance.
}
  claim @tables.size == @settings.detectors.size
  claim every detector in 0..@tables.size {
    are_for(@tables[detector], @settings.detectors[detector], @settings)
  }

pub fn Codec.new(take settings: Settings) -> Codec {
  claim result.settings == settings
  claim never panics
  claim terminates

  tables = settings.detectors.map(fit => {
    settings.tolerances.map(tolerance => Table.new(fit, tolerance, settings.max_count))
  })

  Codec { settings, tables }
}

// Packs a line so that each reading comes back within `tolerance` times its noise.
pub fn Codec.pack(self, line: Line, tolerance: Tolerance) -> List<u8> fails PackError {
  claim succeeds == (@settings.allow(line) and @settings.tolerances.has(tolerance))
  claim if succeeds { result == @packet_of(line, tolerance) }
  claim never panics
  claim terminates

  @pack_within(line, tolerance, 1 << 56) else panic("no list is that long")
}

// Packs a line with the finest of the settings' tolerances that fits in `max_bytes`. The packet
// says which that was.
pub fn Codec.pack_to_fit(self, line: Line, max_bytes: Size) -> List<u8> fails PackError {
  claim if succeeds { result.size <= max_bytes }
  claim succeeds
    == (@settings.allow(line)
      and any tolerance in @settings.tolerances { @packet_of(line, tolerance).size <= max_bytes })
  claim if succeeds {
    any used in @settings.tolerances {
      result == @packet_of(line, used) and every finer in @settings.tolerances {
        finer >= used or @packet_of(line, finer).size > max_bytes
      }
    }
  }

  claim never panics
  claim terminates

  // A coarser table nearly always gives a smaller packet, but not always, so none is skipped.
  finest_first = @settings.tolerances.sorted()
  for i, tolerance in finest_first {
    invariant every tried in finest_first[..i] { @packet_of(line, tried).size > max_bytes }

    if @pack_within(line, tolerance, max_bytes) is some(packet) { return packet }
  }

  sizes = @settings.tolerances.map(tolerance => @pack(line, tolerance).size)
  fail :no_room(sizes.min() else panic("the settings have a tolerance"))
}

// Enough bytes for a usual line's header, two views of 32 samples and a few runs of markers, with
// the spare ones that the Rice writer needs, so the list only has to grow for the readings. It's no
// limit.
const room_before_readings = 200

// Returns none if the packet would be over `max_bytes`, perhaps without checking all the readings.
fn Codec.pack_within(self, line: Line, tolerance: Tolerance, max_bytes: Size) -> List<u8>?
    fails PackError {
  claim if succeeds and result is some(packet) { packet.size <= max_bytes }
  claim if succeeds and result is some(packet) {
    @can_pack(line, tolerance) and packet == @packet_of(line, tolerance)
  }

  claim if succeeds and result is none {
    max_bytes < min(@packet_of(line, tolerance).size, 1 << 56)
  }

  claim if fails { not @can_pack(line, tolerance) }
  claim never panics

  if line.detector >= @settings.detectors.size { fail :unknown_detector(line.detector) }
  rounding = @table_for(line.detector, tolerance) else fail :unknown_tolerance(tolerance)
  if line.scene.size > @settings.max_width { fail :too_wide(line.scene.size) }

  // Fetch the views from memory together. The second is for one that straddles two cache lines.
  for view in line.calibration {
    view.prefetch(0)
    view.prefetch(31)
  }

  var scene = markers.Separator(line.scene, @settings.max_count), packet = List<u8>()
  packet.reserve(room_before_readings)
  @settings.header_for(line, tolerance).write(edit packet)
  rounding.rounder.prefetch()
  views.write(line.calibration, edit packet)
  offsets = dither.for_line(@settings.seed, line.detector, line.number)
  room = max(max_bytes - packet.size, 0)
  packed = try (readings.pack(edit scene, rounding.rounder, offsets, room) catch refusal {
    fail :out_of_range(refusal.column)
  })

  scene.write(edit packet)
  packet.reserve_exact(packed.size + 4)
  packet.extend(packed)
  prove packet == @body_of(line, tolerance)
  packet.put_le32(crc.crc32c(0, packet))
  if packet.size <= max_bytes { packet } else { none }
}

// Unpacks one whole packet. Packets may come in any order, and any of them may be missing.
pub fn Codec.unpack(self, packet: [u8]) -> Received fails UnpackError {
  claim every sent: Line {
    every tolerance: Tolerance {
      if @can_pack(sent, tolerance) and packet == @packet_of(sent, tolerance) {
        succeeds and result.tolerance == tolerance and result.is_faithful_to(sent, @settings)
      }
    }
  }

  // Even a forged packet needs a good checksum and fingerprint, and gives a scene of its own width.
  claim if succeeds {
    has_good_checksum(packet) and @agrees_with_header(result, packet[..packet.size - 4])
  }

  claim never panics
  claim terminates

  // Its parts would otherwise be fetched from memory one after another.
  for at in 0..min(packet.size, 4096) by 64 { packet.prefetch(at) }
  checksum = packet.le32(packet.size - 4) else fail :damaged
  body = packet[..packet.size - 4]
  if crc.crc32c(0, body) != checksum { fail :damaged }

  @read_body(body) catch problem {
    match problem {
      UnpackError(refusal) => fail refusal
      cursor.Error(_) | rice.Malformed(_) => fail :damaged
    }
  }
}

simd fn Codec.read_body(self, body: [u8]) -> Received {
  claim every sent: Line {
    every tolerance: Tolerance {
      if @can_pack(sent, tolerance) and body == @body_of(sent, tolerance) {
        succeeds and result.tolerance == tolerance and result.is_faithful_to(sent, @settings)
      }
    }
  }

  claim if succeeds { @agrees_with_header(result, body) }

  var input = cursor.new(body)
  header = Header.read(edit input)
  Header { fingerprint, detector, tolerance, number, width } = header

  rounding = @table_for(detector, tolerance) else fail UnpackError.other_settings
  if fingerprint != @settings.fingerprint(detector, tolerance) { fail UnpackError.other_settings }
  if width > @settings.max_width { fail UnpackError.too_wide(width) }

  rounding.prefetch_cells()
  offsets = dither.for_line(@settings.seed, detector, number)
  (calibration, scene) = read_contents(edit input, rounding, offsets, width)
  Received { line: Line { detector, number, calibration, scene }, tolerance }
}

// Reads the views and the scene, which have to be the last of the input.
inline fn read_contents(
  edit input: cursor.Cursor,
  rounding: Table,
  offsets: Dither,
  width: Size,
) -> (List<List<u16>>, List<u16>) {
  claim if succeeds { result.1.size == width }
  claim every sent: Line {
    if suits(sent.scene, rounding, width)
        and old input.rest
          == views.bytes_of(sent.calibration) + scene_bytes(sent.scene, rounding, offsets) {
      succeeds
        and result.0 == sent.calibration
        and is_faithful_scene(result.1, sent.scene, rounding)
    }
  }

  var index = rice_reader.Index()
  calibration = views.read(edit input, edit index)
  scene = read_scene(edit input, edit index, rounding, offsets, width)
  if not input.is_at_end() { fail rice.Malformed {} }
  (calibration, scene)
}

inline fn read_scene(
  edit input: cursor.Cursor,
  edit index: rice_reader.Index,
  rounding: Table,
  offsets: Dither,
  width: Size,
) -> List<u16> {
  claim if succeeds { result.size == width }
  claim every sent: List<u16> {
    if suits(sent, rounding, width) and old input.rest == scene_bytes(sent, rounding, offsets) {
      succeeds and input.rest.is_empty() and is_faithful_scene(result, sent, rounding)
    }
  }

  prove every sent: List<u16> {
    if suits(sent, rounding, width) and input.rest == scene_bytes(sent, rounding, offsets) {
      reads_back(sent, rounding, offsets)
    }
  } by {
    scene_reads_back(sent, rounding, offsets)
  }

  (runs, reading_count) = markers.read(edit input, width)
  var merger = markers.Merger(runs, width)
  readings.read(edit input, edit index, rounding, offsets, reading_count, edit merger)
  merger.finish()
}

data Header { fingerprint: u32, detector: Size, tolerance: Tolerance, number: u64, width: Size }

inline fn Settings.header_for(self, line: Line, tolerance: Tolerance) -> Header {
  require line.detector < @detectors.size

  fingerprint = @fingerprint(line.detector, tolerance)
  Header {
    fingerprint,
    detector: line.detector,
    tolerance,
    number: line.number,
    width: line.scene.size,
  }
}

inline fn Header.write(self, edit out: List<u8>) {
  claim out == old out + @bytes()

  out.put_le32(@fingerprint)
  for field in [u64(@detector), u64(@tolerance.units), @number, u64(@width)] {
    leb128.put(edit out, field)
  }
}

inline fn Header.read(edit input: cursor.Cursor) -> Header {
  claim every sent: Header {
    if (old input.rest).starts_with(sent.bytes()) {
      succeeds and result == sent and old input.rest == sent.bytes() + input.rest
    }
  }

  claim if succeeds { result.is_at_start_of(old input.rest) }

  fingerprint = input.le32()
  detector = input.varint_size()
  tolerance = Tolerance.of(noise.Hundredths.units(input.varint_size())) else fail rice.Malformed {}
  number = input.varint()
  Header { fingerprint, detector, tolerance, number, width: input.varint_size() }
}

fn Codec.table_for(self, detector: Size, tolerance: Tolerance) -> read Table? {
  claim (result is not none)
    == (detector < @settings.detectors.size and @settings.tolerances.has(tolerance))
  claim if result is some(found) {
    found.noise == @settings.detectors[detector]
      and found.tolerance == tolerance
      and found.max_count == @settings.max_count
  }

  if detector >= @settings.detectors.size { return none }
  position = try @settings.tolerances.find(tolerance)
  @tables[detector][position]
}

// Change this along with the format, the dither or the way that tables are built.
const format_version = 1

// With another table or dither, a packet would decode to wrong readings that look right. This
// covers just one table, so that refitting a detector doesn't disturb the packets of the others.
fn Settings.fingerprint(self, detector: Size, tolerance: Tolerance) -> u32 {
  require detector < @detectors.size
  claim never panics

  fit = @detectors[detector]
  var bytes = [u8(0); 56]
  bytes.store_le64(0, @seed)
  for i, field in [
    format_version,
    @max_count,
    tolerance.units,
    fit.dark_level,
    fit.dark_variance.units,
    fit.gain.units,
  ] {
    bytes.store_le64(8 + 8 * i, u64(field))
  }

  crc.crc32(0, bytes)
}
