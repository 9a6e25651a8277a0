// This folder has plain, slow models of the package's parts, and this file is the codec's. Only
// tests use them, to check that the shipped code gives the same answers and refusals. So don't
// share code between the two.
import crc
import cursor
import leb128
import ../../noisepack { Line, PackError, Received, Settings, UnpackError }
import ../counts { dead }
import ../noise { Hundredths, Tolerance }
import ./companding { Table }
import ./dither
import ./markers
import ./readings
import ./rice
import ./views

pub type Codec { settings: Settings, tables: List<List<Table>> }

pub fn Codec.new(take settings: Settings) -> Codec {
  tables = settings.detectors.map(fit => {
    settings.tolerances.map(tolerance => Table.new(fit, tolerance, settings.max_count))
  })

  Codec { settings, tables }
}

pub fn Codec.pack(self, line: Line, tolerance: Tolerance) -> List<u8> fails PackError {
  if line.detector >= @settings.detectors.size { fail :unknown_detector(line.detector) }
  rounding = @table_for(line.detector, tolerance) else fail :unknown_tolerance(tolerance)
  if line.scene.size > @settings.max_width { fail :too_wide(line.scene.size) }
  if line.scene.find_where(sample => @settings.max_count < sample < dead) is some(column) {
    fail :out_of_range(column)
  }

  var packet = List<u8>()
  packet.put_le32(@fingerprint(line.detector, tolerance))
  for field in [u64(line.detector), u64(tolerance.units), line.number, u64(line.scene.size)] {
    leb128.put(edit packet, field)
  }

  views.write(line.calibration, edit packet)
  (runs, values) = markers.separate(line.scene)
  markers.write(runs, edit packet)
  dithers = dither.for_line(@settings.seed, line.detector, line.number, values.size)
  readings.write(values, rounding, dithers, edit packet)
  packet.put_le32(crc.crc32c(0, packet))
  packet
}

pub fn Codec.pack_to_fit(self, line: Line, max_bytes: Size) -> List<u8> fails PackError {
  var sizes = List<Size>()
  for tolerance in @settings.tolerances.sorted() {
    packet = @pack(line, tolerance)
    if packet.size <= max_bytes { return packet }
    sizes.push(packet.size)
  }

  fail :no_room(sizes.min() else panic("the settings have a tolerance"))
}

pub fn Codec.unpack(self, packet: [u8]) -> Received fails UnpackError {
  checksum = packet.le32(packet.size - 4) else fail :damaged
  body = packet[..packet.size - 4]
  if crc.crc32c(0, body) != checksum { fail :damaged }

  @read_body(body) catch problem {
    match problem {
      UnpackError(refusal) => fail refusal
      cursor.Error(_) | rice.Malformed(_) => fail :damaged
    }
  }
}

fn Codec.read_body(self, body: [u8]) -> Received {
  var input = cursor.new(body)
  fingerprint = input.le32()
  detector = input.varint_size()
  tolerance = Tolerance.of(Hundredths.units(input.varint_size())) else fail rice.Malformed {}
  number = input.varint()
  width = input.varint_size()

  rounding = @table_for(detector, tolerance) else fail UnpackError.other_settings
  if fingerprint != @fingerprint(detector, tolerance) { fail UnpackError.other_settings }
  if width > @settings.max_width { fail UnpackError.too_wide(width) }

  calibration = views.read(edit input)
  (runs, reading_count) = markers.read(edit input, width)
  dithers = dither.for_line(@settings.seed, detector, number, reading_count)
  scene = markers.merge(runs, readings.read(edit input, rounding, dithers))
  if not input.is_at_end() { fail rice.Malformed {} }
  Received { line: Line { detector, number, calibration, scene }, tolerance }
}

fn Codec.table_for(self, detector: Size, tolerance: Tolerance) -> read Table? {
  if detector >= @settings.detectors.size { return none }
  @tables[detector][try @settings.tolerances.find(tolerance)]
}

fn Codec.fingerprint(self, detector: Size, tolerance: Tolerance) -> u32 {
  fit = @settings.detectors[detector]
  var sum = crc.crc32(0, @settings.seed.le_bytes())
  for field in [
    1,  // The format's version.
    @settings.max_count,
    tolerance.units,
    fit.dark_level,
    fit.dark_variance.units,
    fit.gain.units,
  ] {
    sum = crc.crc32(sum, u64(field).le_bytes())
  }

  sum
}
