// A packet byte for byte, and why the scene that's read from one is faithful.
part of noisepack

spec fn are_for(tables: [Table], fit: Noise, settings: Settings) -> Bool {
  tables.size == settings.tolerances.size and every i in 0..tables.size {
    tables[i].noise == fit
      and tables[i].tolerance == settings.tolerances[i]
      and tables[i].max_count == settings.max_count
  }
}

spec fn Codec.can_pack(self, line: Line, tolerance: Tolerance) -> Bool {
  @settings.allow(line) and @settings.tolerances.has(tolerance)
}

pub spec fn Codec.packet_of(self, line: Line, tolerance: Tolerance) -> [u8] {
  body = @body_of(line, tolerance)
  body + crc.crc32c_of(0, body).le_bytes()
}

spec fn Codec.body_of(self, line: Line, tolerance: Tolerance) -> [u8] {
  if line.detector >= @settings.detectors.size { return [] }
  @settings.header_for(line, tolerance).bytes() + @contents_of(line, tolerance)
}

spec fn Header.bytes(self) -> [u8] {
  @fingerprint.le_bytes()
    + leb128.encoding(@detector)
    + leb128.encoding(@tolerance.units)
    + leb128.encoding(@number)
    + leb128.encoding(@width)
}

spec fn Codec.contents_of(self, line: Line, tolerance: Tolerance) -> [u8] {
  rounding = @table_for(line.detector, tolerance) else return []
  offsets = dither.for_line(@settings.seed, line.detector, line.number)
  views.bytes_of(line.calibration) + scene_bytes(line.scene, rounding, offsets)
}

spec fn scene_bytes(scene: [u16], rounding: Table, offsets: Dither) -> [u8] {
  codes = readings.codes_of(markers.readings_of(scene), rounding.rounder, offsets)
  markers.bytes_of(markers.runs_of(scene)) + readings.bytes_of(codes, offsets)
}

// ## Any packet

spec fn has_good_checksum(packet: [u8]) -> Bool {
  end = packet.size - 4
  end >= 0 and packet.load_le32(end) == crc.crc32c_of(0, packet[..end])
}

spec fn Codec.agrees_with_header(self, received: Received, body: [u8]) -> Bool {
  (line, tolerance) = (received.line, received.tolerance)
  line.detector < @settings.detectors.size
    and line.scene.size <= @settings.max_width
    and @settings.tolerances.has(tolerance)
    and @settings.header_for(line, tolerance).is_at_start_of(body)
}

// A varint may be longer than it has to be.
spec fn Header.is_at_start_of(self, body: [u8]) -> Bool {
  if body.size < 4 { return false }
  after_detector = past_varint(body[4..])
  after_tolerance = past_varint(after_detector)
  @fingerprint == body.load_le32(0)
    and @detector == leb128.first(body[4..])
    and @tolerance.units == leb128.first(after_detector)
    and @number == leb128.first(after_tolerance)
    and @width == leb128.first(past_varint(after_tolerance))
}

spec fn past_varint(bytes: [u8]) -> [u8] { bytes[min(max(leb128.end(bytes, 0), 0), bytes.size)..] }

// ## A scene

spec fn suits(scene: [u16], rounding: Table, width: Int) -> Bool {
  scene.size == width and every sample in scene { sample <= rounding.max_count or sample >= dead }
}

spec fn is_faithful_scene(back: [u16], sent: [u16], rounding: Table) -> Bool {
  back.size == sent.size
    and every column in 0..sent.size { is_faithful_sample(back[column], sent[column], rounding) }
}

spec fn is_faithful_sample(back: u16, sample: u16, rounding: Table) -> Bool {
  if sample >= dead { return back == sample }
  layout.is_faithful(rounding.noise, rounding.tolerance, rounding.max_count, sample, back)
}

// Whether a scene's bytes are what each reader needs, and what they give is faithful.
spec fn reads_back(scene: [u16], rounding: Table, offsets: Dither) -> Bool {
  runs = markers.runs_of(scene)
  codes = readings.codes_of(markers.readings_of(scene), rounding.rounder, offsets)
  bytes = readings.bytes_of(codes, offsets)
  markers.comes_next(scene_bytes(scene, rounding, offsets), runs, scene.size)
    and runs.sum(run => run.size) + codes.size == scene.size
    and readings.codes_in(bytes, codes.size, offsets) == codes
    and readings.come_next(bytes, codes, rounding, offsets)
    and is_faithful_scene(
      markers.merged(runs, readings.counts_of(codes, rounding, offsets)),
      scene,
      rounding,
    )
}

proof fn scene_reads_back(scene: [u16], rounding: Table, offsets: Dither) {
  require suits(scene, rounding, scene.size), scene.size <= 1 << 48
  claim reads_back(scene, rounding, offsets)

  spec (runs, all) = (markers.runs_of(scene), markers.readings_of(scene))
  spec codes = readings.codes_of(all, rounding.rounder, offsets)
  spec restored = readings.counts_of(codes, rounding, offsets)
  spec back = markers.merged(runs, restored)
  prove every i in 0..all.size {
    codes[i] < rounding.code_count() and is_faithful_sample(restored[i], all[i], rounding)
  } by {
    companding.round_trip_is_within(rounding, all[i], offsets.offset_at(i))
  }

  readings.codes_read_back(readings.bytes_of(codes, offsets), codes, offsets)
  markers.runs_and_readings_fill_the_scene(scene)
  markers.merged_has_every_run(runs, restored)
  prove every column in 0..scene.size {
    is_faithful_sample(back[column], scene[column], rounding)
  } by {
    markers.merging_keeps_columns(scene, restored, column)
  }
}
