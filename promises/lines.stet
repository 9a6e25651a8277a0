// What's proved of a line that's packed and then unpacked.
part of noisepack

// Whatever `pack` makes of a line, `unpack` accepts it and gives the line back, as `is_faithful_to`
// says.
pub proof fn line_comes_back(codec: Codec, line: Line, tolerance: Tolerance) {
  claim if codec.pack(line, tolerance) returns packet {
    codec.unpack(packet).tolerance == tolerance
      and codec.unpack(packet).is_faithful_to(line, codec.settings)
  }
}

// So does a line that was packed to fit. The tolerance that comes with it is one of the settings'.
pub proof fn fitted_line_comes_back(codec: Codec, line: Line, max_bytes: Size) {
  claim if codec.pack_to_fit(line, max_bytes) returns packet {
    codec.settings.tolerances.has(codec.unpack(packet).tolerance)
      and codec.unpack(packet).is_faithful_to(line, codec.settings)
  }
}

// The ground can unpack with a codec of its own, if it has the same settings.
pub proof fn line_reaches_the_ground(settings: Settings, line: Line, tolerance: Tolerance) {
  spec (satellite, ground) = (Codec(settings), Codec(settings))
  claim if satellite.pack(line, tolerance) returns packet {
    ground.unpack(packet).tolerance == tolerance
      and ground.unpack(packet).is_faithful_to(line, settings)
  }
}

// Views and markers are exact. Each reading is within the tolerance, and isn't a marker.
pub spec fn Received.is_faithful_to(self, sent: Line, settings: Settings) -> Bool {
  fit = settings.detectors.get(sent.detector) else return false
  @line.detector == sent.detector
    and @line.number == sent.number
    and @line.calibration == sent.calibration
    and @line.scene.size == sent.scene.size
    and every column in 0..sent.scene.size {
      (sample, back) = (sent.scene[column], @line.scene[column])
      if sample == dead or sample == saturated {
        back == sample
      } else {
        back <= settings.max_count and noise.is_within(fit, @tolerance, sample, back - sample)
      }
    }
}

// Whether a line can be packed with these settings.
pub spec fn Settings.allow(self, line: Line) -> Bool {
  line.detector < @detectors.size and line.scene.size <= @max_width and every sample in line.scene {
    sample <= @max_count or sample == dead or sample == saturated
  }
}
