// What's proved of `pack_scan`.
part of noisepack

// ## Any scan

// Each packet is the one that `pack` gives, so all that's proved of those holds for a scan's too.
pub proof fn scan_has_ordinary_packets(
  codec: Codec,
  lines: [ScanLine],
  budget: Size,
  overhead: Size,
  position: Size,
  is_even: Bool,
) {
  require position < lines.size
  claim if codec.pack_scan(lines, budget, overhead, is_even) returns scan {
    (line, sent) = (lines[position].line, scan.lines[position])
    sent.packet == codec.pack(
      if sent.is_withheld { Line { ..line, scene: [] } } else { line },
      sent.tolerance,
    )
  }
}

// A larger budget isn't refused, and sends each scene that the smaller one did, at least as finely.
pub proof fn larger_budget_is_no_worse(
  codec: Codec,
  lines: [ScanLine],
  smaller: Size,
  larger: Size,
  overhead: Size,
  is_even: Bool,
) {
  require smaller <= larger
  claim if codec.pack_scan(lines, smaller, overhead, is_even) returns tight {
    ample = codec.pack_scan(lines, larger, overhead, is_even)
    every position, sent in ample.lines {
      tight.lines[position].is_withheld
        or not sent.is_withheld and sent.tolerance <= tight.lines[position].tolerance
    }
  }

  if codec.measure(lines) returns measured
      and planning.plan(measured.ladders, smaller, overhead) returns _
      and planning.plan(measured.ladders, larger, overhead) returns _ {
    planning.larger_budget_moves_less(measured.ladders, smaller, larger, overhead)
    if is_even
        and codec.pack_scan(lines, smaller, overhead, is_even) returns _
        and codec.pack_scan(lines, larger, overhead, is_even) returns _ {
      planning.deeper_levels_are_coarser(
        measured.ladders,
        planning.plan(measured.ladders, larger, overhead).depths,
        planning.plan(measured.ladders, smaller, overhead).depths,
      )
    }
  }
}

// A scan with no room is packed within just those budgets that are at least what it asked for.
pub proof fn refusal_gives_least_budget(
  codec: Codec,
  lines: [ScanLine],
  budget: Size,
  other: Size,
  overhead: Size,
  is_even: Bool,
) {
  claim if codec.pack_scan(lines, budget, overhead, is_even) fails :no_room(needed) {
    (codec.pack_scan(lines, other, overhead, is_even) succeeds) == (other >= needed)
  }

  if codec.measure(lines) returns measured
      and planning.plan(measured.ladders, budget, overhead) returns _
      and planning.plan(measured.ladders, other, overhead) returns _ {
    planning.last_cost_is_least(measured.ladders, budget, other, overhead)
  }
}

// With equal priorities and no limits, a scan goes no coarser than a tolerance at which it all
// fits, whether or not it's asked to be even.
pub proof fn equal_priorities_go_no_coarser(
  codec: Codec,
  lines: [ScanLine],
  tolerance: Tolerance,
  budget: Size,
  overhead: Size,
  is_even: Bool,
) {
  require codec.settings.allow_scan(lines), codec.settings.tolerances.has(tolerance)
  require every entry in lines { entry.priority == lines[0].priority and entry.limit is none }
  require lines.sum(entry => codec.packet_of(entry.line, tolerance).size + overhead) <= budget
  claim every sent in codec.pack_scan(lines, budget, overhead, is_even).lines {
    sent.tolerance <= tolerance and not sent.is_withheld
  }

  if codec.measure(lines) returns measured
      and planning.plan(measured.ladders, budget, overhead) returns _ {
    plan_for_equals_goes_no_coarser(codec, lines, measured.ladders, tolerance, budget, overhead)
  }
}

// ## Even scans

// An even scan is refused just when an ordinary one is, and in the same way.
pub proof fn evening_changes_no_refusal(
  codec: Codec,
  lines: [ScanLine],
  budget: Size,
  overhead: Size,
) {
  claim if codec.pack_scan(lines, budget, overhead) fails refusal {
    codec.pack_scan(lines, budget, overhead, is_even: true) fails same and same == refusal
  } else {
    codec.pack_scan(lines, budget, overhead, is_even: true) succeeds
  }
}

// An even scan withholds the same scenes, and makes none finer, and no packet larger.
pub proof fn evening_only_coarsens(codec: Codec, lines: [ScanLine], budget: Size, overhead: Size) {
  claim if codec.pack_scan(lines, budget, overhead) returns ordinary {
    even = codec.pack_scan(lines, budget, overhead, is_even: true)
    every position, sent in even.lines {
      sent.is_withheld == ordinary.lines[position].is_withheld
        and sent.tolerance >= ordinary.lines[position].tolerance
        and sent.packet.size <= ordinary.lines[position].packet.size
        and if sent.is_withheld { sent == ordinary.lines[position] }
    }
  }
}

pub proof fn no_scene_passes_its_level(
  codec: Codec,
  lines: [ScanLine],
  budget: Size,
  overhead: Size,
) {
  claim if codec.pack_scan(lines, budget, overhead, is_even: true) returns even {
    every position, entry in lines {
      even.lines[position].tolerance <= codec.level_of(lines, budget, overhead, entry.priority)
    }
  }
}

// An even scan's scene goes at its level if it can, and otherwise as near to it as it can.
pub proof fn scene_goes_nearest_its_level(
  codec: Codec,
  lines: [ScanLine],
  budget: Size,
  overhead: Size,
  position: Size,
  tolerance: Tolerance,
) {
  require position < lines.size, codec.settings.tolerances.has(tolerance)
  require tolerance <= codec.level_of(lines, budget, overhead, lines[position].priority)
  require codec.can_even_to(lines[position], tolerance)
  claim if codec.pack_scan(lines, budget, overhead, is_even: true) returns even {
    even.lines[position].is_withheld or even.lines[position].tolerance >= tolerance
  }
}

// A level is the coarsest tolerance of its priority in the ordinary scan, unless a withheld line
// set it.
pub proof fn level_is_coarsest_given(
  codec: Codec,
  lines: [ScanLine],
  budget: Size,
  overhead: Size,
  position: Size,
) {
  require position < lines.size
  claim if codec.pack_scan(lines, budget, overhead, is_even: true) returns _ {
    (ordinary, priority) = (codec.pack_scan(lines, budget, overhead), lines[position].priority)
    level = codec.level_of(lines, budget, overhead, priority)
    codec.settings.tolerances.has(level)
      and ordinary.lines[position].tolerance <= level
      and any other, sent in ordinary.lines {
        lines[other].priority == priority and (sent.is_withheld or sent.tolerance == level)
      }
  }

  if codec.pack_scan(lines, budget, overhead, is_even: true) returns _
      and codec.measure(lines) returns measured
      and planning.plan(measured.ladders, budget, overhead) returns planned {
    planning.level_is_where_a_line_stopped(measured.ladders, planned.depths, position)
  }
}

// ## The terms of these lemmas, and of the claims on `pack_scan`

// The coarsest tolerance that a scan's moves give any line of this priority, or else the finest.
// It means nothing if no line has the priority, or one is bad.
pub spec fn Codec.level_of(
  self,
  lines: [ScanLine],
  budget: Size,
  overhead: Size,
  priority: u8,
) -> Tolerance {
  if @measure(lines) returns measured
      and planning.plan(measured.ladders, budget, overhead) returns planned
      and planning.levels_of(measured.ladders, planned.depths) returns levels {
    return levels[priority]
  }

  0
}

// Whether the tolerance is within a line's limit, and no finer one gives it a smaller packet.
pub spec fn Codec.can_even_to(self, entry: ScanLine, tolerance: Tolerance) -> Bool {
  entry.permits(tolerance, false) and every finer in @settings.tolerances {
    finer >= tolerance
      or @packet_of(entry.line, tolerance).size <= @packet_of(entry.line, finer).size
  }
}

// Whether a line may be sent in this way.
pub spec fn ScanLine.permits(self, tolerance: Tolerance, is_withheld: Bool) -> Bool {
  (@is_optional or not is_withheld) and if @limit is some(limit) { tolerance <= limit }
}

pub spec fn Codec.is_packing_of(self, sent: PackedLine, line: Line) -> Bool {
  @can_pack(line, sent.tolerance)
    and sent.packet == @packet_of(line.as_sent(sent.is_withheld), sent.tolerance)
}

spec fn Line.as_sent(self, is_withheld: Bool) -> Line {
  if is_withheld { Line { ..self, scene: [] } } else { self }
}

// Whether a scan has no bad line.
pub spec fn Settings.allow_scan(self, lines: [ScanLine]) -> Bool {
  every position in 0..lines.size { @is_good(lines, position) }
}

pub spec fn Settings.is_first_fault(
  self,
  lines: [ScanLine],
  position: Size,
  reason: LineError,
) -> Bool {
  entry = lines.get(position) else return false
  (every earlier in 0..position { @is_good(lines, earlier) }) and match reason {
    :cannot_pack(_) => not @allow(entry.line)
    :limit_too_fine => @allow(entry.line) and not @can_meet_limit(entry)
    :repeat => @allow(entry.line) and @can_meet_limit(entry) and is_repeat(lines, position)
  }
}

spec fn Settings.is_good(self, lines: [ScanLine], position: Int) -> Bool {
  entry = lines.get(position) else return false
  @allow(entry.line) and @can_meet_limit(entry) and not is_repeat(lines, position)
}

spec fn Settings.can_meet_limit(self, entry: ScanLine) -> Bool {
  limit = entry.limit else return true
  any tolerance in @tolerances { tolerance <= limit }
}

spec fn is_repeat(lines: [ScanLine], position: Int) -> Bool {
  entry = lines.get(position) else return false
  any earlier in 0..position {
    lines[earlier].line.detector == entry.line.detector
      and lines[earlier].line.number == entry.line.number
  }
}

// ## Old names

// Use `equal_priorities_go_no_coarser`. This is only here for callers whose proofs cite it.
pub proof fn even_scan_goes_no_coarser(
  codec: Codec,
  lines: [ScanLine],
  tolerance: Tolerance,
  budget: Size,
  overhead: Size,
  is_even: Bool,
) {
  require codec.settings.allow_scan(lines), codec.settings.tolerances.has(tolerance)
  require every entry in lines { entry.priority == lines[0].priority and entry.limit is none }
  require lines.sum(entry => codec.packet_of(entry.line, tolerance).size + overhead) <= budget
  claim every sent in codec.pack_scan(lines, budget, overhead, is_even).lines {
    sent.tolerance <= tolerance and not sent.is_withheld
  }

  equal_priorities_go_no_coarser(codec, lines, tolerance, budget, overhead, is_even)
}
