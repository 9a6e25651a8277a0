// Packs a whole scan into one budget. internal/planning.stet decides what gives way.
part of noisepack

// A line of a scan, and how it may give way.
pub data ScanLine {
  line: Line,
  priority: u8 = 0,           // Higher matters more.
  limit: Tolerance? = none,   // The coarsest tolerance allowed. It needn't be one of the settings'.
  is_optional: Bool = false,  // Whether its scene may be withheld.
}

// A line whose scene is withheld still has a packet, with its number and calibration views.
pub data PackedLine { packet: List<u8>, tolerance: Tolerance, is_withheld: Bool }

// The lines are in the order given. The cost is their packets' bytes, plus the overhead for each.
pub data PackedScan { lines: List<PackedLine>, cost: Size }

pub type LineError = cannot_pack(PackError) | limit_too_fine | repeat

pub LineError is Shown {
  fn text(self) -> Text {
    match self {
      :cannot_pack(reason) => "{reason}"
      :limit_too_fine => "its limit is finer than all the settings' tolerances"
      :repeat => "an earlier line has the same detector and number"
    }
  }
}

// The budget that's needed is an i128, since the overheads can add up to more than an Int holds.
pub type ScanError = bad_line(position: Size, reason: LineError) | no_room(budget_needed: i128)

pub ScanError is Shown {
  fn text(self) -> Text {
    match self {
      :bad_line(position, reason) => "the line at position {position} is refused, since {reason}"
      :no_room(budget_needed) => "the scan needs a budget of at least {budget_needed} bytes"
    }
  }
}

// Packs every line, within a budget in bytes, of which each packet also uses up `overhead`. Lines
// start at the finest tolerance. They're coarsened, and then optional scenes are withheld, lowest
// priority first, until the scan fits. README.md gives the exact order.
pub fn Codec.pack_scan(self, lines: [ScanLine], budget: Size, overhead: Size = 0) -> PackedScan
    fails ScanError {
  finest_first = @settings.tolerances.sorted()
  var packed = @check_and_pack(lines, finest_first[0])
  ladders = List.filled_by(lines.size, position => {
    @ladder_for(lines[position], finest_first, packed[position].packet.size)
  })

  plan = planning.plan(ladders, budget, overhead)
  if plan.cost > budget { fail :no_room(plan.cost) }

  // Packing a line again costs little, and keeping all its packets would take far more memory.
  for position, depth in plan.depths {
    if depth == 0 { continue }
    rung = ladders[position].rungs[depth]
    packed[position] = @pack_checked(lines[position].line, rung.tolerance, rung.is_withheld)
  }

  PackedScan { lines: packed, cost: Size(plan.cost) }
}

// Packs every line at the finest tolerance, or refuses the first bad one.
fn Codec.check_and_pack(self, lines: [ScanLine], finest: Tolerance) -> List<PackedLine>
    fails ScanError {
  var packed = List<PackedLine>(), seen = Set<(Size, u64)>()
  for position, entry in lines {
    packet = @pack(entry.line, finest) catch reason {
      fail :bad_line(position, :cannot_pack(reason))
    }

    if not entry.allows(finest) { fail :bad_line(position, :limit_too_fine) }
    is_new = seen.add((entry.line.detector, entry.line.number))
    if not is_new { fail :bad_line(position, :repeat) }
    packed.push(PackedLine { packet, tolerance: finest, is_withheld: false })
  }

  packed
}

fn ScanLine.allows(self, tolerance: Tolerance) -> Bool {
  limit = @limit else return true
  tolerance <= limit
}

// Measures each way that a good line may be sent.
fn Codec.ladder_for(self, entry: ScanLine, finest_first: [Tolerance], finest_size: Size) -> Ladder {
  finest = finest_first[0]
  var ladder = Ladder(entry.priority, Rung { tolerance: finest, size: finest_size })
  for tolerance in finest_first[1..] {
    if not entry.allows(tolerance) { break }
    size = @pack_checked(entry.line, tolerance, is_withheld: false).packet.size
    ladder.offer(Rung { tolerance, size })
  }

  if entry.is_optional {
    size = @pack_checked(entry.line, finest, is_withheld: true).packet.size
    ladder.offer(Rung { tolerance: finest, is_withheld: true, size })
  }

  ladder
}

fn Codec.pack_checked(self, line: Line, tolerance: Tolerance, is_withheld: Bool) -> PackedLine {
  packet = (if is_withheld {
    @pack(line.without_scene(), tolerance)
  } else {
    @pack(line, tolerance)
  }) catch _ {
    panic("a line that packs at one of the settings' tolerances packs at all of them")
  }

  PackedLine { packet, tolerance, is_withheld }
}

// The fields are named so that the scene isn't copied.
fn Line.without_scene(self) -> Line {
  Line { detector: @detector, number: @number, calibration: @calibration, scene: [] }
}
