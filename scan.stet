// Packs a whole scan into one budget. internal/planning.stet decides what gives way, and
// promises/scans.stet states what callers can rely on.
part of noisepack

// A line of a scan, and how it may give way.
pub data ScanLine {
  line: Line,
  priority: u8 = 0,           // Higher matters more.
  limit: Tolerance? = none,   // The coarsest tolerance allowed. It needn't be one of the settings'.
  is_optional: Bool = false,  // Whether its scene may be withheld.
}

// A line whose scene is withheld still has a packet, with its number and calibration views.
pub data PackedLine { packet: List<u8>, tolerance: Tolerance, is_withheld: Bool }

// The lines are in the order given. The cost is their packets' bytes, plus the overhead for each.
pub data PackedScan { lines: List<PackedLine>, cost: Size }

pub type LineError = cannot_pack(PackError) | limit_too_fine | repeat

pub LineError is Shown {
  fn text(self) -> Text {
    match self {
      :cannot_pack(reason) => "{reason}"
      :limit_too_fine => "its limit is finer than all the settings' tolerances"
      :repeat => "an earlier line has the same detector and number"
    }
  }
}

// The budget that's needed is an i128, since the overheads can add up to more than an Int holds.
pub type ScanError = bad_line(position: Size, reason: LineError) | no_room(budget_needed: i128)

pub ScanError is Shown {
  fn text(self) -> Text {
    match self {
      :bad_line(position, reason) => "the line at position {position} is refused, since {reason}"
      :no_room(budget_needed) => "the scan needs a budget of at least {budget_needed} bytes"
    }
  }
}

// Packs every line, within a budget in bytes, of which each packet also uses up `overhead`. Lines
// start at the finest tolerance. They're coarsened, and then optional scenes are withheld, lowest
// priority first, until the scan fits. README.md gives the exact order.
//
// An even scan then sends each scene at the coarsest tolerance that any line of its priority was
// given, or as near to that as it can go without passing its limit or making its packet grow.
pub fn Codec.pack_scan(
  self,
  lines: [ScanLine],
  budget: Size,
  overhead: Size = 0,
  is_even: Bool = false,
) -> PackedScan fails ScanError {
  claim if succeeds { result.cost <= budget }
  claim if succeeds {
    result.cost == result.lines.sum(sent => sent.packet.size + overhead)
  }

  claim if succeeds {
    result.lines.size == lines.size and every position, entry in lines {
      entry.permits(result.lines[position].tolerance, result.lines[position].is_withheld)
        and @is_packing_of(result.lines[position], entry.line)
    }
  }

  claim (fails :bad_line(_, _)) == not @settings.allow_scan(lines)
  claim if fails :bad_line(position, reason) { @settings.is_first_fault(lines, position, reason) }

  // The lemmas in promises/scans.stet compare calls by way of their plans.
  claim if @settings.allow_scan(lines) { @measure(lines) returns _ }
  claim if fails :bad_line(position, reason) {
    @measure(lines) fails :bad_line(first, why) and first == position and why == reason
  }

  claim if @measure(lines) returns measured {
    planning.plan(measured.ladders, budget, overhead) returns _
  }

  claim if @measure(lines) returns measured {
    planned = planning.plan(measured.ladders, budget, overhead)
    if planned.cost <= budget {
      succeeds
        and if is_even {
          planning.levels_of(measured.ladders, planned.depths) returns _
            and result.is_even(
              measured.ladders,
              planned.depths,
              planning.levels_of(measured.ladders, planned.depths),
            )
        } else {
          result.follows(measured.ladders, planned.depths)
        }
    } else {
      fails :no_room(needed) and needed == planned.cost
    }
  }

  claim never panics
  claim terminates

  Measured { at_finest, ladders } = @measure(lines)
  plan = planning.plan(ladders, budget, overhead)
  if plan.cost > budget { fail :no_room(plan.cost) }

  rungs = if is_even {
    planning.even_rungs(ladders, plan.depths)
  } else {
    List.filled_by(lines.size, position => ladders[position].rungs[plan.depths[position]])
  }

  prove every i in 0..lines.size { @is_rung_for(rungs[i], lines[i]) }
  prove every i in 0..lines.size { rungs[i].size <= planning.size_at(ladders, plan.depths, i) }

  // Packing a line again costs little, and keeping all its packets would take far more memory.
  var packed = at_finest
  for position, rung in rungs {
    invariant every i in 0..lines.size {
      @is_packing_of(packed[i], lines[i].line)
        and packed[i].is_on(if i < position { rungs[i] } else { ladders[i].rungs[0] })
    }

    if rung == ladders[position].rungs[0] { continue }
    prove @is_rung_for(rung, lines[position])
    packed[position] = @pack_checked(lines[position].line, rung.tolerance, rung.is_withheld)
  }

  proof cost_is_at_least_sum(
    ladders,
    plan.depths,
    overhead,
    packed,
    sent => sent.packet.size + overhead,
  )
  cost = packed.sum(sent => sent.packet.size + overhead)
  PackedScan { lines: packed, cost }
}

data Measured { at_finest: List<PackedLine>, ladders: List<Ladder> }

// The part of packing a scan that doesn't depend on the budget.
fn Codec.measure(self, lines: [ScanLine]) -> Measured fails ScanError {
  claim succeeds == @settings.allow_scan(lines)
  claim if fails {
    fails :bad_line(position, reason) and @settings.is_first_fault(lines, position, reason)
  }

  claim if succeeds {
    result.at_finest.size == lines.size
      and result.ladders.size == lines.size
      and every i in 0..lines.size {
        @is_ladder_for(result.ladders[i], lines[i])
          and @is_packing_of(result.at_finest[i], lines[i].line)
          and result.at_finest[i].is_on(result.ladders[i].rungs[0])
      }
  }

  claim never panics

  finest_first = @settings.tolerances.sorted()
  at_finest = @check_and_pack(lines, finest_first[0])
  ladders = List.filled_by(lines.size, position => {
    @ladder_for(lines[position], finest_first, at_finest[position].packet.size)
  })

  Measured { at_finest, ladders }
}

// Packs every line at the finest tolerance, or refuses the first bad one.
fn Codec.check_and_pack(self, lines: [ScanLine], finest: Tolerance) -> List<PackedLine>
    fails ScanError {
  proved require @settings.tolerances.has(finest)
    and every other in @settings.tolerances { finest <= other }
  claim succeeds == @settings.allow_scan(lines)
  claim if fails {
    fails :bad_line(position, reason) and @settings.is_first_fault(lines, position, reason)
  }

  claim if succeeds {
    result.size == lines.size
      and every i in 0..lines.size { @is_start_of(result[i], lines[i], finest) }
  }

  claim never panics

  var packed = List<PackedLine>(), seen = Set<(Size, u64)>()
  for position, entry in lines {
    // No earlier line was bad, which is why a refusal names the first.
    invariant every i in 0..position { @settings.is_good(lines, i) }
    invariant packed.size == position
    invariant every i in 0..position { @is_start_of(packed[i], lines[i], finest) }
    invariant every i in 0..position { seen.has(lines[i].line.id()) }
    invariant every id: (Size, u64) {
      if seen.has(id) {
        any i in 0..position { lines[i].line.id() == id }
      }
    }

    packet = @pack(entry.line, finest) catch reason {
      fail :bad_line(position, :cannot_pack(reason))
    }

    prove entry.allows(finest) == @settings.can_meet_limit(entry)
    prove seen.has(entry.line.id()) == is_repeat(lines, position)
    if not entry.allows(finest) { fail :bad_line(position, :limit_too_fine) }
    is_new = seen.add(entry.line.id())
    if not is_new { fail :bad_line(position, :repeat) }
    packed.push(PackedLine { packet, tolerance: finest, is_withheld: false })
  }

  packed
}

// What the ground tells lines apart by.
fn Line.id(self) -> (Size, u64) { (@detector, @number) }

fn ScanLine.allows(self, tolerance: Tolerance) -> Bool {
  limit = @limit else return true
  tolerance <= limit
}

// Measures each way that a good line may be sent.
fn Codec.ladder_for(self, entry: ScanLine, finest_first: [Tolerance], finest_size: Size) -> Ladder {
  proved require @settings.are_finest_first(finest_first)
  proved require @is_rung_for(Rung { tolerance: finest_first[0], size: finest_size }, entry)
  claim @is_ladder_for(result, entry)
  claim result.rungs[0] == Rung { tolerance: finest_first[0], size: finest_size }
  claim never panics

  finest = finest_first[0]
  var ladder = Ladder(entry.priority, Rung { tolerance: finest, size: finest_size })
  for i in 1..finest_first.size {
    invariant every rung in ladder.rungs {
      @is_rung_for(rung, entry) and rung.is_within(finest_first[i - 1])
    }

    invariant every tie in ladder.ties {
      @is_rung_for(tie, entry) and tie.is_within(finest_first[i - 1])
    }

    invariant every tried in 0..i { @keeps_if_free(ladder, entry, finest_first[tried]) }
    invariant if entry.limit is none {
      every tried in 0..i { @does_as_well(ladder, entry.line, finest_first[tried]) }
    }

    tolerance = finest_first[i]
    if not entry.allows(tolerance) { break }
    size = @pack_checked(entry.line, tolerance, is_withheld: false).packet.size
    ladder.offer(Rung { tolerance, size })
  }

  if entry.is_optional {
    size = @pack_checked(entry.line, finest, is_withheld: true).packet.size
    ladder.offer(Rung { tolerance: finest, is_withheld: true, size })
  }

  ladder
}

// Packs a line that's known to be good.
fn Codec.pack_checked(self, line: Line, tolerance: Tolerance, is_withheld: Bool) -> PackedLine {
  proved require @can_pack(line, tolerance)
  claim @is_packing_of(result, line)
  claim result.tolerance == tolerance and result.is_withheld == is_withheld
  claim never panics

  packet = {
    if is_withheld { @pack(line.without_scene(), tolerance) } else { @pack(line, tolerance) }
  } catch _ {
    panic("a line that packs at one of the settings' tolerances packs at all of them")
  }

  PackedLine { packet, tolerance, is_withheld }
}

// The fields are named so that the scene isn't copied.
fn Line.without_scene(self) -> Line {
  Line { detector: @detector, number: @number, calibration: @calibration, scene: [] }
}
