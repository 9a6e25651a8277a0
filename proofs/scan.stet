// How a scan's ladders and plan stand for its packets.
part of noisepack

spec fn Settings.are_finest_first(self, sorted: [Tolerance]) -> Bool {
  sorted.size >= 1
    and (every tolerance in sorted { @tolerances.has(tolerance) })
    and (every tolerance in @tolerances { sorted.has(tolerance) })
    and (every late in 0..sorted.size {
      every early in 0..late { sorted[early] <= sorted[late] }
    })
}

spec fn Codec.is_start_of(self, sent: PackedLine, entry: ScanLine, finest: Tolerance) -> Bool {
  sent.tolerance == finest
    and not sent.is_withheld
    and entry.permits(finest, false)
    and @is_packing_of(sent, entry.line)
}

spec fn Codec.is_rung_for(self, rung: Rung, entry: ScanLine) -> Bool {
  @can_pack(entry.line, rung.tolerance)
    and entry.permits(rung.tolerance, rung.is_withheld)
    and rung.size == @packet_of(entry.line.as_sent(rung.is_withheld), rung.tolerance).size
}

// Whether some rung is as fine and as small as the line's packet at this tolerance.
spec fn Codec.does_as_well(self, ladder: Ladder, line: Line, tolerance: Tolerance) -> Bool {
  size = @packet_of(line, tolerance).size
  size <= 1 << 56 and ladder.reaches(tolerance, size)
}

// Whether the ladder has this tolerance, if an even scan may use it.
spec fn Codec.keeps_if_free(self, ladder: Ladder, entry: ScanLine, tolerance: Tolerance) -> Bool {
  size = @packet_of(entry.line, tolerance).size
  if @can_even_to(entry, tolerance) { size <= 1 << 56 and ladder.has(Rung { tolerance, size }) }
}

spec fn Codec.is_ladder_for(self, ladder: Ladder, entry: ScanLine) -> Bool {
  ladder.priority == entry.priority
    and (every rung in ladder.rungs { @is_rung_for(rung, entry) })
    and (every tie in ladder.ties { @is_rung_for(tie, entry) })
    and (every tolerance in @settings.tolerances { @keeps_if_free(ladder, entry, tolerance) })
    and if entry.limit is none {
      every tolerance in @settings.tolerances { @does_as_well(ladder, entry.line, tolerance) }
    }
}

spec fn PackedLine.is_on(self, rung: Rung) -> Bool {
  @tolerance == rung.tolerance and @is_withheld == rung.is_withheld and @packet.size == rung.size
}

spec fn PackedScan.follows(self, ladders: [Ladder], depths: [Size]) -> Bool {
  @lines.size == ladders.size and depths.size == ladders.size and every i in 0..ladders.size {
    depths[i] < ladders[i].rungs.size and @lines[i].is_on(ladders[i].rungs[depths[i]])
  }
}

spec fn PackedScan.is_even(
  self,
  ladders: [Ladder],
  depths: [Size],
  levels: planning.Levels,
) -> Bool {
  @lines.size == ladders.size and depths.size == ladders.size and every i, sent in @lines {
    rung = Rung { tolerance: sent.tolerance, is_withheld: sent.is_withheld, size: sent.packet.size }
    ladders[i].is_nearest(rung, levels[ladders[i].priority], depths[i])
  }
}

proof fn cost_is_at_least_sum<T: Exact>(
  ladders: [Ladder],
  depths: [Size],
  overhead: Size,
  items: [T],
  cost: fn(T) -> Int,
) {
  require items.size == ladders.size
  require every i, item in items {
    planning.size_at(ladders, depths, i) + overhead >= cost(item)
  }

  claim planning.cost_of(ladders, depths, overhead) >= items.sum(cost)
}

proof fn cost_is_at_most_sum<T: Exact>(
  ladders: [Ladder],
  depths: [Size],
  overhead: Size,
  items: [T],
  cost: fn(T) -> Int,
) {
  require items.size == ladders.size
  require every i, item in items {
    planning.size_at(ladders, depths, i) + overhead <= cost(item)
  }

  claim planning.cost_of(ladders, depths, overhead) <= items.sum(cost)
}

// The depth of a rung that does as well as the tolerance, if there is one.
spec fn Codec.depth_for(
  self,
  lines: [ScanLine],
  ladders: [Ladder],
  tolerance: Tolerance,
  i: Int,
) -> Size {
  entry = lines.get(i) else return 0
  ladder = ladders.get(i) else return 0
  size = @packet_of(entry.line, tolerance).size
  ladder.rungs.find_where(rung => rung.is_within(tolerance) and rung.size <= size) else 0
}

proof fn plan_for_equals_goes_no_coarser(
  codec: Codec,
  lines: [ScanLine],
  ladders: [Ladder],
  tolerance: Tolerance,
  budget: Size,
  overhead: Size,
) {
  require ladders.size == lines.size, planning.are_equals(ladders)
  require every i in 0..lines.size { codec.does_as_well(ladders[i], lines[i].line, tolerance) }
  require lines.sum(entry => codec.packet_of(entry.line, tolerance).size + overhead) <= budget
  require planning.plan(ladders, budget, overhead) returns _

  spec plan = planning.plan(ladders, budget, overhead)
  claim plan.cost <= budget and planning.are_within(ladders, plan.depths, tolerance)

  spec depths = range_list(0, lines.size).map(i => codec.depth_for(lines, ladders, tolerance, i))

  cost_is_at_most_sum(
    ladders,
    depths,
    overhead,
    lines,
    entry => codec.packet_of(entry.line, tolerance).size + overhead,
  )
  planning.equals_share_alike(ladders, depths, tolerance, budget, overhead)
}
