// What a level is, and which rungs an even scan takes.
part of planning

pub spec fn are_depths_in(depths: [Size], ladders: [Ladder]) -> Bool {
  depths.size == ladders.size
    and every position, ladder in ladders { depths[position] < ladder.rungs.size }
}

// Whether the line is never coarser than the level, on its way down to this depth.
spec fn Ladder.stays_within(self, depth: Int, level: Tolerance) -> Bool {
  every passed, rung in @rungs { passed > depth or rung.tolerance <= level }
}

// Whether a line of this priority is at the tolerance, somewhere on its way down to its depth.
spec fn was_given(ladders: [Ladder], depths: [Size], priority: u8, tolerance: Tolerance) -> Bool {
  depths.size == ladders.size and any position, ladder in ladders {
    ladder.priority == priority and any passed, rung in ladder.rungs {
      passed <= depths[position] and rung.tolerance == tolerance
    }
  }
}

pub spec fn are_levels(levels: Levels, ladders: [Ladder], depths: [Size]) -> Bool {
  depths.size == ladders.size and every position, ladder in ladders {
    ladder.stays_within(depths[position], levels[ladder.priority])
      and was_given(ladders, depths, ladder.priority, levels[ladder.priority])
  }
}

pub spec fn Ladder.is_nearest(self, chosen: Rung, level: Tolerance, depth: Size) -> Bool {
  planned = @rungs.get(depth) else return false
  if planned.is_withheld { return chosen == planned }
  @has(chosen)
    and chosen.is_within(level)
    and chosen.size <= planned.size
    and planned.tolerance <= chosen.tolerance
    and every other: Rung {
      if @has(other) and other.is_within(level) { other.tolerance <= chosen.tolerance }
    }
}

pub spec fn are_even(rungs: [Rung], ladders: [Ladder], depths: [Size], levels: Levels) -> Bool {
  rungs.size == ladders.size and depths.size == ladders.size and every position, ladder in ladders {
    ladder.is_nearest(rungs[position], levels[ladder.priority], depths[position])
  }
}

pub proof fn deeper_levels_are_coarser(ladders: [Ladder], shallow: [Size], deep: [Size]) {
  require are_depths_in(shallow, ladders), are_depths_in(deep, ladders)
  require every position in 0..ladders.size { shallow[position] <= deep[position] }
  require levels_of(ladders, shallow) returns _, levels_of(ladders, deep) returns _
  claim every ladder in ladders {
    levels_of(ladders, shallow)[ladder.priority] <= levels_of(ladders, deep)[ladder.priority]
  }
}

pub proof fn level_is_where_a_line_stopped(ladders: [Ladder], depths: [Size], position: Size) {
  require are_depths_in(depths, ladders), position < ladders.size
  require levels_of(ladders, depths) returns _

  spec priority = ladders[position].priority
  spec level = levels_of(ladders, depths)[priority]
  claim any other, ladder in ladders {
    last = ladder.rungs[depths[other]]
    ladder.priority == priority
      and (any rung in ladder.rungs { rung.tolerance == level })
      and (last.is_withheld or last.tolerance == level)
  }
}
