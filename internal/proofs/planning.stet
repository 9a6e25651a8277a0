// Every plan for some ladders makes the first few of the same moves, so plans can be compared.
part of planning

spec fn Move.is_in(self, ladders: [Ladder]) -> Bool {
  @position < ladders.size
    and 1 <= @depth < ladders[@position].rungs.size
    and self == move_to(ladders, @position, @depth)
}

spec fn has_moves_of(moves: [Move], ladders: [Ladder], position: Int) -> Bool {
  0 <= position < ladders.size and every depth in 1..ladders[position].rungs.size {
    moves.has(move_to(ladders, position, depth))
  }
}

spec fn are_moves_in_order(moves: [Move], ladders: [Ladder]) -> Bool {
  (every move in moves { move.is_in(ladders) })
    and (every position in 0..ladders.size { has_moves_of(moves, ladders, position) })
    and (every late in 0..moves.size {
      every early in 0..late { moves[early].rank <= moves[late].rank }
    })
}

spec fn depths_after(ladders: [Ladder], moves: [Move], made: Int) -> [Size] {
  claim result.size == ladders.size

  move = moves.get(made - 1) else return ladders.map(_ => Size(0))
  before = depths_after(ladders, moves, made - 1)
  if move.position < before.size { before.with_item_at(move.position, move.depth) } else { before }
}

spec fn cost_after(ladders: [Ladder], moves: [Move], made: Int, overhead: Size) -> Int {
  cost_of(ladders, depths_after(ladders, moves, made), overhead)
}

spec fn Plan.stops_at_first_fit(
  self,
  ladders: [Ladder],
  moves: [Move],
  budget: Size,
  overhead: Size,
) -> Bool {
  @moves_made <= moves.size
    and @depths == depths_after(ladders, moves, @moves_made)
    and (@cost <= budget or @moves_made == moves.size)
    and every made in 0..@moves_made { cost_after(ladders, moves, made, overhead) > budget }
}

proof fn one_move_changes_cost(
  ladders: [Ladder],
  depths: [Size],
  overhead: Size,
  moved: Size,
  depth: Size,
) {
  require depths.size == ladders.size, moved < ladders.size

  spec after = depths.with_item_at(moved, depth)
  claim cost_of(ladders, after, overhead) - size_at(ladders, after, moved)
    == cost_of(ladders, depths, overhead) - size_at(ladders, depths, moved)

  sum_differs_at(
    range_list(0, ladders.size),
    moved,
    position => size_at(ladders, after, position) + overhead,
    position => size_at(ladders, depths, position) + overhead,
  )
}

// A line is at or below each of its moves that's made, and at or above each that isn't.
proof fn line_is_between_moves(ladders: [Ladder], moves: [Move], made: Int, at: Int) {
  require are_moves_in_order(moves, ladders), 0 <= made <= moves.size, 0 <= at < moves.size

  spec depth = depths_after(ladders, moves, made)[moves[at].position]
  claim if at < made { moves[at].depth <= depth } else { depth <= moves[at].depth }

  if made > 0 { line_is_between_moves(ladders, moves, made - 1, at) }
}

proof fn lines_only_go_down(ladders: [Ladder], moves: [Move], few: Int, many: Int, position: Int) {
  require are_moves_in_order(moves, ladders), 0 <= few <= many <= moves.size
  require 0 <= position < ladders.size
  claim depths_after(ladders, moves, few)[position] <= depths_after(ladders, moves, many)[position]

  if few < many {
    lines_only_go_down(ladders, moves, few, many - 1, position)
    line_is_between_moves(ladders, moves, many - 1, many - 1)
  }
}

pub proof fn larger_budget_moves_less(
  ladders: [Ladder],
  smaller: Size,
  larger: Size,
  overhead: Size,
) {
  require smaller <= larger
  require plan(ladders, smaller, overhead) returns _, plan(ladders, larger, overhead) returns _

  spec (tight, ample) = (plan(ladders, smaller, overhead), plan(ladders, larger, overhead))
  claim every position in 0..ladders.size { ample.depths[position] <= tight.depths[position] }
  claim tight.cost <= ample.cost
  claim ample.cost <= larger or ample.cost == tight.cost

  spec moves = moves_in_order(ladders)

  // Wherever the smaller budget's plan stops, the larger one's would too.
  prove ample.moves_made <= tight.moves_made
  prove every position in 0..ladders.size { ample.depths[position] <= tight.depths[position] } by {
    lines_only_go_down(ladders, moves, ample.moves_made, tight.moves_made, position)
  }

  deeper_costs_less(ladders, ample.depths, tight.depths, overhead)
}

// A plan that's over its budget costs the least budget that would do.
pub proof fn last_cost_is_least(ladders: [Ladder], budget: Size, other: Size, overhead: Size) {
  require plan(ladders, budget, overhead) returns _, plan(ladders, other, overhead) returns _

  spec least = plan(ladders, budget, overhead).cost
  claim if least > budget {
    (plan(ladders, other, overhead).cost <= other) == (least <= other)
  }

  if budget <= other { larger_budget_moves_less(ladders, budget, other, overhead) }
}

pub spec fn are_equals(ladders: [Ladder]) -> Bool {
  every ladder in ladders { ladder.priority == ladders[0].priority }
}

spec fn Move.is_within(self, tolerance: Tolerance) -> Bool {
  not @rank.withholds and @rank.tolerance <= tolerance
}

pub spec fn are_within(ladders: [Ladder], depths: [Size], tolerance: Tolerance) -> Bool {
  depths.size == ladders.size and every position, ladder in ladders {
    depths[position] < ladder.rungs.size and ladder.rungs[depths[position]].is_within(tolerance)
  }
}

proof fn lines_stay_within(ladders: [Ladder], moves: [Move], made: Int, tolerance: Tolerance) {
  require are_moves_in_order(moves, ladders), 0 <= made <= moves.size
  require every ladder in ladders { ladder.rungs[0].is_within(tolerance) }
  require every at in 0..made { moves[at].is_within(tolerance) }
  claim are_within(ladders, depths_after(ladders, moves, made), tolerance)

  if made > 0 { lines_stay_within(ladders, moves, made - 1, tolerance) }
}

// Among equals, if some depths within a tolerance would fit, the plan stays within it too.
pub proof fn equals_share_alike(
  ladders: [Ladder],
  depths: [Size],
  tolerance: Tolerance,
  budget: Size,
  overhead: Size,
) {
  require are_equals(ladders)
  require are_within(ladders, depths, tolerance), cost_of(ladders, depths, overhead) <= budget

  require plan(ladders, budget, overhead) returns _

  spec chosen = plan(ladders, budget, overhead)
  claim chosen.cost <= budget and are_within(ladders, chosen.depths, tolerance)

  spec moves = moves_in_order(ladders)
  spec enough = count_within(moves, tolerance)
  moves_within_are_enough(ladders, moves, depths, tolerance, overhead)
  prove chosen.moves_made <= enough
  lines_stay_within(ladders, moves, chosen.moves_made, tolerance)
}

// How many moves come before the first that isn't within the tolerance.
spec fn count_within(moves: [Move], tolerance: Tolerance) -> Int {
  claim 0 <= result <= moves.size
  claim every at in 0..result { moves[at].is_within(tolerance) }
  claim result == moves.size or not moves[result].is_within(tolerance)

  moves.find_where(move => not move.is_within(tolerance)) else moves.size
}

proof fn moves_within_are_enough(
  ladders: [Ladder],
  moves: [Move],
  depths: [Size],
  tolerance: Tolerance,
  overhead: Size,
) {
  require are_moves_in_order(moves, ladders),
    are_equals(ladders),
    are_within(ladders, depths, tolerance)

  spec enough = count_within(moves, tolerance)
  claim cost_after(ladders, moves, enough, overhead) <= cost_of(ladders, depths, overhead)

  spec deepest = depths_after(ladders, moves, enough)
  lines_stay_within(ladders, moves, enough, tolerance)
  prove every position in 0..ladders.size { depths[position] <= deepest[position] } by {
    if depths[position] > 0 {
      rung_within_is_reached(ladders, moves, tolerance, position, depths[position])
    }
  }

  deeper_costs_less(ladders, depths, deepest, overhead)
}

proof fn rung_within_is_reached(
  ladders: [Ladder],
  moves: [Move],
  tolerance: Tolerance,
  position: Size,
  depth: Size,
) {
  require are_moves_in_order(moves, ladders), are_equals(ladders)
  require position < ladders.size, 1 <= depth < ladders[position].rungs.size
  require ladders[position].rungs[depth].is_within(tolerance)

  spec enough = count_within(moves, tolerance)
  claim depth <= depths_after(ladders, moves, enough)[position]

  if moves.find(move_to(ladders, position, depth)) is some(at) {
    // With equal priorities, the moves within a tolerance come before all the others.
    prove at < enough
    line_is_between_moves(ladders, moves, enough, at)
  }
}

proof fn deeper_costs_less(ladders: [Ladder], shallow: [Size], deep: [Size], overhead: Size) {
  require shallow.size == ladders.size, deep.size == ladders.size
  require every position, ladder in ladders {
    shallow[position] <= deep[position] < ladder.rungs.size
  }

  claim cost_of(ladders, deep, overhead) <= cost_of(ladders, shallow, overhead)
}
