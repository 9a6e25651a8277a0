// Decides what gives way when a scan is over its budget. It sees only the sizes of the packets.
//
// A line's moves don't depend on the other lines, so they're listed beforehand, as a ladder. Each
// comes later in the order of moves than the one above it. So one sort of all the ladders' moves
// gives the order that choosing the best next move, again and again, would.
part proofs/levels, proofs/planning

import ./noise { Tolerance }

// One way to send a line, and the size of its packet.
pub data Rung { tolerance: Tolerance, is_withheld: Bool = false, size: Size }

// Whether it's smaller than the other, and gives up more.
pub spec fn Rung.is_below(self, other: Rung) -> Bool {
  @size < other.size and not other.is_withheld and (@is_withheld or @tolerance > other.tolerance)
}

pub spec fn Rung.is_within(self, tolerance: Tolerance) -> Bool {
  not @is_withheld and @tolerance <= tolerance
}

// A line starts on the first rung, and each of its moves takes it down one.
pub type Ladder {
  pub readonly priority: u8,
  pub readonly rungs: List<Rung>,
  pub readonly ties: List<Rung> = [],  // These save nothing, so only an even scan uses them.
}
  claim @rungs.size >= 1
  claim every low in 0..@rungs.size {
    every high in 0..low { @rungs[low].is_below(@rungs[high]) }
  }
  claim every tie in @ties {
    every rung in @rungs {
      rung.is_withheld or tie.tolerance <= rung.tolerance or tie.size <= rung.size
    }
  }

pub spec fn Ladder.has(self, rung: Rung) -> Bool { @rungs.has(rung) or @ties.has(rung) }

// Whether the line can be made this small without passing the tolerance or losing its scene.
pub spec fn Ladder.reaches(self, tolerance: Tolerance, size: Int) -> Bool {
  any rung in @rungs { rung.is_within(tolerance) and rung.size <= size }
}

pub fn Ladder.new(priority: u8, finest: Rung) -> Ladder { Ladder { priority, rungs: [finest] } }

// Adds a rung if it saves something, or a tie if it sends the scene in just as many bytes. Offer
// the tolerances from fine to coarse, and withholding last.
pub fn Ladder.offer(edit self, rung: Rung) {
  proved require every above in @rungs { rung.size >= above.size or rung.is_below(above) }
  proved require rung.is_withheld or every tie in @ties { tie.tolerance <= rung.tolerance }
  claim @priority == old @priority and @rungs[0] == old @rungs[0]
  claim every kept in @rungs { kept == rung or (old @rungs).has(kept) }
  claim every kept in @ties { kept == rung or (old @ties).has(kept) }
  claim every kept: Rung {
    if (old self).has(kept) { @has(kept) }
  }

  claim if not rung.is_withheld and every above in old @rungs { rung.size <= above.size } {
    @has(rung)
  }

  claim every tolerance: Tolerance {
    every size: Size {
      if (old self).reaches(tolerance, size) { @reaches(tolerance, size) }
    }
  }

  claim if not rung.is_withheld and every above in old @rungs { above.is_within(rung.tolerance) } {
    @reaches(rung.tolerance, rung.size)
  }

  smallest = @rungs[@rungs.size - 1].size
  if rung.size < smallest { @rungs.push(rung) }
  if rung.size == smallest and not rung.is_withheld { @ties.push(rung) }
}

// How far down its ladder each line is, and what the scan then costs. The overheads can add up to
// more than an Int holds.
pub data Plan { depths: List<Size>, cost: i128, moves_made: Size }

pub spec fn cost_of(ladders: [Ladder], depths: [Size], overhead: Size) -> Int {
  range_list(0, ladders.size).sum(position => size_at(ladders, depths, position) + overhead)
}

pub spec fn size_at(ladders: [Ladder], depths: [Size], position: Int) -> Int {
  ladder = ladders.get(position) else return 0
  depth = depths.get(position) else return 0
  ladder.rungs.get(depth)?.size else 0
}

// Makes moves until the cost is within the budget. If they run out, its cost is the least there is.
pub fn plan(ladders: [Ladder], budget: Size, overhead: Size) -> Plan {
  claim result.depths.size == ladders.size
  claim every position, ladder in ladders { result.depths[position] < ladder.rungs.size }
  claim result.cost == cost_of(ladders, result.depths, overhead)
  claim result.cost >= 0
  claim moves_in_order(ladders) returns _
  claim result.stops_at_first_fit(ladders, moves_in_order(ladders), budget, overhead)
  claim never panics

  var depths = List.filled(ladders.size, Size(0)), cost = i128(0), moves_made = Size(0)
  for done, ladder in ladders {
    invariant cost
      == range_list(0, done).sum(position => size_at(ladders, depths, position) + overhead)
    invariant 0 <= cost <= done * (1 << 57)

    cost += ladder.rungs[0].size + overhead
  }

  moves = moves_in_order(ladders)
  prove depths == depths_after(ladders, moves, 0)
  while cost > budget and moves_made < moves.size {
    invariant moves_made <= moves.size and depths == depths_after(ladders, moves, moves_made)
    invariant every position, ladder in ladders { depths[position] < ladder.rungs.size }
    invariant cost == cost_of(ladders, depths, overhead)
    invariant cost <= (ladders.size + moves_made) * (1 << 57)
    invariant every made in 0..moves_made { cost_after(ladders, moves, made, overhead) > budget }

    move = moves[moves_made]
    rungs = ladders[move.position].rungs
    cost -= rungs[depths[move.position]].size - rungs[move.depth].size
    proof one_move_changes_cost(ladders, depths, overhead, move.position, move.depth)
    depths[move.position] = move.depth
    moves_made += 1
  }

  Plan { depths, cost, moves_made }
}

// It takes the line at `position` down to `depth`.
data Move { position: Size, depth: Size, rank: Rank }

// Moves are made from the lowest rank up, comparing these fields in turn.
data Rank {
  withholds: Bool,
  priority: u8,
  tolerance: Tolerance,  // Every withheld scene has the same one.
  change_in_size: Int,   // It's 0 for withholding, whose order doesn't depend on what it saves.
  from_end: Size,
}

Rank is Ordered

fn moves_in_order(ladders: [Ladder]) -> List<Move> {
  claim are_moves_in_order(result, ladders)
  claim never panics

  var moves = List<Move>()
  for position, ladder in ladders {
    invariant every done in 0..position { has_moves_of(moves, ladders, done) }

    for depth in 1..ladder.rungs.size {
      invariant every move in moves { move.is_in(ladders) }
      invariant every above in 1..depth { moves.has(move_to(ladders, position, above)) }

      moves.push(move_to(ladders, position, depth))
    }
  }

  moves.sort_by(move => move.rank)
  moves
}

fn move_to(ladders: [Ladder], position: Size, depth: Size) -> Move {
  require position < ladders.size, 1 <= depth < ladders[position].rungs.size

  ladder = ladders[position]
  rung = ladder.rungs[depth]
  rank = Rank {
    withholds: rung.is_withheld,
    priority: ladder.priority,
    tolerance: rung.tolerance,
    change_in_size: if rung.is_withheld { 0 } else { rung.size - ladder.rungs[depth - 1].size },
    from_end: ladders.size - position,
  }

  Move { position, depth, rank }
}

// How an even scan sends each line, once the moves have taken the lines to these depths.
pub fn even_rungs(ladders: [Ladder], depths: [Size]) -> List<Rung> {
  proved require are_depths_in(depths, ladders)
  claim levels_of(ladders, depths) returns _
  claim are_even(result, ladders, depths, levels_of(ladders, depths))
  claim never panics

  levels = levels_of(ladders, depths)
  List.filled_by(ladders.size, position => {
    ladder = ladders[position]
    ladder.nearest_to(levels[ladder.priority], depths[position])
  })
}

// A tolerance for each priority.
pub type Levels = [Tolerance; 256]

// For each priority, the coarsest tolerance that any of its lines has been at.
pub fn levels_of(ladders: [Ladder], depths: [Size]) -> Levels {
  proved require are_depths_in(depths, ladders)
  claim are_levels(result, ladders, depths)
  claim never panics

  var levels = [Tolerance(0); 256]
  for position, ladder in ladders {
    invariant every priority: u8 {
      levels[priority] == 0 or was_given(ladders, depths, priority, levels[priority])
    }

    for depth in 0..depths[position] + 1 {
      invariant every done in 0..position {
        ladders[done].stays_within(depths[done], levels[ladders[done].priority])
      }

      levels[ladder.priority] = max(levels[ladder.priority], ladder.rungs[depth].tolerance)
    }
  }

  levels
}

// The coarsest rung or tie that's within the level, unless the line is withheld at this depth.
//
// Any other tolerance would make the packet grow. Spare bytes can't pay for that, since the
// tightest budget with this level has none, and a larger one mustn't send the scene coarser.
fn Ladder.nearest_to(self, level: Tolerance, depth: Size) -> Rung {
  proved require depth < @rungs.size and @rungs[depth].tolerance <= level
  claim @is_nearest(result, level, depth)
  claim never panics

  var nearest = @rungs[depth]
  if nearest.is_withheld { return nearest }
  choices = @rungs + @ties
  for done, rung in choices {
    invariant nearest.size <= @rungs[depth].size and @rungs[depth].tolerance <= nearest.tolerance
    invariant every i in 0..done {
      if choices[i].is_within(level) { choices[i].tolerance <= nearest.tolerance }
    }

    if not rung.is_withheld and nearest.tolerance < rung.tolerance <= level { nearest = rung }
  }

  nearest
}
