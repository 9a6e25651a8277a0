// Decides what gives way when a scan is over its budget. It sees only the sizes of the packets.
//
// A line's moves don't depend on the other lines, so they're listed beforehand, as a ladder. Each
// comes later in the order of moves than the one above it. So one sort of all the ladders' moves
// gives the order that choosing the best next move, again and again, would.
import ./noise { Tolerance }

// One way to send a line, and the size of its packet.
pub data Rung { tolerance: Tolerance, is_withheld: Bool = false, size: Size }

// A line starts on the first rung, and each of its moves takes it down one.
pub type Ladder { pub readonly priority: u8, pub readonly rungs: List<Rung> }

pub fn Ladder.new(priority: u8, finest: Rung) -> Ladder { Ladder { priority, rungs: [finest] } }

// Adds a rung if it saves something. Offer the tolerances from fine to coarse, and withholding
// last.
pub fn Ladder.offer(edit self, rung: Rung) {
  if rung.size < @rungs[@rungs.size - 1].size { @rungs.push(rung) }
}

// How far down its ladder each line is, and what the scan then costs. The overheads can add up to
// more than an Int holds.
pub data Plan { depths: List<Size>, cost: i128 }

// Makes moves until the cost is within the budget. If they run out, its cost is the least there is.
pub fn plan(ladders: [Ladder], budget: Size, overhead: Size) -> Plan {
  var depths = List.filled(ladders.size, Size(0)), cost = i128(0)
  for ladder in ladders { cost += ladder.rungs[0].size + overhead }

  for move in moves_in_order(ladders) {
    if cost <= budget { break }
    rungs = ladders[move.position].rungs
    depth = depths[move.position]
    cost -= rungs[depth].size - rungs[depth + 1].size
    depths[move.position] = depth + 1
  }

  Plan { depths, cost }
}

data Move { position: Size, priority: u8, tolerance: Tolerance, withholds: Bool, saved: Size }

fn moves_in_order(ladders: [Ladder]) -> List<Move> {
  var moves = List<Move>()
  for position, ladder in ladders {
    for depth in 1..ladder.rungs.size {
      rung = ladder.rungs[depth]
      moves.push(Move {
        position,
        priority: ladder.priority,
        tolerance: rung.tolerance,
        withholds: rung.is_withheld,
        saved: ladder.rungs[depth - 1].size - rung.size,
      })
    }
  }

  moves.sort_by(move => move.rank())
  moves
}

// The lowest goes first. What withholding saves has no say in its order.
fn Move.rank(self) -> (Bool, u8, Int, Int, Int) {
  if @withholds { return (true, @priority, 0, 0, -@position) }
  (false, @priority, @tolerance.units, -@saved, -@position)
}
