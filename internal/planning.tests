// A line with these sizes at tolerances of 0, 1, 2 and so on.
fn ladder_of(sizes: [Size], priority: u8 = 0, withheld: Size? = none) -> Ladder {
  var ladder = Ladder(priority, Rung { tolerance: 0, size: sizes[0] })
  for i in 1..sizes.size {
    ladder.offer(Rung { tolerance: Tolerance(i), size: sizes[i] })
  }

  if withheld is some(size) { ladder.offer(Rung { tolerance: 0, is_withheld: true, size }) }
  ladder
}

fn order_of(ladders: [Ladder]) -> List<Size> { moves_in_order(ladders).map(move => move.position) }

test "a ladder skips whatever is no smaller than its last rung" {
  ladder = ladder_of([50, 50, 60, 55, 40, 45], withheld: 40)
  expect ladder.rungs == [Rung { tolerance: 0, size: 50 }, Rung { tolerance: 4, size: 40 }]
}

test "a ladder keeps a tie with its last rung, unless that withholds the scene" {
  ladder = ladder_of([50, 50, 40, 50, 40], withheld: 40)
  expect ladder.ties == [Rung { tolerance: 1, size: 50 }, Rung { tolerance: 4, size: 40 }]
}

test "coarsening goes by priority, then tolerance, then bytes saved, then position" {
  expect order_of([ladder_of([50, 50, 49]), ladder_of([50, 10], priority: 1)]) == [0, 1]
  expect order_of([ladder_of([50, 49]), ladder_of([50, 50, 10])]) == [0, 1]
  expect order_of([ladder_of([50, 48]), ladder_of([50, 49])]) == [0, 1]
  expect order_of([ladder_of([50, 49]), ladder_of([20, 19])]) == [1, 0]
}

test "withholding comes last, and goes by priority and then position, whatever it saves" {
  ladders = [
    ladder_of([90], withheld: 10),
    ladder_of([11], withheld: 10),
    ladder_of([99], priority: 1, withheld: 10),
    ladder_of([50, 49], priority: 255),
  ]
  expect order_of(ladders) == [3, 1, 0, 2]
}

test "a plan stops as soon as it fits, or else when the moves run out" {
  ladders = [ladder_of([50, 40, 30]), ladder_of([50, 45], withheld: 10)]
  expect plan(ladders, 106, 3) == Plan { depths: [0, 0], cost: 106, moves_made: 0 }
  expect plan(ladders, 105, 3) == Plan { depths: [1, 0], cost: 96, moves_made: 1 }
  expect plan(ladders, 81, 3) == Plan { depths: [2, 1], cost: 81, moves_made: 3 }
  expect plan(ladders, each(80, 0), 3) == Plan { depths: [2, 2], cost: 46, moves_made: 4 }
}

fn even_tolerances(ladders: [Ladder], depths: [Size]) -> List<Tolerance> {
  even_rungs(ladders, depths).map(rung => rung.tolerance)
}

test "each priority has its own level" {
  ladders = [u8(0), 255, 0, 255, 7].map(priority => ladder_of([50, 40, 30], priority))
  expect even_tolerances(ladders, [0, 1, 2, 0, 0]) == [2, 1, 2, 1, 0]
}

test "a withheld line stays withheld, but its earlier moves count toward the level" {
  ladders = [ladder_of([50, 40, 30], withheld: 10), ladder_of([50, 50, 50, 50])]
  expect even_rungs(ladders, [3, 0])
    == [Rung { tolerance: 0, is_withheld: true, size: 10 }, Rung { tolerance: 2, size: 50 }]
}

test "a line goes as near its level as it can without being larger than at a finer tolerance" {
  ladders = [
    ladder_of([50, 50, 50, 40]),
    ladder_of([50, 50, 51, 51, 50]),
    ladder_of([50, 51, 51, 50, 50]),
    ladder_of([50, 40, 40, 41, 30]),
  ]
  expect even_tolerances(ladders, [1, 0, 0, 1]) == [3, 1, 3, 2]
}
