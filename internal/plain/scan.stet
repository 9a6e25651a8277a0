// Packs a scan by making one move at a time, and looking at every line to choose it. It's a model
// for tests, so don't share code with the real one.
import ../../noisepack { Codec, Line, PackedLine, PackedScan, ScanError, ScanLine, Tolerance }

pub fn pack_scan(
  codec: Codec,
  lines: [ScanLine],
  budget: Size,
  overhead: Size,
  is_even: Bool,
) -> PackedScan fails ScanError {
  finest = codec.settings.tolerances.min() else panic("the settings have a tolerance")
  refuse_bad_line(codec, lines, finest)

  var sent = lines.map(entry => send(codec, entry.line, finest))
  var levels = List.filled(256, finest)
  while cost_of(sent, overhead) > budget {
    next = best_coarsening(codec, lines, sent) else best_withholding(codec, lines, sent, finest)
    move = next else fail :no_room(cost_of(sent, overhead))
    priority = lines[move.position].priority
    levels[priority] = max(levels[priority], move.to.tolerance)
    sent[move.position] = move.to
  }

  for position, entry in lines {
    if is_even and not sent[position].is_withheld {
      sent[position] = send_near(codec, entry, levels[entry.priority], sent[position].packet.size)
    }
  }

  PackedScan { cost: cost_of(sent, overhead), lines: sent }
}

fn cost_of(sent: [PackedLine], overhead: Size) -> Size {
  sent.sum(line => line.packet.size + overhead)
}

// Sends a line as near to the level as it can go, in no more bytes than its moves left it with.
fn send_near(codec: Codec, entry: ScanLine, level: Tolerance, max_bytes: Size) -> PackedLine {
  choices = codec.settings.tolerances
    .filter(tolerance => tolerance <= level and tolerance <= (entry.limit else tolerance))
    .map(tolerance => send(codec, entry.line, tolerance))
    .filter(to => to.packet.size <= max_bytes)
  choices.max_by(to => to.tolerance) else panic("the line can stay where its moves left it")
}

fn refuse_bad_line(codec: Codec, lines: [ScanLine], finest: Tolerance) fails ScanError {
  for position, entry in lines {
    _ = codec.pack(entry.line, finest) catch reason {
      fail :bad_line(position, :cannot_pack(reason))
    }

    if entry.limit is some(limit) and codec.settings.tolerances.all(other => limit < other) {
      fail :bad_line(position, :limit_too_fine)
    }

    for earlier in lines[..position] {
      if earlier.line.detector == entry.line.detector and earlier.line.number == entry.line.number {
        fail :bad_line(position, :repeat)
      }
    }
  }
}

data Move { position: Size, to: PackedLine }

fn best_coarsening(codec: Codec, lines: [ScanLine], sent: [PackedLine]) -> Move? {
  var moves = List<Move>()
  for position, entry in lines {
    now = sent[position]
    smaller = codec.settings.tolerances
      .filter(tolerance => now.tolerance < tolerance <= (entry.limit else tolerance))
      .map(tolerance => send(codec, entry.line, tolerance))
      .filter(to => to.packet.size < now.packet.size)
    if smaller.min_by(to => to.tolerance) is some(to) { moves.push(Move { position, to }) }
  }

  moves.min_by(move => {
    saved = sent[move.position].packet.size - move.to.packet.size
    (lines[move.position].priority, move.to.tolerance, -saved, -move.position)
  })
}

fn best_withholding(
  codec: Codec,
  lines: [ScanLine],
  sent: [PackedLine],
  finest: Tolerance,
) -> Move? {
  var moves = List<Move>()
  for position, entry in lines {
    emptied = Line { ..copy entry.line, scene: [] }
    to = PackedLine { ..send(codec, emptied, finest), is_withheld: true }
    if entry.is_optional and to.packet.size < sent[position].packet.size {
      moves.push(Move { position, to })
    }
  }

  moves.min_by(move => (lines[move.position].priority, -move.position))
}

fn send(codec: Codec, line: Line, tolerance: Tolerance) -> PackedLine {
  packet = codec.pack(line, tolerance) catch _ { panic("the line is good") }
  PackedLine { packet, tolerance, is_withheld: false }
}
