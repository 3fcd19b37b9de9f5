// Why the cheapest run of pieces is the smallest plan: each plan is a run of the same size, and the
// other way round.
part of plan

spec fn chain_size(of: Era, index: Int) -> Int {
  claim result >= 0
  decreases index

  if not 0 <= index < of.backups.size { return 0 }

  backup = of.backups[index]
  backup.file.size
    + if backup.parent is :backup(parent) and parent < index { chain_size(of, parent) } else { 0 }
}

spec fn is_chain_piece(piece: Piece, of: Era, stored: Inventory, moment: Moment) -> Bool {
  piece.id < of.backups.size
    and has_chain(of, stored, piece.id)
    and of.backups[piece.id].mark.time <= moment
    and piece.start == origin
    and piece.end == of.backups[piece.id].mark.position
    and piece.cost == chain_size(of, piece.id)
}

spec fn is_log_piece(piece: Piece, of: Era, stored: Inventory) -> Bool {
  piece.id < of.segments.size
    and is_stored(stored, of.segments[piece.id].file)
    and piece == log_piece(of, piece.id)
}

spec fn log_piece(of: Era, id: Size) -> Piece {
  segment = of.segments.get(id) else return Piece { id, start: 0, end: 0, cost: 0 }
  Piece { id, start: segment.start, end: segment.mark.position, cost: segment.file.size }
}

// There's a piece for each of the first `count` backups that can be used for `moment`.
spec fn has_chain_pieces(
  pieces: [Piece],
  of: Era,
  stored: Inventory,
  moment: Moment,
  count: Int,
) -> Bool {
  every id, backup in of.backups {
    if id < count and has_chain(of, stored, id) and backup.mark.time <= moment {
      any piece in pieces { piece.id == id and piece.start == origin }
    }
  }
}

// There's a piece for each of the first `count` segments that's stored.
spec fn has_log_pieces(pieces: [Piece], of: Era, stored: Inventory, count: Int) -> Bool {
  every id, segment in of.segments {
    if id < count and is_stored(stored, segment.file) { pieces.has(log_piece(of, id)) }
  }
}

spec fn are_pieces(pieces: [Piece], of: Era, stored: Inventory, moment: Moment) -> Bool {
  has_chain_pieces(pieces, of, stored, moment, of.backups.size)
    and has_log_pieces(pieces, of, stored, of.segments.size)
    and every piece in pieces {
      is_chain_piece(piece, of, stored, moment) or is_log_piece(piece, of, stored)
    }
}

proof fn chain_adds_up(indexes: [Size], of: Era, stored: Inventory) {
  require is_chain(indexes, of, stored)
  claim has_chain(of, stored, indexes[indexes.size - 1])
  claim backup_bytes(indexes, of) == chain_size(of, indexes[indexes.size - 1])
  decreases indexes.size

  if indexes.size > 1 { chain_adds_up(indexes[..indexes.size - 1], of, stored) }
}

proof fn log_adds_up(pieces: [Piece], indexes: [Size], of: Era) {
  require pieces.size == indexes.size,
    every i, piece in pieces { piece == log_piece(of, indexes[i]) }
  claim shortest_path.total(pieces) == log_bytes(indexes, of)
  decreases pieces.size

  if pieces.size > 0 {
    log_adds_up(pieces[..pieces.size - 1], indexes[..indexes.size - 1], of)
  }
}

proof fn plan_is_run(
  given: Plan,
  pieces: [Piece],
  of: Era,
  stored: Inventory,
  moment: Moment,
  needed: Int,
) {
  require are_pieces(pieces, of, stored, moment), given.works(of, stored, moment)
  require every end: Int {
    if is_far_enough(of.timeline.marks, end, moment) { needed <= end }
  }

  claim any same: shortest_path.Run {
    shortest_path.leads(same.pieces, pieces, origin, needed)
      and shortest_path.total(same.pieces) == given.bytes(of)
  }

  chain_adds_up(given.backups, of, stored)
  tip = given.backups[given.backups.size - 1]
  if pieces.first_where(piece => piece.id == tip and piece.start == origin) is some(first) {
    prove is_chain_piece(first, of, stored, moment)
    log = given.segments.map(id => log_piece(of, id))
    log_adds_up(log, given.segments, of)
    same = shortest_path.Run { pieces: [first] + log }
    prove shortest_path.leads(same.pieces, pieces, origin, needed)
  }
}

proof fn run_is_plan(
  run: [Piece],
  chosen: Plan,
  pieces: [Piece],
  of: Era,
  stored: Inventory,
  moment: Moment,
  needed: Int,
) {
  require are_pieces(pieces, of, stored, moment), is_far_enough(of.timeline.marks, needed, moment)
  require shortest_path.leads(run, pieces, origin, needed),
    every i in 1..run.size { run[i].start > origin }
  require is_chain(chosen.backups, of, stored), chosen.backups[chosen.backups.size - 1] == run[0].id
  require chosen.segments.size == run.size - 1,
    every i, id in chosen.segments { id == run[i + 1].id }
  claim chosen.works(of, stored, moment) and chosen.bytes(of) == shortest_path.total(run)

  prove is_chain_piece(run[0], of, stored, moment)
  prove every i in 1..run.size { is_log_piece(run[i], of, stored) }

  chain_adds_up(chosen.backups, of, stored)
  log_adds_up(run[1..], chosen.segments, of)
}

proof fn run_is_logged(
  run: [Piece],
  pieces: [Piece],
  of: Era,
  stored: Inventory,
  moment: Moment,
  end: Int,
) {
  require are_pieces(pieces, of, stored, moment)
  require shortest_path.leads(run, pieces, origin, end),
    every i in 1..run.size { run[i].start > origin }
  claim every position in run[0].end..end { is_logged(of, stored, position) }
  decreases run.size

  if run.size > 1 {
    last = run[run.size - 1]
    run_is_logged(run[..run.size - 1], pieces, of, stored, moment, last.start)
  }
}

// Works back from `end`, taking any stored segment that has the position before it.
proof fn log_has_run(
  pieces: [Piece],
  of: Era,
  stored: Inventory,
  moment: Moment,
  tip: Int,
  end: Int,
) {
  require are_pieces(pieces, of, stored, moment), 0 <= tip < of.backups.size
  claim if has_chain(of, stored, tip)
      and of.backups[tip].mark.time <= moment
      and (every position in of.backups[tip].mark.position..end {
        is_logged(of, stored, position)
      }) {
    any run: shortest_path.Run { shortest_path.leads(run.pieces, pieces, origin, end) }
  }

  decreases max(end, 0)

  if end <= of.backups[tip].mark.position {
    if pieces.first_where(piece => piece.id == tip and piece.start == origin) is some(first) {
      prove shortest_path.leads(shortest_path.Run { pieces: [first] }.pieces, pieces, origin, end)
    }
  } else if of.segments.find_where(
    segment => is_stored(stored, segment.file) and segment.start <= end - 1 < segment.mark.position
  ) is some(id) {
    last = log_piece(of, id)
    log_has_run(pieces, of, stored, moment, tip, last.start)
    prove every run: shortest_path.Run {
      if shortest_path.leads(run.pieces, pieces, origin, last.start) {
        any longer: shortest_path.Run { shortest_path.leads(longer.pieces, pieces, origin, end) }
      }
    } by {
      run_exists(shortest_path.Run { pieces: run.pieces + [last] }, pieces, end)
    }
  } else {
    // Every stored segment is a piece, so the log has a hole here.
    prove not is_logged(of, stored, end - 1)
  }
}

proof fn run_exists(example: shortest_path.Run, pieces: [Piece], end: Int) {
  require shortest_path.leads(example.pieces, pieces, origin, end)
  claim any run: shortest_path.Run { shortest_path.leads(run.pieces, pieces, origin, end) }
}

proof fn log_is_unbroken(chosen: Plan, of: Era, stored: Inventory, moment: Moment, count: Int) {
  require chosen.works(of, stored, moment), 0 <= count <= chosen.segments.size

  spec start = of.backups[chosen.backups[chosen.backups.size - 1]].mark.position
  claim if count > 0 {
    every position in start..of.segments[chosen.segments[count - 1]].mark.position {
      is_logged(of, stored, position)
    }
  }

  decreases count

  if count > 0 { log_is_unbroken(chosen, of, stored, moment, count - 1) }
}
