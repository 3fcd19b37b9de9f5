// Chooses the smallest download that restores a moment.
part proofs/plan

import ./shortest_path { Piece }
import ./database { Database, File }
import ./era { Era }
import ./history { era_of, is_era, stands }
import ./inventory { Inventory }
import ./rules { has_chain, is_far_enough, is_logged, is_restorable, is_stored, restores }
import ./survey { Survey }
import ./timeline { Mark }

// A chain of backups, from the full one on, and then log segments in the order to replay them. Each
// is given by its index in the era.
pub data Plan { backups: List<Size>, segments: List<Size> }

// These backups are all stored. The first is a full one, and each other is built on the one before.
pub spec fn is_chain(indexes: [Size], of: Era, stored: Inventory) -> Bool {
  indexes.size > 0
    and (every index in indexes {
      index < of.backups.size and is_stored(stored, of.backups[index].file)
    })
    and of.backups[indexes[0]].parent is :nothing
    and every i in 1..indexes.size { of.backups[indexes[i]].parent == :backup(indexes[i - 1]) }
}

// Applying the plan's files in order restores `moment`, and storage holds them all.
pub spec fn Plan.works(self, of: Era, stored: Inventory, moment: Moment) -> Bool {
  if not is_chain(@backups, of, stored) { return false }
  if any index in @segments { index >= of.segments.size } { return false }

  tip = of.backups[@backups[@backups.size - 1]].mark
  end = if @segments.is_empty() { tip } else { of.segments[@segments[@segments.size - 1]].mark }
  tip.time <= moment
    and is_far_enough(of.timeline.marks, end.position, moment)
    and every i, index in @segments {
      previous = if i == 0 { tip } else { of.segments[@segments[i - 1]].mark }
      is_stored(stored, of.segments[index].file) and of.segments[index].start <= previous.position
    }
}

// A plan that works shows that its moment is restorable, whatever else storage holds or lacks.
pub proof fn plan_is_enough(chosen: Plan, of: Era, stored: Inventory, moment: Moment) {
  require chosen.works(of, stored, moment)
  claim is_restorable(of, stored, moment)

  chain_adds_up(chosen.backups, of, stored)
  log_is_unbroken(chosen, of, stored, moment, chosen.segments.size)
}

// A plan brings back nothing that stood undone at its moment. Its era may use each of its backups,
// and all of each segment that it doesn't stop short.
pub proof fn nothing_undone_returns(
  chosen: Plan,
  era: Era,
  of: Database,
  stored: Inventory,
  moment: Moment,
) {
  spec number = era_of(of.rewinds.all, moment)

  require is_era(era, of, number), chosen.works(era, stored, moment)

  claim every index in chosen.backups {
    any backup in of.backups {
      backup.file == era.backups[index].file and stands(of, number, backup.mark)
    }
  }

  claim every index in chosen.segments {
    used = era.segments[index]
    any whole in of.segments {
      end = if used.is_cut { used.mark.position } else { whole.mark.position }
      whole.file == used.file and stands(of, number, Mark { time: whole.mark.time, position: end })
    }
  }
}

pub spec fn Plan.is_within(self, of: Era) -> Bool {
  (every index in @backups { index < of.backups.size })
    and every index in @segments { index < of.segments.size }
}

// The plan works, and no other that does has fewer bytes.
pub spec fn Plan.is_smallest(self, of: Era, stored: Inventory, moment: Moment) -> Bool {
  @works(of, stored, moment) and every other: Plan {
    if other.works(of, stored, moment) { @bytes(of) <= other.bytes(of) }
  }
}

pub spec fn Plan.bytes(self, of: Era) -> Int {
  backup_bytes(@backups, of) + log_bytes(@segments, of)
}

spec fn backup_bytes(indexes: [Size], of: Era) -> Int {
  indexes.sum(index => if index < of.backups.size { of.backups[index].file.size } else { 0 })
}

spec fn log_bytes(indexes: [Size], of: Era) -> Int {
  indexes.sum(index => if index < of.segments.size { of.segments[index].file.size } else { 0 })
}

// A chain of backups is treated as one piece of log that starts here, before any real position. So
// every run of pieces from here begins with a chain.
const origin = -1

pub fn smallest(found: Survey, moment: Moment) -> Plan? {
  claim (result is not none) == is_restorable(found.era, found.inventory, moment)
  claim if result is some(chosen) { chosen.works(found.era, found.inventory, moment) }
  claim every other: Plan {
    if other.works(found.era, found.inventory, moment) {
      result is some(chosen) and chosen.bytes(found.era) <= other.bytes(found.era)
    }
  }

  // It has no empty backup, and gets no change from an empty segment.
  claim if result is some(chosen) {
    (every index in chosen.backups { found.era.backups[index].file.size > 0 })
      and every index in chosen.segments {
        segment = found.era.segments[index]
        segment.file.size > 0 or segment.mark.position <= segment.start
      }
  }

  needed = try found.era.timeline.position_needed(moment)
  pieces = chain_pieces(found, moment) + log_pieces(found)
  spec available = pieces
  prove every other: Plan {
    if other.works(found.era, found.inventory, moment) {
      any same: shortest_path.Run {
        shortest_path.leads(same.pieces, available, origin, needed)
          and shortest_path.total(same.pieces) == other.bytes(found.era)
      }
    }
  } by {
    plan_is_run(other, available, found.era, found.inventory, moment, needed)
  }

  prove every tip in 0..found.era.backups.size {
    every end: Int {
      if restores(found.era, found.inventory, tip, end, moment) {
        any run: shortest_path.Run { shortest_path.leads(run.pieces, available, origin, needed) }
      }
    }
  } by {
    log_has_run(available, found.era, found.inventory, moment, tip, needed)
  }

  run = try shortest_path.cheapest(pieces, origin, needed)
  chosen = Plan { backups: chain(found, run[0].id), segments: run[1..].map(piece => piece.id) }
  proof run_is_plan(run, chosen, available, found.era, found.inventory, moment, needed)
  proof run_is_logged(run, available, found.era, found.inventory, moment, needed)
  prove restores(found.era, found.inventory, run[0].id, needed, moment)
  chosen
}

fn chain_pieces(found: Survey, moment: Moment) -> List<Piece> {
  claim every piece in result { is_chain_piece(piece, found.era, found.inventory, moment) }

  claim has_chain_pieces(result, found.era, found.inventory, moment, found.era.backups.size)

  costs = chain_sizes(found.era)
  var pieces = List<Piece>()
  for id, backup in found.era.backups {
    if found.is_usable[id] and backup.mark.time <= moment {
      pieces.push(Piece { id, start: origin, end: backup.mark.position, cost: costs[id] })
    }
  }

  pieces
}

fn log_pieces(found: Survey) -> List<Piece> {
  claim every piece in result { is_log_piece(piece, found.era, found.inventory) }
  claim has_log_pieces(result, found.era, found.inventory, found.era.segments.size)

  var pieces = List<Piece>()
  for id, segment in found.era.segments {
    if found.inventory.holds(segment.file) {
      pieces.push(Piece { id, start: segment.start, end: segment.end(), cost: segment.file.size })
    }
  }

  pieces
}

// Returns the size of each backup together with all that it's built on.
fn chain_sizes(of: Era) -> List<shortest_path.Cost> {
  claim result.size == of.backups.size
    and every index, size in result { size == chain_size(of, index) }

  var sizes = List<shortest_path.Cost>()
  for backup in of.backups {
    below = if backup.parent is :backup(parent) { sizes[parent] } else { 0 }
    sizes.push(below + backup.file.size)
  }

  sizes
}

fn chain(found: Survey, tip: Size) -> List<Size> {
  proved require has_chain(found.era, found.inventory, tip)
  claim is_chain(result, found.era, found.inventory) and result[result.size - 1] == tip

  var indexes: List<Size> = [tip], index = tip
  while found.era.backups[index].parent is :backup(parent) {
    invariant indexes.size > 0 and indexes[0] == tip and indexes[indexes.size - 1] == index
    invariant every each in indexes { has_chain(found.era, found.inventory, each) }

    indexes.push(parent)
    index = parent
  }

  indexes.reversed()
}

// Returns the files in the order to apply them.
pub fn Plan.files(self, of: Era) -> List<File> {
  proved require @is_within(of)
  claim result.size == @backups.size + @segments.size
  claim every i, index in @backups { result[i] == of.backups[index].file }
  claim every i, index in @segments { result[@backups.size + i] == of.segments[index].file }
  claim result.sum(file => file.size) == @bytes(of)

  @backups.map(index => of.backups[index].file) + @segments.map(index => of.segments[index].file)
}
