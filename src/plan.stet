// Chooses the smallest download that restores a moment.
import ./cover { Piece }
import ./database { Database, File }
import ./survey { Survey }

// A chain of backups, from the full one on, and then log segments in the order to replay them. Each
// is given by its index in the database.
pub data Plan { backups: List<Size>, segments: List<Size> }

// A chain of backups is treated as one piece of log that starts here, before any real position. So
// every run of pieces from here begins with a chain.
const origin = -1

// Returns none if the moment can't be restored.
pub fn smallest(found: Survey, moment: Moment) -> Plan? {
  needed = try found.database.timeline.position_needed(moment)
  run = try cover.cheapest(chain_pieces(found, moment) + log_pieces(found), origin, needed)
  Plan { backups: chain(found.database, run[0].id), segments: run[1..].map(piece => piece.id) }
}

fn chain_pieces(found: Survey, moment: Moment) -> List<Piece> {
  costs = chain_sizes(found.database)
  var pieces = List<Piece>()
  for id, backup in found.database.backups {
    if found.is_usable[id] and backup.mark.time <= moment {
      pieces.push(Piece { id, start: origin, end: backup.mark.position, cost: costs[id] })
    }
  }

  pieces
}

fn log_pieces(found: Survey) -> List<Piece> {
  var pieces = List<Piece>()
  for id, segment in found.database.segments {
    if found.inventory.holds(segment.file) {
      pieces.push(Piece { id, start: segment.start, end: segment.end(), cost: segment.file.size })
    }
  }

  pieces
}

// Returns the size of each backup together with all that it's built on.
fn chain_sizes(of: Database) -> List<cover.Cost> {
  var sizes = List<cover.Cost>()
  for backup in of.backups {
    below = if backup.parent is :backup(parent) { sizes[parent] } else { 0 }
    sizes.push(below + backup.file.size)
  }

  sizes
}

fn chain(of: Database, tip: Size) -> List<Size> {
  var indexes: List<Size> = [tip], index = tip
  while of.backups[index].parent is :backup(parent) {
    indexes.push(parent)
    index = parent
  }

  indexes.reversed()
}

// Returns the files in the order to apply them.
pub fn Plan.files(self, of: Database) -> List<File> {
  @backups.map(index => of.backups[index].file) + @segments.map(index => of.segments[index].file)
}
