// Small generated databases, and a slow model of SPEC.md that uses none of the program's logic.
import ./catalog { Entry, LogRow }
import ./fixtures { entry, full, hour, increment, segment }
import ./inventory { Inventory }

// With such small steps, files often tie, overlap, hold nothing or leave a hole.
pub type Step = Int where 0 <= it <= 2
pub type Bytes = Int where 0 <= it <= 9
pub type Kind = full | increment(skipped: Step) | next_segment | other_segment(Step, Step)
pub type Fate = stored | also_stored | stored_too | lost | resized
pub data Event { hours: Step, positions: Step, kind: Kind, size: Bytes, fate: Fate }

pub data World {
  entry: Entry,
  sizes: Map<Text, Int>,
  last_hour: Int,

  // A test sets these to suppose that what the catalog lacks has been found.
  has_unlisted_parents: Bool = false,
  unlisted_positions: List<Int> = [],
}

// Each event adds one file. Only the first ten count, since the model tries every set of segments.
pub fn world(events: [Event]) -> World {
  var rows = entry(), sizes = Map<Text, Int>(), backups = List<(Text, Int)>()
  var at = 0, position = 0, logged = 0
  for index, event in events.first_items(10) {
    name = "file{index}"
    at += event.hours
    position += event.positions
    match event.kind {
      :full => rows.full.insert(0, full(name, at, position, event.size))
      :increment(skipped) => {
        older = backups.filter(((_, taken)) => taken < at)
        parent = older.get(older.size - 1 - skipped)?.0 else "unlisted"
        rows.incremental.insert(0, increment(name, parent, at, position, event.size))
      }
      :next_segment => rows.log.push(segment(name, at, logged, position, event.size))
      :other_segment(a, b) => {
        rows.log.insert(0, segment(name, at, max(position - a - b, 0), position, event.size))
      }
    }

    if event.kind is :full | :increment(_) { backups.push((name, at)) } else { logged = position }
    if event.fate is not :lost {
      sizes[name] = event.size + if event.fate is :resized { 1 } else { 0 }
    }
  }

  World { entry: rows, sizes, last_hour: at }
}

pub fn World.inventory(self) -> Inventory {
  var stored = Inventory()
  for name, size in @sizes { stored.record(name, size) }
  stored
}

// The name and size of each file in the catalog.
pub fn World.files(self) -> List<(Text, Int)> {
  var files = List<(Text, Int)>()
  for row in @entry.full { files.push((row.file, row.size)) }
  for row in @entry.incremental { files.push((row.file, row.size)) }
  for row in @entry.log { files.push((row.file, row.size)) }
  files
}

// Every hour, the moments on each side of it, and every half hour.
pub fn World.moments(self) -> List<Moment> {
  var moments = List<Moment>()
  for at in -1..=@last_hour + 1 {
    moments.extend([hour(at) - 1us, hour(at), hour(at) + 1us, hour(at) + 30m])
  }

  moments
}

pub fn World.has(self, name: Str, size: Int) -> Bool { @sizes.get(name) == size }

// Returns the size of a backup and all that it's built on, or none if any of that is missing.
fn World.chain_size(self, name: Str) -> Int? {
  if name == "unlisted" and @has_unlisted_parents { return 0 }
  if @entry.full.first_where(row => row.file == name) is some(row) {
    return if @has(name, row.size) { row.size } else { none }
  }

  row = try @entry.incremental.first_where(each => each.file == name)
  if @has(name, row.size) { row.size + try @chain_size(row.parent) } else { none }
}

fn World.backups(self) -> List<(Text, Moment, Int)> {
  fulls: List<(Text, Moment, Int)> = @entry.full.map(row => (row.file, row.time, Int(row.position)))
  fulls + @entry.incremental.map(row => (row.file, row.time, Int(row.position)))
}

pub fn World.has_backup_by(self, moment: Moment) -> Bool {
  @backups().any(((_, at, _)) => at <= moment)
}

// Whether the catalog shows that every change up to `moment` comes before `position`.
pub fn World.is_far_enough(self, position: Int, moment: Moment) -> Bool {
  marks = @backups().map(((_, at, reached)) => (at, reached))
    + @entry.log.map(row => (row.time, Int(row.end)))
  marks.any(((at, reached)) => at >= moment and reached <= position)
    and marks.all(((at, reached)) => at > moment or reached <= position)
}

fn World.replayed(self, start: Int, segments: [LogRow]) -> Int {
  var position = start
  while segments.any(row => row.start <= position < row.end) or @unlisted_positions.has(position) {
    position += 1
  }

  position
}

pub fn World.can_restore(self, moment: Moment) -> Bool {
  stored = @entry.log.filter(row => @has(row.file, row.size))
  @backups().any(((name, at, position)) => {
    at <= moment
      and @chain_size(name) is not none
      and @is_far_enough(@replayed(position, stored), moment)
  })
}

// Tries every backup with every set of segments.
pub fn World.fewest_bytes(self, moment: Moment) -> Int? {
  stored = @entry.log.filter(row => @has(row.file, row.size))
  var totals = List<Int>()
  for (name, at, position) in @backups() {
    chain = @chain_size(name) else continue
    if at > moment { continue }

    for mask in 0..1 << stored.size {
      var chosen = List<LogRow>()
      for i, row in stored {
        if ((mask >> i) & 1) == 1 { chosen.push(row) }
      }

      if @is_far_enough(@replayed(position, chosen), moment) {
        totals.push(chain + chosen.sum(row => row.size))
      }
    }
  }

  totals.min()
}

// Applies the files in order, as a restore would, and says whether that reaches `moment`.
pub fn World.restores(self, names: [Text], moment: Moment) -> Bool {
  base = @entry.full.first_where(row => row.file == names[0]) else return false
  var tip = copy base.file, taken = base.time, position = base.position, is_replaying = false
  for name in names[1..] {
    if @entry.incremental.first_where(row => row.file == name) is some(row) {
      if is_replaying or row.parent != tip { return false }
      (tip, taken, position) = (row.file, row.time, row.position)
    } else {
      row = @entry.log.first_where(each => each.file == name) else return false
      if not row.start <= position <= row.end { return false }
      (position, is_replaying) = (row.end, true)
    }
  }

  taken <= moment and @is_far_enough(position, moment)
}
