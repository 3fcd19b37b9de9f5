// Small generated databases, and a slow model of SPEC.md that uses none of the program's logic.
import time
import ./catalog { Entry, LogRow }
import ./fixtures { entry, full, hour, increment, segment }
import ./inventory { Inventory }
import ./rewinds { Rewind }

// With such small steps, files often tie, overlap, hold nothing or leave a hole.
pub type Step = Int where 0 <= it <= 2
pub type Bytes = Int where 0 <= it <= 9
pub type Kind = full | increment(skipped: Step) | next_segment | other_segment(Step, Step)
pub type Fate = stored | also_stored | stored_too | lost | resized
pub data Event { hours: Step, positions: Step, kind: Kind, size: Bytes, fate: Fate }

// A rewind that comes some `hours` after one of the events, and goes `back` some half hours.
pub data Return { after: u8, hours: Step, back: HalfHours }
pub type HalfHours = Int where 0 <= it <= 10

// What the log holds at one position.
pub data Change { time: Moment, id: Int }

pub data World {
  entry: Entry,
  sizes: Map<Text, Int>,
  last_hour: Int,

  // What really happened, which the catalog doesn't show: the changes that the database held from
  // each time on, and those that it held when each file was written.
  states: List<(Moment, List<Change>)> = [],
  contents: Map<Text, List<Change>> = Map(),

  // A test sets these to suppose that what the catalog lacks has been found.
  has_unlisted_parents: Bool = false,
  unlisted_positions: List<Int> = [],
}

// Each event adds one file. Only the first ten count, since the model tries every set of segments.
pub fn world(events: [Event], returns: [Return] = []) -> World {
  var made = World { entry: entry(), sizes: Map(), last_hour: 0 }, backups = List<(Text, Int)>()
  var at = 0, era_start = 0, logged = 0
  counted = events.first_items(10)
  for index, event in counted {
    name = "file{index}"
    at = max(at + event.hours, era_start)
    for change in 0..event.positions {
      made.add_change(
        if change == 0 and event.hours > 0 { hour(at) - 1h * event.hours + 1m } else { hour(at) }
      )
    }

    made.contents[name] = made.held_at(hour(at))
    position = made.contents[name].size
    edit rows = made.entry
    match event.kind {
      :full => rows.full.insert(0, full(name, at, position, event.size))
      :increment(skipped) => {
        older = backups.filter(((_, taken)) => taken < at)
        parent = older.get(older.size - 1 - skipped)?.0 else "unlisted"
        rows.incremental.insert(0, increment(name, parent, at, position, event.size))
      }
      :next_segment => rows.log.push(segment(name, at, logged, position, event.size))
      :other_segment(a, b) => {
        rows.log.insert(0, segment(name, at, max(position - a - b, 0), position, event.size))
      }
    }

    if event.kind is :full | :increment(_) { backups.push((name, at)) } else { logged = position }
    if event.fate is not :lost {
      made.sizes[name] = event.size + if event.fate is :resized { 1 } else { 0 }
    }

    for each in returns.first_items(3) {
      if each.after % counted.size != index { continue }

      at = max(at + each.hours, era_start)
      to = hour(at) - 30m * each.back
      kept = made.held_at(to)
      made.entry.rewinds.insert(0, Rewind { time: hour(at), to, position: kept.size })
      (era_start, logged) = (at + 1, kept.size)
      made.states.push((hour(at) + 1us, kept))
    }
  }

  World { ..made, last_hour: at }
}

fn World.add_change(edit self, time: Moment) {
  @states.push((time, @held_at(time) + [Change { time, id: @states.size }]))
}

pub fn World.held_at(self, moment: Moment) -> List<Change> {
  @states.last_where(((since, _)) => since <= moment)?.1 else []
}

fn World.is_same_era(self, one: Moment, other: Moment) -> Bool {
  @entry.rewinds.all(each => (one <= each.time) == (other <= each.time))
}

// Whether a moment's era may use a file from the time `written`, as far as `position`.
fn World.may_use(self, moment: Moment, written: Moment, position: Int) -> Bool {
  if @is_same_era(moment, written) { return true }

  earlier = @entry.rewinds.filter(each => each.time < moment)
  latest = earlier.max_by(each => each.time) else return false
  position <= latest.position and @may_use(latest.to, written, position)
}

// The stored segments, each with just the positions that the moment may use.
fn World.usable_log(self, moment: Moment) -> List<LogRow> {
  @entry.log.filter_map(row => {
    var end = Int(row.end)
    while end >= row.start and not @may_use(moment, row.time, end) { end -= 1 }
    if end >= row.start and @has(row.file, row.size) { LogRow { ..row, end } } else { none }
  })
}

pub fn World.inventory(self) -> Inventory {
  var stored = Inventory()
  for name, size in @sizes { stored.record(name, size) }
  stored
}

// The name and size of each file in the catalog.
pub fn World.files(self) -> List<(Text, Int)> {
  var files = List<(Text, Int)>()
  for row in @entry.full { files.push((row.file, row.size)) }
  for row in @entry.incremental { files.push((row.file, row.size)) }
  for row in @entry.log { files.push((row.file, row.size)) }
  files
}

// Every hour, the moments on each side of it, and every half hour.
pub fn World.moments(self) -> List<Moment> {
  var moments = List<Moment>()
  for at in -1..=@last_hour + 1 {
    moments.extend([hour(at) - 1us, hour(at), hour(at) + 1us, hour(at) + 30m])
  }

  moments
}

// Only an idle segment's row may say 0 bytes.
pub fn World.is_wrongly_empty(self, name: Str, size: Int) -> Bool {
  size == 0 and not @entry.log.any(row => row.file == name and row.start == row.end)
}

pub fn World.has(self, name: Str, size: Int) -> Bool {
  @sizes.get(name) == size and not @is_wrongly_empty(name, size)
}

// Stores a real file, and corrects its row if that wrongly says 0 bytes.
pub fn World.put_back(edit self, name: Str, size: Int) {
  real = if @is_wrongly_empty(name, size) { 1 } else { size }
  @sizes[name] = real
  if edit @entry.full.first_where(each => each.file == name) is some(row) { row.size = real }
  if edit @entry.incremental.first_where(each => each.file == name) is some(row) { row.size = real }
  if edit @entry.log.first_where(each => each.file == name) is some(row) { row.size = real }
}

// Returns the size of a backup and all that it's built on, or none if any of that is missing,
// or may not be used for the moment.
fn World.chain_size(self, name: Str, moment: Moment) -> Int? {
  if name == "unlisted" and @has_unlisted_parents { return 0 }

  (_, at, position) = try @backups().first_where(((file, _, _)) => file == name)
  if not @may_use(moment, at, position) { return none }
  if @entry.full.first_where(row => row.file == name) is some(row) {
    return if @has(name, row.size) { row.size } else { none }
  }

  row = try @entry.incremental.first_where(each => each.file == name)
  if @has(name, row.size) { row.size + try @chain_size(row.parent, moment) } else { none }
}

fn World.backups(self) -> List<(Text, Moment, Int)> {
  fulls: List<(Text, Moment, Int)> = @entry.full.map(row => (row.file, row.time, Int(row.position)))
  fulls + @entry.incremental.map(row => (row.file, row.time, Int(row.position)))
}

pub fn World.has_backup_by(self, moment: Moment) -> Bool {
  @backups().any(((_, at, _)) => at <= moment)
}

// Whether the catalog shows that every change up to `moment` comes before `position`.
pub fn World.is_far_enough(self, position: Int, moment: Moment) -> Bool {
  all = @backups().map(((_, at, reached)) => (at, reached))
    + @entry.log.map(row => (row.time, Int(row.end)))
  marks = all.filter(((at, _)) => @is_same_era(at, moment))
  marks.any(((at, reached)) => at >= moment and reached <= position)
    and marks.all(((at, reached)) => at > moment or reached <= position)
}

fn World.replayed(self, start: Int, segments: [LogRow]) -> Int {
  var position = start
  while segments.any(row => row.start <= position < row.end) or @unlisted_positions.has(position) {
    position += 1
  }

  position
}

pub fn World.can_restore(self, moment: Moment) -> Bool {
  stored = @usable_log(moment)
  @backups().any(((name, at, position)) => {
    at <= moment
      and @chain_size(name, moment) is not none
      and @is_far_enough(@replayed(position, stored), moment)
  })
}

// What a refusal ends with. Files and rewinds are on the hour, so `moments` has both ends of every
// period.
pub fn World.offer_lines(self, asked: Moment) -> List<Text> {
  possible = @moments().filter(moment => @can_restore(moment))
  [
    @offer_line("earlier", possible.filter(moment => moment < asked).max(), asked),
    @offer_line("later", possible.filter(moment => moment > asked).min(), asked),
  ]
}

fn World.offer_line(self, side: Str, offer: Moment?, asked: Moment) -> Text {
  moment = offer else return "no {side} moment can be restored"
  suffix = if @is_same_era(moment, asked) { "" } else { ", across a rewind" }
  "nearest {side} moment that can be restored: {time.Timestamp.of(moment)}{suffix}"
}

// Tries every backup with every set of segments.
pub fn World.fewest_bytes(self, moment: Moment) -> Int? {
  stored = @usable_log(moment)
  var totals = List<Int>()
  for (name, at, position) in @backups() {
    chain = @chain_size(name, moment) else continue
    if at > moment { continue }

    for mask in 0..1 << stored.size {
      var chosen = List<LogRow>()
      for i, row in stored {
        if ((mask >> i) & 1) == 1 { chosen.push(row) }
      }

      if @is_far_enough(@replayed(position, chosen), moment) {
        totals.push(chain + chosen.sum(row => row.size))
      }
    }
  }

  totals.min()
}

// Applies the files in order, as a restore would, and says whether that reaches `moment`.
pub fn World.restores(self, names: [Text], moment: Moment) -> Bool {
  base = @entry.full.first_where(row => row.file == names[0]) else return false
  var tip = copy base.file, taken = base.time, position = base.position, is_replaying = false
  for name in names[1..] {
    if @entry.incremental.first_where(row => row.file == name) is some(row) {
      if is_replaying or row.parent != tip { return false }
      (tip, taken, position) = (row.file, row.time, row.position)
    } else {
      row = @entry.log.first_where(each => each.file == name) else return false
      if not row.start <= position <= row.end { return false }
      (position, is_replaying) = (row.end, true)
    }
  }

  taken <= moment and @is_far_enough(position, moment)
}
