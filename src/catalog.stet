// Reads the catalog, and checks each database's part of it.
part proofs/catalog

import json { Json }
import ./database { Backup, ByteCount, Database, File, Parent, Segment }
import ./rewinds { Reversal, Rewind, Rewinds }
import ./rows
import ./timeline { Mark, Position }

// How far the clock that dated a file may be ahead of ours.
const clock_tolerance: Duration = 1m

// Increments have a list of their own, so that one with no parent can't pass for a full backup.
pub data FullRow is Json { file: Text, size: ByteCount, time: Moment, position: Position }

pub data IncrementRow is Json {
  file: Text,
  size: ByteCount,
  time: Moment,
  position: Position,
  parent: Text,
}

pub data LogRow is Json {
  file: Text,
  size: ByteCount,
  time: Moment,
  start: Position,
  end: Position,
} where start <= end, "a log segment can't end before it starts"

pub data Entry is Json {
  customer: Text,
  name: Text,
  created: Moment? = none,
  full: List<FullRow> = [],
  incremental: List<IncrementRow> = [],
  log: List<LogRow> = [],
  rewinds: List<Rewind> = [],
}

data Catalog is Json { databases: List<Entry> }

pub data Unreadable { reason: Text }

// Why nothing that an entry says can be relied on. The other entries aren't affected.
pub data Unsound { reason: Text }

// Returns the entries in order of customer, and then of name.
pub fn parse(source: [u8]) -> List<Entry> {
  // No database is dropped or made up.
  claim if succeeds {
    json.decode_strict<Catalog>(source) returns decoded
      and is_permutation(result, decoded.databases)
  }

  // A catalog is only refused if it doesn't decode, is empty, or has a database twice.
  claim if json.decode_strict<Catalog>(source) returns decoded
      and not decoded.databases.is_empty()
      and decoded.databases.all_distinct(entry => (entry.customer, entry.name)) {
    succeeds
  }

  claim if succeeds { not result.is_empty() }

  // They're in order, and none is there twice.
  claim if succeeds {
    every later, entry in result {
      every earlier in 0..later {
        result[earlier].customer < entry.customer
          or (result[earlier].customer == entry.customer and result[earlier].name < entry.name)
      }
    }
  }

  var catalog = json.decode_strict<Catalog>(source) catch e { fail Unreadable { reason: "{e}" } }
  var entries = take catalog.databases

  // An export that came out empty would otherwise pass for a healthy fleet.
  if entries.is_empty() { fail Unreadable { reason: "the catalog has no databases" } }

  entries.sort_by(entry => (entry.customer[..], entry.name[..]))
  for i in 1..entries.size {
    if entries[i].is_named(entries[i - 1].customer, entries[i - 1].name) {
      fail Unreadable { reason: "{entries[i].title()} is listed twice" }
    }
  }

  entries
}

pub fn Entry.is_named(self, customer: Str, name: Str) -> Bool {
  @customer == customer and @name == name
}

pub fn Entry.title(self) -> Text { "{@customer}/{@name}" }

pub fn Entry.to_database(self, now: Moment) -> Database {
  claim succeeds == rows.are_sound(self, now)
  claim if succeeds {
    rows.are_read_as(self, result) and result.has_distinct_names()
  }

  segments = @log.map(row => Segment {
    file: File { name: row.file, size: row.size, is_idle: row.start == row.end },
    start: row.start,
    mark: Mark { time: row.time, position: row.end },
  })

  sorted = @sorted_backups()
  spec listed = sorted
  proof parents_are_kept(self, listed)
  backups = linked(sorted)
  prove segments == rows.segments(self)
  proof backups_are_kept(rows.backups(self), listed, backups)
  proof files_are_kept(self, listed, backups)
  proof marks_are_kept(self, listed, backups)

  in_order = checked_rewinds(@rewinds, now)
  proof rewinds.order_is_ignored(
    database.marks_of(backups, segments),
    in_order.all,
    rows.marks(self),
    @rewinds,
  )
  checked = Database(@created, backups, segments, in_order) catch Reversal(e) {
    fail Unsound { reason: describe_reversal(e, @rewinds) }
  }

  check_files(checked.files())
  if @created is some(created) { check_date(created, now) }
  if checked.marks().max_by(mark => mark.time) is some(newest) { check_date(newest.time, now) }
  checked
}

fn checked_rewinds(listed: [Rewind], now: Moment) -> Rewinds {
  claim succeeds == rows.are_sound_rewinds(listed, now)
  claim if succeeds { is_permutation(result.all, listed) }

  for rewind in listed {
    check_date(rewind.time, now) catch e { fail Unsound { reason: "the rewind at {e.reason}" } }
  }

  Rewinds.of(listed) catch flaw {
    reason = match flaw {
      :goes_ahead(rewind) =>
        "{name_of(rewind)} returns to a later moment, {timeline.format(rewind.to)}"
      :same_time(time) => "there are two rewinds at {timeline.format(time)}"
    }

    fail Unsound { reason }
  }
}

fn name_of(rewind: Rewind) -> Text { "the rewind at {timeline.format(rewind.time)}" }

fn describe_reversal(reversal: Reversal, listed: [Rewind]) -> Text {
  // Nothing in an era is later than the rewind that ends it, so this one must begin the era.
  from = if listed.first_where(each => each.start() == reversal.earlier) is some(rewind) {
    "position {rewind.position} after {name_of(rewind)}"
  } else {
    place(reversal.earlier, listed)
  }

  "the log goes back from {from} to {place(reversal.later, listed)}"
}

fn place(mark: Mark, listed: [Rewind]) -> Text {
  text = "position {mark.position} at {timeline.format(mark.time)}"
  rewind = listed.first_where(each => each.target() == mark) else return text
  "{text} (according to {name_of(rewind)})"
}

// Returns the backups, oldest first, with each parent still given by its name.
fn Entry.sorted_backups(self) -> List<Backup> {
  claim is_permutation(result, rows.backups(self))
  claim database.are_sorted(result)
    and every backup in result { backup.parent is :nothing | :unlisted(_) }

  var backups = @full.map(row => Backup {
    file: File { name: row.file, size: row.size },
    mark: Mark { time: row.time, position: row.position },
    parent: :nothing,
  })

  backups += @incremental.map(row => Backup {
    file: File { name: row.file, size: row.size },
    mark: Mark { time: row.time, position: row.position },
    parent: :unlisted(row.parent),
  })

  backups.sort_by(backup => (backup.mark.time, backup.mark.position))
  backups
}

// Replaces each parent's name by its index.
fn linked(take backups: List<Backup>) -> List<Backup> {
  proved require database.are_sorted(backups)
  proved require every backup in backups { backup.parent is :nothing | :unlisted(_) }
  claim if succeeds {
    database.are_sorted(result) and are_linked_in_order(old backups, result)
  }

  // If two backups share a name, the entry is refused later on.
  claim if (old backups).all_distinct(backup => backup.file.name) {
    succeeds == rows.follow_parents(old backups)
  }

  var indexes = Map<Text, Size>()
  for index, backup in backups {
    invariant every name, at in indexes { at < index and backups[at].file.name == name }
    invariant every at in 0..index { indexes.has(backups[at].file.name) }

    indexes[backup.file.name] = index
  }

  spec listed = backups
  for index in 0..backups.size {
    invariant every at in 0..index { rows.is_linked(listed[at], backups[at], listed) }

    :unlisted(name) = backups[index].parent else continue
    parent = indexes.get(name) else continue
    if backups[parent].mark.time >= backups[index].mark.time {
      fail Unsound { reason: "{backups[index].file.name} isn't newer than its parent, {name}" }
    }

    backups[index].parent = :backup(parent)
  }

  backups
}

fn check_files(files: [File]) {
  claim succeeds
    == (files.all_distinct(file => file.name) and files.sum(file => file.size) < 1 << 63)

  var names = Set<Str>(), total = 0
  for file in files {
    if not names.add(file.name) { fail Unsound { reason: "{file.name} is listed twice" } }

    // No download can then be too large to add up.
    total = total.checked_add(file.size)
      else fail Unsound { reason: "its files add up to 8 EiB or more" }
  }
}

// A segment that's dated in the future would vouch for changes that haven't been made yet, and a
// database that's created in the future would be promised nothing.
fn check_date(date: Moment, now: Moment) {
  if date > now + clock_tolerance {
    fail Unsound { reason: "{timeline.format(date)} is in the future" }
  }
}
