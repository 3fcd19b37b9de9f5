// Puts findings into words.
import printf
import ./database { File }
import ./gaps { Cause, Gap }
import ./inventory { Inventory }
import ./positions { Range }
import ./promise { DoubtfulDate }
import ./rewinds { Rewind }
import ./timeline { Period }

// Customers choose some of the names, so none may start a line of its own or control a terminal.
pub fn line(text: Str) -> Text {
  claim result.size > 0 and result[result.size - 1] == '\n'
  claim every i in 0..result.size - 1 { result[i] >= ' ' and result[i] != 127 }

  printf.replace_control_chars(text) + "\n"
}

pub fn lines(texts: [Text]) -> Text { texts.map(text => line(text)).join("") }

pub fn period(of: Period) -> Text {
  first = timeline.format(of.first)
  if of.first == of.last { "{first} only" } else { "{first} to {timeline.format(of.last)}" }
}

pub fn rewind(of: Rewind) -> Text {
  "rewound at {timeline.format(of.time)} to {timeline.format(of.to)}"
}

pub fn causes(of: Gap, stored: Inventory, indent: Str) -> Text {
  of.causes.map(each => line("{indent}{cause(each, stored)}")).join("")
}

fn cause(of: Cause, stored: Inventory) -> Text {
  match of {
    :no_backup => "the catalog has no full backup that's old enough"
    :missing_backup(file) => "backup {missing_file(file, stored)}"
    :unlisted_parent(name, child) => {
      "backup {name}, the parent of {child}, isn't among this database's backups"
    }
    :undone_parent(name, child) => "backup {name}, the parent of {child}, was undone by a rewind"
    :missing_segment(segment) => {
      "log {positions(segment.range())}: {missing_file(segment.file, stored)}"
    }
    :unlisted_log(range) => "log {positions(range)}: not in the catalog"
    :catalog_ends(mark, until) => {
      text =
        "log from position {mark.position} on: the catalog ends at {timeline.format(mark.time)}"
      if until is some(time) { "{text}, until the rewind at {timeline.format(time)}" } else { text }
    }
  }
}

pub fn missing_file(file: File, stored: Inventory) -> Text {
  if file.is_wrongly_empty() { return "{file.name} has 0 bytes in the catalog" }

  size = stored.sizes.get(file.name) else return "{file.name} isn't in storage"
  "{file.name} has {size.with_noun("byte", "bytes")} in storage, and should have {file.size.with_commas()}"
}

pub fn doubtful_date(date: DoubtfulDate) -> Text {
  "promised only from {timeline.format(date.created)}, when it was created,"
    + " but it has a file from {timeline.format(date.oldest_file)}"
}

fn positions(range: Range) -> Text { "positions [{range.start}, {range.end})" }
