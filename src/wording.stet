// Puts findings, plans, refusals and offers into words.
import printf
import ./database { Backup, File, Segment }
import ./era { Era }
import ./gaps { Cause, Gap }
import ./inventory { Inventory }
import ./offers { Offers, Side }
import ./plan { Plan }
import ./positions { Range }
import ./promise { DoubtfulDate }
import ./rewinds { Rewind, Rewinds }
import ./timeline { Period }

// Customers choose some of the names, so none may start a line of its own or control a terminal.
pub fn line(text: Str) -> Text {
  claim result.size > 0 and result[result.size - 1] == '\n'
  claim every i in 0..result.size - 1 { result[i] >= ' ' and result[i] != 127 }

  printf.replace_control_chars(text) + "\n"
}

pub fn lines(texts: [Text]) -> Text { texts.map(text => line(text)).join("") }

pub fn period(of: Period) -> Text {
  first = timeline.format(of.first)
  if of.first == of.last { "{first} only" } else { "{first} to {timeline.format(of.last)}" }
}

pub fn rewind(of: Rewind) -> Text {
  "rewound at {timeline.format(of.time)} to {timeline.format(of.to)}"
}

pub fn causes(of: Gap, stored: Inventory, indent: Str) -> Text {
  of.causes.map(each => line("{indent}{cause(each, stored)}")).join("")
}

fn cause(of: Cause, stored: Inventory) -> Text {
  match of {
    :no_backup => "the catalog has no full backup that's old enough"
    :missing_backup(file) => "backup {missing_file(file, stored)}"
    :unlisted_parent(name, child) => {
      "backup {name}, the parent of {child}, isn't among this database's backups"
    }
    :undone_parent(name, child) => "backup {name}, the parent of {child}, was undone by a rewind"
    :missing_segment(segment) => {
      "log {positions(segment.range())}: {missing_file(segment.file, stored)}"
    }
    :unlisted_log(range) => "log {positions(range)}: not in the catalog"
    :catalog_ends(mark, until) => {
      text =
        "log from position {mark.position} on: the catalog ends at {timeline.format(mark.time)}"
      if until is some(time) { "{text}, until the rewind at {timeline.format(time)}" } else { text }
    }
  }
}

pub fn missing_file(file: File, stored: Inventory) -> Text {
  if file.is_wrongly_empty() { return "{file.name} has 0 bytes in the catalog" }

  size = stored.sizes.get(file.name) else return "{file.name} isn't in storage"
  "{file.name} has {size.with_noun("byte", "bytes")} in storage, and should have {file.size.with_commas()}"
}

pub fn doubtful_date(date: DoubtfulDate) -> Text {
  "promised only from {timeline.format(date.created)}, when it was created,"
    + " but it has a file from {timeline.format(date.oldest_file)}"
}

fn positions(range: Range) -> Text { "positions [{range.start}, {range.end})" }

pub fn plan(title: Str, of: Era, moment: Moment, chosen: Plan) -> Text {
  proved require chosen.is_within(of)
  claim result.ends_with(lines(file_lines(of, chosen)))

  files = chosen.files(of)
  count = files.size.with_noun("file", "files")
  total = files.sum(file => file.size).with_noun("byte", "bytes")
  line("{title} can be restored to {timeline.format(moment)} from {count}, {total}")
    + lines(file_lines(of, chosen))
}

fn file_lines(of: Era, chosen: Plan) -> List<Text> {
  proved require chosen.is_within(of)
  claim result
    == chosen.backups.map(index => backup_line(of.backups[index]))
      + chosen.segments.flat_map(index => segment_lines(of.segments[index]))

  chosen.backups.map(index => backup_line(of.backups[index]))
    + chosen.segments.flat_map(index => segment_lines(of.segments[index]))
}

fn backup_line(of: Backup) -> Text {
  claim result
    == if of.parent is :nothing {
      "  full {of.file.size} {of.file.name}"
    } else {
      "  incremental {of.file.size} {of.file.name}"
    }

  kind = if of.parent is :nothing { "full" } else { "incremental" }
  "  {kind} {of.file.size} {of.file.name}"
}

fn segment_lines(of: Segment) -> List<Text> {
  claim result.size == if of.is_cut { 2 } else { 1 }
  claim result[0] == "  log {of.file.size} {of.file.name}"
  claim if of.is_cut { result[1] == "  stop at position {of.mark.position}" }

  var steps: List<Text> = ["  log {of.file.size} {of.file.name}"]
  if of.is_cut { steps.push("  stop at position {of.end()}") }
  steps
}

pub fn refusal(title: Str, moment: Moment, gap: Gap, stored: Inventory) -> Text {
  claim any causes(of, _, _) returned text { of == gap and result.ends_with(text) }

  line("{title} can't be restored to {timeline.format(moment)}") + causes(gap, stored, indent: "  ")
}

pub fn offers(of: Offers, asked: Moment, rewinds: Rewinds) -> Text {
  lines([
    offer_line(of.earlier, asked, :earlier, rewinds),
    offer_line(of.later, asked, :later, rewinds),
  ])
}

fn offer_line(offer: Moment?, asked: Moment, side: Side, rewinds: Rewinds) -> Text {
  moment = offer else return "no {side.name} moment can be restored"
  text = "nearest {side.name} moment that can be restored: {timeline.format(moment)}"
  if rewinds.era_at(moment) == rewinds.era_at(asked) { text } else { "{text}, across a rewind" }
}
