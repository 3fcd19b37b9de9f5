// Writes the report on every database in the catalog.
import ./catalog { Entry }
import ./database { Database, File }
import ./gaps
import ./inventory { Inventory }
import ./promise
import ./survey { Survey }
import ./timeline { Period }
import ./wording { line }

pub type Contents = sound(Database) | unsound(reason: Text)

pub data Subject { title: Text, contents: Contents }

pub fn Subject.of(entry: Entry, now: Moment) -> Subject {
  contents = Contents.sound(entry.to_database(now)) catch e { :unsound(e.reason) }
  Subject { title: entry.title(), contents }
}

pub fn Subject.files(self) -> List<File> {
  match @contents {
    :sound(database) => database.files()
    :unsound(_) => []
  }
}

table Verdict | heading: Str {
  kept        | "promise kept"
  broken      | "PROMISE BROKEN"
  unchecked   | "NOT CHECKED"
}

data Section { verdict: Verdict, details: Text }

pub data Report { text: Text, is_all_kept: Bool }

pub fn write(subjects: [Subject], stored: Inventory, promised: Period) -> Report {
  claim result.is_all_kept == every subject in subjects {
    subject.contents is :sound(database) and promise.is_kept(database, stored, promised)
  }

  sections = subjects.map(subject => section(subject.contents, stored, promised))

  var text = line("Promised: {wording.period(promised)}")
  for index, each in sections {
    text += "\n" + line("{subjects[index].title}: {each.verdict.heading}") + each.details
  }

  text += "\n" + summary(sections)
  Report { text, is_all_kept: sections.all(each => each.verdict is :kept) }
}

fn section(contents: Contents, stored: Inventory, promised: Period) -> Section {
  claim (result.verdict is :kept)
    == (contents is :sound(database) and promise.is_kept(database, stored, promised))

  match contents {
    :unsound(reason) => Section { verdict: :unchecked, details: line("  in the catalog, {reason}") }
    :sound(database) => {
      found = Survey(database, stored)
      breaches = promise.breaches(found, promised)
      verdict: Verdict = if breaches.is_empty() { :kept } else { :broken }
      Section { verdict, details: details(found, breaches) }
    }
  }
}

fn details(found: Survey, breaches: [gaps.Gap]) -> Text {
  var text = ""
  for period in found.restorable_periods() { text += line("  restorable {wording.period(period)}") }
  if text.is_empty() { text += line("  nothing is restorable") }

  for gap in breaches {
    text += line("  gap {wording.period(gap.period)}")
    text += wording.causes(gap, found.inventory, indent: "    ")
  }

  for file in gaps.other_missing_files(found, breaches) {
    text += line("  warning: {wording.missing_file(file, found.inventory)}")
  }

  text
}

fn summary(sections: [Section]) -> Text {
  kept = sections.count(each => each.verdict is :kept)
  broken = sections.count(each => each.verdict is :broken)
  unchecked = sections.count(each => each.verdict is :unchecked)
  total = sections.size.with_noun("database", "databases")
  line("{total}: {kept} kept, {broken} broken, {unchecked} not checked")
}
