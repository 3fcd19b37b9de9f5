// Writes the report on every database in the catalog.
import ./blame
import ./catalog { Entry }
import ./database { Database, File }
import ./gaps { Gap }
import ./history { is_restorable }
import ./inventory { Inventory }
import ./promise { DoubtfulDate }
import ./rewinds { Rewind }
import ./rows
import ./rules { is_stored }
import ./survey
import ./timeline { Period }
import ./wording { line }

pub type Contents = sound(Database) | unsound(reason: Text)

pub data Subject { title: Text, contents: Contents }

pub spec fn Subject.is_of(self, entry: Entry) -> Bool {
  @title == "{entry.customer}/{entry.name}"
    and if @contents is :sound(database) { rows.are_read_as(entry, database) }
}

pub fn Subject.of(entry: Entry, now: Moment) -> Subject {
  claim result.is_of(entry) and (result.contents is :sound(_)) == rows.are_sound(entry, now)

  contents = Contents.sound(entry.to_database(now)) catch e { :unsound(e.reason) }
  Subject { title: entry.title(), contents }
}

pub fn Subject.files(self) -> List<File> {
  claim if @contents is :sound(of) { result == database.files_of(of.backups, of.segments) }

  match @contents {
    :sound(database) => database.files()
    :unsound(_) => []
  }
}

pub fn Subject.backup_files(self) -> List<File> {
  match @contents {
    :sound(database) => database.backups.map(backup => backup.file)
    :unsound(_) => []
  }
}

table Verdict | heading: Str {
  kept        | "promise kept"
  broken      | "PROMISE BROKEN"
  unchecked   | "NOT CHECKED"
}

// Something that's printed under a database's heading.
type Finding =
  | flaw(reason: Text)
  | restorable(Period)
  | nothing_restorable
  | gap(Gap)
  | doubtful_date(DoubtfulDate)
  | warning(File)

data Section { title: Text, verdict: Verdict, rewinds: List<Rewind> = [], findings: List<Finding> }

pub data Report { text: Text, is_all_kept: Bool }

// The findings have every restorable moment and every gap in the promise, with its causes, a
// doubtful date if there is one, and every other missing file. They say nothing that's false.
spec fn are_true(findings: [Finding], of: Database, stored: Inventory, promised: Period) -> Bool {
  (every moment: Moment {
    (any finding in findings {
      finding is :restorable(period) and period.first <= moment <= period.last
    }) == is_restorable(of, stored, moment)
  })
    and (every moment: Moment {
      (any finding in findings {
        finding is :gap(gap) and gap.period.first <= moment <= gap.period.last
      }) == (promise.is_owed(of, promised, moment) and not is_restorable(of, stored, moment))
    })
    and findings.has(:nothing_restorable)
      == (every moment: Moment { not is_restorable(of, stored, moment) })
    and (every date: DoubtfulDate {
      findings.has(:doubtful_date(date)) == promise.is_doubtful(date, of, promised)
    })
    and (every finding in findings {
      match finding {
        :flaw(_) => false
        :gap(gap) => blame.is_explained(gap, of, stored)
        :warning(file) =>
          database.files_of(of.backups, of.segments).has(file) and not is_stored(stored, file)
        :restorable(_) | :nothing_restorable | :doubtful_date(_) => true
      }
    })
    and every file in database.files_of(of.backups, of.segments) {
      is_stored(stored, file) or findings.has(:warning(file)) or any finding in findings {
        finding is :gap(gap) and blame.names_file(gap.causes, file.name)
      }
    }
}

// Periods are oldest first, and never overlap or touch. The same goes for gaps.
spec fn are_in_order(findings: [Finding]) -> Bool {
  every later in 0..findings.size {
    every earlier in 0..later {
      match (findings[earlier], findings[later]) {
        (:restorable(one), :restorable(other)) => one.last + 1us < other.first
        (:gap(one), :gap(other)) => one.period.last + 1us < other.period.first
        else => true
      }
    }
  }
}

spec fn Section.is_true(self, subject: Subject, stored: Inventory, promised: Period) -> Bool {
  @title == subject.title and match subject.contents {
    :unsound(reason) =>
      @verdict is :unchecked and @rewinds.is_empty() and @findings == [Finding.flaw(reason)]
    :sound(of) => @verdict
        == (if promise.is_kept(of, stored, promised) { Verdict.kept } else { Verdict.broken })
      and @rewinds == of.rewinds.all
      and are_true(@findings, of, stored, promised)
      and are_in_order(@findings)
  }
}

pub fn write(subjects: [Subject], stored: Inventory, promised: Period) -> Report {
  claim result.is_all_kept == every subject in subjects {
    subject.contents is :sound(database) and promise.is_kept(database, stored, promised)
  }

  // What's put into words is one true section for each database, in order.
  claim any page(sections, sizes, period) returned text {
    text == result.text
      and identical(sizes, stored)
      and period == promised
      and sections.size == subjects.size
      and every index, each in sections { each.is_true(subjects[index], stored, promised) }
  }

  sections = subjects.map(subject => section(subject, stored, promised))
  Report {
    text: page(sections, stored, promised),
    is_all_kept: sections.all(each => each.verdict is :kept),
  }
}

fn section(subject: Subject, stored: Inventory, promised: Period) -> Section {
  claim result.is_true(subject, stored, promised)

  match subject.contents {
    :unsound(reason) => Section {
      title: subject.title,
      verdict: :unchecked,
      findings: [:flaw(reason)],
    }
    :sound(database) => {
      found = promise.assess(database, stored, promised)
      verdict: Verdict = if found.gaps.is_empty() { :kept } else { :broken }
      prove if found.periods.first() is some(period) {
        survey.is_during(found.periods, period.first)
      }

      doubt = promise.doubtful_date(database, promised)
      missing = gaps.other_missing_files(database, stored, found.gaps)
      findings = list_findings(found.periods, found.gaps, doubt, missing)
      Section { title: subject.title, verdict, rewinds: database.rewinds.all, findings }
    }
  }
}

fn list_findings(
  periods: [Period],
  breaches: [Gap],
  doubt: DoubtfulDate?,
  missing: [File],
) -> List<Finding> {
  proved require survey.are_separate(periods) and gaps.are_separate(breaches)
  claim are_in_order(result)
  claim every finding in result {
    match finding {
      :flaw(_) => false
      :restorable(period) => periods.has(period)
      :nothing_restorable => periods.is_empty()
      :gap(gap) => breaches.has(gap)
      :doubtful_date(date) => doubt == date
      :warning(file) => missing.has(file)
    }
  }

  claim every period in periods { result.has(:restorable(period)) }
  claim if periods.is_empty() { result.has(:nothing_restorable) }
  claim every gap in breaches { result.has(:gap(gap)) }
  claim if doubt is some(date) { result.has(:doubtful_date(date)) }
  claim every file in missing { result.has(:warning(file)) }

  var findings = periods.map(period => Finding.restorable(period))
  if findings.is_empty() { findings.push(:nothing_restorable) }
  findings += breaches.map(gap => Finding.gap(gap))
  if doubt is some(date) { findings.push(:doubtful_date(date)) }
  findings + missing.map(file => Finding.warning(file))
}

fn page(sections: [Section], stored: Inventory, promised: Period) -> Text {
  var text = line("Promised: {wording.period(promised)}")
  for each in sections {
    text += "\n" + line("{each.title}: {each.verdict.heading}")
    for rewind in each.rewinds { text += line("  {wording.rewind(rewind)}") }
    for finding in each.findings { text += words(finding, stored) }
  }

  text + "\n" + summary(sections)
}

fn words(finding: Finding, stored: Inventory) -> Text {
  match finding {
    :flaw(reason) => line("  in the catalog, {reason}")
    :restorable(period) => line("  restorable {wording.period(period)}")
    :nothing_restorable => line("  nothing is restorable")
    :gap(gap) =>
      line("  gap {wording.period(gap.period)}") + wording.causes(gap, stored, indent: "    ")
    :doubtful_date(date) => line("  warning: {wording.doubtful_date(date)}")
    :warning(file) => line("  warning: {wording.missing_file(file, stored)}")
  }
}

fn summary(sections: [Section]) -> Text {
  kept = sections.count(each => each.verdict is :kept)
  broken = sections.count(each => each.verdict is :broken)
  unchecked = sections.count(each => each.verdict is :unchecked)
  total = sections.size.with_noun("database", "databases")
  line("{total}: {kept} kept, {broken} broken, {unchecked} not checked")
}
