// restorable report CATALOG
// restorable plan CATALOG CUSTOMER DATABASE MOMENT
//
// Checks a backup catalog against the storage server at STORAGE_URL.
part plan_answers

import cli
import error
import io
import system
import ./catalog { Entry }
import ./database { Database }
import ./download
import ./era { Era, speaks_for }
import ./gaps
import ./history
import ./inventory { Inventory }
import ./knowledge { Knowledge }
import ./offers { Offers }
import ./plan { Plan }
import ./promise
import ./report { Subject }
import ./rows
import ./storage
import ./survey { Survey }
import ./wording

// Works out which moments each database can be restored to. STORAGE_URL names the storage server,
// and STORAGE_TOKEN is its token, if it needs one.
type Command =
  | report(catalog: cli.File, ReportOptions)  // list restorable periods and broken promises
  // list the smallest download that restores a moment
  | plan(catalog: cli.File, customer: Text, database: Text, moment: Moment)

data ReportOptions {
  as_of: Moment?,  // when the promised week ends, if not now
  archive_delay: promise.ArchiveDelay = 5m,  // how long a change may take to reach storage
  confirm_log: Bool,  // look up every log segment too, and don't believe the listing
}

Command is cli.Cli
ReportOptions is cli.Cli { as_of as "--as-of MOMENT" }

// What a command prints, and whether that's good news.
data Answer { text: Text, is_good: Bool }

table Trouble | exit_code: u8 {
  bad_input   | 2
  no_storage  | 3
  output_lost | 4
}

data Failure { trouble: Trouble, message: Text }

fn bad_input(message: Str) -> Failure { Failure { trouble: :bad_input, message } }

fn no_storage(e: error.Error) -> Failure {
  Failure { trouble: :no_storage, message: "can't tell what storage holds: {e.operator_message()}" }
}

fn read_catalog(file: cli.File) -> List<Entry> {
  claim if succeeds {
    any io.read(path, _) returned contents {
      path == file.path()
        and any catalog.parse(source) returned entries { source == contents and entries == result }
    }
  }

  source = io.read(file.path()) catch e { fail bad_input("{e}") }
  catalog.parse(source) catch e { fail bad_input("{file.text()}: {e.reason}") }
}

fn connect() -> storage.Storage {
  storage.configured() catch e { fail bad_input("{e}") }
}

// Finds out which of the subjects' files storage holds. Segments are too many to look up on every
// run, so the listing's word is taken for them unless `confirm_log` is set.
fn ask_storage(server: storage.Storage, subjects: [Subject], confirm_log: Bool) -> Inventory {
  claim if succeeds {
    every subject in subjects {
      if subject.contents is :sound(database) {
        storage.has_spoken_of_all(result, database)
          and storage.are_backups_looked_up(result, database)
          and if confirm_log { storage.is_log_looked_up(result, database) }
      }
    }
  }

  files = subjects.flat_map(subject => subject.files())
  if confirm_log { return server.look_up_all(files) }
  server.list_and_look_up(files, to_confirm: subjects.flat_map(subject => subject.backup_files()))
}

fn judge(take entries: List<Entry>) -> List<Subject> {
  claim result.size == (old entries).size
    and every index, entry in old entries { result[index].is_of(entry) }

  var subjects = List<Subject>()
  for done, entry in take entries {
    invariant subjects.size == done
      and every index, subject in subjects { subject.is_of((old entries)[index]) }

    subjects.push(Subject.of(entry, Clock.now()))
  }

  subjects
}

fn run_report(file: cli.File, options: ReportOptions) -> Answer {
  // The answer is the report on all of the catalog, by what storage said of all of its files.
  claim if succeeds {
    any report.write(subjects, stored, promised) returned written {
      result.text == written.text
        and result.is_good == written.is_all_kept
        and (any promise.promised_week(as_of, delay) returned week {
          week == promised
            and delay == options.archive_delay
            and (options.as_of is none or options.as_of == as_of)
        })
        and (any read_catalog(_) returned entries {
          subjects.size == entries.size
            and every index, entry in entries { subjects[index].is_of(entry) }
        })
        and every subject in subjects {
          if subject.contents is :sound(database) { storage.has_spoken_of_all(stored, database) }
        }
    }
  }

  // Good news means that at least one database was checked.
  claim if succeeds and result.is_good {
    any report.write(subjects, _, _) returned _ {
      any subject in subjects { subject.contents is :sound(_) }
    }
  }

  // The listing's word is never taken for a backup, or with --confirm-log for anything.
  claim before report.write(subjects, stored, _) {
    every subject in subjects {
      if subject.contents is :sound(database) {
        storage.are_backups_looked_up(stored, database)
          and if options.confirm_log { storage.is_log_looked_up(stored, database) }
      }
    }
  }

  claim if options.confirm_log { storage.is_listing_unread() }

  // Each database is as `Subject.of` judged it, so none is left unchecked without a flaw.
  claim before report.write(subjects, _, _) {
    every subject in subjects {
      any Subject.of(_, _) returned judged { identical(judged, subject) }
    }
  }

  server = connect()

  // The week is fixed first, so that a slow run doesn't ask more of the catalog than it could know.
  promised = promise.promised_week(options.as_of else Clock.now(), options.archive_delay)
  subjects = judge(read_catalog(file))

  stored = ask_storage(server, subjects, options.confirm_log) catch e { fail no_storage(e) }
  prove every subject in subjects {
    if subject.contents is :sound(database) { storage.has_spoken_of_all(stored, database) }
  }

  prove any read_catalog(_) returned entries {
    subjects.size == entries.size and every index, entry in entries { subjects[index].is_of(entry) }
  }

  prove subjects.size > 0
  written = report.write(subjects, stored, promised)
  prove if written.is_all_kept { subjects[0].contents is :sound(_) }
  Answer { text: written.text, is_good: written.is_all_kept }
}

fn run_plan(file: cli.File, customer: Str, name: Str, moment: Moment) -> Answer {
  // The answer is right for the database that was asked for.
  claim if succeeds {
    any Entry.to_database(_, _) returned database {
      is_cataloged(database, customer, name) and is_right_answer(result, database, moment)
    }
  }

  // A refusal takes in all that was learned while looking for its offers.
  claim before wording.offers(offered, asked, rewinds) {
    asked == moment
      and any Entry.to_database(_, _) returned database {
        rewinds == database.rewinds and is_refusal_informed(offered, database, moment)
      }
  }

  server = connect()
  entries = read_catalog(file)
  entry = entries.first_where(each => each.is_named(customer, name))
    else fail bad_input("{customer}/{name} isn't in the catalog")
  title = entry.title()
  database = entry.to_database(Clock.now()) catch e { fail bad_input("{title}: {e.reason}") }

  files = database.files()
  var known = Knowledge.as_cataloged(files)
  era = Era.at(database, moment)
  chosen = download.find(server, era, files, edit known, moment) catch e { fail no_storage(e) }

  proof speaks_for(era, database, known.stored, moment)
  prove storage.are_losses_looked_up(known.stored, database)
  if chosen is some(plan) {
    return Answer { text: wording.plan(title, era, moment, plan), is_good: true }
  }

  offered = offers.find(server, database, edit known, moment) catch e { fail no_storage(e) }

  proof speaks_for(era, database, known.stored, moment)
  prove storage.has_spoken_of_all(known.stored, database)
  prove known.matches_lookups()

  // The causes come after the search, which may find that more of the moment's files are gone.
  gap = gaps.explain_moment(Survey(era, known.stored), moment)
  refusal = wording.refusal(title, moment, gap, known.stored)
  Answer { text: refusal + wording.offers(offered, moment, database.rewinds), is_good: false }
}

// The answer is all that was printed, and the exit code says whether it's good news.
spec fn is_delivered(answer: Answer, exit_code: u8) -> Bool {
  io.printed() == answer.text and exit_code == if answer.is_good { 0 } else { 1 }
}

fn run(command: Command) -> u8 {
  claim if succeeds {
    (any run_report(_, _) returned answer { is_delivered(answer, result) })
      or any run_plan(_, _, _, _) returned answer { is_delivered(answer, result) }
  }

  answer = match command {
    :report(file, options) => run_report(file, options)
    :plan(file, customer, name, moment) => run_plan(file, customer, name, moment)
  }

  io.write_stdout(answer.text) catch e {
    fail Failure { trouble: :output_lost, message: "the output is incomplete: {e}" }
  }

  if answer.is_good { 0 } else { 1 }
}

fn main() -> u8 {
  // A run that has no answer can't pass for one that has.
  claim every run(_) returned exit_code { result == exit_code }
  claim if run failed _ { result >= 2 }

  command = cli.read<Command>("restorable") catch e { return cli.report(e) }
  run(command) catch failure {
    io.report(failure.trouble.exit_code, "restorable: {system.unquoted_line(failure.message)}")
  }
}
