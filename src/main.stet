// restorable report CATALOG
// restorable plan CATALOG CUSTOMER DATABASE MOMENT
//
// Checks a backup catalog against the storage server at STORAGE_URL.
import cli
import error
import io
import system
import ./catalog { Entry }
import ./download
import ./promise
import ./report { Subject }
import ./storage
import ./survey { Survey }

// Works out which moments each database can be restored to. STORAGE_URL names the storage server,
// and STORAGE_TOKEN is its token, if it needs one.
type Command =
  | report(catalog: cli.File, ReportOptions)  // list restorable periods and broken promises
  // list the smallest download that restores a moment
  | plan(catalog: cli.File, customer: Text, database: Text, moment: Moment)

data ReportOptions {
  as_of: Moment?,                            // when the promised week ends, if not now
  archive_delay: promise.ArchiveDelay = 5m,  // how long a change may take to reach storage
}

Command is cli.Cli
ReportOptions is cli.Cli { as_of as "--as-of MOMENT" }

// What a command prints, and whether that's good news.
data Answer { text: Text, is_good: Bool }

table Trouble | exit_code: u8 {
  bad_input   | 2
  no_storage  | 3
  output_lost | 4
}

data Failure { trouble: Trouble, message: Text }

fn bad_input(message: Str) -> Failure { Failure { trouble: :bad_input, message } }

fn no_storage(e: error.Error) -> Failure {
  Failure { trouble: :no_storage, message: "can't tell what storage holds: {e.operator_message()}" }
}

fn read_catalog(file: cli.File) -> List<Entry> {
  source = io.read(file.path()) catch e { fail bad_input("{e}") }
  catalog.parse(source) catch e { fail bad_input("{file.text()}: {e.reason}") }
}

fn connect() -> storage.Storage {
  storage.configured() catch e { fail bad_input("{e}") }
}

fn run_report(file: cli.File, options: ReportOptions) -> Answer {
  server = connect()

  // The week is fixed first, so that a slow run doesn't ask more of the catalog than it could know.
  promised = promise.promised_week(options.as_of else Clock.now(), options.archive_delay)
  var subjects = List<Subject>()
  for entry in take read_catalog(file) { subjects.push(Subject.of(entry, Clock.now())) }

  files = subjects.flat_map(subject => subject.files())
  stored = server.take_inventory(files) catch e { fail no_storage(e) }
  written = report.write(subjects, stored, promised)
  Answer { text: written.text, is_good: written.is_all_kept }
}

fn run_plan(file: cli.File, customer: Str, name: Str, moment: Moment) -> Answer {
  server = connect()
  entries = read_catalog(file)
  entry = entries.first_where(each => each.is_named(customer, name))
    else fail bad_input("{customer}/{name} isn't in the catalog")
  title = entry.title()
  database = entry.to_database(Clock.now()) catch e { fail bad_input("{title}: {e.reason}") }

  var stored = server.take_inventory(database.files()) catch e { fail no_storage(e) }
  chosen = download.confirmed_plan(server, database, edit stored, moment) catch e {
    fail no_storage(e)
  }

  if chosen is some(plan) {
    Answer { text: download.describe(title, database, moment, plan), is_good: true }
  } else {
    Answer {
      text: download.explain_refusal(title, Survey(database, stored), moment),
      is_good: false,
    }
  }
}

fn run(command: Command) -> u8 {
  answer = match command {
    :report(file, options) => run_report(file, options)
    :plan(file, customer, name, moment) => run_plan(file, customer, name, moment)
  }

  io.write_stdout(answer.text) catch e {
    fail Failure { trouble: :output_lost, message: "the output is incomplete: {e}" }
  }

  if answer.is_good { 0 } else { 1 }
}

fn main() -> u8 {
  command = cli.read<Command>("restorable") catch e { return cli.report(e) }
  run(command) catch failure {
    io.report(failure.trouble.exit_code, "restorable: {system.unquoted_line(failure.message)}")
  }
}
