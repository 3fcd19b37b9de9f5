// restorable CATALOG
//
// Checks a backup catalog.
import cli
import io
import system
import ./catalog

// Checks a backup catalog.
data Options { catalog: cli.File }

Options is cli.Cli { catalog as "CATALOG" }

fn main() -> u8 {
  options = cli.read<Options>("restorable") catch e { return cli.report(e) }
  source = io.read(options.catalog.path()) catch e { return io.report(2, "restorable: {e}") }
  entries = catalog.parse(source) catch e {
    return io.report(2, "restorable: {system.unquoted_line(e.reason)}")
  }

  for entry in entries {
    _ = entry.to_database(Clock.now()) catch e {
      return io.report(2, "restorable: {system.unquoted_line("{entry.title()}: {e.reason}")}")
    }
  }

  0
}
