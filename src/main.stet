// Reads the cataloger's three files, and prints the dates. Nothing is printed if a file has a
// mistake.
must only panic explicitly

import cli
import io
import system
import time
import ./calendar_file { BadCalendars }
import ./catalog
import ./dating
import ./entries
import ./painters { Painters }
import ./report
import ./sheet { Mistakes }

// Dates inscribed paintings under the lunar and solar Hijri calendars.
data Options {
  inscriptions: cli.File,  // CSV with id, painter, year, month, day, weekday and calendar
  calendars: cli.File,     // JSON with the leap pattern, margin, month lengths and solar new years
  painters: cli.File?,     // CSV with painter, from and to, in Western years
  catalog: Bool,           // print catalog rows as CSV, in place of the report
  labels: Bool,            // print the catalog, with a last column for each painting's wall label
}

Options is cli.Cli { inscriptions as "INSCRIPTIONS" }

type Output = report | catalog(catalog.Columns)

fn Options.output(self) -> Output {
  if @labels { return :catalog(:with_label) }
  if @catalog { :catalog(:without_label) } else { :report }
}

type Failure = mistakes(List<Text>) | unreadable(Text) | output_lost(Text)

fn load<T: Owned>(file: cli.File, parse: fn(Str) -> T fails BadCalendars | Mistakes) -> T {
  text = io.read_text(file.path()) catch e { fail Failure.unreadable("{e}") }
  parse(text) catch e {
    fail Failure.mistakes(match e {
      BadCalendars(bad) => ["{file.text()}: {bad.message}"]
      Mistakes(all) => all.found.map(each => "{file.text()}:{each.line}: {each.message}")
    })
  }
}

fn run(options: Options) {
  calendars = load(options.calendars, calendar_file.parse)
  known = if options.painters is some(file) { load(file, painters.parse) } else { Painters() }
  all_entries = load(options.inscriptions, text => entries.parse(text, known))
  this_year = time.date(Clock.now()).year
  output = options.output()

  io.with_stdout(add => {
    if output is :catalog(columns) { add(catalog.header(columns)) }
    for index, entry in all_entries {
      working = entry.working_years(this_year)
      dated = dating.date(entry.inscription, working, calendars)
      match output {
        :catalog(columns) => add(catalog.row(columns, entry, working, dated))
        :report => {
          if index > 0 { add("\n") }
          add(report.paragraph(entry, working, dated))
        }
      }
    }
  }) catch e {
    fail Failure.output_lost("the output is incomplete: {e}")
  }
}

fn complain(exit_code: u8, messages: [Text]) -> u8 {
  for message in messages {
    _ = io.report(exit_code, "tarikh: {system.unquoted_line(message)}")
  }

  exit_code
}

fn main() -> u8 {
  options = cli.read<Options>("tarikh") catch e { return cli.report(e) }
  run(options) catch failure {
    return match failure {
      :mistakes(messages) => complain(1, messages)
      :unreadable(message) => complain(2, [message])
      :output_lost(message) => complain(3, [message])
    }
  }

  0
}
