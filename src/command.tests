// Runs the real main on a simulated machine, for main.tests and the main_*.tests beside it.
import csv
import server/scenarios { CommandResult, run_command }
import ./main

// All that the command is given. There are no default calendars, so each test names its own.
pub data Files { calendars: Text, painters: Text = usual_painters, inscriptions: Text }

pub const all_files = "--calendars c.json --painters p.csv in.csv"

pub const eleven_in_thirty = `"leap_years": [2, 5, 7, 10, 13, 16, 18, 21, 24, 26, 29]`

// These have 11 leap years in 30, a margin of 2 days and the solar years 1309 to 1311.
pub const short_calendars = short_calendars_with()

pub fn short_calendars_with(
  pattern: Str = eleven_in_thirty,
  margin_days: Int = 2,
  new_years: Str = `"1309": "1930-03-21", "1310": "1931-03-22", "1311": "1932-03-21"`,
) -> Text {
  """
    \{
      "lunar": \{
        {pattern},
        "month_lengths": [30, 29, 30, 29, 30, 29, 30, 29, 30, 29, 30, 29],
        "margin_days": {margin_days}
      },
      "solar": \{
        "month_lengths": [31, 31, 31, 31, 31, 31, 30, 30, 30, 30, 30, 29],
        "new_years": \{{new_years}}
      }
    }
    """
}

const usual_painters = painters_csv([
  "Reza Abbasi,1587,1635",
  "Muin,1635,1697",
  "Ali Ashraf,1690,1740",
  "Workshop,1885,1945",
])

pub const columns = "id,painter,year,month,day,weekday,calendar"

pub fn painters_csv(rows: [Str], header: Str = "painter,from,to") -> Text { csv_file(header, rows) }

pub fn inscriptions_csv(rows: [Str], header: Str = columns) -> Text { csv_file(header, rows) }

fn csv_file(header: Str, rows: [Str]) -> Text { "{header}\n" + rows.map(row => "{row}\n").join("") }

pub fn with_files(files: Files, scene: fn()) {
  scenarios.run(
    main.main,
    autostart: false,
    files: [
      ("c.json", files.calendars.bytes),
      ("p.csv", files.painters.bytes),
      ("in.csv", files.inscriptions.bytes),
    ],
    scene,
  )
}

pub fn run_on(files: Files, arguments: Str = all_files) -> CommandResult {
  var printed = CommandResult {}
  with_files(files, () => { printed = run_command(arguments) })
  printed
}

// The cells of the catalog, with its header first. The command has to succeed.
pub fn catalog_of(files: Files, flags: Str = "--catalog") -> List<List<Text>> {
  printed = run_on(files, "{flags} {all_files}")
  expect printed == CommandResult { stdout: printed.stdout }
  csv.rows(printed.stdout, ',')
}

pub fn expect_report(files: Files, report: Str) {
  expect run_on(files) == CommandResult { stdout: report }
}

// Expects just this complaint, and no report, catalog or labels.
pub fn expect_refusal(files: Files, complaint: Str) {
  for flags in ["", "--catalog", "--labels"] {
    expect run_on(files, "{flags} {all_files}")
      == CommandResult { exit_code: 1, stderr: "tarikh: {complaint}\n" }
  }
}
