// Sums up the readings of one inscription, as the report and the catalog give them.
import ./calendars { Calendar, Calendars }
import ./days { Span }
import ./readings { Inscription, WorkingYears, readings_of }
import ./runs { runs_of }
import ./wording

pub data Kept { catalog_date: Text, possible: Span, remarks: List<Text> }
pub data Dating { kept: List<Kept> = [], unchecked: List<Text> = [], dropped: List<Text> = [] }

pub table Status | title: Str {
  dated          | "dated"
  ambiguous      | "ambiguous"
  provisional    | "provisional"
  unchecked      | "unchecked"
  no_fit         | "no fit"
}

pub fn Dating.status(self) -> Status {
  // Nothing is presented as settled while a rival reading remains or couldn't be checked.
  claim (result is :dated) == (@kept.size == 1 and @unchecked.is_empty())
  claim (result is :no_fit) == (@kept.is_empty() and @unchecked.is_empty())

  if not @unchecked.is_empty() {
    return if @kept.is_empty() { :unchecked } else { :provisional }
  }

  match @kept.size {
    0 => :no_fit
    1 => :dated
    else => :ambiguous
  }
}

pub fn date(inscription: Inscription, working: WorkingYears, calendars: Calendars) -> Dating {
  var dating = Dating {}
  readings = readings_of(inscription, working, calendars)
  for run in runs_of(readings) {
    reading = run.first
    margin = calendars.margin(reading.calendar)
    match reading.verdict {
      :fits(fit) => {
        hijri = wording.hijri_date(reading.calendar, reading.year, inscription.part)
        dating.kept.push(Kept {
          catalog_date: "{hijri} / {wording.western_date(fit, inscription, margin)}",
          possible: fit.possible,
          remarks: wording.remarks(fit, inscription, working.days()),
        })
      }
      :unchecked(_) => dating.unchecked.push(wording.explain(run, inscription, margin))
      :outside_working_years(_, _) | :wrong_weekday(_) | :no_such_day(_) => {
        dating.dropped.push(wording.explain(run, inscription, margin))
      }
    }
  }

  if inscription.calendar is some(named) {
    for other in Calendar.all {
      if other == named { continue }
      dating.dropped.push(
        "{other.name} readings: the inscription names a {named.name} month or year"
      )
    }
  }

  dating.kept.sort_by(kept => kept.possible.first)
  dating
}
