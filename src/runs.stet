// Two digits match ninety centuries, so neighbors that fail for the same plain reason share a line.
import ./inscriptions { Version }
import ./readings { Reading, are_in_order }

// The readings of one version from `first` to `last`, which are the same if there's only one.
// Their years needn't be evenly spaced, so they're counted.
pub data Run { first: Reading, last: Reading, count: Int }

pub fn Run.is_one_reading(self) -> Bool { @first.year == @last.year }

pub spec fn Run.covers(self, version: Version, year: Int) -> Bool {
  version == @first.version and @first.year <= year <= @last.year
}

// Whether what's said of one reading is true of the other. Anything but these two reasons gives a
// reading's own days or its missing year, and so is true of that reading alone.
pub spec fn have_one_reason(a: Reading, b: Reading) -> Bool {
  a == b
    or (a.verdict is :outside_working_years(side, _)
      and b.verdict is :outside_working_years(other_side, _)
      and side == other_side)
    or (a.verdict == :unchecked(a.year) and b.verdict == :unchecked(b.year))
}

pub fn runs_of(readings: [Reading]) -> List<Run> {
  proved require are_in_order(readings)

  // No reading is left out.
  claim every reading in readings {
    any run in result { run.covers(reading.version, reading.year) }
  }

  // A run's reason is that of every reading that it covers.
  claim every run in result, reading in readings {
    if run.covers(reading.version, reading.year) { have_one_reason(run.first, reading) }
  }

  claim every run in result {
    readings.has(run.first)
      and readings.has(run.last)
      and run.covers(run.last.version, run.last.year)
  }

  var runs = List<Run>()
  for at, reading in readings {
    invariant if at > 0 { runs[runs.size - 1].last == readings[at - 1] }

    // The readings are in order, so a run that grows by one covers no other that it didn't before.
    invariant every run in runs, other in readings {
      if run.covers(other.version, other.year) { have_one_reason(run.first, other) }
    }

    invariant every run in runs {
      readings.has(run.first)
        and readings.has(run.last)
        and run.covers(run.last.version, run.last.year)
    }

    if not runs.is_empty() and can_share_a_line(runs[runs.size - 1].last, reading) {
      runs[runs.size - 1].last = reading
      runs[runs.size - 1].count += 1
    } else {
      runs.push(Run { first: reading, last: reading, count: 1 })
    }
  }

  runs
}

fn can_share_a_line(a: Reading, b: Reading) -> Bool {
  a.version == b.version and match (a.verdict, b.verdict) {
    (:outside_working_years(side, _), :outside_working_years(other_side, _)) => side == other_side
    (:unchecked(missing), :unchecked(other_missing)) =>
      missing == a.year and other_missing == b.year
    else => false
  }
}
