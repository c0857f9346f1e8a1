// The two calendars side by side.
import ./days { Span }
import ./lunar { Lunar, Margin }
import ./months { Part, Placement, Year }
import ./solar { Solar }

pub table Calendar | era: Str {
  lunar            | "AH"
  solar            | "SH"
}

pub data Calendars { lunar: Lunar, solar: Solar }

pub fn Calendars.place(self, calendar: Calendar, year: Year, part: Part) -> Placement {
  claim if calendar is :lunar { result == @lunar.place(year, part) }
  claim if calendar is :solar { result == @solar.place(year, part) }

  match calendar {
    :lunar => @lunar.place(year, part)
    :solar => @solar.place(year, part)
  }
}

pub fn Calendars.margin(self, calendar: Calendar) -> Margin {
  claim result == if calendar is :solar { 0 } else { @lunar.rules.margin_days }

  match calendar {
    :lunar => @lunar.rules.margin_days
    :solar => 0
  }
}

// The days that a year can't reach beyond, for ruling out a reading that has no date.
pub fn Calendars.outer_bounds(self, calendar: Calendar, year: Year) -> Span {
  match calendar {
    :lunar => @lunar.layout(year).whole().widened(@margin(calendar))
    :solar => solar.outer_bounds(year)
  }
}
