// What can be read of an inscription, and the ways in which its choices combine.
import ./calendars { Calendar }
import ./days { Weekday }
import ./months { DayOfMonth, Month, Part }
import ./years { YearDigits }

// A name gives away the calendar, and a number doesn't.
pub data MonthChoice { month: Month, calendar: Calendar? = none }

pub fn MonthChoice.holds_for(self, calendar: Calendar) -> Bool {
  @calendar is none or @calendar == calendar
}

// Each list has the choices in one cell, in any order and perhaps repeated.
pub data Inscription {
  years: List<YearDigits>,  // A blank year is one choice, with no digits.
  months: List<MonthChoice> = [],
  days: List<DayOfMonth> = [],
  weekdays: List<Weekday> = [],
  calendar: Calendar? = none,  // This is the column, whatever the months' names say.
}

// One way to read all of an inscription but its year.
pub data Version { calendar: Calendar, part: Part, weekday: Weekday? }

// Whether the version takes one choice from each cell that isn't blank, all in its own calendar.
pub spec fn Inscription.could_say(self, version: Version) -> Bool {
  (@calendar is none or @calendar == version.calendar)
    and @could_name(version.calendar, version.part)
    and if version.weekday is some(weekday) { @weekdays.has(weekday) } else { @weekdays.is_empty() }
}

spec fn Inscription.could_name(self, calendar: Calendar, part: Part) -> Bool {
  match part {
    :whole_year => @months.is_empty()
    :month(month) => @has_month(calendar, month) and @days.is_empty()
    :day(month, day) => @has_month(calendar, month) and @days.has(day)
  }
}

spec fn Inscription.has_month(self, calendar: Calendar, month: Month) -> Bool {
  any choice in @months {
    choice.month == month and (choice.calendar is none or choice.calendar == calendar)
  }
}

pub fn Inscription.allows(self, calendar: Calendar) -> Bool {
  // A calendar is only ruled out if no combination of the choices is in it.
  claim every version: Version {
    if @could_say(version) and version.calendar == calendar { result }
  }

  (@calendar is none or @calendar == calendar)
    and (@months.is_empty() or @months.any(choice => choice.holds_for(calendar)))
}

pub fn Inscription.versions(self) -> List<Version> {
  // Every combination of the choices is there, once, and nothing else is.
  claim every version: Version { result.has(version) == @could_say(version) }
  claim every later in 0..result.size, earlier in 0..later { result[earlier] != result[later] }

  combinations = @versions_in(:lunar) + @versions_in(:solar)
  var all = List<Version>()
  for at, combination in combinations {
    invariant every version: Version { all.has(version) == combinations[..at].has(version) }

    all.push_unique(combination)
  }

  all
}

fn Inscription.versions_in(self, calendar: Calendar) -> List<Version> {
  claim every version: Version {
    result.has(version) == (version.calendar == calendar and @could_say(version))
  }

  // A calendar that isn't ruled out always has something to judge.
  claim result.is_empty() == not @allows(calendar)

  if not @allows(calendar) { return [] }
  prove every choice in @months {
    if choice.holds_for(calendar) {
      @could_name(
        calendar,
        if @days.is_empty() { :month(choice.month) } else { :day(choice.month, @days[0]) },
      )
    }
  }

  prove if @months.is_empty() { @could_name(calendar, :whole_year) }

  @parts(calendar).flat_map(part => {
    if @weekdays.is_empty() { return [Version { calendar, part, weekday: none }] }
    @weekdays.map(weekday => Version { calendar, part, weekday })
  })
}

fn Inscription.parts(self, calendar: Calendar) -> List<Part> {
  claim every part: Part { result.has(part) == @could_name(calendar, part) }

  if @months.is_empty() { return [:whole_year] }
  var parts = List<Part>()
  for choice in @months {
    if not choice.holds_for(calendar) { continue }
    if @days.is_empty() { parts.push(:month(choice.month)) }
    for day in @days { parts.push(:day(choice.month, day)) }
  }

  parts
}
