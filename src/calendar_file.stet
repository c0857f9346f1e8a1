// Reads the JSON file in which the cataloger describes both calendars.
import json { Json }
import time
import ./calendars { Calendars }
import ./days { Day }
import ./lunar { Lunar, Rules }
import ./months { Year, max_year }
import ./solar { Solar, SolarMonths }

data CalendarFile is Json { lunar: Rules, solar: SolarSection }
data SolarSection { month_lengths: SolarMonths, new_years: Map<Text, time.Date> }

pub data BadCalendars { message: Text }

pub fn parse(text: Str) -> Calendars {
  file = json.decode_strict<CalendarFile>(text) catch e { fail BadCalendars { message: "{e}" } }

  var new_years = Map<Int, Day>()
  for key, date in file.solar.new_years { new_years[table_year(key)] = date.day_number() }

  solar = Solar(file.solar.month_lengths, new_years) catch e {
    fail BadCalendars { message: e.explain() }
  }

  Calendars { lunar: Lunar(file.lunar), solar }
}

// Only one spelling is allowed, so that "01310" can't quietly replace "1310".
fn table_year(key: Str) -> Year {
  if key.to_int() is some(year) and 1 <= year <= max_year and key == "{year}" { return year }
  fail BadCalendars { message: "\"{key}\" in new_years isn't a year from 1 to {max_year}" }
}
