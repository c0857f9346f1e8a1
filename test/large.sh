#!/bin/sh
# Runs the built program on a large collection, with the longest solar table and working life.
set -e

awk 'BEGIN {
  print "{\"lunar\": {\"leap_years\": [2, 5, 7, 10, 13, 16, 18, 21, 24, 26, 29], \"margin_days\": 28,"
  print "\"month_lengths\": [30, 29, 30, 29, 30, 29, 30, 29, 30, 29, 30, 29]},"
  print "\"solar\": {\"month_lengths\": [31, 31, 31, 31, 31, 31, 30, 30, 30, 30, 30, 29], \"new_years\": {"
  for (year = 1; year <= 9000; year++)
    printf "\"%d\": \"%04d-03-21\"%s\n", year, year + 621, year < 9000 ? "," : "}}}"
}' > calendars.json
printf 'painter,from,to\nReza,1587,1635\nEveryone,622 CE,9999\n' > painters.csv
header=id,painter,year,month,day,weekday,calendar

# Of the two calendars, only the lunar one has a year ending in 45 while Reza worked.
{ echo $header; seq 100000 | sed 's/$/,Reza,45,,,,/'; } > many.csv
"$PROGRAM" --catalog --calendars calendars.json --painters painters.csv many.csv > catalog.csv
[ "$(grep -c ',"dated","1045 AH / 17 June 1635 to 4 June 1636 ' catalog.csv)" = 100000 ]

# Labels leave the other columns as they are, to the byte.
"$PROGRAM" --labels --calendars calendars.json --painters painters.csv many.csv > labels.csv
[ "$(grep -c ',"1045 AH / 1635–1636"$' labels.csv)" = 100000 ]
sed 's/,[^,]*$//' labels.csv | cmp - catalog.csv

# A weekday alone fits every year, apart from the last solar one, whose end the table doesn't give.
printf '%s\nA,Everyone,,,,Friday,\n' $header > vague.csv
"$PROGRAM" --calendars calendars.json --painters painters.csv vague.csv > report
[ "$(grep -c '^  fits ' report)" = 17999 ]
grep -q '^  unchecked  9000 SH: the solar table has no new year day for 9001$' report

# The most readings that a row can have: 9,000 years, 8 months, 4 days and 4 weekdays. The margin
# lets every lunar one fit, and each solar date fits one weekday at most.
printf '%s\nA,Everyone,,%s,%s,%s,\n' $header 'Rabi or Jumada or 7 or 8' '1 or 2 or 3 or 4' \
  'Mon or Tue or Wed or Thu' > worn.csv
"$PROGRAM" --calendars calendars.json --painters painters.csv worn.csv > report
[ "$(grep -c '^  fits .* AH / ' report)" = $((9000 * 6 * 4 * 4)) ]
[ "$(grep -cE '^  (fits|dropped) .* SH ' report)" = $((9000 * 2 * 4 * 4)) ]

# Its label names each year of both calendars once.
"$PROGRAM" --labels --calendars calendars.json --painters painters.csv worn.csv > labels.csv
tail -n 1 labels.csv | tr , '\n' | tail -n 1 | grep -oE '[0-9]+ [AS]H' > years
[ "$(wc -l < years)" -eq 18000 ]
[ "$(sort -u years | wc -l)" -eq 18000 ]

code=0
"$PROGRAM" --calendars calendars.json --painters many.csv many.csv > report 2> errors || code=$?
[ $code = 1 ]
[ ! -s report ]
grep -q "many.csv:1: there's no column named from" errors

# A catalog that couldn't be written isn't passed off as complete.
if [ -w /dev/full ]; then
  code=0
  "$PROGRAM" --catalog --calendars calendars.json --painters painters.csv many.csv > /dev/full 2> errors || code=$?
  [ $code = 3 ]
  grep -q '^tarikh: the output is incomplete' errors
fi
