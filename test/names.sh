#!/bin/sh
# Changes 1,000 employees' names twice, while they're in debt and late facts arrive. From then on,
# everything has to be printed as in a payroll that had their last names from the start.
set -eu
. "$(dirname "$0")/helpers.sh"

# Prints rows for names.csv, from names that begin with $2 to those that begin with $1.
renames() { seq 1000 | sed "s/.*/$1&,$2&/"; }

close_both() {
  for month_end in "$@"; do
    for payroll in steady renamed; do
      "$PROGRAM" close $payroll "2026-$month_end" > $payroll.txt
      "$PROGRAM" export $payroll "2026-$month_end" >> $payroll.txt
    done
  done
}

make_payrolls steady renamed
facts Cole 3 > steady/facts.csv
facts Ann 3 > renamed/facts.csv
close_both 01-31 02-28 03-31

facts Cole 1 > steady/facts.csv
facts Ann 1 > renamed/facts.csv
close_both 04-30

{ echo employee,formerly; renames Lee Ann; } > renamed/names.csv
close_both 05-31 06-30

{ echo employee,formerly; renames Cole Ann; renames Cole Lee; } > renamed/names.csv
facts Cole 0 > steady/facts.csv
facts Lee 0 > renamed/facts.csv
close_both 07-31
cmp steady.txt renamed.txt
[ "$(grep -c 'Adjustment for' renamed.txt)" -gt 5000 ]
[ "$(grep -c 'Owed from earlier runs  *-' renamed.txt)" -gt 500 ]

close_both 08-31
cmp steady.txt renamed.txt

"$PROGRAM" history steady Cole999 > steady.txt
for name in Ann999 Lee999 Cole999; do
  "$PROGRAM" history renamed $name > renamed.txt
  cmp steady.txt renamed.txt
done

# Without names.csv, each is three employees again, and that's the only cause of any adjustment.
rm renamed/names.csv
"$PROGRAM" preview renamed > parted.txt
adjustments=$(grep -c 'Adjustment for' parted.txt)
[ "$adjustments" -gt 10000 ]
[ "$(grep -A 1 'Adjustment for' parted.txt | grep -c 'names.csv no longer joins')" = "$adjustments" ]
[ "$(grep -c -e ' - salary is' -e ' - share is' -e 'facts dated' parted.txt)" = 0 ]
