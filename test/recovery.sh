#!/bin/sh
# Finds in April that 1,000 employees saved too much since January, and takes it back in
# instalments. The exports have to add up to those of a payroll that knew from the start, plus
# what's still owed.
set -eu
. "$(dirname "$0")/helpers.sh"

# Prints the facts, in which everyone's share is $1 points too high. Every tenth leaves in June.
with_leavers() {
  facts E "$1"
  seq 3 10 1000 | sed 's/.*/E&,2026-06-15,salary,0/'
}

make_payrolls prompt late
with_leavers 0 > prompt/facts.csv
with_leavers 3 > late/facts.csv

for month_end in 01-31 02-28 03-31 04-30 05-31 06-30 07-31 08-31 09-30 10-31 11-30 12-31; do
  if [ $month_end = 04-30 ]; then with_leavers 0 > late/facts.csv; fi
  for payroll in prompt late; do
    "$PROGRAM" close $payroll "2026-$month_end" > printed
    "$PROGRAM" export $payroll "2026-$month_end" > exported
    tail -n +2 exported | tr -d . >> $payroll.cents
  done
done

# Prints all that was due less what's still owed, for each employee and contribution.
totals() {
  awk -F , '
    { total[$2 " " $3] += $8 - ($1 == "2026-12-31" ? $7 : 0) }
    END { for (key in total) if (total[key]) print key, total[key] }
  ' "$1" | sort
}

totals prompt.cents > prompt.totals
totals late.cents > late.totals
cmp prompt.totals late.totals
[ "$(wc -l < late.totals)" = 1600 ]

# No run took back over 75.00, so some are still in debt.
[ "$(awk -F , '$4 - $8 > 7500' late.cents | wc -l)" = 0 ]
[ "$(awk -F , '$1 == "2026-12-31" && $7 > 0' late.cents | wc -l)" -gt 500 ]
