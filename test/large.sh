#!/bin/sh
# Runs a year of pay for 1,000 employees twice. One payroll knows about everyone's February raise
# from the start, and the other only hears of it in December. They have to end up the same.
set -eu

# Prints the facts, with the raises if $1 is 1.
facts() {
  awk -v with_raises="$1" 'BEGIN {
    print "employee,date,fact,value"
    for (n = 1; n <= 1000; n++) {
      printf "E%d,2026-01-%02d,salary,%d\n", n, n % 28 + 1, 30000 + n * 237
      printf "E%d,2026-01-01,share,%d%%\n", n, n % 17
      if (with_raises) printf "E%d,2026-02-%02d,salary,%d\n", n, n % 28 + 1, 33333 + n * 251
    }
  }'
}

for payroll in prompt late; do
  mkdir $payroll
  sed 's/periods monthly/periods semimonthly/; s|salary / 12|salary / 24|' \
    "$(dirname "$0")/../example/plan.txt" > $payroll/plan.txt
done
facts 1 > prompt/facts.csv
facts 0 > late/facts.csv

for month_end in 01-31 02-28 03-31 04-30 05-31 06-30 07-31 08-31 09-30 10-31 11-30 12-31; do
  if [ $month_end = 12-31 ]; then facts 1 > late/facts.csv; fi
  for day in "${month_end%-*}-15" $month_end; do
    for payroll in prompt late; do
      "$PROGRAM" close $payroll "2026-$day" >> $payroll.txt
    done
  done
done

# Adds up, in cents, the printed amounts for each employee and period.
printed_totals() {
  awk '
    function add(period) {
      saving = $(NF - 1); matched = $NF
      sub(/\./, "", saving); sub(/\./, "", matched)
      savings[employee " " period] += saving; matches[employee " " period] += matched
    }
    /^Pay run/ { current = $6 }
    /^[A-Z]/ { employee = $1 }
    /^  This period/ && employee != "All" { add(current) }
    /^  Adjustment for/ { add($5) }
    END { for (key in savings) if (savings[key] || matches[key]) print key, savings[key], matches[key] }
  ' "$1" | sort
}

printed_totals prompt.txt > prompt.totals
printed_totals late.txt > late.totals
cmp prompt.totals late.totals
[ "$(wc -l < late.totals)" -gt 15000 ]
[ "$(grep -c 'Adjustment for' late.txt)" -gt 10000 ]
[ "$(grep -c 'Adjustment for' prompt.txt)" = 0 ]

"$PROGRAM" preview late > next.txt
[ "$(grep -c 'Adjustment for' next.txt)" = 0 ]
