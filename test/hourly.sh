#!/bin/sh
# Pays 1,000 listed employees by the hour for half a year. Their raises and a day of their hours are
# only entered before the last run, and the receipts have to add up to each day's wage times hours.
set -eu

mkdir shop
cat > shop/plan.txt <<'PLAN'
periods monthly from 2026-01-01
fact wage
event hours
contribution pay = sum_days(wage * hours)
PLAN
awk 'BEGIN { for (n = 1; n <= 1000; n++) print "E" n }' > shop/employees.txt

# Prints the facts, with the late ones if $1 is 1, and saves what they come to in the file owed.
facts() {
  awk -v with_late="$1" 'BEGIN {
    print "employee,date,fact,value"
    for (n = 1; n <= 1000; n++) {
      wage = 15 + n % 30
      printf "E%d,2026-01-01,wage,%d\n", n, wage
      for (month = 1; month <= 6; month++) for (day = 1; day <= 28; day++) {
        if (with_late && month == 2 && day == n % 28 + 1) {
          wage += 3
          printf "E%d,2026-02-%02d,wage,%d\n", n, day, wage
        }
        if (day % 7 < 2 || (!with_late && month == 3 && day == 10)) continue
        hours = (n + day) % 10 + 1
        printf "E%d,2026-%02d-%02d,hours,%d\n", n, month, day, hours
        owed += wage * hours
      }
    }
    printf "%.2f\n", owed > "owed"
  }'
}

facts 0 > shop/facts.csv
for month_end in 01-31 02-28 03-31 04-30 05-31 06-30; do
  if [ $month_end = 06-30 ]; then facts 1 > shop/facts.csv; fi
  "$PROGRAM" close shop "2026-$month_end" > printed
  cmp printed "shop/receipts/2026-$month_end.txt"
done

# A receipt's last line is what's due for all employees.
for receipt in shop/receipts/*; do tail -n 1 "$receipt"; done |
  awk '{ paid += $NF } END { printf "%.2f\n", paid }' > paid
cmp owed paid
