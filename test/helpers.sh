# The setup that names.sh and recovery.sh share: 1,000 employees who have saved too much.

# Makes each of these payrolls, with the example's plan and a limit of 75.00 on recovery.
make_payrolls() {
  for payroll in "$@"; do
    mkdir "$payroll"
    sed 's/cap .* per year/& recover 75 per period/' "$(dirname "$0")/../example/plan.txt" \
      > "$payroll/plan.txt"
  done
}

# Prints the facts, in which names begin with $1, and everyone's share is $2 points too high.
facts() {
  awk -v prefix="$1" -v excess="$2" 'BEGIN {
    print "employee,date,fact,value"
    for (n = 1; n <= 1000; n++) {
      printf "%s%d,2026-01-01,salary,%d\n", prefix, n, 30000 + n * 237
      printf "%s%d,2026-01-01,share,%d%%\n", prefix, n, n % 5 + excess
    }
  }'
}
