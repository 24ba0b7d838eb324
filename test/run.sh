#!/bin/sh
# Tests the output and exit codes of the built program, $PROGRAM. It runs in an empty folder.
set -eu

# Runs a command, saves what it prints in the files out and err, and checks its exit code.
expect_exit() {
  expected_code=$1
  shift
  code=0
  "$@" > out 2> err || code=$?
  if [ "$code" != "$expected_code" ]; then
    echo "$*: expected exit code $expected_code, but got $code: $(cat err)"
    exit 1
  fi
}

expect_text() {
  grep -qF -- "$2" "$1" || { echo "expected '$2' in $1, but got: $(cat "$1")"; exit 1; }
}

mkdir acme
cp "$(dirname "$0")/../example/plan.txt" "$(dirname "$0")/../example/facts.csv" acme

expect_exit 0 "$PROGRAM" preview acme
expect_text out 'Due in this run  950.32  475.16'

expect_exit 0 "$PROGRAM" close acme 2026-01-31
mv out closed
expect_exit 1 "$PROGRAM" close acme 2026-01-31
expect_text err 'already closed'
expect_exit 0 "$PROGRAM" show acme 2026-01-31
diff closed out
diff closed acme/receipts/2026-01-31.txt

mv acme/closed/2026-01-31.json backup
expect_exit 1 "$PROGRAM" close acme 2026-01-31
expect_text err closed/2026-01-31.json
mv backup acme/closed/2026-01-31.json

# A file is in the way of the receipts' folder.
mv acme/receipts receipts
touch acme/receipts
expect_exit 3 "$PROGRAM" close acme 2026-02-28
expect_text out 'Pay run for 2026-02-01 to 2026-02-28 (closed)'
expect_text err "receipt couldn't be saved"

expect_exit 2 "$PROGRAM" preview missing
expect_text err 'no such file or folder'

expect_exit 0 "$PROGRAM" --help
expect_text out usage
