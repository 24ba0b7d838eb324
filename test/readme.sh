#!/bin/sh
# Runs the example in README.md, which has to print what's shown there.
set -eu

project=$(dirname "$0")/..
cp -r "$project/example" example
payroll() { "$PROGRAM" "$@"; }

# Prints the first block of README.md that has a line beginning with $1, from that line on.
block_from() { sed -n "/^$1/,\$p" "$project/README.md" | sed '/^```/,$d'; }

eval "$(block_from 'cp -r example')" > printed
block_from 'Pay run for' > shown
sed -n '/(preview, not closed)/,$p' printed | head -n "$(wc -l < shown)" | diff shown -
[ "$(wc -l < shown)" -gt 20 ]
