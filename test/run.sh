#!/bin/sh
# Tests the output and exit codes of the built program, $PROGRAM. It runs in an empty folder.
set -eu

printf 'measure,aliases,unit,better\nRevenue,sales,£m,higher\n' > glossary.csv
printf 'measure,Q2 2026,Q3 2026\nRevenue,100.0,104.5\n' > figures.csv

# Checks a report of one sentence, for an exit code and a piece of the output.
check() {
  echo "$1" > report.md
  code=0
  "$PROGRAM" report.md -g glossary.csv -t figures.csv -p 'Q3 2026' > out || code=$?
  if [ "$code" != "$2" ] || ! grep -qF -- "$3" out; then
    echo "$1: expected exit code $2 and '$3', but got $code: $(cat out)"
    exit 1
  fi
}

check 'Sales rose 4.5%.' 0 '1 confirmed'
check 'Sales rose 4%.' 1 'figures.csv C2'
check 'Sales were ahead of budget.' 3 'missing'
"$PROGRAM" --help | grep -q usage
