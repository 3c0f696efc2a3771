#!/bin/sh
# Checks 8,000 sentences against ten years of months for 20 measures in 100 divisions, which is far
# more than any board pack has. Each measure rises by 1 a month, and by 1,000 a division.
set -eu

awk 'BEGIN {
  print "measure,unit,better"
  for (m = 1; m <= 20; m++) print "Metric " m ",count,higher"
}' > glossary.csv

awk 'BEGIN {
  printf "measure,division"
  for (p = 0; p < 120; p++) printf ",%d-%02d", 2017 + int(p / 12), p % 12 + 1
  print ""
  for (m = 1; m <= 20; m++) for (d = 1; d <= 100; d++) {
    printf "Metric %d,Unit %d", m, d
    for (p = 0; p < 120; p++) printf ",%d", 1000 * d + p
    print ""
  }
}' > figures.csv

awk 'BEGIN {
  for (d = 1; d <= 100; d++) {
    print "## Unit " d "\n"
    for (m = 1; m <= 20; m++) {
      print "Metric " m " rose by 12 year on year. It was a record month for metric " m "."
      print "Metric " m " rose for the third straight month."
      print "It is the largest division by metric " m ".\n"
    }
  }
}' > report.md

code=0
"$PROGRAM" report.md -g glossary.csv -t figures.csv -p 'Dec 2026' > out || code=$?
test "$code" = 1

# Every run is longer than three months, and only the last division is the largest.
echo '8,000 sentences with claims: 3,980 unsupported, 0 unchecked, 4,020 confirmed.' > expected
tail -n 1 out | diff expected -

# The same tables under running commentary, in which 2,000 sentences speak of every division.
awk 'BEGIN {
  for (m = 1; m <= 20; m++) {
    print "## Metric " m "\n"
    for (d = 1; d <= 100; d++) {
      print "Unit " d " had a record month. It continued to rise. It again rose in all 100 divisions.\n"
    }
  }
}' > report.md

"$PROGRAM" report.md -g glossary.csv -t figures.csv -p 'Dec 2026' > out
echo '6,000 sentences with claims: 0 unsupported, 0 unchecked, 6,000 confirmed.' | diff - out

# 8,000 unchecked sentences, of which the even ones are among 100,000 lines that were reviewed.
awk 'BEGIN { for (n = 1; n <= 8000; n++) print "Bookings rose by " n "%.\n" }' > report.md
awk 'BEGIN { for (n = 1; n <= 100000; n++) print "  Bookings rose by " 2 * n "%." }' > reviewed.txt

code=0
"$PROGRAM" report.md -g glossary.csv -t figures.csv -p 'Dec 2026' --reviewed reviewed.txt > out || code=$?
test "$code" = 3
test "$(grep -c 'UNCHECKED (reviewed)$' out)" = 4000
test "$(tail -n 1 out)" = '4,000 reviewed by hand.'
