#!/bin/sh
# A run takes a child out of a script, but its report is lost. The next run has to call for a reprint.
set -eu

run() { "$PROGRAM" run desk --cards cards.csv --breaks breaks.csv --now '2027-01-07 06:00'; }
printf 'card,first_name,surname,born,permission\n1,Mia,Jones,2022-01-07,yes\n' > cards.csv
printf 'break,seconds\n2027-01-07 08:00,30\n' > breaks.csv
"$PROGRAM" init desk
run

echo '1,,,,withdrawn' >> cards.csv
if run > /dev/full; then exit 1; fi
run > second.out
grep -q '^Revised scripts/2027-01-07_0800.txt$' second.out
run > third.out
test "$(grep -c Revised third.out)" = 0
