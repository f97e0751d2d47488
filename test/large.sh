#!/bin/sh
# Takes 100,000 cards for one month through two desks, and checks the pages that come out.
set -eu

awk 'function name(n,  text) {
  for (text = "Q"; n > 0; n = int(n / 26)) text = text sprintf("%c", 97 + n % 26)
  return text
}
BEGIN {
  print "card,first_name,surname,born,family,permission,message,town"
  split("York,Stoke-on-Trent,,LS1 4AP,Port Zimmer-Yilmaz", towns, ",")
  for (card = 1; card <= 100000; card++) {
    child = card % 90000 + 1
    printf "%d,%s,%s,2022-03-%02d,F%d,%s,%s,%s\n", card, name(child),
      child % 4 ? "Zimmer" : "Yilmaz", child % 28 + 1, child / 2, child % 10 ? "yes" : "no",
      child % 3 ? "Lots of love from Mum and Dad" : "from the zimmers", towns[int(child / 7) % 5 + 1]
  }
}' > cards.csv

awk 'BEGIN {
  print "break,seconds"
  for (day = 8; day <= 14; day++) for (hour = 6; hour <= 18; hour++)
    printf "2027-03-%02d %02d:00,%d\n", day, hour, hour * 10
}' > breaks.csv

"$PROGRAM" init desk

# The 81,000 children with permission have 28 dates of birth, and one surname for each. So the first
# run asks about all but 28 of them.
code=0
"$PROGRAM" run desk --cards cards.csv --breaks breaks.csv --now '2027-03-07 20:00' > first.out \
  || code=$?
test "$code" = 1
test "$(grep -c 'may be for the same child' first.out)" = 80972
test "$(ls desk/scripts | wc -l)" = 91
grep -q 'from York, who' desk/scripts/*

# On the 8th, only the first greeting of each break airs. The next breaks are added afterward.
echo break,aired > aired.csv
for hour in $(seq -w 6 18); do
  echo "2027-03-08 $hour:00,1" >> aired.csv
  echo "2027-03-09 $hour:30,240" >> breaks.csv
done
sed -sn '/^#1 /,/^$/p' desk/scripts/2027-03-08_* > heard
"$PROGRAM" run desk --cards cards.csv --breaks breaks.csv --aired aired.csv \
  --now '2027-03-08 20:00' > second.out
"$PROGRAM" status desk --now '2027-03-08 20:00' > status.out

grep -q 'was dropped. Now: scripted' second.out
test "$(grep 'was dropped' second.out | grep -vc 'Now: scripted')" = 0

# A name after "For" only says whose message follows.
cat heard desk/scripts/* | tr '\n' ' ' | sed 's/For Q[a-z]*//g' | grep -o 'Q[a-z]*' > greeted
test "$(wc -l < greeted)" -gt 1000
test -z "$(sort greeted | uniq -d)"
test -z "$(grep -il -e zimmer -e yilmaz -e ls1 ./*.out desk/desk.json desk/scripts/*)"

# Another desk only issues the 8th at first, and then the 9th. The 8th's breaks are never logged.
"$PROGRAM" init drafts
code=0
"$PROGRAM" run drafts --cards cards.csv --breaks breaks.csv --issue-until '2027-03-08 23:59' \
  --now '2027-03-07 20:00' > third.out || code=$?
test "$code" = 1
test "$(ls drafts/scripts | wc -l)" = 13
grep -q 'cards are planned but not issued, from 2027-03-09 06:00' third.out

"$PROGRAM" run drafts --issue-until '2027-03-09 23:59' --now '2027-03-09 06:00' > fourth.out
test "$(grep -c 'started before it was issued' fourth.out)" = 1
test "$(ls drafts/scripts | wc -l)" = 38

"$PROGRAM" status drafts --now '2027-03-09 06:00' > status.out
planned=$(grep -c 'planned for' status.out)
test "$planned" -gt 1000
test "$(tail -2 status.out | head -1 | tr -d ,)" \
  = "$planned cards are planned but not issued from 2027-03-10 06:00."

# Every child is withdrawn under a new number and another surname, and one more under 2,000 family
# references. Only the scripts whose breaks have started keep their greetings.
awk -F, -v OFS=, 'NR > 1 { $1 += 100000; $3 = "Other"; $6 = "withdrawn" } 1' cards.csv > gone.csv
seq 200001 202000 | sed 's/.*/&,Mia,Jones,2022-03-09,G&,withdrawn,,/' >> gone.csv
cat drafts/scripts/2027-03-08_* > as_aired
code=0
"$PROGRAM" run drafts --cards gone.csv --now '2027-03-09 06:00' > fifth.out || code=$?
test "$code" = 1
cat drafts/scripts/2027-03-08_* | cmp - as_aired
test -z "$(grep -l 'Happy birthday' drafts/scripts/2027-03-09_*)"
test "$(tail -1 fifth.out)" = '0 cards are waiting for a place.'
