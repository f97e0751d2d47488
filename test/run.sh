#!/bin/sh
# Runs the built program by the machine's own clock, in a time zone far from UTC.
set -eu
export TZ=XXX-13

day() { date -d "$1" +%Y-%m-%d; }
born="$(($(date -d tomorrow +%Y) - 4))-$(date -d tomorrow +%m-%d)"
printf 'card,first_name,surname,born,permission\n1,Mia,Jones,%s,yes\n' "$born" > cards.csv
past=$(date -d '-5 minutes' '+%Y-%m-%d %H:%M')
printf 'break,seconds\n%s,30\n%s 23:00,30\n' "$past" "$(day tomorrow)" > breaks.csv

"$PROGRAM" init desk
"$PROGRAM" run desk --cards cards.csv --breaks breaks.csv
test "$(ls desk/scripts | wc -l)" = 1
grep -q 'Happy birthday to Mia, who is 4 today!' desk/scripts/*
