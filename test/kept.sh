#!/bin/sh
# Keeps games on a real disk, with real locks, pipes and kills.
set -e

# is_refused FILE REASON
is_refused() {
  said=$(timeout 20 "$PROGRAM" --save "$1" < /dev/null 2>&1) && exit 1
  test $? = 1
  case "$said" in "$1: "*"$2"*) ;; *) echo "$said"; exit 1 ;; esac
}

mkfifo keys replies
is_refused keys "a pipe"
is_refused /dev/stdout "a pipe"

"$PROGRAM" --save valley < keys > replies &
game=$!
exec 3> keys 4< replies
echo evening >&3
while read -r line <&4 && test "$line" != "DAY 2"; do :; done
ln -s valley link
is_refused valley "another running copy"
is_refused link "another running copy"

kill -9 $game
"$PROGRAM" --save valley < /dev/null > out
grep -q '^Welcome back. It is day 2.$' out
wait $game || true
