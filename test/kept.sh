#!/bin/sh
# Keeps games on a real disk, with real locks, pipes and kills.
set -e

# is_refused FILE REASON
is_refused() {
  said=$(timeout 20 "$PROGRAM" --save "$1" < /dev/null 2>&1) && exit 1
  test $? = 1
  case "$said" in "$1: "*"$2"*) ;; *) echo "$said"; exit 1 ;; esac
}

mkfifo keys replies
is_refused keys "a pipe"
is_refused /dev/stdout "a pipe"

"$PROGRAM" --save valley < keys > replies &
game=$!
exec 3> keys 4< replies
echo evening >&3
while read -r line <&4 && test "$line" != "DAY 2"; do :; done
ln -s valley link
is_refused valley "another running copy"
is_refused link "another running copy"

kill -9 $game
"$PROGRAM" --save valley < /dev/null > out
grep -q '^Welcome back. It is day 2.$' out
wait $game || true

# rescue COMMAND runs the command on a running game's file, and then saves the game as spring.
rescue() {
  mkdir lost && cd lost && mkfifo keys replies
  "$PROGRAM" --seed 1 --save valley < keys > replies 2> errors &
  game=$!
  exec 3> keys 4< replies
  echo evening >&3
  while read -r line <&4 && test "$line" != "DAY 2"; do :; done
  sh -c "$1"
  before=$(ls -il valley 2>&1 || true)

  printf 'evening\nflock\nquit\nsave spring\nevening\n' >&3
  exec 3>&-
  test "$(grep -c '^This game is no longer kept in valley\. ' <&4)" = 2
  wait $game
  test ! -s errors
  test "$(ls -il valley 2>&1)" = "$before"
  printf 'evening\nevening\n' | "$PROGRAM" --seed 1 --save unbroken > out
  cmp spring unbroken
  cd .. && rm -r lost
}

rescue 'rm valley'
rescue 'mv valley moved'
rescue 'cp valley twin && mv twin valley'
rescue 'echo mine > valley'
rescue 'printf mine | dd of=valley conv=notrunc 2> /dev/null'
rescue 'dd of=valley bs=1 seek=100G count=0 2> /dev/null'
rescue 'rm valley && mkfifo valley'
rescue 'rm valley && ln -s valley valley'
