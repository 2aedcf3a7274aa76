#!/bin/sh
# A game far longer and wordier than anyone would type, a very long word, and a large respelling.
set -e

awk 'BEGIN {
  split("gussie hob juno kip lark mabel nib otto pip quill rolo tuppy", sheep, " ")
  for (day = 0; day < 2000; day++) {
    word = sprintf("%c%c%c", 97 + day % 26, 97 + int(day / 26) % 26, 97 + int(day / 676))
    print "name", sheep[1 + day % 12], word
    print "ask all for", word
    print "evening"
  }
}' | "$PROGRAM" --seed 1 > out
grep -q '^A DICTIONARY OF THE HILL DIALECT, day 2001$' out
test "$(grep -c '^\*[a-z]*\* (coined by you' out)" = 2000

{ printf 'name hob b'; head -c 1000000 /dev/zero | tr '\0' a; printf '\nevening\n'; } | "$PROGRAM" > out
grep -q 'used by Ada and Bram' out

awk 'BEGIN {
  print "name hob embr"
  for (n = 0; n < 2000; n++) {
    printf "name pip %c%c%c-embr\n", 97 + n % 26, 97 + int(n / 26) % 26, 97 + int(n / 676)
  }
  print "respell embr ember"
}' | "$PROGRAM" > out
test "$(grep -c '^\*[a-z]*-ember\* (coined by you' out)" = 2000
