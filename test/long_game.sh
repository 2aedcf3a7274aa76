#!/bin/sh
# A game far longer and wordier than anyone would type, and a very long word.
set -e

awk 'BEGIN {
  split("gussie hob juno kip lark mabel nib otto pip quill rolo tuppy", sheep, " ")
  for (day = 0; day < 2000; day++) {
    word = sprintf("%c%c%c", 97 + day % 26, 97 + int(day / 26) % 26, 97 + int(day / 676))
    print "name", sheep[1 + day % 12], word
    print "ask all for", word
    print "evening"
  }
}' | "$PROGRAM" --seed 1 > out
grep -q '^A DICTIONARY OF THE HILL DIALECT, day 2001$' out
test "$(grep -c '^\*[a-z]*\* (coined by you' out)" = 2000

{ printf 'name hob b'; head -c 1000000 /dev/zero | tr '\0' a; printf '\nevening\n'; } | "$PROGRAM" > out
grep -q 'used by Ada and Bram' out
