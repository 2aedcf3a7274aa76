#!/bin/sh
# 500 days with 50 words, played in two kept sittings and in one that isn't kept.
set -e

awk 'BEGIN {
  split("gussie hob juno kip lark mabel nib otto pip quill rolo tuppy", sheep, " ")
  split("ada bram cora dunn edda finn", who, " ")
  for (day = 0; day < 500; day++) {
    word = sprintf("hue%c%c", 97 + day % 25, 97 + int(day / 25) % 2)
    print "name", sheep[1 + day % 12], word
    print "ask", who[1 + int(day / 50) % 6], "for", word
    print "no", sheep[1 + day * 5 % 12]
    print "describe", sheep[1 + day * 7 % 12]
    print "evening"
  }
}' > moves

# The first sitting is saved at its end, while a fetch waits. The second writes each move.
{ head -n 2402 moves; echo "save valley"; } | "$PROGRAM" --seed 1 > first
tail -n +2403 moves | "$PROGRAM" --save valley > second
"$PROGRAM" --seed 1 < moves > unbroken
sed -n '/^DAY 482$/,$p' second > split
grep -q '^A DICTIONARY OF THE HILL DIALECT, day 501$' split
sed -n '/^DAY 482$/,$p' unbroken | cmp - split

# Opening, a reply and leaving each get a quarter of a second. Together they take about 20 ms.
for line in evening "describe pip" "ask all for hueaa" dictionary "save spring"; do
  echo "$line" | timeout 0.75 "$PROGRAM" --save valley > out
done

echo "respell hueaa ember" | timeout 0.75 "$PROGRAM" --save valley > out
grep -q '^\*hueaa\* is now spelled \*ember\*\.$' out
