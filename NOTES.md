# Notes

## Open questions
- **Is a game still kept if its file can't be looked at?** The ticket doesn't say. If a folder on the way has been closed to me, the file may have gone, so it counts as lost (rule 15). If the disk itself fails the look, a move ends the program as any unwritable one does, but `save` and `quit` act as if the file were lost.
- **Should `save` alone make a lost file again if `--save` gave it a name with a control character?** The ticket has it act as `save FILE` does, which refuses such a name, but also says that it keeps the game if the name is free. It keeps the game, since I chose that name outside the game and typed no FILE. Typing the name after `save` is refused, even while it's the game's own.

## Rules that must always hold
1. A shepherd never uses a word that they haven't heard or coined.
2. A shepherd fetches the sheep that is closest to their own understanding of the word.
3. That understanding comes only from sheep that they saw themselves, as the fleeces were then, and they can recall every example behind it.
4. A dictionary entry lists each shepherd who uses the word exactly once, under their own hill, and nobody else. Every word in use has an entry.
5. A correction sticks: a shepherd never brings straight back a sheep that I refused, unless every fleece in the flock is exactly one of their counterexamples for the word.
6. Sheep that bump come away with a mix of their two colors, and no dye is made or lost.
7. Two shepherds share a row of an entry only if they picture the word less than 21 apart.
8. Leaving and coming back changes nothing. However a game is split into sittings, each move gets the reply that it would have had in one.
9. However the program stops, its file opens with every move whose reply I saw, and never half a move.
10. A game never overwrites any file but its own, and a game that isn't kept writes nothing.
11. A file holds the game as it stands, and not the moves that led there, so a later change to the rules doesn't rewrite its past.
12. Respelling changes no fleece, and uses up no time or luck.
13. Once a word is respelled, no shepherd knows it by its old spelling until that's coined again.
14. I'm told that a game is kept only when its file holds the game as it stands.
15. If something takes my game's file away, I'm warned, and can save the whole game before I leave.

## Other rules
- "A word" means a color word. The rest of a shepherd's speech is plain English that names no color. The narrator does name colors, for the player's eyes only.
- No shepherd puts "a" or "an" just before a color word, since its spelling can't settle which.
- Commands and names ignore case, apart from a file's name. A word is letters in any script, which single hyphens or apostrophes may join. Typographic ones, as in d’or, count as the plain ones.
- Two spellings are one word if they're alike in lower case, and the dictionary is in Unicode's order. README.md gives the limits of both.
- A mistaken line gets a hint and changes nothing. A blank line gets no reply, and the end of the input counts as `quit`.
- `tell Ada Gussie is` is unfinished, and so a mistake, as `ask Ada for` is. The word *is* is taught by `tell Ada Gussie is is`, `tell Ada Gussie *is*` or `name Gussie is`.
- Shepherds start with no color words, and never forget a word, though its spelling may change.
- A shepherd "uses" a word from the moment that they are shown a sheep for it, or coin it. Being asked for a strange word teaches them nothing, and they don't repeat it.
- A word applies as far from its heart as its furthest example, and at least 20. Distance is a straight line through the three dyes. It is rounded down before it meets a limit such as this one, so 20.9 is no dispute, but not when sheep or rows are compared. Averages are rounded down.
- A sheep whose shade the shepherd has ruled out isn't "closest". It comes after every sheep that isn't ruled out.
- If two sheep fit a word equally, the first in the alphabet is fetched.
- A yes or a no has to come before the next `name`, `tell`, `describe`, `bump`, `evening`, `respell` or `ask all`. A `recall` leaves it waiting, even for a word that the shepherd doesn't know.
- If the sheep that was meant has exactly the fleece of the one that was brought, neither is refused.
- The latest yes or no about a shade overrides any earlier one.
- Each shepherd has their own limit on how far they stretch a word. Past it they describe a sheep by a compound with a prefix from their hill, such as frost-ember, or have no word.
- A shade about as near to two words gets both, such as dusk-ember. A coinage's sheep becomes a counterexample of the words that it was made from.
- A word with a hyphen, even the player's, is never made into a longer compound.
- Neighbors are Ada and Bram, Bram and Cora, and so on to Finn. Each gate has at most one lesson in an evening, and the teacher points at a sheep of their own hill, so a word doesn't travel while that hill has nothing like it.
- A teacher may point at a sheep that they wouldn't call by the word, up to 50 from its heart, which is how words drift.
- A pupil refuses an example that they have ruled out, or a far-fetched one from another hill. They take another hill's compound only if they have no word for the sheep.
- Each night has one bump on each hill. There may also be stains, and two sheep may swap hills.
- While a hill's two shepherds picture a word 21 or more apart, each has a row with what they picture, in the order of the alphabet. Otherwise they share a row, with the average.
- After all of an entry's rows, each hill that has two gets a dispute line, in the order of the hills. It compares the later shepherd with the earlier.
- The disputes between hills come next. Two hills dispute a word when every row of one is 21 or more from every row of the other. The later hill is compared with the earlier by their nearest two rows, by exact distance. A tie goes to the earlier hill's first row, and then to the later hill's.
- An entry's dated incidents are history, so they can name shepherds who don't use the word. The whole dictionary shows the last two for each word, and a repeated incident only once.
- Asking for a word doesn't coin it, so a puzzlement may be dated before the coinage.
- `respell OLD NEW` lists OLD first, and then its compounds in the dictionary's order of their old spellings. A part is what lies between hyphens, so a hill's prefix follows too if I've made a word of it, though that hill goes on coining with the old prefix.
- A respelled word keeps its place among each shepherd's words, and the errand stands.
- Only words in use are respelled. A puzzlement over a compound that nobody uses stays under the spelling that I asked for.
- Once OLD and NEW have been read as words, `respell` gives the first of these mistakes that applies: either has a hyphen, nobody uses OLD by itself, or they're the same word.
- After those three mistakes, `respell` is refused if it would give two words one spelling, even if no one shepherd knows both, and nothing changes.
  - If NEW is in use, or a compound's new spelling is: `*frost-ember* is already in use. Choose another spelling.`
  - If two compounds would meet: `*ember-embr* and *embr-ember* would both be *ember-ember*. Choose another spelling.`
  - Only the first clash is given, in the order that the respelled words would have been listed.
- An errand is set only for a shepherd with two or more words, one of which fetches the sheep that morning. The first request to them decides it, even by `ask all`. Naming or describing the sheep in their sight calls it off.
- FILE is all that follows the word `save`, trimmed, so `save, valley` names ", valley".
- `save` knows the game's own file only by the name that I gave it in this sitting. Any other spelling, such as ./valley for valley, is "already there", and so is a folder or a link that leads nowhere.
- A kept game's file is no longer "its own" once something else has moved, removed, replaced or changed it. That goes for a copy with the same bytes too. It's the game's own again if that very file is put back as it was.
- While the file isn't the game's own, `save` alone or with its name acts as it does with that name in a game that isn't kept.
- Only a line that would change something is refused then, so asking again for the fetch that's already waiting is answered.
- A blank line between the warning and `quit` doesn't count, since it has no reply. A look, a mistake or a failed `save` does, so `quit` warns again.
- One Ctrl-D is the end of the input, so it warns and then leaves, with no pause between.
- `--save` follows a link to a saved game, and the link stays. One that leads nowhere is refused.
- A file "can't be written" if it's read-only, or if its folder is.
- A line that changes nothing, such as a look, a mistake or `quit`, isn't written.
- A run of spaces in a file's name is printed as it was typed.
- After 500 days with 50 words of mine, opening and each reply take under a quarter of a second.
