# Notes

## Open questions
There are none.

## Rules that must always hold
1. A shepherd never uses a color word that they haven't heard or coined.
2. A shepherd fetches the sheep that is closest to their own understanding of the word.
3. That understanding comes only from sheep that they saw themselves, as the fleeces were then, and they can recall every example behind it.
4. Every word in use has a dictionary entry, which lists each shepherd who uses it exactly once, under their own hill, and nobody else. Two shepherds share a row only if they picture the word less than 21 apart.
5. A correction sticks: a shepherd never brings straight back a sheep that I refused, unless every fleece in the flock is exactly one of their counterexamples for the word.
6. Sheep that bump come away with a mix of their two colors, and no dye is made or lost.
7. Respelling changes no fleece, and uses up no time or luck. Afterward no shepherd knows the word by its old spelling until that's coined again.
8. Leaving and coming back changes nothing. However a game is split into sittings, each move gets the reply that it would have had in one.
9. However the program stops, its file opens with every move whose reply I saw, and never half a move.
10. A game never overwrites any file but its own, and a game that isn't kept writes nothing.
11. A file holds the game as it stands, and not the moves that led there, so a later change to the rules doesn't rewrite its past.
12. I'm told that a game is kept only when its file holds the game as it stands. If something takes the file away, I'm warned, and can save the whole game before I leave.

## Other rules

### Typing
- Commands and names ignore case, apart from a file's name. A word is letters in any script, which single hyphens or apostrophes may join. Typographic ones, as in d’or, count as the plain ones.
- A mistaken line gets a hint and changes nothing, and a blank line gets no reply.
- `tell Ada Gussie is` and `ask Ada for` are unfinished, and so are mistakes. The word *is* is taught by `tell Ada Gussie is is`, `tell Ada Gussie *is*` or `name Gussie is`.

### Shepherds
- A shepherd's speech names no color except by a color word, and never puts "a" or "an" just before one, since its spelling can't settle which. The narrator does name colors, for my eyes only.
- A shepherd uses a word from the moment that they are shown a sheep for it, or coin it. They don't repeat a strange word that I ask for.
- A word applies as far from its heart as its furthest example, and at least 20. Distance is a straight line through the three dyes. It is rounded down before it meets a limit, so 20.9 is no dispute, but not when sheep or rows are compared. Averages are rounded down.
- A yes or a no has to come before the next `name`, `tell`, `describe`, `bump`, `evening`, `respell` or `ask all`. The latest one about a shade overrides any earlier one.
- Showing a shade withdraws its refusal, and refusing a shade drops its examples. If the word has no other, the shepherd goes on picturing the refused one until there is, and remembers the refusal for as long, as one of their six. The next oldest counterexample goes instead.
- A shepherd never describes a sheep by a word that they've ruled out for it.
- Each shepherd has their own limit on how far they stretch a word. Past it they describe a sheep by a compound with a prefix from their hill, such as frost-ember, or have no word. A shade about as near to two words gets both, such as dusk-ember.
- A coinage's sheep becomes a counterexample of the words that it was made from. A word with a hyphen, even mine, is never made into a longer compound.

### Evenings and errands
- Neighbors are Ada and Bram, Bram and Cora, and so on to Finn. Each gate has at most one lesson in an evening.
- A teacher may point at a sheep that they wouldn't call by the word, up to 50 from its heart, which is how words drift. A word doesn't travel while their hill has nothing that near.
- Two neighbors have a lesson if one has a word that the other lacks, and such a sheep to point at. A pupil always takes a new word that has no hyphen.
- A pupil refuses an example that they have ruled out, or a far-fetched one from another hill. They take another hill's compound only if they have no word for the sheep.
- Each night has one bump on each hill. There may also be stains, and two sheep may swap hills.
- An errand is set only for a shepherd with two or more words, one of which fetches the sheep that morning. The first request to them decides it, even by `ask all`. Naming or describing the sheep in their sight calls it off.

### The dictionary
- A hill's two rows are in the order of the alphabet, and the disputes follow all of an entry's rows. Those within a hill come first, in the order of the hills, and compare the later shepherd with the earlier. Those between hills compare the later hill with the earlier by their nearest two rows, and a tie goes to the earlier hill's first row, and then to the later hill's.
- An entry's dated incidents are history, so they can name shepherds who don't use the word, and a puzzlement may be dated before the coinage. The whole dictionary shows the last two for each word, and a repeated incident is given only once.

### Respelling
- `respell OLD NEW` lists OLD first, and then its compounds in the dictionary's order of their old spellings. A part is what lies between hyphens, so a hill's prefix follows too if I've made a word of it, though that hill goes on coining with the old prefix. A puzzlement over a compound that nobody uses stays under the spelling that I asked for.
- Once OLD and NEW have been read as words, `respell` gives the first of these objections that applies: either has a hyphen, nobody uses OLD by itself, they're the same word, or two words would get one spelling, even if no one shepherd knows both. It gives only the first such clash, in the order that the words would have been listed:
  - If NEW is in use, or a compound's new spelling is: `*frost-ember* is already in use. Choose another spelling.`
  - If two compounds would meet: `*ember-embr* and *embr-ember* would both be *ember-ember*. Choose another spelling.`

### Keeping a game
- FILE is all that follows the word `save`, trimmed, so `save, valley` names ", valley". A run of spaces in it is printed as it was typed.
- `save` knows the game's own file only by the name that I gave it in this sitting. Any other spelling, such as ./valley for valley, is "already there", and so is a folder or a link that leads nowhere. `--save` follows a link to a saved game, and the link stays, but it refuses one that leads nowhere.
- A file "can't be written" if it's read-only, or if its folder is. A line that changes nothing, such as a look, a mistake or `quit`, isn't written.
- A game's file is lost even if a copy with the same bytes takes its place, or if a folder on the way has been closed to me, since it may have gone. It's the game's own again if that very file is put back as it was. If the disk itself fails the look, a move ends the program as any unwritable one does, but `save` and `quit` act as if the file were lost.
- While the file is lost, only a line that would change something is refused, so asking again for the fetch that's already waiting is answered. A blank line between the warning and `quit` doesn't count, since it has no reply. A look, a mistake or a failed `save` does, so `quit` warns again.
- While the file is lost, `save` alone or with its name acts as `save` with that name does in a game that isn't kept. But `save` alone makes the file again even if `--save` gave it a name with a control character. Typing such a name after `save` is always refused, even while it's the game's own.
- After 500 days with 50 words of mine, opening and each reply take under a quarter of a second.
