# Notes

## Open questions
SPEC.md is a short brief. These are the readings that were chosen.
- **What is "a word"?** A color word. The rest of a shepherd's speech is plain English that names no color. The narrator does name colors, for the player's eyes only.
- **When does a shepherd "use" a word?** From the moment that they are shown a sheep for it, or coin it. Being asked for a strange word teaches them nothing, and they don't repeat it.
- **Is a sheep "closest" if the shepherd has learned that its shade is wrong?** No. It comes after every sheep that isn't ruled out.

## Rules that must always hold
1. A shepherd never uses a word that they haven't heard or coined.
2. A shepherd fetches the sheep that is closest to their own understanding of the word.
3. That understanding comes only from sheep that they saw themselves, as the fleeces were then, and they can recall every example behind it.
4. A dictionary entry lists exactly the shepherds who use the word, and every word in use has an entry.
5. A correction sticks: a shepherd doesn't bring straight back a sheep that I refused, while there is any other that they haven't ruled out.
6. Sheep that bump come away with a mix of their two colors, and no dye is made or lost.
