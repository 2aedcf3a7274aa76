# Reviews

## 2027-01-06, at 6135c1b (after `respell`)

### One bug: `save` says that a game is kept when its file has gone, and the game is lost

In an empty folder, with `main` as the built program:

    (printf 'name Gussie ember\nevening\n'; sleep 1; rm valley; printf 'save valley\nquit\n') |
      main --seed 1 --save valley
    main --save valley

- **The right answer:** `save valley` either keeps the game there, since the name is free, or says that
  it isn't kept. NOTES.md says that a removed or replaced file is no longer the game's own, and saving
  again is what a player would try after deleting it by accident. The ticket for saving has `save`
  repeat the "kept" line "in a kept game", but this game is no longer kept anywhere.
- **What it did:** it answered `This game is kept in valley. Come back to it with --save.`, wrote
  nothing, and exited with 0. Coming back began a new game, with another seed and a blank dictionary.
- `save` alone does the same. So does a file that's replaced: I moved a copy from day 1 over it on day
  3, was told that the game was kept, left, and came back to day 1.

### For the owner to decide

I saw each of these. All but the last follow a ticket or NOTES.md.

1. **Should a game whose file was moved or replaced get a chance to be rescued?** `quit` gives no
   warning, and the next move ends the program, even if the new file has the very same bytes. If the
   file was deleted, the whole game goes. Only a player who already knows can save it under a new name.
2. **Should `respell` be able to merge two words?** (NOTES.md's open question.) The natural response to
   a typo is `name Gussie embr`, `name Gussie ember`. After that, `respell embr ember` is refused, and
   there's no way to be rid of the extra word.
3. **Should a typo in the player's own compound be mendable?** After `name Gussie dusk-embr`, both
   `respell embr ember` and `respell dusk-embr dusk-ember` are refused. The way round is to name a
   sheep *embr* first, which teaches an unwanted word, and is no help if *ember* is in use.
4. **Should a hill's prefix follow the player's word?** `name Gussie ember`, `describe Juno`,
   `name Nib frost`, `respell frost snow` turns Ada's *frost-ember* into *snow-ember*, though she never
   heard the player's *frost*.
5. **A game that's saved under another's draft name is deleted.** Opening v removed a game that I'd
   kept as `.v.af63eb4c86020609.saving~`. That's an exception to rule 10, but nobody would choose the
   name by accident, so I don't count it as a bug.

### What else I tried, and found right

- The given cases: 14 examples, the ticket's 6, and the turned case that replaces example 15.
- 160 random games, of 45,000 moves in all, against a separate model: 10,000 fetches, 6,000 dictionary
  entries, whether each errand can be done, 1,089 respellings and 698 that clash. Each game was also
  played kept, with 13,000 kills and reopenings in all, and every reply was the same.
- Respelling twice, coining the old spelling afresh, puzzlements over either spelling, Greek, Turkish,
  Hindi and Chinese words, curly apostrophes, the words *for* and *is*, CRLF, bad UTF-8, the largest
  seed, and piping the program into itself.
- A saved game cut at every length, changed at every byte, and doubled. Chains and loops of links, hard
  links, pipes, folders, odd and 255-byte names, a limit on file size, and closed or full output.
- 150 kills at random moments, and 25 races of six copies for one new file.
- Speed: with 50 words of mine, opening and each reply took under 10 ms up to day 500, and at most
  20 ms up to day 2,000. Naming is quadratic, but it takes 12,000 names to add up to 16 s.

I didn't try read-only files or folders, since I ran as a user who can write them all, or power cuts.
