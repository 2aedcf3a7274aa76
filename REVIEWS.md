# Reviews

## 2027-01-06, at 6135c1b (after `respell`)

### One bug: `save` says that a game is kept when its file has gone, and the game is lost

In an empty folder, with `main` as the built program:

    (printf 'name Gussie ember\nevening\n'; sleep 1; rm valley; printf 'save valley\nquit\n') |
      main --seed 1 --save valley
    main --save valley

- **The right answer:** `save valley` either keeps the game there, since the name is free, or says that
  it isn't kept. NOTES.md says that a removed or replaced file is no longer the game's own, and saving
  again is what a player would try after deleting it by accident. The ticket for saving has `save`
  repeat the "kept" line "in a kept game", but this game is no longer kept anywhere.
- **What it did:** it answered `This game is kept in valley. Come back to it with --save.`, wrote
  nothing, and exited with 0. Coming back began a new game, with another seed and a blank dictionary.
- `save` alone does the same. So does a file that's replaced: I moved a copy from day 1 over it on day
  3, was told that the game was kept, left, and came back to day 1.

### For the owner to decide

I saw each of these. All but the last follow a ticket or NOTES.md.

1. **Should a game whose file was moved or replaced get a chance to be rescued?** `quit` gives no
   warning, and the next move ends the program, even if the new file has the very same bytes. If the
   file was deleted, the whole game goes. Only a player who already knows can save it under a new name.
2. **Should `respell` be able to merge two words?** (NOTES.md's open question.) The natural response to
   a typo is `name Gussie embr`, `name Gussie ember`. After that, `respell embr ember` is refused, and
   there's no way to be rid of the extra word.
3. **Should a typo in the player's own compound be mendable?** After `name Gussie dusk-embr`, both
   `respell embr ember` and `respell dusk-embr dusk-ember` are refused. The way round is to name a
   sheep *embr* first, which teaches an unwanted word, and is no help if *ember* is in use.
4. **Should a hill's prefix follow the player's word?** `name Gussie ember`, `describe Juno`,
   `name Nib frost`, `respell frost snow` turns Ada's *frost-ember* into *snow-ember*, though she never
   heard the player's *frost*.
5. **A game that's saved under another's draft name is deleted.** Opening v removed a game that I'd
   kept as `.v.af63eb4c86020609.saving~`. That's an exception to rule 10, but nobody would choose the
   name by accident, so I don't count it as a bug.

### What else I tried, and found right

- The given cases: 14 examples, the ticket's 6, and the turned case that replaces example 15.
- 160 random games, of 45,000 moves in all, against a separate model: 10,000 fetches, 6,000 dictionary
  entries, whether each errand can be done, 1,089 respellings and 698 that clash. Each game was also
  played kept, with 13,000 kills and reopenings in all, and every reply was the same.
- Respelling twice, coining the old spelling afresh, puzzlements over either spelling, Greek, Turkish,
  Hindi and Chinese words, curly apostrophes, the words *for* and *is*, CRLF, bad UTF-8, the largest
  seed, and piping the program into itself.
- A saved game cut at every length, changed at every byte, and doubled. Chains and loops of links, hard
  links, pipes, folders, odd and 255-byte names, a limit on file size, and closed or full output.
- 150 kills at random moments, and 25 races of six copies for one new file.
- Speed: with 50 words of mine, opening and each reply took under 10 ms up to day 500, and at most
  20 ms up to day 2,000. Naming is quadratic, but it takes 12,000 names to add up to 16 s.

I didn't try read-only files or folders, since I ran as a user who can write them all, or power cuts.

## 2027-01-07, at 72a6cc5 (the same code, where the last review didn't look)

**I found no new bug.** The one above is still there.

### For the owner to decide

I saw each of these. None loses a move whose reply was shown.

1. **Should `save` refuse a name with an arrow key in it?** The game has no line editing, so mending a
   typo with ← puts the key's code in the name:

       printf 'name Gussie ember\nevening\nsave vallet\033[Dy\nquit\n' | main --seed 1
       main --save valley

   The reply prints the code raw, so on a terminal it reads `This game is kept in valley.` But the file
   is `vallet\033[Dy`, and coming back starts a new game, so the old one seems lost. It follows the
   ticket, where FILE is the rest of the line, though color words refuse such codes.
2. **Should a hard link stop a game in a shared folder, such as the system's temporary one?** After
   `mkdir -m 1777 d`, `main --save d/v` and `ln d/v d/backup`, a running game ends at its next move.
   Neither name opens (`access is denied`) until one is removed. It's Stet's guard against planted
   files, but README.md says only that a hard link "keeps the game as it was", as it does elsewhere.
3. **May a refusal have a second line?** The ticket has it print "only the file's name and the reason".
   For a saved game in a read-only folder, `d/v: access is denied` comes after a line from Stet's
   library: `A save was denied, because the file's folder isn't writable. … (said once an hour)`. I
   don't count it, since it explains the reason. Case 2 has such a line too, which says of the
   player's own game, `Someone may have planted it. Remove it, or write to a folder of your own.`
4. **Should `tell Ada Gussie is` get a hint, as `ask Ada for` does?** `tell Ada Gussie is ember` is
   accepted, so the shorter line is likely unfinished. It teaches the word *is*, which is never
   forgotten, and can't be respelled to a word in use.

### What else I tried, and found right

- The talk and the nights, against a separate model: 300 random games of 90,000 moves in all, with
  217,000 descriptions, 138,000 gate lessons, 28,000 nights, 7,600 recalls, 3,500 errands and their
  tally, and the origins and incidents of 9,300 entries. One harmless oddity: in 146 lessons the pupil
  gave in or quarreled over a sheep that they had come to agree on at their other gate that evening.
- A real terminal: Ctrl-C, Ctrl-D in mid-line, a hang-up, stopping and continuing, NO_COLOR and
  `--color`. Swatches change no words, and lines with them and with wide letters fit in 79 columns.
- Permissions, with this user's right to override them dropped: read-only and write-only files and
  folders, someone else's file, and a file made read-only during play. A move keeps the file's mode.
- 948 runs of respelling the first release's file, playing on and saving under a new name, each with
  an error or a kill at one of its calls on the disk. Every move whose reply was shown was in the file.
- Bad and repeated flags, names that aren't UTF-8, `.` and `..` in names, closed standard input and
  error, a folder renamed or a link repointed during play, and opening the old file after a second `save`.
- Speed: after 500 days with 50 words, and 12 descriptions and 30 corrections a day, opening, a move
  and leaving took 20 ms together. A word of 5 million letters is kept, and the game opens again.

I didn't try real power cuts, or network disks.
