# Shepherds' Words for Color

This is a terminal game about how words drift. Twelve sheep graze three hills, and their fleeces mix
whenever they bump. You coin words for the colors, and ask six shepherds to fetch sheep by them.
They stretch your words, coin compounds for doubtful shades, and teach their neighbors at the
evening gate, until the hills no longer agree on what you meant. There is nothing to win. You go
home with a dictionary of the dialect that you started.

## How to play

Build the game and start it:

    stet build
    tmp/main --seed 1

Then type the lines that are marked `>`. Three numbers, such as 95/10/5, are a color's red, yellow
and blue dye, from 0 to 100.

```
> name Gussie ember
You call Gussie (red) *ember*. Ada and Bram take a good look.
> tell Cora Otto ember
You call Otto (vermilion) *ember*. Cora takes a good look.
> describe Juno
The shepherds gather round Juno (pink).
  Ada coins a word: "Juno isn't true *ember*. Call it *frost-ember*."
  Bram coins a word: "Juno isn't true *ember*. Call it *frost-ember*."
  Cora: "I've no word for Juno."
  Dunn: "I've no word for Juno."
  Edda: "I've no word for Juno."
  Finn: "I've no word for Juno."
> bump Gussie Kip
Gussie bumps Kip and turns a shade less red; Kip turns lilac.
> ask Ada for ember
Ada brings Gussie (red). "Strictly, none of them is *ember* today. This is
  the nearest."
> ask Cora for ember
Cora brings Otto (vermilion). "Oh, that's a lovely *ember*!"
> no Hob
Cora lets Otto go. "So Hob is *ember*, and Otto isn't. Well, well."
> ask Dunn for ember
Dunn looks puzzled. "Never heard it."
> dictionary ember
*ember* (coined by you on day 1, for Gussie)
  High Fell  red       95/10/5     used by Ada and Bram
  Beckside   orange    70/90/0     used by Cora
  Disputed: Beckside has it yellower than High Fell.
  Day 1: Cora brought Otto, but you meant Hob.
  Day 1: It puzzled Dunn.
> respell ember coal
*ember* is now spelled *coal*.
*frost-ember* is now spelled *frost-coal*.
```

| Command | What it does |
|-|-|
| `flock` | Shows the sheep, their hills and today's errand. |
| `name SHEEP WORD` | Names a fleece, for the two shepherds of that sheep's hill to hear. |
| `tell SHEPHERD SHEEP WORD` | Names a fleece for any one shepherd. |
| `ask SHEPHERD for WORD` | Has a sheep fetched, from any hill. `ask all for WORD` compares everyone. |
| `yes`, `no`, `no SHEEP` | Answers the last fetch. `no SHEEP` shows the one you meant, even to a puzzled shepherd. |
| `describe SHEEP` | Has everyone say what a fleece is, which may stretch a word or coin one. |
| `recall SHEPHERD [WORD]` | Lists their words, or the sheep behind one. |
| `bump SHEEP SHEEP` | Mixes two fleeces. |
| `evening` | Ends the day. The shepherds talk, the sheep get into trouble, and the weaver may set an errand, which is to have one shepherd fetch one sheep by words alone. |
| `dictionary [WORD]` | Shows who uses each word, what it means on each hill, and its disputes and mix-ups. |
| `respell OLD NEW` | Mends a word's spelling, and its compounds', for everyone who uses them. |
| `save FILE` | Keeps this game in a new file, to come back to it. |
| `help` | Lists the commands. |
| `quit` | Prints the dictionary and leaves. The end of the input does the same. |

The same seed and commands give the same game, and without `--seed` the game picks one. A terminal
gets 24-bit swatches of color unless NO_COLOR is set, and `--color always` or `--color off`
overrides that.

### How shepherds think

A shepherd knows a word only through sheep that they have seen for themselves. They remember its
last six *examples*, and its last six *counterexamples*, such as sheep that you refused. They
picture the word as the average of the examples, which is its *heart*. Yours count three times, a
neighbor's twice and their own once.

A counterexample *rules out* its own shade, and any that's nearer to it than to every example. A
shepherd fetches the sheep nearest the heart that isn't ruled out, and a tie goes to the first in
the alphabet. If every sheep is ruled out, they sound doubtful and bring the nearest whose fleece
isn't exactly a counterexample's, or else the nearest of all. So a refused sheep may come back once
its refusal is forgotten.

### Mending a spelling

Neither word in `respell OLD NEW` may have a hyphen, and someone has to use OLD by itself. Every
word in use that has it as a whole part follows, so mending *embr* changes *frost-embr*, but not
*embry* or *d'embr*. Each keeps its users and its history, and any puzzlements over its new spelling
are struck out. If two words would end up spelled alike, you're told, and nothing changes.

### Keeping a game

Nothing is saved unless you ask. `save FILE` keeps the game in a new file, and from then on each
move is on the disk before you see its reply. FILE is the rest of the line, so quotes and `~` are
part of the name. A name with an arrow key or other control character in it is refused. Saving under
another name carries on there, and leaves the old file to be played another way.

`tmp/main --save valley` goes on with the game in valley, or starts a new one there if there's no
such file. It takes any name, and doesn't remember `--color`. It refuses to start if `--seed` isn't
the game's, or if the file isn't a whole saved game, can't be read or written, or is open in another
copy. Then, and when a later move can't be written, the file's name and the reason go to standard
error, and the exit code is 1.

If something removes, moves, replaces or changes the file while you play, the file is *lost*. You
can still look around, but a move only gets a warning until a `save` succeeds. `save` alone tries
the old name, which has to be free. `quit` gets the warning too, unless that was the last reply, and
then it leaves with exit code 1.

### Limits

- If the file is lost, Ctrl-D warns and leaves at once, with no time to save. A typed `quit` waits.
- In a folder that every user can write, a hard link to the file stops the game, and neither name
  opens until one is removed. Elsewhere the link keeps the game as it was.
- A refusal on standard error may come after a line from Stet's library.
- Each move is first written to a hidden draft beside the file. A game that's kept under the name of
  another's draft is deleted when that other is opened.
- A change to the file is overwritten if it comes in the instant between the game's last look at the
  file and the draft taking its place.
- Two spellings are one word only if they're alike in lower case. So WEISS isn't weiß, IŞIK isn't
  ışık, and an invisible mark makes a second word that looks like the first. A word that needs a
  Persian non-joiner or a Tibetan syllable dot is refused.
- The dictionary is in Unicode's order, so écru comes after zinc.

## What is proved

Stet's compiler has checked these rules for every possible game. They are about what happens in the
valley. That your line is understood, and that the reply reports what happened, is only tested.

**Words and memory**
- Shepherds start with no words and never forget one, though you may respell it. They gain a word
  just when you name it on their hill, you tell or show it to them, they coin it, or they learn it
  at a gate. Asking teaches them nothing.
- A shepherd describes a sheep only in words that they know, plus at most one new coinage.
- A lesson at a gate is between neighbors. The teacher already knew the word, and points at a sheep
  of their own hill. The pupil answers in a word that they know by the end.
- Each new memory is of a sheep as it looked that day. It goes only to the shepherd who was shown
  the sheep or described it, and only for the words that were said of it.
- Memories, hearts and ruling out work as this page and NOTES.md say. An example that you refused
  never comes back into force by itself.

**Fetching**
- A shepherd fetches by a word exactly when they know it, and no sheep fits it better than the one
  that they bring. They sound doubtful if they have ruled that sheep out.
- A yes or a no is always about the latest fetch, with the fleeces as they were then. One that comes
  when nobody is waiting changes nothing.
- A sheep that you refuse isn't brought straight back, unless every fleece in the flock is one of
  that shepherd's counterexamples. It doesn't count as refused if the sheep that you meant has the
  same fleece.

**The dictionary**
- It has one entry for each word that a shepherd knows, in order, and no others. An entry lists each
  shepherd who knows the word exactly once, under their own hill, and nobody else.
- A hill's two shepherds share a row, with the average of their hearts, exactly when those are less
  than 21 apart. Otherwise each has a row, and they dispute the word. Two hills dispute it exactly
  when every row of one is 21 or more from every row of the other.

**Respelling**
- OLD becomes NEW, nobody is left with the old spelling, and two words never become one.
- Each shepherd keeps their words in the same order, with the same memories. A respelled word keeps
  its history, and no other word's history changes.
- Respelling changes no fleece, uses up no time or luck, and leaves the errand alone. If it's
  refused, nothing changes.

**The flock**
- A bump makes and loses no dye, draws the two fleeces together in each dye where they differ by 4
  or more, and changes no other sheep. Only bumps and nights change the flock, and each hill always
  has four sheep.

**Keeping a game**
- What the game sets aside to be saved leaves nothing out, and a move depends on nothing but the
  game and your line.
- A kept game answers a move that changes it only after it has found its old file unchanged, and the
  system has said that a new one is safely in place.
- `save` says that a game is kept only if it has just made the file, or has just found it unchanged.
  It never gives a game a new name with a control character in it.
- A line that gets the warning changes nothing. You can't quit a kept game unless its file has just
  been found unchanged, or the last reply was the warning.

## What is only tested

Tests play generated games, and check the main rules again from the printed replies alone. They also
run the program on a simulated disk, with power cuts, faults and several copies at once, and try
locks, kills and lost files on a real one. The game relies on tests, and not on a proof, for:

- when a shepherd stretches, coins or accepts a word, and which lesson is given at each gate
- the night's events and the errands
- that ties follow the alphabet
- an entry's origin, its incidents and the order of its disputes
- which compounds follow a respelling, how they're then spelled, and which objection you get
- what ends up on the disk: that the right file holds your game, survives a crash and opens as the
  same game, that a damaged file is refused, and that a move gets the warning once the file is lost
- speed, on a game of 500 days and 50 words.

## For programmers

A change has to pass `stet prove --thorough` and `stet test --thorough --scripts`. NOTES.md has the
rules that must always hold, and the finer ones that this page leaves out.

| Where in src/ | What's there |
|-|-|
| command.stet, sitting.stet, game.stet | A line is read as a command, the sitting sees to the file, and the game carries out the action. |
| valley.stet, valley/ | The world and its moves, built on shepherd.stet, sense.stet and flock.stet. |
| rules.stet, rules/ | The terms of the claims on senses, shepherds and the valley. Other modules define theirs beside their claims. |
| speech.stet, narrator.stet, printer.stet | The wording of the replies. |
| snapshot.stet, save_file.stet | The saved bytes, and the steps that put them on the disk. |
| audit.tests | A suspicious player, who checks the rules without the game's own working of them. |

To check what is proved, read `stet prove --list-claims` with those terms, and with the short
lookups that the claims share with the code, such as `Flock.sheep` and `Remark.coinage`. Some claims
hold of one function and not of its callers, so this page counts them as tested. One is that
`snapshot.decode` refuses a file that's cut short or has one byte changed.

Every index, sum and precondition is proved safe, except that the counts of days and errands are
checked for overflow at run time, as the `panic` calls are. The libraries' own checks, and running
out of memory, aren't covered.

### The file

It holds the game as it stands, and not the moves that led there.

| Bytes | What they hold |
|-|-|
| 41 | `Shepherds' Words for Color: a saved game` and a line feed |
| 8 | The size of the body, least significant byte first |
| that many | The body, which is a `Snapshot` in Stet's binary format (`stet doc BYTES`) |
| 4 | The CRC-32 of all that comes before, least significant byte first |

saved/ records the body's types, so that no later build compiles unless it can read them, and a test
opens a file from the first release that could save. A running game holds an flock on its file. Each
move syncs a draft, checks the file, renames the draft over it and syncs the folder. A kill may
leave the draft behind until the game is next opened.
