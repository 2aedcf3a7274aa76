# Shepherds' Words for Color

A terminal toy. Twelve sheep graze three hills, and their fleeces mix whenever they bump. You coin
words for the colors, and ask six shepherds to fetch sheep by them. Each shepherd goes by the sheep
that they have seen for themselves. They stretch your words, coin compounds for doubtful shades, and
teach their neighbors at the evening gate, until the hills no longer agree on what you meant.

## Running it

    stet build
    tmp/main --seed 1

It reads and prints whole lines. The same seed and commands give the same game, and without `--seed`
it picks one. A terminal gets 24-bit swatches unless NO_COLOR is set, and `--color always` or
`--color off` overrides that. The dictionary is printed when you leave, and nothing is saved unless
you ask (see "Keeping a game").

Here `>` marks what you type. Three numbers are a color's red, yellow and blue dye, from 0 to 100.

    > name Gussie ember
    You call Gussie (red) *ember*. Ada and Bram take a good look.
    > name Pip dusk
    You call Pip (blue) *dusk*. Edda and Finn take a good look.
    > tell Cora Otto ember
    You call Otto (vermilion) *ember*. Cora takes a good look.
    > describe Juno
    The shepherds gather round Juno (pink).
      Ada coins a word: "Juno isn't true *ember*. Call it *frost-ember*."
      Bram coins a word: "Juno isn't true *ember*. Call it *frost-ember*."
      Cora: "I've no word for Juno."
      Dunn: "I've no word for Juno."
      Edda: "I've no word for Juno."
      Finn: "I've no word for Juno."
    > bump Gussie Kip
    Gussie bumps Kip and turns a shade less red; Kip turns lilac.
    > ask Ada for ember
    Ada brings Gussie (red). "Strictly, none of them is *ember* today. This is
      the nearest."
    > ask Cora for ember
    Cora brings Otto (vermilion). "Oh, that's a lovely *ember*!"
    > no Hob
    Cora lets Otto go. "So Hob is *ember*, and Otto isn't. Well, well."
    > ask Dunn for ember
    Dunn looks puzzled. "Never heard it."
    > dictionary ember
    *ember* (coined by you on day 1, for Gussie)
      High Fell  red       95/10/5     used by Ada and Bram
      Beckside   orange    70/90/0     used by Cora
      Disputed: Beckside has it yellower than High Fell.
      Day 1: Cora brought Otto, but you meant Hob.
      Day 1: It puzzled Dunn.

| Command | What it does |
|-|-|
| `flock` | Shows the sheep, their hills and today's errand. |
| `name SHEEP WORD` | Names a fleece, for the shepherds of that sheep's hill to hear. |
| `tell SHEPHERD SHEEP WORD` | The same, for any one shepherd. |
| `ask SHEPHERD for WORD` | Has a sheep fetched, from any hill. `ask all for WORD` compares everyone. |
| `yes`, `no`, `no SHEEP` | Answers the last fetch. `no SHEEP` shows the one you meant, even to a puzzled shepherd. |
| `describe SHEEP` | Has everyone say what a fleece is, which may stretch a word or coin one. |
| `recall SHEPHERD [WORD]` | Lists their words, or the examples behind one. |
| `bump SHEEP SHEEP` | Mixes two fleeces. |
| `evening` | Ends the day. The shepherds talk, the sheep get into trouble, and the weaver may set an errand. |
| `dictionary [WORD]` | Shows who uses each word, what it means on each hill, and its disputes and mix-ups. Two shepherds of a hill who disagree get a row each. |
| `respell OLD NEW` | Mends a word's spelling, and its compounds', for everyone who uses them. |
| `save FILE` | Keeps this game in a new file, to come back to it. |
| `help`, `quit` | |

Two spellings are one word only if they're alike in lower case. So WEISS isn't weiß, IŞIK isn't ışık,
and an invisible mark makes a second word that looks like the first. A word that needs a Persian
non-joiner or a Tibetan syllable dot is refused. The dictionary is in Unicode's order, and not any
one language's, so écru is listed after zinc.

## Mending a spelling

    > respell embr ember
    *embr* is now spelled *ember*.
    *frost-embr* is now spelled *frost-ember*.

Neither word may have a hyphen, and someone has to use OLD by itself. Every word in use that has it as
a whole part follows, so *embry* and *d'embr* don't. Each keeps its users, their memories and its
history, and any puzzlements over its new spelling are struck out. The old spelling is a strange word
again. Words are never merged: if two would end up spelled alike, you're told, and nothing changes.

## Keeping a game

`save FILE` keeps the game in a new file, and each later move is on the disk before you see its reply.
FILE is the rest of the line, and no shell reads it, so quotes and `~` are part of the name. A name
with an arrow key or other control character in it is refused, though `--save` takes any name. Saving
under another name carries on there, and leaves the old file as it was, to be played another way.

    tmp/main --save valley

This goes on with the game in valley, with its errand and any waiting fetch, or starts a new one there
if there's no such file. `--color` isn't saved. A start is refused if `--seed` isn't the game's, the
file isn't a whole saved game, it can't be read or written, or it's open in another copy. Then, and
when a later move can't be written, as on a full disk, the file's name and the reason go to standard
error, and the exit code is 1.

If something removes, moves, replaces or changes the file while you play, the program goes on. Looks
and mistakes are answered as ever, but a line that would change the game isn't carried out:

    > name Pip dusk
    This game is no longer kept in valley. Use save FILE to keep it.
    > save
    This game is kept in valley. Come back to it with --save.

`save` alone tries the old name, which has to be free. Play resumes once a `save` succeeds. `quit` gets
the warning too, unless that was the last reply, and then it leaves with exit code 1. The end of the
input counts as `quit`, twice if need be.

### The file

It holds the game as it stands, and not the moves that led there, so new rules only affect its future.

| Bytes | What they hold |
|-|-|
| 41 | `Shepherds' Words for Color: a saved game` and a line feed |
| 8 | The size of the body, least significant byte first |
| that many | The body, which is a `Snapshot` (src/snapshot.stet) in Stet's binary format (`stet doc BYTES`) |
| 4 | The CRC-32 of all that comes before, least significant byte first |

The body has the seed, the day, the flock, each shepherd's memories, the dictionary's origins and
incidents, any waiting fetch, the errand and tally, and the state of both random generators. saved/
records its types, so that no later build compiles unless it can read them.

Each move writes a hidden draft beside the file, and renames it over the file. A kill may leave a draft
behind until the game is next opened, and a hard link to the file keeps the game as it was. A running
game holds an flock on its file. It checks that the file is still as it left it just before each
rename, so it can only miss another program's change that comes in the instant between the two.

## How a shepherd understands a word

A shepherd remembers a word's last six examples and last six counterexamples. The word's *heart* is
the average of the examples, where yours count three times, a neighbor's twice and their own once. A
counterexample *rules out* its own shade, and any that's nearer to it than to every example. They
fetch the sheep nearest the heart, and one that's ruled out only if all of them are. Then they sound
doubtful, and pass over each sheep whose fleece today is exactly that of a counterexample, whoever it
came from, unless that leaves none. So a refused sheep may come back once its refusal is forgotten.

Refusing an example's shade drops that example. If the word has no other, the shepherd goes on
picturing it until there is one, and remembers the refusal for as long, as one of their six.

## What's proved

The proofs cover the valley's sheep, shepherds and dictionary, and some of the steps of saving. Reading
your line, passing it on as a move, and printing the reply or the dictionary are only tested. A rule
marked † is proved of the function that decides it, but not of the code that calls that function.

To check the claims, read them with src/rules.stet, which defines their terms, and the short lookups
that they share with the code, such as `Flock.sheep` and `Remark.coinage`.

**Words**
- Shepherds start with no words, and never forget one. They gain a word just when it's named on their
  hill, you tell or show it to them, they coin it, or they learn it at a gate. Asking teaches nothing.
  Here and under Memory, a word that's respelled counts as the same word.
- A description has only words that the speaker knows, plus at most one new coinage.
- A gate lesson is between neighbors. The teacher knew the word before anyone spoke at the gates, and
  points at a sheep of their own hill. The pupil's answer is in a word that they know by the end.
- Two neighbors have a lesson to give if one has a word that the other lacks, and a sheep like it to
  point at.† A pupil always takes a new word that has no hyphen.† That every gate is visited is only
  tested.

**Memory**
- Each new example or counterexample is a sheep with that day's date and fleece. It goes only to the
  shepherd who was shown it or described it, and only for the words that were said of it.
- A shepherd keeps a word's last six of each. An example goes sooner only if its shade is refused, and
  a counterexample only if its shade is shown or refused again.
- There's one exception: while a refused example is remembered, so is its refusal, and the next oldest
  counterexample goes instead. So a refused example never comes back into force by itself.

**Fetching**
- A word's heart, its reach and the shades that it rules out are as this page and NOTES.md define
  them, and each dye of the heart lies between the least and the most among its examples.
- A shepherd fetches by a word exactly when they know it. No sheep in the flock fits it better, and a
  tie goes to the first in the flock's order. A test checks that this is the alphabet's.
- After you ask one shepherd for a sheep, a yes or a no is taken if they brought one, and `no SHEEP`
  even if they were puzzled. Any other changes nothing, as after `ask all`. It's always about the
  latest fetch, with the fleeces as they were then.
- No fetch brings a fleece that's exactly one of the shepherd's counterexamples for the word, unless
  every fleece in the flock is one. So with that exception, a sheep that you refuse isn't brought
  straight back. It isn't refused if the sheep that you meant has the same fleece.
- A shepherd is doubtful of any sheep that they bring and have ruled out. A neighbor can't talk them
  into such a shade,† and they don't describe it by that word.†

**The dictionary**
- It has one entry for each word that a shepherd knows, and none for any other. They're in Unicode's
  order, so écru comes after zinc.
- An entry's rows list each shepherd who knows the word exactly once, under their own hill, and nobody
  else. A hill's two shepherds share a row, with the average of what they picture, exactly when they
  picture it less than 21 apart. Otherwise each has a row with what they picture, and they dispute it.
- Two hills dispute a word exactly when every row of one is 21 or more from every row of the other,
  and it's their nearest two rows that are compared. That each dispute is given once, and in order, is
  only tested.
- Every entry has an origin. That it's the right one is only tested.

**Respelling**
- It changes no fleece, uses up no time or luck, and leaves the errand alone. It ends the wait for a
  yes or a no, unless it's refused, and then nothing changes.
- Each shepherd keeps the same words in the same order, with the same examples and counterexamples.
  Nobody is left knowing a respelled word by its old spelling.
- A respelled word keeps exactly its origin and incidents, and its old spelling is left with none. No
  other word's history changes.
- OLD becomes NEW, and two words never become one.
- A respelling is refused only if either word has a hyphen, nobody uses OLD, NEW is the same as OLD, or
  two words would end up spelled alike.†
- The rest is only tested: that OLD's compounds follow it and no other word does, how they're then
  spelled, the order of their lines, that a hyphen is always refused, and which mistake is given.

**The flock**
- A bump makes and loses no dye, draws the two fleeces together in each dye where they differ by 4 or
  more, and changes no other sheep. Only bumps and nights change the flock.
- Each hill always has four sheep, and a night's events can't panic. Which ones happen is only tested.

**Keeping a game**
- A snapshot holds the whole game, so a game that's resumed from one is that same game. A move's reply
  depends on nothing but the game and your line.
- A snapshot's bytes have the heading, size and checksum above. If they're cut short, or any one byte
  is changed, they're never read as a game.†
- A kept game never replies to a move that changes it until the steps of saving have succeeded. It
  locks and syncs a file, finds the old version unchanged, renames the new one into place, and syncs
  the folder.
- `save` says that a game is kept only if it has just made a file for the game as it stands, or has
  just found its own file in place, with the bytes that it last read or wrote.
- A line that gets the "no longer kept" warning changes nothing in the game, and doesn't end it. You
  can't `quit` a kept game unless its file has just been found in that way, or the last reply was the
  warning. That a lost file gets a move the warning, and not an error, is only tested.
- `save` makes no file with a control character in its name, unless the game already had that name.
- Saving under a new name asks the system not to replace anything that's there.†
- What ends up on the disk is only tested: that the snapshot's bytes are written, to the right file,
  that they open as the same game, and that they survive a crash or a second copy of the program.

Every index, sum and precondition in src/ is proved safe, except that the counts of days and errands
are checked for overflow at run time. The `panic` calls are checked at run time too, though those
about a hill's four sheep and an entry's origin are proved unreachable. The libraries' own run-time
checks, and running out of memory, aren't covered.

## What's only tested

src/audit.tests plays generated games and long seasons, and checks from the printed replies alone:
- that each color word spoken was heard or coined by its speaker, with no "a" or "an" just before it
- that each sheep that a shepherd recalls is one that they saw for that word, as it was that day
- that each fetch follows from what the shepherd recalls, and a refused sheep doesn't come back
- that a sheep shown to a puzzled shepherd goes to that shepherd
- that the dictionary's rows and disputes match what the shepherds say they know and recall
- that a respelling changes just the right words, and nothing that's said of them but their spelling
- that a bump conserves the dye that `flock` shows.

src/snapshot.tests leaves and reopens generated games after every line, and compares each reply with an
unbroken game's. It also opens a file from the first release that could save. src/main.tests runs the
program on a simulated disk, with kills, power cuts, disk faults and several copies at once, and covers
each refusal. It also takes the file away in generated sittings, and at each step of a move, and checks
the warnings, the rescued file and the exit code. Scripts in test/ try real locks, kills and lost files,
and time a game of 500 days and 50 words.

src/game.tests checks that a mended game goes on as if its word had always been spelled right.

Other tests cover when words are stretched, coined and accepted, how sure a shepherd sounds, which
lesson is chosen, the night's events, incidents, errands and commands.
