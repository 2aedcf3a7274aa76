# Shepherds' Words for Color

A terminal toy. Twelve sheep graze three hills, and their fleeces mix whenever they bump. You coin
words for the colors, and ask six shepherds to fetch sheep by them. Each shepherd goes by the sheep
that they have seen for themselves. They stretch your words, coin compounds for doubtful shades, and
teach their neighbors at the evening gate, until the hills no longer agree on what you meant.

## Running it

    stet build
    tmp/main --seed 1

It reads and prints whole lines. The same seed and commands give the same game, and without `--seed`
it picks one. A terminal gets 24-bit swatches unless NO_COLOR is set, and `--color always` or
`--color off` overrides that. Nothing is saved, but the dictionary is printed when you leave.

Here `>` marks what you type. Three numbers are a color's red, yellow and blue dye, from 0 to 100.

    > name Gussie ember
    You call Gussie (red) *ember*. Ada and Bram take a good look.
    > name Pip dusk
    You call Pip (blue) *dusk*. Edda and Finn take a good look.
    > tell Cora Otto ember
    You call Otto (vermilion) *ember*. Cora takes a good look.
    > describe Juno
    The shepherds gather round Juno (pink).
      Ada coins a word: "Juno isn't true *ember*. Call it *frost-ember*."
      Bram coins a word: "Juno isn't true *ember*. Call it *frost-ember*."
      Cora: "I've no word for Juno."
      Dunn: "I've no word for Juno."
      Edda: "I've no word for Juno."
      Finn: "I've no word for Juno."
    > bump Gussie Kip
    Gussie bumps Kip and turns a shade less red; Kip turns lilac.
    > ask Ada for ember
    Ada brings Gussie (red). "Strictly, none of them is *ember* today. This is
      the nearest."
    > ask Cora for ember
    Cora brings Otto (vermilion). "Oh, that's a lovely *ember*!"
    > no Hob
    Cora lets Otto go. "So Hob is *ember*, and Otto isn't. Well, well."
    > ask Dunn for ember
    Dunn looks puzzled. "Never heard it."
    > dictionary ember
    *ember* (coined by you on day 1, for Gussie)
      High Fell  red       95/10/5     used by Ada and Bram
      Beckside   orange    70/90/0     used by Cora
      Disputed: Beckside has it yellower than High Fell.
      Day 1: Cora brought Otto, but you meant Hob.
      Day 1: It puzzled Dunn.

| Command | What it does |
|-|-|
| `flock` | Shows the sheep, their hills and today's errand. |
| `name SHEEP WORD` | Names a fleece, for the shepherds of that sheep's hill to hear. |
| `tell SHEPHERD SHEEP WORD` | The same, for any one shepherd. |
| `ask SHEPHERD for WORD` | Has a sheep fetched, from any hill. `ask all for WORD` compares everyone. |
| `yes`, `no`, `no SHEEP` | Answers the last fetch. `no SHEEP` shows the one you meant, even to a puzzled shepherd. |
| `describe SHEEP` | Has everyone say what a fleece is, which may stretch a word or coin one. |
| `recall SHEPHERD [WORD]` | Lists their words, or the examples behind one. |
| `bump SHEEP SHEEP` | Mixes two fleeces. |
| `evening` | Ends the day. The shepherds talk, the sheep get into trouble, and the weaver may set an errand. |
| `dictionary [WORD]` | Shows who uses each word, what it means on each hill, and its disputes and mix-ups. |
| `help`, `quit` | |

## How a shepherd understands a word

A shepherd remembers a word's last six examples and last six counterexamples. The word's *heart* is
the average of the examples, where yours count three times, a neighbor's twice and their own once. A
counterexample *rules out* its own shade, and any that's nearer to it than to every example. They
fetch the sheep nearest the heart, and one that's ruled out only if all of them are.

## What's proved

- A shepherd fetches by a word exactly when they know it, and no sheep in the flock fits it better,
  given its heart and what it rules out. Working out those two from the examples is only tested.
- A shepherd describes a sheep only with words that they know, plus at most one new coinage, which is
  all that describing adds to their vocabulary. At a gate, a teacher offers only a word that they
  know, and the pupil gains no word but that one. Turning this into sentences is only tested.
- Learning or narrowing a word adds just the one sheep to its examples or counterexamples, and leaves
  the shepherd's other words alone.
- When you refuse a sheep, that shepherd rules its shade out. While it's ruled out, they don't bring
  it for that word unless the whole flock is ruled out too.
- The dictionary has an entry for every word that a shepherd knows and for no other, and each lists
  exactly the shepherds who know it. Grouping them by hill and printing them is only tested.
- A bump makes and loses no dye, draws the two fleeces together in each dye where they differ by 4 or
  more, and changes no other sheep.

## What's only tested

src/audit.tests plays generated games and long seasons, and checks from the printed replies alone
that each color word spoken was heard or coined by its speaker, that each recalled fleece is one that
the sheep really had that day, that each fetch follows from what the shepherd recalls, and that the
dictionary matches what the shepherds say they know. Other tests cover when words are stretched,
coined and accepted, the night's events, disputes, errands and commands. Indexes and arithmetic that
the compiler doesn't prove are checked at run time.
