// Whole games as the player sees them, where > marks each line that's typed.
import ./game { Game }
import ./helpers { reply_to }

fn expect_transcript(seed: u64, transcript: Str) {
  var game = Game(seed, has_swatches: false), seen = List<Text>()
  for line in transcript.lines() {
    typed = line.strip_prefix(">") else continue
    seen.push(line)
    seen += reply_to(edit game, typed)
  }

  expect seen.join("\n") == transcript
}

const readme: Str = embed "../README.md"

test "README.md's example runs as shown" {
  expect_transcript(1, readme.split_text("\n```\n").list()[1])
}

test "each kind of mistake gets its hint, and an evening passes with no words" {
  expect_transcript(1, """
    >
    > shear Hob
    That isn't a command. Type help to see them.
    > describe Dolly
    No sheep has that name. They are Gussie, Hob, Juno, Kip, Lark, Mabel, Nib,
      Otto, Pip, Quill, Rolo, Tuppy.
    > ask Hob for ember
    No shepherd has that name. They are Ada, Bram, Cora, Dunn, Edda, Finn.
    > bump Hob Hob
    It takes two sheep to bump.
    > name Hob r2
    A color word is made of letters, which hyphens or apostrophes may join.
    > ask Finn for ember
    Finn looks puzzled. "Is that what they say down your way? You'll have to
      point."
    > yes
    No sheep was brought. To show the one you meant, say: no SHEEP
    > evening
    The shepherds lean on the gates. With no words for color, they discuss the
      rain.

    DAY 2
      Gussie bumps Kip and turns a shade less red; Kip turns lilac.
      Juno slides down the ochre bank and turns orange.
      Otto bumps Mabel and turns dun; Mabel turns lime.
      Lark scratches against a rusty plow and turns orange.
      Pip bumps Rolo and turns a shade darker; Rolo turns plum.
      Tuppy is hauled out of the bog and turns black.
      Lark strays to High Fell, and Hob to Beckside.
    > quit
    The dictionary is blank, since no fleece has been named.

    You latch the gate and go home.
    """)
}

test "a respelling names its first clash, and leaves a yes or a no waiting" {
  expect_transcript(1, """
    > name Gussie embr
    You call Gussie (red) *embr*. Ada and Bram take a good look.
    > name Lark dusk
    You call Lark (yellow) *dusk*. Cora and Dunn take a good look.
    > name Pip ash-embr
    You call Pip (blue) *ash-embr*. Edda and Finn take a good look.
    > name Quill ash-coal
    You call Quill (purple) *ash-coal*. Edda and Finn take a good look.
    > name Nib embr-ember
    You call Nib (white) *embr-ember*. Cora and Dunn take a good look.
    > name Otto ember-embr
    You call Otto (vermilion) *ember-embr*. Cora and Dunn take a good look.
    > ask Ada for embr
    Ada brings Gussie (red). "There. That's *embr* as I was taught it."
    > respell embr dusk
    *dusk* is already in use. Choose another spelling.
    > respell embr coal
    *ash-coal* is already in use. Choose another spelling.
    > respell embr ember
    *ember-embr* and *embr-ember* would both be *ember-ember*. Choose another
      spelling.
    > yes
    Ada nods. "Gussie is *embr*. I'll remember."
    > quit
    A DICTIONARY OF THE HILL DIALECT, day 1

    *ash-coal* (coined by you on day 1, for Quill)
      Far Moor   purple    80/5/85     used by Edda and Finn

    *ash-embr* (coined by you on day 1, for Pip)
      Far Moor   blue      5/5/95      used by Edda and Finn

    *dusk* (coined by you on day 1, for Lark)
      Beckside   yellow    5/95/0      used by Cora and Dunn

    *ember-embr* (coined by you on day 1, for Otto)
      Beckside   vermilion 85/55/15    used by Cora and Dunn

    *embr* (coined by you on day 1, for Gussie)
      High Fell  red       95/10/5     used by Ada and Bram

    *embr-ember* (coined by you on day 1, for Nib)
      Beckside   white     5/10/5      used by Cora and Dunn

    You latch the gate and go home.
    """)
}

test "only pointing in its shepherd's sight calls an errand off, and then it isn't counted" {
  expect_transcript(1, """
    > name Gussie ember
    You call Gussie (red) *ember*. Ada and Bram take a good look.
    > name Kip dusk
    You call Kip (sky-blue) *dusk*. Ada and Bram take a good look.
    > evening
    The shepherds count their sheep.
      Ada coins a word: "Juno isn't quite *ember*, nor *dusk*. I'd say
        *dusk-ember*."
      Bram coins a word: "Juno isn't quite *ember*, nor *dusk*. I'd say
        *dusk-ember*."
    They meet at the gates.
      Bram: "Kip is *dusk*." Cora: "Oh, *dusk*! I like that."

    DAY 2
      Kip bumps Gussie and turns lilac; Gussie turns a shade less red.
      Lark bumps Otto and turns a shade redder; Otto turns apricot.
      Mabel scratches against a rusty plow and turns vermilion.
      Pip bumps Quill and turns a shade redder; Quill turns indigo.
    Errand: the weaver wants Kip (lilac). Have Ada fetch that sheep at the first
      asking, with no pointing.
    > tell Finn Kip dusk
    You call Kip (lilac) *dusk*. Finn takes a good look.
    > tell Ada Kip dusk
    You call Kip (lilac) *dusk*. Ada takes a good look.
    That was pointing, so today's errand is off.
    > ask Ada for dusk
    Ada brings Kip (lilac). "There. That's *dusk* as I was taught it."
    > evening
    The shepherds count their sheep.
      Ada stretches a word: "I suppose Gussie must count as *ember*."
      Bram stretches a word: "Gussie? Oh, *ember*. Most things are."
      Cora: "I've no word for Mabel."
      Finn coins a word: "Quill isn't true *dusk*. Call it *peat-dusk*."
    They meet at the gates.
      Ada: "Kip is *dusk*." Bram: "That too? Why not."
      Bram: "Gussie is *ember*." Cora: "Oh, *ember*! I like that."
      Cora: "Nib is *dusk*." Dunn: "Hm. *dusk*."
      Finn: "Quill is *peat-dusk*." Edda: "We managed without *peat-dusk*
        before."

    DAY 3
      Gussie bumps Kip and turns pink; Kip turns a shade redder.
      Hob upsets the raddle pot and turns red.
      Lark bumps Nib and turns straw; Nib turns straw.
      Quill bumps Rolo and turns purple; Rolo turns plum.
      Pip rolls in the bilberries and turns purple.
    Errand: the weaver wants Kip (lilac). Have Finn fetch that sheep at the first
      asking, with no pointing.
    > ask all for dusk
    Ada brings Kip (lilac). "Strictly, none of them is *dusk* today. This is the
      nearest."
    Bram brings Kip (lilac). "If that's *dusk*, I'm a goat. But it's the best we
      have."
    Cora brings Kip (lilac). "Perhaps it's *dusk* underneath?"
    Dunn brings Nib (straw). "It'll pass for *dusk*."
    Edda looks puzzled. "Forty years on this moor, and nobody has said that to
      me."
    Finn brings Kip (lilac). "Found it! That's *dusk*, that is."
    The weaver is delighted. Errands done: 1 of 1.
    > quit
    A DICTIONARY OF THE HILL DIALECT, day 3

    *dusk* (coined by you on day 1, for Kip)
      High Fell  sky-blue  19/5/49     used by Ada and Bram
      Beckside   sky-blue  10/5/55     used by Cora
      Beckside   white     5/10/5      used by Dunn
      Far Moor   lilac     31/6/43     used by Finn
      Disputed: Dunn has it less blue than Cora.
      Disputed: Far Moor has it redder than Beckside.
      Day 3: It puzzled Edda.

    *dusk-ember* (coined by Ada on day 1, for Juno)
      High Fell  pink      45/0/10     used by Ada and Bram

    *ember* (coined by you on day 1, for Gussie)
      High Fell  red       89/9/8      used by Ada and Bram
      Beckside   red       74/9/17     used by Cora

    *peat-dusk* (coined by Finn on day 2, for Quill)
      Far Moor   indigo    62/5/87     used by Edda and Finn

    You latch the gate and go home.
    """)
}

test "neither of two sheep with the same fleece is refused" {
  expect_transcript(1, """
    > bump Kip Tuppy
    Kip bumps Tuppy and turns a shade yellower; Tuppy turns a shade less yellow.
    > bump Kip Mabel
    Kip bumps Mabel and turns sage; Mabel turns a shade less yellow.
    > bump Pip Tuppy
    Pip bumps Tuppy and turns a shade less blue; Tuppy turns a shade bluer.
    > bump Gussie Hob
    Gussie bumps Hob and turns vermilion; Hob turns a shade less yellow.
    > bump Gussie Hob
    Gussie bumps Hob and turns a shade yellower; Hob turns vermilion.
    > bump Gussie Mabel
    Gussie bumps Mabel and turns apricot; Mabel turns sage.
    > bump Pip Quill
    Pip bumps Quill and turns a shade redder; Quill turns indigo.
    > bump Hob Pip
    Hob bumps Pip and turns apricot; Pip turns lilac.
    > name Hob toffee
    You call Hob (apricot) *toffee*. Ada and Bram take a good look.
    > ask Ada for toffee
    Ada brings Gussie (apricot). "There. That's *toffee* as I was taught it."
    > no Hob
    Ada shrugs. "If Hob is *toffee*, so is Gussie. They're the very same."
    > recall Ada toffee
    Ada thinks back. "These were *toffee*, as they looked then."
      day 1   Hob     apricot   66/48/21    "You told me."
      day 1   Hob     apricot   66/48/21    "You told me."
    So Ada pictures apricot (66/48/21).
    > ask Ada for toffee
    Ada brings Gussie (apricot). "There. That's *toffee* as I was taught it."
    > quit
    A DICTIONARY OF THE HILL DIALECT, day 1

    *toffee* (coined by you on day 1, for Hob)
      High Fell  apricot   66/48/21    used by Ada and Bram

    You latch the gate and go home.
    """)
}

test "three words are stretched, compounded, taught and disputed over four evenings" {
  expect_transcript(3, """
    > name Gussie ember
    You call Gussie (red) *ember*. Ada and Bram take a good look.
    > name Otto fox
    You call Otto (vermilion) *fox*. Cora and Dunn take a good look.
    > name Pip dusk
    You call Pip (blue) *dusk*. Edda and Finn take a good look.
    > evening
    The shepherds count their sheep.
      Ada coins a word: "Juno isn't true *ember*. Call it *frost-ember*."
      Bram coins a word: "Juno isn't true *ember*. Call it *frost-ember*."
      Cora: "I've no word for Lark."
      Dunn: "I've no word for Nib."
      Edda: "I've no word for Quill."
      Finn: "I've no word for Quill."
    They meet at the gates.
      Bram: "Gussie is *ember*." Cora: "Oh, *ember*! I like that."
      Edda: "Pip is *dusk*." Dunn: "Hm. *dusk*."

    DAY 2
      Juno bumps Hob and turns a shade yellower; Hob turns amber.
      Kip sleeps in the heather and turns lilac.
      Mabel bumps Otto and turns lime; Otto turns dun.
      Pip bumps Rolo and turns a shade darker; Rolo turns plum.
      Tuppy is hauled out of the bog and turns black.
    Errand: the weaver wants Gussie (red). Have Cora fetch that sheep at the
      first asking, with no pointing.
    > evening
    The shepherds count their sheep.
      Ada: "I've no word for Kip."
      Bram stretches a word: "Juno? Oh, *frost-ember*. Most things are."
      Cora coins a word: "Otto isn't true *fox*. Call it *eel-fox*."
      Dunn: "I've no word for Lark."
      Edda: "I've no word for Quill."
      Finn stretches a word: "Could Pip be *dusk*? I'm going to say so."
    They meet at the gates.
      Bram: "Juno is *frost-ember*." Ada: "Then I stand corrected."
      Cora: "Otto is *eel-fox*." Bram: "So there's *eel-fox* now, is there?"
      Cora: "Otto is *eel-fox*." Dunn: "Hm. *eel-fox*."
      Dunn: "Otto is *fox*." Edda: "We managed without *fox* before."
      Finn: "Pip is *dusk*." Edda: "It wasn't in my day, but so be it."

    DAY 3
      Juno bumps Gussie and turns a shade redder; Gussie turns a shade less red.
      Hob slides down the ochre bank and turns orange.
      Lark bumps Nib and turns a shade less yellow; Nib turns straw.
      Mabel wades through the duckweed and turns green.
      Tuppy bumps Pip and turns pine; Pip turns slate.
      Quill is hauled out of the bog and turns black.
    Errand: the weaver wants Otto (dun). Have Cora fetch that sheep at the first
      asking, with no pointing.
    > evening
    The shepherds count their sheep.
      Ada: "Juno is *frost-ember*."
      Bram: "Gussie is *ember*."
      Cora: "Otto is *eel-fox*."
      Dunn: "I've no word for Nib."
      Edda coins a word: "Rolo isn't quite *fox*, nor *dusk*. I'd say
        *dusk-fox*."
      Finn: "I've no word for Rolo."
    They meet at the gates.
      Bram: "Hob is *eel-fox*." Ada: "I shall add *eel-fox* to my list."
      Bram: "Hob is *eel-fox*." Cora: "Oh, no. It doesn't feel *eel-fox* at all."
      Dunn: "Otto is *fox*." Cora: "Oh, no. It doesn't feel *fox* at all."
      Edda: "Pip is *dusk*." Dunn: "If you like."
      Edda: "Pip is *dusk*." Finn: "Oh! I had it wrong, then."

    DAY 4
      Gussie bumps Kip and turns a shade bluer; Kip turns a shade less blue.
      Hob upsets the raddle pot and turns red.
      Lark bumps Otto and turns a shade redder; Otto turns apricot.
      Pip bumps Quill and turns a shade darker; Quill turns plum.
      Rolo finds the dyer's woad vat and turns blue.
    Errand: the weaver wants Otto (apricot). Have Dunn fetch that sheep at the
      first asking, with no pointing.
    > evening
    The shepherds count their sheep.
      Ada: "Juno is *frost-ember*."
      Bram: "Hob is *ember*."
      Cora: "I've no word for Nib."
      Dunn: "I've no word for Mabel."
      Edda: "Rolo is *dusk*."
      Finn: "Rolo is *dusk*."
    They meet at the gates.
      Bram: "Juno is *eel-fox*." Ada: "Then I stand corrected."
      Bram: "Juno is *frost-ember*." Cora: "Oh, *frost-ember*! I like that."
      Dunn: "Otto is *fox*." Cora: "Oh, no. It doesn't feel *fox* at all."
      Dunn: "Otto is *eel-fox*." Edda: "We say *fox* on our side."
      Edda: "Tuppy is *dusk-fox*." Finn: "*dusk-fox*, *dusk-fox*. Got it!"

    DAY 5
      Gussie bumps Hob and turns a shade redder; Hob turns a shade bluer.
      Mabel bumps Nib and turns lime; Nib turns a shade darker.
      Lark scratches against a rusty plow and turns vermilion.
      Pip bumps Rolo and turns a shade paler; Rolo turns a shade darker.
      Tuppy is hauled out of the bog and turns black.
      Nib strays to Far Moor, and Rolo to Beckside.
    Errand: the weaver wants Hob (red). Have Cora fetch that sheep at the first
      asking, with no pointing.
    > quit
    A DICTIONARY OF THE HILL DIALECT, day 5

    *dusk* (coined by you on day 1, for Pip)
      Beckside   blue      21/22/93    used by Dunn
      Far Moor   blue      16/16/94    used by Edda and Finn

    *dusk-fox* (coined by Edda on day 3, for Rolo)
      Far Moor   pine      67/69/89    used by Edda and Finn

    *eel-fox* (coined by Cora on day 2, for Otto)
      High Fell  vermilion 70/55/4     used by Ada
      High Fell  dun       65/63/31    used by Bram
      Beckside   dun       65/63/31    used by Cora and Dunn
      Disputed: Bram has it bluer than Ada.
      Day 3: Bram used it of Hob, and Cora wouldn't have it.

    *ember* (coined by you on day 1, for Gussie)
      High Fell  red       93/11/4     used by Ada and Bram
      Beckside   red       95/10/5     used by Cora

    *fox* (coined by you on day 1, for Otto)
      Beckside   vermilion 85/55/15    used by Cora and Dunn
      Far Moor   dun       65/63/31    used by Edda
      Disputed: Far Moor has it less red than Beckside.
      Day 4: Dunn used it of Otto, and Cora wouldn't have it.

    *frost-ember* (coined by Ada on day 1, for Juno)
      High Fell  pink      50/13/8     used by Ada and Bram
      Beckside   pink      62/19/8     used by Cora

    You latch the gate and go home.
    """)
}
