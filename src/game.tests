import ./errands { Errand }
import ./helpers { game_after, reply_to }

// Plays the lines in a new game, and returns the reply to the last.
fn last_reply(lines: [Str]) -> Text {
  var game = game_after(lines[..lines.size - 1])
  reply_to(edit game, lines[lines.size - 1]).join("\n")
}

test "a shepherd fetches by a word that they know, and doesn't repeat one that they don't" {
  expect last_reply(["name gussie ember", "ask ada for ember"])
    == "Ada brings Gussie (red). \"There. That's *ember* as I was taught it.\""
  expect last_reply(["name gussie ember", "ask dunn for ember"])
    == "Dunn looks puzzled. \"Never heard it.\""
  expect last_reply(["ask dunn for ember", "recall dunn"])
    == "Dunn thinks. \"I've no words for color yet.\""
}

test "a word may be typed with a curly apostrophe, or a Turkish capital" {
  (typed, plain) = each(("d’or", "d'or"), ("İnci", "inci"))
  expect last_reply(["name hob {typed}", "ask ada for {plain}"])
    == "Ada brings Hob (orange). \"There. That's *{plain}* as I was taught it.\""
}

test "an unfinished tell gets a hint, teaches nothing, and leaves a yes or a no waiting" {
  lines = ["name Gussie ember", "ask Ada for ember", "tell Ada Gussie is", "TELL Cora, Pip IS "]
  expect last_reply(lines[..each(3, 4)]) == "Say it like this: tell SHEPHERD SHEEP WORD"
  expect last_reply(lines + ["recall Ada"]) == "Ada thinks. \"I know *ember*.\""
  expect last_reply(lines + ["recall Cora"]) == "Cora thinks. \"I've no words for color yet.\""
  expect last_reply(lines + ["no Hob"]).starts_with("Ada lets Gussie go.")
}

test "the word is can still be taught" {
  line = each("tell Ada Gussie is is", "tell Ada Gussie *is*", "name Gussie is")
  expect last_reply([line, "ask Ada for is"])
    == "Ada brings Gussie (red). \"There. That's *is* as I was taught it.\""
}

test "a shepherd recalls each fleece as it was when they saw it" {
  expect last_reply([
    "name gussie ember", "bump gussie pip", "tell ada hob ember", "recall ada ember",
  ]) == """
    Ada thinks back. "These were *ember*, as they looked then."
      day 1   Gussie  red       95/10/5     "You told me."
      day 1   Hob     orange    70/90/0     "You told me."
    So Ada pictures vermilion (82/50/2).
    """
}

test "a shepherd who can't recall a word doesn't ask to be shown a sheep for it" {
  lines = ["name gussie ember", "ask bram for ember", "recall cora dusk"]
  expect last_reply(lines) == "Cora thinks back. \"I remember no sheep by that word.\""
}

test "a wrong sheep is recalled as a counterexample" {
  lines = ["name gussie ember", "ask bram for ember", "no otto", "recall bram ember"]
  expect last_reply(lines) == """
    Bram thinks back. "These were *ember*, as they looked then."
      day 1   Otto    vermilion 85/55/15    "You told me."
    "And these were not."
      day 1   Gussie  red       95/10/5     "You told me."
    So Bram pictures vermilion (85/55/15).
    """
  expect last_reply(["yes"]).starts_with("Nobody is waiting")
}

test "an example that was refused doesn't count again after six more refusals" {
  refusal: List<Str> = ["ask ada for ember", "no"]
  var lines: List<Str> = ["tell ada tuppy ember"]
  for count in 1..=7 {
    lines += refusal
    if count == 3 { lines.push("bump nib mabel") }
  }

  refused = last_reply(lines + ["recall ada ember"]).cut_text("And these were not.").1 else ""
  expect refused.contains("Tuppy") and refused.count("You told me") == 6
  expect not last_reply(lines + ["ask ada for ember"]).contains("as I was taught it")
}

test "a refused sheep is passed over, even when every sheep is ruled out" {
  lines = ["name Pip dusk", "evening", "ask Edda for dusk", "no"]
  expect last_reply(lines[..3])
    == "Edda brings Pip (blue). \"It's what goes for *dusk* these days.\""

  second = "Edda brings Quill (indigo). \"You don't get a proper *dusk* any more.\""
  expect last_reply(lines + ["ask Edda for dusk"]) == second
  expect last_reply(lines + ["ask all for dusk"]).lines().has(second)
}

test "a refused sheep comes back only once its refusal is forgotten" {
  var lines: List<Str> = ["name Hob ember", "ask Ada for ember"]
  for sheep in ["Otto", "Lark", "Tuppy", "Gussie", "Rolo", "Juno", "Otto", "Lark"] {
    lines += ["no", "ask Ada for ember"]
    reply = last_reply(lines)
    expect reply.starts_with("Ada brings {sheep} ") and reply.contains("Strictly, none of them")
  }
}

// Ada has ruled out the whole flock, and has just brought Tuppy.
const three_noes: List<Str> = [
  "name Hob ember", "ask Ada for ember", "no", "ask Ada for ember", "no", "ask Ada for ember", "no",
  "ask Ada for ember",
]

test "a yes to a sheep that was ruled out makes it an example" {
  expect last_reply(three_noes + ["yes"]) == "Ada nods. \"Tuppy is *ember*. I'll remember.\""
  expect last_reply(three_noes + ["yes", "ask Ada for ember"])
    == "Ada brings Tuppy (sage). \"There. That's *ember* as I was taught it.\""
  expect last_reply(three_noes + ["yes", "ask Bram for ember"])
    == "Bram brings Hob (orange). \"As *ember* as the day is long.\""
}

test "everyone describes a sheep in their own words" {
  expect last_reply([
    "tell cora gussie ember",
    "tell dunn gussie ember",
    "tell edda otto fox",
    "describe otto",
  ]) == """
    The shepherds gather round Otto (vermilion).
      Ada: "I've no word for Otto."
      Bram: "I've no word for Otto."
      Cora coins a word: "Otto isn't true *ember*. Call it *mud-ember*."
      Dunn stretches a word: "Otto is *ember*. Near enough."
      Edda: "Otto is *fox*."
      Finn: "I've no word for Otto."
    """
}

test "Bram greets a new word without an article" {
  lines = ["name Gussie ember", "name Pip dusk", "name Otto fox", "evening", "evening", "evening"]
  expect last_reply(lines)
    .lines()
    .has("  Cora: \"Otto is *eel-fox*.\" Bram: \"So there's *eel-fox* now, is there?\"")
}

test "the dictionary gives each hill's meaning, and notes where they differ" {
  lines = ["name gussie ember", "tell finn quill ember", "name lark butter", "dictionary"]
  expect last_reply(lines) == """
    A DICTIONARY OF THE HILL DIALECT, day 1

    *butter* (coined by you on day 1, for Lark)
      Beckside   yellow    5/95/0      used by Cora and Dunn

    *ember* (coined by you on day 1, for Gussie)
      High Fell  red       95/10/5     used by Ada and Bram
      Far Moor   purple    80/5/85     used by Finn
      Disputed: Far Moor has it bluer than High Fell.
    """
  expect last_reply(["ask ada for ember", "dictionary ember"]) == "No shepherd uses *ember*."
}

test "two shepherds of a hill have a row each while they disagree" {
  lines = ["tell Ada Gussie ember", "tell Bram Pip ember"]
  expect last_reply(lines + ["dictionary ember"]) == """
    *ember* (coined by you on day 1, for Gussie)
      High Fell  red       95/10/5     used by Ada
      High Fell  blue      5/5/95      used by Bram
      Disputed: Bram has it bluer than Ada.
    """
  expect last_reply(lines + ["ask Bram for ember", "no Gussie", "dictionary ember"]) == """
    *ember* (coined by you on day 1, for Gussie)
      High Fell  red       95/10/5     used by Ada and Bram
      Day 1: Bram brought Pip, but you meant Gussie.
    """
}

test "a yes can part two shepherds who were taught together" {
  expect last_reply(three_noes + ["yes", "dictionary"]) == """
    A DICTIONARY OF THE HILL DIALECT, day 1

    *ember* (coined by you on day 1, for Hob)
      High Fell  sage      10/55/45    used by Ada
      High Fell  orange    70/90/0     used by Bram
      Disputed: Bram has it redder than Ada.
      Day 1: Ada brought Otto, and was wrong.
      Day 1: Ada brought Lark, and was wrong.
      For 1 more, see: dictionary ember
    """
}

test "shepherds who are 21 apart have a row each, and those who are nearer share one" {
  expect last_reply([
    "tell Ada Gussie ember",
    "tell Cora Lark butter",
    "bump Gussie Hob",
    "bump Lark Nib",
    "tell Bram Gussie ember",
    "tell Dunn Lark butter",
    "dictionary",
  ]) == """
    A DICTIONARY OF THE HILL DIALECT, day 1

    *butter* (coined by you on day 1, for Lark)
      Beckside   yellow    5/95/0      used by Cora
      Beckside   yellow    5/74/1      used by Dunn
      Disputed: Dunn has it less yellow than Cora.

    *ember* (coined by you on day 1, for Gussie)
      High Fell  red       92/20/4     used by Ada and Bram
    """
}

test "the disputes within hills come first, and hills with a meaning in common have none" {
  expect last_reply([
    "tell Ada Gussie ember",
    "tell Bram Pip ember",
    "tell Cora Pip ember",
    "tell Edda Lark ember",
    "tell Finn Mabel ember",
    "dictionary ember",
  ]) == """
    *ember* (coined by you on day 1, for Gussie)
      High Fell  red       95/10/5     used by Ada
      High Fell  blue      5/5/95      used by Bram
      Beckside   blue      5/5/95      used by Cora
      Far Moor   yellow    5/95/0      used by Edda
      Far Moor   green     5/90/80     used by Finn
      Disputed: Bram has it bluer than Ada.
      Disputed: Finn has it bluer than Edda.
      Disputed: Far Moor has it yellower than High Fell.
      Disputed: Far Moor has it yellower than Beckside.
    """
}

test "an entry records puzzled replies and wrong sheep" {
  lines = ["name gussie ember", "ask finn ember", "ask edda ember", "ask ada ember", "no otto"]
  expect last_reply(lines + ["dictionary ember"]) == """
    *ember* (coined by you on day 1, for Gussie)
      High Fell  vermilion 85/55/15    used by Ada
      High Fell  red       95/10/5     used by Bram
      Disputed: Bram has it less yellow than Ada.
      Day 1: It puzzled Finn.
      Day 1: It puzzled Edda.
      Day 1: Ada brought Gussie, but you meant Otto.
    """
  expect last_reply(lines + ["dictionary"]).ends_with("Otto.\n  For 1 more, see: dictionary ember")
}

test "a compound is credited to the first who coined it" {
  expect last_reply(["name gussie ember", "describe juno", "dictionary frost-ember"])
    .starts_with("*frost-ember* (coined by Ada on day 1, for Juno)")
}

const errand_morning: List<Str> = ["name gussie ember", "name kip dusk", "evening"]

// The errand that those lines lead to.
fn first_errand() -> Errand {
  game_after(errand_morning).errands.current else panic("there's an errand")
}

// The last line of the reply to a move on that morning.
fn outcome_of(line: Str) -> Text? { last_reply(errand_morning + [line]).lines().last() }

test "an errand is done when its shepherd brings its sheep" {
  (valley, errand) = (game_after(errand_morning).valley, first_errand())
  shepherd = valley.shepherd(errand.shepherd)
  words = shepherd.senses.keys()
  word = words.first_where(it => shepherd.fetch(it, valley.flock)?.sheep.name == errand.sheep)
    else panic("an errand can always be done")
  expect outcome_of("ask {errand.shepherd.name} for {word}")
    == "The weaver is delighted. Errands done: 1 of 1."
}

test "the morning's errand is scored, unless the player points" {
  expect last_reply(errand_morning).contains("\nErrand: the weaver wants")
  errand = first_errand()
  (who, sheep) = (errand.shepherd.name, errand.sheep.name)
  expect outcome_of("ask {who} for nonesuch")
    == "The weaver goes home without her wool. Errands done: 0 of 1."
  expect outcome_of(each("tell {who} {sheep} this", "describe {sheep}"))
    == "That was pointing, so today's errand is off."
}

test "asking everyone decides the errand, and naming its sheep on its shepherd's hill spoils it" {
  errand = first_errand()
  expect game_after(errand_morning).valley.flock.sheep(errand.sheep).hill == errand.shepherd.hill

  answers = last_reply(errand_morning + ["ask all for nonesuch"])
  expect answers.lines().count(line => line.ends_with("0 of 1.")) == 1
  expect outcome_of("name {errand.sheep.name} this")
    == "That was pointing, so today's errand is off."
}

test "a mistake or a look changes nothing, even while a yes or a no is awaited" {
  var game = game_after(errand_morning + ["ask ada for ember"])
  var other = copy game
  _ = reply_to(
    edit other,
    each(
      "",
      "baa",
      "no dolly",
      "name hob 42",
      "bump hob hob",
      "respell ember red-hot",
      "respell zinc tin",
      "respell ember ember",
      "respell ember dusk",
      "help",
      "flock",
      "recall ada ember",
      "dictionary",
    ),
  )
  for line in ["no hob", "recall ada ember", "evening", "quit"] {
    expect reply_to(edit other, line) == reply_to(edit game, line)
  }
}

test "help lists every command" {
  verbs = last_reply(["help"]).lines().filter_map(line => line.words().first())
  expect verbs.join(" ")
    == "flock name tell ask yes no describe recall bump evening dictionary respell save help quit"
}

test "the opening gives the seed, and the player goes home with the dictionary" {
  expect Game(seed: 42, has_swatches: false).opening()[0].ends_with("(seed 42)")
  expect last_reply(["name pip dusk", "quit"])
    == last_reply(["name pip dusk", "dictionary"]) + "\n\nYou latch the gate and go home."
}

test "a bump's story says which way each fleece turned" {
  expect last_reply(["bump gussie kip"])
    == "Gussie bumps Kip and turns a shade less red; Kip turns lilac."
}

test "the morning tells of just the sheep that changed hills, and where they went" (seed: u64) {
  var game = Game(seed, has_swatches: false)
  for _ in 0..10 {
    before = copy game.valley.flock
    story = reply_to(edit game, "evening").first_where(line => line.contains(" strays to ")) else ""
    moved = game.valley.flock.everyone().filter(it => it.hill != before.sheep(it.name).hill)
    expect moved.size == if story.is_empty() { 0 } else { 2 }
    for sheep in moved {
      expect story.replace(" strays", "").contains("{sheep.name.title} to {sheep.hill.title}")
    }
  }
}

test "a respelled word takes its compounds along, and keeps its place and its memories" {
  var lines: List<Str> = ["name Gussie embr", "name Pip dusk", "name Lark butter"]
  lines.grow_by(5, "evening")
  flock = last_reply(lines + ["flock"])
  lines.push("respell embr ember")
  expect last_reply(lines) == """
    *embr* is now spelled *ember*.
    *butter-embr* is now spelled *butter-ember*.
    *frost-embr* is now spelled *frost-ember*.
    """
  expect last_reply(lines + ["recall Dunn"]) == """
    Dunn thinks. "I know *butter*, *butter-ember*, *dusk*, *mud-butter*, *ember*,
      *peat-dusk*."
    """
  expect last_reply(lines + ["recall Ada ember"]) == """
    Ada thinks back. "These were *ember*, as they looked then."
      day 1   Gussie  red       95/10/5     "You told me."
    "And these were not."
      day 1   Juno    pink      45/0/10     "I judged that myself."
    So Ada pictures red (95/10/5).
    """
  expect flock.contains("Errand:") and last_reply(lines + ["flock"]) == flock
}

test "only whole parts are respelled, and the dictionary sorts by the new spelling" {
  lines = [
    "name Gussie embr",
    "name Hob embry",
    "name Juno d'embr",
    "name Pip embr-embr",
    "tell Cora Otto old-embr-ash",
    "name Nib dusk",
    "RESPELL *Embr* Écru",
  ]
  expect last_reply(lines) == """
    *embr* is now spelled *écru*.
    *embr-embr* is now spelled *écru-écru*.
    *old-embr-ash* is now spelled *old-écru-ash*.
    """
  expect last_reply(lines + ["recall Ada"]) == "Ada thinks. \"I know *écru*, *embry*, *d'embr*.\""
  expect last_reply(lines + ["dictionary"]).lines().filter(line => line.starts_with("*")) == [
    "*d'embr* (coined by you on day 1, for Juno)",
    "*dusk* (coined by you on day 1, for Nib)",
    "*embry* (coined by you on day 1, for Hob)",
    "*old-écru-ash* (coined by you on day 1, for Otto)",
    "*écru* (coined by you on day 1, for Gussie)",
    "*écru-écru* (coined by you on day 1, for Pip)",
  ]
}

test "a word's history moves to its new spelling, and the old one can be coined afresh" {
  lines = [
    "name Gussie embr",
    "describe Juno",
    "ask Ada for ember",
    "ask Bram for frost-ember",
    "ask Dunn for embr",
    "ask Bram for embr",
    "no Otto",
    "respell embr ember",
  ]
  expect last_reply(lines + ["ask Bram for ember"])
    == "Bram brings Otto (vermilion). \"As *ember* as the day is long.\""
  expect last_reply(lines + ["dictionary embr"]) == "No shepherd uses *embr*."
  expect last_reply(lines + ["ask Ada for embr", "no Pip", "dictionary"]) == """
    A DICTIONARY OF THE HILL DIALECT, day 1

    *ember* (coined by you on day 1, for Gussie)
      High Fell  red       95/10/5     used by Ada
      High Fell  vermilion 85/55/15    used by Bram
      Disputed: Bram has it yellower than Ada.
      Day 1: It puzzled Dunn.
      Day 1: Bram brought Gussie, but you meant Otto.

    *embr* (coined by you on day 1, for Pip)
      High Fell  blue      5/5/95      used by Ada
      Day 1: It puzzled Ada.

    *frost-ember* (coined by Ada on day 1, for Juno)
      High Fell  pink      45/0/10     used by Ada and Bram
    """
}

test "a puzzlement over a compound that nobody uses stays as it was spelled" {
  lines = [
    "name gussie embr",
    "ask ada for mud-embr",
    "ask bram for mud-ember",
    "respell embr ember",
    "name pip mud-embr",
    "name pip mud-ember",
  ]
  (word, who) = each(("mud-embr", "Ada"), ("mud-ember", "Bram"))
  expect last_reply(lines + ["dictionary {word}"]).lines()[2..] == ["  Day 1: It puzzled {who}."]
}

test "a respelling ends the wait for a yes or a no, and a mistaken one doesn't" {
  lines = ["name Gussie ember", "describe Juno", "ask Ada for ember"]
  for (line, hint) in [
    ("respell", "Say it like this: respell OLD NEW"),
    ("respell ember", "Say it like this: respell OLD NEW"),
    ("respell frost-ember rose", "Respell one part at a time, with no hyphens."),
    ("respell zinc red\u{2011}hot", "Respell one part at a time, with no hyphens."),
    ("respell frost rime", "No shepherd uses *frost*."),
    ("respell zinc zinc", "No shepherd uses *zinc*."),
    ("respell ember EMBER", "*ember* is spelled that way already."),
  ] {
    expect last_reply(lines + [line]) == hint
    expect last_reply(lines + [line, "yes"]) == "Ada nods. \"Gussie is *ember*. I'll remember.\""
  }

  expect last_reply(lines + ["respell ember coal", "no"]).starts_with("Nobody is waiting")
}

test "a respelling that would make two words one is refused, even if nobody knows both" {
  (one, other, hint) = each(
    ("ember", "dusk", "*ember* is already in use. Choose another spelling."),
    ("ash-embr", "ash-ember", "*ash-ember* is already in use. Choose another spelling."),
    (
      "embr-ember",
      "ember-embr",
      "*ember-embr* and *embr-ember* would both be *ember-ember*. Choose another\n  spelling.",
    ),
  )
  var game =
    game_after(["name gussie embr", "name lark {one}", "name pip {other}", "ask ada for embr"])
  before = snapshot.encode(game.snapshot())
  expect reply_to(edit game, "respell embr ember").join("\n") == hint
  expect snapshot.encode(game.snapshot()) == before
}

test "a hill's prefix follows a word that's spelled like it, and the lines wrap" {
  expect last_reply([
    "name gussie ember",
    "describe juno",
    "name pip frost",
    "respell frost llanfairpwllgwyngyllgogerychwyrndrobwllllantysilio",
  ]) == """
    *frost* is now spelled *llanfairpwllgwyngyllgogerychwyrndrobwllllantysilio*.
    *frost-ember* is now spelled
      *llanfairpwllgwyngyllgogerychwyrndrobwllllantysilio-ember*.
    """
}

test "a mended game goes on as if the word had always been spelled right" (seed: u64) {
  set_time_limit(120s)
  day: List<Str> = [
    "ask bram for ember", "no otto", "describe juno", "ask all for ember", "evening",
  ]
  var right = Game(seed, has_swatches: false), mended = copy right
  for line in ["name gussie ember", "name pip dusk", "name lark butter"] + day + day + day {
    _ = reply_to(edit right, line)
    _ = reply_to(edit mended, line.replace("ember", "ambr"))
  }

  _ = reply_to(edit mended, "respell ambr ember")
  for line in day + day + ["quit"] {
    expect reply_to(edit mended, line) == reply_to(edit right, line)
  }
}
