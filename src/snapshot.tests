import random
import ./game { Game }
import ./helpers { game_after, reply_to }
import ./hills { SheepName, ShepherdName }

// Leaves the game, and comes back to it.
fn reopened(game: Game) -> Game {
  Game.resume(decode(encode(game.snapshot())) else panic("it's whole"), has_swatches: false)
}

fn any_line(edit rng: random.Rng) -> Text {
  sheep = SheepName.all[rng.below(12)].name
  who = ShepherdName.all[rng.below(6)].name
  word = ["ember", "dusk", "écru", "dusk-ember"][rng.below(4)]
  match rng.below(15) {
    0 => "name {sheep} {word}"
    1 => "tell {who} {sheep} {word}"
    2..=4 => "ask {who} for {word}"
    5 => "ask all for {word}"
    6 => "yes"
    7 => "no"
    8 => "no {sheep}"
    9 => "describe {sheep}"
    10 => "recall {who}"
    11 => "bump {sheep} pip"
    12 => "respell {word} {["ember", "dusk", "zinc"][rng.below(3)]}"
    else => "evening"
  }
}

test "a game that's left after every line gets the replies of one that's never left" (seed: u64) {
  set_time_limit(120s)
  var unbroken = Game(seed, has_swatches: false), split = copy unbroken, rng = random.new(seed)
  for _ in 0..60 {
    line = any_line(edit rng)
    split = reopened(split)
    expect reply_to(edit split, line) == reply_to(edit unbroken, line)
  }

  expect reply_to(edit split, "quit") == reply_to(edit unbroken, "quit")
}

// It has a counterexample, a coinage, incidents, an errand, a tally and a waiting fetch.
fn short_game() -> Game {
  game_after([
    "name Gussie ember", "name Pip dusk", "name Otto fox", "evening", "ask Edda for dusk", "no",
    "ask Bram for ember", "evening", "ask Dunn for zinc",
  ])
}

test "a file that's cut short, added to or changed in any byte isn't a saved game" {
  file = encode(short_game().snapshot())
  for at in 0..file.size {
    expect decode(file[..at]) is none
    var changed = copy file
    changed[at] ^= 1 << (at % 8)
    expect decode(changed) is none
  }

  expect decode(file + [0]) is none and decode(file + file) is none
}

test "a good checksum doesn't make a saved game of something else" (body: List<u8>) {
  expect unseal(seal(body)) == body[..] and decode(seal(body)) is none
}

// The first release that could save wrote this, after the moves of `short_game`. Never remake it.
const first_release: [u8] = embed "../test/day3.valley"

test "a game that the first release saved still has its past" {
  var game = Game.resume(decode(first_release) else panic("it's whole"), has_swatches: false)
  opening = game.reopening()
  expect opening.has("Welcome back. It is day 3.")
    and opening.has("  Quill   purple     red  68  yellow   0  blue  99")
    and opening.any(line => line.starts_with("Errand: the weaver wants Tuppy (sage). Have Edda"))
    and opening.last() == "Dunn was puzzled by *zinc*, and waits to be shown."
  expect reply_to(edit game, "recall Edda dusk")
    .has("  day 2   Quill   blue      20/1/96     \"You told me.\"")

  entries = reply_to(edit game, "dictionary")
  expect entries.has("*eel-fox* (coined by Cora on day 2, for Otto)")
    and entries.has("  Day 2: Dunn used it of Otto, and Cora wouldn't have it.")
  expect game.snapshot().errands.done == 1 and game.snapshot().errands.tried == 1
}

test "a word can be respelled in a game that the first release saved" {
  var game = Game.resume(decode(first_release) else panic("it's whole"), has_swatches: false)
  expect reply_to(edit game, "respell fox zinc").has("*eel-fox* is now spelled *eel-zinc*.")

  game = reopened(game)
  expect reply_to(edit game, "dictionary").has("*eel-zinc* (coined by Cora on day 2, for Otto)")
  expect not reply_to(edit game, "dictionary zinc").has("  Day 3: It puzzled Dunn.")
  expect reply_to(edit game, "no hob")[0].starts_with("Nobody is waiting")
}
