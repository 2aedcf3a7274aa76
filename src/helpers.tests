// What the tests of several modules share.
import ./color { Color }
import ./game { Game }
import ./hills { ShepherdName }
import ./sense { Example, Source }
import ./shepherd { Shepherd }
import ./sitting { Sitting }
import ./word { Word }

// Types a line into a game that has no file.
pub fn reply_to(edit game: Game, line: [u8]) -> List<Text> {
  var sitting = Sitting.unkept(game)
  reply = sitting.reply(line)
  game = sitting.game
  reply
}

// A new game with seed 1, once the lines have been typed.
pub fn game_after(lines: [Str]) -> Game {
  var game = Game(seed: 1, has_swatches: false)
  for line in lines { _ = reply_to(edit game, line) }
  game
}

// An example for a test in which the day and the sheep don't matter.
pub fn shown(fleece: Color, source: Source = :player) -> Example {
  Example { day: 1, sheep: :hob, fleece, source }
}

// A shepherd whom the player has shown each fleece for its word.
pub fn taught(name: ShepherdName, words: [(Word, Color)]) -> Shepherd {
  var shepherd = Shepherd(name)
  for (word, fleece) in words { shepherd.learn(word, shown(fleece)) }
  shepherd
}
