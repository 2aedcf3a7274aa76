// What the tests of several modules share.
import ./game { Game }
import ./sitting { Sitting }

// Types a line into a game that has no file.
pub fn reply_to(edit game: Game, line: [u8]) -> List<Text> {
  var sitting = Sitting.unkept(game)
  reply = sitting.reply(line)
  game = sitting.game
  reply
}

// A new game with seed 1, once the lines have been typed.
pub fn game_after(lines: [Str]) -> Game {
  var game = Game(seed: 1, has_swatches: false)
  for line in lines { _ = reply_to(edit game, line) }
  game
}
