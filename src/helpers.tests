// What the tests of several modules share.
import ./game { Game }
import ./sitting { Sitting }

// Types a line into a game that has no file.
pub fn reply_to(edit game: Game, line: [u8]) -> List<Text> {
  var sitting = Sitting.unkept(game)
  reply = sitting.reply(line)
  game = sitting.game
  reply
}
