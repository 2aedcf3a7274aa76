// Turns each line that the player types into the lines of a reply.
import ./command { Command }
import ./flock { Flock }
import ./narrator
import ./page { Page }

pub type Game { flock: Flock, has_swatches: Bool, pub readonly is_over: Bool = false }

pub fn Game.new(has_swatches: Bool) -> Game { Game { flock: Flock(), has_swatches } }

pub fn Game.opening(self) -> List<Text> {
  var page = Page(@has_swatches)
  page.line("SHEPHERDS' WORDS FOR COLOR")
  page.line("")
  narrator.show_flock(edit page, @flock)
  page.lines
}

pub fn Game.reply(edit self, line: [u8]) -> List<Text> {
  var page = Page(@has_swatches)
  parsed = command.parse(line) catch mistake {
    page.say(mistake.message)
    return page.lines
  }

  if parsed is some(order) { @play(order, edit page) }
  page.lines
}

fn Game.play(edit self, order: Command, edit page: Page) {
  match order {
    :flock => narrator.show_flock(edit page, @flock)
    :bump(a, b) => {
      (first, second) = @flock.bump(a, b)
      narrator.show_bump(edit page, first, second)
    }
    :help => for line in command.help_lines() { page.line(line) }
    :quit => {
      page.say("You latch the gate and go home.")
      @is_over = true
    }
  }
}
