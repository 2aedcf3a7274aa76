// Turns each line that the player types into the lines of a reply.
import ./command { Command }
import ./hills { ShepherdName }
import ./narrator
import ./page { Page }
import ./printer
import ./speech
import ./valley { Valley }

pub type Game { valley: Valley, has_swatches: Bool, pub readonly is_over: Bool = false }

pub fn Game.new(seed: u64, has_swatches: Bool) -> Game {
  Game { valley: Valley(seed), has_swatches }
}

pub fn Game.opening(self) -> List<Text> {
  var page = Page(@has_swatches)
  page.line("SHEPHERDS' WORDS FOR COLOR")
  page.line("")
  narrator.show_flock(edit page, @valley.flock)
  page.lines
}

pub fn Game.reply(edit self, line: [u8]) -> List<Text> {
  var page = Page(@has_swatches)
  parsed = command.parse(line) catch mistake {
    page.say(mistake.message)
    return page.lines
  }

  if parsed is some(order) {
    @play(order, edit page) catch misstep { page.say(misstep.message) }
  }

  page.lines
}

fn Game.play(edit self, order: Command, edit page: Page) {
  match order {
    :flock => narrator.show_flock(edit page, @valley.flock)
    :name(sheep, word) => {
      hearers = @valley.name(sheep, word)
      speech.show_naming(edit page, hearers, @valley.flock.sheep(sheep), word)
    }
    :tell(name, sheep, word) => {
      @valley.tell(name, sheep, word)
      speech.show_naming(edit page, [name], @valley.flock.sheep(sheep), word)
    }
    :ask(name, word) => speech.show_fetch(edit page, name, word, @valley.ask(name, word))
    :ask_everyone(word) => for (name, answer) in @valley.ask_everyone(word) {
      speech.show_fetch(edit page, name, word, answer)
    }
    :yes => {
      (request, lesson) = @valley.say_yes()
      speech.show_lesson(edit page, request, lesson)
    }
    :no(meant) => {
      (request, lesson) = @valley.say_no(meant)
      speech.show_lesson(edit page, request, lesson)
    }
    :describe(sheep) => {
      narrator.show_gathering(edit page, @valley.flock.sheep(sheep))
      for name in ShepherdName.all {
        speech.show_description(edit page, @valley.describe(name, sheep))
      }
    }
    :recall(name, none) => speech.show_vocabulary(edit page, @valley.shepherd(name))
    :recall(name, some(word)) => speech.show_recall(edit page, @valley.shepherd(name), word)
    :bump(a, b) => {
      (first, second) = @valley.bump(a, b)
      narrator.show_bump(edit page, first, second)
    }
    :evening => {
      speech.show_evening(edit page, @valley.end_day())
      page.line("")
      happenings = @valley.start_day()
      narrator.show_morning(edit page, @valley.day, happenings, @valley.flock)
    }
    :dictionary(none) => printer.show_dictionary(edit page, @valley)
    :dictionary(some(word)) => printer.show_word(edit page, @valley, word)
    :help => for line in command.help_lines() { page.line(line) }
    :quit => {
      page.say("You latch the gate and go home.")
      @is_over = true
    }
  }
}
