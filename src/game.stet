// Carries out what the player does, and turns it into the lines of a reply.
import ./command { Action }
import ./errands { Errands }
import ./hills { SheepName, ShepherdName }
import ./narrator
import ./page { Page }
import ./printer
import ./shepherd { Fetched }
import ./snapshot { Snapshot }
import ./speech
import ./valley { Valley }
import ./word { Word }

pub type Game {
  seed: u64,
  valley: Valley,
  errands: Errands,
  has_swatches: Bool,
  pub readonly is_over: Bool = false,
}

pub fn Game.new(seed: u64, has_swatches: Bool) -> Game {
  Game { seed, valley: Valley(seed), errands: Errands(seed), has_swatches }
}

pub fn Game.snapshot(self) -> Snapshot {
  Snapshot { seed: @seed, valley: @valley, errands: @errands }
}

pub fn Game.resume(take saved: Snapshot, has_swatches: Bool) -> Game {
  Snapshot { seed, valley, errands } = take saved
  Game { seed, valley, errands, has_swatches }
}

pub proof fn a_snapshot_leaves_nothing_out(game: Game) {
  require not game.is_over
  claim identical(Game.resume(game.snapshot(), game.has_swatches), game)
}

pub fn Game.opening(self) -> List<Text> {
  var page = Page(@has_swatches)
  narrator.show_welcome(edit page, @seed, @valley.flock)
  page.lines
}

pub fn Game.reopening(self) -> List<Text> {
  var page = Page(@has_swatches)
  narrator.show_return(edit page, @seed, @valley.day)
  page.line("")
  @show_flock(edit page)
  if @valley.open_request is some(request) {
    page.line("")
    narrator.show_waiting(edit page, request)
  }

  page.lines
}

pub fn Game.play(edit self, action: Action) -> List<Text> uses nothing {
  proved require if action is :bump(a, b) { a != b }
  claim @is_over == old @is_over

  var page = Page(@has_swatches)
  @carry_out(action, edit page) catch misstep { page.say(misstep.message) }
  page.lines
}

pub fn Game.quit(edit self) -> List<Text> uses nothing {
  // Leaving isn't a move, so there's nothing to write.
  claim identical(@snapshot(), (old self).snapshot())

  var page = Page(@has_swatches)
  printer.show_dictionary(edit page, @valley)
  page.line("")
  page.say("You latch the gate and go home.")
  @is_over = true
  page.lines
}

fn Game.carry_out(edit self, action: Action, edit page: Page) {
  proved require if action is :bump(a, b) { a != b }

  match action {
    :flock => @show_flock(edit page)
    :name(sheep, word) => @report_naming(@valley.name(sheep, word), sheep, word, edit page)
    :tell(name, sheep, word) => {
      @valley.tell(name, sheep, word)
      @report_naming([name], sheep, word, edit page)
    }
    :ask(name, word) => @report_fetch(name, word, @valley.ask(name, word), edit page)
    :ask_everyone(word) => for (name, answer) in @valley.ask_everyone(word) {
      @report_fetch(name, word, answer, edit page)
    }
    :yes => {
      (request, feedback) = @valley.say_yes()
      speech.show_feedback(edit page, request, feedback)
    }
    :no(meant) => {
      (request, feedback) = @valley.say_no(meant)
      speech.show_feedback(edit page, request, feedback)
    }
    :describe(sheep) => @describe(sheep, edit page)
    :recall(name, none) => speech.show_vocabulary(edit page, @valley.shepherd(name))
    :recall(name, some(word)) => speech.show_recall(edit page, @valley.shepherd(name), word)
    :bump(a, b) => {
      (first, second) = @valley.bump(a, b)
      narrator.show_bump(edit page, first, second)
    }
    :evening => @pass_night(edit page)
    :dictionary(none) => printer.show_dictionary(edit page, @valley)
    :dictionary(some(word)) => printer.show_word(edit page, @valley, word)
    :respell(from, to) => @respell(from, to, edit page)
    :help => for line in command.help_lines() { page.line(line) }
  }
}

fn Game.show_flock(self, edit page: Page) {
  narrator.show_flock(edit page, @valley.flock)
  narrator.show_errand(edit page, @errands.current, @valley.flock)
}

fn Game.report_naming(
  edit self,
  hearers: [ShepherdName],
  sheep: SheepName,
  word: Word,
  edit page: Page,
) {
  speech.show_naming(edit page, hearers, @valley.flock.sheep(sheep), word)
  outcome = @errands.see_pointing(hearers, sheep)
  narrator.show_outcome(edit page, outcome, @errands)
}

fn Game.report_fetch(edit self, name: ShepherdName, word: Word, answer: Fetched?, edit page: Page) {
  speech.show_fetch(edit page, name, word, answer)
  outcome = @errands.see_fetch(name, answer?.sheep.name)
  narrator.show_outcome(edit page, outcome, @errands)
}

fn Game.describe(edit self, sheep: SheepName, edit page: Page) {
  narrator.show_gathering(edit page, @valley.flock.sheep(sheep))
  for name in ShepherdName.all {
    speech.show_description(edit page, @valley.describe(name, sheep))
  }

  outcome = @errands.see_pointing(ShepherdName.all, sheep)
  narrator.show_outcome(edit page, outcome, @errands)
}

fn Game.respell(edit self, from: Word, to: Word, edit page: Page) {
  claim identical(@errands, old @errands)

  respelling = @valley.respell(from, to) catch objection {
    return printer.show_objection(edit page, objection)
  }

  printer.show_respelling(edit page, respelling)
}

fn Game.pass_night(edit self, edit page: Page) {
  speech.show_evening(edit page, @valley.end_day())
  page.line("")
  happenings = @valley.start_day()
  narrator.show_morning(edit page, @valley.day, happenings, @valley.flock)
  @errands.renew(@valley)
  narrator.show_errand(edit page, @errands.current, @valley.flock)
}
