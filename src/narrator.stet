// Tells the player what can be seen on the hills.
import ./errands { Errand, Errands, Outcome }
import ./flock { Change, Flock, Sheep }
import ./hills { Hill, ShepherdName }
import ./night { Happening }
import ./page { Page, listed }
import ./palette
import ./speech { starred }
import ./valley { Request }

const welcome = """
  On these hills, sheep that bump together come away with mixed colors, and the
  shepherds haven't a single word for any of them. Give them some. They will
  stretch your words, splice them, and pass them along at the evening gate.
  """

const first_steps = """
  To begin, try these in turn, with words of your own. Type help for the rest.
    name Gussie ember
    ask Bram for ember
    describe Juno
    evening
  """

fn title(seed: u64) -> Text { "SHEPHERDS' WORDS FOR COLOR (seed {seed})" }

pub fn show_welcome(edit page: Page, seed: u64, flock: Flock) {
  page.line(title(seed))
  for line in "\n{welcome}\n\n".lines() { page.line(line) }
  show_flock(edit page, flock)
  for line in "\n{first_steps}".lines() { page.line(line) }
}

pub fn show_return(edit page: Page, seed: u64, day: Int) {
  page.line(title(seed))
  page.line("")
  page.say("Welcome back. It is day {day}.")
}

pub fn show_waiting(edit page: Page, request: Request) {
  (who, word) = (request.shepherd.title, starred(request.word))
  page.say(match request.brought {
    some(sheep) => "{who} brought {sheep.title} for {word}, and waits for a yes or a no."
    none => "{who} was puzzled by {word}, and waits to be shown."
  })
}

pub fn show_flock(edit page: Page, flock: Flock) {
  for hill in Hill.all {
    keepers = ShepherdName.all.filter(name => name.hill == hill).map(name => name.title)
    page.line("{hill.title}, kept by {listed(keepers)}")
    for sheep in flock.grazing_on(hill) {
      fleece = sheep.fleece
      dyes = "red {amount(fleece.red)}  yellow {amount(fleece.yellow)}  blue {amount(fleece.blue)}"
      page.line("  {sheep.name.title.pad_end(7)} {page.shade_cell(fleece)}  {dyes}")
    }
  }
}

fn amount(dye: Int) -> Text { "{dye}".pad_start(3) }

pub fn show_gathering(edit page: Page, sheep: Sheep) {
  page.say("The shepherds gather round {page.sheep(sheep)}.")
}

pub fn show_bump(edit page: Page, a: Change, b: Change) { page.say(bump_story(page, a, b)) }

fn bump_story(page: Page, a: Change, b: Change) -> Text {
  "{a.name.title} bumps {b.name.title} and {turning(page, a)}; {b.name.title} {turning(page, b)}."
}

pub fn show_morning(edit page: Page, day: Int, happenings: [Happening], flock: Flock) {
  page.line("DAY {day}")
  for happening in happenings {
    story = match happening {
      :bumped(a, b) => bump_story(page, a, b)
      :stained(change, mishap) => "{change.name.title} {mishap.story} and {turning(page, change)}."
      :strayed(a, b) => "{a.title} strays to {flock.sheep(a).hill.title}, and {b.title} to {flock.sheep(b).hill.title}."
    }

    page.say(story, indent: 2)
  }
}

// Says how a fleece changed, as in "turns olive" or "turns a shade bluer".
fn turning(page: Page, change: Change) -> Text {
  if change.after == change.before { return "stays {page.shade(change.after)}" }
  if palette.plain_name(change.after) != palette.plain_name(change.before) {
    return "turns {page.shade(change.after)}"
  }

  direction = palette.comparative(change.after, change.before)
  "turns {page.with_swatch(change.after, "a shade {direction}")}"
}

pub fn show_errand(edit page: Page, current: Errand?, flock: Flock) {
  errand = current else return
  wanted = page.sheep(flock.sheep(errand.sheep))
  page.say(
    "Errand: the weaver wants {wanted}. Have {errand.shepherd.title} fetch that sheep at the first asking, with no pointing."
  )
}

pub fn show_outcome(edit page: Page, outcome: Outcome?, errands: Errands) {
  tally = "Errands done: {errands.done} of {errands.tried}."
  page.say(match outcome {
    none => return
    some(:done) => "The weaver is delighted. {tally}"
    some(:failed) => "The weaver goes home without her wool. {tally}"
    some(:spoiled) => "That was pointing, so today's errand is off."
  })
}
