// Sets the dictionary in type, and the corrections to its spelling.
import ./dictionary { Dialect, Entry, lists_exactly_its_users }
import ./notebook { Incident, Origin }
import ./page { Page, listed }
import ./palette
import ./respelling { Objection, Respelling }
import ./speech { starred }
import ./valley { Valley }
import ./word { Word }

pub fn show_dictionary(edit page: Page, valley: Valley) {
  entries = dictionary.compile(valley.shepherds)
  if entries.is_empty() {
    return page.say("The dictionary is blank, since no fleece has been named.")
  }

  page.line("A DICTIONARY OF THE HILL DIALECT, day {valley.day}")
  for entry in entries {
    page.line("")
    show_entry(edit page, valley, entry, max_incidents: 2)
  }
}

pub fn show_word(edit page: Page, valley: Valley, word: Word) {
  entry = dictionary.look_up(valley.shepherds, word)
  if entry.usages.is_empty() { return page.say(unused(word)) }

  show_entry(edit page, valley, entry, max_incidents: none)
}

fn unused(word: Word) -> Text { "No shepherd uses {starred(word)}." }

fn show_entry(edit page: Page, valley: Valley, entry: Entry, max_incidents: Size?) {
  proved require valley.notebook.origin(entry.word) is not none
  proved require lists_exactly_its_users(entry, valley.shepherds)

  origin = valley.notebook.origin(entry.word) else panic("each word is noted as it's first used")
  page.say("{starred(entry.word)} ({etymology(origin)})")
  for dialect in entry.dialects() {
    meaning = page.shade_and_dyes(dialect.heart)
    page.line("  {dialect.hill.title.pad_end(10)} {meaning} used by {users(dialect)}")
  }

  for (one, other) in entry.disputes_within_hills() {
    difference = palette.comparative(other.heart, one.heart)
    page.say("Disputed: {users(other)} has it {difference} than {users(one)}.", indent: 2)
  }

  for (one, other) in entry.disputes_between_hills() {
    difference = palette.comparative(other.heart, one.heart)
    page.say("Disputed: {other.hill.title} has it {difference} than {one.hill.title}.", indent: 2)
  }

  incidents = valley.notebook.incidents_of(entry.word)
  shown = incidents.last_items(max_incidents else incidents.size)
  for incident in shown {
    page.say("Day {incident.day}: {anecdote(incident)}", indent: 2)
  }

  if shown.size < incidents.size {
    page.say("For {incidents.size - shown.size} more, see: dictionary {entry.word}", indent: 2)
  }
}

fn users(dialect: Dialect) -> Text { listed(dialect.users.map(name => name.title)) }

fn etymology(origin: Origin) -> Text {
  coiner = origin.coiner?.title else "you"
  "coined by {coiner} on day {origin.day}, for {origin.sheep.title}"
}

fn anecdote(incident: Incident) -> Text {
  who = incident.shepherd.title
  match incident.muddle {
    :puzzled => "It puzzled {who}."
    :wrong_sheep(brought, none) => "{who} brought {brought.title}, and was wrong."
    :wrong_sheep(brought, some(meant)) =>
      "{who} brought {brought.title}, but you meant {meant.title}."
    :quarreled(teacher, sheep) =>
      "{teacher.title} used it of {sheep.title}, and {who} wouldn't have it."
  }
}

pub fn show_respelling(edit page: Page, respelling: Respelling) {
  for word, spelling in respelling.changes {
    page.say("{starred(word)} is now spelled {starred(spelling)}.")
  }
}

pub fn show_objection(edit page: Page, objection: Objection) {
  page.say(match objection {
    :hyphenated => "Respell one part at a time, with no hyphens."
    :unused(word) => unused(word)
    :unchanged(word) => "{starred(word)} is spelled that way already."
    :taken(spelling) => "{starred(spelling)} is already in use. Choose another spelling."
    :merged(one, other, spelling) => "{starred(one)} and {starred(other)} would both be {starred(spelling)}. Choose another spelling."
  })
}
