// Sets the dictionary in type.
import ./dictionary { Entry }
import ./page { Page, listed }
import ./palette
import ./speech { starred }
import ./valley { Valley }
import ./word { Word }

pub fn show_dictionary(edit page: Page, valley: Valley) {
  entries = dictionary.compile(valley.shepherds)
  if entries.is_empty() {
    return page.say("The dictionary is blank. Name a fleece to start it.")
  }

  page.line("A DICTIONARY OF THE HILL DIALECT, day {valley.day}")
  for entry in entries {
    page.line("")
    show_entry(edit page, entry)
  }
}

pub fn show_word(edit page: Page, valley: Valley, word: Word) {
  entry = dictionary.look_up(valley.shepherds, word)
  if entry.usages.is_empty() { return page.say("No shepherd uses {starred(word)}.") }

  show_entry(edit page, entry)
}

fn show_entry(edit page: Page, entry: Entry) {
  page.line(starred(entry.word))
  for dialect in entry.dialects() {
    meaning = "{page.shade_cell(dialect.heart)} {palette.dyes(dialect.heart).pad_end(11)}"
    users = listed(dialect.users.map(name => name.title))
    page.line("  {dialect.hill.title.pad_end(10)} {meaning} used by {users}")
  }

  for (one, other) in entry.disagreements() {
    difference = palette.comparative(other.heart, one.heart)
    page.say("Disputed: {other.hill.title} has it {difference} than {one.hill.title}.", indent: 2)
  }
}
