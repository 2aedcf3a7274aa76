// Reads what the player types.
import unicode
import ./hills { SheepName, ShepherdName }
import ./word { Word }

pub type Command = play(Action) | save(name: Text?) | quit

// A move or a look, which the game answers whether or not it's kept in a file.
pub type Action =
  | flock
  | name(SheepName, Word)
  | tell(ShepherdName, SheepName, Word)
  | ask(ShepherdName, Word)
  | ask_everyone(Word)
  | yes
  | no(meant: SheepName?)
  | describe(SheepName)
  | recall(ShepherdName, Word?)
  | bump(SheepName, SheepName)
  | evening
  | dictionary(Word?)
  | respell(from: Word, to: Word)
  | help

// Why a line isn't a command, in words for the player.
pub data Mistake { message: Text }

table Verb   | usage: Str                 | purpose: Str {
  flock      | "flock"                    | "look at the sheep"
  name       | "name SHEEP WORD"          | "name a fleece, for that hill's shepherds to hear"
  tell       | "tell SHEPHERD SHEEP WORD" | "the same, but for any one shepherd's ears"
  ask        | "ask SHEPHERD for WORD"    | "have a sheep fetched (or: ask all for WORD)"
  yes        | "yes"                      | "that's the sheep you wanted"
  no         | "no [SHEEP]"               | "it isn't, and this is the one you meant"
  describe   | "describe SHEEP"           | "have every shepherd say what a fleece is"
  recall     | "recall SHEPHERD [WORD]"   | "hear their words, or the sheep behind one"
  bump       | "bump SHEEP SHEEP"         | "nudge two sheep together"
  evening    | "evening"                  | "end the day, and listen at the gates"
  dictionary | "dictionary [WORD]"        | "read the dialect dictionary, or one entry"
  respell    | "respell OLD NEW"          | "mend a word's spelling, and its compounds"
  save       | "save FILE"                | "keep this game, to come back to it"
  help       | "help"                     | "show this list"
  quit       | "quit"                     | "go home"
}

pub fn help_lines() -> List<Text> {
  Verb.all.map(verb => "  {verb.usage.pad_end(28)}{verb.purpose}")
}

const separators = ascii_set(" \t,")

// Returns none for a blank line.
pub fn parse(line: [u8]) -> Command? uses nothing {
  claim if succeeds and result is some(:play(:bump(a, b))) { a != b }
  claim if succeeds and result is some(:save(some(name))) { not name.has_controls() }

  typed = line.utf8() else fail Mistake { message: "That line isn't UTF-8 text." }
  text = plain_spelling(typed)
  words = text.split_in(separators).filter(word => not word.is_empty())
  verb = Verb.from_name(try words.first())
    else fail Mistake { message: "That isn't a command. Type help to see them." }

  match (verb, words[1..]) {
    (:save, _) => :save(file_named(after_verb(typed)))
    (:quit, []) => :quit
    else => :play(parse_action(verb, words[1..]))
  }
}

fn parse_action(verb: Verb, operands: [Str]) -> Action {
  match (verb, operands) {
    (:flock, []) => :flock
    (:name, [sheep, said]) => :name(sheep_named(sheep), word_from(said))
    (:tell, [_, _, "is"]) => fail misuse(verb)
    (:tell, [who, sheep, said]) | (:tell, [who, sheep, "is", said]) =>
      :tell(shepherd_named(who), sheep_named(sheep), word_from(said))
    (:ask, [_, "for"]) => fail misuse(verb)
    (:ask, [who, said]) | (:ask, [who, "for", said]) => parse_ask(who, word_from(said))
    (:yes, []) => :yes
    (:no, []) => :no(none)
    (:no, [meant]) | (:no, ["i", "meant", meant]) => :no(sheep_named(meant))
    (:describe, [sheep]) => :describe(sheep_named(sheep))
    (:recall, [who]) => :recall(shepherd_named(who), none)
    (:recall, [who, said]) => :recall(shepherd_named(who), word_from(said))
    (:bump, [a, b]) => parse_bump(sheep_named(a), sheep_named(b))
    (:evening, []) => :evening
    (:dictionary, []) => :dictionary(none)
    (:dictionary, [said]) => :dictionary(word_from(said))
    (:respell, [from, to]) => :respell(word_from(from), word_from(to))
    (:help, _) => :help
    else => fail misuse(verb)
  }
}

// Lower case, with ASCII's hyphen and apostrophe for the typographer's. Lowering a Turkish İ leaves
// a second dot on the i.
fn plain_spelling(typed: Str) -> Text {
  unicode.lower(typed)
    .replace("i\u{307}", "i")
    .replace("\u{2010}", "-")
    .replace("\u{2011}", "-")
    .replace("\u{2019}", "'")
}

fn after_verb(typed: Str) -> Str {
  command = typed[typed.skip(0, separators)..]
  unicode.trim(command[(command.find_in(separators) else command.size)..])
}

fn misuse(verb: Verb) -> Mistake { Mistake { message: "Say it like this: {verb.usage}" } }

// The name after `save` may be left out only once the game has a file.
pub fn unnamed_save() -> Mistake { misuse(:save) }

fn parse_ask(who: Str, said: Word) -> Action {
  if who == "all" { :ask_everyone(said) } else { :ask(shepherd_named(who), said) }
}

fn parse_bump(a: SheepName, b: SheepName) -> Action {
  if a == b { fail Mistake { message: "It takes two sheep to bump." } }
  :bump(a, b)
}

fn sheep_named(name: Str) -> SheepName {
  SheepName.from_name(name) else fail Mistake {
    message: "No sheep has that name. They are {SheepName.all.map(it => it.title).join(", ")}.",
  }
}

fn shepherd_named(name: Str) -> ShepherdName {
  ShepherdName.from_name(name) else fail Mistake {
    message: "No shepherd has that name. They are {ShepherdName.all.map(it => it.title).join(", ")}.",
  }
}

fn file_named(name: Str) -> Text? {
  if name.has_controls() {
    fail Mistake {
      message: "A file's name can't have an arrow key or other control character in it.",
    }
  }

  if name.is_empty() { none } else { name }
}

// The stars that the game prints around a word may be typed too.
fn word_from(text: Str) -> Word {
  word.parse(text.trim_chars("*")) else fail Mistake {
    message: "A color word is made of letters, which hyphens or apostrophes may join.",
  }
}
