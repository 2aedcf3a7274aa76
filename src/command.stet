// Reads what the player types.
import unicode
import ./hills { SheepName }

pub type Command = flock | bump(SheepName, SheepName) | help | quit

// Why a line isn't a command, in words for the player.
pub data Mistake { message: Text }

table Verb | usage: Str         | purpose: Str {
  flock    | "flock"            | "look at the sheep"
  bump     | "bump SHEEP SHEEP" | "nudge two sheep together"
  help     | "help"             | "show this list"
  quit     | "quit"             | "go home"
}

pub fn help_lines() -> List<Text> {
  Verb.all.map(verb => "  {verb.usage.pad_end(28)}{verb.purpose}")
}

const separators = ascii_set(" \t,")

// Returns none for a blank line.
pub fn parse(line: [u8]) -> Command? {
  text = unicode.lower(line.utf8() else fail Mistake { message: "That line isn't UTF-8 text." })
  words = text.split_in(separators).filter(word => not word.is_empty())
  verb = Verb.from_name(try words.first())
    else fail Mistake { message: "That isn't a command. Type help to see them." }

  match (verb, words[1..]) {
    (:flock, []) => :flock
    (:bump, [a, b]) => parse_bump(sheep_named(a), sheep_named(b))
    (:help, _) => :help
    (:quit, []) => :quit
    else => fail Mistake { message: "Say it like this: {verb.usage}" }
  }
}

fn parse_bump(a: SheepName, b: SheepName) -> Command {
  if a == b { fail Mistake { message: "It takes two sheep to bump." } }
  :bump(a, b)
}

fn sheep_named(name: Str) -> SheepName {
  SheepName.from_name(name) else fail Mistake {
    message: "No sheep has that name. They are {SheepName.all.map(it => it.title).join(", ")}.",
  }
}
