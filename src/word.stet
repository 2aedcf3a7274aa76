// Color words, as the player and the shepherds coin them.
import unicode

pub type Word = Text where not it.is_empty()

// Reads lower-case text as a word, if it's letters with only single hyphens or apostrophes between.
pub fn parse(text: Str) -> Word? {
  word = unicode.nfc(text)
  if word.split_in(joiners).all(is_syllables) { Word.of(word) } else { none }
}

const joiners = ascii_set("-'")

// Marks are allowed because many scripts write their vowels with them.
fn is_syllables(part: Str) -> Bool {
  chars = part.char_list()
  chars.first() is some(first)
    and unicode.is_letter(first)
    and chars.all(
      c => unicode.is_letter(c) or unicode.category(c) is :nonspacing_mark | :spacing_mark
    )
}

pub fn compound(first: Word, second: Word) -> Word { "{first}-{second}" }

pub fn is_compound(word: Word) -> Bool { word.contains("-") }

expect parse("ember-moss") == "ember-moss" and parse("o'dusk") == "o'dusk"
expect parse("ble\u{301}") == "bl\u{e9}" and parse("नीला") == "नीला"
expect parse(each("", "-ember", "ember-", "a--b", "r2", "*x*", "a\u{1b}b", "\u{301}")) is none
