expect parse(each("ask Ada for *Ember*", "ask ada ember")) == :play(:ask(:ada, "ember"))
expect parse("ask all for ember") == :play(:ask_everyone("ember"))
expect parse("tell ada hob is ember") == :play(:tell(:ada, :hob, "ember"))
expect parse(each("name hob 42", "name hob *", "ask hob for ember")) fails Mistake { .. }
expect parse(each("no pip", "No, I meant Pip")) == :play(:no(:pip))
expect parse("  Bump HOB, pip ") == :play(:bump(:hob, :pip))
expect parse(" \t") is none
expect parse("ask ada for") fails Mistake { message: "Say it like this: ask SHEPHERD for WORD" }
expect parse("bump hob") fails Mistake { message: "Say it like this: bump SHEEP SHEEP" }
expect parse("bump hob hob") fails Mistake { message: "It takes two sheep to bump." }
expect parse("bump hob dolly") fails Mistake { .. }
expect parse("RESPELL *Embr*, D’or") == :play(:respell("embr", "d'or"))
expect parse(each("respell embr 42", "respell embr- ember")) fails Mistake { .. }
expect parse("shear hob") fails Mistake { .. }
expect parse([0xff]) fails Mistake { message: "That line isn't UTF-8 text." }

expect parse(each("SAVE  Spring,  2 ", " save\tSpring,  2\u{3000}")) == :save("Spring,  2")
expect parse(each("save", "Save \t")) == :save(none) and parse("save, it") == :save(", it")
expect parse("") is none and parse("name hob save") == :play(:name(:hob, "save"))
expect parse("saved it") fails Mistake { message: "That isn't a command. Type help to see them." }
expect parse(concat(["save ", [0xff]])) fails Mistake { message: "That line isn't UTF-8 text." }

test "any line is a command, a blank or a mistake" (line: List<u8>) {
  _ = parse(line) catch mistake { expect not mistake.message.is_empty() }
}

test "a line that's cut short at a word is a mistake, unless the rest was optional" {
  whole = each(
    "name hob ember",
    "tell ada hob ember",
    "tell ada hob is ember",
    "ask ada ember",
    "ask ada for ember",
    "ask all for ember",
    "no i meant hob",
    "describe hob",
    "recall ada ember",
    "bump hob pip",
    "dictionary ember",
    "respell embr ember",
  )
  expect parse(whole) is not none

  words = whole.words().list()
  line = words[..each(1..words.size)].join(" ")
  if ["no", "recall ada", "dictionary"].has(line) {
    expect parse(line) is some(:play(:no(none) | :recall(_, none) | :dictionary(none)))
  } else {
    expect parse(line) fails Mistake { .. }
  }
}

test "every letter that has a capital makes the same word in either case" {
  for code in 0..=0x10ffff {
    letter = Char.of(u32(code)) else continue
    small = unicode.lower_char(letter)
    if small == letter or not unicode.is_letter(letter) { continue }
    expect parse("name hob {letter}a") == parse("name hob {small}a")
  }
}

test "a hyphen or an apostrophe joins a word alike in each of its forms" {
  (form, plain) = each(("\u{2010}", "-"), ("\u{2011}", "-"), ("\u{2019}", "'"))
  for shape in ["a_b", "a_b_c", "a-b_c'd"] {
    expect parse("name hob {shape.replace("_", form)}")
      == parse("name hob {shape.replace("_", plain)}")
  }

  for shape in ["_a", "a_", "a__b", "a-_b"] {
    expect parse("name hob {shape.replace("_", form)}") fails Mistake { .. }
  }
}
