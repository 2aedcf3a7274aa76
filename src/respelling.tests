fn changes(in_use: [Word], from: Word, to: Word) -> List<(Word, Word)> {
  Respelling.plan(in_use, from, to).changes.into_list()
}

test "a word comes first, and then each compound that has it as a whole part" {
  in_use: List<Word> = [
    "ash-embr", "ash-embry", "d'embr", "d'embr-ash", "embr", "embr-embr", "embry", "old-embr-ash",
  ]
  expect changes(in_use, "embr", "écru") == [
    ("embr", "écru"),
    ("ash-embr", "ash-écru"),
    ("embr-embr", "écru-écru"),
    ("old-embr-ash", "old-écru-ash"),
  ]
}

test "the first mistake that applies is given" {
  in_use: List<Word> = ["ember", "frost-ember"]
  expect changes(in_use, "frost-ember", each("rose", "frost-ember")) fails :hyphenated
  expect changes(in_use, "zinc", "red-hot") fails :hyphenated
  expect changes(in_use, "frost", each("rime", "frost", "ember")) fails :unused("frost")
  expect changes(in_use, "ember", "ember") fails :unchanged("ember")
}

test "two words never get one spelling" {
  expect changes(["ember", "embr"], "embr", "ember") fails :taken("ember")
  expect changes(["embr", "frost-ember", "frost-embr"], "embr", "ember") fails :taken("frost-ember")
  expect changes(["ember-embr", "embr", "embr-ember"], "embr", "ember") fails :merged(
    "ember-embr",
    "embr-ember",
    "ember-ember",
  )
}

test "a spelling that's only part of another word is free" {
  expect changes(["embr", "embr-ember", "frost-ember"], "embr", "ember")
    == [("embr", "ember"), ("embr-ember", "ember-ember")]
}
