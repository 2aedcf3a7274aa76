fn Valley.brought_by(edit self, name: ShepherdName, word: Word) -> SheepName? {
  @ask(name, word)?.sheep.name
}

test "a name is heard only on the sheep's own hill" {
  var valley = Valley()
  expect valley.name(:gussie, "ember") == [:ada, :bram]
  expect valley.brought_by(each(:ada, :bram), "ember") == :gussie
  expect valley.brought_by(each(:cora, :dunn, :edda, :finn), "ember") is none
}

test "each shepherd goes by what they were shown" {
  var valley = Valley()
  valley.tell(:ada, :pip, "dusk")
  valley.tell(:bram, :quill, "dusk")
  expect valley.brought_by(:ada, "dusk") == :pip and valley.brought_by(:bram, "dusk") == :quill
}

test "a word stays with the color, and not with the sheep" {
  var valley = Valley()
  _ = valley.name(:gussie, "ember")
  for _ in 0..3 { _ = valley.bump(:gussie, :pip) }
  expect valley.brought_by(:ada, "ember") == :otto
  expect valley.ask(:ada, "ember")?.confidence == :doubtful
}
