import ./color { Color }

fn Valley.brought_by(edit self, name: ShepherdName, word: Word) -> SheepName? {
  @ask(name, word)?.sheep.name
}

test "a name is heard only on the sheep's own hill" {
  var valley = Valley(seed: 1)
  expect valley.name(:gussie, "ember") == [:ada, :bram]
  expect valley.brought_by(each(:ada, :bram), "ember") == :gussie
  expect valley.brought_by(each(:cora, :dunn, :edda, :finn), "ember") is none
}

test "each shepherd goes by what they were shown" {
  var valley = Valley(seed: 1)
  valley.tell(:ada, :pip, "dusk")
  valley.tell(:bram, :quill, "dusk")
  expect valley.brought_by(:ada, "dusk") == :pip and valley.brought_by(:bram, "dusk") == :quill
}

test "a word stays with the color, and not with the sheep" {
  var valley = Valley(seed: 1)
  _ = valley.name(:gussie, "ember")
  for _ in 0..3 { _ = valley.bump(:gussie, :pip) }
  expect valley.brought_by(:ada, "ember") == :otto
  expect valley.ask(:ada, "ember")?.confidence == :doubtful
}

test "a refused sheep isn't brought again" (sheep: SheepName, meant: SheepName?) {
  var valley = Valley(seed: 1)
  valley.tell(:ada, sheep, "ember")
  expect valley.brought_by(:ada, "ember") == sheep
  _ = valley.say_no(meant)
  expect (valley.brought_by(:ada, "ember") == sheep) == (meant == sheep)
  if meant is not none { expect valley.brought_by(:ada, "ember") == meant }
}

test "a puzzled shepherd learns only by being shown a sheep" {
  var valley = Valley(seed: 1)
  expect valley.brought_by(:finn, "ember") is none
  expect valley.say_yes() fails :nothing_brought
  expect valley.say_no(none) fails :nothing_brought
  expect not valley.shepherd(:finn).knows("ember")
  expect valley.say_no(:gussie).1 == :shown(:gussie)
  expect valley.brought_by(:finn, "ember") == :gussie
}

test "a yes or a no comes once, and before the fleeces change" {
  var valley = Valley(seed: 1)
  valley.tell(:ada, :hob, "ember")
  _ = valley.ask(:ada, "ember")
  match each(0..7) {
    0 => _ = valley.say_yes()
    1 => _ = valley.say_no(none)
    2 => _ = valley.bump(:hob, :pip)
    3 => _ = valley.describe(:ada, :pip)
    4 => _ = valley.end_day()
    5 => _ = valley.start_day()
    else => _ = valley.ask_everyone("ember")
  }

  expect valley.say_yes() fails :no_request
  expect valley.say_no(:pip) fails :no_request
}

test "a shade isn't refused when the sheep that was meant has it too" {
  hob = Flock().sheep(:hob)
  expect feedback_from_no(hob, Sheep { ..hob, name: :pip }) == :twins(:hob, :pip)
}

test "a coinage fetches its sheep, narrows its parent, and is the coiner's alone" {
  var valley = Valley(seed: 1)
  _ = valley.name(:gussie, "ember")
  expect valley.describe(:ada, :juno).remark == :shaded("frost-ember", "ember")
  expect valley.brought_by(:ada, "frost-ember") == :juno
  expect valley.shepherd(:ada).senses["ember"].rules_out(valley.flock.sheep(:juno).fleece)
  expect not valley.shepherd(:bram).knows("frost-ember")
}

test "a stretched word moves toward the sheep, once" {
  var valley = Valley(seed: 1)
  valley.tell(:dunn, :gussie, "ember")
  expect valley.describe(:dunn, :otto).remark == :stretched("ember")
  expect valley.describe(:dunn, :otto).remark == :plain("ember")
  expect valley.shepherd(:dunn).senses["ember"].heart() == Color { red: 92, yellow: 21, blue: 7 }
}

test "a word passes one gate in an evening" (seed: u64) {
  var valley = Valley(seed)
  valley.tell(:bram, :gussie, "ember")
  _ = valley.end_day()
  expect ShepherdName.all.filter(name => valley.shepherd(name).knows("ember"))
    == [:ada, :bram, :cora]
}

test "every gate is visited, whichever side has the news" (seed: u64) {
  teacher = each(ShepherdName.all)
  var valley = Valley(seed)
  valley.tell(teacher, valley.flock.grazing_on(teacher.hill)[0].name, "ember")
  _ = valley.end_day()
  for name in ShepherdName.all {
    expect valley.shepherd(name).knows("ember") == ((Int(name) - Int(teacher)).abs() <= 1)
  }
}

test "a word's origin has the day on which it was first used" {
  var valley = Valley(seed: 1)
  _ = valley.start_day()
  _ = valley.name(:gussie, "ember")
  expect valley.notebook.origin("ember") == Origin { day: 2, sheep: :gussie, coiner: none }

  _ = valley.start_day()
  sheep = SheepName.all.first_where(
    name => judgment.judge(:ada, valley.shepherd(:ada).senses, valley.flock.sheep(name).fleece)
        .coinage()
      is not none
  ) else panic("some shade is doubtful")
  coinage = valley.describe(:ada, sheep).remark.coinage() else panic("she coins a word")
  expect valley.notebook.origin(coinage) == Origin { day: 3, sheep, coiner: :ada }
}

test "a quarrel at a gate is noted, and a lesson that's taken isn't" {
  var valley = Valley(seed: 1)
  valley.tell(:bram, :gussie, "ember")
  valley.tell(:cora, :mabel, "ember")
  offer = Offer { teacher: :cora, pupil: :bram, word: "ember", sheep: valley.flock.sheep(:mabel) }
  expect valley.hear(offer) == :quarreled
  expect valley.hear(Offer { ..offer, pupil: :dunn }) == :learned
  expect valley.hear(Offer { ..offer, pupil: :dunn }) == :persuaded
  expect valley.notebook.incidents_of("ember")
    == [Incident { day: 1, shepherd: :bram, muddle: :quarreled(:cora, :mabel) }]
}
