import ./hills { SheepName }

fn taught(name: ShepherdName, words: [(Word, SheepName)]) -> Shepherd {
  var shepherd = Shepherd(name)
  for (word, sheep) in words {
    shepherd.learn(word, Example.of(Flock().sheep(sheep), 1, :player))
  }

  shepherd
}

fn offer_of(teacher: ShepherdName, pupil: ShepherdName, word: Word, sheep: SheepName) -> Offer {
  Offer { teacher, pupil, word, sheep: Flock().sheep(sheep) }
}

test "a teacher points at the nearest sheep on their own hill, and news comes first" (seed: u8) {
  var rng = random.new(seed)
  cora = taught(:cora, [("mud-ember", :lark), ("ember", :gussie)])
  expect choose_offer(Shepherd(:bram), cora, Flock(), edit rng)
    == offer_of(:cora, :bram, "ember", :otto)
}

test "a teacher doesn't point at a sheep that they've ruled out" {
  var rng = random.new(1), ada = taught(:ada, [("ember", :gussie)])
  expect choose_offer(ada, Shepherd(:bram), Flock(), edit rng) is not none
  for sheep in Flock().grazing_on(:fell) { ada.narrow("ember", Example.of(sheep, 1, :player)) }
  expect choose_offer(ada, Shepherd(:bram), Flock(), edit rng) is none
}

test "nothing is taught if the two agree, or if there's nothing like it to point at" {
  var rng = random.new(1)
  ada = taught(:ada, [("ember", :gussie), ("soot", :rolo)])
  expect choose_offer(ada, taught(:bram, [("ember", :gussie)]), Flock(), edit rng) is none
}

test "the pupil's example is the sheep at the gate" {
  var bram = Shepherd(:bram)
  expect receive(edit bram, offer_of(:cora, :bram, "ember", :otto), 3) == :learned
  expect bram.senses["ember"].examples == [Example.of(Flock().sheep(:otto), 3, :neighbor(:cora))]
}

test "a far-fetched example is taken from the same hill, but not from the next" {
  var bram = taught(:bram, [("ember", :pip)])
  expect receive(edit bram, offer_of(:cora, :bram, "ember", :otto), 1) == :quarreled
  expect bram == taught(:bram, [("ember", :pip)])
  expect receive(edit bram, offer_of(:ada, :bram, "ember", :gussie), 1) == :persuaded
}

test "no neighbor can undo a refusal" {
  var bram = taught(:bram, [("ember", :hob)])
  bram.narrow("ember", Example.of(Flock().sheep(:gussie), 1, :player))
  expect receive(edit bram, offer_of(:ada, :bram, "ember", :gussie), 1) == :quarreled
}

test "another hill's compound is taken only to fill a gap" {
  var bram = taught(:bram, [("fox", :otto)])
  expect receive(edit bram, offer_of(:cora, :bram, "mud-ember", :otto), 1) == :prefers("fox")
  expect receive(edit bram, offer_of(:cora, :bram, "mud-ember", :mabel), 1) == :learned
}
