import ./color { Color }
import ./helpers { shown, taught }
import ./hills { SheepName }

fn fleece_of(sheep: SheepName) -> Color { Flock().sheep(sheep).fleece }

fn offer_of(teacher: ShepherdName, pupil: ShepherdName, word: Word, sheep: SheepName) -> Offer {
  Offer { teacher, pupil, word, sheep: Flock().sheep(sheep) }
}

test "a teacher points at the nearest sheep on their own hill, and news comes first" (seed: u8) {
  var rng = random.new(seed)
  cora = taught(:cora, [("mud-ember", fleece_of(:lark)), ("ember", fleece_of(:gussie))])
  expect choose_offer(Shepherd(:bram), cora, Flock(), edit rng)
    == offer_of(:cora, :bram, "ember", :otto)
}

test "a teacher doesn't point at a sheep that they've ruled out" {
  var rng = random.new(1), ada = taught(:ada, [("ember", fleece_of(:gussie))])
  expect choose_offer(ada, Shepherd(:bram), Flock(), edit rng) is not none
  for sheep in Flock().grazing_on(:fell) { ada.narrow("ember", shown(sheep.fleece)) }
  expect choose_offer(ada, Shepherd(:bram), Flock(), edit rng) is none
}

test "nothing is taught if the two agree, or if there's nothing like it to point at" {
  var rng = random.new(1)
  ada = taught(:ada, [("ember", fleece_of(:gussie)), ("soot", fleece_of(:rolo))])
  expect choose_offer(ada, taught(:bram, [("ember", fleece_of(:gussie))]), Flock(), edit rng)
    is none
}

test "the pupil's example is the sheep at the gate" {
  var bram = Shepherd(:bram)
  expect receive(edit bram, offer_of(:cora, :bram, "ember", :otto), 3) == :learned
  expect bram.senses["ember"].examples == [Example.of(Flock().sheep(:otto), 3, :neighbor(:cora))]
}

test "a far-fetched example is taken from the same hill, but not from the next" {
  var bram = taught(:bram, [("ember", fleece_of(:pip))])
  expect receive(edit bram, offer_of(:cora, :bram, "ember", :otto), 1) == :quarreled
  expect bram == taught(:bram, [("ember", fleece_of(:pip))])
  expect receive(edit bram, offer_of(:ada, :bram, "ember", :gussie), 1) == :persuaded
}

test "no neighbor can undo a refusal" {
  var bram = taught(:bram, [("ember", fleece_of(:hob))])
  bram.narrow("ember", shown(fleece_of(:gussie)))
  expect receive(edit bram, offer_of(:ada, :bram, "ember", :gussie), 1) == :quarreled
}

test "another hill's compound is taken only to fill a gap" {
  var bram = taught(:bram, [("fox", fleece_of(:otto))])
  expect receive(edit bram, offer_of(:cora, :bram, "mud-ember", :otto), 1) == :prefers("fox")
  expect receive(edit bram, offer_of(:cora, :bram, "mud-ember", :mabel), 1) == :learned
}
