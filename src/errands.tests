fn with_errand() -> Errands {
  Errands { ..Errands(seed: 1), current: Errand { shepherd: :ada, sheep: :hob } }
}

test "an errand can always be done" (seed: u64) {
  var valley = Valley(seed), errands = Errands(seed)
  _ = valley.name(:gussie, "ember")
  errands.renew(valley)
  expect errands.current is none

  _ = valley.name(:kip, "dusk")
  for _ in 0..5 {
    _ = valley.end_day()
    _ = valley.start_day()
    errands.renew(valley)
    errand = errands.current else panic("Ada knows two words")
    shepherd = valley.shepherd(errand.shepherd)
    expect shepherd.senses.any(
      (word, _) => shepherd.fetch(word, valley.flock)?.sheep.name == errand.sheep
    )
  }
}

test "an errand doesn't count on a refused sheep, even when every sheep is ruled out" (seed: u64) {
  var valley = Valley(seed: 1), errands = Errands(seed)
  _ = valley.name(:pip, "dusk")
  _ = valley.end_day()
  _ = valley.start_day()
  expect valley.ask(:edda, "dusk")?.sheep.name == :pip
  _ = valley.say_no(none)
  valley.tell(:edda, :quill, "sloe")
  errands.renew(valley)
  expect errands.current == Errand { shepherd: :edda, sheep: :quill }
}

test "only the first request to its shepherd counts" (brought: SheepName?) {
  var errands = with_errand()
  expect errands.see_fetch(:bram, :hob) is none
  expect errands.see_fetch(:ada, brought) == if brought == :hob { :done } else { :failed }
  expect errands.see_fetch(:ada, :hob) is none
  expect errands.tried == 1 and errands.done == if brought == :hob { 1 } else { 0 }
}

test "pointing spoils it only if its shepherd sees its sheep" {
  var errands = with_errand()
  expect errands.see_pointing([:ada], :pip) is none and errands.see_pointing([:bram], :hob) is none
  expect errands.see_pointing([:ada, :bram], :hob) == :spoiled
  expect errands.see_fetch(:ada, :hob) is none and errands.tried == 0
}
