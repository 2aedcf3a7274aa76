import ./helpers { shown }

fn pen(fleeces: [Color]) -> List<Sheep> {
  List.filled_by(fleeces.size, at => Sheep {
    name: SheepName.all[at],
    fleece: fleeces[at],
    hill: :fell,
  })
}

test "one example is generalized to the shades near it" {
  sense = Sense(shown(dyed(80, 0, 0)))
  expect sense.heart() == dyed(80, 0, 0)
  expect sense.covers(dyed(80, 20, 0)) and not sense.covers(dyed(80, 21, 0))
}

test "a second example stretches the word over the shades between" {
  var sense = Sense(shown(dyed(80, 0, 0)))
  sense.admit(shown(dyed(80, 80, 0), :own_eye))
  expect sense.heart() == dyed(80, 20, 0) and sense.reach() == 60
  expect sense.covers(dyed(80, 50, 0))
}

test "a counterexample narrows the word, and the next best sheep is chosen" {
  sheep = pen([dyed(80, 0, 10), dyed(80, 30, 0)])
  var sense = Sense(shown(dyed(80, 0, 0)))
  expect sense.closest(sheep) == sheep[0]
  sense.narrow(shown(dyed(80, 0, 10)))
  expect sense.closest(sheep) == sheep[1]
  expect sense.covers(dyed(80, 0, 5)) and not sense.covers(dyed(80, 0, 6))
}

test "if every sheep is ruled out the nearest is chosen, and a tie goes to the first" {
  var sense = Sense(shown(dyed(0, 0, 0)))
  sense.narrow(shown(dyed(10, 10, 0)))
  expect sense.closest(pen([dyed(90, 90, 0), dyed(50, 0, 0), dyed(0, 50, 0)])).name == :hob
}

test "a counterexample's own fleece is passed over, whoever it came from" (source: Source) {
  var sense = Sense(shown(dyed(0, 0, 0)))
  sense.narrow(shown(dyed(10, 10, 0), source))
  sheep = pen([dyed(10, 10, 0), dyed(10, 10, 0), dyed(90, 90, 0), dyed(50, 0, 0), dyed(0, 50, 0)])
  expect sheep.all(it => sense.rules_out(it.fleece))
  expect sense.closest(sheep) == sheep[3]
}

test "if every fleece is a counterexample the nearest is chosen, and a tie goes to the first" {
  fleeces = [dyed(90, 90, 0), dyed(50, 0, 0), dyed(0, 50, 0)]
  var sense = Sense(shown(dyed(0, 0, 0)))
  for fleece in fleeces { sense.narrow(shown(fleece)) }
  expect sense.closest(pen(fleeces)).name == :hob
}

test "the latest word on a shade wins" {
  red = dyed(80, 0, 0)
  var sense = Sense(shown(red))
  sense.narrow(shown(red))
  expect sense.rules_out(red) and sense.covers(dyed(79, 0, 0))
  sense.admit(shown(dyed(0, 0, 80)))
  expect sense.heart() == dyed(0, 0, 80)
  sense.admit(shown(red))
  expect sense.covers(red) and sense.counterexamples.is_empty()
}

test "the seventh example or counterexample pushes out the first, and no other" {
  examples = List.filled_by(7, at => shown(dyed(at, 0, 0)))
  counterexamples = List.filled_by(7, at => shown(dyed(at, 100, 0)))
  var sense = Sense(examples[0])
  for example in examples[1..] { sense.admit(example) }
  for counterexample in counterexamples { sense.narrow(counterexample) }
  expect sense.examples == examples[1..] and sense.counterexamples == counterexamples[1..]
}

test "the heart lies among the examples, and the word reaches them all" (sense: Sense) {
  heart = sense.heart()
  expect sense.examples.any(it => it.fleece.red <= heart.red)
  expect sense.examples.any(it => it.fleece.red >= heart.red)
  expect sense.examples.all(it => heart.distance(it.fleece) <= sense.reach())
}

test "whatever a word meant, insisting brings it round" (start: Sense, fleece: Color) {
  var sense = copy start
  for _ in 0..memory { sense.admit(shown(fleece)) }
  expect sense.heart() == fleece and sense.covers(fleece)
}
