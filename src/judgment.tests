import ./color { dyed }
import ./helpers { taught }

fn vocabulary(words: [(Word, Color)]) -> Map<Word, Sense> { taught(:ada, words).senses }

test "a word is used, then stretched, then compounded, and then given up" {
  senses = vocabulary([("ember", dyed(90, 0, 0))])
  expect judge(:ada, senses, dyed(90, 20, 0)) == :plain("ember")
  expect judge(:ada, senses, dyed(90, 26, 0)) == :stretched("ember")
  expect judge(:ada, senses, dyed(90, 27, 0)) == :shaded("crag-ember", "ember")
  expect judge(:ada, senses, dyed(90, 63, 0)) == :wordless
}

test "shepherds differ in how far they stretch, and hills in what they coin" {
  senses = vocabulary([("ember", dyed(90, 0, 0))])
  pink = dyed(50, 0, 0)
  expect judge(:dunn, senses, pink) == :stretched("ember")
  expect judge(:cora, senses, pink) == :shaded("milk-ember", "ember")
  expect judge(:edda, senses, pink) == :shaded("mist-ember", "ember")
}

test "a shade between two words gets both" {
  senses = vocabulary([("ember", dyed(80, 0, 0)), ("dusk", dyed(0, 0, 80))])
  expect judge(each(ShepherdName.all), senses, dyed(42, 0, 38))
    == :blended("dusk-ember", "ember", "dusk")
}

test "purple is blended from red and blue, though it's far from both" {
  senses = vocabulary([("ember", dyed(95, 10, 5)), ("dusk", dyed(5, 5, 95))])
  expect judge(:edda, senses, dyed(80, 5, 85)) == :blended("ember-dusk", "dusk", "ember")
  expect judge(:edda, senses, dyed(90, 85, 90)) == :wordless
}

test "a compound isn't compounded again" {
  senses = vocabulary([("dusk-ember", dyed(80, 0, 0)), ("pale-dusk", dyed(0, 0, 80))])
  expect judge(:ada, senses, dyed(42, 0, 38)) == :wordless
}

expect judge(:ada, Map(), dyed(1, 2, 3)) == :wordless
