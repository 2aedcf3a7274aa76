// What one shepherd takes one word to mean. It is worked out afresh from the examples that they
// remember, so there is nothing behind it that they couldn't recall.
import bytes { Bytes }
import ./color { Color, dyed, squared_gap }
import ./flock { Sheep }
import ./hills { SheepName, ShepherdName }
import ./rules { average, fits_at_least_as_well, is_admitted, is_among, is_narrowed, is_refused }

// How many examples, and how many counterexamples, a shepherd remembers for each word. Forgetting
// the older ones is what lets a word drift with the flock.
pub const memory = 6

// How far a word is taken to apply, on the strength of a single example.
const least_reach = 20

// Who tied the word to the sheep.
pub type Source = player | neighbor(ShepherdName) | own_eye

// A sheep that the shepherd saw, with its fleece as it was that day.
pub data Example { day: Int, sheep: SheepName, fleece: Color, source: Source }

pub fn Example.of(sheep: Sheep, day: Int, source: Source) -> Example {
  Example { day, sheep: sheep.name, fleece: sheep.fleece, source }
}

// Being shown a sheep counts for more than having called one so yourself.
table weight(source: Source) -> Int {
  :player      => 3
  :neighbor(_) => 2
  :own_eye     => 1
}

// Both lists run from oldest to newest.
pub type Sense {
  pub readonly examples: List<Example>,
  pub readonly counterexamples: List<Example> = [],
}
  claim 1 <= @examples.size <= memory and @counterexamples.size <= memory

  // A refused example is kept only while there's none of another shade. A saved game is tested
  // for this as it's read, so it can't be worded with `is_refused`, which never runs.
  // allow(slow-guard): the claim above holds each list to six.
  claim every right in @examples {
    every wrong in @counterexamples { wrong.fleece != right.fleece }
      or every other in @examples { other.fleece == right.fleece }
  }

  // A no is never outlived by the yes that it overrode. Only a new example can take it back.
  claim every method except [admit] {
    every right in @examples {
      not is_refused(old self, right.fleece) or is_refused(self, right.fleece)
    }
  }

pub Sense is Bytes

pub fn Sense.new(first: Example) -> Sense {
  claim result.examples == [first] and result.counterexamples.is_empty()

  Sense { examples: [first] }
}

// The most typical shade, which is the weighted average of the examples.
pub fn Sense.heart(self) -> Color {
  claim result.red == average(@examples, color => color.red)
  claim result.yellow == average(@examples, color => color.yellow)
  claim result.blue == average(@examples, color => color.blue)

  // A shepherd never pictures more or less of a dye than every example had.
  claim is_among(result.red, @examples, color => color.red)
  claim is_among(result.yellow, @examples, color => color.yellow)
  claim is_among(result.blue, @examples, color => color.blue)

  total = @examples.sum(example => weight(example.source))
  dyed(
    @examples.sum(example => weight(example.source) * example.fleece.red) / total,
    @examples.sum(example => weight(example.source) * example.fleece.yellow) / total,
    @examples.sum(example => weight(example.source) * example.fleece.blue) / total,
  )
}

// How far from its heart the word applies.
pub fn Sense.reach(self) -> Int {
  claim result >= 20 and every example in @examples { @heart().distance(example.fleece) <= result }
  claim result == 20 or any example in @examples { @heart().distance(example.fleece) == result }

  heart = @heart()
  furthest = @examples.map(example => heart.distance(example.fleece)).max()
  max(least_reach, furthest else panic("a sense always has an example"))
}

// A counterexample rules out its own shade, and any that's more like it than like every example.
pub fn Sense.rules_out(self, color: Color) -> Bool {
  claim result == any wrong in @counterexamples {
    wrong.fleece == color or every right in @examples {
      squared_gap(color, wrong.fleece) < squared_gap(color, right.fleece)
    }
  }

  // A shade that the shepherd was shown is never ruled out by the refusal of a different one.
  claim if result and any right in @examples { right.fleece == color } {
    any wrong in @counterexamples { wrong.fleece == color }
  }

  @counterexamples.any(wrong => {
    gap = color.squared_distance(wrong.fleece)
    gap == 0 or @examples.all(right => gap < color.squared_distance(right.fleece))
  })
}

pub fn Sense.covers(self, color: Color) -> Bool {
  claim if result {
    not @rules_out(color) and @heart().distance(color) <= @reach()
  }

  // A word applies to each of its examples, until that shade is refused.
  claim if any right in @examples { right.fleece == color } { result != is_refused(self, color) }

  not @rules_out(color) and @heart().distance(color) <= @reach()
}

pub fn Sense.has_example(self, color: Color) -> Bool { @examples.any(it => it.fleece == color) }

fn Sense.has_counterexample(self, color: Color) -> Bool {
  @counterexamples.any(it => it.fleece == color)
}

// Returns the sheep that best fits the word, and the first of them if there's a tie.
pub fn Sense.closest(self, candidates: [Sheep]) -> Sheep {
  require not candidates.is_empty()
  claim candidates.has(result)
  claim every other in candidates { fits_at_least_as_well(self, result.fleece, other.fleece) }
  claim any at, sheep in candidates {
    sheep == result and every earlier in 0..at {
      not fits_at_least_as_well(self, candidates[earlier].fleece, result.fleece)
    }
  }

  heart = @heart()
  candidates.min_by(sheep => {
    fleece = sheep.fleece
    (@rules_out(fleece), @has_counterexample(fleece), heart.squared_distance(fleece))
  }) else panic("there's a candidate")
}

// Stretches the word over one more sheep.
pub fn Sense.admit(edit self, example: Example) {
  claim is_admitted(old self, example, self)

  // The rest are about harms, and would catch a mistake that `is_admitted` shared with the code.
  // The word isn't left ruling out the sheep that was just shown for it.
  claim not @rules_out(example.fleece)

  // No example that was refused comes back into force.
  claim every kept in @examples { kept == example or not is_refused(old self, kept.fleece) }

  // None of the last five examples is forgotten, unless its shade was refused.
  claim every earlier in (old @examples).last_items(5) {
    @examples.has(earlier) or is_refused(old self, earlier.fleece)
  }

  // An example that was refused stays only until there's another to take its place.
  standing = @examples.filter(right => @counterexamples.all(wrong => wrong.fleece != right.fleece))
  @examples = standing.last_items(memory - 1) + [example]
  @counterexamples.retain(wrong => wrong.fleece != example.fleece)
}

// Narrows the word, so that it leaves out this sheep and shades like it.
pub fn Sense.narrow(edit self, counterexample: Example) {
  claim is_narrowed(old self, counterexample, self)

  // The rest are about harms, and would catch a mistake that `is_narrowed` shared with the code.
  // The word isn't left applying to the sheep that was just refused.
  claim @rules_out(counterexample.fleece)

  // None of the last four refusals is forgotten, and nor is any example of another shade.
  claim every earlier in (old @counterexamples).last_items(4) { is_refused(self, earlier.fleece) }
  claim every earlier in old @examples {
    @examples.has(earlier) or earlier.fleece == counterexample.fleece
  }

  standing = @examples.filter(right => right.fleece != counterexample.fleece)
  var others = @counterexamples.filter(wrong => wrong.fleece != counterexample.fleece)
  if others.size == memory {
    // Forgetting the refusal of an example would bring that example back into force.
    _ = others.remove(if @has_example(others[0].fleece) { 1 } else { 0 })
  }

  if not standing.is_empty() { @examples = standing }
  @counterexamples = others + [counterexample]
}
