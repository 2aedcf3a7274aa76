// The terms for what one shepherd remembers, and for how that may change.
part of rules

// `Example.of` again, so that a slip there can't change the claims too.
pub spec fn sighting(sheep: Sheep, day: Int, source: Source) -> Example {
  Example { day, sheep: sheep.name, fleece: sheep.fleece, source }
}

// The average of one dye, rounded down. The weights are written out again, so that a slip in
// the sense's `weight` can't change the claims too.
pub spec fn average(examples: [Example], dye: fn(Color) -> Int) -> Int {
  claim examples.is_empty() or is_among(result, examples, dye)

  total = examples.sum(example => votes(example) * dye(example.fleece))
  amount = total.floor_div(max(examples.sum(example => votes(example)), 1))
  proof total_is_bounded(examples, dye, amount)
  amount
}

pub spec fn is_among(amount: Int, examples: [Example], dye: fn(Color) -> Int) -> Bool {
  examples.any(it => dye(it.fleece) <= amount) and examples.any(it => dye(it.fleece) >= amount)
}

proof fn total_is_bounded(examples: [Example], dye: fn(Color) -> Int, amount: Int) {
  spec total = examples.sum(example => votes(example) * dye(example.fleece))
  spec count = examples.sum(example => votes(example))
  claim if examples.all(it => dye(it.fleece) > amount) { total >= (amount + 1) * count }
  claim if examples.all(it => dye(it.fleece) < amount) { total <= (amount - 1) * count }

  if not examples.is_empty() { total_is_bounded(examples[..examples.size - 1], dye, amount) }
}

spec fn votes(example: Example) -> Int {
  if example.source is :player { 3 } else if example.source is :neighbor(_) { 2 } else { 1 }
}

// A shade that isn't ruled out beats one that is, and one that's only like a counterexample beats
// a counterexample itself. Otherwise the one nearer to the heart wins.
pub spec fn fits_at_least_as_well(sense: Sense, a: Color, b: Color) -> Bool {
  if sense.rules_out(a) != sense.rules_out(b) { return sense.rules_out(b) }
  if is_refused(sense, a) != is_refused(sense, b) { return is_refused(sense, b) }
  sense.heart().squared_distance(a) <= sense.heart().squared_distance(b)
}

// `after` has the last six examples, counting the new one and not those that were refused. Only
// the refusal of the new one's shade is withdrawn.
pub spec fn is_admitted(before: Sense, example: Example, after: Sense) -> Bool {
  standing = before.examples.filter(it => not is_refused(before, it.fleece))
  after.examples == last_six(standing + [example])
    and after.counterexamples == other_shades(before.counterexamples, example.fleece)
}

// `after` has the last six counterexamples, one for each shade, except that the refusal of an
// example keeps its place. It drops the examples of the refused shade, unless there are no others.
pub spec fn is_narrowed(before: Sense?, refused: Example, after: Sense?) -> Bool {
  (some(was), some(now)) = (before, after) else return false
  standing = other_shades(was.examples, refused.fleece)
  earlier = other_shades(was.counterexamples, refused.fleece)
  is_held = earlier.size == 6 and was.examples.any(it => it.fleece == earlier[0].fleece)
  remembered = if is_held { earlier[..1] + earlier[2..] } else { earlier }
  now.counterexamples == last_six(remembered + [refused])
    and now.examples == if standing.is_empty() { was.examples } else { standing }
}

pub spec fn is_refused(sense: Sense, shade: Color) -> Bool {
  sense.counterexamples.any(it => it.fleece == shade)
}

spec fn other_shades(examples: [Example], shade: Color) -> [Example] {
  examples.filter(it => it.fleece != shade)
}

// The six is written out, so that a change to `memory` can't change the claims too.
spec fn last_six(examples: [Example]) -> [Example] { examples[max(examples.size - 6, 0)..] }

// What becomes of a word that's tied to a sheep. It's none before if the word is new.
pub spec fn is_learned(before: Sense?, example: Example, after: Sense?) -> Bool {
  now = after else return false
  was = before else return now.examples == [example] and now.counterexamples.is_empty()
  is_admitted(was, example, now)
}

// What a remark about a sheep does to each of the speaker's words.
pub spec fn has_said(before: Shepherd, remark: Remark, seen: Example, after: Shepherd) -> Bool {
  every word: Word {
    was = before.senses.get(word)
    now = after.senses.get(word)
    if calls_it(remark, word) {
      is_old = was is some(sense) and sense.examples.any(it => it.fleece == seen.fleece)
      if is_old { now == was } else { is_learned(was, seen, now) }
    } else if is_parent(remark, word) {
      is_narrowed(was, seen, now)
    } else {
      now == was
    }
  }
}

// The shepherd has the same meanings in the same order, each under its new spelling alone.
pub spec fn is_respelled(before: Shepherd, respelling: Respelling, after: Shepherd) -> Bool {
  (was, now, changes) = (before.senses, after.senses, respelling.changes)
  after.name == before.name
    and now.size == was.size
    and every at in 0..was.size {
      now.key_at(at) == (changes.get(was.key_at(at)) else was.key_at(at))
    }
    and every word, sense in was { now.get(changes.get(word) else word) == sense }
    and every spelling, _ in now {
      any word, _ in was { spelling == (changes.get(word) else word) }
    }
    and every word, spelling in changes { now.get(spelling) == was.get(word) and not now.has(word) }
}

// A shepherd's words still have origins once they've been respelled.
pub proof fn origins_follow(
  was: Shepherd,
  before: Notebook,
  respelling: Respelling,
  now: Shepherd,
  after: Notebook,
) {
  require is_respelled(was, respelling, now), has_moved_histories(before, respelling, after)
  require every _, spelling in respelling.changes { not was.knows(spelling) }
  require every word, _ in was.senses { before.origin(word) is not none }
  claim every word, _ in now.senses { after.origin(word) is not none }
}

// A sheep that's ruled out isn't brought, unless the whole flock is.
pub proof fn ruled_out_sheep_come_last(
  shepherd: Shepherd,
  word: Word,
  flock: Flock,
  refused: SheepName,
) {
  require shepherd.senses.get(word) is some(sense) and sense.rules_out(flock.sheep(refused).fleece)
  claim if shepherd.fetch(word, flock) is some(fetched) and fetched.sheep.name == refused {
    every other: SheepName { shepherd.senses[word].rules_out(flock.sheep(other).fleece) }
  }
}
