// One shepherd's vocabulary. Only this module can add to it, and each method that does says how.
import bytes { Bytes }
import ./flock { Flock, Sheep }
import ./hills { SheepName, ShepherdName }
import ./judgment { Remark, is_sayable, judge }
import ./respelling { Respelling }
import ./rules {
  fits_at_least_as_well, has_said, is_learned, is_narrowed, is_refused, is_respelled, sighting,
}
import ./sense { Example, Sense }
import ./word { Word }

pub type Shepherd { pub readonly name: ShepherdName, pub readonly senses: Map<Word, Sense> }

pub Shepherd is Bytes

pub fn Shepherd.new(name: ShepherdName) -> Shepherd {
  claim result.name == name and result.senses.is_empty()

  Shepherd { name, senses: Map() }
}

pub fn Shepherd.knows(self, word: Word) -> Bool { @senses.has(word) }

// Ties the word to a sheep that the shepherd is looking at.
pub fn Shepherd.learn(edit self, word: Word, example: Example) {
  claim is_learned(old @senses.get(word), example, @senses.get(word))
  claim every other: Word {
    if other != word { @senses.get(other) == (old @senses).get(other) }
  }

  if edit @senses.get(word) is some(sense) {
    sense.admit(example)
  } else {
    @senses[word] = Sense(example)
  }
}

// Says what a sheep is, and remembers having said so. A coinage takes its shade away from the
// words that it was made of, which narrows them.
pub fn Shepherd.describe(edit self, sheep: Sheep, day: Int) -> Remark {
  claim is_sayable(result, old @senses)
  claim every word: Word {
    @knows(word) == ((old self).knows(word) or result.coinage() == word)
  }

  claim has_said(old self, result, sighting(sheep, day, :own_eye), self)

  remark = judge(@name, @senses, sheep.fleece)
  example = Example.of(sheep, day, :own_eye)
  match remark {
    :plain(word) | :stretched(word) => if not @senses[word].has_example(sheep.fleece) {
      @learn(word, example)
    }
    :blended(coinage, nearer, further) => {
      @narrow(nearer, example)
      @narrow(further, example)
      @learn(coinage, example)
    }
    :shaded(coinage, parent) => {
      @narrow(parent, example)
      @learn(coinage, example)
    }
    :wordless => {}
  }

  remark
}

// How well the sheep that was fetched fits the word, in the shepherd's own view.
pub type Confidence = sure | passable | doubtful

pub data Fetched { sheep: Sheep, confidence: Confidence }

// Looks over the whole flock. Returns none for a word that the shepherd doesn't know.
pub fn Shepherd.fetch(self, word: Word, flock: Flock) -> Fetched? {
  claim (result is none) == not @knows(word)
  claim if result is some(fetched) and @senses.get(word) is some(sense) {
    fetched.sheep == flock.sheep(fetched.sheep.name) and every other: SheepName {
      fits_at_least_as_well(sense, fetched.sheep.fleece, flock.sheep(other).fleece)
    }
  }

  // A tie goes to the first in the alphabet.
  claim if result is some(fetched) and @senses.get(word) is some(sense) {
    every other: SheepName {
      Int(other) >= Int(fetched.sheep.name)
        or not fits_at_least_as_well(sense, flock.sheep(other).fleece, fetched.sheep.fleece)
    }
  }

  // A fleece that they remember as wrong is brought only if they remember every fleece as wrong.
  claim if result is some(fetched) and @senses.get(word) is some(sense) {
    not is_refused(sense, fetched.sheep.fleece)
      or every other: SheepName { is_refused(sense, flock.sheep(other).fleece) }
  }

  // They sound doubtful about any sheep that they've ruled out.
  claim if result is some(fetched) and @senses.get(word) is some(sense) {
    not sense.rules_out(fetched.sheep.fleece) or fetched.confidence == :doubtful
  }

  sense = try @senses.get(word)
  sheep = sense.closest(flock.everyone())
  Fetched { sheep, confidence: confidence(sense, sheep) }
}

fn confidence(sense: Sense, sheep: Sheep) -> Confidence {
  if not sense.covers(sheep.fleece) { return :doubtful }
  if sense.heart().distance(sheep.fleece) <= 12 { :sure } else { :passable }
}

// Learns that a sheep doesn't fit a word.
pub fn Shepherd.narrow(edit self, word: Word, counterexample: Example) {
  require @knows(word)
  claim is_narrowed(old @senses.get(word), counterexample, @senses.get(word))
  claim every other: Word {
    if other != word { @senses.get(other) == (old @senses).get(other) }
  }

  edit sense = @senses.get(word) else panic("the word is known")
  sense.narrow(counterexample)
}

// The words stay in their order, which breaks ties and decides what a random draw picks.
pub fn Shepherd.respell(edit self, respelling: Respelling) {
  proved require every _, spelling in respelling.changes { not @knows(spelling) }
  claim is_respelled(old self, respelling, self)

  @senses = Map.of(@senses.entry_list(), it => (respelling.spelling_of(it.key), it.value))
}
