// How a shepherd decides what to call a fleece.
import ./color { Color, Distance }
import ./hills { Hill, ShepherdName }
import ./sense { Sense }
import ./word { Word, compound, is_compound }

pub type Remark =
  | plain(Word)
  | stretched(Word)
  | blended(coinage: Word, nearer: Word, further: Word)
  | shaded(coinage: Word, parent: Word)
  | wordless

// The word that the remark adds to the speaker's vocabulary, if any.
pub fn Remark.coinage(self) -> Word? {
  match self {
    :blended(coinage, _, _) | :shaded(coinage, _) => coinage
    :plain(_) | :stretched(_) | :wordless => none
  }
}

pub spec fn calls_it(remark: Remark, word: Word) -> Bool {
  remark is :plain(said) | :stretched(said) | :blended(said, _, _) | :shaded(said, _)
    and said == word
}

// Whether the remark's coinage was made from the word.
pub spec fn is_parent(remark: Remark, word: Word) -> Bool {
  match remark {
    :blended(_, nearer, further) => word == nearer or word == further
    :shaded(_, parent) => word == parent
    :plain(_) | :stretched(_) | :wordless => false
  }
}

// Every word in the remark is in the vocabulary, apart from a coinage, which is new to it.
pub spec fn is_sayable(remark: Remark, senses: Map<Word, Sense>) -> Bool {
  match remark {
    :plain(word) | :stretched(word) => senses.has(word)
    :blended(coinage, nearer, further) =>
      not senses.has(coinage) and senses.has(nearer) and senses.has(further)
    :shaded(coinage, parent) => not senses.has(coinage) and senses.has(parent)
    :wordless => true
  }
}

// How far from a word's heart each shepherd will stretch it, before coining a new one.
pub table boldness(name: ShepherdName) -> Int {
  :ada  => 26
  :bram => 42
  :cora => 24
  :dunn => 48
  :edda => 32
  :finn => 36
}

// A shade this near a word's heart is beyond doubt.
const obvious = 15

// A shade further than this from a word's heart isn't a kind of it.
const unrelated = 62

// A shade can be part one word and part another from further off, as purple is red and blue.
const blendable = 85

// A word that isn't ruled out for the color in question.
data Candidate { word: Word, distance: Distance, is_covered: Bool, is_remembered: Bool }

pub fn judge(name: ShepherdName, senses: Map<Word, Sense>, color: Color) -> Remark {
  claim is_sayable(result, senses)
  claim if result is :blended(_, nearer, further) { nearer != further }

  // Nobody is lost for words if they have one that applies.
  claim if any _, sense in senses { sense.covers(color) } { result != :wordless }

  // Nobody calls a fleece by a word that they've ruled out for it, which would undo the refusal.
  claim if result is :plain(word) | :stretched(word) { not senses[word].rules_out(color) }

  all = candidates(senses, color)
  best = all.first() else return :wordless
  if best.is_remembered or best.distance <= obvious { return :plain(best.word) }

  // Compounds are made only of simple words, or they'd grow without end.
  simple = all.filter(it => not is_compound(it.word))
  fitting = all.first_where(it => it.is_covered)
  if simple is [nearer, further, ..]
      and is_toss_up(nearer, further)
      and (nearer == best or fitting is none) {
    coinage = compound(further.word, nearer.word)
    if not senses.has(coinage) and not senses.has(compound(nearer.word, further.word)) {
      return :blended(coinage, nearer.word, further.word)
    }
  }

  if fitting is some(candidate) { return :plain(candidate.word) }
  if best.distance <= boldness(name) { return :stretched(best.word) }

  parent = simple.first_where(it => it.distance <= unrelated) else return :wordless
  coinage = compound(local_prefix(name.hill, tint(color, senses[parent.word].heart())), parent.word)
  if senses.has(coinage) { :wordless } else { :shaded(coinage, parent.word) }
}

// Best first: a word that has this very shade as an example, and then the nearest.
fn candidates(senses: Map<Word, Sense>, color: Color) -> List<Candidate> {
  claim every candidate in result {
    senses.get(candidate.word) is some(sense) and not sense.rules_out(color)
  }

  claim every word: Word { result.count(it => it.word == word) <= 1 }
  claim if any _, sense in senses { sense.covers(color) } { result.any(it => it.is_covered) }

  var found = List<Candidate>()
  for word, sense in senses {
    // Each candidate is checked as it's added.
    invariant every candidate in found {
      senses.get(candidate.word) is some(meaning) and not meaning.rules_out(color)
    }

    if sense.rules_out(color) { continue }
    found.push(Candidate {
      word,
      distance: sense.heart().distance(color),
      is_covered: sense.covers(color),
      is_remembered: sense.has_example(color),
    })
  }

  spec unsorted = found
  found.sort_by(it => (not it.is_remembered, it.distance))

  // Sorting adds none. Without this step, the proof takes ten times as long.
  prove every candidate in found { unsorted.has(candidate) }
  found
}

// The further word is no more than half as far again.
fn is_toss_up(nearer: Candidate, further: Candidate) -> Bool {
  further.distance <= blendable and 2 * further.distance <= 3 * nearer.distance
}

type Tint = paler | darker | askew

fn tint(color: Color, heart: Color) -> Tint {
  extra_dye = color.red + color.yellow + color.blue - heart.red - heart.yellow - heart.blue
  if extra_dye < -15 { :paler } else if extra_dye > 15 { :darker } else { :askew }
}

// Each hill makes its compounds from what's around it, so the same shade gets different names.
table local_prefix(hill: Hill, tint: Tint) -> Word {
  :fell | :paler  => "frost"
  :fell | :darker => "crag"
  :fell | :askew  => "wind"
  :beck | :paler  => "milk"
  :beck | :darker => "mud"
  :beck | :askew  => "eel"
  :moor | :paler  => "mist"
  :moor | :darker => "peat"
  :moor | :askew  => "hare"
}
