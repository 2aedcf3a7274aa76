// The evening gate, where a shepherd points at a sheep and teaches a neighbor the word for it.
import random
import ./flock { Flock, Sheep }
import ./hills { ShepherdName }
import ./judgment { boldness }
import ./rules { is_learned, sighting }
import ./sense { Example, Sense }
import ./shepherd { Shepherd }
import ./word { Word, is_compound }

// The pairs of neighbors. The second and the fourth gates are between hills.
pub const gates: [(ShepherdName, ShepherdName); 5] = [
  (:ada, :bram),
  (:bram, :cora),
  (:cora, :dunn),
  (:dunn, :edda),
  (:edda, :finn),
]

// A teacher makes do with a sheep this far from a word's heart, which is how words drift as they
// travel.
const makeshift = 50

pub data Offer { teacher: ShepherdName, pupil: ShepherdName, word: Word, sheep: Sheep }

// Picks what one of two neighbors will teach the other tonight. A simple word that's news comes
// before anything else.
pub fn choose_offer(a: Shepherd, b: Shepherd, flock: Flock, edit rng: random.Rng) -> Offer? {
  claim if result is some(offer) {
    is_fair_offer(offer, a, b, flock) or is_fair_offer(offer, b, a, flock)
  }

  claim if has_news(a, b, flock) or has_news(b, a, flock) { result is not none }

  all = offers(a, b, flock) + offers(b, a, flock)
  news = all.filter(it => not is_compound(it.word) and not (a.knows(it.word) and b.knows(it.word)))
  choices = if news.is_empty() { all } else { news }
  if choices.is_empty() { none } else { choices[rng.below(choices.size)] }
}

// The teacher knows the word, and points at a sheep of their own hill, just as it is. They
// haven't ruled it out for that word, and the pupil doesn't already agree.
pub spec fn is_fair_offer(offer: Offer, teacher: Shepherd, pupil: Shepherd, flock: Flock) -> Bool {
  sense = teacher.senses.get(offer.word) else return false
  fleece = offer.sheep.fleece
  offer.teacher == teacher.name
    and offer.pupil == pupil.name
    and offer.sheep == flock.sheep(offer.sheep.name)
    and offer.sheep.hill == teacher.name.hill
    and not sense.rules_out(fleece)
    and not (pupil.senses.get(offer.word) is some(theirs) and theirs.covers(fleece))
}

// The teacher has a word that the pupil lacks, and a sheep like it to point at.
spec fn has_news(teacher: Shepherd, pupil: Shepherd, flock: Flock) -> Bool {
  any word, sense in teacher.senses {
    not pupil.knows(word) and can_show(sense, flock.grazing_on(teacher.name.hill))
  }
}

spec fn can_show(sense: Sense, nearby: [Sheep]) -> Bool {
  any sheep in nearby {
    not sense.rules_out(sheep.fleece) and sense.heart().distance(sheep.fleece) <= 50
  }
}

// The teacher has only their own hill's sheep to point at, and skips what the pupil agrees with.
fn offers(teacher: Shepherd, pupil: Shepherd, flock: Flock) -> List<Offer> {
  claim every offer in result { is_fair_offer(offer, teacher, pupil, flock) }
  claim if has_news(teacher, pupil, flock) { not result.is_empty() }

  nearby = flock.grazing_on(teacher.name.hill)
  var found = List<Offer>()
  for word, sense in teacher.senses {
    invariant not found.is_empty() or every done, meaning in teacher.senses {
      _rest.has(done) or pupil.knows(done) or not can_show(meaning, nearby)
    }

    sheep = sense.closest(nearby)
    prove if can_show(sense, nearby) {
      not sense.rules_out(sheep.fleece) and sense.heart().distance(sheep.fleece) <= 50
    }

    if sense.rules_out(sheep.fleece) or sense.heart().distance(sheep.fleece) > makeshift {
      continue
    }

    if pupil.senses.get(word) is some(theirs) and theirs.covers(sheep.fleece) { continue }
    found.push(Offer { teacher: teacher.name, pupil: pupil.name, word, sheep })
  }

  found
}

pub type Response = learned | persuaded | quarreled | prefers(Word)

// Has the pupil hear the offer out.
pub fn receive(edit pupil: Shepherd, offer: Offer, day: Int) -> Response {
  claim if result is :prefers(own) { pupil.knows(own) } else { pupil.knows(offer.word) }
  claim every word: Word {
    pupil.knows(word) == ((old pupil).knows(word) or (result == :learned and word == offer.word))
  }

  claim (result is :learned | :prefers(_)) == not (old pupil).knows(offer.word)
  claim every word: Word {
    was = (old pupil).senses.get(word)
    if word == offer.word and result is :learned | :persuaded {
      is_learned(was, sighting(offer.sheep, day, :neighbor(offer.teacher)), pupil.senses.get(word))
    } else {
      pupil.senses.get(word) == was
    }
  }

  // No neighbor can undo a refusal.
  claim if (old pupil).senses.get(offer.word) is some(sense)
      and sense.rules_out(offer.sheep.fleece) {
    result == :quarreled
  }

  // A simple word that's new to the pupil is always taken.
  claim if not (old pupil).knows(offer.word) and not is_compound(offer.word) { result == :learned }

  response = respond(pupil, offer)
  if response is :learned | :persuaded {
    pupil.learn(offer.word, Example.of(offer.sheep, day, :neighbor(offer.teacher)))
  }

  response
}

// Shepherds trust their own hill more than the next, which is what keeps the dialects apart.
fn respond(pupil: Shepherd, offer: Offer) -> Response {
  fleece = offer.sheep.fleece
  is_local = offer.teacher.hill == pupil.name.hill
  if pupil.senses.get(offer.word) is some(sense) {
    is_plausible = is_local or sense.heart().distance(fleece) <= boldness(pupil.name)
    return if is_plausible and not sense.rules_out(fleece) { :persuaded } else { :quarreled }
  }

  if not is_local and is_compound(offer.word) {
    for own, sense in pupil.senses {
      if sense.covers(fleece) { return :prefers(own) }
    }
  }

  :learned
}
