// The terms for an evening's talk.
part of rules

// The two halves of an evening, for claims about one of them.
pub spec fn remarks(descriptions: List<Description>) -> Evening {
  Evening { descriptions, exchanges: [] }
}

pub spec fn lessons(exchanges: List<Exchange>) -> Evening {
  Evening { descriptions: [], exchanges }
}

spec fn is_on_hill_of(valley: Valley, sheep: Sheep, who: ShepherdName) -> Bool {
  sheep == valley.flock.sheep(sheep.name) and sheep.hill == who.hill
}

// The speaker describes a sheep of their own hill, in words that they know or are coining.
pub spec fn is_fair_description(valley: Valley, description: Description) -> Bool {
  is_on_hill_of(valley, description.sheep, description.shepherd)
    and is_sayable(description.remark, valley.shepherd(description.shepherd).senses)
}

// The two are neighbors, and the teacher knows the word and points at a sheep of their own hill.
pub spec fn can_offer(valley: Valley, offer: Offer) -> Bool {
  (Int(offer.teacher) - Int(offer.pupil)).abs() == 1
    and knows(valley, offer.teacher, offer.word)
    and is_on_hill_of(valley, offer.sheep, offer.teacher)
}

// Besides that, the pupil answers with a word that they know by the end.
pub spec fn is_fair_exchange(exchange: Exchange, after: Valley) -> Bool {
  answer = if exchange.response is :prefers(own) { own } else { exchange.offer.word }
  can_offer(after, exchange.offer) and knows(after, exchange.offer.pupil, answer)
}

// Each shepherd's words have changed only by their own part in an evening's talk.
pub spec fn has_talked(before: Valley, talk: Evening, after: Valley) -> Bool {
  every who: ShepherdName {
    every word: Word {
      was = meaning(before, who, word)
      now = meaning(after, who, word)
      is_gained = has_coined(talk, who, word) or was_taught(talk, who, word)
      (now is not none) == (was is not none or is_gained)
        and (now == was or is_discussed(talk, who, word))
        and every seen in examples(now) {
          examples(was).has(seen) or gave_example(talk, who, word, before.day, seen)
        }
        and every seen in counterexamples(now) {
          counterexamples(was).has(seen) or gave_counterexample(talk, who, word, before.day, seen)
        }
    }
  }
}

pub proof fn talks_add_up(a: Valley, first: Evening, b: Valley, second: Evening, c: Valley) {
  require has_talked(a, first, b), has_talked(b, second, c), a.day == b.day
  claim every both: Evening {
    if both.descriptions == first.descriptions + second.descriptions
        and both.exchanges == first.exchanges + second.exchanges {
      has_talked(a, both, c)
    }
  }
}

pub spec fn has_coined(talk: Evening, who: ShepherdName, word: Word) -> Bool {
  any it in talk.descriptions { it.shepherd == who and it.remark.coinage() == word }
}

spec fn was_taught(talk: Evening, who: ShepherdName, word: Word) -> Bool {
  any it in talk.exchanges { is_persuasive(it, who, word) and it.response == :learned }
}

spec fn is_discussed(talk: Evening, who: ShepherdName, word: Word) -> Bool {
  talk.exchanges.any(it => is_persuasive(it, who, word)) or any it in talk.descriptions {
    it.shepherd == who and (calls_it(it.remark, word) or is_parent(it.remark, word))
  }
}

// The shepherd called that sheep by the word, or a neighbor showed it to them for the word.
spec fn gave_example(
  talk: Evening,
  who: ShepherdName,
  word: Word,
  day: Int,
  seen: Example,
) -> Bool {
  talk.descriptions.any(it => is_own(it, who, day, seen) and calls_it(it.remark, word))
    or any it in talk.exchanges {
      is_persuasive(it, who, word)
        and seen == sighting(it.offer.sheep, day, :neighbor(it.offer.teacher))
    }
}

// The shepherd made a compound of the word for that sheep.
spec fn gave_counterexample(
  talk: Evening,
  who: ShepherdName,
  word: Word,
  day: Int,
  seen: Example,
) -> Bool {
  any it in talk.descriptions { is_own(it, who, day, seen) and is_parent(it.remark, word) }
}

spec fn is_own(description: Description, who: ShepherdName, day: Int, seen: Example) -> Bool {
  description.shepherd == who and seen == sighting(description.sheep, day, :own_eye)
}

spec fn is_persuasive(exchange: Exchange, who: ShepherdName, word: Word) -> Bool {
  exchange.offer.pupil == who
    and exchange.offer.word == word
    and exchange.response is :learned | :persuaded
}
