// The terms in which the valley's claims say who may learn what. None of this is compiled.
import ./hills { SheepName, ShepherdName }
import ./sense { Example, Sense, Source, sighting }
import ./shepherd { is_learned }
import ./valley { Valley }
import ./word { Word }

// What a shepherd takes a word to mean, which is none if they don't know it.
pub spec fn meaning(valley: Valley, who: ShepherdName, word: Word) -> Sense? {
  valley.shepherd(who).senses.get(word)
}

// A sheep as it looks just now.
pub spec fn today(valley: Valley, sheep: SheepName, source: Source) -> Example {
  sighting(valley.flock.sheep(sheep), valley.day, source)
}

// The hearers have tied the word to the sheep. No other shepherd or word has changed.
pub spec fn has_shown(
  before: Valley,
  hearers: [ShepherdName],
  sheep: SheepName,
  word: Word,
  after: Valley,
) -> Bool {
  every who: ShepherdName {
    every other: Word {
      was = meaning(before, who, other)
      now = meaning(after, who, other)
      if hearers.has(who) and other == word {
        is_learned(was, today(before, sheep, :player), now)
      } else {
        now == was
      }
    }
  }
}
