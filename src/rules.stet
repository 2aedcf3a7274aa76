// The terms in which the valley's claims say who may learn what. None of this is compiled.
import ./hills { SheepName, ShepherdName }
import ./sense { Example, Sense, Source, sighting }
import ./shepherd { is_corrected, is_learned }
import ./valley { Request, Valley }
import ./word { Word }

// What a shepherd takes a word to mean, which is none if they don't know it.
pub spec fn meaning(valley: Valley, who: ShepherdName, word: Word) -> Sense? {
  valley.shepherd(who).senses.get(word)
}

// A sheep as it looks just now.
pub spec fn today(valley: Valley, sheep: SheepName, source: Source) -> Example {
  sighting(valley.flock.sheep(sheep), valley.day, source)
}

// The hearers have tied the word to the sheep. No other shepherd or word has changed.
pub spec fn has_shown(
  before: Valley,
  hearers: [ShepherdName],
  sheep: SheepName,
  word: Word,
  after: Valley,
) -> Bool {
  every who: ShepherdName {
    every other: Word {
      was = meaning(before, who, other)
      now = meaning(after, who, other)
      if hearers.has(who) and other == word {
        is_learned(was, today(before, sheep, :player), now)
      } else {
        now == was
      }
    }
  }
}

// A no refuses the sheep that was brought, unless the one that was meant has the same fleece.
pub spec fn refused_sheep(valley: Valley, request: Request, meant: SheepName?) -> SheepName? {
  brought = try request.brought
  right = meant else return brought
  if valley.flock.sheep(right).fleece == valley.flock.sheep(brought).fleece {
    none
  } else {
    brought
  }
}

pub spec fn is_ruled_out(valley: Valley, who: ShepherdName, word: Word, sheep: SheepName) -> Bool {
  meaning(valley, who, word) is some(sense) and sense.rules_out(valley.flock.sheep(sheep).fleece)
}

// The shepherd who was asked has narrowed the word by any sheep that was refused, and then tied it
// to any that was meant. No other shepherd or word has changed.
pub spec fn has_heard_no(
  before: Valley,
  request: Request,
  meant: SheepName?,
  after: Valley,
) -> Bool {
  was = meaning(before, request.shepherd, request.word)
  now = meaning(after, request.shepherd, request.word)
  is_heard = match (refused_sheep(before, request, meant), meant) {
    (none, none) => now == was
    (none, some(right)) => is_learned(was, today(before, right, :player), now)
    (some(wrong), none) => is_corrected(was, today(before, wrong, :player), now)
    (some(wrong), some(right)) => any between: Sense {
      is_corrected(was, today(before, wrong, :player), between)
        and is_learned(between, today(before, right, :player), now)
    }
  }

  is_heard and every who: ShepherdName {
    every word: Word {
      (who == request.shepherd and word == request.word)
        or meaning(after, who, word) == meaning(before, who, word)
    }
  }
}
