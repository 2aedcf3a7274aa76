// The terms and lemmas for the claims on senses, shepherds and the valley. None of this is
// compiled. This file has those for the player's moves.
part rules/memory, rules/evening

import ./color { Color, squared_gap }
import ./dictionary { Entry, lists_exactly_its_users }
import ./flock { Flock, Sheep }
import ./gate { Offer }
import ./hills { SheepName, ShepherdName }
import ./judgment { Remark, calls_it, is_parent, is_sayable }
import ./notebook { Notebook, has_moved_histories }
import ./respelling { Respelling }
import ./sense { Example, Sense, Source }
import ./shepherd { Shepherd }
import ./valley { Description, Evening, Exchange, Request, Valley }
import ./word { Word }

// What a shepherd takes a word to mean, which is none if they don't know it.
pub spec fn meaning(valley: Valley, who: ShepherdName, word: Word) -> Sense? {
  valley.shepherd(who).senses.get(word)
}

pub spec fn knows(valley: Valley, who: ShepherdName, word: Word) -> Bool {
  meaning(valley, who, word) is not none
}

spec fn examples(sense: Sense?) -> [Example] {
  if sense is some(it) { it.examples } else { [] }
}

spec fn counterexamples(sense: Sense?) -> [Example] {
  if sense is some(it) { it.counterexamples } else { [] }
}

// A sheep as it looks just now.
pub spec fn today(valley: Valley, sheep: SheepName, source: Source) -> Example {
  sighting(valley.flock.sheep(sheep), valley.day, source)
}

// Nobody has forgotten a word. Whatever a shepherd remembers for one, they either remembered for
// it before, or it's a sheep of the flock, with today's date and the fleece that it has today.
pub spec fn learns_only_from_sight(before: Valley, after: Valley) -> Bool {
  every who: ShepherdName {
    every word: Word {
      was = meaning(before, who, word)
      now = meaning(after, who, word)
      (was is none or now is not none)
        and every seen in examples(now) { examples(was).has(seen) or is_fresh(before, seen) }
        and every seen in counterexamples(now) {
          counterexamples(was).has(seen) or is_fresh(before, seen)
        }
    }
  }
}

pub proof fn sightings_add_up(a: Valley, b: Valley, c: Valley) {
  require learns_only_from_sight(a, b), learns_only_from_sight(b, c)
  require a.day == b.day and a.flock == b.flock
  claim learns_only_from_sight(a, c)
}

spec fn is_fresh(valley: Valley, seen: Example) -> Bool {
  seen.day == valley.day and seen.fleece == valley.flock.sheep(seen.sheep).fleece
}

// The hearers have tied the word to the sheep. No other shepherd or word has changed.
pub spec fn has_shown(
  before: Valley,
  hearers: [ShepherdName],
  sheep: SheepName,
  word: Word,
  after: Valley,
) -> Bool {
  every who: ShepherdName {
    every other: Word {
      was = meaning(before, who, other)
      now = meaning(after, who, other)
      if hearers.has(who) and other == word {
        is_learned(was, today(before, sheep, :player), now)
      } else {
        now == was
      }
    }
  }
}

// A no refuses the sheep that was brought, unless the one that was meant has the same fleece.
pub spec fn refused_sheep(valley: Valley, request: Request, meant: SheepName?) -> SheepName? {
  brought = try request.brought
  right = meant else return brought
  if valley.flock.sheep(right).fleece == valley.flock.sheep(brought).fleece {
    none
  } else {
    brought
  }
}

pub spec fn has_refused(valley: Valley, who: ShepherdName, word: Word, shade: Color) -> Bool {
  any wrong in counterexamples(meaning(valley, who, word)) { wrong.fleece == shade }
}

// The shepherd who was asked has narrowed the word by any sheep that was refused, and then tied it
// to any that was meant. No other shepherd or word has changed.
pub spec fn has_heard_no(
  before: Valley,
  request: Request,
  meant: SheepName?,
  after: Valley,
) -> Bool {
  was = meaning(before, request.shepherd, request.word)
  now = meaning(after, request.shepherd, request.word)
  is_heard = match (refused_sheep(before, request, meant), meant) {
    (none, none) => now == was
    (none, some(right)) => is_learned(was, today(before, right, :player), now)
    (some(wrong), none) => is_narrowed(was, today(before, wrong, :player), now)
    (some(wrong), some(right)) => any between: Sense {
      is_narrowed(was, today(before, wrong, :player), between)
        and is_learned(between, today(before, right, :player), now)
    }
  }

  is_heard and changes_only(before, request, after)
}

pub spec fn changes_only(before: Valley, request: Request, after: Valley) -> Bool {
  every who: ShepherdName {
    every word: Word {
      (who == request.shepherd and word == request.word)
        or meaning(after, who, word) == meaning(before, who, word)
    }
  }
}

// The rows that the dictionary prints for a word name a shepherd once if they know it, under their
// own hill, and otherwise not at all.
pub proof fn rows_list_exactly_the_users(valley: Valley, entry: Entry, who: ShepherdName) {
  require lists_exactly_its_users(entry, valley.shepherds)
  claim if entry.dialects() returns rows {
    rows.flat_map(row => row.users).count_of(who)
        == (if knows(valley, who, entry.word) { 1 } else { 0 })
      and every row in rows { not row.users.has(who) or row.hill == who.hill }
  }

  spec listed = entry.usages.map(usage => usage.shepherd)
  spec users = valley.shepherds.filter(shepherd => shepherd.senses.has(entry.word))
  prove knows(valley, who, entry.word) == users.has(valley.shepherds[Int(who)])
  prove knows(valley, who, entry.word) == listed.has(who)
}
