// Works out which words change when the player mends a spelling, or why none may.
import ./word { Word, is_compound }

// Each word that changes, and what it becomes. The mended word comes first, and then its compounds.
pub type Respelling { pub readonly changes: Map<Word, Word> }
  claim is_one_to_one(@changes)

// No two words get the same spelling, and none gets one that's being given up.
spec fn is_one_to_one(changes: Map<Word, Word>) -> Bool {
  every word, spelling in changes {
    not changes.has(spelling) and every other, its in changes { other == word or its != spelling }
  }
}

pub type Objection =
  | hyphenated
  | unused(Word)
  | unchanged(Word)
  | taken(Word)
  | merged(one: Word, other: Word, spelling: Word)

// `in_use` is every word that anyone uses, in the dictionary's order.
pub fn Respelling.plan(in_use: [Word], from: Word, to: Word) -> Respelling {
  proved require every at in 1..in_use.size { in_use[at - 1] < in_use[at] }
  claim if succeeds {
    result.changes.get(from) == to
      and every word in in_use { result.spelling_of(word) == respelled(word, from, to) }
      and every word, spelling in result.changes { in_use.has(word) and not in_use.has(spelling) }
  }

  // It's only refused for one of the three mistakes, or if two words would become one.
  claim if fails {
    is_compound(from)
      or is_compound(to)
      or not in_use.has(from)
      or from == to
      or any word in in_use {
        spelling = respelled(word, from, to)
        any other in in_use {
          other != word and (other == spelling or respelled(other, from, to) == spelling)
        }
      }
  }

  if is_compound(from) or is_compound(to) { fail Objection.hyphenated }
  if not in_use.has(from) { fail Objection.unused(from) }
  if from == to { fail Objection.unchanged(to) }

  words = [from] + in_use.filter(word => word != from and respelled(word, from, to) != word)
  taken = Set.of(in_use)
  var changes = Map<Word, Word>(), owners = Map<Word, Word>()
  prove in_use.all_distinct(it => it)
  prove words.all_distinct(it => it)
  for at, word in words {
    invariant every done in words[..at] { changes.has(done) }
    invariant every done, its in changes {
      words[..at].has(done)
        and in_use.has(done)
        and its == respelled(done, from, to)
        and not in_use.has(its)
        and owners.get(its) == done
    }

    invariant every its, done in owners { changes.get(done) == its }

    spelling = respelled(word, from, to)
    if taken.has(spelling) { fail Objection.taken(spelling) }
    if owners.get(spelling) is some(owner) { fail Objection.merged(owner, word, spelling) }
    owners[spelling] = word
    changes[word] = spelling
  }

  Respelling { changes }
}

pub fn Respelling.spelling_of(self, word: Word) -> Word { @changes.get(word) else word }

pub fn respelled(word: Word, from: Word, to: Word) -> Word {
  claim if word == from and not is_compound(from) { result == to }

  word.split('-').map(part => if part == from { to[..] } else { part }).join("-")
}
