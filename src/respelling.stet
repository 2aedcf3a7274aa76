// Works out which words change when the player mends a spelling, or why none may.
import ./word { Word, is_compound }

// Each word that changes, and what it becomes. The mended word comes first, and then its compounds.
pub type Respelling { pub readonly changes: Map<Word, Word> }

pub type Objection =
  | hyphenated
  | unused(Word)
  | unchanged(Word)
  | taken(Word)
  | merged(one: Word, other: Word, spelling: Word)

// `in_use` is every word that anyone uses, in the dictionary's order.
pub fn Respelling.plan(in_use: [Word], from: Word, to: Word) -> Respelling {
  if is_compound(from) or is_compound(to) { fail Objection.hyphenated }
  if not in_use.has(from) { fail Objection.unused(from) }
  if from == to { fail Objection.unchanged(to) }

  compounds = in_use.filter(word => word != from and respelled(word, from, to) != word)
  taken = Set.of(in_use)
  var changes = Map<Word, Word>(), owners = Map<Word, Word>()
  for word in [from] + compounds {
    spelling = respelled(word, from, to)
    if taken.has(spelling) { fail Objection.taken(spelling) }
    if owners.get(spelling) is some(owner) { fail Objection.merged(owner, word, spelling) }
    owners[spelling] = word
    changes[word] = spelling
  }

  Respelling { changes }
}

pub fn Respelling.spelling_of(self, word: Word) -> Word { @changes.get(word) else word }

fn respelled(word: Word, from: Word, to: Word) -> Word {
  word.split('-').map(part => if part == from { to[..] } else { part }).join("-")
}
