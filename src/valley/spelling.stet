// Respelling a word, wherever the valley remembers it.
part of valley

// Mends a word's spelling, and its compounds', for everyone who uses them.
pub fn Valley.respell(edit self, from: Word, to: Word) -> Respelling {
  claim identical(@rng, old @rng)
  claim if fails { identical(self, old self) }
  claim if succeeds {
    result.changes.get(from) == to
      and has_moved_histories(old @notebook, result, @notebook)
      and every who: ShepherdName {
        is_respelled((old self).shepherd(who), result, @shepherd(who))
      }
  }

  // Nobody still knows the old spelling, and nobody who knew the word has lost or confused it.
  claim if succeeds {
    every who: ShepherdName {
      not knows(self, who, from) and meaning(self, who, to) == meaning(old self, who, from)
    }
  }

  // Each compound follows for all of its users, and never takes the place of another word.
  claim if succeeds {
    every shepherd in old @shepherds {
      every word, _ in shepherd.senses { result.spelling_of(word) == respelled(word, from, to) }
        and every _, spelling in result.changes { not shepherd.knows(spelling) }
    }
  }

  respelling = Respelling.plan(words_in_use(@shepherds), from, to)
  @open_request = none
  for at, edit shepherd in @shepherds {
    invariant every done in 0..at {
      is_respelled((old @shepherds)[done], respelling, @shepherds[done])
    }

    shepherd.respell(respelling)
  }

  @notebook.respell(respelling)
  prove every at, shepherd in @shepherds {
    every word, _ in shepherd.senses { @notebook.origin(word) is not none }
  } by {
    origins_follow((old @shepherds)[at], old @notebook, respelling, shepherd, @notebook)
  }

  respelling
}
