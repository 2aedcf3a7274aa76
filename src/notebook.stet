// The player's field notes, which give the dictionary its histories. No shepherd reads them.
import bytes { Bytes }
import ./hills { SheepName, ShepherdName }
import ./respelling { Respelling }
import ./word { Word }

// The first use of a word. It has no coiner if it was the player's.
pub data Origin { day: Int, sheep: SheepName, coiner: ShepherdName? }

pub type Muddle =
  | puzzled
  | wrong_sheep(brought: SheepName, meant: SheepName?)
  | quarreled(teacher: ShepherdName, sheep: SheepName)

pub data Incident { day: Int, shepherd: ShepherdName, muddle: Muddle }

pub type Notebook {
  origins: Map<Word, Origin> = Map(),
  incidents: Map<Word, List<Incident>> = Map(),
}

pub Notebook is Bytes

pub fn Notebook.new() -> Notebook { Notebook {} }

// Only the first use of each word is kept.
pub fn Notebook.note_use(edit self, word: Word, origin: Origin) {
  claim @origin(word) == ((old self).origin(word) else origin)
  claim every other: Word { other == word or @origin(other) == (old self).origin(other) }

  if not @origins.has(word) { @origins[word] = origin }
}

// If the same thing has happened before, only the latest time is kept.
pub fn Notebook.note_incident(edit self, word: Word, incident: Incident) {
  edit incidents = @incidents.get_or_insert(word, [])
  incidents.retain(it => it.shepherd != incident.shepherd or it.muddle != incident.muddle)
  incidents.push(incident)
}

// Each history moves to its word's new spelling, in place of any puzzlements over that.
pub fn Notebook.respell(edit self, respelling: Respelling) {
  claim has_moved_histories(old self, respelling, self)

  for word, spelling in respelling.changes {
    invariant every one, its in respelling.changes {
      if _rest.has(one) {
        history(self, one) == history(old self, one)
      } else {
        history(self, its) == history(old self, one) and history(self, one) == (none, none)
      }
    }

    invariant every other: Word {
      history(self, other) == history(old self, other)
        or any one, its in respelling.changes { other == one or other == its }
    }

    move_entry(edit @origins, word, spelling)
    move_entry(edit @incidents, word, spelling)
  }
}

// A new spelling has just the old one's history, the old one has none, and no other has changed.
pub spec fn has_moved_histories(before: Notebook, respelling: Respelling, after: Notebook) -> Bool {
  every word, spelling in respelling.changes {
    history(after, spelling) == history(before, word) and history(after, word) == (none, none)
  }
    and every other: Word {
      history(after, other) == history(before, other)
        or any word, spelling in respelling.changes { other == word or other == spelling }
    }
}

spec fn history(notebook: Notebook, word: Word) -> (Origin?, List<Incident>?) {
  (notebook.origins.get(word), notebook.incidents.get(word))
}

fn move_entry<V>(edit notes: Map<Word, V>, from: Word, to: Word) {
  _ = notes.swap_remove(to)
  if notes.swap_remove(from) is some(note) { notes[to] = note }
}

pub fn Notebook.origin(self, word: Word) -> Origin? { @origins.get(word) }

// From oldest to newest.
pub fn Notebook.incidents_of(self, word: Word) -> List<Incident> { @incidents.get(word) else [] }

test "a word keeps its first origin, and a repeated incident its latest day" {
  var notebook = Notebook()
  for day in 1..=2 {
    notebook.note_use("ember", Origin { day, sheep: :hob, coiner: none })
    notebook.note_incident("ember", Incident { day, shepherd: :ada, muddle: :puzzled })
  }

  expect notebook.origin("ember")?.day == 1
  expect notebook.incidents_of("ember") == [Incident { day: 2, shepherd: :ada, muddle: :puzzled }]
  expect notebook.incidents_of("dusk").is_empty()
}
