// The dialect dictionary. It's compiled from the shepherds' own heads each time that it's opened,
// so it can't go stale.
import ./color { Color, dyed }
import ./hills { Hill, ShepherdName }
import ./shepherd { Shepherd }
import ./word { Word }

// One shepherd's use of a word, and the shade that they picture.
pub data Usage { shepherd: ShepherdName, heart: Color }

pub type Entry { pub readonly word: Word, pub readonly usages: List<Usage> }
  // They're in the shepherds' order, so nobody is there twice.
  claim every later in 0..@usages.size {
    every earlier in 0..later {
      Int(@usages[earlier].shepherd) < Int(@usages[later].shepherd)
    }
  }

// Has one entry for each word that anyone uses, in alphabetical order.
pub fn compile(shepherds: [Shepherd]) -> List<Entry> {
  proved require every at, shepherd in shepherds { Int(shepherd.name) == at }
  claim every entry in result {
    lists_exactly_its_users(entry, shepherds) and entry.usages.size > 0
  }

  claim every shepherd in shepherds {
    every word, _ in shepherd.senses {
      any entry in result { entry.word == word }
    }
  }

  claim every entry in result { entry == look_up(shepherds, entry.word) }

  // No word has two entries.
  claim every at in 1..result.size { result[at - 1].word < result[at].word }

  words_in_use(shepherds).map(word => look_up(shepherds, word))
}

fn words_in_use(shepherds: [Shepherd]) -> List<Word> {
  claim every word in result {
    any shepherd in shepherds { shepherd.knows(word) }
  }

  claim every shepherd in shepherds {
    every word, _ in shepherd.senses { result.has(word) }
  }

  claim every at in 1..result.size { result[at - 1] < result[at] }

  var words = Set<Word>()
  for shepherd in shepherds { words.extend(shepherd.senses.keys()) }
  words.keys().sorted()
}

// The entry lists nobody if the word isn't in use.
pub fn look_up(shepherds: [Shepherd], word: Word) -> Entry {
  proved require every at, shepherd in shepherds { Int(shepherd.name) == at }
  claim result.word == word and lists_exactly_its_users(result, shepherds)
  claim every usage in result.usages {
    any user in shepherds {
      user.name == usage.shepherd and user.senses.get(word)?.heart() == usage.heart
    }
  }

  users = shepherds.filter(shepherd => shepherd.knows(word))
  Entry {
    word,
    usages: users.map(user => Usage { shepherd: user.name, heart: user.senses[word].heart() }),
  }
}

pub spec fn lists_exactly_its_users(entry: Entry, shepherds: [Shepherd]) -> Bool {
  entry.usages.map(usage => usage.shepherd)
    == shepherds.filter(shepherd => shepherd.senses.has(entry.word)).map(shepherd => shepherd.name)
}

// What a word means on one hill, which is midway between what its users there picture.
pub data Dialect { hill: Hill, users: List<ShepherdName>, heart: Color }

pub fn Entry.dialects(self) -> List<Dialect> {
  claim every dialect in result { is_dialect_of(dialect, self) }
  claim every usage in @usages {
    any dialect in result { dialect.hill == usage.shepherd.hill }
  }

  // Nobody shares a row with a shepherd who pictures something else.
  claim every dialect in result {
    are_all_alike(@usages.filter(usage => dialect.users.has(usage.shepherd)))
  }

  // No hill has two.
  claim every at in 1..result.size { Int(result[at - 1].hill) < Int(result[at].hill) }

  Hill.all.filter_map(hill => dialect_of(hill, @usages.filter(it => it.shepherd.hill == hill)))
}

// It lists just the entry's users on its hill, and averages what they picture.
pub spec fn is_dialect_of(dialect: Dialect, entry: Entry) -> Bool {
  local = entry.usages.filter(usage => usage.shepherd.hill == dialect.hill)
  local.size > 0
    and dialect.users == local.map(usage => usage.shepherd)
    and dialect.heart.red == local.sum(usage => usage.heart.red) / local.size
    and dialect.heart.yellow == local.sum(usage => usage.heart.yellow) / local.size
    and dialect.heart.blue == local.sum(usage => usage.heart.blue) / local.size
}

spec fn are_all_alike(usages: [Usage]) -> Bool {
  every one in usages {
    every other in usages { one.heart.distance(other.heart) < 21 }
  }
}

fn dialect_of(hill: Hill, usages: [Usage]) -> Dialect? {
  if usages.is_empty() { return none }
  heart = dyed(
    usages.sum(it => it.heart.red) / usages.size,
    usages.sum(it => it.heart.yellow) / usages.size,
    usages.sum(it => it.heart.blue) / usages.size,
  )
  Dialect { hill, users: usages.map(it => it.shepherd), heart }
}

// Two hills disagree if what they picture is further apart than this.
const tolerance = 20

pub fn Entry.disagreements(self) -> List<(Dialect, Dialect)> {
  claim every one: Dialect {
    every other: Dialect {
      result.has((one, other))
        == (@dialects().has(one) and @dialects().has(other) and is_dispute(one, other))
    }
  }

  dialects = @dialects()
  var pairs = List<(Dialect, Dialect)>()
  for at, one in dialects {
    for other in dialects[at + 1..] {
      if one.heart.distance(other.heart) > tolerance { pairs.push((one, other)) }
    }
  }

  pairs
}

// Each dispute is given once, with the hills in their order.
spec fn is_dispute(one: Dialect, other: Dialect) -> Bool {
  Int(one.hill) < Int(other.hill) and one.heart.distance(other.heart) > 20
}
