// The dialect dictionary. It's compiled from the shepherds' own heads each time that it's opened,
// so it can't go stale.
import ./color { Color, dyed, squared_gap }
import ./hills { Hill, ShepherdName }
import ./shepherd { Shepherd }
import ./word { Word }

// One shepherd's use of a word, and the shade that they picture.
pub data Usage { shepherd: ShepherdName, heart: Color }

pub type Entry { pub readonly word: Word, pub readonly usages: List<Usage> }
  claim is_in_order(@usages)

// They're in the shepherds' order, so nobody is there twice.
spec fn is_in_order(usages: [Usage]) -> Bool {
  every later in 0..usages.size {
    every earlier in 0..later { Int(usages[earlier].shepherd) < Int(usages[later].shepherd) }
  }
}

// Has one entry for each word that anyone uses, in Unicode's order.
pub fn compile(shepherds: [Shepherd]) -> List<Entry> {
  proved require every at, shepherd in shepherds { Int(shepherd.name) == at }
  claim every entry in result {
    lists_exactly_its_users(entry, shepherds) and entry.usages.size > 0
  }

  claim every shepherd in shepherds {
    every word, _ in shepherd.senses {
      any entry in result { entry.word == word }
    }
  }

  claim every entry in result { entry == look_up(shepherds, entry.word) }

  // No word has two entries.
  claim every at in 1..result.size { result[at - 1].word < result[at].word }

  words_in_use(shepherds).map(word => look_up(shepherds, word))
}

pub fn words_in_use(shepherds: [Shepherd]) -> List<Word> {
  claim every word in result {
    any shepherd in shepherds { shepherd.knows(word) }
  }

  claim every shepherd in shepherds {
    every word, _ in shepherd.senses { result.has(word) }
  }

  claim every at in 1..result.size { result[at - 1] < result[at] }

  var words = Set<Word>()
  for shepherd in shepherds { words.extend(shepherd.senses.keys()) }
  words.keys().sorted()
}

// The entry lists nobody if the word isn't in use.
pub fn look_up(shepherds: [Shepherd], word: Word) -> Entry {
  proved require every at, shepherd in shepherds { Int(shepherd.name) == at }
  claim result.word == word and lists_exactly_its_users(result, shepherds)
  claim every usage in result.usages {
    any user in shepherds {
      user.name == usage.shepherd and user.senses.get(word)?.heart() == usage.heart
    }
  }

  users = shepherds.filter(shepherd => shepherd.knows(word))
  Entry {
    word,
    usages: users.map(user => Usage { shepherd: user.name, heart: user.senses[word].heart() }),
  }
}

pub spec fn lists_exactly_its_users(entry: Entry, shepherds: [Shepherd]) -> Bool {
  entry.usages.map(usage => usage.shepherd)
    == shepherds.filter(shepherd => shepherd.senses.has(entry.word)).map(shepherd => shepherd.name)
}

// One row of an entry: a meaning on one hill, which is midway between what its users picture.
pub data Dialect { hill: Hill, users: List<ShepherdName>, heart: Color }

pub fn Entry.dialects(self) -> List<Dialect> {
  claim every dialect in result { is_dialect_of(dialect, self) }

  // Each user is listed once, in order.
  claim result.flat_map(dialect => dialect.users) == @usages.map(usage => usage.shepherd)

  // Nobody shares a row with a shepherd who pictures something else.
  claim every dialect in result {
    are_all_alike(@usages.filter(usage => dialect.users.has(usage.shepherd)))
  }

  proof hills_come_in_turn(@usages)
  Hill.all.flat_map(hill => @dialects_on(hill))
}

proof fn hills_come_in_turn(usages: [Usage]) {
  require is_in_order(usages)
  claim usages == on_hill(usages, :fell) + on_hill(usages, :beck) + on_hill(usages, :moor)

  if not usages.is_empty() { hills_come_in_turn(usages[..usages.size - 1]) }
}

// A hill's shepherds share a row, unless they disagree.
fn Entry.dialects_on(self, hill: Hill) -> List<Dialect> {
  claim result.size <= 2
  claim every dialect in result { dialect.hill == hill and is_dialect_of(dialect, self) }
  claim result.flat_map(dialect => dialect.users) == on_hill(@usages, hill).map(it => it.shepherd)

  local = @usages.filter(usage => usage.shepherd.hill == hill)

  // A hill has two shepherds, and neither is there twice.
  prove is_in_order(local)
  prove local.size <= 2
  match local {
    [] => []
    [one, other] if is_disputed(one.heart, other.heart) => [
      dialect_of(hill, [one]),
      dialect_of(hill, [other]),
    ]
    else => [dialect_of(hill, local)]
  }
}

// If the entry's users on its hill agree, it lists just them, and averages what they picture.
// Otherwise it has one of them, and what that one pictures.
pub spec fn is_dialect_of(dialect: Dialect, entry: Entry) -> Bool {
  local = on_hill(entry.usages, dialect.hill)
  if not are_all_alike(local) {
    return any usage in local {
      dialect.users == [usage.shepherd] and dialect.heart == usage.heart
    }
  }

  local.size > 0
    and dialect.users == local.map(usage => usage.shepherd)
    and dialect.heart.red == local.sum(usage => usage.heart.red) / local.size
    and dialect.heart.yellow == local.sum(usage => usage.heart.yellow) / local.size
    and dialect.heart.blue == local.sum(usage => usage.heart.blue) / local.size
}

spec fn on_hill(usages: [Usage], hill: Hill) -> [Usage] {
  usages.filter(usage => usage.shepherd.hill == hill)
}

spec fn are_all_alike(usages: [Usage]) -> Bool {
  every one in usages {
    every other in usages { is_alike(one.heart, other.heart) }
  }
}

fn dialect_of(hill: Hill, usages: [Usage]) -> Dialect {
  require not usages.is_empty()
  claim if usages is [only] {
    result == Dialect { hill, users: [only.shepherd], heart: only.heart }
  }

  heart = dyed(
    usages.sum(it => it.heart.red) / usages.size,
    usages.sum(it => it.heart.yellow) / usages.size,
    usages.sum(it => it.heart.blue) / usages.size,
  )
  Dialect { hill, users: usages.map(it => it.shepherd), heart }
}

// Two meanings are in dispute if they're further apart than this.
const tolerance = 20

fn is_disputed(a: Color, b: Color) -> Bool {
  claim result == not is_alike(a, b)

  a.distance(b) > tolerance
}

// They're less than 21 apart.
spec fn is_alike(a: Color, b: Color) -> Bool { squared_gap(a, b) < 21 * 21 }

// The two rows of each hill whose shepherds disagree.
pub fn Entry.disputes_within_hills(self) -> List<(Dialect, Dialect)> {
  claim every one: Dialect {
    every other: Dialect {
      result.has((one, other)) == (@dialects_on(one.hill) == [one, other])
    }
  }

  Hill.all.filter_map(hill => if @dialects_on(hill) is [one, other] { (one, other) } else { none })
}

// The nearest two rows of each pair of hills that disagree.
pub fn Entry.disputes_between_hills(self) -> List<(Dialect, Dialect)> {
  claim every one: Dialect {
    every other: Dialect {
      result.has((one, other))
        == (Int(one.hill) < Int(other.hill)
          and is_dispute(@dialects_on(one.hill), @dialects_on(other.hill), one, other))
    }
  }

  var pairs = List<(Dialect, Dialect)>()
  for at, hill in Hill.all {
    for later in Hill.all[at + 1..] {
      if dispute(@dialects_on(hill), @dialects_on(later)) is some(pair) { pairs.push(pair) }
    }
  }

  pairs
}

// Two hills disagree if even their nearest two rows do.
fn dispute(ours: [Dialect], theirs: [Dialect]) -> (Dialect, Dialect)? {
  claim every one: Dialect {
    every other: Dialect {
      (result == (one, other)) == is_dispute(ours, theirs, one, other)
    }
  }

  if theirs.is_empty() { return none }
  one = try ours.min_by(it => it.heart.squared_distance(nearest(theirs, it.heart).heart))
  other = nearest(theirs, one.heart)
  if is_disputed(one.heart, other.heart) { (one, other) } else { none }
}

fn nearest(dialects: [Dialect], shade: Color) -> Dialect {
  require not dialects.is_empty()

  dialects.min_by(it => shade.squared_distance(it.heart)) else panic("there's a dialect")
}

// Every row of ours is 21 or more from every row of theirs, and these two are the nearest.
spec fn is_dispute(ours: [Dialect], theirs: [Dialect], one: Dialect, other: Dialect) -> Bool {
  ours.all(a => theirs.all(b => not is_alike(a.heart, b.heart))) and any i, a in ours {
    any j, b in theirs { a == one and b == other and is_nearest(ours, theirs, i, j) }
  }
}

// A tie goes to our first row, and then to theirs.
spec fn is_nearest(ours: [Dialect], theirs: [Dialect], i: Int, j: Int) -> Bool {
  require 0 <= i < ours.size, 0 <= j < theirs.size

  least = squared_gap(ours[i].heart, theirs[j].heart)
  every k, a in ours {
    every l, b in theirs {
      gap = squared_gap(a.heart, b.heart)
      if k < i or (k == i and l < j) { least < gap } else { least <= gap }
    }
  }
}
