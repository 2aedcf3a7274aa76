// The whole world of one game, and what the player can do in it.
import arrays
import ./flock { Change, Flock }
import ./hills { SheepName, ShepherdName }
import ./sense { Example }
import ./shepherd { Fetched, Shepherd }
import ./word { Word }

const shepherd_count = ShepherdName.all.size

pub type Valley {
  pub readonly day: Int = 1,
  pub readonly flock: Flock,
  shepherds: [Shepherd; shepherd_count],  // In the order of ShepherdName.
}

pub fn Valley.new() -> Valley {
  Valley { flock: Flock(), shepherds: arrays.map(ShepherdName.all, name => Shepherd(name)) }
}

pub fn Valley.shepherd(self, name: ShepherdName) -> read Shepherd { @shepherds[Int(name)] }

pub fn Valley.bump(edit self, a: SheepName, b: SheepName) -> (Change, Change) {
  require a != b

  @flock.bump(a, b)
}

// Names a fleece aloud. Returns who heard, which is the shepherds of the hill where the sheep is.
pub fn Valley.name(edit self, sheep: SheepName, word: Word) -> List<ShepherdName> {
  hill = @flock.sheep(sheep).hill
  hearers = ShepherdName.all.filter(name => name.hill == hill)
  for hearer in hearers { @tell(hearer, sheep, word) }
  hearers
}

// Shows a sheep to one shepherd, out of the others' hearing.
pub fn Valley.tell(edit self, hearer: ShepherdName, sheep: SheepName, word: Word) {
  @shepherds[Int(hearer)].hear(word, Example.of(@flock.sheep(sheep), @day, :player))
}

pub fn Valley.ask(self, name: ShepherdName, word: Word) -> Fetched? {
  @shepherd(name).fetch(word, @flock)
}
