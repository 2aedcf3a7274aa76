// The whole world of one game, and the player's plain moves in it. Its parts have the rest.
part valley/answers, valley/spelling, valley/evening

import bytes { Bytes }
import random
import ./color { Color, is_blend }
import ./dictionary { words_in_use }
import ./flock { Change, Flock, Sheep }
import ./gate { Offer, Response, gates }
import ./hills { SheepName, ShepherdName }
import ./judgment { Remark, is_sayable }
import ./night { Happening }
import ./notebook { Incident, Muddle, Notebook, Origin, has_moved_histories }
import ./respelling { Respelling, respelled }
import ./rules {
  can_offer, changes_only, has_coined, has_heard_no, has_refused, has_said, has_shown, has_talked,
  is_fair_description, is_fair_exchange, is_narrowed, is_respelled, knows, learns_only_from_sight,
  lessons, meaning, origins_follow, refused_sheep, remarks, sightings_add_up, talks_add_up, today,
}
import ./sense { Example }
import ./shepherd { Fetched, Shepherd }
import ./word { Word }

// What a shepherd was asked for, and what they brought, which is nothing if they were puzzled.
pub data Request { shepherd: ShepherdName, word: Word, brought: SheepName? }

pub type Valley {
  pub readonly day: Int = 1,
  pub readonly flock: Flock,
  pub readonly shepherds: List<Shepherd>,
  pub readonly notebook: Notebook = Notebook(),
  rng: random.Rng,

  // Awaits a yes or a no, until any fleece or word changes.
  pub readonly open_request: Request? = none,
}
  claim @shepherds.size == ShepherdName.all.size
  claim every at, shepherd in @shepherds { Int(shepherd.name) == at }

  // Every word in use has an origin, for the dictionary to give.
  claim every shepherd in @shepherds {
    every word, _ in shepherd.senses { @notebook.origin(word) is not none }
  }

  // A shepherd who brought a sheep knows the word, so they can be corrected and can repeat it.
  claim if @open_request is some(request) and request.brought is not none {
    @shepherds[Int(request.shepherd)].senses.has(request.word)
  }

  // These cover any method that's added later, too. `respell` claims that it only moves memories.
  claim every method except [respell] { learns_only_from_sight(old self, self) }
  claim every method except [bump, start_day] { @flock == old @flock }
  claim every method except [start_day] { @day == old @day }

  // A yes or a no is always about the latest fetch, and the fleeces as they were for it.
  claim every pub method except [ask] { fails or @open_request is none }

pub Valley is Bytes

pub fn Valley.new(seed: u64) -> Valley {
  claim every shepherd in result.shepherds { shepherd.senses.is_empty() }

  Valley {
    flock: Flock(),
    shepherds: ShepherdName.all.map(name => Shepherd(name)),
    rng: random.new(seed),
  }
}

pub fn Valley.shepherd(self, name: ShepherdName) -> read Shepherd {
  claim result.name == name

  @shepherds[Int(name)]
}

pub fn Valley.bump(edit self, a: SheepName, b: SheepName) -> (Change, Change) {
  require a != b
  claim identical(@shepherds, old @shepherds)
  claim is_blend(
    old @flock.sheep(a).fleece,
    old @flock.sheep(b).fleece,
    @flock.sheep(a).fleece,
    @flock.sheep(b).fleece,
  )
  claim every other: SheepName {
    if other != a and other != b { @flock.sheep(other) == (old @flock).sheep(other) }
  }

  @open_request = none
  @flock.bump(a, b)
}

// Names a fleece aloud. Returns who heard, which is the shepherds of the hill where the sheep is.
pub fn Valley.name(edit self, sheep: SheepName, word: Word) -> List<ShepherdName> {
  claim every who: ShepherdName { result.has(who) == (who.hill == @flock.sheep(sheep).hill) }
  claim has_shown(old self, result, sheep, word, self)

  hill = @flock.sheep(sheep).hill
  hearers = ShepherdName.all.filter(name => name.hill == hill)
  for at, hearer in hearers {
    invariant has_shown(old self, hearers[..at], sheep, word, self)

    @tell(hearer, sheep, word)
  }

  hearers
}

// Shows a sheep to one shepherd, out of the others' hearing.
pub fn Valley.tell(edit self, hearer: ShepherdName, sheep: SheepName, word: Word) {
  claim has_shown(old self, [hearer], sheep, word, self)

  // It withdraws no refusal of any other shade.
  claim every shade: Color {
    if has_refused(old self, hearer, word, shade) and shade != @flock.sheep(sheep).fleece {
      has_refused(self, hearer, word, shade)
    }
  }

  @open_request = none
  @shepherds[Int(hearer)].learn(word, @pointing_at(sheep))
  @notebook.note_use(word, Origin { day: @day, sheep, coiner: none })
}

pub fn Valley.ask(edit self, name: ShepherdName, word: Word) -> Fetched? {
  claim result == old @shepherd(name).fetch(word, @flock)
  claim @open_request == Request { shepherd: name, word, brought: result?.sheep.name }
  claim identical(@shepherds, old @shepherds)

  answer = @shepherd(name).fetch(word, @flock)
  if answer is none { @note(word, name, :puzzled) }
  @open_request = Request { shepherd: name, word, brought: answer?.sheep.name }
  answer
}

// Six sheep at once are only for comparing, so there's no yes or no to give.
pub fn Valley.ask_everyone(edit self, word: Word) -> List<(ShepherdName, Fetched?)> {
  claim result.size == 6 and every at, (who, answer) in result {
    Int(who) == at and answer == @shepherd(who).fetch(word, @flock)
  }

  claim identical(@shepherds, old @shepherds)

  answers = ShepherdName.all.map(name => (name, @ask(name, word)))
  @open_request = none
  answers
}

// What a shepherd said of a sheep.
pub data Description { shepherd: ShepherdName, sheep: Sheep, remark: Remark }

pub fn Valley.describe(edit self, name: ShepherdName, sheep_name: SheepName) -> Description {
  claim result.shepherd == name and result.sheep == @flock.sheep(sheep_name)
  claim is_sayable(result.remark, old @shepherd(name).senses)
  claim has_said(
    old @shepherd(name),
    result.remark,
    today(self, sheep_name, :own_eye),
    @shepherd(name),
  )
  claim every other: ShepherdName {
    other == name or identical(@shepherd(other), (old self).shepherd(other))
  }

  @open_request = none
  sheep = @flock.sheep(sheep_name)
  remark = @shepherds[Int(name)].describe(sheep, @day)
  if remark.coinage() is some(word) {
    @notebook.note_use(word, Origin { day: @day, sheep: sheep_name, coiner: name })
  }

  Description { shepherd: name, sheep, remark }
}

fn Valley.note(edit self, word: Word, shepherd: ShepherdName, muddle: Muddle) {
  @notebook.note_incident(word, Incident { day: @day, shepherd, muddle })
}

fn Valley.pointing_at(self, sheep: SheepName) -> Example {
  Example.of(@flock.sheep(sheep), @day, :player)
}
