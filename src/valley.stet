// The whole world of one game, and what the player can do in it.
import bytes { Bytes }
import random
import ./color { Color, is_blend }
import ./dictionary { words_in_use }
import ./flock { Change, Flock, Sheep }
import ./gate { Offer, Response, gates }
import ./hills { SheepName, ShepherdName }
import ./judgment { Remark, is_sayable }
import ./night { Happening }
import ./notebook { Incident, Muddle, Notebook, Origin, has_moved_histories }
import ./respelling { Respelling, respelled }
import ./rules {
  can_offer, changes_only, has_coined, has_heard_no, has_refused, has_said, has_shown, has_talked,
  is_fair_description, is_fair_exchange, is_narrowed, is_respelled, knows, learns_only_from_sight,
  lessons, meaning, origins_follow, refused_sheep, remarks, sightings_add_up, talks_add_up, today,
}
import ./sense { Example }
import ./shepherd { Fetched, Shepherd }
import ./word { Word }

// What a shepherd was asked for, and what they brought, which is nothing if they were puzzled.
pub data Request { shepherd: ShepherdName, word: Word, brought: SheepName? }

pub type Valley {
  pub readonly day: Int = 1,
  pub readonly flock: Flock,
  pub readonly shepherds: List<Shepherd>,
  pub readonly notebook: Notebook = Notebook(),
  rng: random.Rng,

  // Awaits a yes or a no, until any fleece or word changes.
  pub readonly open_request: Request? = none,
}
  claim @shepherds.size == ShepherdName.all.size
  claim every at, shepherd in @shepherds { Int(shepherd.name) == at }

  // Every word in use has an origin, for the dictionary to give.
  claim every shepherd in @shepherds {
    every word, _ in shepherd.senses { @notebook.origin(word) is not none }
  }

  // A shepherd who brought a sheep knows the word, so they can be corrected and can repeat it.
  claim if @open_request is some(request) and request.brought is not none {
    @shepherds[Int(request.shepherd)].senses.has(request.word)
  }

  // These cover any method that's added later, too. `respell` claims that it only moves memories.
  claim every method except [respell] { learns_only_from_sight(old self, self) }
  claim every method except [bump, start_day] { @flock == old @flock }
  claim every method except [start_day] { @day == old @day }

  // A yes or a no is always about the latest fetch, and the fleeces as they were for it.
  claim every pub method except [ask] { fails or @open_request is none }

pub Valley is Bytes

pub fn Valley.new(seed: u64) -> Valley {
  claim every shepherd in result.shepherds { shepherd.senses.is_empty() }

  Valley {
    flock: Flock(),
    shepherds: ShepherdName.all.map(name => Shepherd(name)),
    rng: random.new(seed),
  }
}

pub fn Valley.shepherd(self, name: ShepherdName) -> read Shepherd {
  claim result.name == name

  @shepherds[Int(name)]
}

pub fn Valley.bump(edit self, a: SheepName, b: SheepName) -> (Change, Change) {
  require a != b
  claim identical(@shepherds, old @shepherds)
  claim is_blend(
    old @flock.sheep(a).fleece,
    old @flock.sheep(b).fleece,
    @flock.sheep(a).fleece,
    @flock.sheep(b).fleece,
  )
  claim every other: SheepName {
    if other != a and other != b { @flock.sheep(other) == (old @flock).sheep(other) }
  }

  @open_request = none
  @flock.bump(a, b)
}

// Names a fleece aloud. Returns who heard, which is the shepherds of the hill where the sheep is.
pub fn Valley.name(edit self, sheep: SheepName, word: Word) -> List<ShepherdName> {
  claim every who: ShepherdName { result.has(who) == (who.hill == @flock.sheep(sheep).hill) }
  claim has_shown(old self, result, sheep, word, self)

  hill = @flock.sheep(sheep).hill
  hearers = ShepherdName.all.filter(name => name.hill == hill)
  for at, hearer in hearers {
    invariant has_shown(old self, hearers[..at], sheep, word, self)

    @tell(hearer, sheep, word)
  }

  hearers
}

// Shows a sheep to one shepherd, out of the others' hearing.
pub fn Valley.tell(edit self, hearer: ShepherdName, sheep: SheepName, word: Word) {
  claim has_shown(old self, [hearer], sheep, word, self)

  // It withdraws no refusal of any other shade.
  claim every shade: Color {
    if has_refused(old self, hearer, word, shade) and shade != @flock.sheep(sheep).fleece {
      has_refused(self, hearer, word, shade)
    }
  }

  @open_request = none
  @shepherds[Int(hearer)].learn(word, @pointing_at(sheep))
  @notebook.note_use(word, Origin { day: @day, sheep, coiner: none })
}

fn Valley.note(edit self, word: Word, shepherd: ShepherdName, muddle: Muddle) {
  @notebook.note_incident(word, Incident { day: @day, shepherd, muddle })
}

fn Valley.pointing_at(self, sheep: SheepName) -> Example {
  Example.of(@flock.sheep(sheep), @day, :player)
}

pub fn Valley.ask(edit self, name: ShepherdName, word: Word) -> Fetched? {
  claim result == old @shepherd(name).fetch(word, @flock)
  claim @open_request == Request { shepherd: name, word, brought: result?.sheep.name }
  claim identical(@shepherds, old @shepherds)

  answer = @shepherd(name).fetch(word, @flock)
  if answer is none { @note(word, name, :puzzled) }
  @open_request = Request { shepherd: name, word, brought: answer?.sheep.name }
  answer
}

// Six sheep at once are only for comparing, so there's no yes or no to give.
pub fn Valley.ask_everyone(edit self, word: Word) -> List<(ShepherdName, Fetched?)> {
  claim result.size == 6 and every at, (who, answer) in result {
    Int(who) == at and answer == @shepherd(who).fetch(word, @flock)
  }

  claim identical(@shepherds, old @shepherds)

  answers = ShepherdName.all.map(name => (name, @ask(name, word)))
  @open_request = none
  answers
}

// What a shepherd said of a sheep.
pub data Description { shepherd: ShepherdName, sheep: Sheep, remark: Remark }

pub fn Valley.describe(edit self, name: ShepherdName, sheep_name: SheepName) -> Description {
  claim result.shepherd == name and result.sheep == @flock.sheep(sheep_name)
  claim is_sayable(result.remark, old @shepherd(name).senses)
  claim has_said(
    old @shepherd(name),
    result.remark,
    today(self, sheep_name, :own_eye),
    @shepherd(name),
  )
  claim every other: ShepherdName {
    other == name or identical(@shepherd(other), (old self).shepherd(other))
  }

  @open_request = none
  sheep = @flock.sheep(sheep_name)
  remark = @shepherds[Int(name)].describe(sheep, @day)
  if remark.coinage() is some(word) {
    @notebook.note_use(word, Origin { day: @day, sheep: sheep_name, coiner: name })
  }

  Description { shepherd: name, sheep, remark }
}

// What a shepherd took from the player's yes or no.
pub type Feedback =
  | confirmed(SheepName)
  | refused(SheepName)
  | corrected(wrong: SheepName, meant: SheepName)
  | twins(brought: SheepName, meant: SheepName)  // No color word could tell these two apart.
  | shown(SheepName)                             // They had been puzzled.

pub table Misstep | message: Str {
  no_request      | "Nobody is waiting for a yes or a no. Ask one shepherd for a sheep first."
  nothing_brought | "No sheep was brought. To show the one you meant, say: no SHEEP"
}

pub fn Valley.say_yes(edit self) -> (Request, Feedback) {
  claim if old @open_request is some(request) and request.brought is some(sheep) {
    succeeds
      and result == (request, :confirmed(sheep))
      and has_shown(old self, [request.shepherd], sheep, request.word, self)
  } else {
    fails and identical(self, old self)
  }

  request = @open_request else fail Misstep.no_request
  brought = request.brought else fail Misstep.nothing_brought
  @tell(request.shepherd, brought, request.word)
  (request, :confirmed(brought))
}

pub fn Valley.say_no(edit self, meant: SheepName?) -> (Request, Feedback) {
  claim if succeeds and result.1 is :refused(wrong) | :corrected(wrong, _) {
    @shepherd(result.0.shepherd).senses.get(result.0.word) is some(sense)
      and sense.rules_out(@flock.sheep(wrong).fleece)
  }

  claim if old @open_request is some(request)
      and (request.brought is not none or meant is not none) {
    succeeds and result.0 == request and has_heard_no(old self, request, meant, self)
  } else {
    fails and identical(self, old self)
  }

  // The sheep isn't brought straight back, while there's any fleece that hasn't been refused.
  claim if old @open_request is some(request)
      and refused_sheep(old self, request, meant) is some(wrong) {
    if @shepherd(request.shepherd).fetch(request.word, @flock)?.sheep.name == wrong {
      every other: SheepName {
        has_refused(self, request.shepherd, request.word, @flock.sheep(other).fleece)
      }
    }
  }

  request = @open_request else fail Misstep.no_request
  feedback = feedback_from_no(
    request.brought.map(name => @flock.sheep(name)),
    meant.map(name => @flock.sheep(name)),
  )
  if feedback is :refused(wrong) | :corrected(wrong, _) { @narrow(request, wrong, meant) }
  spec narrowed = self
  if meant is some(sheep) { @tell(request.shepherd, sheep, request.word) }
  @open_request = none
  proof sightings_add_up(old self, narrowed, self)

  (request, feedback)
}

fn Valley.narrow(edit self, request: Request, wrong: SheepName, meant: SheepName?) {
  proved require knows(self, request.shepherd, request.word)
  claim is_narrowed(
    meaning(old self, request.shepherd, request.word),
    today(self, wrong, :player),
    meaning(self, request.shepherd, request.word),
  )
  claim has_refused(self, request.shepherd, request.word, @flock.sheep(wrong).fleece)
  claim changes_only(old self, request, self)

  @shepherds[Int(request.shepherd)].narrow(request.word, @pointing_at(wrong))
  @note(request.word, request.shepherd, :wrong_sheep(wrong, meant))
}

fn feedback_from_no(brought: Sheep?, meant: Sheep?) -> Feedback {
  match (brought, meant) {
    (none, none) => fail Misstep.nothing_brought
    (none, some(right)) => :shown(right.name)
    (some(wrong), none) => :refused(wrong.name)
    (some(wrong), some(right)) if wrong == right => :confirmed(right.name)
    (some(wrong), some(right)) if wrong.fleece == right.fleece => :twins(wrong.name, right.name)
    (some(wrong), some(right)) => :corrected(wrong.name, right.name)
  }
}

// Mends a word's spelling, and its compounds', for everyone who uses them.
pub fn Valley.respell(edit self, from: Word, to: Word) -> Respelling {
  claim identical(@rng, old @rng)
  claim if fails { identical(self, old self) }
  claim if succeeds {
    result.changes.get(from) == to
      and has_moved_histories(old @notebook, result, @notebook)
      and every who: ShepherdName {
        is_respelled((old self).shepherd(who), result, @shepherd(who))
      }
  }

  // Nobody still knows the old spelling, and nobody who knew the word has lost or confused it.
  claim if succeeds {
    every who: ShepherdName {
      not knows(self, who, from) and meaning(self, who, to) == meaning(old self, who, from)
    }
  }

  // Each compound follows for all of its users, and never takes the place of another word.
  claim if succeeds {
    every shepherd in old @shepherds {
      every word, _ in shepherd.senses { result.spelling_of(word) == respelled(word, from, to) }
        and every _, spelling in result.changes { not shepherd.knows(spelling) }
    }
  }

  respelling = Respelling.plan(words_in_use(@shepherds), from, to)
  @open_request = none
  for at, edit shepherd in @shepherds {
    invariant every done in 0..at {
      is_respelled((old @shepherds)[done], respelling, @shepherds[done])
    }

    shepherd.respell(respelling)
  }

  @notebook.respell(respelling)
  prove every at, shepherd in @shepherds {
    every word, _ in shepherd.senses { @notebook.origin(word) is not none }
  } by {
    origins_follow((old @shepherds)[at], old @notebook, respelling, shepherd, @notebook)
  }

  respelling
}

// One lesson at a gate.
pub data Exchange { offer: Offer, response: Response }

// All that was said at the end of a day.
pub data Evening { descriptions: List<Description>, exchanges: List<Exchange> }

// Each shepherd who has any words describes one of their sheep, and then the neighbors meet.
pub fn Valley.end_day(edit self) -> Evening {
  claim every description in result.descriptions { is_fair_description(old self, description) }
  claim every exchange in result.exchanges { is_fair_exchange(exchange, self) }

  // A word passes only one gate in an evening.
  claim every exchange in result.exchanges {
    knows(old self, exchange.offer.teacher, exchange.offer.word)
      or has_coined(result, exchange.offer.teacher, exchange.offer.word)
  }

  claim has_talked(old self, result, self)

  descriptions = @count_sheep()
  exchanges = @meet_at_gates()
  @open_request = none
  Evening { descriptions, exchanges }
}

fn Valley.count_sheep(edit self) -> List<Description> {
  claim every description in result { is_fair_description(old self, description) }
  claim has_talked(old self, remarks(result), self)

  var descriptions = List<Description>()
  for at, name in ShepherdName.all {
    invariant every description in descriptions { is_fair_description(old self, description) }
    invariant has_talked(old self, remarks(descriptions), self)
    invariant every later: ShepherdName {
      Int(later) < at or identical(@shepherd(later), (old self).shepherd(later))
    }

    if @shepherd(name).senses.is_empty() { continue }
    sheep = @flock.any_on(name.hill, edit @rng)
    spec before = self
    description = @describe(name, sheep)
    proof talks_add_up(old self, remarks(descriptions), before, remarks([description]), self)
    descriptions.push(description)
  }

  descriptions
}

// Every lesson is chosen before any is heard, so a word passes only one gate in an evening.
fn Valley.meet_at_gates(edit self) -> List<Exchange> {
  claim every exchange in result {
    is_fair_exchange(exchange, self)
      and knows(old self, exchange.offer.teacher, exchange.offer.word)
  }

  claim has_talked(old self, lessons(result), self)

  var offers = List<Offer>()
  for (a, b) in gates {
    invariant every offer in offers { can_offer(self, offer) }

    chosen = gate.choose_offer(@shepherds[Int(a)], @shepherds[Int(b)], @flock, edit @rng)
    if chosen is some(offer) { offers.push(offer) }
  }

  var exchanges = List<Exchange>()
  for offer in offers {
    invariant every exchange in exchanges {
      is_fair_exchange(exchange, self)
        and knows(old self, exchange.offer.teacher, exchange.offer.word)
    }

    invariant has_talked(old self, lessons(exchanges), self)

    spec before = self
    exchange = Exchange { offer, response: @hear(offer) }
    proof talks_add_up(old self, lessons(exchanges), before, lessons([exchange]), self)
    exchanges.push(exchange)
  }

  exchanges
}

fn Valley.hear(edit self, offer: Offer) -> Response {
  proved require can_offer(self, offer)
  spec exchange = Exchange { offer, response: result }
  claim is_fair_exchange(exchange, self)
  claim has_talked(old self, lessons([exchange]), self)

  response = gate.receive(edit @shepherds[Int(offer.pupil)], offer, @day)
  if response == :quarreled {
    @note(offer.word, offer.pupil, :quarreled(offer.teacher, offer.sheep.name))
  }

  response
}

pub fn Valley.start_day(edit self) -> List<Happening> {
  claim @day == old @day + 1 and identical(@shepherds, old @shepherds)

  @open_request = none
  @day += 1
  night.pass(edit @flock, edit @rng)
}
