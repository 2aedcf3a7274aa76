// Plays whole games, and checks the rules from nothing but the printed replies, as a suspicious
// player would. It shares no code with the game's own working of them.
import random
import ./game { Game }
import ./hills { SheepName, ShepherdName }

table Sample | word: Str {
  ember      | "ember"
  dusk       | "dusk"
  frog       | "frog"
  both       | "dusk-ember"
}

type Move =
  | name(SheepName, Sample)
  | tell(ShepherdName, SheepName, Sample)
  | ask(ShepherdName, Sample, Verdict)
  | describe(SheepName)
  | bump(SheepName, SheepName)
  | evening

type Verdict = silence | yes | no(SheepName?)

type Audit {
  game: Game,
  day: Int = 1,
  heard: Set<(ShepherdName, Text)> = Set(),      // Heard or coined.
  fleeces_seen: Set<(Int, Text, Dyes)> = Set(),  // Day, sheep and fleece.
}

type Dyes = List<Int>

fn Audit.new(seed: u64) -> Audit { Audit { game: Game(seed, has_swatches: false) } }

fn Audit.play(edit self, move: Move) {
  for (sheep, fleece) in @flock() { @fleeces_seen.add((@day, sheep, fleece)) }
  match move {
    :name(sheep, sample) => @announce("name {sheep.name} {sample.word}", sample.word)
    :tell(who, sheep, sample) =>
      @announce("tell {who.name} {sheep.name} {sample.word}", sample.word)
    :ask(who, sample, verdict) => @ask(who, sample.word, verdict)
    :describe(sheep) => @listen("describe {sheep.name}")
    :bump(a, b) => @listen("bump {a.name} {b.name}")
    :evening => {
      @listen("evening")
      @day += 1
    }
  }
}

fn Audit.announce(edit self, line: Str, word: Str) {
  for who in shepherds_in(@game.reply(line).join(" ")) { @heard.add((who, word)) }
}

fn Audit.ask(edit self, who: ShepherdName, word: Str, verdict: Verdict) {
  @check_fetch(who, word)
  @listen("ask {who.name} {word}")
  match verdict {
    :silence => {}
    :yes => @listen("yes")
    :no(none) => @listen("no")
    :no(some(meant)) => {
      @heard.add((who, word))
      @listen("no {meant.name}")
    }
  }
}

// Checks that each color word in a reply's speech is one that its speaker has heard or is coining.
fn Audit.listen(edit self, line: Str) {
  parts = @game.reply(line).join(" ").split('"').map(part => part.words().list().join(" "))
  var speaker: ShepherdName? = none, speeches_at_gates: Int? = none
  for at in 1..parts.size by 2 {
    (narration, words) = (parts[at - 1], starred_in(parts[at]))
    speaker = shepherds_in(narration).last() else speaker
    who = speaker else panic("nobody is speaking")
    if narration.contains("coins a word") { @heard.add((who, words[words.size - 1])) }

    // At the gates, teachers and pupils speak in turn.
    if narration.contains("They meet at the gates") { speeches_at_gates = 0 }
    if speeches_at_gates is some(count) {
      if count % 2 == 1 { @heard.add((who, starred_in(parts[at - 2])[0])) }
      speeches_at_gates = count + 1
    }

    for word in words { expect @heard.has((who, word)) }
  }
}

// Works out from a shepherd's recollections which sheep they should bring, and checks that they do.
fn Audit.check_fetch(self, who: ShepherdName, word: Str) {
  answer = @peek("ask {who.name} {word}")[0]
  var right = List<Dyes>(), wrong = List<Dyes>(), is_wrong = false
  for line in @peek("recall {who.name} {word}") {
    if line.contains("these were not") { is_wrong = true }
    ["day", day, sheep, _, dyes, ..] = line.words().list() else continue
    fleece = dyes.split('/').map(amount => number(amount))
    expect @fleeces_seen.has((number(day), sheep, fleece))
    weight = if line.contains("You told me") { 3 } else if line.contains("gate") { 2 } else { 1 }
    if is_wrong { wrong.push(fleece) } else { right.grow_by(weight, fleece) }
  }

  expect answer.contains("looks puzzled") == right.is_empty()
  if right.is_empty() { return }

  heart = List.filled_by(3, dye => right.sum(fleece => fleece[dye]) / right.size)
  allowed = @flock().filter(((_, fleece)) => {
    not wrong.has(fleece) and wrong.all(no => right.any(yes => gap(fleece, yes) <= gap(fleece, no)))
  })

  pool = if allowed.is_empty() { @flock() } else { allowed }
  best = pool.filter(one => pool.all(other => gap(one.1, heart) <= gap(other.1, heart)))
  expect best.any(((sheep, _)) => answer.starts_with("{who.title} brings {sheep} "))
}

// Compares the dictionary with the words that each shepherd owns to, and can fetch by.
fn Audit.check_dictionary(edit self) {
  for (sheep, fleece) in @flock() { @fleeces_seen.add((@day, sheep, fleece)) }
  var listed = List<(ShepherdName, Text)>(), headwords = List<Text>()
  for line in @peek("dictionary") {
    if line.starts_with("*") { headwords.push(starred_in(line)[0]) }
    users = line.cut_text("used by").1 else continue
    for who in shepherds_in(users) { listed.push((who, headwords[headwords.size - 1])) }
  }

  var owned = List<(ShepherdName, Text)>()
  for who in ShepherdName.all {
    @listen("recall {who.name}")
    for word in starred_in(@peek("recall {who.name}").join(" ")) { owned.push((who, word)) }
    for word in headwords {
      @check_fetch(who, word)
      expect @peek("ask {who.name} {word}")[0].contains("brings") == listed.has((who, word))
    }
  }

  expect listed.size == owned.size and Set.of(listed) == Set.of(owned)
  expect headwords.size == Set.of(owned.map(((_, word)) => word)).size
}

// The reply that a line would get, without playing it.
fn Audit.peek(self, line: Str) -> List<Text> {
  var game = copy @game
  game.reply(line)
}

fn Audit.flock(self) -> List<(Text, Dyes)> {
  var flock = List<(Text, Dyes)>()
  for line in @peek("flock") {
    [sheep, _, "red", red, "yellow", yellow, "blue", blue] = line.words().list() else continue
    flock.push((sheep, [number(red), number(yellow), number(blue)]))
  }

  flock
}

fn number(text: Str) -> Int { text.to_int() else panic("not a number") }

fn gap(a: Dyes, b: Dyes) -> Int {
  (a[0] - b[0]).pow(2) + (a[1] - b[1]).pow(2) + (a[2] - b[2]).pow(2)
}

fn starred_in(text: Str) -> List<Text> {
  parts = text.split('*').list()
  List.filled_by(parts.size / 2, at => copy parts[2 * at + 1])
}

fn shepherds_in(text: Str) -> List<ShepherdName> {
  text.words().filter_map(word => ShepherdName.from_name(word.trim_chars(":").lower_ascii()))
}

test "the rules hold in any game" (seed: u64, moves: List<Move>) {
  set_time_limit(120s)
  var audit = Audit(seed)
  for move in moves { audit.play(move) }
  audit.check_dictionary()
}

test "the rules hold through a long season, in which a dialect grows" {
  set_time_limit(120s)
  seed: u64 = each(1, 2, 3)
  var audit = Audit(seed), rng = random.new(seed)
  for move in [Move.name(:gussie, :ember), :name(:mabel, :frog), :name(:pip, :dusk)] {
    audit.play(move)
  }

  for day in 1..=60 {
    audit.play(:evening)
    meant = SheepName.all[rng.below(12)]
    audit.play(:ask(ShepherdName.all[rng.below(6)], Sample.all[rng.below(4)], :no(meant)))
    if day % 20 == 0 { audit.check_dictionary() }
  }

  dictionary = audit.peek("dictionary")
  expect dictionary.count(line => line.starts_with("*")) >= 10
  expect dictionary.any(line => line.contains("Disputed"))
}
