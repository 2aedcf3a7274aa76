// Plays whole games, and checks the rules from nothing but the printed replies, as a suspicious
// player would. It shares no code with the game's own working of them.
import random
import ./game { Game }
import ./helpers { reply_to }
import ./hills { Hill, SheepName, ShepherdName }

table Sample | word: Str {
  ember      | "ember"
  dusk       | "dusk"
  frog       | "frog"
  both       | "dusk-ember"
}

type Move =
  | name(SheepName, Sample)
  | tell(ShepherdName, SheepName, Sample)
  | ask(ShepherdName, Sample, Verdict)
  | ask_all(Sample)
  | describe(SheepName)
  | recall(ShepherdName, Sample)
  | bump(SheepName, SheepName)
  | respell(Sample, Sample)
  | evening

type Verdict = silence | yes | no(SheepName?)

type Audit {
  game: Game,
  day: Int = 1,
  heard: Set<(ShepherdName, Text)> = Set(),  // Heard or coined.
  sightings: Set<Sighting> = Set(),
}

// A sheep that a shepherd had in front of them while a word was being said of it.
data Sighting { who: ShepherdName, word: Text, day: Int, sheep: Text, fleece: Dyes }

type Dyes = List<Int>

fn Audit.new(seed: u64) -> Audit { Audit { game: Game(seed, has_swatches: false) } }

fn Audit.play(edit self, move: Move) {
  match move {
    :name(sheep, sample) =>
      @announce("name {sheep.name} {sample.word}", @keepers_of(sheep), sheep, sample.word)
    :tell(who, sheep, sample) =>
      @announce("tell {who.name} {sheep.name} {sample.word}", [who], sheep, sample.word)
    :ask(who, sample, verdict) => @ask(who, sample.word, verdict)
    :ask_all(sample) => @ask_all(sample.word)
    :describe(sheep) => @listen("describe {sheep.name}", is_pointing: true)
    :recall(who, sample) => @listen("recall {who.name} {sample.word}")
    :bump(a, b) => @bump(a, b)
    :respell(from, to) => @respell(from.word, to.word)
    :evening => {
      @listen("evening", is_pointing: true)
      @day += 1
    }
  }
}

fn Audit.announce(edit self, line: Str, hearers: [ShepherdName], sheep: SheepName, word: Str) {
  for who in hearers { @show(who, sheep, word) }
  expect shepherds_in(reply_to(edit @game, line).join(" ")) == hearers
}

fn Audit.show(edit self, who: ShepherdName, sheep: SheepName, word: Str) {
  @heard.add((who, word))
  @sightings.add(Sighting { who, word, day: @day, sheep: sheep.title, fleece: @fleece_of(sheep) })
}

fn Audit.ask(edit self, who: ShepherdName, word: Str, verdict: Verdict) {
  @check_fetch(who, word)
  brought = @brought_by(who, word)
  @listen("ask {who.name} {word}")
  if brought is some(sheep) and verdict != :silence { @show(who, sheep, word) }
  match verdict {
    :silence => {}
    :yes => @listen("yes")
    :no(none) => @listen("no")
    :no(some(meant)) => {
      @show(who, meant, word)
      @listen("no {meant.name}")
    }
  }

  // A refused sheep comes straight back only if the shepherd recalls every fleece as wrong.
  if (brought, verdict) is (some(wrong), :no(meant)) and @brought_by(who, word) == wrong {
    is_twin = meant is some(right) and @fleece_of(right) == @fleece_of(wrong)
    expect is_twin or @flock().all(((_, fleece)) => @recall(who, word).wrong.has(fleece))
  }
}

// Everyone brings what they would have if they'd been asked alone.
fn Audit.ask_all(edit self, word: Str) {
  reply = @peek("ask all for {word}")
  for who in ShepherdName.all { expect reply.has(@peek("ask {who.name} {word}")[0]) }
  @listen("ask all for {word}")
}

fn Audit.bump(edit self, a: SheepName, b: SheepName) {
  before = @flock()
  (was_a, was_b) = (@fleece_of(a), @fleece_of(b))
  @listen("bump {a.name} {b.name}")
  (now_a, now_b) = (@fleece_of(a), @fleece_of(b))
  for dye in 0..3 { expect now_a[dye] + now_b[dye] == was_a[dye] + was_b[dye] }
  expect gap(was_a, was_b) <= 27 or gap(now_a, now_b) < gap(was_a, was_b)
  expect @flock().all(it => it.0 == a.title or it.0 == b.title or before.has(it))
}

// Afterward, a word counts as heard, and its sheep as seen, only under its new spelling.
fn Audit.respell(edit self, from: Str, to: Str) {
  words = @headwords()
  spellings = words.map(word => mended(word, from, to))
  is_allowed = not "{from}{to}".contains("-")
    and words.has(from)
    and from != to
    and Set.of(spellings).size == words.size

  before = copy self
  reply = reply_to(edit @game, "respell {from} {to}")
  expect reply[0].contains("is now spelled") == is_allowed
  expect @peek("flock") == before.peek("flock")
  if not is_allowed {
    expect @peek("dictionary") == before.peek("dictionary")
    return
  }

  expect @headwords() == spellings.sorted()
  for at, word in words { expect @record_of(spellings[at]) == before.record_of(word) }
  @heard = Set.of(@heard.map(((who, word)) => (who, mended(word, from, to))))
  @sightings = Set.of(@sightings.map(it => Sighting { ..it, word: mended(it.word, from, to) }))
}

// Each part gets hyphens of its own, so that a plain replacement finds just the whole ones.
fn mended(word: Str, from: Str, to: Str) -> Text {
  "-{word.replace("-", "--")}-".replace("-{from}-", "-{to}-").replace("--", "-").trim_chars("-")
}

fn Audit.headwords(self) -> List<Text> {
  @peek("dictionary").filter(line => line.starts_with("*")).map(line => starred_in(line)[0])
}

// All that the dictionary and the shepherds can say of a word, apart from how it's spelled.
fn Audit.record_of(self, word: Str) -> List<Text> {
  recalled = ShepherdName.all.flat_map(who => @peek("recall {who.name} {word}"))
  (@peek("dictionary {word}") + recalled).map(line => line.replace("*{word}*", "it"))
}

// Checks that each color word in a reply's speech is one that its speaker has heard or is coining.
// If the shepherds are pointing at sheep, it also notes who sees which.
fn Audit.listen(edit self, line: Str, is_pointing: Bool = false) {
  flock = if is_pointing { @flock() } else { [] }
  reply = reply_to(edit @game, line)
  @check_puzzlement(reply)
  parts = reply.join(" ").split('"').map(part => part.words().list().join(" "))
  var speaker: ShepherdName? = none, speeches_at_gates: Int? = none
  for at in 1..parts.size by 2 {
    (narration, words) = (parts[at - 1], starred_in(parts[at]))
    speaker = shepherds_in(narration).last() else speaker
    who = speaker else panic("nobody is speaking")
    if narration.contains("coins a word") { @heard.add((who, words[words.size - 1])) }

    @witness(who, parts[at], flock)

    // At the gates, teachers and pupils speak in turn.
    if narration.contains("They meet at the gates") { speeches_at_gates = 0 }
    if speeches_at_gates is some(count) {
      if count % 2 == 1 {
        @heard.add((who, starred_in(parts[at - 2])[0]))
        @witness(who, parts[at - 2], flock)
      }

      speeches_at_gates = count + 1
    }

    for word in words { expect @heard.has((who, word)) }

    // Spelling can't settle "a" or "an", so neither may come just before a color word.
    for article in ["a", "an"] {
      expect not " {parts[at]}".lower_ascii().contains(" {article} *")
    }
  }
}

// A sheep that's shown to a puzzled shepherd goes to them. If several spoke, it goes to nobody.
fn Audit.check_puzzlement(self, reply: [Text]) {
  if not reply.any(line => line.contains("looks puzzled")) { return }
  answer = @peek("no hob")[0]
  if shepherds_in(reply.join(" ")) is [who] {
    expect answer.starts_with("{who.title} studies Hob.")
  } else {
    expect answer.starts_with("Nobody is waiting")
  }
}

fn Audit.witness(edit self, who: ShepherdName, speech: Str, flock: [(Text, Dyes)]) {
  for (sheep, fleece) in flock.filter(it => speech.contains(it.0)) {
    for word in starred_in(speech) {
      @sightings.add(Sighting { who, word, day: @day, sheep, fleece })
    }
  }
}

// What a shepherd says is behind a word. An example is repeated for each time that it counts.
data Recollection { right: List<Dyes> = [], wrong: List<Dyes> = [] }

fn Recollection.heart(self) -> Dyes { average(@right) }

fn Recollection.allows(self, fleece: Dyes) -> Bool {
  not @wrong.has(fleece)
    and @wrong.all(no => @right.any(yes => gap(fleece, yes) <= gap(fleece, no)))
}

// Checks that the shepherd really saw each sheep that they recall, for that word and on that day.
fn Audit.recall(self, who: ShepherdName, word: Str) -> Recollection {
  var recalled = Recollection {}, is_wrong = false
  for line in @peek("recall {who.name} {word}") {
    if line.contains("these were not") { is_wrong = true }
    ["day", day, sheep, _, dyes, ..] = line.words().list() else continue
    fleece = parse_dyes(dyes)
    expect @sightings.has(Sighting { who, word, day: number(day), sheep, fleece })
    weight = if line.contains("You told me") { 3 } else if line.contains("gate") { 2 } else { 1 }
    if is_wrong { recalled.wrong.push(fleece) } else { recalled.right.grow_by(weight, fleece) }
  }

  recalled
}

// Works out from a shepherd's recollections which sheep they should bring, and checks that they do.
fn Audit.check_fetch(self, who: ShepherdName, word: Str) {
  answer = @peek("ask {who.name} {word}")[0]
  recalled = @recall(who, word)
  expect answer.contains("looks puzzled") == recalled.right.is_empty()
  if recalled.right.is_empty() { return }

  heart = recalled.heart()
  allowed = @flock().filter(((_, fleece)) => recalled.allows(fleece))
  unrefused = @flock().filter(((_, fleece)) => not recalled.wrong.has(fleece))
  pool = [allowed, unrefused].first_where(it => not it.is_empty()) else @flock()
  best = pool.filter(one => pool.all(other => gap(one.1, heart) <= gap(other.1, heart)))
  first = best.map(it => it.0).sorted()[0]
  expect answer.starts_with("{who.title} brings {first} ")
}

// Checks that a dictionary row is its users' own hill's, and gives what they picture.
fn Audit.check_row(self, word: Str, row: Str) {
  meaning = row.cut_text("used by").0
  users = shepherds_in(row)
  expect users.all(who => meaning.trim().starts_with(who.hill.title))
  shade = parse_dyes(meaning.words().last() else "")
  hearts = users.map(who => @recall(who, word).heart())
  expect shade == average(hearts)

  // None of them would dispute the row, or another who shares it.
  for heart in hearts {
    expect not is_disputed(heart, shade) and not hearts.any(other => is_disputed(heart, other))
  }
}

// Works out from the shepherds' recollections which rows and disputes an entry should have.
fn Audit.check_entry(self, word: Str) {
  var rows = List<(List<ShepherdName>, Dyes)>(), disputes = List<Text>()
  for hill in Hill.all {
    users = ShepherdName.all.filter(who => who.hill == hill and @recall(who, word).right.size > 0)
    hearts = users.map(who => @recall(who, word).heart())
    if users.size == 2 and is_disputed(hearts[0], hearts[1]) {
      for at, who in users { rows.push(([who], hearts[at])) }
      disputes.push("{users[1].title} than {users[0].title}.")
    } else if users.size > 0 {
      rows.push((users, average(hearts)))
    }
  }

  for (one, other) in [(Hill.fell, Hill.beck), (:fell, :moor), (:beck, :moor)] {
    ours = rows.filter(row => row.0[0].hill == one)
    theirs = rows.filter(row => row.0[0].hill == other)
    if ours.is_empty() or theirs.is_empty() { continue }
    if ours.all(a => theirs.all(b => is_disputed(a.1, b.1))) {
      disputes.push("{other.title} than {one.title}.")
    }
  }

  lines = @peek("dictionary {word}")
  expect lines.filter_map(line => line.cut_text("used by").1.map(users => shepherds_in(users)))
    == rows.map(row => row.0)
  expect lines.filter_map(line => parties_to(line)) == disputes
}

// A dispute's line without its comparison, as in "Bram than Ada."
fn parties_to(line: Str) -> Text? {
  (later, rest) = (try line.strip_prefix("  Disputed: ")).cut_text(" has it ")
  "{later} than {try (try rest).cut_text(" than ").1}"
}

// Compares the dictionary with the words that each shepherd owns to, and can fetch by.
fn Audit.check_dictionary(edit self) {
  var listed = List<(ShepherdName, Text)>(), headwords = List<Text>()
  for line in @peek("dictionary") {
    if line.starts_with("*") { headwords.push(starred_in(line)[0]) }
    users = line.cut_text("used by").1 else continue
    word = headwords[headwords.size - 1]
    for who in shepherds_in(users) { listed.push((who, word)) }
    @check_row(word, line)
    expect @peek("dictionary {word}").has(line)
  }

  for word in headwords { @check_entry(word) }

  var owned = List<(ShepherdName, Text)>()
  for who in ShepherdName.all {
    @listen("recall {who.name}")
    for word in starred_in(@peek("recall {who.name}").join(" ")) { owned.push((who, word)) }
    for word in headwords {
      @check_fetch(who, word)
      expect @peek("ask {who.name} {word}")[0].contains("brings") == listed.has((who, word))
    }
  }

  expect listed.size == owned.size and Set.of(listed) == Set.of(owned)
  expect headwords.size == Set.of(owned.map(((_, word)) => word)).size
}

// The reply that a line would get, without playing it.
fn Audit.peek(self, line: Str) -> List<Text> {
  var game = copy @game
  reply_to(edit game, line)
}

fn Audit.flock(self) -> List<(Text, Dyes)> {
  var flock = List<(Text, Dyes)>()
  for line in @peek("flock") {
    [sheep, _, "red", red, "yellow", yellow, "blue", blue] = line.words().list() else continue
    flock.push((sheep, [number(red), number(yellow), number(blue)]))
  }

  flock
}

fn Audit.fleece_of(self, sheep: SheepName) -> Dyes {
  @flock().first_where(it => it.0 == sheep.title)?.1 else panic("a sheep is missing")
}

// The shepherds in the heading that the sheep is listed under.
fn Audit.keepers_of(self, sheep: SheepName) -> List<ShepherdName> {
  lines = @peek("flock")
  at = lines.find_where(line => line.words().first() == sheep.title)
    else panic("a sheep is missing")
  shepherds_in(
    lines[..at].last_where(line => line.contains("kept by")) else panic("it has no hill")
  )
}

fn Audit.brought_by(self, who: ShepherdName, word: Str) -> SheepName? {
  answer = @peek("ask {who.name} {word}")[0]
  [_, "brings", sheep, ..] = answer.words().list() else return none
  SheepName.from_name(sheep.lower_ascii())
}

fn parse_dyes(text: Str) -> Dyes { text.split('/').map(amount => number(amount)) }

fn average(fleeces: [Dyes]) -> Dyes {
  List.filled_by(3, dye => fleeces.sum(fleece => fleece[dye]) / fleeces.size)
}

fn number(text: Str) -> Int { text.to_int() else panic("not a number") }

fn gap(a: Dyes, b: Dyes) -> Int {
  (a[0] - b[0]).pow(2) + (a[1] - b[1]).pow(2) + (a[2] - b[2]).pow(2)
}

fn is_disputed(a: Dyes, b: Dyes) -> Bool { gap(a, b) >= 21 * 21 }

fn starred_in(text: Str) -> List<Text> {
  parts = text.split('*').list()
  List.filled_by(parts.size / 2, at => copy parts[2 * at + 1])
}

fn shepherds_in(text: Str) -> List<ShepherdName> {
  text.words().filter_map(word => ShepherdName.from_name(word.trim_chars(":").lower_ascii()))
}

test "the rules hold in any game" (seed: u64, moves: List<Move>) {
  set_time_limit(120s)
  var audit = Audit(seed)
  for move in moves { audit.play(move) }
  audit.check_dictionary()
}

test "the rules hold through a long season, in which a dialect grows" {
  set_time_limit(120s)
  seed: u64 = each(1, 2, 3)
  var audit = Audit(seed), rng = random.new(seed)
  for move in [Move.name(:gussie, :ember), :name(:mabel, :frog), :name(:pip, :dusk)] {
    audit.play(move)
  }

  for day in 1..=60 {
    audit.play(:evening)
    meant = SheepName.all[rng.below(12)]
    audit.play(:ask(ShepherdName.all[rng.below(6)], Sample.all[rng.below(4)], :no(meant)))
    if day % 20 == 0 { audit.check_dictionary() }
  }

  dictionary = audit.peek("dictionary")
  expect dictionary.count(line => line.starts_with("*")) >= 10
  expect dictionary.any(line => line.contains("Disputed"))
}

test "the rules hold for a player who refuses more sheep than a shepherd can remember" {
  var audit = Audit(seed: 1)
  audit.play(:name(each(SheepName.gussie, :juno), :ember))
  for _ in 0..14 { audit.play(:ask(:ada, :ember, :no(none))) }
  audit.check_dictionary()
}

test "the rules hold through a season in which spellings are swapped about and coined afresh" {
  set_time_limit(120s)
  seed: u64 = each(1, 2, 3)
  words = ["ember", "dusk", "frog", "frost", "mud", "peat", "embry", "d'ember"]
  var audit = Audit(seed), rng = random.new(seed)
  for day in 0..30 {
    if day % 6 == 0 {
      audit.play(:name(SheepName.all[rng.below(12)], Sample.all[rng.below(4)]))
    }

    audit.play(:evening)
    audit.ask(ShepherdName.all[rng.below(6)], words[rng.below(8)], :no(none))
    audit.respell(words[rng.below(8)], words[rng.below(8)])
  }

  audit.check_dictionary()
}
