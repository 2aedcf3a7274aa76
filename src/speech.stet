// What the shepherds say. Their speech is in double quotes, and names no color except by a color
// word, which is between stars.
import ./flock { Sheep }
import ./hills { ShepherdName }
import ./page { Page, listed }
import ./palette { dyes }
import ./sense { Example, Source }
import ./shepherd { Confidence, Fetched, Shepherd }
import ./valley { Description, Evening, Exchange, Feedback, Request }
import ./word { Word }

pub fn starred(word: Word) -> Text { "*{word}*" }

// These invite `no SHEEP`, so they suit only a request to fetch.
table puzzled(name: ShepherdName) -> Str {
  :ada  => "That's no word of mine. Show me one, and I'll know it."
  :bram => "Is that a color, or something that ails them?"
  :cora => "Ooh, that's new. Which one is it?"
  :dunn => "Never heard it."
  :edda => "Forty years on this moor, and nobody has said that to me."
  :finn => "Is that what they say down your way? You'll have to point."
}

fn boast(name: ShepherdName, confidence: Confidence, word: Text) -> Text {
  match (name, confidence) {
    (:ada, :sure) => "There. That's {word} as I was taught it."
    (:ada, :passable) => "Not the best {word} I've seen, but it counts."
    (:ada, :doubtful) => "Strictly, none of them is {word} today. This is the nearest."
    (:bram, :sure) => "As {word} as the day is long."
    (:bram, :passable) => "That's {word}, if you squint."
    (:bram, :doubtful) => "If that's {word}, I'm a goat. But it's the best we have."
    (:cora, :sure) => "Oh, that's a lovely {word}!"
    (:cora, :passable) => "It's {word} in spirit."
    (:cora, :doubtful) => "Perhaps it's {word} underneath?"
    (:dunn, :sure) => "Aye. That's {word}."
    (:dunn, :passable) => "It'll pass for {word}."
    (:dunn, :doubtful) => "No {word} left. Have this."
    (:edda, :sure) => "I'd know {word} in a fog."
    (:edda, :passable) => "It's what goes for {word} these days."
    (:edda, :doubtful) => "You don't get a proper {word} any more."
    (:finn, :sure) => "Found it! That's {word}, that is."
    (:finn, :passable) => "This one's {word}. I think. Isn't it?"
    (:finn, :doubtful) => "I looked everywhere for {word}. Will this do?"
  }
}

pub fn show_fetch(edit page: Page, name: ShepherdName, word: Word, answer: Fetched?) {
  fetched = answer else return page.say("{name.title} looks puzzled. \"{puzzled(name)}\"")
  brought = page.sheep(fetched.sheep)
  page.say("{name.title} brings {brought}. \"{boast(name, fetched.confidence, starred(word))}\"")
}

pub fn show_description(edit page: Page, description: Description) {
  who = description.shepherd.title
  sheep = description.sheep.name.title
  page.say(
    text: match description.remark {
      :plain(word) => "{who}: \"{sheep} is {starred(word)}.\""
      :stretched(word) =>
        "{who} stretches a word: \"{stretch(description.shepherd, sheep, starred(word))}\""
      :blended(coinage, nearer, further) => "{who} coins a word: \"{sheep} isn't quite {starred(nearer)}, nor {starred(further)}. I'd say {starred(coinage)}.\""
      :shaded(coinage, parent) =>
        "{who} coins a word: \"{sheep} isn't true {starred(parent)}. Call it {starred(coinage)}.\""
      :wordless => "{who}: \"I've no word for {sheep}.\""
    },
    indent: 2,
  )
}

fn stretch(name: ShepherdName, sheep: Str, word: Text) -> Text {
  match name {
    :ada => "I suppose {sheep} must count as {word}."
    :bram => "{sheep}? Oh, {word}. Most things are."
    :cora => "There's something {word} about {sheep} today."
    :dunn => "{sheep} is {word}. Near enough."
    :edda => "In this light, even {sheep} is {word}."
    :finn => "Could {sheep} be {word}? I'm going to say so."
  }
}

pub fn show_evening(edit page: Page, evening: Evening) {
  if evening.descriptions.is_empty() {
    return page.say(
      "The shepherds lean on the gates. With no words for color, they discuss the rain."
    )
  }

  page.line("The shepherds count their sheep.")
  for description in evening.descriptions { show_description(edit page, description) }
  page.line(
    if evening.exchanges.is_empty() {
      "Nobody has news at the gates."
    } else {
      "They meet at the gates."
    }
  )
  for exchange in evening.exchanges { show_exchange(edit page, exchange) }
}

fn show_exchange(edit page: Page, exchange: Exchange) {
  offer = exchange.offer
  word = starred(offer.word)
  answer = match exchange.response {
    :learned => "\"{echo(offer.pupil, word)}\""
    :persuaded => "\"{concede(offer.pupil)}\""
    :quarreled => "\"{scoff(offer.pupil, word)}\""
    :prefers(own) => "\"We say {starred(own)} on our side.\""
  }

  lesson = "\"{offer.sheep.name.title} is {word}.\""
  page.say("{offer.teacher.title}: {lesson} {offer.pupil.title}: {answer}", indent: 2)
}

fn echo(name: ShepherdName, word: Text) -> Text {
  match name {
    :ada => "I shall add {word} to my list."
    :bram => "So there's {word} now, is there?"
    :cora => "Oh, {word}! I like that."
    :dunn => "Hm. {word}."
    :edda => "We managed without {word} before."
    :finn => "{word}, {word}. Got it!"
  }
}

table concede(name: ShepherdName) -> Str {
  :ada  => "Then I stand corrected."
  :bram => "That too? Why not."
  :cora => "Now you say it, I see it."
  :dunn => "If you like."
  :edda => "It wasn't in my day, but so be it."
  :finn => "Oh! I had it wrong, then."
}

fn scoff(name: ShepherdName, word: Text) -> Text {
  match name {
    :ada => "That is not what {word} means."
    :bram => "And I'm the bishop."
    :cora => "Oh, no. It doesn't feel {word} at all."
    :dunn => "It is not."
    :edda => "You want your eyes seeing to."
    :finn => "But I was so sure it wasn't!"
  }
}

pub fn show_feedback(edit page: Page, request: Request, feedback: Feedback) {
  who = request.shepherd.title
  word = starred(request.word)
  page.say(match feedback {
    :confirmed(sheep) => "{who} nods. \"{sheep.title} is {word}. I'll remember.\""
    :refused(sheep) => "{who} frowns at {sheep.title}. \"Then {word} is narrower than I thought.\""
    :corrected(wrong, meant) => "{who} lets {wrong.title} go. \"So {meant.title} is {word}, and {wrong.title} isn't. Well, well.\""
    :twins(brought, meant) =>
      "{who} shrugs. \"If {meant.title} is {word}, so is {brought.title}. They're the very same.\""
    :shown(sheep) => "{who} studies {sheep.title}. \"So that's {word}.\""
  })
}

pub fn show_naming(edit page: Page, hearers: [ShepherdName], sheep: Sheep, word: Word) {
  who = listed(hearers.map(name => name.title))
  looks = if hearers.size == 1 { "takes" } else { "take" }
  page.say("You call {page.sheep(sheep)} {starred(word)}. {who} {looks} a good look.")
}

pub fn show_recall(edit page: Page, shepherd: Shepherd, word: Word) {
  sense = shepherd.senses.get(word)
    else return page.say("{shepherd.name.title} thinks back. \"I remember no sheep by that word.\"")
  page.say(
    "{shepherd.name.title} thinks back. \"These were {starred(word)}, as they looked then.\""
  )
  for example in sense.examples { show_example(edit page, example) }
  if not sense.counterexamples.is_empty() {
    page.say("\"And these were not.\"")
    for example in sense.counterexamples { show_example(edit page, example) }
  }

  page.say("So {shepherd.name.title} pictures {page.shade(sense.heart())} ({dyes(sense.heart())}).")
}

fn show_example(edit page: Page, example: Example) {
  day = "day {example.day}".pad_end(7)
  fleece = page.shade_and_dyes(example.fleece)
  page.line("  {day} {example.sheep.title.pad_end(7)} {fleece} \"{credit(example.source)}\"")
}

fn credit(source: Source) -> Text {
  match source {
    :player => "You told me."
    :neighbor(name) => "{name.title} showed me at the gate."
    :own_eye => "I judged that myself."
  }
}

pub fn show_vocabulary(edit page: Page, shepherd: Shepherd) {
  words = shepherd.senses.map((word, _) => starred(word))
  answer = if words.is_empty() {
    "I've no words for color yet."
  } else {
    "I know {words.join(", ")}."
  }

  page.say("{shepherd.name.title} thinks. \"{answer}\"")
}
