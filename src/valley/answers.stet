// The player's yes or no to a fetch.
part of valley

// What a shepherd took from the player's yes or no.
pub type Feedback =
  | confirmed(SheepName)
  | refused(SheepName)
  | corrected(wrong: SheepName, meant: SheepName)
  | twins(brought: SheepName, meant: SheepName)  // No color word could tell these two apart.
  | shown(SheepName)                             // They had been puzzled.

pub table Misstep | message: Str {
  no_request      | "Nobody is waiting for a yes or a no. Ask one shepherd for a sheep first."
  nothing_brought | "No sheep was brought. To show the one you meant, say: no SHEEP"
}

pub fn Valley.say_yes(edit self) -> (Request, Feedback) {
  claim if old @open_request is some(request) and request.brought is some(sheep) {
    succeeds
      and result == (request, :confirmed(sheep))
      and has_shown(old self, [request.shepherd], sheep, request.word, self)
  } else {
    fails and identical(self, old self)
  }

  request = @open_request else fail Misstep.no_request
  brought = request.brought else fail Misstep.nothing_brought
  @tell(request.shepherd, brought, request.word)
  (request, :confirmed(brought))
}

pub fn Valley.say_no(edit self, meant: SheepName?) -> (Request, Feedback) {
  claim if succeeds and result.1 is :refused(wrong) | :corrected(wrong, _) {
    @shepherd(result.0.shepherd).senses.get(result.0.word) is some(sense)
      and sense.rules_out(@flock.sheep(wrong).fleece)
  }

  claim if old @open_request is some(request)
      and (request.brought is not none or meant is not none) {
    succeeds and result.0 == request and has_heard_no(old self, request, meant, self)
  } else {
    fails and identical(self, old self)
  }

  // The sheep isn't brought straight back, while there's any fleece that hasn't been refused.
  claim if old @open_request is some(request)
      and refused_sheep(old self, request, meant) is some(wrong) {
    if @shepherd(request.shepherd).fetch(request.word, @flock)?.sheep.name == wrong {
      every other: SheepName {
        has_refused(self, request.shepherd, request.word, @flock.sheep(other).fleece)
      }
    }
  }

  request = @open_request else fail Misstep.no_request
  feedback = feedback_from_no(
    request.brought.map(name => @flock.sheep(name)),
    meant.map(name => @flock.sheep(name)),
  )
  if feedback is :refused(wrong) | :corrected(wrong, _) { @narrow(request, wrong, meant) }
  spec narrowed = self
  if meant is some(sheep) { @tell(request.shepherd, sheep, request.word) }
  @open_request = none
  proof sightings_add_up(old self, narrowed, self)

  (request, feedback)
}

fn Valley.narrow(edit self, request: Request, wrong: SheepName, meant: SheepName?) {
  proved require knows(self, request.shepherd, request.word)
  claim is_narrowed(
    meaning(old self, request.shepherd, request.word),
    today(self, wrong, :player),
    meaning(self, request.shepherd, request.word),
  )
  claim has_refused(self, request.shepherd, request.word, @flock.sheep(wrong).fleece)
  claim changes_only(old self, request, self)

  @shepherds[Int(request.shepherd)].narrow(request.word, @pointing_at(wrong))
  @note(request.word, request.shepherd, :wrong_sheep(wrong, meant))
}

fn feedback_from_no(brought: Sheep?, meant: Sheep?) -> Feedback {
  match (brought, meant) {
    (none, none) => fail Misstep.nothing_brought
    (none, some(right)) => :shown(right.name)
    (some(wrong), none) => :refused(wrong.name)
    (some(wrong), some(right)) if wrong == right => :confirmed(right.name)
    (some(wrong), some(right)) if wrong.fleece == right.fleece => :twins(wrong.name, right.name)
    (some(wrong), some(right)) => :corrected(wrong.name, right.name)
  }
}
