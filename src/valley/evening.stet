// The talk that ends a day, and the night that follows.
part of valley

// One lesson at a gate.
pub data Exchange { offer: Offer, response: Response }

// All that was said at the end of a day.
pub data Evening { descriptions: List<Description>, exchanges: List<Exchange> }

// Each shepherd who has any words describes one of their sheep, and then the neighbors meet.
pub fn Valley.end_day(edit self) -> Evening {
  claim every description in result.descriptions { is_fair_description(old self, description) }
  claim every exchange in result.exchanges { is_fair_exchange(exchange, self) }

  // A word passes only one gate in an evening.
  claim every exchange in result.exchanges {
    knows(old self, exchange.offer.teacher, exchange.offer.word)
      or has_coined(result, exchange.offer.teacher, exchange.offer.word)
  }

  claim has_talked(old self, result, self)

  descriptions = @count_sheep()
  exchanges = @meet_at_gates()
  @open_request = none
  Evening { descriptions, exchanges }
}

fn Valley.count_sheep(edit self) -> List<Description> {
  claim every description in result { is_fair_description(old self, description) }
  claim has_talked(old self, remarks(result), self)

  var descriptions = List<Description>()
  for at, name in ShepherdName.all {
    invariant every description in descriptions { is_fair_description(old self, description) }
    invariant has_talked(old self, remarks(descriptions), self)
    invariant every later: ShepherdName {
      Int(later) < at or identical(@shepherd(later), (old self).shepherd(later))
    }

    if @shepherd(name).senses.is_empty() { continue }
    sheep = @flock.any_on(name.hill, edit @rng)
    spec before = self
    description = @describe(name, sheep)
    proof talks_add_up(old self, remarks(descriptions), before, remarks([description]), self)
    descriptions.push(description)
  }

  descriptions
}

// Every lesson is chosen before any is heard, so a word passes only one gate in an evening.
fn Valley.meet_at_gates(edit self) -> List<Exchange> {
  claim every exchange in result {
    is_fair_exchange(exchange, self)
      and knows(old self, exchange.offer.teacher, exchange.offer.word)
  }

  claim has_talked(old self, lessons(result), self)

  var offers = List<Offer>()
  for (a, b) in gates {
    invariant every offer in offers { can_offer(self, offer) }

    chosen = gate.choose_offer(@shepherds[Int(a)], @shepherds[Int(b)], @flock, edit @rng)
    if chosen is some(offer) { offers.push(offer) }
  }

  var exchanges = List<Exchange>()
  for offer in offers {
    invariant every exchange in exchanges {
      is_fair_exchange(exchange, self)
        and knows(old self, exchange.offer.teacher, exchange.offer.word)
    }

    invariant has_talked(old self, lessons(exchanges), self)

    spec before = self
    exchange = Exchange { offer, response: @hear(offer) }
    proof talks_add_up(old self, lessons(exchanges), before, lessons([exchange]), self)
    exchanges.push(exchange)
  }

  exchanges
}

fn Valley.hear(edit self, offer: Offer) -> Response {
  proved require can_offer(self, offer)
  spec exchange = Exchange { offer, response: result }
  claim is_fair_exchange(exchange, self)
  claim has_talked(old self, lessons([exchange]), self)

  response = gate.receive(edit @shepherds[Int(offer.pupil)], offer, @day)
  if response == :quarreled {
    @note(offer.word, offer.pupil, :quarreled(offer.teacher, offer.sheep.name))
  }

  response
}

pub fn Valley.start_day(edit self) -> List<Happening> {
  claim @day == old @day + 1 and identical(@shepherds, old @shepherds)

  @open_request = none
  @day += 1
  night.pass(edit @flock, edit @rng)
}
