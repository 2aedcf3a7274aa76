// Each morning's test of the player's dialect: get one shepherd to fetch one sheep, by words alone.
import bytes { Bytes }
import random
import ./hills { SheepName, ShepherdName }
import ./valley { Valley }

pub data Errand { shepherd: ShepherdName, sheep: SheepName }

pub type Outcome = done | failed | spoiled

pub type Errands {
  rng: random.Rng,
  pub readonly current: Errand? = none,
  pub readonly tried: Int = 0,
  pub readonly done: Int = 0,
}

pub Errands is Bytes

pub fn Errands.new(seed: u64) -> Errands { Errands { rng: random.stream(seed, 1) } }

// Sets an errand that can be done, if there's a shepherd with more than one word to choose from.
pub fn Errands.renew(edit self, valley: Valley) {
  var possible = List<Errand>()
  for shepherd in valley.shepherds {
    if shepherd.senses.size < 2 { continue }
    for word, _ in shepherd.senses {
      fetched = shepherd.fetch(word, valley.flock) else panic("the word is their own")
      possible.push_unique(Errand { shepherd: shepherd.name, sheep: fetched.sheep.name })
    }
  }

  @current = @rng.choice(possible)
}

// The first request to the errand's shepherd decides it.
pub fn Errands.see_fetch(edit self, shepherd: ShepherdName, brought: SheepName?) -> Outcome? {
  errand = try @current
  if errand.shepherd != shepherd { return none }
  @current = none
  @tried += 1
  if brought != errand.sheep { return :failed }
  @done += 1
  :done
}

// Pointing the sheep out to its shepherd calls the errand off.
pub fn Errands.see_pointing(edit self, watchers: [ShepherdName], sheep: SheepName) -> Outcome? {
  errand = try @current
  if errand.sheep != sheep or not watchers.has(errand.shepherd) { return none }
  @current = none
  :spoiled
}
