// What the sheep get up to overnight. Bumps alone would turn the whole flock dun, so mishaps bring
// in fresh color.
import random
import ./color { Color, dyed, is_blend }
import ./flock { Change, Flock }
import ./hills { Hill, SheepName }

// Each hill has its own hazards, so its sheep and its words drift their own way.
pub table Mishap | hill: Hill | stain: Color        | story: Str {
  raddle         | :fell      | dyed(100, 0, 0)     | "upsets the raddle pot"
  ochre          | :fell      | dyed(85, 100, 0)    | "slides down the ochre bank"
  sleet          | :fell      | dyed(0, 0, 15)      | "stands out in the sleet"
  heather        | :fell      | dyed(80, 0, 45)     | "sleeps in the heather"
  gorse          | :beck      | dyed(0, 100, 0)     | "gets stuck in the gorse"
  duckweed       | :beck      | dyed(0, 100, 95)    | "wades through the duckweed"
  millrace       | :beck      | dyed(0, 0, 0)       | "falls in the millrace"
  rust           | :beck      | dyed(100, 60, 0)    | "scratches against a rusty plow"
  woad           | :moor      | dyed(0, 0, 100)     | "finds the dyer's woad vat"
  bilberries     | :moor      | dyed(85, 0, 100)    | "rolls in the bilberries"
  bog            | :moor      | dyed(100, 100, 100) | "is hauled out of the bog"
  moss           | :moor      | dyed(0, 70, 90)     | "beds down in wet moss"
}

pub type Happening =
  | bumped(Change, Change)
  | stained(Change, Mishap)
  | strayed(SheepName, SheepName)  // They have swapped hills.

pub fn pass(edit flock: Flock, edit rng: random.Rng) -> List<Happening> {
  claim never panics
  claim every happening in result {
    if happening is :bumped(a, b) { is_blend(a.before, b.before, a.after, b.after) }
  }

  var happenings = List<Happening>()
  for hill in Hill.all {
    var sheep = flock.grazing_on(hill)
    rng.shuffle(edit sheep)
    [a, b, c, unlucky] = sheep else panic("every hill has four sheep")

    // Of two sheep that are in the way, the less alike makes the better story.
    is_b = a.fleece.distance(b.fleece) >= a.fleece.distance(c.fleece)
    (first, second) = flock.bump(a.name, if is_b { b.name } else { c.name })
    happenings.push(:bumped(first, second))
    if rng.below(3) > 0 {
      mishap = choose_mishap(flock, hill, edit rng)
      happenings.push(:stained(flock.stain(unlucky.name, mishap.stain), mishap))
    }
  }

  if rng.below(3) == 0 {
    a = flock.any_on(:beck, edit rng)
    b = flock.any_on(if rng.below(2) == 0 { :fell } else { :moor }, edit rng)
    flock.swap_hills(a, b)
    happenings.push(:strayed(a, b))
  }

  happenings
}

// Draws two, and favors the color that the flock lacks, so that old words come back into use.
fn choose_mishap(flock: Flock, hill: Hill, edit rng: random.Rng) -> Mishap {
  drawn = rng.sample(Mishap.all.filter(it => it.hill == hill), 2)
  drawn.max_by(mishap => rarity(flock, mishap.stain)) else panic("every hill has mishaps")
}

fn rarity(flock: Flock, color: Color) -> Int {
  flock.everyone().map(sheep => sheep.fleece.distance(color)).min() else panic("there are sheep")
}
