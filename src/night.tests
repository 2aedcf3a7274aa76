test "after many nights each hill still has four sheep, and the flock isn't all one color" (
  seed: u64,
) {
  var flock = Flock(), rng = random.new(seed)
  for _ in 0..200 { _ = pass(edit flock, edit rng) }
  expect Hill.all.all(hill => flock.grazing_on(hill).size == 4)
  sheep = flock.everyone()
  expect sheep.any(a => sheep.any(b => a.fleece.distance(b.fleece) > 30))
}

test "every change of color is reported" (seed: u64) {
  var flock = Flock(), rng = random.new(seed)
  var fleeces = Map.of(flock.everyone(), sheep => (sheep.name, sheep.fleece))
  for happening in pass(edit flock, edit rng) {
    changes: List<Change> = match happening {
      :bumped(a, b) => [a, b]
      :stained(change, _) => [change]
      :strayed(_, _) => []
    }

    for change in changes {
      expect fleeces[change.name] == change.before
      fleeces[change.name] = change.after
    }
  }

  expect flock.everyone().all(sheep => sheep.fleece == fleeces[sheep.name])
}

test "each night has one bump on each hill" (seed: u64) {
  var flock = Flock(), rng = random.new(seed), hills = List<(Hill, Hill)>()
  for _ in 0..20 { _ = pass(edit flock, edit rng) }
  before = copy flock
  for happening in pass(edit flock, edit rng) {
    :bumped(a, b) = happening else continue
    hills.push((before.sheep(a.name).hill, before.sheep(b.name).hill))
  }

  expect hills == Hill.all.map(hill => (hill, hill))
}
