// A fleece's color is the amount of three dyes in it. They mix as paints do: with no dye the wool
// is white, yellow and blue make green, and all three make black.

pub type Dye = Int where 0 <= it <= 100
pub data Color { red: Dye, yellow: Dye, blue: Dye }

pub fn dyed(red: Dye, yellow: Dye, blue: Dye) -> Color { Color { red, yellow, blue } }

// The square of the distance. Comparisons use this, since it isn't rounded.
pub fn Color.squared_distance(self, other: Color) -> Int {
  claim result == squared_gap(self, other)
  claim 0 <= result <= 30_000
  claim (result == 0) == (self == other)

  red = @red - other.red
  yellow = @yellow - other.yellow
  blue = @blue - other.blue
  red * red + yellow * yellow + blue * blue
}

// From 0 for the same color to 173 for white and black.
pub type Distance = Int where 0 <= it <= 173

// It's rounded down.
pub fn Color.distance(self, other: Color) -> Distance {
  claim square(result) <= squared_gap(self, other) < square(result + 1)

  @squared_distance(other).isqrt()
}

// The square of the length of a straight line through the three dyes.
pub spec fn squared_gap(a: Color, b: Color) -> Int {
  square(a.red - b.red) + square(a.yellow - b.yellow) + square(a.blue - b.blue)
}

spec fn square(n: Int) -> Int { n * n }

// Returns the colors that two fleeces have after they rub together.
pub fn blend(a: Color, b: Color) -> (Color, Color) {
  claim is_blend(a, b, result.0, result.1)

  (red_a, red_b) = trade(a.red, b.red)
  (yellow_a, yellow_b) = trade(a.yellow, b.yellow)
  (blue_a, blue_b) = trade(a.blue, b.blue)
  (dyed(red_a, yellow_a, blue_a), dyed(red_b, yellow_b, blue_b))
}

// A quarter of the difference rubs off. Half would leave the two sheep identical.
fn trade(a: Dye, b: Dye) -> (Dye, Dye) {
  moved = (b - a) / 4
  (a + moved, b - moved)
}

// Returns the color of a fleece that has been soaked in a stain, which mostly covers it.
pub fn soak(fleece: Color, stain: Color) -> Color {
  dyed(
    (fleece.red + 3 * stain.red) / 4,
    (fleece.yellow + 3 * stain.yellow) / 4,
    (fleece.blue + 3 * stain.blue) / 4,
  )
}

pub spec fn is_blend(a: Color, b: Color, new_a: Color, new_b: Color) -> Bool {
  is_fair_trade(a.red, b.red, new_a.red, new_b.red)
    and is_fair_trade(a.yellow, b.yellow, new_a.yellow, new_b.yellow)
    and is_fair_trade(a.blue, b.blue, new_a.blue, new_b.blue)
}

// No dye is made or lost, and the amounts draw together unless they were already alike.
spec fn is_fair_trade(a: Int, b: Int, new_a: Int, new_b: Int) -> Bool {
  new_a + new_b == a + b
    and min(a, b) <= new_a <= max(a, b)
    and ((a - b).abs() < 4 or (new_a - new_b).abs() < (a - b).abs())
}

expect blend(dyed(100, 0, 0), dyed(0, 0, 100)) == (dyed(75, 0, 25), dyed(25, 0, 75))
expect soak(dyed(100, 0, 0), dyed(0, 0, 100)) == dyed(25, 0, 75)
expect dyed(0, 0, 0).distance(dyed(100, 100, 100)) == 173
