// How a color looks to the player. The shepherds know nothing of these names.
import ./color { Color }

type Level = Int where 0 <= it <= 2

// An everyday name for the color, for a player who can't see swatches.
pub fn plain_name(color: Color) -> Str {
  name_at(level(color.red), level(color.yellow), level(color.blue))
}

fn level(dye: Int) -> Level {
  if dye < 28 { 0 } else if dye < 68 { 1 } else { 2 }
}

table name_at(red: Level, yellow: Level, blue: Level) -> Str {
  0 | 0 | 0 => "white"
  0 | 0 | 1 => "sky-blue"
  0 | 0 | 2 => "blue"
  0 | 1 | 0 => "straw"
  0 | 1 | 1 => "sage"
  0 | 1 | 2 => "teal"
  0 | 2 | 0 => "yellow"
  0 | 2 | 1 => "lime"
  0 | 2 | 2 => "green"
  1 | 0 | 0 => "pink"
  1 | 0 | 1 => "lilac"
  1 | 0 | 2 => "indigo"
  1 | 1 | 0 => "apricot"
  1 | 1 | 1 => "dun"
  1 | 1 | 2 => "slate"
  1 | 2 | 0 => "amber"
  1 | 2 | 1 => "olive"
  1 | 2 | 2 => "pine"
  2 | 0 | 0 => "red"
  2 | 0 | 1 => "crimson"
  2 | 0 | 2 => "purple"
  2 | 1 | 0 => "vermilion"
  2 | 1 | 1 => "brick"
  2 | 1 | 2 => "plum"
  2 | 2 | 0 => "orange"
  2 | 2 | 1 => "brown"
  2 | 2 | 2 => "black"
}

// The amounts of red, yellow and blue, as in "95/10/5".
pub fn dyes(color: Color) -> Text { "{color.red}/{color.yellow}/{color.blue}" }

// The main way in which `color` differs from `other`, as in "bluer".
pub fn comparative(color: Color, other: Color) -> Str {
  red = color.red - other.red
  yellow = color.yellow - other.yellow
  blue = color.blue - other.blue

  // Each difference along a direction is squared, and scaled so that the directions compare fairly.
  directions: List<(Str, Int)> = [
    ("redder", red * red.abs() * 6),
    ("yellower", yellow * yellow.abs() * 6),
    ("bluer", blue * blue.abs() * 6),
    ("less red", -red * red.abs() * 5),
    ("less yellow", -yellow * yellow.abs() * 5),
    ("less blue", -blue * blue.abs() * 5),
    ("darker", (red + yellow + blue) * (red + yellow + blue).abs() * 3),
    ("paler", -(red + yellow + blue) * (red + yellow + blue).abs() * 3),
  ]
  (name, _) = directions.max_by(((_, amount)) => amount) else panic("the list isn't empty")
  name
}

// What the screen shows for each mix of full dyes. The index has a bit for red, yellow and blue.
const corners: [[Int; 3]; 8] = [
  [250, 247, 238],
  [30, 90, 215],
  [255, 228, 20],
  [10, 160, 65],
  [225, 25, 40],
  [115, 20, 145],
  [255, 125, 0],
  [40, 28, 24],
]

// Two blocks in the color, for a terminal that has 24-bit color.
pub fn swatch(color: Color) -> Text {
  "\u{1b}[38;2;{channel(color, 0)};{channel(color, 1)};{channel(color, 2)}m██\u{1b}[0m"
}

fn channel(color: Color, which: Int) -> Int {
  require 0 <= which < 3

  var total = 0
  for index, corner in corners {
    red = if (index & 4) != 0 { color.red } else { 100 - color.red }
    yellow = if (index & 2) != 0 { color.yellow } else { 100 - color.yellow }
    blue = if (index & 1) != 0 { color.blue } else { 100 - color.blue }
    total += corner[which] * red * yellow * blue
  }

  total / 1_000_000
}
