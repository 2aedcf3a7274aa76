// The lines of one reply, wrapped to fit a terminal.
import unicode
import ./color { Color }
import ./flock { Sheep }
import ./palette

const width = 79

pub type Page { has_swatches: Bool, pub readonly lines: List<Text> = [] }

pub fn Page.new(has_swatches: Bool) -> Page { Page { has_swatches } }

// Adds a line as it is, for a heading or a row of a table.
pub fn Page.line(edit self, text: Str) { @lines.push(text) }

// Adds prose. Its later lines hang two columns further in than its first.
pub fn Page.say(edit self, text: Str, indent: Size = 0) {
  for index, row in wrap(text.trim_end(), width - indent - 2) {
    @lines.push(" ".repeat(if index == 0 { indent } else { indent + 2 }) + row)
  }
}

// A break takes the place of one space. Every other is kept, since it may be part of a file's name.
fn wrap(text: Str, room: Int) -> List<Text> {
  var rows = List<Text>()
  for word in text.split(' ') {
    if edit rows.last() is some(row) and columns("{row} {word}") <= room {
      row.add(" {word}")
    } else {
      rows.push(word)
    }
  }

  rows
}

// A swatch's escape codes take up no room.
fn columns(text: Str) -> Int {
  var total = 0
  for index, part in text.split('\u{1b}').list() {
    shown = if index == 0 { part } else { part.cut('m').1 else part }
    total = total.checked_add(unicode.display_width(shown)) else panic("no word is that wide")
  }

  total
}

// A color as the narrator gives it: a swatch if there are any, and its everyday name.
pub fn Page.shade(self, color: Color) -> Text { @with_swatch(color, palette.plain_name(color)) }

// The same, padded for a column of a table.
pub fn Page.shade_cell(self, color: Color) -> Text {
  @with_swatch(color, palette.plain_name(color).pad_end(9))
}

// The same with its dyes, as in "red       95/10/5", padded for two columns.
pub fn Page.shade_and_dyes(self, color: Color) -> Text {
  "{@shade_cell(color)} {palette.dyes(color).pad_end(11)}"
}

// A sheep and its shade, as in "Gussie (red)".
pub fn Page.sheep(self, sheep: Sheep) -> Text { "{sheep.name.title} ({@shade(sheep.fleece)})" }

pub fn Page.with_swatch(self, color: Color, text: Str) -> Text {
  if @has_swatches { "{palette.swatch(color)} {text}" } else { text }
}

// Joins names as in "Ada, Bram and Cora".
pub fn listed(names: [Str]) -> Text {
  match names {
    [] => ""
    [only] => only
    else => "{names[..names.size - 1].join(", ")} and {names[names.size - 1]}"
  }
}

expect listed(["Ada", "Bram", "Cora"]) == "Ada, Bram and Cora"
expect listed(["Ada"]) == "Ada"
expect columns(palette.swatch(Color { red: 1, yellow: 2, blue: 3 }) + ",") == 3

test "long prose is wrapped, and hangs" {
  var page = Page(false)
  page.say("baa ".repeat(21), indent: 2)
  expect page.lines == ["  " + "baa ".repeat(19).trim(), "    baa baa"]
}

test "wrapping loses nothing of a text, not even a space" (text: Text, room: u8) {
  expect wrap(text, room).join(" ") == text
}
