must only panic explicitly

import cli
import io
import ./save_file { SaveFile }
import ./sitting { Sitting, Trouble }

// Invent color words with hill shepherds. Type help in the game for its commands.
data Options {
  seed: u64?,               // the same seed and commands give the same game
  color: Swatches = :auto,  // whether to show swatches of color
  save: Text?,              // go on with the game in FILE, or keep a new one there
}

type Swatches = auto | always | off

Options is cli.Cli { color as "--color", save as "--save FILE" }

// Nothing else changes a file.
claim never uses files except [
  files.read,
  SaveFile.create,
  SaveFile.open,
  SaveFile.rehearse,
  SaveFile.write,
]

fn main() -> u8 {
  options = cli.read<Options>("shepherds") catch e { return cli.report(e) }
  play(options) catch e {
    match e {
      Trouble(trouble) => io.print_error("{trouble.name}: {trouble.reason}")
      io.Error(failure) => Log.line("shepherds: {failure}")
    }

    1
  }
}

fn has_swatches(choice: Swatches) -> Bool {
  match choice {
    :always => true
    :off => false
    :auto => Terminal.is_terminal(:output) and Env.get("NO_COLOR") is none
  }
}

// Returns the exit code.
fn play(options: Options) -> u8 {
  (begun, opening) = Sitting.begin(options.save, options.seed, has_swatches(options.color))
  print(opening)
  var current = begun, input = io.stdin()
  while not current.game.is_over {
    line = input.read_line() else break
    print(current.reply(line))
  }

  // The end of the input is the player going home, which may take a second `quit`.
  while not current.game.is_over { print(current.reply("quit")) }
  if current.is_abandoned { 1 } else { 0 }
}

// A blank line ends each reply.
fn print(lines: [Text]) {
  if lines.is_empty() { return }
  for line in lines { Console.print(line) }
  Console.print("")
}
