must only panic explicitly

import cli
import io
import ./save_file { SaveFile }
import ./sitting { Sitting, Trouble }

// Invent color words with hill shepherds. Type help in the game for its commands.
data Options {
  seed: u64?,               // the same seed and commands give the same game
  color: Swatches = :auto,  // whether to show swatches of color
  save: Text?,              // go on with the game in FILE, or keep a new one there
}

type Swatches = auto | always | off

Options is cli.Cli { color as "--color", save as "--save FILE" }

// Nothing else changes a file.
claim never uses files except [
  files.read,
  SaveFile.create,
  SaveFile.open,
  SaveFile.rehearse,
  SaveFile.write,
]

fn main() -> u8 {
  options = cli.read<Options>("shepherds") catch e { return cli.report(e) }
  play(options) catch e {
    match e {
      Trouble(trouble) => io.print_error("{trouble.name}: {trouble.reason}")
      io.Error(failure) => Log.line("shepherds: {failure}")
    }

    return 1
  }

  0
}

fn has_swatches(choice: Swatches) -> Bool {
  match choice {
    :always => true
    :off => false
    :auto => Terminal.is_terminal(:output) and Env.get("NO_COLOR") is none
  }
}

fn play(options: Options) {
  (begun, opening) = Sitting.begin(options.save, options.seed, has_swatches(options.color))
  print(opening)
  var current = begun, input = io.stdin()
  while not current.game.is_over {
    // The end of the input is the player going home.
    print(current.reply(input.read_line() else copy "quit".bytes))
  }
}

// A blank line ends each reply.
fn print(lines: [Text]) {
  if lines.is_empty() { return }
  for line in lines { Console.print(line) }
  Console.print("")
}
