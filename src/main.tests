// These tests run the real main on a simulated machine. The helpers come first, and then plain
// play, `save`, lost files, opening, and crashes and copies.
import file_details
import sim
import system
import tasks
import server/scenarios {
  check_concurrent, power_loss, start, CommandResult, DiskFault, HostProcess, becomes_true,
  main_host, read_file, read_file_bytes, run_command, set_disk_fault, start_command, write_file,
}
import ./game { Game }
import ./helpers { reply_to }
import ./snapshot

// ---- Helpers ----

fn with_program(scene: fn()) { scenarios.run(main, autostart: false, scene) }

// Types a line, and returns its reply.
fn say(process: HostProcess, line: Str) -> Text {
  expect becomes_true(1s, () => process.stdout().ends_with("\n\n"))
  before = process.stdout().size
  process.type_text("{line}\n")
  expect becomes_true(1s, () => process.stdout().size > before or process.exit_code() is not none)
  process.stdout()[before..].trim_end()
}

// Plays a sitting, and returns what it printed a paragraph at a time.
fn sit(arguments: Str, lines: [Str]) -> List<Text> {
  result = run_command(arguments, input: lines.join("\n"))
  expect result.exit_code == 0 and result.stderr == ""
  result.stdout.split_text("\n\n").map(part => copy part)
}

fn expect_refusal(arguments: Str, name: Str, reason: Str) {
  (contents, names) = (read_file_bytes(name), file_names())
  expect run_command("{arguments} --save {name}", input: "evening\n")
    == CommandResult { exit_code: 1, stderr: "{name}: {reason}\n" }
  expect read_file_bytes(name) == contents and file_names() == names
}

fn kept(name: Str) -> Text { "This game is kept in {name}. Come back to it with --save." }

fn taken(name: Str) -> Text { "{name} is already there. Choose another name." }

fn warning(name: Str) -> Text {
  "This game is no longer kept in {name}. Use save FILE to keep it."
}

const control_hint = "A file's name can't have an arrow key or other control character in it."

const first_day: List<Str> = [
  "name Gussie ember", "name Pip dusk", "name Otto fox", "evening", "ask Edda for dusk",
]

// The simulated machine starts with a folder called data.
fn file_names() -> List<Text> {
  main_host().run_function(() => io.list_names(".")).filter(name => name != "data")
}

fn day_in(name: Str) -> Int? { snapshot.decode(try read_file_bytes(name))?.valley.day }

// What a game's file holds before any move, and after each.
fn files_after(moves: [Str]) -> List<List<u8>> {
  var game = Game(seed: 1, has_swatches: false), files = List<List<u8>>()
  files.push(snapshot.encode(game.snapshot()))
  for move in moves {
    _ = reply_to(edit game, move)
    files.push(snapshot.encode(game.snapshot()))
  }

  files
}

// What something else may do to a game's file.
type Loss =
  | removed
  | moved
  | replaced_by_other
  | replaced_by_older
  | replaced_by_twin
  | replaced_by_folder
  | replaced_by_loop
  | changed
  | lengthened

fn lose(name: Str, loss: Loss) {
  main_host().run_function(() => {
    path = system.any_path(name)
    match loss {
      :removed => io.remove(path)
      :moved => io.rename(path, "{path}.moved")
      :replaced_by_other => io.save(path, "mine")
      :replaced_by_older => io.save(path, files_after([])[0])
      :replaced_by_twin => io.save(path, io.read(path))
      :replaced_by_folder => {
        io.remove(path)
        io.make_folders(path)
      }
      :replaced_by_loop => {
        io.remove(path)
        file_details.make_symlink(path, at: path)
      }
      :changed => io.open_to_write(path).write_at(0, "mine")
      :lengthened => io.open_to_write(path).add("mine")
    }
  })
}

// ---- Plain play ----

test "each line is answered before the next is typed" with scenarios {
  with_program(() => {
    process = start_command("")
    process.type_text("bump lark pip\n")
    expect becomes_true(1s, () => process.stdout().contains("Lark bumps Pip"))
    process.type_text("quit\n")
    expect process.wait_for_exit(1s) == 0
  })
}

test "the game goes on after a mistake, and ends with its input" with scenarios {
  with_program(() => {
    result = run_command("", input: "baa\n\nbump lark pip")
    expect result.exit_code == 0 and result.stderr == ""
    expect result.stdout.contains("That isn't a command. Type help to see them.\n\nLark bumps Pip")
    expect result.stdout.ends_with("You latch the gate and go home.\n\n")
  })
}

test "a game opens with its flock, and reads nothing after quit" with scenarios {
  with_program(() => {
    expect sit("--seed 1", ["", "quit", "name Pip dusk"]).join("\n\n")
      == """
        SHEPHERDS' WORDS FOR COLOR (seed 1)

        On these hills, sheep that bump together come away with mixed colors, and the
        shepherds haven't a single word for any of them. Give them some. They will
        stretch your words, splice them, and pass them along at the evening gate.

        High Fell, kept by Ada and Bram
          Gussie  red        red  95  yellow  10  blue   5
          Hob     orange     red  70  yellow  90  blue   0
          Juno    pink       red  45  yellow   0  blue  10
          Kip     sky-blue   red  10  yellow   5  blue  55
        Beckside, kept by Cora and Dunn
          Lark    yellow     red   5  yellow  95  blue   0
          Mabel   green      red   5  yellow  90  blue  80
          Nib     white      red   5  yellow  10  blue   5
          Otto    vermilion  red  85  yellow  55  blue  15
        Far Moor, kept by Edda and Finn
          Pip     blue       red   5  yellow   5  blue  95
          Quill   purple     red  80  yellow   5  blue  85
          Rolo    black      red  90  yellow  85  blue  90
          Tuppy   sage       red  10  yellow  55  blue  45

        To begin, try these in turn, with words of your own. Type help for the rest.
          name Gussie ember
          ask Bram for ember
          describe Juno
          evening

        The dictionary is blank, since no fleece has been named.

        You latch the gate and go home.
        """
        + "\n\n"
  })
}

test "a line may have capitals, commas, tabs, stars and a carriage return" with scenarios {
  with_program(() => {
    lines = [
      "NAME hob D’or\r",
      "tell Cora, Pip is İnci",
      "  ask\tAda *d'or*",
      "No, I meant Lark",
      "ask cora for INCI",
      "yes",
      "dictionary *D’OR*",
    ]
    expect sit("--seed 1", lines)[4..11].join("\n") == """
      You call Hob (orange) *d'or*. Ada and Bram take a good look.
      You call Pip (blue) *inci*. Cora takes a good look.
      Ada brings Hob (orange). "There. That's *d'or* as I was taught it."
      Ada lets Hob go. "So Lark is *d'or*, and Hob isn't. Well, well."
      Cora brings Pip (blue). "Oh, that's a lovely *inci*!"
      Cora nods. "Pip is *inci*. I'll remember."
      *d'or* (coined by you on day 1, for Hob)
        High Fell  yellow    5/95/0      used by Ada
        High Fell  orange    70/90/0     used by Bram
        Disputed: Bram has it redder than Ada.
        Day 1: Ada brought Hob, but you meant Lark.
      """
  })
}

test "a pipe gets swatches only if it asks" with scenarios {
  with_program(() => {
    expect not run_command("").stdout.contains("\u{1b}")
    expect run_command("--color always").stdout.contains("██")
    expect not run_command("--color off").stdout.contains("\u{1b}")
    expect run_command("--color purple").exit_code == 2
  })
}

test "a swatch comes before each shade that's named, and keeps the columns in line" with scenarios {
  with_program(() => {
    lines = ["name Pip dusk", "ask Edda for dusk", "describe Pip", "recall Edda dusk"]
    replies = sit("--seed 1 --color always", lines)
    blue = "\u{1b}[38;2;43;97;204m██\u{1b}[0m blue"
    expect replies[2].contains("\n  Pip     {blue}       red   5  yellow   5  blue  95\n")
    expect replies[4..10].join("\n") == """
      You call Pip ({blue}) *dusk*. Edda and Finn take a good look.
      Edda brings Pip ({blue}). "I'd know *dusk* in a fog."
      The shepherds gather round Pip ({blue}).
        Ada: "I've no word for Pip."
        Bram: "I've no word for Pip."
        Cora: "I've no word for Pip."
        Dunn: "I've no word for Pip."
        Edda: "Pip is *dusk*."
        Finn: "Pip is *dusk*."
      Edda thinks back. "These were *dusk*, as they looked then."
        day 1   Pip     {blue}      5/5/95      "You told me."
      So Edda pictures {blue} (5/5/95).
      A DICTIONARY OF THE HILL DIALECT, day 1
      *dusk* (coined by you on day 1, for Pip)
        Far Moor   {blue}      5/5/95      used by Edda and Finn
      """
  })
}

test "a seed repeats a game" with scenarios {
  with_program(() => {
    input = "name gussie ember\nname pip dusk\nevening\nevening\nevening\n"
    first = run_command("--seed 7", input: input)
    expect run_command("--seed 7", input: input) == first
    expect run_command("--seed 8", input: input) != first
  })
}

test "a game that isn't kept writes nothing" with scenarios {
  with_program(() => {
    before = main_host().edit_disk(disk => disk.changes_tried)
    expect run_command("", input: "name gussie ember\nevening\nsave\n").exit_code == 0
    expect main_host().edit_disk(disk => disk.changes_tried) == before
  })
}

// ---- Saving ----

test "save takes only a free name, and leaves a yes or a no waiting" with scenarios {
  with_program(() => {
    write_file("notes.txt", "ember is red\n")
    process = start_command("--seed 1")
    expect say(process, "help").contains("""
      entry
        respell OLD NEW             mend a word's spelling, and its compounds
        save FILE                   keep this game, to come back to it
        help
      """)
    for line in ["name Gussie ember", "ask Ada for ember"] { _ = say(process, line) }
    expect say(process, "save") == "Say it like this: save FILE"
    expect say(process, "save notes.txt") == taken("notes.txt")
    expect say(process, "save notes.txt/x") == "notes.txt/x can't be written."
    expect say(process, "save") == "Say it like this: save FILE"
    expect say(process, "save Notes") == kept("Notes")
    expect say(process, "yes") == "Ada nods. \"Gussie is *ember*. I'll remember.\""
    expect read_file("notes.txt") == "ember is red\n" and file_names() == ["Notes", "notes.txt"]
  })
}

test "a kept game carries on in its newest file, and writes each move there" with scenarios {
  with_program(() => {
    process = start_command("")
    for line in ["save valley", "save", "save valley"] {
      expect say(process, line) == kept("valley")
    }

    expect say(process, "save ./valley") == taken("./valley")
    expect say(process, "save no/where") == "no/where can't be written."
    expect say(process, "evening").contains("DAY 2") and day_in("valley") == 2

    expect say(process, "SAVE  Spring, 2 ") == kept("Spring, 2")
    expect say(process, "save valley") == taken("valley")
    _ = say(process, "evening")
    expect day_in("valley") == 2 and day_in("Spring, 2") == 3
  })
}

test "a file's name is printed as it was typed, and wraps like other prose" with scenarios {
  with_program(() => {
    process = start_command("")
    expect say(process, "save Two  spaces") == kept("Two  spaces")
    expect say(process, "save The valley as it was before the frost came") == """
      This game is kept in The valley as it was before the frost came. Come back to
        it with --save.
      """
    expect file_names() == ["The valley as it was before the frost came", "Two  spaces"]
  })
}

test "save refuses a name with an arrow key in it, and changes nothing" with scenarios {
  with_program(() => {
    process = start_command("--seed 1")
    for line in ["name Gussie ember", "ask Ada for ember"] { _ = say(process, line) }
    expect say(process, "save vallet\u{1b}[Dy") == control_hint and file_names().is_empty()
    expect say(process, "save") == "Say it like this: save FILE"
    expect say(process, "save valley") == kept("valley")
    for name in ["spring\tday", "a\u{7f}b", "a\u{9b}Db", "a\u{0}b"] {
      expect say(process, "save {name}") == control_hint
    }

    for line in ["save", "save \tvalley\t\r"] { expect say(process, line) == kept("valley") }
    expect say(process, "yes") == "Ada nods. \"Gussie is *ember*. I'll remember.\""
    expect say(process, "save vallée d’or") == kept("vallée d’or")
    expect file_names() == ["valley", "vallée d’or"]
  })
}

test "save refuses each control character, and takes the characters around them" with scenarios {
  with_program(() => {
    process = start_command("")
    for code in 0..=0xa1 {
      name = "a{Char(u8(code))}b"
      if name.contains("\n") or name.contains("/") { continue }
      is_control = code <= 0x1f or 0x7f <= code <= 0x9f
      expect say(process, "save {name}") == if is_control { control_hint } else { kept(name) }
    }
  })
}

test "--save takes a name that save would refuse, and the game can be kept there" with scenarios {
  with_program(() => {
    name = "vallet\u{1b}[Dy"
    expect sit("--save '{name}'", ["evening"])[4] == kept(name)
    process = start_command("--save '{name}'")
    expect say(process, "save {name}") == control_hint
    expect say(process, "save") == kept(name)
    lose(name, :removed)
    expect say(process, "save") == kept(name) and day_in(name) == 2
  })
}

test "a move that can't be written gets no reply, and ends the game" with scenarios {
  with_program(() => {
    process = start_command("")
    _ = say(process, "save valley")
    set_disk_fault(each(DiskFault.full, :error))
    expect say(process, "save other") == "other can't be written."
    expect say(process, "flock").starts_with("High Fell")
    expect say(process, "evening") == "" and process.wait_for_exit(1s) == 1
    expect process.stderr().contains("valley: the move can't be written: ")
    expect day_in("valley") == 1 and file_names() == ["valley"]
  })
}

test "a save that fails at its last step leaves no file, and the game goes on" with scenarios {
  with_program(() => {
    process = start_command("")
    set_disk_fault(:error_after(1))
    expect say(process, "save valley") == "valley can't be written." and file_names().is_empty()
    expect say(process, "evening").contains("DAY 2")
  })
}

// ---- Lost files ----

test "a file that has taken the place of a game's own is left alone" with scenarios {
  with_program(() => {
    process = start_command("")
    _ = say(process, "save valley")
    lose("valley", each(Loss.changed, :replaced_by_other))
    theirs = read_file_bytes("valley")
    expect say(process, "evening") == warning("valley")
    process.close_input()
    expect process.wait_for_exit(1s) == 1
    expect read_file_bytes("valley") == theirs and file_names() == ["valley"]
  })
}

test "save keeps a game afresh if its file has gone, and only if the name is free" with scenarios {
  with_program(() => {
    process = start_command("--seed 1 --save valley")
    _ = say(process, "name Gussie ember")
    loss = each(Loss.all)
    lose("valley", loss)
    theirs = read_file_bytes("valley")
    reply = say(process, each("save", "save valley"))
    if loss is :removed | :moved {
      expect reply == kept("valley")
      expect read_file_bytes("valley") == files_after(["name Gussie ember"])[1]
      expect say(process, "evening").contains("DAY 2") and day_in("valley") == 2
    } else {
      expect reply == taken("valley") and read_file_bytes("valley") == theirs
    }
  })
}

test "save says that a game can't be written if its folder has gone" with scenarios {
  with_program(() => {
    process = start_command("--save data/valley")
    _ = say(process, "evening")
    main_host().run_function(() => io.remove_tree("data"))
    expect say(process, each("save", "save data/valley")) == "data/valley can't be written."
  })
}

test "a game whose file has gone refuses moves, and can be rescued whole" with scenarios {
  with_program(() => {
    process = start_command("--seed 1 --save valley")
    moves = ["name Gussie ember", "ask Ada for ember", "yes", "evening"]
    for line in moves[..2] { _ = say(process, line) }
    lose("valley", each(Loss.all))
    (theirs, names) = (read_file_bytes("valley"), file_names())

    for line in ["name Pip dusk", "evening", "no"] {
      expect say(process, line) == warning("valley")
    }

    expect say(process, "recall Edda") == "Edda thinks. \"I've no words for color yet.\""
    expect say(process, "bump hob") == "Say it like this: bump SHEEP SHEEP"
    expect say(process, "quit") == warning("valley")
    expect say(process, "save spring") == kept("spring")
    for line in moves[2..] { _ = say(process, line) }
    expect say(process, "quit").ends_with("go home.") and process.wait_for_exit(1s) == 0

    expect read_file_bytes("spring") == files_after(moves).last()
    expect sit("--save spring", [])[1] == "Welcome back. It is day 2."
    expect read_file_bytes("valley") == theirs and file_names() == (names + ["spring"]).sorted()
  })
}

test "nobody leaves a game whose file has gone until they've just been warned" with scenarios {
  with_program(() => {
    process = start_command("--save valley")
    _ = say(process, "flock")
    lose("valley", :removed)
    (typed, warnings) = each(
      ("", 1),
      ("quit\n", 1),
      ("quit\n\nquit\nevening\n", 1),
      ("evening\nquit\nevening\n", 1),
      ("evening\nflock\n", 2),
      ("quit\nquit now\nquit\nquit\n", 2),
      ("quit\nsave data\n", 2),
    )
    process.type_text(typed)
    process.close_input()
    expect process.wait_for_exit(1s) == 1 and process.stderr() == ""
    expect process.stdout().count(warning("valley")) == warnings
    expect process.stdout().ends_with(
      "{warning("valley")}\n\nThe dictionary is blank, since no fleece has been named.\n\n"
        + "You latch the gate and go home.\n\n"
    )
  })
}

test "the warning wraps like other prose" with scenarios {
  with_program(() => {
    process = start_command("")
    _ = say(process, "save The valley as it was before the frost came")
    lose("The valley as it was before the frost came", :removed)
    expect say(process, "evening") == """
      This game is no longer kept in The valley as it was before the frost came.
        Use save FILE to keep it.
      """
  })
}

test "a game can be rescued if its file goes at any point of a move" with scenarios {
  set_time_limit(120s)
  with_program(() => {
    process = start_command("--seed 1 --save valley")
    _ = say(process, "flock")
    (operation, loss) = (each(1..=40), each(Loss.removed, :replaced_by_folder))
    (reply, lost) = sim.pause_at_file_operation(
      operation,
      1m,
      () => say(process, "evening"),
      _ => lose("valley", loss),
    )

    if operation == 40 { expect lost is none }  // So no operation was left out.
    moves: List<Str> = if reply == warning("valley") { [] } else { ["evening"] }
    expect say(process, "save spring") == kept("spring")
    expect read_file_bytes("spring") == files_after(moves).last()
  })
}

// ---- Lost files in generated sittings, against a model ----

table Line | text: Str {
  name     | "name Gussie ember"
  tell     | "tell Ada Pip dusk"
  ask      | "ask Ada for ember"
  ask_all  | "ask all for dusk"
  yes      | "yes"
  no       | "no Hob"
  describe | "describe Juno"
  bump     | "bump Lark Pip"
  evening  | "evening"
  respell  | "respell ember coal"
  look     | "dictionary"
  mistake  | "baa"
  quit     | "quit"
}

type Step = play(Line) | lose(Loss) | move_back | save_again | save_elsewhere

// What the player is owed. The game is one that has no file, and only gets the lines that count.
type Owed {
  game: Game = Game(seed: 1, has_swatches: false),
  name: Text = "valley",
  loss: Loss? = none,
  last_reply: Text = "",
}

fn Owed.reply(edit self, line: Str) -> Text {
  var tried = copy @game
  reply = reply_to(edit tried, line).join("\n")
  is_move = snapshot.encode(tried.snapshot()) != snapshot.encode(@game.snapshot())
  is_sudden_exit = line == "quit" and @last_reply != warning(@name)
  if @loss is not none and (is_move or is_sudden_exit) { return warning(@name) }
  @game = tried
  reply
}

fn Owed.hear(edit self, process: HostProcess, line: Str, take reply: Text) {
  expect say(process, line) == reply
  @last_reply = reply
}

test "whatever becomes of its file, a game is never lost unawares, and harms no other file" (
  steps: List<Step>,
) with scenarios {
  set_time_limit(120s)
  with_program(() => {
    process = start_command("--seed 1 --save valley")
    var owed = Owed {}, others = Map<Text, List<u8>?>(), theirs: List<u8>? = none
    owed.hear(process, "save", kept("valley"))
    for at, step in steps {
      match step {
        :play(line) => owed.hear(process, line.text, owed.reply(line.text))
        :lose(loss) => if owed.loss is none {
          lose(owed.name, loss)
          (owed.loss, theirs) = (loss, read_file_bytes(owed.name))
        }
        :move_back => if owed.loss == :moved {
          path = system.any_path(owed.name)
          main_host().run_function(() => io.rename("{path}.moved", path))
          owed.loss = none
        }
        :save_again => {
          if owed.loss is :removed | :moved { owed.loss = none }
          owed.hear(
            process,
            "save",
            if owed.loss is none { kept(owed.name) } else { taken(owed.name) },
          )
        }
        :save_elsewhere => {
          others[owed.name] = read_file_bytes(owed.name)
          (owed.name, owed.loss) = ("spring{at}", none)
          owed.hear(process, "save {owed.name}", kept(owed.name))
        }
      }

      expect read_file_bytes(owed.name)
        == if owed.loss is none { snapshot.encode(owed.game.snapshot()) } else { theirs }
      if owed.game.is_over { break }
    }

    if not owed.game.is_over { process.close_input() }
    expect process.wait_for_exit(1s) == if owed.loss is none { 0 } else { 1 }
    expect process.stdout().ends_with("go home.\n\n") and process.stderr() == ""
    for name, contents in others { expect read_file_bytes(name) == contents }
  })
}

// ---- Opening ----

test "a new game that's kept opens as any other, and then says where it's kept" with scenarios {
  with_program(() => {
    unkept = sit("--seed 1", first_day)
    expect sit("--seed 1 --save valley", first_day) == unkept[..4] + [kept("valley")] + unkept[4..]
  })
}

test "a game goes on where it was left, with its errand and its waiting fetch" with scenarios {
  with_program(() => {
    flock = sit("--seed 1 --save valley", first_day + ["flock"])[11]
    expect flock.contains("Errand: the weaver wants Gussie (vermilion).")
    lines = ["no", "ask Edda for dusk", "ask Bram for ember", "evening"]
    expect sit("--save valley", lines)[..7] == [
      "SHEPHERDS' WORDS FOR COLOR (seed 1)",
      "Welcome back. It is day 2.",
      flock,
      "Edda brought Quill for *dusk*, and waits for a yes or a no.",
      "Edda frowns at Quill. \"Then *dusk* is narrower than I thought.\"",
      "Edda brings Tuppy (sage). \"You don't get a proper *dusk* any more.\"",
      "Bram brings Gussie (vermilion). \"That's *ember*, if you squint.\"\n"
        + "The weaver is delighted. Errands done: 1 of 1.",
    ]

    // From here the valley is tried two ways.
    forked = sit("--seed 1 --save valley", ["SAVE  Spring, 2 ", "bump Lark Pip", "ask Dunn zinc"])
    expect forked[1] == "Welcome back. It is day 3." and forked[3] == kept("Spring, 2")
    expect sit("--save 'Spring, 2'", ["save", "no Nib"])[3..6] == [
      "Dunn was puzzled by *zinc*, and waits to be shown.",
      kept("Spring, 2"),
      "Dunn studies Nib. \"So that's *zinc*.\"",
    ]
    expect sit("--save valley", ["dictionary zinc", "ask Edda for fox-dusk"])[2..5] == [
      forked[2],
      "No shepherd uses *zinc*.",
      "Edda brings Tuppy (sage). \"It's what goes for *fox-dusk* these days.\"\n"
        + "The weaver is delighted. Errands done: 2 of 2.",
    ]
  })
}

test "a kept game comes back with its new spellings" with scenarios {
  with_program(() => {
    first = ["name Pip dsk", "name Gussie ember", "evening", "evening", "respell dsk twilight"]
    expect sit("--seed 2 --save valley", first).has("*dsk* is now spelled *twilight*.")

    second = [
      "recall Edda twilight",
      "recall Edda dsk",
      "ask Finn twilight",
      "respell twilight dusk",
    ]
    expect sit("--save valley", second)[3..7].join("\n") == """
      Edda thinks back. "These were *twilight*, as they looked then."
        day 1   Pip     blue      5/5/95      "You told me."
      So Edda pictures blue (5/5/95).
      Edda thinks back. "I remember no sheep by that word."
      Finn brings Pip (blue). "Found it! That's *twilight*, that is."
      *twilight* is now spelled *dusk*.
      """
  })
}

test "swatches aren't saved, and a look or leaving isn't a move" with scenarios {
  with_program(() => {
    _ = sit("--color always --save valley", first_day)
    before = main_host().run_function(() => io.stat("valley"))
    expect not sit("--save valley", ["flock", "baa", "quit"]).any(part => part.contains("██"))
    expect sit("--color always --save valley", [])[2].contains("██")
    expect main_host().run_function(() => io.stat("valley")) == before
  })
}

test "a link leads to its game, and stays a link" with scenarios {
  with_program(() => {
    main_host().run_function(() => file_details.make_symlink("valley", at: "link"))
    expect sit("", ["save link"])[4] == taken("link")
    expect_refusal("", "link", "no such file or folder")

    _ = sit("--save valley", [])
    _ = sit("--save link", ["evening", "evening"])
    expect day_in("valley") == 3
  })
}

test "a start is refused for another seed, or a file that isn't a whole game" with scenarios {
  with_program(() => {
    _ = sit("--seed 1 --save valley", first_day)
    expect_refusal("--seed 2", "valley", "that game's seed is 1, not 2")

    whole = read_file_bytes("valley") else panic("it was kept")
    var changed = copy whole
    changed[whole.size / 2] ^= 1
    for contents in [[], copy "ember is red\n".bytes, copy whole[..whole.size - 1], changed] {
      write_file("notes.txt", contents)
      expect_refusal("", "notes.txt", "it isn't a whole saved game")
    }
  })
}

test "a start is refused if the file can't be read or written" with scenarios {
  with_program(() => {
    _ = sit("--save valley", [])
    expect_refusal("", "no/where", "no such file or folder")
    expect_refusal("", "data", "it's a folder")

    (name, mode) = each(("valley", 0o444), ("valley", 0o222), (".", 0o555))
    main_host()
      .run_function(() => file_details.chmod(if name == "." { "." } else { "valley" }, mode))
    expect_refusal("", "valley", "access is denied")
  })
}

// ---- Crashes and copies ----

test "however a game stops, its file opens with each move that was answered" with scenarios {
  set_time_limit(120s)
  with_program(() => {
    moves = ["name Gussie ember", "evening"]
    (arguments, first_line) =
      each(("--save valley", ""), ("", "save valley"), ("--save old", "save valley"))
    _ = sit("--seed 1 --save old", [])
    input = "{first_line}\n{moves.join("\n")}"
    seen = simulate(() => run_command("--seed 1 {arguments}", input: input)).stdout
    power_loss()
    start([])

    // If the save was refused, the moves went to the old file, or nowhere.
    is_kept = seen.contains(kept("valley"))
    name = if is_kept { "valley" } else if arguments == "--save old" { "old" } else { return }
    answered = ["You call Gussie", "DAY 2"].count(reply => seen.contains(reply))
    expect files_after(moves)[answered..].has(read_file_bytes(name) else [])
    expect sit("--save {name}", [])[1].starts_with("Welcome back.")
  })
}

test "a game is open in one copy at a time, and is free once it's left or killed" with scenarios {
  with_program(() => {
    process = start_command("--save valley")
    for line in ["flock", "evening"] {
      _ = say(process, line)
      expect_refusal("", "valley", "that game is open in another running copy")
    }

    _ = say(process, "save spring")
    expect sit("--save valley", [])[1] == "Welcome back. It is day 2."
    expect_refusal("", "spring", "that game is open in another running copy")

    _ = say(process, "evening")
    process.signal(:kill)
    expect process.wait_for_exit(1s) is not none
    expect sit("--save spring", [])[1] == "Welcome back. It is day 3."
  })
}

test "a start outlasts a copy that's just dying" with scenarios {
  with_program(() => {
    dying = start_command("--save valley")
    _ = say(dying, "evening")
    next = start_command("--save valley")
    _ = tasks.sleep(50ms)
    dying.signal(:kill)
    expect becomes_true(1s, () => next.stdout().contains("Welcome back. It is day 2."))
  })
}

test "of several copies that start at once, none loses another's move" with scenarios {
  set_time_limit(120s)
  with_program(() => {
    if each(true, false) { _ = sit("--save valley", []) }
    results = simulate(only: [], () => {
      tasks.map_index(3, _ => run_command("--save valley", input: "evening\nevening\n"))
    })

    played = results.count(result => result.exit_code == 0)
    expect played >= 1 and day_in("valley") == 1 + 2 * played
    for result in results { expect result.exit_code == 0 or result.stdout == "" }
  })
}

test "a second copy that starts at any point of a sitting is refused, or comes after it"
    with scenarios {
  set_time_limit(120s)
  with_program(() => {
    if each(true, false) { _ = sit("--seed 1 --save valley", []) }
    check_concurrent(
      "--seed 1 --save valley",
      "--seed 1 --save valley",
      busy: ["another running copy"],
      first_input: "name Gussie ember\nevening\n",
      second_input: "name Pip dusk\n",
    )
  })
}
