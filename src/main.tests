// These tests run the real main on a simulated machine.
import server/scenarios {
  DiskFault, HostProcess, becomes_true, main_host, read_file, read_file_bytes, run_command,
  set_disk_fault, start_command, write_file,
}
import ./snapshot

fn with_program(scene: fn()) { scenarios.run(main, autostart: false, scene) }

test "each line is answered before the next is typed" with scenarios {
  with_program(() => {
    process = start_command("")
    process.type_text("bump lark pip\n")
    expect becomes_true(1s, () => process.stdout().contains("Lark bumps Pip"))
    process.type_text("quit\n")
    expect process.wait_for_exit(1s) == 0
  })
}

test "the game goes on after a mistake, and ends with its input" with scenarios {
  with_program(() => {
    result = run_command("", input: "baa\n\nbump lark pip")
    expect result.exit_code == 0 and result.stderr == ""
    expect result.stdout.contains("That isn't a command. Type help to see them.\n\nLark bumps Pip")
    expect result.stdout.ends_with("You latch the gate and go home.\n\n")
  })
}

test "a pipe gets swatches only if it asks" with scenarios {
  with_program(() => {
    expect not run_command("").stdout.contains("\u{1b}")
    expect run_command("--color always").stdout.contains("██")
    expect not run_command("--color off").stdout.contains("\u{1b}")
    expect run_command("--color purple").exit_code == 2
  })
}

test "a seed repeats a game" with scenarios {
  with_program(() => {
    input = "name gussie ember\nname pip dusk\nevening\nevening\nevening\n"
    first = run_command("--seed 7", input: input)
    expect run_command("--seed 7", input: input) == first
    expect run_command("--seed 8", input: input) != first
  })
}

fn kept(name: Str) -> Text { "This game is kept in {name}. Come back to it with --save." }

// Types a line, and returns its reply.
fn say(process: HostProcess, line: Str) -> Text {
  expect becomes_true(1s, () => process.stdout().ends_with("\n\n"))
  before = process.stdout().size
  process.type_text("{line}\n")
  expect becomes_true(1s, () => process.stdout().size > before or process.exit_code() is not none)
  process.stdout()[before..].trim_end()
}

// The simulated machine starts with a folder called data.
fn file_names() -> List<Text> {
  main_host().run_function(() => io.list_names(".")).filter(name => name != "data")
}

fn day_in(name: Str) -> Int? { snapshot.decode(try read_file_bytes(name))?.valley.day }

test "a game that isn't kept writes nothing" with scenarios {
  with_program(() => {
    before = main_host().edit_disk(disk => disk.changes_tried)
    expect run_command("", input: "name gussie ember\nevening\nsave\n").exit_code == 0
    expect main_host().edit_disk(disk => disk.changes_tried) == before
  })
}

test "save takes only a free name, and leaves a yes or a no waiting" with scenarios {
  with_program(() => {
    write_file("notes.txt", "ember is red\n")
    process = start_command("--seed 1")
    expect say(process, "help")
      .contains("entry\n  save FILE                   keep this game, to come back to it\n  help")
    for line in ["name Gussie ember", "ask Ada for ember"] { _ = say(process, line) }
    expect say(process, "save") == "Say it like this: save FILE"
    expect say(process, "save notes.txt") == "notes.txt is already there. Choose another name."
    expect say(process, "save notes.txt/x") == "notes.txt/x can't be written."
    expect say(process, "save") == "Say it like this: save FILE"
    expect say(process, "save Notes") == kept("Notes")
    expect say(process, "yes") == "Ada nods. \"Gussie is *ember*. I'll remember.\""
    expect read_file("notes.txt") == "ember is red\n" and file_names() == ["Notes", "notes.txt"]
  })
}

test "a kept game carries on in its newest file, and writes each move there" with scenarios {
  with_program(() => {
    process = start_command("")
    for line in ["save valley", "save", "save valley"] {
      expect say(process, line) == kept("valley")
    }

    expect say(process, "save ./valley") == "./valley is already there. Choose another name."
    expect say(process, "save no/where") == "no/where can't be written."
    expect say(process, "evening").contains("DAY 2") and day_in("valley") == 2

    expect say(process, "SAVE  Spring, 2 ") == kept("Spring, 2")
    expect say(process, "save valley") == "valley is already there. Choose another name."
    _ = say(process, "evening")
    expect day_in("valley") == 2 and day_in("Spring, 2") == 3
  })
}

test "a file's name is printed as it was typed, and wraps like other prose" with scenarios {
  with_program(() => {
    process = start_command("")
    expect say(process, "save Two  spaces") == kept("Two  spaces")
    expect say(process, "save The valley as it was before the frost came") == """
      This game is kept in The valley as it was before the frost came. Come back to
        it with --save.
      """
    expect file_names() == ["The valley as it was before the frost came", "Two  spaces"]
  })
}

test "a move that can't be written gets no reply, and ends the game" with scenarios {
  with_program(() => {
    process = start_command("")
    _ = say(process, "save valley")
    set_disk_fault(each(DiskFault.full, :error))
    expect say(process, "save other") == "other can't be written."
    expect say(process, "flock").starts_with("High Fell")
    expect say(process, "evening") == "" and process.wait_for_exit(1s) == 1
    expect process.stderr().contains("valley: the move can't be written: ")
    expect day_in("valley") == 1 and file_names() == ["valley"]
  })
}

test "a save that fails at its last step leaves no file, and the game goes on" with scenarios {
  with_program(() => {
    process = start_command("")
    set_disk_fault(:error_after(1))
    expect say(process, "save valley") == "valley can't be written." and file_names().is_empty()
    expect say(process, "evening").contains("DAY 2")
  })
}

test "a file that has taken the place of a game's own is left alone" with scenarios {
  with_program(() => {
    process = start_command("")
    _ = say(process, "save valley")
    is_in_place = each(true, false)
    main_host().run_function(() => {
      if is_in_place {
        io.open_to_write("valley").write_at(0, "mine")
      } else {
        io.save("valley", "mine")
      }
    })

    theirs = read_file_bytes("valley")
    expect say(process, "evening") == "" and process.wait_for_exit(1s) == 1
    expect read_file_bytes("valley") == theirs and file_names() == ["valley"]
  })
}
