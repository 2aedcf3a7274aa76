// These tests run the real main on a simulated machine.
import server/scenarios { becomes_true, run_command, start_command }

fn with_program(scene: fn()) { scenarios.run(main, autostart: false, scene) }

test "each line is answered before the next is typed" with scenarios {
  with_program(() => {
    process = start_command("")
    process.type_text("bump lark pip\n")
    expect becomes_true(1s, () => process.stdout().contains("Lark bumps Pip"))
    process.type_text("quit\n")
    expect process.wait_for_exit(1s) == 0
  })
}

test "the game goes on after a mistake, and ends with its input" with scenarios {
  with_program(() => {
    result = run_command("", input: "baa\n\nbump lark pip")
    expect result.exit_code == 0 and result.stderr == ""
    expect result.stdout.contains("That isn't a command. Type help to see them.\n\nLark bumps Pip")
    expect result.stdout.ends_with("You latch the gate and go home.\n\n")
  })
}

test "a pipe gets swatches only if it asks" with scenarios {
  with_program(() => {
    expect not run_command("").stdout.contains("\u{1b}")
    expect run_command("--color always").stdout.contains("██")
    expect not run_command("--color off").stdout.contains("\u{1b}")
    expect run_command("--color purple").exit_code == 2
  })
}

test "a seed repeats a game" with scenarios {
  with_program(() => {
    input = "name gussie ember\nname pip dusk\nevening\nevening\nevening\n"
    first = run_command("--seed 7", input: input)
    expect run_command("--seed 7", input: input) == first
    expect run_command("--seed 8", input: input) != first
  })
}
