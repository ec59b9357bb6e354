// These tests run the real main on a simulated machine.
import server/scenarios {
  becomes_true, read_file, read_file_bytes, run_command, start_command, write_file,
}

fn with_program(scene: fn()) { scenarios.run(main, autostart: false, scene) }

test "each line is answered as it arrives" with scenarios {
  with_program(() => {
    program = start_command("--seed 1")
    expect becomes_true(1s, () => program.stdout().ends_with("[Day 1: 3 hours left]\n"))
    program.type_text("teach wrens count\n")
    expect becomes_true(1s, () => program.stdout().ends_with("[Day 1: 2 hours left]\n"))
    program.type_text("quit\n")
    expect program.wait_for_exit(1s) == 0
  })
}

test "control characters and broken text aren't echoed" with scenarios {
  with_program(() => {
    run = run_command("", input: [27, 255, 10])
    expect run.exit_code == 0 and not run.stdout.bytes.has(27)
    expect run.stdout.contains("There's no order called")
  })
}

test "a seed has to be a number" with scenarios {
  with_program(() => { expect run_command("--seed spring").exit_code == 2 })
}

test "save is free, and replaces an earlier save" with scenarios {
  with_program(() => {
    expect run_command("--seed 7", input: "next\nnext\nsave\n").stdout.ends_with("""
      [Day 3: 3 hours left]
      Day 3 is saved. Start with --resume to take it up again.

      [Day 3: 3 hours left]

      """)
    earlier = read_file_bytes("school.save")
    _ = run_command("--seed 7", input: "save\n")
    expect read_file_bytes("school.save") is some(later) and later != earlier
  })
}

test "nothing else saves, however the game ends" with scenarios {
  input = each("next\nquit\n", "next\n", "next\n".repeat(20))
  with_program(() => {
    expect run_command("--seed 7", input: input).exit_code == 0
    expect read_file_bytes("school.save") is none
  })
}

test "play goes on when a folder is in the way of the save" with scenarios {
  with_program(() => {
    write_file("school.save/keep.txt", "A folder is in the way.\n")
    run = run_command("--seed 3", input: "save now\nsave\nteach wrens count\n")
    expect run.exit_code == 0 and run.stdout.ends_with("""
      [Day 1: 3 hours left]
      Write it like this: save

      [Day 1: 3 hours left]
      The year couldn't be saved.

      [Day 1: 3 hours left]
      You spend an hour on counting.
        Ben nodded, as always.
        Ada followed eagerly.
        Cora knew it already, and watched the window.
        Davy frowned: "But that's not how I do it."

      [Day 1: 2 hours left]

      """)
    expect read_file("school.save/keep.txt") == "A folder is in the way.\n"
  })
}
