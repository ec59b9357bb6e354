// These tests run the real main on a simulated machine.
import server/scenarios {
  CommandResult, becomes_true, check_concurrent, read_file, read_file_bytes, run_command,
  start_command, write_file,
}

fn with_program(scene: fn()) { scenarios.run(main, autostart: false, scene) }

test "each line is answered as it arrives" with scenarios {
  with_program(() => {
    program = start_command("--seed 1")
    expect becomes_true(1s, () => program.stdout().ends_with("[Day 1: 3 hours left]\n"))
    program.type_text("teach wrens count\n")
    expect becomes_true(1s, () => program.stdout().ends_with("[Day 1: 2 hours left]\n"))
    program.type_text("quit\n")
    expect program.wait_for_exit(1s) == 0
  })
}

test "control characters and broken text aren't echoed" with scenarios {
  with_program(() => {
    run = run_command("", input: [27, 255, 10])
    expect run.exit_code == 0 and not run.stdout.bytes.has(27)
    expect run.stdout.contains("There's no order called")
  })
}

test "a seed has to be a number" with scenarios {
  with_program(() => { expect run_command("--seed spring").exit_code == 2 })
}

test "save is free, and replaces an earlier save" with scenarios {
  with_program(() => {
    expect run_command("--seed 7", input: "next\nnext\nsave\n").stdout.ends_with("""
      [Day 3: 3 hours left]
      Day 3 is saved. Start with --resume to take it up again.

      [Day 3: 3 hours left]

      """)
    earlier = read_file_bytes("school.save")
    _ = run_command("--seed 7", input: "save\n")
    expect read_file_bytes("school.save") is some(later) and later != earlier
  })
}

test "nothing else saves, however the game ends" with scenarios {
  input = each("next\nquit\n", "next\n", "next\n".repeat(20))
  with_program(() => {
    expect run_command("--seed 7", input: input).exit_code == 0
    expect read_file_bytes("school.save") is none
  })
}

test "play goes on when a folder is in the way of the save" with scenarios {
  with_program(() => {
    write_file("school.save/keep.txt", "A folder is in the way.\n")
    run = run_command("--seed 3", input: "save now\nsave\nteach wrens count\n")
    expect run.exit_code == 0 and run.stdout.ends_with("""
      [Day 1: 3 hours left]
      Write it like this: save

      [Day 1: 3 hours left]
      The year couldn't be saved.

      [Day 1: 3 hours left]
      You spend an hour on counting.
        Ben nodded, as always.
        Ada followed eagerly.
        Cora knew it already, and watched the window.
        Davy frowned: "But that's not how I do it."

      [Day 1: 2 hours left]

      """)
    expect read_file("school.save/keep.txt") == "A folder is in the way.\n"
  })
}

test "a file that's missing, cut short or not a saved year is refused by name" with scenarios {
  with_program(() => {
    missing = run_command("--resume", input: "next\n")
    expect missing.exit_code == 1
      and missing.stdout == ""
      and missing.stderr.contains("school.save")

    _ = run_command("--seed 7", input: "save\n")
    whole = read_file_bytes("school.save") else panic("it was just saved")

    // Four zeros are nothing, with the right checksum.
    files: List<List<u8>> = [
      [],
      [0, 0, 0, 0],
      copy whole[..whole.size - 1],
      copy "Eggs, flour, chalk.\n".bytes,
    ]
    for file in files {
      write_file("school.save", file)
      expect run_command("--resume", input: "next\n") == CommandResult {
        exit_code: 1,
        stderr: "school: school.save is cut short, or isn't a saved year\n",
      }

      expect read_file_bytes("school.save") == file
    }
  })
}

test "a resumed year can't be given a seed" with scenarios {
  arguments = each("--resume --seed 7", "--seed 7 --resume")
  with_program(() => {
    _ = run_command("--seed 7", input: "save\n")
    run = run_command(arguments)
    expect run.exit_code == 2 and run.stdout == ""
  })
}

test "resuming leaves the file alone, so one save can be resumed many times" with scenarios {
  with_program(() => {
    begun = run_command("", input: "next\nsave\n")
    saved = read_file_bytes("school.save")
    rest = "next\n".repeat(19)
    resumed = run_command("--resume", input: rest)
    expect resumed.exit_code == 0 and resumed.stdout.contains("== The spring examination")
    expect resumed.stdout.lines()[..3]
      == [begun.stdout.lines()[0], "", "You unlock the door, and take up the year again."]
    expect read_file_bytes("school.save") == saved
    expect run_command("--resume", input: rest) == resumed
  })
}

test "two games in one folder can save, or save and resume, at the same time" with scenarios {
  (other, input) = each(("--seed 3", "save\n"), ("--resume", "log\n"))
  with_program(() => {
    _ = run_command("--seed 1", input: "save\n")
    check_concurrent(
      "--seed 2",
      other,
      reads: ["--resume"],
      first_input: "next\nsave\n",
      second_input: input,
    )
  })
}
