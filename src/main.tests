// These tests run the real main on a simulated machine.
import server/scenarios { becomes_true, run_command, start_command }

fn with_program(scene: fn()) { scenarios.run(main, autostart: false, scene) }

test "each line is answered as it arrives" with scenarios {
  with_program(() => {
    program = start_command("--seed 1")
    expect becomes_true(1s, () => program.stdout().ends_with("[Day 1: 3 hours left]\n"))
    program.type_text("teach wrens count\n")
    expect becomes_true(1s, () => program.stdout().ends_with("[Day 1: 2 hours left]\n"))
    program.type_text("quit\n")
    expect program.wait_for_exit(1s) == 0
  })
}

test "control characters and broken text aren't echoed" with scenarios {
  with_program(() => {
    run = run_command("", input: [27, 255, 10])
    expect run.exit_code == 0 and not run.stdout.bytes.has(27)
    expect run.stdout.contains("There's no order called")
  })
}

test "a seed has to be a number" with scenarios {
  with_program(() => { expect run_command("--seed spring").exit_code == 2 })
}
