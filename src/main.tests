// These tests run the real main on a simulated machine.
import server/scenarios {
  CommandResult, becomes_true, check_concurrent, read_file, read_file_bytes, run_command,
  start_command, write_file,
}

fn with_program(scene: fn()) { scenarios.run(main, autostart: false, scene) }

// Plays a game that has to end well, and returns all that it printed.
fn sitting(arguments: Str, orders: [Str]) -> Text {
  run = run_command(arguments, input: orders.join("\n"))
  expect run.exit_code == 0 and run.stderr == ""
  run.stdout
}

// The first sentence of the reply to each save.
fn saves(arguments: Str, orders: [Str]) -> List<Text> {
  output = sitting(arguments, orders)
  replies = output.lines().filter(line => line.starts_with("Day ") or line.starts_with("Not saved"))
  replies.map(line => line.replace(" Start with --resume to take it up again.", ""))
}

test "a new year opens with a welcome" with scenarios {
  with_program(() => {
    expect sitting("--seed 11", []).starts_with("""
      THE ONE ROOM SCHOOL (seed 11)

      You are the new teacher: fifteen children, one pair of hands, and 20 school
      days until the inspector examines them in arithmetic. He expects three skills
      of a six-year-old, and one more for each year after that.

      Each morning you have three hours to teach, quiz or correct a few of them.
      Each afternoon the groups do the exercises you've set. That's slow work alone,
      and much quicker with an older child for a tutor. But a tutor hands on what
      they believe, right or wrong, and you don't yet know what anyone believes.

      Try 'quiz plovers subtract', 'teach wrens count' or 'tutor robins nell', and
      'next' to end the day. 'book' lists the skills, and 'help' all of the orders.

      Wrens: count, no tutor
      """)
  })
}

test "the README's first morning goes as shown" with scenarios {
  with_program(() => {
    orders = ["quiz milo borrow", "book borrow", "correct milo gives-up", "quiz milo borrow"]
    expect sitting("--seed 7", orders).ends_with("""
      [Day 1: 3 hours left]
      You set three sums in borrowing, and watch the chalk.
        Milo   makes mistakes (finished 3, 0 right)
      +- Milo -----------------+ +- Milo -----------------+ +- Milo -----------------+
      |                        | |                        | |                        |
      |            8  4        | |            4  2        | |            3  0        |
      |         -  2  6        | |         -  2  7        | |         -  1  6        |
      |        --------        | |        --------        | |        --------        |
      |            6  0        | |            2  0        | |            2  0        |
      +- WRONG: it's 58 -------+ +- WRONG: it's 15 -------+ +- WRONG: it's 14 -------+

      [Day 1: 2 hours left]
      On borrowing, which rests on subtract and place:
        upside-down  takes the smaller figure from the larger, top or bottom
        free-ten     borrows a ten without taking it from the tens
        gives-up     writes 0 when the top figure is too small
      In the margin: "If none of these fits the slate, look underneath."

      [Day 1: 2 hours left]
      With a heap of beans, you show what happens to someone who writes 0 when the
      top figure is too small.
        "Oh!" The penny drops for Milo.

      [Day 1: 1 hour left]
      You set three sums in borrowing, and watch the chalk.
        Milo   mastered (finished 3, 3 right)

      [Day 1: no hours left. Arrange the afternoon, then 'next'.]

      """)
  })
}

test "each line is answered as it arrives" with scenarios {
  with_program(() => {
    program = start_command("--seed 1")
    expect becomes_true(1s, () => program.stdout().ends_with("[Day 1: 3 hours left]\n"))
    program.type_text("teach wrens count\n")
    expect becomes_true(1s, () => program.stdout().ends_with("[Day 1: 2 hours left]\n"))
    program.type_text("quit\n")
    expect program.wait_for_exit(1s) == 0
  })
}

test "control characters and broken text aren't echoed" with scenarios {
  with_program(() => {
    run = run_command("", input: [27, 255, 10])
    expect run.exit_code == 0 and not run.stdout.bytes.has(27)
    expect run.stdout.contains("There's no order called")
  })
}

test "a seed has to be a number" with scenarios {
  with_program(() => {
    run = run_command("--seed spring", input: "next\n")
    expect run.exit_code == 2 and run.stdout == "" and run.stderr.contains("--seed")
  })
}

test "a resumed year can't be given a seed" with scenarios {
  arguments = each("--resume --seed 7", "--seed 7 --resume")
  with_program(() => {
    _ = sitting("--seed 7", ["save"])
    run = run_command(arguments)
    expect run.exit_code == 2 and run.stdout == ""
  })
}

test "save is free, and replaces an earlier save" with scenarios {
  with_program(() => {
    expect sitting("--seed 7", ["next", "next", "save"]).ends_with("""
      [Day 3: 3 hours left]
      Day 3 is saved. Start with --resume to take it up again.

      [Day 3: 3 hours left]

      """)
    earlier = read_file_bytes("school.save")
    _ = sitting("--seed 7", [each("save anyway", "next\nnext\nnext\nsave")])
    expect read_file_bytes("school.save") is some(later) and later != earlier
  })
}

test "a new game's save leaves a later day of the same year alone" with scenarios {
  with_program(() => {
    _ = sitting("--seed 7", ["next\n".repeat(19), "save"])
    saved = read_file_bytes("school.save")
    expect sitting("--seed 7", ["save"]).ends_with("""
      [Day 1: 3 hours left]
      Not saved: school.save holds day 20 of seed 7.
      Type 'save anyway' to replace it.

      [Day 1: 3 hours left]

      """)
    expect read_file_bytes("school.save") == saved
  })
}

test "a saved year outlasts other games' saves, until one is made anyway" with scenarios {
  with_program(() => {
    write_file("school.save", "Eggs, flour, chalk.\n")
    expect saves("--seed 7", [
      "teach wrens count", "save", "next", "next", "save", "quiz plovers times", "save",
    ]) == ["Day 1 is saved.", "Day 3 is saved.", "Day 3 is saved."]

    refusal = "Not saved: school.save holds day 3 of seed 7."
    expect saves("--seed 7", ["teach ada count", "save", "next", "sa", "save anyway please"])
      == [refusal, refusal]
    expect sitting("--resume", ["log ada"])
      .ends_with("  Day 2   count      alone: right\n\n[Day 3: 2 hours left]\n")

    expect saves("--seed 8", [
      "save", "next", "next", "next", "save", "SA any", "teach wrens count", "save",
    ]) == [refusal, refusal, "Day 4 is saved.", "Day 4 is saved."]
    expect sitting("--resume", ["log ada"])
      .ends_with("  Day 4   count      lesson: followed\n\n[Day 4: 2 hours left]\n")
    expect saves("--resume", ["save anyway"]) == ["Day 4 is saved."]
  })
}

test "nothing else saves, however the game ends" with scenarios {
  orders = each("next\nquit\n", "next\n", "next\n".repeat(20))
  with_program(() => {
    _ = sitting("--seed 7", [orders])
    expect read_file_bytes("school.save") is none
  })
}

test "play goes on when a folder is in the way of the save" with scenarios {
  with_program(() => {
    write_file("school.save/keep.txt", "A folder is in the way.\n")
    expect sitting("--seed 3", ["save now", "save", "teach wrens count"]).ends_with("""
      [Day 1: 3 hours left]
      Write it like this: save [anyway]

      [Day 1: 3 hours left]
      The year couldn't be saved.

      [Day 1: 3 hours left]
      You spend an hour on counting.
        Ben nodded, as always.
        Ada followed eagerly.
        Cora knew it already, and watched the window.
        Davy frowned: "But that's not how I do it."

      [Day 1: 2 hours left]

      """)
    expect read_file("school.save/keep.txt") == "A folder is in the way.\n"
  })
}

test "a file that's missing, cut short or not a saved year is refused by name" with scenarios {
  with_program(() => {
    missing = run_command("--resume", input: "next\n")
    expect missing.exit_code == 1
      and missing.stdout == ""
      and missing.stderr == "school: \"school.save\": no such file or folder\n"

    _ = sitting("--seed 7", ["save"])
    whole = read_file_bytes("school.save") else panic("it was just saved")

    // Four zeros are nothing, with the right checksum.
    files: List<List<u8>> = [
      [],
      [0, 0, 0, 0],
      copy whole[..whole.size - 1],
      copy "Eggs, flour, chalk.\n".bytes,
    ]
    for file in files {
      write_file("school.save", file)
      expect run_command("--resume", input: "next\n") == CommandResult {
        exit_code: 1,
        stderr: "school: school.save is cut short, or isn't a saved year\n",
      }

      expect read_file_bytes("school.save") == file
    }
  })
}

test "a year that's saved with no hours left is resumed with none" with scenarios {
  with_program(() => {
    orders = ["teach wrens count", "quiz plovers carry", "teach robins subtract", "save", "quit"]
    expect sitting("--seed -4", orders).ends_with("""
      [Day 1: no hours left. Arrange the afternoon, then 'next'.]
      Day 1 is saved. Start with --resume to take it up again.

      [Day 1: no hours left. Arrange the afternoon, then 'next'.]
      You bank the stove, and lock the door behind you.

      """)

    refused = run_command("--resume --seed -4", input: "save anyway\n")
    expect refused.exit_code == 2 and refused.stdout == "" and refused.stderr.contains("--seed")

    resumed = sitting("--resume", ["teach ada count", "tutor wrens otto", "next"])
    expect resumed.starts_with("THE ONE ROOM SCHOOL (seed -4)\n")
    expect resumed.contains("The morning is gone. That will have to wait for another day.")
    expect resumed.contains("Wrens, at counting with Otto:\n  Ada    4 on from 17 = 21\n")
    expect resumed.ends_with("[Day 2: 3 hours left]\n")
  })
}

test "resuming leaves the file alone, so one save can be resumed many times" with scenarios {
  with_program(() => {
    begun = sitting("", ["next", "save"])
    saved = read_file_bytes("school.save")
    rest = ["next"; 19]
    resumed = sitting("--resume", rest)
    expect resumed.contains("== The spring examination")
    expect resumed.lines()[..3]
      == [begun.lines()[0], "", "You unlock the door, and take up the year again."]
    expect read_file_bytes("school.save") == saved
    expect sitting("--resume", rest) == resumed
  })
}

test "two games in one folder can save, or save and resume, at the same time" with scenarios {
  (other, input) = each(("--seed 3", "save anyway\n"), ("--resume", "log\n"))
  with_program(() => {
    _ = sitting("--seed 1", ["save"])
    check_concurrent(
      "--seed 2",
      other,
      reads: ["--resume"],
      first_input: "next\nsave anyway\n",
      second_input: input,
    )
  })
}

test "of two games that save at the same time, the later one sees the other's year" with scenarios {
  has_save = each(false, true)
  (other, input) =
    each(("--seed 2", "save\n"), ("--seed 2", "save anyway\n"), ("--seed 1", "next\nnext\nsave\n"))
  with_program(() => {
    if has_save { _ = sitting("--seed 1", ["save"]) }
    check_concurrent(
      "--seed 1",
      other,
      reads: ["--resume"],
      first_input: "next\nsave\n",
      second_input: input,
    )
  })
}

test "a year goes on over three sittings, without what was done after each save" with scenarios {
  with_program(() => {
    _ = sitting("--seed 7", [
      "quiz plovers subtract",
      "teach wrens count",
      "tutor robins nell",
      "tutor quails lena",
      "set quails carry",
      "next",
      "teach jonah kit carry",
      "next",
      "save",
      "correct jonah lost-carry",
      "next",
      "quit",
    ])
    second = sitting("--resume", [
      "register",
      "slates jonah nell",
      "log jonah nell",
      "log",
      "quiz jonah kit carry",
      "next",
      "group quails hugh ivy",
      "SA",
      "set quails add",
    ])
    expect second.contains("Nell  12   #   .   #   .   .   .   .   .   .   .       9  Plovers")
    expect second.contains("| 4 + 9 = 13 ")
    expect second.contains("""
      Jonah, 10
        Day 1   carry      alone: can't begin
        Day 2   carry      lesson: followed
        Day 2   carry      alone: right
      Nell, 12
        Day 1   subtract   quiz: mastered
        Day 1   subtract   tutored Elsie, Finn, Greta and Hugh
        Day 2   times      away
      """)
    expect second.contains("Day 4 is saved.")
    expect sitting("--resume", ["next", "log ivy"]) == """
      THE ONE ROOM SCHOOL (seed 7)

      You unlock the door, and take up the year again.

      Wrens: count, no tutor
        Ada 6, Ben 6, Cora 7, Davy 7
      Robins: subtract, tutored by Nell
        Elsie 8 (away), Finn 8, Greta 9
      Swifts: carry, no tutor
        Jonah 10 (away), Kit 11, Lena 11
      Plovers: times, no tutor
        Milo 12, Nell 12, Otto 13 (away)
      Quails: carry, tutored by Lena
        Hugh 9, Ivy 10
        Lena went wrong in carry on day 3.
      Terns: borrow, no tutor (an empty table)

      == Day 4 of 20, October ======================================================
      Someone has left a windfall on your desk, bruise side down.
      Away for the apple picking: Elsie, Jonah and Otto.

      [Day 4: 3 hours left]
      At home time, you glance at the last sum on each slate.
      Wrens, at counting alone:
        Ada    4 on from 49 = 53
        Ben    5 on from 18 = 13  <- WRONG
        Cora   4 on from 17 = 21  (drew a train)
        Davy   4 on from 68 = 62  <- WRONG  (drew a horse)
      Robins, at taking away with Nell:
        Finn   12 - 4 = 8
        Greta  12 - 6 = 6  (drew a fat pig)
      Swifts, at carrying alone:
        Kit    18 + 69 = 87
      Plovers, at times tables alone:
        Milo   3 x 5 = 15
      Quails, at carrying with Lena:
        Hugh   45 + 16 = 511  <- WRONG
        Ivy    45 + 15 = 510  <- WRONG

      == Day 5 of 20, October ======================================================
      A wasp attends the first hour.
      Away for the apple picking: Elsie, Jonah and Otto.
      Tomorrow the potato lifting will take Finn, Greta, Ivy, Kit, Lena and Nell.

      [Day 5: 3 hours left]
      Ivy, 10
        Day 1   carry      alone: can't begin
        Day 2   carry      away
        Day 3   carry      away
        Day 4   carry      with Lena: WRONG
      +- Day 4: carry ---------+
      |                        |
      |            4  5        |
      |         +  1  5        |
      |        --------        |
      |         5  1  0        |
      | 5 + 5 = 10             |
      +- WRONG: it's 60 -------+

      [Day 5: 3 hours left]

      """
  })
}

test "a year that's saved on its last day still tells who caught what from whom" with scenarios {
  with_program(() => {
    nine_days = "next\n".repeat(9)
    _ = sitting("--seed 1", [
      "quiz otto times",
      "group terns ivy jonah kit lena",
      "set terns times",
      "tutor terns otto",
      "next",
      "teach wrens count",
      nine_days,
      "correct otto tail-off",
      "tutor terns none",
      nine_days,
      "save",
      "quit",
    ])
    spring = sitting("--resume", ["correct ivy kit tail-off", "next"])
    expect spring.contains("The penny drops for Ivy and Kit.")
    expect spring.contains("""
      Mistakes that tutors handed down:
        Otto gave tail-off to Ivy, Jonah, Kit and Lena.

      Mistakes still believed:
        Ben: twins (from a lesson of yours).
        Davy: circling (from before your time).
        Finn: ten-fingers (from before your time) and skip-ten (made up alone).
        Hugh: twins (from before your time).
        Ivy: skip-ten (from before your time).
        Jonah: no-zero (from before your time) and tail-off (from Otto).
        Lena: tail-off (from Otto).
        Milo: from-zero (made up alone).
        Nell: tail-off (made up alone).
      """)
    expect spring.contains("Up to standard: 0 of 15. Skills mastered since autumn: 5.")
  })
}
