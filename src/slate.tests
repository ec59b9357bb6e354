// The slates that children leave in real games.
import ./game { Game }
import ./helpers { play }
import ./roster { Child }

test "a carrying slate shows the ones column as its owner worked it" {
  var game = Game(27)
  expect play(edit game, ["next", "slates ivy"]) == """
    +- Ivy: carry -----------+
    |                        |
    |            1  4        |
    |         +  1  7        |
    |        --------        |
    |            2  1        |
    | 4 + 7 = 1              |
    +- WRONG: it's 31 -------+
    """

  game = Game(269)
  expect play(edit game, ["next", "slates ivy kit lena"]) == """
    +- Ivy: carry -----------+ +- Kit: carry -----------+ +- Lena: carry ----------+
    |                        | |            1           | |                        |
    |            4  3        | |            2  6        | |            6  8        |
    |         +  1  9        | |         +  1  8        | |         +  1  3        |
    |        --------        | |        --------        | |        --------        |
    |               ?        | |            4  4        | |            7  1        |
    |                        | | 6 + 8 = 14             | | 8 + 3 = 11             |
    +- not tried ------------+ +- right ----------------+ +- WRONG: it's 81 -------+
    """
}

// Otto has one lesson in the skill, and then an afternoon at it alone. Returns the evening's reply.
fn play_ottos_day(edit game: Game, skill: Str) -> Text {
  play(edit game, ["teach otto {skill}", "group terns otto", "set terns {skill}", "next"])
}

fn ottos_slate(seed: Int, skill: Str) -> Text {
  var game = Game(seed)
  _ = play_ottos_day(edit game, skill)
  play(edit game, ["slates otto"])
}

test "a multiplying slate shows the ones column as its owner worked it" {
  expect ottos_slate(3, "multiply") == """
    +- Otto: multiply -------+
    |            2           |
    |            1  6        |
    |         x     5        |
    |        --------        |
    |            7  6        |
    | 6 x 5 = 26             |
    +- WRONG: it's 80 -------+
    """
}

test "a wrong table shows in division, where a jotting can have three figures" {
  expect ottos_slate(34, "divide") == """
    +- Otto: divide ---------+
    |         2  3  9        |
    |      ----------        |
    |   7  )  9  0  3        |
    |         9 20 63        |
    +- WRONG: it's 129 ------+
    """
  expect ottos_slate(393, "divide") == """
    +- Otto: divide ---------+
    |         2  9  9        |
    |      ----------        |
    |   3  )  8  9  4        |
    |        8 29 104        |
    +- WRONG: it's 298 ------+
    """
}

test "a wrong table shows in fractions" {
  expect ottos_slate(37, "fractions") == """
    +- Otto: fractions ------+
    | 3/4 + 4/5              |
    | = 10/15 + 12/15        |
    | = 22/15                |
    +- WRONG: it's 31/20 ----+
    """
}

test "a sum that a wrong table spoils is flagged at home time, in one line" {
  (seed, skill, sum) = each(
    (3, "multiply", "16 x 5 = 76"),
    (34, "divide", "903 / 7 = 239"),
    (393, "divide", "894 / 3 = 299"),
    (37, "fractions", "3/4 + 4/5 = 22/15"),
  )
  var game = Game(seed)
  evening = play_ottos_day(edit game, skill)
  expect evening.contains("\n  Otto   {sum}  <- WRONG\n\n== Day 2")
}

test "a wrong table makes mistakes in a quiz on fractions, the register and the examination" {
  var game = Game(38)
  _ = play(edit game, ["teach otto nell fractions"])
  expect play(edit game, ["quiz otto fractions"]) == """
    You set three sums in adding fractions, and watch the chalk.
      Otto   makes mistakes (finished 1, 0 right)
    +- Otto -----------------+
    | 1/2 + 5/7              |
    | = 0/7 + 8/7            |
    | = 8/7                  |
    +- WRONG: it's 17/14 ----+
    """
  expect game.school.record(:otto).mark(:fractions) == :mistaken

  while not game.is_over() { _ = play(edit game, ["next"]) }
  expect game.school.examination()[Int(Child.otto)].marks[Int(Skill.fractions)] == :mistaken
}
