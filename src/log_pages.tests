import ./game { Game }
import ./helpers { play }

test "a page begins empty, and an empty table has none" {
  var game = Game(7)
  expect play(edit game, ["log ben ada"]) == """
    Ada, 6
      Nothing yet.
    Ben, 6
      Nothing yet.
    """
  expect play(edit game, ["log terns"]) == "Nobody sits there."
  expect play(edit game, ["log zed"]) == "There's no child or group called 'zed'. Try 'room'."
}

test "each hour at the bench is entered in order" {
  var game = Game(7)
  _ = play(edit game, ["teach milo borrow", "correct milo gives-up", "quiz milo borrow"])
  expect play(edit game, ["log milo"]) == """
    Milo, 12
      Day 1   borrow     lesson: frowned
      Day 1   borrow     gives-up: cured
      Day 1   borrow     quiz: nearly there
    """
}

test "a child who is called while away misses the hour, unless it's refused" {
  var game = Game(7)
  _ = play(edit game, ["tutor robins nell", "next", "teach hugh ivy add", "teach wrens robins add"])
  _ = play(edit game, ["teach robins add", "quiz plovers times", "correct milo otto from-zero"])
  expect play(edit game, ["teach elsie count", "log hugh"]) == """
    Hugh, 9
      Day 1   subtract   with Nell: right
      Day 2   add        missed the lesson
    """
  expect play(edit game, ["next", "log elsie hugh milo nell"]) == """
    Elsie, 8
      Day 1   subtract   with Nell: right
      Day 2   add        lesson: nodded
      Day 2   subtract   alone: right
    Hugh, 9
      Day 1   subtract   with Nell: right
      Day 2   add        missed the lesson
      Day 2   subtract   away
    Milo, 12
      Day 1   times      alone: right
      Day 2   times      missed the quiz
      Day 2   times      missed the correction
      Day 2   times      away
    Nell, 12
      Day 1   subtract   tutored Elsie, Finn, Greta and Hugh
      Day 2   times      missed the quiz
      Day 2   times      away
    """
}

test "a sum can be left unanswered, or be wrong with a doodle beside it" {
  var game = Game(7)
  expect play(edit game, ["tutor robins nell", "next", "log ben davy"]) == """
    Ben, 6
      Day 1   count      alone: can't begin
    Davy, 7
      Day 1   count      alone: WRONG, doodled
    +- Day 1: count ---------+
    | 4 on from 38 = 32      |
    | 39 30 31 32            |
    +- WRONG: it's 42 -------+
    """
}

test "a tutor is credited with just those who heed her, and works alone if none does" {
  var game = Game(1)
  _ = play(edit game, ["tutor robins greta", "tutor terns cora", "next"])
  expect play(edit game, ["log greta"]) == "Greta, 9\n  Day 1   subtract   tutored Elsie and Finn"
  expect play(edit game, ["log hugh"]).contains("Day 1   subtract   alone: ")
  expect play(edit game, ["log cora"]).contains("Day 1   count      alone: ")
}

test "a long entry wraps under its own start, and a day of two figures keeps the columns" {
  var game = Game(3)
  for _ in 0..9 { _ = play(edit game, ["next"]) }
  _ = play(edit game, [
    "group wrens robins swifts plovers",
    "set wrens fractions",
    "tutor wrens otto",
  ])
  expect play(edit game, ["next", "log otto"]).lines()[10..12] == [
    "  Day 10  fractions  tutored Ada, Ben, Cora, Davy, Elsie, Finn, Greta, Hugh,",
    "                     Ivy, Jonah, Kit, Lena, Milo and Nell",
  ]
}

test "pages come youngest first, and end with the slates of open doubts" {
  var game = Game(7)
  _ = play(edit game, ["teach wrens count", "teach robins add", "quiz plovers subtract"])
  expect play(edit game, ["tutor robins nell", "next", "L n, d b f"]) == """
    Ben, 6
      Day 1   count      lesson: nodded
      Day 1   count      alone: right
    Davy, 7
      Day 1   count      lesson: frowned
      Day 1   count      alone: WRONG
    +- Day 1: count ---------+
    | 4 on from 69 = 63      |
    | 60 61 62 63            |
    +- WRONG: it's 73 -------+
    Finn, 8
      Day 1   add        lesson: lost
      Day 1   subtract   with Nell: right
    Nell, 12
      Day 1   subtract   quiz: mastered
      Day 1   subtract   tutored Elsie, Finn, Greta and Hugh
    """
  expect play(edit game, ["log ivy"]) == "Ivy, 10\n  Day 1   carry      alone: can't begin"
}

test "a doubt keeps its slate until a mistake that can show there is cured" {
  var game = Game(27)
  _ = play(edit game, ["next", "correct ivy lost-carry", "set swifts place", "next"])
  expect play(edit game, ["log ivy"]) == """
    Ivy, 10
      Day 1   carry      alone: WRONG
      Day 2   carry      lost-carry: not theirs
      Day 2   place      alone: right, doodled
    +- Day 1: carry ---------+
    |                        |
    |            1  4        |
    |         +  1  7        |
    |        --------        |
    |            2  1        |
    | 4 + 7 = 1              |
    +- WRONG: it's 31 -------+
    """
  expect play(edit game, ["correct ivy ten-fingers", "log ivy"]) == """
    Ivy, 10
      Day 1   carry      alone: WRONG
      Day 2   carry      lost-carry: not theirs
      Day 2   place      alone: right, doodled
      Day 3   add        ten-fingers: cured
    """
}

test "two right sums settle a doubt only for a child who has had help" {
  var game = Game(406)
  _ = play(edit game, [
    "next", "tutor robins otto", "next", "tutor robins none", "set robins count",
  ])
  expect play(edit game, ["next", "log finn ada"]) == """
    Ada, 6
      Day 1   count      alone: WRONG
      Day 2   count      alone: right
      Day 3   count      alone: right
    +- Day 1: count ---------+
    | 5 on from 19 = 25      |
    | 20 21 23 24 25         |
    +- WRONG: it's 24 -------+
    Finn, 8
      Day 1   subtract   alone: WRONG
      Day 2   subtract   with Otto: right
      Day 3   count      alone: right, doodled
    +- Day 1: subtract ------+
    | 14 - 6 = 7             |
    | 13 12 11 9 8 7         |
    +- WRONG: it's 8 --------+
    """
  expect play(edit game, ["set robins subtract", "next", "log finn ada"]) == """
    Ada, 6
      Day 1   count      alone: WRONG
      Day 2   count      alone: right
      Day 3   count      alone: right
      Day 4   count      alone: right
    +- Day 1: count ---------+
    | 5 on from 19 = 25      |
    | 20 21 23 24 25         |
    +- WRONG: it's 24 -------+
    Finn, 8
      Day 1   subtract   alone: WRONG
      Day 2   subtract   with Otto: right
      Day 3   count      alone: right, doodled
      Day 4   subtract   alone: right
    """
}

test "a lesson that's followed settles a doubt, but a quiet child's nod doesn't" {
  var game = Game(960)
  _ = play(edit game, ["next", "teach ada ben count", "teach ada ben count", "teach ada ben count"])
  expect play(edit game, ["log ada ben"]) == """
    Ada, 6
      Day 1   count      alone: WRONG
      Day 2   count      lesson: frowned
      Day 2   count      lesson: frowned
      Day 2   count      lesson: followed
    Ben, 6
      Day 1   count      alone: WRONG
      Day 2   count      lesson: nodded
      Day 2   count      lesson: nodded
      Day 2   count      lesson: nodded
    +- Day 1: count ---------+
    | 4 on from 27 = 21      |
    | 28 29 20 21            |
    +- WRONG: it's 31 -------+
    """
  _ = play(edit game, ["set wrens add", "next", "teach ben add", "teach ben add", "quiz ben add"])
  expect play(edit game, ["log ada ben"]) == """
    Ada, 6
      Day 1   count      alone: WRONG
      Day 2   count      lesson: frowned
      Day 2   count      lesson: frowned
      Day 2   count      lesson: followed
      Day 2   add        alone: can't begin
    Ben, 6
      Day 1   count      alone: WRONG
      Day 2   count      lesson: nodded
      Day 2   count      lesson: nodded
      Day 2   count      lesson: nodded
      Day 2   add        alone: WRONG
      Day 3   add        lesson: nodded
      Day 3   add        lesson: nodded
      Day 3   add        quiz: nearly there
    """
}

test "a doubt keeps a quiz's last wrong slate, until a later one takes its place" {
  var game = Game(3)
  _ = play(edit game, ["quiz otto times", "quiz otto multiply", "teach otto multiply"])
  expect play(edit game, ["group terns otto", "set terns multiply", "next", "log otto"]) == """
    Otto, 13
      Day 1   times      quiz: makes mistakes
      Day 1   multiply   quiz: makes mistakes
      Day 1   multiply   lesson: nodded
      Day 1   multiply   alone: WRONG
    +- Day 1: times ---------+ +- Day 1: multiply ------+
    | 7 x 9 = 47             | |            2           |
    | 9 18 27 36 45 46 47    | |            4  7        |
    |                        | |         x     4        |
    |                        | |        --------        |
    |                        | |            6  2        |
    |                        | | 7 x 4 = 22             |
    +- WRONG: it's 63 -------+ +- WRONG: it's 188 ------+
    """
}

test "the chart begins blank" {
  var game = Game(7)
  expect play(edit game, ["log"]) == """
              cou add sub pla car bor tim mul div fra
    Ada    6   .   .   .   .   .   .   .   .   .   .
    Ben    6   .   .   .   .   .   .   .   .   .   .
    Cora   7   .   .   .   .   .   .   .   .   .   .
    Davy   7   .   .   .   .   .   .   .   .   .   .
    Elsie  8   .   .   .   .   .   .   .   .   .   .
    Finn   8   .   .   .   .   .   .   .   .   .   .
    Greta  9   .   .   .   .   .   .   .   .   .   .
    Hugh   9   .   .   .   .   .   .   .   .   .   .
    Ivy   10   .   .   .   .   .   .   .   .   .   .
    Jonah 10   .   .   .   .   .   .   .   .   .   .
    Kit   11   .   .   .   .   .   .   .   .   .   .
    Lena  11   .   .   .   .   .   .   .   .   .   .
    Milo  12   .   .   .   .   .   .   .   .   .   .
    Nell  12   .   .   .   .   .   .   .   .   .   .
    Otto  13   .   .   .   .   .   .   .   .   .   .
    Each number counts lessons and afternoons.
    # mastered in the register  * seemed sure  ! in doubt
    Nobody is in doubt.
    """
}

test "the chart shows who has mastered a skill, who seemed sure and who is in doubt" {
  var game = Game(7)
  _ = play(edit game, ["teach wrens count", "teach robins add", "quiz plovers subtract"])
  expect play(edit game, ["tutor robins nell", "next", "log"]) == """
              cou add sub pla car bor tim mul div fra
    Ada    6   2   .   .   .   .   .   .   .   .   .
    Ben    6   2   .   .   .   .   .   .   .   .   .
    Cora   7   2*  .   .   .   .   .   .   .   .   .
    Davy   7   2!  .   .   .   .   .   .   .   .   .
    Elsie  8   .   1   1   .   .   .   .   .   .   .
    Finn   8   .   1   1   .   .   .   .   .   .   .
    Greta  9   .   1*  1*  .   .   .   .   .   .   .
    Hugh   9   .   1   1   .   .   .   .   .   .   .
    Ivy   10   .   .   .   .   1   .   .   .   .   .
    Jonah 10   .   .   .   .   1   .   .   .   .   .
    Kit   11   .   .   .   .   1   .   .   .   .   .
    Lena  11   .   .   .   .   1!  .   .   .   .   .
    Milo  12   #   .   #   .   .   .   1!  .   .   .
    Nell  12   #   .   #   .   .   .   .   .   .   .
    Otto  13   #   .   #   .   .   .   1   .   .   .
    Each number counts lessons and afternoons.
    # mastered in the register  * seemed sure  ! in doubt
    In doubt:
      Davy went wrong in count on day 1.
      Lena went wrong in carry on day 1.
      Milo went wrong in times on day 1.
    """
}

test "the chart counts nothing that a child missed" {
  var game = Game(7)
  _ = play(edit game, ["tutor robins nell", "next", "teach hugh ivy add", "teach wrens robins add"])
  _ = play(edit game, ["teach robins add", "quiz plovers times", "correct milo otto from-zero"])
  expect play(edit game, ["teach elsie count", "next", "log"]) == """
              cou add sub pla car bor tim mul div fra
    Ada    6   2   .   .   .   .   .   .   .   .   .
    Ben    6   2   .   .   .   .   .   .   .   .   .
    Cora   7   2*  .   .   .   .   .   .   .   .   .
    Davy   7   2!  .   .   .   .   .   .   .   .   .
    Elsie  8   .   1   2   .   .   .   .   .   .   .
    Finn   8   .   1   2   .   .   .   .   .   .   .
    Greta  9   .   1*  2*  .   .   .   .   .   .   .
    Hugh   9   .   .   1   .   .   .   .   .   .   .
    Ivy   10   .   .   .   .   1!  .   .   .   .   .
    Jonah 10   .   .   .   .   2   .   .   .   .   .
    Kit   11   .   .   .   .   2   .   .   .   .   .
    Lena  11   .   .   .   .   2!  .   .   .   .   .
    Milo  12   .   .   .   .   .   .   1   .   .   .
    Nell  12   .   .   1   .   .   .   .   .   .   .
    Otto  13   #   #   .   .   .   .   #   .   .   .
    Each number counts lessons and afternoons.
    # mastered in the register  * seemed sure  ! in doubt
    In doubt:
      Davy went wrong in count on day 2.
      Ivy went wrong in carry on day 1.
      Lena went wrong in carry on day 2.
    """
}

test "a doubt is listed with all whom the child has tutored in that skill" {
  var game = Game(3)
  _ = play(edit game, ["quiz otto times", "quiz otto multiply", "teach otto multiply"])
  _ = play(edit game, ["group terns otto", "set terns multiply", "next"])
  _ = play(edit game, [
    "group wrens robins swifts plovers terns",
    "set wrens times",
    "tutor wrens otto",
  ])
  expect play(edit game, ["next", "log otto"]) == """
    Otto, 13
      Day 1   times      quiz: makes mistakes
      Day 1   multiply   quiz: makes mistakes
      Day 1   multiply   lesson: nodded
      Day 1   multiply   alone: WRONG
      Day 2   times      tutored Ada, Ben, Cora, Davy, Elsie, Greta, Hugh, Jonah,
                         Lena and Milo
    +- Day 1: times ---------+ +- Day 1: multiply ------+
    | 7 x 9 = 47             | |            2           |
    | 9 18 27 36 45 46 47    | |            4  7        |
    |                        | |         x     4        |
    |                        | |        --------        |
    |                        | |            6  2        |
    |                        | | 7 x 4 = 22             |
    +- WRONG: it's 63 -------+ +- WRONG: it's 188 ------+
    """
  expect play(edit game, ["log"]) == """
              cou add sub pla car bor tim mul div fra
    Ada    6   1   .   .   .   .   .   1!  .   .   .
    Ben    6   1   .   .   .   .   .   1!  .   .   .
    Cora   7   1*  .   .   .   .   .   1!  .   .   .
    Davy   7   1!  .   .   .   .   .   1   .   .   .
    Elsie  8   .   .   1   .   .   .   1   .   .   .
    Finn   8   .   .   1   .   .   .   .   .   .   .
    Greta  9   .   .   1*  .   .   .   1!  .   .   .
    Hugh   9   .   .   1   .   .   .   1   .   .   .
    Ivy   10   .   .   .   .   1!  .   .   .   .   .
    Jonah 10   .   .   .   .   1   .   1   .   .   .
    Kit   11   .   .   .   .   1   .   .   .   .   .
    Lena  11   .   .   .   .   1*  .   1   .   .   .
    Milo  12   .   .   .   .   .   .   2   .   .   .
    Nell  12   .   .   .   .   .   .   1   .   .   .
    Otto  13   .   .   .   .   .   .   1!  2!  .   .
    Each number counts lessons and afternoons.
    # mastered in the register  * seemed sure  ! in doubt
    In doubt:
      Ada went wrong in times on day 2.
      Ben went wrong in times on day 2.
      Cora went wrong in times on day 2.
      Davy went wrong in count on day 1.
      Greta went wrong in times on day 2.
      Ivy went wrong in carry on day 1.
      Otto went wrong in times on day 1. Has tutored Ada, Ben, Cora, Davy, Elsie,
      Greta, Hugh, Jonah, Lena and Milo in it.
      Otto went wrong in multiply on day 1.
    """
}

fn Game.row_after(edit self, lines: [Str], child: Child) -> Text {
  _ = play(edit self, lines)
  @respond("log")[1 + Int(child)]
}

test "a dot can take a flag, and a count of two figures grows to the left" {
  var game = Game(1)
  expect game.row_after(["quiz otto times"], :otto)
    == "Otto  13   .   .   .   .   .   .   .!  .   .   ."
  expect game.row_after(["next"; 10], :cora).starts_with("Cora   7  10*  .   .")
}

test "a star outlasts tutoring and a correction that wasn't needed, but a # stands alone" {
  var game = Game(7)
  orders = ["teach cora count", "correct cora twins", "tutor wrens cora", "next"]
  expect game.row_after(orders, :cora).starts_with("Cora   7   2*  .")
  expect game.row_after(["quiz cora count", "teach cora count"], :cora)
    .starts_with("Cora   7   #   .")
}
